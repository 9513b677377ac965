// Finds where the valid data in one file stops, and why.
import ./fields { is_all_zeros }
import ./layout { Layout, Shape }

pub type Damage =
  | cut_short
  | zero_tail       // zeros that the layout forbids, up to the end of the file
  | zeroed_stretch  // the same, with other data after them
  | invalid(field: Text)
  | uncounted_data  // more than the header's count allows

// The good portion is the first `good_size` bytes. It's empty if the header is damaged.
pub data Examination { good_size: Size, good_records: Size, damage: Damage? }

pub fn examine(layout: Layout, bytes: [u8]) -> Examination {
  // An empty file is what a power cut leaves most often, so it's never taken for a whole one.
  if bytes.is_empty() or bytes.size < layout.header.size {
    return Examination { good_size: 0, good_records: 0, damage: :cut_short }
  }

  header = bytes[..layout.header.size]
  if not layout.header.accepts(header) {
    return Examination { good_size: 0, good_records: 0, damage: diagnose(layout.header, bytes) }
  }

  promised = layout.promised_records(header)
  var good_size = layout.header.size, good_records = 0
  while promised != good_records and layout.has_record_at(bytes, good_size) {
    good_size += layout.record.size
    good_records += 1
  }

  rest = bytes[good_size..]
  may_end_here = promised is none or promised == good_records
  damage: Damage? = if may_end_here and layout.allows_after_records(rest) {
    none
  } else if promised == good_records {
    if is_all_zeros(rest) { :zero_tail } else { :uncounted_data }
  } else if rest.size < layout.record.size {
    :cut_short
  } else {
    diagnose(layout.record, rest)
  }

  Examination { good_size, good_records, damage }
}

// Says what's wrong with the header or record at the start of `rest`, which runs to the file's end.
fn diagnose(shape: Shape, rest: [u8]) -> Damage {
  part = rest[..shape.size]
  if shape.fields.first_where(field => field.has_forbidden_zeros(part)) is some(zeroed) {
    return if is_all_zeros(rest[zeroed.end..]) { :zero_tail } else { :zeroed_stretch }
  }

  rejected = shape.fields.first_where(field => not field.accepts(part))
    else panic("only a part that was rejected is diagnosed")
  :invalid(rejected.name)
}

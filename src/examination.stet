// Finds where the valid data in one file stops, and why.
import ./fields { forbids_zeros, is_all_zeros }
import ./layout { Layout, Shape, has_header, is_valid_at, start_of_record }

pub type Damage =
  | cut_short
  | zero_tail       // zeros that the layout forbids, up to the end of the file
  | zeroed_stretch  // the same, with other data after them
  | invalid(field: Text)
  | uncounted_data  // more than the header's count allows

// The good portion is the first `good_size` bytes. It's empty if the header is damaged.
pub data Examination { good_size: Size, good_records: Size, damage: Damage? }

// Whether some field of the part at `start` ends in zeros that its type forbids.
spec fn rejects_zeros_at(shape: Shape, bytes: [u8], start: Int) -> Bool {
  0 <= start <= bytes.size - shape.size
    and any field in shape.fields { forbids_zeros(field, bytes[start..start + shape.size]) }
}

pub fn examine(layout: Layout, bytes: [u8]) -> Examination {
  spec has_good_header = has_header(layout, bytes)
  spec count = if has_good_header {
    layout.promised_records(bytes[..layout.header.size])
  } else {
    none
  }

  // The good portion is a valid header and then complete, valid records.
  claim result.good_size <= bytes.size
  claim if has_good_header {
    result.good_size == start_of_record(layout, result.good_records)
  } else {
    result.good_size == 0 and result.good_records == 0
  }

  claim every index in 0..result.good_records {
    is_valid_at(layout.record, bytes, start_of_record(layout, index))
  }

  // It never goes past the header's count, and stops only there or where there's no valid record.
  claim if count is some(promised) { result.good_records <= promised }
  claim if has_good_header and count != result.good_records {
    not is_valid_at(layout.record, bytes, result.good_size)
  }

  // A file is undamaged just if it has the records it promises, and at most spare zeros after them.
  claim (result.damage is none)
    == (has_good_header
      and (count is none or count == result.good_records)
      and every byte in bytes[result.good_size..] { layout.allows_spare_zeros and byte == 0 })

  // Zeros are blamed only if a field forbids them, or they're spare and the layout has none.
  claim if result.damage is some(:zero_tail | :zeroed_stretch) {
    rejects_zeros_at(
      if has_good_header { layout.record } else { layout.header },
      bytes,
      result.good_size,
    )
      or (count == result.good_records
        and not layout.allows_spare_zeros
        and bytes.get(result.good_size) == 0)
  }

  // And a field is only called invalid if no forbidden zeros would explain it.
  claim if result.damage is some(:invalid(_)) {
    not rejects_zeros_at(
      if has_good_header { layout.record } else { layout.header },
      bytes,
      result.good_size,
    )
  }

  // An empty file is what a power cut leaves most often, so it's never taken for a whole one.
  if bytes.is_empty() or bytes.size < layout.header.size {
    return Examination { good_size: 0, good_records: 0, damage: :cut_short }
  }

  header = bytes[..layout.header.size]
  if not layout.header.accepts(header) {
    return Examination { good_size: 0, good_records: 0, damage: diagnose(layout.header, bytes) }
  }

  promised = layout.promised_records(header)
  var good_size = layout.header.size, good_records = 0
  while promised != good_records and layout.has_record_at(bytes, good_size) {
    good_size += layout.record.size
    good_records += 1
  }

  rest = bytes[good_size..]
  may_end_here = promised is none or promised == good_records
  damage: Damage? = if may_end_here and layout.allows_after_records(rest) {
    none
  } else if promised == good_records {
    if is_all_zeros(rest) { :zero_tail } else { :uncounted_data }
  } else if rest.size < layout.record.size {
    :cut_short
  } else {
    diagnose(layout.record, rest)
  }

  Examination { good_size, good_records, damage }
}

// Says what's wrong with the header or record at the start of `rest`, which runs to the file's end.
fn diagnose(shape: Shape, rest: [u8]) -> Damage {
  part = rest[..shape.size]
  if shape.find_forbidden_zeros(part) is some(zeroed) {
    return if is_all_zeros(rest[shape.fields[zeroed].end..]) { :zero_tail } else { :zeroed_stretch }
  }

  rejected = shape.fields.first_where(field => not field.accepts(part))
    else panic("only a part that was rejected is diagnosed")
  :invalid(rejected.name)
}

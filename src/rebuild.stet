// Makes the bytes of a restored file: a header that's right for its records, and any spare zeros.
import ./examination { examine }
import ./fields { checksum_of, is_all_zeros, number_in, only_zeros }
import ./layout { Layout, has_header, is_valid_at, start_of_record }
import ./records { Record }
import ./survey { Group }
import ./versions { counts_as_whole }

// Why a file can't be given a valid header.
pub type BadHeader = unknown_field(name: Text) | count_out_of_range(records: Size)

pub spec fn are_valid(layout: Layout, records: [Record]) -> Bool {
  every record in records {
    record.bytes.size == layout.record.size and is_valid_at(layout.record, record.bytes, 0)
  }
}

// Whether the file is a valid header that counts these records, then the records, and then at most
// spare zeros, which can't be taken for any other record.
pub spec fn is_whole_file_of(layout: Layout, file: [u8], records: [Record]) -> Bool {
  end = start_of_record(layout, records.size)
  has_header(layout, file)
    and end <= file.size
    and (if layout.count is some(field) and field.kind is :number(number) {
      field.end <= layout.header.size
        and number_in(file[field.start..field.end], number.is_signed, number.order) == records.size
    })
    and are_valid(layout, records)
    and (every index, record in records {
      appears_at(file, record.bytes, start_of_record(layout, index))
    })
    and (end == file.size or (layout.allows_spare_zeros and only_zeros(file[end..])))
    and if layout.count is none and is_valid_at(layout.record, file, end) {
      any record in records { only_zeros(record.bytes) }
    }
}

// A survey agrees that such a file has no damage, and takes all of its records as good.
pub proof fn whole_file_passes_survey(layout: Layout, file: List<u8>, records: List<Record>) {
  require file.size <= 1 << 48, is_whole_file_of(layout, file, records)

  claim if examine(layout, file) returns found {
    found.damage is none and found.good_records >= records.size
  }
}

pub fn rebuild(layout: Layout, group: Group, records: [Record]) -> List<u8> {
  proved require identical(group.layout, layout) and are_valid(layout, records)
  proved require records.size > 0
    or (group.kept is some(kept)
      and counts_as_whole(group.versions[kept])
      and group.versions[kept].examination.good_records == 0)
  claim if succeeds { is_whole_file_of(layout, result, records) }

  kept = group.kept.map(position => group.versions[position])
  model =
    kept?.header else group.versions.first_where(version => version.header is not none)?.header
  var bytes = make_header(layout, model, records.size)
  spec header = bytes
  for at, record in records {
    invariant bytes.size == start_of_record(layout, at) and header.is_prefix_of(bytes)

    bytes.extend(record.bytes)
  }

  spare = (kept?.size else 0) - bytes.size
  if spare > 0 and may_pad(layout, records, spare) { bytes.grow_by(spare, 0) }
  prove bytes[..layout.header.size] == header

  bytes
}

// The fields that the layout can't work out are copied from `model`.
fn make_header(layout: Layout, model: [u8]?, records: Size) -> List<u8> {
  claim if succeeds { is_header_for(layout, result, records) }

  var header = List<u8>()
  for field in layout.header.fields {
    bytes: List<u8> = match field.kind {
      :marker(marker) => marker
      :checksum(order) => copy checksum_of(header, order)[..]
      :number(number) if layout.count == field => number.encode(records, field.end - field.start)
        else fail BadHeader.count_out_of_range(records)
      :number(_) | :text(_) | :raw => {
        known = model else fail BadHeader.unknown_field(field.name)
        copy known[field.start..field.end]
      }
    }

    header.append(bytes)
  }

  if not is_header_for(layout, header, records) { panic("a layout's fields fill its header") }
  header
}

fn is_header_for(layout: Layout, header: [u8], records: Size) -> Bool {
  header.size == layout.header.size
    and layout.header.accepts(header)
    and (layout.count is none or layout.promised_records(header) == records)
}

// With no count, zeros that fit every field are read as a record, and padding mustn't make one up.
fn may_pad(layout: Layout, records: [Record], spare: Size) -> Bool {
  layout.allows_spare_zeros
    and (layout.count is not none
      or spare < layout.record.size
      or not layout.record.accepts(List.filled(layout.record.size, u8(0)))
      or records.any(record => is_all_zeros(record.bytes)))
}

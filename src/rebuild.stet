// Makes the bytes of a restored file: a header that's right for its records, and any spare zeros.
import ./fields { checksum_of, is_all_zeros }
import ./layout { Layout }
import ./salvage { Record }
import ./survey { Group }

// Why a file can't be given a valid header.
pub type BadHeader = unknown_field(name: Text) | count_out_of_range(records: Size)

pub fn rebuild(layout: Layout, group: Group, records: [Record]) -> List<u8> {
  kept = group.kept.map(position => group.versions[position])
  model =
    kept?.header else group.versions.first_where(version => version.header is not none)?.header
  var bytes = make_header(layout, model, records.size)
  for record in records { bytes.extend(record.bytes) }

  spare = (kept?.size else 0) - bytes.size
  if spare > 0 and may_pad(layout, records, spare) { bytes.grow_by(spare, 0) }
  bytes
}

// The fields that the layout can't work out are copied from `model`.
fn make_header(layout: Layout, model: [u8]?, records: Size) -> List<u8> {
  var header = List<u8>()
  for field in layout.header.fields {
    bytes: List<u8> = match field.kind {
      :marker(marker) => marker
      :checksum(order) => copy checksum_of(header, order)[..]
      :number(number) if layout.count == field => number.encode(records, field.end - field.start)
        else fail BadHeader.count_out_of_range(records)
      :number(_) | :text(_) | :raw => {
        known = model else fail BadHeader.unknown_field(field.name)
        copy known[field.start..field.end]
      }
    }

    header.append(bytes)
  }

  header
}

// With no count, zeros that fit every field are read as a record, and padding mustn't make one up.
fn may_pad(layout: Layout, records: [Record], spare: Size) -> Bool {
  layout.allows_spare_zeros
    and (layout.count is not none
      or spare < layout.record.size
      or not layout.record.accepts(List.filled(layout.record.size, u8(0)))
      or records.any(record => is_all_zeros(record.bytes)))
}

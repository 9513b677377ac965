// Picks out all that can still be read from one file, on both sides of its damage.
import ./fields { without_final_zeros }
import ./layout { Layout }

// A complete record that fits the layout.
pub data Record {
  offset: Size,
  household: Text,
  bytes: List<u8>,
  runs_into_zeros: Bool,  // it ends in zeros that it may have, and they go on where no record is
}

// A damaged record that still says whose it was. `bytes` are those that seem to have survived, and
// they begin `start` bytes into the record.
pub data Remnant { offset: Size, household: Text, start: Size, bytes: List<u8> }

pub data Salvage {
  records: List<Record> = [],
  remnants: List<Remnant> = [],
  expected_records: i128 = 0,  // how many the file was meant to hold, by its length or its header
}

pub fn salvage(layout: Layout, bytes: [u8]) -> Salvage {
  var found = Salvage {}
  if bytes.size < layout.header.size { return found }

  // An append after a torn record shifts all that follows. Only a checksum can tell such a record
  // from a chance match, so without one, records are sought only where the layout puts them.
  stride = if layout.has_checksum() { 1 } else { layout.record.size }
  var offset = layout.header.size, gap_start = offset
  while offset + layout.record.size <= bytes.size {
    if not layout.has_record_at(bytes, offset) {
      offset += stride
      continue
    }

    found.add_gap(layout, bytes[gap_start..offset], gap_start)
    found.add_record(layout, bytes, offset)
    offset += layout.record.size
    gap_start = offset
  }

  rest = bytes[gap_start..]
  written = if layout.allows_spare_zeros { without_final_zeros(rest) } else { rest }
  found.add_gap(layout, written, gap_start)

  header = bytes[..layout.header.size]
  if layout.header.accepts(header) and layout.promised_records(header) is some(promised) {
    found.expected_records = max(found.expected_records, promised)
  }

  found
}

fn Salvage.add_record(edit self, layout: Layout, file: [u8], offset: Size) {
  end = offset + layout.record.size
  bytes = file[offset..end]
  household = layout.household.value(bytes) else panic("a valid record names its household")
  runs_into_zeros = file[end - 1] == 0
    and file.get(end) == 0
    and not layout.has_sealed_records()
    and not layout.has_record_at(file, end)
  @records.push(Record { offset, household, bytes, runs_into_zeros })
  @expected_records += 1
}

// A gap is the bytes between two valid records, or after the last. It's taken to hold damaged ones.
fn Salvage.add_gap(edit self, layout: Layout, gap: [u8], gap_offset: Size) {
  for at in 0..gap.size by layout.record.size {
    @expected_records += 1
    surviving = without_final_zeros(gap[at..].first_items(layout.record.size))

    // Zeros at the front of a later record may be the end of a stretch that was never written.
    start = if at == 0 { 0 } else { surviving.find_where(byte => byte != 0) else surviving.size }
    if legible_household(layout, surviving, start) is some(household) {
      @remnants.push(Remnant {
        offset: gap_offset + at,
        household,
        start,
        bytes: surviving[start..],
      })
    }
  }
}

// The whole field has to have survived, or HH-12 with its end zeroed would be read as HH-1.
fn legible_household(layout: Layout, surviving: [u8], start: Size) -> Text? {
  if layout.household.start < start or layout.household.end > surviving.size { return none }
  leading = layout.record.fields.filter(field => start <= field.start < layout.household.start)
  if leading.all(field => field.accepts(surviving)) {
    layout.household.value(surviving)
  } else {
    none
  }
}

// Returns whether what's left of the damaged record is the same as that part of the intact one.
pub fn Remnant.agrees_with(self, record: Record) -> Bool {
  record.bytes[@start..].starts_with(@bytes)
}

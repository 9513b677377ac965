// Picks out all that can still be read from one file, on both sides of its damage.
import ./fields { allows, is_all_zeros, only_zeros, without_final_zeros }
import ./layout { Layout, is_valid_at, start_of_record }
import ./records { Record, are_numbered }
import ./search { are_in_runs, covers_file, end_before, find_records, header_count, is_in_file }
import ./search { straddles_two_records }

const sector_size = 512  // the least that a disk writes, or loses, at once

// A damaged record that still says whose it was. `bytes` are those that seem to have survived, and
// they begin `start` bytes into the record.
pub data Remnant { offset: Size, household: Text, start: Size, bytes: List<u8> }

pub data Salvage {
  records: List<Record> = [],
  remnants: List<Remnant> = [],
  expected_records: i128 = 0,  // how many the file was meant to hold, by its length or its header
  is_counted: Bool = false,    // whether its header has a count that covers all that's in it
}

// The bytes from `start` to just before `end`, which no valid record has.
spec data Gap { start: Int, end: Int }

spec fn gap_at(layout: Layout, file: [u8], records: [Record], index: Int) -> Gap {
  written = if layout.allows_spare_zeros { without_final_zeros(file).size } else { file.size }
  end = if 0 <= index < records.size { records[index].offset } else { written }
  Gap { start: end_before(layout, records, index), end }
}

spec fn slots_in(layout: Layout, gap: Gap) -> Int {
  max(gap.end - gap.start, 0).ceil_div(layout.record.size)
}

// What's left of the damaged record at this offset of a gap, and how many zeros to skip at its
// front.
spec fn left_at(layout: Layout, file: [u8], gap: Gap, offset: Int) -> ([u8], Int) {
  if not (0 <= gap.start <= offset < gap.end <= file.size) { return ([], 0) }
  left = without_final_zeros(file[offset..min(offset + layout.record.size, gap.end)])
  (left, if offset == gap.start { 0 } else { left.find_where(byte => byte != 0) else left.size })
}

// Whether the gap comes before a valid record, and isn't a whole number of records long.
spec fn is_uneven(layout: Layout, file: [u8], gap: Gap) -> Bool {
  layout.has_checksum()
    and is_valid_at(layout.record, file, gap.end)
    and (gap.end - gap.start) % layout.record.size != 0
}

// Whether a damaged record starts here, whose household and the fields before that look intact.
spec fn is_named_at(layout: Layout, file: [u8], gap: Gap, offset: Int) -> Bool {
  opaque

  claim if result {
    gap.start <= offset < gap.end and (offset - gap.start) % layout.record.size == 0
  }

  (left, start) = left_at(layout, file, gap, offset)
  gap.start <= offset < gap.end
    and (offset - gap.start) % layout.record.size == 0
    and (offset == gap.start or not is_uneven(layout, file, gap))
    and start <= layout.household.start
    and layout.household.end <= left.size
    and layout.household.value(left) is not none
    and not touches_blank_sector(
      file,
      offset + layout.household.start,
      offset + layout.household.end,
    )
    and every field in layout.record.fields {
      if start <= field.start < layout.household.start { allows(field, left) }
    }
}

spec fn is_in_gap(layout: Layout, file: [u8], gap: Gap, remnant: Remnant) -> Bool {
  opaque
  (left, start) = left_at(layout, file, gap, remnant.offset)
  is_named_at(layout, file, gap, remnant.offset)
    and layout.household.value(left) == remnant.household
    and remnant.start == start
    and remnant.bytes == left[start..]
}

// Whether each damaged record in the gap that can be named is among the remnants.
spec fn covers_gap(layout: Layout, file: [u8], gap: Gap, remnants: [Remnant]) -> Bool {
  every offset in gap.start..gap.end {
    if is_named_at(layout, file, gap, offset) {
      any remnant in remnants {
        remnant.offset == offset and is_in_gap(layout, file, gap, remnant)
      }
    }
  }
}

spec fn has_only_real_remnants(layout: Layout, file: [u8], found: Salvage) -> Bool {
  every remnant in found.remnants {
    any index in 0..=found.records.size {
      is_in_gap(layout, file, gap_at(layout, file, found.records, index), remnant)
    }
  }
}

// A file that has `count` valid records, and then at most zeros, names no damaged record.
pub proof fn zeros_leave_no_remnants(layout: Layout, file: [u8], found: Salvage, count: Size) {
  spec end = start_of_record(layout, count)

  require are_in_runs(layout, file, found.records), has_only_real_remnants(layout, file, found)
  require count <= found.records.size, end <= file.size, only_zeros(file[end..])
  require every index in 0..count {
    found.records[index].offset == start_of_record(layout, index)
  }

  require every record in found.records { record.offset >= layout.header.size }

  claim found.remnants.is_empty()

  prove every index in count..=found.records.size {
    end_before(layout, found.records, index) >= end
  }
}

pub fn salvage(layout: Layout, bytes: [u8]) -> Salvage {
  // No record is made up, and none that can be read is skipped, wherever the damage is.
  claim every record in result.records { is_in_file(layout, bytes, record) }
  claim covers_file(layout, bytes, result.records)
  claim are_in_runs(layout, bytes, result.records) and are_numbered(result.records)

  // A record that a checksum vouches for is found wherever it starts, if there's no valid header.
  claim if layout.has_checksum() and not is_valid_at(layout.header, bytes, 0) {
    every offset in 0..bytes.size {
      if is_valid_at(layout.record, bytes, offset)
          and not straddles_two_records(layout, bytes, offset) {
        any record in result.records { record.offset == offset }
      }
    }
  }

  // Nor is any household that a damaged record names made up or skipped.
  claim has_only_real_remnants(layout, bytes, result)
  claim every index in 0..=result.records.size {
    covers_gap(layout, bytes, gap_at(layout, bytes, result.records, index), result.remnants)
  }

  // A file was meant to hold its valid records and all that fit its gaps, or its count if that's
  // more.
  spec damaged = range_list(0, result.records.size + 1)
    .sum(index => slots_in(layout, gap_at(layout, bytes, result.records, index)))
  claim result.expected_records
    == max(result.records.size + damaged, header_count(layout, bytes) else 0)

  records = find_records(layout, bytes)
  var remnants = List<Remnant>(), slots = i128(records.size)
  for index in 0..records.size + 1 {
    invariant every remnant in remnants {
      any done in 0..index {
        is_in_gap(layout, bytes, gap_at(layout, bytes, records, done), remnant)
      }
    }

    invariant every done in 0..index {
      covers_gap(layout, bytes, gap_at(layout, bytes, records, done), remnants)
    }

    invariant slots
      == records.size
        + range_list(0, index).sum(done => slots_in(layout, gap_at(layout, bytes, records, done)))

    (start, end) = gap_before(layout, bytes, records, index)
    if start >= end { continue }
    remnants.append(find_remnants(layout, bytes, start, end))
    slots += (end - start).ceil_div(layout.record.size)
  }

  counted = header_count(layout, bytes)
  is_counted = counted is some(count) and count >= slots
  Salvage { records, remnants, expected_records: max(slots, counted else 0), is_counted }
}

// A gap is the bytes before a valid record and after the previous one, or after the last. It's
// taken to hold damaged ones. Returns where it starts and ends, which is no later if there's none.
fn gap_before(layout: Layout, file: [u8], records: [Record], index: Size) -> (Size, Size) {
  claim gap_at(layout, file, records, index) == Gap { start: result.0, end: result.1 }

  start = if index == 0 {
    layout.header.size
  } else {
    records[index - 1].offset + layout.record.size
  }

  if index < records.size { return (start, records[index].offset) }
  (start, if layout.allows_spare_zeros { without_final_zeros(file).size } else { file.size })
}

fn find_remnants(layout: Layout, file: [u8], gap_start: Size, gap_end: Size) -> List<Remnant> {
  proved require gap_end <= file.size
  spec gap = Gap { start: gap_start, end: gap_end }
  claim every remnant in result { is_in_gap(layout, file, gap, remnant) }
  claim covers_gap(layout, file, gap, result)

  var remnants = List<Remnant>()
  for offset in gap_start..gap_end by layout.record.size {
    if Remnant.at(layout, file, gap_start, gap_end, offset) is some(remnant) {
      remnants.push(remnant)
    }
  }

  remnants
}

fn Remnant.at(
  layout: Layout,
  file: [u8],
  gap_start: Size,
  gap_end: Size,
  offset: Size,
) -> Remnant? {
  proved require gap_start <= offset < gap_end <= file.size
  proved require (offset - gap_start) % layout.record.size == 0
  spec gap = Gap { start: gap_start, end: gap_end }
  claim (result is not none) == is_named_at(layout, file, gap, offset)
  claim if result is some(remnant) {
    remnant.offset == offset and is_in_gap(layout, file, gap, remnant)
  }

  // If the next valid record is out of step, one in this gap is short. Nothing says which, so only
  // the first is known to start where it's sought.
  is_out_of_step = (gap_end - gap_start) % layout.record.size != 0
    and layout.has_checksum()
    and layout.has_record_at(file, gap_end)
  if is_out_of_step and offset != gap_start { return none }

  surviving = without_final_zeros(file[offset..min(offset + layout.record.size, gap_end)])

  // Zeros at the front of a later record may be the end of a stretch that was never written.
  start = if offset == gap_start {
    0
  } else {
    surviving.find_where(byte => byte != 0) else surviving.size
  }

  household = try legible_household(layout, surviving, start)

  // In a long record, data may go on after a lost sector whose zeros pass for part of the name.
  if touches_blank_sector(file, offset + layout.household.start, offset + layout.household.end) {
    return none
  }

  Remnant { offset, household, start, bytes: surviving[start..] }
}

// Returns whether any of these bytes is in a sector that holds only zeros.
fn touches_blank_sector(file: [u8], start: Size, end: Size) -> Bool {
  claim if start < end <= file.size {
    result == any at in start..end {
      only_zeros(file[at - at % 512..min(at - at % 512 + 512, file.size)])
    }
  }

  for sector in start - start % sector_size..min(end, file.size) by sector_size {
    if is_all_zeros(file[sector..min(sector + sector_size, file.size)]) { return true }
  }

  false
}

// The whole field has to have survived, or HH-12 with its end zeroed would be read as HH-1.
fn legible_household(layout: Layout, surviving: [u8], start: Size) -> Text? {
  spec looks_intact = start <= layout.household.start
    and layout.household.end <= surviving.size
    and every field in layout.record.fields {
      if start <= field.start < layout.household.start { allows(field, surviving) }
    }

  claim if looks_intact { result == layout.household.value(surviving) } else { result is none }

  if layout.household.start < start or layout.household.end > surviving.size { return none }
  leading = layout.record.fields.filter(field => start <= field.start < layout.household.start)
  if leading.all(field => field.accepts(surviving)) {
    layout.household.value(surviving)
  } else {
    none
  }
}

// Returns whether what's left of the damaged record is the same as that part of the intact one.
pub fn Remnant.agrees_with(self, record: Record) -> Bool {
  record.bytes[@start..].starts_with(@bytes)
}

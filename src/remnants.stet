// Names the households of the damaged records that lie between a file's valid ones.
import ./fields { allows, is_all_zeros, only_zeros, without_final_zeros }
import ./layout { Layout, is_valid_at }
import ./records { Record }
import ./search { end_before }

const sector_size = 512  // the least that a disk writes, or loses, at once

// A damaged record that still says whose it was. `bytes` are those that seem to have survived, and
// they begin `start` bytes into the record.
pub data Remnant { offset: Size, household: Text, start: Size, bytes: List<u8> }

// Returns whether what's left of the damaged record is the same as that part of the intact one.
pub fn Remnant.agrees_with(self, record: Record) -> Bool {
  record.bytes[@start..].starts_with(@bytes)
}

// The bytes from `start` to just before `end`, which no valid record has, and so are taken to hold
// damaged ones. There are none unless `end` is after `start`.
pub data Gap { start: Int, end: Int }

pub spec fn gap_at(layout: Layout, file: [u8], records: [Record], index: Int) -> Gap {
  written = if layout.allows_spare_zeros { without_final_zeros(file).size } else { file.size }
  end = if 0 <= index < records.size { records[index].offset } else { written }
  Gap { start: end_before(layout, records, index), end }
}

// Returns the gap before the valid record at `index`. One past the last record, it's what follows.
pub fn gap_before(layout: Layout, file: [u8], records: [Record], index: Size) -> Gap {
  claim result == gap_at(layout, file, records, index)

  start = if index == 0 {
    layout.header.size
  } else {
    records[index - 1].offset + layout.record.size
  }

  if index < records.size { return Gap { start, end: records[index].offset } }
  end = if layout.allows_spare_zeros { without_final_zeros(file).size } else { file.size }
  Gap { start, end }
}

// What's left of the damaged record at this offset of a gap, and how many zeros to skip at its
// front.
spec fn left_at(layout: Layout, file: [u8], gap: Gap, offset: Int) -> ([u8], Int) {
  if not (0 <= gap.start <= offset < gap.end <= file.size) { return ([], 0) }
  left = without_final_zeros(file[offset..min(offset + layout.record.size, gap.end)])
  (left, if offset == gap.start { 0 } else { left.find_where(byte => byte != 0) else left.size })
}

// Whether the gap comes before a valid record, and isn't a whole number of records long.
spec fn is_uneven(layout: Layout, file: [u8], gap: Gap) -> Bool {
  layout.has_checksum()
    and is_valid_at(layout.record, file, gap.end)
    and (gap.end - gap.start) % layout.record.size != 0
}

// Whether a damaged record starts here, whose household and the fields before that look intact.
spec fn is_named_at(layout: Layout, file: [u8], gap: Gap, offset: Int) -> Bool {
  opaque

  claim if result {
    gap.start <= offset < gap.end and (offset - gap.start) % layout.record.size == 0
  }

  (left, start) = left_at(layout, file, gap, offset)
  gap.start <= offset < gap.end
    and (offset - gap.start) % layout.record.size == 0
    and (offset == gap.start or not is_uneven(layout, file, gap))
    and start <= layout.household.start
    and layout.household.end <= left.size
    and layout.household.value(left) is not none
    and not touches_blank_sector(
      file,
      offset + layout.household.start,
      offset + layout.household.end,
    )
    and every field in layout.record.fields {
      if start <= field.start < layout.household.start { allows(field, left) }
    }
}

pub spec fn is_in_gap(layout: Layout, file: [u8], gap: Gap, remnant: Remnant) -> Bool {
  opaque
  (left, start) = left_at(layout, file, gap, remnant.offset)
  is_named_at(layout, file, gap, remnant.offset)
    and layout.household.value(left) == remnant.household
    and remnant.start == start
    and remnant.bytes == left[start..]
}

// Whether each damaged record in the gap that can be named is among the remnants.
pub spec fn covers_gap(layout: Layout, file: [u8], gap: Gap, remnants: [Remnant]) -> Bool {
  every offset in gap.start..gap.end {
    if is_named_at(layout, file, gap, offset) {
      any remnant in remnants {
        remnant.offset == offset and is_in_gap(layout, file, gap, remnant)
      }
    }
  }
}

pub fn find_remnants(layout: Layout, file: [u8], gap: Gap) -> List<Remnant> {
  proved require 0 <= gap.start and gap.end <= file.size
  claim every remnant in result { is_in_gap(layout, file, gap, remnant) }
  claim covers_gap(layout, file, gap, result)

  var remnants = List<Remnant>()
  for offset in gap.start..gap.end by layout.record.size {
    if Remnant.at(layout, file, gap, offset) is some(remnant) { remnants.push(remnant) }
  }

  remnants
}

fn Remnant.at(layout: Layout, file: [u8], gap: Gap, offset: Size) -> Remnant? {
  proved require 0 <= gap.start <= offset < gap.end <= file.size
  proved require (offset - gap.start) % layout.record.size == 0
  claim (result is not none) == is_named_at(layout, file, gap, offset)
  claim if result is some(remnant) {
    remnant.offset == offset and is_in_gap(layout, file, gap, remnant)
  }

  // If the next valid record is out of step, one in this gap is short. Nothing says which, so only
  // the first is known to start where it's sought.
  is_out_of_step = (gap.end - gap.start) % layout.record.size != 0
    and layout.has_checksum()
    and layout.has_record_at(file, gap.end)
  if is_out_of_step and offset != gap.start { return none }

  surviving = without_final_zeros(file[offset..min(offset + layout.record.size, gap.end)])

  // Zeros at the front of a later record may be the end of a stretch that was never written.
  start = if offset == gap.start {
    0
  } else {
    surviving.find_where(byte => byte != 0) else surviving.size
  }

  household = try legible_household(layout, surviving, start)

  // In a long record, data may go on after a lost sector whose zeros pass for part of the name.
  if touches_blank_sector(file, offset + layout.household.start, offset + layout.household.end) {
    return none
  }

  Remnant { offset, household, start, bytes: surviving[start..] }
}

// The whole field has to have survived, or HH-12 with its end zeroed would be read as HH-1.
fn legible_household(layout: Layout, surviving: [u8], start: Size) -> Text? {
  spec looks_intact = start <= layout.household.start
    and layout.household.end <= surviving.size
    and every field in layout.record.fields {
      if start <= field.start < layout.household.start { allows(field, surviving) }
    }

  claim if looks_intact { result == layout.household.value(surviving) } else { result is none }

  if layout.household.start < start or layout.household.end > surviving.size { return none }
  leading = layout.record.fields.filter(field => start <= field.start < layout.household.start)
  if leading.all(field => field.accepts(surviving)) {
    layout.household.value(surviving)
  } else {
    none
  }
}

// Returns whether any of these bytes is in a sector that holds only zeros.
fn touches_blank_sector(file: [u8], start: Size, end: Size) -> Bool {
  claim if start < end <= file.size {
    result == any at in start..end {
      only_zeros(file[at - at % 512..min(at - at % 512 + 512, file.size)])
    }
  }

  for sector in start - start % sector_size..min(end, file.size) by sector_size {
    if is_all_zeros(file[sector..min(sector + sector_size, file.size)]) { return true }
  }

  false
}

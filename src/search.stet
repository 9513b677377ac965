// Finds the valid records in one file, on both sides of its damage.
import ./fields { only_zeros, without_final_zeros }
import ./layout { Layout, has_header, is_valid_at, start_of_record }
import ./records { Copies, Record, are_copies_of, are_numbered }

// The first offset that a record may have.
spec fn first_offset(layout: Layout, file: [u8]) -> Int {
  if layout.has_checksum() and not is_valid_at(layout.header, file, 0) {
    0
  } else {
    layout.header.size
  }
}

// Whether the record is really in the file, and fits the layout.
pub spec fn is_in_file(layout: Layout, file: [u8], record: Record) -> Bool {
  record.offset >= first_offset(layout, file)
    and is_valid_at(layout.record, file, record.offset)
    and record.bytes == file[record.offset..record.offset + layout.record.size]
    and layout.household.value(record.bytes) == record.household
}

// Whether there are only spare zeros from here on, and the header's count has been reached.
spec fn is_spare(layout: Layout, file: [u8], offset: Int) -> Bool {
  layout.allows_spare_zeros
    and layout.header.size <= offset <= file.size
    and header_count(layout, file) is some(count)
    and offset >= start_of_record(layout, count)
    and only_zeros(file[offset..])
}

spec fn is_record_at(layout: Layout, file: [u8], offset: Int) -> Bool {
  offset >= first_offset(layout, file)
    and is_valid_at(layout.record, file, offset)
    and not is_spare(layout, file, offset)
}

pub spec fn straddles_two_records(layout: Layout, file: [u8], offset: Int) -> Bool {
  any earlier in offset - layout.record.size + 1..offset {
    is_record_at(layout, file, earlier)
      and is_valid_at(layout.record, file, earlier + layout.record.size)
  }
}

// Whether a record can still be read here, as NOTES.md has it.
pub spec fn is_readable_at(layout: Layout, file: [u8], offset: Int) -> Bool {
  is_record_at(layout, file, offset)
    and if layout.has_checksum() {
      not straddles_two_records(layout, file, offset)
    } else {
      (offset - layout.header.size) % layout.record.size == 0
    }
}

// Whether each record that can be read is among these.
pub spec fn covers_file(layout: Layout, file: [u8], records: [Record]) -> Bool {
  every offset in 0..file.size {
    if is_readable_at(layout, file, offset) {
      any record in records { record.offset == offset }
    }
  }
}

// Whether the records are in order, and one at the first offset, or just after another, is next.
pub spec fn are_in_runs(layout: Layout, file: [u8], records: [Record]) -> Bool {
  (every index in 1..records.size { records[index - 1].offset < records[index].offset })
    and every index in 0..=records.size {
      next = next_in_run(layout, file, records, index)
      if is_record_at(layout, file, next) { index < records.size and records[index].offset == next }
    }
}

spec fn next_in_run(layout: Layout, file: [u8], records: [Record], index: Int) -> Int {
  if index == 0 { first_offset(layout, file) } else { end_before(layout, records, index) }
}

// Where the header or the record that's before this one ends.
pub spec fn end_before(layout: Layout, records: [Record], index: Int) -> Int {
  if 0 < index <= records.size {
    records[index - 1].offset + layout.record.size
  } else {
    layout.header.size
  }
}

// If a file starts with its header and `count` valid records, they're the first that are salvaged.
pub proof fn good_portion_comes_first(layout: Layout, file: [u8], records: [Record], count: Size) {
  require are_in_runs(layout, file, records), count == 0 or is_valid_at(layout.header, file, 0)
  require every index in 0..count { is_record_at(layout, file, start_of_record(layout, index)) }
  claim count <= records.size
  claim every index in 0..count { records[index].offset == start_of_record(layout, index) }

  if count > 0 { good_portion_comes_first(layout, file, records, count - 1) }
}

pub fn find_records(layout: Layout, file: [u8]) -> List<Record> {
  claim every record in result { is_in_file(layout, file, record) }
  claim covers_file(layout, file, result)
  claim are_in_runs(layout, file, result) and are_numbered(result)

  // An append after a torn record shifts all that follows. Only a checksum can tell such a record
  // from a chance match, so without one, records are sought only where the layout puts them.
  stride = if layout.has_checksum() { 1 } else { layout.record.size }
  spare_start = start_of_spare_zeros(layout, file)

  // An append to an empty file, or after a torn header, starts where the header should be.
  may_lack_header = layout.has_checksum() and not layout.has_valid_header(file)
  var offset = if may_lack_header { 0 } else { layout.header.size }
  var records = List<Record>(), copies = Copies()
  var is_valid = layout.has_record_at(file, offset), zeros_end = 0
  while offset < spare_start and offset + layout.record.size <= file.size {
    invariant offset >= first_offset(layout, file)
    invariant is_valid == is_valid_at(layout.record, file, offset)
    invariant zeros_end <= file.size and every at in offset..zeros_end { file[at] == 0 }
    invariant layout.has_checksum() or (offset - layout.header.size) % layout.record.size == 0
    invariant every record in records {
      is_in_file(layout, file, record) and record.offset < offset
    }

    invariant are_numbered(records) and are_copies_of(copies, records)
    invariant every passed in 0..offset {
      if is_readable_at(layout, file, passed) {
        any record in records { record.offset == passed }
      }
    }

    invariant every index in 0..=records.size {
      next = next_in_run(layout, file, records, index)
      if is_record_at(layout, file, next) {
        (if index < records.size { records[index].offset } else { offset }) == next
      }
    }

    is_followed = is_valid and layout.has_record_at(file, offset + layout.record.size)
    if is_valid {
      edit seen = copies.get_or_insert(file[offset..offset + layout.record.size], 0)
      records.push(record_at(layout, file, offset, seen, is_followed))
      seen += 1
    }

    // The last record of a run may be a torn one that the next append happened to complete, so the
    // search goes on from inside it.
    if is_followed {
      offset += layout.record.size
      continue
    }

    // If zeros aren't a record here, they aren't at the later offsets of the same run either.
    if not is_valid and layout.has_checksum() {
      if zeros_end <= offset { zeros_end = end_of_zeros(file, offset) }
      offset = max(offset, zeros_end - layout.record.size)
    }

    offset += stride
    is_valid = layout.has_record_at(file, offset)
  }

  records
}

// Returns how many records the file's header promises, if it's valid and has a count.
pub fn header_count(layout: Layout, file: [u8]) -> i128? {
  claim if has_header(layout, file) {
    result == layout.promised_records(file[..layout.header.size])
  } else {
    result is none
  }

  if layout.has_valid_header(file) {
    layout.promised_records(file[..layout.header.size])
  } else {
    none
  }
}

// Returns where the zeros start that only fill out the file, after all the records that it counts.
fn start_of_spare_zeros(layout: Layout, file: [u8]) -> i128 {
  claim every offset in 0..file.size { is_spare(layout, file, offset) == (offset >= result) }

  if not layout.allows_spare_zeros { return file.size }
  count = header_count(layout, file) else return file.size
  max(layout.header.size + count * layout.record.size, without_final_zeros(file).size)
}

fn end_of_zeros(file: [u8], start: Size) -> Size {
  claim start <= result <= file.size and every at in start..result { file[at] == 0 }

  start + (file[start..].find_where(byte => byte != 0) else file.size - start)
}

// `is_followed` is true if another valid record starts just where this one ends.
fn record_at(
  layout: Layout,
  file: [u8],
  offset: Size,
  earlier_copies: Size,
  is_followed: Bool,
) -> Record {
  end = offset + layout.record.size
  bytes = file[offset..end]
  household = layout.household.value(bytes) else panic("a valid record names its household")
  may_lack_end = not is_followed
    and not layout.has_sealed_records()
    and ((file[end - 1] == 0 and file.get(end) == 0) or has_append_inside(layout, file, offset))
  may_lack_start = not layout.has_checksum()
    and file[offset] == 0
    and file.get(offset - 1) == 0
    and follows_damage(layout, file, offset)
  Record { offset, household, bytes, earlier_copies, may_be_torn: may_lack_start or may_lack_end }
}

// Returns whether the header or the record that ends at `offset` is invalid.
fn follows_damage(layout: Layout, file: [u8], offset: Size) -> Bool {
  before = if offset == layout.header.size { layout.header } else { layout.record }
  not before.accepts(file[offset - before.size..offset])
}

// Returns whether another record starts inside the one at `offset`.
fn has_append_inside(layout: Layout, file: [u8], offset: Size) -> Bool {
  if not layout.has_checksum() { return false }
  for inside in offset + 1..offset + layout.record.size {
    if layout.has_record_at(file, inside) { return true }
  }

  false
}

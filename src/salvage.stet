// Gathers all that can still be read from one file, and works out how much it was meant to hold.
import ./fields { only_zeros }
import ./layout { Layout, is_valid_at, start_of_record }
import ./records { Record, are_numbered }
import ./remnants { Gap, Remnant, covers_gap, find_remnants, gap_at, gap_before, is_in_gap }
import ./search { are_in_runs, covers_file, end_before, find_records, header_count, is_in_file }
import ./search { straddles_two_records }

pub data Salvage {
  records: List<Record> = [],
  remnants: List<Remnant> = [],
  expected_records: i128 = 0,  // how many the file was meant to hold, by its length or its header
  is_counted: Bool = false,    // whether its header has a count that covers all that's in it
}

spec fn slots_in(layout: Layout, gap: Gap) -> Int {
  max(gap.end - gap.start, 0).ceil_div(layout.record.size)
}

spec fn has_only_real_remnants(layout: Layout, file: [u8], found: Salvage) -> Bool {
  every remnant in found.remnants {
    any index in 0..=found.records.size {
      is_in_gap(layout, file, gap_at(layout, file, found.records, index), remnant)
    }
  }
}

pub fn salvage(layout: Layout, bytes: [u8]) -> Salvage {
  // No record is made up, and none that can be read is skipped, wherever the damage is.
  claim every record in result.records { is_in_file(layout, bytes, record) }
  claim covers_file(layout, bytes, result.records)
  claim are_in_runs(layout, bytes, result.records) and are_numbered(result.records)

  // A record that a checksum vouches for is found wherever it starts, if there's no valid header.
  claim if layout.has_checksum() and not is_valid_at(layout.header, bytes, 0) {
    every offset in 0..bytes.size {
      if is_valid_at(layout.record, bytes, offset)
          and not straddles_two_records(layout, bytes, offset) {
        any record in result.records { record.offset == offset }
      }
    }
  }

  // Nor is any household that a damaged record names made up or skipped.
  claim has_only_real_remnants(layout, bytes, result)
  claim every index in 0..=result.records.size {
    covers_gap(layout, bytes, gap_at(layout, bytes, result.records, index), result.remnants)
  }

  // A file was meant to hold its valid records and all that fit its gaps, or its count if that's
  // more.
  spec damaged = range_list(0, result.records.size + 1)
    .sum(index => slots_in(layout, gap_at(layout, bytes, result.records, index)))
  claim result.expected_records
    == max(result.records.size + damaged, header_count(layout, bytes) else 0)

  records = find_records(layout, bytes)
  var remnants = List<Remnant>(), slots = i128(records.size)
  for index in 0..records.size + 1 {
    invariant every remnant in remnants {
      any done in 0..index {
        is_in_gap(layout, bytes, gap_at(layout, bytes, records, done), remnant)
      }
    }

    invariant every done in 0..index {
      covers_gap(layout, bytes, gap_at(layout, bytes, records, done), remnants)
    }

    invariant slots
      == records.size
        + range_list(0, index).sum(done => slots_in(layout, gap_at(layout, bytes, records, done)))

    gap = gap_before(layout, bytes, records, index)
    if gap.start >= gap.end { continue }
    remnants.append(find_remnants(layout, bytes, gap))
    slots += (gap.end - gap.start).ceil_div(layout.record.size)
  }

  counted = header_count(layout, bytes)
  is_counted = counted is some(count) and count >= slots
  Salvage { records, remnants, expected_records: max(slots, counted else 0), is_counted }
}

// A file that has `count` valid records, and then at most zeros, names no damaged record.
pub proof fn zeros_leave_no_remnants(layout: Layout, file: [u8], found: Salvage, count: Size) {
  spec end = start_of_record(layout, count)

  require are_in_runs(layout, file, found.records), has_only_real_remnants(layout, file, found)
  require count <= found.records.size, end <= file.size, only_zeros(file[end..])
  require every index in 0..count {
    found.records[index].offset == start_of_record(layout, index)
  }

  require every record in found.records { record.offset >= layout.header.size }

  claim found.remnants.is_empty()

  prove every index in count..=found.records.size {
    end_before(layout, found.records, index) >= end
  }
}

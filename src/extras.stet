// Finds the readable records that would be left behind if only the recommended version were kept.
import ./salvage { Record }
import ./versions { Version }

// A record, and the position of the version that it was read from.
pub data Survivor { version: Size, record: Record }

pub data Extras { newer: List<Survivor>, older: List<Survivor> }

spec fn is_listed(survivors: [Survivor], bytes: [u8]) -> Bool {
  any survivor in survivors { survivor.record.bytes == bytes }
}

spec fn is_among(records: [Record], bytes: [u8]) -> Bool {
  any record in records { record.bytes == bytes }
}

// `versions` are newest first, and `kept` is the position of the one to keep. A record that's in
// several versions is listed once, from the newest.
pub fn find_extras(versions: [Version], kept: Size?) -> Extras {
  // No readable record that's newer than the kept ones is left out, and none of those is repeated.
  claim every at, version in versions {
    every record in version.salvage.records {
      is_listed(result.newer, record.bytes)
        or (kept is some(position)
          and (at > position or is_among(versions[position].good_records(), record.bytes)))
    }
  }

  claim if kept is some(position) {
    every survivor in result.newer {
      survivor.version <= position
        and not is_among(versions[position].good_records(), survivor.record.bytes)
    }
  }

  position = kept else return Extras { newer: records_beyond([], versions), older: [] }
  kept_records = versions[position].good_records()

  // What lies past the kept version's own damage counts as newer than its good portion.
  newer = records_beyond(kept_records, versions[..position + 1])
  known = kept_records + newer.map(survivor => survivor.record)
  var older = records_beyond(known, versions)

  // A whole version supersedes what older ones say of its households, but a damaged one may not.
  if versions[position].is_whole() {
    households = Set.of(known.map(record => record.household))
    older.retain(survivor => not households.has(survivor.record.household))
  }

  Extras { newer, older }
}

// Returns all that the crew ends up with: the good portion of the kept version, and the extras.
pub fn all_survivors(versions: [Version], kept: Size?, extras: Extras) -> List<Survivor> {
  position = kept else return extras.newer
  good = versions[position].good_records().map(record => Survivor { version: position, record })
  good + extras.newer + extras.older
}

// Whether `seen` has every known record, and otherwise only new ones, which are in `found`.
spec fn is_tally(
  seen: Set<List<u8>>,
  known: [Record],
  found: [Survivor],
  version_count: Int,
) -> Bool {
  (every bytes in seen { is_among(known, bytes) or is_listed(found, bytes) })
    and (every record in known { seen.has(record.bytes) })
    and every survivor in found {
      survivor.version < version_count and not is_among(known, survivor.record.bytes)
    }
}

// Returns the versions' readable records that aren't among the known ones.
fn records_beyond(known: [Record], versions: [Version]) -> List<Survivor> {
  claim every version in versions {
    every record in version.salvage.records {
      is_among(known, record.bytes) or is_listed(result, record.bytes)
    }
  }

  claim every survivor in result {
    survivor.version < versions.size and not is_among(known, survivor.record.bytes)
  }

  var seen = Set<List<u8>>(), found = List<Survivor>()
  for at, record in known {
    invariant every bytes: List<u8> { seen.has(bytes) == is_among(known[..at], bytes) }

    seen.add(record.bytes)
  }

  for position, version in versions {
    for at, record in version.salvage.records {
      invariant is_tally(seen, known, found, versions.size)
      invariant every done in versions[..position] {
        every earlier in done.salvage.records { seen.has(earlier.bytes) }
      }

      invariant every earlier in version.salvage.records[..at] { seen.has(earlier.bytes) }

      if seen.add(record.bytes) { found.push(Survivor { version: position, record }) }
    }
  }

  found
}

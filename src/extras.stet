// Finds the readable records that would be left behind if only the recommended version were kept.
import ./salvage { Record }
import ./versions { Version }

// A record, and the position of the version that it was read from.
pub data Survivor { version: Size, record: Record }

pub data Extras { newer: List<Survivor>, older: List<Survivor> }

// `versions` are newest first, and `kept` is the position of the one to keep. A record that's in
// several versions is listed once, from the newest.
pub fn find_extras(versions: [Version], kept: Size?) -> Extras {
  position = kept else return Extras { newer: records_beyond([], versions), older: [] }
  kept_records = versions[position].good_records()

  // What lies past the kept version's own damage counts as newer than its good portion.
  newer = records_beyond(kept_records, versions[..position + 1])
  known = kept_records + newer.map(survivor => survivor.record)
  var older = records_beyond(known, versions)

  // A whole version supersedes what older ones say of its households, but a damaged one may not.
  if versions[position].is_whole() {
    households = Set.of(known.map(record => record.household))
    older.retain(survivor => not households.has(survivor.record.household))
  }

  Extras { newer, older }
}

// Returns all that the crew ends up with: the good portion of the kept version, and the extras.
pub fn all_survivors(versions: [Version], kept: Size?, extras: Extras) -> List<Survivor> {
  position = kept else return extras.newer
  good = versions[position].good_records().map(record => Survivor { version: position, record })
  good + extras.newer + extras.older
}

// Returns the versions' readable records that aren't among the known ones.
fn records_beyond(known: [Record], versions: [Version]) -> List<Survivor> {
  var seen = Set<List<u8>>(), found = List<Survivor>()
  for record in known { seen.add(record.bytes) }
  for position, version in versions {
    for record in version.salvage.records {
      if seen.add(record.bytes) { found.push(Survivor { version: position, record }) }
    }
  }

  found
}

// Finds the readable records that would be left behind if only the recommended version were kept.
import ./salvage { Record }
import ./versions { Version, counts_as_whole }

// A record, and the position of the version that it was read from.
pub data Survivor { version: Size, record: Record }

pub data Extras { newer: List<Survivor>, older: List<Survivor> }

pub spec fn is_listed(survivors: [Survivor], bytes: [u8]) -> Bool {
  any survivor in survivors { survivor.record.bytes == bytes }
}

pub spec fn is_among(records: [Record], bytes: [u8]) -> Bool {
  any record in records { record.bytes == bytes }
}

spec fn has_household(survivors: [Survivor], household: Str) -> Bool {
  any survivor in survivors { survivor.record.household == household }
}

// Whether the survivor is a record of the version that it names.
pub spec fn is_from(versions: [Version], survivor: Survivor) -> Bool {
  survivor.version < versions.size
    and versions[survivor.version].salvage.records.has(survivor.record)
}

// The good portion of the version to keep.
pub spec fn kept_records(versions: [Version], kept: Size?) -> [Record] {
  if kept is some(position) and position < versions.size {
    versions[position].salvage.records[..versions[position].examination.good_records]
  } else {
    []
  }
}

// Whether the version at `at` is older than the one to keep.
pub spec fn is_older(at: Int, kept: Size?) -> Bool { kept is some(position) and at > position }

// No readable record that's newer than the kept ones is left out, and none of those is repeated.
pub spec fn lists_newer_records(versions: [Version], kept: Size?, newer: [Survivor]) -> Bool {
  (every at, version in versions {
    every record in version.salvage.records {
      is_older(at, kept)
        or is_among(kept_records(versions, kept), record.bytes)
        or is_listed(newer, record.bytes)
    }
  })
    and every survivor in newer {
      is_from(versions, survivor)
        and not is_older(survivor.version, kept)
        and not is_among(kept_records(versions, kept), survivor.record.bytes)
    }
}

// Whether a save that finished has this record, so that later ones were made from it.
spec fn was_saved(versions: [Version], bytes: [u8]) -> Bool {
  any version in versions {
    version.role != :temporary
      and counts_as_whole(version)
      and is_among(version.salvage.records, bytes)
  }
}

// Whether the crew has no use for this older record: it's kept or listed as newer, or else it was
// saved, the kept version is whole and one of those is of the same household.
spec fn is_superseded(versions: [Version], kept: Size?, newer: [Survivor], record: Record) -> Bool {
  good = kept_records(versions, kept)
  is_among(good, record.bytes)
    or is_listed(newer, record.bytes)
    or (kept is some(position)
      and position < versions.size
      and counts_as_whole(versions[position])
      and was_saved(versions, record.bytes)
      and (has_household(newer, record.household)
        or any other in good { other.household == record.household }))
}

// A record of an older version is listed just if it isn't superseded.
pub spec fn lists_older_records(versions: [Version], kept: Size?, extras: Extras) -> Bool {
  (every version in versions {
    every record in version.salvage.records {
      is_superseded(versions, kept, extras.newer, record) or is_listed(extras.older, record.bytes)
    }
  })
    and every survivor in extras.older {
      is_from(versions, survivor)
        and is_older(survivor.version, kept)
        and not is_superseded(versions, kept, extras.newer, survivor.record)
    }
}

// Whether records with the same bytes are of the same household, as they are under one layout.
pub spec fn name_households_alike(versions: [Version]) -> Bool {
  every first in versions {
    every second in versions {
      every a in first.salvage.records {
        every b in second.salvage.records { a.bytes != b.bytes or a.household == b.household }
      }
    }
  }
}

// `versions` are newest first, and `kept` is the position of the one to keep. A record that's in
// several versions is listed once, from the newest.
pub fn find_extras(versions: [Version], kept: Size?) -> Extras {
  proved require name_households_alike(versions)
  claim lists_newer_records(versions, kept, result.newer)
  claim lists_older_records(versions, kept, result)

  position = kept else return Extras { newer: records_beyond([], versions), older: [] }
  good = versions[position].good_records()

  // What lies past the kept version's own damage counts as newer than its good portion.
  newer = records_beyond(good, versions[..position + 1])
  known = good + newer.map(survivor => survivor.record)
  var older = records_beyond(known, versions)
  spec unknown = older
  prove every survivor in newer { known.has(survivor.record) }
  prove every bytes: List<u8> {
    is_among(known, bytes) == (is_among(good, bytes) or is_listed(newer, bytes))
  }

  prove every survivor in unknown { is_older(survivor.version, kept) }

  // A whole version supersedes what older ones say of its households, but a damaged one may not.
  // Nor does it supersede a change that only reached an interrupted save, which it never saw.
  if versions[position].is_whole() {
    households = Set.of(known.map(record => record.household))
    prove every household: Text {
      households.has(household)
        == (has_household(newer, household) or any other in good { other.household == household })
    }

    saved = saved_records(versions)
    older.retain(survivor => {
      not (households.has(survivor.record.household) and saved.has(survivor.record.bytes))
    })

    prove every survivor in unknown {
      (households.has(survivor.record.household) and was_saved(versions, survivor.record.bytes))
        or is_listed(older, survivor.record.bytes)
    }

    prove every version in versions {
      every record in version.salvage.records {
        every survivor in unknown {
          survivor.record.bytes != record.bytes or survivor.record.household == record.household
        }
      }
    }
  }

  Extras { newer, older }
}

fn saved_records(versions: [Version]) -> Set<List<u8>> {
  claim every bytes: List<u8> { result.has(bytes) == was_saved(versions, bytes) }

  var saved = Set<List<u8>>()
  for version in versions {
    if version.role == :temporary or not version.is_whole() { continue }
    for record in version.salvage.records { saved.add(record.bytes) }
  }

  saved
}

pub spec fn survivors_of(versions: [Version], kept: Size?, extras: Extras) -> [Survivor] {
  version = kept else return extras.newer
  kept_records(versions, kept).map(record => Survivor { version, record })
    + extras.newer
    + extras.older
}

// Returns all that the crew ends up with: the good portion of the kept version, and the extras.
pub fn all_survivors(versions: [Version], kept: Size?, extras: Extras) -> List<Survivor> {
  claim result == survivors_of(versions, kept, extras)

  position = kept else return extras.newer
  good = versions[position].good_records().map(record => Survivor { version: position, record })
  good + extras.newer + extras.older
}

// Whether `seen` has every known record, and otherwise only new ones, which are in `found`.
spec fn is_tally(
  seen: Set<List<u8>>,
  known: [Record],
  found: [Survivor],
  versions: [Version],
) -> Bool {
  (every bytes in seen { is_among(known, bytes) or is_listed(found, bytes) })
    and (every record in known { seen.has(record.bytes) })
    and every survivor in found {
      is_from(versions, survivor) and not is_among(known, survivor.record.bytes)
    }
}

// Returns the versions' readable records that aren't among the known ones.
fn records_beyond(known: [Record], versions: [Version]) -> List<Survivor> {
  claim every version in versions {
    every record in version.salvage.records {
      is_among(known, record.bytes) or is_listed(result, record.bytes)
    }
  }

  claim every survivor in result {
    is_from(versions, survivor) and not is_among(known, survivor.record.bytes)
  }

  var seen = Set<List<u8>>(), found = List<Survivor>()
  for at, record in known {
    invariant every bytes: List<u8> { seen.has(bytes) == is_among(known[..at], bytes) }

    seen.add(record.bytes)
  }

  for position, version in versions {
    for at, record in version.salvage.records {
      invariant is_tally(seen, known, found, versions)
      invariant every done in versions[..position] {
        every earlier in done.salvage.records { seen.has(earlier.bytes) }
      }

      invariant every earlier in version.salvage.records[..at] { seen.has(earlier.bytes) }

      if seen.add(record.bytes) { found.push(Survivor { version: position, record }) }
    }
  }

  found
}

// Finds the readable records that would be left behind if only the recommended version were kept.
import ./records { Record, Visit, are_copies_of, are_numbered, copies_in, count_copies, is_among }
import ./records { visits_follow_copies }
import ./versions { Version, counts_as_whole }

// A record, and the position of the version that it was read from.
pub data Survivor { version: Size, record: Record }

pub data Extras { newer: List<Survivor>, older: List<Survivor> }

pub spec fn is_listed(survivors: [Survivor], visit: Visit) -> Bool {
  any survivor in survivors { survivor.record.visit() == visit }
}

pub spec fn records_in(survivors: [Survivor]) -> [Record] {
  survivors.map(survivor => survivor.record)
}

spec fn has_household(survivors: [Survivor], household: Str) -> Bool {
  any survivor in survivors { survivor.record.household == household }
}

// Whether the survivor is a record of the version that it names.
pub spec fn is_from(versions: [Version], survivor: Survivor) -> Bool {
  survivor.version < versions.size
    and versions[survivor.version].salvage.records.has(survivor.record)
}

// The good portion of the version to keep.
pub spec fn kept_records(versions: [Version], kept: Size?) -> [Record] {
  if kept is some(position) and position < versions.size {
    versions[position].salvage.records[..versions[position].examination.good_records]
  } else {
    []
  }
}

// Whether the version at `at` is older than the one to keep.
pub spec fn is_older(at: Int, kept: Size?) -> Bool { kept is some(position) and at > position }

// No readable record that's newer than the kept ones is left out, and none of those is repeated.
pub spec fn lists_newer_records(versions: [Version], kept: Size?, newer: [Survivor]) -> Bool {
  (every at, version in versions {
    every record in version.salvage.records {
      is_older(at, kept)
        or is_among(kept_records(versions, kept), record.visit())
        or is_listed(newer, record.visit())
    }
  })
    and every survivor in newer {
      is_from(versions, survivor)
        and not is_older(survivor.version, kept)
        and not is_among(kept_records(versions, kept), survivor.record.visit())
    }
}

// Whether a save that finished has this record, so that later ones were made from it.
spec fn was_saved(versions: [Version], visit: Visit) -> Bool {
  any version in versions {
    version.role != :temporary
      and counts_as_whole(version)
      and is_among(version.salvage.records, visit)
  }
}

// Whether the crew has no use for this older record: it's kept or listed as newer, or else it was
// saved, the kept version is whole and one of those is of the same household.
spec fn is_superseded(versions: [Version], kept: Size?, newer: [Survivor], record: Record) -> Bool {
  good = kept_records(versions, kept)
  is_among(good, record.visit())
    or is_listed(newer, record.visit())
    or (kept is some(position)
      and position < versions.size
      and counts_as_whole(versions[position])
      and was_saved(versions, record.visit())
      and (has_household(newer, record.household)
        or any other in good { other.household == record.household }))
}

// A record of an older version is listed just if it isn't superseded.
pub spec fn lists_older_records(versions: [Version], kept: Size?, extras: Extras) -> Bool {
  (every version in versions {
    every record in version.salvage.records {
      is_superseded(versions, kept, extras.newer, record) or is_listed(extras.older, record.visit())
    }
  })
    and every survivor in extras.older {
      is_from(versions, survivor)
        and is_older(survivor.version, kept)
        and not is_superseded(versions, kept, extras.newer, survivor.record)
    }
}

// Whether records with the same bytes are of the same household, as they are under one layout.
pub spec fn name_households_alike(versions: [Version]) -> Bool {
  every first in versions {
    every second in versions {
      every a in first.salvage.records {
        every b in second.salvage.records { a.bytes != b.bytes or a.household == b.household }
      }
    }
  }
}

// Whether no visit is listed twice, or without the earlier copies of its record. Beside a whole
// version, those of an older record may have been superseded.
pub spec fn keeps_copies_in_order(versions: [Version], kept: Size?, extras: Extras) -> Bool {
  known = kept_records(versions, kept) + records_in(extras.newer)
  are_numbered(known)
    and if kept is some(position) and position < versions.size {
      counts_as_whole(versions[position]) or are_numbered(known + records_in(extras.older))
    }
}

// `versions` are newest first, and `kept` is the position of the one to keep. A visit that's in
// several versions is listed once, from the newest.
pub fn find_extras(versions: [Version], kept: Size?) -> Extras {
  proved require name_households_alike(versions)
  claim lists_newer_records(versions, kept, result.newer)
  claim lists_older_records(versions, kept, result)
  claim keeps_copies_in_order(versions, kept, result)

  position = kept else return Extras { newer: records_beyond([], versions), older: [] }
  good = versions[position].good_records()

  // What lies past the kept version's own damage counts as newer than its good portion.
  newer = records_beyond(good, versions[..position + 1])
  known = good + newer.map(survivor => survivor.record)
  var older = records_beyond(known, versions)
  spec unknown = older
  prove every survivor in newer { known.has(survivor.record) }
  prove every visit: Visit {
    is_among(known, visit) == (is_among(good, visit) or is_listed(newer, visit))
  }

  prove every survivor in unknown { is_older(survivor.version, kept) }
  if older.is_empty() { return Extras { newer, older } }

  // A whole version supersedes what older ones say of its households, but a damaged one may not.
  // Nor does it supersede a change that only reached an interrupted save, which it never saw.
  if versions[position].is_whole() {
    households = Set.of(known.map(record => record.household))
    prove every household: Text {
      households.has(household)
        == (has_household(newer, household) or any other in good { other.household == household })
    }

    saved = saved_records(versions)
    older.retain(survivor => {
      not (households.has(survivor.record.household) and saved.has(survivor.record.visit()))
    })

    prove every survivor in unknown {
      (households.has(survivor.record.household) and was_saved(versions, survivor.record.visit()))
        or is_listed(older, survivor.record.visit())
    }

    prove every version in versions {
      every record in version.salvage.records {
        every survivor in unknown {
          survivor.record.bytes != record.bytes or survivor.record.household == record.household
        }
      }
    }
  }

  Extras { newer, older }
}

fn saved_records(versions: [Version]) -> Set<Visit> {
  claim every visit: Visit { result.has(visit) == was_saved(versions, visit) }

  var saved = Set<Visit>()
  for version in versions {
    if version.role == :temporary or not version.is_whole() { continue }
    for record in version.salvage.records { saved.add(record.visit()) }
  }

  saved
}

pub spec fn survivors_of(versions: [Version], kept: Size?, extras: Extras) -> [Survivor] {
  version = kept else return extras.newer
  kept_records(versions, kept).map(record => Survivor { version, record })
    + extras.newer
    + extras.older
}

// Returns all that the crew ends up with: the good portion of the kept version, and the extras.
pub fn all_survivors(versions: [Version], kept: Size?, extras: Extras) -> List<Survivor> {
  claim result == survivors_of(versions, kept, extras)

  position = kept else return extras.newer
  good = versions[position].good_records().map(record => Survivor { version: position, record })
  good + extras.newer + extras.older
}

// Returns the versions' readable records that aren't among the known ones.
fn records_beyond(known: [Record], versions: [Version]) -> List<Survivor> {
  proved require are_numbered(known)
  claim are_numbered(known + records_in(result))
  claim every version in versions {
    every record in version.salvage.records {
      is_among(known, record.visit()) or is_listed(result, record.visit())
    }
  }

  claim every survivor in result {
    is_from(versions, survivor) and not is_among(known, survivor.record.visit())
  }

  var copies = count_copies(known), found = List<Survivor>()
  for position, version in versions {
    for at, record in version.salvage.records {
      invariant are_numbered(known + records_in(found))
      invariant are_copies_of(copies, known + records_in(found))
      invariant every survivor in found {
        is_from(versions, survivor)
          and survivor.record.earlier_copies >= copies_in(known, survivor.record.bytes)
      }

      invariant every done in versions[..position] {
        every earlier in done.salvage.records {
          earlier.earlier_copies < (copies.get(earlier.bytes) else 0)
        }
      }

      invariant every earlier in version.salvage.records[..at] {
        earlier.earlier_copies < (copies.get(earlier.bytes) else 0)
      }

      invariant every bytes: List<u8> {
        copies_in(version.salvage.records[..at], bytes) <= (copies.get(bytes) else 0)
      }

      if record.earlier_copies < (copies.get(record.bytes) else 0) { continue }
      copies.increment(record.bytes)
      found.push(Survivor { version: position, record })
    }
  }

  proof visits_follow_copies(known)
  proof visits_follow_copies(known + records_in(found))
  found
}

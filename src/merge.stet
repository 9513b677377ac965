// Decides which of the records that a survey lists go into a group's restored file.
import ./extras { Survivor, is_from, kept_records, name_households_alike, records_in }
import ./records { Copies, Record, are_numbered, copies_in, count_copies, is_among }
import ./records { visits_follow_copies }
import ./survey { Group }
import ./versions { Version, counts_as_whole }

pub data Merge {
  records: List<Record>,  // the good records of the version to keep, and then the added ones
  added: List<Survivor> = [],
  held_back: List<Survivor> = [],
}

// Whether one of the records is of the survivor's household, and the survivor's own file has fewer
// copies of it, or none.
spec fn is_change(versions: [Version], records: [Record], survivor: Survivor) -> Bool {
  survivor.version < versions.size and any record in records {
    record.household == survivor.record.household
      and copies_in(versions[survivor.version].salvage.records, record.bytes)
        < copies_in(records, record.bytes)
  }
}

spec fn is_outdated(group: Group, survivor: Survivor) -> Bool {
  group.extras.older.has(survivor)
    and group.kept is some(kept)
    and counts_as_whole(group.versions[kept])
}

// Whether each record that the survey keeps or lists is in the file or is held back, and the file
// has no other.
spec fn accounts_for_records(group: Group, merged: Merge) -> Bool {
  merged.records
      == kept_records(group.versions, group.kept) + merged.added.map(survivor => survivor.record)
    and every survivor: Survivor {
      (merged.added.has(survivor) or merged.held_back.has(survivor))
        == (group.extras.newer.has(survivor) or group.extras.older.has(survivor))
    }
}

// Whether nothing that may be stale is added, and nothing else is held back.
pub spec fn holds_back_fairly(
  group: Group,
  records: [Record],
  added: [Survivor],
  held_back: [Survivor],
) -> Bool {
  added.size <= records.size
    and (every at, survivor in added {
      not is_outdated(group, survivor)
        and not is_change(group.versions, records[..records.size - added.size + at], survivor)
    })
    and every survivor in held_back {
      is_outdated(group, survivor) or is_change(group.versions, records, survivor)
    }
}

pub fn merge(group: Group) -> Merge {
  claim accounts_for_records(group, result)
  claim if group.kept is none and group.extras.newer.size > 0 { result.records.size > 0 }
  claim holds_back_fairly(group, result.records, result.added, result.held_back)

  kept = group.kept else return add_survivors([], group.versions, group.extras.newer)
  good = group.versions[kept].good_records()
  if not group.versions[kept].is_whole() {
    return add_survivors(good, group.versions, group.extras.newer + group.extras.older)
  }

  // A whole version may have dropped an older record on purpose.
  var merged = add_survivors(good, group.versions, group.extras.newer)
  merged.held_back.extend(group.extras.older)
  merged
}

// Whether each survivor so far was added unless it's a change, and held back only if it is.
spec fn is_fair(versions: [Version], good: [Record], merged: Merge) -> Bool {
  merged.records == good + merged.added.map(survivor => survivor.record)
    and (every at, survivor in merged.added {
      not is_change(versions, merged.records[..good.size + at], survivor)
    })
    and every survivor in merged.held_back { is_change(versions, merged.records, survivor) }
}

spec fn has_placed(merged: Merge, survivor: Survivor) -> Bool {
  merged.added.has(survivor) or merged.held_back.has(survivor)
}

spec fn are_from(versions: [Version], records: [Record]) -> Bool {
  every record in records {
    any version in versions { version.salvage.records.has(record) }
  }
}

fn add_survivors(good: [Record], versions: [Version], survivors: [Survivor]) -> Merge {
  proved require every survivor in survivors { is_from(versions, survivor) }
  proved require are_numbered(good + records_in(survivors))
  proved require name_households_alike(versions) and are_from(versions, good)
  claim is_fair(versions, good, result)
  claim every survivor: Survivor { has_placed(result, survivor) == survivors.has(survivor) }

  var merged = Merge { records: good }
  if survivors.is_empty() { return merged }
  var tally = Tally()
  for at, record in good {
    invariant is_tally_of(tally, good[..at])

    add_to_tally(edit tally, record)
  }

  // A file's records never hold each other back, so each household is looked at once for each file.
  runs = survivors.chunks_by(survivor => survivor.version)
  prove runs.flat_map(run => run) == survivors
  prove every survivor: Survivor {
    survivors.has(survivor) == any run in runs { run.has(survivor) }
  }

  spec offered = good + records_in(survivors)
  spec var placed = 0
  for number, run in runs {
    // Each file's records are judged against the restored file as it stands.
    invariant is_fair(versions, good, merged) and is_tally_of(tally, merged.records)
    invariant placed == runs[..number].flat_map(done => done).size and placed <= survivors.size
    invariant has_no_more_copies(merged.records, offered[..good.size + placed])

    prove every survivor in run {
      survivor.version == run[0].version and is_from(versions, survivor)
    }

    prove survivors
      == runs[..number].flat_map(done => done) + run + runs[number + 1..].flat_map(rest => rest)

    proof tally_has_all_copies(versions, tally, merged.records)
    changed = changed_households(tally, versions[run[0].version], run)
    for at, survivor in run {
      invariant is_fair(versions, good, merged) and is_tally_of(tally, merged.records)
      invariant are_from(versions, merged.records)
      invariant has_no_more_copies(merged.records, offered[..good.size + placed + at])
      invariant every other in run {
        changed.has(other.record.household) == is_change(versions, merged.records, other)
      }

      invariant every other: Survivor {
        has_placed(merged, other)
          == (run[..at].has(other) or any done in runs[..number] { done.has(other) })
      }

      prove offered[good.size + placed + at] == survivor.record
      prove offered[..good.size + placed + at + 1]
        == offered[..good.size + placed + at] + [survivor.record]
      if changed.has(survivor.record.household) {
        merged.held_back.push(survivor)
      } else {
        proof own_copy_is_no_change(versions, merged.records, survivor)
        merged.added.push(survivor)
        merged.records.push(survivor.record)
        add_to_tally(edit tally, survivor.record)
      }
    }

    spec placed += run.size
  }

  merged
}

spec fn has_no_more_copies(records: [Record], than: [Record]) -> Bool {
  every bytes: List<u8> { copies_in(records, bytes) <= copies_in(than, bytes) }
}

// Adding a record that has no more than its earlier copies before it holds back no other record of
// its file, and frees none of any file.
proof fn own_copy_is_no_change(versions: [Version], records: [Record], added: Survivor) {
  require is_from(versions, added)
  require copies_in(records, added.record.bytes) <= added.record.earlier_copies
  claim every other: Survivor {
    if other.version == added.version {
      is_change(versions, records + [added.record], other) == is_change(versions, records, other)
    }
  }

  claim every other: Survivor {
    if is_change(versions, records, other) { is_change(versions, records + [added.record], other) }
  }

  visits_follow_copies(versions[added.version].salvage.records)
  prove is_among(versions[added.version].salvage.records, added.record.visit())
}

// For each household, how many copies of each of its records the restored file has so far.
type Tally = Map<Text, Copies>

spec fn tallied(tally: Tally, household: Text, bytes: List<u8>) -> Int {
  copies = tally.get(household) else return 0
  copies.get(bytes) else 0
}

spec fn is_tally_of(tally: Tally, records: [Record]) -> Bool {
  every household: Text, bytes: List<u8> {
    tallied(tally, household, bytes)
      == records.count(record => record.household == household and record.bytes == bytes)
  }
}

// All the copies of a record are of one household, so they're tallied together.
proof fn tally_has_all_copies(versions: [Version], tally: Tally, records: [Record]) {
  require name_households_alike(versions), are_from(versions, records), is_tally_of(tally, records)
  claim every record in records {
    tallied(tally, record.household, record.bytes) == copies_in(records, record.bytes)
  }
}

fn add_to_tally(edit tally: Tally, record: Record) {
  claim every household: Text, bytes: List<u8> {
    added = if household == record.household and bytes == record.bytes { 1 } else { 0 }
    tallied(tally, household, bytes) == tallied(old tally, household, bytes) + added
  }

  tally.get_or_insert(record.household, Copies()).get_or_insert(record.bytes, 0) += 1
}

// Returns those of the survivors' households that have a visit which their version lacks. Its
// record of such a household may be a stale form of that visit, and not a second one.
fn changed_households(tally: Tally, version: Version, survivors: [Survivor]) -> Set<Text> {
  claim every survivor in survivors {
    result.has(survivor.record.household) == any bytes: List<u8> {
      copies_in(version.salvage.records, bytes) < tallied(tally, survivor.record.household, bytes)
    }
  }

  intact = count_copies(version.salvage.records)
  var households = Set.of(survivors.map(survivor => survivor.record.household))
  households.retain(household => {
    tally.get(household) is some(restored)
      and restored.any((bytes, copies) => (intact.get(bytes) else 0) < copies)
  })

  households
}

// Decides which of the records that a survey lists go into a group's restored file.
import ./extras { Survivor }
import ./salvage { Record }
import ./survey { Group }
import ./versions { Version }

pub data Merge {
  records: List<Record>,  // the good records of the version to keep, and then the added ones
  added: List<Survivor> = [],
  held_back: List<Survivor> = [],
}

// The bytes of each household's records.
type Visits = Map<Text, Set<List<u8>>>

pub fn merge(group: Group) -> Merge {
  kept = group.kept else return add_survivors([], group.versions, group.extras.newer)
  good = group.versions[kept].good_records()
  if not group.versions[kept].is_whole() {
    return add_survivors(good, group.versions, group.extras.newer + group.extras.older)
  }

  // A whole version may have dropped an older record on purpose.
  var merged = add_survivors(good, group.versions, group.extras.newer)
  merged.held_back.extend(group.extras.older)
  merged
}

fn add_survivors(good: [Record], versions: [Version], survivors: [Survivor]) -> Merge {
  var merged = Merge { records: good }, visits = Visits()
  for record in good { note_visit(edit visits, record) }

  // A file's records never hold each other back, so each household is looked at once for each file.
  for run in survivors.chunks_by(survivor => survivor.version) {
    changed = changed_households(visits, versions[run[0].version], run)
    for survivor in run {
      if changed.has(survivor.record.household) {
        merged.held_back.push(survivor)
      } else {
        merged.added.push(survivor)
        merged.records.push(survivor.record)
        note_visit(edit visits, survivor.record)
      }
    }
  }

  merged
}

fn note_visit(edit visits: Visits, record: Record) {
  visits.get_or_insert(record.household, Set()).add(record.bytes)
}

// Returns those of the survivors' households that have a visit which their version lacks. Its
// record of such a household may be a stale form of that visit, and not a second one.
fn changed_households(visits: Visits, version: Version, survivors: [Survivor]) -> Set<Text> {
  intact = Set.of(version.salvage.records.map(record => record.bytes))
  var households = Set.of(survivors.map(survivor => survivor.record.household))
  households.retain(household => visits.get(household) is some(known) and not intact.has_all(known))
  households
}

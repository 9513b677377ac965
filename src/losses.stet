// Works out which records in a group are lost for good, and whose they were.
import ./extras { Survivor }
import ./records { Record, Visit, is_among }
import ./remnants { Remnant }
import ./versions { Version }

// A damaged record that nothing makes up for. `version` is the position of the file that it's in.
pub data Loss { household: Text, version: Size, offset: Size }

spec fn is_listed(losses: [Loss], household: Str) -> Bool {
  any loss in losses { loss.household == household }
}

spec fn agrees(remnant: Remnant, record: Record) -> Bool {
  end = remnant.start + remnant.bytes.size
  end <= record.bytes.size and record.bytes[remnant.start..end] == remnant.bytes
}

// Whether the survivor could be one of this version's damaged records of the household.
spec fn can_stand_in(survivor: Survivor, version: Version, household: Str) -> Bool {
  survivor.record.household == household
    and every record in version.salvage.records { record.visit() != survivor.record.visit() }
}

// Whether the record was written after the version at `at`, and not just carried over.
spec fn is_newer(versions: [Version], at: Int, visit: Visit) -> Bool {
  every position, version in versions {
    position < at or not is_among(version.salvage.records, visit)
  }
}

// Whether nothing makes up for this damaged record of the version at `at`, as NOTES.md has it.
pub spec fn is_lost(remnant: Remnant, versions: [Version], at: Int, survivors: [Survivor]) -> Bool {
  opaque
  version = versions.get(at) else return false
  stand_ins = survivors.filter(survivor => can_stand_in(survivor, version, remnant.household))
  torn = version.salvage.remnants.map(other => other.household).count_of(remnant.household)
  (every survivor in stand_ins { not is_newer(versions, at, survivor.record.visit()) })
    and stand_ins.count(survivor => agrees(remnant, survivor.record)) < torn
}

spec fn is_loss_of(loss: Loss, remnant: Remnant, at: Int) -> Bool {
  loss.household == remnant.household and loss.version == at and loss.offset == remnant.offset
}

// Every damaged record that's lost is listed.
pub spec fn lists_all_losses(versions: [Version], survivors: [Survivor], losses: [Loss]) -> Bool {
  every at, version in versions {
    every remnant in version.salvage.remnants {
      if is_lost(remnant, versions, at, survivors) {
        any loss in losses { is_loss_of(loss, remnant, at) }
      }
    }
  }
}

// And no household is listed that lost nothing.
pub spec fn lists_only_losses(versions: [Version], survivors: [Survivor], losses: [Loss]) -> Bool {
  every loss in losses {
    loss.version < versions.size and any remnant in versions[loss.version].salvage.remnants {
      is_loss_of(loss, remnant, loss.version)
        and is_lost(remnant, versions, loss.version, survivors)
    }
  }
}

// `versions` are newest first. `survivors` are the records that the crew is told to keep or is
// shown, since one that it never hears of can't make up for anything.
pub fn find_losses(versions: [Version], survivors: [Survivor]) -> List<Loss> {
  claim lists_all_losses(versions, survivors, result)
  claim lists_only_losses(versions, survivors, result)

  // A household that's named in a damaged record is listed, unless a record of it survives that was
  // written since, or that agrees with all that's left of the damaged one.
  claim every position, version in versions {
    every remnant in version.salvage.remnants {
      is_listed(result, remnant.household) or any survivor in survivors {
        survivor.record.household == remnant.household
          and (is_newer(versions, position, survivor.record.visit())
            or agrees(remnant, survivor.record))
      }
    }
  }

  torn = Set.of(versions.flat_map(version => {
    version.salvage.remnants.map(remnant => remnant.household)
  }))

  if torn.is_empty() { return [] }

  // Each damaged version goes through these, and a group may have hundreds of leftover twins.
  relevant = survivors.filter(survivor => torn.has(survivor.record.household))
  prove every at, version in versions {
    every remnant in version.salvage.remnants {
      is_lost(remnant, versions, at, relevant) == is_lost(remnant, versions, at, survivors)
    }
  } by {
    prove torn.has(remnant.household)
    stand_ins_are_relevant(survivors, torn, version, remnant.household)
  }

  origins = find_origins(versions)
  var losses = List<Loss>()
  for position in 0..versions.size {
    invariant every done in 0..position {
      every remnant in versions[done].salvage.remnants {
        if is_lost(remnant, versions, done, survivors) {
          any loss in losses { is_loss_of(loss, remnant, done) }
        }
      }
    }

    losses.append(losses_in(versions, position, relevant, origins))
  }

  prove every position, version in versions {
    every remnant in version.salvage.remnants {
      is_lost(remnant, versions, position, survivors) or any survivor in survivors {
        survivor.record.household == remnant.household
          and (is_newer(versions, position, survivor.record.visit())
            or agrees(remnant, survivor.record))
      }
    }
  }

  losses
}

proof fn stand_ins_are_relevant(
  survivors: [Survivor],
  torn: Set<Text>,
  version: Version,
  household: Text,
) {
  require torn.has(household)

  spec relevant = survivors.filter(survivor => torn.has(survivor.record.household))
  claim relevant.filter(survivor => can_stand_in(survivor, version, household))
    == survivors.filter(survivor => can_stand_in(survivor, version, household))

  if survivors.size > 0 {
    stand_ins_are_relevant(survivors[..survivors.size - 1], torn, version, household)
  }
}

// For each visit, the position of the oldest version that has it.
type Origins = Map<Visit, Size>

spec fn are_origins(origins: Origins, versions: [Version]) -> Bool {
  every visit, origin in origins {
    every at in 0..versions.size { is_newer(versions, at, visit) == (origin < at) }
  }
}

fn find_origins(versions: [Version]) -> Origins {
  claim are_origins(result, versions)

  var origins = Origins()
  for position, version in versions {
    for at, record in version.salvage.records {
      invariant every visit, origin in origins {
        origin <= position and is_among(versions[origin].salvage.records, visit)
      }

      invariant every done in 0..position {
        every other in versions[done].salvage.records {
          origins.get(other.visit()) is some(origin) and origin >= done
        }
      }

      invariant every other in version.salvage.records[..at] {
        origins.get(other.visit()) == position
      }

      origins[record.visit()] = position
    }
  }

  origins
}

fn losses_in(
  versions: [Version],
  position: Size,
  survivors: [Survivor],
  origins: Origins,
) -> List<Loss> {
  proved require position < versions.size and are_origins(origins, versions)
  claim every remnant in versions[position].salvage.remnants {
    if is_lost(remnant, versions, position, survivors) {
      any loss in result { is_loss_of(loss, remnant, position) }
    }
  }

  claim every loss in result {
    any remnant in versions[position].salvage.remnants {
      is_loss_of(loss, remnant, position) and is_lost(remnant, versions, position, survivors)
    }
  }

  version = versions[position]
  if version.salvage.remnants.is_empty() { return [] }
  stand_ins = stand_ins_for(version, survivors)
  torn = count_each(version.salvage.remnants.map(remnant => remnant.household))
  renewed = find_renewed(versions, position, stand_ins, origins)
  var losses = List<Loss>()
  for remnant in version.salvage.remnants {
    // A newer record replaces a damaged one. Older ones only do if nothing shows a change since,
    // and there are enough of them for all the household's torn records in this version.
    candidates = stand_ins.get(remnant.household) else []
    is_made_up_for = renewed.has(remnant.household)
      or candidates.count(survivor => remnant.agrees_with(survivor.record))
        >= torn[remnant.household]
    prove is_made_up_for != is_lost(remnant, versions, position, survivors)
    if not is_made_up_for {
      losses.push(Loss { household: remnant.household, version: position, offset: remnant.offset })
    }
  }

  losses
}

// Returns, by household, the survivors that could be one of this version's damaged records. One
// that the version also has intact is a different record, such as that of an earlier visit.
fn stand_ins_for(version: Version, survivors: [Survivor]) -> Map<Text, List<Survivor>> {
  claim every household: Text {
    (result.get(household) else [])
      == survivors.filter(survivor => can_stand_in(survivor, version, household))
  }

  intact = Set.of(version.salvage.records.map(record => record.visit()))
  var by_household = Map<Text, List<Survivor>>()
  for at, survivor in survivors {
    invariant every household: Text {
      (by_household.get(household) else [])
        == survivors[..at].filter(done => can_stand_in(done, version, household))
    }

    if intact.has(survivor.record.visit()) { continue }
    by_household.get_or_insert(survivor.record.household, []).push(survivor)
  }

  by_household
}

// Returns the households that have a stand-in which was written after the version at `position`.
fn find_renewed(
  versions: [Version],
  position: Size,
  stand_ins: Map<Text, List<Survivor>>,
  origins: Origins,
) -> Set<Text> {
  proved require are_origins(origins, versions) and position < versions.size
  claim every household: Text {
    result.has(household) == any survivor in (stand_ins.get(household) else []) {
      is_newer(versions, position, survivor.record.visit())
    }
  }

  var renewed = Set<Text>()
  for household, survivors in stand_ins {
    if survivors.any(survivor => origins[survivor.record.visit()] < position) {
      renewed.add(household)
    }
  }

  renewed
}

// Returns how many times each household appears.
pub fn count_each(households: [Text]) -> Map<Text, Int> {
  claim every household: Text {
    (result.get(household) else 0) == households.count_of(household)
  }

  claim result.values().sum() == households.size and every _, count in result { count > 0 }

  var counts = Map<Text, Int>()
  for household in households { counts.increment(household) }
  counts
}

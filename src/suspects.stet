// Finds the records to check: those that fit the layout, but that the damage may reach into.
import ./extras { Survivor }
import ./records { Visit }
import ./versions { Version, counts_as_whole }

spec fn vouches_for(version: Version, visit: Visit) -> Bool {
  any record in version.salvage.records {
    record.visit() == visit and (counts_as_whole(version) or not record.may_be_torn)
  }
}

spec fn is_confirmed(versions: [Version], survivor: Survivor) -> Bool {
  any at, version in versions {
    at != survivor.version and vouches_for(version, survivor.record.visit())
  }
}

pub spec fn is_suspect(versions: [Version], survivor: Survivor) -> Bool {
  survivor.record.may_be_torn
    and survivor.version < versions.size
    and versions[survivor.version].examination.damage is not none
    and not is_confirmed(versions, survivor)
}

// Returns the survivors that fit the layout, but may have lost a part to the damage beside them.
// The layout allows those bytes, so they aren't called damage, but the crew should look.
pub fn find_suspects(versions: [Version], survivors: [Survivor]) -> List<Survivor> {
  claim every survivor: Survivor {
    result.has(survivor) == (survivors.has(survivor) and is_suspect(versions, survivor))
  }

  suspects = survivors.filter(survivor => {
    survivor.record.may_be_torn and versions[survivor.version].examination.damage is not none
  })

  if suspects.is_empty() { return [] }
  sure = versions.map(sure_records)
  suspects.filter(suspect => not is_sure_elsewhere(sure, suspect))
}

fn is_sure_elsewhere(sure: [Set<Visit>], suspect: Survivor) -> Bool {
  claim result == any at, records in sure {
    at != suspect.version and records.has(suspect.record.visit())
  }

  visit = suspect.record.visit()
  for at, records in sure {
    if at != suspect.version and records.has(visit) { return true }
  }

  false
}

fn sure_records(version: Version) -> Set<Visit> {
  claim every visit: Visit { result.has(visit) == vouches_for(version, visit) }

  var sure = Set<Visit>()
  for record in version.salvage.records {
    if version.is_whole() or not record.may_be_torn { sure.add(record.visit()) }
  }

  sure
}

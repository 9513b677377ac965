// Gathers every group's losses into the list of households to collect again.
import ./extras { survivors_of }
import ./remnants { Remnant }
import ./survey { Group, Survey, no_household_is_dropped }

pub data Place { file: Text, offset: Size }

pub data Revisit {
  household: Text,
  lost: List<Place>,    // empty if it's only known from the roster
  other_record: Text?,  // a file that has some readable record of this household
}

pub spec fn has_loss_of(groups: [Group], household: Text) -> Bool {
  any group in groups {
    any loss in group.losses { loss.household == household }
  }
}

// Whether any version in the group has a readable record of the household.
spec fn has_record_of(group: Group, household: Text) -> Bool {
  any version in group.versions {
    any record in version.salvage.records { record.household == household }
  }
}

// Whether a group lost a record of the household, or it was visited and no file has one.
pub spec fn needs_revisit(survey: Survey, household: Text) -> Bool {
  has_loss_of(survey.groups, household)
    or (survey.roster.has(household)
      and every group in survey.groups { not has_record_of(group, household) })
}

// Rule 6, whatever makes up for what: if a damaged record names a household, and its group has no
// record of that household left, the crew is sent back there.
pub proof fn no_torn_household_is_forgotten(
  survey: Survey,
  group: Group,
  at: Size,
  remnant: Remnant,
) {
  require survey.groups.has(group)
  require at < group.versions.size and group.versions[at].salvage.remnants.has(remnant)
  require not has_record_of(group, remnant.household)

  claim needs_revisit(survey, remnant.household)

  survivors_have_every_household(group)
}

// Nor is it sent back for a loss if no file is damaged.
pub proof fn only_damage_causes_losses(group: Group) {
  claim every loss in group.losses {
    loss.version < group.versions.size
      and group.versions[loss.version].examination.damage is not none
  }
}

// A record in another group may be of other work, so it doesn't take a household off the list.
pub fn list_revisits(survey: Survey) -> List<Revisit> {
  // No group's loss is dropped on the way to the list.
  claim every group in survey.groups {
    every loss in group.losses {
      any revisit in result { revisit.household == loss.household }
    }
  }

  // Each household that needs it is listed once, and no other.
  claim every household: Text {
    needs_revisit(survey, household) == any revisit in result { revisit.household == household }
  }

  claim result.all_distinct(revisit => revisit.household)
  claim every revisit in result {
    revisit.lost.is_empty() != has_loss_of(survey.groups, revisit.household)
  }

  readable = readable_households(survey.groups)
  var lost = losses_by_household(survey.groups)
  spec damaged = lost
  for at, household in survey.roster {
    invariant every other: Text {
      lost.has(other)
        == (damaged.has(other) or (survey.roster[..at].has(other) and not readable.has(other)))
    }

    invariant every other, places in lost { places.is_empty() != damaged.has(other) }

    if not readable.has(household) { _ = lost.get_or_insert(household, []) }
  }

  households = sorted_households(lost)

  // The map's keys are now the whole list, and the rest only adds the reasons.
  prove every household: Text {
    households.has(household) == needs_revisit(survey, household)
  }

  revisits = households.map(household => {
    Revisit { household, lost: lost[household], other_record: readable.get(household) }
  })

  prove every group in survey.groups {
    every loss in group.losses {
      has_loss_of(survey.groups, loss.household) and households.has(loss.household)
    }
  }

  revisits
}

fn sorted_households(lost: Map<Text, List<Place>>) -> List<Text> {
  claim every household: Text { result.has(household) == lost.has(household) }
  claim result.all_distinct(household => household)

  lost.keys().sorted()
}

fn losses_by_household(groups: [Group]) -> Map<Text, List<Place>> {
  claim every household: Text { result.has(household) == has_loss_of(groups, household) }
  claim every _, places in result { not places.is_empty() }

  var lost = Map<Text, List<Place>>()
  for group in groups {
    for loss in group.losses {
      place = Place { file: group.versions[loss.version].name, offset: loss.offset }
      lost.get_or_insert(loss.household, []).push(place)
    }
  }

  lost
}

// Returns, for each household that has a surviving record, a file that has one.
fn readable_households(groups: [Group]) -> Map<Text, Text> {
  claim every household: Text {
    result.has(household) == any group in groups { has_record_of(group, household) }
  }

  var files = Map<Text, Text>()
  for group in groups {
    survivors = group.survivors()
    proof survivors_have_every_household(group)
    spec before = files
    for index, survivor in survivors {
      invariant every household: Text {
        files.has(household)
          == (before.has(household)
            or any done in survivors[..index] { done.record.household == household })
      }

      _ = files.get_or_insert(survivor.record.household, group.versions[survivor.version].name)
    }
  }

  files
}

proof fn survivors_have_every_household(group: Group) {
  spec survivors = survivors_of(group.versions, group.kept, group.extras)
  claim every household: Text {
    has_record_of(group, household)
      == any survivor in survivors { survivor.record.household == household }
  }

  no_household_is_dropped(group)
}

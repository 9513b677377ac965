// Gathers every group's losses into the list of households to collect again.
import ./survey { Group, Survey }

pub data Place { file: Text, offset: Size }

pub data Revisit {
  household: Text,
  lost: List<Place>,    // empty if it's only known from the roster
  other_record: Text?,  // a file that has some readable record of this household
}

// A record in another group may be of other work, so it doesn't take a household off the list.
pub fn list_revisits(survey: Survey) -> List<Revisit> {
  // No group's loss is dropped on the way to the list.
  claim every group in survey.groups {
    every loss in group.losses {
      any revisit in result { revisit.household == loss.household }
    }
  }

  readable = readable_households(survey.groups)
  var lost = losses_by_household(survey.groups)
  for household in survey.roster {
    if not readable.has(household) { _ = lost.get_or_insert(household, []) }
  }

  lost.keys().sorted().map(household => {
    Revisit { household, lost: lost[household], other_record: readable.get(household) }
  })
}

fn losses_by_household(groups: [Group]) -> Map<Text, List<Place>> {
  claim every group in groups {
    every loss in group.losses { result.has(loss.household) }
  }

  var lost = Map<Text, List<Place>>()
  for group in groups {
    for loss in group.losses {
      place = Place { file: group.versions[loss.version].name, offset: loss.offset }
      lost.get_or_insert(loss.household, []).push(place)
    }
  }

  lost
}

// Returns, for each household that has a surviving record, a file that has one.
fn readable_households(groups: [Group]) -> Map<Text, Text> {
  var files = Map<Text, Text>()
  for group in groups {
    for survivor in group.survivors() {
      _ = files.get_or_insert(survivor.record.household, group.versions[survivor.version].name)
    }
  }

  files
}

// Gathers every group's losses into the list of households to collect again.
import ./survey { Survey }

pub data Place { file: Text, offset: Size }

pub data Revisit {
  household: Text,
  lost: List<Place>,    // empty if it's only known from the roster
  other_record: Text?,  // a file that has some readable record of this household
}

// A record in another group may be of other work, so it doesn't take a household off the list.
pub fn list_revisits(survey: Survey) -> List<Revisit> {
  var lost = Map<Text, List<Place>>(), readable = Map<Text, Text>()
  for group in survey.groups {
    for loss in group.losses {
      place = Place { file: group.versions[loss.version].name, offset: loss.offset }
      lost.get_or_insert(loss.household, []).push(place)
    }

    for survivor in group.survivors() {
      _ = readable.get_or_insert(survivor.record.household, group.versions[survivor.version].name)
    }
  }

  for household in survey.roster {
    if not readable.has(household) { _ = lost.get_or_insert(household, []) }
  }

  revisits = lost.map((household, places) => {
    Revisit { household, lost: places, other_record: readable.get(household) }
  })

  revisits.sorted_by(revisit => revisit.household[..])
}

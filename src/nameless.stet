// Works out what a group has lost with no trace of the household: how many records, and which files
// may have held more.
import ./layout { Layout }
import ./losses { count_each }
import ./versions { Version, counts_as_whole }

// A file that may have been meant to go on past `offset`. `version` is its position.
pub data OpenEnd { version: Size, offset: Size }

// `versions` are newest first, and `kept` is the position of the one to keep. If that one is whole,
// it no longer matters what an older one should have had.
pub fn find_open_ends(layout: Layout, versions: [Version], kept: Size?) -> List<OpenEnd> {
  var ends = List<OpenEnd>()
  for position, version in versions {
    is_superseded = kept is some(newer) and newer < position and versions[newer].is_whole()
    if version.open_end(layout) is some(offset) and not is_superseded {
      ends.push(OpenEnd { version: position, offset })
    }
  }

  ends
}

// How many records, valid or damaged, the version can put a name to.
spec fn named_in(version: Version) -> Int {
  version.salvage.records.size + version.salvage.remnants.size
}

spec fn mentions_in(version: Version, household: Text) -> Int {
  version.salvage.records.map(record => record.household).count_of(household)
    + version.salvage.remnants.map(remnant => remnant.household).count_of(household)
}

// Whether each household's count is that of the version that mentions it most.
spec fn has_most_mentions(versions: [Version], counts: Map<Text, Int>) -> Bool {
  every household: Text {
    most = counts.get(household) else 0
    (every version in versions { mentions_in(version, household) <= most })
      and (most == 0 or any version in versions { mentions_in(version, household) == most })
  }
}

spec fn is_count_of(versions: [Version], named: Int) -> Bool {
  opaque
  any counts: Map<Text, Int> {
    has_most_mentions(versions, counts) and named == counts.values().sum()
  }
}

// Returns how many records, at least, are gone without a trace of whose they were. That's how many
// more some version was meant to hold than the versions can put a name to.
pub fn count_nameless(versions: [Version]) -> i128 {
  // It's the greatest shortfall of any version that isn't whole.
  claim result >= 0 and every at, version in versions {
    counts_as_whole(version)
      or result
        >= version.salvage.expected_records - count_named(versions)[last_witness(versions, at)]
  }

  claim result == 0 or any at, version in versions {
    not counts_as_whole(version)
      and result
        == version.salvage.expected_records - count_named(versions)[last_witness(versions, at)]
  }

  // No record goes missing unnoticed, if the whole group has too few names to account for it.
  claim every version in versions {
    counts_as_whole(version) or version.salvage.expected_records <= versions.sum(named_in) + result
  }

  // And a record that its own version names is never counted.
  claim result == 0 or any version in versions {
    not counts_as_whole(version) and result <= version.salvage.expected_records - named_in(version)
  }

  if versions.all(version => version.is_whole()) { return 0 }
  named = count_named(versions)
  var nameless = i128(0), witness = versions.size - 1
  for position, version in reverse versions {
    invariant witness == last_witness(versions, min(position, versions.size - 1))

    if version.is_whole() {
      witness = position
    } else {
      nameless = max(nameless, version.salvage.expected_records - named[witness])
    }
  }

  nameless
}

// The oldest version that may name the records of the one at `position`. It was made from the
// last whole version before it, so what only earlier ones had wasn't in it.
spec fn last_witness(versions: [Version], position: Size) -> Size {
  require position < versions.size
  claim position <= result < versions.size
  claim every at in position..result { not counts_as_whole(versions[at]) }
  claim result == versions.size - 1 or counts_as_whole(versions[result])

  steps =
    versions[position..].find_where(older => counts_as_whole(older)) else return versions.size - 1
  position + steps
}

// Returns, for each version, how many records it and the newer ones can name between them. Each
// household counts for as many records as it has in the version that has most of them.
fn count_named(versions: [Version]) -> List<Int> {
  claim result.size == versions.size
  claim every last, named in result { is_count_of(versions[..last + 1], named) }
  claim every last, named in result { named_in(versions[last]) <= named <= versions.sum(named_in) }
  claim every last in 0..result.size {
    every at in 0..last { result[at] <= result[last] }
  }

  var most_mentions = Map<Text, Int>(), total = 0, totals = List<Int>()
  for at, version in versions {
    invariant has_most_mentions(versions[..at], most_mentions)
    invariant total == most_mentions.values().sum() and total <= versions[..at].sum(named_in)
    invariant totals.size == at
    invariant every last, named in totals { named_in(versions[last]) <= named <= total }

    intact = version.salvage.records.map(record => record.household)
    torn = version.salvage.remnants.map(remnant => remnant.household)
    total += raise_counts(edit most_mentions, count_each(intact + torn))
    prove has_most_mentions(versions[..at + 1], most_mentions)
    totals.push(total)
  }

  totals
}

// Raises each household's count to at least what it is in `other`, and returns how much that adds.
fn raise_counts(edit counts: Map<Text, Int>, other: Map<Text, Int>) -> Int {
  proved require (every _, count in counts { count >= 0 })
    and every _, count in other { count >= 0 }
  claim every household: Text {
    (counts.get(household) else 0)
      == max((old counts).get(household) else 0, other.get(household) else 0)
  }

  claim every _, count in counts { count >= 0 }
  claim result >= 0 and counts.values().sum() == (old counts).values().sum() + result
  claim other.values().sum() <= counts.values().sum()
  claim counts.values().sum() <= (old counts).values().sum() + other.values().sum()

  var added = 0
  for household, count in other {
    edit most = counts.get_or_insert(household, 0)
    added += max(count - most, 0)
    most = max(most, count)
  }

  proof total_is_no_greater(counts.entry_list(), (old counts).entry_list() + other.entry_list())
  proof total_is_no_greater(other.entry_list(), counts.entry_list())
  added
}

// Counts that are each matched by one as large have no greater total.
proof fn total_is_no_greater(small: [MapEntry<Text, Int>], large: [MapEntry<Text, Int>]) {
  require small.all_distinct(entry => entry.key), every entry in large { entry.value >= 0 }
  require every entry in small {
    entry.value <= 0 or any other in large { other.key == entry.key and other.value >= entry.value }
  }

  claim small.sum(entry => entry.value) <= large.sum(entry => entry.value)

  if small.last() is some(last) {
    at = large.find_where(other => other.key == last.key and other.value >= last.value)
    rest = if at is some(matched) { large.without(matched) } else { large }
    total_is_no_greater(small[..small.size - 1], rest)
  }
}

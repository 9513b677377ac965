// What a survey found, before it's put into words.
import ./extras { Extras, Survivor, all_survivors, find_extras, is_listed, is_older }
import ./extras { keeps_copies_in_order, kept_records, lists_newer_records, lists_older_records }
import ./extras { name_households_alike, records_in, survivors_of }
import ./layout { Layout, start_of_record }
import ./losses { Loss, find_losses, lists_all_losses, lists_only_losses }
import ./nameless { OpenEnd, count_nameless, find_open_ends }
import ./obstacles { Obstacle }
import ./records { Record, Visit, copies_in, is_among, visits_follow_copies }
import ./revisits { list_revisits, needs_revisit }
import ./search { is_readable_at }
import ./suspects { find_suspects, is_suspect }
import ./versions { Version, are_fairly_doubted, are_newest_first, as_read, compare }
import ./versions { counts_as_whole, prefers_most_good_records, prefers_newest_whole, recommend }

// The claims hold of every Group there is, so they hold of the ones that are reported.
pub type Group {
  pub readonly name: Text,
  pub readonly versions: List<Version>,  // newest first
  pub readonly kept: Size?,              // the position of the version to keep
  pub readonly extras: Extras,
  pub readonly losses: List<Loss>,
  pub readonly nameless_losses: i128,
  pub readonly open_ends: List<OpenEnd>,
  pub readonly suspects: List<Survivor>,
  pub readonly obstacles: List<Obstacle>,
  pub readonly layout: ProofOnly<Layout>,
}
  claim every version in @versions { identical(version.layout, @layout) }
  claim are_newest_first(@versions) and are_fairly_doubted(@layout, @versions)
  claim prefers_newest_whole(@versions, @kept) and prefers_most_good_records(@versions, @kept)
  claim lists_newer_records(@versions, @kept, @extras.newer)
  claim lists_older_records(@versions, @kept, @extras)
  claim keeps_copies_in_order(@versions, @kept, @extras)
  claim lists_all_losses(@versions, survivors_of(@versions, @kept, @extras), @losses)
  claim lists_only_losses(@versions, survivors_of(@versions, @kept, @extras), @losses)
  claim @nameless_losses == count_nameless(@versions)
  claim every survivor: Survivor {
    @suspects.has(survivor)
      == (survivors_of(@versions, @kept, @extras).has(survivor) and is_suspect(@versions, survivor))
  }

pub data Survey {
  layout: Layout,
  roster: List<Text>,  // the households that the crew says it visited
  groups: List<Group> = [],
  obstacles: List<Obstacle> = [],  // those that belong to no group
  passed_over: List<Text> = [],    // the files that fit none of the layout's patterns
  ignored_files: Size = 0,
}

pub table Outcome | exit_code: u8 {
  sound           | 0
  scarred         | 1
  incomplete      | 3
}

pub fn Group.judge(
  layout: Layout,
  name: Str,
  take found: List<Version>,
  take obstacles: List<Obstacle>,
) -> Group {
  proved require every version in found { identical(version.layout, layout) }
  claim is_permutation(result.versions.map(as_read), found.map(as_read))
  claim every version in found {
    any judged in result.versions { identical(as_read(judged), as_read(version)) }
  }

  claim result.name == name and result.obstacles == obstacles and identical(result.layout, layout)

  versions = compare(layout, found)
  kept = recommend(versions)
  extras = find_extras(versions, kept)
  survivors = all_survivors(versions, kept, extras)
  losses = find_losses(versions, survivors)
  nameless_losses = count_nameless(versions)
  open_ends = find_open_ends(layout, versions, kept)
  suspects = find_suspects(versions, survivors)
  Group {
    name,
    versions,
    kept,
    extras,
    losses,
    nameless_losses,
    open_ends,
    suspects,
    obstacles,
    layout: proof_only(layout),
  }
}

pub fn Group.survivors(self) -> List<Survivor> {
  claim result == survivors_of(@versions, @kept, @extras)

  all_survivors(@versions, @kept, @extras)
}

// Whatever the clock said, the crew is never told to trade a whole current file for a twin. Unless
// the group has another current file, it's the one to keep.
pub proof fn no_twin_replaces_a_whole_file(group: Group, at: Size) {
  require at < group.versions.size
  require group.versions[at].role == :current and counts_as_whole(group.versions[at])

  claim group.kept is some(kept) and group.versions[kept].role != :temporary
  claim group.kept == at
    or any other, version in group.versions { other != at and version.role == :current }
}

// Nor is it ever told to keep a twin with no records.
pub proof fn no_empty_twin_is_kept(group: Group) {
  claim if group.kept is some(kept) and group.versions[kept].role == :temporary {
    group.versions[kept].examination.good_records > 0
  }
}

// Rule 5, in terms of the files' own bytes. A record that can be read from a file that's no older
// than the one to keep is in the good portion of that one, or is listed.
pub proof fn no_newer_record_is_left_out(group: Group, at: Size, offset: Size) {
  require at < group.versions.size, not is_older(at, group.kept)
  require is_readable_at(group.layout, group.versions[at].file, offset)

  spec size = group.layout.record.size
  spec bytes = group.versions[at].file[offset..offset + size]

  claim (any survivor in group.extras.newer { survivor.record.bytes == bytes })
    or (group.kept is some(kept) and any index in 0..group.versions[kept].examination.good_records {
      appears_at(group.versions[kept].file, bytes, start_of_record(group.layout, index))
    })

  prove any record in group.versions[at].salvage.records { record.bytes == bytes }
  if group.kept is some(kept) {
    prove every index, record in kept_records(group.versions, group.kept) {
      appears_at(group.versions[kept].file, record.bytes, start_of_record(group.layout, index))
    }
  }
}

// Nor is one that repeats another. The crew ends up with as many copies as that file has.
pub proof fn no_repeated_visit_is_left_out(group: Group, at: Size, bytes: List<u8>) {
  require at < group.versions.size, not is_older(at, group.kept)

  spec records = group.versions[at].salvage.records
  spec known = kept_records(group.versions, group.kept) + records_in(group.extras.newer)
  claim copies_in(records, bytes) <= copies_in(known, bytes)

  visits_follow_copies(records)
  visits_follow_copies(known)
  if copies_in(records, bytes) > 0 {
    last = Visit { bytes, earlier_copies: copies_in(records, bytes) - 1 }
    prove is_among(records, last)
    prove is_among(known, last)
  }
}

// No household drops out of sight: if any version has a record of it, the crew ends up with one.
pub proof fn no_household_is_dropped(group: Group) {
  claim every version in group.versions {
    every record in version.salvage.records {
      any survivor in survivors_of(group.versions, group.kept, group.extras) {
        survivor.record.household == record.household
      }
    }
  }

  // Each record is kept, is listed, or is superseded by one of those, and those all survive.
  spec survivors = survivors_of(group.versions, group.kept, group.extras)
  prove every record in kept_records(group.versions, group.kept) {
    any survivor in survivors { survivor.record == record }
  }

  prove every survivor in group.extras.newer { survivors.has(survivor) }
  prove every survivor in group.extras.older { survivors.has(survivor) }

  // A copy in another version is of the same household.
  prove name_households_alike(group.versions)
}

// Work that only reached an interrupted save is never hidden, however old that file is.
pub proof fn no_unsaved_work_is_hidden(group: Group, at: Size, record: Record) {
  require at < group.versions.size and group.versions[at].salvage.records.has(record)
  require every version in group.versions {
    version.role == :temporary
      or version.examination.damage is not none
      or every other in version.salvage.records { other.visit() != record.visit() }
  }

  claim is_listed(survivors_of(group.versions, group.kept, group.extras), record.visit())
}

// Returns whether the crew can leave this group as it is. A twin is a sign of an interrupted save
// even if it's undamaged and seems older, since a copied folder's times can't be trusted.
pub fn Group.is_sound(self) -> Bool {
  // The report gives a sound group one line, so that mustn't hide anything.
  claim if result {
    @kept == 0
      and (every version in @versions { counts_as_whole(version) })
      and @obstacles.size + @extras.newer.size + @extras.older.size == 0
      and @losses.size + @suspects.size == 0
  }

  claim result
    == (@versions.size > 0
      and @versions[0].role == :current
      and (every version in @versions { counts_as_whole(version) and version.role != :temporary })
      and @obstacles.size + @extras.newer.size + @extras.older.size == 0)

  // Only a damaged file has a loss, or a record to check.
  prove if @losses.first() is some(loss) { @versions[loss.version].examination.damage is not none }
  prove if @suspects.size > 0 {
    @suspects.has(@suspects[0]) and is_suspect(@versions, @suspects[0])
  }

  kept = @kept else return false
  @obstacles.is_empty()
    and @versions.all(version => version.is_whole() and version.role != :temporary)
    and @versions[kept].role == :current
    and @extras.newer.is_empty()
    and @extras.older.is_empty()
}

pub fn Survey.outcome(self) -> Outcome {
  // All is never said to be well if anything is damaged, or couldn't be read.
  claim if result == :sound {
    every group in @groups {
      every version in group.versions { version.examination.damage is none }
    }
  }

  // Nor if a household has to be collected again. And no alarm is raised for nothing.
  claim if result != :incomplete {
    (result == :sound)
      == ((every group in @groups { group.is_sound() })
        and every household: Text { not needs_revisit(self, household) })
  }

  claim (result == :incomplete)
    == (@obstacles.size > 0 or any group in @groups { group.obstacles.size > 0 })

  if not @obstacles.is_empty() or @groups.any(group => not group.obstacles.is_empty()) {
    return :incomplete
  }

  is_sound = @groups.all(group => group.is_sound()) and list_revisits(self).is_empty()
  if is_sound { :sound } else { :scarred }
}

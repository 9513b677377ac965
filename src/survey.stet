// What a survey found, before it's put into words.
import ./extras { Extras, Survivor, all_survivors, find_extras }
import ./layout { Layout }
import ./losses { Loss, find_losses, find_suspects }
import ./nameless { count_nameless }
import ./revisits { list_revisits }
import ./versions { Version, compare, recommend }

// A file or a folder that the survey couldn't judge.
pub data Obstacle { name: Text, reason: Text }

pub data Group {
  name: Text,
  versions: List<Version>,  // newest first
  kept: Size?,              // the position of the version to keep
  extras: Extras,
  losses: List<Loss>,
  nameless_losses: i128,
  suspects: List<Survivor>,
  obstacles: List<Obstacle>,
}

pub data Survey {
  layout: Layout,
  roster: List<Text>,  // the households that the crew says it visited
  groups: List<Group> = [],
  obstacles: List<Obstacle> = [],  // those that belong to no group
  passed_over: List<Text> = [],    // the files that fit none of the layout's patterns
}

pub table Outcome | exit_code: u8 {
  sound           | 0
  scarred         | 1
  incomplete      | 3
}

pub fn Group.judge(
  layout: Layout,
  name: Str,
  take found: List<Version>,
  take obstacles: List<Obstacle>,
) -> Group {
  proved require every version in found { identical(version.layout, layout) }

  versions = compare(layout, found)
  kept = recommend(versions)
  extras = find_extras(versions, kept)
  survivors = all_survivors(versions, kept, extras)
  losses = find_losses(versions, survivors)
  nameless_losses = count_nameless(versions)
  suspects = find_suspects(versions, survivors)
  Group { name, versions, kept, extras, losses, nameless_losses, suspects, obstacles }
}

pub fn Group.survivors(self) -> List<Survivor> { all_survivors(@versions, @kept, @extras) }

// Returns whether the crew can leave this group as it is. A twin is a sign of an interrupted save
// even if it's whole and seems older, since a copied folder's times can't be trusted.
pub fn Group.is_sound(self) -> Bool {
  kept = @kept else return false
  @obstacles.is_empty()
    and @versions.all(version => version.is_whole() and version.role != :temporary)
    and @versions[kept].role == :current
    and @extras.older.is_empty()
}

pub fn Survey.outcome(self) -> Outcome {
  // All is never said to be well if anything is damaged, or couldn't be read.
  claim if result == :sound {
    every group in @groups {
      every version in group.versions { version.examination.damage is none }
    }
  }

  claim (result == :incomplete)
    == (@obstacles.size > 0 or any group in @groups { group.obstacles.size > 0 })

  if not @obstacles.is_empty() or @groups.any(group => not group.obstacles.is_empty()) {
    return :incomplete
  }

  is_sound = @groups.all(group => group.is_sound()) and list_revisits(self).is_empty()
  if is_sound { :sound } else { :scarred }
}

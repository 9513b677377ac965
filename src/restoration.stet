// What a restore makes of each group, before any of it is written.
import file_trees
import ./extras { Survivor }
import ./layout { Layout }
import ./merge { merge }
import ./names { current_name }
import ./rebuild { BadHeader, rebuild }
import ./survey { Group, Survey }

pub data RestoredFile {
  name: Text,
  bytes: List<u8>,
  records: Size,
  added: List<Survivor>,
  held_back: List<Survivor>,
}

pub type Refusal = not_judged | no_records | bad_header(BadHeader) | no_name | leftover
pub type Restoration = restored(RestoredFile) | refused(Refusal)

// Returns a restoration for each group, in the same order.
pub fn restore_groups(survey: Survey) -> List<Restoration> {
  var restorations = survey.groups.map(group => restore_group(survey.layout, group))

  // A name that a pattern gave may be a subfolder's.
  folders = subfolders(restorations)
  for edit restoration in restorations {
    if restoration is :restored(file) and folders.has(file.name) {
      restoration = :refused(:no_name)
    }
  }

  restorations
}

fn restore_group(layout: Layout, group: Group) -> Restoration {
  if not group.obstacles.is_empty() { return :refused(:not_judged) }
  if group.kept is none and group.extras.newer.is_empty() { return :refused(:no_records) }
  current = group.versions.first_where(version => version.role == :current)
  name = current?.name else current_name(layout.patterns, group.name) else return :refused(:no_name)
  if is_leftover(name) { return :refused(:leftover) }

  merged = merge(group)
  bytes = rebuild(layout, group, merged.records) catch problem {
    return :refused(:bad_header(problem))
  }

  :restored(RestoredFile {
    name,
    bytes,
    records: merged.records.size,
    added: merged.added,
    held_back: merged.held_back,
  })
}

// Returns whether the path is in what an interrupted restore left behind.
pub fn is_leftover(path: Str) -> Bool {
  path.split('/').any(name => file_trees.is_unfinished(name))
}

fn subfolders(restorations: [Restoration]) -> Set<Text> {
  var folders = Set<Text>()
  for restoration in restorations {
    :restored(file) = restoration else continue
    for at, byte in file.name.bytes {
      if byte == '/' { folders.add(file.name[..at]) }
    }
  }

  folders
}

// Decides which files the layout's `ignore` lines leave out. A group goes whole or not at all.
import ./layout { Layout }
import ./names { Role, fits_any, membership }
import ./obstacles { Obstacle }
import ./walk { FoundFile }

// Each file that was found goes into just one of these.
pub data Selection {
  to_survey: List<Text> = [],             // sorted
  possible_folders: List<Obstacle> = [],  // strays that are noted, as a folder is never ignored
  ignored_files: Size = 0,
}

// The part that the file plays in the group, or none if it isn't in it.
spec fn role_in(layout: Layout, group: Text, name: Text) -> Role? {
  found = membership(layout.patterns, name) else return none
  if found.group == group { found.role } else { none }
}

// Whether all of the group's current files fit or, if it has none, all of its files do.
pub spec fn is_ignored_group(layout: Layout, files: [FoundFile], group: Text) -> Bool {
  opaque
  if any file in files { role_in(layout, group, file.name) == :current } {
    every file in files {
      role_in(layout, group, file.name) != :current or fits_any(layout.ignored, file.name)
    }
  } else {
    every file in files {
      role_in(layout, group, file.name) is none or fits_any(layout.ignored, file.name)
    }
  }
}

// Whether this one of the files is ignored: with its group, or by its own name if it has none.
pub spec fn is_stray(layout: Layout, files: [FoundFile], name: Text) -> Bool {
  found = membership(layout.patterns, name) else return fits_any(layout.ignored, name)
  is_ignored_group(layout, files, found.group)
}

pub spec fn strays_among(layout: Layout, files: [FoundFile]) -> [FoundFile] {
  files.filter(file => is_stray(layout, files, file.name))
}

pub fn select_files(layout: Layout, files: [FoundFile]) -> Selection {
  claim every file in files {
    is_stray(layout, files, file.name) or result.to_survey.has(file.name)
  }

  claim every name in result.to_survey { not is_stray(layout, files, name) }
  claim result.possible_folders
    == strays_among(layout, files).filter_map(file => file.failed_lookup)
  claim result.ignored_files
    == strays_among(layout, files).count(file => file.failed_lookup is none)

  strays = find_strays(layout, files)
  var selection = Selection {}
  for at, file in files {
    invariant selection.possible_folders
      == files[..at]
        .filter(done => is_stray(layout, files, done.name))
        .filter_map(done => done.failed_lookup)
    invariant selection.ignored_files
      == files[..at]
        .filter(done => is_stray(layout, files, done.name))
        .count(done => done.failed_lookup is none)

    if not strays.has(file.name) {
      selection.to_survey.push(file.name)
    } else if file.failed_lookup is some(obstacle) {
      selection.possible_folders.push(obstacle)
    } else {
      selection.ignored_files += 1
    }
  }

  selection.to_survey.sort()
  selection
}

fn find_strays(layout: Layout, files: [FoundFile]) -> Set<Text> {
  claim every file in files { result.has(file.name) == is_stray(layout, files, file.name) }

  if layout.ignored.is_empty() { return Set() }
  surveyed = surveyed_groups(layout, files)
  var strays = Set<Text>()
  for at, file in files {
    invariant every name: Text {
      strays.has(name)
        == any done in files[..at] { done.name == name and is_stray(layout, files, done.name) }
    }

    is_ignored = match membership(layout.patterns, file.name) {
      some(found) => not surveyed.has(found.group)
      none => fits_any(layout.ignored, file.name)
    }

    if is_ignored { strays.add(file.name) }
  }

  strays
}

fn surveyed_groups(layout: Layout, files: [FoundFile]) -> Set<Text> {
  claim every group: Text { result.has(group) != is_ignored_group(layout, files, group) }

  // A file is wanted if no `ignore` pattern fits it.
  var with_current = Set<Text>(), with_wanted_current = Set<Text>(), with_wanted = Set<Text>()
  for at, file in files {
    invariant every group: Text {
      with_current.has(group)
        == any done in files[..at] { role_in(layout, group, done.name) == :current }
    }

    invariant every group: Text {
      with_wanted_current.has(group) == any done in files[..at] {
        role_in(layout, group, done.name) == :current and not fits_any(layout.ignored, done.name)
      }
    }

    invariant every group: Text {
      with_wanted.has(group) == any done in files[..at] {
        role_in(layout, group, done.name) is not none and not fits_any(layout.ignored, done.name)
      }
    }

    found = membership(layout.patterns, file.name) else continue
    if found.role == :current { with_current.add(found.group) }
    if fits_any(layout.ignored, file.name) { continue }
    if found.role == :current { with_wanted_current.add(found.group) }
    with_wanted.add(found.group)
  }

  with_wanted_current.union(with_wanted.difference(with_current))
}

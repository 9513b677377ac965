// Decides which files the layout's `ignore` lines leave out. A group goes whole or not at all.
import ./layout { Layout }
import ./names { Role, fits_any, membership }

// The part that the file plays in the group, or none if it isn't in it.
spec fn role_in(layout: Layout, group: Text, name: Text) -> Role? {
  found = membership(layout.patterns, name) else return none
  if found.group == group { found.role } else { none }
}

// Whether all of the group's current files fit or, if it has none, all of its files do.
pub spec fn is_ignored_group(layout: Layout, files: [Text], group: Text) -> Bool {
  opaque
  if any name in files { role_in(layout, group, name) == :current } {
    every name in files {
      role_in(layout, group, name) != :current or fits_any(layout.ignored, name)
    }
  } else {
    every name in files {
      role_in(layout, group, name) is none or fits_any(layout.ignored, name)
    }
  }
}

// Whether this one of the files is ignored: with its group, or by its own name if it has none.
pub spec fn is_stray(layout: Layout, files: [Text], name: Text) -> Bool {
  found = membership(layout.patterns, name) else return fits_any(layout.ignored, name)
  is_ignored_group(layout, files, found.group)
}

pub fn find_strays(layout: Layout, files: [Text]) -> Set<Text> {
  claim every name in files { result.has(name) == is_stray(layout, files, name) }

  if layout.ignored.is_empty() { return Set() }
  surveyed = surveyed_groups(layout, files)
  Set.of(files.filter(name => {
    match membership(layout.patterns, name) {
      some(found) => not surveyed.has(found.group)
      none => fits_any(layout.ignored, name)
    }
  }))
}

fn surveyed_groups(layout: Layout, files: [Text]) -> Set<Text> {
  claim every group: Text { result.has(group) != is_ignored_group(layout, files, group) }

  // A file is wanted if no `ignore` pattern fits it.
  var with_current = Set<Text>(), with_wanted_current = Set<Text>(), with_wanted = Set<Text>()
  for at, name in files {
    invariant every group: Text {
      with_current.has(group)
        == any done in files[..at] { role_in(layout, group, done) == :current }
    }

    invariant every group: Text {
      with_wanted_current.has(group) == any done in files[..at] {
        role_in(layout, group, done) == :current and not fits_any(layout.ignored, done)
      }
    }

    invariant every group: Text {
      with_wanted.has(group) == any done in files[..at] {
        role_in(layout, group, done) is not none and not fits_any(layout.ignored, done)
      }
    }

    found = membership(layout.patterns, name) else continue
    if found.role == :current { with_current.add(found.group) }
    if fits_any(layout.ignored, name) { continue }
    if found.role == :current { with_wanted_current.add(found.group) }
    with_wanted.add(found.group)
  }

  with_wanted_current.union(with_wanted.difference(with_current))
}

// Walks the crew's folders, and reads each group of related files. No link is followed.
import io
import ./layout { Layout }
import ./names { Role, membership }
import ./obstacles { Obstacle, is_noted, obstacle }
import ./strays { find_strays, is_ignored_group, is_stray }
import ./survey { Group, Survey }
import ./versions { Version }
import ./walk { list_files }

data Member { name: Text, role: Role }

data StillOpen {}

spec fn is_judged_or_noted(group: Group, member: Member) -> Bool {
  is_noted(group.obstacles, member.name)
    or any version in group.versions { version.name == member.name and version.role == member.role }
}

// Whether the file is judged or noted in its own group, or else fits no pattern and is passed over.
spec fn accounts_for(survey: Survey, name: Text) -> Bool {
  found = membership(survey.layout.patterns, name) else return survey.passed_over.has(name)
  any group in survey.groups {
    group.name == found.group and is_judged_or_noted(group, Member { name, role: found.role })
  }
}

spec fn is_of_surveyed_group(survey: Survey, name: Text) -> Bool {
  found = membership(survey.layout.patterns, name) else return false
  any group in survey.groups { group.name == found.group }
}

// Whether each of the group's files is one of the members, be it judged or noted.
spec fn has_only(group: Group, members: [Member]) -> Bool {
  (every version in group.versions {
    any member in members { member.name == version.name }
  })
    and every noted in group.obstacles {
      any member in members { member.name == noted.name }
    }
}

// Whether none of the group's files is a stray, be it judged or noted.
spec fn has_no_stray(layout: Layout, files: [Text], group: Group) -> Bool {
  (every version in group.versions { not is_stray(layout, files, version.name) })
    and every noted in group.obstacles { not is_stray(layout, files, noted.name) }
}

pub fn survey_folder(layout: Layout, roster: [Text], path: Path) -> Survey {
  claim if succeeds {
    identical(result.layout, layout)
      and result.roster == roster
      and every group in result.groups { identical(group.layout, layout) }
  }

  // No file that was found is dropped unless it's ignored.
  claim if succeeds {
    any list_files(_, _) returned listing {
      every name in listing.files {
        is_stray(layout, listing.files, name) or accounts_for(result, name)
      }
    }
  }

  // Nor is any folder that couldn't be searched, or any stray that may be a folder.
  claim if succeeds {
    any list_files(_, _) returned listing {
      result.obstacles
        == listing.obstacles
          + listing.unconfirmed.filter(noted => is_stray(layout, listing.files, noted.name))
    }
  }

  // No group is surveyed in part, so the rules on a group's versions hold of all its files.
  claim if succeeds {
    any list_files(_, _) returned listing {
      every name in listing.files {
        if is_of_surveyed_group(result, name) { accounts_for(result, name) }
      }
    }
  }

  // Every version that's judged holds what was read from its own file.
  claim if succeeds {
    every group in result.groups {
      every version in group.versions { was_read(version.name, version.file) }
    }
  }

  // Rule 12. A stray is only counted. Losses and restored records all come from a group's versions.
  claim if succeeds {
    any list_files(_, _) returned listing {
      (every group in result.groups { has_no_stray(layout, listing.files, group) })
        and (every name in result.passed_over { not is_stray(layout, listing.files, name) })
        and result.ignored_files
          == listing.files.count(name => is_stray(layout, listing.files, name))
            - listing.unconfirmed.count(noted => is_stray(layout, listing.files, noted.name))
    }
  }

  top = io.Folder.open_to_read(path)
  listing = list_files(top, layout)
  strays = find_strays(layout, listing.files)
  files = listing.files.filter(name => not strays.has(name))
  (members, passed_over) = group_files(layout, files)
  groups = read_groups(layout, top, members)
  prove every name in files { not is_stray(layout, listing.files, name) }
  prove every group in groups { has_no_stray(layout, listing.files, group) }
  prove every group in groups { not is_ignored_group(layout, listing.files, group.name) }
  prove listing.files.size - files.size
    == listing.files.count(name => is_stray(layout, listing.files, name))

  // A folder is never ignored, so a stray that may be one is noted, and isn't counted.
  doubtful = listing.unconfirmed.filter(noted => strays.has(noted.name))
  proof filter_same(
    listing.unconfirmed,
    noted => strays.has(noted.name),
    noted => is_stray(layout, listing.files, noted.name),
  )

  ignored_files = listing.files.size - files.size - doubtful.size
  obstacles = listing.obstacles + doubtful
  survey = Survey { layout, roster, groups, obstacles, passed_over, ignored_files }
  prove every name in files { accounts_for(survey, name) }
  survey
}

// Returns each group's members, and the files that fit no pattern.
fn group_files(layout: Layout, files: [Text]) -> (Map<Text, List<Member>>, List<Text>) {
  claim every name in files {
    if membership(layout.patterns, name) is some(found) {
      result.0.get(found.group) is some(group) and group.has(Member { name, role: found.role })
    } else {
      result.1.has(name)
    }
  }

  claim every _, group in result.0 {
    every member in group { files.has(member.name) }
  }

  claim every group, _ in result.0 {
    any name in files { membership(layout.patterns, name)?.group == group }
  }

  claim every name in result.1 { files.has(name) }

  var members = Map<Text, List<Member>>(), passed_over = List<Text>()
  for name in files {
    if membership(layout.patterns, name) is some(found) {
      members.get_or_insert(found.group, []).push(Member { name, role: found.role })
    } else {
      passed_over.push(name)
    }
  }

  (members, passed_over)
}

fn read_groups(layout: Layout, top: io.Folder, members: Map<Text, List<Member>>) -> List<Group> {
  claim every group in result {
    members.get(group.name) is some(files) and has_only(group, files)
  }

  claim every group in result { identical(group.layout, layout) }
  claim every name, files in members {
    any group in result {
      group.name == name and every member in files { is_judged_or_noted(group, member) }
    }
  }

  claim every group in result {
    every version in group.versions { was_read(version.name, version.file) }
  }

  var groups = List<Group>()
  for name, files in members { groups.push(read_group(layout, top, name, files)) }
  groups
}

// Whether the file with this name was opened, and reading all of it gave these bytes.
spec fn was_read(name: Text, bytes: [u8]) -> Bool {
  any io.Folder.open(_, path) returned opened {
    path == name and any io.File.read_all(file, _) returned contents {
      file.name == opened.name and contents == bytes
    }
  }
}

fn read_group(layout: Layout, top: io.Folder, name: Str, members: [Member]) -> Group {
  claim has_only(result, members)
  claim result.name == name and identical(result.layout, layout)
  claim every member in members { is_judged_or_noted(result, member) }

  // A file that couldn't be read is noted, and a version holds what was read from its own file.
  claim every read_version(_, _, member) failed _ { is_noted(result.obstacles, member.name) }
  claim every version in result.versions { was_read(version.name, version.file) }

  var versions = List<Version>(), obstacles = List<Obstacle>()
  for at, member in members {
    invariant every done in members[..at] {
      is_noted(obstacles, done.name)
        or any version in versions { version.name == done.name and version.role == done.role }
    }

    versions.push(read_version(layout, top, member)) catch failure {
      obstacles.push(match failure {
        io.Error(error) => obstacle(member.name, error)
        StillOpen(_) => Obstacle { name: member.name, reason: "a program has it open for writing" }
      })
    }
  }

  Group.judge(layout, name, versions, obstacles)
}

fn read_version(layout: Layout, top: io.Folder, member: Member) -> Version {
  claim if succeeds {
    result.name == member.name
      and result.role == member.role
      and identical(result.layout, layout)
      and was_read(member.name, result.file)
  }

  file = top.open(member.name)

  // A save that's under way looks just like one that a power cut stopped.
  if top.is_open_for_writing(member.name) == true { fail StillOpen {} }
  (modified, bytes) = file.fail_if_changed(() => (file.stat().modified, file.read_all()))
  Version.of(layout, member.name, member.role, modified, bytes)
}

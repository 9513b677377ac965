// Reads each group's files and judges them, noting any that can't be read.
import io
import ./grouping { Member }
import ./layout { Layout }
import ./obstacles { Obstacle, is_noted, obstacle }
import ./survey { Group }
import ./versions { Version }

data StillOpen {}

pub spec fn is_judged_or_noted(group: Group, member: Member) -> Bool {
  is_noted(group.obstacles, member.name)
    or any version in group.versions { version.name == member.name and version.role == member.role }
}

// Whether each of the group's files is one of the members, be it judged or noted.
pub spec fn has_only(group: Group, members: [Member]) -> Bool {
  (every version in group.versions {
    any member in members { member.name == version.name }
  })
    and every noted in group.obstacles {
      any member in members { member.name == noted.name }
    }
}

// Whether the file with this name was opened, and reading all of it gave these bytes.
pub spec fn was_read(name: Text, bytes: [u8]) -> Bool {
  any io.Folder.open(_, path) returned opened {
    path == name and any io.File.read_all(file, _) returned contents {
      file.name == opened.name and contents == bytes
    }
  }
}

pub fn read_groups(
  layout: Layout,
  top: io.Folder,
  members: Map<Text, List<Member>>,
) -> List<Group> {
  claim every group in result {
    members.get(group.name) is some(files) and has_only(group, files)
  }

  claim every group in result { identical(group.layout, layout) }
  claim every name, files in members {
    any group in result {
      group.name == name and every member in files { is_judged_or_noted(group, member) }
    }
  }

  claim every group in result {
    every version in group.versions { was_read(version.name, version.file) }
  }

  var groups = List<Group>()
  for name, files in members { groups.push(read_group(layout, top, name, files)) }
  groups
}

fn read_group(layout: Layout, top: io.Folder, name: Str, members: [Member]) -> Group {
  claim has_only(result, members)
  claim result.name == name and identical(result.layout, layout)
  claim every member in members { is_judged_or_noted(result, member) }

  // A file that couldn't be read is noted, and a version holds what was read from its own file.
  claim every read_version(_, _, member) failed _ { is_noted(result.obstacles, member.name) }
  claim every version in result.versions { was_read(version.name, version.file) }

  var versions = List<Version>(), obstacles = List<Obstacle>()
  for at, member in members {
    invariant every done in members[..at] {
      is_noted(obstacles, done.name)
        or any version in versions { version.name == done.name and version.role == done.role }
    }

    versions.push(read_version(layout, top, member)) catch failure {
      obstacles.push(match failure {
        io.Error(error) => obstacle(member.name, error)
        StillOpen(_) => Obstacle { name: member.name, reason: "a program has it open for writing" }
      })
    }
  }

  Group.judge(layout, name, versions, obstacles)
}

fn read_version(layout: Layout, top: io.Folder, member: Member) -> Version {
  claim if succeeds {
    result.name == member.name
      and result.role == member.role
      and identical(result.layout, layout)
      and was_read(member.name, result.file)
  }

  file = top.open(member.name)

  // A save that's under way looks just like one that a power cut stopped.
  if top.is_open_for_writing(member.name) == true { fail StillOpen {} }
  (modified, bytes) = file.fail_if_changed(() => (file.stat().modified, file.read_all()))
  Version.of(layout, member.name, member.role, modified, bytes)
}

// Walks the crew's folders, and reads each group of related files. No link is followed.
import io
import ./layout { Layout }
import ./names { Role, membership }
import ./survey { Group, Obstacle, Survey }
import ./versions { Version }

data Member { name: Text, role: Role }
data StillOpen {}

pub fn survey_folder(layout: Layout, roster: [Text], path: Path) -> Survey {
  top = io.Folder.open_to_read(path)
  var survey = Survey { layout, roster }, members = Map<Text, List<Member>>()
  for name in list_files(top, layout, edit survey.obstacles) {
    if membership(layout.patterns, name) is some(found) {
      members.get_or_insert(found.group, []).push(Member { name, role: found.role })
    } else {
      survey.passed_over.push(name)
    }
  }

  for name, files in members { survey.groups.push(read_group(layout, top, name, files)) }
  survey
}

// Returns the sorted paths of all that isn't a folder. A power cut can damage a single inode, and
// `Folder.walk` would then lose the whole folder that it's in, so each name is looked up alone.
fn list_files(top: io.Folder, layout: Layout, edit obstacles: List<Obstacle>) -> List<Text> {
  var files = List<Text>(), waiting = top.list_names()
  while waiting.pop() is some(name) {
    stat = top.stat(name) catch error {
      // A version is left for its group to report, since the advice there depends on it.
      is_version = membership(layout.patterns, name) is not none
      if is_version { files.push(name) } else { obstacles.push(obstacle(name, error)) }
      continue
    }

    if stat?.kind != :folder {
      files.push(name)
      continue
    }

    children = top.list_names(name) catch error {
      obstacles.push(obstacle(name, error))
      continue
    }

    for child in children { waiting.push("{name}/{child}") }
  }

  files.sorted()
}

fn read_group(layout: Layout, top: io.Folder, name: Str, members: [Member]) -> Group {
  var versions = List<Version>(), obstacles = List<Obstacle>()
  for member in members {
    versions.push(read_version(layout, top, member)) catch failure {
      obstacles.push(match failure {
        io.Error(error) => obstacle(member.name, error)
        StillOpen(_) => Obstacle { name: member.name, reason: "a program has it open for writing" }
      })
    }
  }

  Group.judge(layout, name, versions, obstacles)
}

fn read_version(layout: Layout, top: io.Folder, member: Member) -> Version {
  file = top.open(member.name)

  // A save that's under way looks just like one that a power cut stopped.
  if top.is_open_for_writing(member.name) == true { fail StillOpen {} }
  (modified, bytes) = file.fail_if_changed(() => (file.stat().modified, file.read_all()))
  Version.of(layout, member.name, member.role, modified, bytes)
}

fn obstacle(name: Str, error: io.Error) -> Obstacle {
  // The library's message starts with the path, which the report gives in its own way.
  reason = io.Error { ..error, path: "file" }.unquoted()
  Obstacle { name, reason: reason.trim_prefix("file: ") }
}

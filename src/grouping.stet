// Sorts files into their groups, by name alone.
import ./layout { Layout }
import ./names { Role, membership }

pub data Member { name: Text, role: Role }

// Returns each group's members, and the files that fit no pattern.
pub fn group_files(layout: Layout, files: [Text]) -> (Map<Text, List<Member>>, List<Text>) {
  claim every name in files {
    if membership(layout.patterns, name) is some(found) {
      result.0.get(found.group) is some(group) and group.has(Member { name, role: found.role })
    } else {
      result.1.has(name)
    }
  }

  claim every _, group in result.0 {
    every member in group { files.has(member.name) }
  }

  claim every group, _ in result.0 {
    any name in files { membership(layout.patterns, name)?.group == group }
  }

  claim every name in result.1 { files.has(name) }

  var members = Map<Text, List<Member>>(), passed_over = List<Text>()
  for name in files {
    if membership(layout.patterns, name) is some(found) {
      members.get_or_insert(found.group, []).push(Member { name, role: found.role })
    } else {
      passed_over.push(name)
    }
  }

  (members, passed_over)
}

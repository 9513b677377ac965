// Tells from a file's name which group of related files it's in, and what part it plays there.
import system

const max_name_bytes = 255  // Linux's limit

// In the order of a save: the old file is backed up, and a temporary twin is to take its place.
pub type Role = backup | current | temporary

// A form of name, such as `*.dat.tmp`. The `*` stands for one character or more, and `?` for one.
pub data Glob { before: List<Char>, after: List<Char> }

// The files that play a role. What the `*` stands for is their group's name.
pub data Pattern { role: Role, glob: Glob }

pub data Membership { group: Text, role: Role }

// Returns none unless the text is a file's name with exactly one `*`.
pub fn Glob.parse(text: Str) -> Glob? {
  (before, some(after)) = text.cut('*') else return none
  if after.has('*') or text.has('/') { return none }
  Glob { before: before.char_list(), after: after.char_list() }
}

spec fn fits(glob: Glob, name: [Char]) -> Bool {
  after_start = name.size - glob.after.size
  glob.before.size < after_start
    and (every at, char in glob.before { char == '?' or char == name[at] })
    and every at, char in glob.after { char == '?' or char == name[after_start + at] }
}

spec fn spelled_out(glob: Glob) -> Int {
  glob.before.count(char => char != '?') + glob.after.count(char => char != '?')
}

// Only the file's own name counts, and not its folders'.
pub fn fits_any(globs: [Glob], path: Str) -> Bool {
  spec file_name = path[(path.find_last('/') else -1) + 1..].char_list()
  claim result == any glob in globs { fits(glob, file_name) }

  name = path[(path.find_last('/') else -1) + 1..].char_list()
  globs.any(glob => glob.matches(name))
}

// If several patterns match, the one that spells out more of the name wins, then the longer, and
// then the first. A group's name starts with its folder's path, so files in different folders are
// never related.
pub fn membership(patterns: [Pattern], path: Str) -> Membership? {
  // A file is passed over only if its name fits no pattern.
  spec file_name = path[(path.find_last('/') else -1) + 1..].char_list()
  claim (result is none) == every pattern in patterns { not fits(pattern.glob, file_name) }
  claim if result is some(found) {
    any pattern in patterns {
      pattern.role == found.role and fits(pattern.glob, file_name) and every other in patterns {
        not fits(other.glob, file_name) or spelled_out(other.glob) <= spelled_out(pattern.glob)
      }
    }
  }

  name_start = (path.find_last('/') else -1) + 1
  name = path[name_start..].char_list()
  matching = patterns.filter(pattern => pattern.glob.matches(name))
  best = try matching.min_by(pattern => {
    glob = pattern.glob
    exact = glob.before.count(char => char != '?') + glob.after.count(char => char != '?')
    (-exact, -(glob.before.size + glob.after.size))
  })

  var group: Text = path[..name_start]
  for char in name[best.glob.before.size..name.size - best.glob.after.size] {
    group.push_char(char)
  }

  Membership { group, role: best.role }
}

// Returns the path that the first `current` pattern gives the group, or none if no file could have
// it, or the patterns wouldn't take it for that group's current file.
pub fn current_name(patterns: [Pattern], group: Str) -> Text? {
  pattern = try patterns.first_where(pattern => pattern.role == :current)
  glob = pattern.glob
  if glob.before.has('?') or glob.after.has('?') { return none }
  name_start = (group.find_last('/') else -1) + 1
  var name = ""
  for char in glob.before + group[name_start..].char_list() + glob.after { name.push_char(char) }

  file_name = try system.FileName.of(system.raw_name_bytes(name))
  if file_name.bytes.size > max_name_bytes { return none }
  path = "{group[..name_start]}{name}"
  if membership(patterns, path) == Membership { group, role: :current } { path } else { none }
}

fn Glob.matches(self, name: [Char]) -> Bool {
  claim result == fits(self, name)

  name.size > @before.size + @after.size
    and begins_with(name, @before)
    and begins_with(name[name.size - @after.size..], @after)
}

fn begins_with(name: [Char], wanted: [Char]) -> Bool {
  for at, char in wanted {
    if char != '?' and char != name[at] { return false }
  }

  true
}

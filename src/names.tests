fn glob_of(text: Str) -> Glob { Glob.parse(text) else panic("a sample pattern is invalid") }

fn patterns_of(listed: [(Role, Str)]) -> List<Pattern> {
  listed.map(((role, text)) => Pattern { role, glob: glob_of(text) })
}

fn member(file_name: Str) -> Text {
  listed: List<(Role, Str)> = [
    (:current, "*.dat"),
    (:temporary, "*.tmp"),
    (:temporary, "*.dat.tmp"),
    (:temporary, ".*.dat.???"),
    (:backup, "old-*.dat"),
  ]
  patterns = patterns_of(listed)
  found = membership(patterns, file_name) else return "none"
  "{found.group} {found.role}"
}

test "related files get the same group" {
  expect member("día.dat") == "día current"
  expect member(each("día.tmp", "día.dat.tmp", ".día.dat.x7é")) == "día temporary"
  expect member("old-día.dat") == "día backup"
  expect member("north/old-día.dat") == "north/día backup"
}

// Returns the text with a `?` wherever a bit of `blanks` is set.
fn blanked(text: Str, blanks: u8) -> Text {
  var result = ""
  for at, char in text.char_list() {
    result.push_char(if ((blanks >> at) & 1) == 1 { '?' } else { char })
  }

  result
}

test "a file never goes to a vaguer form of a pattern that fits it" (blanks: u8, more: u8) {
  exact = "{blanked("old-", blanks >> 4)}*{blanked(".bak", blanks)}"
  vague = "{blanked("old-", (blanks | more) >> 4)}*{blanked(".bak", blanks | more)}"
  listed: List<(Role, Str)> = [(:temporary, vague), (:backup, exact)]
  patterns = patterns_of(listed)
  expect membership(patterns.reversed(), "old-a.bak")?.role == :backup
  if vague != exact { expect membership(patterns, "old-a.bak")?.role == :backup }
}

test "of two patterns that spell out as much, the longer wins" {
  listed: List<(Role, Str)> = [(:current, "*.dat"), (:backup, "*??.dat")]
  patterns = patterns_of(listed)
  expect membership(patterns, "day01.dat") == Membership { group: "day", role: :backup }
}

test "a file that fits no pattern gets no group" {
  expect member(each("", ".dat", "notes.txt", "day.DAT", ".day.dat.x7")) == "none"
}

test "a pattern is a name with one star" {
  expect Glob.parse(each("day.dat", "*.*", "old/*.dat")) is none
}

test "a pattern is matched against a file's own name, in any folder" {
  ignored = ["._*", "practice*", "*.jp?"].map(glob_of)
  folder = each("", "north/", "practice-hill/._east/")
  for name in ["._a.dat", "practice.dat", "mast.jpg", "mast.jpé"] {
    expect fits_any(ignored, "{folder}{name}")
    expect not fits_any([], "{folder}{name}")
  }

  for name in ["a.dat", "a._b", "Practice.dat", "practice", "mast.JPG", "mast.jpeg"] {
    expect not fits_any(ignored, "{folder}{name}")
  }
}

fn name_given(current: Str, group: Str) -> Text? {
  listed: List<(Role, Str)> = [(:backup, "old-*.dat"), (:current, current), (:current, "*.x.dat")]
  current_name(patterns_of(listed), group)
}

test "a group is named by the first `current` pattern" {
  expect name_given("*.dat", "día") == "día.dat"
  expect name_given("day-*.dat", "north/east/7?") == "north/east/day-7?.dat"
  expect name_given("*.dat", "north/{"a".repeat(251)}") is not none
}

test "a group gets no name that's unknown, impossible or another file's" {
  expect name_given(each("*.da?", "?*.dat"), "a") is none
  expect name_given("*", each(".", "..", "north/..")) is none
  expect name_given("*.dat", each("a".repeat(252), "é".repeat(126))) is none
  expect name_given("*.dat", each("old-a", "a.x")) is none
}

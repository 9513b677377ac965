fn member(file_name: Str) -> Text {
  listed: List<(Role, Str)> = [
    (:current, "*.dat"),
    (:temporary, "*.tmp"),
    (:temporary, "*.dat.tmp"),
    (:temporary, ".*.dat.???"),
    (:backup, "old-*.dat"),
  ]
  patterns = listed.filter_map(((role, text)) => Pattern.parse(role, text))
  found = membership(patterns, file_name) else return "none"
  "{found.group} {found.role}"
}

test "related files get the same group" {
  expect member("día.dat") == "día current"
  expect member(each("día.tmp", "día.dat.tmp", ".día.dat.x7é")) == "día temporary"
  expect member("old-día.dat") == "día backup"
  expect member("north/old-día.dat") == "north/día backup"
}

test "other files get none" {
  expect member(each("", ".dat", "notes.txt", "day.DAT", ".day.dat.x7")) == "none"
}

test "a pattern is a name with one star" {
  expect Pattern.parse(:current, each("day.dat", "*.*", "old/*.dat")) is none
}

import ./samples { checked, checked_file, group_of, plain, plain_file, version, zeroed }

fn order(times: [(Str, Int)]) -> Text {
  files = times.map(((name, seconds)) => version(plain, name, seconds, []))
  compare(plain, files).map(each_version => each_version.name).join(" ")
}

// The files are given oldest first.
fn kept(layout: Layout, files: [(Str, List<u8>)]) -> Text {
  group = group_of(layout, files)
  group.versions[group.kept else return "nothing"].name
}

test "versions are ordered by time, and a tie by the order of a save" {
  expect order([("a.tmp", 1), ("a.bak", 2), ("a.dat", 3)]) == "a.dat a.bak a.tmp"
  expect order([("a.dat", 5), ("a.tmp", 5), ("a.bak", 5)]) == "a.tmp a.dat a.bak"
}

test "a backup is older than the current file, even with a time far in the future" {
  expect order([("a.bak", 1 << 60), ("a.dat", -3), ("a.tmp", 4)]) == "a.tmp a.dat a.bak"
  expect order([("a.bak", 9), ("a.tmp", 4)]) == "a.bak a.tmp"
}

test "a whole older version is preferred to a damaged newer one with more in it" {
  damaged = zeroed(checked_file("A B C D"), 45)
  expect kept(checked, [("a.bak", checked_file("A")), ("a.dat", damaged)]) == "a.bak"
}

test "the newest whole version is kept, even if it's a twin or has fewer records" {
  expect kept(checked, [("a.bak", checked_file("A")), ("a.tmp", checked_file("A B"))]) == "a.tmp"
  expect kept(checked, [("a.bak", checked_file("A B")), ("a.dat", checked_file("A"))]) == "a.dat"
}

test "beside a whole current file, a twin isn't whole, whichever is newer" {
  current = ("a.dat", checked_file(each("", "A")))
  twin = ("a.tmp", checked_file("A B"))
  group = group_of(checked, each([current, twin], [twin, current]))
  expect group.versions.filter(found => found.is_whole()).map(found => found.name) == ["a.dat"]
}

test "without a count, a temporary twin isn't taken as whole" {
  expect kept(plain, [("a.dat", plain_file("A")), ("a.tmp", plain_file("A B"))]) == "a.dat"
  expect kept(plain, [("a.tmp", plain_file("A B"))]) == "a.tmp"
}

test "without a count, a file that stops before its backup does is taken as cut" {
  backup = ("a.bak", plain_file("A B C"))
  expect kept(plain, [backup, ("a.dat", plain_file(each("A", "A B", "A=7 B")))]) == "a.bak"
  expect kept(plain, [backup, ("a.dat", plain_file(each("A C", "A B C=7", "A B C D")))]) == "a.dat"
  expect kept(plain, [("a.tmp", plain_file("A B C")), ("a.dat", plain_file("A"))]) == "a.dat"
}

test "if none is whole, the most good records win, and then the newest" {
  file = checked_file("A B C")
  expect kept(checked, [("a.bak", file[..30]), ("a.dat", file[..20])]) == "a.bak"
  expect kept(checked, [("a.bak", file[..30]), ("a.dat", file[..28])]) == "a.dat"
  expect kept(checked, [("a.bak", file[..0]), ("a.dat", file[..15])]) == "nothing"
  expect kept(checked, []) == "nothing"
}

import ./samples { checked, checked_file, group_of }

// The files are given oldest first.
fn open_ends(files: [(Str, List<u8>)]) -> Text {
  group = group_of(checked, files)
  group.open_ends.map(end => "{group.versions[end.version].name}:{end.offset}").join(" ")
}

test "an open end counts unless a newer version is whole" {
  cut = checked_file("A")[..3]
  expect open_ends([("a.dat", checked_file("A")), ("a.tmp", cut)]) == "a.tmp:3"
  expect open_ends([("a.tmp", cut), ("a.dat", checked_file("A"))]) == ""
  expect open_ends([("a.tmp", cut), ("a.dat", checked_file("A B")[..20])]) == "a.tmp:3"
}

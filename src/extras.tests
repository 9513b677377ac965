import ./layout { Layout }
import ./samples { checked, checked_file, group_of, plain, plain_file, zeroed }

// The files are given oldest first. Returns the newer and the older extras, each with its file.
fn extras(layout: Layout, files: [(Str, List<u8>)]) -> (Text, Text) {
  group = group_of(layout, files)
  (listed(group.versions, group.extras.newer), listed(group.versions, group.extras.older))
}

fn listed(versions: [Version], survivors: [Survivor]) -> Text {
  survivors.map(found => "{versions[found.version].name}:{found.record.household}").join(" ")
}

test "new and changed records are listed, even beyond the damage, but unchanged ones aren't" {
  damaged = zeroed(checked_file("A B=5 C D"), 28, 40)
  expect extras(checked, [("a.bak", checked_file("A B")), ("a.dat", damaged)])
    == ("a.dat:B a.dat:D", "")
}

test "a record in two newer versions is listed once, and each different one is listed" {
  files = [
    ("a.bak", plain_file("A")),
    ("a.dat", plain_file("A B C") + [1]),
    ("a.tmp", plain_file("A B C=2")),
  ]
  expect extras(plain, files) == ("a.tmp:B a.tmp:C a.dat:C", "")
}

test "what lies past the kept version's own damage is listed" {
  expect extras(checked, [("a.dat", zeroed(checked_file("A B C"), 16, 28))]) == ("a.dat:C", "")
}

test "with no version to keep, every readable record is listed" {
  expect extras(checked, [("a.dat", zeroed(checked_file("A B"), 0, 4))]) == ("a.dat:A a.dat:B", "")
}

test "a household that only an older version has is listed, but not a superseded record" {
  expect extras(checked, [("a.bak", checked_file("A B C")), ("a.dat", checked_file("A=2 C"))])
    == ("", "a.bak:B")
}

test "a damaged version supersedes nothing" {
  files = [("a.bak", checked_file("A B") + [1]), ("a.dat", checked_file("A=2 B") + [1])]
  expect extras(checked, files) == ("", "a.bak:A")
}

test "a change that only reached a twin is listed, even after the crew has saved again" {
  twin = ("a.tmp", checked_file("A=9 B C")[..30])
  expect extras(checked, [("a.bak", checked_file("A B")), twin, ("a.dat", checked_file("A B=2 D"))])
    == ("", "a.tmp:A")
}

test "a change that only reached a damaged file is listed, but not one that a finished save had" {
  current = ("a.dat", checked_file("A B=2"))
  expect extras(checked, [("a.bak", checked_file("A=9 B")[..20]), current]) == ("", "a.bak:A")
  expect extras(checked, [("a.tmp", checked_file("A=9")), current]) == ("", "a.tmp:A")
  expect extras(checked, [("a.tmp", checked_file("B")), ("a.bak", checked_file("A B")), current])
    == ("", "")
}

test "a copy that's left over is listed like any other record" {
  expect extras(checked, [("a.dat", checked_file("A")), ("a.tmp", checked_file("A A A"))])
    == ("a.tmp:A a.tmp:A", "")

  // An older one is superseded only if a finished save had that copy.
  backup = ("a.bak", checked_file("A A"))
  current = ("a.dat", checked_file("A"))
  expect extras(checked, [backup, current]) == ("", "")
  expect extras(checked, [("a.tmp", checked_file("A A A")), backup, current]) == ("", "a.tmp:A")
}

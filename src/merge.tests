import ./drawn { DrawnFile, drawn_group }
import ./samples { checked, checked_file, group_of, zeroed }

// Writes records as `checked_file` takes them.
fn words(records: [Record]) -> Text {
  records.map(record => "{record.household}={record.bytes[4]}").join(" ")
}

// Returns the records of the restored file, and those that are held back.
fn merged(files: [(Str, List<u8>)]) -> (Text, Text) {
  found = merge(group_of(checked, files))
  (words(found.records), words(found.held_back.map(survivor => survivor.record)))
}

// Returns a file that has these records intact, and stops before the last one that it counts.
fn cut_short(homes: Str) -> List<u8> { checked_file("{homes} Z")[..4 + 12 * homes.words().count()] }

test "a new household and a second visit are added, but a change is held back" {
  expect merged([("a.bak", checked_file("A B")), ("a.dat", cut_short("A B=2 A=2 C"))])
    == ("A=1 B=1 A=2 C=1", "B=2")
}

test "a record that was added holds back another file's, unless that file has it too" {
  start = [("a.dat", checked_file("A"))]
  expect merged(start + [("a.tmp", cut_short("A B=2")), ("b.tmp", cut_short("A B=3"))])
    == ("A=1 B=3", "B=2")
  expect merged(start + [("a.tmp", cut_short("A B=3 B=2")), ("b.tmp", cut_short("A B=3"))])
    == ("A=1 B=3 B=2", "")
}

test "a visit that's intact past the damage counts, and one that's torn doesn't" {
  newer = checked_file("A B A=2 B=2")
  expect merged([("a.bak", checked_file("A B")), ("a.dat", zeroed(newer, 9, 16))])
    == ("A=1 B=1 B=2", "A=2")
}

test "a change to a repeated visit is held back, as the first copy doesn't answer for the second" {
  backup = ("a.bak", checked_file("A A"))
  expect merged([backup, ("a.dat", cut_short("A A=2"))]) == ("A=1 A=1", "A=2")
  expect merged([backup, ("a.dat", cut_short("A A A=2"))]) == ("A=1 A=1 A=2", "")
  expect merged([("a.bak", checked_file("A A=2")), ("a.dat", cut_short("A A"))])
    == ("A=1 A=2", "A=1")
}

test "the restored file's only copy is its first, whichever it was in its own file" {
  twins = [
    ("a.tmp", cut_short("A A=2 A=3")),
    ("b.tmp", cut_short("A A=2 A=2")),
    ("c.tmp", cut_short("A=2")),
  ]
  expect merged([("a.dat", checked_file("A"))] + twins) == ("A=1 A=2 A=3", "A=2")
}

test "older records are added only if the version to keep isn't whole" {
  expect merged([("a.bak", checked_file("Y")), ("a.dat", checked_file("A B"))])
    == ("A=1 B=1", "Y=1")
  expect merged([
    ("a.bak", cut_short("Y A=2")),
    ("a.dat", cut_short("A B")),
    ("a.tmp", cut_short("C")),
  ]) == ("A=1 B=1 C=1 Y=1", "A=2")
}

test "with no version to keep, the file starts empty" {
  expect merged([("a.dat", zeroed(checked_file("A B A=2"), 0, 4))]) == ("A=1 B=1 A=2", "")
}

// Steps 1 to 4 of "How a restored file is made" in README.md, one record at a time.
fn slow_merge(group: Group) -> Merge {
  kept = group.kept.map(at => group.versions[at])
  var model = Merge { records: if kept is some(version) { version.good_records() } else { [] } }
  for survivor in group.extras.newer + group.extras.older {
    own = group.versions[survivor.version].salvage.records.map(record => record.bytes)
    is_change = model.records.any(record => {
      record.household == survivor.record.household
        and own.count(bytes => bytes == record.bytes)
          < model.records.count(other => other.bytes == record.bytes)
    })

    if is_change or (kept?.is_whole() == true and group.extras.older.has(survivor)) {
      model.held_back.push(survivor)
    } else {
      model.added.push(survivor)
      model.records.push(survivor.record)
    }
  }

  model
}

test "the merge agrees with a slow model" (files: List<DrawnFile>) {
  group = drawn_group(each(checked, samples.plain), files)
  expect merge(group) == slow_merge(group)
}

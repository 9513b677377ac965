import ./samples { checked, checked_file, group_of, zeroed }

// The files are given oldest first. Returns the households that lost a record, and how many more
// records are gone without a name.
fn lost(files: [(Str, List<u8>)]) -> (Text, i128) {
  group = group_of(checked, files)
  (group.losses.map(loss => loss.household).join(" "), group.nameless_losses)
}

// Returns a file whose last record has lost its checksum.
fn torn(homes: Str) -> List<u8> {
  bytes = checked_file(homes)
  copy bytes[..bytes.size - 4]
}

test "a torn record with no other copy is lost" {
  expect lost([("a.bak", checked_file("A")), ("a.dat", torn("A B"))]) == ("B", 0)
}

test "an older copy makes up for a torn record, unless the record had changed" {
  expect lost([("a.bak", checked_file("A B")), ("a.dat", torn("A B"))]) == ("", 0)
  expect lost([("a.bak", checked_file("A B")), ("a.dat", torn("A B=2"))]) == ("B", 0)
}

test "a newer record makes up for a torn one, even if it differs" {
  expect lost([("a.tmp", torn("A B")), ("a.dat", checked_file("A B=2"))]) == ("", 0)
  expect lost([("a.tmp", torn("A B")), ("a.dat", checked_file("A"))]) == ("B", 0)
}

test "a record that a newer file only carried over doesn't make up for a torn change" {
  backup = ("a.bak", checked_file("A B"))
  current = ("a.dat", checked_file("A B C"))
  expect lost([backup, ("a.tmp", torn("A B=2")), current]) == ("B", 0)
  expect lost([backup, ("a.tmp", torn("A B")), current]) == ("", 0)
  expect lost([backup, ("a.tmp", torn("A B=2")), ("a.dat", checked_file("A B=3"))]) == ("", 0)
}

test "the record of a first visit doesn't make up for that of a second" {
  second_visit = zeroed(checked_file("A A=2"), 20)
  expect lost([("a.bak", checked_file("A")), ("a.dat", second_visit)]) == ("A", 0)
  expect lost([("a.tmp", second_visit), ("a.dat", checked_file("A"))]) == ("A", 0)
}

test "a second copy makes up for a torn second visit, if it's older and agrees, or is newer" {
  expect lost([("a.bak", checked_file("A A")), ("a.dat", torn("A A"))]) == ("", 0)
  expect lost([("a.tmp", torn("A A=2")), ("a.dat", checked_file("A A"))]) == ("", 0)
  expect lost([("a.bak", checked_file("A A")), ("a.dat", torn("A A=2"))]) == ("A", 0)
}

test "one older record doesn't make up for two torn ones" {
  both_torn = ("a.dat", zeroed(zeroed(checked_file("A B A=2"), 8, 16), 32))
  expect lost([("a.bak", checked_file("A B")), both_torn]) == ("A A", 0)
  expect lost([("a.bak", checked_file("A B A=2")), both_torn]) == ("", 0)
}

test "records that are wiped out are counted, unless another version has as many" {
  wiped = zeroed(checked_file("A B C D"), 16)
  expect lost([("a.dat", wiped)]) == ("", 3)
  expect lost([("a.bak", checked_file("A B")), ("a.dat", wiped)]) == ("", 2)
  expect lost([("a.bak", checked_file("A B B D")), ("a.dat", wiped)]) == ("", 0)
  expect lost([]) == ("", 0)
}

test "a household that was dropped long before doesn't hide a wiped record" {
  wiped = zeroed(checked_file("A B"), 16)
  expect lost([("a.bak", checked_file("A Z")), ("a.dat", checked_file("A")), ("a.tmp", wiped)])
    == ("", 1)
}

test "wherever a save stops, each new record is listed, named as lost or counted" {
  stop = each(4..52)
  newer = checked_file("A B C D")
  damaged = if each(true, false) { copy newer[..stop] } else { zeroed(newer, stop) }
  group = group_of(checked, [("a.bak", checked_file("A")), ("a.dat", damaged)])
  expect group.extras.newer.size + group.losses.size + group.nameless_losses == 3
}

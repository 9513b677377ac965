import ./samples { checked_record, group_of, header, layout_of, plain, plain_file, plain_record }
import ./samples { plain_spare, with_checksum, zeroed, zeros }

test "a record that runs into forbidden zeros is suspect, unless another version confirms it" {
  damaged = ("a.dat", zeroed(plain_file("A B C"), 14))
  expect group_of(plain, [damaged]).suspects.map(suspect => suspect.record.household) == ["B"]
  expect group_of(plain, [("a.bak", damaged.1), damaged]).suspects.size == 1

  backup = ("a.bak", plain_file("A") + plain_record("B", 1, "M"))
  expect group_of(plain, [backup, damaged]).suspects.is_empty()
}

test "a record is suspect if its first bytes may be the end of a stretch of forbidden zeros" {
  numbered = layout_of("current *.dat\nrecord\nhome u16le 1.. household\nsockets u8 1..40")
  bytes = [u16(1305), 1306, 1307, 1308].flat_map(home => concat([home.le_bytes(), [4]]))
  suspects = group_of(numbered, [("a.dat", zeroed(bytes, 3, 7))]).suspects
  expect suspects.map(suspect => suspect.record.household) == ["1280"]
}

test "another visit in the same file doesn't confirm a record that zeros made just like it" {
  visits = plain_record("A", 1, "M") + plain_file("A B")
  suspects = group_of(plain, [("a.dat", zeroed(visits, 14))]).suspects
  expect suspects.map(suspect => Int(suspect.record.offset)) == [8]
}

test "another version's first copy of a record doesn't confirm a suspect second copy" {
  first = plain_record("A", 1, "M")
  damaged = ("a.dat", zeroed(first + plain_file("A B"), 14))
  expect group_of(plain, [("a.bak", first), damaged]).suspects.size == 1
  expect group_of(plain, [("a.bak", first + first), damaged]).suspects.is_empty()
}

test "a record's first zeros aren't suspect after a valid one, or under a checksum" {
  numbered = layout_of("current *.dat\nrecord\nhome u16be 1.. household\nsockets u8 0..40")
  expect group_of(numbered, [("a.dat", [0, 1, 0, 0, 2, 4, 9])]).suspects.is_empty()

  summed = layout_of("current *.dat\nrecord\nhome u16be household\ncheck crc32le")
  group = group_of(summed, [("a.dat", zeros(6) + with_checksum([0, 7]))])
  expect group.survivors().size == 1 and group.suspects.is_empty()
}

test "a record is suspect if the next append starts in an end that nothing checks" {
  padded = layout_of("{samples.checked_text}\nreserved bytes 4")
  bytes = concat([header(2), checked_record("A"), [1], checked_record("B"), [1, 2, 3, 4]])
  suspects = group_of(padded, [("a.dat", bytes)]).suspects
  expect suspects.map(suspect => suspect.record.household) == ["A"]
}

test "a record isn't suspect if its end is sure, or the zeros after it are spare" {
  expect group_of(plain, [("a.dat", zeroed(plain_file("A B"), 8))]).suspects.is_empty()
  expect group_of(plain_spare, [("a.dat", plain_record("A", 0, "") + zeros(8))]).suspects.is_empty()

  // This record's checksum ends in a zero.
  summed = layout_of("current *.dat\nrecord\nhome u16le household\ncheck crc32le")
  summed_group = group_of(summed, [("a.dat", concat([[62, 0, 130, 9, 28], zeros(7)]))])
  expect summed_group.survivors().size == 1 and summed_group.suspects.is_empty()

  sealed = layout_of("current *.dat\nrecord\nhome u8 household\nend marker 0x3b00")
  expect group_of(sealed, [("a.dat", concat(["A;", zeros(4)]))]).suspects.is_empty()
}

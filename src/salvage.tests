import ./samples { checked, checked_file, checked_record, header, layout_of, plain, plain_file }
import ./samples { plain_spare, with_checksum, zeroed, zeros }

// Returns the readable households, the ones named in damaged records, and the records expected.
fn summary(layout: Layout, bytes: [u8]) -> Text {
  found = salvage(layout, bytes)
  readable = found.records.map(record => record.household).join(" ")
  named = found.remnants.map(remnant => remnant.household).join(" ")
  "{readable} | {named} | {found.expected_records}"
}

test "records are found beyond a zeroed stretch, and behind a damaged header" {
  expect summary(checked, zeroed(checked_file("A B C D"), 22, 40)) == "A D | B | 4"
  expect summary(plain, zeroed(plain_file("A B C"), 8, 16)) == "A C |  | 3"
  expect summary(checked, zeroed(checked_file("A B"), 0, 4)) == "A B |  | 2"
}

test "a checksum finds the records that were appended after a torn one" {
  bytes = checked_file("A B")[..22] + checked_record("C") + checked_record("D")
  expect summary(checked, bytes) == "A C D | B | 4"
  expect salvage(checked, bytes).records.map(record => record.offset) == [4, 22, 34]
}

test "a checksum finds records where the header should be, even in a file that's shorter than one" {
  titled =
    layout_of(samples.checked_text.replace("header", "header\nseal marker TITLE\ntitle bytes 30"))
  start = copy "TIT".bytes[..each(0..=3)]
  expect summary(titled, start + checked_record("A")) == "A |  | 1"
  expect summary(titled, start + checked_file("A B C D")[4..]) == "A B C D |  | 4"
  expect summary(titled, start + checked_file("A B")[4..22]) == "A | B | 2"

  // With no checksum, such a record can't be told from chance.
  unchecked = layout_of("{samples.plain_text}\nheader\nmagic marker WIRE")
  expect salvage(unchecked, plain_file("A")).records.is_empty()
}

test "a record is found even if its first bytes complete the torn one before it" {
  padded = layout_of("{samples.checked_text}\nreserved bytes 4")
  torn = checked_record("A") + zeros(each(0..4))
  expect summary(padded, header(2) + torn + checked_record("B") + zeros(4)) == "A B |  | 2"

  // One time in 256, the byte that a checksum lost is the one that the next record starts with.
  expect checked_record("A").ends_with("G")
  expect summary(checked, checked_file("A G")[..15] + checked_record("G")) == "A G |  | 2"
}

test "later damaged records are named if they fill their stretch, or no valid one follows" {
  scarred = zeroed(zeroed(checked_file("A B C D"), 24, 28), 36, 40)
  expect summary(checked, scarred) == "A D | B C | 4"
  expect summary(checked, scarred[..35]) == "A | B C | 4"
  expect summary(checked, scarred[..35] + checked_record("D")) == "A D | B | 4"
}

test "the header's count says how many records were cut off" {
  expect summary(checked, checked_file("A B C D")[..21]) == "A | B | 4"
  expect summary(checked, header(4)[..3]) == " |  | 0"
}

test "spare zeros aren't lost records" {
  bytes = plain_file("A") + zeros(24)
  expect summary(plain, bytes) == "A |  | 4"
  expect summary(plain_spare, bytes) == "A |  | 1"
}

test "spare zeros past the header's count aren't records, even if they'd fit the layout" {
  numbered = layout_of("""
    current *
    header
      records u8 count
    record
      home u16be household
    spare zeros
    """)
  expect summary(numbered, [1, 0, 5, 0, 0, 0, 0]) == "5 |  | 1"
  expect summary(numbered, [2, 0, 5, 0, 0, 0, 0]) == "5 0 |  | 2"
  expect summary(numbered, [1, 0, 5, 1, 0, 0, 0]) == "5 256 |  | 2"
}

test "part of a name is never taken for another household" {
  padded = layout_of("current *\nrecord\nhome text 4 zero-padded household\nend marker ;;")
  expect summary(padded, each("H1", "H12", "H1\0\0\0\0", "H12\0\0\0")) == " |  | 1"
  expect summary(padded, "H12\0;\0") == " | H12 | 1"

  numbered = layout_of("current *\nrecord\nhome u16le household\ncheck crc32le")
  expect summary(numbered, zeros(7) + [1, 9, 9, 9, 9]) == " |  | 2"
}

test "a name isn't read if a lost sector starts inside it, though the record goes on after that" {
  photos = layout_of("""
    current *
    header
      title  bytes 508
    record
      home   text 8 zero-padded household
      photo  bytes 1012
      check  crc32le
    """)
  body = concat(["HH-12", zeros(3), "x".repeat(1012)])
  bytes = zeros(508) + with_checksum(body)
  expect summary(photos, zeroed(bytes, 512, 1024)) == " |  | 1"
  expect summary(photos, zeroed(bytes, 1024)) == " | HH-12 | 1"
}

test "whichever sectors are lost, a damaged record names its own household or none" (
  title: u16,
  lost: u8,
) {
  (kind, name, household) = each(
    ("text 4 zero-padded", copy "H123".bytes, "H123"),
    ("u32le", concat([[1, 1, 1, 1]]), "16843009"),
  )

  // The name is in the middle of the first record, and a sector may start at any byte of it.
  lead = 1018 + Int(title) % 8
  photos = layout_of("""
    current *
    record
      before  bytes {lead}
      home    {kind} household
      after   bytes 700
      check   crc32le
    """)
  body = concat(["x".repeat(lead), name, "x".repeat(700)])
  var bytes = with_checksum(body)
  for sector in 0..4 {
    if ((lost >> sector) & 1) == 1 {
      bytes = zeroed(bytes, 512 * sector, min(512 * (sector + 1), bytes.size))
    }
  }

  named = salvage(photos, bytes).remnants.map(remnant => remnant.household)
  expect named.all(other => other == household)
  if lost % 16 != 0 and bytes[lead..lead + 4] == name { expect named == [household] }
}

test "stray data doesn't name a household" {
  marked = layout_of("current *\nrecord\nstart marker R\nhome u8 household\nend marker ;")
  expect summary(marked, "xyz") == " |  | 1"
  expect summary(marked, "Ryz") == " | 121 | 1"
}

test "a remnant agrees with the record that it's left from" {
  remnant = salvage(checked, zeroed(checked_file("A=3"), 10)).remnants[0]
  expect remnant.agrees_with(salvage(checked, checked_file("A=3")).records[0])
  expect not remnant.agrees_with(salvage(checked, checked_file("A=4")).records[0])
}

test "every record that zeros leave alone is found, and no other" {
  original = checked_file("A B C")
  start = each(0..40)
  bytes = zeroed(original, start, min(start + each(1, 7, 12, 25), 40))
  untouched = [4, 16, 28].filter(at => bytes[at..at + 12] == original[at..at + 12])
  expect salvage(checked, bytes).records.map(record => Int(record.offset)) == untouched
}

import crc
import ./drawn { DrawnFile, drawn_group }
import ./examination { examine }
import ./merge { merge }
import ./samples { checked, checked_file, checked_spare, group_of, layout_of, plain }
import ./samples { plain_file, plain_spare, zeroed, zeros }

fn rebuilt(layout: Layout, files: [(Str, List<u8>)]) -> List<u8> {
  group = group_of(layout, files)
  rebuild(layout, group, merge(group).records)
}

// The records are those of `plain_file`.
fn with_header(fields: Str) -> Layout { layout_of("{samples.plain_text}\nheader\n{fields}") }

fn sealed(bytes: [u8]) -> List<u8> { concat([bytes, crc.crc32(0, bytes).be_bytes()]) }

const crew_fields = "records u16be count\nfirst crc32be\ncrew text 3\nsecond crc32be"

fn crew_file(crew: Str, count: u16, homes: Str) -> List<u8> {
  sealed(concat([sealed(count.be_bytes()), crew])) + plain_file(homes)
}

test "the header is the kept version's, with its count and checksums made right" {
  files = [("a.bak", crew_file("Ann", 1, "A")), ("a.dat", crew_file("Bob", 9, "A B C"))]
  expect rebuilt(with_header(crew_fields), files) == crew_file("Ann", 3, "A B C")
}

test "with no version to keep, a rebuilt file takes the newest valid header" {
  files = [
    ("a.bak", crew_file("Ann", 1, "")),
    ("a.dat", crew_file("Bob", 1, "")),
    ("a.tmp", zeroed(crew_file("Cat", 2, "A B"), 0, 1 + 8)),
  ]
  expect rebuilt(with_header(crew_fields), files) == crew_file("Bob", 2, "A B")
}

test "a header is made only if it needs just markers, a count and checksums" {
  wiped = [("a.dat", zeros(13) + plain_file("A B"))]
  layout = with_header("magic marker P\nrecords i64le 0.. count\ncheck crc32be")
  expect rebuilt(layout, wiped) == sealed(concat(["P", u64(2).le_bytes()])) + plain_file("A B")
  expect rebuilt(with_header(crew_fields), wiped) fails BadHeader.unknown_field("crew")
  expect rebuilt(with_header("magic marker P\nrest bytes 12"), wiped) fails BadHeader.unknown_field(
    "rest"
  )
}

test "the count has to be in its range" {
  files = [("a.dat", zeros(1) + plain_file("A B"))]
  expect rebuilt(with_header("records u8 2..2 count"), files) == concat([[2], plain_file("A B")])
  expect rebuilt(
    with_header("records u8 {each("1..1", "3..")} count"),
    files,
  ) fails BadHeader.count_out_of_range(2)

  many = [("a.dat", zeros(1) + plain_file(List.filled_by(256, home => "{home}").join(" ")))]
  expect rebuilt(with_header("records u8 count"), many) fails BadHeader.count_out_of_range(256)
}

test "spare zeros fill the file out to the kept version's length" {
  twin = ("a.tmp", checked_file("A B") + zeros(100))
  expect rebuilt(checked_spare, [("a.dat", checked_file("A") + zeros(20)), twin])
    == checked_file("A B") + zeros(8)
  expect rebuilt(checked_spare, [("a.dat", checked_file("A") + zeros(5)), twin])
    == checked_file("A B")
  expect rebuilt(checked_spare, [("a.dat", zeroed(twin.1, 0, 4))]) == checked_file("A B")
  expect rebuilt(checked, [("a.dat", checked_file("A") + zeros(20))]) == checked_file("A")
}

test "padding never makes up a household 0" {
  layout = layout_of("current *.dat\nrecord\nhome u8 household\nsockets u8 0..40\nspare zeros")
  expect rebuilt(layout, [("a.dat", [1, 4, 2, 99])]) == [1, 4]
  expect rebuilt(layout, [("a.dat", [1, 4, 2])]) == [1, 4, 0]
  expect rebuilt(layout, [("a.dat", [1, 4, 2, 99, 0, 0])]) == [1, 4, 0, 0, 0, 0]
}

test "a rebuilt file is whole, and a whole one with nothing added is copied exactly" (
  files: List<DrawnFile>,
) {
  layout = each(checked, plain, checked_spare, plain_spare)
  group = drawn_group(layout, files)
  merged = merge(group)
  kept = group.kept.map(position => group.versions[position])
  if kept?.is_whole() != true and merged.records.is_empty() { return }

  bytes = rebuild(layout, group, merged.records)
  found = examine(layout, bytes)
  expect found.damage is none
  expect bytes[layout.header.size..found.good_size]
    == merged.records.flat_map(record => record.bytes)
  if kept is some(version) and version.is_whole() and merged.added.is_empty() {
    expect bytes == files[version.modified.moment().seconds()].save.on_disk(layout)
  }
}

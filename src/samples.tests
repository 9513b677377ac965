// Layouts and files that the tests share.
import crc
import system { FileTime }
import ./layout { Layout }
import ./layout_file
import ./names
import ./survey { Group }
import ./versions { Version }

// A header of 4 bytes, and records of 12 with a checksum.
pub const checked_text = """
  current    *.dat
  temporary  *.tmp
  backup     *.bak
  header
    magic    marker PC
    records  u16le count
  record
    home     text 4 household
    sockets  u8 0..40
    meter    text 3 zero-padded optional
    check    crc32le
  """

// The same records without the checksum, so they have 8 bytes and may end in zeros, and no header.
pub const plain_text = """
  current    *.dat
  temporary  *.tmp
  backup     *.bak
  record
    home     text 4 household
    sockets  u8 0..40
    meter    text 3 zero-padded optional
  """

// A count but no checksum, and records that can be written as text.
pub const wire_text = """
  current *.dat
  temporary *.dat.tmp
  backup *.dat.bak
  header
    magic marker WIRE
    records u8 count
  record
    home text 4 household
    sockets text 2
  """

pub const checked: Layout = layout_of(checked_text)
pub const plain: Layout = layout_of(plain_text)
pub const checked_spare: Layout = layout_of(with_spare_zeros(checked_text))
pub const plain_spare: Layout = layout_of(with_spare_zeros(plain_text))

pub fn with_spare_zeros(text: Str) -> Text { "{text}\nspare zeros" }

pub fn layout_of(text: Str) -> Layout {
  layout_file.parse(text) catch e { panic("a sample layout is invalid: {e.problem}") }
}

pub fn plain_record(home: Str, sockets: u8 = 1, meter: Str = "M12") -> List<u8> {
  concat([home.pad_end(4), [sockets], meter.pad_end(3, '\0')])
}

pub fn with_checksum(body: [u8]) -> List<u8> { concat([body, crc.crc32(0, body).le_bytes()]) }

pub fn checked_record(home: Str, sockets: u8 = 1) -> List<u8> {
  with_checksum(plain_record(home, sockets))
}

// The fields that end each of `noted_records`. Any four bytes of their notes would pass for a
// household.
pub const noted_fields = "notes text 12\ncheck crc32le"

// `starts` has a word for each record, which is all that comes before its notes.
pub fn noted_records(starts: Str) -> List<u8> {
  starts.words().list().flat_map(start => with_checksum("{start}needs a mast"))
}

pub fn header(records: Int) -> List<u8> { concat(["PC", u16(records).le_bytes()]) }

// `homes` has a word for each record. "B=7" is household B with 7 sockets, and "B" has 1.
fn records_of(homes: Str, make: fn(Str, u8) -> List<u8>) -> List<u8> {
  homes.words().list().flat_map(word => {
    (home, sockets) = word.cut('=')
    make(home, u8(sockets?.to_int() else 1))
  })
}

pub fn plain_file(homes: Str) -> List<u8> {
  records_of(homes, (home, sockets) => plain_record(home, sockets))
}

pub fn checked_file(homes: Str) -> List<u8> {
  header(homes.words().count()) + records_of(homes, checked_record)
}

pub fn wire_file(count: u8, records: Str) -> List<u8> { concat(["WIRE", [count], records]) }

pub fn zeros(size: Size) -> List<u8> { List.filled(size, u8(0)) }

// Returns the file with zeros from `start` to just before `end`, or to its own end.
pub fn zeroed(bytes: [u8], start: Size, end: Size? = none) -> List<u8> {
  stop = end else bytes.size
  concat([bytes[..start], zeros(stop - start), bytes[stop..]])
}

pub fn version(layout: Layout, name: Str, seconds: Int, bytes: [u8]) -> Version {
  member = names.membership(layout.patterns, name) else panic("a sample's name fits no pattern")
  Version.of(layout, name, member.role, FileTime.from_seconds(seconds), bytes)
}

// The files are given oldest first.
pub fn group_of(layout: Layout, files: [(Str, List<u8>)]) -> Group {
  var found = List<Version>()
  for age, file in files { found.push(version(layout, file.0, age, file.1)) }
  Group.judge(layout, "a", found, [])
}

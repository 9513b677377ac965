const every_kind = """
  # A comment, and a blank line.

  current  *.dat
  backup   *.bak *.dat~
  ignore   ._*
  header
    magic    marker WIRE
    records  u16be 0..500 count
  record
    home     text 8 zero-padded household  # as on the door
    north    i32le -90..
    notes    text 10 optional
    photo    bytes 3
    end      marker 0x0d0a
    check    crc32le
  spare zeros
  """

test "fields are laid end to end" {
  layout = parse(every_kind)
  expect layout.header.size == 6 and layout.record.size == 31
  expect layout.record.fields.map(field => field.start) == [0, 8, 12, 22, 25, 27]
  expect layout.record.fields[1].kind
    == :number(Number { is_signed: true, order: :little_endian, low: -90, high: 2_147_483_647 })
  expect layout.record.fields[2].kind == :text(TextRule { is_optional: true })
  expect layout.record.fields[4].kind == :marker(['\r', '\n'])
  expect layout.household.name == "home"
  expect layout.promised_records("WIRE\0\n") == 10
  expect layout.allows_spare_zeros
}

test "a layout needs no header" {
  layout = parse("current *\nrecord\nhome u8 household")
  expect layout.header.size == 0 and not layout.allows_spare_zeros
  expect layout.promised_records("") is none
}

test "a number type's name gives its size, sign and byte order" {
  known = each(NumberType.all)
  expect known.name.contains("{known.size * 8}")
  expect known.is_signed == known.name.starts_with("i")
  expect (known.order == :big_endian) == known.name.ends_with("be")
}

test "a wrong field is refused with its line" {
  line = each(
    "x",
    "x float",
    "x count",
    "x text 0",
    "x text -1",
    "x text 99999999999999999999",
    "x bytes 72057594037927936",
    "x text 4 padded",
    "x u8 0..256",
    "x u8 5..4",
    "x u8 5",
    "x marker 0x",
    "x marker 0xabc",
    "x u8 count",
    "x u8 household",
    "home u8",
  )
  expect parse("record\nhome u8 household\n{line}") fails InvalidLayout { line: some(3), .. }
}

test "a mark is refused on a field that can't have it" {
  text = each(
    "header\nx u8 household",
    "header\nx i8 count",
    "header\nx text 2 count",
    "record\nx text 2 optional household",
    "record\nx crc32le household",
    "\nx u8 household",
  )
  expect parse(text) fails InvalidLayout { line: some(2), .. }
}

test "only one field can be the count" {
  expect parse("header\nx u8 count\ny u8 count") fails InvalidLayout { line: some(3), .. }
}

test "a layout has to say whose a record is, and which files to examine" {
  text = each("", "current *\nrecord\nx u8", "backup *\nrecord\nx u8 household")
  expect parse(text) fails InvalidLayout { line: none, .. }
}

test "patterns come first, so a field may be named for the electric current" {
  expect parse(every_kind).patterns.map(pattern => pattern.role) == [:current, :backup, :backup]
  expect parse("current *\nrecord\ncurrent u8 household").household.name == "current"
  expect parse(each("current day.dat", "files *.dat")) fails InvalidLayout { line: some(1), .. }
}

test "`ignore` lines go anywhere among the patterns, and add up" {
  layout = parse("ignore a* b*  # c*\ncurrent *\nignore *d\nrecord\nignore u8 household")
  expect layout.ignored == ["a*", "b*", "*d"].filter_map(text => Glob.parse(text))
  expect layout.patterns.size == 1 and layout.household.name == "ignore"
}

test "a wrong `ignore` line is refused just as a wrong `backup` line is" {
  text = each(
    "backup *.a settings.dat",
    "backup *.*",
    "backup east/*",
    "record\nx u8 household\nbackup ._*",
    "backup *\nrecord\nx u8 household",
  )
  expect refusal_of(text) is not none
  expect refusal_of(text.replace("backup", "ignore")) == refusal_of(text)
  expect refusal_of("ignore")?.problem == "the line ends too soon after `ignore`"
}

fn refusal_of(text: Str) -> InvalidLayout? {
  _ = parse(text) catch invalid { return invalid }
  none
}

test "a damaged layout is read or refused, and never panics" (position: u16, byte: u8) {
  var bytes = copy every_kind.bytes
  bytes[Int(position) % bytes.size] = byte
  _ = parse(bytes.utf8_lossy()) catch _ { return }
}

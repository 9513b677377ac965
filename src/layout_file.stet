// Reads the text that describes a layout. README.md has its grammar.
import codec
import ./fields { ByteOrder, Field, Kind, Number, TextRule }
import ./layout { Layout, Shape }
import ./names { Glob, Pattern, Role }

// `line` is none if no one line is at fault.
pub data InvalidLayout { line: Int?, problem: Text }

data BadLine { problem: Text }
type Section = header | record

data Draft {
  patterns: List<Pattern> = [],
  ignored: List<Glob> = [],
  section: Section? = none,
  header: Shape = Shape {},
  record: Shape = Shape {},
  household: Field? = none,
  count: Field? = none,
  allows_spare_zeros: Bool = false,
}

table NumberType | size: Int | is_signed: Bool | order: ByteOrder {
  u8             | 1         | false           | :little_endian
  i8             | 1         | true            | :little_endian
  u16le          | 2         | false           | :little_endian
  u16be          | 2         | false           | :big_endian
  i16le          | 2         | true            | :little_endian
  i16be          | 2         | true            | :big_endian
  u32le          | 4         | false           | :little_endian
  u32be          | 4         | false           | :big_endian
  i32le          | 4         | true            | :little_endian
  i32be          | 4         | true            | :big_endian
  u64le          | 8         | false           | :little_endian
  u64be          | 8         | false           | :big_endian
  i64le          | 8         | true            | :little_endian
  i64be          | 8         | true            | :big_endian
}

pub fn parse(text: Str) -> Layout {
  var draft = Draft {}
  for index, line in text.lines() {
    words = line.words().list()
    comment = words.find_where(word => word.starts_with("#")) else words.size
    draft.add_line(words[..comment]) catch e {
      fail InvalidLayout { line: index + 1, problem: e.problem }
    }
  }

  household = draft.household
    else fail InvalidLayout { line: none, problem: "no field of the record is marked `household`" }
  if not draft.patterns.any(pattern => pattern.role == :current) {
    fail InvalidLayout { line: none, problem: "no line names the files, as `current *.dat` would" }
  }

  Layout {
    patterns: draft.patterns,
    ignored: draft.ignored,
    header: draft.header,
    record: draft.record,
    household,
    count: draft.count,
    allows_spare_zeros: draft.allows_spare_zeros,
  }
}

fn Draft.add_line(edit self, words: [Str]) {
  match words {
    [] => {}
    ["header"] => @section = :header
    ["record"] => @section = :record
    ["spare", "zeros"] => @allows_spare_zeros = true
    [word, _, ..] if @section is none and Role.from_name(word) is some(role) => {
      for text in words[1..] { @patterns.push(Pattern { role, glob: parse_glob(text) }) }
    }
    ["ignore", _, ..] if @section is none => @ignored.append(words[1..].map(parse_glob))
    [name, _, ..] => @add_field(name, words[1..])
    [word] => fail BadLine { problem: "the line ends too soon after `{word}`" }
  }
}

fn parse_glob(word: Str) -> Glob {
  Glob.parse(word) else fail BadLine { problem: "`{word}` isn't a file's name with one `*` in it" }
}

fn Draft.add_field(edit self, name: Str, words: [Str]) {
  section = @section
    else fail BadLine { problem: "expected `current`, `temporary`, `backup`, `header` or `record`" }
  mark = words[words.size - 1]
  is_marked = mark == "household" or mark == "count"
  (kind, size) = parse_type(if is_marked { words[..words.size - 1] } else { words })
  field = match section {
    :header => append_field(edit @header, name, kind, size)
    :record => append_field(edit @record, name, kind, size)
  }

  if mark == "household" {
    if section != :record or not can_name_a_household(field.kind) {
      fail BadLine { problem: "`household` is for a record's number, or text that isn't optional" }
    }

    if @household is not none {
      fail BadLine { problem: "only one field can be `household`" }
    }

    @household = field
  } else if mark == "count" {
    if section != :header or not can_count(field.kind) {
      fail BadLine { problem: "`count` is for a header's number that can't be negative" }
    }

    if @count is not none { fail BadLine { problem: "only one field can be `count`" } }
    @count = field
  }
}

fn can_name_a_household(kind: Kind) -> Bool {
  kind is :number(_) or (kind is :text(rule) and not rule.is_optional)
}

fn can_count(kind: Kind) -> Bool { kind is :number(number) and number.low >= 0 }

fn append_field(edit shape: Shape, name: Str, kind: Kind, size: Size) -> Field {
  if shape.fields.any(field => field.name == name) {
    fail BadLine { problem: "there's already a field named `{name}`" }
  }

  end = Size.of(shape.size + size) else fail BadLine { problem: "no file could hold this field" }
  field = Field { name, kind, start: shape.size, end }
  shape.fields.push(field)
  shape.size = end
  field
}

// Returns a field's kind and its size in bytes.
fn parse_type(words: [Str]) -> (Kind, Size) {
  match words {
    ["text", size, ..] => (:text(parse_text_rule(words[2..])), parse_size(size))
    ["bytes", size] => (:raw, parse_size(size))
    ["marker", word] => parse_marker(word)
    ["crc32le"] => (:checksum(:little_endian), 4)
    ["crc32be"] => (:checksum(:big_endian), 4)
    [name] if NumberType.from_name(name) is some(known) => parse_number(known, "..")
    [name, range] if NumberType.from_name(name) is some(known) => parse_number(known, range)
    else => fail BadLine {
      problem: "expected a type, such as `text 8`, `u16le 1..40`, `marker AB` or `crc32le`",
    }
  }
}

fn parse_size(word: Str) -> Size {
  if word.parse_digits(10) is some(number) and Size.of(number) is some(size) and size > 0 {
    return size
  }

  fail BadLine { problem: "`{word}` isn't a size in bytes" }
}

fn parse_text_rule(options: [Str]) -> TextRule {
  var rule = TextRule {}
  for option in options {
    match option {
      "zero-padded" => rule.is_zero_padded = true
      "optional" => rule.is_optional = true
      else => fail BadLine { problem: "text can be `zero-padded` or `optional`, not `{option}`" }
    }
  }

  rule
}

fn parse_marker(word: Str) -> (Kind, Size) {
  digits = word.strip_prefix("0x") else return (:marker(copy word.bytes), word.size)
  if codec.from_hex(digits) is some(bytes) and not bytes.is_empty() {
    return (:marker(bytes), bytes.size)
  }

  fail BadLine { problem: "`{word}` needs two hex digits for each byte" }
}

// Either end of the range may be left out, as in `1..`.
fn parse_number(number_type: NumberType, range: Str) -> (Kind, Size) {
  full = Number.full_range(number_type.size, number_type.is_signed, number_type.order)
  if range.cut_text("..") is (low_text, some(high_text))
      and parse_bound(low_text, full.low) is some(low)
      and parse_bound(high_text, full.high) is some(high)
      and full.low <= low <= high <= full.high {
    return (:number(Number { ..full, low, high }), number_type.size)
  }

  fail BadLine { problem: "`{range}` isn't a range within {full.low}..{full.high}" }
}

fn parse_bound(text: Str, if_missing: i128) -> i128? {
  if text.is_empty() { return if_missing }
  i128.parse(text) catch _ { return none }
}

// What a sound file looks like: a header, which may be empty, and then records of one size.
import ./fields { Field, allows, forbids_zeros, is_all_zeros, number_in }
import ./names { Glob, Pattern }

// The fields of a header or of a record, in order and with no gaps.
pub data Shape { fields: List<Field> = [], size: Size = 0 }

pub data Layout {
  patterns: List<Pattern>,
  ignored: List<Glob>,  // the names of strays
  header: Shape,
  record: Shape,
  household: Field,          // the record's field that says whose it is
  count: Field?,             // the header's field that says how many records follow
  allows_spare_zeros: Bool,  // true if a file may be filled out with zeros after its last record
} where record.size > 0 and record.fields.has(household) and can_be_count_of(header, count)

fn can_be_count_of(header: Shape, count: Field?) -> Bool {
  field = count else return true
  header.fields.has(field) and field.kind is :number(number) and number.low >= 0
}

// Whether the file starts with a valid header. An empty file never does, even if the layout's
// header has no fields, though `is_valid_at` finds such a header in any file.
pub spec fn has_header(layout: Layout, bytes: [u8]) -> Bool {
  bytes.size > 0
    and layout.header.size <= bytes.size
    and layout.header.accepts(bytes[..layout.header.size])
}

pub spec fn start_of_record(layout: Layout, index: Int) -> Int {
  layout.header.size + index * layout.record.size
}

// Whether the bytes from `start` hold a complete part, and each of its fields accepts them.
pub spec fn is_valid_at(shape: Shape, bytes: [u8], start: Int) -> Bool {
  0 <= start <= bytes.size - shape.size and shape.accepts(bytes[start..start + shape.size])
}

pub fn Shape.accepts(self, part: [u8]) -> Bool {
  claim result == every field in @fields { allows(field, part) }

  @fields.all(field => field.accepts(part))
}

// Returns the position of the first field that has zeros where it may not.
pub fn Shape.find_forbidden_zeros(self, part: [u8]) -> Int? {
  claim if result is some(at) {
    part[@fields[at].end - 1] == 0 and not @fields[at].accepts(part)
  }

  claim (result is not none) == any field in @fields { forbids_zeros(field, part) }

  @fields.find_where(field => field.has_forbidden_zeros(part))
}

// Returns how many records the header promises, or none if the layout has no count.
pub fn Layout.promised_records(self, header: [u8]) -> i128? {
  claim (result is none) == (@count is none)
  claim if @count is some(field) and field.kind is :number(number) {
    result is some(promised)
      and promised == number_in(header[field.start..field.end], number.is_signed, number.order)
  }

  count = try @count
  :number(number) = count.kind else panic("a count is a number")
  number.decode(header[count.start..count.end])
}

// An empty file has none, even if the layout's header has no fields.
pub fn Layout.has_valid_header(self, bytes: [u8]) -> Bool {
  claim result == has_header(self, bytes)

  not bytes.is_empty() and @header.size <= bytes.size and @header.accepts(bytes[..@header.size])
}

pub fn Layout.has_record_at(self, bytes: [u8], offset: Size) -> Bool {
  claim result == is_valid_at(@record, bytes, offset)

  offset + @record.size <= bytes.size and @record.accepts(bytes[offset..offset + @record.size])
}

// Returns whether a file may have these bytes after its last record.
pub fn Layout.allows_after_records(self, rest: [u8]) -> Bool {
  rest.is_empty() or (@allows_spare_zeros and is_all_zeros(rest))
}

// Returns whether each record has a checksum that covers at least its household.
pub fn Layout.has_checksum(self) -> Bool {
  claim result
    == any field in @record.fields { field.kind is :checksum(_) and @household.end <= field.start }

  @record.fields.any(field => field.kind is :checksum(_) and field.start >= @household.end)
}

// Returns whether a record's last field would show it if zeros replaced the record's end.
pub fn Layout.has_sealed_records(self) -> Bool {
  match @record.fields.last()?.kind {
    some(:checksum(_)) => true
    some(:marker(bytes)) => not is_all_zeros(bytes)
    else => false
  }
}

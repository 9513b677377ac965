// The fields that make up a header or a record, and which bytes each of them allows.
import codec
import crc

pub type ByteOrder = little_endian | big_endian
pub data Number { is_signed: Bool, order: ByteOrder, low: i128, high: i128 }
pub data TextRule { is_zero_padded: Bool = false, is_optional: Bool = false }

pub type Kind =
  | text(TextRule)
  | number(Number)
  | marker(List<u8>)     // always these bytes
  | checksum(ByteOrder)  // the CRC-32 of all that comes before it in its header or record
  | raw                  // any bytes

// A field takes up the bytes from `start` to just before `end` in its header or record. The
// functions below call that header or record the `part`.
pub data Field { name: Text, kind: Kind, start: Size, end: Size } where start < end

pub spec fn only_zeros(bytes: [u8]) -> Bool {
  every byte in bytes { byte == 0 }
}

// Whether the first `size` bytes are text that the rule allows, and the rest are its padding.
spec fn is_text_up_to(rule: TextRule, bytes: [u8], size: Int) -> Bool {
  0 <= size <= bytes.size
    and (every byte in bytes[..size] { byte >= ' ' and byte != 0x7f })
    and is_utf8(bytes[..size])
    and (rule.is_optional or any byte in bytes[..size] { byte != ' ' })
    and (size == bytes.size or (rule.is_zero_padded and only_zeros(bytes[size..])))
}

pub spec fn number_in(bytes: [u8], is_signed: Bool, order: ByteOrder) -> Int {
  (unsigned, top_byte) = match order {
    :big_endian => (big_endian(bytes), bytes.first())
    :little_endian => (little_endian(bytes), bytes.last())
  }

  if is_signed and (top_byte else 0) >= 0x80 { unsigned - pow256(bytes.size) } else { unsigned }
}

// The table of types in README.md.
pub spec fn allows(field: Field, part: [u8]) -> Bool {
  if field.end > part.size { return false }
  bytes = part[field.start..field.end]
  match field.kind {
    :text(rule) => any size in 0..=bytes.size { is_text_up_to(rule, bytes, size) }
    :number(number) => number.low <= number_in(bytes, number.is_signed, number.order) <= number.high
    :marker(expected) => bytes == expected
    :checksum(order) =>
      bytes.size == 4 and number_in(bytes, false, order) == crc.crc32_of(0, part[..field.start])
    :raw => true
  }
}

// Whether `bytes` would be `expected` but for the zeros that they end in.
spec fn is_zeroed_copy(bytes: [u8], expected: [u8]) -> Bool {
  bytes != expected and any size in 0..bytes.size {
    bytes[..size].is_prefix_of(expected) and only_zeros(bytes[size..])
  }
}

// Whether the field ends in zeros where its type never has them.
pub spec fn forbids_zeros(field: Field, part: [u8]) -> Bool {
  if field.end > part.size { return false }
  bytes = part[field.start..field.end]
  match field.kind {
    :text(rule) => if rule.is_zero_padded {
      only_zeros(bytes) and not rule.is_optional
    } else {
      bytes.last() == 0
    }
    :number(number) => only_zeros(bytes) and not (number.low <= 0 <= number.high)
    :marker(expected) => is_zeroed_copy(bytes, expected)
    :checksum(order) => is_zeroed_copy(bytes, checksum_of(part[..field.start], order)[..])
    :raw => false
  }
}

// The zeros that a layout allows are never taken for damage.
pub proof fn allowed_zeros_are_accepted(field: Field, part: [u8], text_size: Size) {
  require field.end <= part.size

  spec bytes = part[field.start..field.end]

  claim if field.kind is :raw { field.accepts(part) }
  claim if field.kind is :number(number) and bytes.size <= 8 and only_zeros(bytes) {
    field.accepts(part) == (number.low <= 0 <= number.high)
  }

  claim if field.kind is :text(rule) and is_text_up_to(rule, bytes, text_size) {
    field.accepts(part)
  }
}

pub fn Field.accepts(self, part: [u8]) -> Bool {
  claim result == allows(self, part)

  bytes = part[@start..@end]
  match @kind {
    :text(rule) => rule.decode(bytes) is not none
    :number(number) => number.low <= number.decode(bytes) <= number.high
    :marker(expected) => bytes == expected
    :checksum(order) => bytes == checksum_of(part[..@start], order)[..]
    :raw => true
  }
}

// Returns whether the field ends in zeros that it doesn't allow. A field that's wrong for another
// reason may happen to end in a zero too, as 200 does in a u16le, and that doesn't count.
pub fn Field.has_forbidden_zeros(self, part: [u8]) -> Bool {
  claim if result { part[@end - 1] == 0 and not @accepts(part) }
  claim result == forbids_zeros(self, part)

  if part[@end - 1] != 0 or @accepts(part) { return false }
  before_zeros = without_final_zeros(part[@start..@end])
  match @kind {
    :text(rule) => before_zeros.is_empty() or not rule.is_zero_padded
    :number(_) => before_zeros.is_empty()
    :marker(expected) => expected.starts_with(before_zeros)
    :checksum(order) => checksum_of(part[..@start], order)[..].starts_with(before_zeros)
    :raw => false
  }
}

// Returns what the field holds, for a person to read. It's none if the field doesn't accept its
// bytes, or is only there to check them.
pub fn Field.value(self, part: [u8]) -> Text? {
  claim (result is not none) == (allows(self, part) and @kind is :text(_) | :number(_) | :raw)
  claim if result is some(value) and @kind is :text(_) {
    value == without_final_zeros(part[@start..@end]).trim()
  }

  claim if result is some(value) and @kind is :number(number) {
    value == signed_decimal(number_in(part[@start..@end], number.is_signed, number.order))
  }

  if not @accepts(part) { return none }
  bytes = part[@start..@end]
  match @kind {
    :text(rule) => rule.decode(bytes)
    :number(number) => "{number.decode(bytes)}"
    :raw => "0x{codec.hex(bytes)}"
    :marker(_) | :checksum(_) => none
  }
}

// Returns the text without its padding, or none if the rule doesn't allow these bytes.
fn TextRule.decode(self, bytes: [u8]) -> Str? {
  from bytes
  claim (result is not none) == any size in 0..=bytes.size { is_text_up_to(self, bytes, size) }

  unpadded = if @is_zero_padded { without_final_zeros(bytes) } else { bytes }
  if unpadded.any(byte => byte < ' ' or byte == 0x7f) { return none }
  text = (try unpadded.utf8()).trim()
  if text.is_empty() and not @is_optional { none } else { text }
}

// Returns the number type that allows every value of its size.
pub fn Number.full_range(size: Int, is_signed: Bool, order: ByteOrder) -> Number {
  require 1 <= size <= 8

  values = i128(1) << (8 * size)
  low = if is_signed { -values / 2 } else { 0 }
  Number { is_signed, order, low, high: low + values - 1 }
}

pub fn Number.decode(self, bytes: [u8]) -> i128 {
  require 1 <= bytes.size <= 8
  claim result == number_in(bytes, @is_signed, @order)

  var value = i128(0)
  for place in 0..bytes.size {
    byte = match @order {
      :big_endian => bytes[place]
      :little_endian => bytes[bytes.size - 1 - place]
    }

    if place == 0 and @is_signed and byte >= 0x80 { value = -1 }
    value = value * 256 + byte
  }

  value
}

// Returns the `size` bytes that hold `value`, or none if it's out of range.
pub fn Number.encode(self, value: Size, size: Int) -> List<u8>? {
  require 1 <= size <= 8

  if not (@low <= value <= @high) { return none }
  match @order {
    :little_endian => copy u64(value).le_bytes()[..size]
    :big_endian => copy u64(value).be_bytes()[8 - size..]
  }
}

pub fn checksum_of(bytes: [u8], order: ByteOrder) -> [u8; 4] {
  claim number_in(result[..], false, order) == crc.crc32_of(0, bytes)

  sum = crc.crc32(0, bytes)
  match order {
    :little_endian => sum.le_bytes()
    :big_endian => sum.be_bytes()
  }
}

pub fn without_final_zeros(bytes: [u8]) -> [u8] {
  claim result.size <= bytes.size and result == bytes[..result.size]
  claim result.last() != 0 and only_zeros(bytes[result.size..])

  last = bytes.find_last_where(byte => byte != 0) else return bytes[..0]
  bytes[..last + 1]
}

pub fn is_all_zeros(bytes: [u8]) -> Bool { bytes.all(byte => byte == 0) }

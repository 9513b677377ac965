// The fields that make up a header or a record, and which bytes each of them allows.
import codec
import crc

pub type ByteOrder = little_endian | big_endian
pub data Number { is_signed: Bool, order: ByteOrder, low: i128, high: i128 }
pub data TextRule { is_zero_padded: Bool = false, is_optional: Bool = false }

pub type Kind =
  | text(TextRule)
  | number(Number)
  | marker(List<u8>)     // always these bytes
  | checksum(ByteOrder)  // the CRC-32 of all that comes before it in its header or record
  | raw                  // any bytes

// A field takes up the bytes from `start` to just before `end` in its header or record. The
// functions below call that header or record the `part`.
pub data Field { name: Text, kind: Kind, start: Size, end: Size } where start < end

pub fn Field.accepts(self, part: [u8]) -> Bool {
  bytes = part[@start..@end]
  match @kind {
    :text(rule) => rule.decode(bytes) is not none
    :number(number) => number.low <= number.decode(bytes) <= number.high
    :marker(expected) => bytes == expected
    :checksum(order) => bytes == checksum_of(part[..@start], order)[..]
    :raw => true
  }
}

// Returns whether the field ends in zeros that it doesn't allow. A field that's wrong for another
// reason may happen to end in a zero too, as 200 does in a u16le, and that doesn't count.
pub fn Field.has_forbidden_zeros(self, part: [u8]) -> Bool {
  claim if result { part[@end - 1] == 0 and not @accepts(part) }

  if part[@end - 1] != 0 or @accepts(part) { return false }
  before_zeros = without_final_zeros(part[@start..@end])
  match @kind {
    :text(rule) => before_zeros.is_empty() or not rule.is_zero_padded
    :number(_) => before_zeros.is_empty()
    :marker(expected) => expected.starts_with(before_zeros)
    :checksum(order) => checksum_of(part[..@start], order)[..].starts_with(before_zeros)
    :raw => false
  }
}

// Returns what the field holds, for a person to read. It's none if the field doesn't accept its
// bytes, or is only there to check them.
pub fn Field.value(self, part: [u8]) -> Text? {
  if not @accepts(part) { return none }
  bytes = part[@start..@end]
  match @kind {
    :text(rule) => rule.decode(bytes)
    :number(number) => "{number.decode(bytes)}"
    :raw => "0x{codec.hex(bytes)}"
    :marker(_) | :checksum(_) => none
  }
}

// Returns the text without its padding, or none if the rule doesn't allow these bytes.
fn TextRule.decode(self, bytes: [u8]) -> Str? {
  from bytes

  unpadded = if @is_zero_padded { without_final_zeros(bytes) } else { bytes }
  if unpadded.any(byte => byte < ' ' or byte == 0x7f) { return none }
  text = (try unpadded.utf8()).trim()
  if text.is_empty() and not @is_optional { none } else { text }
}

// Returns the number type that allows every value of its size.
pub fn Number.full_range(size: Int, is_signed: Bool, order: ByteOrder) -> Number {
  require 1 <= size <= 8

  values = i128(1) << (8 * size)
  low = if is_signed { -values / 2 } else { 0 }
  Number { is_signed, order, low, high: low + values - 1 }
}

pub fn Number.decode(self, bytes: [u8]) -> i128 {
  require 1 <= bytes.size <= 8

  var value = i128(0)
  for place in 0..bytes.size {
    byte = match @order {
      :big_endian => bytes[place]
      :little_endian => bytes[bytes.size - 1 - place]
    }

    if place == 0 and @is_signed and byte >= 0x80 { value = -1 }
    value = value * 256 + byte
  }

  value
}

fn checksum_of(bytes: [u8], order: ByteOrder) -> [u8; 4] {
  sum = crc.crc32(0, bytes)
  match order {
    :little_endian => sum.le_bytes()
    :big_endian => sum.be_bytes()
  }
}

pub fn without_final_zeros(bytes: [u8]) -> [u8] {
  last = bytes.find_last_where(byte => byte != 0) else return bytes[..0]
  bytes[..last + 1]
}

pub fn is_all_zeros(bytes: [u8]) -> Bool { bytes.all(byte => byte == 0) }

fn field(take kind: Kind, size: Size) -> Field { Field { name: "f", kind, start: 0, end: size } }

fn number(size: Size, is_signed: Bool, order: ByteOrder) -> Field {
  field(:number(Number.full_range(size, is_signed, order)), size)
}

test "plain text allows no zeros, and can't be blank" {
  name = field(:text(TextRule {}), 4)
  expect name.value("Añ ") == "Añ"
  expect not name.accepts(each("    ", "A\nB ", "AB\0\0", "\0\0\0\0"))
  expect not name.accepts(['A', 0xff, ' ', ' '])
  expect name.has_forbidden_zeros("AB\0\0")
  expect not name.has_forbidden_zeros("    ")
}

test "padded text allows zeros only at its end, and only zeros if it's optional" {
  name = field(:text(TextRule { is_zero_padded: true }), 4)
  expect name.value("AB\0\0") == "AB"
  expect not name.accepts("A\0B\0")
  expect not name.has_forbidden_zeros("A\n\0\0")
  expect name.has_forbidden_zeros("\0\0\0\0")

  notes = field(:text(TextRule { is_zero_padded: true, is_optional: true }), 4)
  expect notes.value("\0\0\0\0") == ""
}

test "numbers are read in either byte order, with or without a sign" (n: u64) {
  expect number(8, false, :little_endian).value(n.le_bytes()) == "{n}"
  expect number(4, false, :big_endian).value(u32.wrap(n).be_bytes()) == "{u32.wrap(n)}"
  expect number(4, true, :little_endian).value(u32.wrap(n).le_bytes()) == "{i32.wrap(n)}"
  expect number(2, true, :big_endian).value(u16.wrap(n).be_bytes()) == "{i16.wrap(n)}"
}

test "the ends of the widest numbers are allowed" {
  expect number(8, false, :big_endian).value([0xff; 8]) == "18446744073709551615"
  expect number(8, true, :big_endian).value([0x80, 0, 0, 0, 0, 0, 0, 0]) == "-9223372036854775808"
}

test "zeros are blamed for a number only if it's zero and may not be" {
  sockets = field(:number(Number { is_signed: false, order: :little_endian, low: 1, high: 40 }), 2)
  expect sockets.accepts([each(1, 40), 0])
  expect sockets.has_forbidden_zeros([0, 0])
  expect not sockets.accepts([41, 0]) and not sockets.has_forbidden_zeros([41, 0])
  expect not number(2, false, :little_endian).has_forbidden_zeros([0, 0])
}

test "a marker may hold zeros of its own" {
  marker = field(:marker(['W', 1, 0]), 3)
  expect marker.accepts(['W', 1, 0])
  expect marker.has_forbidden_zeros(['W', 0, 0])
  expect not marker.has_forbidden_zeros(['X', 1, 0])
}

test "a checksum covers the bytes before it" {
  check = Field { name: "check", kind: :checksum(:big_endian), start: 9, end: 13 }
  expect check.accepts(concat(["123456789", [0xcb, 0xf4, 0x39, 0x26]]))
  expect not check.accepts(concat(["023456789", [0xcb, 0xf4, 0x39, 0x26]]))
  expect check.has_forbidden_zeros(concat(["123456789", [0xcb, 0xf4, 0x39, 0]]))
  expect not check.has_forbidden_zeros(concat(["023456789", [0xcb, 0xf4, 0x39, 0]]))
}

test "raw bytes allow anything" { expect field(:raw, 2).value([0xab, 0]) == "0xab00" }

import ./samples { layout_of, plain }

const numbered: Layout = layout_of("current *\nrecord\nhome u16le household")

test "a spreadsheet's byte-order mark, line ends and blank lines are left out" {
  expect parse_roster(plain, "\u{feff}A\r\n\r\n  B 2 \r\n007") == ["A", "B 2", "007"]
}

test "numbered households are read as numbers" {
  expect parse_roster(numbered, "007\n12\n") == ["7", "12"]
  expect parse_roster(numbered, "7\n\nHH-8\n") fails NotANumber { line: 3 }
}

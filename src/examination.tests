import ./samples { checked, checked_file, checked_record, checked_spare, header, layout_of, plain }
import ./samples { plain_file, plain_record, plain_spare, zeroed, zeros }

fn found(good_size: Size, good_records: Size, take damage: Damage?) -> Examination {
  Examination { good_size, good_records, damage }
}

test "a sound file is good to its end" {
  expect examine(checked, checked_file("A B C")) == found(40, 3, none)
  expect examine(checked, checked_file("")) == found(4, 0, none)
  expect examine(plain, plain_file("A B")) == found(16, 2, none)
}

test "a file that's cut anywhere is good up to the last complete record" {
  size = each(0..40)
  records = max(size - 4, 0) / 12
  good_size = if size < 4 { 0 } else { 4 + 12 * records }
  expect examine(checked, checked_file("A B C")[..size]) == found(good_size, records, :cut_short)
}

test "a file that turns to zeros anywhere is good up to the last complete record" {
  start = each(4..40)
  records = (start - 4) / 12
  expect examine(checked, zeroed(checked_file("A B C"), start))
    == found(4 + 12 * records, records, :zero_tail)
}

test "an empty file is cut short, even if the layout has no header" {
  expect examine(plain, []) == found(0, 0, :cut_short)
}

test "a damaged header leaves no good portion" {
  expect examine(checked, zeros(40)) == found(0, 0, :zero_tail)
  expect examine(checked, zeroed(checked_file("A"), 0, 4)) == found(0, 0, :zeroed_stretch)
  expect examine(checked, concat(["XX", checked_file("A")[2..]])) == found(0, 0, :invalid("magic"))
}

test "zeros that the layout allows aren't damage" {
  expect examine(plain, plain_file("A") + plain_record("B", 0, "")) == found(16, 2, none)
  expect examine(layout_of("current *\nrecord\nhome u16le household"), zeros(6))
    == found(6, 3, none)
}

test "zeros that the layout allows aren't blamed for another field's fault" {
  expect examine(plain, plain_record("A", 41, "")) == found(0, 0, :invalid("sockets"))
}

test "zeros after the last record are damage unless the layout has them as spare" {
  expect examine(plain, plain_file("A") + zeros(8)) == found(8, 1, :zero_tail)
  expect examine(checked, checked_file("A") + zeros(1)) == found(16, 1, :zero_tail)

  expect examine(plain_spare, plain_file("A") + zeros(each(0, 3, 8, 20))) == found(8, 1, none)
  expect examine(plain_spare, plain_file("A") + zeros(8) + plain_file("C"))
    == found(8, 1, :zeroed_stretch)
}

test "spare zeros can't stand in for a record that the header counts" {
  expect examine(checked_spare, checked_file("A") + zeros(30)) == found(16, 1, none)
  expect examine(checked_spare, header(2) + checked_record("A") + zeros(30))
    == found(16, 1, :zero_tail)
}

test "the good portion stops at the header's count" {
  expect examine(checked, checked_file("A") + checked_record("B")) == found(16, 1, :uncounted_data)
}

test "a changed bit is caught by the checksum" {
  var bytes = checked_file("A B")
  bytes[20] ^= 2
  expect examine(checked, bytes) == found(16, 1, :invalid("check"))
}

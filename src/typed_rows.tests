import ./blanks { no_blanks }
import ./notation { cells }

const expected = Row { a: 44, b: 3, carry: true, next: 6 }

test "a row reads back as it's printed" (row: Row) {
  expect parse_row(cells(row).join(" "), expected) == Entry { row }
}

test "only the boxes that differ have to be typed" {
  expect parse_row(" OK ", expected) == Entry { row: expected }
  expect parse_row("a=300 C=0", expected) == Entry { row: Row { a: 300, b: 3, next: 6 } }
  expect parse_row("next=-2", expected) == Entry { row: Row { ..expected, next: -2 } }
}

test "a blank is filled with the expected value" {
  expect parse_row(each("45 3 0 ? 0 6", "a=45 c=?"), expected)
    == Entry { row: Row { ..expected, a: 45 }, blanks: no_blanks.plus(:carry) }
}

test "a mistyped row is refused" {
  expect parse_row(each("", "44 3 0 1 0", "44 3 0 1 0 6 8", "ok ok"), expected) fails :wrong_count
  expect parse_row(each("x=1", "=1", "a=1 2"), expected) fails :unknown_box
  expect parse_row("a=1 A=2", expected) fails :repeated_box
  expect parse_row(each("a=", "a=2c", "b=1000000001", "next=1.5"), expected) fails :not_a_number
  expect parse_row("44 3 0 2 0 6", expected) fails :not_a_flag
}

test "the usual rows are read quickly" (a: u16, b: u16, next: u16, flags: (Bool, Bool, Bool)) {
  (zero, carry, overflow) = flags
  row = Row { a: a % 1000, b: b % 1000, zero, carry, overflow, next: next % 1000 }
  expect parse_usual_row(cells(row).join(" "), expected) == row
  expect parse_usual_row("ok", expected) == expected
}

test "with any one byte changed, added or removed, a row that's read quickly is read the same" {
  typed = each("ok", "0 0 0 0 0 0", "255 17 1 0 1 26", "7 100 0 1 0 999").bytes
  for at in 0..=typed.size {
    for byte in 0..256 {
      (left, right) = (typed[..at], typed[min(at + 1, typed.size)..])
      for line in [
        concat([left, [u8(byte)], right]),
        concat([left, [u8(byte)], typed[at..]]),
        concat([left, right]),
      ] {
        row = parse_usual_row(line, expected) else continue
        expect parse_row(line.utf8_lossy(), expected) == Entry { row }
      }
    }
  }
}

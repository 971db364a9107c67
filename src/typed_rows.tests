import ./notation { cells }

const expected = Row { a: 44, b: 3, carry: true, next: 6 }

test "a row reads back as it's printed" (row: Row) {
  expect parse_row(cells(row).join(" "), expected) == Entry { row }
}

test "only the boxes that differ have to be typed" {
  expect parse_row(" OK ", expected) == Entry { row: expected }
  expect parse_row("a=300 C=0", expected) == Entry { row: Row { a: 300, b: 3, next: 6 } }
  expect parse_row("next=-2", expected) == Entry { row: Row { ..expected, next: -2 } }
}

test "a gap is filled with the expected value" {
  expect parse_row(each("45 3 0 ? 0 6", "a=45 c=?"), expected)
    == Entry { row: Row { ..expected, a: 45 }, has_gaps: true }
}

test "a mistyped row is refused" {
  expect parse_row(each("", "44 3 0 1 0", "44 3 0 1 0 6 8", "ok ok"), expected) fails :wrong_count
  expect parse_row(each("x=1", "=1", "a=1 2"), expected) fails :unknown_box
  expect parse_row("a=1 A=2", expected) fails :repeated_box
  expect parse_row(each("a=", "a=2c", "b=1000000001", "next=1.5"), expected) fails :not_a_number
  expect parse_row("44 3 0 2 0 6", expected) fails :not_a_flag
}

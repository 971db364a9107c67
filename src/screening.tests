import ./machine { Row }
import ./plain { bytes_of, plain_step }
import ./tracing { Answer }

const usual: List<Misunderstanding> = [:forgets_carry, :overflow_is_carry, :jump_from_self]

// Runs the printed bytes on the plain processor.
fn expect_plain_answer(sheet: Worksheet) {
  bytes = bytes_of(sheet.program)
  var row = Row {}
  for _ in 0..sheet.steps { row = plain_step(bytes, row) else break }
  expect bytes[row.next] == 0
  expect sheet.answer == Answer { a: row.a, b: row.b }
}

test "a class of forty gets different loops, whose answers tell the targets apart" {
  set_time_limit(120s)
  sheets = select(Request { sheets: 40, steps: 14, targets: usual, seed: 1 }).sheets
  expect Set.of(sheets.map(sheet => bytes_of(sheet.program))).size == 40
  for sheet in sheets {
    expect_plain_answer(sheet)
    expect Set.of(usual.filter_map(target => sheet.wrong_answer(target))).size == 3
    expect 10 <= sheet.key().size <= 14
    expect not sheet.key().map(row => row.next).is_sorted()
  }
}

test "every pair of misunderstandings can be targeted together" {
  sheets = List.filled_by(20_000, seed => Worksheet.of(seed, 14)).filter_map(sheet => sheet)
  for first in Misunderstanding.all {
    for second in Misunderstanding.all {
      expect sheets.any(sheet => catches_all(sheet, [first, second]))
    }
  }
}

test "the search gives up when no program can catch the targets" {
  set_time_limit(120s)
  request = Request { sheets: 1, steps: 5, targets: [:jump_to_number], seed: 1, patience: 2 }
  expect select(request) fails TooFew { found: 0, screened: 262_144 }
}

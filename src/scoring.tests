import random
import ./blanks { no_blanks }
import ./machine { Row }
import ./marking { Entry }
import ./plain { bytes_of, plain_step }
import ./students { blank_paper, paper_after }

// The key has eight rows, and HALT is at 10.
const double = "ldb 2; lda 0; adc 100; dec; jnz -6; halt"

test "a student who stops early loses a point for each missing row" {
  rows = each(0..8)
  expect score(paper_after(double, rows)) == Score { points: rows, out_of: 8, extent: :unfinished }
  expect score(paper_after(double, 8)) == Score { points: 8, out_of: 8, extent: :full }
}

test "rows that are missing because a slip ended the trace are free, but under half is short" {
  (rows, extent) = each((1, Extent.short), (3, :short), (4, :full), (7, :full))
  var paper = paper_after(double, rows - 1)
  paper.add(Entry { row: Row { ..paper.key[rows - 1], next: each(10, -2, 5, 12) } })
  expect score(paper) == Score { points: 7, out_of: 8, extent }
}

test "a blank Next counts as the expected one" {
  var paper = paper_after(double, 2)
  paper.add(Entry { row: paper.key[2], blanks: no_blanks.plus(:next) })
  expect score(paper) == Score { points: 2, out_of: 8, extent: :unfinished }
}

test "no score is below 0, and a paper with the key's number of rows is never unfinished" {
  var paper = paper_after(double, 0)
  for b in 0..each(8, 9) { paper.add(Entry { row: Row { b: 50 + b, next: 2 } }) }
  expect score(paper) == Score { points: 0, out_of: 8, extent: :full }
}

// The student is the plain processor, and stops only when it does or the sheet is full.
test "one wrong row anywhere costs one point" (seed: u16) {
  var rng = random.new(seed)
  sheet = students.sheet_by_chance(edit rng)
  (bytes, rows) = (bytes_of(sheet.program), sheet.key().size)
  for wrong_at in 0..rows {
    var paper = blank_paper(sheet.program), row = Row {}
    for index in 0..sheet.steps {
      row = plain_step(bytes, row) else break
      if index == wrong_at {
        match rng.below(4) {
          0 => row.a = (row.a + rng.between(1, 255)) % 256
          1 => row.b = (row.b + rng.between(1, 255)) % 256
          2 => row.zero = not row.zero
          else => row.next = (row.next + rng.between(1, 33)) % 34
        }
      }

      _ = paper.enter(Entry { row })
    }

    expect score(paper).points == rows - 1
  }
}

fn scored(points: Size, out_of: Size) -> Score { Score { points, out_of, extent: :full } }

test "percentages are rounded with halves up, and the mean is of those" {
  expect [scored(5, 8), scored(1, 3), scored(2, 3)].map(each => each.percent()) == [63, 33, 67]

  // The mean of 12.5 and 0 would round to 6.
  expect mean_percent([scored(1, 8), scored(0, 8)]) == 7
  expect mean_percent([]) is none
}

import ./plain { assemble, bytes_of, plain_step }
import ./students { blank_paper, paper_after }
import ./worksheet { Worksheet }

const triple = "ldb 3; lda 0; adc 100; dec; jnz -6; halt"

// Adds `count` rows that are just as expected.
fn Paper.carry_on(edit self, count: Int) {
  for _ in 0..count { @add(Entry { row: @expected else return }) }
}

test "a slip that's carried on counts once" {
  var paper = paper_after(triple, 2)
  paper.add(Entry { row: Row { a: 101, b: 3, next: 6 } })
  paper.carry_on(20)
  expect paper.marks.map(mark => mark.verdict)[..5] == [:right, :right, :slip, :follows, :follows]
  expect paper.slips() == 1 and paper.has_halted()
  expect paper.marks.last()?.written.row.a == 45
}

test "a miscopied row counts once, even after another slip" {
  var paper = paper_after(triple, 2)
  paper.add(Entry { row: Row { a: 101, b: 3, next: 6 } })
  paper.add(Entry { row: Row { a: 110, b: 2, next: 8 } })
  paper.add(Entry { row: Row { a: 101, b: 2, next: 4 } })
  expect paper.marks.map(mark => mark.verdict)[2..] == [:slip, :slip, :follows]
}

// Marking looks back one row only.
test "off the key, the row after two miscopied ones in a row is a slip too" {
  var paper = paper_after(triple, 2)
  paper.add(Entry { row: Row { a: 101, b: 3, next: 6 } })
  paper.add(Entry { row: Row { a: 110, b: 2, next: 8 } })
  paper.add(Entry { row: Row { a: 101, b: 7, next: 4 } })
  paper.add(Entry { row: Row { a: 201, b: 2, overflow: true, next: 6 } })
  expect paper.marks.map(mark => mark.verdict)[2..] == [:slip, :slip, :slip, :slip]
}

test "a paper has halted if its last Next is HALT's, or is lost and should have been" {
  expect not paper_after(triple, each(0, 10)).has_halted()

  // HALT is at 10, and the key has eleven rows.
  for (rows, next, has_halted) in [(2, 10, true), (2, 5, false), (10, 5, true), (10, 4, false)] {
    var paper = paper_after(triple, rows)
    paper.add(Entry { row: Row { ..paper.key[rows], next } })
    expect paper.slips() == 1 and paper.has_halted() == has_halted
  }
}

test "after an address where nothing runs, the student's registers are still used" {
  var paper = paper_after(triple, 2)
  paper.add(Entry { row: Row { a: 7, b: 3, next: each(-2, 5, 10, 12) } })
  expect paper.expected == Row { a: 7, b: 2, next: 8 }
}

test "after a Next that's miscopied as HALT's, a row that goes on is marked, right or wrong" {
  var paper = paper_after(triple, 3)
  paper.add(Entry { row: Row { a: 100, b: 2, next: 10 } })

  // The next instruction is a jump, so even its right row changes only Next.
  expect not paper.is_past_halt(Entry { row: Row { a: 100, b: 2, next: 4 } })
  expect not paper.is_past_halt(Entry { row: Row { a: 101, b: 2, next: 4 } })
  expect paper.is_past_halt(Entry { row: Row { a: 100, b: 2, next: each(10, 12) } })
}

test "a row with a blank is a slip, and isn't explained" {
  var paper = paper_after(triple, 4)
  paper.add(Entry { row: Row { a: 100, b: 2, next: 2 }, blanks: no_blanks.plus(:carry) })
  expect paper.slips() == 1 and paper.marks[4].explanations.is_empty()

  expect paper.undo() == :marked
  paper.add(Entry { row: Row { a: 100, b: 2, next: 2 } })
  expect paper.marks[4].explanations.map(variant => variant.label()) == ["jump-from-self"]
}

type Slip = a(u8) | b(u8) | unwrapped(i8, i8) | zero | carry | overflow | next(u8)

fn Slip.applied_to(self, row: Row) -> Row {
  match self {
    :a(a) => Row { ..row, a }
    :b(b) => Row { ..row, b }
    :unwrapped(a_times, b_times) => Row {
      ..row,
      a: row.a + 256 * Int(a_times),
      b: row.b + 256 * Int(b_times),
    }
    :zero => Row { ..row, zero: not row.zero }
    :carry => Row { ..row, carry: not row.carry }
    :overflow => Row { ..row, overflow: not row.overflow }
    :next(next) => Row { ..row, next: next % 32 }
  }
}

// The student is the plain processor, which either goes on from the slip or ignores it.
test "one slip anywhere costs exactly one mark" (seed: u16, slip: Slip, is_carried: Bool) {
  sheet = Worksheet.of(seed, 14) else return
  bytes = bytes_of(sheet.program)
  for slip_at, key_row in sheet.key() {
    var paper = blank_paper(sheet.program), row = Row {}
    for index in 0..30 {
      meant = plain_step(bytes, row) else break
      if paper.expected is none { break }
      written = if index == slip_at { slip.applied_to(meant) } else { meant }
      paper.add(Entry { row: written })
      row = if is_carried { written } else { meant }
    }

    expect paper.slips() == Int(slip.applied_to(key_row) != key_row)
  }
}

test "if several instructions give the row after a blank Next, the expected or the first is shown" {
  // From C = 0, the jumps at 4, 6 and 8 all lead to 10.
  program = assemble("lda 1; ldb 1; jnc 4; jnc 2; jz -2; halt")
  var paper = blank_paper(program)
  paper.add(Entry { row: Row { a: 1, next: 2 }, blanks: no_blanks.plus(:b).plus(:next) })
  paper.add(Entry { row: Row { a: 1, b: 9, next: 10 } })
  expect paper.marks[1].verdict == :follows and paper.marks[1].instruction == program.slots[2]

  // Here the one at 6 is expected, and the one at 4 gives the row too.
  later = assemble("jnc 4; halt; jnc 4; jnc 2; halt; halt")
  paper = blank_paper(later)
  paper.add(Entry { row: Row { next: 6 }, blanks: no_blanks.plus(:b).plus(:next) })
  paper.add(Entry { row: Row { b: 9, next: 10 } })
  expect paper.marks[1].verdict == :follows and paper.marks[1].instruction == later.slots[3]
}

test "a blank register holds only a byte" {
  (b, verdict) = each((0, Verdict.follows), (255, :follows), (256, :slip), (-1, :slip))
  var paper = paper_after(triple, 0)
  paper.add(Entry { row: Row { b: 3, next: 2 }, blanks: no_blanks.plus(:b) })
  paper.add(Entry { row: Row { b, next: 4 } })
  expect paper.marks[1].verdict == verdict
}

test "a row may follow from a blank beside a Next where nothing runs" {
  var paper = paper_after(triple, 2)
  next = each(5, 10)
  paper.add(Entry { row: Row { a: 100, b: 3, next }, blanks: no_blanks.plus(:a) })
  paper.add(Entry { row: Row { a: 7, b: 2, next: 8 } })
  expect paper.slips() == 1
}

test "a row for HALT is known by the expected values in the blanks above it" {
  var paper = paper_after(triple, 2)
  paper.add(Entry { row: Row { a: 100, b: 3, next: 10 }, blanks: no_blanks.plus(:b) })
  expect paper.is_past_halt(Entry { row: Row { a: 100, b: 3, next: each(8, 10) } })
  expect not paper.is_past_halt(Entry { row: Row { a: 100, b: 9, next: 10 } })
}

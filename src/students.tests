// Imagined students, for tests that compare the fast code with the plain code.
import random { Rng }
import ./blanks { Blanks, no_blanks }
import ./machine { Program, Row }
import ./marking { Entry, Paper }
import ./misunderstandings { Misunderstanding, Variant, correct }
import ./notation { Column }
import ./plain { assemble }
import ./tracing
import ./worksheet { Worksheet }

// The program has to halt within sixty steps.
pub fn blank_paper(program: Program) -> Paper {
  expect tracing.answer(program, 60, correct) is not none
  Paper.with_key(program, tracing.trace(program, 60, correct))
}

// The student has written the key's first rows, of a program such as "lda 200; jc -4; halt".
pub fn paper_after(source: Str, rows: Size) -> Paper {
  var paper = blank_paper(assemble(source))
  for index in 0..rows { paper.add(Entry { row: paper.key[index] }) }
  paper
}

pub fn sheet_by_chance(edit rng: Rng) -> Worksheet {
  loop {
    if Worksheet.of(rng.below(1 << 30), rng.between(5, 60)) is some(sheet) { return sheet }
  }
}

// From one box to all six.
pub fn blanks_by_chance(edit rng: Rng) -> Blanks {
  var blanks = no_blanks
  for column in rng.sample(Column.all, rng.between(1, 6)) { blanks = blanks.plus(column) }
  blanks
}

// The student has up to three misunderstandings, most of the time, and makes other slips too.
pub fn paper_by_chance(seed: Int) -> Paper {
  var rng = random.new(seed)
  sheet = sheet_by_chance(edit rng)
  variant = Variant.of(rng.sample(Misunderstanding.all, rng.below(4)))
  var paper = blank_paper(sheet.program)
  for _ in 0..rng.below(120) {
    var row =
      sheet.program.step(paper.before, if rng.chance(0.9) { variant } else { correct }) else break
    match rng.below(40) {
      0 => row.a += 1
      1 => row.a = rng.between(-20_000, 20_000)
      2 => row.b = rng.between(-20, 1100)
      3 => row.next = rng.between(-3, 40)
      4 => row.carry = not row.carry
      5 => row = Row { a: 999_999, b: -7, zero: true, overflow: true, next: 1000 }
      else => {}
    }

    entry = Entry {
      row,
      blanks: if rng.chance(0.02) { blanks_by_chance(edit rng) } else { no_blanks },
    }

    _ = paper.enter(entry)
  }

  paper
}

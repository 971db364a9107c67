// A candidate program that's known to halt within its stated number of steps.
must only panic explicitly

import ./candidates { Seed, Steps }
import ./machine { Program, Row }
import ./misunderstandings { Misunderstanding, correct }
import ./tracing { Answer, is_key_of, last_row, one_more_step, row_before, row_reached }

pub type Worksheet {
  pub readonly seed: Seed,
  pub readonly steps: Steps,
  pub readonly program: Program,
  pub readonly answer: Answer,
}
  // However a sheet was built, its program depends only on what its code holds.
  claim @program == candidates.propose(@seed, @steps)

  claim ends_with(@program, last_row(@program, @steps, correct), @answer)

spec fn ends_with(program: Program, row: Row, answer: Answer) -> Bool {
  program.halts_at(row.next) and row.a == answer.a and row.b == answer.b
}

pub spec fn halts_within(program: Program, steps: Int) -> Bool {
  program.halts_at(last_row(program, steps, correct).next)
}

// Returns none if the seed's program doesn't halt in time.
pub fn Worksheet.of(seed: Seed, steps: Steps) -> Worksheet? {
  claim (result is not none) == halts_within(candidates.propose(seed, steps), steps)
  claim if result is some(sheet) { sheet.seed == seed and sheet.steps == steps }

  program = candidates.propose(seed, steps)
  Worksheet { seed, steps, program, answer: try tracing.answer(program, steps, correct) }
}

// Returns what `of` and then `key` would, but runs the program only once.
pub fn Worksheet.with_key(seed: Seed, steps: Steps) -> (Worksheet, List<Row>)? {
  claim (result is not none) == halts_within(candidates.propose(seed, steps), steps)
  claim if result is some((sheet, key)) {
    sheet.seed == seed and sheet.steps == steps and is_key(sheet, key)
  }

  program = candidates.propose(seed, steps)
  key = tracing.trace(program, steps, correct)
  last = row_before(key, key.size)
  if not program.halts_at(last.next) { return none }
  (Worksheet { seed, steps, program, answer: Answer { a: last.a, b: last.b } }, key)
}

// Marking builds the very sheet that `make` did.
pub proof fn is_built_again(sheet: Worksheet) {
  claim Worksheet.with_key(sheet.seed, sheet.steps) is some((again, _)) and again == sheet
}

pub spec fn is_key(sheet: Worksheet, rows: [Row]) -> Bool {
  rows.size <= sheet.steps
    and ends_with(sheet.program, row_before(rows, rows.size), sheet.answer)
    and is_key_of(sheet.program, rows)
}

pub fn Worksheet.key(self) -> List<Row> {
  claim is_key(self, result)
  claim every i, row in result { row == last_row(@program, i + 1, correct) }

  tracing.trace(@program, @steps, correct)
}

// A student with this misunderstanding also reaches HALT in time, and so has no reason to suspect
// it, but gets a different answer.
pub spec fn changes_answer(sheet: Worksheet, misunderstanding: Misunderstanding) -> Bool {
  right = last_row(sheet.program, sheet.steps, correct)
  theirs = last_row(sheet.program, sheet.steps, misunderstanding.alone())
  sheet.program.halts_at(theirs.next) and (theirs.a != right.a or theirs.b != right.b)
}

// Returns the answer that this misunderstanding leads to, if it's a wrong one.
pub fn Worksheet.wrong_answer(self, misunderstanding: Misunderstanding) -> Answer? {
  claim (result is not none) == changes_answer(self, misunderstanding)
  claim if result is some(answer) {
    ends_with(@program, last_row(@program, @steps, misunderstanding.alone()), answer)
  }

  theirs = try tracing.answer(@program, @steps, misunderstanding.alone())
  if theirs == @answer { none } else { theirs }
}

spec fn agrees_after(program: Program, steps: Int, misunderstanding: Misunderstanding) -> Bool {
  last_row(program, steps, misunderstanding.alone()) == last_row(program, steps, correct)
}

// The first row that differs from the key's, counting from 1.
pub fn Worksheet.first_wrong_step(self, misunderstanding: Misunderstanding) -> Int {
  proved require changes_answer(self, misunderstanding)

  claim never panics
  claim 1 <= result <= @steps and not agrees_after(@program, result, misunderstanding)
  claim every earlier in 0..result { agrees_after(@program, earlier, misunderstanding) }

  var row = Row {}
  for done in 0..@steps {
    invariant row == last_row(@program, done, correct)
    invariant every earlier in 0..=done { agrees_after(@program, earlier, misunderstanding) }
    invariant row_reached(@program, row, @steps - done, correct)
      == last_row(@program, @steps, correct)
    invariant row_reached(@program, row, @steps - done, misunderstanding.alone())
      == last_row(@program, @steps, misunderstanding.alone())

    proof one_more_step(@program, Row {}, done, correct)
    proof one_more_step(@program, Row {}, done, misunderstanding.alone())
    right = @program.step(row) else break
    if @program.step(row, misunderstanding.alone()) != right { return done + 1 }
    row = right
  }

  panic("a wrong answer comes from a wrong row")
}

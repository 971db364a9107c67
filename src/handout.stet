// A worksheet as a student gets it, with its first rows worked. Its code and key are the sheet's.
must only panic explicitly

import ./machine { Row }
import ./misunderstandings { Misunderstanding, correct }
import ./tracing { last_row, row_before, row_reached }
import ./worksheet { Worksheet, changes_answer }

pub type Handout { pub readonly sheet: Worksheet, pub readonly worked: List<Row> }
  // Each worked row is the one that the real processor reaches in that many steps.
  claim every i, row in @worked { row == last_row(@sheet.program, i + 1, correct) }

  // The student has a blank row, and hasn't reached HALT.
  claim @worked.size < @sheet.steps
  claim not @sheet.program.halts_at(row_before(@worked, @worked.size).next)

// Returns none if that many worked rows would leave the student nothing to do.
pub fn Handout.of(sheet: Worksheet, count: Size) -> Handout? {
  claim (result is not none) == (count < sheet.key().size)
  claim if result is some(given) {
    given.sheet == sheet and given.worked == sheet.key()[..count]
  }

  if count >= sheet.steps { return none }
  worked = tracing.trace(sheet.program, count, correct)
  proof tracing.short_trace_is_a_prefix(sheet.program, count, sheet.steps, correct)
  if sheet.program.halts_at(row_before(worked, worked.size).next) { return none }
  Handout { sheet, worked }
}

// A student with this misunderstanding who starts below the worked rows reaches HALT in time, with
// a wrong answer. So does one who starts at the top, as the key and a blank copy have it.
pub spec fn is_caught(given: Handout, misunderstanding: Misunderstanding) -> Bool {
  Handout { sheet, worked } = given
  start = row_before(worked, worked.size)
  theirs = row_reached(sheet.program, start, sheet.steps - worked.size, misunderstanding.alone())
  sheet.program.halts_at(theirs.next)
    and (theirs.a != sheet.answer.a or theirs.b != sheet.answer.b)
    and changes_answer(sheet, misunderstanding)
}

pub fn Handout.catches(self, misunderstanding: Misunderstanding) -> Bool {
  claim result == is_caught(self, misunderstanding)

  start = row_before(@worked, @worked.size)
  steps_left = @sheet.steps - @worked.size
  theirs =
    tracing.answer(@sheet.program, steps_left, misunderstanding.alone(), start) else return false
  theirs != @sheet.answer
    and (@worked.is_empty() or @sheet.wrong_answer(misunderstanding) is not none)
}

// A worksheet as a student gets it, with its first rows worked. Its code and key are the sheet's.
must only panic explicitly

import ./machine { Row }
import ./misunderstandings { correct }
import ./tracing { row_before }
import ./worksheet { Worksheet }

pub type Handout { pub readonly sheet: Worksheet, pub readonly worked: List<Row> }

// Returns none if that many worked rows would leave the student nothing to do.
pub fn Handout.of(sheet: Worksheet, count: Size) -> Handout? {
  if count >= sheet.steps { return none }
  worked = tracing.trace(sheet.program, count, correct)
  if sheet.program.halts_at(row_before(worked, worked.size).next) { return none }
  Handout { sheet, worked }
}

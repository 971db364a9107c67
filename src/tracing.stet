// Runs a whole program from the start, for a limited number of steps.
must only panic explicitly

import ./machine { Program, Row, Value, follows_the_rules }
import ./misunderstandings { Variant }

// What goes in a worksheet's answer boxes: the registers when the program halts.
pub data Answer { a: Value, b: Value }

// The row that's reached from `row` in at most `steps` steps.
pub spec fn row_reached(program: Program, row: Row, steps: Int, variant: Variant) -> Row {
  if steps <= 0 { return row }
  following = program.step(row, variant) else return row
  row_reached(program, following, steps - 1, variant)
}

pub spec fn last_row(program: Program, steps: Int, variant: Variant) -> Row {
  row_reached(program, Row {}, steps, variant)
}

// One more step goes on from the row that was reached, unless the program has stopped there.
pub proof fn one_more_step(program: Program, row: Row, steps: Int, variant: Variant) {
  require steps >= 0

  spec reached = row_reached(program, row, steps, variant)
  claim row_reached(program, row, steps + 1, variant)
    == (program.step(reached, variant) else reached)

  if steps > 0 and program.step(row, variant) is some(following) {
    one_more_step(program, following, steps - 1, variant)
  }
}

// Returns none unless the program reaches HALT within the steps.
pub fn answer(program: Program, steps: Size, variant: Variant, start: Row = Row {}) -> Answer? {
  spec last = row_reached(program, start, steps, variant)
  claim result
    == if program.halts_at(last.next) { some(Answer { a: last.a, b: last.b }) } else { none }

  var row = start
  for done in 0..steps {
    invariant row_reached(program, row, steps - done, variant) == last

    row = program.step(row, variant) else break
  }

  if program.halts_at(row.next) { Answer { a: row.a, b: row.b } } else { none }
}

// The row that a trace's row at this index is worked out from.
pub fn row_before(rows: [Row], index: Size) -> Row {
  proved require index <= rows.size

  if index == 0 { Row {} } else { rows[index - 1] }
}

// Returns a row for each step, until the program stops or the steps run out.
pub fn trace(program: Program, steps: Size, variant: Variant) -> List<Row> {
  claim result.size <= steps
  claim every i, row in result { program.step(row_before(result, i), variant) == row }
  claim every i, row in result { row == last_row(program, i + 1, variant) }
  claim row_before(result, result.size) == last_row(program, steps, variant)
  claim result.size == steps or program.step(row_before(result, result.size), variant) is none

  var rows = List<Row>(), row = Row {}
  rows.reserve(steps)
  while rows.size < steps {
    invariant rows.size <= steps and row == row_before(rows, rows.size)
    invariant row_reached(program, row, steps - rows.size, variant)
      == last_row(program, steps, variant)

    proof one_more_step(program, Row {}, rows.size, variant)
    row = program.step(row, variant) else break
    rows.push(row)
  }

  rows
}

// With fewer steps, a trace has the same rows as far as it goes.
pub proof fn short_trace_is_a_prefix(program: Program, fewer: Size, steps: Size, variant: Variant) {
  require fewer <= steps

  spec short = trace(program, fewer, variant)
  spec whole = trace(program, steps, variant)
  claim short.size == min(fewer, whole.size)
  claim every i, row in short { row == whole[i] }

  spec shared = min(short.size, whole.size)
  prove row_before(short, shared) == row_before(whole, shared)
}

// These are the real processor's rows, from the start until it reaches HALT.
pub spec fn is_key_of(program: Program, rows: [Row]) -> Bool {
  program.halts_at(row_before(rows, rows.size).next)
    and every i, row in rows { program.step(row_before(rows, i)) == row }
}

// Each row of a key holds bytes, and comes from the one before it by the worksheet's rules.
pub proof fn key_follows_the_rules(program: Program, key: List<Row>, index: Size) {
  require is_key_of(program, key), index < key.size

  claim 0 <= key[index].a <= 255 and 0 <= key[index].b <= 255
  claim program.fetch(row_before(key, index).next) is some(instruction)
    and follows_the_rules(instruction, row_before(key, index), key[index])

  if index > 0 { key_follows_the_rules(program, key, index - 1) }
  machine.step_follows_the_rules(program, row_before(key, index), key[index])
}

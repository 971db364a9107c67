import ./candidates { Seed, seed_count }
import ./lane_candidates { Shape, propose_all, seeds_with_shape }
import ./machine { Instruction, Program, Row }
import ./tracing { trace }

fn expect_plain_outcome(
  program: Program,
  steps: Steps,
  variant: Variant,
  outcomes: Outcomes,
  lane: Lane,
) {
  rows = trace(program, steps, variant)
  last = rows.last() else panic("a candidate starts with LDA")
  expect i8.wrap(outcomes.next[lane]) == last.next
  expect (outcomes.a[lane], outcomes.b[lane]) == (u8.wrap(last.a), u8.wrap(last.b))
  expect (outcomes.excess[lane] == 0) == (0 <= last.a <= 255 and 0 <= last.b <= 255)

  key = trace(program, steps, correct)
  var right_rows = 0
  while right_rows < rows.size and key.get(right_rows) == rows[right_rows] { right_rows += 1 }
  expect outcomes.right_rows[lane] == right_rows
}

fn expect_plain_outcomes(first: Seed, steps: Steps) {
  for shape in Shape.all {
    chosen = seeds_with_shape(first, steps, shape)
    if chosen == 0 { continue }
    var batch = Batch {}, outcomes = Outcomes {}
    for lane in 0..width { batch.seeds[lane] = u32((first + lane) % seed_count) }
    propose_all(edit batch, steps, shape)

    run_correctly(batch, steps, edit outcomes)
    lanes.for_each_lane(chosen, lane => {
      expect_plain_outcome(batch.program(lane), steps, correct, outcomes, lane)
    })

    for each in Misunderstanding.all {
      run_with(batch, steps, each, edit outcomes)
      lanes.for_each_lane(chosen, lane => {
        expect_plain_outcome(batch.program(lane), steps, each.alone(), outcomes, lane)
      })
    }
  }
}

test "each lane ends as the plain processor does, for every number of steps" {
  steps = each(5..=60)
  expect_plain_outcomes(1000 * steps, steps)
}

test "any candidates end as they do on the plain processor" (first: Seed, steps: Steps) {
  expect_plain_outcomes(first, steps)
}

// A wrong flag shows in an outcome only if a jump happens to read it, so this looks at each step.
test "a lane that doesn't wrap calculates as the processor does, from any A" {
  op = each(Op.add, :adc, :sub, :sbc, :cmp)
  carry = each(false, true)
  variant = Misunderstanding.no_wrap.alone()
  for operand in 0..256 {
    program = Program.of([Instruction { op, operand: u8(operand) }])
    for a in -600..900 {
      before = Row { a, carry }
      after = program.step(before, variant) else panic("the result fits a box")
      expect state_of(before).step(opcode(op), u8(operand), variant) == state_of(after)
    }
  }
}

fn state_of(row: Row) -> State {
  State {
    a: u8.wrap(row.a),
    a_high: u8.wrap(row.a >> 8),
    b: u8.wrap(row.b),
    b_high: u8.wrap(row.b >> 8),
    flags: flag_if(row.zero, zero_flag)
      | flag_if(row.carry, carry_flag)
      | flag_if(row.overflow, overflow_flag),
    next: u8.wrap(row.next),
  }
}

import ./candidates { Seed, seed_count }
import ./lane_candidates { Shape, propose_all, seeds_with_shape }
import ./machine { Program }
import ./tracing { trace }

fn expect_plain_outcome(
  program: Program,
  steps: Steps,
  variant: Variant,
  outcomes: Outcomes,
  lane: Lane,
) {
  rows = trace(program, steps, variant)
  last = rows.last() else panic("a candidate starts with LDA")
  expect i8.wrap(outcomes.next[lane]) == last.next
  expect (outcomes.a[lane], outcomes.b[lane]) == (u8.wrap(last.a), u8.wrap(last.b))
  expect (outcomes.excess[lane] == 0) == (0 <= last.a <= 255 and 0 <= last.b <= 255)

  key = trace(program, steps, correct)
  var right_rows = 0
  while right_rows < rows.size and key.get(right_rows) == rows[right_rows] { right_rows += 1 }
  expect outcomes.right_rows[lane] == right_rows
}

fn expect_plain_outcomes(first: Seed, steps: Steps) {
  for shape in Shape.all {
    chosen = seeds_with_shape(first, steps, shape)
    if chosen == 0 { continue }
    var batch = Batch {}, outcomes = Outcomes {}
    for lane in 0..width { batch.seeds[lane] = u32((first + lane) % seed_count) }
    propose_all(edit batch, steps, shape)

    run_correctly(batch, steps, edit outcomes)
    lanes.for_each_lane(chosen, lane => {
      expect_plain_outcome(batch.program(lane), steps, correct, outcomes, lane)
    })

    for each in Misunderstanding.all {
      run_with(batch, steps, each, edit outcomes)
      lanes.for_each_lane(chosen, lane => {
        expect_plain_outcome(batch.program(lane), steps, each.alone(), outcomes, lane)
      })
    }
  }
}

test "each lane ends as the plain processor does, for every number of steps" {
  steps = each(5..=60)
  expect_plain_outcomes(1000 * steps, steps)
}

test "any candidates end as they do on the plain processor" (first: Seed, steps: Steps) {
  expect_plain_outcomes(first, steps)
}

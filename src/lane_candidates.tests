import ./candidates { propose }

// Proposes the 64 seeds from `first` on, and compares each program with the plain one.
fn expect_plain_programs(first: Seed, steps: Steps) {
  var seen: LaneSet = 0
  for shape in Shape.all {
    chosen = seeds_with_shape(first, steps, shape)
    if chosen == 0 { continue }
    var batch = Batch {}
    for lane in 0..width { batch.seeds[lane] = u32((first + lane) % seed_count) }
    propose_all(edit batch, steps, shape)
    lanes.for_each_lane(chosen, lane => {
      expect batch.program(lane) == propose(batch.seed(lane), steps)
    })

    seen |= chosen
  }

  expect seen.count_ones() == width
}

test "each lane has its seed's program, for every number of steps" {
  steps = each(5..=60)
  for first in [0, 1000 * steps, seed_count - 10] { expect_plain_programs(first, steps) }
}

test "any seeds propose the plain programs" (first: Seed, steps: Steps) {
  expect_plain_programs(first, steps)
}

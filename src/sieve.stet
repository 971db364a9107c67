// Finds the best worksheets among a range of seeds. Candidates go through a series of tests, the
// cheapest first, and those that pass one are packed into a full batch for the next.
import masks
import cpu/simd512
import ./candidates { Seed, Steps }
import ./handout { Handout }
import ./lane_candidates { SeedSource, Shape }
import ./lane_machine { Outcomes }
import ./lanes { Batch, LaneSet, Lanes, byte_table, first_lanes, opcode, width }
import ./machine { Op, max_instructions }
import ./misunderstandings { Misunderstanding, Variant, misunderstanding_count }
import ./shortlist { Passed, Rank, Shortlist }
import ./worksheet { Worksheet }

// A sheet's rank is the sum of these costs, of which any one outweighs all that come after it.

// For each target that first goes wrong in a worked row. A student who has it goes wrong later, and
// so may not get the key's wrong answer.
pub const early_target_cost = 1 << 40

// For each target that the key could mislead the teacher about: another target has its wrong
// answer, or any other misunderstanding has that answer and first goes wrong at the same step.
const confusable_target_cost = 1 << 16

// For each row by which the key falls short of filling three quarters of the rows.
const wasted_row_cost = 1 << 8

// Straight programs catch a little more, so without this hardly any sheet would jump backward.
const no_loop_cost = 1 << 4

// For each misunderstanding, targeted or not, that has no wrong answer of its own.
const unseen_cost = 1

// Whether a program of this shape could catch the targets and have a rank below the cutoff.
pub fn is_worth_sifting(shape: Shape, targets: [Misunderstanding], cutoff: Rank) -> Bool {
  // Someone who always jumps never gets out of a loop.
  shape_cost(shape) < cutoff and not (shape == :looping and targets.has(:always_jumps))
}

fn shape_cost(shape: Shape) -> Rank {
  if shape == :straight { no_loop_cost } else { 0 }
}

// Goes through 64 seeds for each batch, in order, and offers the shortlist the programs of one
// shape that halt and catch every target, with their first rows worked.
pub fn sift(
  first: Seed,
  batches: Size,
  steps: Steps,
  worked: Size,
  shape: Shape,
  targets: [Misunderstanding],
  take shortlist: Shortlist,
) -> Shortlist {
  order = rarest_first.filter(each => targets.has(each))
  var sieve = Sieve { steps, worked, shape, targets, order, shortlist }
  sieve.sift(first, batches)
  sieve.shortlist.trim()
  take sieve.shortlist
}

// Only speed depends on this order.
const rarest_first: [Misunderstanding; misunderstanding_count] = [
  :jump_to_number,
  :overflow_not_set,
  :jump_by_lines,
  :count_sets_carry,
  :overflow_is_carry,
  :jump_from_self,
  :compare_stores,
  :carry_sticks,
  :forgets_carry,
  :borrow_reversed,
  :carry_not_set,
  :always_jumps,
  :no_wrap,
  :stops_at_limit,
  :test_reversed,
]

type Sieve {
  steps: Steps,
  worked: Size,
  shape: Shape,
  targets: [Misunderstanding],

  // The targets with no repeats, in the order that they're tried.
  order: List<Misunderstanding>,

  // The candidates that are waiting at each stage: to be run correctly, then with each target, and
  // last to be ranked. A stage is added when a candidate first reaches it.
  waiting: List<Batch> = [Batch {}],

  shortlist: Shortlist,
}

// What a candidate's other costs have to add up to less than.
fn Sieve.allowance(self) -> Rank { @shortlist.cutoff - shape_cost(@shape) }

fn Sieve.sift(edit self, first: Seed, batches: Size) {
  var source = SeedSource.new(first, batches, @steps, @shape), batch = Batch {}
  loop {
    source.fill(edit batch)
    if batch.size == 0 { break }
    lane_candidates.propose_all(edit batch, @steps, @shape)
    var left = promising(batch, @order, u8(@allowance().clamp(0, 255))) & first_lanes(batch.size)
    while left != 0 {
      left = @waiting[0].fill_from(batch, left)
      if @waiting[0].size == width { @run_stage(0) }
    }
  }

  for stage in 0..@order.size + 2 {
    if stage < @waiting.size and @waiting[stage].size > 0 { @run_stage(stage) }
  }
}

// Empties a stage, and passes on the candidates that get through it.
fn Sieve.run_stage(edit self, stage: Size) {
  if stage > @order.size {
    @rank_finalists()
  } else {
    var left = first_lanes(@waiting[stage].size)
      & if stage == 0 {
        most_wasted = (@allowance() - 1) / wasted_row_cost
        fewest_rows = max(@steps * 3 / 4 - most_wasted, @worked + 1)
        work_out_keys(edit @waiting[0], @steps, u8(fewest_rows))
      } else {
        var outcomes = Outcomes {}
        catches(@waiting[stage], @steps, @order[stage - 1], edit outcomes)
      }

    if left != 0 and stage + 1 == @waiting.size { @waiting.push(Batch {}) }
    while left != 0 {
      left = @waiting[stage + 1].fill_from(@waiting[stage], left)
      if @waiting[stage + 1].size == width { @run_stage(stage + 1) }
    }
  }

  @waiting[stage].size = 0
}

fn Sieve.rank_finalists(edit self) {
  batch = @waiting[@order.size + 1]
  costs = costs_of(batch, @steps, @worked, @shape, @targets)
  for lane in 0..batch.size {
    found = Passed { seed: batch.seed(lane), rank: costs[lane] + shape_cost(@shape) }
    if found.rank < @shortlist.cutoff and (@worked == 0 or @still_catches_all(found.seed)) {
      @shortlist.offer(found, () => batch.program(lane))
    }
  }
}

// The lanes run each program from its start, but a target may matter only in the worked rows.
fn Sieve.still_catches_all(self, seed: Seed) -> Bool {
  sheet = Worksheet.of(seed, @steps) else panic("a finalist halts")
  given = Handout.of(sheet, @worked) else panic("a finalist has more rows than are worked")
  @order.all(target => given.catches(target))
}

// What a program has to have, for some misunderstandings to make any difference to its answer.
const adds_carry: u8 = 1
const reads_carry: u8 = 2
const reads_overflow: u8 = 4
const compares: u8 = 8
const jumps_forward: u8 = 16

// An INC or a DEC, whose next instruction doesn't just replace the flags or halt.
const keeps_count_flags: u8 = 32

table needs(misunderstanding: Misunderstanding) -> u8 {
  :forgets_carry                          => adds_carry
  :carry_not_set or :carry_sticks or :borrow_reversed => reads_carry
  :count_sets_carry                       => reads_carry | keeps_count_flags
  :overflow_is_carry or :overflow_not_set => reads_overflow
  :compare_stores                         => compares
  :jump_to_number                         => jumps_forward
  else                                    => 0
}

table features(op: Op) -> u8 {
  :adc or :sbc => adds_carry | reads_carry
  :cmp         => compares
  :inc or :dec => keeps_count_flags
  :jc or :jnc  => reads_carry | jumps_forward
  :jv or :jnv  => reads_overflow | jumps_forward
  :jz or :jnz  => jumps_forward
  else         => 0
}

const features_table: [u8; 16] = byte_table(code => features(Op.all[code]))

// The features that an instruction leaves to the one before it.
const leaves_table: [u8; 16] = byte_table(code => {
  if Op.all[code] is :add | :sub | :cmp | :halt { ~keeps_count_flags } else { u8(255) }
})

// Goes by the listings alone. A program is ruled out if it can't catch some target, or if it has to
// leave too many misunderstandings unseen.
simd fn promising(batch: Batch, targets: [Misunderstanding], too_many_unseen: u8) -> LaneSet {
  simd512.enable()
  var needed = u8(0)
  for target in targets { needed |= needs(target) }

  var has = [u8(0); width], loops = [u8(0); width]
  for slot in 1..max_instructions - 1 {
    for lane in 0..width {
      op = batch.opcodes[slot][lane]
      found = features_table[op % 16] & leaves_table[batch.opcodes[slot + 1][lane] % 16]
      is_backward = (op == opcode(:jnz)) & (batch.operands[slot][lane] >= 128)
      has[lane] |= if is_backward { 0 } else { found }
      loops[lane] = if is_backward { 1 } else { loops[lane] }
    }
  }

  // A loop never shows always-jumps.
  var unseen = [u8(0); width]
  for lane in 0..width { unseen[lane] = loops[lane] +% unseen_table[has[lane] % 64] }
  masks.bitmask_x64(lane => (has[lane] & needed == needed) & (unseen[lane] < too_many_unseen))
}

// How many misunderstandings need more than these features.
const unseen_table: [u8; 64] = byte_table(has => {
  u8(Misunderstanding.all.count(each => needs(each) & u8(has) != needs(each)))
})

// Fills in the right answers, and returns the programs that halt, with enough rows.
simd fn work_out_keys(edit batch: Batch, steps: Steps, fewest_rows: u8) -> LaneSet {
  simd512.enable()
  var outcomes = Outcomes {}
  lane_machine.run_correctly(batch, steps, edit outcomes)
  batch.right_a = outcomes.a
  batch.right_b = outcomes.b
  batch.key_size = outcomes.right_rows
  masks.bitmask_x64(lane => {
    (outcomes.next[lane] == batch.halt_address[lane]) & (outcomes.right_rows[lane] >= fewest_rows)
  })
}

inline fn is_caught(batch: Batch, outcomes: Outcomes, lane: lanes.Lane) -> Bool {
  difference = (outcomes.a[lane] ^ batch.right_a[lane]) | (outcomes.b[lane] ^ batch.right_b[lane])
  (outcomes.next[lane] == batch.halt_address[lane]) & (difference | outcomes.excess[lane] != 0)
}

// The programs that still halt with this misunderstanding, but with a wrong answer.
simd fn catches(
  batch: Batch,
  steps: Steps,
  misunderstanding: Misunderstanding,
  edit outcomes: Outcomes,
) -> LaneSet {
  simd512.enable()
  lane_machine.run_with(batch, steps, misunderstanding, edit outcomes)
  masks.bitmask_x64(lane => is_caught(batch, outcomes, lane))
}

// Each program's rank, apart from its shape's cost.
simd fn costs_of(
  batch: Batch,
  steps: Steps,
  worked: Size,
  shape: Shape,
  targets: [Misunderstanding],
) -> [Rank; width] {
  simd512.enable()
  var answers = Answers {}, comparison = Comparison {}
  answers.run_all(batch, steps, shape)
  answers.compare(Variant.of(targets), edit comparison)
  price(batch, steps, worked, targets, answers, comparison)
}

// A row of lanes for each misunderstanding.
type LanesForEach = [Lanes; misunderstanding_count]

// What a batch's programs give with each misunderstanding.
type Answers {
  outcomes: [Outcomes; misunderstanding_count] = [Outcomes {}; misunderstanding_count],

  // This is 1 if the program halts with a wrong answer.
  caught: LanesForEach = [[0; width]; misunderstanding_count],

  // This is 0 for a wrong answer that's in bytes, since only those can be the same as another.
  apart: LanesForEach = [[1; width]; misunderstanding_count],
}

inline fn Answers.run_all(edit self, batch: Batch, steps: Steps, shape: Shape) {
  for index, each in Misunderstanding.all {
    if shape == :looping and each == :always_jumps { continue }
    lane_machine.run_with(batch, steps, each, edit @outcomes[index])
    outcome = @outcomes[index]
    var caught = [u8(0); width], apart = [u8(0); width]
    for lane in 0..width {
      caught[lane] = if is_caught(batch, outcome, lane) { 1 } else { 0 }
      apart[lane] = (caught[lane] ^ 1) | outcome.excess[lane]
    }

    @caught[index] = caught
    @apart[index] = apart
  }
}

type Comparison {
  // How many misunderstandings have no wrong answer of their own.
  unseen: Lanes = [0; width],

  // This is 1 if the key could mislead the teacher about that misunderstanding.
  confusable: LanesForEach = [[0; width]; misunderstanding_count],
}

inline fn Answers.compare(self, targeted: Variant, edit comparison: Comparison) {
  var unseen = [u8(0); width]
  for index in 0..misunderstanding_count {
    var is_unseen = [u8(0); width], is_confusable = [u8(0); width]
    for lane in 0..width { is_unseen[lane] = @caught[index][lane] ^ 1 }
    mine = @outcomes[index]
    for other, each in Misunderstanding.all {
      if other == index { continue }
      theirs = @outcomes[other]
      step_bits: u8 = if targeted.has(each) { 0 } else { 255 }
      for lane in 0..width {
        difference = (mine.a[lane] ^ theirs.a[lane])
          | (mine.b[lane] ^ theirs.b[lane])
          | @apart[index][lane]
          | @apart[other][lane]
        step_difference = (mine.right_rows[lane] ^ theirs.right_rows[lane]) & step_bits
        is_unseen[lane] = if difference == 0 { 1 } else { is_unseen[lane] }
        is_confusable[lane] = if difference | step_difference == 0 {
          1
        } else {
          is_confusable[lane]
        }
      }
    }

    comparison.confusable[index] = is_confusable
    for lane in 0..width { unseen[lane] = unseen[lane] +% is_unseen[lane] }
  }

  comparison.unseen = unseen
}

inline fn price(
  batch: Batch,
  steps: Steps,
  worked: Size,
  targets: [Misunderstanding],
  answers: Answers,
  comparison: Comparison,
) -> [Rank; width] {
  var costs = [0; width]
  for lane in 0..width {
    wasted_rows = max(steps * 3 / 4 - batch.key_size[lane], 0)
    costs[lane] = wasted_rows * wasted_row_cost + Int(comparison.unseen[lane]) * unseen_cost
  }

  for target in targets {
    is_confusable = comparison.confusable[Int(target)]
    right_rows = answers.outcomes[Int(target)].right_rows
    for lane in 0..width {
      costs[lane] += Int(right_rows[lane] < worked) * early_target_cost
      costs[lane] += Int(is_confusable[lane]) * confusable_target_cost
    }
  }

  costs
}

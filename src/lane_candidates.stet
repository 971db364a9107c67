// Proposes the programs that candidates.stet does, for 64 seeds at once.
import masks
import cpu/simd512
import ./candidates { Seed, Steps, calculations, jumps, max_steps, seed_count }
import ./lanes { Batch, LaneSet, Lanes, byte_table, opcode, width }
import ./machine { max_instructions }

// The two shapes draw different numbers, so a batch has only one.
pub type Shape = looping | straight

type Words = [u64; width]

// The state of a random.Rng in each lane. That's xoshiro256**, seeded by SplitMix64.
type Dice { a: Words, b: Words, c: Words, d: Words }

// One lane of Dice.
type Die { a: u64, b: u64, c: u64, d: u64 }

inline fn split_mix(seed: u64, place: u64) -> u64 {
  var bits = seed +% place *% 0x9e37_79b9_7f4a_7c15
  bits = (bits ^ (bits >> 30)) *% 0xbf58_476d_1ce4_e5b9
  bits = (bits ^ (bits >> 27)) *% 0x94d0_49bb_1331_11eb
  bits ^ (bits >> 31)
}

// How far the next draw is below 2^64. That's a product with a 64-bit constant, which takes one
// instruction where the draw itself takes five. Its last 11 bits aren't Rng's, and Rng would reject
// a few draws. Neither matters to any seed, and slow/every_seed.stet tries them all.
inline fn Die.shortfall(self) -> u64 { @b *% (0 -% u64(5 * 128 * 9)) }

// What `Rng.below(count)` would return, counted down from `count - 1`.
inline fn Die.from_top(self, count: u64) -> u64 { ((@shortfall() >> 8) *% count) >> 56 }

// Whether `Rng.below(count)` would return 0.
inline fn Die.is_one_in(self, count: u64) -> Bool { @shortfall() > ~u64(0) / count * (count - 1) }

inline fn Die.advanced(self) -> Die {
  Die { a: @a ^ @b ^ @d, b: @a ^ @b ^ @c, c: @a ^ @c ^ (@b <<% 17), d: (@b ^ @d).rotate_left(45) }
}

inline fn Die.or_else(self, is_chosen: Bool, other: Die) -> Die {
  Die {
    a: if is_chosen { @a } else { other.a },
    b: if is_chosen { @b } else { other.b },
    c: if is_chosen { @c } else { other.c },
    d: if is_chosen { @d } else { other.d },
  }
}

inline fn Dice.new(seeds: [u32; width]) -> Dice {
  Dice { a: mixed(seeds, 1), b: mixed(seeds, 2), c: mixed(seeds, 3), d: mixed(seeds, 4) }
}

inline fn mixed(seeds: [u32; width], place: u64) -> Words {
  var words = [u64(0); width]
  for lane in 0..width { words[lane] = seeds[lane] }
  for lane in 0..width { words[lane] = split_mix(words[lane], place) }
  words
}

inline fn Dice.get(self, lane: lanes.Lane) -> Die {
  Die { a: @a[lane], b: @b[lane], c: @c[lane], d: @d[lane] }
}

inline fn Dice.set(edit self, lane: lanes.Lane, die: Die) {
  (@a[lane], @b[lane], @c[lane], @d[lane]) = (die.a, die.b, die.c, die.d)
}

// Draws a number below each lane's count.
inline fn Dice.roll(edit self, counts: Lanes) -> Lanes {
  var drawn = [u64(0); width]
  for lane in 0..width {
    die = @get(lane)
    drawn[lane] = die.from_top(counts[lane])
    @set(lane, die.advanced())
  }

  var rolled = byte_of(drawn, 0)
  for lane in 0..width { rolled[lane] = counts[lane] -% 1 -% rolled[lane] }
  rolled
}

inline fn byte_of(words: Words, place: Int) -> Lanes {
  var bytes = [u8(0); width]
  for lane in 0..width { bytes[lane] = u8.wrap(words[lane] >> (8 * place)) }
  bytes
}

fn room_for(steps: Steps) -> Int { min(steps - 1, max_instructions - 2) }

fn may_loop(steps: Steps) -> Bool { room_for(steps) >= 6 }

// Which of the 64 seeds from `first` on propose a program of this shape. The last seed is followed
// by 0.
pub inline fn seeds_with_shape(first: Seed, steps: Steps, shape: Shape) -> LaneSet {
  straight = if may_loop(steps) { second_draw_is_one_in_three(first) } else { ~u64(0) }
  if shape == :straight { straight } else { ~straight }
}

inline fn second_draw_is_one_in_three(first: Seed) -> LaneSet {
  // A draw depends only on the state's second word.
  var words = [u64(0); width]
  for lane in 0..width {
    seed = (u64(first) + u64(lane)) % seed_count
    words[lane] = split_mix(seed, 1) ^ split_mix(seed, 2) ^ split_mix(seed, 3)
  }

  masks.bitmask_x64(lane => Die { a: 0, b: words[lane], c: 0, d: 0 }.is_one_in(3))
}

// Goes through a range of seeds in order, and hands out those of one shape.
pub type SeedSource {
  steps: Steps,
  shape: Shape,

  // The next 64 seeds to look at, and how many such blocks are left.
  next: Seed,
  blocks: Size,

  // The chosen seeds of the last block that haven't been handed out.
  block: Seed = 0,
  left: LaneSet = 0,
}

pub fn SeedSource.new(first: Seed, blocks: Size, steps: Steps, shape: Shape) -> SeedSource {
  SeedSource { steps, shape, next: first, blocks }
}

// Gives the batch new seeds. It's full unless they've run out.
pub simd fn SeedSource.fill(edit self, edit batch: Batch) {
  simd512.enable()
  var size: Size = 0, left = @left
  loop {
    block = u32(@block)
    while left != 0 and size < width {
      batch.seeds[size] = (block + u32(masks.first_set_bit(left))) % seed_count
      size += 1
      left = masks.clear_first_set_bit(left)
    }

    if size == width or @blocks == 0 { break }
    left = seeds_with_shape(@next, @steps, @shape)
    (@block, @next, @blocks) = (@next, (@next + width) % seed_count, @blocks - 1)
  }

  @left = left
  batch.size = size
}

// Fills in the program of each of the batch's seeds, which all have to propose this shape.
pub simd fn propose_all(edit batch: Batch, steps: Steps, shape: Shape) {
  simd512.enable()
  var dice = Dice.new(batch.seeds)
  number = dice.roll([50; width])
  for lane in 0..width {
    batch.opcodes[0][lane] = opcode(:lda)
    batch.operands[0][lane] = 5 *% (number[lane] +% 1)
  }

  if may_loop(steps) { _ = dice.roll([3; width]) }  // This draw chose the shape.
  match shape {
    :looping => write_loop(edit batch, edit dice, steps)
    :straight => write_straight(edit batch, edit dice, steps)
  }
}

// Three runs of instructions are drawn one after another: ahead of the loop, its body and after it.
// These count the instructions up to the end of each. A straight program has only the last.
type Runs { ahead_end: Lanes, body_end: Lanes, end: Lanes }

// What's drawn for the runs, followed by HALTs.
type Drawn { opcodes: [Lanes; max_instructions], operands: [Lanes; max_instructions] }

inline fn write_straight(edit batch: Batch, edit dice: Dice, steps: Steps) {
  room = u8(room_for(steps))
  unused = dice.roll([3; width])
  var runs = Runs { ahead_end: [0; width], body_end: [0; width], end: [0; width] }
  for lane in 0..width {
    runs.end[lane] = room -% unused[lane]
    batch.halt_address[lane] = 2 *% (runs.end[lane] +% 1)
  }

  drawn = draw_runs(edit dice, runs)
  for slot in 1..max_instructions {
    batch.opcodes[slot] = drawn.opcodes[slot - 1]
    batch.operands[slot] = drawn.operands[slot - 1]
  }
}

// For each number of steps, the most passes that a loop can make with a body of each size.
const most_passes_table: List<[u8; 16]> =
  List.filled_by(max_steps + 1, steps => byte_table(body => u8(max(2, (steps - 4) / (body + 2)))))

inline fn write_loop(edit batch: Batch, edit dice: Dice, steps: Steps) {
  room = u8(room_for(steps))
  most_passes_by_body = most_passes_table[steps]
  var body = dice.roll([u8(min(room - 4, (steps - 6) / 2 + 1)); width])
  var passes = [u8(0); width], choices = [u8(0); width]
  for lane in 0..width {
    body[lane] = body[lane] +% 1
    most_passes = most_passes_by_body[body[lane] % 16]
    passes[lane] = max(2, most_passes -% 1)
    choices[lane] = most_passes -% passes[lane] +% 1
  }

  extra_passes = dice.roll(choices)
  leeway = dice.roll([3; width])
  var outside = [u8(0); width]
  for lane in 0..width {
    passes[lane] = passes[lane] +% extra_passes[lane]
    spare_steps = i8.wrap(u8(steps - 3) +% leeway[lane] -% passes[lane] *% (body[lane] +% 2))
    outside[lane] = min(u8.wrap(max(spare_steps, 1)), room -% 3 -% body[lane])
  }

  var runs = Runs { ahead_end: dice.roll(outside), body_end: [0; width], end: [0; width] }
  for lane in 0..width {
    runs.ahead_end[lane] = runs.ahead_end[lane] +% 1
    runs.body_end[lane] = runs.ahead_end[lane] +% body[lane]
    runs.end[lane] = outside[lane] +% body[lane]
    batch.halt_address[lane] = 2 *% (runs.end[lane] +% 4)
  }

  drawn = draw_runs(edit dice, runs)
  batch.opcodes[1] = [opcode(:ldb); width]
  batch.operands[1] = passes
  for index in 0..max_instructions - 2 {
    // DEC and JNZ come after the body, and push the last run two slots further on.
    pushed = max(index - 2, 0)
    var opcodes = [u8(0); width], operands = [u8(0); width]
    for lane in 0..width {
      past_body = i8.wrap(u8(index) -% runs.body_end[lane])
      (opcodes[lane], operands[lane]) = if past_body < 0 {
        (drawn.opcodes[index][lane], drawn.operands[index][lane])
      } else if past_body == 0 {
        (opcode(:dec), u8(0))
      } else if past_body == 1 {
        (opcode(:jnz), u8(0) -% 2 *% (body[lane] +% 2))
      } else {
        (drawn.opcodes[pushed][lane], drawn.operands[pushed][lane])
      }
    }

    batch.opcodes[index + 2] = opcodes
    batch.operands[index + 2] = operands
  }
}

// An instruction is drawn as a position in this table, which counts each list from its end.
const drawn_ops: [u8; 32] = byte_table(pick => {
  opcode(
    if pick < 8 { calculations[7 - pick] } else if pick < 16 { jumps[15 - pick] } else { :inc }
  )
})

const first_jump = 8
const first_count = 16

inline fn draw_runs(edit dice: Dice, runs: Runs) -> Drawn {
  // Each has a bit for each instruction. A jump is never the first or the last of its run.
  var may_jump = [u64(0); width], may_count = [u64(0); width], longest = u8(0)
  for lane in 0..width {
    may_jump[lane] =
      ~(edge(0) | edge(runs.ahead_end[lane]) | edge(runs.body_end[lane]) | edge(runs.end[lane]))
    may_count[lane] = ~u64(0) <<% Int(runs.body_end[lane] % 64)
  }

  for lane in 0..width { longest = max(longest, runs.end[lane]) }

  var drawn = Drawn {
    opcodes: [[0; width]; max_instructions],
    operands: [[0; width]; max_instructions],
  }

  // Splitting words into bytes is slow, so it's done once for four instructions.
  for first in 0..longest by 4 {
    var words = [u64(0); width]
    for index in first..min(first + 4, longest) {
      draw_instruction(edit dice, index, edit may_jump, may_count, edit words)
    }

    var bytes = [[u8(0); width]; 8]
    for lane in 0..width {
      for place in 0..8 { bytes[place][lane] = u8.wrap(words[lane] >> (8 * place)) }
    }

    for place in 0..4 {
      decode(edit drawn, first + u8(place), bytes[2 * place + 1], bytes[2 * place], runs)
    }
  }

  drawn
}

// Puts a pick and a number in the instruction's quarter of each word.
inline fn draw_instruction(
  edit dice: Dice,
  index: u8,
  edit may_jump: Words,
  may_count: Words,
  edit words: Words,
) {
  bit = u64(1) << index
  for lane in 0..width {
    var die = dice.get(lane)
    asks_jump = may_jump[lane] & bit != 0
    is_jump = asks_jump & die.is_one_in(2)
    die = die.advanced().or_else(asks_jump, die)

    asks_count = (may_count[lane] & bit != 0) & (not is_jump)
    is_count = asks_count & die.is_one_in(6)
    die = die.advanced().or_else(asks_count, die)

    // A jump has one, two or three distances to choose from, and a roll of six decides any of
    // those.
    op = die.shortfall() >> 61
    pick = if is_count { first_count } else if is_jump { op | first_jump } else { op }
    number = die.advanced().from_top(if is_jump { 6 } else { 50 })
    dice.set(lane, die.or_else(is_count, die.advanced().advanced()))

    words[lane] |= (number | (pick <<% 8)) <<% (16 * Int(index % 4))
    may_jump[lane] = if is_jump | is_count { may_jump[lane] & ~(bit <<% 1) } else { may_jump[lane] }
  }
}

inline fn decode(edit drawn: Drawn, index: u8, picks: Lanes, numbers: Lanes, runs: Runs) {
  var opcodes = [u8(0); width], operands = [u8(0); width]
  for lane in 0..width {
    // For a run that has already ended, this wraps to a large number.
    following = min(
      min(runs.ahead_end[lane] -% index -% 1, runs.body_end[lane] -% index -% 1),
      runs.end[lane] -% index -% 1,
    )
    is_used = index < runs.end[lane]
    opcodes[lane] = if is_used { drawn_ops[picks[lane] % 32] } else { opcode(:halt) }
    operands[lane] = if is_used { operand(picks[lane], numbers[lane], following) } else { 0 }
  }

  drawn.opcodes[index] = opcodes
  drawn.operands[index] = operands
}

// The bits of the instructions on either side of a run's end.
inline fn edge(end: u8) -> u64 { (u64(3) <<% Int(end % 64)) >> 1 }

// The number is counted from the top, and `following` is how many more instructions the run has.
inline fn operand(pick: u8, number: u8, following: u8) -> u8 {
  distance: u8 = if following >= 3 {
    6 -% (number & 6)
  } else if (following == 2) & (number < 3) {
    4
  } else {
    2
  }

  if pick < first_jump { 5 *% (50 -% number) } else if pick < first_count { distance } else { 0 }
}

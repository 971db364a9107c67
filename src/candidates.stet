// Proposes short programs that read sensibly. They needn't halt or teach anything, since screening
// decides that.
//
// A printed sheet is marked by proposing its program again from its code. So any change to what a
// seed proposes makes pencil refuse the sheets that have already been printed. Screening
// uses lane_candidates.stet, which has to propose the same programs.
must only panic explicitly

import random { Rng }
import ./machine { Instruction, Op, Program, instruction_size, max_instructions }

pub const seed_count = 1 << 30

pub type Seed = Int where 0 <= it < seed_count

// Five steps have room for a carry and a jump, and sixty are about an hour of tracing.
pub const max_steps = 60
pub type Steps = Int where 5 <= it <= max_steps

// An entry that's repeated is drawn more often.
pub const calculations: [Op; 8] = [:add, :add, :adc, :adc, :sub, :sub, :sbc, :cmp]
pub const jumps: [Op; 8] = [:jc, :jc, :jnc, :jv, :jv, :jnv, :jz, :jnz]

pub fn propose(seed: Seed, steps: Steps) -> Program {
  // A typed code can name any seed, and none of them outgrows its room.
  claim never panics

  var writer = Writer { rng: random.new(seed), program: Program.of([]) }
  writer.write(:lda, writer.number())
  room = min(steps - 1, max_instructions - 2)  // LDA and HALT take the other two.
  if room >= 6 and writer.rng.below(3) > 0 {
    writer.write_loop(room, steps)
  } else {
    writer.write_run(room - writer.rng.below(3), may_count: true)
  }

  writer.write(:halt, 0)
  writer.program
}

type Writer { rng: Rng, program: Program }

fn Writer.write(edit self, op: Op, operand: Int) {
  size = @program.size
  if size == max_instructions { panic("a candidate outgrew its room") }
  @program.slots[size] = Instruction { op, operand: u8.wrap(operand) }
  @program.size = size + 1
}

// Multiples of five are quick to add by hand.
fn Writer.number(edit self) -> Int { 5 * @rng.between(1, 50) }

// Writes up to `room` instructions, with a loop among them that B counts down.
fn Writer.write_loop(edit self, room: Int, steps: Steps) {
  require 6 <= room <= max_instructions

  // LDA and LDB take two steps, and each pass takes two more than its body.
  body = @rng.between(1, min(room - 4, (steps - 6) / 2 + 1))
  most_passes = max(2, (steps - 4) / (body + 2))
  passes = @rng.between(max(2, most_passes - 1), most_passes)
  spare_steps = steps - 2 - passes * (body + 2)
  outside = (spare_steps + @rng.between(-1, 1)).clamp(1, room - 3 - body)

  // An instruction comes between LDB and the loop, or a student who jumps back too far would reload
  // B for ever.
  ahead = @rng.between(1, outside)

  @write(:ldb, passes)
  @write_run(ahead, may_count: false)
  @write_run(body, may_count: false)
  @write(:dec, 0)
  @write(:jnz, -(body + 2) * instruction_size)
  @write_run(outside - ahead, may_count: true)
}

// Writes `length` instructions, whose jumps go forward and no further than the end of the run. A
// jump comes only after a calculation, which sets the flag that it tests.
fn Writer.write_run(edit self, length: Int, may_count: Bool) {
  require 0 <= length <= max_instructions

  var may_jump = false
  for done in 0..length {
    following = length - done - 1
    if may_jump and following > 0 and @rng.below(2) == 0 {
      @write(jumps[@rng.below(jumps.size)], @rng.between(1, min(following, 3)) * instruction_size)
      may_jump = false
    } else if may_count and @rng.below(6) == 0 {
      @write(:inc, 0)
      may_jump = false
    } else {
      @write(calculations[@rng.below(calculations.size)], @number())
      may_jump = true
    }
  }
}

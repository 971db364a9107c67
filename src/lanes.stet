// Holds candidates side by side, so that one vector instruction works on 64 of them. Each candidate
// has a lane, which is the same position in every row.
import masks
import cpu/simd512
import ./candidates { Seed }
import ./machine { Instruction, Op, Program, max_instructions }

pub const width = 64

pub type Lane = Int where 0 <= it < width

// A byte for each lane.
pub type Lanes = [u8; width]

// A bit for each lane.
pub type LaneSet = u64

pub inline fn first_lanes(count: Size) -> LaneSet {
  if count >= width { ~u64(0) } else { (u64(1) << count) - 1 }
}

pub inline fn opcode(op: Op) -> u8 { u8(Int(op)) }

// A table that's small enough for all lanes to look up at once.
pub fn byte_table<size>(entry: fn(Int) -> u8) -> [u8; size] {
  var bytes = [u8(0); size]
  for index in 0..size { bytes[index] = entry(index) }
  bytes
}

// A program's only HALT is its last instruction, and the slots after it hold HALT too.
pub data Batch {
  opcodes: [Lanes; max_instructions] = [[0; width]; max_instructions],
  operands: [Lanes; max_instructions] = [[0; width]; max_instructions],
  halt_address: Lanes = [0; width],

  // The key's answer and its number of rows, once the programs have been run.
  right_a: Lanes = [0; width],
  right_b: Lanes = [0; width],
  key_size: Lanes = [0; width],

  seeds: [u32; width] = [0; width],

  // The lanes from here on are empty.
  size: Int where 0 <= it <= width = 0,
}

pub fn Batch.seed(self, lane: Lane) -> Seed { Seed(@seeds[lane]) }

pub fn Batch.program(self, lane: Lane) -> Program {
  var program = Program.of([])
  for slot in 0..max_instructions {
    program.slots[slot] = Instruction {
      op: Op.all[@opcodes[slot][lane]],
      operand: @operands[slot][lane],
    }
  }

  program.size = @halt_address[lane] / machine.instruction_size + 1
  program
}

// Copies in as many of the chosen lanes as there's room for, in order, and returns the rest.
pub simd fn Batch.fill_from(edit self, source: Batch, chosen: LaneSet) -> LaneSet {
  simd512.enable()
  var origins = [u8(0); width], left = chosen, size: Size = @size
  while left != 0 and size < width {
    lane = masks.first_set_bit(left)
    origins[size] = u8(lane)
    @seeds[size] = source.seeds[lane]
    size += 1
    left = masks.clear_first_set_bit(left)
  }

  first = u8(@size)
  for slot in 0..max_instructions {
    fill_row(edit @opcodes[slot], first, source.opcodes[slot], origins)
    fill_row(edit @operands[slot], first, source.operands[slot], origins)
  }

  fill_row(edit @halt_address, first, source.halt_address, origins)
  fill_row(edit @right_a, first, source.right_a, origins)
  fill_row(edit @right_b, first, source.right_b, origins)
  fill_row(edit @key_size, first, source.key_size, origins)
  @size = size
  left
}

inline fn fill_row(edit row: Lanes, first: u8, source: Lanes, origins: Lanes) {
  var moved = [u8(0); width]
  for lane in 0..width { moved[lane] = source[origins[lane] % width] }
  for lane in 0..width {
    row[lane] = if u8(lane) >= first { moved[lane] } else { row[lane] }
  }
}

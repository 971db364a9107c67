// The invented processor. It has two byte registers, A and B, and the flags Z (zero), C (carry) and
// V (overflow). Every instruction is two bytes: an opcode and an operand.
must not panic

pub const instruction_size = 2
pub const max_instructions = 16

// An instruction's opcode is its position in this table.
pub table Op | mnemonic: Str {
  halt       | "HALT"
  lda        | "LDA"
  ldb        | "LDB"
  add        | "ADD"
  adc        | "ADC"
  sub        | "SUB"
  sbc        | "SBC"
  cmp        | "CMP"
  inc        | "INC B"
  dec        | "DEC B"
  jz         | "JZ"
  jnz        | "JNZ"
  jc         | "JC"
  jnc        | "JNC"
  jv         | "JV"
  jnv        | "JNV"
}

pub fn Op.is_jump(self) -> Bool { self is :jz | :jnz | :jc | :jnc | :jv | :jnv }

pub data Instruction { op: Op, operand: u8 = 0 }

// A jump's operand is a signed distance in bytes.
pub fn Instruction.offset(self) -> Int { signed(@operand) }

pub fn Instruction.bytes(self) -> [u8; 2] { [u8(Int(@op)), @operand] }

pub type InstructionCount = Int where 0 <= it <= max_instructions

// The instructions are stored inline, so that screening a candidate allocates nothing.
pub data Program { slots: [Instruction; max_instructions], size: InstructionCount }

pub fn Program.of(instructions: [Instruction]) -> Program {
  proved require instructions.size <= max_instructions

  var slots = [Instruction { op: :halt }; max_instructions]
  for index, instruction in instructions { slots[index] = instruction }
  Program { slots, size: instructions.size }
}

pub fn Program.instructions(self) -> [Instruction] { @slots[..@size] }

// Returns none if no instruction starts at this address.
pub fn Program.fetch(self, address: Int) -> Instruction? {
  if not 0 <= address < @size * instruction_size or address % instruction_size != 0 { return none }
  @slots[address / instruction_size]
}

pub fn Program.halts_at(self, address: Int) -> Bool {
  @fetch(address) is some(instruction) and instruction.op == :halt
}

// What can be written in a box. The processor only makes bytes, but a student may write 300 or -5,
// and their next row has to be worked out from that.
pub type Value = Int where -1_000_000_000 <= it <= 1_000_000_000

// The processor's state after a step, which is one row of a trace. The default is the start.
pub data Row {
  a: Value = 0,
  b: Value = 0,
  zero: Bool = false,
  carry: Bool = false,
  overflow: Bool = false,
  next: Value = 0,
}

// Runs the instruction at `before.next`. Returns none if that's HALT, or there's none there.
pub fn Program.step(self, before: Row) -> Row? {
  instruction = try @fetch(before.next)
  var row = Row { ..before, next: before.next + instruction_size }
  operand = instruction.operand
  match instruction.op {
    :halt => return none
    :lda => row.a = operand
    :ldb => row.b = operand
    :add | :adc | :sub | :sbc | :cmp => row = calculate(row, instruction)
    :inc | :dec => {
      row.b = u8.wrap(row.b + if instruction.op == :inc { 1 } else { -1 })
      row.zero = row.b == 0
    }
    :jz | :jnz | :jc | :jnc | :jv | :jnv => if is_condition_met(instruction.op, row) {
      row.next += instruction.offset()
    }
  }

  row
}

// Adds to A, subtracts from it or compares it, and sets all three flags.
fn calculate(before: Row, instruction: Instruction) -> Row {
  Instruction { op, operand } = instruction
  carry_in = Int(op is :adc | :sbc and before.carry)
  direction = if op is :add | :adc { 1 } else { -1 }
  exact = before.a + direction * (Int(operand) + carry_in)
  signed_exact = signed(u8.wrap(before.a)) + direction * (signed(operand) + carry_in)
  kept = Int(u8.wrap(exact))
  Row {
    ..before,
    a: if op == :cmp { before.a } else { kept },
    zero: kept == 0,
    carry: kept != exact,
    overflow: not -128 <= signed_exact <= 127,
  }
}

fn is_condition_met(op: Op, row: Row) -> Bool {
  flag = if op is :jz | :jnz {
    row.zero
  } else if op is :jc | :jnc {
    row.carry
  } else {
    row.overflow
  }

  flag == (op is :jz | :jc | :jv)
}

fn signed(byte: u8) -> Int { i8.wrap(byte) }

// The processor does what the worksheet says.
pub proof fn step_follows_the_rules(program: Program, before: Row) {
  require 0 <= before.a <= 255, 0 <= before.b <= 255

  claim match program.fetch(before.next) {
    some(instruction) if instruction.op != :halt =>
      program.step(before) is some(after) and follows_the_rules(instruction, before, after)
    else => program.step(before) is none
  }
}

// The rules in the worksheet's words. Keep them apart from the code, so that they can judge it.
spec fn follows_the_rules(instruction: Instruction, before: Row, after: Row) -> Bool {
  n = Int(instruction.operand)
  a = before.a
  c = if before.carry { 1 } else { 0 }
  (signed_a, signed_n) = (as_signed(a), as_signed(n))
  keeps_flags =
    (after.zero, after.carry, after.overflow) == (before.zero, before.carry, before.overflow)
  has_flags = match instruction.op {
    :add => has_flags_of(after, a + n, signed_a + signed_n)
    :adc => has_flags_of(after, a + n + c, signed_a + signed_n + c)
    :sub | :cmp => has_flags_of(after, a - n, signed_a - signed_n)
    :sbc => has_flags_of(after, a - n - c, signed_a - signed_n - c)
    :inc | :dec => after.zero == (after.b == 0)
      and after.carry == before.carry
      and after.overflow == before.overflow
    else => keeps_flags
  }

  new_a = match instruction.op {
    :lda => n
    :add => as_byte(a + n)
    :adc => as_byte(a + n + c)
    :sub => as_byte(a - n)
    :sbc => as_byte(a - n - c)
    else => a
  }

  new_b = match instruction.op {
    :ldb => n
    :inc => as_byte(before.b + 1)
    :dec => as_byte(before.b - 1)
    else => before.b
  }

  jumps = match instruction.op {
    :jz => before.zero
    :jnz => not before.zero
    :jc => before.carry
    :jnc => not before.carry
    :jv => before.overflow
    :jnv => not before.overflow
    else => false
  }

  new_next = before.next + 2 + if jumps { signed_n } else { 0 }
  has_flags and after.a == new_a and after.b == new_b and after.next == new_next
}

spec fn has_flags_of(row: Row, exact: Int, signed_exact: Int) -> Bool {
  row.zero == (as_byte(exact) == 0)
    and row.carry == (exact < 0 or exact > 255)
    and row.overflow == (signed_exact < -128 or signed_exact > 127)
}

spec fn as_byte(n: Int) -> Int {
  if n > 255 { n - 256 } else if n < 0 { n + 256 } else { n }
}

spec fn as_signed(byte: Int) -> Int {
  if byte >= 128 { byte - 256 } else { byte }
}

// The invented processor. It has two byte registers, A and B, and the flags Z (zero), C (carry) and
// V (overflow). Every instruction is two bytes: an opcode and an operand.
must not panic

import ./misunderstandings { Variant, correct }

pub const instruction_size = 2
pub const max_instructions = 16

// An instruction's opcode is its position in this table.
pub table Op | mnemonic: Str {
  halt       | "HALT"
  lda        | "LDA"
  ldb        | "LDB"
  add        | "ADD"
  adc        | "ADC"
  sub        | "SUB"
  sbc        | "SBC"
  cmp        | "CMP"
  inc        | "INC B"
  dec        | "DEC B"
  jz         | "JZ"
  jnz        | "JNZ"
  jc         | "JC"
  jnc        | "JNC"
  jv         | "JV"
  jnv        | "JNV"
}

pub fn Op.is_jump(self) -> Bool { self is :jz | :jnz | :jc | :jnc | :jv | :jnv }

pub fn Op.calculates(self) -> Bool { self is :add | :adc | :sub | :sbc | :cmp }

pub data Instruction { op: Op, operand: u8 = 0 }

// A jump's operand is a signed distance in bytes.
pub fn Instruction.offset(self) -> i8 { i8.wrap(@operand) }

pub fn Instruction.bytes(self) -> [u8; 2] { [u8(Int(@op)), @operand] }

pub type InstructionCount = Int where 0 <= it <= max_instructions

// The instructions are stored inline, so that screening a candidate allocates nothing.
pub data Program { slots: [Instruction; max_instructions], size: InstructionCount }

pub fn Program.of(instructions: [Instruction]) -> Program {
  proved require instructions.size <= max_instructions

  var slots = [Instruction { op: :halt }; max_instructions]
  for index, instruction in instructions { slots[index] = instruction }
  Program { slots, size: instructions.size }
}

pub fn Program.instructions(self) -> [Instruction] { @slots[..@size] }

// Returns none if no instruction starts at this address.
pub fn Program.fetch(self, address: Int) -> Instruction? {
  // The listing's addresses are 0, 2, 4 and so on.
  claim every line in 0..@size {
    if address == 2 * line { result == @instructions()[line] }
  }

  claim if address < 0 or address % 2 != 0 or address >= 2 * @size { result is none }

  if not 0 <= address < @size * instruction_size or address % instruction_size != 0 { return none }
  @slots[address / instruction_size]
}

pub fn Program.halts_at(self, address: Int) -> Bool {
  @fetch(address) is some(instruction) and instruction.op == :halt
}

// What can be written in a box. The processor only makes bytes, but a student may write 300 or -5,
// and their next row has to be worked out from that.
pub type Value = Int where -1_000_000_000 <= it <= 1_000_000_000

// The processor's state after a step, which is one row of a trace. The default is the start.
pub data Row {
  a: Value = 0,
  b: Value = 0,
  zero: Bool = false,
  carry: Bool = false,
  overflow: Bool = false,
  next: Value = 0,
}

// The same as `==`, with one branch and not one for each box.
pub inline fn Row.is_same(self, other: Row) -> Bool {
  claim result == (self == other)

  (@a == other.a)
    & (@b == other.b)
    & (@next == other.next)
    & (@zero == other.zero)
    & (@carry == other.carry)
    & (@overflow == other.overflow)
}

// Runs the instruction at `before.next`, as someone with the variant's misunderstandings would.
// Returns none if that's HALT or there's none there, or if an unwrapped result is too big for a
// box.
pub inline fn Program.step(self, before: Row, variant: Variant = correct) -> Row? {
  instruction = try @fetch(before.next)
  row = Row { ..before, next: before.next + instruction_size }
  match instruction.op {
    :halt => none
    :lda => Row { ..row, a: instruction.operand }
    :ldb => Row { ..row, b: instruction.operand }
    :add | :adc | :sub | :sbc | :cmp => calculate(row, instruction, variant)
    :inc => count(row, 1, variant)
    :dec => count(row, -1, variant)
    :jz | :jnz | :jc | :jnc | :jv | :jnv => if is_taken(instruction.op, row, variant) {
      Row { ..row, next: destination(before.next, instruction.offset(), variant) }
    } else {
      row
    }
  }
}

// Adds to A, subtracts from it or compares it, and sets all three flags.
inline fn calculate(before: Row, instruction: Instruction, variant: Variant) -> Row? {
  Instruction { op, operand } = instruction
  subtracts = op is :sub | :sbc | :cmp
  direction = if subtracts { -1 } else { 1 }
  carry_in = Int(op is :adc | :sbc and before.carry and not variant.has(:forgets_carry))
  exact = before.a + direction * (Int(operand) + carry_in)
  signed_exact = signed(before.a) + direction * (signed(operand) + carry_in)
  kept = try keep(exact, variant)

  var carry = not 0 <= exact <= 255
  if variant.has(:borrow_reversed) and subtracts { carry = not carry }
  if variant.has(:carry_not_set) { carry = false }
  if variant.has(:carry_sticks) { carry = carry or before.carry }

  var overflow = not -128 <= signed_exact <= 127
  if variant.has(:overflow_is_carry) { overflow = carry }
  if variant.has(:overflow_not_set) { overflow = false }

  stores = op != :cmp or variant.has(:compare_stores)
  Row { ..before, a: if stores { kept } else { before.a }, zero: kept == 0, carry, overflow }
}

inline fn count(before: Row, change: i8, variant: Variant) -> Row? {
  exact = before.b + change
  kept = try keep(exact, variant)
  carry = if variant.has(:count_sets_carry) { not 0 <= exact <= 255 } else { before.carry }
  Row { ..before, b: kept, zero: kept == 0, carry }
}

// Returns what goes in a register for an exact result.
inline fn keep(exact: Int, variant: Variant) -> Value? {
  if variant.has(:no_wrap) { return Value.of(exact) }
  if variant.has(:stops_at_limit) { return exact.clamp(0, 255) }
  Int(u8.wrap(exact))
}

inline fn is_taken(op: Op, row: Row, variant: Variant) -> Bool {
  flag = match op {
    :jz | :jnz => row.zero
    :jc | :jnc => row.carry
    else => row.overflow
  }

  is_met = flag == (op is :jz | :jc | :jv)
  variant.has(:always_jumps) or is_met != variant.has(:test_reversed)
}

inline fn destination(address: Value, offset: i8, variant: Variant) -> Int {
  if variant.has(:jump_to_number) and offset >= 0 { return Int(offset) }
  base = if variant.has(:jump_from_self) { address } else { address + instruction_size }
  base + if variant.has(:jump_by_lines) { Int(offset) * instruction_size } else { Int(offset) }
}

// What a number counts as for V. A student's A needn't be a byte, and then nor is this.
fn signed(number: Value) -> Int {
  if number > 127 { number - 256 } else { number }
}

// The processor does what the worksheet says and nothing else, even from a student's 300 or -175.
pub proof fn step_follows_the_rules(program: Program, before: Row, after: Row) {
  claim match program.fetch(before.next) {
    some(instruction) if instruction.op != :halt => program.step(before) is not none
      and (program.step(before) == after) == follows_the_rules(instruction, before, after)
    else => program.step(before) is none
  }
}

// The rules in the worksheet's words. Keep them apart from the code, so that they can judge it.
pub spec fn follows_the_rules(instruction: Instruction, before: Row, after: Row) -> Bool {
  n = Int(instruction.operand)
  a = before.a
  c = if before.carry { 1 } else { 0 }
  (signed_a, signed_n) = (as_signed(a), as_signed(n))
  keeps_flags =
    (after.zero, after.carry, after.overflow) == (before.zero, before.carry, before.overflow)
  has_flags = match instruction.op {
    :add => has_flags_of(after, a + n, signed_a + signed_n)
    :adc => has_flags_of(after, a + n + c, signed_a + signed_n + c)
    :sub | :cmp => has_flags_of(after, a - n, signed_a - signed_n)
    :sbc => has_flags_of(after, a - n - c, signed_a - signed_n - c)
    :inc | :dec => after.zero == (after.b == 0)
      and after.carry == before.carry
      and after.overflow == before.overflow
    else => keeps_flags
  }

  new_a = match instruction.op {
    :lda => n
    :add => as_byte(a + n)
    :adc => as_byte(a + n + c)
    :sub => as_byte(a - n)
    :sbc => as_byte(a - n - c)
    else => a
  }

  new_b = match instruction.op {
    :ldb => n
    :inc => as_byte(before.b + 1)
    :dec => as_byte(before.b - 1)
    else => before.b
  }

  jumps = match instruction.op {
    :jz => before.zero
    :jnz => not before.zero
    :jc => before.carry
    :jnc => not before.carry
    :jv => before.overflow
    :jnv => not before.overflow
    else => false
  }

  new_next = before.next + 2 + if jumps { signed_n } else { 0 }
  has_flags and after.a == new_a and after.b == new_b and after.next == new_next
}

spec fn has_flags_of(row: Row, exact: Int, signed_exact: Int) -> Bool {
  row.zero == (as_byte(exact) == 0)
    and row.carry == (exact < 0 or exact > 255)
    and row.overflow == (signed_exact < -128 or signed_exact > 127)
}

// A result wraps all the way to a byte, so 601 is 89.
spec fn as_byte(n: Int) -> Int { n.floor_mod(256) }

// For V, 256 is taken away only once, and never added.
spec fn as_signed(n: Int) -> Int {
  if n >= 128 { n - 256 } else { n }
}

// Each misunderstanding does what its description says, whichever others go with it.
pub proof fn step_follows_the_habits(program: Program, before: Row, variant: Variant) {
  // Nearer than this to a billion, an unwrapped result may not fit in a box.
  require before.a.abs() <= 999_999_000, before.b.abs() <= 999_999_000

  claim match program.fetch(before.next) {
    some(instruction) if instruction.op != :halt => program.step(before, variant) is some(after)
      and follows_the_habits(variant, instruction, before, after)
    else => program.step(before, variant) is none
  }
}

// Like the rules, these are kept apart from the code.
spec fn follows_the_habits(
  habits: Variant,
  instruction: Instruction,
  before: Row,
  after: Row,
) -> Bool {
  match instruction.op {
    :halt | :lda | :ldb => follows_the_rules(instruction, before, after)
    :add | :adc | :sub | :sbc | :cmp => calculates_with(habits, instruction, before, after)
    :inc => counts_with(habits, before.b + 1, before, after)
    :dec => counts_with(habits, before.b - 1, before, after)
    :jz => jumps_with(habits, before.zero, instruction.operand, before, after)
    :jnz => jumps_with(habits, not before.zero, instruction.operand, before, after)
    :jc => jumps_with(habits, before.carry, instruction.operand, before, after)
    :jnc => jumps_with(habits, not before.carry, instruction.operand, before, after)
    :jv => jumps_with(habits, before.overflow, instruction.operand, before, after)
    :jnv => jumps_with(habits, not before.overflow, instruction.operand, before, after)
  }
}

spec fn calculates_with(
  habits: Variant,
  instruction: Instruction,
  before: Row,
  after: Row,
) -> Bool {
  Instruction { op, operand } = instruction
  adds = op is :add | :adc
  c = if op is :adc | :sbc and before.carry and not habits.has(:forgets_carry) { 1 } else { 0 }
  (signed_a, signed_n) = (as_signed(before.a), as_signed(operand))
  sum = if adds { before.a + operand + c } else { before.a - operand - c }
  signed_sum = if adds { signed_a + signed_n + c } else { signed_a - signed_n - c }

  fits = 0 <= sum <= 255
  sees_carry = if habits.has(:borrow_reversed) and not adds { fits } else { not fits }
  is_stuck = habits.has(:carry_sticks) and before.carry
  sees_overflow = if habits.has(:overflow_is_carry) {
    after.carry
  } else {
    signed_sum < -128 or signed_sum > 127
  }

  keeps_a = op == :cmp and not habits.has(:compare_stores)
  after.a == (if keeps_a { before.a } else { result_with(habits, sum) })
    and after.b == before.b
    and after.zero == (result_with(habits, sum) == 0)
    and after.carry == (is_stuck or (sees_carry and not habits.has(:carry_not_set)))
    and after.overflow == (sees_overflow and not habits.has(:overflow_not_set))
    and after.next == before.next + 2
}

spec fn counts_with(habits: Variant, sum: Int, before: Row, after: Row) -> Bool {
  after.a == before.a
    and after.b == result_with(habits, sum)
    and after.zero == (after.b == 0)
    and after.carry
      == (if habits.has(:count_sets_carry) { sum < 0 or sum > 255 } else { before.carry })
    and after.overflow == before.overflow
    and after.next == before.next + 2
}

spec fn result_with(habits: Variant, sum: Int) -> Int {
  if 0 <= sum <= 255 or habits.has(:no_wrap) { return sum }
  if not habits.has(:stops_at_limit) { return sum.floor_mod(256) }
  if sum < 0 { 0 } else { 255 }
}

spec fn jumps_with(habits: Variant, should: Bool, operand: u8, before: Row, after: Row) -> Bool {
  if after != (Row { ..before, next: after.next }) { return false }
  jumps = habits.has(:always_jumps) or if habits.has(:test_reversed) { not should } else { should }
  if not jumps { return after.next == before.next + 2 }

  n = as_signed(operand)
  if habits.has(:jump_to_number) and n >= 0 { return after.next == n }
  counted_from = before.next + if habits.has(:jump_from_self) { 0 } else { 2 }
  after.next - counted_from == if habits.has(:jump_by_lines) { 2 * n } else { n }
}

// Runs a batch's programs side by side, on the real processor or with one misunderstanding. It does
// what machine.stet does, in bytes.
import cpu/simd512
import ./candidates { Steps }
import ./lanes { Batch, Lane, Lanes, byte_table, opcode, width }
import ./machine { Op, max_instructions }
import ./misunderstandings { Misunderstanding, Variant, correct }

pub data Outcomes {
  // The address that each program stopped at.
  next: Lanes = [0; width],

  a: Lanes = [0; width],
  b: Lanes = [0; width],

  // This isn't 0 if A or B isn't a byte, and then those have only the low bits.
  excess: Lanes = [0; width],

  // How many rows were right before the first that was wrong.
  right_rows: Lanes = [0; width],
}

pub simd fn run_correctly(batch: Batch, steps: Steps, edit outcomes: Outcomes) {
  simd512.enable()
  run_variant(batch, steps, correct, edit outcomes)
}

pub simd fn run_with(
  batch: Batch,
  steps: Steps,
  misunderstanding: Misunderstanding,
  edit outcomes: Outcomes,
) {
  simd512.enable()

  // Each arm becomes a loop that has only its own misunderstanding in it.
  match misunderstanding {
    :forgets_carry => run_alone(batch, steps, :forgets_carry, edit outcomes)
    :carry_not_set => run_alone(batch, steps, :carry_not_set, edit outcomes)
    :carry_sticks => run_alone(batch, steps, :carry_sticks, edit outcomes)
    :borrow_reversed => run_alone(batch, steps, :borrow_reversed, edit outcomes)
    :count_sets_carry => run_alone(batch, steps, :count_sets_carry, edit outcomes)
    :overflow_is_carry => run_alone(batch, steps, :overflow_is_carry, edit outcomes)
    :overflow_not_set => run_alone(batch, steps, :overflow_not_set, edit outcomes)
    :no_wrap => run_alone(batch, steps, :no_wrap, edit outcomes)
    :stops_at_limit => run_alone(batch, steps, :stops_at_limit, edit outcomes)
    :compare_stores => run_alone(batch, steps, :compare_stores, edit outcomes)
    :jump_from_self => run_alone(batch, steps, :jump_from_self, edit outcomes)
    :jump_to_number => run_alone(batch, steps, :jump_to_number, edit outcomes)
    :jump_by_lines => run_alone(batch, steps, :jump_by_lines, edit outcomes)
    :always_jumps => run_alone(batch, steps, :always_jumps, edit outcomes)
    :test_reversed => run_alone(batch, steps, :test_reversed, edit outcomes)
  }
}

inline fn run_alone(batch: Batch, steps: Steps, only: Misunderstanding, edit outcomes: Outcomes) {
  run_variant(batch, steps, only.alone(), edit outcomes)
}

inline fn run_variant(batch: Batch, steps: Steps, variant: Variant, edit outcomes: Outcomes) {
  // Every candidate starts with LDA.
  var a = batch.operands[0], next = [u8(2); width], right_rows = [u8(1); width]
  var a_high = [u8(0); width], b = [u8(0); width], b_high = [u8(0); width], flags = [u8(0); width]
  var strayed = [u8(0); width]
  for _ in 1..steps {
    var ops = [u8(0); width], operands = [u8(0); width]
    for lane in 0..width {
      is_inside = next[lane] < 2 * max_instructions
      ops[lane] = if is_inside { fetch(batch.opcodes, lane, next[lane]) } else { opcode(:halt) }
      operands[lane] = fetch(batch.operands, lane, next[lane])
    }

    var running: u64 = 0
    for lane in 0..width {
      running |= if ops[lane] != opcode(:halt) { u64(1) << lane } else { 0 }
    }

    if running == 0 { break }

    for lane in 0..width {
      before = State {
        a: a[lane],
        a_high: a_high[lane],
        b: b[lane],
        b_high: b_high[lane],
        flags: flags[lane],
        next: next[lane],
      }

      after = before.step(ops[lane], operands[lane], variant)
      strayed[lane] |= after.difference(before.step(ops[lane], operands[lane], correct))
      is_right = (strayed[lane] == 0) & (ops[lane] != opcode(:halt))
      right_rows[lane] = if is_right { right_rows[lane] +% 1 } else { right_rows[lane] }
      (a[lane], a_high[lane], b[lane], b_high[lane]) =
        (after.a, after.a_high, after.b, after.b_high)
      (flags[lane], next[lane]) = (after.flags, after.next)
    }
  }

  var excess = [u8(0); width]
  for lane in 0..width { excess[lane] = a_high[lane] | b_high[lane] }
  outcomes = Outcomes { next, a, b, excess, right_rows }
}

// Each lane is at an address of its own, so its byte is chosen from all the slots, a bit of the
// address at a time.
inline fn fetch(slots: [Lanes; max_instructions], lane: Lane, address: u8) -> u8 {
  low = choose(
    address & 8,
    fetch_of_four(slots, 0, lane, address),
    fetch_of_four(slots, 4, lane, address),
  )
  high = choose(
    address & 8,
    fetch_of_four(slots, 8, lane, address),
    fetch_of_four(slots, 12, lane, address),
  )
  choose(address & 16, low, high)
}

inline fn fetch_of_four(
  slots: [Lanes; max_instructions],
  first: Int,
  lane: Lane,
  address: u8,
) -> u8 {
  low = choose(address & 2, slots[first][lane], slots[first + 1][lane])
  high = choose(address & 2, slots[first + 2][lane], slots[first + 3][lane])
  choose(address & 4, low, high)
}

inline fn choose(bit: u8, if_clear: u8, if_set: u8) -> u8 {
  if bit != 0 { if_set } else { if_clear }
}

// One lane's row. The high bytes are 0 unless results are left unwrapped, and sixty steps can't
// fill them. A candidate's jumps are short and even, so a byte has room for any address that they
// reach, with the negative ones at the top.
type State { a: u8, a_high: u8, b: u8, b_high: u8, flags: u8, next: u8 }

const zero_flag: u8 = 1
const carry_flag: u8 = 2
const overflow_flag: u8 = 4

inline fn State.difference(self, other: State) -> u8 {
  (@a ^ other.a)
    | (@a_high ^ other.a_high)
    | (@b ^ other.b)
    | (@b_high ^ other.b_high)
    | (@flags ^ other.flags)
    | (@next ^ other.next)
}

// What an instruction does is looked up by its opcode, in these tables.
const calculates: u8 = 1
const stores: u8 = 2
const counts: u8 = 4
const subtracts: u8 = 8
const jumps: u8 = 16

table traits(op: Op) -> u8 {
  :halt or :lda or :ldb => 0
  :add or :adc          => calculates | stores
  :sub or :sbc          => calculates | stores | subtracts
  :cmp                  => calculates | subtracts
  :inc                  => counts
  :dec                  => counts | subtracts
  else                  => jumps
}

table flag_read(op: Op) -> u8 {
  :jz or :jnz                 => zero_flag
  :adc or :sbc or :jc or :jnc => carry_flag
  :jv or :jnv                 => overflow_flag
  else                        => 0
}

const traits_table: [u8; 16] = byte_table(code => traits(Op.all[code]))
const flag_table: [u8; 16] = byte_table(code => flag_read(Op.all[code]))

// What's read from the flags when a jump is taken. No other instruction ever matches.
const taken_table: [u8; 16] = byte_table(code => match Op.all[code] {
  :jz | :jc | :jv => flag_read(Op.all[code])
  :jnz | :jnc | :jnv => u8(0)
  else => u8(255)
})

inline fn flag_if(is_set: Bool, flag: u8) -> u8 {
  if is_set { flag } else { 0 }
}

inline fn has_trait(op: u8, wanted: u8) -> Bool { traits_table[op % 16] & wanted != 0 }

// The flag that this instruction reads, if that's set, and otherwise 0.
inline fn State.flag_for(self, op: u8) -> u8 { @flags & flag_table[op % 16] }

// At HALT, nothing changes. The variant has at most one misunderstanding.
inline fn State.step(self, op: u8, operand: u8, variant: Variant) -> State {
  sum = @sum(op, operand, variant)
  flags = @flags_after(op, sum, variant)
  next = @address_after(op, operand, variant)
  is_count = has_trait(op, counts)
  is_stored = has_trait(op, if variant.has(:compare_stores) { calculates } else { stores })
  State {
    a: if is_stored { sum.low } else if op == opcode(:lda) { operand } else { @a },
    a_high: if is_stored { sum.high } else if op == opcode(:lda) { 0 } else { @a_high },
    b: if is_count { sum.low } else if op == opcode(:ldb) { operand } else { @b },
    b_high: if is_count { sum.high } else if op == opcode(:ldb) { 0 } else { @b_high },
    flags,
    next,
  }
}

// The result that the student keeps, and whether the exact one fits a byte and a signed byte. It's
// worked out for every instruction, and ignored by those that neither calculate nor count.
type Sum { low: u8, high: u8, is_outside: Bool, overflows: Bool }

// One adder serves A and B. It subtracts by adding to the complement, and complementing the sum.
inline fn State.sum(self, op: u8, operand: u8, variant: Variant) -> Sum {
  is_count = has_trait(op, counts)
  flip = flag_if(has_trait(op, subtracts), 255)
  left = (if is_count { @b } else { @a }) ^ flip
  right = if is_count { 1 } else { operand }
  plain_sum = left +% right
  adds_carry = (@flag_for(op) != 0) & (not variant.has(:forgets_carry))
  sum = if adds_carry { plain_sum +% 1 } else { plain_sum }
  wraps = (left & right) | ((left | right) & ~sum) >= 128

  if variant.has(:no_wrap) {
    direction = flip | 1
    low = sum ^ flip
    high = (if is_count { @b_high } else { @a_high }) +% flag_if(wraps, direction)

    // For V, 256 is taken from A and from the operand, which changes only the result's high byte.
    a_is_over_127 = (@a_high < 128) & (@a_high | (@a & 128) != 0)
    signed_high = high -% flag_if(a_is_over_127, 1) -% flag_if(operand > 127, direction)
    Sum { low, high, is_outside: high != 0, overflows: signed_high != flag_if(low > 127, 255) }
  } else {
    low = (if variant.has(:stops_at_limit) & wraps { 255 } else { sum }) ^ flip
    Sum { low, high: 0, is_outside: wraps, overflows: (left ^ sum) & (right ^ sum) >= 128 }
  }
}

inline fn State.flags_after(self, op: u8, sum: Sum, variant: Variant) -> u8 {
  zero = flag_if(sum.low | sum.high == 0, zero_flag)

  var carry = flag_if(sum.is_outside, carry_flag)
  if variant.has(:borrow_reversed) { carry ^= flag_if(has_trait(op, subtracts), carry_flag) }
  if variant.has(:carry_not_set) { carry = 0 }
  if variant.has(:carry_sticks) { carry |= @flags & carry_flag }

  var overflow = flag_if(sum.overflows, overflow_flag)
  if variant.has(:overflow_is_carry) { overflow = flag_if(sum.is_outside, overflow_flag) }
  if variant.has(:overflow_not_set) { overflow = 0 }

  count_flags = if variant.has(:count_sets_carry) {
    (@flags & overflow_flag) | carry
  } else {
    @flags & ~zero_flag
  }

  new_flags = (if has_trait(op, counts) { count_flags } else { carry | overflow }) | zero
  if has_trait(op, calculates | counts) { new_flags } else { @flags }
}

inline fn State.address_after(self, op: u8, operand: u8, variant: Variant) -> u8 {
  is_met = @flag_for(op) == taken_table[op % 16]
  is_taken = if variant.has(:always_jumps) {
    has_trait(op, jumps)
  } else if variant.has(:test_reversed) {
    has_trait(op, jumps) & (not is_met)
  } else {
    is_met
  }

  following = if op == opcode(:halt) { @next } else { @next +% 2 }
  var destination = following +% operand
  if variant.has(:jump_from_self) { destination = @next +% operand }
  if variant.has(:jump_by_lines) { destination = destination +% operand }
  if variant.has(:jump_to_number) {
    destination = if operand < 128 { operand } else { destination }
  }

  if is_taken { destination } else { following }
}

// The boxes of a row that were left blank, or can't be read, and what could have been in them.
must only panic explicitly

import ./machine { Instruction, Program, Row, Value, instruction_size }
import ./notation { Column }

pub type Blanks { bits: u8 }

Blanks is Equal

pub const no_blanks = Blanks { bits: 0 }

pub fn Blanks.plus(self, added: Column) -> Blanks {
  claim every each: Column { result.has(each) == (@has(each) or each == added) }

  Blanks { bits: @bits | (u8(1) << Int(added)) }
}

pub fn Blanks.has(self, wanted: Column) -> Bool { (@bits >> Int(wanted)) & 1 == 1 }

// The filled row is this one, with some value in each blank. That's a byte for A or B, 0 or 1 for a
// flag, and any instruction's address for Next.
pub spec fn Blanks.allow(self, program: Program, row: Row, filled: Row) -> Bool {
  (if @has(:a) { 0 <= filled.a <= 255 } else { filled.a == row.a })
    and (if @has(:b) { 0 <= filled.b <= 255 } else { filled.b == row.b })
    and (@has(:zero) or filled.zero == row.zero)
    and (@has(:carry) or filled.carry == row.carry)
    and (@has(:overflow) or filled.overflow == row.overflow)
    and (if @has(:next) { program.fetch(filled.next) is not none } else { filled.next == row.next })
}

pub spec fn Blanks.lead_to(self, program: Program, above: Row, filled: Row, row: Row) -> Bool {
  @allow(program, above, filled) and program.step(filled) == row
}

// Fills the blanks in `above` so that `row` is one right step on from it, if any values do that.
pub fn Blanks.fill(self, program: Program, above: Row, row: Row) -> Row? {
  claim if result is some(filled) { @lead_to(program, above, filled, row) }

  // Nothing is missed. Next stays as it is if it can, and is otherwise as low as it can be.
  claim every other: Row {
    if @lead_to(program, above, other, row) {
      result is some(filled)
        and (filled.next == above.next or (other.next != above.next and filled.next <= other.next))
    }
  }

  if @fill_at(program, above, row, above.next) is some(filled) { return filled }
  if not @has(:next) { return none }
  for line in 0..program.size {
    invariant every other: Row {
      if @lead_to(program, above, other, row) { other.next >= line * instruction_size }
    }

    if @fill_at(program, above, row, line * instruction_size) is some(filled) { return filled }
  }

  none
}

// Works back from the row, since there are half a million ways to fill the registers and flags.
// Only C has to be tried both ways, as it's the one flag that an instruction can read and then set.
fn Blanks.fill_at(self, program: Program, above: Row, row: Row, address: Value) -> Row? {
  proved require @has(:next) or address == above.next

  claim if result is some(filled) {
    filled.next == address and @lead_to(program, above, filled, row)
  }

  claim every other: Row {
    if other.next == address and @lead_to(program, above, other, row) { result is not none }
  }

  Instruction { op, operand } = try program.fetch(address)
  for carry in [false, true] {
    (added_to_a, added_to_b) = match op {
      :add => (Int(operand), 0)
      :adc => (Int(operand) + Int(carry), 0)
      :sub => (-Int(operand), 0)
      :sbc => (-Int(operand) - Int(carry), 0)
      :inc => (0, 1)
      :dec => (0, -1)
      else => (0, 0)
    }

    filled = Row {
      a: if @has(:a) { Int(u8.wrap(row.a - added_to_a)) } else { above.a },
      b: if @has(:b) { Int(u8.wrap(row.b - added_to_b)) } else { above.b },
      zero: if @has(:zero) { row.zero } else { above.zero },
      carry: if @has(:carry) { carry } else { above.carry },
      overflow: if @has(:overflow) { row.overflow } else { above.overflow },
      next: address,
    }

    if program.step(filled) == row { return filled }
  }

  none
}

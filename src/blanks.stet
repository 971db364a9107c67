// The boxes of a row that were left blank, or can't be read.
must only panic explicitly

import ./machine { Program, Row }
import ./notation { Column }

pub type Blanks { bits: u8 }

Blanks is Equal

pub const no_blanks = Blanks { bits: 0 }

pub fn Blanks.plus(self, added: Column) -> Blanks {
  claim every each: Column { result.has(each) == (@has(each) or each == added) }

  Blanks { bits: @bits | (u8(1) << Int(added)) }
}

pub fn Blanks.has(self, wanted: Column) -> Bool { (@bits >> Int(wanted)) & 1 == 1 }

// The filled row is this one, with some value in each blank. That's a byte for A or B, 0 or 1 for a
// flag, and any instruction's address for Next.
pub spec fn Blanks.allow(self, program: Program, row: Row, filled: Row) -> Bool {
  (if @has(:a) { 0 <= filled.a <= 255 } else { filled.a == row.a })
    and (if @has(:b) { 0 <= filled.b <= 255 } else { filled.b == row.b })
    and (@has(:zero) or filled.zero == row.zero)
    and (@has(:carry) or filled.carry == row.carry)
    and (@has(:overflow) or filled.overflow == row.overflow)
    and (if @has(:next) { program.fetch(filled.next) is not none } else { filled.next == row.next })
}

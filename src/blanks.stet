// The boxes of a row that were left blank, or can't be read.
must only panic explicitly

import ./notation { Column }

pub type Blanks { bits: u8 }

Blanks is Equal

pub const no_blanks = Blanks { bits: 0 }

pub fn Blanks.plus(self, added: Column) -> Blanks {
  claim every each: Column { result.has(each) == (@has(each) or each == added) }

  Blanks { bits: @bits | (u8(1) << Int(added)) }
}

pub fn Blanks.has(self, wanted: Column) -> Bool { (@bits >> Int(wanted)) & 1 == 1 }

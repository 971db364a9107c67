// The code that's printed on a worksheet, such as 4F7KQ-2M9XD. It's all that's needed to mark the
// sheet, so nothing has to be saved.
//
// Nine symbols of five bits hold the seed (30 bits), the steps (6) and a fingerprint of the program
// (9), which notices if the seed no longer proposes what was printed. The tenth is a check symbol.
must only panic explicitly

import crc
import ./candidates { Seed, Steps }
import ./worksheet { Worksheet }

// Crockford's base 32, which has no letters that look like digits.
const alphabet = "0123456789ABCDEFGHJKMNPQRSTVWXYZ"
const payload_symbols = 9
const steps_shift = 9
const seed_shift = 15

pub fn code_of(sheet: Worksheet) -> Text {
  payload = (sheet.seed << seed_shift) | (sheet.steps << steps_shift) | fingerprint(sheet)
  var code = "", check = 0
  for place in 0..payload_symbols {
    digit = (payload >> (5 * (payload_symbols - 1 - place))) & 31
    if place == 5 { code.push('-') }
    code.push_char(Char(alphabet[digit]))

    // The weights are odd, so any one wrong symbol changes the sum.
    check = (check + (2 * place + 1) * digit) % 32
  }

  code.push_char(Char(alphabet[check]))
  code
}

fn fingerprint(sheet: Worksheet) -> Int {
  claim 0 <= result < 1 << steps_shift

  var sum = u32(0)
  for instruction in sheet.program.instructions() { sum = crc.crc32(sum, instruction.bytes()) }
  Int(sum) % (1 << steps_shift)
}

// Returns the worksheet that has this code on it, or none if no worksheet does.
pub fn find_sheet(typed: Str) -> Worksheet? {
  claim if result is some(sheet) { normalized(code_of(sheet)) == normalized(typed) }

  symbols = normalized(typed)
  if symbols.size != payload_symbols + 1 { return none }
  var payload = u64(0)
  for symbol in symbols.bytes[..payload_symbols] {
    payload = (payload <<% 5) | u64(try alphabet.bytes.find(symbol))
  }

  seed = try Seed.of(payload >> seed_shift)
  steps = try Steps.of((payload >> steps_shift) & 63)
  sheet = try Worksheet.of(seed, steps)
  if normalized(code_of(sheet)) == symbols { sheet } else { none }
}

// Forgives case, a missing hyphen, and a letter that was read for the digit that it looks like.
fn normalized(code: Str) -> Text {
  code.upper_ascii().replace("-", "").replace("O", "0").replace("I", "1").replace("L", "1")
}

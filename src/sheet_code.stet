// The code that's printed on a worksheet, such as 4F7KQ-2M9XD. It's all that's needed to mark the
// sheet, so nothing has to be saved.
//
// Nine symbols of five bits hold the seed (30 bits), the steps (6) and a fingerprint of the program
// (9), which notices if the seed no longer proposes what was printed. The tenth is a check symbol.
must only panic explicitly

import crc
import ./candidates { Seed, Steps }
import ./machine { Row, instruction_size, max_instructions }
import ./worksheet { Worksheet, is_key }

// Crockford's base 32, which has no letters that look like digits.
const alphabet = "0123456789ABCDEFGHJKMNPQRSTVWXYZ"
const payload_symbols = 9
const steps_shift = 9
const seed_shift = 15

// Each symbol's position in the alphabet.
type Digits = [u8; payload_symbols + 1]

// A code as it's printed, with its hyphen.
pub type Code = [u8; payload_symbols + 2]

pub fn code_of(sheet: Worksheet) -> Text { spelled(digits_of(sheet)).utf8_lossy() }

fn spelled(digits: Digits) -> Code {
  var code = [u8('-'); payload_symbols + 2]
  for place, digit in digits {
    code[if place < 5 { place } else { place + 1 }] = alphabet[digit % 32]
  }

  code
}

fn digits_of(sheet: Worksheet) -> Digits {
  payload = (sheet.seed << seed_shift) | (sheet.steps << steps_shift) | fingerprint(sheet)
  var digits = [u8(0); payload_symbols + 1], check = 0
  for place in 0..payload_symbols {
    digit = (payload >> (5 * (payload_symbols - 1 - place))) & 31
    digits[place] = u8(digit)

    // The weights are odd, so any one wrong symbol changes the sum.
    check = (check + (2 * place + 1) * digit) % 32
  }

  digits[payload_symbols] = u8(check)
  digits
}

fn fingerprint(sheet: Worksheet) -> Int {
  claim 0 <= result < 1 << steps_shift

  var bytes = [u8(0); max_instructions * instruction_size]
  for index, instruction in sheet.program.slots {
    bytes[index * instruction_size..][..instruction_size].copy_from(instruction.bytes())
  }

  Int(crc.crc32(0, bytes[..sheet.program.size * instruction_size])) % (1 << steps_shift)
}

pub data Found { sheet: Worksheet, key: List<Row>, code: Code }

// Returns the worksheet that has this code on it, or none if no worksheet does.
pub fn find_sheet(typed: [u8]) -> Found? {
  claim if result is some(found) { read_digits(typed) == digits_of(found.sheet) }
  claim if result is some(found) { is_key(found.sheet, found.key) }

  digits = try read_digits(typed)
  var payload = u64(0)
  for digit in digits[..payload_symbols] { payload = (payload <<% 5) | u64(digit) }

  seed = try Seed.of(payload >> seed_shift)
  steps = try Steps.of((payload >> steps_shift) & 63)
  (sheet, key) = try Worksheet.with_key(seed, steps)
  if digits_of(sheet) == digits { Found { sheet, key, code: spelled(digits) } } else { none }
}

const not_a_symbol: u8 = 255

// Forgives case, and a letter that was read for the digit that it looks like.
const digit_table: List<u8> = List.filled_by(256, byte => {
  symbol = match u8(byte).upper_ascii() {
    'O' => u8('0')
    'I' | 'L' => u8('1')
    other => other
  }

  u8(alphabet.bytes.find(symbol) else not_a_symbol)
})

// Hyphens may be anywhere, or missing.
fn read_digits(typed: [u8]) -> Digits? {
  var digits = [u8(0); payload_symbols + 1], count: Size = 0
  for byte in typed {
    if byte == '-' { continue }
    if count >= digits.size or digit_table[byte] == not_a_symbol { return none }
    digits[count] = digit_table[byte]
    count += 1
  }

  if count == digits.size { digits } else { none }
}

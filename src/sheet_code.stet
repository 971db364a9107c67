// The code that's printed on a worksheet, such as 4F7KQ-2M9XD. It's all that's needed to mark the
// sheet, so nothing has to be saved.
//
// Nine symbols of five bits hold the seed (30 bits), the steps (6) and a fingerprint of the program
// (9), which notices if the seed no longer proposes what was printed. The tenth is a check symbol.
must only panic explicitly

import crc
import ./candidates { Seed, Steps }
import ./machine { Row, instruction_size, max_instructions }
import ./worksheet { Worksheet, is_key }

// Crockford's base 32, which has no letters that look like digits.
const alphabet = "0123456789ABCDEFGHJKMNPQRSTVWXYZ"
const payload_symbols = 9
const steps_shift = 9
const seed_shift = 15

// Each symbol's position in the alphabet.
type Digits = [u8; payload_symbols + 1]

// A code as it's printed, with its hyphen.
pub type Code = [u8; payload_symbols + 2]

// The symbols that some typing stands for. Case and hyphens don't matter, O is 0, and I and L
// are 1.
pub spec fn symbols_of(typed: [u8]) -> [u8] {
  typed.filter(byte => byte != '-').map(byte => symbol_of(byte))
}

spec fn symbol_of(byte: u8) -> u8 {
  match byte {
    'O' | 'o' => '0'
    'I' | 'i' | 'L' | 'l' => '1'
    else => byte.upper_ascii()
  }
}

spec fn stands_for(symbol: u8, digit: u8) -> Bool { digit < 32 and alphabet[digit] == symbol }

spec fn spells(symbols: [u8], digits: Digits) -> Bool {
  symbols.size == 10 and every place in 0..10 { stands_for(symbols[place], digits[place]) }
}

pub fn code_of(sheet: Worksheet) -> Text {
  claim result.bytes == spelled(digits_of(sheet))

  spelled(digits_of(sheet)).utf8_lossy()
}

fn spelled(digits: Digits) -> Code {
  claim every byte in result { byte < 128 }
  claim result[5] == '-'
  claim every place in 0..5 {
    result[place] == alphabet[digits[place] % 32]
      and result[place + 6] == alphabet[digits[place + 5] % 32]
  }

  var code = [u8('-'); payload_symbols + 2]
  for place, digit in digits {
    code[if place < 5 { place } else { place + 1 }] = alphabet[digit % 32]
  }

  code
}

fn digits_of(sheet: Worksheet) -> Digits {
  claim never panics
  claim every digit in result { digit < 32 }
  claim payload_of(result) >> seed_shift == sheet.seed
  claim (payload_of(result) >> steps_shift) & 63 == sheet.steps
  claim has_check_symbol(result)

  payload = (sheet.seed << seed_shift) | (sheet.steps << steps_shift) | fingerprint(sheet)
  var digits = [u8(0); payload_symbols + 1], check = 0
  for place in 0..payload_symbols {
    digit = (payload >> (5 * (payload_symbols - 1 - place))) & 31
    digits[place] = u8(digit)

    // The weights are odd, so any one wrong symbol changes the sum.
    check = (check + (2 * place + 1) * digit) % 32
  }

  digits[payload_symbols] = u8(check)
  digits
}

inline fn payload_of(digits: Digits) -> u64 {
  var payload = u64(0)
  for place in 0..payload_symbols { payload = (payload <<% 5) | u64(digits[place]) }
  payload
}

spec fn has_check_symbol(digits: Digits) -> Bool {
  digits[9] == range_list(0, 9).sum(place => (2 * place + 1) * digits[place]) % 32
}

fn fingerprint(sheet: Worksheet) -> Int {
  claim 0 <= result < 1 << steps_shift

  var bytes = [u8(0); max_instructions * instruction_size]
  for index, instruction in sheet.program.slots {
    bytes[index * instruction_size..][..instruction_size].copy_from(instruction.bytes())
  }

  Int(crc.crc32(0, bytes[..sheet.program.size * instruction_size])) % (1 << steps_shift)
}

pub type Found {
  pub readonly sheet: Worksheet,
  pub readonly key: List<Row>,
  pub readonly code: Code,
}
  claim is_key(@sheet, @key)

  // It's what `code_of` prints on the sheet.
  claim @code == spelled(digits_of(@sheet))

// Returns the worksheet that has this code on it, or none if no worksheet does.
pub fn find_sheet(typed: [u8]) -> Found? {
  claim if result is some(found) { read_digits(typed) == digits_of(found.sheet) }
  claim if result is some(found) { symbols_of(typed) == symbols_of(code_of(found.sheet)) }

  digits = try read_digits(typed)
  payload = payload_of(digits)
  seed = try Seed.of(payload >> seed_shift)
  steps = try Steps.of((payload >> steps_shift) & 63)
  (sheet, key) = try Worksheet.with_key(seed, steps)
  proof spelling_reads_back(digits)
  if digits_of(sheet) == digits { Found { sheet, key, code: spelled(digits) } } else { none }
}

// No printed sheet is refused, however its code is spelled.
pub proof fn code_finds_its_sheet(sheet: Worksheet, typed: List<u8>) {
  require symbols_of(typed) == symbols_of(code_of(sheet))

  claim find_sheet(typed) is some(found) and found.sheet == sheet

  spelling_reads_back(digits_of(sheet))
  prove read_digits(typed) == digits_of(sheet)
  worksheet.is_built_again(sheet)
}

// One wrong symbol never leads to some other sheet.
pub proof fn typo_is_refused(sheet: Worksheet, typed: List<u8>, place: Size, wrong: u8) {
  spec printed = symbols_of(code_of(sheet))

  require place < printed.size, wrong != printed[place]
  require symbols_of(typed) == printed.with_item_at(place, wrong)

  claim find_sheet(typed) is none

  spelling_reads_back(digits_of(sheet))
  if find_sheet(typed) is some(found) {
    prove spells(symbols_of(typed), digits_of(found.sheet))
    check_symbol_settles_one_place(digits_of(sheet), digits_of(found.sheet), place)
  }
}

const not_a_symbol: u8 = 255

// Forgives case, and a letter that was read for the digit that it looks like.
const digit_table: List<u8> = List.filled_by(256, byte => {
  symbol = match u8(byte).upper_ascii() {
    'O' => u8('0')
    'I' | 'L' => u8('1')
    other => other
  }

  u8(alphabet.bytes.find(symbol) else not_a_symbol)
})

// Hyphens may be anywhere, or missing.
fn read_digits(typed: [u8]) -> Digits? {
  claim if result is some(read) { spells(symbols_of(typed), read) }
  claim every wanted: Digits {
    if spells(symbols_of(typed), wanted) { result == wanted }
  }

  var digits = [u8(0); payload_symbols + 1], count: Size = 0
  for at, byte in typed {
    invariant count == symbols_of(typed[..at]).size and count <= 10
    invariant every place in 0..count { stands_for(symbols_of(typed[..at])[place], digits[place]) }

    proof table_is_right(byte)
    prove symbols_of(typed)
      == symbols_of(typed[..at]) + symbols_of([byte]) + symbols_of(typed[at + 1..])
    if byte == '-' { continue }
    if count >= digits.size or digit_table[byte] == not_a_symbol { return none }
    digits[count] = digit_table[byte]
    count += 1
  }

  if count == digits.size { digits } else { none }
}

proof fn table_is_right(byte: u8) {
  claim digit_table[byte] == not_a_symbol or stands_for(symbol_of(byte), digit_table[byte])
  claim every digit in 0..32 {
    if alphabet[digit] == symbol_of(byte) { digit_table[byte] == digit }
  }
}

proof fn spelling_reads_back(digits: Digits) {
  require every digit in digits { digit < 32 }

  claim spells(symbols_of(spelled(digits)), digits)
}

proof fn check_symbol_settles_one_place(digits: Digits, others: Digits, place: Size) {
  require place < 10, has_check_symbol(digits), has_check_symbol(others)
  require every i in 0..10 { digits[i] < 32 and others[i] < 32 }
  require every i in 0..10 { i == place or alphabet[digits[i]] == alphabet[others[i]] }

  claim digits[place] == others[place]

  prove every i in 0..10 { i == place or digits[i] == others[i] }
}

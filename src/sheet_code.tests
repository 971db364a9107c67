import ./candidates { propose, seed_count }
import ./plain { bytes_of }

fn some_sheets(steps: Steps) -> List<Worksheet> {
  seeds = List.filled_by(20, i => i) + List.filled_by(20, i => seed_count - 1 - i)
  sheets = seeds.filter_map(seed => Worksheet.of(seed, steps))
  expect not sheets.is_empty()
  sheets
}

test "a code finds its own sheet, however it's spelled" {
  for sheet in some_sheets(each(5..=60)) {
    code = code_of(sheet)
    sloppy = code.lower_ascii().replace("-", "").replace("0", "o").replace("1", "l")
    expect find_sheet(code)?.sheet.program == sheet.program
    expect find_sheet(sloppy)?.sheet.program == sheet.program
    expect find_sheet(code)?.key == sheet.key()
    expect find_sheet(sloppy)?.code.utf8() == code
  }
}

test "a code with one wrong symbol is refused" {
  for sheet in some_sheets(14) {
    code = normalized(code_of(sheet))
    for place in 0..code.size {
      for symbol in alphabet.chars {
        typo = "{code[..place]}{symbol}{code[place + 1..]}"
        expect (find_sheet(typo) is none) == (typo != code)
      }
    }
  }
}

test "text that isn't a code is refused" {
  expect find_sheet(each("", "00000-00000", "ZZZZZ-ZZZZZ", "UUUUU-UUUUU", "ééééé")) is none
}

// If this fails, the sheets that teachers have already printed can no longer be marked.
test "seeds go on proposing the same programs" {
  codes = [5, 14, 60].flat_map(steps => some_sheets(steps).map(sheet => code_of(sheet)))
  expect crc.crc32(0, codes.join(" ")) == 4_138_655_672
}

// Each line has a number of steps, its `checksum_of_programs`, and one sheet's code, A and B. They
// come from the first version of pencil, and stand for sheets that are already printed. So don't
// make the file again to get a test to pass.
const first_version: Str = embed "../test/expected/seeds.txt"

// Covers 1,024 seeds, which are spread evenly from the first to the last.
fn checksum_of_programs(steps: Steps) -> u32 {
  var sum = u32(0)
  for seed in 0..seed_count by (seed_count - 1) / 1023 {
    sum = crc.crc32(sum, bytes_of(propose(seed, steps)))
  }

  sum
}

test "for every number of steps, seeds and codes give the first version's programs and answers" {
  steps = each(5..=60)
  line = first_version.lines()[steps - 5]
  code = line.words().list()[2]
  found = find_sheet(code) else panic("an old code is refused")
  answer = found.sheet.answer
  expect line == "{found.sheet.steps} {checksum_of_programs(steps)} {code} {answer.a} {answer.b}"
}

// The plain versions, which work on text.
fn plain_code_of(sheet: Worksheet) -> Text {
  payload = (sheet.seed << seed_shift) | (sheet.steps << steps_shift) | plain_fingerprint(sheet)
  var code = "", check = 0
  for place in 0..payload_symbols {
    digit = (payload >> (5 * (payload_symbols - 1 - place))) & 31
    if place == 5 { code.push('-') }
    code.push_char(Char(alphabet[digit]))

    // The weights are odd, so any one wrong symbol changes the sum.
    check = (check + (2 * place + 1) * digit) % 32
  }

  code.push_char(Char(alphabet[check]))
  code
}

fn plain_fingerprint(sheet: Worksheet) -> Int {
  var sum = u32(0)
  for instruction in sheet.program.instructions() { sum = crc.crc32(sum, instruction.bytes()) }
  Int(sum) % (1 << steps_shift)
}

// Returns the worksheet that has this code on it, or none if no worksheet does.
fn plain_find_sheet(typed: Str) -> Worksheet? {
  symbols = normalized(typed)
  if symbols.size != payload_symbols + 1 { return none }
  var payload = u64(0)
  for symbol in symbols.bytes[..payload_symbols] {
    payload = (payload <<% 5) | u64(try alphabet.bytes.find(symbol))
  }

  seed = try Seed.of(payload >> seed_shift)
  steps = try Steps.of((payload >> steps_shift) & 63)
  sheet = try Worksheet.of(seed, steps)
  if normalized(plain_code_of(sheet)) == symbols { sheet } else { none }
}

// Forgives case, a missing hyphen, and a letter that was read for the digit that it looks like.
fn normalized(code: Str) -> Text {
  code.upper_ascii().replace("-", "").replace("O", "0").replace("I", "1").replace("L", "1")
}

test "a code is written and read as the plain versions do" (
  seed: Seed,
  steps: Steps,
  noise: Text,
  at: u8,
) {
  sheet = Worksheet.of(seed, steps) else return
  code = code_of(sheet)
  expect code == plain_code_of(sheet)
  (left, right) = (code[..at % 11], code[at % 11..])
  for typed in [
    noise,
    "{left}{noise}{right}",
    "{left}-{right}-",
    "{left}{noise.first_bytes(1)}{right[1..]}",
  ] {
    expect find_sheet(typed)?.sheet.program == plain_find_sheet(typed)?.program
  }
}

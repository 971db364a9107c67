import ./candidates { Seed, Steps }
import ./sheet_code

test "any of a key's first rows can be worked, but never its last" (seed: Seed, steps: Steps) {
  sheet = Worksheet.of(seed, steps) else return
  key = sheet.key()
  for count in 0..key.size { expect Handout.of(sheet, count)?.worked == key[..count] }
  for count in key.size..=steps + 1 { expect Handout.of(sheet, count) is none }
}

fn printed_handout(code: Str, worked: Size) -> Handout {
  found = sheet_code.find_sheet(code) else panic("a sheet has this code")
  Handout.of(found.sheet, worked) else panic("a row is left")
}

// The carry is added at steps 5 and 7, and there's no CMP.
test "a misunderstanding is caught until the last row where it matters is worked" {
  worked = each(0..12)
  given = printed_handout("PFT03-G70JX", worked)
  expect given.catches(:forgets_carry) == (worked < 7)
  expect not given.catches(:compare_stores)
}

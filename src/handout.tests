import ./candidates { Seed, Steps }

test "any of a key's first rows can be worked, but never its last" (seed: Seed, steps: Steps) {
  sheet = Worksheet.of(seed, steps) else return
  key = sheet.key()
  for count in 0..key.size { expect Handout.of(sheet, count)?.worked == key[..count] }
  for count in key.size..=steps + 1 { expect Handout.of(sheet, count) is none }
}

import ./candidates { seed_count }

fn some_sheets(steps: Steps) -> List<Worksheet> {
  seeds = List.filled_by(20, i => i) + List.filled_by(20, i => seed_count - 1 - i)
  sheets = seeds.filter_map(seed => Worksheet.of(seed, steps))
  expect not sheets.is_empty()
  sheets
}

test "a code finds its own sheet, however it's spelled" {
  for sheet in some_sheets(each(5..=60)) {
    code = code_of(sheet)
    sloppy = code.lower_ascii().replace("-", "").replace("0", "o").replace("1", "l")
    expect find_sheet(code)?.program == sheet.program
    expect find_sheet(sloppy)?.program == sheet.program
  }
}

test "a code with one wrong symbol is refused" {
  for sheet in some_sheets(14) {
    code = normalized(code_of(sheet))
    for place in 0..code.size {
      for symbol in alphabet.chars {
        typo = "{code[..place]}{symbol}{code[place + 1..]}"
        expect (find_sheet(typo) is none) == (typo != code)
      }
    }
  }
}

test "text that isn't a code is refused" {
  expect find_sheet(each("", "00000-00000", "ZZZZZ-ZZZZZ", "UUUUU-UUUUU", "ééééé")) is none
}

// If this fails, the sheets that teachers have already printed can no longer be marked.
test "seeds go on proposing the same programs" {
  codes = [5, 14, 60].flat_map(steps => some_sheets(steps).map(sheet => code_of(sheet)))
  expect crc.crc32(0, codes.join(" ")) == 4_138_655_672
}

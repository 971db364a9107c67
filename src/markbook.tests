import ./marking { Entry }

// The student has this many right rows, and so as many points.
fn Markbook.add_right_rows(edit self, name: Str, code: Str, rows: Size) {
  found = sheet_code.find_sheet(code) else panic("it's a real code")
  var paper = Paper.with_key(found.sheet.program, found.key)
  for row in found.key[..rows] { paper.add(Entry { row }) }
  @add(name, found.code, paper, [])
}

fn Markbook.listing(self) -> List<Text> {
  @in_order().map(each => "{each.name.utf8_lossy()}: {each.score.points}")
}

test "a paper replaces one with the same sheet and name, ignoring spaces and ASCII case" {
  var book = Markbook.new()
  book.add_right_rows("Bo Li", "PFT4Z-32Q1X", 4)
  book.add_right_rows("bo   LI", "pft4z32qlx", 1)
  expect book.listing() == ["bo LI: 1"]
}

test "a paper with no rows counts only if it's the first" {
  var book = Markbook.new()
  rows = each(0, 3)
  book.add_right_rows("Ada", "PFT4Z-32Q1X", rows)
  book.add_right_rows("ADA", "PFT4Z-32Q1X", 0)
  expect book.listing() == ["Ada: {rows}"]
}

test "papers that differ are all kept, in order of the name's bytes in lower case, then the code" {
  var book = Markbook.new()
  for name in ["é", "É", "Zoe", "BoLi", "Bo  Li", "Bo Ja", "bo", "_"] {
    book.add_right_rows(name, "PFT4Z-32Q1X", 1)
  }

  book.add_right_rows("Bo", "PFT03-G70JX", 2)
  expect book.listing().join(", ")
    == "_: 1, Bo: 2, bo: 1, Bo Ja: 1, Bo Li: 1, BoLi: 1, Zoe: 1, É: 1, é: 1"
}

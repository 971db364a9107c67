import unicode
import ./candidates { Seed, Steps }

// The plain layouts, which build a Text for every line and cell.
fn plain_worksheet_page(sheet: Worksheet, worked: Size) -> Text {
  start = "Start at step {worked + 1}. The rows above it are done for you.\n"
  """
    PENCIL AND PAPER PROCESSOR   Sheet {code_of(sheet)}   Name {"_".repeat(25)}

    {side_by_side(listing(sheet.program), rules.lines())}
    Run the instruction at Next, and write the registers and flags after it. Go on
    until Next is the address of HALT. That takes at most {sheet.steps} steps.
    {if worked > 0 { start } else { "" }}
    {plain_grid(sheet, worked)}
    At HALT, A = __________ and B = __________

    """
}

fn plain_grid(sheet: Worksheet, worked: Size) -> Text {
  var text = "", address = 0
  key = sheet.key()
  for line in grid(sheet.steps).lines() {
    if line[1..5].trim().to_int() is some(step) and step <= worked {
      instruction = sheet.program.instructions()[address / instruction_size]
      text.add(grid_line("{step}", assembly(instruction), cells(key[step - 1]), ' '))
      address = key[step - 1].next
    } else {
      text.add("{line}\n")
    }
  }

  text
}

fn listing(program: Program) -> List<Text> {
  var lines: List<Text> = ["Address  Bytes  Program"]
  for index, instruction in program.instructions() {
    address = "{index * instruction_size}".pad_start(7)
    bytes = instruction.bytes().map(byte => byte.hex(2).upper_ascii()).join(" ")
    lines.push("{address}  {bytes}  {assembly(instruction)}")
  }

  lines
}

fn side_by_side(left: [Text], right: [Str]) -> Text {
  var text = ""
  for index in 0..max(left.size, right.size) {
    line = "{(left.get(index) else "").pad_end(listing_width)}| {right.get(index) else ""}"
    text.add("{line.trim_end()}\n")
  }

  text
}

fn plain_key_page(sheet: Worksheet, targets: [Misunderstanding]) -> Text {
  """
    KEY to sheet {code_of(sheet)}: A = {sheet.answer.a} and B = {sheet.answer.b}

    {trace_table(sheet.program, sheet.key())}
    Likely explanations of wrong answers{if targets.is_empty() { "" } else { " (* is targeted)" }}

    {wrong_answer_table(sheet, targets)}
    """
}

fn trace_table(program: Program, rows: [Row]) -> Text {
  var lines: List<List<Text>> = [["Step", "At", "Instruction"] + headings()]
  for index, row in rows {
    address = row_before(rows, index).next
    instruction = program.fetch(address) else panic("a trace's row has an instruction")
    lines.push(["{index + 1}", "{address}", assembly(instruction)] + cells(row))
  }

  unicode.format_table(lines, [
    :right,
    :right,
    :left,
    :right,
    :right,
    :right,
    :right,
    :right,
    :right,
  ])
}

// Sorted by answer, so that the teacher can look one up.
fn wrong_answer_table(sheet: Worksheet, targets: [Misunderstanding]) -> Text {
  wrong =
    Misunderstanding.all.filter_map(each => sheet.wrong_answer(each).map(answer => (answer, each)))
  var lines: List<List<Text>> = [["A", "B", "From step", "The student"]]
  for (answer, cause) in wrong.sorted_by(((answer, _)) => (answer.a, answer.b)) {
    star = if targets.has(cause) { " *" } else { "" }
    lines.push([
      "{answer.a}",
      "{answer.b}",
      "{sheet.first_wrong_step(cause)}",
      "{cause.habit}{star}",
    ])
  }

  unicode.format_table(lines, [:right, :right, :right, :left])
}

fn expect_plain_pages(sheet: Worksheet, targets: [Misunderstanding]) {
  rows = sheet.key().size
  for worked in [0, rows / 2, rows - 1] {
    var page = List<u8>()
    add_worksheet_page(edit page, Handout.of(sheet, worked) else panic("a row is left"))
    expect page.utf8() == plain_worksheet_page(sheet, worked)
  }

  var key = List<u8>()
  add_key_page(edit key, sheet, targets)
  expect key.utf8() == plain_key_page(sheet, targets)
}

test "pages are laid out as the plain ones are, for every number of steps" {
  steps = each(5..=60)
  for seed in 0..4 {
    expect_plain_pages(Worksheet.of(100 * steps + seed, steps) else continue, [])
  }
}

test "any sheet's pages are laid out as the plain ones are" (
  seed: Seed,
  steps: Steps,
  targets: List<Misunderstanding>,
) {
  expect_plain_pages(Worksheet.of(seed, steps) else return, targets)
}

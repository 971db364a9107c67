// Lays out worksheets and keys as plain text, at most 80 columns wide.
import unicode
import ./machine { Program, Row, instruction_size }
import ./misunderstandings { Misunderstanding }
import ./notation { assembly, cells, headings }
import ./sheet_code { code_of }
import ./tracing { row_before }
import ./worksheet { Worksheet }

const rules = """
  LDA n   A = n          LDB n   B = n
  ADD n   A = A + n      ADC n   A = A + n + C
  SUB n   A = A - n      SBC n   A = A - n - C
  INC B   B = B + 1      DEC B   B = B - 1
  CMP n   Work out A - n, for the flags only.
  JZ,  JC,  JV    Jump if that flag is 1.
  JNZ, JNC, JNV   Jump if that flag is 0.

  A result above 255 or below 0 wraps: take away
  or add 256. ADD, ADC, SUB, SBC and CMP set each
  flag to 1 if this is true, and to 0 if it's not:
    Z  The result, after any wrap, is 0.
    C  The result had to wrap.
    V  The sum is outside -128 to 127 if you first
       take 256 from A and from n, if it's over 127.
  INC and DEC set only Z. Nothing else sets a flag.

  Next is the instruction's address + 2. A jump
  that's taken then adds its number to that.
  """

const listing_width = 27

// The widths of Step, Instruction and then each Column.
const box_widths = [4, 17, 10, 10, 5, 5, 5, 10]

pub fn worksheet_page(sheet: Worksheet) -> Text {
  """
    PENCIL AND PAPER PROCESSOR   Sheet {code_of(sheet)}   Name {"_".repeat(25)}

    {side_by_side(listing(sheet.program), rules.lines())}
    Run the instruction at Next, and write the registers and flags after it. Go on
    until Next is the address of HALT. That takes at most {sheet.steps} steps.

    {grid(sheet.steps)}
    At HALT, A = __________ and B = __________

    """
}

fn listing(program: Program) -> List<Text> {
  var lines: List<Text> = ["Address  Bytes  Program"]
  for index, instruction in program.instructions() {
    address = "{index * instruction_size}".pad_start(7)
    bytes = instruction.bytes().map(byte => byte.hex(2).upper_ascii()).join(" ")
    lines.push("{address}  {bytes}  {assembly(instruction)}")
  }

  lines
}

fn side_by_side(left: [Text], right: [Str]) -> Text {
  var text = ""
  for index in 0..max(left.size, right.size) {
    line = "{(left.get(index) else "").pad_end(listing_width)}| {right.get(index) else ""}"
    text.add("{line.trim_end()}\n")
  }

  text
}

// A row that's to be filled in is two lines high, to leave room for handwriting.
fn grid(steps: Int) -> Text {
  blanks: List<Text> = headings().map(_ => "")
  var text = grid_line("Step", "Instruction", headings(), ' ')
  text.add(grid_line("", "start", cells(Row {}), '_'))
  for step in 1..=steps {
    text.add(grid_line("{step}", "", blanks, ' '))
    text.add(grid_line("", "", blanks, '_'))
  }

  text
}

fn grid_line(step: Str, instruction: Str, values: [Text], fill: u8) -> Text {
  var boxes: List<Text> = ["{step}", "{instruction}"]
  boxes.extend(values)
  var line = "|"
  for index, box in boxes {
    width = box_widths[index]
    line.add("{box.pad_start((width + box.size + 1) / 2, fill).pad_end(width, fill)}|")
  }

  line + "\n"
}

pub fn key_page(sheet: Worksheet, targets: [Misunderstanding]) -> Text {
  """
    KEY to sheet {code_of(sheet)}: A = {sheet.answer.a} and B = {sheet.answer.b}

    {trace_table(sheet.program, sheet.key())}
    Likely explanations of wrong answers{if targets.is_empty() { "" } else { " (* is targeted)" }}

    {wrong_answer_table(sheet, targets)}
    """
}

fn trace_table(program: Program, rows: [Row]) -> Text {
  var lines: List<List<Text>> = [["Step", "At", "Instruction"] + headings()]
  for index, row in rows {
    address = row_before(rows, index).next
    instruction = program.fetch(address) else panic("a trace's row has an instruction")
    lines.push(["{index + 1}", "{address}", assembly(instruction)] + cells(row))
  }

  unicode.format_table(lines, [
    :right,
    :right,
    :left,
    :right,
    :right,
    :right,
    :right,
    :right,
    :right,
  ])
}

// Sorted by answer, so that the teacher can look one up.
fn wrong_answer_table(sheet: Worksheet, targets: [Misunderstanding]) -> Text {
  wrong =
    Misunderstanding.all.filter_map(each => sheet.wrong_answer(each).map(answer => (answer, each)))
  var lines: List<List<Text>> = [["A", "B", "From step", "The student"]]
  for (answer, cause) in wrong.sorted_by(((answer, _)) => (answer.a, answer.b)) {
    star = if targets.has(cause) { " *" } else { "" }
    lines.push([
      "{answer.a}",
      "{answer.b}",
      "{sheet.first_wrong_step(cause)}",
      "{cause.habit}{star}",
    ])
  }

  unicode.format_table(lines, [:right, :right, :right, :left])
}

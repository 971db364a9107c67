// Lays out worksheets and keys as plain text, at most 80 columns wide.
import ./candidates { max_steps }
import ./handout { Handout }
import ./machine { Instruction, Program, Row, instruction_size }
import ./misunderstandings { Misunderstanding }
import ./notation { assembly, cells, headings, padded_assembly }
import ./printing { add_right_aligned, width_of }
import ./sheet_code { code_of }
import ./tracing { Answer, row_before }
import ./worksheet { Worksheet }

const rules = """
  LDA n   A = n          LDB n   B = n
  ADD n   A = A + n      ADC n   A = A + n + C
  SUB n   A = A - n      SBC n   A = A - n - C
  INC B   B = B + 1      DEC B   B = B - 1
  CMP n   Work out A - n, for the flags only.
  JZ,  JC,  JV    Jump if that flag is 1.
  JNZ, JNC, JNV   Jump if that flag is 0.

  A result above 255 or below 0 wraps: take away
  or add 256. ADD, ADC, SUB, SBC and CMP set each
  flag to 1 if this is true, and to 0 if it's not:
    Z  The result, after any wrap, is 0.
    C  The result had to wrap.
    V  The sum is outside -128 to 127 if you first
       take 256 from A and from n, if it's over 127.
  INC and DEC set only Z. Nothing else sets a flag.

  Next is the instruction's address + 2. A jump
  that's taken then adds its number to that.
  """

const listing_width = 27

// The widths of Step, Instruction and then each Column.
const box_widths = [4, 17, 10, 10, 5, 5, 5, 10]

// The rules as they're printed, beside a listing that's still blank.
const rule_lines: List<Text> =
  rules.lines().map(line => "{" ".repeat(listing_width)}| {line}".trim_end() + "\n")

// A sheet's grid is the top of this one, which has the most steps.
const tallest_grid = grid(max_steps)
const grid_line_size = tallest_grid.bytes.find_or_end('\n') + 1

const name_blank = "_".repeat(25)

pub fn add_worksheet_page(edit out: List<u8>, given: Handout) {
  Handout { sheet, worked } = given
  out.extend("PENCIL AND PAPER PROCESSOR   Sheet {code_of(sheet)}   Name {name_blank}\n\n")

  // There are more rules than any listing has lines.
  for index, rule in rule_lines {
    start = out.size
    if index == 0 { out.extend("Address  Bytes  Program") }
    if sheet.program.instructions().get(index - 1) is some(instruction) {
      add_listing_line(edit out, (index - 1) * instruction_size, instruction)
    }

    out.extend(rule.bytes[out.size - start..])
  }

  out.extend("\nRun the instruction at Next, and write the registers and flags after it. Go on\n")
  out.extend("until Next is the address of HALT. That takes at most {sheet.steps} steps.\n")
  if not worked.is_empty() {
    out.extend("Start at step {worked.size + 1}. The rows above it are done for you.\n")
  }

  out.push('\n')
  add_grid(edit out, given)
  out.extend("\nAt HALT, A = __________ and B = __________\n")
}

// Adds a blank grid, and then writes each worked row over the line that has its step's number.
fn add_grid(edit out: List<u8>, given: Handout) {
  Handout { sheet, worked } = given
  top = out.size
  out.extend(tallest_grid.bytes[..(2 + 2 * sheet.steps) * grid_line_size])
  for index, row in worked {
    step = index + 1
    instruction = sheet.program.fetch(row_before(worked, index).next)
      else panic("a trace's row has an instruction")
    line = grid_line("{step}", assembly(instruction), cells(row), ' ')
    out[top + 2 * step * grid_line_size..][..grid_line_size].copy_from(line.bytes)
  }
}

const hex_digits = "0123456789ABCDEF"

fn add_listing_line(edit out: List<u8>, address: Int, instruction: Instruction) {
  add_right_aligned(edit out, address, 7)
  out.push(' ')
  for byte in instruction.bytes() {
    out.extend([' ', hex_digits[byte / 16], hex_digits[byte % 16]])
  }

  out.extend("  ")
  out.put_le64(padded_assembly(instruction))
}

// A row that's to be filled in is two lines high, to leave room for handwriting.
fn grid(steps: Int) -> Text {
  blanks: List<Text> = headings().map(_ => "")
  var text = grid_line("Step", "Instruction", headings(), ' ')
  text.add(grid_line("", "start", cells(Row {}), '_'))
  for step in 1..=steps {
    text.add(grid_line("{step}", "", blanks, ' '))
    text.add(grid_line("", "", blanks, '_'))
  }

  text
}

fn grid_line(step: Str, instruction: Str, values: [Text], fill: u8) -> Text {
  var boxes: List<Text> = ["{step}", "{instruction}"]
  boxes.extend(values)
  var line = "|"
  for index, box in boxes {
    width = box_widths[index]
    line.add("{box.pad_start((width + box.size + 1) / 2, fill).pad_end(width, fill)}|")
  }

  line + "\n"
}

pub fn add_key_page(edit out: List<u8>, sheet: Worksheet, targets: [Misunderstanding]) {
  out.extend("KEY to sheet {code_of(sheet)}: A = {sheet.answer.a} and B = {sheet.answer.b}\n\n")
  add_trace_table(edit out, sheet.program, sheet.key())
  out.extend("\nLikely explanations of wrong answers")
  if not targets.is_empty() { out.extend(" (* is targeted)") }
  out.extend("\n\n")
  add_wrong_answer_table(edit out, sheet, targets)
}

// In both tables, A and B are as wide as their widest numbers, and columns are two spaces apart.
fn add_trace_table(edit out: List<u8>, program: Program, rows: [Row]) {
  var a_width = 1, b_width = 1
  for row in rows {
    a_width = max(a_width, width_of(row.a))
    b_width = max(b_width, width_of(row.b))
  }

  out.extend("Step  At  Instruction  ")
  add_register_headings(edit out, a_width, b_width)
  out.extend("  Z  C  V  Next\n")
  for index, row in rows {
    address = row_before(rows, index).next
    instruction = program.fetch(address) else panic("a trace's row has an instruction")
    add_right_aligned(edit out, index + 1, 4)
    add_right_aligned(edit out, address, 4)
    out.extend("  ")
    out.put_le64(padded_assembly(instruction))
    add_right_aligned(edit out, row.a, 5 + a_width)
    add_right_aligned(edit out, row.b, 2 + b_width)
    for flag in [row.zero, row.carry, row.overflow] { out.extend([' ', ' ', '0' + u8(Int(flag))]) }
    add_right_aligned(edit out, row.next, 6)
    out.push('\n')
  }
}

fn add_register_headings(edit out: List<u8>, a_width: Int, b_width: Int) {
  out.grow_by(a_width - 1, ' ')
  out.push('A')
  out.grow_by(b_width + 1, ' ')
  out.push('B')
}

// Sorted by answer, so that the teacher can look one up.
fn add_wrong_answer_table(edit out: List<u8>, sheet: Worksheet, targets: [Misunderstanding]) {
  var wrong = List<(Answer, Misunderstanding)>(), a_width = 1, b_width = 1
  for cause in Misunderstanding.all {
    answer = sheet.wrong_answer(cause) else continue
    wrong.push((answer, cause))
    a_width = max(a_width, width_of(answer.a))
    b_width = max(b_width, width_of(answer.b))
  }

  wrong.sort_by(((answer, _)) => (answer.a, answer.b))
  add_register_headings(edit out, a_width, b_width)
  out.extend("  From step  The student\n")
  for (answer, cause) in wrong {
    add_right_aligned(edit out, answer.a, a_width)
    add_right_aligned(edit out, answer.b, 2 + b_width)
    add_right_aligned(edit out, sheet.first_wrong_step(cause), 11)
    out.extend("  ")
    out.extend(cause.habit)
    out.extend(if targets.has(cause) { " *\n" } else { "\n" })
  }
}

// Words the marks and the findings for the teacher, and adds them to the end of some output.
import ./class_tally { Tally }
import ./diagnosis { Finding }
import ./machine { Instruction, Program, Row }
import ./markbook { Markbook }
import ./marking { Entry, Mark, Paper }
import ./misunderstandings { Variant }
import ./notation { Column, assembly, cells, headings, padded_assembly }
import ./printing { add_wrapped, in_four_columns, write_wrapped }
import ./scoring
import ./step_set { StepSet }

const heading_line = "\n{row_line("Step", "Instruction", headings())}\n"

pub fn add_paper_heading(edit out: List<u8>, name: [u8], code: [u8]) {
  out.extend(name)
  out.extend(", sheet ")
  out.extend(code)
  out.extend(heading_line)
}

fn row_line(step: Str, instruction: Str, boxes: [Text]) -> Text {
  var line = "{step.pad_start(4)}  {instruction.pad_end(11)}"
  for index, box in boxes {
    line.add(" {box.pad_start(if Column.all[index] is :a | :b | :next { 4 } else { 1 })}")
  }

  line
}

fn instruction_at(program: Program, before: Row) -> Text {
  assembly(program.fetch(before.next) else panic("a row that's marked has an instruction"))
}

// The row that the student should have written next, laid out like a marked one.
pub fn expected_line(paper: Paper, expected: Row) -> Text {
  row_line("{paper.marks.size + 1}", instruction_at(paper.program, paper.before), cells(expected))
}

pub fn add_last_mark(edit out: List<u8>, paper: Paper) {
  mark = paper.marks.last() else panic("a row has just been marked")
  add_row(edit out, paper.marks.size, mark.instruction, mark.written)
  match mark.verdict {
    :right => out.extend("  right\n")
    :follows => out.extend("  right, from their own values\n")
    :slip => add_slip(edit out, mark)
  }
}

// The layout is `row_line`'s. These are its size, and where it puts each part.
const blank_row = row_line("", "", headings().map(_ => ""))
const instruction_start = row_line("", "?", []).bytes.find_or_end('?')
const a_start = box_start(:a)
const b_start = box_start(:b)
const zero_start = box_start(:zero)
const carry_start = box_start(:carry)
const overflow_start = box_start(:overflow)
const next_start = box_start(:next)

// A box comes one space after those to its left.
fn box_start(column: Column) -> Size { row_line("", "", headings()[..Int(column)]).size + 1 }

// Adds what `row_line` returns. If the numbers are small, each box is always in the same place.
inline fn add_row(edit out: List<u8>, step: Int, instruction: Instruction, written: Entry) {
  row = written.row
  boxes = (
    in_four_columns(step),
    in_four_columns(row.a),
    in_four_columns(row.b),
    in_four_columns(row.next),
  )
  (false, (some(step_box), some(a), some(b), some(next))) = (written.has_blanks(), boxes) else {
    out.extend(row_line("{step}", assembly(instruction), written_cells(written)))
    return
  }

  start = out.size
  out.extend(blank_row)
  edit line = out[start..][..blank_row.size]
  line.store_le32(0, step_box)
  line.store_le64(instruction_start, padded_assembly(instruction))
  line.store_le32(a_start, a)
  line.store_le32(b_start, b)
  line[zero_start] = digit(row.zero)
  line[carry_start] = digit(row.carry)
  line[overflow_start] = digit(row.overflow)
  line.store_le32(next_start, next)
}

fn written_cells(written: Entry) -> List<Text> {
  Column.all.map(column => if written.blanks.has(column) {
    "?"
  } else {
    "{column.of(written.row)}"
  })
}

inline fn digit(flag: Bool) -> u8 { '0' + u8(Int(flag)) }

fn add_slip(edit out: List<u8>, mark: Mark) {
  out.extend("  SLIP: ")
  start = out.size
  for column in Column.all {
    is_as_expected = column.of(mark.written.row) == column.of(mark.expected)
    if is_as_expected and not mark.written.blanks.has(column) { continue }
    if out.size > start { out.extend(", ") }
    out.extend(column.heading)
    out.extend(" should be ")
    out.extend_number(column.of(mark.expected), 10)
  }

  out.push('\n')
  for variant in mark.explanations {
    add_wrapped(edit out, 8, (edit sentence) => {
      sentence.extend("fits a student who ")
      add_habits(edit sentence, variant)
    })
  }

  if mark.explanations.is_empty() and not mark.written.has_blanks() {
    out.extend("        fits no known misunderstanding\n")
  }
}

fn add_habits(edit out: List<u8>, variant: Variant) {
  start = out.size
  for member in variant.members() {
    if out.size > start { out.extend(", and ") }
    out.extend(member.habit)
  }
}

pub fn add_paper_summary(edit out: List<u8>, name: [u8], paper: Paper, findings: [Finding]) {
  out.extend(name)
  out.extend(": ")
  add_count(edit out, paper.slips(), "slip")
  out.extend(" in ")
  add_count(edit out, paper.marks.size, "row")
  out.extend(if paper.has_halted() { ".\n" } else { ", and didn't reach HALT.\n" })
  for finding in findings {
    add_wrapped(edit out, 2, (edit sentence) => add_finding(edit sentence, finding))
  }

  out.push('\n')
}

inline fn add_count(edit out: List<u8>, count: Int, noun: Str) {
  if count < 1000 { out.extend_number(count, 10) } else { out.extend(count.with_commas()) }
  out.push(' ')
  out.extend(noun)
  if count != 1 { out.push('s') }
}

fn add_finding(edit out: List<u8>, finding: Finding) {
  out.extend(if finding.is_likely() { "Likely " } else { "Perhaps " })
  add_habits(edit out, finding.variant)
  out.extend(" (")
  add_steps(edit out, finding.explained)
  if finding.contradicted.size() > 0 {
    out.extend("; but not ")
    add_steps(edit out, finding.contradicted)
  }

  out.push(')')
}

fn add_steps(edit out: List<u8>, numbers: StepSet) {
  if numbers.size() == 1 { out.extend("step ") } else { out.extend("steps ") }
  start = out.size
  numbers.for_each(number => {
    if out.size > start { out.extend(", ") }
    out.extend_number(number, 10)
  })
}

// A large class's summary is long, so it's passed on a part at a time.
pub fn write_class_summary<E>(tally: Tally, write: fn([u8]) fails E) {
  write("The class: {tally.papers} papers, {tally.flawless} finished without a slip.\n")
  for group in tally.commonest_first() {
    write_wrapped(2, "Likely {group.misunderstanding.habit} ({group.size}): ", group.names, write)
  }
}

pub fn score_table(book: Markbook) -> Text {
  outcomes = book.in_order()
  var text = "Score    %  Sheet        Name\n"
  for outcome in outcomes {
    points = "{outcome.score.points}/{outcome.score.out_of}".pad_start(5)
    percent = "{outcome.score.percent()}".pad_start(3)
    text.add("{points}  {percent}  {outcome.code.utf8_lossy()}  {outcome.name.utf8_lossy()}")
    text.add(match outcome.score.extent {
      :full => "\n"
      :short => " (short)\n"
      :unfinished => " (unfinished)\n"
    })
  }

  if scoring.mean_percent(outcomes.map(outcome => outcome.score)) is some(mean) {
    text.add("\nMean: {mean}%\n")
  }

  text
}

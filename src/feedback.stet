// Words the marks and the findings for the teacher.
import unicode/wrapping
import ./class_tally { Tally }
import ./diagnosis { Finding }
import ./machine { Program, Row }
import ./marking { Mark, Paper }
import ./notation { Column, assembly, cells, headings }

pub fn paper_heading(name: Str, code: Str) -> Text {
  "{name}, sheet {code}\n{row_line("Step", "Instruction", headings())}\n"
}

fn row_line(step: Str, instruction: Str, boxes: [Text]) -> Text {
  var line = "{step.pad_start(4)}  {instruction.pad_end(11)}"
  for index, box in boxes {
    line.add(" {box.pad_start(if Column.all[index] is :a | :b | :next { 4 } else { 1 })}")
  }

  line
}

fn instruction_at(program: Program, before: Row) -> Text {
  assembly(program.fetch(before.next) else panic("a row that's marked has an instruction"))
}

// The row that the student should have written next, laid out like a marked one.
pub fn expected_line(paper: Paper, expected: Row) -> Text {
  row_line("{paper.marks.size + 1}", instruction_at(paper.program, paper.before()), cells(expected))
}

pub fn last_mark_lines(paper: Paper) -> Text {
  mark = paper.marks.last() else panic("a row has just been marked")
  instruction = instruction_at(paper.program, mark.before)
  var text =
    "{row_line("{paper.marks.size}", instruction, cells(mark.written.row))}  {comment(mark)}\n"
  for variant in mark.explanations {
    text.add(paragraph(8, "fits a student who {variant.habit()}"))
  }

  if mark.verdict == :slip and mark.explanations.is_empty() and not mark.written.has_gaps {
    text.add("        fits no known misunderstanding\n")
  }

  text
}

fn comment(mark: Mark) -> Text {
  match mark.verdict {
    :right => "right"
    :follows => "right, from their own values"
    :slip => {
      wrong = Column.all.filter(column => column.of(mark.written.row) != column.of(mark.expected))
      var faults = wrong.map(column => "{column.heading} should be {column.of(mark.expected)}")
      if mark.written.has_gaps { faults.push("a blank is filled in here") }
      "SLIP: {faults.join(", ")}"
    }
  }
}

pub fn paper_summary(name: Str, paper: Paper, findings: [Finding]) -> Text {
  slips = paper.slips().with_noun("slip", "slips")
  rows = paper.marks.size.with_noun("row", "rows")
  var text =
    "{name}: {slips} in {rows}{if paper.has_halted() { "" } else { ", and didn't reach HALT" }}.\n"
  for finding in findings { text.add(paragraph(2, finding_sentence(finding))) }
  text + "\n"
}

fn finding_sentence(finding: Finding) -> Text {
  strength = if finding.is_likely() { "Likely" } else { "Perhaps" }
  doubt = if finding.contradicted.is_empty() {
    ""
  } else {
    "; but not {steps(finding.contradicted)}"
  }

  "{strength} {finding.variant.habit()} ({steps(finding.explained)}{doubt})"
}

pub fn class_summary(tally: Tally) -> Text {
  var text = "The class: {tally.papers} papers, {tally.flawless} finished without a slip.\n"
  for (misunderstanding, names) in tally.groups() {
    text.add(paragraph(2, "Likely {misunderstanding.habit} ({names.size}): {names.join(", ")}"))
  }

  text
}

// Wraps a sentence to 80 columns, with a hanging indent.
fn paragraph(indent: Size, sentence: Str) -> Text {
  lines = wrapping.at_spaces(sentence, F64(78 - indent), word => F64(word.char_count()))
  margin = " ".repeat(indent)
  "{margin}{lines.join("\n{margin}  ")}\n"
}

fn steps(numbers: [Int]) -> Text {
  "{if numbers.size == 1 { "step" } else { "steps" }} {numbers.map(number => "{number}").join(", ")}"
}

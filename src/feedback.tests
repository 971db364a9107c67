import ./diagnosis { diagnose }
import ./marking { Entry }
import ./misunderstandings { Misunderstanding }
import ./plain { assemble }
import ./printing { plain_paragraph }
import ./step_set { listed }
import ./students { blank_paper }

// The plain versions, which make a Text for each part.
fn plain_last_mark_lines(paper: Paper) -> Text {
  mark = paper.marks.last() else panic("a row has just been marked")
  instruction = assembly(mark.instruction)
  var text = "{row_line("{paper.marks.size}", instruction, plain_cells(mark))}  {comment(mark)}\n"
  for variant in mark.explanations {
    text.add(plain_paragraph(8, "fits a student who {habits(variant)}"))
  }

  if mark.verdict == :slip and mark.explanations.is_empty() and not mark.written.has_blanks() {
    text.add("        fits no known misunderstanding\n")
  }

  text
}

fn plain_cells(mark: Mark) -> List<Text> {
  var boxes = cells(mark.written.row)
  for index, column in Column.all {
    if mark.written.blanks.has(column) { boxes[index] = "?" }
  }

  boxes
}

fn comment(mark: Mark) -> Text {
  match mark.verdict {
    :right => "right"
    :follows => "right, from their own values"
    :slip => {
      (boxes, expected) = (plain_cells(mark), cells(mark.expected))
      wrong = Column.all.filter(column => boxes[Int(column)] != expected[Int(column)])
      faults = wrong.map(column => "{column.heading} should be {column.of(mark.expected)}")
      "SLIP: {faults.join(", ")}"
    }
  }
}

fn plain_paper_summary(name: Str, paper: Paper, findings: [Finding]) -> Text {
  slips = paper.slips().with_noun("slip", "slips")
  rows = paper.marks.size.with_noun("row", "rows")
  var text =
    "{name}: {slips} in {rows}{if paper.has_halted() { "" } else { ", and didn't reach HALT" }}.\n"
  for finding in findings { text.add(plain_paragraph(2, finding_sentence(finding))) }
  text + "\n"
}

fn finding_sentence(finding: Finding) -> Text {
  strength = if finding.is_likely() { "Likely" } else { "Perhaps" }
  doubt = if finding.contradicted.size() == 0 {
    ""
  } else {
    "; but not {steps(listed(finding.contradicted))}"
  }

  "{strength} {habits(finding.variant)} ({steps(listed(finding.explained))}{doubt})"
}

fn steps(numbers: [Int]) -> Text {
  "{if numbers.size == 1 { "step" } else { "steps" }} {numbers.map(number => "{number}").join(", ")}"
}

fn habits(variant: Variant) -> Text {
  Misunderstanding.all.filter(each => variant.has(each)).map(each => each.habit).join(", and ")
}

fn expect_plain_words(take given: Paper) {
  var paper = given, out = List<u8>()
  findings = diagnose(paper)
  add_paper_summary(edit out, "Ada", paper, findings)
  expect out.utf8() == plain_paper_summary("Ada", paper, findings)
  while not paper.marks.is_empty() {
    out.clear()
    add_last_mark(edit out, paper)
    expect out.utf8() == plain_last_mark_lines(paper)
    _ = paper.undo()
  }
}

test "any paper is worded as the plain versions do" (seed: u16) {
  expect_plain_words(students.paper_by_chance(seed))
}

test "a paper with over a thousand rows is worded as the plain versions do" {
  set_time_limit(120s)
  var paper = blank_paper(assemble("inc; halt"))
  for _ in 0..1001 { paper.add(Entry { row: Row { a: 1 } }) }
  expect_plain_words(paper)
}

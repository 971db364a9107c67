import ./marking { Entry }
import ./misunderstandings { Misunderstanding, correct }
import ./plain { assemble }
import ./screening { Request }
import ./step_set { set_of }
import ./students { blank_paper }
import ./tracing

// The student works each step as the variant at that position would.
fn findings_for(source: Str, variants: [Variant]) -> List<Finding> {
  var paper = blank_paper(assemble(source))
  for variant in variants {
    paper.add(Entry { row: paper.program.step(paper.before, variant) else panic("it ended") })
  }

  diagnose(paper)
}

test "a right row settles which of two explanations is likely" {
  always = Misunderstanding.always_jumps.alone()
  expect findings_for("jc 2; inc; jnc 2; inc; halt", [always]).size == 2
  expect findings_for("jc 2; inc; jnc 2; inc; halt", [always, always])
    == [Finding { variant: always, explained: set_of([1]), contradicted: StepSet.new() }]
}

test "a mistake that's avoided as often as it's made isn't called likely" {
  forgets = Misunderstanding.forgets_carry.alone()
  findings = findings_for("sub 1; adc 5; adc 5; halt", [correct, correct, forgets])
  expect findings
    == [Finding { variant: forgets, explained: set_of([3]), contradicted: set_of([2]) }]
  expect not findings[0].is_likely()
}

test "a student with a targeted misunderstanding is found to have it, and no other" {
  set_time_limit(120s)
  target = each(Misunderstanding.all)
  for given in screening.select(Request {
    sheets: 40,
    steps: 14,
    targets: [target],
    seed: 2,
  }).sheets {
    sheet = given.sheet
    var paper = blank_paper(sheet.program)
    for row in tracing.trace(sheet.program, sheet.steps, target.alone()) {
      paper.add(Entry { row })
    }

    findings = diagnose(paper)
    expect findings.map(finding => finding.variant) == [target.alone()]
    expect findings[0].is_likely() and findings[0].explained.size() == paper.slips()
  }
}

// The plain diagnosis, which reruns every row.
fn plain_diagnose(paper: Paper) -> List<Finding> {
  var offered = List<Variant>()
  for mark in paper.marks {
    for variant in mark.explanations { offered.push_unique(variant) }
  }

  findings =
    offered.map(variant => plain_weigh(paper, variant)).sorted_by(finding => -finding.weight())
  var best_weights = Map<Int, Int>(), kept = List<Finding>()
  for finding in findings {
    var is_best = false
    for step in step_set.listed(finding.explained) {
      if best_weights.get_or_insert(step, finding.weight()) == finding.weight() { is_best = true }
    }

    if is_best { kept.push(finding) }
  }

  kept
}

fn plain_weigh(paper: Paper, variant: Variant) -> Finding {
  var explained = List<Int>(), contradicted = List<Int>()
  for index, mark in paper.marks {
    if mark.written.has_blanks() { continue }
    reproduces = paper.program.step(mark.before, variant) == mark.written.row
    if reproduces and mark.verdict == :slip { explained.push(index + 1) }
    if not reproduces and mark.written.row == mark.expected { contradicted.push(index + 1) }
  }

  Finding { variant, explained: set_of(explained), contradicted: set_of(contradicted) }
}

test "any paper is diagnosed as the plain version does" (seed: u16) {
  paper = students.paper_by_chance(seed)
  expect diagnose(paper) == plain_diagnose(paper)
}

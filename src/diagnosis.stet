// Weighs a paper's explanations against the whole paper. One row may fit several misunderstandings,
// or fit one by chance, and the other rows show which the student really has.
import ./explaining { may_misread }
import ./marking { Paper }
import ./misunderstandings { Variant }
import ./step_set { StepSet }

pub data Finding {
  variant: Variant,

  // The wrong steps that the variant reproduces.
  explained: StepSet,

  // The steps that the student got right, and the variant wouldn't have.
  contradicted: StepSet,
}

fn Finding.weight(self) -> Int { @explained.size() - @contradicted.size() }

pub fn Finding.is_likely(self) -> Bool { @weight() > 0 }

// Returns the findings that are the best, or tie for best, for some wrong step. The best are first.
pub fn diagnose(paper: Paper) -> List<Finding> {
  var findings = List<Finding>()
  for mark in paper.marks {
    for variant in mark.explanations {
      if not findings.any(finding => finding.variant == variant) {
        findings.push(weigh(paper, variant))
      }
    }
  }

  if findings.size <= 1 { return findings }
  findings.sort_by(finding => -finding.weight())

  // The steps that are explained by better findings than this one, and by any so far.
  var settled = StepSet.new(), seen = StepSet.new(), weight = findings[0].weight()
  findings.retain(finding => {
    if finding.weight() < weight { (settled, weight) = (seen, finding.weight()) }
    seen.add_all(finding.explained)
    not settled.has_all(finding.explained)
  })

  findings
}

fn weigh(paper: Paper, variant: Variant) -> Finding {
  var explained = StepSet.new(), contradicted = StepSet.new()
  for block in 0..paper.marks.size by 64 {
    // Picking out the rows that matter first saves a branch that can't be predicted for each row.
    marks = paper.marks[block..].first_items(64)
    var left: u64 = 0
    for index, mark in marks {
      left |= u64(Int((not mark.written.has_gaps) & may_misread(variant, mark.instruction.op)))
        << index
    }

    while left != 0 {
      mark = marks[left.trailing_zeros()]
      step = block + left.trailing_zeros() + 1
      reproduces =
        paper.program.step(mark.before, variant) is some(row) and row.is_same(mark.written.row)
      explained.push_if(reproduces & (mark.verdict == :slip), step)
      contradicted.push_if((not reproduces) & mark.written.row.is_same(mark.expected), step)
      left &= left - 1
    }
  }

  Finding { variant, explained, contradicted }
}

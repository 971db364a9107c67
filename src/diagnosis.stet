// Weighs a paper's explanations against the whole paper. One row may fit several misunderstandings,
// or fit one by chance, and the other rows show which the student really has.
import ./explaining { may_misread }
import ./marking { Paper }
import ./misunderstandings { Variant }

pub data Finding {
  variant: Variant,

  // The wrong steps that the variant reproduces.
  explained: List<Int>,

  // The steps that the student got right, and the variant wouldn't have.
  contradicted: List<Int>,
}

fn Finding.weight(self) -> Int { @explained.size - @contradicted.size }

pub fn Finding.is_likely(self) -> Bool { @weight() > 0 }

// Returns the findings that are the best, or tie for best, for some wrong step. The best are first.
pub fn diagnose(paper: Paper) -> List<Finding> {
  var offered = List<Variant>()
  for mark in paper.marks {
    for variant in mark.explanations { offered.push_unique(variant) }
  }

  var findings = offered.map(variant => weigh(paper, variant))
  if findings.size <= 1 { return findings }
  findings.sort_by(finding => -finding.weight())

  var best_weights = List.filled(paper.marks.size + 1, Int.min_value())
  for finding in findings {
    for step in finding.explained {
      best_weights[step] = max(best_weights[step], finding.weight())
    }
  }

  findings.retain(finding => finding.explained.any(step => best_weights[step] == finding.weight()))
  findings
}

fn weigh(paper: Paper, variant: Variant) -> Finding {
  var explained = List<Int>(), contradicted = List<Int>()
  for index, mark in paper.marks {
    if mark.written.has_gaps or not may_misread(variant, mark.instruction.op) { continue }
    reproduces = paper.program.step(mark.before, variant) == mark.written.row
    if reproduces and mark.verdict == :slip { explained.push(index + 1) }
    if not reproduces and mark.written.row == mark.expected { contradicted.push(index + 1) }
  }

  Finding { variant, explained, contradicted }
}

// Weighs a paper's explanations against the whole paper. One row may fit several misunderstandings,
// or fit one by chance, and the other rows show which the student really has.
import ./explaining { may_misread }
import ./marking { Mark, Paper, could_follow }
import ./misunderstandings { Variant }
import ./step_set { StepSet }

pub data Finding {
  variant: Variant,

  // The wrong steps that the variant reproduces.
  explained: StepSet,

  // The steps that the student got right, and the variant wouldn't have.
  contradicted: StepSet,
}

fn Finding.weight(self) -> Int { @explained.size() - @contradicted.size() }

pub fn Finding.is_likely(self) -> Bool { @weight() > 0 }

// The student wrote a complete, wrong row at this step, and the variant gives it in every box.
spec fn explains(paper: Paper, variant: Variant, step: Int) -> Bool {
  paper.marks.get(step - 1) is some(mark)
    and not mark.written.has_blanks()
    and mark.verdict == :slip
    and paper.program.step(mark.before, variant) == mark.written.row
}

// The student wrote the whole of the expected row at this step, and the variant wouldn't have.
spec fn contradicts(paper: Paper, variant: Variant, step: Int) -> Bool {
  paper.marks.get(step - 1) is some(mark)
    and not mark.written.has_blanks()
    and mark.written.row == mark.expected
    and paper.program.step(mark.before, variant) != mark.written.row
}

spec fn names_its_steps(paper: Paper, finding: Finding) -> Bool {
  every step: Int {
    finding.explained.has(step) == explains(paper, finding.variant, step)
      and finding.contradicted.has(step) == contradicts(paper, finding.variant, step)
  }
}

// How many more rows the variant explains than it's contradicted by.
spec fn lead_of(paper: Paper, variant: Variant) -> Int {
  indexes = range_list(0, paper.marks.size)
  indexes.count(index => explains(paper, variant, index + 1))
    - indexes.count(index => contradicts(paper, variant, index + 1))
}

// No finding rests on a row that could follow rightly from the student's blanks. Nor does that row
// count against one, unless it's the expected row.
pub proof fn blanks_are_no_evidence(paper: Paper, finding: Finding, step: Size) {
  require names_its_steps(paper, finding), 2 <= step <= paper.marks.size

  spec mark = paper.marks[step - 1]

  require could_follow(paper.program, paper.marks[step - 2].written, mark.written.row)

  claim mark.explanations.is_empty() and not finding.explained.has(step)
  claim mark.written.row == mark.expected or not finding.contradicted.has(step)
}

// Returns the findings that are the best, or tie for best, for some wrong step. The best are first.
pub fn diagnose(paper: Paper) -> List<Finding> {
  claim every finding in result { names_its_steps(paper, finding) }
  claim every finding in result { finding.is_likely() == (lead_of(paper, finding.variant) > 0) }

  var findings = List<Finding>()
  for mark in paper.marks {
    for variant in mark.explanations {
      if not findings.any(finding => finding.variant == variant) {
        findings.push(weigh(paper, variant))
      }
    }
  }

  if findings.size <= 1 { return findings }
  findings.sort_by(finding => -finding.weight())

  // The steps that are explained by better findings than this one, and by any so far.
  var settled = StepSet.new(), seen = StepSet.new(), weight = findings[0].weight()
  findings.retain(finding => {
    if finding.weight() < weight { (settled, weight) = (seen, finding.weight()) }
    seen.add_all(finding.explained)
    not settled.has_all(finding.explained)
  })

  findings
}

fn weigh(paper: Paper, variant: Variant) -> Finding {
  claim result.variant == variant and names_its_steps(paper, result)
  claim result.weight() == lead_of(paper, variant)

  var explained = StepSet.new(), contradicted = StepSet.new()
  for block in 0..paper.marks.size by 64 {
    invariant explained.is_counted(paper.marks.size) and contradicted.is_counted(paper.marks.size)
    invariant every step: Int {
      explained.has(step) == (step <= block and explains(paper, variant, step))
        and contradicted.has(step) == (step <= block and contradicts(paper, variant, step))
    }

    // Picking out the rows that matter first saves a branch that can't be predicted for each row.
    marks = paper.marks[block..].first_items(64)
    var left: u64 = 0
    for index, mark in marks {
      invariant every i in 0..64 {
        has_bit(left, i) == (i < index and matters(marks[i], variant))
      }

      left |= u64(Int((not mark.written.has_blanks()) & may_misread(variant, mark.instruction.op)))
        << index
    }

    prove every i in 0..64 {
      if explains(paper, variant, block + i + 1) or contradicts(paper, variant, block + i + 1) {
        has_bit(left, i)
      }
    } by {
      only_some_rows_matter(paper, variant, block + i)
    }

    while left != 0 {
      invariant every i in 0..64 {
        if has_bit(left, i) { i < marks.size and not marks[i].written.has_blanks() }
      }

      invariant explained.is_counted(paper.marks.size) and contradicted.is_counted(paper.marks.size)
      invariant every each: Int {
        is_done = each <= block or (each <= block + 64 and not has_bit(left, each - block - 1))
        explained.has(each) == (is_done and explains(paper, variant, each))
          and contradicted.has(each) == (is_done and contradicts(paper, variant, each))
      }

      proof lowest_bit_is_cleared(left)
      mark = marks[left.trailing_zeros()]
      step = block + left.trailing_zeros() + 1
      reproduces =
        paper.program.step(mark.before, variant) is some(row) and row.is_same(mark.written.row)
      explained.push_if(reproduces & (mark.verdict == :slip), step)
      contradicted.push_if((not reproduces) & mark.written.row.is_same(mark.expected), step)
      left &= left - 1
    }
  }

  Finding { variant, explained, contradicted }
}

spec fn matters(mark: Mark, variant: Variant) -> Bool {
  not mark.written.has_blanks() and may_misread(variant, mark.instruction.op)
}

proof fn only_some_rows_matter(paper: Paper, variant: Variant, index: Int) {
  require explains(paper, variant, index + 1) or contradicts(paper, variant, index + 1)

  claim 0 <= index < paper.marks.size and matters(paper.marks[index], variant)

  mark = paper.marks[index]
  explaining.reads_it_rightly(paper.program, mark.before, mark.instruction.op, variant)
}

proof fn lowest_bit_is_cleared(bits: u64) {
  require bits != 0

  claim bits.trailing_zeros() < 64 and has_bit(bits, bits.trailing_zeros())
  claim every i in 0..64 {
    has_bit(bits & (bits - 1), i) == (has_bit(bits, i) and i != bits.trailing_zeros())
  }
}

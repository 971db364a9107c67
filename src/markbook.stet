// The papers that count in a markbook, which is one for each student and sheet.
import ./class_tally { Tally }
import ./diagnosis { Finding }
import ./marking { Paper }
import ./names { Name, name_key, single_spaced }
import ./scoring { Score }
import ./sheet_code { Code }

// What the report and the tally need of a paper. The name has single spaces.
pub data Outcome {
  name: Name,
  code: Code,
  score: Score,
  is_flawless: Bool,
  findings: List<Finding>,
}

// Papers with the same identity replace each other. It's also the order of the report.
type Identity = (List<u8>, Code)

fn identity_of(name: [u8], code: Code) -> Identity { (name_key(name), code) }

pub type Markbook { outcomes: Map<Identity, Outcome> = Map() }

pub fn Markbook.new() -> Markbook { Markbook {} }

pub fn Markbook.has(self, name: [u8], code: Code) -> Bool { @outcomes.has(identity_of(name, code)) }

pub fn Markbook.add(edit self, name: [u8], code: Code, paper: Paper, findings: [Finding]) {
  spec own = identity_of(name, code)
  claim if paper.marks.is_empty() and (old @outcomes).has(own) {
    @outcomes == old @outcomes
  } else {
    @outcomes.get(own) is some(kept)
      and kept.score == scoring.score(paper)
      and kept.findings == findings
  }

  // Nobody else's paper is lost or changed.
  claim every other: Identity {
    if other != own { @outcomes.get(other) == (old @outcomes).get(other) }
  }

  // Typing no rows is how the teacher backs out of replacing a paper.
  if paper.marks.is_empty() and @has(name, code) { return }
  @outcomes[identity_of(name, code)] = Outcome {
    name: single_spaced(name),
    code,
    score: scoring.score(paper),
    is_flawless: paper.is_flawless(),
    findings,
  }
}

pub fn Markbook.in_order(self) -> List<Outcome> {
  @outcomes.keys().sorted().map(identity => copy @outcomes[identity])
}

pub fn Markbook.tally(self) -> Tally {
  var tally = Tally.new()
  for outcome in @in_order() {
    tally.add(outcome.name, outcome.is_flawless, outcome.findings)
  }

  tally
}

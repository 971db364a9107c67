// Turns a marked paper into a score.
import ./fairness { is_carried_on, is_on_key }
import ./marking { Paper }

pub type Extent =
  | full        // No row is missing, or a slip ended the trace halfway or later.
  | short       // A slip ended the trace before halfway.
  | unfinished  // The student stopped early, with an instruction still to run.

pub data Score { points: Size, out_of: Size, extent: Extent }

pub fn score(paper: Paper) -> Score {
  spec missing = max(paper.key.size - paper.marks.size, 0)
  spec is_unfinished = missing > 0 and has_a_step_left(paper)
  spec cost = paper.slips() + if is_unfinished { missing } else { 0 }
  claim result.out_of == paper.key.size and result.points == max(paper.key.size - cost, 0)
  claim (result.extent == :unfinished) == is_unfinished
  claim (result.extent == :short) == (not is_unfinished and 2 * paper.marks.size < paper.key.size)

  extent = extent_of(paper)
  rows = if extent == :unfinished { paper.marks.size } else { paper.key.size }
  Score { points: max(rows - paper.slips(), 0), out_of: paper.key.size, extent }
}

// The processor could go on from the student's last row.
spec fn has_a_step_left(paper: Paper) -> Bool {
  if paper.marks.last() is some(last) {
    paper.program.step(last.written.row) is not none
  } else {
    true
  }
}

fn extent_of(paper: Paper) -> Extent {
  if paper.marks.size >= paper.key.size { return :full }

  // A blank Next already holds the expected one.
  next = paper.marks.last()?.written.row.next else return :unfinished
  if paper.program.fetch(next) is some(instruction) and instruction.op != :halt {
    return :unfinished
  }

  if 2 * paper.marks.size < paper.key.size { :short } else { :full }
}

// One wrong row costs one point, wherever it sends a student who goes on rightly from it. They stop
// when the program does, or when they've filled the sheet, which has room for the key.
pub proof fn one_wrong_row_costs_one_point(paper: Paper, wrong: Size, sheet_rows: Size) {
  require wrong < paper.marks.size, not is_on_key(paper, wrong)
  require every i in 0..wrong { is_on_key(paper, i) }
  require every i in wrong + 1..paper.marks.size { is_carried_on(paper, i) or is_on_key(paper, i) }
  require paper.key.size <= sheet_rows, paper.marks.size == sheet_rows or not has_a_step_left(paper)

  claim score(paper).points == paper.key.size - 1

  fairness.one_slip_counts_once(paper, wrong)
}

// Nobody gets every point by stopping early or by jumping to HALT.
pub proof fn only_a_flawless_paper_gets_every_point(paper: Paper) {
  require not paper.key.is_empty()

  claim (score(paper).points == paper.key.size) == paper.is_flawless()

  if paper.slips() == 0 { fairness.stays_on_key(paper, paper.marks.size) }
}

// Every key has a row, since every program starts with LDA.
pub fn Score.percent(self) -> Int { divide_to_nearest(100 * @points, @out_of) }

// The mean of the rounded percentages, or none if there are none.
pub fn mean_percent(scores: [Score]) -> Int? {
  if scores.is_empty() { return none }
  divide_to_nearest(scores.sum(each => each.percent()), scores.size)
}

fn divide_to_nearest(total: Size, count: Size) -> Int {
  require count > 0

  // It's within a half of the exact quotient, and a half goes up.
  claim (2 * result - 1) * count <= 2 * total < (2 * result + 1) * count

  (2 * total + count) / (2 * count)
}

// Turns a marked paper into a score.
import ./marking { Paper }

pub type Extent =
  | full        // No row is missing, or a slip ended the trace halfway or later.
  | short       // A slip ended the trace before halfway.
  | unfinished  // The student stopped early, with an instruction still to run.

pub data Score { points: Size, out_of: Size, extent: Extent }

pub fn score(paper: Paper) -> Score {
  spec missing = max(paper.key.size - paper.marks.size, 0)
  spec is_unfinished = missing > 0 and has_a_step_left(paper)
  spec cost = paper.slips() + if is_unfinished { missing } else { 0 }
  claim result.out_of == paper.key.size and result.points == max(paper.key.size - cost, 0)
  claim (result.extent == :unfinished) == is_unfinished
  claim (result.extent == :short) == (not is_unfinished and 2 * paper.marks.size < paper.key.size)

  extent = extent_of(paper)
  rows = if extent == :unfinished { paper.marks.size } else { paper.key.size }
  Score { points: max(rows - paper.slips(), 0), out_of: paper.key.size, extent }
}

// The processor could go on from the student's last row.
spec fn has_a_step_left(paper: Paper) -> Bool {
  if paper.marks.last() is some(last) {
    paper.program.step(last.written.row) is not none
  } else {
    true
  }
}

fn extent_of(paper: Paper) -> Extent {
  if paper.marks.size >= paper.key.size { return :full }

  // A blank Next already holds the expected one.
  next = paper.marks.last()?.written.row.next else return :unfinished
  if paper.program.fetch(next) is some(instruction) and instruction.op != :halt {
    return :unfinished
  }

  if 2 * paper.marks.size < paper.key.size { :short } else { :full }
}

// Every key has a row, since every program starts with LDA.
pub fn Score.percent(self) -> Int { divide_to_nearest(100 * @points, @out_of) }

// The mean of the rounded percentages, or none if there are none.
pub fn mean_percent(scores: [Score]) -> Int? {
  if scores.is_empty() { return none }
  divide_to_nearest(scores.sum(each => each.percent()), scores.size)
}

fn divide_to_nearest(total: Size, count: Size) -> Int {
  require count > 0

  // It's within a half of the exact quotient, and a half goes up.
  claim (2 * result - 1) * count <= 2 * total < (2 * result + 1) * count

  (2 * total + count) / (2 * count)
}

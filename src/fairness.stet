// Proofs that marking is fair, in terms of the rows that the student wrote. Nothing here runs.
must only panic explicitly

import ./machine { Row, follows_the_rules }
import ./marking { Entry, Paper, could_follow }

pub spec fn is_on_key(paper: Paper, index: Int) -> Bool {
  paper.marks.get(index) is some(mark)
    and not mark.written.has_blanks()
    and paper.key.get(index) == mark.written.row
}

// The row is one right step on from the one that the student wrote above it, which may have had
// anything in its blanks.
pub spec fn is_carried_on(paper: Paper, index: Int) -> Bool {
  paper.marks.get(index - 1) is some(above)
    and paper.marks.get(index) is some(mark)
    and not mark.written.has_blanks()
    and could_follow(paper.program, above.written, mark.written.row)
}

// Nobody leaves the key without losing a mark.
pub proof fn first_wrong_row_is_a_slip(paper: Paper, wrong: Size) {
  require wrong < paper.marks.size, not is_on_key(paper, wrong)
  require wrong == 0 or is_on_key(paper, wrong - 1)

  claim paper.marks[wrong].verdict == :slip
}

// A student who goes on by the printed rules loses nothing more, whatever they wrote above.
pub proof fn following_the_sheet_is_no_slip(paper: Paper, index: Size) {
  require 0 < index < paper.marks.size, not paper.marks[index].written.has_blanks()

  spec above = paper.marks[index - 1].written.row
  spec row = paper.marks[index].written.row

  require paper.program.fetch(above.next) is some(instruction)
    and instruction.op != :halt
    and follows_the_rules(instruction, above, row)

  claim paper.marks[index].verdict != :slip

  machine.step_follows_the_rules(paper.program, above, row)
}

// One wrong or unreadable row costs exactly one mark, whether the student goes on from it or back
// to the key.
pub proof fn one_slip_counts_once(paper: Paper, wrong: Size) {
  require wrong < paper.marks.size, not is_on_key(paper, wrong)
  require every i in 0..wrong { is_on_key(paper, i) }
  require every i in wrong + 1..paper.marks.size { is_carried_on(paper, i) or is_on_key(paper, i) }

  claim paper.slips() == 1

  first_wrong_row_is_a_slip(paper, wrong)
  prove every i, mark in paper.marks { (mark.verdict == :slip) == (i == wrong) }
}

// A student who miscopies a row, and works out the next from what they meant, doesn't lose a mark
// for both, even if they had already left the key.
pub proof fn miscopy_is_forgiven(paper: Paper, miscopied: Size, meant: Row) {
  require 0 < miscopied < paper.marks.size - 1
  require paper.program.step(paper.marks[miscopied - 1].written.row) == meant
  require paper.program.step(meant) == paper.marks[miscopied + 1].written.row
  require not paper.marks[miscopied + 1].written.has_blanks()

  claim paper.marks[miscopied].verdict != :slip or paper.marks[miscopied + 1].verdict != :slip
}

// A paper is called finished without a slip exactly if it has the key's rows, and no others.
pub proof fn flawless_paper_is_the_key(paper: Paper) {
  require not paper.key.is_empty()

  claim paper.is_flawless()
    == (paper.marks.size == paper.key.size and every i in 0..paper.key.size { is_on_key(paper, i) })

  if paper.slips() == 0 { stays_on_key(paper, paper.marks.size) }
}

pub proof fn stays_on_key(paper: Paper, rows: Size) {
  require rows <= paper.marks.size, every mark in paper.marks { mark.verdict != :slip }

  claim rows <= paper.key.size and every i in 0..rows { is_on_key(paper, i) }

  if rows > 0 { stays_on_key(paper, rows - 1) }
}

// A lemma can't edit a paper, so the last two are ordinary functions. They're here for their
// claims, and nothing calls them.

// Typing any row and then undo leaves the paper as it was, so each further undo goes back one more.
pub fn undo_takes_back_the_typed_row(paper: Paper, written: Entry) -> Bool {
  claim result

  var later = copy paper
  typed = later.enter(written)
  later.undo() == typed and later == paper
}

// A book keeps only the rows that were marked, and those get the same marks without the others.
pub fn marked_rows_give_the_same_marks(paper: Paper, rows: [Entry]) -> Bool {
  claim result

  var typed = copy paper, reread = copy paper
  for written in rows {
    invariant typed.marks == reread.marks

    prove typed.before == reread.before and typed.expected == reread.expected
    prove typed.is_past_halt(written) == reread.is_past_halt(written)
    if typed.enter(written) == :marked { _ = reread.enter(written) }
  }

  typed.marks == reread.marks
}

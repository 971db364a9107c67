// Marks one student's trace a row at a time, from the student's own values. fairness.stet proves
// what that adds up to for a whole paper.
must only panic explicitly

import ./blanks { Blanks, no_blanks }
import ./explaining { are_the_simplest, explain }
import ./machine { Instruction, Program, Row }
import ./misunderstandings { Variant }
import ./tracing { is_key_of, row_before }

// A row of the student's. Each blank or unreadable box holds the expected value.
pub data Entry { row: Row, blanks: Blanks = no_blanks }

pub fn Entry.has_blanks(self) -> Bool { @blanks != no_blanks }

pub type Verdict =
  | right    // It matches the key.
  | follows  // It's right, given the student's earlier slips and what could be in their blanks.
  | slip

pub data Mark {
  before: Row,
  expected: Row,
  written: Entry,

  // The one at `before.next`, unless the row is right because the student went on from elsewhere.
  instruction: Instruction,

  verdict: Verdict,
  explanations: List<Variant>,
}

pub type Paper {
  pub readonly program: Program,
  pub readonly key: List<Row>,
  pub readonly marks: List<Mark> = [],

  // For each row that was typed and not marked, how many marks there were then. Rows can be marked
  // after it, if a wrong Next was HALT's.
  unmarked: List<Size> = [],

  // The row that the student's next one is worked out from.
  pub readonly before: Row = Row {},

  // What their next row should be, or none if no more can be marked.
  pub readonly expected: Row?,
}
  claim is_key_of(@program, @key)
  claim every method { @program == old @program and @key == old @key }
  claim @unmarked.is_sorted() and every count in @unmarked { count <= @marks.size }
  claim @before == row_to_go_on_from(@program, @marks) and @expected == @program.step(@before)
  claim (@expected is not none) == runs_at(@program, @before.next)

  // Each row is expected to be one real step on from the student's own values.
  claim every i, mark in @marks {
    (if i == 0 {
      mark.before == Row {}
    } else {
      goes_on_from(@program, @marks[i - 1], mark.before)
    }) and @program.step(mark.before) == mark.expected
  }

  // A slip, or the expected row, is beside the instruction that was expected.
  claim every mark in @marks {
    if mark.verdict == :slip or mark.written.row == mark.expected {
      @program.fetch(mark.before.next) == mark.instruction
    }
  }

  // A row is a slip unless it's complete, and is the key's, the expected one or a recovery, or
  // follows from some values in the blanks just above it.
  claim every i, mark in @marks {
    (row, has_blanks) = (mark.written.row, mark.written.has_blanks())
    is_on_key = @key.get(i) == row
    recovers =
      i > 0 and @marks[i - 1].verdict == :slip and @program.step(@marks[i - 1].expected) == row
    follows = row == mark.expected or recovers or filled_above(@program, @marks, i) is not none
    match mark.verdict {
      :right => not has_blanks and is_on_key
      :follows => not has_blanks and not is_on_key and follows
      :slip => has_blanks or not (is_on_key or follows)
    }
  }

  // A row that's called right is what the instruction beside it gives, from the student's last row,
  // from what that should have been, from the key's, or from their last with its blanks filled.
  claim every i, mark in @marks {
    mark.verdict == :slip
      or is_worked_from(@program, mark.before, mark)
      or (i > 0 and is_worked_from(@program, @marks[i - 1].expected, mark))
      or (i < @key.size and is_worked_from(@program, row_before(@key, i), mark))
      or (filled_above(@program, @marks, i) is some(row) and is_worked_from(@program, row, mark))
  }

  // An explanation reproduces the whole of a wrong row.
  claim every mark in @marks {
    every variant in mark.explanations {
      mark.verdict == :slip
        and not mark.written.has_blanks()
        and @program.step(mark.before, variant) == mark.written.row
    }
  }

  // A complete, wrong row gets every single misunderstanding that fits, or else every pair.
  claim every mark in @marks {
    if mark.verdict == :slip and not mark.written.has_blanks() {
      are_the_simplest(@program, mark.before, mark.written.row, mark.explanations)
    }
  }

  // Nobody loses a mark for a row that follows from their last one, or that's on the key.
  claim every i, mark in @marks {
    if mark.verdict == :slip and not mark.written.has_blanks() {
      @program.step(if i == 0 { Row {} } else { @marks[i - 1].written.row }) != mark.written.row
        and @key.get(i) != mark.written.row
    }
  }

  // Nor for one that could follow from their last one, whatever was in its blanks.
  claim every i, mark in @marks {
    if i > 0 and mark.verdict == :slip and not mark.written.has_blanks() {
      not could_follow(@program, @marks[i - 1].written, mark.written.row)
    }
  }

  // However a student got to HALT, they lose no mark for a row that only repeats their registers
  // and flags there, or that has blanks.
  claim every i, mark in @marks {
    if i > 0 and mark.verdict == :slip and @program.halts_at(@marks[i - 1].written.row.next) {
      not mark.written.has_blanks()
        and Row { ..mark.written.row, next: 0 } != Row { ..@marks[i - 1].written.row, next: 0 }
    }
  }

// The row is one right step on from the one above, with some value in each of that one's blanks.
pub spec fn could_follow(program: Program, above: Entry, row: Row) -> Bool {
  any filled: Row { above.blanks.lead_to(program, above.row, filled, row) }
}

// The row that this mark's was worked out from, if some values in the blanks above it give it.
spec fn filled_above(program: Program, marks: [Mark], index: Int) -> Row? {
  above = try marks.get(index - 1)
  mark = try marks.get(index)
  above.written.blanks.fill(program, mark.before, mark.written.row)
}

spec fn is_worked_from(program: Program, above: Row, mark: Mark) -> Bool {
  program.fetch(above.next) == mark.instruction and program.step(above) == mark.written.row
}

spec fn runs_at(program: Program, address: Int) -> Bool {
  0 <= address < 2 * program.size and address % 2 == 0 and program.slots[address / 2].op != :halt
}

// Marking goes on from the student's registers and flags. It goes on from their address too, unless
// they slipped and nothing runs there. Then it's the one that they should have written.
spec fn goes_on_from(program: Program, last: Mark, row: Row) -> Bool {
  own = last.written.row
  is_lost = last.verdict == :slip and not runs_at(program, own.next)
  row == Row { ..own, next: if is_lost { last.expected.next } else { own.next } }
}

pub fn Paper.with_key(program: Program, take key: List<Row>) -> Paper {
  proved require is_key_of(program, key)

  claim result.program == program and result.marks.is_empty()

  var marks = List<Mark>()
  marks.reserve(key.size + spare_rows)
  Paper { program, key, marks, expected: program.step(Row {}) }
}

// A student who takes a wrong turn often writes a few more rows than the key has.
const spare_rows = 8

// Marking goes on from the student's own last row. But nothing follows from a wrong address where
// no instruction runs, so there the expected one is used.
fn row_to_go_on_from(program: Program, marks: [Mark]) -> Row {
  claim if marks.last() is some(last) {
    result == Row { ..last.written.row, next: result.next }
      and if program.step(last.written.row) is not none { result == last.written.row }
  } else {
    result == Row {}
  }

  claim if marks.last() is some(last) { goes_on_from(program, last, result) }

  last = marks.last() else return Row {}
  own = last.written.row
  if last.verdict == :slip and program.step(own) is none {
    Row { ..own, next: last.expected.next }
  } else {
    own
  }
}

// Why a row is right, if it is.
table Reason   | verdict: Verdict {
  on_key       | :right
  as_expected  | :follows
  recovery     | :follows
  fills_blanks | :follows
  wrong        | :slip
}

// The address is that of the row's instruction. If the row is right but isn't the expected one, the
// last Next may have been miscopied or blank, so it's the address that the student meant.
type Judgement { reason: Reason, address: Int }

inline fn Paper.judge(self, written: Entry) -> Judgement {
  wrong = Judgement { reason: :wrong, address: @before.next }
  if written.has_blanks() { return wrong }

  row = written.row
  is_expected = @expected == row
  if @key.get(@marks.size) == row {
    above = if is_expected { @before } else { row_before(@key, @marks.size) }
    return Judgement { reason: :on_key, address: above.next }
  }

  if is_expected {
    return Judgement { reason: :as_expected, address: @before.next }
  }

  // A student who miscopies a row, and carries on from what they meant, has made only one slip.
  last = @marks.last() else return wrong
  if last.verdict == :slip and @program.step(last.expected) == row {
    return Judgement { reason: :recovery, address: last.expected.next }
  }

  if not last.written.has_blanks() { return wrong }
  filled = last.written.blanks.fill(@program, @before, row) else return wrong
  Judgement { reason: :fills_blanks, address: filled.next }
}

// Whether this row comes after the end of the student's trace, and so isn't marked. A wrong Next
// that is HALT's may only have been miscopied, so there a row that goes on is still marked.
pub inline fn Paper.is_past_halt(self, written: Entry) -> Bool {
  claim if @expected is none { result }

  // While there are rows to come, only a wrong one goes unmarked, and only at the student's HALT.
  claim if result and @expected is not none {
    @marks.last() is some(last)
      and @program.halts_at(last.written.row.next)
      and @judge(written).reason is :wrong | :fills_blanks
      and (written.has_blanks()
        or written.row == Row { ..last.written.row, next: written.row.next })
  }

  if @expected is none { return true }
  own = @marks.last()?.written.row else return false

  // A row for HALT is known as if any blanks above it held the expected values.
  @program.halts_at(own.next)
    and (written.has_blanks() or written.row == Row { ..own, next: written.row.next })
    and @judge(written).reason is :wrong | :fills_blanks
}

pub type TypedRow = marked | unmarked

// Takes the next row that's typed, and marks it unless it's past HALT.
pub inline fn Paper.enter(edit self, written: Entry) -> TypedRow {
  claim (result == :unmarked) == (old self).is_past_halt(written)
  claim @marks.size == (old @marks).size + Int(result == :marked)

  if @is_past_halt(written) {
    @unmarked.push(@marks.size)
    return :unmarked
  }

  @add(written)
  :marked
}

pub fn Paper.add(edit self, written: Entry) {
  require not @is_past_halt(written)

  claim @marks.size == (old @marks).size + 1 and @marks[..@marks.size - 1] == old @marks
  claim @unmarked == old @unmarked
  claim @marks.last() is some(mark)
    and mark.written == written
    and mark.before == old @before
    and mark.expected == old @expected
    and mark.verdict == (old self).judge(written).reason.verdict

  before = @before
  expected = @expected else panic("the trace hasn't ended")
  Judgement { reason, address } = @judge(written)
  verdict = reason.verdict
  instruction = @program.fetch(address) else panic("a step has an instruction")
  var explanations = List<Variant>()
  if verdict == :slip and not written.has_blanks() {
    explanations = explain(@program, before, written.row)
  }

  @marks.push(Mark { before, expected, written, instruction, verdict, explanations })
  @before = row_to_go_on_from(@program, @marks)
  @expected = @program.step(@before)
}

// Takes back the last typed row that's still there. Returns none if there isn't one.
pub fn Paper.undo(edit self) -> TypedRow? {
  claim (result is none) == ((old @marks).is_empty() and (old @unmarked).is_empty())
  claim @marks == (old @marks)[..(old @marks).size - Int(result == :marked)]

  if @unmarked.last() == @marks.size {
    _ = @unmarked.pop()
    return :unmarked
  }

  _ = try @marks.pop()
  @before = row_to_go_on_from(@program, @marks)
  @expected = @program.step(@before)
  :marked
}

pub fn Paper.slips(self) -> Int { @marks.count(mark => mark.verdict == :slip) }

pub fn Paper.has_halted(self) -> Bool {
  @marks.last() is some(last) and (@program.halts_at(last.written.row.next) or @expected is none)
}

pub fn Paper.is_flawless(self) -> Bool { @slips() == 0 and @has_halted() }

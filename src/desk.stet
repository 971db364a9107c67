// Follows the teacher's lines: which paper is on the desk, and which sheet it's marked against. It
// prints and keeps nothing, and tells its caller what has happened.
import ./marking { Entry, Paper, TypedRow }
import ./names { Name, read_name }
import ./sheet_code { Found, find_sheet }
import ./typed_lines { PaperLine, kind_of }
import ./typed_rows { parse_row, parse_usual_row }

// Which line was refused, counting from 1, and why.
pub data Refusal { line_number: Size, message: Text }

pub fn Refusal.numbered_message(self) -> Text { "line {@line_number}: {@message}" }

// What's wrong with the line that's being taken.
type Problem { message: Text }

const run_together = "more text follows a CR; save the file with LF or CR LF line endings"

// Where the lines come from.
pub type Origin = terminal | file_or_pipe | book

// A student's paper, with the sheet that it's marked against.
pub type StudentPaper {
  pub readonly sheet: Found,
  pub readonly name: Name,
  pub readonly paper: Paper,
}
  // Rows are marked against that sheet, and no other.
  claim @paper.program == @sheet.sheet.program

pub type Event =
  | started(read StudentPaper)
  | entered(read Paper, TypedRow)
  | taken_back(read Paper, TypedRow)
  | ended(read StudentPaper)

type Stage =
  | no_sheet               // None has been named yet, or the last paper line was refused.
  | between_papers(Found)  // "same" names this sheet.
  | in_paper(StudentPaper)

// The last sheet that was named.
fn sheet_of(stage: Stage) -> Found? {
  match stage {
    :no_sheet => none
    :between_papers(sheet) => sheet
    :in_paper(current) => current.sheet
  }
}

pub type Desk {
  origin: Origin,
  needs_names: Bool,
  stage: Stage = :no_sheet,
  papers_started: Size = 0,
  lines_taken: Size = 0,

  // The teacher has typed "done" at a terminal. Other input is always read to its end.
  pub readonly is_done: Bool = false,
}

pub fn Desk.new(origin: Origin, needs_names: Bool) -> Desk { Desk { origin, needs_names } }

// The paper that's being marked.
pub fn Desk.paper(self) -> read Paper? {
  if @stage is :in_paper(current) { current.paper } else { none }
}

// A paper may end even if the line is refused.
pub inline fn Desk.take_line(edit self, line: [u8], tell: fn(Event)) {
  @lines_taken += 1

  // Most lines are rows, so try that before looking for a command.
  if edit @stage is :in_paper(current)
      and current.paper.expected is some(expected)
      and parse_usual_row(without_return(line), expected) is some(row) {
    typed = current.paper.enter(Entry { row })
    tell(:entered(current.paper, typed))
  } else {
    @take_other_line(line, tell) catch problem {
      fail Refusal { line_number: @lines_taken, message: problem.message }
    }
  }
}

inline fn without_return(line: [u8]) -> [u8] {
  if line.last() == '\r' { line[..line.size - 1] } else { line }
}

fn Desk.take_other_line(edit self, line: [u8], tell: fn(Event)) {
  match kind_of(line) {
    :paper(paper) => @start_paper(paper, tell)
    :undo => @undo(tell)
    :done => match @origin {
      :terminal => @is_done = true
      :file_or_pipe => @finish_paper(tell)
      :book => {}
    }
    :ignored => {}
    :run_together => fail Problem { message: run_together }
    :row => @add_row(line, tell)
  }
}

fn Desk.start_paper(edit self, line: PaperLine, tell: fn(Event)) {
  spec named = if line.code is some(code) { find_sheet(code) } else { sheet_of(old @stage) }
  spec is_name_refused = line.name.utf8() is none or ((old @needs_names) and line.name.is_empty())
  claim sheet_of(@stage) == if line.is_run_together or is_name_refused { none } else { named }
  claim fails == (@stage is :no_sheet)
  claim if succeeds {
    @stage is :in_paper(current) and current.paper.marks.is_empty()
  }

  // The last paper and its sheet are put away before anything can refuse this line, so that the
  // rows that come next can't be marked against them.
  last_sheet = @put_away(tell)

  if line.is_run_together { fail Problem { message: run_together } }
  sheet = named_sheet(line.code, last_sheet)
  name = read_name(line.name, @needs_names, @papers_started + 1) catch problem {
    fail Problem { message: problem.message }
  }

  paper = Paper.with_key(sheet.sheet.program, sheet.key)
  started = StudentPaper { sheet, name, paper }
  tell(:started(started))
  @stage = :in_paper(started)
  @papers_started += 1
}

// The sheet that has this code, or the last one for "same".
fn named_sheet(code: [u8]?, take last: Found?) -> Found {
  found = if code is some(typed) { find_sheet(typed) } else { last }
  found else fail Problem {
    message: if code is some(typed) and not typed.is_empty() {
      "no worksheet has the code {typed.utf8_lossy()}"
    } else {
      "give the code that's on the sheet"
    },
  }
}

fn Desk.add_row(edit self, line: [u8], tell: fn(Event)) {
  :in_paper(current) = edit @stage
    else fail Problem { message: "start a paper first, with: paper CODE NAME" }

  // A row after the end isn't marked, but anything else there is more likely a mistyped command.
  expected = current.paper.expected else current.paper.before
  entry = parse_row(line.utf8_lossy(), expected) catch problem {
    fail Problem { message: problem.message }
  }

  typed = current.paper.enter(entry)
  tell(:entered(current.paper, typed))
}

fn Desk.undo(edit self, tell: fn(Event)) {
  if edit @stage is :in_paper(current) and current.paper.undo() is some(typed) {
    tell(:taken_back(current.paper, typed))
  } else {
    fail Problem { message: "there's no row to take back" }
  }
}

// Ends the paper, if there is one. "same" still names its sheet.
pub fn Desk.finish_paper(edit self, tell: fn(Event)) {
  if @put_away(tell) is some(sheet) { @stage = :between_papers(sheet) }
}

// Ends the paper, if there is one, and takes away the last sheet.
fn Desk.put_away(edit self, tell: fn(Event)) -> Found? {
  match replace(edit @stage, :no_sheet) {
    :no_sheet => none
    :between_papers(sheet) => sheet
    :in_paper(ended) => {
      tell(:ended(ended))
      ended.sheet
    }
  }
}

// The desk as it will be between papers, once this many more lines and papers have been taken.
// `last_code` is the last that any of those papers gave.
pub fn Desk.skipping(self, lines: Size, papers: Size, last_code: [u8]?) -> Desk {
  sheet = if last_code is some(code) { find_sheet(code) } else { sheet_of(@stage) }
  Desk {
    origin: @origin,
    needs_names: @needs_names,
    stage: if sheet is some(found) { :between_papers(found) } else { :no_sheet },
    papers_started: @papers_started + papers,
    lines_taken: @lines_taken + lines,
  }
}

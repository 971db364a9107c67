// A marking session. It takes the teacher's lines, adds its replies to the end of some output, and
// keeps each paper that ends in a markbook or a tally.
import ./class_tally { Tally }
import ./diagnosis { diagnose }
import ./feedback
import ./markbook { Markbook }
import ./marking { Entry, Paper }
import ./names { Name, read_name }
import ./sheet_code { Found }
import ./typed_lines { PaperLine, kind_of }
import ./typed_rows { add_typed_row, parse_row, parse_usual_row }

pub const instructions = """
  paper CODE NAME   starts a student's paper. For CODE, "same" is the last sheet
  44 3 0 1 0 6      a row: A B Z C V Next, with ? for a blank
  ok                the student wrote the expected row
  a=300 c=0         the expected row, apart from these boxes
  undo              takes back the last row
  done              ends the session
  """

// Why a line was refused.
pub data Refusal { message: Text }

// Where a session's lines come from.
pub type Origin = terminal | file_or_pipe | book

// A student's paper, with the sheet that it's marked against.
type StudentPaper { sheet: Found, name: Name, paper: Paper }
  // Rows are marked against that sheet, and no other.
  claim @paper.program == @sheet.sheet.program

type Stage =
  | no_sheet               // None has been named yet, or the last paper line was refused.
  | between_papers(Found)  // "same" names this sheet.
  | in_paper(StudentPaper)

// The last sheet that was named.
spec fn sheet_of(stage: Stage) -> Found? {
  match stage {
    :no_sheet => none
    :between_papers(sheet) => sheet
    :in_paper(current) => current.sheet
  }
}

pub type Session {
  origin: Origin,
  stage: Stage = :no_sheet,
  papers_started: Size = 0,

  // Finished papers go in the book if there is one, and otherwise in the tally.
  pub readonly book: Markbook? = none,
  tally: Tally = Tally.new(),

  // The lines that those papers add to the book's file.
  unsaved: List<u8> = [],

  // The teacher has typed "done" at a terminal. Other input is always read to its end.
  pub readonly is_done: Bool = false,
}

pub fn Session.new(origin: Origin) -> Session { Session { origin } }

pub fn Session.with_book(origin: Origin, take book: Markbook) -> Session {
  Session { origin, book }
}

// There may be something to print even if the line is refused.
pub inline fn Session.take_line(edit self, line: [u8], edit out: List<u8>) {
  // Most lines are rows, so try that before looking for a command.
  if edit @stage is :in_paper(current)
      and current.paper.expected() is some(expected)
      and parse_usual_row(without_return(line), expected) is some(row) {
    mark_row(edit current, Entry { row }, edit out)
  } else {
    @take_other_line(line, edit out)
  }
}

fn Session.take_other_line(edit self, line: [u8], edit out: List<u8>) {
  match kind_of(line) {
    :paper(paper) => @start_paper(paper, edit out)
    :undo => @undo(edit out)
    :done => match @origin {
      :terminal => @is_done = true
      :file_or_pipe => @finish_paper(edit out)
      :book => {}
    }
    :ignored => {}
    :run_together => fail Refusal { message: run_together }
    :row => @add_row(line, edit out)
  }
}

const run_together = "more text follows a CR; save the file with LF or CR LF line endings"

inline fn without_return(line: [u8]) -> [u8] {
  if line.last() == '\r' { line[..line.size - 1] } else { line }
}

// The session as it will be between papers, once this many more have been marked. `last_code` is
// the last that any of them gave. The tally starts again.
pub fn Session.skipping(self, papers: Size, last_code: [u8]?) -> Session {
  stage: Stage = if last_code is some(code) {
    if sheet_code.find_sheet(code) is some(sheet) { :between_papers(sheet) } else { :no_sheet }
  } else if @stage is :in_paper(current) {
    :between_papers(current.sheet)
  } else {
    @stage
  }

  Session { origin: @origin, stage, papers_started: @papers_started + papers }
}

// Returns the tally of the papers that were finished since the last call.
pub fn Session.take_tally(edit self) -> Tally { replace(edit @tally, Tally.new()) }

// Returns the book's lines for the papers that were finished since the last call. They have to be
// saved before the output is printed, since that has their summaries.
pub fn Session.take_unsaved(edit self) -> List<u8> { replace(edit @unsaved, []) }

fn Session.start_paper(edit self, line: PaperLine, edit out: List<u8>) {
  spec named = if line.code is some(code) {
    sheet_code.find_sheet(code)
  } else {
    sheet_of(old @stage)
  }

  spec is_name_refused =
    line.name.utf8() is none or ((old @book) is not none and line.name.is_empty())
  claim sheet_of(@stage) == if line.is_run_together or is_name_refused { none } else { named }
  claim fails == (@stage is :no_sheet)
  claim if succeeds {
    @stage is :in_paper(current) and current.paper.marks.is_empty()
  }

  // The last paper and its sheet are put away before anything can refuse this line, so that the
  // rows that come next can't be marked against them.
  last_sheet = @put_away(edit out)

  if line.is_run_together { fail Refusal { message: run_together } }
  sheet = named_sheet(line.code, last_sheet)
  name = read_name(line.name, @book is not none, @papers_started + 1) catch problem {
    fail Refusal { message: problem.message }
  }

  feedback.add_paper_heading(edit out, name, sheet.code)
  if @book is some(book) and book.has(name, sheet.code) {
    out.extend("      this will replace an earlier paper\n")
  }

  paper = Paper.with_key(sheet.sheet.program, sheet.key)
  @stage = :in_paper(StudentPaper { sheet, name, paper })
  @papers_started += 1
}

// The sheet that has this code, or the last one for "same".
fn named_sheet(code: [u8]?, take last: Found?) -> Found {
  found = if code is some(typed) { sheet_code.find_sheet(typed) } else { last }
  found else fail Refusal {
    message: if code is some(typed) and not typed.is_empty() {
      "no worksheet has the code {typed.utf8_lossy()}"
    } else {
      "give the code that's on the sheet"
    },
  }
}

fn Session.add_row(edit self, line: [u8], edit out: List<u8>) {
  :in_paper(current) = edit @stage
    else fail Refusal { message: "start a paper first, with: paper CODE NAME" }

  // A row after the end isn't marked, but anything else there is more likely a mistyped command.
  expected = current.paper.expected() else current.paper.before()
  entry = parse_row(line.utf8_lossy(), expected) catch problem {
    fail Refusal { message: problem.message }
  }

  mark_row(edit current, entry, edit out)
}

inline fn mark_row(edit current: StudentPaper, entry: Entry, edit out: List<u8>) {
  match current.paper.enter(entry) {
    :marked => feedback.add_last_mark(edit out, current.paper)
    :unmarked => out.extend("      not marked, since the trace has reached HALT\n")
  }
}

fn Session.undo(edit self, edit out: List<u8>) {
  if edit @stage is :in_paper(current) and current.paper.undo() is some(taken) {
    row = if taken == :marked { "step {current.paper.marks.size + 1}" } else { "the unmarked row" }
    out.extend("      {row} is taken back\n")
    return
  }

  fail Refusal { message: "there's no row to take back" }
}

// Ends the paper, if there is one. "same" still names its sheet.
pub fn Session.finish_paper(edit self, edit out: List<u8>) {
  if @put_away(edit out) is some(sheet) { @stage = :between_papers(sheet) }
}

// Ends the paper, if there is one, and takes away the last sheet.
fn Session.put_away(edit self, edit out: List<u8>) -> Found? {
  match replace(edit @stage, :no_sheet) {
    :no_sheet => none
    :between_papers(sheet) => sheet
    :in_paper(ended) => {
      @keep(ended, edit out)
      ended.sheet
    }
  }
}

fn Session.keep(edit self, ended: StudentPaper, edit out: List<u8>) {
  StudentPaper { sheet, name, paper } = ended
  findings = diagnose(paper)
  if edit @book is some(book) {
    book.add(name, sheet.code, paper, findings)
    @unsaved.extend(concat(["paper ", sheet.code, " ", name, "\n"]))
    for mark in paper.marks { add_typed_row(edit @unsaved, mark.written) }
  } else {
    @tally.add(name, paper.is_flawless(), findings)
  }

  feedback.add_paper_summary(edit out, name, paper, findings)
}

// Shows the expected row, so that the teacher only has to compare it with the paper.
pub fn Session.prompt(self) -> Text {
  :in_paper(current) = @stage else return "> "
  expected = current.paper.expected() else return "At HALT. Next paper, or done > "
  "{feedback.expected_line(current.paper, expected)}  ? "
}

// A marking session, which takes the teacher's lines and returns what to print.
import ./class_tally { Tally }
import ./diagnosis { diagnose }
import ./feedback
import ./markbook { Markbook }
import ./marking { Entry, Paper }
import ./names { Name, read_name }
import ./sheet_code { Found }
import ./typed_lines { PaperLine, kind_of }
import ./typed_rows { add_typed_row, parse_row, parse_usual_row }

pub const instructions = """
  paper CODE NAME   starts a student's paper. For CODE, "same" is the last sheet
  44 3 0 1 0 6      a row: A B Z C V Next, with ? for a blank
  ok                the student wrote the expected row
  a=300 c=0         the expected row, apart from these boxes
  undo              takes back the last row
  done              ends the session
  """

// Why a line was refused.
pub data Refusal { message: Text }

// Where a session's lines come from.
pub type Origin = terminal | file_or_pipe | book

pub type Session {
  origin: Origin,
  sheet: Found? = none,

  // The paper that's being marked, and whose it is.
  paper: Paper? = none,
  name: Name = [],

  papers_started: Size = 0,

  // Finished papers go in the book if there is one, and otherwise in the tally.
  pub readonly book: Markbook? = none,
  tally: Tally = Tally.new(),

  // The lines that those papers add to the book's file.
  unsaved: List<u8> = [],

  // The teacher has typed "done" at a terminal. Other input is always read to its end.
  pub readonly is_done: Bool = false,
}
  // Rows are marked against the last sheet that was named, and no other.
  claim if @paper is some(paper) {
    @sheet is some(found) and paper.program == found.sheet.program
  }

pub fn Session.new(origin: Origin) -> Session { Session { origin } }

pub fn Session.with_book(origin: Origin, take book: Markbook) -> Session {
  Session { origin, book }
}

// There may be something to print even if the line is refused.
pub inline fn Session.take_line(edit self, line: [u8], edit out: List<u8>) {
  // Most lines are rows, so try that before looking for a command.
  if edit @paper is some(paper)
      and paper.expected() is some(expected)
      and parse_usual_row(without_return(line), expected) is some(row) {
    mark_row(edit paper, Entry { row }, edit out)
  } else {
    @take_other_line(line, edit out)
  }
}

fn Session.take_other_line(edit self, line: [u8], edit out: List<u8>) {
  match kind_of(line) {
    :paper(paper) => @start_paper(paper, edit out)
    :undo => @undo(edit out)
    :done => match @origin {
      :terminal => @is_done = true
      :file_or_pipe => @finish_paper(edit out)
      :book => {}
    }
    :ignored => {}
    :run_together => fail Refusal { message: run_together }
    :row => @add_row(line, edit out)
  }
}

const run_together = "more text follows a CR; save the file with LF or CR LF line endings"

inline fn without_return(line: [u8]) -> [u8] {
  if line.last() == '\r' { line[..line.size - 1] } else { line }
}

// The session as it will be between papers, once this many more have been marked. `last_code` is
// the last that any of them gave. The tally starts again.
pub fn Session.skipping(self, papers: Size, last_code: [u8]?) -> Session {
  sheet = if last_code is some(code) { sheet_code.find_sheet(code) } else { @sheet }
  Session { origin: @origin, sheet, papers_started: @papers_started + papers }
}

// Returns the tally of the papers that were finished since the last call.
pub fn Session.take_tally(edit self) -> Tally { replace(edit @tally, Tally.new()) }

// Returns the book's lines for the papers that were finished since the last call. They have to be
// saved before the output is printed, since that has their summaries.
pub fn Session.take_unsaved(edit self) -> List<u8> { replace(edit @unsaved, []) }

fn Session.start_paper(edit self, line: PaperLine, edit out: List<u8>) {
  spec named = if line.code is some(code) { sheet_code.find_sheet(code) } else { old @sheet }
  spec is_name_refused =
    line.name.utf8() is none or ((old @book) is not none and line.name.is_empty())
  claim @sheet == if line.is_run_together or is_name_refused { none } else { named }
  claim fails == (@sheet is none)
  claim if succeeds { @paper is some(paper) and paper.marks.is_empty() }

  // The last paper and its sheet are put away before anything can refuse this line, so that the
  // rows that come next can't be marked against them.
  @finish_paper(edit out)
  last_sheet = @sheet.take()

  if line.is_run_together { fail Refusal { message: run_together } }
  found = named_sheet(line.code, last_sheet)
  @name = read_name(line.name, @book is not none, @papers_started + 1) catch problem {
    fail Refusal { message: problem.message }
  }

  @papers_started += 1
  feedback.add_paper_heading(edit out, @name, found.code)
  if @book is some(book) and book.has(@name, found.code) {
    out.extend("      this will replace an earlier paper\n")
  }

  @paper = Paper.with_key(found.sheet.program, found.key)
  @sheet = found
}

// The sheet that has this code, or the last one for "same".
fn named_sheet(code: [u8]?, take last: Found?) -> Found {
  found = if code is some(typed) { sheet_code.find_sheet(typed) } else { last }
  found else fail Refusal {
    message: if code is some(typed) and not typed.is_empty() {
      "no worksheet has the code {typed.utf8_lossy()}"
    } else {
      "give the code that's on the sheet"
    },
  }
}

fn Session.add_row(edit self, line: [u8], edit out: List<u8>) {
  edit paper = @paper else fail Refusal { message: "start a paper first, with: paper CODE NAME" }

  // A row after the end isn't marked, but anything else there is more likely a mistyped command.
  entry = parse_row(line.utf8_lossy(), paper.expected() else paper.before()) catch problem {
    fail Refusal { message: problem.message }
  }

  mark_row(edit paper, entry, edit out)
}

inline fn mark_row(edit paper: Paper, entry: Entry, edit out: List<u8>) {
  match paper.enter(entry) {
    :marked => feedback.add_last_mark(edit out, paper)
    :unmarked => out.extend("      not marked, since the trace has reached HALT\n")
  }
}

fn Session.undo(edit self, edit out: List<u8>) {
  if edit @paper is some(paper) and paper.undo() is some(taken) {
    row = if taken == :marked { "step {paper.marks.size + 1}" } else { "the unmarked row" }
    out.extend("      {row} is taken back\n")
    return
  }

  fail Refusal { message: "there's no row to take back" }
}

pub fn Session.finish_paper(edit self, edit out: List<u8>) {
  paper = @paper.take() else return
  findings = diagnose(paper)
  if edit @book is some(book) {
    code = @sheet?.code else panic("a paper has a sheet")
    book.add(@name, code, paper, findings)
    @unsaved.extend(concat(["paper ", code, " ", @name, "\n"]))
    for mark in paper.marks { add_typed_row(edit @unsaved, mark.written) }
  } else {
    @tally.add(@name, paper.is_flawless(), findings)
  }

  feedback.add_paper_summary(edit out, @name, paper, findings)
}

// Shows the expected row, so that the teacher only has to compare it with the paper.
pub fn Session.prompt(self) -> Text {
  paper = @paper else return "> "
  expected = paper.expected() else return "At HALT. Next paper, or done > "
  "{feedback.expected_line(paper, expected)}  ? "
}

// A marking session. It takes the teacher's lines, adds its replies to the end of some output, and
// keeps each paper that ends in a markbook or a tally.
import ./class_tally { Tally }
import ./desk { Desk, Event, Origin, StudentPaper }
import ./diagnosis { diagnose }
import ./feedback
import ./markbook { Markbook }
import ./typed_rows { add_typed_row }

pub const instructions = """
  paper CODE NAME   starts a student's paper. For CODE, "same" is the last sheet
  44 3 0 1 0 6      a row: A B Z C V Next, with ? for a blank
  ok                the student wrote the expected row
  a=300 c=0         the expected row, apart from these boxes
  undo              takes back the last row
  done              ends the session
  """

pub type Session { pub readonly desk: Desk, records: Records = Records {} }

// Papers that have ended go in the book if there is one, and otherwise in the tally.
type Records {
  book: Markbook? = none,
  tally: Tally = Tally.new(),

  // The lines that those papers add to the book's file.
  unsaved: List<u8> = [],
}

pub fn Session.new(origin: Origin) -> Session {
  Session { desk: Desk.new(origin, needs_names: false) }
}

pub fn Session.with_book(origin: Origin, take book: Markbook) -> Session {
  Session { desk: Desk.new(origin, needs_names: true), records: Records { book } }
}

// There may be something to print even if the line is refused.
pub inline fn Session.take_line(edit self, line: [u8], edit out: List<u8>) {
  @desk.take_line(line, event => @records.respond(event, edit out))
}

pub fn Session.finish_paper(edit self, edit out: List<u8>) {
  @desk.finish_paper(event => @records.respond(event, edit out))
}

// Shows the expected row, so that the teacher only has to compare it with the paper.
pub fn Session.prompt(self) -> Text {
  paper = @desk.paper() else return "> "
  expected = paper.expected else return "At HALT. Next paper, or done > "
  "{feedback.expected_line(paper, expected)}  ? "
}

// The same as `Desk.skipping`, for a session with no book. The tally starts again.
pub fn Session.skipping(self, lines: Size, papers: Size, last_code: [u8]?) -> Session {
  Session { desk: @desk.skipping(lines, papers, last_code) }
}

// Returns the tally of the papers that were finished since the last call.
pub fn Session.take_tally(edit self) -> Tally { replace(edit @records.tally, Tally.new()) }

// Returns the book's lines for the papers that were finished since the last call. They have to be
// saved before the output is printed, since that has their summaries.
pub fn Session.take_unsaved(edit self) -> List<u8> { replace(edit @records.unsaved, []) }

inline fn Records.respond(edit self, event: Event, edit out: List<u8>) {
  match event {
    :started(started) => @introduce(started, edit out)
    :entered(paper, :marked) => feedback.add_last_mark(edit out, paper)
    :entered(_, :unmarked) => out.extend("      not marked, since the trace has reached HALT\n")
    :taken_back(paper, :marked) => out.extend("      step {paper.marks.size + 1} is taken back\n")
    :taken_back(_, :unmarked) => out.extend("      the unmarked row is taken back\n")
    :ended(ended) => @keep(ended, edit out)
  }
}

fn Records.introduce(self, started: StudentPaper, edit out: List<u8>) {
  feedback.add_paper_heading(edit out, started.name, started.sheet.code)
  if @book is some(book) and book.has(started.name, started.sheet.code) {
    out.extend("      this will replace an earlier paper\n")
  }
}

fn Records.keep(edit self, ended: StudentPaper, edit out: List<u8>) {
  StudentPaper { sheet, name, paper } = ended
  findings = diagnose(paper)
  if edit @book is some(book) {
    book.add(name, sheet.code, paper, findings)
    @unsaved.extend(concat(["paper ", sheet.code, " ", name, "\n"]))
    for mark in paper.marks { add_typed_row(edit @unsaved, mark.written) }
  } else {
    @tally.add(name, paper.is_flawless(), findings)
  }

  feedback.add_paper_summary(edit out, name, paper, findings)
}

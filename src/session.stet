// A marking session, which takes the teacher's lines and returns what to print.
import ./class_tally { Tally }
import ./diagnosis { diagnose }
import ./feedback
import ./markbook { Markbook }
import ./marking { Entry, Paper }
import ./names { Name, read_name }
import ./sheet_code { Found }
import ./typed_rows { add_typed_row, parse_row, parse_usual_row }

pub const instructions = """
  paper CODE NAME   starts a student's paper. For CODE, "same" is the last sheet
  44 3 0 1 0 6      a row: A B Z C V Next, with ? for a blank
  ok                the student wrote the expected row
  a=300 c=0         the expected row, apart from these boxes
  undo              takes back the last row
  done              ends the session
  """

// Why a line was refused.
pub data Refusal { message: Text }

// Where a session's lines come from.
pub type Origin = terminal | file_or_pipe | book

pub type Session {
  origin: Origin,
  sheet: Found? = none,

  // The paper that's being marked, and whose it is.
  paper: Paper? = none,
  name: Name = [],

  papers_started: Size = 0,

  // Finished papers go in the book if there is one, and otherwise in the tally.
  pub readonly book: Markbook? = none,
  tally: Tally = Tally.new(),

  // The lines that those papers add to the book's file.
  unsaved: List<u8> = [],

  // The teacher has typed "done" at a terminal. Other input is always read to its end.
  pub readonly is_done: Bool = false,
}
  // Rows are marked against the last sheet that was named, and no other.
  claim if @paper is some(paper) {
    @sheet is some(found) and paper.program == found.sheet.program
  }

pub fn Session.new(origin: Origin) -> Session { Session { origin } }

pub fn Session.with_book(origin: Origin, take book: Markbook) -> Session {
  Session { origin, book }
}

// There may be something to print even if the line is refused.
pub inline fn Session.take_line(edit self, line: [u8], edit out: List<u8>) {
  // Most lines are rows, so try that before looking for a command.
  if edit @paper is some(paper)
      and paper.expected() is some(expected)
      and parse_usual_row(without_return(line), expected) is some(row) {
    mark_row(edit paper, Entry { row }, edit out)
  } else {
    @take_other_line(line, edit out)
  }
}

fn Session.take_other_line(edit self, line: [u8], edit out: List<u8>) {
  (word, rest) = first_word(line)
  is_paper_line = word.equals_no_case_ascii("paper")

  // Where lines end in CR alone, a whole class would pass for one name or one comment.
  if line.trim_end().has('\r') {
    // Like any other paper line that's refused, this puts away the last paper and its sheet.
    if is_paper_line {
      @finish_paper(edit out)
      @sheet = none
    }

    fail Refusal { message: "more text follows a CR; save the file with LF or CR LF line endings" }
  }

  if word.is_empty() or word[0] == '#' { return }
  if is_paper_line {
    @start_paper(rest, edit out)
  } else if rest.is_empty() and word.equals_no_case_ascii("undo") {
    @undo(edit out)
  } else if rest.is_empty() and word.equals_no_case_ascii("done") {
    match @origin {
      :terminal => @is_done = true
      :file_or_pipe => @finish_paper(edit out)
      :book => {}
    }
  } else {
    @add_row(line, edit out)
  }
}

inline fn without_return(line: [u8]) -> [u8] {
  if line.last() == '\r' { line[..line.size - 1] } else { line }
}

fn first_word(line: [u8]) -> ([u8], [u8]) {
  text = line.trim()
  word = text.words().first() else text
  (word, text[word.size..].trim())
}

fn is_same(code: [u8]) -> Bool { code.equals_no_case_ascii("same") }

const paper_initials = ascii_set("pP")

// Where a line that starts a paper is, and its code unless that's "same".
pub data PaperLine { start: Size, end: Size, code: [u8]? }

// Searches from the start or the end of a line.
pub fn find_paper_line(lines: [u8], from: Size) -> PaperLine? {
  var end = from
  loop {
    found = end + try lines[end..].find_in(paper_initials)
    start = if lines[end..found].find_last('\n') is some(newline) { end + newline + 1 } else { end }
    end = found + lines[found..].find_or_end('\n')
    (word, rest) = first_word(lines[start..end])
    if word.equals_no_case_ascii("paper") {
      (code, _) = first_word(rest)
      return PaperLine { start, end, code: if is_same(code) { none } else { code } }
    }
  }
}

// The session as it will be between papers, once this many more have been marked. `last_code` is
// the last that any of them gave. The tally starts again.
pub fn Session.skipping(self, papers: Size, last_code: [u8]?) -> Session {
  sheet = if last_code is some(code) { sheet_code.find_sheet(code) } else { @sheet }
  Session { origin: @origin, sheet, papers_started: @papers_started + papers }
}

// Returns the tally of the papers that were finished since the last call.
pub fn Session.take_tally(edit self) -> Tally { replace(edit @tally, Tally.new()) }

// Returns the book's lines for the papers that were finished since the last call. They have to be
// saved before the output is printed, since that has their summaries.
pub fn Session.take_unsaved(edit self) -> List<u8> { replace(edit @unsaved, []) }

fn Session.start_paper(edit self, details: [u8], edit out: List<u8>) {
  spec typed = first_word(details).0
  spec whose = first_word(details).1
  spec named = if is_same(typed) { old @sheet } else { sheet_code.find_sheet(typed) }
  spec is_name_refused = whose.utf8() is none or ((old @book) is not none and whose.is_empty())
  claim @sheet == if is_name_refused { none } else { named }
  claim fails == (@sheet is none)
  claim if succeeds { @paper is some(paper) and paper.marks.is_empty() }

  // The last paper and its sheet are put away even if this code is mistyped, so that the rows that
  // come next can't be marked against them.
  @finish_paper(edit out)
  (code, typed_name) = first_word(details)
  if not is_same(code) { @sheet = sheet_code.find_sheet(code) }
  found = @sheet else fail Refusal {
    message: if is_same(code) or code.is_empty() {
      "give the code that's on the sheet"
    } else {
      "no worksheet has the code {code.utf8_lossy()}"
    },
  }

  @name = read_name(typed_name, @book is not none, @papers_started + 1) catch problem {
    @sheet = none
    fail Refusal { message: problem.message }
  }

  @papers_started += 1
  feedback.add_paper_heading(edit out, @name, found.code)
  if @book is some(book) and book.has(@name, found.code) {
    out.extend("      this will replace an earlier paper\n")
  }

  @paper = Paper.with_key(found.sheet.program, found.key)
}

fn Session.add_row(edit self, line: [u8], edit out: List<u8>) {
  edit paper = @paper else fail Refusal { message: "start a paper first, with: paper CODE NAME" }

  // A row after the end isn't marked, but anything else there is more likely a mistyped command.
  entry = parse_row(line.utf8_lossy(), paper.expected() else paper.before()) catch problem {
    fail Refusal { message: problem.message }
  }

  mark_row(edit paper, entry, edit out)
}

inline fn mark_row(edit paper: Paper, entry: Entry, edit out: List<u8>) {
  match paper.enter(entry) {
    :marked => feedback.add_last_mark(edit out, paper)
    :unmarked => out.extend("      not marked, since the trace has reached HALT\n")
  }
}

fn Session.undo(edit self, edit out: List<u8>) {
  if edit @paper is some(paper) and paper.undo() is some(taken) {
    row = if taken == :marked { "step {paper.marks.size + 1}" } else { "the unmarked row" }
    out.extend("      {row} is taken back\n")
    return
  }

  fail Refusal { message: "there's no row to take back" }
}

pub fn Session.finish_paper(edit self, edit out: List<u8>) {
  paper = @paper.take() else return
  findings = diagnose(paper)
  if edit @book is some(book) {
    code = @sheet?.code else panic("a paper has a sheet")
    book.add(@name, code, paper, findings)
    @unsaved.extend(concat(["paper ", code, " ", @name, "\n"]))
    for mark in paper.marks { add_typed_row(edit @unsaved, mark.written) }
  } else {
    @tally.add(@name, paper.is_flawless(), findings)
  }

  feedback.add_paper_summary(edit out, @name, paper, findings)
}

// Shows the expected row, so that the teacher only has to compare it with the paper.
pub fn Session.prompt(self) -> Text {
  paper = @paper else return "> "
  expected = paper.expected() else return "At HALT. Next paper, or done > "
  "{feedback.expected_line(paper, expected)}  ? "
}

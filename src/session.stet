// A marking session, which takes the teacher's lines and returns what to print.
import printf
import ./class_tally { Tally }
import ./diagnosis { diagnose }
import ./feedback
import ./marking { Paper }
import ./sheet_code { Found }
import ./typed_rows { parse_row }

pub const instructions = """
  paper CODE NAME   starts a student's paper. For CODE, "same" is the last sheet
  44 3 0 1 0 6      a row: A B Z C V Next, with ? for a blank
  ok                the student wrote the expected row
  a=300 c=0         the expected row, apart from these boxes
  undo              takes back the last row
  done              ends the session
  """

// Why a line was refused.
pub data Refusal { message: Text }

type Student { name: Text, paper: Paper }

pub type Session {
  sheet: Found? = none,
  student: Student? = none,
  tally: Tally = Tally.new(),
  pub readonly is_done: Bool = false,
}

pub fn Session.new() -> Session { Session {} }

// There may be something to print even if the line is refused.
pub fn Session.take_line(edit self, line: Str, edit output: Text) {
  (word, rest) = first_word(line)
  if word.is_empty() or word.starts_with("#") { return }
  match (word.lower_ascii(), rest) {
    ("paper", _) => @start_paper(rest, edit output)
    ("undo", "") => output.add(@undo())
    ("done", "") => @is_done = true
    else => output.add(@add_row(line))
  }
}

fn first_word(line: Str) -> (Str, Str) {
  text = line.trim()
  word = text.words().first() else ""
  (word, text[word.size..].trim())
}

fn Session.start_paper(edit self, details: Str, edit output: Text) {
  // The last paper and its sheet are put away even if this code is mistyped, so that the rows that
  // come next can't be marked against them.
  output.add(@finish_paper())
  (code, typed_name) = first_word(details)
  is_same = code.equals_no_case_ascii("same")
  if not is_same { @sheet = sheet_code.find_sheet(code) }
  Found { sheet, code: printed_code } = @sheet else fail Refusal {
    message: if is_same or code.is_empty() {
      "give the code that's on the sheet"
    } else {
      "no worksheet has the code {code}"
    },
  }

  name = if typed_name.is_empty() {
    "Paper {@tally.papers + 1}"
  } else {
    printf.replace_control_chars(typed_name)
  }

  output.add(feedback.paper_heading(name, printed_code.utf8_lossy()))
  @student = Student { name, paper: Paper.new(sheet.program, sheet.steps) }
}

fn Session.add_row(edit self, line: Str) -> Text {
  edit student = @student
    else fail Refusal { message: "start a paper first, with: paper CODE NAME" }

  // A row after the end isn't marked, but anything else there is more likely a mistyped command.
  expected = student.paper.expected()
  entry = parse_row(line, expected else student.paper.before()) catch problem {
    fail Refusal { message: problem.message }
  }

  if expected is none {
    return "      not marked, since the trace has reached HALT\n"
  }

  student.paper.add(entry)
  feedback.last_mark_lines(student.paper)
}

fn Session.undo(edit self) -> Text {
  if edit @student is some(student) and student.paper.undo() {
    return "      step {student.paper.marks.size + 1} is taken back\n"
  }

  fail Refusal { message: "there's no row to take back" }
}

fn Session.finish_paper(edit self) -> Text {
  Student { name, paper } = @student.take() else return ""
  findings = diagnose(paper)
  @tally.add(name, paper.slips() == 0 and paper.has_halted(), findings)
  feedback.paper_summary(name, paper, findings)
}

pub fn Session.finish(edit self) -> Text {
  last_paper = @finish_paper()
  if @tally.papers > 1 { last_paper + feedback.class_summary(@tally) } else { last_paper }
}

// Shows the expected row, so that the teacher only has to compare it with the paper.
pub fn Session.prompt(self) -> Text {
  student = @student else return "> "
  expected = student.paper.expected() else return "At HALT. Next paper, or done > "
  "{feedback.expected_line(student.paper, expected)}  ? "
}

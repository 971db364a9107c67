// Tells what kind of line the teacher has typed. typed_rows.stet reads the rows among them.

pub type LineKind =
  | paper(PaperLine)
  | undo
  | done
  | ignored       // It's empty or a comment.
  | run_together  // More text follows a CR.
  | row           // Any other line has to be a row.

// What's on a line such as "paper PFT03-G70JX Ada". Nothing in it has been checked yet.
pub data PaperLine {
  // This is none for "same".
  code: [u8]?,

  name: [u8],
  is_run_together: Bool,
}

pub fn kind_of(line: [u8]) -> LineKind {
  if read_paper_line(line) is some(paper) { return :paper(paper) }
  if is_run_together(line) { return :run_together }
  text = line.trim()
  if text.is_empty() or text[0] == '#' { return :ignored }
  if text.equals_no_case_ascii("undo") { return :undo }
  if text.equals_no_case_ascii("done") { :done } else { :row }
}

// Every paper line has one of these, so a search for them can skip the lines that don't.
pub const paper_initials = ascii_set("pP")

pub inline fn read_paper_line(line: [u8]) -> PaperLine? {
  (word, rest) = first_word(line.trim())
  if not word.equals_no_case_ascii("paper") { return none }
  (code, name) = first_word(rest)
  PaperLine {
    code: if code.equals_no_case_ascii("same") { none } else { code },
    name,
    is_run_together: is_run_together(line),
  }
}

// Where lines end in CR alone, a whole class would pass for one name or one comment.
fn is_run_together(line: [u8]) -> Bool { line.trim_end().has('\r') }

const white_space = ascii_set_where(byte => byte.is_space())

// Splits some trimmed text into its first word and the rest.
fn first_word(text: [u8]) -> ([u8], [u8]) {
  end = text.find_in_or_end(white_space)
  (text[..end], text[end..].trim_start())
}

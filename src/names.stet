// What a student's name is: which ones are accepted, how they're shown, and when two are the same.
import printf

// A name as a paper's heading and the book have it. It has no white space at either end, and none
// but spaces between its words.
pub type Name = List<u8>

pub table NameProblem | message: Str {
  not_utf8            | "a name has to be in UTF-8"
  missing             | "a paper in a book needs a name, as in: paper CODE NAME"
}

// Reads what follows the code on a paper line, which has been trimmed. A paper that needn't have a
// name, and has none, is called by its number.
pub fn read_name(typed: [u8], is_required: Bool, paper_number: Size) -> Name {
  claim fails == (typed.utf8() is none or (is_required and typed.is_empty()))

  // Replacing the bytes that can't be read would give different students the same name.
  text = typed.utf8() else fail NameProblem.not_utf8
  if not text.is_empty() { return safe_to_print(text) }
  if is_required { fail NameProblem.missing }
  "Paper {paper_number}".into_bytes()
}

// A tab is a space, and any other control character is replaced, since a terminal would obey it.
fn safe_to_print(text: Str) -> Name {
  // This is only for speed. Most names are printable ASCII, which has nothing to replace.
  if text.bytes.all(byte => byte is ' '..='~') { return copy text.bytes }
  printf.replace_control_chars(text.replace("\t", " ")).into_bytes()
}

// The name as the report and the tally have it.
pub fn single_spaced(name: [u8]) -> Name {
  if name.contains("  ") { name.words().list().join(" ") } else { copy name }
}

// Two names are the same student's if they have the same key. The report is in its order.
pub fn name_key(name: [u8]) -> List<u8> { single_spaced(name).lower_ascii() }

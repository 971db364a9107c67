import random
import system { FakeDisk }
import unicode
import ./book_file
import ./desk { Refusal }
import ./marking { Paper }
import ./misunderstandings { Misunderstanding, Variant }
import ./notation { Column, cells }
import ./plain { bytes_of, plain_step }
import ./sheet_code
import ./students

fn Session.reply(edit self, line: [u8]) -> Text {
  var output = List<u8>()
  @take_line(line, edit output)
  output.into_text() else panic("what's printed is UTF-8")
}

fn Session.paper(self) -> Paper { @desk.paper() else panic("a paper was started") }

fn Session.book(self) -> Markbook { @records.book else panic("the session was given a book") }

test "after a mistyped paper line, nothing is marked against the last sheet" {
  var session = Session.new(:terminal)
  _ = session.reply("paper PFTK8-Q7CZD Ada")
  expect session.reply(each("paper PFTK8-Q7CZE Bo", "paper PFT03-G70JX Bo\rok")) fails Refusal {
    ..,
  }

  expect session.reply(each("ok", "undo", "paper same Bo")) fails Refusal { .. }
}

test "a name can't send the terminal a command" {
  var session = Session.new(:terminal)
  expect not session.reply("paper PFTK8-Q7CZD \u{1b}[2J").has(0x1b)
}

table Line | text: Str {
  paper    | "paper PFTK8-Q7CZD"
  same     | "paper same"
  expected | "ok"
  huge     | "a=1000000000 b=-1000000000"
  lost     | "next=-7"
  halted   | "next=26"
  back     | "next=2"
  blank    | "c=?"
  undo     | "undo"
}

test "any lines in any order are marked or refused" (lines: List<Line>, noise: Text) {
  var session = Session.new(:terminal)
  _ = session.reply("paper PFTK8-Q7CZD")
  for line in lines {
    _ = session.reply(line.text) catch _ { "" }
    expect not session.prompt().is_empty()
  }

  _ = session.reply(noise) catch _ { "" }
  var output = List<u8>()
  session.finish_paper(edit output)
}

test "a row is marked against the last code, which \"same\" repeats" {
  var session = Session.new(:terminal)
  for (code, instruction) in [
    ("PFTK8-Q7CZD", "LDA 125"),
    ("pft03g7ojx", "LDA 175"),
    ("same", "LDA 175"),
  ] {
    _ = session.reply("paper {code}")
    expect session.reply("ok").starts_with("   1  {instruction} ")
  }
}

test "a row for HALT isn't marked, even if a wrong jump led there" {
  var session = Session.new(:terminal)

  // This student counts JNV +6 in instructions, and so lands on HALT, at 20.
  for line in ["paper K7RR4-A6KGN Ada", "ok", "ok", "ok", "next=20"] { _ = session.reply(line) }
  expect session.reply(each("50 2 0 1 0 20", "50 2 0 1 0 22", "50 2 0 1 0 ?", "? ? ? ? ? ?"))
    == "      not marked, since the trace has reached HALT\n"
  expect session.reply("paper same").starts_with("Ada: 1 slip in 4 rows.\n")
}

test "after a miscopied Next, a right row is printed beside the instruction that was run" {
  var session = Session.new(:terminal)

  // ADD 60 is at 8, and CMP 25 is at 18. One student is on the key, and the other has left it.
  (a, sum, verdict) = each((125, 185, "right"), (126, 186, "right, from their own values"))
  for line in ["paper PFTK8-Q7CZD", "ok", "a={a}", "next=18"] { _ = session.reply(line) }
  expect session.reply("{sum} 0 0 0 1 10")
    == "   4  ADD 60       {sum}    0 0 0 1   10  {verdict}\n"
}

test "a blank is printed as ?, and named like any wrong box" {
  var session = Session.new(:terminal)
  for line in ["paper PFT03-G70JX", "ok", "ok"] { _ = session.reply(line) }
  expect session.reply("? 3 0 1 ? 6")
    == "   3  SUB 195        ?    3 0 1 ?    6  "
      + "SLIP: A should be 236, B should be 2, V should be 0\n"

  // The box has its usual width, however wide the value that should be in it.
  _ = session.reply("b=123456")
  expect session.reply("b=?")
    == "   5  ADC 85        66    ? 0 1 0   10  SLIP: B should be 123456\n"
}

// The student is the plain processor, and goes on from whatever they wrote under the smudges.
test "any smudged row costs one mark, and shows no misunderstanding" (seed: u16) {
  var rng = random.new(seed), session = Session.new(:terminal)
  sheet = students.sheet_by_chance(edit rng)
  bytes = bytes_of(sheet.program)
  for smudged_at, key_row in sheet.key() {
    var row = copy key_row, boxes = cells(key_row)
    blanks = students.blanks_by_chance(edit rng)
    if blanks.has(:a) { row.a = rng.below(256) }
    if blanks.has(:b) { row.b = rng.below(256) }
    if blanks.has(:zero) { row.zero = rng.chance(0.5) }
    if blanks.has(:carry) { row.carry = rng.chance(0.5) }
    if blanks.has(:overflow) { row.overflow = rng.chance(0.5) }
    if blanks.has(:next) { row.next = 2 * rng.below(sheet.program.size) }
    for index, column in Column.all {
      if blanks.has(column) { boxes[index] = "?" }
    }

    _ = session.reply("paper {sheet_code.code_of(sheet)} Ada")
    for _ in 0..smudged_at { _ = session.reply("ok") }
    expect session.reply(boxes.join(" ")).contains("SLIP")
    for _ in 0..5 {
      row = plain_step(bytes, row) else break
      expect not session.reply(cells(row).join(" ")).contains("SLIP")
    }

    summary = session.reply("paper same")
    expect summary.starts_with("Ada: 1 slip in ") and summary.lines()[1].is_empty()
  }
}

fn Session.standing(self) -> (Text, Text) {
  var finished = copy self
  (@prompt(), finished.reply("paper same"))
}

// This starts at any row, so that rows for HALT are common. HALT is at 26.
test "each undo goes back to before one more typed row" (start: u8, lines: List<Line>) {
  var session = Session.new(:terminal), earlier = List<((Text, Text), Text)>()
  _ = session.reply("paper PFTK8-Q7CZD")
  for line in List.filled(start % 12, Line.expected) + lines + List.filled(12, Line.undo) {
    if line is :paper | :same {
      _ = session.reply(line.text)
      earlier.clear()
    } else if line != :undo {
      standing = session.standing()
      earlier.push((standing, session.reply(line.text)))
    } else if earlier.pop() is some((standing, printed)) {
      row = if printed.contains("not marked") {
        "the unmarked row"
      } else {
        "step {printed[..4].trim()}"
      }

      expect session.reply("undo") == "      {row} is taken back\n"
      expect session.standing() == standing
    } else {
      expect session.reply("undo") fails Refusal { message: "there's no row to take back", .. }
    }
  }
}

test "undo goes back through marked and unmarked rows in the order that they were typed" {
  var session = Session.new(:terminal)

  // After the wrong jump to HALT, the row for HALT isn't marked, but the one that goes on is.
  for line in ["paper K7RR4-A6KGN", "ok", "ok", "ok", "next=20", "50 2 0 1 0 20", "c=?", "ok"] {
    _ = session.reply(line)
  }

  for row in ["step 5", "the unmarked row", "the unmarked row", "step 4"] {
    expect session.reply("undo") == "      {row} is taken back\n"
  }
}

test "a paper is saved when it ends, with its full code and its marked rows" {
  var session = Session.with_book(:terminal, Markbook.new())
  for line in ["paper pft4z32qlx  Bo  Li ", "ok", "a=1", "undo", "a=-5 c=?", "next=10", "c=?"] {
    _ = session.reply(line)
  }

  expect session.take_unsaved().is_empty()
  _ = session.reply("paper same Cy")
  expect session.take_unsaved().utf8_lossy()
    == "paper PFT4Z-32Q1X Bo  Li\n65 0 0 0 0 2\n-5 0 0 ? 0 4\n-5 0 0 1 0 10\n"
  _ = session.reply("paper same Di")
  expect session.take_unsaved().utf8_lossy() == "paper PFT4Z-32Q1X Cy\n"
}

test "with a book, a nameless paper is refused as a wrong code is" {
  var session = Session.with_book(:terminal, Markbook.new())
  _ = session.reply("paper PFTK8-Q7CZD Ada")
  expect session.reply(each("paper same", "paper PFT03-G70JX")) fails Refusal { .. }
  expect session.reply(each("ok", "undo", "paper same Bo")) fails Refusal { .. }
  expect session.take_unsaved().utf8_lossy() == "paper PFTK8-Q7CZD Ada\n"
}

test "the teacher is told when a paper will replace one, even the one just before" {
  var session = Session.with_book(:terminal, Markbook.new())
  notice = "Next\n      this will replace an earlier paper\n"
  expect not session.reply("paper PFTK8-Q7CZD Ada").ends_with(notice)
  expect session.reply("paper same ADA").ends_with(notice)
  expect not session.reply("paper PFT03-G70JX Ada").ends_with(notice)
}

const odd_names: List<Text> = ["Ada", "same", "# 1", "Bo \t Li", "Zoë\u{c}\u{b}", "\u{feff}"]

test "a saved paper reads back with the same name, marks and findings" (seed: u16)
    with Fs, Disk, FileInfo, FileControl = FakeDisk.new() {
  var rng = random.new(seed), session = Session.with_book(:terminal, Markbook.new())
  sheet = students.sheet_by_chance(edit rng)
  variant = Variant.of(rng.sample(Misunderstanding.all, 2))
  _ = session.reply("paper {sheet_code.code_of(sheet)} {odd_names[rng.below(odd_names.size)]}")
  for _ in 0..rng.below(80) {
    before = session.paper().before
    line = match rng.below(12) {
      0 => "undo"
      1 => Line.huge.text
      2 => "next={rng.between(-2, 34)}"
      3 => "next={2 * sheet.program.size - 2}"  // This is HALT's, so some rows go unmarked.
      4 | 5 => rng.sample(Column.all, rng.between(1, 6)).map(box => "{box.heading}=?").join(" ")
      else => cells(sheet.program.step(before, variant) else before).join(" ")
    }

    _ = session.reply(line) catch _ { expect line == "undo" }
  }

  typed = session.paper()
  var summary = List<u8>(), again = List<u8>(), reader = Session.with_book(:book, Markbook.new())
  session.finish_paper(edit summary)
  saved = session.take_unsaved()
  for line in saved.utf8_lossy().lines() { _ = reader.reply(line) }
  expect reader.paper().marks == typed.marks

  reader.finish_paper(edit again)
  expect again == summary and reader.book() == session.book() and reader.take_unsaved() == saved

  Fs.files["class.txt"] = saved
  expect book_file.load("class.txt") == session.book()
}

// The bytes from 0xc0 up are letters in code pages such as Windows-1251 and Latin-1.
type Letter = in_ascii(u8) | in_utf8(u8) | in_code_page(u8)

fn Letter.bytes(self) -> List<u8> {
  match self {
    :in_ascii(n) => ["aAbB"[n % 4]]
    :in_utf8(n) => "{"éèÉИи李𠮷".char_list()[n % 7]}".into_bytes()
    :in_code_page(n) => [0xc0 | n]
  }
}

test "students whose names have different letters are never counted as one" (
  names: List<(Letter, Letter?)>,
) {
  var session = Session.with_book(:terminal, Markbook.new()), accepted = Set<List<u8>>()
  for (first, second) in names {
    name = first.bytes() + (second?.bytes() else [])
    _ = session.reply(concat(["paper PFT4Z-32Q1X ", name])) catch _ {
      expect name.utf8() is none
      continue
    }

    _ = accepted.add(name.lower_ascii())
  }

  var summary = List<u8>()
  session.finish_paper(edit summary)
  book = session.book()
  expect book.in_order().map(each => each.name.lower_ascii()) == accepted.keys().sorted()
}

test "a name keeps every letter that there is" {
  var session = Session.with_book(:terminal, Markbook.new()), name = ""
  for code in 0..0x11_0000 {
    if Char.of(u32(code)) is some(each) and unicode.is_letter(each) { name.push_char(each) }
  }

  expect session.reply("paper PFT4Z-32Q1X {name}").starts_with("{name}, sheet ")
  _ = session.reply("paper same Bo")
  book = session.book()
  expect book.in_order().map(each => each.name.utf8_lossy()) == [name]
}

// All that's printed and saved for a student who leaves C out, with the tally that names them.
fn record_of(name: Str, has_book: Bool) -> (Text, List<u8>, Tally, Markbook?) {
  var session = if has_book {
    Session.with_book(:file_or_pipe, Markbook.new())
  } else {
    Session.new(:file_or_pipe)
  }

  var printed = ""
  for line in ["paper PFT4Z-32Q1X {name}", "ok", "ok", "ok", "a=226", "done"] {
    printed.add(session.reply(line))
  }

  (printed, session.take_unsaved(), session.take_tally(), session.records.book)
}

table NamePart | typed: Str | meant: Str {
  plain        | "Ada"      | "Ada"
  accented     | "Zoë"      | "Zoë"
  escape       | "\u{1b}"   | "\u{1b}"
  space        | " "        | " "
  tab          | "\t"       | " "
}

test "a tab in a name is a space, wherever it's shown, saved or matched" (
  parts: List<NamePart>,
  has_book: Bool,
) {
  typed = parts.map(part => part.typed).join("")
  meant = parts.map(part => part.meant).join("")
  expect record_of("{typed}Li{typed}", has_book) == record_of("{meant}Li{meant}", has_book)
}

// pencil makes worksheets for tracing a tiny processor by hand, and marks them.
import cli
import io
import system
import unicode
import ./book_file { BadBook }
import ./booklet { Booklet }
import ./candidates { Steps }
import ./desk { Refusal }
import ./failure { Failure }
import ./feedback
import ./handout { Handout }
import ./mark_command { mark, print_class_summary }
import ./misunderstandings { Misunderstanding, Variant, correct }
import ./notation
import ./pages
import ./screening { Request, SheetCount }
import ./sheet_code
import ./tracing
import ./worksheet { Worksheet }

// Makes worksheets for tracing a tiny processor by hand, and explains wrong answers.
type Command =
  | make(Make)                   // print new worksheets, and then their keys
  | sheet(code: Text, Sheet)     // print a worksheet again, from the code on it
  | key(code: Text)              // print a worksheet's key
  | mark(file: cli.File?, Mark)  // mark students' rows, typed in or read from a file
  | report(book: cli.File)       // print the scores of the papers in a markbook
  | trace(code: Text, Trace)     // print the rows that a student would write, ready for mark
  | list                         // list the misunderstandings that it knows

data Make {
  sheets: SheetCount = 1,           // how many different worksheets to make
  steps: Steps = 14,                // the most steps that a program may take
  worked: Size = 0,                 // how many rows to fill in, which is fewer than --steps
  targets: List<Misunderstanding>,  // a misunderstanding that every sheet has to catch
  seed: Int?,                       // with the same options, repeats an earlier run
  no_keys: Bool,                    // print only the worksheets
} where worked < steps, "--worked has to be below --steps"

data Sheet {
  worked: Size = 0,  // how many rows to fill in, which is fewer than the key has
}

data Mark {
  book: cli.File?,  // a markbook to keep the papers in, which is created if it's missing
}

data Trace {
  misunderstandings: List<Misunderstanding>,  // a misunderstanding that the student has
}

Command is cli.Cli
Sheet is cli.Cli
Mark is cli.Cli { book as "--book BOOK" }
Trace is cli.Cli { misunderstandings as "--as" }
Make is cli.Cli { sheets as "-n --sheets", targets as "-t --target" }

const usual_targets: List<Misunderstanding> = [:forgets_carry, :overflow_is_carry, :jump_from_self]

fn make(options: Make) {
  targets = if options.targets.is_empty() { usual_targets } else { options.targets }
  seed = options.seed else Random.below(1_000_000)
  Make { sheets, steps, worked, .. } = options
  request = Request { sheets, steps, targets, seed, worked }
  selection = screening.select(request) catch too_few {
    advice = if worked > 0 { "lower --worked, allow" } else { "allow" }
    fail Failure {
      exit_code: 1,
      message: "found {too_few.found} of {request.sheets.with_noun("worksheet", "worksheets")} in "
        + "{too_few.screened.with_commas()} programs; {advice} more --steps or name fewer targets",
    }
  }

  booklet = Booklet { sheets: selection.sheets, targets, has_keys: not options.no_keys }
  io.with_stdout(add => booklet.write(add))
  io.print_error("Screened {selection.screened.with_commas()} programs, with --seed {seed}.")
}

fn worksheet_page(sheet: Worksheet, worked: Size) -> List<u8> {
  given = Handout.of(sheet, worked) else fail Failure {
    exit_code: 2,
    message: "--worked has to be below {sheet.key().size}, the number of rows in this sheet's key",
  }

  var page = List<u8>()
  pages.add_worksheet_page(edit page, given)
  page
}

// A code doesn't hold its targets, so none is starred.
fn key_page(sheet: Worksheet) -> List<u8> {
  var page = List<u8>()
  pages.add_key_page(edit page, sheet, [])
  page
}

fn report(path: Path) {
  claim never uses files except [files.read]

  book = book_file.load(path)
  io.write_stdout(feedback.score_table(book))
  print_class_summary(book.tally())
}

fn find_sheet(code: Str) -> Worksheet {
  sheet_code.find_sheet(code)?.sheet
    else fail Failure { exit_code: 2, message: "no worksheet has the code {code}" }
}

fn imagined_paper(sheet: Worksheet, options: Trace) -> Text {
  variant = Variant.of(options.misunderstandings)
  name = if variant == correct { "Key" } else { variant.label() }
  var text = "paper {sheet_code.code_of(sheet)} {name}\n"
  for row in tracing.trace(sheet.program, sheet.steps, variant) {
    text.add("{notation.cells(row).join(" ")}\n")
  }

  text
}

fn misunderstanding_table() -> Text {
  rows: List<List<Text>> = Misunderstanding.all.map(each => [each.label(), "{each.habit}"])
  unicode.format_table(rows, [:left, :left])
}

fn run(command: Command) {
  match command {
    :make(options) => make(options)
    :sheet(code, options) => io.write_stdout(worksheet_page(find_sheet(code), options.worked))
    :key(code) => io.write_stdout(key_page(find_sheet(code)))
    :mark(file, options) => mark(file?.path(), options.book?.path())
    :report(book) => report(book.path())
    :trace(code, options) => io.write_stdout(imagined_paper(find_sheet(code), options))
    :list => io.write_stdout(misunderstanding_table())
  }
}

fn main() -> u8 {
  command = cli.read<Command>("pencil") catch e { return cli.report(e) }
  run(command) catch e {
    return match e {
      Failure(failure) =>
        io.report(failure.exit_code, "pencil: {system.unquoted_line(failure.message)}")
      Refusal(refusal) => io.report(2, "pencil: {system.unquoted_line(refusal.numbered_message())}")
      BadBook(bad) => io.report(2, "pencil: {system.unquoted_line(bad.message)}")
      io.Error(error) => io.report(3, "pencil: {error}")
    }
  }

  0
}

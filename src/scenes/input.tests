// How `mark` reads a terminal, a file or a pipe: bad lines, done and line endings.
import server/scenarios { CommandResult, read_file, run_command, start_command, write_file }
import ./helpers { ada, bo, mark_class, type_until, typing, with_tool }

const save_with_lf = "save the file with LF or CR LF line endings\n"

const short_key = ["65 0 0 0 0 2", "221 0 0 1 0 4", "221 0 0 1 0 8", "227 0 0 0 0 10"]

// What may come between one paper's rows and the next paper.
table Filler | line: Str {
  done       | "done"
  loud_done  | " DONE "
  comment    | "# paper same Nobody"
  blank      | ""
}

table LineEnding | text: Str {
  lf             | "\n"
  cr_lf          | "\r\n"
  cr_cr_lf       | "\r\r\n"
  cr_blanks      | "\r \t\n"
  cr             | "\r"
}

data RightPaper { rows: Int where 0 <= it <= 4, after: List<Filler> }

// Each student is named by their paper's index.
fn lines_of(papers: [RightPaper]) -> List<Text> {
  var lines = List<Text>()
  for index, paper in papers {
    lines.push("paper {if index == 0 { "PFT4Z-32Q1X" } else { "same" }} Student {index}")
    for row in short_key[..paper.rows] { lines.push(row) }
    for filler in paper.after { lines.push(filler.line) }
  }

  lines
}

fn run_on(command: Str, input: [u8], is_file: Bool) -> CommandResult {
  if not is_file { return run_command(command, input: input) }
  write_file("typed.txt", input)
  run_command("{command} typed.txt")
}

fn expect_all_marked(marked: CommandResult, papers: [RightPaper], has_book: Bool) {
  var summaries = List<Text>(), book = ""
  for index, paper in papers {
    ending = if paper.rows == 4 { "." } else { ", and didn't reach HALT." }
    summaries.push("Student {index}: 0 slips in {paper.rows.with_noun("row", "rows")}{ending}")
    book.add("paper PFT4Z-32Q1X Student {index}\n")
    for row in short_key[..paper.rows] { book.add("{row}\n") }
  }

  if papers.size > 1 {
    finished = papers.count(paper => paper.rows == 4)
    summaries.push("The class: {papers.size} papers, {finished} finished without a slip.")
  }

  expect marked.exit_code == 0
  expect marked.stdout.lines().filter(line => line.contains(": ")).join("\n")
    == summaries.join("\n")
  if has_book { expect read_file("class.txt") == book }
}

test "at a terminal, the expected row is shown and a bad line can be typed again" with scenarios {
  with_tool(() => {
    pencil = start_command("mark", has_terminal: true)
    pencil.type_text("paper PFTK8-Q7CZD Ada\rz=2\rok\rdone\r")
    expect pencil.wait_for_exit(1m) == 0
    shown = pencil.terminal_output()
    expect shown.contains("   2  CMP 235      125    0 0 1 1    4  ? ")
    expect shown.contains("Z, C and V take 0, 1 or ?")
    expect shown.contains("Ada: 0 slips in 1 row, and didn't reach HALT.")
  })
}

test "a bad line in a file ends the run, and is named" with scenarios {
  with_tool(() => {
    expect run_command("mark", input: "ok\n") == CommandResult {
      exit_code: 2,
      stderr: "pencil: line 1: start a paper first, with: paper CODE NAME\n",
    }

    stopped = run_command("mark", input: "paper PFTK8-Q7CZD\n\nz=2\nok\n")
    expect stopped.exit_code == 2 and not stopped.stdout.contains("right")
    expect stopped.stderr == "pencil: line 3: Z, C and V take 0, 1 or ?\n"
    expect run_command("mark missing")
      == CommandResult { exit_code: 2, stderr: "pencil: \"missing\": no such file or folder\n" }
  })
}

test "a file of many pieces is marked in order, past done and up to a bad line" with scenarios {
  set_time_limit(120s)
  with_tool(() => {
    papers = "\u{feff}paper PFTK8-Q7CZD\r\n" + "paper same\nok\n#{"-".repeat(300)}\n".repeat(200)
    write_file("whole", papers + "#{"-".repeat(40_000)}\nok")
    whole = run_command("mark whole").stdout
    headings = whole.lines().filter(line => line.contains(", sheet ")).map(line => copy line)
    expect headings == List.filled_by(201, index => "Paper {index + 1}, sheet PFTK8-Q7CZD")
    expect whole.ends_with(
      "Paper 201: 0 slips in 2 rows, and didn't reach HALT.\n\n"
        + "The class: 201 papers, 0 finished without a slip.\n"
    )

    expect run_command(
      "mark",
      input: "{papers.replace("paper same", "done\npaper same")}ok\ndone\n",
    ) == CommandResult { stdout: whole }
    stopped = run_command("mark", input: "{papers}z=2\n{papers}")
    expect stopped.stderr == "pencil: line 602: Z, C and V take 0, 1 or ?\n"
    expect stopped.stdout.ends_with("right\n") and whole.starts_with(stopped.stdout)
  })
}

test "the papers after done are marked and saved" with scenarios {
  input = typing([
    "paper PFT4Z-32Q1X Ada Li; ok; ok; ok; a=226; done",
    "# Tuesday; paper same Bo; ok; ok; ok; ok; done; done",
  ])
  stdout = """
    Ada Li, sheet PFT4Z-32Q1X
    Step  Instruction    A    B Z C V Next
       1  LDA 65        65    0 0 0 0    2  right
       2  SBC 100      221    0 0 1 0    4  right
       3  JC +2        221    0 0 1 0    8  right
       4  ADC 5        226    0 0 0 0   10  SLIP: A should be 227
            fits a student who leaves C out of ADC and SBC
    Ada Li: 1 slip in 4 rows.
      Likely leaves C out of ADC and SBC (step 4)

    Bo, sheet PFT4Z-32Q1X
    Step  Instruction    A    B Z C V Next
       1  LDA 65        65    0 0 0 0    2  right
       2  SBC 100      221    0 0 1 0    4  right
       3  JC +2        221    0 0 1 0    8  right
       4  ADC 5        227    0 0 0 0   10  right
    Bo: 0 slips in 4 rows.

    The class: 2 papers, 1 finished without a slip.
      Likely leaves C out of ADC and SBC (1): Ada Li

    """
  with_tool(() => {
    expect run_command(mark_class, input: input) == CommandResult { stdout }
    expect run_command("report class.txt").stdout.contains("4/4  100  PFT4Z-32Q1X  Bo\n")
  })
}

test "without a book, the papers after done are numbered on and tallied once" with scenarios {
  stdout = """
    Paper 1, sheet PFT4Z-32Q1X
    Step  Instruction    A    B Z C V Next
       1  LDA 65        65    0 0 0 0    2  right
       2  SBC 100      221    0 0 1 0    4  right
       3  JC +2        221    0 0 1 0    8  right
       4  ADC 5        226    0 0 0 0   10  SLIP: A should be 227
            fits a student who leaves C out of ADC and SBC
    Paper 1: 1 slip in 4 rows.
      Likely leaves C out of ADC and SBC (step 4)

    Paper 2, sheet PFT4Z-32Q1X
    Step  Instruction    A    B Z C V Next
       1  LDA 65        65    0 0 0 0    2  right
       2  SBC 100      221    0 0 1 0    4  right
       3  JC +2        221    0 0 1 0    8  right
       4  ADC 5        226    0 0 0 0   10  SLIP: A should be 227
            fits a student who leaves C out of ADC and SBC
    Paper 2: 1 slip in 4 rows.
      Likely leaves C out of ADC and SBC (step 4)

    The class: 2 papers, 0 finished without a slip.
      Likely leaves C out of ADC and SBC (2): Paper 1, Paper 2

    """
  with_tool(() => {
    write_file("days.txt", typing([
      "paper PFT4Z-32Q1X; ok; ok; ok; a=226; done",
      "paper same; ok; ok; ok; a=226; done",
    ]))
    expect run_command("mark days.txt") == CommandResult { stdout }
  })
}

test "a row or undo between done and the next paper is a bad line" with scenarios {
  (command, line) = (each("mark", mark_class), each("ok", "undo", "221 0 0 1 0 8"))
  with_tool(() => {
    stopped = run_command(command, input: "{ada}done\n{line}\n{bo}")
    expect stopped.exit_code == 2 and stopped.stderr.starts_with("pencil: line 5: ")
    expect stopped.stdout.ends_with("Ada: 0 slips in 2 rows, and didn't reach HALT.\n\n")
    if command == mark_class { expect read_file("class.txt") == ada }
  })
}

test "in a pipe that stays open, done saves and sums up its paper at once" with scenarios {
  command = each("mark", mark_class)
  with_tool(() => {
    pencil = start_command(command)
    expect type_until(pencil, "{ada}done\n", "Ada: 0 slips")
    if command == mark_class { expect read_file("class.txt") == ada }
    expect type_until(pencil, "{bo}done\n", "Bo: 1 slip")
    expect not pencil.stdout().contains("The class")

    pencil.close_input()
    expect pencil.wait_for_exit(1m) == 0 and pencil.stdout().contains("The class: 2 papers")
  })
}

test "every paper in a file or a pipe is marked, tallied and saved" (papers: List<RightPaper>)
    with scenarios {
  set_time_limit(120s)
  (has_book, is_file) = (each(false, true), each(false, true))
  with_tool(() => {
    marked =
      run_on(if has_book { mark_class } else { "mark" }, lines_of(papers).join("\n"), is_file)
    expect_all_marked(marked, papers, has_book)
  })
}

test "a file whose lines end in CR alone is refused, and so is such a book" with scenarios {
  lines =
    each("paper PFT03-G70JX Ada\rok\rok\r", "# Monday\rpaper PFT4Z-32Q1X Ada\rok\rok\rok\rok\r")
  command = each("mark", mark_class, "mark class", "report class", "mark --book class")
  with_tool(() => {
    write_file("class", lines)
    stopped = run_command(command, input: lines)
    expect stopped.exit_code == 2 and stopped.stdout == ""
    expect stopped.stderr.contains("line 1: ") and stopped.stderr.ends_with(save_with_lf)
    expect (read_file("class.txt") else "") == ""
  })
}

// The endings are used in turn.
test "however lines end, every paper is marked or the first bad line is named" (
  papers: List<RightPaper>,
  endings: (LineEnding, LineEnding, LineEnding),
) with scenarios {
  set_time_limit(120s)
  (has_book, is_file) = (each(false, true), each(false, true))
  var input = "", line_number = 1, is_after_cr = false, bad_line: Int? = none
  for index, line in lines_of(papers) {
    if is_after_cr and not line.is_empty() and bad_line is none { bad_line = line_number }
    ending = [endings.0, endings.1, endings.2][index % 3]
    input.add("{line}{ending.text}")
    is_after_cr = ending == :cr
    if not is_after_cr { line_number += 1 }
  }

  with_tool(() => {
    marked = run_on(if has_book { mark_class } else { "mark" }, input, is_file)
    if bad_line is some(number) {
      expect marked.exit_code == 2 and marked.stderr.starts_with("pencil: line {number}: ")
      expect marked.stderr.ends_with(save_with_lf)
    } else {
      expect_all_marked(marked, papers, has_book)
    }
  })
}

test "a line with text after a CR ends the paper above only if it's a paper line" with scenarios {
  command = each("mark", mark_class)
  (line, ends_paper) = each(
    ("paper same Bo\rok", true),
    ("\rpaper same Bo", true),
    ("done\rpaper same Bo", false),
    ("a=1\rb=1", false),
    ("\rok", false),
  )
  with_tool(() => {
    stopped = run_command(command, input: "{ada}{line}\nok\n")
    expect stopped.exit_code == 2
    expect stopped.stderr.starts_with("pencil: line 4: ") and stopped.stderr.ends_with(save_with_lf)
    expect stopped.stdout.contains("Ada: 0 slips in 2 rows") == ends_paper
    if command == mark_class { expect (read_file("class.txt") == ada) == ends_paper }
  })
}

test "a byte-order mark at the start of a pipe is skipped, and isn't a line" with scenarios {
  input = typing(["\u{feff}paper PFT4Z-32Q1X Ada; ok; ok; ok; ok", "paper same Bo\rok"])
  stdout = """
    Ada, sheet PFT4Z-32Q1X
    Step  Instruction    A    B Z C V Next
       1  LDA 65        65    0 0 0 0    2  right
       2  SBC 100      221    0 0 1 0    4  right
       3  JC +2        221    0 0 1 0    8  right
       4  ADC 5        227    0 0 0 0   10  right
    Ada: 0 slips in 4 rows.


    """
  with_tool(() => {
    stopped = run_command("mark", input: input)
    expect stopped.exit_code == 2 and stopped.stdout == stdout and stopped.stderr.contains("line 6")
  })
}

test "a book and a file may each have a byte-order mark and CR LF" with scenarios {
  book = "\u{feff}paper PFT4Z-32Q1X Zoë Li\r\nok\r\nok\r\nok\r\na=226"
  papers = [
    "\u{feff}paper PFT4Z-32Q1X Bo; ok; ok; ok; a=226",
    "# Late;  PAPER Same ZOë  li; ok; ok; ok; ok",
    "paper PFT4Z-32Q1Y Cy; ok",
  ]
  marks = """
    Bo, sheet PFT4Z-32Q1X
    Step  Instruction    A    B Z C V Next
       1  LDA 65        65    0 0 0 0    2  right
       2  SBC 100      221    0 0 1 0    4  right
       3  JC +2        221    0 0 1 0    8  right
       4  ADC 5        226    0 0 0 0   10  SLIP: A should be 227
            fits a student who leaves C out of ADC and SBC
    Bo: 1 slip in 4 rows.
      Likely leaves C out of ADC and SBC (step 4)

    ZOë  li, sheet PFT4Z-32Q1X
    Step  Instruction    A    B Z C V Next
          this will replace an earlier paper
       1  LDA 65        65    0 0 0 0    2  right
       2  SBC 100      221    0 0 1 0    4  right
       3  JC +2        221    0 0 1 0    8  right
       4  ADC 5        227    0 0 0 0   10  right
    ZOë  li: 0 slips in 4 rows.


    """
  scores = """
    Score    %  Sheet        Name
      3/4   75  PFT4Z-32Q1X  Bo
      4/4  100  PFT4Z-32Q1X  ZOë li

    Mean: 88%
    The class: 2 papers, 1 finished without a slip.
      Likely leaves C out of ADC and SBC (1): Bo

    """
  with_tool(() => {
    write_file("class.txt", book)
    write_file("typed.txt", typing(papers, "\r\n"))
    stopped = run_command("{mark_class} typed.txt")
    expect stopped.exit_code == 2 and stopped.stdout == marks and stopped.stderr.contains("line 12")
    expect run_command("report class.txt") == CommandResult { stdout: scores }
  })
}

test "a byte-order mark anywhere else makes a bad line" with scenarios {
  (command, is_file) = (each("mark", mark_class), each(false, true))
  with_tool(() => {
    stopped = run_on(command, "\u{feff}{ada}\u{feff}{bo}", is_file)
    expect stopped.exit_code == 2 and stopped.stderr.starts_with("pencil: line 4: ")
  })
}

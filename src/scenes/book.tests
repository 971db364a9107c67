// Which papers count in a markbook, and its report. Saving them is in saving.tests.
import server/scenarios { CommandResult, read_file, run_command, start_command, write_file }
import ./helpers { ada, bo, mark_class, type_until, typing, with_tool }

const report_heading = "Score    %  Sheet        Name\n"

test "a book that was written by hand is reported" with scenarios {
  with_tool(() => {
    write_file("class.txt", typing([
      "# Written by hand.",
      "paper PFT03-G70JX Jumps to HALT; ok; next=20",
      "paper same Jumps nowhere; ok; ok; ok; ok; ok; next=13",
      "paper same Gives up; ok; ok; ok; ok; a=65",
      "paper same Fills the sheet; ok; b=3{"; ok".repeat(12)}; done",
      "paper same Blank page",
      "paper same ada{"; ok".repeat(12)}",
      "paper PFT4Z-32Q1X Ada; a=1; a=1; next=?",
      "paper PFTNQ-95CED Rounds up; ok; ok; ok; ok; ok",
      "paper PFT4Z-32Q1X Five slips; b=1; b=2; next=6; b=3; b=4",
    ]))
    stdout = """
      Score    %  Sheet        Name
      12/12  100  PFT03-G70JX  ada
        0/4    0  PFT4Z-32Q1X  Ada (unfinished)
       0/12    0  PFT03-G70JX  Blank page (unfinished)
      11/12   92  PFT03-G70JX  Fills the sheet
        0/4    0  PFT4Z-32Q1X  Five slips
       4/12   33  PFT03-G70JX  Gives up (unfinished)
      11/12   92  PFT03-G70JX  Jumps nowhere
      11/12   92  PFT03-G70JX  Jumps to HALT (short)
        5/8   63  PFTNQ-95CED  Rounds up (unfinished)

      Mean: 52%
      The class: 9 papers, 1 finished without a slip.
        Likely counts a jump from the jump's own address (1): Five slips
        Likely jumps exactly when the jump shouldn't be taken (1): Five slips
        Likely leaves C out of ADC and SBC (1): Gives up

      """
    expect run_command("report class.txt") == CommandResult { stdout }
  })
}

test "an empty book's report is its heading, and one paper has no tally" with scenarios {
  with_tool(() => {
    write_file("class.txt", "")
    expect run_command("report class.txt") == CommandResult { stdout: report_heading }

    write_file("class.txt", "paper PFT4Z-32Q1X Ada\nnext=10\n")
    expect run_command("report class.txt").stdout
      == "{report_heading}  3/4   75  PFT4Z-32Q1X  Ada (short)\n\nMean: 75%\n"
  })
}

test "nothing is reported from a book that's missing or has a bad line" with scenarios {
  with_tool(() => {
    expect run_command("report class.txt")
      == CommandResult { exit_code: 2, stderr: "pencil: \"class.txt\": no such file or folder\n" }

    write_file("class.txt", "paper PFT4Z-32Q1X Ada\nok\npaper same Bo\nz=2\n")
    expect run_command("report class.txt") == CommandResult {
      exit_code: 2,
      stderr: "pencil: class.txt: line 4: Z, C and V take 0, 1 or ?\n",
    }
  })
}

test "a later sitting can replace a paper, or back out of replacing one" with scenarios {
  with_tool(() => {
    first = typing([
      "paper PFT4Z-32Q1X Cy; ok; ok; ok; a=226",
      "paper same Bo Li; ok; a=212; ok; ok",
      "paper same Ada; ok; a=1; undo; ok; c=?; 226 0 0 0 0 10; 226 0 0 0 0 10; done",
    ])
    first_marks = """
      Cy, sheet PFT4Z-32Q1X
      Step  Instruction    A    B Z C V Next
         1  LDA 65        65    0 0 0 0    2  right
         2  SBC 100      221    0 0 1 0    4  right
         3  JC +2        221    0 0 1 0    8  right
         4  ADC 5        226    0 0 0 0   10  SLIP: A should be 227
              fits a student who leaves C out of ADC and SBC
      Cy: 1 slip in 4 rows.
        Likely leaves C out of ADC and SBC (step 4)

      Bo Li, sheet PFT4Z-32Q1X
      Step  Instruction    A    B Z C V Next
         1  LDA 65        65    0 0 0 0    2  right
         2  SBC 100      212    0 0 1 0    4  SLIP: A should be 221
              fits no known misunderstanding
         3  JC +2        212    0 0 1 0    8  right, from their own values
         4  ADC 5        218    0 0 0 0   10  right, from their own values
      Bo Li: 1 slip in 4 rows.

      Ada, sheet PFT4Z-32Q1X
      Step  Instruction    A    B Z C V Next
         1  LDA 65        65    0 0 0 0    2  right
         2  SBC 100        1    0 0 1 0    4  SLIP: A should be 221
              fits no known misunderstanding
            step 2 is taken back
         2  SBC 100      221    0 0 1 0    4  right
         3  JC +2        221    0 0 ? 0    8  SLIP: C should be 1
         4  ADC 5        226    0 0 0 0   10  right, from their own values
            not marked, since the trace has reached HALT
      Ada: 1 slip in 4 rows.

      The class: 3 papers, 0 finished without a slip.
        Likely leaves C out of ADC and SBC (1): Cy

      """
    expect run_command(mark_class, input: first) == CommandResult { stdout: first_marks }

    second = typing(["paper pft4z32q1x bo  LI; ok; ok; ok; ok", "paper same Cy"])
    second_marks = """
      bo  LI, sheet PFT4Z-32Q1X
      Step  Instruction    A    B Z C V Next
            this will replace an earlier paper
         1  LDA 65        65    0 0 0 0    2  right
         2  SBC 100      221    0 0 1 0    4  right
         3  JC +2        221    0 0 1 0    8  right
         4  ADC 5        227    0 0 0 0   10  right
      bo  LI: 0 slips in 4 rows.

      Cy, sheet PFT4Z-32Q1X
      Step  Instruction    A    B Z C V Next
            this will replace an earlier paper
      Cy: 0 slips in 0 rows, and didn't reach HALT.

      The class: 3 papers, 1 finished without a slip.
        Likely leaves C out of ADC and SBC (1): Cy

      """
    expect run_command(mark_class, input: second) == CommandResult { stdout: second_marks }

    scores = """
      Score    %  Sheet        Name
        3/4   75  PFT4Z-32Q1X  Ada
        4/4  100  PFT4Z-32Q1X  bo LI
        3/4   75  PFT4Z-32Q1X  Cy

      Mean: 83%
      The class: 3 papers, 1 finished without a slip.
        Likely leaves C out of ADC and SBC (1): Cy

      """
    expect run_command("report class.txt") == CommandResult { stdout: scores }
  })
}

test "an edit by hand during a sitting is kept, and is in the tally" with scenarios {
  with_tool(() => {
    pencil = start_command(mark_class, has_terminal: true)
    expect type_until(pencil, "paper PFT4Z-32Q1X\n{bo}", "SLIP")
    expect pencil.terminal_output().contains("needs a name")
    write_file("class.txt", "{ada}# Handed in late")
    expect type_until(pencil, "done\n", "The class: 2 papers")
    expect read_file("class.txt") == "{ada}# Handed in late\n{bo}"
  })
}

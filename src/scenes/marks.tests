// How rows are marked and explained.
import server/scenarios { CommandResult, run_command, write_file }
import ./helpers { typing, with_tool }

const typed_papers: Str = embed "../../test/expected/papers.txt"
const marked_papers: Str = embed "../../test/expected/marks.txt"
const mixed_marks: Str = embed "../../test/expected/mixed_marks.txt"
const unwrapped_key: Str = embed "../../test/expected/unwrapped_key.txt"

const right_marks = """
  Ada, sheet PFT03-G70JX
  Step  Instruction    A    B Z C V Next
     1  LDA 175      175    0 0 0 0    2  right
     2  LDB 2        175    2 0 0 0    4  right
     3  SUB 195      236    2 0 1 0    6  right
     4  JV +6        236    2 0 1 0    8  right
     5  ADC 85        66    2 0 1 0   10  right
     6  JC +2         66    2 0 1 0   14  right
     7  ADC 175      242    2 0 0 0   16  right
     8  DEC B        242    1 0 0 0   18  right
     9  JNZ -6       242    1 0 0 0   14  right
    10  ADC 175      161    1 0 1 0   16  right
    11  DEC B        161    0 1 1 0   18  right
    12  JNZ -6       161    0 1 1 0   20  right
  """

const unwrapped_papers = [
  "paper PFT56-T790Y Ada; ok; ok; a=-175; -175 2 0 1 1 8; ok; ok; ok; -175 1 0 1 1 8; ok; ok; ok",
  "paper same Bo; ok; ok; a=-129; ok",
  "paper same Cy; ok; ok; a=384; ok",
  "paper PFSST-675AB Di; ok; ok; a=425; ok; 89 2 0 1 0 14",
]

// Ada's first rows are right. The rest are typed with "; " between them.
fn expect_marks(right_rows: Size, typed: Str, printed: Str) {
  input = typing(["paper PFT03-G70JX Ada{"; ok".repeat(right_rows)}", typed])
  stdout = "{right_marks.lines()[..2 + right_rows].join("\n")}\n{printed}\n\n"
  with_tool(() => {
    expect run_command("mark", input: input) == CommandResult { stdout }
  })
}

test "papers are marked, and their slips explained" with scenarios {
  with_tool(() => {
    expect run_command("mark", input: typed_papers) == CommandResult { stdout: marked_papers }
  })
}

test "a class with pairs of misunderstandings, miscopies and a tie is marked" with scenarios {
  input = typing([
    "paper PFT4Z-32Q1X Ada   Li; ok; a=-35 c=0; ok; ok; ok",
    "paper same Bo; ok; a=212; 221 0 0 1 0 8; ok",
    "paper same Cy; ok; next=8; 221 0 0 1 0 8; ok",
    "paper same Di; ok; ok; next=10; 221 0 0 1 0 12; undo; 227 0 0 0 0 10",
    "paper PFT03-G70JX Ed; ok; ok; ok; next=14; ok",
  ])
  with_tool(() => {
    expect run_command("mark", input: input) == CommandResult { stdout: mixed_marks }
  })
}

test "an unreadable box costs one mark, whatever was in it" with scenarios {
  expect_marks(
    3,
    "c=?; 65 2 0 1 0 10; ok; ok; ok; ok; ok; ok; ok",
    """
         4  JV +6        236    2 0 ? 0    8  SLIP: C should be 1
         5  ADC 85        65    2 0 1 0   10  right, from their own values
         6  JC +2         65    2 0 1 0   14  right, from their own values
         7  ADC 175      241    2 0 0 0   16  right, from their own values
         8  DEC B        241    1 0 0 0   18  right, from their own values
         9  JNZ -6       241    1 0 0 0   14  right, from their own values
        10  ADC 175      160    1 0 1 0   16  right, from their own values
        11  DEC B        160    0 1 1 0   18  right, from their own values
        12  JNZ -6       160    0 1 1 0   20  right, from their own values
      Ada: 1 slip in 12 rows.
      """,
  )
}

test "a row that follows from a blank doesn't count against a finding" with scenarios {
  expect_marks(
    3,
    "c=?; 65 2 0 1 0 10; ok; 240 2 0 0 0 16",
    """
         4  JV +6        236    2 0 ? 0    8  SLIP: C should be 1
         5  ADC 85        65    2 0 1 0   10  right, from their own values
         6  JC +2         65    2 0 1 0   14  right, from their own values
         7  ADC 175      240    2 0 0 0   16  SLIP: A should be 241
              fits a student who leaves C out of ADC and SBC
      Ada: 2 slips in 7 rows, and didn't reach HALT.
        Likely leaves C out of ADC and SBC (step 7)
      """,
  )
}

test "a row may follow from a blank and a wrong box together" with scenarios {
  expect_marks(
    2,
    "? 3 0 1 0 6; 235 3 0 1 0 8; 65 3 0 1 0 10",
    """
         3  SUB 195        ?    3 0 1 0    6  SLIP: A should be 236, B should be 2
         4  JV +6        235    3 0 1 0    8  right, from their own values
         5  ADC 85        65    3 0 1 0   10  right, from their own values
      Ada: 1 slip in 5 rows, and didn't reach HALT.
      """,
  )
}

test "after a blank Next, a row is printed beside the instruction that gives it" with scenarios {
  expect_marks(
    5,
    "next=?; 106 2 0 1 0 14; ok",
    """
         6  JC +2         66    2 0 1 0    ?  SLIP: Next should be 14
         7  SBC 215      106    2 0 1 0   14  right, from their own values
         8  ADC 175       26    2 0 1 0   16  right, from their own values
      Ada: 1 slip in 8 rows, and didn't reach HALT.
      """,
  )
}

test "a row that no value of the blank gives is a slip, and is explained" with scenarios {
  expect_marks(
    3,
    "c=?; 322 2 0 1 0 10",
    """
         4  JV +6        236    2 0 ? 0    8  SLIP: C should be 1
         5  ADC 85       322    2 0 1 0   10  SLIP: A should be 66
              fits a student who keeps a result that's above 255 or below 0
      Ada: 2 slips in 5 rows, and didn't reach HALT.
        Perhaps keeps a result that's above 255 or below 0 (step 5; but not step 3)
      """,
  )
}

test "a row may follow from six blanks" with scenarios {
  expect_marks(
    2,
    "? ? ? ? ? ?; 10 7 0 0 0 8; ? ? ? ? ? ?; 10 7 0 0 0 14",
    """
         3  SUB 195        ?    ? ? ? ?    ?  SLIP: A should be 236, B should be 2, Z should be 0, C should be 1, V should be 0, Next should be 6
         4  JV +6         10    7 0 0 0    8  right, from their own values
         5  ADC 85         ?    ? ? ? ?    ?  SLIP: A should be 95, B should be 7, Z should be 0, C should be 0, V should be 0, Next should be 10
         6  SBC 215       10    7 0 0 0   14  right, from their own values
      Ada: 2 slips in 6 rows, and didn't reach HALT.
      """,
  )
}

test "a blank Next that should have been HALT's ends the trace" with scenarios {
  expect_marks(
    11,
    "next=?; 81 0 0 1 1 16",
    """
        12  JNZ -6       161    0 1 1 0    ?  SLIP: Next should be 20
            not marked, since the trace has reached HALT
      Ada: 1 slip in 12 rows.
      """,
  )
}

test "undo takes back a row that wasn't marked" with scenarios {
  expect_marks(
    12,
    "161 0 1 1 0 20; undo; undo; ok; 161 0 1 1 0 22; undo",
    """
            not marked, since the trace has reached HALT
            the unmarked row is taken back
            step 12 is taken back
        12  JNZ -6       161    0 1 1 0   20  right
            not marked, since the trace has reached HALT
            the unmarked row is taken back
      Ada: 0 slips in 12 rows.
      """,
  )
}

test "after an A that isn't a byte, V goes by the sheet's rule" with scenarios {
  stdout = """
    Ada, sheet PFT56-T790Y
    Step  Instruction    A    B Z C V Next
       1  LDA 65        65    0 0 0 0    2  right
       2  LDB 2         65    2 0 0 0    4  right
       3  SUB 240     -175    2 0 1 0    6  SLIP: A should be 81
            fits a student who keeps a result that's above 255 or below 0
       4  CMP 90      -175    2 0 1 1    8  right, from their own values
       5  JV +2       -175    2 0 1 1   12  right, from their own values
       6  DEC B       -175    1 0 1 1   14  right, from their own values
       7  JNZ -10     -175    1 0 1 1    6  right, from their own values
       8  CMP 90      -175    1 0 1 1    8  right, from their own values
       9  JV +2       -175    1 0 1 1   12  right, from their own values
      10  DEC B       -175    0 1 1 1   14  right, from their own values
      11  JNZ -10     -175    0 1 1 1   16  right, from their own values
    Ada: 1 slip in 11 rows.
      Likely keeps a result that's above 255 or below 0 (step 3)

    Bo, sheet PFT56-T790Y
    Step  Instruction    A    B Z C V Next
       1  LDA 65        65    0 0 0 0    2  right
       2  LDB 2         65    2 0 0 0    4  right
       3  SUB 240     -129    2 0 1 0    6  SLIP: A should be 81
            fits no known misunderstanding
       4  CMP 90      -129    2 0 1 1    8  right, from their own values
    Bo: 1 slip in 4 rows, and didn't reach HALT.

    Cy, sheet PFT56-T790Y
    Step  Instruction    A    B Z C V Next
       1  LDA 65        65    0 0 0 0    2  right
       2  LDB 2         65    2 0 0 0    4  right
       3  SUB 240      384    2 0 1 0    6  SLIP: A should be 81
            fits no known misunderstanding
       4  CMP 90       384    2 0 1 0    8  right, from their own values
    Cy: 1 slip in 4 rows, and didn't reach HALT.

    Di, sheet PFSST-675AB
    Step  Instruction    A    B Z C V Next
       1  LDA 215      215    0 0 0 0    2  right
       2  LDB 2        215    2 0 0 0    4  right
       3  ADC 210      425    2 0 1 0    6  SLIP: A should be 169
            fits a student who keeps a result that's above 255 or below 0
       4  JNV +4       425    2 0 1 0   12  right, from their own values
       5  ADC 175       89    2 0 1 0   14  right, from their own values
    Di: 1 slip in 5 rows, and didn't reach HALT.
      Perhaps keeps a result that's above 255 or below 0 (step 3; but not step 5)

    The class: 4 papers, 0 finished without a slip.
      Likely keeps a result that's above 255 or below 0 (1): Ada

    """
  with_tool(() => {
    expect run_command("mark", input: typing(unwrapped_papers)) == CommandResult { stdout }

    write_file("class.txt", typing(unwrapped_papers))
    expect run_command("report class.txt").stdout.contains("11/12   92  PFT56-T790Y  Ada\n")
  })
}

test "a sum of 601 that's wrapped only once, to 345, is a slip" with scenarios {
  with_tool(() => {
    marked = run_command("mark", input: typing(["paper PFSST-675AB Di; ok; ok; a=425; ok; a=345"]))
    expect marked.stdout.contains("345    2 0 1 0   14  SLIP: A should be 89\n")
  })
}

test "in a key and a trace, V goes by the sheet's rule for a student who never wraps"
    with scenarios {
  with_tool(() => {
    expect run_command("key PDCH7-Z7DDZ") == CommandResult { stdout: unwrapped_key }
    expect run_command("trace PDCH7-Z7DDZ --as no-wrap").stdout.ends_with("\n757 0 1 1 1 18\n")
  })
}

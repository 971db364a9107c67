# Pencil and Paper Processor

`pencil` makes worksheets for tracing a tiny invented processor by hand. It marks them too, and
explains wrong rows by rerunning them with common misunderstandings built in.

Build it with `stet release -o out/pencil`, and put out/ on your PATH.

## Making worksheets

    pencil make --sheets 40 > class.txt
    pencil make --steps 20 --target no-wrap --target jump-by-lines
    pencil list

The first prints forty different worksheets and then their keys, as plain text with a form feed
between pages. It screens 131,072 programs to choose them, in a few milliseconds. Unless
you name others from `pencil list`, every sheet catches forgets-carry, overflow-is-carry and
jump-from-self. `--no-keys` leaves out the keys, and `--seed` repeats an earlier run.

The processor has two byte registers, flags for zero, carry and overflow, and relative jumps. Each
[worksheet](test/expected/sheet.txt) has all of its rules. Each [key](test/expected/key.txt) has the
right rows, and the wrong answer that each misunderstanding leads to. An answer is A and B at HALT.

Worksheets aren't saved. The code at the top of one is enough to mark it or print it again:

    pencil sheet PFT03-G70JX
    pencil key PFT03-G70JX

## Starting with a few rows worked

    pencil make --sheets 40 --worked 4
    pencil sheet PFT03-G70JX --worked 2

`--worked N` fills in the grid's first N rows from the key, and tells the student where to start. At
least one row is always left, so N has to be below `--steps` for `make`, and below the key's number
of rows for `sheet`. A sheet's code and key stay the same. When you mark, type `ok` for those rows.

`make` chooses sheets that still catch every target in the rows that are left, so the same seed may
give other sheets than it does without `--worked`. If too few rows are left for that, it gives up.
- A key's wrong answers are those of a student who does every row, so one whose "From step" is a
  worked row may not be what your student gets. In marking, that row also counts as one that they
  got right. `make` prefers sheets with no starred line like that, and the run above has none.
- A code doesn't hold its targets, so `sheet` can't check them. With more rows worked than it was
  made with, a sheet may no longer catch one.

## Marking

Run `pencil mark`. It shows each row that it expects, and you type what the student wrote.

| Type | For |
|-|-|
| `paper PFT03-G70JX Ada` | a new paper. `paper same Bo` uses the last sheet again |
| `175 0 0 0 0 2` | a row: A, B, Z, C, V and Next, with `?` for a blank |
| `ok` | the expected row |
| `a=65 c=0` | the expected row, apart from these boxes |
| `undo` | taking back the last typed row, marked or not. Each further `undo` goes back one more |
| `done` | ending, with a tally of the class's misunderstandings |

The same lines can come from a pipe or a file (`pencil mark FILE`), where `#` starts a comment line:

    $ printf 'paper PFT03-G70JX Ada\n175 0 0 0 0 2\nok\nok\nok\na=65\nok\n' | pencil mark
    Ada, sheet PFT03-G70JX
    Step  Instruction    A    B Z C V Next
       1  LDA 175      175    0 0 0 0    2  right
       2  LDB 2        175    2 0 0 0    4  right
       3  SUB 195      236    2 0 1 0    6  right
       4  JV +6        236    2 0 1 0    8  right
       5  ADC 85        65    2 0 1 0   10  SLIP: A should be 66
            fits a student who leaves C out of ADC and SBC
       6  JC +2         65    2 0 1 0   14  right, from their own values
    Ada: 1 slip in 6 rows, and didn't reach HALT.
      Likely leaves C out of ADC and SBC (step 5)

There `done` ends only the paper, and the tally comes at the end of the input, so several days'
files can be marked together. Names have to be in UTF-8, and lines have to end in LF or CR LF. A bad
line ends the run, and its number is printed.

A row with blanks is one slip. The complete row after it is right if it follows from some value in
each blank: 0 or 1 for a flag, 0 to 255 for A or B, and any instruction's address for Next.

Marking has these limits:
- A row that matches the key is right, even if a second mistake cancelled the first.
- It looks back one row only, so two miscopied rows in a row, off the key, may cost a further mark.
- After a wrong Next that is HALT's, a wrong row that has a blank or changes only Next is taken as a
  row for HALT, even if it was really a wrong jump.
- A row for HALT may cost a mark if a blank just above it hid a wrong value.
- Without a markbook, a paper that's typed in twice is tallied twice.

To see what a student with some misunderstanding would hand in:

    pencil trace PFT03-G70JX --as jump-from-self | pencil mark

## Keeping a markbook

`pencil mark --book marks.txt [FILE]` marks in the same way, and keeps the papers in marks.txt. Each
needs a name. A paper is saved when it ends, so once you see its summary, it's on the disk. The
closing tally is the whole book's.

To correct a paper, type it again with the same sheet and name. To back out of that, end it with no
rows. The book holds the same lines that you type, so you can also edit it by hand. Each save
replaces the file with a longer copy, so its folder has to be writable too.

    $ pencil report marks.txt
    Score    %  Sheet        Name
      3/4   75  PFT4Z-32Q1X  Ada (short)
      4/4  100  PFT4Z-32Q1X  Bo Li
      2/4   50  PFT4Z-32Q1X  Cy (unfinished)

    Mean: 75%
    The class: 3 papers, 1 finished without a slip.

A paper is out of its key's rows, and each slip costs a point. If the student stopped with an
instruction still to run, it's `(unfinished)`, and each missing row costs a point too. If a slip
ended the trace, the missing rows are free, but with under half of the key's rows it's `(short)`.

A paper that stops at an unreadable Next is scored as if that Next were the expected one, since it
can't show where the student went. So if they really jumped to HALT, they lose the missing rows too.

A book has these limits:
- Names that look alike may be two students, and then a correction is counted twice. Only extra
  spaces, tabs and ASCII case are ignored, so Émile isn't émile, a no-break space isn't a space, and
  é as one character isn't é as two.
- On a FAT or exFAT disk, as most USB sticks are, a power cut during a save can lose the whole book.
  Keep it on the laptop's own disk, where a power cut can't lose a paper that's been saved.

## Exit codes

The exit code is 1 if too few worksheets can be found, 2 for bad input or a book that can't be read,
and 3 if output was lost or the book can't be written.

## How sure it is

The proofs start from a code's text and a row's values, and stop at the values that are handed over
for printing. Reading lines and rows, and all that's printed, are only tested.

Proved, of the processor and the worksheets:
- Each instruction is fetched from its address, and does what the worksheet's rules say, for any A
  and B. A student's 300 is carried on until a sum wraps it all the way to a byte, so 601 is 89.
- Each misunderstanding does what its description says, alone or with others, unless A or B is
  within 1,000 of a billion either way. Where two clash, the one that NOTES.md names wins. (The
  rules and the descriptions are written out again as formulas in src/machine.stet. Only a reader
  can check that those match the English.)
- Every worksheet reaches HALT within its stated number of steps, with the key's answer. (Its
  program is run, and no worksheet can be made from one that doesn't halt.)
- Each row of a key follows from the one before by those rules, from the start to HALT.
- A key's wrong answer is the one that its misunderstanding leads to, and "From step" is the first
  row that differs. Both are for a student who does every row.
- The worked rows are exactly the key's first N, and every worksheet leaves at least one row to do.
  `sheet` accepts any N below the key's number of rows. That the grid shows those rows and no others
  is only tested.

Proved, of codes:
- A sheet's code finds that very sheet, with the same program, in either case, with any hyphens, and
  with O for 0 and I or L for 1. Nothing else finds it.
- A code with one wrong symbol is refused. (Swapping two may, by chance, find another sheet.)
- A paper is marked against the program and the key of the last code that was given. In a file or a
  pipe, that `paper same` gets the right sheet is only tested.

Proved, of marking:
- Each row is worked out from the student's own last row. If that was a slip and nothing runs at its
  Next, their registers and flags are used at the address that they should have written.
- A row is right if it's complete and matches the key, follows from their own values, follows from
  some values in the blanks just above it, or follows from what a slip just above it should have
  been. Every other row that's marked is a slip.
- A complete row that follows from the one above by the worksheet's rules is never a slip, even if
  A or B there isn't a byte.
- So one wrong or unreadable row costs exactly one mark, if each later row is complete, and follows
  from the one above or is the key's.
- A row that could follow from the blanks above it gets no explanation, and supports no finding.
  Unless it's the expected row, it doesn't count against one either.
- Once a student's Next is HALT's, even by a wrong jump, a row that repeats their registers and
  flags costs nothing. For this, a blank above it counts as the expected value.
- A row that's called right is what the instruction beside it gives. After a blank, several may give
  it. The expected one is shown if it does, and otherwise the first in the listing.
- Entering any row, marked or not, and then taking it back leaves the paper as it was.
- A paper is "finished without a slip" exactly if its marked rows are the whole key.
- An explanation is attached only to a complete, wrong row that it reproduces in every box. Such a
  row gets every single misunderstanding that fits. Only if none does, it gets every pair that fits.
- A "Likely" or "Perhaps" finding names exactly the complete, wrong rows that it reproduces. After
  "but not", it names exactly the rows that the student wrote as expected and it would get wrong.
  It's "Likely" exactly if the first list is longer. Which findings are listed is only tested.

Proved, of scores and the markbook:
- A paper's points, and whether it's unfinished or short, follow the rules above. Only a paper
  that's finished without a slip gets every point.
- One wrong, readable row costs exactly one point, if the student goes on rightly from it until the
  program stops or the sheet is full.
- The book leaves out a paper's unmarked rows, and that changes none of its marks. Writing the rest
  to the book and reading them back is only tested.
- A paper's score and findings replace those of a matching paper, unless it has no rows, and no
  other paper changes. Which names and sheets match is only tested.
- When papers are waiting to be saved, no marks are printed until the save has succeeded. That the
  save puts every paper that has ended in your book is only tested.
- `report` changes no file.

Checked on every run:
- On each sheet that `make` chooses, a student with any one targeted misunderstanding also reaches
  HALT in time, but with a different A or B, whether they start at the top or below the worked rows.
  The check itself is proved right.

Only tested:
- That seeds go on proposing what they did in the first version, so that old sheets can be marked.
  The test covers 1,024 seeds and one code for each number of steps from 5 to 60.
- That a sheet's printed listing, traced on a second processor, gives the printed key and full
  marks.
- Finding enough good sheets that all differ, saying that a paper "didn't reach HALT", choosing
  which findings to list, the class tally, reading what's typed, and all that's printed. The tests
  compare these with plain versions or with worked examples.
- That if `mark` exits 0 on a file or a pipe, it has marked every paper there, however its lines end
  and wherever it has `done`.
- That two students whose names have different letters are never counted as one, and that a tab in a
  name is a space.
- That the book has every paper whose summary was printed, and no part of any other, after simulated
  crashes, power cuts and disk failures. Also that a second session or an edit by hand loses nothing.
- The report's order, percentages and mean.
- That screening, which proposes and runs 64 candidates at once, agrees with the plain code.
  slow/every_seed.stet checks its shortcut for random numbers on every seed.

## How fast it is

These were measured on four cores with AVX-512, printing to a file. With only AVX2, `make` takes
about twice as long, and the search for all fifteen targets about three and a half times.

| Job | Time | Memory |
|-|-|-|
| Forty worksheets and their keys | 2.3 ms | 3 MB |
| The same with four rows worked | 3 ms | 4 MB |
| Forty with all fifteen targets in 14 steps, from some 20 million programs | 40 ms | 3 MB |
| Marking 100,000 papers | 80 ms | 6 MB |
| Reporting a book of 10,000 papers | 30 ms | 13 MB |
| Opening that book, saving one more paper and printing the tally | 80 ms | 13 MB |
| Marking 100,000 papers into a book from a file (7 s from a pipe) | 1.1 s | 120 MB |

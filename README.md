# Pencil and Paper Processor

`pencil` is for a teacher with one laptop and a class with pencils. It makes worksheets on which
students trace a short program for a tiny invented processor, writing one row for each step. You
then type in what they wrote. It marks each row, says which common misunderstanding would explain a
wrong one, and keeps the scores.

To install it, run `stet release -o out/pencil`, and put out/ on your PATH.

## A first example

This makes forty short worksheets and their keys, ready to print:

    $ pencil make --sheets 40 --steps 6 --target forgets-carry --seed 1 > class.txt
    Screened 131,072 programs, with --seed 1.

Ada gets the first sheet, which has the code PFTE9-J32WZ at the top. Her first four rows are right,
but in the fifth she writes 151 for A. This marks her paper, and saves it in a new markbook:

    $ printf 'paper PFTE9-J32WZ Ada\nok\nok\nok\nok\na=151\n' | pencil mark --book marks.txt
    Ada, sheet PFTE9-J32WZ
    Step  Instruction    A    B Z C V Next
       1  LDA 90        90    0 0 0 0    2  right
       2  SBC 210      136    0 0 1 1    4  right
       3  JC +2        136    0 0 1 1    8  right
       4  JNC +2       136    0 0 1 1   10  right
       5  ADC 15       151    0 0 0 0   12  SLIP: A should be 152
            fits a student who leaves C out of ADC and SBC
    Ada: 1 slip in 5 rows.
      Likely leaves C out of ADC and SBC (step 5)

The markbook now has her score:

    $ pencil report marks.txt
    Score    %  Sheet        Name
      4/5   80  PFTE9-J32WZ  Ada

    Mean: 80%

## Making worksheets

The processor has two registers, A and B, that each hold a byte. It has flags for zero (Z), carry
(C) and overflow (V), and relative jumps. Each [worksheet](test/expected/sheet.txt) has all of its
rules. A row holds the registers, the flags and Next, which is the address of the next instruction.
A sheet's answer is A and B at HALT. Each [key](test/expected/key.txt) has the right rows and the
wrong answers that misunderstandings lead to, with the step from which each goes wrong.

`pencil make` screens at least 131,072 programs, and prints the best as different worksheets, and
then their keys. They're plain text, with a form feed between pages.

| Option | What it does |
|-|-|
| `--sheets N` | Makes N worksheets instead of one. |
| `--steps N` | Allows each program at most N steps, from 5 to 60, instead of 14. |
| `--target NAME` | Makes every sheet catch this misunderstanding. You can give it several times. |
| `--worked N` | Fills in the first N rows from the key, and tells the student where to start. |
| `--no-keys` | Leaves out the keys. |
| `--seed N` | Repeats an earlier run that had the same options. |

A sheet catches a misunderstanding if a student who has it gets a wrong answer. `pencil list` names
all fifteen. If you name none, the targets are forgets-carry, overflow-is-carry and jump-from-self.
A key has a star beside each target.

Worksheets aren't saved. The code at the top of one is enough to mark it or to print it again:

    pencil sheet PFT03-G70JX
    pencil sheet PFT03-G70JX --worked 2
    pencil key PFT03-G70JX

At least one row is always left to do, so `--worked` has to be below `--steps` for `make`, and below
the key's number of rows for `sheet`. Worked rows don't change a sheet's code, its key or how it's
marked and scored, so type `ok` for them. `make` chooses sheets that still catch every target in the
rows that are left, so the same seed may give other sheets than it does without `--worked`. If too
few rows are left for that, it gives up.

## Marking

Run `pencil mark`. It shows each row that it expects, and you type what the student wrote.

| Type this | To do this |
|-|-|
| `paper PFT03-G70JX Ada` | Start a paper. `paper same Bo` uses the last sheet again. |
| `175 0 0 0 0 2` | Enter a row's A, B, Z, C, V and Next, with `?` for a blank or unreadable box. |
| `ok` | Enter the expected row. |
| `a=65 c=0` | Enter the expected row, apart from these boxes. |
| `undo` | Take back the last typed row, marked or not. Each further `undo` goes back one more. |
| `done` | End the session, and see a tally of the class's misunderstandings. |

A wrong row is called a slip. Later rows are marked from the student's own values, so one slip
counts once. A row with blanks is one slip. The complete row after it is right if it follows from
some value in each blank: 0 or 1 for a flag, 0 to 255 for A or B, and any instruction's address for
Next. A paper's summary lists its findings, which are the misunderstandings that the student is
"Likely" to have, or "Perhaps" has.

The same lines can come from a pipe, or from a file with `pencil mark FILE`, and `#` starts a
comment line. There `done` ends only the paper, and the tally comes at the end of the input, so
several days' files can be marked together. A bad line ends the run, and its number is printed. At a
terminal, you can just type it again.

To see what a student with some misunderstanding would hand in, run this:

    pencil trace PFT03-G70JX --as jump-from-self | pencil mark

## Keeping a markbook

`pencil mark --book marks.txt` marks in the same way, and keeps the papers in marks.txt. Each paper
needs a name. A paper is saved when it ends, so once you see its summary, it's on the disk. The
closing tally is the whole book's, and `pencil report marks.txt` prints it again with every score.

To correct a paper, type it again with the same sheet and name. To back out of that, end it with no
rows. The book holds the same lines that you type, so you can also edit it by hand. Each save
replaces the file with a longer copy, so its folder has to be writable too.

A paper is scored out of its key's number of rows, and each slip costs a point. If the student
stopped early with an instruction still to run, the report says `(unfinished)`, and each missing row
costs a point too. If a slip ended the trace, the missing rows are free, but with under half of the
key's rows the report says `(short)`.

## Limits

Worked rows have these limits:
- A key's wrong answers are those of a student who does every row, so one whose "From step" is a
  worked row may not be what your student gets. In marking, that row also counts as one that they
  got right. `make` prefers sheets with no starred line like that.
- A code doesn't hold its targets, so `sheet` can't check them. With more rows worked than it was
  made with, a sheet may no longer catch one.

Marking and scoring have these:
- A row that matches the key is right, even if a second mistake cancelled the first.
- Marking looks back one row only, so two miscopied rows in a row, off the key, may cost a further
  mark.
- A sum has to wrap all the way to a byte, even from a student's own A that's too large, so 601 is
  89. A student who wraps it only once, to 345, gets a slip.
- After a wrong Next that is HALT's, a wrong row that has a blank or changes only Next is taken as a
  row for HALT, even if it was really a wrong jump.
- A row for HALT may cost a mark if a blank just above it hid a wrong value.
- A paper that stops at an unreadable Next is scored as if that Next were the expected one, since it
  can't show where the student went. If they really jumped to HALT, they lose the missing rows too.
- Without a markbook, a paper that's typed in twice is tallied twice.

Files and pipes have these:
- Names have to be in UTF-8, and lines have to end in LF or CR LF.
- Some editors put an invisible byte-order mark at the start of a file. It's skipped only at the
  start of the input, so joining files that each have one gives a bad line.

A markbook has these:
- A misspelled name stays in the book until you edit it by hand.
- Names that look alike may be two students, and then a correction is counted twice. Only extra
  spaces, tabs and ASCII case are ignored, so Émile isn't émile, a no-break space isn't a space, and
  é as one character isn't é as two.
- On a FAT or exFAT disk, as most USB sticks are, a power cut during a save can lose the whole book.
  Keep it on the laptop's own disk, where a power cut can't lose a paper that's been saved.

## Exit codes

The exit code is 1 if too few worksheets can be found, 2 for bad input or a book that can't be read,
and 3 if output was lost or the book can't be written.

## How sure it is

What's *proved* has been shown by the compiler to hold for every possible case. What's *tested* has
been tried on many cases, but not on all.

The proofs cover pencil's reasoning, from the code on a sheet and the numbers in a row to the keys,
marks and scores that it works out. Reading your lines and rows, and printing the results, are only
tested.

### Proved about worksheets and keys
- The processor runs the instruction at each address just as the worksheet's rules say, even if a
  student's A or B isn't a byte. Their 300 is carried on until a sum wraps it all the way to a byte.
- Each misunderstanding does what its description says, alone or with others, unless A or B is
  within 1,000 of a billion either way. Where two clash, the one that NOTES.md names wins.
- Every worksheet reaches HALT within its stated number of steps, with the key's answer. Its program
  is run first, and no worksheet can be made from one that doesn't halt.
- Each row of a key follows by the rules from the one before, all the way from the start to HALT.
- Each wrong answer in a key is the one that its misunderstanding leads to, and "From step" is the
  first row that differs from the key's. Both are for a student who does every row.
- The worked rows are exactly the key's first rows, as many as you asked for, and at least one row
  is left to do. `sheet` accepts any number below the key's number of rows. That the printed grid
  shows those rows and no others is only tested.

For these proofs, the rules and the descriptions are written out again as formulas, in
src/machine.stet. Only a person can check that those say the same as the English.

### Proved about the codes on sheets
- A sheet's code finds that very sheet, with the same program. You can type it in small letters or
  capitals, with any hyphens, with O for 0, and with I or L for 1. Nothing else finds that sheet.
- A code with one wrong symbol is refused. Swapping two symbols may, by chance, find another sheet.
- A paper is marked against the program and the key of the last code that you gave. That `paper
  same` gets the right sheet in a file or a pipe is only tested.

### Proved about marking
A complete row is one with no blanks.
- Each row is expected to follow from the student's own last row. If that was a slip, and nothing
  runs at its Next, their registers and flags are used at the address that they should have written.
- A complete row is right in just four cases, and every other row that's marked is a slip:
  - It matches the key.
  - It follows from the student's own values.
  - It follows from some values in the blanks just above it.
  - It follows from what a slip just above it should have been.
- A complete row that follows from the one above by the worksheet's rules is never a slip, even if
  A or B there isn't a byte.
- So one wrong or unreadable row costs exactly one mark, if each later row is complete, and either
  follows from the one above or matches the key.
- Once a student's Next is the address of HALT, even by a wrong jump, a row that repeats their
  registers and flags costs nothing. For this, a blank above it counts as the expected value.
- A row that's called right is what the instruction beside it gives. After a blank, several
  instructions may give it. You're shown the expected one if it's among them, and otherwise the
  first in the listing.
- Entering any row, marked or not, and then taking it back leaves the paper as it was.
- A paper is "finished without a slip" if its marked rows are the whole key, and only then.

### Proved about explanations
- An explanation is given only for a complete, wrong row, and only if a student with that
  misunderstanding would write the same in every box.
- Such a row gets every single misunderstanding that fits it. Only if none does, it gets every pair
  that fits.
- A finding names all the complete, wrong rows that it fits, and no others. After "but not", it
  names just the rows that the student wrote as expected, and that it would have made wrong. It's
  "Likely" if the first list is longer, and otherwise "Perhaps". Which findings are listed is only
  tested.
- A row that could follow rightly from the blanks above it gets no explanation, and supports no
  finding. It doesn't count against one either, unless it's the expected row.

### Proved about scores and the markbook
- A paper's points, and whether it's unfinished or short, follow the rules under "Keeping a
  markbook". Only a paper that's finished without a slip gets every point.
- One wrong, readable row costs exactly one point, if the student goes on rightly from it until the
  program stops or the sheet is full.
- The book leaves out the rows that weren't marked, and that changes none of a paper's marks.
  Writing the other rows to the book and reading them back is only tested.
- A paper's score and findings replace those of a matching paper, unless it has no rows, and no
  other paper changes. Which names and sheets match is only tested.
- When papers are waiting to be saved, no marks are printed until the save has succeeded. That the
  save puts every paper that has ended in your book is only tested.
- `report` changes no file.

### Checked on every run
Before `make` prints a sheet, it traces it as a student with each one of the targets would, both
from the top and from below the worked rows. Each has to reach HALT in time, with a wrong A or B.
This check is itself proved right.

### Only tested
- Sheets that were printed by the first version of pencil can still be marked. The test covers 1,024
  programs and one code for each number of steps from 5 to 60.
- Tracing a sheet's printed listing, on a second processor that was written separately, gives the
  printed key and full marks.
- `make` finds enough good sheets, and they all differ. Its fast search, which tries 64 programs at
  once, chooses what a slow and simple one does. slow/every_seed.stet checks the search's shortcut
  for random numbers in every possible case.
- What you type is read rightly, and all that's printed is right. That includes which findings are
  listed, whether a paper "didn't reach HALT", the class tally, and the report's order, percentages
  and mean. The tests compare these with simple versions or with worked examples.
- If `mark` ends with exit code 0 on a file or a pipe, it has marked every paper there, however its
  lines end and wherever it has `done`.
- Two students whose names have different letters are never counted as one, and a tab in a name is a
  space.
- After simulated crashes, power cuts and disk failures, the book has every paper whose summary was
  printed, and no partly saved one. A second session or an edit by hand loses nothing.

## How fast it is

These were measured on four cores with AVX-512, printing to a file. With only AVX2, `make` takes
about twice as long, and the search for all fifteen targets about three and a half times.

| Job | Time | Memory |
|-|-|-|
| Forty worksheets and their keys | 2.3 ms | 3 MB |
| The same with four rows worked | 3 ms | 4 MB |
| Forty with all fifteen targets in 14 steps, from some 20 million programs | 40 ms | 3 MB |
| Marking 100,000 papers | 80 ms | 6 MB |
| Reporting a book of 10,000 papers | 30 ms | 13 MB |
| Opening that book, saving one more paper and printing the tally | 80 ms | 13 MB |
| Marking 100,000 papers into a book from a file (7 s from a pipe) | 1.1 s | 120 MB |

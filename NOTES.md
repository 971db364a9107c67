# Notes

## Open questions
None.

## Rules that must always hold
1. The key is right: it does what the rules printed on the worksheet say.
2. Every worksheet halts within its stated number of steps.
3. Each targeted misunderstanding changes the worksheet's answer, also for a student who starts
   below the rows that `make` worked.
4. A worked row is exactly the key's row for that step, and no later row is filled in. Every
   worksheet leaves the student at least one row to do.
5. A paper is marked against the program that's printed on it, and no other.
6. One slip counts once. Later rows are marked from the student's own values, so a student who goes
   on from those by the printed rules loses nothing more, even with an A that isn't a byte. One
   wrong or unreadable row then costs one mark, with each blank taken to be in its range. If it's
   readable, and they go on as far as the program and the sheet's rows allow, it costs one point.
7. An explanation is offered only if it reproduces the student's row exactly. A student is never
   said to have a misunderstanding on the strength of a row that could follow rightly from their
   blanks.
8. Typing any valid row and then `undo` leaves the paper as it was.
9. If `mark` exits 0 on a file or a pipe, it has marked every paper there.
10. However a session ends, the book has every paper whose summary was printed, and no partly saved
    paper. (A FAT or exFAT disk can't keep this through a power cut.)
11. A paper read from the book has the marks and findings that it had when it was typed, unless a
    rule of marking has been corrected since.
12. Two students whose names have different letters are never counted as one.

## Other rules
Worksheets
- A worksheet's answer is A and B at HALT.
- HALT isn't a step and has no row. The stated number of steps is a limit, from 5 to 60, so that the
  number of rows doesn't give the trace away. At the usual 14, a sheet fits a page of 60 lines.
- The best sheets are those whose key tells the targets apart. Then come those that fill three
  quarters of their rows, those with a loop, and those that catch the most other misunderstandings.
- `make --worked N` may choose other sheets than `make` does with the same seed, to keep rule 3. If
  N leaves too few rows to catch the targets in, it gives up with exit 1. A code doesn't hold its
  targets, so `sheet --worked N` can't check them.
- A key's wrong answers are for a student who does every row, even if some were worked.
- Sheets where a target's "From step" is a worked row come after all others. `make` goes on
  searching for as long as each round of 131,072 programs replaces one.
- `--worked N` is a whole number, below `--steps` for `make` and below the key's number of rows for
  `sheet`. Anything else is exit 2, with no pages. `make` passes over programs of N steps or fewer.
- A worked row has the listing's instruction and all six boxes, centred on the line with its step's
  number. Worked rows count among the stated steps, and one more line says which step to start at.
- A sheet's code, key, marks and score don't depend on its worked rows.
- `make` prints nothing and gives up once about 17 million programs in a row yield no new sheet.
- A key leaves out a misunderstanding that gives the right answer, or doesn't reach HALT in time.
  Marking still explains its rows.
- A code ignores case and hyphens, and reads O as 0, and I and L as 1.
- A seed has to go on proposing the same program, or sheets that are already printed are refused
  (all but about 1 in 512, which would be marked against the wrong program).

Marking
- Boxes are decimal. A, B and Next may be anything up to a billion either way, so a student's 300 is
  carried on as 300. A later sum with it has to wrap all the way to a byte, so 601 is 89, and sets C
  if it had to.
- For V, 256 is taken from any A once, and only if it's over 127. So it is in keys, `trace` and
  `make` too, and for papers that are already in a book.
- A row that matches the key is right, even if a second mistake cancelled the first.
- After a slip, the next row is also right if it follows from what the slip should have been.
  Marking looks back one row only, so two miscopied rows in a row, off the key, may cost a further
  mark.
- After a wrong Next where nothing runs, any further row is marked from the student's registers and
  flags, at the address that they should have written. But if that Next is HALT's, a wrong row that
  has a blank, or changes nothing but Next, is taken as a row for HALT, even if it was really a
  wrong jump.
- A row with blanks is one slip and gets no explanation. Each is printed as `?`, and named like any
  wrong box. The prompt, `ok` and `a=65` go on from the expected values, and a blank Next that
  should have been HALT's ends the trace.
- A complete row just after it, which would otherwise be a slip, is "right, from their own values"
  if some values in the blanks give it. It gets no explanation, and counts neither for nor against a
  finding. It's printed beside the expected instruction if that gives it, and else beside the one
  at the lowest address that does. If no values fit, it's a slip, from the expected values.
- Rows for HALT or after it aren't marked. Missing rows aren't slips, but the paper "didn't reach
  HALT".
- A row for HALT is known as if the blanks above it held the expected values.
- `undo` says which step it took back, or "the unmarked row is taken back", which changes no marks.
  It doesn't reach an earlier paper.
- Two misunderstandings are offered together only if no single one fits the row.
- Where two clash, carry-sticks beats carry-not-set, which beats borrow-reversed. no-wrap beats
  stops-at-limit, overflow-not-set beats overflow-is-carry, always-jumps beats test-reversed, and
  jump-to-number beats the other ways to miscount. overflow-is-carry copies the student's own C.
  At INC and DEC, count-sets-carry beats the other misunderstandings about C.
- An explanation is "likely" if it fits more wrong rows than there are right rows that it would have
  got wrong, and for one of its rows no other does better. Ties are all listed. The best one for a
  row is otherwise "perhaps", which the class tally leaves out. A right row counts here only if it's
  the expected one.
- Without a book, a paper that's typed in twice is tallied twice.
- A name that isn't UTF-8 is refused as a wrong code is, with or without a book, and in a book too.
  Comments needn't be UTF-8.
- A tab in a name is a space, wherever it's shown, saved or matched.
- A line in which anything but white space follows a CR is a bad line, even a comment, and in a book
  too. If it's a `paper` line, it's refused as a wrong code is.
- At a terminal, a bad line can be typed again. In a file or a pipe it ends the run.
- At a terminal, `done` ends the session. In a file or a pipe it ends only the paper, if there is
  one, which is saved and summed up then. `paper same` still works after it, but a row or `undo`
  before the next `paper` line is a bad line. The one tally comes at the end of the input.

The markbook
- A paper ends at the next `paper` line, even one that's refused, at `done`, or at the end of the
  input. It's saved then, even with no marked rows. One that's cut off by a crash, by Ctrl-C, or by
  any other bad line in a file or a pipe isn't.
- A saved paper is `paper CODE NAME`, with the full code and the name as its heading has it, and
  then its marked rows as six boxes, with `?` for blanks. It goes after the earlier lines.
- In a book, `done` is skipped, so rows after it belong to the paper above.
- With a book, a paper with no name is refused as a wrong code is, so the next one needs its code.
  A typed `same` never reaches into the book.
- A paper replaces an earlier one with the same sheet and name, ignoring extra spaces and ASCII
  case, unless it has no marked rows.
- What's edited by hand or saved by another session during a sitting is kept, and is in the closing
  tally. But "this will replace an earlier paper" goes by the book as it was opened, and the papers
  typed since. A bad line that's added meanwhile stops only the closing tally.
- A book with a bad line or a nameless paper stops `mark` and `report` before anything is printed or
  saved. No book is created if FILE is missing.
- A book that's FILE itself is refused. One that's fed to standard input is marked and saved again.

Scores
- A paper is out of its key's number of rows. Each slip costs a point, and no score is below 0.
- A paper with fewer marked rows than its key is `(unfinished)` if it has none, or its last Next is
  the address of an instruction other than HALT. Each missing row then costs a point.
- A paper that stops at an unreadable Next is scored as if that Next were the expected one.
- Other missing rows are free, but such a paper is `(short)` with fewer than half of the key's rows.
- The report is sorted by name (by bytes, in ASCII lower case, with single spaces), then by code.
- Percentages, and the mean of those that are printed, are rounded to whole numbers, halves up.
- A book of one paper has no tally, and an empty one's report is only the heading.

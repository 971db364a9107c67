# Notes

## Open questions
None.

## Rules that must always hold
1. The key is right: it does what the rules printed on the worksheet say.
2. Every worksheet halts within its stated number of steps.
3. Each targeted misunderstanding changes the worksheet's answer, also for a student who starts
   below the rows that `make` worked.
4. A worked row is exactly the key's row for that step, and no later row is filled in. Every
   worksheet leaves the student at least one row to do.
5. A paper is marked against the program that's printed on it, and no other.
6. One slip counts once. Later rows are marked from the student's own values, so a student who goes
   on from those by the printed rules loses nothing more, even with an A that isn't a byte. One
   wrong or unreadable row then costs one mark, with each blank taken to be in its range. If it's
   readable, and they go on as far as the program and the sheet's rows allow, it costs one point.
7. An explanation is offered only if it reproduces the student's row exactly. A student is never
   said to have a misunderstanding on the strength of a row that could follow rightly from their
   blanks.
8. Typing any valid row and then `undo` leaves the paper as it was.
9. If `mark` exits 0 on a file or a pipe, it has marked every paper there.
10. However a session ends, the book has every paper whose summary was printed, and no partly saved
    paper. (A FAT or exFAT disk can't keep this through a power cut.)
11. A paper read from the book has the marks and findings that it had when it was typed, unless a
    rule of marking has been corrected since.
12. Two students whose names have different letters are never counted as one.

## Other rules
These are the ones that neither SPEC.md nor README.md gives.

Worksheets
- HALT isn't a step and has no row. The stated number of steps is a limit, so that the number of
  rows doesn't give the trace away. At the usual 14, a sheet fits a page of 60 lines.
- The best sheets are those whose key tells the targets apart. Then come those that fill three
  quarters of their rows, those with a loop, and those that catch the most other misunderstandings.
- Sheets where a target's "From step" is a worked row come after all others. `make` goes on
  searching for as long as each round of 131,072 programs replaces one.
- `make` prints no pages and gives up once about 17 million programs in a row yield no new sheet.
- A `--worked N` that isn't a whole number in its range is exit 2, with no pages. `make` passes over
  programs of N steps or fewer.
- A worked row has the listing's instruction and all six boxes, centred on the line with its step's
  number. Worked rows count among the stated steps.
- A key leaves out a misunderstanding that gives the right answer, or doesn't reach HALT in time.
  Marking still explains its rows.
- A seed has to go on proposing the same program, or sheets that are already printed are refused
  (all but about 1 in 512, which would be marked against the wrong program).

The processor
- Boxes are decimal. A, B and Next may be anything up to a billion either way. A sum with an A that
  isn't a byte sets C if it had to wrap.
- For V, 256 is taken from any A once, and only if it's over 127, in every command.
- Where two misunderstandings clash, carry-sticks beats carry-not-set, which beats borrow-reversed.
  no-wrap beats stops-at-limit, overflow-not-set beats overflow-is-carry, always-jumps beats
  test-reversed, and jump-to-number beats the other ways to miscount. overflow-is-carry copies the
  student's own C. At INC and DEC, count-sets-carry beats the other misunderstandings about C.

Marking
- A blank is printed as `?`, and named like any wrong box. The prompt, `ok` and `a=65` go on from
  the expected values, and a blank Next that should have been HALT's ends the trace.
- A row that's right only by some values in the blanks above it is "right, from their own values".
  If no values fit, it's a slip, from the expected values.
- Rows for HALT or after it aren't marked. Missing rows aren't slips, but the paper "didn't reach
  HALT".
- `undo` says which step it took back, or "the unmarked row is taken back", which changes no marks.
  It doesn't reach an earlier paper.
- An explanation's lead is the wrong rows that it fits, less the expected rows that it would have
  got wrong. It's listed as a finding if, for one of its wrong rows, no other that fits has a
  greater lead. Ties are all listed. The class tally leaves out findings that are only "Perhaps".

Lines and names
- A paper ends at the next `paper` line, even one that's refused, at `done`, or at the end of the
  input. After a `paper` line that's refused, the next one needs its code.
- A `paper` line is refused for a wrong code, for a name that isn't UTF-8, or for having no name
  when there's a book. Comments needn't be UTF-8.
- A line in which anything but white space follows a CR is refused, even a comment or a `paper`
  line.
- A tab in a name is a space, wherever it's shown, saved or matched.
- After `done` in a file or a pipe, `paper same` still works, but a row or `undo` before the next
  `paper` line is a bad line.
- A book's lines follow these rules too, except that `done` is skipped, so rows after it belong to
  the paper above.

The markbook
- A paper that ends is saved even if it has no marked rows. One that's cut off by a crash, by
  Ctrl-C, or in a file or a pipe by a bad line that isn't a `paper` line, isn't saved.
- A saved paper is `paper CODE NAME`, with the full code and the name as its heading has it, and
  then its marked rows as six boxes, with `?` for blanks. It goes after the earlier lines.
- A typed `same` never reaches into the book.
- What's edited by hand or saved by another session during a sitting is in the closing tally. But
  "this will replace an earlier paper" goes by the book as it was opened, and the papers typed
  since. A bad line that's added meanwhile stops only the closing tally.
- A book with a bad line or a nameless paper stops `mark` and `report` before anything is printed or
  saved. No book is created if FILE is missing.
- A book that's FILE itself is refused. One that's fed to standard input is marked and saved again.

Scores
- No score is below 0.
- A paper with fewer marked rows than its key is `(unfinished)` if it has none, or its last Next is
  the address of an instruction other than HALT.
- The report is sorted by name (by bytes, in ASCII lower case, with single spaces), then by code.
- Percentages, and the mean of those that are printed, are rounded to whole numbers, halves up.
- A book of one paper has no tally, and an empty one's report is only the heading.

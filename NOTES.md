# Notes

## Open questions
- **Should a row for HALT be known whatever is in the blanks above it?** Here it's known as if they
  held the expected values, since no step gives such a row, and a row that no values fit is a slip.
  So if a student jumps wrongly to HALT, and that Next or another wrong box is unreadable, their row
  for HALT costs a second mark. And after a readable wrong Next that is HALT's, a row that seems to
  change only Next is unmarked, even if other values in the blanks would give it.

## Rules that must always hold
1. The key is right: it does what the rules printed on the worksheet say.
2. Every worksheet halts within its stated number of steps.
3. Each targeted misunderstanding changes the worksheet's answer.
4. An explanation is offered only if it reproduces the student's row exactly.
5. Later rows are marked from the student's own values, so one slip counts once.
6. A paper is marked against the program that's printed on it, and no other.
7. One wrong or unreadable row costs one mark, if the student goes on rightly from it, with each
   blank in its range.
8. A student is never said to have a misunderstanding on the strength of a row that could follow
   rightly from their blanks.
9. Typing any valid row and then `undo` leaves the paper as it was.

## Other rules
Worksheets
- A worksheet's answer is A and B at HALT.
- HALT isn't a step and has no row. The stated number of steps is a limit, from 5 to 60, so that the
  number of rows doesn't give the trace away. At the usual 14, a sheet fits a page of 60 lines.
- The best sheets are those whose key tells the targets apart. Then come those that fill three
  quarters of their rows, those with a loop, and those that catch the most other misunderstandings.
- `make` prints nothing and gives up once about 17 million programs in a row yield no new sheet.
- A key leaves out a misunderstanding that gives the right answer, or doesn't reach HALT in time.
  Marking still explains its rows.
- A code ignores case and hyphens, and reads O as 0, and I and L as 1.
- A seed has to go on proposing the same program, or sheets that are already printed are refused
  (all but about 1 in 512, which would be marked against the wrong program).

Marking
- Boxes are decimal. A, B and Next may be anything up to a billion either way, so a student's 300 is
  carried on as 300. A later sum with it has to wrap, and sets C if the result isn't a byte.
- A row that matches the key is right, even if a second mistake cancelled the first.
- After a slip, the next row is also right if it follows from what the slip should have been.
  Marking looks back one row only, so two miscopied rows in a row, off the key, may cost a further
  mark.
- After a wrong Next where nothing runs, any further row is marked from the student's registers and
  flags, at the address that they should have written. But if that Next is HALT's, a wrong row that
  has a blank, or changes nothing but Next, is taken as a row for HALT, even if it was really a
  wrong jump.
- A row with blanks is one slip and gets no explanation. Each is printed as `?`, and named like any
  wrong box. The prompt, `ok` and `a=65` go on from the expected values, and a blank Next that
  should have been HALT's ends the trace.
- A complete row just after it, which would otherwise be a slip, is "right, from their own values"
  if some values in the blanks give it. It gets no explanation, and counts neither for nor against a
  finding. It's printed beside the expected instruction if that gives it, and else beside the one
  at the lowest address that does. If no values fit, it's a slip, from the expected values.
- Rows for HALT or after it aren't marked. Missing rows aren't slips, but the paper "didn't reach
  HALT".
- `undo` says which step it took back, or "the unmarked row is taken back", which changes no marks.
  It doesn't reach an earlier paper.
- Two misunderstandings are offered together only if no single one fits the row.
- Where two clash, carry-sticks beats carry-not-set, which beats borrow-reversed. no-wrap beats
  stops-at-limit, overflow-not-set beats overflow-is-carry, always-jumps beats test-reversed, and
  jump-to-number beats the other ways to miscount. overflow-is-carry copies the student's own C.
- An explanation is "likely" if it fits more wrong rows than there are right rows that it would have
  got wrong, and for one of its rows no other does better. Ties are all listed. The best one for a
  row is otherwise "perhaps", which the class tally leaves out. A right row counts here only if it's
  the expected one.
- A paper that's typed in twice is tallied twice.
- At a terminal, a bad line can be typed again. In a file or a pipe it ends the run.

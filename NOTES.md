# Notes

## Open questions
- **What is a worksheet's "answer"?** SPEC.md doesn't say. Here it's A and B when the program
  halts, which is stricter than "some row differs": a teacher can spot a targeted misunderstanding
  from the answer boxes alone.
- **What if a student slips in one row and is back on the key in the next?** Marked only from their
  own values, that slip would count twice. So a row that matches the key is also right. But then a
  second mistake that cancels the first is free, as when C is left out of an ADC and the next SBC.
- **Should two miscopied rows in a row both be forgiven?** Marking looks back only one row. So a
  student who has already left the key, miscopies two rows in a row and then goes on from what they
  meant, can lose a mark for that row too: four marks for three slips.
- **Should the row after a blank be right if it follows from any value of that blank?** Here the
  blank is taken as the expected value. So a student whose unreadable C was a wrong 0, and who goes
  on from it, loses two marks, and may be told that they likely leave C out of ADC and SBC.
- **Should `undo` after a row that wasn't marked take back just that row?** Here it takes back the
  last marked row, and says which step that was.
- **Should a paper that's typed in again replace the first?** A finished paper can't be reopened,
  and names aren't compared, so the class tally counts both.

## Rules that must always hold
1. The key is right: it does what the rules printed on the worksheet say.
2. Every worksheet halts within its stated number of steps.
3. Each targeted misunderstanding changes the worksheet's answer.
4. An explanation is offered only if it reproduces the student's row exactly.
5. Later rows are marked from the student's own values, so one slip counts once.
6. A paper is marked against the program that's printed on it, and no other.

## Other rules
Worksheets
- HALT isn't a step and has no row. The stated number of steps is a limit, from 5 to 60, so that the
  number of rows doesn't give the trace away. At the usual 14, a sheet fits a page of 60 lines.
- The best sheets are those whose key tells the targets apart. Then come those that fill three
  quarters of their rows, those with a loop, and those that catch the most other misunderstandings.
- `make` prints nothing and gives up once about 17 million programs in a row yield no new sheet.
- A key leaves out a misunderstanding that gives the right answer, or doesn't reach HALT in time.
  Marking still explains its rows.
- A code ignores case and hyphens, and reads O as 0, and I and L as 1.
- A seed has to go on proposing the same program, or sheets that are already printed are refused
  (all but about 1 in 512, which would be marked against the wrong program).

Marking
- Boxes are decimal. A, B and Next may be anything up to a billion either way, so a student's 300 is
  carried on as 300. A later sum with it has to wrap, and sets C if the result isn't a byte.
- After a slip, the next row is also right if it follows from what the slip should have been.
- After a wrong Next where nothing runs, any further row is marked from the student's registers and
  flags, at the address that they should have written. But if that Next is HALT's, a wrong row that
  has a blank, or changes nothing but Next, is taken as a row for HALT.
- A row with a `?` is one slip and gets no explanation. The blank is taken as the expected value.
  It's printed as `?`, and named like any wrong box.
- Rows for HALT or after it aren't marked. Missing rows aren't slips, but the paper "didn't reach
  HALT".
- Two misunderstandings are offered together only if no single one fits the row.
- Where two clash, carry-sticks beats carry-not-set, which beats borrow-reversed. no-wrap beats
  stops-at-limit, overflow-not-set beats overflow-is-carry, always-jumps beats test-reversed, and
  jump-to-number beats the other ways to miscount. overflow-is-carry copies the student's own C.
- An explanation is "likely" if it fits more wrong rows than there are right rows that it would have
  got wrong, and for one of its rows no other does better. Ties are all listed. The best one for a
  row is otherwise "perhaps", which the class tally leaves out. A right row counts here only if it
  follows from the student's own values.
- At a terminal, a bad line can be typed again. In a file or a pipe it ends the run.

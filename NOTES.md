# Notes

## Open questions
- **What is a worksheet's "answer"?** SPEC.md doesn't say. Here it's A and B when the program
  halts, which is stricter than "some row differs": a teacher can spot a targeted misunderstanding
  from the answer boxes alone.
- **What if a student slips in one row and is back on the key in the next?** Marked only from their
  own values, that slip would count twice. So a row that matches the key is also right.

## Rules that must always hold
1. The key is right: it does what the rules printed on the worksheet say.
2. Every worksheet halts within its stated number of steps.
3. Each targeted misunderstanding changes the worksheet's answer.
4. An explanation is offered only if it reproduces the student's row exactly.
5. Later rows are marked from the student's own values, so one slip counts once.
6. A paper is marked against the program that's printed on it, and no other.

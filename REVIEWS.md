# Reviews

## 2027-01-08, at c497be2
Two bugs were found. Neither is in `--worked`.

### Bug 1: after an unwrapped A, a V that follows the sheet's rule is marked as a slip
    printf 'paper PFT56-T790Y Ada\nok\nok\na=-175\nv=1\nok\nok\nok\nv=1\nok\nok\nok\n' |
      pencil mark --book book
    pencil report book

Ada forgets to wrap once, at step 3 (65 - 240 = -175), and then keeps to the printed rules. Steps 4
and 8 are `CMP 90`. The sheet says that V is 1 if "the sum is outside -128 to 127 if you first take
256 from A and from n, if it's over 127". Neither is over 127, and -175 - 90 = -265, so she writes 1.

- **Right answer:** 1 slip, 11/12, and no finding about V. SPEC.md says that later rows are marked
  from the student's own values, so one slip counts once. So do rules 5, 7 and 12 in NOTES.md.
- **What it did:** `SLIP: V should be 0` at steps 4 and 8, `3 slips in 11 rows`, 9/12, and
  `Likely copies C into V (steps 4, 8)`, which she didn't do.

It happens when A is below -128 or above 383. On PFSST-675AB, `ok`, `ok`, `a=425`, `ok` and
`89 2 0 1 0 14` get a second slip, though (425 - 256) + (175 - 256) + 1 = 89 makes V 0. On 120 usual
sheets, 55 of the 297 ways to miss one wrap cost more than one point. No other kind of slip did.

Keys have the same fault. `pencil key PDCH7-Z7DDZ` gives A = 737 for a student who "keeps a result
that's above 255 or below 0", but by the sheet's rule for V that student gets 757. That line was
off in 75 of the 397 usual keys that had it.

### Bug 2: two students whose names aren't UTF-8 become one, and a score is lost
This file has Иван and Олег in Windows-1251, as an editor or a spreadsheet may save them:

    printf 'paper PFT4Z-32Q1X \310\342\340\355\nok\nok\nok\nok\n' > class
    printf 'paper same \316\353\345\343\nok\na=1\n' >> class
    pencil report class
    pencil mark --book book class

- **Right answer:** two papers, with 4/4 and 1/4, or else exit 2 and the line's number. By NOTES.md,
  a paper replaces only one with the same name, ignoring extra spaces and ASCII case.
- **What it did:** `report` listed one paper, `1/4 ... ���� (unfinished)`, and `Mean: 25%`, with
  exit 0 and no warning. `mark` printed `this will replace an earlier paper`, and saved both names
  as the same four U+FFFD characters, so the book no longer says whose papers they are.

Any two such names of the same shape on one sheet do this, as do René and Renè in Latin-1.

### For the owner to decide
All of these were seen. The first six are as README.md or NOTES.md describes, but could hurt.
- **Stopping at a wrong Next scores as well as doing the work.** On PFT03-G70JX, `ok`, `ok`,
  `next=7` gets 11/12 `(short)`, the same as eleven right rows. Five `ok`s and `next=13` get 11/12
  with no flag at all.
- **One unreadable Next can cost seven points.** Five `ok`s and `next=?` there get 5/12, though the
  student may have jumped to HALT. If they add a row for HALT (`66 2 0 1 0 22`), it's a second slip.
- **With rows worked, a key's unstarred lines are often not what the student gets.** With
  `--sheets 40 --worked 4`, 2,759 of 4,000 keys had such a line, and no starred line was off. With
  `--worked 10`, 231 of 400 had a starred one, and 442 of 1,200 students with a targeted
  misunderstanding weren't called "Likely" to have it.
- **A misspelled name can't be backed out of.** `paper CODE Adaa` and then `paper same Ada` leaves
  Adaa in the book with 0%, which lowers the mean until the book is edited by hand.
- **Ctrl-D partway through retyping a paper replaces the whole one.** Ada's 4/4 became 1/4. Ctrl-C
  keeps the earlier paper.
- **Émile and émile are two students,** so a correction that's typed that way is counted twice.
- **A tab in a name isn't taken as a space.** `Ada<tab>Li`, as pasted from a spreadsheet, is shown
  as `Ada�Li`, and doesn't replace `Ada Li`.

### What was tried
- A second processor, written in Python from the printed sheet, against about 2,000 runs of `make`
  with random steps, targets, seeds and `--worked`. It checked halting, the worked rows, the keys'
  wrong answers, and that targets are caught. It differed only for no-wrap, as in bug 1.
- 59,566 papers with one wrong row and right rows after it, for their scores.
- Random papers with blanks, `undo`, comments and CR LF. A file, a pipe and a book gave the same
  marks, and so did the book when it was read again.
- Odd values of `--worked`, and `sheet --worked` against the pages that `make` printed.
- Books that were cut short, reached by links, fed to themselves, begun with a byte-order mark, and
  shared by eight sessions at once. Ctrl-C, SIGTERM and a closed terminal in the middle of a paper.
  Power cuts and full disks weren't tried.
- Large and nearly hopeless searches. The slowest, a million sheets of five steps, took 4 s.

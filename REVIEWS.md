# Reviews

## 2027-01-08, at c497be2
Two bugs were found. Neither is in `--worked`.

### Bug 1: after an unwrapped A, a V that follows the sheet's rule is marked as a slip
    printf 'paper PFT56-T790Y Ada\nok\nok\na=-175\nv=1\nok\nok\nok\nv=1\nok\nok\nok\n' |
      pencil mark --book book
    pencil report book

Ada forgets to wrap once, at step 3 (65 - 240 = -175), and then keeps to the printed rules. Steps 4
and 8 are `CMP 90`. The sheet says that V is 1 if "the sum is outside -128 to 127 if you first take
256 from A and from n, if it's over 127". Neither is over 127, and -175 - 90 = -265, so she writes 1.

- **Right answer:** 1 slip, 11/12, and no finding about V. SPEC.md says that later rows are marked
  from the student's own values, so one slip counts once. So do rules 5, 7 and 12 in NOTES.md.
- **What it did:** `SLIP: V should be 0` at steps 4 and 8, `3 slips in 11 rows`, 9/12, and
  `Likely copies C into V (steps 4, 8)`, which she didn't do.

It happens when A is below -128 or above 383. On PFSST-675AB, `ok`, `ok`, `a=425`, `ok` and
`89 2 0 1 0 14` get a second slip, though (425 - 256) + (175 - 256) + 1 = 89 makes V 0. On 120 usual
sheets, 55 of the 297 ways to miss one wrap cost more than one point. No other kind of slip did.

Keys have the same fault. `pencil key PDCH7-Z7DDZ` gives A = 737 for a student who "keeps a result
that's above 255 or below 0", but by the sheet's rule for V that student gets 757. That line was
off in 75 of the 397 usual keys that had it.

### Bug 2: two students whose names aren't UTF-8 become one, and a score is lost
This file has Иван and Олег in Windows-1251, as an editor or a spreadsheet may save them:

    printf 'paper PFT4Z-32Q1X \310\342\340\355\nok\nok\nok\nok\n' > class
    printf 'paper same \316\353\345\343\nok\na=1\n' >> class
    pencil report class
    pencil mark --book book class

- **Right answer:** two papers, with 4/4 and 1/4, or else exit 2 and the line's number. By NOTES.md,
  a paper replaces only one with the same name, ignoring extra spaces and ASCII case.
- **What it did:** `report` listed one paper, `1/4 ... ���� (unfinished)`, and `Mean: 25%`, with
  exit 0 and no warning. `mark` printed `this will replace an earlier paper`, and saved both names
  as the same four U+FFFD characters, so the book no longer says whose papers they are.

Any two such names of the same shape on one sheet do this, as do René and Renè in Latin-1.

### For the owner to decide
All of these were seen. The first six are as README.md or NOTES.md describes, but could hurt.
- **Stopping at a wrong Next scores as well as doing the work.** On PFT03-G70JX, `ok`, `ok`,
  `next=7` gets 11/12 `(short)`, the same as eleven right rows. Five `ok`s and `next=13` get 11/12
  with no flag at all.
- **One unreadable Next can cost seven points.** Five `ok`s and `next=?` there get 5/12, though the
  student may have jumped to HALT. If they add a row for HALT (`66 2 0 1 0 22`), it's a second slip.
- **With rows worked, a key's unstarred lines are often not what the student gets.** With
  `--sheets 40 --worked 4`, 2,759 of 4,000 keys had such a line, and no starred line was off. With
  `--worked 10`, 231 of 400 had a starred one, and 442 of 1,200 students with a targeted
  misunderstanding weren't called "Likely" to have it.
- **A misspelled name can't be backed out of.** `paper CODE Adaa` and then `paper same Ada` leaves
  Adaa in the book with 0%, which lowers the mean until the book is edited by hand.
- **Ctrl-D partway through retyping a paper replaces the whole one.** Ada's 4/4 became 1/4. Ctrl-C
  keeps the earlier paper.
- **Émile and émile are two students,** so a correction that's typed that way is counted twice.
- **A tab in a name isn't taken as a space.** `Ada<tab>Li`, as pasted from a spreadsheet, is shown
  as `Ada�Li`, and doesn't replace `Ada Li`.

### What was tried
- A second processor, written in Python from the printed sheet, against about 2,000 runs of `make`
  with random steps, targets, seeds and `--worked`. It checked halting, the worked rows, the keys'
  wrong answers, and that targets are caught. It differed only for no-wrap, as in bug 1.
- 59,566 papers with one wrong row and right rows after it, for their scores.
- Random papers with blanks, `undo`, comments and CR LF. A file, a pipe and a book gave the same
  marks, and so did the book when it was read again.
- Odd values of `--worked`, and `sheet --worked` against the pages that `make` printed.
- Books that were cut short, reached by links, fed to themselves, begun with a byte-order mark, and
  shared by eight sessions at once. Ctrl-C, SIGTERM and a closed terminal in the middle of a paper.
  Power cuts and full disks weren't tried.
- Large and nearly hopeless searches. The slowest, a million sheets of five steps, took 4 s.

## 2027-01-08, a second review, at 4f84499
This looked where the first didn't, and found one small bug. Bugs 1 and 2 above are still there.

### Bug 3: with count-sets-carry, a student who "never puts C back to 0" does
    pencil trace PFT03-G70JX --as carry-sticks --as count-sets-carry

- **Right answer:** C is 1 from step 3 on, and the last row is `162 0 1 1 0 20`. README.md says that
  each misunderstanding does what its description says, "alone or with others". NOTES.md lists the
  pairs where one gives way. This isn't among them, and wherever carry-sticks is listed, it wins.
- **What it did:** step 8, `DEC B`, takes C from 1 to 0, and the last row is `161 0 1 0 0 20`, which
  has the key's answer.

C went back to 0 on all forty sheets of `make --sheets 40 --seed 7`. It was seen only in `trace`,
and costs no student a mark. If the owner wants it so, it's README.md and NOTES.md that are wrong.

### For the owner to decide
All of these were seen, with exit 0. Nothing rules them out, but they could hurt.
- **Papers after `done` are dropped without a word.** If two days' files each end with `done`,
  `cat mon tue | pencil mark --book book` neither marks nor saves Tuesday's.
- **Commenting out a `paper` line in a book gives its rows to the student above.** On PFT4Z-32Q1X,
  Ada has two `ok`s and then Bo has four. With `#` before Bo's `paper` line, Ada goes from
  `2/4 (unfinished)` to 3/4, and `report` says nothing of the rows that are left over.
- **A book that's moved during a sitting is begun again, with no warning.** After `mv book other`,
  later papers go in a new `book`, and the closing tally has only those. No paper is lost.
- **Leaving out one row can cost four points.** On PFT03-G70JX, `ok`, `b=1` and seven `ok`s get
  11/12. With six, it's 7/12, since three rows that the student's own trace never had count too.
- **The sheet doesn't say to wrap twice.** On PFSST-675AB, after `ok`, `ok`, `a=425` and `ok`, the
  sum is 601. A student who "takes away 256" writes 345, and gets a second slip: `A should be 89`.
- **Names that look the same can be two students,** so a correction is counted twice. It happens
  with a no-break space, and with José spelled with one character for é and with two.
- **A file whose lines end in CR alone is one paper with no rows.** The whole class becomes its
  name, and is saved in the book at 0%.
- **The tally counts papers, and joins names with commas.** One student, `Li, Ada`, with two sheets
  is `(2): Li, Ada, Li, Ada`.

One more wasn't seen. `stet doc io.save` says that on FAT or exFAT, as on most USB sticks, a power
cut during a save can lose the whole file. README.md says that a power cut can't lose a saved paper.

### What was tried
- A second marker, written in Python, on 6,000 papers of up to 90 rows with up to three
  misunderstandings, slips, miscopies and blanks. It took V and the clashes as the program has them.
  Every paper's slips, findings and score agreed, and so did the mean and the tally.
- 500 of those at a terminal, with bad lines and `undo` among them. The book was the same.
- 1,388 runs of `mark --book` with a system call made to fail (a full disk, an I/O error or an
  interruption) or the program killed there. The book was always whole, no summary came before its
  save, and the next run worked and left no stray file. A real power cut wasn't tried.
- `make` with each target at every number of steps, and each pair of targets at four. It gave up
  only for jump-to-number in five steps. Also 1, 2 and 4 cores, a repeated target, the extreme
  seeds, and a search that runs past the last program's seed (`--seed 3505`).
- `trace` into `mark`, for each target on 120 sheets made for it. It was always called "Likely".
- The same file marked twice into a book, UTF-16, `make` and `mark` piped into `mark`, a book's
  permissions, a paper of 300,000 rows and a name of 10 MB. Neither of those took half a second.

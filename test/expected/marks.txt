Ada Lovelace, sheet PFTK8-Q7CZD
Step  Instruction    A    B Z C V Next
   1  LDA 125      125    0 0 0 0    2  right
   2  CMP 235      125    0 0 1 1    4  right
   3  JC +2        125    0 0 1 1    8  right
   4  ADD 60       185    0 0 0 1   10  right
   5  JV +2        185    0 0 0 1   14  right
   6  INC B        185    1 0 0 1   16  right
   7  ADD 155       84    1 0 1 1   18  right
   8  CMP 25        84    1 0 0 0   20  right
   9  JV +2         84    1 0 0 0   22  right
  10  ADC 205       33    1 0 1 0   24  right
  11  ADC 205      238    1 0 0 0   26  SLIP: A should be 239
        fits a student who leaves C out of ADC and SBC
      not marked, since the trace has reached HALT
Ada Lovelace: 1 slip in 11 rows.
  Likely leaves C out of ADC and SBC (step 11)

Bo, sheet PFTK8-Q7CZD
Step  Instruction    A    B Z C V Next
   1  LDA 125      125    0 0 0 0    2  right
   2  CMP 235      125    0 0 1 1    4  right
   3  JC +2        125    0 0 1 1    7  SLIP: Next should be 8
        fits no known misunderstanding
      step 3 is taken back
   3  JC +2        125    0 0 1 1    6  SLIP: Next should be 8
        fits a student who counts a jump from the jump's own address
        fits a student who jumps exactly when the jump shouldn't be taken
   4  ADC 70       197    0 0 0 1    8  SLIP: A should be 196
        fits no known misunderstanding
   5  ADD 60         1    0 0 1 0   10  right, from their own values
   6  JV +2          1    0 0 1 0   12  right, from their own values
   7  ADC 175      177    0 0 0 0   14  right, from their own values
   8  INC B        177    1 0 0 0   16  right, from their own values
   9  ADD 155       76    1 0 1 1   18  right, from their own values
  10  CMP 25        76    1 0 0 0   20  right, from their own values
  11  JV +2         76    1 0 0 0   22  right, from their own values
  12  ADC 205       25    1 0 1 0   24  right, from their own values
  13  ADC 205      231    1 0 0 0   26  right, from their own values
Bo: 2 slips in 13 rows.
  Likely counts a jump from the jump's own address (step 3)

Paper 3, sheet PFTK8-Q7CZD
Step  Instruction    A    B Z C V Next
   1  LDA 125      125    0 0 0 0    2  right
   2  CMP 235      125    0 0 1 1    4  right
   3  JC +2        125    0 0 1 1    8  right
   4  ADD 60       185    0 0 0 ?   10  SLIP: V should be 1
   5  JV +2        185    0 0 0 1   14  right
   6  INC B        185    1 0 0 1   16  right
   7  ADD 155      340    1 0 0 1   18  SLIP: A should be 84, C should be 1
        fits a student who writes C = 0 even when the result doesn't fit, and
          keeps a result that's above 255 or below 0
Paper 3: 2 slips in 7 rows, and didn't reach HALT.
  Perhaps writes C = 0 even when the result doesn't fit, and keeps a result
    that's above 255 or below 0 (step 7; but not step 2)

The class: 3 papers, 0 finished without a slip.
  Likely leaves C out of ADC and SBC (1): Ada Lovelace
  Likely counts a jump from the jump's own address (1): Bo

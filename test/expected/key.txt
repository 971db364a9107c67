KEY to sheet PFTK8-Q7CZD: A = 239 and B = 1

Step  At  Instruction    A  B  Z  C  V  Next
   1   0  LDA 125      125  0  0  0  0     2
   2   2  CMP 235      125  0  0  1  1     4
   3   4  JC +2        125  0  0  1  1     8
   4   8  ADD 60       185  0  0  0  1    10
   5  10  JV +2        185  0  0  0  1    14
   6  14  INC B        185  1  0  0  1    16
   7  16  ADD 155       84  1  0  1  1    18
   8  18  CMP 25        84  1  0  0  0    20
   9  20  JV +2         84  1  0  0  0    22
  10  22  ADC 205       33  1  0  1  0    24
  11  24  ADC 205      239  1  0  0  0    26

Likely explanations of wrong answers

  A  B  From step  The student
 33  1          9  jumps whatever the flag is
104  1          3  jumps exactly when the jump shouldn't be taken
155  1          2  puts CMP's result in A
158  1          2  writes V = 0 even after a signed overflow
179  0          3  counts a jump in instructions, not bytes
209  1          4  copies C into V
227  1          2  writes C = 0 even when the result doesn't fit
229  1          2  writes C the wrong way round after subtracting
230  1          3  counts a jump from the jump's own address
238  1         11  leaves C out of ADC and SBC
240  1          4  never puts C back to 0
255  1          2  stops at 255 or 0 instead of wrapping
752  1          7  keeps a result that's above 255 or below 0

Ada   Li, sheet PFT4Z-32Q1X
Step  Instruction    A    B Z C V Next
   1  LDA 65        65    0 0 0 0    2  right
   2  SBC 100      -35    0 0 0 0    4  SLIP: A should be 221, C should be 1
        fits a student who writes C = 0 even when the result doesn't fit, and
          keeps a result that's above 255 or below 0
        fits a student who writes C the wrong way round after subtracting, and
          keeps a result that's above 255 or below 0
   3  JC +2        -35    0 0 0 0    6  right, from their own values
   4  SBC 165       56    0 0 1 0    8  right, from their own values
   5  ADC 5         62    0 0 0 0   10  right, from their own values
Ada   Li: 1 slip in 5 rows.
  Perhaps writes C = 0 even when the result doesn't fit, and keeps a result
    that's above 255 or below 0 (step 2; but not step 4)
  Perhaps writes C the wrong way round after subtracting, and keeps a result
    that's above 255 or below 0 (step 2; but not step 4)

Bo, sheet PFT4Z-32Q1X
Step  Instruction    A    B Z C V Next
   1  LDA 65        65    0 0 0 0    2  right
   2  SBC 100      212    0 0 1 0    4  SLIP: A should be 221
        fits no known misunderstanding
   3  JC +2        221    0 0 1 0    8  right
   4  ADC 5        227    0 0 0 0   10  right
Bo: 1 slip in 4 rows.

Cy, sheet PFT4Z-32Q1X
Step  Instruction    A    B Z C V Next
   1  LDA 65        65    0 0 0 0    2  right
   2  SBC 100      221    0 0 1 0    8  SLIP: Next should be 4
        fits no known misunderstanding
   3  JC +2        221    0 0 1 0    8  right
   4  ADC 5        227    0 0 0 0   10  right
Cy: 1 slip in 4 rows.

Di, sheet PFT4Z-32Q1X
Step  Instruction    A    B Z C V Next
   1  LDA 65        65    0 0 0 0    2  right
   2  SBC 100      221    0 0 1 0    4  right
   3  JC +2        221    0 0 1 0   10  SLIP: Next should be 8
        fits a student who counts a jump in instructions, not bytes
      not marked, since the trace has reached HALT
      the unmarked row is taken back
   4  ADC 5        227    0 0 0 0   10  right
Di: 1 slip in 4 rows.
  Likely counts a jump in instructions, not bytes (step 3)

Ed, sheet PFT03-G70JX
Step  Instruction    A    B Z C V Next
   1  LDA 175      175    0 0 0 0    2  right
   2  LDB 2        175    2 0 0 0    4  right
   3  SUB 195      236    2 0 1 0    6  right
   4  JV +6        236    2 0 1 0   14  SLIP: Next should be 8
        fits a student who jumps whatever the flag is
        fits a student who jumps exactly when the jump shouldn't be taken
   5  ADC 175      156    2 0 1 0   16  right, from their own values
Ed: 1 slip in 5 rows, and didn't reach HALT.
  Likely jumps whatever the flag is (step 4)
  Likely jumps exactly when the jump shouldn't be taken (step 4)

The class: 5 papers, 0 finished without a slip.
  Likely counts a jump in instructions, not bytes (1): Di
  Likely jumps whatever the flag is (1): Ed
  Likely jumps exactly when the jump shouldn't be taken (1): Ed

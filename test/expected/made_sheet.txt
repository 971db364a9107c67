PENCIL AND PAPER PROCESSOR   Sheet PFTE9-J32WZ   Name _________________________

Address  Bytes  Program    | LDA n   A = n          LDB n   B = n
      0  01 5A  LDA 90     | ADD n   A = A + n      ADC n   A = A + n + C
      2  06 D2  SBC 210    | SUB n   A = A - n      SBC n   A = A - n - C
      4  0C 02  JC +2      | INC B   B = B + 1      DEC B   B = B - 1
      6  04 96  ADC 150    | CMP n   Work out A - n, for the flags only.
      8  0D 02  JNC +2     | JZ,  JC,  JV    Jump if that flag is 1.
     10  04 0F  ADC 15     | JNZ, JNC, JNV   Jump if that flag is 0.
     12  00 00  HALT       |
                           | A result above 255 or below 0 wraps: take away
                           | or add 256. ADD, ADC, SUB, SBC and CMP set each
                           | flag to 1 if this is true, and to 0 if it's not:
                           |   Z  The result, after any wrap, is 0.
                           |   C  The result had to wrap.
                           |   V  The sum is outside -128 to 127 if you first
                           |      take 256 from A and from n, if it's over 127.
                           | INC and DEC set only Z. Nothing else sets a flag.
                           |
                           | Next is the instruction's address + 2. A jump
                           | that's taken then adds its number to that.

Run the instruction at Next, and write the registers and flags after it. Go on
until Next is the address of HALT. That takes at most 6 steps.
Start at step 2. The rows above it are done for you.

|Step|   Instruction   |     A    |     B    |  Z  |  C  |  V  |   Next   |
|____|______start______|_____0____|_____0____|__0__|__0__|__0__|_____0____|
|  1 |      LDA 90     |    90    |     0    |  0  |  0  |  0  |     2    |
|____|_________________|__________|__________|_____|_____|_____|__________|
|  2 |                 |          |          |     |     |     |          |
|____|_________________|__________|__________|_____|_____|_____|__________|
|  3 |                 |          |          |     |     |     |          |
|____|_________________|__________|__________|_____|_____|_____|__________|
|  4 |                 |          |          |     |     |     |          |
|____|_________________|__________|__________|_____|_____|_____|__________|
|  5 |                 |          |          |     |     |     |          |
|____|_________________|__________|__________|_____|_____|_____|__________|
|  6 |                 |          |          |     |     |     |          |
|____|_________________|__________|__________|_____|_____|_____|__________|

At HALT, A = __________ and B = __________
KEY to sheet PFTE9-J32WZ: A = 152 and B = 0

Step  At  Instruction    A  B  Z  C  V  Next
   1   0  LDA 90        90  0  0  0  0     2
   2   2  SBC 210      136  0  0  1  1     4
   3   4  JC +2        136  0  0  1  1     8
   4   8  JNC +2       136  0  0  1  1    10
   5  10  ADC 15       152  0  0  0  0    12

Likely explanations of wrong answers (* is targeted)

   A  B  From step  The student
-104  0          2  keeps a result that's above 255 or below 0
  16  0          2  stops at 255 or 0 instead of wrapping
  30  0          2  writes C = 0 even when the result doesn't fit
  31  0          3  jumps exactly when the jump shouldn't be taken
  46  0          2  writes C the wrong way round after subtracting
  47  0          3  counts a jump from the jump's own address
 136  0          4  jumps whatever the flag is
 151  0          5  leaves C out of ADC and SBC *

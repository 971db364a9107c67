PENCIL AND PAPER PROCESSOR   Sheet PFTK8-Q7CZD   Name _________________________

Address  Bytes  Program    | LDA n   A = n          LDB n   B = n
      0  01 7D  LDA 125    | ADD n   A = A + n      ADC n   A = A + n + C
      2  07 EB  CMP 235    | SUB n   A = A - n      SBC n   A = A - n - C
      4  0C 02  JC +2      | INC B   B = B + 1      DEC B   B = B - 1
      6  04 46  ADC 70     | CMP n   Work out A - n, for the flags only.
      8  03 3C  ADD 60     | JZ,  JC,  JV    Jump if that flag is 1.
     10  0E 02  JV +2      | JNZ, JNC, JNV   Jump if that flag is 0.
     12  04 AF  ADC 175    |
     14  08 00  INC B      | A result above 255 or below 0 wraps: take away
     16  03 9B  ADD 155    | or add 256. ADD, ADC, SUB, SBC and CMP set each
     18  07 19  CMP 25     | flag to 1 if this is true, and to 0 if it's not:
     20  0E 02  JV +2      |   Z  The result, after any wrap, is 0.
     22  04 CD  ADC 205    |   C  The result had to wrap.
     24  04 CD  ADC 205    |   V  The sum is outside -128 to 127 if you first
     26  00 00  HALT       |      take 256 from A and from n, if it's over 127.
                           | INC and DEC set only Z. Nothing else sets a flag.
                           |
                           | Next is the instruction's address + 2. A jump
                           | that's taken then adds its number to that.

Run the instruction at Next, and write the registers and flags after it. Go on
until Next is the address of HALT. That takes at most 14 steps.

|Step|   Instruction   |     A    |     B    |  Z  |  C  |  V  |   Next   |
|____|______start______|_____0____|_____0____|__0__|__0__|__0__|_____0____|
|  1 |                 |          |          |     |     |     |          |
|____|_________________|__________|__________|_____|_____|_____|__________|
|  2 |                 |          |          |     |     |     |          |
|____|_________________|__________|__________|_____|_____|_____|__________|
|  3 |                 |          |          |     |     |     |          |
|____|_________________|__________|__________|_____|_____|_____|__________|
|  4 |                 |          |          |     |     |     |          |
|____|_________________|__________|__________|_____|_____|_____|__________|
|  5 |                 |          |          |     |     |     |          |
|____|_________________|__________|__________|_____|_____|_____|__________|
|  6 |                 |          |          |     |     |     |          |
|____|_________________|__________|__________|_____|_____|_____|__________|
|  7 |                 |          |          |     |     |     |          |
|____|_________________|__________|__________|_____|_____|_____|__________|
|  8 |                 |          |          |     |     |     |          |
|____|_________________|__________|__________|_____|_____|_____|__________|
|  9 |                 |          |          |     |     |     |          |
|____|_________________|__________|__________|_____|_____|_____|__________|
| 10 |                 |          |          |     |     |     |          |
|____|_________________|__________|__________|_____|_____|_____|__________|
| 11 |                 |          |          |     |     |     |          |
|____|_________________|__________|__________|_____|_____|_____|__________|
| 12 |                 |          |          |     |     |     |          |
|____|_________________|__________|__________|_____|_____|_____|__________|
| 13 |                 |          |          |     |     |     |          |
|____|_________________|__________|__________|_____|_____|_____|__________|
| 14 |                 |          |          |     |     |     |          |
|____|_________________|__________|__________|_____|_____|_____|__________|

At HALT, A = __________ and B = __________

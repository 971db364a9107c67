PENCIL AND PAPER PROCESSOR   Sheet PFT4Z-32Q1X   Name _________________________

Address  Bytes  Program    | LDA n   A = n          LDB n   B = n
      0  01 41  LDA 65     | ADD n   A = A + n      ADC n   A = A + n + C
      2  06 64  SBC 100    | SUB n   A = A - n      SBC n   A = A - n - C
      4  0C 02  JC +2      | INC B   B = B + 1      DEC B   B = B - 1
      6  06 A5  SBC 165    | CMP n   Work out A - n, for the flags only.
      8  04 05  ADC 5      | JZ,  JC,  JV    Jump if that flag is 1.
     10  00 00  HALT       | JNZ, JNC, JNV   Jump if that flag is 0.
                           |
                           | A result above 255 or below 0 wraps: take away
                           | or add 256. ADD, ADC, SUB, SBC and CMP set each
                           | flag to 1 if this is true, and to 0 if it's not:
                           |   Z  The result, after any wrap, is 0.
                           |   C  The result had to wrap.
                           |   V  The sum is outside -128 to 127 if you first
                           |      take 256 from A and from n, if it's over 127.
                           | INC and DEC set only Z. Nothing else sets a flag.
                           |
                           | Next is the instruction's address + 2. A jump
                           | that's taken then adds its number to that.

Run the instruction at Next, and write the registers and flags after it. Go on
until Next is the address of HALT. That takes at most 5 steps.
Start at step 2. The rows above it are done for you.

|Step|   Instruction   |     A    |     B    |  Z  |  C  |  V  |   Next   |
|____|______start______|_____0____|_____0____|__0__|__0__|__0__|_____0____|
|  1 |      LDA 65     |    65    |     0    |  0  |  0  |  0  |     2    |
|____|_________________|__________|__________|_____|_____|_____|__________|
|  2 |                 |          |          |     |     |     |          |
|____|_________________|__________|__________|_____|_____|_____|__________|
|  3 |                 |          |          |     |     |     |          |
|____|_________________|__________|__________|_____|_____|_____|__________|
|  4 |                 |          |          |     |     |     |          |
|____|_________________|__________|__________|_____|_____|_____|__________|
|  5 |                 |          |          |     |     |     |          |
|____|_________________|__________|__________|_____|_____|_____|__________|

At HALT, A = __________ and B = __________
PENCIL AND PAPER PROCESSOR   Sheet PFT03-G70JX   Name _________________________

Address  Bytes  Program    | LDA n   A = n          LDB n   B = n
      0  01 AF  LDA 175    | ADD n   A = A + n      ADC n   A = A + n + C
      2  02 02  LDB 2      | SUB n   A = A - n      SBC n   A = A - n - C
      4  05 C3  SUB 195    | INC B   B = B + 1      DEC B   B = B - 1
      6  0E 06  JV +6      | CMP n   Work out A - n, for the flags only.
      8  04 55  ADC 85     | JZ,  JC,  JV    Jump if that flag is 1.
     10  0C 02  JC +2      | JNZ, JNC, JNV   Jump if that flag is 0.
     12  06 D7  SBC 215    |
     14  04 AF  ADC 175    | A result above 255 or below 0 wraps: take away
     16  09 00  DEC B      | or add 256. ADD, ADC, SUB, SBC and CMP set each
     18  0B FA  JNZ -6     | flag to 1 if this is true, and to 0 if it's not:
     20  00 00  HALT       |   Z  The result, after any wrap, is 0.
                           |   C  The result had to wrap.
                           |   V  The sum is outside -128 to 127 if you first
                           |      take 256 from A and from n, if it's over 127.
                           | INC and DEC set only Z. Nothing else sets a flag.
                           |
                           | Next is the instruction's address + 2. A jump
                           | that's taken then adds its number to that.

Run the instruction at Next, and write the registers and flags after it. Go on
until Next is the address of HALT. That takes at most 14 steps.
Start at step 3. The rows above it are done for you.

|Step|   Instruction   |     A    |     B    |  Z  |  C  |  V  |   Next   |
|____|______start______|_____0____|_____0____|__0__|__0__|__0__|_____0____|
|  1 |     LDA 175     |    175   |     0    |  0  |  0  |  0  |     2    |
|____|_________________|__________|__________|_____|_____|_____|__________|
|  2 |      LDB 2      |    175   |     2    |  0  |  0  |  0  |     4    |
|____|_________________|__________|__________|_____|_____|_____|__________|
|  3 |                 |          |          |     |     |     |          |
|____|_________________|__________|__________|_____|_____|_____|__________|
|  4 |                 |          |          |     |     |     |          |
|____|_________________|__________|__________|_____|_____|_____|__________|
|  5 |                 |          |          |     |     |     |          |
|____|_________________|__________|__________|_____|_____|_____|__________|
|  6 |                 |          |          |     |     |     |          |
|____|_________________|__________|__________|_____|_____|_____|__________|
|  7 |                 |          |          |     |     |     |          |
|____|_________________|__________|__________|_____|_____|_____|__________|
|  8 |                 |          |          |     |     |     |          |
|____|_________________|__________|__________|_____|_____|_____|__________|
|  9 |                 |          |          |     |     |     |          |
|____|_________________|__________|__________|_____|_____|_____|__________|
| 10 |                 |          |          |     |     |     |          |
|____|_________________|__________|__________|_____|_____|_____|__________|
| 11 |                 |          |          |     |     |     |          |
|____|_________________|__________|__________|_____|_____|_____|__________|
| 12 |                 |          |          |     |     |     |          |
|____|_________________|__________|__________|_____|_____|_____|__________|
| 13 |                 |          |          |     |     |     |          |
|____|_________________|__________|__________|_____|_____|_____|__________|
| 14 |                 |          |          |     |     |     |          |
|____|_________________|__________|__________|_____|_____|_____|__________|

At HALT, A = __________ and B = __________
PENCIL AND PAPER PROCESSOR   Sheet PFVAY-C7BK5   Name _________________________

Address  Bytes  Program    | LDA n   A = n          LDB n   B = n
      0  01 9B  LDA 155    | ADD n   A = A + n      ADC n   A = A + n + C
      2  02 02  LDB 2      | SUB n   A = A - n      SBC n   A = A - n - C
      4  03 50  ADD 80     | INC B   B = B + 1      DEC B   B = B - 1
      6  06 CD  SBC 205    | CMP n   Work out A - n, for the flags only.
      8  0E 02  JV +2      | JZ,  JC,  JV    Jump if that flag is 1.
     10  04 28  ADC 40     | JNZ, JNC, JNV   Jump if that flag is 0.
     12  09 00  DEC B      |
     14  0B F6  JNZ -10    | A result above 255 or below 0 wraps: take away
     16  00 00  HALT       | or add 256. ADD, ADC, SUB, SBC and CMP set each
                           | flag to 1 if this is true, and to 0 if it's not:
                           |   Z  The result, after any wrap, is 0.
                           |   C  The result had to wrap.
                           |   V  The sum is outside -128 to 127 if you first
                           |      take 256 from A and from n, if it's over 127.
                           | INC and DEC set only Z. Nothing else sets a flag.
                           |
                           | Next is the instruction's address + 2. A jump
                           | that's taken then adds its number to that.

Run the instruction at Next, and write the registers and flags after it. Go on
until Next is the address of HALT. That takes at most 14 steps.
Start at step 5. The rows above it are done for you.

|Step|   Instruction   |     A    |     B    |  Z  |  C  |  V  |   Next   |
|____|______start______|_____0____|_____0____|__0__|__0__|__0__|_____0____|
|  1 |     LDA 155     |    155   |     0    |  0  |  0  |  0  |     2    |
|____|_________________|__________|__________|_____|_____|_____|__________|
|  2 |      LDB 2      |    155   |     2    |  0  |  0  |  0  |     4    |
|____|_________________|__________|__________|_____|_____|_____|__________|
|  3 |      ADD 80     |    235   |     2    |  0  |  0  |  0  |     6    |
|____|_________________|__________|__________|_____|_____|_____|__________|
|  4 |     SBC 205     |    30    |     2    |  0  |  0  |  0  |     8    |
|____|_________________|__________|__________|_____|_____|_____|__________|
|  5 |                 |          |          |     |     |     |          |
|____|_________________|__________|__________|_____|_____|_____|__________|
|  6 |                 |          |          |     |     |     |          |
|____|_________________|__________|__________|_____|_____|_____|__________|
|  7 |                 |          |          |     |     |     |          |
|____|_________________|__________|__________|_____|_____|_____|__________|
|  8 |                 |          |          |     |     |     |          |
|____|_________________|__________|__________|_____|_____|_____|__________|
|  9 |                 |          |          |     |     |     |          |
|____|_________________|__________|__________|_____|_____|_____|__________|
| 10 |                 |          |          |     |     |     |          |
|____|_________________|__________|__________|_____|_____|_____|__________|
| 11 |                 |          |          |     |     |     |          |
|____|_________________|__________|__________|_____|_____|_____|__________|
| 12 |                 |          |          |     |     |     |          |
|____|_________________|__________|__________|_____|_____|_____|__________|
| 13 |                 |          |          |     |     |     |          |
|____|_________________|__________|__________|_____|_____|_____|__________|
| 14 |                 |          |          |     |     |     |          |
|____|_________________|__________|__________|_____|_____|_____|__________|

At HALT, A = __________ and B = __________
PENCIL AND PAPER PROCESSOR   Sheet PFTNM-E7EG3   Name _________________________

Address  Bytes  Program    | LDA n   A = n          LDB n   B = n
      0  01 3C  LDA 60     | ADD n   A = A + n      ADC n   A = A + n + C
      2  03 9B  ADD 155    | SUB n   A = A - n      SBC n   A = A - n - C
      4  0A 04  JZ +4      | INC B   B = B + 1      DEC B   B = B - 1
      6  03 50  ADD 80     | CMP n   Work out A - n, for the flags only.
      8  04 AF  ADC 175    | JZ,  JC,  JV    Jump if that flag is 1.
     10  0A 02  JZ +2      | JNZ, JNC, JNV   Jump if that flag is 0.
     12  03 1E  ADD 30     |
     14  03 73  ADD 115    | A result above 255 or below 0 wraps: take away
     16  04 D2  ADC 210    | or add 256. ADD, ADC, SUB, SBC and CMP set each
     18  07 5A  CMP 90     | flag to 1 if this is true, and to 0 if it's not:
     20  0F 06  JNV +6     |   Z  The result, after any wrap, is 0.
     22  03 2D  ADD 45     |   C  The result had to wrap.
     24  0A 02  JZ +2      |   V  The sum is outside -128 to 127 if you first
     26  08 00  INC B      |      take 256 from A and from n, if it's over 127.
     28  00 00  HALT       | INC and DEC set only Z. Nothing else sets a flag.
                           |
                           | Next is the instruction's address + 2. A jump
                           | that's taken then adds its number to that.

Run the instruction at Next, and write the registers and flags after it. Go on
until Next is the address of HALT. That takes at most 14 steps.
Start at step 4. The rows above it are done for you.

|Step|   Instruction   |     A    |     B    |  Z  |  C  |  V  |   Next   |
|____|______start______|_____0____|_____0____|__0__|__0__|__0__|_____0____|
|  1 |      LDA 60     |    60    |     0    |  0  |  0  |  0  |     2    |
|____|_________________|__________|__________|_____|_____|_____|__________|
|  2 |     ADD 155     |    215   |     0    |  0  |  0  |  0  |     4    |
|____|_________________|__________|__________|_____|_____|_____|__________|
|  3 |      JZ +4      |    215   |     0    |  0  |  0  |  0  |     6    |
|____|_________________|__________|__________|_____|_____|_____|__________|
|  4 |                 |          |          |     |     |     |          |
|____|_________________|__________|__________|_____|_____|_____|__________|
|  5 |                 |          |          |     |     |     |          |
|____|_________________|__________|__________|_____|_____|_____|__________|
|  6 |                 |          |          |     |     |     |          |
|____|_________________|__________|__________|_____|_____|_____|__________|
|  7 |                 |          |          |     |     |     |          |
|____|_________________|__________|__________|_____|_____|_____|__________|
|  8 |                 |          |          |     |     |     |          |
|____|_________________|__________|__________|_____|_____|_____|__________|
|  9 |                 |          |          |     |     |     |          |
|____|_________________|__________|__________|_____|_____|_____|__________|
| 10 |                 |          |          |     |     |     |          |
|____|_________________|__________|__________|_____|_____|_____|__________|
| 11 |                 |          |          |     |     |     |          |
|____|_________________|__________|__________|_____|_____|_____|__________|
| 12 |                 |          |          |     |     |     |          |
|____|_________________|__________|__________|_____|_____|_____|__________|
| 13 |                 |          |          |     |     |     |          |
|____|_________________|__________|__________|_____|_____|_____|__________|
| 14 |                 |          |          |     |     |     |          |
|____|_________________|__________|__________|_____|_____|_____|__________|

At HALT, A = __________ and B = __________
PENCIL AND PAPER PROCESSOR   Sheet PFT4Z-32Q1X   Name _________________________

Address  Bytes  Program    | LDA n   A = n          LDB n   B = n
      0  01 41  LDA 65     | ADD n   A = A + n      ADC n   A = A + n + C
      2  06 64  SBC 100    | SUB n   A = A - n      SBC n   A = A - n - C
      4  0C 02  JC +2      | INC B   B = B + 1      DEC B   B = B - 1
      6  06 A5  SBC 165    | CMP n   Work out A - n, for the flags only.
      8  04 05  ADC 5      | JZ,  JC,  JV    Jump if that flag is 1.
     10  00 00  HALT       | JNZ, JNC, JNV   Jump if that flag is 0.
                           |
                           | A result above 255 or below 0 wraps: take away
                           | or add 256. ADD, ADC, SUB, SBC and CMP set each
                           | flag to 1 if this is true, and to 0 if it's not:
                           |   Z  The result, after any wrap, is 0.
                           |   C  The result had to wrap.
                           |   V  The sum is outside -128 to 127 if you first
                           |      take 256 from A and from n, if it's over 127.
                           | INC and DEC set only Z. Nothing else sets a flag.
                           |
                           | Next is the instruction's address + 2. A jump
                           | that's taken then adds its number to that.

Run the instruction at Next, and write the registers and flags after it. Go on
until Next is the address of HALT. That takes at most 5 steps.

|Step|   Instruction   |     A    |     B    |  Z  |  C  |  V  |   Next   |
|____|______start______|_____0____|_____0____|__0__|__0__|__0__|_____0____|
|  1 |                 |          |          |     |     |     |          |
|____|_________________|__________|__________|_____|_____|_____|__________|
|  2 |                 |          |          |     |     |     |          |
|____|_________________|__________|__________|_____|_____|_____|__________|
|  3 |                 |          |          |     |     |     |          |
|____|_________________|__________|__________|_____|_____|_____|__________|
|  4 |                 |          |          |     |     |     |          |
|____|_________________|__________|__________|_____|_____|_____|__________|
|  5 |                 |          |          |     |     |     |          |
|____|_________________|__________|__________|_____|_____|_____|__________|

At HALT, A = __________ and B = __________

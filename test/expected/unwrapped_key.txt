KEY to sheet PDCH7-Z7DDZ: A = 224 and B = 0

Step  At  Instruction    A  B  Z  C  V  Next
   1   0  LDA 180      180  0  0  0  0     2
   2   2  LDB 2        180  2  0  0  0     4
   3   4  ADC 85         9  2  0  1  0     6
   4   6  ADC 235      245  2  0  0  0     8
   5   8  JNV +4       245  2  0  0  0    14
   6  14  DEC B        245  1  0  0  0    16
   7  16  JNZ -12      245  1  0  0  0     6
   8   6  ADC 235      224  1  0  1  0     8
   9   8  JNV +4       224  1  0  1  0    14
  10  14  DEC B        224  0  1  1  0    16
  11  16  JNZ -12      224  0  1  1  0    18

Likely explanations of wrong answers

  A  B  From step  The student
  9  1          5  jumps exactly when the jump shouldn't be taken
124  0          5  counts a jump from the jump's own address
223  0          4  leaves C out of ADC and SBC
223  0          3  writes C = 0 even when the result doesn't fit
225  0          4  never puts C back to 0
244  0          3  copies C into V
245  2          5  counts a jump in instructions, not bytes
255  0          3  stops at 255 or 0 instead of wrapping
757  0          3  keeps a result that's above 255 or below 0

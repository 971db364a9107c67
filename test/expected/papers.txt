# Ada leaves the carry out of the last ADC, and writes a row for HALT.
paper PFTK8-Q7CZD Ada Lovelace
125 0 0 0 0 2
125 0 0 1 1 4
ok
ok
ok
ok
ok
ok
ok
ok
238 1 0 0 0 26
238 1 0 0 0 26

# Bo counts jumps from their own address, and misadds once. One row is mistyped here.
paper same Bo
ok
ok
next=7
undo
next=6
a=197
ok
ok
ok
ok
ok
ok
ok
ok
ok

# This one doesn't wrap, leaves a box blank, and gives up.
paper same
ok
ok
ok
v=?
ok
ok
a=340 c=0

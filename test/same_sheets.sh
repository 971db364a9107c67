#!/bin/sh
# A seed repeats a run, so each of these prints the same however make is tuned.
set -e
set -u

expect_sum() {
  expected=$1
  shift
  sum=$("$PROGRAM" make "$@" 2>&1 | cksum | cut -d ' ' -f 1)
  [ "$sum" = "$expected" ] || { echo "make $*: the checksum is $sum, not $expected"; exit 1; }
}

expect_sum 3608549171 --seed 1
expect_sum 3879611310 --seed 2 -n 40 --steps 12
expect_sum 296414855 --seed 3 -n 40 --steps 30
expect_sum 4044120735 --seed 4 -n 40 --steps 60 -t no-wrap
expect_sum 2935386009 --seed 5 -n 40 --steps 5 -t carry-sticks -t compare-stores
expect_sum 1770641105 --seed 6 -n 40 --steps 21 -t jump-by-lines -t overflow-not-set -t always-jumps

# These take several rounds.
every_target=$("$PROGRAM" list | sed 's/ .*//; s/^/--target /')
expect_sum 2952135593 --seed 7 -n 40 $every_target
expect_sum 929190674 --seed 8 -n 30000 --steps 16

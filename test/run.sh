#!/bin/sh
# Takes a class of forty through the built program, $PROGRAM. It runs in an empty folder.
set -e
set -u

# Runs a command, saves what it prints in the files out and err, and checks its exit code.
expect_exit() {
  expected_code=$1
  shift
  code=0
  "$@" > out 2> err || code=$?
  if [ "$code" != "$expected_code" ]; then
    echo "$*: expected exit code $expected_code, but got $code: $(cat err)"
    exit 1
  fi
}

expect_text() {
  grep -qF -- "$2" "$1" || { echo "expected '$2' in $1, but got: $(cat "$1")"; exit 1; }
}

expect_exit 0 "$PROGRAM" --help
expect_text out usage

expect_exit 0 "$PROGRAM" make --sheets 40 --seed 7
sed -n 's/.* Sheet \([^ ]*\) .*/\1/p' out | sort -u > codes
[ "$(wc -l < codes)" -eq 40 ]

for code in $(cat codes); do
  "$PROGRAM" trace "$code"
  for target in forgets-carry overflow-is-carry jump-from-self; do
    "$PROGRAM" trace "$code" --as "$target"
  done
done > papers

expect_exit 0 "$PROGRAM" mark papers
expect_text out 'The class: 160 papers, 40 finished without a slip.'
expect_text out 'Likely leaves C out of ADC and SBC (40)'
expect_text out 'Likely copies C into V (40)'
expect_text out "Likely counts a jump from the jump's own address (40)"

# A school's year of papers, from a file and from a pipe. Each class ends with "done".
{ cat papers; echo done; } |
  awk '{ lines[NR] = $0 } END { for (i = 0; i < 625; i++) for (n = 1; n <= NR; n++) print lines[n] }' \
  > year
"$PROGRAM" mark year | sed -n '/^The class/,$p' > from_file
cat year | "$PROGRAM" mark | sed -n '/^The class/,$p' > from_pipe
cmp from_file from_pipe
expect_text from_file 'The class: 100000 papers, 25000 finished without a slip.'
expect_text from_file 'Likely copies C into V (25000)'

# The same year as a markbook, with a name for each paper. Its closing tally is the report's.
awk '$1 == "paper" { $0 = "paper " $2 " Student " ++count } { print }' year > named
timeout 60 "$PROGRAM" mark --book book named | sed -n '/^The class/,$p' > closing
expect_text closing 'The class: 100000 papers, 25000 finished without a slip.'
grep -vx done named | cmp - book
expect_exit 0 timeout 60 "$PROGRAM" report book
sed -n '/^The class/,$p' out | cmp - closing
[ "$(grep -c '^.....  100  ' out)" -eq 25000 ]

# A book may be reached by a link, but can't be the file to mark, or a device.
ln -s book link
expect_exit 2 "$PROGRAM" mark --book link book
expect_exit 3 "$PROGRAM" mark --book /dev/null papers
echo 'paper PFTK8-Q7CZD Ada' | "$PROGRAM" mark --book link > out
[ "$(tail -n 1 book)" = 'paper PFTK8-Q7CZD Ada' ]

# Six blanks cause no wait, even if no values fit the next row. Trying them all would take hours.
awk 'BEGIN {
  print "paper PFT03-G70JX Ada"
  for (i = 0; i < 100000; i++) print "? ? ? ? ? ?\n999 7 0 0 0 2"
}' > smudged
timeout 60 "$PROGRAM" mark smudged | tail -n 2 > out
expect_text out 'Ada: 200,000 slips in 200,000 rows'

# A pipe that stays open gets an answer to each line, and "done" ends only the paper.
mkfifo typed answers
"$PROGRAM" mark < typed > answers &
exec 3> typed 4< answers
printf 'paper PFTK8-Q7CZD Ada\nok\n' >&3
for _ in 1 2 3; do read -r answer <&4; done
[ "$answer" = '1  LDA 125      125    0 0 0 0    2  right' ]
echo done >&3
read -r answer <&4
[ "$answer" = "Ada: 0 slips in 1 row, and didn't reach HALT." ]
echo 'paper same Bo' >&3
exec 3>&-
cat <&4 > out
wait $!
exec 4<&-
expect_text out 'The class: 2 papers'

# The longest worksheet, with every misunderstanding targeted.
every_target=$("$PROGRAM" list | sed 's/ .*//; s/^/--target /')
expect_exit 0 "$PROGRAM" make --steps 60 --seed 7 $every_target
[ "$(grep -c ' \*$' out)" -eq 15 ]

# A search that can't succeed gives up, and prints no worksheet.
expect_exit 1 "$PROGRAM" make --steps 5 --seed 7 --target jump-to-number
expect_text err 'found 0 of 1 worksheet in 16,777,216 programs'
[ ! -s out ]

# With four rows worked, each target still shows on all forty sheets. Those rows are typed as ok.
expect_exit 0 "$PROGRAM" make --sheets 40 --seed 7 --worked 4
for code in $(sed -n 's/.* Sheet \([^ ]*\) .*/\1/p' out | sort -u); do
  for target in forgets-carry overflow-is-carry jump-from-self; do
    "$PROGRAM" trace "$code" --as "$target" | sed '2,5s/.*/ok/'
  done
done > beginners

expect_exit 0 "$PROGRAM" mark beginners
expect_text out 'The class: 120 papers, 0 finished without a slip.'
expect_text out 'Likely leaves C out of ADC and SBC (40)'
expect_text out 'Likely copies C into V (40)'
expect_text out "Likely counts a jump from the jump's own address (40)"

# The most rows that can be worked. One row can catch a forgotten carry, but not the usual three.
expect_exit 0 "$PROGRAM" make --sheets 40 --steps 60 --worked 59 --seed 7 --target forgets-carry
[ "$(grep -c '^| 59 | *[A-Z]' out)" -eq 40 ]
[ "$(grep -c '^| 60 |[ |]*$' out)" -eq 40 ]
expect_exit 1 "$PROGRAM" make --worked 13 --seed 7
expect_text err 'lower --worked'
[ ! -s out ]

# Output that's lost is never passed off as printed.
if [ -w /dev/full ]; then
  for command in 'make --seed 7' 'key PFTK8-Q7CZD' 'mark papers'; do
    expect_exit 3 sh -c '"$0" $1 > /dev/full' "$PROGRAM" "$command"
  done
fi

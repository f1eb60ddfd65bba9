#!/bin/sh
# Runs the built program, $PROGRAM, in an empty folder.
set -eu

"$PROGRAM" --help > out
grep -q usage out

"$PROGRAM" --seed 7 --key > out
grep -q "This term's timetable" out
grep -q 'exactly 172595/29792 a week' out

# A long term on each side has as many exams as weeks, and ends with a grade.
weeks=20000
for side in teacher class; do
  awk -v weeks=$weeks 'BEGIN {
    srand(1)
    for (i = 0; i < 20 * weeks; i++) print substr("twwcrra", 1 + int(7 * rand()), 1)
  }' > moves
  "$PROGRAM" --side $side --weeks $weeks --seed 11 < moves > out
  [ "$(grep -cE 'The exam (comes|lands)|caught holding the papers' out)" = $weeks ]
  grep -q '^Grade: ' out
done

# An answer of a megabyte is refused like any other wrong one.
{ head -c 1000000 /dev/zero | tr '\0' t; printf '\nt\n'; } > moves
"$PROGRAM" --side teacher --weeks 1 < moves > out
grep -q 'Type test or wait' out
grep -q '^After 1 week' out

# Input that can't be read is an error, and isn't taken for quitting.
code=0
"$PROGRAM" < . > out 2> err || code=$?
[ $code = 1 ]
grep -q '^surprise-exam: ' err

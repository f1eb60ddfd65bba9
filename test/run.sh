#!/bin/sh
# Runs the built program, $PROGRAM, in an empty folder.
set -eu

"$PROGRAM" --help > out
grep -q usage out

"$PROGRAM" --seed 7 --key > out
grep -q "This term's timetable" out
grep -q 'exactly 172595/29792 a week' out

# Reads a term that was played as side $1. Wherever the computer showed the same chances, it has to
# have made each move that often, to within five standard deviations.
draws_follow_chances() {
  awk -v side="$1" '
    /^(Mon|Tues|Wednes|Thurs)day:/ { day = $1 }
    /(No points|[+][0-9]+)[.]$/ {
      if (side == "class") move = /waits/ ? "wait" : "test"
      else move = /cries/ ? "accuse" : /crammed/ ? "cram" : "rest"
    }
    /chances: / { sub(/.*chances: /, day " "); days[$0]++; made[$0, move]++; total++ }
    END {
      for (shown in days) {
        count = split(shown, words, /[ ,.]+/)
        for (i = 2; i <= count; i++) {
          if (words[i] !~ /^[a-z]+$/) continue
          chance = split(words[i + 1], parts, "/") == 2 ? parts[1] / parts[2] : parts[1]
          error = made[shown, words[i]] - days[shown] * chance
          if (error * error > 25 * days[shown] * chance * (1 - chance)) {
            print "drew " words[i] " " made[shown, words[i]] + 0 " times in " days[shown] ": " shown
            exit 1
          }
        }
      }
      if (total < 20000) { print "too few chances were shown"; exit 1 }
    }'
}

# A long term on each side has as many exams as weeks, and ends with a grade.
weeks=20000
for side in teacher class; do
  awk -v weeks=$weeks 'BEGIN {
    srand(1)
    for (i = 0; i < 20 * weeks; i++) print substr("twwcrra", 1 + int(7 * rand()), 1)
  }' > moves
  "$PROGRAM" --side $side --weeks $weeks --seed 11 < moves > out
  [ "$(grep -cE 'The exam (comes|lands)|caught holding the papers' out)" = $weeks ]
  grep -q '^Grade: ' out
  draws_follow_chances $side < out

  # The learner draws by the chances that it shows too. Skill and luck add up to the margin, to
  # within their rounding.
  "$PROGRAM" --side $side --weeks $weeks --seed 11 --rival learner < moves > out
  [ "$(grep -cE 'The exam (comes|lands)|caught holding the papers' out)" = $weeks ]
  grep -q '^Grade: ' out
  grep -q 'leaned 4/5' out
  draws_follow_chances $side < out
  awk '
    / par by / { margin = /missed/ ? -$NF : $NF + 0 }
    /^Skill was worth / { gap = $4 + $NF - margin; lines++ }
    END { exit !(lines == 1 && gap * gap < 0.011 * 0.011) }' out
done

# A long term that's left in its last week counts every week, and the rest of the input is unread.
# The teacher tests on each Monday but the last, so every answer before that is a whole week.
{ yes t | head -n $((weeks - 1)); printf 'w\nquit\nunread\n'; } > moves
{ "$PROGRAM" --side teacher --weeks $weeks --seed 11 > out; cat > rest; } < moves
[ "$(grep -c '^After ' out)" = $weeks ]
[ "$(grep -cE 'The exam (comes|lands)|caught holding the papers' out)" = $weeks ]
grep -q "^  Monday  *test $((weeks - 1))  " out
[ "$(cat rest)" = unread ]

# An answer of a megabyte is refused like any other wrong one.
{ head -c 1000000 /dev/zero | tr '\0' t; printf '\nt\n'; } > moves
"$PROGRAM" --side teacher --weeks 1 < moves > out
grep -q 'Type test or wait' out
grep -q '^After 1 week' out

# A long term of empty lines, one of them a megabyte of spaces, is the same as one that's typed. The
# input ends a week before the term would, and that isn't taken for one more empty line.
for rival in solver learner; do
  { echo t; head -c 1000000 /dev/zero | tr '\0' ' '; yes '' | head -n $((weeks - 2)); } > moves
  "$PROGRAM" --side teacher --weeks $weeks --seed 11 --rival $rival < moves > out
  [ "$(grep -c '^  You choose to test again[.]$' out)" = $((weeks - 2)) ]
  yes t | head -n $((weeks - 1)) > moves
  "$PROGRAM" --side teacher --weeks $weeks --seed 11 --rival $rival < moves > typed
  grep -v '^  You choose to ' out | cmp - typed
done

# Input that can't be read is an error, and isn't taken for quitting.
code=0
"$PROGRAM" < . > out 2> err || code=$?
[ $code = 1 ]
grep -q '^surprise-exam: ' err

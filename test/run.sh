#!/bin/sh
# Runs the built program, $PROGRAM, in an empty folder.
set -eu

"$PROGRAM" --seed 7 < /dev/null > out
grep -q "This term's timetable" out

"$PROGRAM" --help > out
grep -q usage out

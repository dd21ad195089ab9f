#!/bin/sh
# Runs the built program, $PROGRAM, with its C module, on real files.
set -eu

printf 'time_ms,state\n100,1\n110,0\n500,2\n525,34\n530,32\n535,0\n900,128\n910,0\n' > overlap.csv
"$PROGRAM" old overlap.csv | grep -qx '525,34'
"$PROGRAM" trials overlap.csv | grep -qx '1,100,2,32,25,ok,'
test "$("$PROGRAM" simulate --seed 7 --trials 200 | "$PROGRAM" trials - | wc -l)" -eq 201

code=0
"$PROGRAM" old missing.csv 2> err || code=$?
test "$code" = 2
grep -q 'no such file or folder' err

code=0
"$PROGRAM" trials overlap.csv > /dev/full 2> err || code=$?
test "$code" = 3
grep -q 'the output is incomplete' err

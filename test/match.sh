#!/bin/sh
# The built program, $PROGRAM, has to pair 5,000 rows with 5,000 trials in under ten seconds.
set -eu

printf 'picture 1-4 50\nbutton 32 20\n' > lab.txt

# Each of these takes a count, and an awk expression for the picture of row or trial n.
write_log() {
  awk "BEGIN { print \"picture,answer\"; for (n = 0; n < $1; n++) print ($2) \",32\" }" > log.csv
}

# A trial's wires are unreadable after its press if the third expression is true.
write_recording() {
  awk "BEGIN {
    print \"time_ms,state\"
    for (n = 0; n < $1; n++) {
      t = n * 1000
      print t \",\" ($2) \"\\n\" t + 50 \",0\\n\" t + 400 \",32\\n\" t + 420 \",0\"
      if ($3) print t + 600 \",128\\n\" t + 620 \",0\"
    }
  }" > recording.csv
}

run_match() {
  timeout 10 "$PROGRAM" --protocol lab.txt match "$@" log.csv recording.csv > out 2> err
}

write_log 5000 1
write_recording 5000 1 0
run_match
test "$(grep -c ',400,ok,,yes,1,32$' out)" = 5000

# Any 400 of the trials could be the extra ones.
write_log 4600 1
run_match
test "$(grep -c ',uncertain,it may be ' out)" = 9600

# Every trial fits every row, and could hide others.
write_log 5000 1
write_recording 2500 1 1
run_match
test "$(grep -c ',uncertain,it may be ' out)" = 7498

# No picture fits, so very many pairings tie.
write_recording 5000 2 0
code=0
run_match || code=$?
test "$code" = 1
test ! -s out
grep -q "doesn't fit the recording, with 5000 differences" err

# The limit is on a block's trials, however many the recording has.
write_recording 20000 1 0
run_match --from 10000000 --to 15000000
test "$(grep -c ',400,ok,,yes,1,32$' out)" = 5000
grep -q '^5000,15000,14999000,' out

code=0
run_match --from 10000000 --to 15000001 || code=$?
test "$code" = 1
grep -q 'more than 5,000 trials' err

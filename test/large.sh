#!/bin/sh
# Runs the built program, $PROGRAM, on sessions that are far longer or messier than a real one.
set -eu

# An hour of samples at 1 kHz, with a trial every two seconds.
awk 'BEGIN {
  print "time_ms,state"
  for (t = 0; t < 3600000; t++) {
    ms = t % 2000
    state = (ms < 10) + 2 * (ms >= 500 && ms < 530) + 32 * (ms >= 525 && ms < 535)
    print t "," state + 128 * (ms >= 900 && ms < 910)
  }
}' > hour.csv
"$PROGRAM" trials hour.csv > out
test "$(grep -c ',2,32,25,ok,$' out)" = 1800

"$PROGRAM" simulate --trials 100000 > long.csv
for command in trials pulses glitches old compare; do "$PROGRAM" "$command" long.csv > "$command"; done

# `compare` prints just the codes and onsets that only one of `old` and `pulses` does.
export LC_ALL=C
tail -n +2 old | sort > old_readings
tail -n +2 pulses | cut -d, -f1,3 | sort > new_readings
{
  comm -23 old_readings new_readings | sed 's/$/,old/'
  comm -13 old_readings new_readings | sed 's/$/,new/'
} | sort > differences
test "$(wc -l < differences)" -gt 10000
tail -n +2 compare | cut -d, -f1-3 | sort | cmp - differences

"$PROGRAM" rehearse --trials 100000 > out
test "$(grep -c ',ok,$' out)" -gt 80000
test "$(grep -c 'no known reason' out)" = 0

# With these brief pulses, thousands of trials go missing, and each needs its own reason.
printf 'picture 1 2\npicture 24 5\nbutton 15 2-4\nglitch 1\n' > brief.txt
"$PROGRAM" --protocol brief.txt rehearse --trials 100000 > out
test "$(grep -c ',missing,misread: ' out)" -gt 1000
test "$(grep -c 'no known reason' out)" = 0
decoded=$("$PROGRAM" --protocol brief.txt simulate --trials 100000 |
  "$PROGRAM" --protocol brief.txt trials - | wc -l)
test "$(grep -vc ',missing,' out)" -eq "$decoded"

# The wires are never quiet, so all 50,000 trials are one burst.
awk 'BEGIN {
  print "time_ms,state"
  for (t = 0; t < 3000000; t += 60) print t ",1\n" t + 10 ",2\n" t + 40 ",64\n" t + 50 ",128"
  print "3000000,0"
}' > chain.csv
"$PROGRAM" trials chain.csv > out
test "$(grep -c ',2,64,30,ok,$' out)" = 50000

# A second press takes the place of every fiftieth end, so that burst has 2,000 faults.
awk -F, '$2 == 128 && ++ends % 50 == 7 { $0 = $1 ",32" } { print }' chain.csv > faulty.csv
"$PROGRAM" trials faulty.csv > out
test "$(grep -c ',2,64,30,ok,$' out)" = 49000
test "$(grep -c ',2,64 32,,out_of_order,' out)" = 1000

# A loose cable makes every wire flicker, and any pulse could be anywhere.
awk 'BEGIN { print "time_ms,state"; for (t = 0; t <= 200000; t++) print t "," 255 * (t % 2) }' \
  > flicker.csv
"$PROGRAM" glitches flicker.csv > out
test "$(grep -c 'too many ways' out)" = 100000

# It takes no longer to give up on that if a picture may stay on for a minute.
printf 'start 100 10\npicture 1-99 10-60000\nbutton 128 10\nglitch 1\n' > slow.txt
timeout 30 "$PROGRAM" --protocol slow.txt glitches flicker.csv > out
test "$(grep -c 'too many ways' out)" = 100000

# Writes recordings for the scripts here and in slow/. They read this file in, so it isn't run.

# Prints a recording that repeats one trial. Takes a count, a period in milliseconds, and the trial
# as pairs of a time and a state.
repeat_trial() {
  echo "$3" | awk -v count="$1" -v period="$2" '{
    print "time_ms,state"
    for (n = 0; n < count; n++) for (i = 1; i < NF; i += 2) print n * period + $i "," $(i + 1)
  }'
}

# Prints a trial that's followed by 200 ms of flicker on all wires, as from a loose cable.
flickering_trial() {
  printf '100 1 110 0 500 2 530 0 800 32 810 0 900 128 910 0'
  awk 'BEGIN { for (t = 0; t < 200; t++) printf " %d %d", 1200 + t, 255 * (1 - t % 2) }'
}

# Notes

## Open questions about the spec
None.

## What must always hold
1. Putting the recovered pulses back on the wires gives exactly what was recorded, apart from the
   listed glitches. A glitch is brief enough to be noise, or is in unreadable wires.
2. Every recovered pulse has a valid code and length. No two starts overlap, and no two pictures.
3. A valid pulse with quiet wires on both sides is read just as the old decoder read it.
4. A lone spike on quiet wires changes no trial.
5. A trial with two possible explanations, counting any wire's brief dropout, is marked ambiguous,
   and gets no reaction time.
6. A reaction time is the time from a trial's only picture to its only press, in a trial whose
   markers came in the expected order.
7. `trials` mentions all unreadable wires. In a session that's otherwise clean, they never get a
   trial accepted that wasn't sent.
8. Clean, well-spaced trials are never unreadable with ordinary protocols, such as the three in
   src/fixtures.tests.
9. With any protocol, every disagreement is listed with a true explanation, whether it's with the
   old decoder or with what a simulated session sent. A trial that was decoded as sent is never
   called misread.
10. In a rehearsal, each sent trial and each trial that `trials` lists is on exactly one row.
11. In `match`, each row of the log and each kept trial is on exactly one line.
12. The log never changes how the wires are decoded. A row has a reaction time only if every best
    pairing gives it that trial, their pictures agree, and `trials` gives that same time.
13. If a session is decoded as sent, apart from what's lost in unreadable wires, no row of its own
    log gets another trial's reaction time. The same goes for a block and that block's log.
14. `--from` and `--to` never change a kept trial's line in `trials`. Without them, every trial is
    kept, and there's no warning about a block.

## Other rules that a user would notice
Neither SPEC.md nor README.md gives these.

### Reading the wires
- Times and pulse lengths are below 10^15 ms, and every valid pulse is longer than a glitch.
- The wires are low before a recording begins. If it ends with wires high, that last activity is
  unreadable, and its last glitch has no end time.
- The wires count as stuck if one state outlasts the longest start, picture, button and end pulses
  laid end to end.
- Activity is unreadable as a whole, from quiet wires to quiet wires. So one wire that's stuck high
  makes all of that time unreadable. Any markers may have been sent in it, so the order is picked
  up again wherever that gives the fewest faults.
- Markers that begin in the same millisecond are taken in the order button, end, start, picture. So
  a press that begins with the picture is early.
- A recovered pulse whose end is hidden is listed as long as it could be. For a start or a picture,
  that's until the next one begins at the latest.

### Trials
- A trial lasts until the next opens, so a stray press or unreadable wires after its end marker
  still cost it its reaction time.
- In an ambiguous trial, the listed pulses come from an explanation that has the fewest. But an
  isolated valid pulse is always listed as itself, even if it could also be two pulses.
- A trial that's ambiguous as recorded stays so, even if filling in a dropout would leave it one
  explanation. Its note names a difference that needs no dropout.
- If the search gives up across a possible dropout, that counts as wires that can't be read across
  it, and the note may name a difference that no explanation has. Either way, the trial before
  those wires loses nothing.

### Warnings
- There's one warning at most that trials may be missing at the beginning. It names unreadable
  wires if there are any, and otherwise the first hidden start or picture.
- If only some best explanations open a trial before the first that's listed, there's a warning just
  if the one that the listed pulses come from does. Dropouts aren't filled in for this.
- `match` gives the warning about unreadable wires even if the log then doesn't fit.

### Logs and blocks
- A log is UTF-8, and its blank lines aren't rows. Each row has as many cells as the header. A code
  is written in digits, and may have spaces around it.
- A log's `answer` has to be one of the protocol's buttons, or blank. `picture` and `answer` are
  spelled just so, and each names one column at most. Other columns' names may repeat.
- A log with no rows is paired like any other.
- `--from` and `--to` may be later than any recording's times. If one is repeated, its last value is
  used.

### `compare` and `rehearse`
- `compare` puts a recovered pulse in its own trial, and an old event in the last trial that has
  begun by then.
- `rehearse` times the sent trial to its first press, which is negative if that was early.
- Two markers overlap only if they share a millisecond. A decoded one lasts as long as `pulses`
  lists it.
- To see whether a mistake goes away without some noise or a press, `rehearse` decodes just that
  trial and three on each side again. A cause that's further off isn't named, and the row says what
  became of a marker instead.

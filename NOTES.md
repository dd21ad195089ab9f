# Notes

## Open questions about the spec
None.

## What must always hold
1. Putting the recovered pulses back on the wires gives exactly what was recorded, apart from the
   listed glitches. A glitch is brief enough to be noise, or is in unreadable wires.
2. A valid pulse with quiet wires on both sides is read just as the old decoder read it.
3. A trial with two possible explanations, counting any wire's brief dropout, is marked ambiguous,
   and gets no reaction time.
4. A reaction time is the time from a trial's only picture to its only press, in a trial whose
   markers came in the expected order.
5. No disagreement is left out or left unexplained.
6. In a rehearsal, each sent trial and each trial that `trials` lists is on exactly one row.
7. With any protocol, every difference from what was sent has a true explanation, and a trial that
   was decoded as sent is never called misread.
8. Every recovered pulse has a valid code and length. No two starts overlap, and no two pictures.
9. `trials` mentions all unreadable wires. In a session that's otherwise clean, they never get a
   trial accepted that wasn't sent.
10. Clean, well-spaced trials are never unreadable with ordinary protocols, such as the three in
    src/fixtures.tests.
11. In `match`, each row of the log and each kept trial is on exactly one line.
12. A row has a reaction time only if every best pairing gives it that trial, their pictures agree,
    and `trials` gives that same time.
13. If a session is decoded as sent, apart from what's lost in unreadable wires, no row of its own
    log gets another trial's reaction time. The same goes for a block and that block's log.
14. The log never changes how the wires are decoded.
15. `trials` prints a kept trial's line just as it does without `--from` and `--to`.
16. Without `--from` and `--to`, every trial is kept, and there's no warning about a block.
17. A lone spike on quiet wires changes no trial.

## Other rules that a user would notice
The owner has settled these, and README.md gives their limits:
- Codes and pulse lengths come from a protocol file, with a made-up one built in. The order is
  start, picture, at most one button, end. Times are whole milliseconds, and overlapping pulses
  combine by OR.
- A possible explanation is any list of valid pulses that fits the wires, and that breaks the trial
  order no more often than any other does. So a press that's wholly hidden under another pulse is
  ruled out if the trial has a visible press. If someone did press twice, the second press is timed.
- If the wires across a possible dropout can't be read either way, the pulse's trial is `ambiguous`,
  unless it's `unreadable` already, and the trial before it loses nothing. The same goes if the
  search gives up across it, and the note may then name a difference that no explanation has.
- The search may give up on an isolated valid pulse, in the rare cases that README.md gives. One is
  a picture 255 of 280 ms with `picture 101-141 3`, `end 212 29-290`, `button 246-251 21`,
  `start 252 13-27` and `picture 254-255 152-304`, where a great many runs of trials look the same.
- Two onsets that are 1 ms apart are two explanations. Only a pulse's end may be left uncertain.
- An isolated valid pulse that could also be two pulses is listed as the old decoder read it, and
  its trial is ambiguous.
- A trial with unreadable wires is marked unreadable, and not ambiguous.
- Both kinds of disagreement are explained: with the old decoder, and with what a simulated session
  really sent.
- A recording is taken to begin between trials.
- A press that's no longer than two glitches may pass for noise.
- Two starts, or two pictures, may not overlap. `simulate` may still send such starts, and what each
  seed sends mustn't change.
- One reason for each row of a rehearsal is enough.
- Unreadable wires before the first trial get a warning, with exit code 0.
- `trials` and `match` keep a trial, whole and with its number, if it starts at or after `--from`
  and before `--to`. To `match`, the others aren't differences, and count toward no limit.
- Unreadable wires that are wholly outside a block still get a warning on standard error.
- A block's first rows may be lost in unreadable wires that belong to the trial before the block.
  That's so even if those wires end before `--from`, since people will copy `--from` from the first
  trial that they can see.

These are the program's own choices:
- A trial that's ambiguous as recorded stays so, with the same note, even if filling in a dropout
  would leave it one explanation.
- A trial opens at a start marker, or at a picture that doesn't follow one. It lasts until the next
  opens, so a stray press or unreadable wires after its end marker still cost it its reaction time.
- Presses and end markers before the first trial belong to no trial.
- If only some best explanations open a trial under those, there's a warning just if the one that
  the listed pulses come from does. Dropouts aren't filled in for this.
- There's one warning at most that trials may be missing at the beginning. It names unreadable
  wires if there are any, and otherwise the first hidden start or picture.
- Markers that begin in the same millisecond are taken in the order button, end, start, picture. So
  a press that begins with the picture is early.
- `compare` puts a recovered pulse in its own trial, and an old event in the last trial that has
  begun by then.
- A recovered pulse whose end is hidden is listed as long as it could be. For a start or a picture,
  that's until the next one begins at the latest.
- In an ambiguous trial, the pulses that are listed come from an explanation that has the fewest.
- Activity is unreadable as a whole, from quiet wires to quiet wires. So one wire that's stuck high
  makes all of that time unreadable. Any markers may have been sent in it, so the order is picked
  up again wherever that gives the fewest faults.
- The wires count as stuck if one state outlasts the longest start, picture, button and end pulses
  laid end to end.
- The wires are low before a recording begins. If it ends with wires high, that last activity is
  unreadable, and its last glitch has no end time.
- Times and pulse lengths are below 10^15 ms, and every valid pulse is longer than a glitch.
- `rehearse` times the sent trial to its first press, which is negative if that was early.
- Two markers overlap only if they share a millisecond. A decoded one lasts as long as `pulses`
  lists it.
- To see whether a mistake goes away without some noise or a press, `rehearse` decodes just that
  trial and three on each side again. A cause that's further off isn't named, and the row says what
  became of a marker instead.
- A log is UTF-8, and its blank lines aren't rows. Each row has as many cells as the header. A code
  is written in digits, and may have spaces around it.
- A log's `answer` has to be one of the protocol's buttons, or blank. `picture` and `answer` are
  spelled just so, and each names one column at most. Other columns' names may repeat.
- A log with no rows, or a recording with no trials, is paired like any other.
- `match` gives the warning about unreadable wires even if the log then doesn't fit.
- `--from` and `--to` may be later than any recording's times. If one is repeated, its last value is
  used.

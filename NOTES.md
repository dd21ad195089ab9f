# Notes

## Open questions about the spec
- **What are the lab's codes, pulse lengths and trial order?** The spec gives none. Codes and
  lengths come from a protocol file, with a made-up one built in. The order is start, picture, at
  most one button, end. Times are whole milliseconds, and overlapping pulses combine by OR.
- **What counts as a possible explanation?** Any list of valid pulses that fits the wires, and that
  breaks the trial order no more often than any other does. So a press that's wholly hidden under
  another pulse is ruled out if the trial has a visible press. If someone did press twice, the
  second press is the one that's timed.
- **Is a brief gap beside an isolated valid pulse ever a dropout?** It's taken to be real. With
  `picture 2 50-150` and no start or end, a 1 ms dropout can split one picture into two trials, and
  the press is timed from the second half. Counting the dropout as a second explanation would
  prevent that, but would also make two real pulses that are that close ambiguous.
- **Can a recording begin during a trial?** It's taken to begin between trials, with the wires low.
  If it begins during a picture whose length may vary, the reaction time can come out short. If it
  begins after a picture, a press that could hide a picture can be listed as a trial. Treating the
  beginning as unreadable would prevent both, but would cost some sessions their first trial.
- **Is a valid press ever noise?** It may be, if it's no longer than two glitches and another wire
  changes during it. A second press is then timed. The alternative is to refuse a protocol that has
  such short pulses.
- **How long may the search take?** It has a fixed limit, given below, and a protocol whose codes
  and lengths overlap a lot can reach it on clean wires. With `picture 1-200`, `button 201-202`,
  `start 254` and `end 255`, all lasting `5-20`, even trials of isolated pulses are unreadable. A
  limit that's 100 times higher reads them, but can take over a second for each.
- **May two starts, or two pictures, overlap?** No, however long their pulses may be. If they do on
  the wires, that activity is read in some other way or is unreadable. `simulate` can still send two
  starts that overlap, if a protocol's start is long beside its other pulses, so a rehearsal shows
  what that would cost. The alternative is to have it wait for a start to end, as for a picture.
- **Are two onsets that are 1 ms apart two explanations?** They're taken to be, which loses some
  reaction times but never estimates one. Only a pulse's end may be left uncertain.
- **What if an isolated valid pulse could also be two pulses?** Both of the spec's rules are kept:
  it's listed as the old decoder read it, and its trial is ambiguous.
- **Is a trial with unreadable wires ambiguous?** It's marked unreadable instead, since no list of
  pulses explains all of it. It gets no reaction time either way.
- **Which disagreements have to be explained?** Both kinds: with the old decoder, and with what a
  simulated session really sent.
- **Does a rehearsal's row need a reason for each marker that differs?** It gives one reason for the
  row. If the decoded trial wasn't accepted, that's its note, even if its markers differ too.

## What must always hold
1. Putting the recovered pulses back on the wires gives exactly what was recorded, apart from the
   listed glitches. A glitch is brief enough to be noise, or is in unreadable wires.
2. A valid pulse with quiet wires on both sides is read just as the old decoder read it.
3. A trial with two possible explanations is marked ambiguous, and gets no reaction time.
4. A reaction time is the time from a trial's only picture to its only press, in a trial whose
   markers came in the expected order.
5. No disagreement is left out or left unexplained.
6. In a rehearsal, each sent trial and each trial that `trials` lists is on exactly one row.
7. With any protocol, every difference from what was sent has a true explanation, and a trial that
   was decoded as sent is never called misread.
8. Every recovered pulse has a valid code and length. No two starts overlap, and no two pictures.
9. `trials` mentions all unreadable wires. In a session that's otherwise clean, they never get a
   trial accepted that wasn't sent.

## Other rules that a user would notice
- A trial opens at a start marker, or at a picture that doesn't follow one. It lasts until the next
  opens, so a stray press or unreadable wires after its end marker still cost it its reaction time.
- Presses and end markers before the first trial belong to no trial.
- Markers that begin in the same millisecond are taken in the order button, end, start, picture. So
  a press that begins with the picture is early.
- `compare` puts a recovered pulse in its own trial, and an old event in the last trial that has
  begun by then.
- A recovered pulse whose end is hidden is listed as long as it could be. For a start or a picture,
  that's until the next one begins at the latest.
- In an ambiguous trial, the pulses that are listed come from an explanation that has the fewest.
- Activity is unreadable as a whole, from quiet wires to quiet wires. So one wire that's stuck high
  makes all of that time unreadable. Any markers may have been sent in it, so the order is picked
  up again wherever that gives the fewest faults.
- The wires count as stuck if one state outlasts the longest start, picture, button and end pulses
  laid end to end.
- The search gives up on a stretch of activity after a million steps, and 50 more for each of its
  states. Its trial is then unreadable.
- The wires are low before a recording begins. If it ends with wires high, that last activity is
  unreadable, and its last glitch has no end time.
- Times and pulse lengths are below 10^15 ms, and every valid pulse is longer than a glitch.
- `rehearse` times the sent trial to its first press, which is negative if that was early.
- Two markers overlap only if they share a millisecond. A decoded one lasts as long as `pulses`
  lists it.
- To see whether a mistake goes away without some noise or a press, `rehearse` decodes just that
  trial and three on each side again. A cause that's further off isn't named, and the row says what
  became of a marker instead.

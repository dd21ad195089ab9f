# Notes

## Open questions about the spec
- **What are the lab's codes, pulse lengths and trial order?** The spec gives none. Codes and
  lengths come from a protocol file, with a made-up one built in. The order is start, picture, at
  most one button, end. Times are whole milliseconds, and overlapping pulses combine by OR.
- **What counts as a possible explanation?** Any list of valid pulses that fits the wires, and that
  breaks the trial order no more often than any other does. So a press that's wholly hidden under
  another pulse is ruled out if the trial has a visible press. If someone did press twice, the
  second press is the one that's timed.
- **Are two onsets that are 1 ms apart two explanations?** They're taken to be, which loses some
  reaction times but never estimates one. Only a pulse's end may be left uncertain.
- **What if an isolated valid pulse could also be two pulses?** Both of the spec's rules are kept:
  it's listed as the old decoder read it, and its trial is ambiguous.
- **Which disagreements have to be explained?** Both kinds: with the old decoder, and with what a
  simulated session really sent.

## What must always hold
1. Putting the recovered pulses back on the wires gives exactly what was recorded, apart from the
   listed glitches.
2. A valid pulse with quiet wires on both sides is read just as the old decoder read it.
3. A trial with two possible explanations is marked ambiguous, and gets no reaction time.
4. A reaction time is the time from a trial's only picture to its only press, in a trial whose
   markers came in the expected order.
5. No disagreement is left out or left unexplained.

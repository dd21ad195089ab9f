# Reviews

## 2027-01-09, at f09ea2d
One bug, and some limits for the owner to decide on. Below, a protocol's lines are parted by `;`,
and a recording or a log is given as its rows.

### Bug: a brief dropout that spans two states gives a wrong time, marked `ok`
With `picture 3 50-150; button 32 10; end 128 10; glitch 2`, a picture comes at 100 ms and the press
at 600 ms. The picture drops out for 2 ms, and one of its wires falls 1 ms after the other:

    100,3 160,1 161,0 162,3 220,0 600,32 610,0 900,128 910,0

The right answer is 500 ms, or `ambiguous` with no time. No wire is low for longer than a glitch,
and rule 3 in NOTES.md counts a brief dropout as an explanation. But `trials` prints this, with no
warning:

    1,100,3,,,out_of_order,its markers were picture
    2,162,3,32,438,ok,

If both wires are out for the whole 2 ms (`160,0 162,3`), the trials are `ambiguous`. If just one is
(`160,1 162,3`), the time is 500. These go wrong too:
- Without end markers, the same dropout gives a `no_press` trial and then 438 ms, so nothing looks
  amiss.
- One wire drops out just as the last trial's button is let go. With
  `picture 2 50-150; button 32 30-300; glitch 2`, the recording
  `0,2 60,0 400,32 500,34 560,32 561,0 562,2 620,0 1000,32 1050,0` has a third trial, `ok` with
  438 ms. Two were sent, and the second took 500 ms.
- A spike falls in the dropout. With `start 1 10; picture 2 50-150; button 32 10; glitch 2`, the
  recording `10,1 20,0 100,2 160,0 161,8 162,2 220,0 600,32 610,0` has its trial accepted as
  `no_press`, though it had a press.

README.md words the rule on noise one state at a time, and the program follows those words. It's
listed as a bug since it's the wrong time that the ticket on dropouts (863302c) asked to be rid of,
and README.md doesn't give it as a limit. I saw it only with a `glitch` of 2 or more, so not with
the built-in protocol.

### For the owner to decide
These follow the rules as written. Unless one is given, the protocol is
`picture 1-4 50; button 32 20`.

README.md doesn't warn of these:
1. **An unreadable trial can shift the times of rows that are otherwise `uncertain`.** Take a log of
   three rows, all picture 1, whose last trial wasn't recorded, and `match --from 2000` on
   `1000,1 1050,0 1500,8 1505,0 3000,1 3050,0 3300,32 3320,0 5000,1 5050,0 5400,32 5420,0`.
   Row 1 is `missing`, and rows 2 and 3 are `ok` with the times of rows 1 and 2. Without the
   unreadable wires at 1500 ms, all three are `uncertain`. The block does get its warning. But the
   same happens with no warning if there's no `--from`, and the log has the first trial too. It
   takes repeated pictures, but no extra trial. See also the second open question in NOTES.md.
2. **A picture that stays on too long is read as two.** With `picture 1-4 50-60; button 32 100`,
   `1000,1 1100,0 1500,32 1600,0` gives `no_press`, and then `ok` with 450 ms in place of 500.
3. **A key that's pressed in the break is timed**, if there are no end markers and the block's last
   trial had no press. `trials --to 5000` on `1000,1 1050,0 61000,32 61020,0` gives `ok`, 60000 ms.
4. **Any log fits a block that has no trials.** With seconds in place of milliseconds, as in
   `--from 1 --to 9`, every row is `missing`, with no warning and exit code 0.

README.md gives these, and I saw each:

5. With `picture 34 50; button 32 20`, `1000,34 1050,0 1500,32 1520,0` is `ok` with 500 ms, though a
   first press could be hidden under the picture. With `picture 2 50; button 32 2; glitch 1`, a
   first press at 1049 ms passes for noise in `1000,2 1049,34 1050,32 1051,0 1500,32 1502,0`.
6. With `picture 2 50-150; button 32 10`, a recording that begins during the picture, as in
   `0,2 60,0 400,32 410,0`, is timed from 0 and is `ok`.
7. Silent wires splice two trials: `1000,1 1050,0 9400,32 9420,0` is `ok` with 8400 ms.
8. In `match`, a practice trial and a lost one cancel out if the pictures are alike. And the log
   `1 4 4` fits the pictures 1, 2 and 3, so its first row gets a time.
9. The search gives up on some clean overlaps. With
   `picture 1-63 200-2000; button 64 30-300; button 128 30-300; glitch 1`, the one trial
   `100,63 600,127 700,63 2000,0` gets only a warning. Of 100 trials with the press during the
   picture, 60 were listed, and 23 of those were `unreadable`.

### What else I tried
- A separate model, written from README.md, that lists every explanation. It agreed on each status
  in about 9,000 small noisy recordings. Seven more differed, each with wires that can't be read
  across a dropout, where the model doesn't follow the rule that NOTES.md settles.
- About 33,000 clean, well-spaced sessions, on variants of eight ordinary protocols. None was given
  up on, and each took under 1.2 s.
- Sessions with presses during pictures, lost markers, 1 ms dropouts, spikes, skewed edges and stuck
  wires, against what was sent. Apart from onsets moved by up to 2 ms, only one trial was wrongly
  accepted, as in 2 above.
- `rehearse` on about 7,000 random protocols, with no panic and no difference left unexplained.
- Odd values of `--from` and `--to`, and bounds on a trial's own start. Blocks of 5,000 trials
  out of 15,000 (0.7 s, 160 MB), of 5,001, and with the wrong log. A block out of 100,000 simulated
  trials, against the same lines without bounds.
- Files with byte order marks, CRLF, quotes, blank lines and repeated headers, or cut short.
  Links, pipes, a full disk, the latest time allowed, and `match`'s output as its own log.

## 2027-01-09, second review, at f69aeae
One new bug, which is about memory and time, and more limits for the owner. I found no new wrong
reaction time. The code hasn't changed since the review above, so its bug is still open.

### Bug: a small recording can take gigabytes, and minutes
**A cable that's loose now and then.** This has the built-in protocol, and 500 clean trials. In each
break, the wires flicker for 200 ms, as they do for the loose cable in test/large.sh:

    awk 'BEGIN { print "time_ms,state"; for (b = 0; b < 2000 * 500; b += 2000) {
      print b+100 ",1\n" b+110 ",0\n" b+500 ",2\n" b+530 ",0"
      print b+800 ",32\n" b+810 ",0\n" b+900 ",128\n" b+910 ",0"
      for (t = 0; t < 200; t++) print b+1200+t "," 255 * (1 - t % 2) } }' > loose.csv

It should take seconds, and little memory. The file is 1 MB, and the ticket on dropouts (863302c)
says "Busy wires still take only seconds". `trials` gives the right times, but takes 40 s and
**10 GB**. Each flicker adds 20 MB, so an hour's session would need 36 GB, which I didn't run to its
end. An hour with flickers of 300 ms needs little memory, but takes 146 s, and every trial is
`unreadable`. The same amount of flicker in one stretch takes under 3 s.

**No noise at all.** With `picture 1-2 500-3000; button 32 30-500; glitch 1`, repeat this trial,
whose press comes during its picture, every 4,000 ms:

    1000,1 1500,33 1600,1 3000,0

README.md says that clean trials take a few milliseconds each, even with pictures that stay on for
seconds, and that matching 5,000 takes about a second and 160 MB. Here 1,000 trials take 22 s and
1 GB. `match` on 5,000, with a log of as many 1s, takes **133 s and 5 GB**. The times are right.

**One wire that falls 1 ms late.** With
`start 254 5-20; picture 1-200 5-20; button 201-202 5-20; end 255 5-20; glitch 1`, repeat this every
2,000 ms:

    100,254 120,0 500,7 520,0 900,201 920,0 1300,255 1320,1 1321,0

1,000 trials get the right times, but take 23 s and 3.6 GB.

### For the owner to decide
These follow the rules as written, and README.md doesn't warn of the first four.

10. **Somebody else's log can fit a session of ordinary length**, if many trials are `ambiguous`,
    since those fit any row. I made 100 clean sessions of 100 trials, with
    `picture 1-2 500-3000; button 32 30-500; button 64 30-500`, and gave each an unrelated random
    log. 86 logs fitted, and 73 of those got up to 17 `ok` rows, with no warning.
11. **Most clean trials can be `ambiguous` if there are no start or end markers**, and a picture may
    last twice its shortest length. It could then be two pictures. With the protocol in 10, that was
    72% of the trials, such as `1000,1 2000,0 2300,32 2400,0`. The note says "it lacks button 32 at
    2300 ms", which doesn't point to the picture's lengths.
12. **A spike on quiet wires can cost an orderly trial its time.** With
    `start 16 10; picture 1-15 200-2000; button 32 30-300; button 64 30-300; end 128 10; glitch 1`,
    `100,16 110,0 500,15 1000,47 1100,15 2500,0 2800,128 2810,0` is `ok` with 500 ms. Add
    `2600,64 2601,0`, and the search gives up on the picture. README.md names that only for a trial
    that's out of order.
13. **A recording that stops just after a picture gives `no_press`**, if there are no end markers,
    as `1000,1 1050,0 1400,32 1420,0 3000,2 3050,0` does with `picture 1-4 50; button 32 20`.
14. **Skewed edges can lose most of a session that has many codes.** With the 200 pictures above, at
    random codes and lengths, and one wire of each marker falling 1 ms late, 411 of 500 trials were
    given up on.

### What else I tried
- The search's shortcuts, against a scratch build that doesn't take them, on about 18,000 sessions
  with shared wires, faults and dropouts. The program accepted no trial that the other build didn't.
  It withheld a trial more in five, which a build with a larger budget doesn't.
- Time and memory on 13 protocols, with presses during or just after pictures, spikes, skewed edges
  and double presses.
- 20,000 trials with the protocol in 12, each with a press during its picture, mostly at extreme
  lengths and onsets. None was given up on or got a wrong time.
- 5,000 protocols with long pulses, on isolated pulses with spikes or markers out of order. Seven
  gave up on a pulse, and in each the roles share wires.
- About 1,200 protocols with long pulses and glitches up to 8 ms. `rehearse` had the statuses and
  times of `trials`, and always had a reason. The wording of 113,000 rows of `compare` was true of
  the recording, and `pulses` had the trial numbers of `trials`.
- Nearly 3,000 logs with quotes, line breaks, NULs and other odd text, whose cells all came back
  unchanged. Recordings with fractions, exponents, hex, empty cells and an unclosed quote were each
  refused.

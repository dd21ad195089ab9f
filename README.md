# markers
This command turns a recording of an experiment's event markers into trials and reaction times.

In the experiment, each picture and each button press is marked by a brief number, or *pulse*, on
eight shared wires. When two pulses overlap, the wires show a number that nobody sent, and the old C
decoder in legacy/ reads that as an event. This command separates the pulses by their codes, their
lengths and the order of a trial. If it finds two ways to read a trial, it says so and gives no
reaction time. It still calls the C module, to store the changes and to compare the two readings.

Before you rely on its times, read its [limits](#limits), and
[what's proved and what's only tested](#whats-proved-and-whats-only-tested).

## Getting reaction times
Build it with `stet release -o out/markers`, which needs a C compiler and takes a few minutes. Keep
the whole out/ folder together.

A recording is a CSV file that gives the wires' state (0 to 255) at rising times, in whole
milliseconds. It may have every sample, or only the changes. This one has a single trial, with start
marker 1, picture 2, button 32 and end marker 128. The button is pressed while the picture's pulse
is still on, so for 5 ms the two look like picture 34:

    $ printf '%s\n' time_ms,state 100,1 110,0 500,2 525,34 530,32 535,0 900,128 910,0 > one.csv
    $ out/markers trials one.csv
    trial,start_ms,picture,button,rt_ms,status,note
    1,100,2,32,25,ok,

The press came 25 ms after the picture. Only a trial whose [status](#how-a-recording-is-read) is
`ok` gets a reaction time. These codes are the built-in ones, so for your own experiment, describe
its codes in a [protocol file](#the-protocol).

`compare` shows where the old decoder went wrong:

    $ out/markers compare one.csv
    time_ms,code,only_in,trial,explanation
    525,34,old,1,it's the overlap of picture 2 at 500 ms and button 32 at 525 ms
    525,32,new,1,it began under picture 2 at 500 ms
    530,32,old,1,it's the rest of button 32 at 525 ms

If you have no recording yet, `simulate` makes one up, and the same seed always gives the same one.
`rehearse` decodes such a session, and sets the result beside what was really sent:

    $ out/markers simulate --seed 7 --trials 3 | out/markers trials -
    trial,start_ms,picture,button,rt_ms,status,note
    1,1000,34,,,ambiguous,in another explanation it also has button 32 at 1508 ms
    2,2406,4,32,19,ok,
    3,3726,6,64,23,ok,
    $ out/markers rehearse --seed 7 --trials 3
    trial,sent_rt_ms,rt_ms,status,disagreement
    1,13,,ambiguous,in another explanation it also has button 32 at 1508 ms
    2,19,19,ok,
    3,23,23,ok,

## The commands
| Command | Prints, as CSV |
|-|-|
| `trials FILE` | each trial, with its reaction time or the reason it has none |
| `match LOG FILE` | each row of the experiment's own log, with its trial |
| `pulses FILE` | the recovered pulses |
| `glitches FILE` | each place where those pulses don't reproduce the recording, and why |
| `old FILE` | the old decoder's events |
| `compare FILE` | each disagreement with the old decoder, and why |
| `simulate` | a made-up recording. `--clean` leaves out noise and extra presses |
| `rehearse` | a made-up session's sent and decoded reaction times, and why any trial differs |

`trials` and `match` also take `--from MS` and `--to MS`, to
[take one block](#taking-one-block-out-of-a-longer-recording) out of a longer recording.

In place of a recording's file, `-` reads standard input. The exit code is 1 for bad input, 2 for a
wrong option or a file that can't be read, and 3 if output was lost.

## The protocol
`--protocol FILE` gives your experiment's codes, and their pulse lengths in milliseconds. Either may
be a range, and `#` starts a comment. This is the built-in one:

    start   1   10-11
    picture 2   30-31
    picture 4   30-31
    picture 6   30-31
    picture 34  30-31
    button  32  10
    button  64  10
    end     128 10-11
    glitch  1

A trial is expected to go start, picture, at most one button, end. A protocol may leave out `start`
and `end`. `glitch` is the longest state that may be noise, and is 0 if it's left out.

## How a recording is read
An *explanation* is a list of valid pulses whose OR gives the recorded states. Two starts never
overlap, and nor do two pictures. In a state that's brief enough to be noise, a high wire may be
left out unless it's high on both sides, and a low one may be filled in if it is. A *lone spike* is
any activity that's no longer than `glitch`, with more quiet than that on each side. It's always
noise, so it changes no trial, and `glitches` lists it.

The pulses that are listed follow that rule, and take a brief gap beside an isolated valid pulse to
be real, as the old decoder did. But any wire that's low for no longer than `glitch`, and high just
before and after, may have dropped out, whatever the other wires do meanwhile. So the wires are also
explained with every such dropout open to be filled in, and a trial has to be the same both ways. If
the wires across a dropout can't be read, each trial that has a pulse in them is `ambiguous`, unless
it's `unreadable` already.

Each marker that's out of its turn is a fault, and so is an unfinished last trial. The decoder
searches for all the explanations that have the fewest faults. A trial gets the first status that
applies:

| Status | Meaning |
|-|-|
| `unreadable` | Some activity on its wires has no explanation, or too many to search. That's all listed as glitches, unless it's an isolated valid pulse. |
| `ambiguous` | The explanations differ on one of its codes or onsets, even by 1 ms, or on where it begins or ends. The note gives one difference. |
| `out_of_order` | A marker is missing, or a press is early, repeated or late. |
| `no_press` | Nobody responded. |
| `ok` | The reaction time runs from the picture's onset to the press's. |

Unreadable wires may hold whole trials, which shifts the later trial numbers. If they come before
the first trial, no row can say so, and `trials` warns on standard error that "trials may be missing
at the beginning". It does so too if every best explanation opens a trial under the presses or ends
that are listed before the first trial. Its exit code is still 0.

## Matching the trials with the experiment's log
After one lost trial or a few practice ones, joining by trial number puts every later reaction time
in the wrong condition. `match` joins by the order of the pictures instead. Here the first trial was
practice, and isn't in the log:

    $ printf '%s\n' 'picture 1-4 50' 'button 32 20' 'button 64 20' > lab.txt
    $ printf '%s\n' word,picture,answer red,1,32 green,2,32 blue,3, > log.csv
    $ printf '%s\n' time_ms,state 1000,4 1050,0 3000,1 3050,0 3400,32 3420,0 \
        5000,2 5050,0 5450,64 5470,0 7000,3 7050,0 > session.csv
    $ out/markers --protocol lab.txt match log.csv session.csv
    row,trial,start_ms,picture,button,rt_ms,status,note,correct,log_word,log_picture,log_answer
    1,2,3000,1,32,400,ok,,yes,red,1,32
    2,3,5000,2,64,450,ok,,no,green,2,32
    3,4,7000,3,,,no_press,,yes,blue,3,
    ,1,1000,4,,,extra,,,,,

The log is CSV with a header, and a row for each trial that was run, in order. Its `picture` column
has a picture's code. An optional `answer` column has the right button's code, or is empty if not
pressing is right. All its columns are copied unchanged. A bad log gets exit code 1, and the message
names the line. There may be up to 5,000 rows and 5,000 trials. Once they're decoded, pairing them
takes about a second and 160 MB. The log never changes how the wires are decoded, and `match` warns
as `trials` does.

A *pairing* joins rows one to one with trials, keeping both orders. Each of these is one difference:
- A trial with no row.
- A pair whose pictures differ. A trial that's `ambiguous`, `unreadable` or without a picture fits
  any row. The others have a *sure* picture.
- A run of rows with no trial, however long. It's free if, between the pairs around it, it could lie
  just after an `unreadable` trial, or in unreadable wires before the first trial.

The best pairings have the fewest differences. If that's more than three, and more than a tenth of
the trials that have a sure picture, the log "doesn't fit": nothing is printed, and the exit code
is 1. Otherwise each row gets a line, in order, and then so does each trial that's on none of those:

| Status | Meaning |
|-|-|
| one of `trials` | Every best pairing gives the row this trial, and it has the cells that `trials` gives it. |
| `wrong_picture` | The same, but their pictures differ, so there's no reaction time and no note. |
| `missing` | No best pairing gives the row a trial. |
| `extra` | No best pairing gives the trial a row. |
| `uncertain` | The best pairings disagree. The note names the lowest trial, or row, that any of them gives it. |

`correct` is `yes` or `no` on `ok` and `no_press` lines, if the log has `answer`. Order alone can
mislead, so see [when `match` can be wrong](#when-match-can-be-wrong).

## Taking one block out of a longer recording
If a recording holds the practice and several blocks, give `--from MS`, `--to MS` or both after
`trials` or `match`. Find the times in the `start_ms` column of `trials`. With the files above, this
leaves out the practice trial, and any block that begins at 9 seconds or later:

    $ out/markers --protocol lab.txt match --from 3000 --to 9000 log.csv session.csv
    row,trial,start_ms,picture,button,rt_ms,status,note,correct,log_word,log_picture,log_answer
    1,2,3000,1,32,400,ok,,yes,red,1,32
    2,3,5000,2,64,450,ok,,no,green,2,32
    3,4,7000,3,,,no_press,,yes,blue,3,

MS is a whole number of milliseconds, 0 or more, on the recording's own clock. `--to` has to be
later than `--from`, which is 0 if it's left out. A trial is kept if its `start_ms` is at least
`--from` and less than `--to`. The whole recording is still decoded, so the trial is kept whole, and
has the number that `pulses` and `compare` give it.

`match` pairs the whole log with just the kept trials. The others get no line, aren't differences,
and don't count toward the tenth or the 5,000.

Unreadable wires are still mentioned, on standard error and with exit code 0:
- If the trial just before the block is `unreadable`, its wires may hide the block's first trials,
  even if they end before `--from`. Both commands warn that "trials may be missing at the
  beginning", and in `match` a run of rows is free there. The same goes for unreadable wires before
  the recording's first trial, if no trial comes before the block.
- If any lie wholly before `--from` or after `--to`, one more warning says where the first begin.

A trial that's hidden under markers before the first trial is warned of only if no trial comes
before the block. It doesn't make a run of rows free.

## How a rehearsal is read
Each sent trial has a row, with the number that it was sent as. A decoded trial that has just its
codes and onsets goes on that row. Each other sent trial, in order, gets the earliest remaining
decoded trial that shares a marker with it, which means that two of their markers have the same role
and overlap in time. A sent trial that gets none is `missing`. Decoded trials that are left over
come last, with no number.

A row whose decoded trial is `unreadable`, `ambiguous` or `out_of_order` has the note that `trials`
gives it. Any other row that differs from what was sent gets one reason, the first of these that's
true:
1. One of the sent pulses is in unreadable wires.
2. The trial is missing, and the recording would be the same without its picture.
3. The trial was accepted, though it was sent with an extra press that the wires didn't show as one.
4. An extra press or some noise passed for part of the signal, and the mistake goes away without it.
5. What became of a marker. A sent one was put in another row's trial, was hidden, overlapped
   another start, was read as other pulses, or was taken for noise. A decoded one was sent in
   another trial, or was read on other pulses' wires.

## Limits
### When a trial can be wrong with no warning
Some mistakes can't be seen on the wires:
- A picture that stays on too long can be read as two, and the press is then timed from the second.
- Without end markers, a press in the break is timed, however late it comes, if the last trial had
  no press.
- Without end markers, a recording that stops just after a picture gives that trial `no_press`.
- If a first press is wholly hidden under another pulse and a second is visible, the second is
  timed. Buttons that have wires of their own avoid that.
- Noise at a pulse's very edge can move its onset, and a press that's no longer than two glitches
  can pass for noise.
- A whole trial can leave no trace, if its markers are hidden under other pulses, and that shifts
  the later trial numbers.
- A recording is taken to begin between trials. If it doesn't, its first trial may be misread.

`rehearse` shows how often overlaps and noise mislead the decoder with your protocol, in a session
that's deliberately crowded. It may even overlap two starts, which are then misread or unreadable.

### When a clean trial is ambiguous
Without start or end markers, a picture that's long enough to be two can make its trial `ambiguous`.
If pictures may last from 500 to 3,000 ms, that can be any picture of 1,000 ms or more. The note
doesn't point to the picture's length, and may say only that another explanation lacks the press.

### When the search gives up
A stretch of activity gets a million steps, and 50 more for each of its states. An isolated valid
pulse gets ten million. Past that, its note says "there are too many ways to read the wires".
- Overlapping or noisy pulses can reach the limit if very many codes or onsets fit them. A loose
  cable does, after about 300 ms. So may an overlap in a protocol that has hundreds of codes, or a
  long picture that has a press during it, above all if its trial is out of order or the protocol
  has no start or end markers.
- With many codes, edges that are 1 ms late can make the search give up on most of a session. With
  200 pictures, one session lost 167 of its 200 trials that way.
- An isolated pulse can reach it by lasting for minutes, or if other markers could imitate it with
  runs of whole trials. That takes a protocol whose roles share most of their wires, and happened
  with 4 of 3,000 made-up ones.

### When `match` can be wrong
Order alone can mislead, and a row may then get a wrong reaction time with no warning:
- If few trials have a sure picture, wrong logs still fit, even somebody else's, since they're
  within three differences. That's so in a very short session, or if nearly all trials are
  `ambiguous`. With two pictures and about 20 sure trials in 100, 4 of 100 unrelated logs fitted.
- When a few pictures repeat and there are both lost and extra trials, a wrong pairing may have
  fewer differences than the true one. If all the pictures are alike, one practice trial and one
  lost trial cancel out, and each row between them gets its neighbor's time.
- Among like pictures, an unreadable trial and a lost one can shift the rows' times. The lost row is
  free to lie just after the unreadable trial, so it's put there even if it was lost elsewhere, and
  each row between the two places gets its neighbor's time.
- Wires that go silent, as when a cable is out, aren't unreadable. They can splice one trial's
  picture and a later trial's press into one trial, whose row then gets a time that's far too long.

Any log fits a block that has no trials, and every row is then `missing`. That's what happens if the
bounds are given in seconds, as in `--from 1 --to 9`.

### Time and memory
The time depends on how many ways there are to read each trial. `slow/memory.sh` checks the last
three of these, which were measured on one core:

| Each trial | 500 trials | 2,000 trials |
|-|-|-|
| is simulated, with the built-in protocol | 0.01 s, 4 MB | 0.03 s, 7 MB |
| has a press during a picture of 2 seconds, and no start or end marker | 3 s, 75 MB | 14 s, 75 MB |
| has one wire that falls 1 ms late, with 200 picture codes | 6 s, 75 MB | 28 s, 80 MB |
| is followed by 200 ms of flicker on all wires, with the built-in protocol | 21 s, 100 MB | 80 s, 127 MB |

A stretch of activity that nearly reaches the search's limit takes about a tenth of a second, and an
isolated pulse that does takes about a second. An isolated pulse that lasts for hours can take
400 MB. Beyond that, memory grows only with the size of the recording: 100,000 simulated trials take
under 2 seconds and 170 MB.

## What's proved, and what's only tested
In short, it's proved that the recovered pulses are valid, and that they reproduce the recording
apart from the listed glitches. It's also proved that an isolated valid pulse is recovered whole,
and that a trial gets no reaction time if a second explanation or unreadable wires were found in it.
In `match`, a row gets a reaction time only if every best pairing gives it that trial.

It's only tested that the search finds the best explanations, and every second one. So it isn't
proved that an `ok` trial has just one explanation. The C module, reading the files and printing
the answers are only tested too. No proof shows that the recovered pulses are those that were sent.

### What's proved
These hold for every recording and protocol for which the decoder gives an answer.

These are about pulses and glitches:
- The recovered pulses give exactly the recorded state in every millisecond outside the listed
  glitches, and every listed glitch is a real difference.
- A glitch is either in unreadable wires, or is a brief difference that the rule on noise allows.
  It's called noise only in the second case. Unreadable wires never include a quiet stretch that's
  longer than a glitch.
- Every recovered pulse has a valid code, that code's role and a valid length. No two starts
  overlap, and no two pictures.
- A pulse with a valid code, a valid length and quiet wires on both sides is recovered with its own
  code, onset and end, and no other pulse is on with it.
- A lone spike is left out of the activity that's searched.
- A search sets aside only a fixed amount of its explanations, however long the recording is. The
  rest of its memory, and its time, are only measured.

These are about trials:
- The trials hold all the recovered pulses in order, apart from presses and ends before the first.
  A trial opens at each start, at each picture that doesn't follow one, and nowhere else.
- Each trial gets the first status in the table that applies, going by the unreadable wires and the
  second explanations that the search found. Finding them is only tested.
- A trial has a reaction time just when it's `ok`. The time is from its only picture to its only
  press.
- Allowing for dropouts never takes away a second explanation that was found.
- The rule for counting faults assumes nothing about which markers were sent in unreadable wires.
  That the search follows that rule is only tested.
- A block keeps just the trials that start within its bounds, or all of them if it has none. A kept
  trial has the same cells, including its number, as it has without bounds. `trials` writes as many
  lines as there are kept trials.

These are about `match`:
- Each row of the log, and each kept trial, is on exactly one line.
- A row has a reaction time only if every best pairing gives it that trial and their pictures agree.
  It's the time that `trials` gives.
- `wrong_picture`, `missing`, `extra` and `uncertain` mean what the table says. For `uncertain`, the
  lowest trial or row is the one that's chosen, but its printed number is only tested.
- A run of rows is free before the first kept trial just if the search found unreadable wires there.
  They're in the trial before the block or, if there's none, before the recording's first trial.
- A valid log is refused just when it doesn't fit, or when more than 5,000 trials are kept.
- No row gets another row's trial, as long as the true pairing has no differences. One practice
  trial, or one trial lost on silent wires, can be enough to end that guarantee. That trials lost in
  unreadable wires don't end it is only tested.

These are about `compare` and `rehearse`:
- `compare` finds each code and onset that only one of the decoders has, and nothing else, and
  writes as many rows as it finds. Each one's cause names the glitch at that time, or else just the
  recovered pulses that are on.
- When a rehearsal lines up the sent trials with the decoded ones, it lists each exactly once.

### What the proofs leave out
- They show that the listed pulses fit the wires, and not that those pulses were sent. They'd still
  hold if the search called readable wires unreadable, missed a second explanation, or reported one
  that doesn't fit. So it isn't proved that an `ok` trial has only one explanation, or that an
  `ambiguous` one has two.
- They don't show that the decoder always answers. Some indexes, sums and orders of lists are
  checked as it runs, and a failed check stops the program.

### What's only tested
A slow model that tries every explanation checks that wires are unreadable only when these rules say
so, that the listed pulses have the fewest faults, and that the trials with a second explanation are
found, with or without a dropout. It also checks each trial's status and reaction time, and when a
trial that's hidden before the first is warned of. It runs on 2,000 small recordings, and on 4,000
sessions of up to five trials on eight wires, with glitches up to 3 ms. In half of those sessions,
wires drop out one by one, and about half have unreadable wires. Under 5% have too many explanations
for the model to list, so only their pulses' fit, their grouping and their unreadable wires are
checked.

Other tests check these, mostly on made-up sessions:
- The shortcuts that the search takes on hard wires change no status. The model checks the search
  with and without them, and the two are compared on 600 sessions of longer pulses.
- Clean, well-spaced trials aren't given up on, with 300 protocols that have many codes and long
  pulses.
- A dropout within a pulse never gets a trial accepted that wasn't sent. In about 100 sessions its
  wires drop out together, and in 200 they do so one by one, while others may spike.
- Lone spikes change no trial and no pulse, in about 100 sessions.
- Searching part of a recording again, to save memory, finds the same second explanations, in 1,000
  small sessions and four large ones.
- A session of isolated valid pulses gives exactly the C decoder's events.
- In a clean simulated session, every decoded trial is either ambiguous or just what was sent, with
  about 2,000 protocols. That isn't so if two starts were sent overlapping, if trials run together
  for so long that the wires count as stuck, or if the search gives up.
- Making some of such a session's wires unreadable never gets a trial accepted that wasn't sent.
- `trials` mentions all unreadable wires, with or without `--from` and `--to`.
- A rehearsal puts the right trials on each row, prints every row and gives each difference a true
  reason. It never calls a trial misread that was decoded as sent. A second slow model checks this
  with 2,000 protocols.
- If a session is decoded as sent, apart from what's lost in unreadable wires, no row of its own log
  gets another trial's reaction time. Over 1,500 sessions check this, both whole and cut into a
  block.

A recording that ends with wires high, and a search that gives up, are tested by examples alone.

The C module is only tested, and so is reading the options and the files, including the log. So is
printing the answers, with their words, their cells, `correct`, and their trial and row numbers.
That includes whether a disagreement's wording, such as "its wires were high already", is true of
the recording.

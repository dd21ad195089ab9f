import ./blocks { Window }
import ./decoder { Decoding }
import ./protocol { Protocol }
import ./session { Session }
import ./wires { Change, Time }

const lab = "start 16 10\npicture 1-4 50\nbutton 32 20\nbutton 64 20"

// Each word is a trial, with digits for pictures, `l` and `r` for buttons, and `~` for bad wires.
fn decoded(words: Str) -> Decoding {
  var samples = List<Change>()
  for letter in " {words}".bytes {
    (state, length): (u8, Int) = match letter {
      ' ' => (16, 10)
      'l' => (32, 20)
      'r' => (64, 20)
      '~' => (128, 20)
      else => (letter - '0', 50)
    }

    start = 100 * samples.size
    samples.push(Change { time: Time(start), state })
    samples.push(Change { time: Time(start + length), state: 0 })
  }

  Session.of(samples).decoded(Protocol.read(lab))
}

fn logged(words: Str) -> ExperimentLog {
  ExperimentLog.read(Protocol.read(lab), words.replace(" ", "\n"))
}

fn lines(rows: Str, trials: Str) -> List<Line> {
  decoding = decoded(trials)
  lines_of(logged("picture {rows}"), Block.of(decoding))
}

test "the rows come first, and then the trials that no row is sure of" {
  expect lines("1 3 2 2 4 1 3", "4l 1l 3l 2l 4l 1l 3l") == [
    :paired(0, 1),
    :paired(1, 2),
    :uncertain_row(2, 3),
    :uncertain_row(3, 3),
    :paired(4, 4),
    :paired(5, 5),
    :paired(6, 6),
    :extra(0),
    :uncertain_trial(3, 2),
  ]
}

test "a trial that's unreadable or has no picture fits any row" {
  expect lines("1 1", "2~ l") == [:paired(0, 0), :paired(1, 1)]
}

test "a trial that's out of order still has to have its row's picture" {
  expect lines("1 1", "2lr 1lr") == [:wrong_picture(0, 0), :paired(1, 1)]
}

// Every row has picture 1, and so do all but the wrong trials.
fn with_wrong_pictures(wrong: Int, count: Int) -> List<Line> {
  lines("1 ".repeat(count), ("2 ".repeat(wrong) + "1 ".repeat(count - wrong)).trim())
}

test "a log doesn't fit if it has more than three differences, and more than a tenth" {
  expect with_wrong_pictures(3, 3).size == 3
  expect with_wrong_pictures(4, 4) fails :poor_fit(4)
  expect with_wrong_pictures(4, 39) fails :poor_fit(4)
  expect with_wrong_pictures(4, 40).size == 40
  expect with_wrong_pictures(5, 49) fails :poor_fit(5)
}

test "however many trials fit any row, they don't count toward the tenth" {
  (word, count) = (each("1~", "l"), each(1, 100))
  trials = "2 2 2 2 " + "1 ".repeat(35) + "{word} ".repeat(count)
  expect lines("1 ".repeat(39 + count), trials.trim()) fails :poor_fit(4)
  expect lines("1 ".repeat(40 + count), trials + "1").size >= 40 + count
}

test "there may be 5,000 trials, and no more" {
  expect lines("1", "1 ".repeat(5000).trim()) fails :poor_fit(4999)
  expect lines("1", "1 ".repeat(5001).trim()) fails :too_many_trials
}

test "only an accepted trial with its row's picture is right or wrong" {
  log = logged("picture,answer 1,32 2,32 3,32 4, 1, 2,32 3,32 4,32")
  decoding = decoded("1l 2r 3 4 1l 1l 3ll 4l~")
  block = Block.of(decoding)
  expect lines_of(log, block).map(line => line.is_correct(log, block))
    == [true, false, false, true, false, none, none, none]
  expect Line.paired(0, 0).is_correct(logged("picture 1"), block) is none
}

// The block begins after the `earlier` trials.
fn lines_after(earlier: Str, rows: Str, trials: Str) -> List<Line> {
  decoding = decoded("{earlier} {trials}")
  window = Window { start: decoding.trials[earlier.words().count()].start() }
  lines_of(logged("picture {rows}"), Block.of(decoding, window))
}

test "only a block's trials count toward the tenth, and toward the 5,000" {
  earlier = "1 ".repeat(5000).trim()
  expect lines_after(earlier, "1", "1") == [:paired(0, 0)]
  expect lines_after(earlier, "1 1 1 1", "2 2 2 2") fails :poor_fit(4)
}

test "a block's first rows may be lost in the unreadable wires of the trial before it" {
  expect lines_after("4 4~", "1 1 1", "1 1") == [:missing(0), :paired(1, 0), :paired(2, 1)]
  expect lines_after("4~", "1 1 1", "1~ 1")[..2] == [:uncertain_row(0, 0), :uncertain_row(1, 0)]
  expect lines_after("4~ 4", "1 1 1", "1 1")[..3].all(line => line is :uncertain_row(_, _))
}

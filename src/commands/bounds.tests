// How `--from` and `--to` take one block out of a recording. Its warnings are in warnings.tests.
import random
import server/scenarios
import ../fixtures { rows_of }
import ../main {
  crowded, four_pictures, log_of, made_up_rows, match_header, number_in, overlap, printed, refused,
  run_tool, trials_header, with_tool,
}

const four_trials = "1000,4 1050,0 3000,1 3050,0 3400,32 3420,0 5000,2 5050,0 5450,64 5470,0 "
  + "7000,3 7050,0 7300,32 7320,0"

test "`trials` lists just the trials that start in the block, with their numbers" with scenarios {
  with_tool(() => {
    expect run_tool("trials --from 3000 --to 7000", four_trials, four_pictures)
      == printed([trials_header, "2,3000,1,32,400,ok,", "3,5000,2,64,450,ok,"])
    expect run_tool("trials --from 7000", four_trials, four_pictures)
      == printed([trials_header, "4,7000,3,32,300,ok,"])
    expect run_tool("trials --from 7001", four_trials, four_pictures) == printed([trials_header])
  })
}

test "a trial is kept whole, even if its press comes after `--to`" with scenarios {
  rows = "{overlap} 2100,1 2110,0 2500,4 2530,0 2900,128 2910,0"
  with_tool(() => {
    expect run_tool("trials --to 101", rows) == printed([trials_header, "1,100,2,32,25,ok,"])
  })
}

test "whatever is recorded, a kept trial has the line that it has without bounds" with scenarios {
  with_tool(() => {
    var rng = random.new(3), kept = 0, left_out = 0
    for _ in 0..200 {
      rows = made_up_rows(edit rng)
      from = rng.below(15)
      to = from + rng.between(1, 20)
      whole = rows_of(run_tool("trials", rows, crowded).stdout)
      block = rows_of(run_tool("trials --from {from} --to {to}", rows, crowded).stdout)
      expect block == whole.filter(trial => from <= number_in(trial[1]) < to)
      kept += block.size
      left_out += whole.size - block.size
    }

    expect kept > 50 and left_out > 50
  })
}

test "`match` pairs a log with just the block's trials" with scenarios {
  log = "word,picture,answer\nred,1,32\ngreen,2,32\nblue,3,\n"
  rows = "1000,1 1050,0 1610,32 1630,0 3000,2 3050,0 3620,64 3640,0 5000,3 5050,0 "
    + "7000,4 7050,0 7640,32 7660,0 11000,1 11050,0 11400,32 11420,0 13000,2 13050,0 "
    + "13450,64 13470,0 15000,3 15050,0 21000,1 21050,0 21350,32 21370,0 23000,2 23050,0 "
    + "23360,32 23380,0"

  with_tool(() => {
    expect run_tool("match --from 10000 --to 16000", rows, four_pictures, log) == printed([
      "{match_header},log_word,log_picture,log_answer",
      "1,5,11000,1,32,400,ok,,yes,red,1,32",
      "2,6,13000,2,64,450,ok,,no,green,2,32",
      "3,7,15000,3,,,no_press,,yes,blue,3,",
    ])

    expect run_tool("match --to 1000", rows, four_pictures, log_of("1"))
      == printed(["{match_header},log_picture", "1,,,,,,missing,,,1"])
    expect run_tool("match --to 0", rows, four_pictures, log)
      == refused(2, "--to has to be later than --from (see --help)")
  })
}

test "in a block, a note gives the trial's number in the whole recording" with scenarios {
  rows = "1000,2 1050,0 1610,32 1630,0 3000,1 3050,0 3620,64 3640,0 5000,1 5050,0 "
    + "5400,32 5420,0 7000,1 7050,0 7450,64 7470,0 9000,2 9050,0 9500,32 9520,0"

  with_tool(() => {
    expect run_tool("match --from 4000", rows, four_pictures, log_of("12")) == printed([
      "{match_header},log_picture",
      "1,,,,,,uncertain,it may be trial 3,,1",
      "2,5,9000,2,32,500,ok,,,2",
      ",3,5000,1,32,,uncertain,it may be row 1,,",
      ",4,7000,1,64,,uncertain,it may be row 1,,",
    ])
  })
}

test "trials outside the block don't help a log to fit" with scenarios {
  rows = List.filled_by(41, n => {
    start = 1000 + 2000 * n
    "{start},{if start < 73000 { 2 } else { 1 }} {start + 50},0"
  })

  with_tool(() => {
    expect run_tool("match --from 73000", rows.join(" "), four_pictures, log_of("1"))
      == refused(1, "log.csv: the log doesn't fit the recording, with 4 differences at best")
  })
}

test "any log fits a block that has no trials, as when the bounds are in seconds" with scenarios {
  rows = "1000,1 1050,0 1400,32 1420,0 3000,2 3050,0"
  with_tool(() => {
    expect run_tool("match --from 1 --to 9", rows, four_pictures, log_of("12341")) == printed([
      "{match_header},log_picture",
      "1,,,,,,missing,,,1",
      "2,,,,,,missing,,,2",
      "3,,,,,,missing,,,3",
      "4,,,,,,missing,,,4",
      "5,,,,,,missing,,,1",
    ])
  })
}

test "a block's bounds may be any whole numbers, however large" with scenarios {
  huge = each("1000000000000000", "9223372036854775808", "99999999999999999999")
  with_tool(() => {
    expect run_tool("trials --from 0 --to {huge}", four_trials, four_pictures)
      == run_tool("trials", four_trials, four_pictures)
    expect run_tool("trials --from {huge} --to {huge}0", four_trials, four_pictures)
      == printed([trials_header])
  })
}

test "a bound that isn't a whole number, 0 or more, is a wrong option" with scenarios {
  option = each("--from", "--to")
  with_tool(() => {
    for ms in ["-1", "1.5", "3s", "1e3", ""] {
      expect run_tool("trials {option}={ms}", four_trials, four_pictures)
        == refused(2, "{option} must be a whole number, 0 or more (see --help)")
    }
  })
}

test "`--to` has to be later than `--from`, which is 0 if it's left out" with scenarios {
  with_tool(() => {
    for bounds in ["--from 5000 --to 5000", "--from 5000 --to 4999", "--to 0"] {
      expect run_tool("trials {bounds}", four_trials, four_pictures)
        == refused(2, "--to has to be later than --from (see --help)")
    }
  })
}

test "the other commands take no bounds, and none come before a command's name" with scenarios {
  option = each("--from", "--to")
  with_tool(() => {
    unknown = refused(2, "unknown option {option} (see --help)")
    for command in ["pulses", "glitches", "old", "compare", "simulate", "rehearse"] {
      expect run_tool("{command} {option} 3000", four_trials, four_pictures) == unknown
    }

    expect run_tool("{option} 3000 trials", four_trials, four_pictures) == unknown
  })
}

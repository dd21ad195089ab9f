// What `trials` and `match` say on standard error about trials and wires that have no row.
import random
import server/scenarios
import ../fixtures { rows_of }
import ../main {
  crowded, four_pictures, log_of, loose, made_up_rows, match_header, missing_warning, number_in,
  printed, run_tool, trials_header, with_tool,
}

const outside_warning = "markers: there are unreadable wires outside the block"

test "`trials` warns of unreadable wires that come before any trial" with scenarios {
  with_tool(() => {
    // The fourth wire is stuck high throughout.
    stuck = "0,8 100,9 110,8 500,10 530,8 700,40 710,8 900,136 910,8 2000,0"
    expect run_tool("trials", stuck)
      == printed([trials_header], stderr: "{missing_warning}: the wires are stuck from 0 ms\n")

    // The first picture is too short, so the second trial is listed as the first.
    short = "0,3 15,0 300,2 310,0 1000,3 1020,0 1400,2 1410,0"
    expect run_tool("trials", short, loose) == printed(
      [trials_header, "1,1000,3,2,400,ok,"],
      stderr: "{missing_warning}: no valid pulses fit the wires from 0 ms\n",
    )
  })
}

test "`match` warns of unreadable wires before the first trial, where rows may be lost"
    with scenarios {
  log = log_of("2222")
  rows = "500,255 4000,0 5000,2 5050,0 5430,32 5450,0 7000,2 7050,0 7440,32 7460,0"

  with_tool(() => {
    expect run_tool("match", rows, four_pictures, log) == printed(
      [
        "{match_header},log_picture",
        "1,,,,,,missing,,,2",
        "2,,,,,,missing,,,2",
        "3,1,5000,2,32,430,ok,,,2",
        "4,2,7000,2,32,440,ok,,,2",
      ],
      stderr: "{missing_warning}: the wires are stuck from 500 ms\n",
    )
  })
}

test "whatever is recorded, `trials` leaves no unreadable wires unmentioned" with scenarios {
  with_tool(() => {
    var rng = random.new(1), warned = 0, marked = 0
    for _ in 0..200 {
      rows = made_up_rows(edit rng)
      listed = run_tool("trials", rows, crowded)
      var needs_warning = false
      for glitch in rows_of(run_tool("glitches", rows, crowded).stdout) {
        if glitch[4].contains("noise") { continue }
        if rows_of(listed.stdout).last_where(trial => number_in(trial[1]) <= number_in(glitch[0]))
            is some(trial) {
          expect trial[5] == "unreadable"
          marked += 1
        } else {
          needs_warning = true
        }
      }

      expect listed.exit_code == 0 and (listed.stderr != "") == needs_warning
      if needs_warning { warned += 1 }
    }

    expect warned > 20 and marked > 20
  })
}

test "`trials` warns of unreadable wires whose trial is left out" with scenarios {
  rows = "1000,1 1050,0 2000,255 4000,0 5000,2 5050,0 7000,3 7050,0"
  missing = "{missing_warning}: the wires are stuck from 2000 ms\n"
  outside = "{outside_warning}, first at 2000 ms\n"
  later_trials: List<Str> = [trials_header, "2,5000,2,,,no_press,", "3,7000,3,,,no_press,"]

  with_tool(() => {
    expect run_tool("trials --from 3999", rows, four_pictures)
      == printed(later_trials, stderr: missing)
    expect run_tool("trials --from 4000", rows, four_pictures)
      == printed(later_trials, stderr: missing + outside)
    expect run_tool("trials --from 6000", rows, four_pictures).stderr == outside
    expect run_tool("trials --to 1000", rows, four_pictures).stderr == outside
    expect run_tool("trials --to 2000", rows, four_pictures).stderr == outside
    expect run_tool("trials --to 2001", rows, four_pictures).stderr == ""
  })
}

test "`match` warns of unreadable wires just before a block, where rows may be lost"
    with scenarios {
  rows = "1000,1 1050,0 2000,255 4000,0 5000,2 5050,0 5430,32 5450,0 7000,2 7050,0 7440,32 7460,0"
  with_tool(() => {
    expect run_tool("match --from 5000", rows, four_pictures, log_of("222")) == printed(
      [
        "{match_header},log_picture",
        "1,,,,,,missing,,,2",
        "2,2,5000,2,32,430,ok,,,2",
        "3,3,7000,2,32,440,ok,,,2",
      ],
      stderr: "{missing_warning}: the wires are stuck from 2000 ms\n"
        + "{outside_warning}, first at 2000 ms\n",
    )
  })
}

test "unreadable wires before the practice trials can't hide a block's rows" with scenarios {
  rows = "100,255 900,0 1000,4 1050,0 5000,2 5050,0 5430,32 5450,0"
  with_tool(() => {
    expect run_tool("match --from 4000", rows, four_pictures, log_of("22")) == printed(
      [
        "{match_header},log_picture",
        "1,,,,,,uncertain,it may be trial 2,,2",
        "2,,,,,,uncertain,it may be trial 2,,2",
        ",2,5000,2,32,,uncertain,it may be row 1,,",
      ],
      stderr: "{outside_warning}, first at 100 ms\n",
    )
  })
}

test "whatever is recorded, a block leaves no unreadable wires unmentioned" with scenarios {
  with_tool(() => {
    var rng = random.new(4), outside = 0, marked = 0, warned = 0
    for _ in 0..400 {
      rows = made_up_rows(edit rng)
      lost = rows_of(run_tool("glitches", rows, crowded).stdout)
        .filter(glitch => not glitch[4].contains("noise"))
      for time in lost.map(glitch => number_in(glitch[0])) {
        from = if rng.chance(0.5) { 0 } else { rng.below(time + 5) }
        to = from + rng.between(1, 40)
        listed = run_tool("trials --from {from} --to {to}", rows, crowded)
        expect listed.exit_code == 0

        if not (from <= time < to) {
          expect listed.stderr != "" or rows_of(listed.stdout).last()?.get(5) == "unreadable"
          outside += 1
        } else if rows_of(listed.stdout).last_where(trial => number_in(trial[1]) <= time)
            is some(trial) {
          expect trial[5] == "unreadable"
          marked += 1
        } else {
          expect listed.stderr.starts_with(missing_warning)
          warned += 1
        }
      }
    }

    expect outside > 20 and marked > 20 and warned > 20
  })
}

const picture_in_press = "picture 2 10\nbutton 6 10\nend 128 10"
const hidden_trial = "100,6 110,0 500,128 510,0"

const two_trials =
  "1000,2 1010,0 1400,6 1410,0 1800,128 1810,0 " + "2000,2 2010,0 2300,6 2310,0 2800,128 2810,0"

const hidden_warning = "{missing_warning}: picture 2 at 100 ms may be hidden under another marker\n"

test "`trials` warns of a trial that's hidden under markers before the first" with scenarios {
  with_tool(() => {
    expect run_tool("trials", hidden_trial, picture_in_press)
      == printed([trials_header], stderr: hidden_warning)
    expect run_tool("trials", "{hidden_trial} {two_trials}", picture_in_press) == printed(
      [trials_header, "1,1000,2,6,400,ok,", "2,2000,2,6,300,ok,"],
      stderr: hidden_warning,
    )

    // An end can't hide a picture.
    expect run_tool("trials", "500,128 510,0 {two_trials}", picture_in_press).stderr == ""
  })
}

test "if unreadable wires come before the first trial too, the warning names just those"
    with scenarios {
  with_tool(() => {
    expect run_tool("trials", "{hidden_trial} 700,8 710,0 {two_trials}", picture_in_press).stderr
      == "{missing_warning}: no valid pulses fit the wires from 700 ms\n"
  })
}

test "a block is warned of a hidden first trial only if no trial comes before it" with scenarios {
  rows = "{hidden_trial} {two_trials}"
  with_tool(() => {
    expect run_tool("trials --from 1000", rows, picture_in_press).stderr == hidden_warning
    expect run_tool("trials --to 50", rows, picture_in_press).stderr == hidden_warning
    expect run_tool("trials --from 1001", rows, picture_in_press).stderr == ""
  })
}

test "`match` warns of a hidden first trial too, but no row is free to be lost there"
    with scenarios {
  with_tool(() => {
    matched = run_tool("match", "{hidden_trial} {two_trials}", picture_in_press, log_of("222"))
    expect matched.exit_code == 0 and matched.stderr == hidden_warning
    expect rows_of(matched.stdout).map(line => line[6]) == List.filled(5, "uncertain")
  })
}

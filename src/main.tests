// These tests run the real main, with the real C code, on a simulated machine.
import csv
import random
import server/scenarios { CommandResult, run_command }

// One trial, in which button 32 is pressed while picture 2's pulse is still on.
pub const overlap = "100,1 110,0 500,2 525,34 530,32 535,0 900,128 910,0"

pub const loose = "picture 3 20\nbutton 2 10-11\n"

// Makes a recording from words such as "100,1".
fn recording(rows: Str) -> Text { "time_ms,state\n{rows.replace(" ", "\n")}\n" }

pub fn with_tool(scene: fn()) {
  scenarios.run(main, autostart: false, files: [("overlap.csv", recording(overlap))], scene)
}

// Runs the command with whichever of these it's given: a recording's rows on standard input, a
// protocol in lab.txt, and a log in log.csv.
pub fn run_tool(
  command: Str,
  rows: Str? = none,
  protocol: Str? = none,
  log: Str? = none,
) -> CommandResult {
  var arguments = "{command}"
  if protocol is some(text) {
    scenarios.write_file("lab.txt", text)
    arguments = "--protocol lab.txt {arguments}"
  }

  if log is some(text) {
    scenarios.write_file("log.csv", text)
    arguments.add(" log.csv")
  }

  given = rows else return run_command(arguments)
  run_command("{arguments} -", input: recording(given))
}

pub fn printed(lines: [Str], stderr: Str = "") -> CommandResult {
  CommandResult { stdout: lines.join("\n") + "\n", stderr }
}

pub fn refused(exit_code: u8, message: Str) -> CommandResult {
  CommandResult { exit_code, stderr: "markers: {message}\n" }
}

test "the old decoder reads every change as an event" with scenarios {
  with_tool(() => {
    expected = printed(["time_ms,code", "100,1", "500,2", "525,34", "530,32", "900,128"])
    expect run_command("old overlap.csv") == expected
    expect run_tool("old", overlap) == expected
  })
}

test "a bad recording is refused" with scenarios {
  with_tool(() => {
    expect run_command("old x") == refused(2, "\"x\": no such file or folder")
    expect run_command("old -", input: [0xff]) == refused(1, "-: it isn't UTF-8")
    expect run_tool("old", "5,1 5,0")
      == refused(1, "-: the sample at 5 ms isn't later than the one before it")

    for row in ["5,256", "-1,1", "5.5,1", "5", "1000000000000000,1"] {
      outcome = run_tool("old", row)
      expect outcome.exit_code == 1 and outcome.stderr.contains("line 2")
    }
  })
}

pub const trials_header = "trial,start_ms,picture,button,rt_ms,status,note"

test "overlapping pulses are separated and timed" with scenarios {
  with_tool(() => {
    expect run_command("trials overlap.csv") == printed([trials_header, "1,100,2,32,25,ok,"])
    expect run_command("pulses overlap.csv") == printed([
      "start_ms,end_ms,code,role,trial",
      "100,110,1,start,1",
      "500,530,2,picture,1",
      "525,535,32,button,1",
      "900,910,128,end,1",
    ])
    expect run_command("trials -", input: "time_ms,state\n") == printed([trials_header])
  })
}

test "a trial without a reaction time says why" with scenarios {
  rows = "0,1 10,0 100,2 130,0 200,128 210,0 "
    + "1000,1 1010,0 1100,34 1130,0 1200,128 1210,0 "
    + "2000,1 2010,0 2050,64 2060,0 2100,4 2130,0 2200,128 2210,0 "
    + "3000,1 3010,0 3100,9 3130,0 3150,64 3160,0 3200,128 3210,0"

  with_tool(() => {
    expect run_tool("trials", rows) == printed([
      trials_header,
      "1,0,2,,,no_press,",
      "2,1000,34,,,ambiguous,in another explanation it also has button 32 at 1101 ms",
      "3,2000,4,64,,out_of_order,its markers were start button picture end",
      "4,3000,,64,,unreadable,no valid pulses fit the wires from 3100 ms",
    ])
  })
}

test "each glitch is listed with its reason" with scenarios {
  with_tool(() => {
    rows = "0,2 10,0 11,2 30,0 50,8 51,0 60,8 70,0 100,1 500,0 600,2"
    expect run_tool("glitches", rows) == printed([
      "start_ms,end_ms,recorded,recombined,reason",
      "10,11,0,2,the state is brief enough to be noise",
      "50,51,8,0,the state is brief enough to be noise",
      "60,70,8,0,no valid pulses fit the wires",
      "100,500,1,0,the wires are stuck",
      "600,,2,0,the recording ends with wires high",
    ])
  })
}

test "a protocol file replaces the built-in one" with scenarios {
  with_tool(() => {
    expect run_tool("trials", "0,3 20,2 25,0", loose) == printed([
      trials_header,
      "1,0,3,2,,ambiguous,in another explanation it has button 2 at 14 ms in place of button 2 at 15 ms",
    ])
    expect run_command("trials overlap.csv --protocol overlap.csv")
      == refused(1, "overlap.csv: line 1: expected ROLE CODES LENGTHS, or glitch LENGTH")
  })
}

test "each disagreement with the old decoder is explained" with scenarios {
  header = "time_ms,code,only_in,trial,explanation"
  with_tool(() => {
    expect run_command("compare overlap.csv") == printed([
      header,
      "525,34,old,1,it's the overlap of picture 2 at 500 ms and button 32 at 525 ms",
      "525,32,new,1,it began under picture 2 at 500 ms",
      "530,32,old,1,it's the rest of button 32 at 525 ms",
    ])

    expect run_tool("compare", "0,8 1,0 10,32 30,0") == printed([
      header,
      "0,8,old,,it's in a glitch: the state is brief enough to be noise",
      "20,32,new,,its wires were high already",
    ])
  })
}

test "an end that begins with the next start stays in its own trial" with scenarios {
  rows = "0,1 10,0 100,2 130,0 200,129 210,0 300,4 330,0 400,128 410,0"
  with_tool(() => {
    expect run_tool("pulses", rows).stdout.lines()[3..5]
      == ["200,210,128,end,1", "200,210,1,start,2"]

    // An old event is in the trial that has begun by then.
    expect run_tool("compare", rows).stdout.lines()[1..] == [
      "200,129,old,2,it's the overlap of end 128 at 200 ms and start 1 at 200 ms",
      "200,128,new,1,it began under start 1 at 200 ms",
      "200,1,new,2,it began under end 128 at 200 ms",
    ]
  })
}

test "a trial that has two presses lists both, and gets no reaction time" with scenarios {
  rows = "0,1 10,0 100,2 130,0 200,64 210,0 300,32 310,0 400,128 410,0"
  with_tool(() => {
    expect run_tool("trials", rows) == printed([
      trials_header,
      "1,0,2,64 32,,out_of_order,its markers were start picture button button end",
    ])
  })
}

test "a note says if another explanation opens the trial with another code" with scenarios {
  with_tool(() => {
    expect run_tool("trials", "0,1 5,3 15,1 20,0", "picture 2-3 10\nbutton 1 20") == printed([
      trials_header,
      "1,5,3,,,ambiguous,in another explanation no trial begins with picture 3 at 5 ms",
    ])
  })
}

test "a session that's too long to record is refused" with scenarios {
  protocol = "picture 1 400000000000000\nbutton 2 5"
  with_tool(() => {
    expect run_tool(each("simulate", "rehearse"), protocol: protocol)
      == refused(1, "the session would be too long to record")
  })
}

test "a seed always gives the same session, which the decoder can read" with scenarios {
  with_tool(() => {
    session = run_tool("simulate --seed 7 --trials 20").stdout
    expect run_tool("simulate --seed 7 --trials 20").stdout == session
    expect run_tool("simulate --seed 8 --trials 20").stdout != session
    expect run_command("trials -", input: session).stdout.lines().size == 21
    expect run_tool("simulate --trials 0") == printed(["time_ms,state"])
  })
}

const long_end = "picture 1-4 5\nbutton 100 20\nbutton 101 20\nend 255 20\nglitch 1\n"

const equal_lengths = """
  start 1 10-11
  picture 11-14 10-11
  button 21-22 10-11
  end 99 10-11
  glitch 1
  """

const rehearsal_header = "trial,sent_rt_ms,rt_ms,status,disagreement"

test "a rehearsal shows each decoded trial on its own sent trial's row" with scenarios {
  with_tool(() => {
    expect run_tool("rehearse --clean --seed 126 --trials 2", protocol: long_end) == printed([
      rehearsal_header,
      "1,243,243,ok,",
      "2,285,,ambiguous,in another explanation no trial begins with picture 4 at 1276 ms",
    ])

    expect run_tool("rehearse --clean --seed 110 --trials 2", protocol: long_end) == printed([
      rehearsal_header,
      "1,582,582,ok,",
      "2,,,ambiguous,in another explanation no trial begins with picture 4 at 1611 ms",
    ])

    expect run_tool("rehearse --clean --seed 1364 --trials 3", protocol: equal_lengths) == printed([
      rehearsal_header,
      "1,,,no_press,",
      "2,1,1,ok,",
      "3,9,,ambiguous,in another explanation no trial begins with start 1 at 2843 ms",
    ])

    expect run_tool("rehearse --clean --seed 7 --trials 8") == printed([
      rehearsal_header,
      "1,13,,ambiguous,in another explanation it also has button 32 at 1508 ms",
      "2,251,251,ok,",
      "3,18,,ambiguous,in another explanation it also has button 32 at 4508 ms",
      "4,686,686,ok,",
      "5,594,594,ok,",
      "6,19,,ambiguous,in another explanation it has end 128 at 9356 ms in place of end 128 at 9357 ms",
      "7,233,233,ok,",
      "8,14,14,ok,",
    ])
  })
}

const hidden_picture = "picture 1 8-9\npicture 24 5\nbutton 15 10-12\n"

test "a trial is missing from a rehearsal if the wires didn't show its picture" with scenarios {
  with_tool(() => {
    expect run_tool("rehearse --clean --seed 199 --trials 2", protocol: hidden_picture) == printed([
      rehearsal_header,
      "1,672,672,ok,",
      "2,,,missing,misread: the wires didn't show picture 1 at 1676 ms",
    ])

    expect run_tool("rehearse --clean --seed 251 --trials 4", protocol: hidden_picture) == printed([
      rehearsal_header,
      "1,547,547,ok,",
      "2,,,missing,misread: the wires didn't show picture 1 at 1550 ms",
      "3,,,no_press,",
      "4,461,461,ok,",
    ])

    expect run_tool("rehearse --clean --seed 0 --trials 3", protocol: long_end) == printed([
      rehearsal_header,
      "1,558,,ambiguous,in another explanation it lacks button 101 at 2110 ms and end 255 at 2329 ms",
      "2,258,,missing,misread: the wires didn't show picture 3 at 1852 ms",
      "3,,,ambiguous,in another explanation it also has button 101 at 3133 ms",
    ])
  })
}

// The codes share three wires, so that made-up states are often valid, and often not.
pub const crowded = "start 1 2-3\npicture 2-3 4-5\nbutton 4 3\nend 6 2\nglitch 1"

// Returns a recording of a few of the crowded protocol's markers, which overlap or are damaged.
pub fn made_up_rows(edit rng: random.Rng) -> Text {
  protocol = Protocol.read(crowded)
  var states = List.filled(60, u8(0)), start = 0
  for _ in 0..rng.below(8) {
    marker = rng.choice(protocol.markers.values()) else panic("the protocol has markers")
    start += rng.below(7)
    for time in start..start + marker.shortest { states[time] |= marker.code }
  }

  if rng.chance(0.5) {
    first = rng.below(start + 1)
    for time in first..first + 3 { states[time] |= 8 }
  }

  List.filled_by(states.size, time => "{time},{states[time]}").join(" ")
}

pub fn rows_in(outcome: CommandResult) -> List<List<Text>> {
  copy csv.rows(outcome.stdout, ',')[1..]
}

pub fn number_in(cell: Str) -> Int { cell.to_int() else panic("expected a number") }

test "whatever is recorded, `compare` and `pulses` put a pulse in the same trial" with scenarios {
  with_tool(() => {
    var rng = random.new(2), compared = 0
    for _ in 0..200 {
      rows = made_up_rows(edit rng)
      recovered = rows_in(run_tool("pulses", rows, crowded))
      for row in rows_in(run_tool("compare", rows, crowded)) {
        if row[2] == "old" { continue }
        pulse = recovered.first_where(pulse => pulse[0] == row[0] and pulse[2] == row[1])
          else panic("expected a recovered pulse")
        expect row[3] == pulse[4]
        compared += 1
      }
    }

    expect compared > 100
  })
}

test "a pulse that never ends is a glitch, however long the protocol lets it be" with scenarios {
  protocol = "picture 1 5-999999999999999\nbutton 2 5"
  with_tool(() => {
    expect run_tool("pulses", "5,1", protocol) == printed(["start_ms,end_ms,code,role,trial"])
    expect run_tool("glitches", "5,1", protocol).stdout.lines()[1..]
      == ["5,,1,0,the recording ends with wires high"]
  })
}

test "a long picture that has a button's wire is read" with scenarios {
  protocol =
    "start 1 10-11\npicture 34 50-500\npicture 2 50-500\nbutton 32 20\nend 128 10\nglitch 1"
  rows = "100,1 110,0 500,34 900,0 1200,32 1220,0 1500,128 1510,0 "
    + "2000,1 2011,0 2500,34 3000,0 3200,32 3220,0 3500,128 3510,0 "
    + "4000,1 4010,0 4500,34 5000,0 5500,128 5510,0"

  with_tool(() => {
    expect run_tool("trials", rows, protocol) == printed([
      trials_header,
      "1,100,34,32,700,ok,",
      "2,2000,34,32,700,ok,",
      "3,4000,34,,,ambiguous,in another explanation it also has button 32 at 4501 ms",
    ])
  })
}

test "pulses that could hide hundreds of other codes are read" with scenarios {
  protocol = "start 254 5-20\npicture 1-200 5-20\nbutton 201-202 5-20\nend 255 5-20"
  rows = "100,254 110,0 500,17 510,0 900,201 910,0 1500,255 1510,0 "
    + "2100,254 2120,0 2500,127 2520,0 2950,202 2970,0 3500,255 3520,0"

  with_tool(() => {
    expect run_tool("trials", rows, protocol)
      == printed([trials_header, "1,100,17,201,400,ok,", "2,2100,127,202,450,ok,"])
  })
}

test "a picture that stays on for seconds is read, even with a press during it" with scenarios {
  protocol =
    "start 16 10\npicture 1-15 200-2000\nbutton 32 30-300\nbutton 64 30-300\nend 128 10\nglitch 1"
  rows = "100,16 110,0 500,15 1000,47 1120,15 2500,0 3000,128 3010,0 "
    + "4000,16 4010,0 4500,7 5500,0 6000,128 6010,0"

  with_tool(() => {
    expect run_tool("trials", rows, protocol)
      == printed([trials_header, "1,100,15,32,500,ok,", "2,4000,7,,,no_press,"])
  })
}

test "a lone spike doesn't cost a trial its time, and is still listed" with scenarios {
  protocol =
    "start 16 10\npicture 1-15 200-2000\nbutton 32 30-300\nbutton 64 30-300\nend 128 10\nglitch 1"
  rows = "100,16 110,0 300,8 301,0 500,15 1000,47 1100,15 2500,0 2600,64 2601,0 2800,128 2810,0"

  with_tool(() => {
    expect run_tool("trials", rows, protocol) == printed([trials_header, "1,100,15,32,500,ok,"])
    expect run_tool("glitches", rows, protocol) == printed([
      "start_ms,end_ms,recorded,recombined,reason",
      "300,301,8,0,the state is brief enough to be noise",
      "2600,2601,64,0,the state is brief enough to be noise",
    ])
  })
}

test "a lone spike is noise even if a wire stays high through its several states" with scenarios {
  rows = "100,2 150,0 300,8 301,24 302,8 303,0 600,32 610,0"
  with_tool(() => {
    expect run_tool("trials", rows, "picture 2 50\nbutton 32 10\nglitch 3")
      == printed([trials_header, "1,100,2,32,500,ok,"])
  })
}

const varied_picture = "picture 2 50-150\nbutton 32 10\nglitch 1"
const no_trial_at = "ambiguous,in another explanation no trial begins with picture 2 at"

test "a picture that a dropout may have split in two gets no reaction time" with scenarios {
  split = "100,2 160,0 161,2 220,0 600,32 610,0"
  with_tool(() => {
    expect run_tool("trials", "{split} 1000,2 1060,0 1400,32 1410,0", varied_picture) == printed([
      trials_header,
      "1,100,2,,,ambiguous,in another explanation it also has button 32 at 600 ms",
      "2,161,2,32,,{no_trial_at} 161 ms",
      "3,1000,2,32,400,ok,",
    ])

    expect run_tool("pulses", split, varied_picture) == printed([
      "start_ms,end_ms,code,role,trial",
      "100,160,2,picture,1",
      "161,220,2,picture,2",
      "600,610,32,button,2",
    ])

    expect run_tool("trials", "100,2 160,0 161,2 200,34 210,2 220,0", varied_picture) == printed([
      trials_header,
      "1,100,2,,,ambiguous,in another explanation it also has button 32 at 200 ms",
      "2,161,2,32,,{no_trial_at} 161 ms",
    ])
  })
}

test "a picture whose beginning a dropout may have cut off gets no reaction time" with scenarios {
  // With 10, the wires can't be read across the gap either.
  rows = "100,{each(2, 10)} 120,0 121,2 181,0 600,32 610,0"
  with_tool(() => {
    expect run_tool("trials", rows, varied_picture) == printed(
      [trials_header, "1,121,2,32,,{no_trial_at} 121 ms"],
      stderr: "{missing_warning}: no valid pulses fit the wires from 100 ms\n",
    )
  })
}

test "a gap costs nothing if it's too long, shares no wire or only puts an end in doubt"
    with scenarios {
  rows = "100,2 160,0 162,2 220,0 600,32 610,0 "
    + "1000,2 1060,0 1061,2 1062,0 1400,32 1410,0 "
    + "2000,2 2060,0 2061,32 2071,0"

  with_tool(() => {
    expect run_tool("trials", rows, varied_picture) == printed([
      trials_header,
      "1,100,2,,,no_press,",
      "2,162,2,32,438,ok,",
      "3,1000,2,32,400,ok,",
      "4,2000,2,32,61,ok,",
    ])
  })
}

test "wires that can't be read across a gap don't cost the trial before them" with scenarios {
  rows = "100,2 160,0 600,32 610,0 1000,2 1060,0 1061,10 1080,0 1400,32 1410,0"
  with_tool(() => {
    expect run_tool("trials", rows, varied_picture) == printed([
      trials_header,
      "1,100,2,32,500,ok,",
      "2,1000,2,32,,unreadable,no valid pulses fit the wires from 1061 ms",
    ])
  })
}

test "a dropout counts even if its wires fall one after the other" with scenarios {
  protocol = "picture 3 50-150\nbutton 32 10\nend 128 10\nglitch 2"
  rows = "100,3 160,1 161,0 162,3 220,0 600,32 610,0 900,128 910,0"
  with_tool(() => {
    expect run_tool("trials", rows, protocol) == printed([
      trials_header,
      "1,100,3,,,ambiguous,"
        + "in another explanation it also has button 32 at 600 ms and end 128 at 900 ms",
      "2,162,3,32,,ambiguous,in another explanation no trial begins with picture 3 at 162 ms",
    ])

    expect run_tool("pulses", rows, protocol) == printed([
      "start_ms,end_ms,code,role,trial",
      "100,160,3,picture,1",
      "162,220,3,picture,2",
      "600,610,32,button,2",
      "900,910,128,end,2",
    ])
  })
}

test "a dropout counts even if a press ends during it, or a spike falls in it" with scenarios {
  released = "0,2 60,0 400,32 500,34 560,32 561,0 562,2 620,0 1000,32 1050,0"
  spiked = "10,1 20,0 100,2 160,0 161,8 162,2 220,0 600,32 610,0"
  with_tool(() => {
    expect run_tool("trials", released, "picture 2 50-150\nbutton 32 30-300\nglitch 2") == printed([
      trials_header,
      "1,0,2,32,400,ok,",
      "2,500,2,,,ambiguous,in another explanation it also has button 32 at 501 ms",
      "3,562,2,32,,{no_trial_at} 562 ms",
    ])

    expect run_tool("trials", spiked, "start 1 10\npicture 2 50-150\nbutton 32 10\nglitch 2")
      == printed([
        trials_header,
        "1,10,2,,,ambiguous,in another explanation it also has button 32 at 600 ms",
        "2,162,2,32,,{no_trial_at} 162 ms",
      ])
  })
}

test "a wire that's low for longer than a glitch hasn't dropped out" with scenarios {
  rows = "100,3 160,1 161,0 163,3 220,0 600,32 610,0"
  with_tool(() => {
    expect run_tool("trials", rows, "picture 3 50-150\nbutton 32 10\nglitch 2")
      == printed([trials_header, "1,100,3,,,no_press,", "2,163,3,32,437,ok,"])
  })
}

pub const four_pictures = "picture 1-4 50\nbutton 32 20\nbutton 64 20"
pub const match_header = "row,{trials_header},correct"

// Makes a log from digits, each of which is a picture.
pub fn log_of(pictures: Str) -> Text {
  "picture\n" + pictures.bytes.map(code => "{Char(code)}\n").join("")
}

pub const missing_warning = "markers: trials may be missing at the beginning"

// These tests run the real main, with the real C code, on a simulated machine.
import csv
import random
import server/scenarios { CommandResult, run_command }

// One trial, in which button 32 is pressed while picture 2's pulse is still on.
pub const overlap = "100,1 110,0 500,2 525,34 530,32 535,0 900,128 910,0"

pub const loose = "picture 3 20\nbutton 2 10-11\n"

// Makes a recording from words such as "100,1".
fn recording(rows: Str) -> Text { "time_ms,state\n{rows.replace(" ", "\n")}\n" }

pub fn with_tool(scene: fn()) {
  scenarios.run(main, autostart: false, files: [("overlap.csv", recording(overlap))], scene)
}

// Runs the command with whichever of these it's given: a recording's rows on standard input, a
// protocol in lab.txt, and a log in log.csv.
pub fn run_tool(
  command: Str,
  rows: Str? = none,
  protocol: Str? = none,
  log: Str? = none,
) -> CommandResult {
  var arguments = "{command}"
  if protocol is some(text) {
    scenarios.write_file("lab.txt", text)
    arguments = "--protocol lab.txt {arguments}"
  }

  if log is some(text) {
    scenarios.write_file("log.csv", text)
    arguments.add(" log.csv")
  }

  given = rows else return run_command(arguments)
  run_command("{arguments} -", input: recording(given))
}

pub fn printed(lines: [Str], stderr: Str = "") -> CommandResult {
  CommandResult { stdout: lines.join("\n") + "\n", stderr }
}

pub fn refused(exit_code: u8, message: Str) -> CommandResult {
  CommandResult { exit_code, stderr: "markers: {message}\n" }
}

test "the old decoder reads every change as an event" with scenarios {
  with_tool(() => {
    expected = printed(["time_ms,code", "100,1", "500,2", "525,34", "530,32", "900,128"])
    expect run_command("old overlap.csv") == expected
    expect run_tool("old", overlap) == expected
  })
}

test "a bad recording is refused" with scenarios {
  with_tool(() => {
    expect run_command("old x") == refused(2, "\"x\": no such file or folder")
    expect run_command("old -", input: [0xff]) == refused(1, "-: it isn't UTF-8")
    expect run_tool("old", "5,1 5,0")
      == refused(1, "-: the sample at 5 ms isn't later than the one before it")

    for row in ["5,256", "-1,1", "5.5,1", "5", "1000000000000000,1"] {
      outcome = run_tool("old", row)
      expect outcome.exit_code == 1 and outcome.stderr.contains("line 2")
    }
  })
}

pub const trials_header = "trial,start_ms,picture,button,rt_ms,status,note"

test "a protocol file replaces the built-in one" with scenarios {
  with_tool(() => {
    expect run_tool("trials", "0,3 20,2 25,0", loose) == printed([
      trials_header,
      "1,0,3,2,,ambiguous,in another explanation it has button 2 at 14 ms in place of button 2 at 15 ms",
    ])
    expect run_command("trials overlap.csv --protocol overlap.csv")
      == refused(1, "overlap.csv: line 1: expected ROLE CODES LENGTHS, or glitch LENGTH")
  })
}

test "each disagreement with the old decoder is explained" with scenarios {
  header = "time_ms,code,only_in,trial,explanation"
  with_tool(() => {
    expect run_command("compare overlap.csv") == printed([
      header,
      "525,34,old,1,it's the overlap of picture 2 at 500 ms and button 32 at 525 ms",
      "525,32,new,1,it began under picture 2 at 500 ms",
      "530,32,old,1,it's the rest of button 32 at 525 ms",
    ])

    expect run_tool("compare", "0,8 1,0 10,32 30,0") == printed([
      header,
      "0,8,old,,it's in a glitch: the state is brief enough to be noise",
      "20,32,new,,its wires were high already",
    ])
  })
}

test "an end that begins with the next start stays in its own trial" with scenarios {
  rows = "0,1 10,0 100,2 130,0 200,129 210,0 300,4 330,0 400,128 410,0"
  with_tool(() => {
    expect run_tool("pulses", rows).stdout.lines()[3..5]
      == ["200,210,128,end,1", "200,210,1,start,2"]

    // An old event is in the trial that has begun by then.
    expect run_tool("compare", rows).stdout.lines()[1..] == [
      "200,129,old,2,it's the overlap of end 128 at 200 ms and start 1 at 200 ms",
      "200,128,new,1,it began under start 1 at 200 ms",
      "200,1,new,2,it began under end 128 at 200 ms",
    ]
  })
}

test "a session that's too long to record is refused" with scenarios {
  protocol = "picture 1 400000000000000\nbutton 2 5"
  with_tool(() => {
    expect run_tool(each("simulate", "rehearse"), protocol: protocol)
      == refused(1, "the session would be too long to record")
  })
}

test "a seed always gives the same session, which the decoder can read" with scenarios {
  with_tool(() => {
    session = run_tool("simulate --seed 7 --trials 20").stdout
    expect run_tool("simulate --seed 7 --trials 20").stdout == session
    expect run_tool("simulate --seed 8 --trials 20").stdout != session
    expect run_command("trials -", input: session).stdout.lines().size == 21
    expect run_tool("simulate --trials 0") == printed(["time_ms,state"])
  })
}

const long_end = "picture 1-4 5\nbutton 100 20\nbutton 101 20\nend 255 20\nglitch 1\n"

const equal_lengths = """
  start 1 10-11
  picture 11-14 10-11
  button 21-22 10-11
  end 99 10-11
  glitch 1
  """

const rehearsal_header = "trial,sent_rt_ms,rt_ms,status,disagreement"

test "a rehearsal shows each decoded trial on its own sent trial's row" with scenarios {
  with_tool(() => {
    expect run_tool("rehearse --clean --seed 126 --trials 2", protocol: long_end) == printed([
      rehearsal_header,
      "1,243,243,ok,",
      "2,285,,ambiguous,in another explanation no trial begins with picture 4 at 1276 ms",
    ])

    expect run_tool("rehearse --clean --seed 110 --trials 2", protocol: long_end) == printed([
      rehearsal_header,
      "1,582,582,ok,",
      "2,,,ambiguous,in another explanation no trial begins with picture 4 at 1611 ms",
    ])

    expect run_tool("rehearse --clean --seed 1364 --trials 3", protocol: equal_lengths) == printed([
      rehearsal_header,
      "1,,,no_press,",
      "2,1,1,ok,",
      "3,9,,ambiguous,in another explanation no trial begins with start 1 at 2843 ms",
    ])

    expect run_tool("rehearse --clean --seed 7 --trials 8") == printed([
      rehearsal_header,
      "1,13,,ambiguous,in another explanation it also has button 32 at 1508 ms",
      "2,251,251,ok,",
      "3,18,,ambiguous,in another explanation it also has button 32 at 4508 ms",
      "4,686,686,ok,",
      "5,594,594,ok,",
      "6,19,,ambiguous,in another explanation it has end 128 at 9356 ms in place of end 128 at 9357 ms",
      "7,233,233,ok,",
      "8,14,14,ok,",
    ])
  })
}

const hidden_picture = "picture 1 8-9\npicture 24 5\nbutton 15 10-12\n"

test "a trial is missing from a rehearsal if the wires didn't show its picture" with scenarios {
  with_tool(() => {
    expect run_tool("rehearse --clean --seed 199 --trials 2", protocol: hidden_picture) == printed([
      rehearsal_header,
      "1,672,672,ok,",
      "2,,,missing,misread: the wires didn't show picture 1 at 1676 ms",
    ])

    expect run_tool("rehearse --clean --seed 251 --trials 4", protocol: hidden_picture) == printed([
      rehearsal_header,
      "1,547,547,ok,",
      "2,,,missing,misread: the wires didn't show picture 1 at 1550 ms",
      "3,,,no_press,",
      "4,461,461,ok,",
    ])

    expect run_tool("rehearse --clean --seed 0 --trials 3", protocol: long_end) == printed([
      rehearsal_header,
      "1,558,,ambiguous,in another explanation it lacks button 101 at 2110 ms and end 255 at 2329 ms",
      "2,258,,missing,misread: the wires didn't show picture 3 at 1852 ms",
      "3,,,ambiguous,in another explanation it also has button 101 at 3133 ms",
    ])
  })
}

// The codes share three wires, so that made-up states are often valid, and often not.
pub const crowded = "start 1 2-3\npicture 2-3 4-5\nbutton 4 3\nend 6 2\nglitch 1"

// Returns a recording of a few of the crowded protocol's markers, which overlap or are damaged.
pub fn made_up_rows(edit rng: random.Rng) -> Text {
  protocol = Protocol.read(crowded)
  var states = List.filled(60, u8(0)), start = 0
  for _ in 0..rng.below(8) {
    marker = rng.choice(protocol.markers.values()) else panic("the protocol has markers")
    start += rng.below(7)
    for time in start..start + marker.shortest { states[time] |= marker.code }
  }

  if rng.chance(0.5) {
    first = rng.below(start + 1)
    for time in first..first + 3 { states[time] |= 8 }
  }

  List.filled_by(states.size, time => "{time},{states[time]}").join(" ")
}

pub fn rows_in(outcome: CommandResult) -> List<List<Text>> {
  copy csv.rows(outcome.stdout, ',')[1..]
}

pub fn number_in(cell: Str) -> Int { cell.to_int() else panic("expected a number") }

test "whatever is recorded, `compare` and `pulses` put a pulse in the same trial" with scenarios {
  with_tool(() => {
    var rng = random.new(2), compared = 0
    for _ in 0..200 {
      rows = made_up_rows(edit rng)
      recovered = rows_in(run_tool("pulses", rows, crowded))
      for row in rows_in(run_tool("compare", rows, crowded)) {
        if row[2] == "old" { continue }
        pulse = recovered.first_where(pulse => pulse[0] == row[0] and pulse[2] == row[1])
          else panic("expected a recovered pulse")
        expect row[3] == pulse[4]
        compared += 1
      }
    }

    expect compared > 100
  })
}

pub const four_pictures = "picture 1-4 50\nbutton 32 20\nbutton 64 20"
pub const match_header = "row,{trials_header},correct"

// Makes a log from digits, each of which is a picture.
pub fn log_of(pictures: Str) -> Text {
  "picture\n" + pictures.bytes.map(code => "{Char(code)}\n").join("")
}

pub const missing_warning = "markers: trials may be missing at the beginning"

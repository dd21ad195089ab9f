// The tests in commands/ share these helpers, which run the real main, with the real C code, on a
// simulated machine.
import random
import server/scenarios { CommandResult, run_command }

// One trial, in which button 32 is pressed while picture 2's pulse is still on.
pub const overlap = "100,1 110,0 500,2 525,34 530,32 535,0 900,128 910,0"

pub const loose = "picture 3 20\nbutton 2 10-11\n"
pub const four_pictures = "picture 1-4 50\nbutton 32 20\nbutton 64 20"

// The codes share three wires, so that made-up states are often valid, and often not.
pub const crowded = "start 1 2-3\npicture 2-3 4-5\nbutton 4 3\nend 6 2\nglitch 1"

pub const trials_header = "trial,start_ms,picture,button,rt_ms,status,note"
pub const match_header = "row,{trials_header},correct"
pub const missing_warning = "markers: trials may be missing at the beginning"

pub fn with_tool(scene: fn()) {
  scenarios.run(main, autostart: false, files: [("overlap.csv", recording(overlap))], scene)
}

// Runs the command with whichever of these it's given: a recording's rows on standard input, a
// protocol in lab.txt, and a log in log.csv.
pub fn run_tool(
  command: Str,
  rows: Str? = none,
  protocol: Str? = none,
  log: Str? = none,
) -> CommandResult {
  var arguments = "{command}"
  if protocol is some(text) {
    scenarios.write_file("lab.txt", text)
    arguments = "--protocol lab.txt {arguments}"
  }

  if log is some(text) {
    scenarios.write_file("log.csv", text)
    arguments.add(" log.csv")
  }

  given = rows else return run_command(arguments)
  run_command("{arguments} -", input: recording(given))
}

// Makes a recording from words such as "100,1".
fn recording(rows: Str) -> Text { "time_ms,state\n{rows.replace(" ", "\n")}\n" }

// Makes a log from digits, each of which is a picture.
pub fn log_of(pictures: Str) -> Text {
  "picture\n" + pictures.bytes.map(code => "{Char(code)}\n").join("")
}

// Returns a recording of a few of the crowded protocol's markers, which overlap or are damaged.
pub fn made_up_rows(edit rng: random.Rng) -> Text {
  protocol = Protocol.read(crowded)
  var states = List.filled(60, u8(0)), start = 0
  for _ in 0..rng.below(8) {
    marker = rng.choice(protocol.markers.values()) else panic("the protocol has markers")
    start += rng.below(7)
    for time in start..start + marker.shortest { states[time] |= marker.code }
  }

  if rng.chance(0.5) {
    first = rng.below(start + 1)
    for time in first..first + 3 { states[time] |= 8 }
  }

  List.filled_by(states.size, time => "{time},{states[time]}").join(" ")
}

pub fn printed(lines: [Str], stderr: Str = "") -> CommandResult {
  CommandResult { stdout: lines.join("\n") + "\n", stderr }
}

pub fn refused(exit_code: u8, message: Str) -> CommandResult {
  CommandResult { exit_code, stderr: "markers: {message}\n" }
}

pub fn number_in(cell: Str) -> Int { cell.to_int() else panic("expected a number") }

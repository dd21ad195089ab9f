// markers COMMAND
//
// Reads the files that the command line names, and prints the command's table.
import big
import cli
import io
import system
import ./alignment
import ./blocks { Block, Window }
import ./decoder { Decoding }
import ./disagreements
import ./experiment_log { ExperimentLog }
import ./matching
import ./protocol { Protocol }
import ./rehearsal
import ./report
import ./session { Session }
import ./simulation { Simulation }
import ./wires { end_of_time }

// Separates experiment markers that overlap on eight shared wires, and assembles them into trials.
data Options {
  protocol: cli.File?,  // the valid codes and their pulse lengths, in place of the built-in ones
  command: Command,
}

type Command =
  | trials(recording: cli.FileOrDash, Bounds)  // list the trials and their reaction times
  // join the trials to the experiment's log
  | match(log: cli.File, recording: cli.FileOrDash, Bounds)
  | pulses(recording: cli.FileOrDash)  // list the recovered pulses
  | glitches(recording: cli.FileOrDash)  // list where the pulses don't reproduce the recording
  | old(recording: cli.FileOrDash)  // list the events that the old C decoder reads
  | compare(recording: cli.FileOrDash)  // explain each disagreement with the old decoder
  | simulate(Plan)  // print the recording of a made-up session
  | rehearse(Plan)  // decode a made-up session, and explain each difference from what was sent

data Bounds {
  from: big.Nat = big.Nat.zero(),  // keep only the trials that start at or after this time
  to: big.Nat?,                    // keep only the trials that start before this time
} where to.map(ms => ms.compare(from) > 0) else true, "--to has to be later than --from"

Bounds is cli.Cli { from as "--from MS", to as "--to MS" }

fn Bounds.window(self) -> Window {
  Window { start: time_of(@from), end: @to.map(ms => time_of(ms)) else end_of_time }
}

// Nothing is recorded after the end of time, so any later bound keeps the same trials.
fn time_of(ms: big.Nat) -> Int {
  if ms.to_u64() is some(time) and time < end_of_time { Int(time) } else { end_of_time }
}

data Plan {
  seed: Int = 1,       // the same seed gives the same session
  trials: Size = 100,  // how many trials it has
  clean: Bool,         // leave out noise and extra presses
}

Plan is cli.Cli

Options is cli.Cli { protocol as "--protocol FILE", command as "COMMAND" }

type Failure { exit_code: u8, message: Text }

const bad_input: u8 = 1
const unreadable_file: u8 = 2
const lost_output: u8 = 3

fn read_bytes(path: Path?) -> List<u8> {
  io.reader_or_stdin(path).read_all() catch e {
    fail Failure { exit_code: unreadable_file, message: "{e}" }
  }
}

fn read_text(path: Path?, name: Str) -> Text {
  read_bytes(path).into_text()
    else fail Failure { exit_code: bad_input, message: "{name}: it isn't UTF-8" }
}

fn read_session(file: cli.FileOrDash) -> Session {
  text = read_text(file.path(), file.text())
  Session.read(text) catch e {
    fail Failure { exit_code: bad_input, message: "{file.text()}: {e.message}" }
  }
}

fn read_protocol(named: cli.File?) -> Protocol {
  file = named else return Protocol.built_in()
  text = read_text(file.path(), file.text())
  Protocol.read(text) catch e {
    fail Failure { exit_code: bad_input, message: "{file.text()}: {e.message}" }
  }
}

fn read_log(protocol: Protocol, file: cli.File) -> ExperimentLog {
  bytes = read_bytes(file.path())
  ExperimentLog.read(protocol, bytes) catch e {
    fail Failure { exit_code: bad_input, message: "{file.text()}: line {e.line}: {e.message}" }
  }
}

fn block_with_warnings(decoding: Decoding, window: Window) -> Block {
  block = Block.of(decoding, window)
  for warning in report.warnings_on_trials(block) { io.print_error("markers: {warning}") }
  block
}

fn matched(
  protocol: Protocol,
  log_file: cli.File,
  recording: cli.FileOrDash,
  window: Window,
) -> Text {
  log = read_log(protocol, log_file)
  decoding = read_session(recording).decoded(protocol)
  block = block_with_warnings(decoding, window)
  lines = matching.lines_of(log, block) catch refusal {
    message = match refusal {
      :too_many_trials =>
        "{recording.text()}: there are more than {alignment.max_size.with_commas()} trials"
      :poor_fit(count) =>
        "{log_file.text()}: the log doesn't fit the recording, with {count} differences at best"
    }

    fail Failure { exit_code: bad_input, message }
  }

  report.of_match(lines, log, block)
}

fn simulated(protocol: Protocol, plan: Plan) -> Simulation {
  simulation.simulate_session(protocol, plan.seed, plan.trials, plan.clean) catch _ {
    fail Failure { exit_code: bad_input, message: "the session would be too long to record" }
  }
}

fn run(options: Options) {
  protocol = read_protocol(options.protocol)
  output = match options.command {
    :trials(file, bounds) => {
      decoding = read_session(file).decoded(protocol)
      report.of_trials(block_with_warnings(decoding, bounds.window()))
    }
    :match(log, file, bounds) => matched(protocol, log, file, bounds.window())
    :pulses(file) => report.of_pulses(read_session(file).decoded(protocol))
    :glitches(file) => report.of_glitches(read_session(file).decoded(protocol))
    :old(file) => report.of_old_events(read_session(file).old_events)
    :compare(file) => {
      recorded = read_session(file)
      decoding = recorded.decoded(protocol)
      found = disagreements.between(recorded.old_events, decoding)
      report.of_disagreements(found, decoding)
    }
    :simulate(plan) => report.of_changes(simulated(protocol, plan).recorded().changes)
    :rehearse(plan) => {
      made = simulated(protocol, plan)
      report.of_rehearsal(rehearsal.compare(protocol, made, made.recorded().decoded(protocol)))
    }
  }

  io.with_stdout(add => add(output)) catch e {
    fail Failure { exit_code: lost_output, message: "the output is incomplete: {e}" }
  }
}

fn main() -> u8 {
  options = cli.read<Options>("markers") catch e { return cli.report(e) }
  run(options) catch failure {
    return io.report(failure.exit_code, "markers: {system.unquoted_line(failure.message)}")
  }

  0
}

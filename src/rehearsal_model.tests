// Rehearses made-up protocols, and checks the printed table against a slow model. The model is
// written from README.md's rules, and calls none of the rehearsal's code.
import random
import ./blocks { Block }
import ./decoder { Decoding }
import ./fixtures { rows_of }
import ./made_up { four_wire_protocol }
import ./protocol { Protocol }
import ./pulses { Pulse }
import ./rehearsal
import ./report
import ./session { Session }
import ./simulation { Simulation }

type World { protocol: Protocol, made: Simulation, decoding: Decoding }

fn World.of(protocol: Protocol, made: Simulation) -> World {
  World { protocol, made, decoding: Session.of(made.samples()).decoded(protocol) }
}

fn random_world(seed: Int) -> World {
  var rng = random.new(seed)
  protocol = four_wire_protocol(edit rng)
  World.of(protocol, simulation.simulate_session(protocol, seed, 20, rng.chance(0.3)))
}

fn World.printed_rows(self) -> List<List<Text>> {
  rows_of(report.of_rehearsal(rehearsal.compare(@protocol, @made, @decoding)))
}

fn codes_and_onsets(trial: [Pulse]) -> List<(u8, Int)> {
  trial.map(pulse => (u8(pulse.code), pulse.start)).sorted()
}

fn is_same(a: [Pulse], b: [Pulse]) -> Bool { codes_and_onsets(a) == codes_and_onsets(b) }

fn are_on_together(a: Pulse, b: Pulse) -> Bool { max(a.start, b.start) < min(a.end, b.end) }

fn share_a_marker(these: [Pulse], those: [Pulse]) -> Bool {
  these.any(a => those.any(b => a.role == b.role and are_on_together(a, b)))
}

// Returns the position of the decoded trial that belongs on each row.
fn World.expected_rows(self) -> List<Int?> {
  decoded = @decoding.trials.map(trial => trial.pulses)
  positions = List.filled_by(decoded.size, at => at)
  var rows: List<Int?> = @made.trials.map(sent => decoded.find_where(trial => is_same(sent, trial)))
  for row, sent in @made.trials {
    if rows[row] is not none { continue }
    rows[row] = positions.first_where(at => not rows.has(at) and share_a_marker(sent, decoded[at]))
  }

  for at in positions {
    if not rows.has(at) { rows.push(at) }
  }

  rows
}

test "with any protocol, each sent trial and each decoded one is on its one row" {
  var as_sent = 0, shared_only = 0, missing = 0, left_over = 0
  for seed in 0..2000 {
    world = random_world(seed)
    sent = world.made.trials
    listed = rows_of(report.of_trials(Block.of(world.decoding)))
    rows = world.printed_rows()
    expected = world.expected_rows()
    expect rows.size == expected.size

    for at, row in rows {
      [number, _, rt_ms, status, disagreement] = row else panic("a row has five cells")
      expect number == if at < sent.size { "{at + 1}" } else { "" }
      decoded = expected[at] else {
        expect rt_ms == "" and status == "missing"
        missing += 1
        continue
      }

      [_, _, _, _, listed_rt_ms, listed_status, note] =
        listed[decoded] else panic("a trial has seven cells")
      expect rt_ms == listed_rt_ms and status == listed_status
      if note != "" { expect disagreement == note }
      if at >= sent.size {
        left_over += 1
      } else if is_same(sent[at], world.decoding.trials[decoded].pulses) {
        expect disagreement == note
        as_sent += 1
      } else {
        expect disagreement != ""
        shared_only += 1
      }
    }
  }

  // The worlds have to reach each kind of row.
  expect as_sent > 1000 and shared_only > 100 and missing > 10 and left_over > 10
}

// A row whose sent trial is missing, or whose accepted trial wasn't sent. `number` is its position.
data Mistake { number: Int, sent: List<Pulse>, read: List<Pulse> }

fn World.mistakes(self) -> List<Mistake> {
  var mistakes = List<Mistake>()
  for number, decoded in @expected_rows() {
    sent: List<Pulse> = @made.trials.get(number) else []
    trial = decoded.map(at => @decoding.trials[at]) else {
      mistakes.push(Mistake { number, sent, read: [] })
      continue
    }

    if trial.outcome is :timed(_) | :no_press and not is_same(sent, trial.pulses) {
      mistakes.push(Mistake { number, sent, read: trial.pulses })
    }
  }

  mistakes
}

fn World.still_makes(self, mistake: Mistake) -> Bool {
  if mistake.read.is_empty() { return @expected_rows()[mistake.number] is none }
  @decoding.trials.any(trial => {
    trial.outcome is :timed(_) | :no_press and is_same(trial.pulses, mistake.read)
  })
}

fn World.sent(self) -> List<Pulse> { @made.trials.flat_map(trial => trial) }

fn World.without(self, pulse: Pulse) -> Simulation {
  Simulation { ..@made, trials: @made.trials.map(trial => trial.filter(other => other != pulse)) }
}

fn World.is_hidden(self, pulse: Pulse) -> Bool {
  Session.of(@without(pulse).samples()).changes == Session.of(@made.samples()).changes
}

fn holds(pulses: [Pulse], pulse: Pulse) -> Bool { pulses.any(other => is_same([other], [pulse])) }

fn drives(pulses: [Pulse], wires: u8, time: Int) -> Bool {
  pulses.any(pulse => pulse.start <= time < pulse.end and (pulse.code & wires) != 0)
}

fn on_wires_of(pulse: Pulse, pulses: [Pulse]) -> Text {
  shared = pulses.filter(other => are_on_together(pulse, other) and (other.code & pulse.code) != 0)
  shared.map(other => "{other}").join(" and ")
}

// Returns the reasons that may be printed, which are the true ones of the first kind that has any.
fn World.true_reasons(self, mistake: Mistake) -> List<Text> {
  for burst in @decoding.unreadable {
    if mistake.sent.any(pulse => max(pulse.start, burst.start) < min(pulse.end, burst.end)) {
      return ["{burst.trouble.message} from {burst.start} ms"]
    }
  }

  pictures = mistake.sent.filter(pulse => pulse.role == :picture)
  if mistake.read.is_empty() and @is_hidden(pictures[0]) {
    return ["misread: the wires didn't show {pictures[0]}"]
  }

  culprits = @culprits(mistake)
  if not culprits.is_empty() { return culprits }

  dropped = mistake.sent.filter(pulse => not holds(mistake.read, pulse))
  added = mistake.read.filter(pulse => not holds(mistake.sent, pulse))
  dropped.flat_map(pulse => @fates_of(pulse)) + added.flat_map(pulse => @origins_of(pulse))
}

// Takes out each extra press and each noise in turn, and decodes the whole session again.
fn World.culprits(self, mistake: Mistake) -> List<Text> {
  var reasons = List<Text>()
  for press in @made.extra_presses {
    if @decoding.trials.any(
      trial => trial.outcome == :out_of_order and holds(trial.pulses, press)
    ) {
      continue
    }

    is_accepted_with_it = mistake.sent.has(press) and not mistake.read.is_empty()
    if is_accepted_with_it or not World.of(@protocol, @without(press)).still_makes(mistake) {
      reasons.push("misread: the wires didn't show that {press} was an extra press")
    }
  }

  for noise in @made.noise {
    has_passed = any time in noise.start..noise.end {
      drives(@sent(), noise.flipped, time) != drives(@decoding.pulses, noise.flipped, time)
    }

    quieter = Simulation { ..@made, noise: @made.noise.filter(other => other != noise) }
    if has_passed and not World.of(@protocol, quieter).still_makes(mistake) {
      reasons.push("misread: noise at {noise.start} ms passed for part of the signal")
    }
  }

  reasons
}

fn World.fates_of(self, pulse: Pulse) -> List<Text> {
  if @decoding.trials.first_where(trial => holds(trial.pulses, pulse)) is some(trial) {
    return ["misread: {pulse} is in another row's trial from {trial.pulses[0].start} ms"]
  }

  if @is_hidden(pulse) { return ["misread: the wires didn't show {pulse}"] }
  read = on_wires_of(pulse, @decoding.pulses)
  var reasons: List<Text> = [
    if read == "" {
      "misread: {pulse} was taken for noise"
    } else {
      "misread: the wires of {pulse} were read as {read}"
    },
  ]

  for other in @sent() {
    are_starts = pulse.role == :start and other.role == :start
    if are_starts and are_on_together(pulse, other) and holds(@decoding.pulses, other) {
      reasons.push("misread: {pulse} overlapped {other}")
    }
  }

  reasons
}

fn World.origins_of(self, pulse: Pulse) -> List<Text> {
  if @made.trials.find_where(trial => holds(trial, pulse)) is some(at) {
    return ["misread: {pulse} was sent in trial {at + 1}"]
  }

  ["misread: the wires of {on_wires_of(pulse, @sent())} were read as {pulse}"]
}

fn World.expect_true_reasons(self) -> List<Text> {
  rows = @printed_rows()
  @mistakes().map(mistake => {
    reason = rows[mistake.number][4]
    expect @true_reasons(mistake).has(reason)
    reason
  })
}

test "with any protocol, a missing or misread trial gets a true reason" {
  var reasons = List<Text>()
  for seed in 0..2000 { reasons += random_world(seed).expect_true_reasons() }

  // The worlds have to reach each of the common reasons.
  for words in [
    "no valid pulses",
    "didn't show picture",
    "an extra press",
    "passed for part",
    "were read as",
    "taken for noise",
  ] {
    expect reasons.count(reason => reason.contains(words)) >= 5
  }
}

// Rehearses made-up protocols, and checks the printed table against a slow model. The model is
// written from README.md's rules, and calls none of the rehearsal's code.
import csv
import random
import ./decoder { Decoding }
import ./protocol { Protocol }
import ./pulses { Pulse, Role }
import ./rehearsal
import ./report
import ./session { Session }
import ./simulation { Simulation }

// The codes share four wires, so that one pulse often hides or mimics another.
fn random_protocol(edit rng: random.Rng) -> Protocol {
  var roles: List<Role> = [:picture, :button]
  for role in Role.all {
    if rng.chance(0.6) { roles.push(role) }
  }

  glitch = rng.below(3)
  var text = "glitch {glitch}\n"
  for at, code in rng.sample(List.filled_by(15, n => n + 1), roles.size) {
    shortest = glitch + rng.between(1, if rng.chance(0.3) { 12 } else { 4 })
    text.add("{roles[at].name} {code} {shortest}-{shortest + rng.below(3)}\n")
  }

  Protocol.read(text)
}

type World { protocol: Protocol, made: Simulation, decoding: Decoding }

fn World.of(protocol: Protocol, made: Simulation) -> World {
  World { protocol, made, decoding: Session.of(made.samples()).decoded(protocol) }
}

fn random_world(seed: Int) -> World {
  var rng = random.new(seed)
  protocol = random_protocol(edit rng)
  World.of(protocol, simulation.simulate_session(protocol, seed, 20, rng.chance(0.3)))
}

fn rows_of(printed: Str) -> List<List<Text>> { copy csv.rows(printed, ',')[1..] }

fn World.printed_rows(self) -> List<List<Text>> {
  rows_of(report.of_rehearsal(rehearsal.compare(@made, @decoding)))
}

fn codes_and_onsets(trial: [Pulse]) -> List<(u8, Int)> {
  trial.map(pulse => (u8(pulse.code), pulse.start)).sorted()
}

fn is_same(a: [Pulse], b: [Pulse]) -> Bool { codes_and_onsets(a) == codes_and_onsets(b) }

fn are_on_together(a: Pulse, b: Pulse) -> Bool { max(a.start, b.start) < min(a.end, b.end) }

fn share_a_marker(these: [Pulse], those: [Pulse]) -> Bool {
  these.any(a => those.any(b => a.role == b.role and are_on_together(a, b)))
}

// Returns the position of the decoded trial that belongs on each row.
fn World.expected_rows(self) -> List<Int?> {
  decoded = @decoding.trials.map(trial => trial.pulses)
  positions = List.filled_by(decoded.size, at => at)
  var rows: List<Int?> = @made.trials.map(sent => decoded.find_where(trial => is_same(sent, trial)))
  for row, sent in @made.trials {
    if rows[row] is not none { continue }
    rows[row] = positions.first_where(at => not rows.has(at) and share_a_marker(sent, decoded[at]))
  }

  for at in positions {
    if not rows.has(at) { rows.push(at) }
  }

  rows
}

test "with any protocol, each sent trial and each decoded one is on its one row" {
  var as_sent = 0, shared_only = 0, missing = 0, left_over = 0
  for seed in 0..2000 {
    world = random_world(seed)
    sent = world.made.trials
    listed = rows_of(report.of_trials(world.decoding))
    rows = world.printed_rows()
    expected = world.expected_rows()
    expect rows.size == expected.size

    for at, row in rows {
      [number, _, rt_ms, status, disagreement] = row else panic("a row has five cells")
      expect number == if at < sent.size { "{at + 1}" } else { "" }
      decoded = expected[at] else {
        expect rt_ms == "" and status == "missing"
        missing += 1
        continue
      }

      [_, _, _, _, listed_rt_ms, listed_status, note] =
        listed[decoded] else panic("a trial has seven cells")
      expect rt_ms == listed_rt_ms and status == listed_status
      if note != "" { expect disagreement == note }
      if at >= sent.size {
        left_over += 1
      } else if is_same(sent[at], world.decoding.trials[decoded].pulses) {
        expect disagreement == note
        as_sent += 1
      } else {
        expect disagreement != ""
        shared_only += 1
      }
    }
  }

  // The worlds have to reach each kind of row.
  expect as_sent > 1000 and shared_only > 100 and missing > 10 and left_over > 10
}

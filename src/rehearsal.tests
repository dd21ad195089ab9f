import ./protocol { Protocol }
import ./session { Session }

fn rehearse(made: Simulation) -> List<Row> {
  compare(made, Session.of(made.samples()).decoded(Protocol.built_in()))
}

fn trial_with(middle: [Pulse]) -> List<Pulse> {
  var trial: List<Pulse> = [Pulse { role: :start, code: 1, start: 0, end: 10 }]
  trial.extend(middle)
  trial + [Pulse { role: :end, code: 128, start: 900, end: 910 }]
}

const picture = Pulse { role: :picture, code: 34, start: 100, end: 131 }
const press = Pulse { role: :button, code: 64, start: 400, end: 410 }

test "a first press that's wholly hidden is named" {
  hidden = Pulse { role: :button, code: 32, start: 110, end: 120 }
  sent = trial_with([picture, hidden, press])
  harmless = Noise { start: 405, end: 406, flipped: 8 }
  [row] = rehearse(Simulation { trials: [sent], extra_presses: [hidden], noise: [harmless] })
    else panic("expected one row")
  expect row.sent_reaction_time == 10 and row.decoded?.outcome == :timed(300)
  expect row.verdict == :misled_by_press(hidden)
}

test "noise that moves an onset is named" {
  noise = Noise { start: 100, end: 101, flipped: 2 }
  sent = trial_with([picture, press])
  rows = rehearse(Simulation { trials: [sent], extra_presses: [], noise: [noise] })
  expect rows.map(row => row.verdict) == [:misled_by_noise(noise)]
}

test "a wrong answer that has no cause isn't excused" {
  made = Simulation { trials: [trial_with([picture, press])], extra_presses: [], noise: [] }
  other = Simulation { ..made, trials: [trial_with([picture, Pulse { ..press, code: 32 }])] }
  decoding = Session.of(other.samples()).decoded(Protocol.built_in())
  expect compare(made, decoding).map(row => row.verdict) == [:unexplained]
}

test "in a noisy session, most trials agree and every other one is explained" {
  rows = rehearse(simulation.simulate_session(Protocol.built_in(), each(1..4), 1000, false))
  expect rows.all(row => row.verdict != :unexplained)
  expect rows.count(row => row.verdict == :agrees) > 850
  for row in rows {
    if row.verdict == :agrees and row.decoded is some(trial) {
      expect trial.reaction_time().map(ms => Int(ms)) == row.sent_reaction_time
    }
  }
}

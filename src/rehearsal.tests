import ./report
import ./simulation { Noise }

fn rehearse(made: Simulation) -> List<Row> {
  compare(Protocol.built_in(), made, made.recorded().decoded(Protocol.built_in()))
}

fn trial_with(middle: [Pulse]) -> List<Pulse> {
  var trial: List<Pulse> = [Pulse { role: :start, code: 1, start: 0, end: 10 }]
  trial.extend(middle)
  trial + [Pulse { role: :end, code: 128, start: 900, end: 910 }]
}

const picture = Pulse { role: :picture, code: 34, start: 100, end: 131 }
const press = Pulse { role: :button, code: 64, start: 400, end: 410 }

test "a first press that's wholly hidden is named" {
  hidden = Pulse { role: :button, code: 32, start: 110, end: 120 }
  sent = trial_with([picture, hidden, press])
  harmless = Noise { start: 405, end: 406, flipped: 8 }
  [row] = rehearse(Simulation { trials: [sent], extra_presses: [hidden], noise: [harmless] })
    else panic("expected one row")
  expect row.sent_reaction_time == 10 and row.decoded?.outcome == :timed(300)
  expect row.verdict == :differs(:misled_by_press(hidden))
}

test "noise that moves an onset is named" {
  noise = Noise { start: 100, end: 101, flipped: 2 }
  sent = trial_with([picture, press])
  rows = rehearse(Simulation { trials: [sent], extra_presses: [], noise: [noise] })
  expect rows.map(row => row.verdict) == [:differs(:misled_by_noise(noise))]
}

test "a wrong answer that has no cause isn't excused" {
  made = Simulation { trials: [trial_with([picture, press])], extra_presses: [], noise: [] }
  other = Simulation { ..made, trials: [trial_with([picture, Pulse { ..press, code: 32 }])] }
  decoding = other.recorded().decoded(Protocol.built_in())
  expect compare(Protocol.built_in(), made, decoding).map(row => row.verdict)
    == [:differs(:unexplained)]
}

test "in a noisy session, most trials agree and every other one is explained" {
  rows = rehearse(simulation.simulate_session(Protocol.built_in(), each(1..4), 1000, false))
  expect rows.all(row => row.verdict != :differs(:unexplained))
  expect rows.count(row => row.verdict == :agrees) > 850
  for row in rows {
    if row.verdict == :agrees and row.decoded is some(trial) {
      expect trial.reaction_time().map(ms => Int(ms)) == row.sent_reaction_time
    }
  }
}

// Each trial is a list of (code, start, end). Returns the printed rows, without the header.
fn printed(text: Str, trials: [List<(u8, Int, Int)>], noise: List<Noise> = []) -> List<Text> {
  protocol = Protocol.read(text)
  sent = trials.map(trial => trial.map(((state, start, end)) => {
    marker = protocol.marker(state) else panic("expected a valid code")
    Pulse { role: marker.role, code: marker.code, start, end }
  }))

  made = Simulation { trials: sent, extra_presses: [], noise }
  rows = compare(protocol, made, made.recorded().decoded(protocol))
  report.of_rehearsal(rows).lines()[1..].map(line => "{line}")
}

test "noise isn't blamed for a trial that's missing without it too" {
  brief = "picture 1 2\nbutton 2 2\nglitch 1"
  noise = [Noise { start: 102, end: 103, flipped: 8 }]
  expect printed(brief, [[(1, 100, 102), (2, 101, 103)]], noise)
    == ["1,1,,missing,misread: picture 1 at 100 ms was taken for noise"]
}

const long_start = "start 15 50\nstart 1 3\npicture 2 3\npicture 16 3-4\nbutton 32 3\nglitch 1"

test "two trials that are read as one each say why, even if noise lengthens a pulse" {
  noise = [Noise { start: 103, end: 104, flipped: 16 }]
  expect printed(long_start, [[(15, 0, 50), (2, 2, 5)], [(1, 10, 13), (16, 100, 103)]], noise) == [
    "1,,,no_press,misread: the wires didn't show picture 2 at 2 ms",
    "2,,,missing,misread: picture 16 at 100 ms is in another row's trial from 0 ms",
  ]
}

test "a trial that's timed to a hidden trial's press says so" {
  hidden_trial: List<(u8, Int, Int)> = [(1, 10, 13), (2, 14, 17), (32, 100, 103)]
  expect printed(long_start, [[(15, 0, 50), (16, 2, 5)], hidden_trial]) == [
    "1,,98,ok,misread: button 32 at 100 ms was sent in trial 2",
    "2,86,,missing,misread: the wires didn't show picture 2 at 14 ms",
  ]
}

test "a start that's moved because it overlaps the one before says so" {
  protocol = "start 1 10-14\npicture 2 3\nbutton 4 3"
  expect printed(protocol, [[(1, 0, 10), (2, 2, 5)], [(1, 6, 20), (2, 40, 43)]])
    == ["1,,,no_press,", "2,,,no_press,misread: start 1 at 6 ms overlapped start 1 at 0 ms"]
}

test "a picture that's read as part of the one before says so" {
  expect printed("picture 1 4-10\nbutton 2 3", [[(1, 0, 4)], [(1, 4, 8)]])[1]
    == "2,,,missing,misread: the wires of picture 1 at 4 ms were read as picture 1 at 0 ms"
}

test "an accepted trial says so if its press was lost in a later trial's unreadable wires" {
  // The first noise passes for a picture, and the second damages the press.
  noise = [Noise { start: 20, end: 22, flipped: 1 }, Noise { start: 51, end: 52, flipped: 8 }]
  expect printed("picture 1 2\nbutton 2 3", [[(1, 0, 2), (2, 50, 53)]], noise)[0]
    == "1,50,,no_press,no valid pulses fit the wires from 50 ms"
}

test "noise isn't blamed for a mistake that the trials around it don't repeat" {
  noise = Noise { start: 100, end: 101, flipped: 2 }
  made = Simulation { trials: [trial_with([picture, press])], extra_presses: [], noise: [noise] }
  other = Simulation { ..made, trials: [trial_with([picture, Pulse { ..press, code: 32 }])] }
  decoding = other.recorded().decoded(Protocol.built_in())
  expect compare(Protocol.built_in(), made, decoding).map(row => row.verdict)
    == [:differs(:mistaken([picture], [Pulse { ..picture, start: 101 }]))]
}

import ./session { Session }

test "pulses combine by OR, and noise flips a wire" {
  made = Simulation {
    trials: [
      [
        Pulse { role: :picture, code: 3, start: 0, end: 30 },
        Pulse { role: :button, code: 6, start: 25, end: 35 },
      ],
    ],
    extra_presses: [],
    noise: [Noise { start: 29, end: 30, flipped: 1 }],
  }

  expect made.samples().map(sample => (sample.time, sample.state))
    == [(0, 3), (25, 7), (29, 6), (30, 6), (35, 0)]
}

test "a session that wouldn't fit in a recording is refused" {
  protocol = Protocol.read("picture 1 400000000000000\nbutton 2 5")
  expect simulate_session(protocol, 1, 3, false) fails TooLong {}
}

const protocols: List<Text> = [
  "start 1 10-11\npicture 2-7 20-21\nbutton 8-9 10\nend 128 10\nglitch 1",
  "start 3 5\npicture 4-15 12-14\nbutton 1-2 6-7\nend 17 5",
  "picture 1-7 20\nbutton 8-9 10\nglitch 2",
  "picture 1-3 6\nbutton 7 9-10\nend 4 3",
]

test "in a clean session, a trial is either ambiguous or just what was sent" {
  text = protocols[each(0..protocols.size)]
  protocol = Protocol.read(text)
  made = simulate_session(protocol, each(1, 2), 150, true)
  decoding = Session.of(made.samples()).decoded(protocol)
  sent = Set.of(made.trials.map(trial => trial.map(pulse => pulse.place())))

  expect decoding.unreadable.is_empty()
  for trial in decoding.trials {
    if trial.outcome is :ambiguous(_) { continue }
    expect trial.outcome is :timed(_) | :no_press
    expect sent.has(trial.pulses.map(pulse => pulse.place()))
  }

  expect decoding.trials.any(trial => trial.outcome is :timed(_))
}

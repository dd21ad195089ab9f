import ./lattice { Lattice }

fn pulse_at(start: Size) -> Pulse { Pulse { role: :start, code: 1, start, end: start + 1 } }

// What an explanation does with the pulse at one time.
type Choice = skips | opens | continues

fn trials_of(choices: [Choice]) -> List<List<Pulse>> {
  var trials = List<List<Pulse>>()
  for time, choice in choices {
    if choice == :opens { trials.push([]) }
    if choice != :skips and edit trials.last() is some(trial) { trial.push(pulse_at(time)) }
  }

  trials
}

fn rivals_in(trials: [List<Pulse>], cut: [Piece]) -> List<Rival?> {
  var tracker = Tracker.new(trials, [])
  for piece in cut { tracker.follow(piece, Junctions.only(0)) }
  tracker.finish()
}

// At each of up to six times, the explanations make either of two choices.
type Forks = List<(Choice, Choice)> where it.size <= 6

test "a trial has a rival just when some explanation lacks it, wherever the pieces are cut" (
  forks: Forks,
  asked: [Choice; 6],
  is_cut: [Bool; 6],
) {
  var built = Lattice.new(), root = lattice.no_pulses, listed: List<List<Choice>> = [[]]
  var cut = List<Piece>(), entry = root
  for time, (a, b) in forks {
    if is_cut[time] {
      cut.push(Piece.of(built, entry + 1, [entry], [root]))
      entry = root
    }

    sides = [a, b].map(choice => {
      if choice == :skips { root } else { built.add(:then(root, pulse_at(time), choice == :opens)) }
    })

    root = built.add(:either(sides[0], sides[1]))
    listed = listed.map(before => before + [a]) + listed.map(before => before + [b])
  }

  cut.push(Piece.of(built, entry + 1, [entry], [root]))
  whole = Piece.of(built, 1, [lattice.no_pulses], [root])
  readings = listed.map(choices => trials_of(choices))
  for trials in [readings[0], trials_of(asked)] {
    expect rivals_in(trials, cut) == rivals_in(trials, [whole])
    for at, found in rivals_in(trials, cut) {
      expect (found is none) == readings.all(reading => reading.has(trials[at]))
      if found is some(:other_trial(rival)) {
        expect rival != trials[at] and readings.any(reading => reading.has(rival))
      }
    }
  }
}

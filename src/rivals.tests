import ./lattice { Lattice }

fn pulse_at(start: Size) -> Pulse { Pulse { role: :start, code: 1, start, end: start + 1 } }

// What an explanation does with the pulse at one time.
type Choice = skips | opens | continues

fn trials_of(choices: [Choice]) -> List<List<Pulse>> {
  var trials = List<List<Pulse>>()
  for time, choice in choices {
    if choice == :opens { trials.push([]) }
    if choice != :skips and edit trials.last() is some(trial) { trial.push(pulse_at(time)) }
  }

  trials
}

// At each of up to six times, the explanations make either of two choices.
type Forks = List<(Choice, Choice)> where it.size <= 6

test "a trial has a rival just when some explanation lacks it" (forks: Forks, asked: [Choice; 6]) {
  var built = Lattice.new(), root = lattice.no_pulses, listed: List<List<Choice>> = [[]]
  for time, (a, b) in forks {
    sides = [a, b].map(choice => {
      if choice == :skips { root } else { built.add(:then(root, pulse_at(time), choice == :opens)) }
    })

    root = built.add(:either(sides[0], sides[1]))
    listed = listed.map(before => before + [a]) + listed.map(before => before + [b])
  }

  explanations = built.finish(root)
  readings = listed.map(choices => trials_of(choices))
  for trials in [readings[0], trials_of(asked)] {
    for at, found in rivals_of(trials, explanations) {
      expect (found is none) == readings.all(reading => reading.has(trials[at]))
      if found is some(rival) and not rival.is_empty() {
        expect rival != trials[at] and readings.any(reading => reading.has(rival))
      }
    }
  }
}

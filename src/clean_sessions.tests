// Sessions of whole trials that have no noise.
import random
import ./fixtures { long_pictures, many_codes, shared_wire }
import ./made_up { crowded_trials, decoded, four_wire_protocol, whole_trials, wide_protocol }
import ./protocol { Protocol }
import ./pulses { Pulse, places }
import ./trials { Outcome }

fn outcome_as_sent(trial: [Pulse]) -> Outcome {
  press = trial.find_where(pulse => pulse.role == :button) else return :no_press
  :timed(trial[press].start - trial[press - 1].start)
}

fn could_hide_press(protocol: Protocol, pulse: Pulse) -> Bool {
  pulse.role is :picture | :end
    and protocol.markers_of(:button).any(button => (button.code & pulse.code) == button.code)
}

test "with ordinary protocols, a clean trial is as sent unless it could hide its only press" {
  set_time_limit(120s)
  (text, overlap_chance) = each((shared_wire, 0.0), (many_codes, 0.0), (long_pictures, 0.5))
  protocol = Protocol.read(text)
  var rng = random.new(1)
  sent = whole_trials(protocol, 100, overlap_chance, edit rng)
  decoding = decoded(protocol, sent)
  expect decoding.unreadable.size == 0 and decoding.trials.size == sent.size

  for at, trial in decoding.trials {
    outcome = outcome_as_sent(sent[at])
    if outcome == :no_press and sent[at].any(pulse => could_hide_press(protocol, pulse)) {
      expect trial.outcome is :ambiguous(_)
    } else {
      expect trial.outcome == outcome
    }
  }
}

test "with any protocol, well-spaced trials are read, and each is ambiguous or as sent" {
  set_time_limit(120s)
  var timed = 0
  for seed in 0..300 {
    var rng = random.new(seed)
    protocol = wide_protocol(edit rng)
    sent = whole_trials(protocol, 5, 0.0, edit rng)
    decoding = decoded(protocol, sent)
    expect decoding.unreadable.size == 0
    expect decoding.trials.map(trial => trial.pulses) == sent

    for trial in decoding.trials {
      expect trial.outcome is :ambiguous(_) or trial.outcome == outcome_as_sent(trial.pulses)
      if trial.outcome is :timed(_) { timed += 1 }
    }
  }

  expect timed > 500
}

test "a long picture is read even if a briefer one and a press could imitate it" {
  set_time_limit(120s)
  protocol = Protocol.read(
    each(
      "start 1 5-50\npicture 34 200-2000\npicture 2 50-200\nbutton 32 50-500\nend 128 5-10",
      "picture 34 500-5000\npicture 2 100-1000\nbutton 32 20-200",
    )
  )

  var rng = random.new(3)
  expect decoded(protocol, whole_trials(protocol, 10, 0.0, edit rng)).unreadable.size == 0
}

test "a trial that has lost a marker doesn't make the others unreadable" {
  set_time_limit(120s)
  (text, overlap_chance) = each((shared_wire, 0.0), (many_codes, 0.0), (long_pictures, 0.5))
  protocol = Protocol.read(text)
  var rng = random.new(2)
  var sent = whole_trials(protocol, 20, overlap_chance, edit rng)
  _ = sent[10].pop()
  _ = sent[19].remove(0)
  expect decoded(protocol, sent).unreadable.size == 0
}

// What was sent is then one of the best explanations, so a wrong trial would always have a rival.
test "with any protocol, a clean session's trial is ambiguous or as sent, unless starts overlap" {
  var sessions = 0, timed = 0
  for seed in 0..2000 {
    var rng = random.new(seed)
    protocol = four_wire_protocol(edit rng)
    sent = crowded_trials(protocol, seed) else continue
    decoding = decoded(protocol, sent)

    // Trials that run together can hold one state for so long that the wires count as stuck.
    expect decoding.unreadable.all(burst => burst.trouble == :stuck)
    if not decoding.unreadable.is_empty() { continue }

    sessions += 1
    for trial in decoding.trials {
      if trial.outcome is :ambiguous(_) { continue }
      expect trial.outcome is :timed(_) | :no_press
      expect sent.any(other => places(other) == places(trial.pulses))
      if trial.outcome is :timed(_) { timed += 1 }
    }
  }

  expect sessions > 1950 and timed > 10_000
}

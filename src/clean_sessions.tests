// Sessions of whole trials, on protocols that have many codes and long pulses. Their only noise is
// dropouts, and most have none.
import random
import ./decoder { Decoding }
import ./fixtures { long_pictures, many_codes, shared_wire }
import ./protocol { Protocol }
import ./pulses { Pulse, Role }
import ./simulation { Noise, Simulation }
import ./trials { Outcome }

// Each role gets one or two ranges of codes, with lengths from milliseconds to seconds.
fn random_protocol(edit rng: random.Rng) -> Protocol {
  var roles: List<Role> = [:picture, :button]
  for role in Role.all {
    if rng.chance(if role is :start | :end { 0.8 } else { 0.3 }) { roles.push(role) }
  }

  firsts = rng.sample(List.filled_by(255, n => n + 1), roles.size).sorted() + [256]
  var text = "glitch {rng.below(3)}\n"
  for at, role in rng.sample(roles, roles.size) {
    is_single = rng.chance(if role == :picture { 0.2 } else { 0.7 })
    last = if is_single { firsts[at] } else { rng.between(firsts[at], firsts[at + 1] - 1) }
    shortest = rng.between(3, if role == :picture { 300 } else { 30 })
    longest = shortest * [1, 2, 10][rng.below(3)] + rng.below(2)
    text.add("{role.name} {firsts[at]}-{last} {shortest}-{longest}\n")
  }

  Protocol.read(text)
}

// Markers are 200 ms or more apart, except that a press may come during its picture.
fn whole_trials(
  protocol: Protocol,
  count: Int,
  overlap_chance: F64,
  edit rng: random.Rng,
) -> List<List<Pulse>> {
  var sent = List<List<Pulse>>(), quiet_from = 0
  for _ in 0..count {
    var trial = List<Pulse>()
    for role in Role.all {
      if role == :button and rng.chance(0.2) { continue }
      marker = rng.choice(protocol.markers_of(role)) else continue
      start = if role == :button and trial.last() is some(picture) and rng.chance(overlap_chance) {
        rng.between(picture.start + 1, picture.end)
      } else {
        quiet_from + rng.between(200, 500)
      }

      lengths = [marker.shortest, marker.longest, rng.between(marker.shortest, marker.longest)]
      end = start + lengths[rng.below(3)]
      trial.push(Pulse { role, code: marker.code, start, end })
      quiet_from = max(quiet_from, end)
    }

    sent.push(trial)
  }

  sent
}

fn decoded(protocol: Protocol, sent: [List<Pulse>], noise: List<Noise> = []) -> Decoding {
  Simulation { trials: sent, extra_presses: [], noise }.recorded().decoded(protocol)
}

fn outcome_as_sent(trial: [Pulse]) -> Outcome {
  press = trial.find_where(pulse => pulse.role == :button) else return :no_press
  :timed(trial[press].start - trial[press - 1].start)
}

fn could_hide_press(protocol: Protocol, pulse: Pulse) -> Bool {
  pulse.role is :picture | :end
    and protocol.markers_of(:button).any(button => (button.code & pulse.code) == button.code)
}

test "with ordinary protocols, a clean trial is as sent unless it could hide its only press" {
  set_time_limit(120s)
  (text, overlap_chance) = each((shared_wire, 0.0), (many_codes, 0.0), (long_pictures, 0.5))
  protocol = Protocol.read(text)
  var rng = random.new(1)
  sent = whole_trials(protocol, 100, overlap_chance, edit rng)
  decoding = decoded(protocol, sent)
  expect decoding.unreadable.size == 0 and decoding.trials.size == sent.size

  for at, trial in decoding.trials {
    outcome = outcome_as_sent(sent[at])
    if outcome == :no_press and sent[at].any(pulse => could_hide_press(protocol, pulse)) {
      expect trial.outcome is :ambiguous(_)
    } else {
      expect trial.outcome == outcome
    }
  }
}

test "with any protocol, well-spaced trials are read, and each is ambiguous or as sent" {
  set_time_limit(120s)
  var timed = 0
  for seed in 0..300 {
    var rng = random.new(seed)
    protocol = random_protocol(edit rng)
    sent = whole_trials(protocol, 5, 0.0, edit rng)
    decoding = decoded(protocol, sent)
    expect decoding.unreadable.size == 0
    expect decoding.trials.map(trial => trial.pulses) == sent

    for trial in decoding.trials {
      expect trial.outcome is :ambiguous(_) or trial.outcome == outcome_as_sent(trial.pulses)
      if trial.outcome is :timed(_) { timed += 1 }
    }
  }

  expect timed > 500
}

test "a long picture is read even if a briefer one and a press could imitate it" {
  set_time_limit(120s)
  protocol = Protocol.read(
    each(
      "start 1 5-50\npicture 34 200-2000\npicture 2 50-200\nbutton 32 50-500\nend 128 5-10",
      "picture 34 500-5000\npicture 2 100-1000\nbutton 32 20-200",
    )
  )

  var rng = random.new(3)
  expect decoded(protocol, whole_trials(protocol, 10, 0.0, edit rng)).unreadable.size == 0
}

test "a trial that has lost a marker doesn't make the others unreadable" {
  set_time_limit(120s)
  (text, overlap_chance) = each((shared_wire, 0.0), (many_codes, 0.0), (long_pictures, 0.5))
  protocol = Protocol.read(text)
  var rng = random.new(2)
  var sent = whole_trials(protocol, 20, overlap_chance, edit rng)
  _ = sent[10].pop()
  _ = sent[19].remove(0)
  expect decoded(protocol, sent).unreadable.size == 0
}

test "with any protocol, a dropout within a pulse never gets a trial accepted that wasn't sent" {
  set_time_limit(120s)
  var dropouts = 0, accepted = 0
  for seed in 0..150 {
    var rng = random.new(seed)
    protocol = random_protocol(edit rng)
    if protocol.glitch_ms == 0 { continue }

    sent = whole_trials(protocol, 5, 0.0, edit rng)
    var noise = List<Noise>()
    for pulse in sent.flat_map(trial => trial) {
      length = rng.between(1, protocol.glitch_ms)
      if pulse.end - pulse.start < length + 2 or not rng.chance(0.2) { continue }
      start = rng.between(pulse.start + 1, pulse.end - length - 1)
      noise.push(Noise { start, end: start + length, flipped: pulse.code })
    }

    dropouts += noise.size
    for trial in decoded(protocol, sent, noise).trials {
      if not trial.is_accepted() { continue }
      expect sent.any(other => pulses.places(other) == pulses.places(trial.pulses))
      accepted += 1
    }
  }

  expect dropouts > 200 and accepted > 100
}

// Most of the pulse's wires drop out, each at its own time. Other wires may spike meanwhile.
fn ragged_dropout(pulse: Pulse, glitch: Int, edit rng: random.Rng) -> List<Noise> {
  moment = rng.between(pulse.start + 1, pulse.end - glitch - 2)
  var noise = List<Noise>()
  for wire in 0..8 {
    start = moment + rng.below(2)
    flipped = u8(1 << wire)
    if (pulse.code & flipped) != 0 and rng.chance(0.9) {
      noise.push(Noise { start, end: start + rng.between(1, glitch), flipped })
    } else if rng.chance(0.1) {
      noise.push(Noise { start, end: start + 1, flipped })
    }
  }

  noise
}

test "however a pulse's wires drop out, no trial is accepted that wasn't sent" {
  set_time_limit(120s)
  var dropouts = 0, accepted = 0
  for seed in 0..200 {
    var rng = random.new(seed)
    glitch = rng.between(2, 4)
    var text = "picture 1-7 10-40\nbutton 24 8-20\nbutton 32 8\nglitch {glitch}\n"
    if rng.chance(0.5) { text.add("start 192 8-20\n") }
    if rng.chance(0.5) { text.add("end 64 8\n") }

    protocol = Protocol.read(text)
    sent = whole_trials(protocol, 5, 0.3, edit rng)
    var noise = List<Noise>()
    for trial in sent {
      if not rng.chance(0.6) { continue }
      noise.extend(ragged_dropout(trial[rng.below(trial.size)], glitch, edit rng))
      dropouts += 1
    }

    for trial in decoded(protocol, sent, noise).trials {
      if not trial.is_accepted() { continue }
      expect sent.any(other => pulses.places(other) == pulses.places(trial.pulses))
      accepted += 1
    }
  }

  expect dropouts > 500 and accepted > 300
}

// Most quiet stretches get a spike, whose wires may change in each of its milliseconds. It's often
// as near to a pulse, or to the recording's beginning, as a lone spike can be.
fn lone_spikes(sent: [List<Pulse>], glitch: Int, edit rng: random.Rng) -> List<Noise> {
  var noise = List<Noise>(), earliest = 0
  for pulse in sent.flat_map(trial => trial) {
    length = rng.between(1, glitch)
    latest = pulse.start - glitch - 1 - length
    if earliest <= latest and rng.chance(0.7) {
      first = [earliest, latest, rng.between(earliest, latest)][rng.below(3)]
      for start in first..first + length {
        noise.push(Noise { start, end: start + 1, flipped: u8(rng.between(1, 255)) })
      }
    }

    earliest = max(earliest, pulse.end + glitch + 1)
  }

  noise
}

test "with any protocol, lone spikes change no trial and no pulse, and each is listed" {
  set_time_limit(120s)
  var spikes = 0
  for seed in 0..150 {
    var rng = random.new(seed)
    protocol = if seed % 10 == 0 {
      Protocol.read(long_pictures)
    } else if seed % 2 == 0 {
      Protocol.read("start 1 10\npicture 2-7 10-40\nbutton 12 10\nglitch {rng.between(1, 6)}")
    } else {
      random_protocol(edit rng)
    }

    if protocol.glitch_ms == 0 { continue }

    sent = whole_trials(protocol, 3, 0.5, edit rng)
    noise = lone_spikes(sent, protocol.glitch_ms, edit rng)
    (clean, spiked) = (decoded(protocol, sent), decoded(protocol, sent, noise))
    expect spiked.trials == clean.trials
    expect spiked.pulses == clean.pulses and spiked.unreadable == clean.unreadable
    for Noise { start, flipped, .. } in noise {
      expect spiked.glitches.any(glitch => {
        glitch.start <= start < glitch.end and glitch.recorded == flipped
      })
    }

    spikes += noise.size
  }

  expect spikes > 1000
}

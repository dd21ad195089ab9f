// Sessions of whole trials, with dropouts, spikes or unreadable wires added.
import random
import ./decoder { Decoding }
import ./fixtures { long_pictures }
import ./made_up { crowded_trials, decoded, four_wire_protocol, whole_trials, wide_protocol }
import ./protocol { Protocol }
import ./pulses { Pulse, places }
import ./simulation { Noise }

// Returns how many trials were accepted.
fn expect_accepted_were_sent(decoding: Decoding, sent: [List<Pulse>]) -> Int {
  accepted = decoding.trials.filter(trial => trial.outcome is :timed(_) | :no_press)
  for trial in accepted {
    expect sent.any(other => places(other) == places(trial.pulses))
  }

  accepted.size
}

test "with any protocol, a dropout within a pulse never gets a trial accepted that wasn't sent" {
  set_time_limit(120s)
  var dropouts = 0, accepted = 0
  for seed in 0..150 {
    var rng = random.new(seed)
    protocol = wide_protocol(edit rng)
    if protocol.glitch_ms == 0 { continue }

    sent = whole_trials(protocol, 5, 0.0, edit rng)
    var noise = List<Noise>()
    for pulse in sent.flat_map(trial => trial) {
      length = rng.between(1, protocol.glitch_ms)
      if pulse.end - pulse.start < length + 2 or not rng.chance(0.2) { continue }
      start = rng.between(pulse.start + 1, pulse.end - length - 1)
      noise.push(Noise { start, end: start + length, flipped: pulse.code })
    }

    dropouts += noise.size
    accepted += expect_accepted_were_sent(decoded(protocol, sent, noise), sent)
  }

  expect dropouts > 200 and accepted > 100
}

// Most of the pulse's wires drop out, each at its own time. Other wires may spike meanwhile.
fn ragged_dropout(pulse: Pulse, glitch: Int, edit rng: random.Rng) -> List<Noise> {
  moment = rng.between(pulse.start + 1, pulse.end - glitch - 2)
  var noise = List<Noise>()
  for wire in 0..8 {
    start = moment + rng.below(2)
    flipped = u8(1 << wire)
    if (pulse.code & flipped) != 0 and rng.chance(0.9) {
      noise.push(Noise { start, end: start + rng.between(1, glitch), flipped })
    } else if rng.chance(0.1) {
      noise.push(Noise { start, end: start + 1, flipped })
    }
  }

  noise
}

test "however a pulse's wires drop out, no trial is accepted that wasn't sent" {
  set_time_limit(120s)
  var dropouts = 0, accepted = 0
  for seed in 0..200 {
    var rng = random.new(seed)
    glitch = rng.between(2, 4)
    var text = "picture 1-7 10-40\nbutton 24 8-20\nbutton 32 8\nglitch {glitch}\n"
    if rng.chance(0.5) { text.add("start 192 8-20\n") }
    if rng.chance(0.5) { text.add("end 64 8\n") }

    protocol = Protocol.read(text)
    sent = whole_trials(protocol, 5, 0.3, edit rng)
    var noise = List<Noise>()
    for trial in sent {
      if not rng.chance(0.6) { continue }
      noise.extend(ragged_dropout(trial[rng.below(trial.size)], glitch, edit rng))
      dropouts += 1
    }

    accepted += expect_accepted_were_sent(decoded(protocol, sent, noise), sent)
  }

  expect dropouts > 500 and accepted > 300
}

// Most quiet stretches get a spike, whose wires may change in each of its milliseconds. It's often
// as near to a pulse, or to the recording's beginning, as a lone spike can be.
fn lone_spikes(sent: [List<Pulse>], glitch: Int, edit rng: random.Rng) -> List<Noise> {
  var noise = List<Noise>(), earliest = 0
  for pulse in sent.flat_map(trial => trial) {
    length = rng.between(1, glitch)
    latest = pulse.start - glitch - 1 - length
    if earliest <= latest and rng.chance(0.7) {
      first = [earliest, latest, rng.between(earliest, latest)][rng.below(3)]
      for start in first..first + length {
        noise.push(Noise { start, end: start + 1, flipped: u8(rng.between(1, 255)) })
      }
    }

    earliest = max(earliest, pulse.end + glitch + 1)
  }

  noise
}

test "with any protocol, lone spikes change no trial and no pulse, and each is listed" {
  set_time_limit(120s)
  var spikes = 0
  for seed in 0..150 {
    var rng = random.new(seed)
    protocol = if seed % 10 == 0 {
      Protocol.read(long_pictures)
    } else if seed % 2 == 0 {
      Protocol.read("start 1 10\npicture 2-7 10-40\nbutton 12 10\nglitch {rng.between(1, 6)}")
    } else {
      wide_protocol(edit rng)
    }

    if protocol.glitch_ms == 0 { continue }

    sent = whole_trials(protocol, 3, 0.5, edit rng)
    noise = lone_spikes(sent, protocol.glitch_ms, edit rng)
    (clean, spiked) = (decoded(protocol, sent), decoded(protocol, sent, noise))
    expect spiked.trials == clean.trials
    expect spiked.pulses == clean.pulses and spiked.unreadable == clean.unreadable
    for Noise { start, flipped, .. } in noise {
      expect spiked.glitches.any(glitch => {
        glitch.start <= start < glitch.end and glitch.recorded == flipped
      })
    }

    spikes += noise.size
  }

  expect spikes > 1000
}

// No code has the eighth wire, so raising it during a pulse makes that activity unreadable.
test "with any protocol, unreadable wires never get a trial accepted that wasn't sent" {
  set_time_limit(120s)
  var unreadable = 0, accepted = 0
  for seed in 0..2000 {
    var rng = random.new(seed)
    protocol = four_wire_protocol(edit rng)
    sent = crowded_trials(protocol, seed) else continue
    damaged = sent.flat_map(trial => trial).filter(_ => rng.chance(0.15))
    noise = damaged.map(pulse => Noise { start: pulse.start, end: pulse.end, flipped: 128 })
    decoding = decoded(protocol, sent, noise)
    unreadable += decoding.unreadable.size
    accepted += expect_accepted_were_sent(decoding, sent)
  }

  expect unreadable > 5000 and accepted > 5000
}

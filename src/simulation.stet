// Makes up a session. Its pulses overlap far more often than a real one's, to give the decoder
// work.
import random
import ./protocol { Protocol }
import ./pulses { Pulse, Role }
import ./session { Session }
import ./wires { Change, Time }

// The wires that are set in `flipped` show the opposite of what was sent.
pub data Noise { start: Int, end: Int, flipped: u8 }

// Each trial's pulses are in order. An extra press is one that came too early, or a second one.
pub data Simulation { trials: List<List<Pulse>>, extra_presses: List<Pulse>, noise: List<Noise> }

// The session would run past the latest time that a recording can have.
pub data TooLong {}

type Simulator { protocol: Protocol, rng: random.Rng }

// A clean session has overlaps, but no noise and no extra presses.
pub fn simulate_session(protocol: Protocol, seed: Int, trials: Size, is_clean: Bool) -> Simulation {
  var simulator = Simulator { protocol, rng: random.new(seed) }
  var made = Simulation { trials: [], extra_presses: [], noise: [] }, start = 1000
  for _ in 0..trials {
    var trial = simulator.orderly_trial(start)
    if not is_clean and simulator.extra_press(trial) is some(press) {
      made.extra_presses.push(press)
      trial.push(press)
      trial.sort_by(pulse => pulse.place())
    }

    if not is_clean and simulator.noise_near(trial) is some(noise) { made.noise.push(noise) }
    start = simulator.next_start(trial)
    made.trials.push(trial)
  }

  made.noise.sort_by(noise => noise.start)
  made
}

fn Simulator.send(edit self, role: Role, start: Int) -> Pulse {
  marker = @rng.choice(@protocol.markers_of(role)) else panic("the protocol has this role")
  end = start + @rng.between(marker.shortest, marker.longest)

  // Noise may come just after the pulse, and has to fit too.
  if end + 2 * @protocol.glitch_ms >= wires.end_of_time { fail TooLong {} }
  Pulse { role, code: marker.code, start, end }
}

// Returns a time that's either during the pulse, or a wait of `least` to `most` ms after it.
fn Simulator.after(edit self, pulse: Pulse, overlap_chance: F64, least: Int, most: Int) -> Int {
  if @rng.chance(overlap_chance) { return @rng.between(pulse.start + 1, pulse.end) }
  pulse.end + @rng.between(least, most)
}

fn Simulator.orderly_trial(edit self, start: Int) -> List<Pulse> {
  var trial = List<Pulse>(), picture_time = start
  if @protocol.has(:start) {
    trial.push(@send(:start, start))
    picture_time = @after(trial[0], 0.1, 300, 500)
  }

  trial.push(@send(:picture, picture_time))
  if @rng.chance(0.9) {
    press_time = @after(trial[trial.size - 1], 0.25, 150, 700)
    trial.push(@send(:button, press_time))
  }

  if @protocol.has(:end) {
    end_time = @after(trial[trial.size - 1], 0.3, 100, 300)
    trial.push(@send(:end, end_time))
  }

  trial
}

fn Simulator.extra_press(edit self, trial: [Pulse]) -> Pulse? {
  if not @rng.chance(0.03) { return none }
  press = @send(:button, @rng.between(trial[0].start + 1, trial[trial.size - 1].end))
  has_other_press = trial.any(pulse => pulse.role == :button)
  is_early = trial.any(pulse => pulse.role == :picture and press.start <= pulse.start)
  is_repeat = trial.any(pulse => pulse.place() == press.place())
  if (has_other_press or is_early) and not is_repeat { press } else { none }
}

fn Simulator.noise_near(edit self, trial: [Pulse]) -> Noise? {
  if @protocol.glitch_ms == 0 or not @rng.chance(0.1) { return none }
  pulse = trial[@rng.below(trial.size)]
  start = @rng.between(max(pulse.start - @protocol.glitch_ms, 0), pulse.end)
  Noise {
    start,
    end: start + @rng.between(1, @protocol.glitch_ms),
    flipped: u8(1 << @rng.below(8)),
  }
}

// A trial may begin during the last one's final pulse, but not during its picture.
fn Simulator.next_start(edit self, trial: [Pulse]) -> Int {
  picture = trial.first_where(pulse => pulse.role == :picture) else panic("a trial has a picture")
  max(@after(trial[trial.size - 1], 0.1, 500, 1000), picture.end)
}

// Returns the position of the last trial that has begun by this time, or 0 if none has.
pub fn Simulation.trial_at(self, time: Int) -> Size {
  max(@trials.partition_point(trial => trial[0].start <= time) - 1, 0)
}

pub fn Simulation.is_extra(self, pulse: Pulse) -> Bool {
  @extra_presses.get(@extra_presses.partition_point(press => press.start < pulse.start)) == pulse
}

pub fn Simulation.without_press(self, press: Pulse) -> Simulation {
  Simulation {
    trials: @trials.map(trial => trial.filter(pulse => pulse != press)),
    extra_presses: @extra_presses.filter(other => other != press),
    noise: @noise,
  }
}

pub fn Simulation.without_noise(self, noise: Noise) -> Simulation {
  Simulation { ..self, noise: @noise.filter(other => other != noise) }
}

pub fn Simulation.recorded(self) -> Session {
  Session.of(@samples()) catch e { panic("a simulation is in order: {e.message}") }
}

// At its time, an edge adds or removes one pulse on the `driven` wires, and flips the `flipped`.
type Edge { time: Int, driven: u8 = 0, pulses: Int = 0, flipped: u8 = 0 }

// Returns the state of the wires after each edge.
pub fn Simulation.samples(self) -> List<Change> {
  var edges = List<Edge>()
  for trial in @trials {
    for pulse in trial {
      edges.push(Edge { time: pulse.start, driven: pulse.code, pulses: 1 })
      edges.push(Edge { time: pulse.end, driven: pulse.code, pulses: -1 })
    }
  }

  for Noise { start, end, flipped } in @noise {
    edges.push(Edge { time: start, flipped })
    edges.push(Edge { time: end, flipped })
  }

  edges.sort_by(edge => edge.time)

  var samples = List<Change>(), pulses_on = [0; 8], flipped: u8 = 0
  for at, edge in edges {
    var state: u8 = 0
    for wire in 0..8 {
      if wires.is_high(edge.driven, wire) { pulses_on[wire] += edge.pulses }
      if pulses_on[wire] > 0 { state |= u8(1 << wire) }
    }

    flipped ^= edge.flipped
    if edges.get(at + 1)?.time != edge.time {
      samples.push(Change { time: Time(edge.time), state: state ^ flipped })
    }
  }

  samples
}

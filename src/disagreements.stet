// Lists where the old decoder's events and the recovered pulses disagree, and says why. They agree
// where an event has a pulse's code and onset.
import ./decoder { Decoding }
import ./legacy { Event }
import ./protocol { Protocol }
import ./pulses { Pulse, Role }
import ./recombine { Glitch }
import ./wires

pub type Cause =
  // The event is no pulse's, since the wires showed these pulses together.
  | combination(List<Pulse>)
  // The event is no pulse's, since this one was already on and was just left alone on the wires.
  | remainder(Pulse)
  // The pulse has no event, since the wires showed it together with these others.
  | masked(List<Pulse>)
  // The pulse has no event, since its wires were high already.
  | no_edge
  // The recording and the pulses differ at that time.
  | glitch(Glitch)

pub type Side = old | new

// Only one side has this code at this time.
pub data Disagreement { time: Int, code: wires.Code, only_in: Side, cause: Cause }

pub fn between(protocol: Protocol, events: [Event], decoding: Decoding) -> List<Disagreement> {
  longest = Role.all.map(role => protocol.longest(role)).max() else panic("there are roles")
  old_readings = Set.of(events.map(event => (Int(event.time), event.code)))
  new_readings = Set.of(decoding.pulses.map(pulse => (pulse.start, pulse.code)))

  var found = List<Disagreement>()
  for Event { time, code } in events {
    if new_readings.has((time, code)) { continue }
    cause = cause_of_event(glitch_at(decoding, time), pulses_on(decoding, time, longest))
    found.push(Disagreement { time, code, only_in: :old, cause })
  }

  for pulse in decoding.pulses {
    time = pulse.start
    if old_readings.has((time, pulse.code)) { continue }
    cause = cause_of_pulse(pulse, glitch_at(decoding, time), pulses_on(decoding, time, longest))
    found.push(Disagreement { time, code: pulse.code, only_in: :new, cause })
  }

  found.sort_by(disagreement => disagreement.time)
  found
}

fn cause_of_event(glitch: Glitch?, on: [Pulse]) -> Cause {
  if glitch is some(found) { return :glitch(found) }
  match on {
    [] => panic("outside a glitch, a high wire has a pulse")
    [pulse] => :remainder(pulse)
    else => :combination(copy on)
  }
}

fn cause_of_pulse(pulse: Pulse, glitch: Glitch?, on: [Pulse]) -> Cause {
  if glitch is some(found) { return :glitch(found) }
  others = on.filter(other => other != pulse)
  if others.is_empty() { :no_edge } else { :masked(others) }
}

fn glitch_at(decoding: Decoding, time: Int) -> Glitch? {
  glitch = try decoding.glitches.get(decoding.glitches.partition_point(found => found.end <= time))
  if glitch.start <= time { glitch } else { none }
}

fn pulses_on(decoding: Decoding, time: Int, longest: Int) -> List<Pulse> {
  first = decoding.pulses.partition_point(pulse => pulse.start <= time - longest)
  last = decoding.pulses.partition_point(pulse => pulse.start <= time)
  decoding.pulses[first..last].filter(pulse => time < pulse.end)
}

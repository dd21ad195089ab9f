// Lists where the old decoder's events and the recovered pulses disagree, and says why. They agree
// where an event has a pulse's code and onset.
part disagreement_rules

import ./decoder { Decoding }
import ./legacy { Event }
import ./pulses { Pulse, Timeline }
import ./recombine { Glitch }
import ./wires

pub type Cause =
  // The event is no pulse's, since the wires showed these pulses together.
  | combination(List<Pulse>)
  // The event is no pulse's, since this one was already on and was just left alone on the wires.
  | remainder(Pulse)
  // The pulse has no event, since the wires showed it together with these others.
  | masked(List<Pulse>)
  // The pulse has no event, since its wires were high already.
  | no_edge
  // The recording and the pulses differ at that time.
  | glitch(Glitch)

pub type Side = old | new

// Only one side has this code at this time. `trial` is the position of the trial that it's in.
pub data Disagreement { time: Int, code: wires.Code, only_in: Side, trial: Size?, cause: Cause }

// Every disagreement is listed, in order of time and with its cause, and nothing else is.
pub fn between(events: [Event], decoding: Decoding) -> List<Disagreement> {
  claim lists_old(result, events, decoding.pulses) and lists_new(result, events, decoding.pulses)
  claim every one in result { is_true(one, events, decoding) }
  claim every at in 1..result.size { result[at - 1].time <= result[at].time }

  recovered = Timeline.of(decoding.pulses)
  var found = only_old(events, decoding, recovered) + only_new(events, decoding, recovered)
  found.sort_by(disagreement => disagreement.time)
  found
}

fn only_old(events: [Event], decoding: Decoding, recovered: Timeline) -> List<Disagreement> {
  proved require recovered.pulses == decoding.pulses
  claim lists_old(result, events, decoding.pulses)
  claim every one in result { is_true(one, events, decoding) }

  new_readings = Set.of(decoding.pulses.map(pulse => (pulse.start, pulse.code)))
  var found = List<Disagreement>()
  for at, event in events {
    // Each event so far is a pulse's, or is listed.
    invariant lists_old(found, events[..at], decoding.pulses)
    invariant every one in found { is_true(one, events, decoding) }

    Event { time, code } = event
    prove new_readings.has((time, code)) == is_new(decoding.pulses, time, code)
    if new_readings.has((time, code)) { continue }
    cause = cause_of_event(glitch_at(decoding, time), recovered.during(time, time + 1))
    found.push(Disagreement { time, code, only_in: :old, trial: decoding.trial_at(time), cause })
  }

  found
}

fn only_new(events: [Event], decoding: Decoding, recovered: Timeline) -> List<Disagreement> {
  proved require recovered.pulses == decoding.pulses
  claim lists_new(result, events, decoding.pulses)
  claim every one in result { is_true(one, events, decoding) }

  old_readings = Set.of(events.map(event => (Int(event.time), event.code)))
  var found = List<Disagreement>()
  for at, pulse in decoding.pulses {
    invariant lists_new(found, events, decoding.pulses[..at])
    invariant every one in found { is_true(one, events, decoding) }

    time = pulse.start
    prove old_readings.has((time, pulse.code)) == is_old(events, time, pulse.code)
    if old_readings.has((time, pulse.code)) { continue }
    cause = cause_of_pulse(pulse, glitch_at(decoding, time), recovered.during(time, time + 1))
    trial = decoding.trial_of(pulse)
    disagreement = Disagreement { time, code: pulse.code, only_in: :new, trial, cause }
    prove is_true(disagreement, events, decoding)
    found.push(disagreement)
  }

  found
}

fn cause_of_event(glitch: Glitch?, on: [Pulse]) -> Cause {
  if glitch is some(found) { return :glitch(found) }
  match on {
    [] => panic("outside a glitch, a high wire has a pulse")
    [pulse] => :remainder(pulse)
    else => :combination(copy on)
  }
}

fn cause_of_pulse(pulse: Pulse, glitch: Glitch?, on: [Pulse]) -> Cause {
  if glitch is some(found) { return :glitch(found) }
  others = on.filter(other => other != pulse)
  if others.is_empty() { :no_edge } else { :masked(others) }
}

fn glitch_at(decoding: Decoding, time: Int) -> Glitch? {
  claim (result is not none) == recombine.is_listed(decoding.glitches, time)

  glitch = try decoding.glitches.get(decoding.glitches.partition_point(found => found.end <= time))
  if glitch.start <= time { glitch } else { none }
}

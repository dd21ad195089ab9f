// What the claims say about disagreements.
part of disagreements

spec fn is_old(events: [Event], time: Int, code: u8) -> Bool {
  any event in events { event.time == time and event.code == code }
}

spec fn is_new(pulses: [Pulse], time: Int, code: u8) -> Bool {
  any pulse in pulses { pulse.start == time and pulse.code == code }
}

// Each event is a pulse's, or is listed.
spec fn lists_old(found: [Disagreement], events: [Event], pulses: [Pulse]) -> Bool {
  every event in events {
    is_new(pulses, event.time, event.code) or lists(found, event.time, event.code, :old)
  }
}

// Each pulse has an event, or is listed.
spec fn lists_new(found: [Disagreement], events: [Event], pulses: [Pulse]) -> Bool {
  every pulse in pulses {
    is_old(events, pulse.start, pulse.code) or lists(found, pulse.start, pulse.code, :new)
  }
}

spec fn lists(found: [Disagreement], time: Int, code: u8, only_in: Side) -> Bool {
  any one in found {
    one.time == time and one.code == code and one.only_in == only_in
  }
}

// Just the one side has that code at that time, and the cause is the right one.
spec fn is_true(found: Disagreement, events: [Event], decoding: Decoding) -> Bool {
  opaque
  is_old(events, found.time, found.code) == (found.only_in == :old)
    and is_new(decoding.pulses, found.time, found.code) == (found.only_in == :new)
    and has_true_cause(found, decoding)
}

// The cause names the glitch at that time, or else just the recovered pulses that are on.
spec fn has_true_cause(found: Disagreement, decoding: Decoding) -> Bool {
  Disagreement { time, code, only_in, cause, .. } = found
  if recombine.is_listed(decoding.glitches, time) {
    return cause is :glitch(glitch)
      and decoding.glitches.has(glitch)
      and glitch.start <= time < glitch.end
  }

  on = decoding.pulses.filter(pulse => time < pulse.end and pulse.start < time + 1)
  match cause {
    :combination(parts) => only_in == :old and parts == on and on.size > 1
    :remainder(pulse) => only_in == :old and on == [pulse]
    :masked(others) => only_in == :new and not others.is_empty() and any own in on {
      own.start == time and own.code == code and others == on.filter(other => other != own)
    }
    :no_edge => only_in == :new and every own in on { own.start == time and own.code == code }
    :glitch(_) => false
  }
}

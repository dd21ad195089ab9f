// What it means for pulses to explain the wires. Only claims use this.
import ./bursts { Evidence, allowed_in, allows, in_doubt, needed_in, needs }
import ./protocol { Protocol }
import ./pulses { Pulse }
import ./recombine { Glitch }
import ./search { Unreadable }
import ./wires { Span, end_of_time, is_high }

// The pulses are valid, use only wires that are allowed, and drive every wire that's needed.
pub spec fn is_explanation(protocol: Protocol, evidence: [Evidence], pulses: [Pulse]) -> Bool {
  opaque
  are_possible(protocol, evidence, pulses) and every wire in 0..8 {
    every time in 0..end_of_time {
      if needs(evidence, wire, time) {
        any pulse in pulses { drives(pulse, wire, time) }
      }
    }
  }
}

pub spec fn are_possible(protocol: Protocol, evidence: [Evidence], pulses: [Pulse]) -> Bool {
  take_turns(pulses) and every pulse in pulses {
    protocol.is_valid(pulse)
      and every time in pulse.start..pulse.end { allows(evidence, pulse.code, time) }
  }
}

// The pulses are in order. No two starts overlap, and no two pictures.
pub spec fn take_turns(pulses: [Pulse]) -> Bool {
  every j, later in pulses {
    every i in 0..j {
      pulses[i].start <= later.start
        and if pulses[i].role == later.role and later.role is :start | :picture {
          pulses[i].end <= later.start
        }
    }
  }
}

pub spec fn drives(pulse: Pulse, wire: Int, time: Int) -> Bool {
  0 <= wire < 8 and pulse.start <= time < pulse.end and is_high(pulse.code, wire)
}

// This says the same of a whole recording, in terms of its own states.
pub spec fn is_reading(
  protocol: Protocol,
  spans: [Span],
  pulses: [Pulse],
  unreadable: [Unreadable],
) -> Bool {
  take_turns(pulses)
    and (every pulse in pulses { protocol.is_valid(pulse) and fits(protocol, spans, pulse) })
    and every at, span in spans {
      is_unreadable(unreadable, span.start, span.end) or every wire in 0..8 {
        every time in span.start..span.end {
          if is_high(needed_in(protocol, spans, at), wire) {
            any pulse in pulses { drives(pulse, wire, time) }
          }
        }
      }
    }
}

// The pulse is within the recording, and uses only wires that are allowed while it's on.
pub spec fn fits(protocol: Protocol, spans: [Span], pulse: Pulse) -> Bool {
  spans.size > 0 and spans[0].start <= pulse.start and every at, span in spans {
    if overlaps(pulse, span) { (allowed_in(protocol, spans, at) & pulse.code) == pulse.code }
  }
}

pub spec fn overlaps(pulse: Pulse, span: Span) -> Bool {
  pulse.start < span.end and span.start < pulse.end
}

pub spec fn is_unreadable(unreadable: [Unreadable], start: Int, end: Int) -> Bool {
  any burst in unreadable { burst.start <= start and end <= burst.end }
}

// The glitch is in a brief state, and on wires that are in doubt there.
pub spec fn is_noise(protocol: Protocol, spans: [Span], glitch: Glitch) -> Bool {
  any at, span in spans {
    span.start <= glitch.start
      and glitch.end <= span.end
      and span.end - span.start <= protocol.glitch_ms
      and ((glitch.recorded ^ glitch.recombined) & ~in_doubt(protocol, spans, at)) == 0
  }
}

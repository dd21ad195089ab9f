// Carries what the search proves about bursts over to the recording and its glitches.
part of decoder

proof fn search_gives_a_reading(
  protocol: Protocol,
  spans: [Span],
  bursts: [Burst],
  readable: [Evidence],
  unreadable: [Unreadable],
  pulses: [Pulse],
) {
  require wires.are_in_order(spans) and are_bursts_of(bursts, protocol, spans)
  require is_explanation(protocol, readable, pulses)
  require every state in readable {
    any burst in bursts { burst.evidence.has(state) }
  }

  require every burst in bursts { search.is_accounted_for(burst, readable, unreadable) }
  claim is_reading(protocol, spans, pulses, unreadable)

  prove every state in readable {
    any at in 0..spans.size { is_evidence(state, protocol, spans, at) }
  }

  prove every pulse in pulses { explanation.fits(protocol, spans, pulse) } by {
    prove allows(readable, pulse.code, pulse.start)
    prove every at, span in spans {
      if overlaps(pulse, span) {
        allows(readable, pulse.code, max(pulse.start, span.start))
          and (allowed_in(protocol, spans, at) & pulse.code) == pulse.code
      }
    }
  }

  prove every at, span in spans {
    allowed_in(protocol, spans, at) == 0
      or is_unreadable(unreadable, span.start, span.end)
      or any state in readable { is_evidence(state, protocol, spans, at) }
  }
}

// The quiet wires on each side of an isolated pulse keep any other from reaching in or out.
proof fn none_reaches_out(protocol: Protocol, spans: [Span], pulse: Pulse) {
  require wires.are_in_order(spans) and explanation.fits(protocol, spans, pulse)
  claim stays_within(protocol, spans, pulse)
}

spec fn stays_within(protocol: Protocol, spans: [Span], pulse: Pulse) -> Bool {
  every at, span in spans {
    if bursts.is_isolated(protocol, spans, at) and overlaps(pulse, span) {
      span.start <= pulse.start and pulse.end <= span.end
    }
  }
}

spec fn end_of_first(spans: [Span], count: Int) -> Int { spans.get(count - 1)?.end else 0 }

// In the first `count` spans, `kept` has the isolated pulses, and the searched ones that are clear
// of them.
spec fn is_merged(
  protocol: Protocol,
  spans: [Span],
  count: Int,
  searched: [Pulse],
  kept: [Pulse],
) -> Bool {
  count <= spans.size
    and (every at in 0..count {
      if bursts.is_isolated(protocol, spans, at) {
        any pulse in kept { bursts.is_whole_of(pulse, spans[at]) }
      }
    })
    and (every pulse in searched {
      if pulse.start < end_of_first(spans, count) and is_clear(protocol, spans, pulse) {
        kept.has(pulse)
      }
    })
    and every pulse in kept {
      is_searched = searched.has(pulse) and is_clear(protocol, spans, pulse)
      is_alone = any at in 0..count {
        bursts.is_isolated(protocol, spans, at) and bursts.is_whole_of(pulse, spans[at])
      }

      pulse.start < end_of_first(spans, count)
        and (is_searched or (is_alone and protocol.is_valid(pulse)))
    }
}

// The pulse is never on during an isolated one.
spec fn is_clear(protocol: Protocol, spans: [Span], pulse: Pulse) -> Bool {
  every at, span in spans {
    if bursts.is_isolated(protocol, spans, at) { not overlaps(pulse, span) }
  }
}

// Putting the isolated pulses in place of the search's leaves every needed wire driven.
proof fn still_a_reading(
  protocol: Protocol,
  spans: [Span],
  searched: [Pulse],
  kept: [Pulse],
  unreadable: [Unreadable],
) {
  require wires.are_in_order(spans) and is_reading(protocol, spans, searched, unreadable)
  require explanation.take_turns(kept) and is_merged(protocol, spans, spans.size, searched, kept)
  claim is_reading(protocol, spans, kept, unreadable) and keeps_isolated(protocol, spans, kept)

  prove every pulse in searched { stays_within(protocol, spans, pulse) } by {
    none_reaches_out(protocol, spans, pulse)
  }
}

// A wire is high in the combined state just when some pulse drives it.
proof fn wire_by_wire(pulses: [Pulse], count: Int, wire: Int, time: Int) {
  require 0 <= count <= pulses.size and 0 <= wire < 8
  claim is_high(recombine.combined(pulses, count, time), wire)
    == any at in 0..count { drives(pulses[at], wire, time) }

  if count > 0 { wire_by_wire(pulses, count - 1, wire, time) }
}

proof fn noise_or_unreadable(
  protocol: Protocol,
  spans: [Span],
  pulses: [Pulse],
  unreadable: [Unreadable],
  glitch: Glitch,
) {
  require is_reading(protocol, spans, pulses, unreadable)
    and recombine.is_real(glitch, spans, pulses)
  claim is_noise(protocol, spans, glitch) or is_unreadable(unreadable, glitch.start, glitch.end)

  if spans.find_where(
    span => span.start <= glitch.start < glitch.end <= span.end and span.state == glitch.recorded
  ) is some(at) and not is_unreadable(unreadable, spans[at].start, spans[at].end) {
    doubt = bursts.in_doubt(protocol, spans, at)
    prove glitch.recombined == recombine.combined(pulses, pulses.size, glitch.start)
    prove every wire in 0..8 {
      is_high(doubt, wire) or is_high(glitch.recorded, wire) == is_high(glitch.recombined, wire)
    } by {
      wire_by_wire(pulses, pulses.size, wire, glitch.start)
    }

    differ_only_on(doubt, glitch.recorded, glitch.recombined)
  }
}

proof fn differ_only_on(doubt: u8, a: u8, b: u8) {
  require every wire in 0..8 { is_high(doubt, wire) or is_high(a, wire) == is_high(b, wire) }
  claim ((a ^ b) & ~doubt) == 0
}

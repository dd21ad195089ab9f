// What the claims say about bursts. The rules on noise and on isolated pulses are written from
// README.md, and don't use the code that applies them.
part of bursts

pub spec fn needs(evidence: [Evidence], wire: Int, time: Int) -> Bool {
  0 <= wire < 8 and any state in evidence {
    state.start <= time < state.end and is_high(state.needed, wire)
  }
}

pub spec fn allows(evidence: [Evidence], code: u8, time: Int) -> Bool {
  any state in evidence {
    state.start <= time < state.end and (state.allowed & code) == code
  }
}

// Each state begins where the one before it ends.
pub spec fn is_unbroken(evidence: [Evidence]) -> Bool {
  (every i in 1..evidence.size { evidence[i - 1].end == evidence[i].start })
    and every j in 0..evidence.size {
      every i in 0..j { evidence[i].end <= evidence[j].start }
    }
}

// The span has a valid code and length, and quiet wires on both sides.
pub spec fn is_isolated(protocol: Protocol, spans: [Span], at: Int) -> Bool {
  0 <= at < spans.size - 1
    and (at == 0 or spans[at - 1].state == 0)
    and spans[at + 1].state == 0
    and any code, valid in protocol.markers {
      code == spans[at].state and valid.shortest <= spans[at].end - spans[at].start <= valid.longest
    }
}

pub spec fn is_whole_of(pulse: Pulse, span: Span) -> Bool {
  pulse.code == span.state and pulse.start == span.start and pulse.end == span.end
}

// The wires are quiet for longer than a glitch in this span. They're low before a recording begins.
spec fn is_calm(protocol: Protocol, spans: [Span], at: Int) -> Bool {
  span = spans.get(at) else return at == -1
  span.state == 0 and (at == 0 or span.end - span.start > protocol.glitch_ms)
}

// The spans from `first` until `end` last no longer than a glitch, with more quiet on each side.
spec fn is_lone_spike(protocol: Protocol, spans: [Span], first: Int, end: Int) -> Bool {
  0 <= first < end < spans.size
    and not is_calm(protocol, spans, first)
    and spans[end - 1].end - spans[first].start <= protocol.glitch_ms
    and is_calm(protocol, spans, first - 1)
    and is_calm(protocol, spans, end)
}

pub spec fn is_in_lone_spike(protocol: Protocol, spans: [Span], at: Int) -> Bool {
  opaque
  any first in 0..=at {
    any end in at + 1..spans.size { is_lone_spike(protocol, spans, first, end) }
  }
}

// The spans between two calm ones are a lone spike together, or none of them is in one.
proof fn between_calms(protocol: Protocol, spans: [Span], first: Int, end: Int) {
  require wires.are_in_order(spans) and 0 <= first <= end < spans.size
  require is_calm(protocol, spans, first - 1) and is_calm(protocol, spans, end)
  require every at in first..end { not is_calm(protocol, spans, at) }
  claim every at in first..=end {
    is_in_lone_spike(protocol, spans, at)
      == (at < end and spans[end].start - spans[first].start <= protocol.glitch_ms)
  }
}

// The wires that README.md's rule on noise lets an explanation differ on.
pub spec fn in_doubt(protocol: Protocol, spans: [Span], at: Int) -> u8 {
  span = spans.get(at) else return 0
  if span.end - span.start > protocol.glitch_ms { return 0 }
  if is_in_lone_spike(protocol, spans, at) { return span.state }
  if is_isolated(protocol, spans, at - 1) or is_isolated(protocol, spans, at + 1) { return 0 }
  span.state ^ ((spans.get(at - 1)?.state else 0) & (spans.get(at + 1)?.state else 0))
}

// No valid pulse is brief enough to fit in a lone spike.
pub spec fn allowed_in(protocol: Protocol, spans: [Span], at: Int) -> u8 {
  if is_in_lone_spike(protocol, spans, at) { return 0 }
  (spans.get(at)?.state else 0) | in_doubt(protocol, spans, at)
}

pub spec fn needed_in(protocol: Protocol, spans: [Span], at: Int) -> u8 {
  (spans.get(at)?.state else 0) & ~in_doubt(protocol, spans, at)
}

pub spec fn is_evidence(state: Evidence, protocol: Protocol, spans: [Span], at: Int) -> Bool {
  spans.get(at) is some(span)
    and state.start == span.start
    and state.end == span.end
    and state.allowed == allowed_in(protocol, spans, at)
    and state.needed == needed_in(protocol, spans, at)
}

// The bursts hold just the spans in which a pulse may be on.
pub spec fn are_bursts_of(bursts: [Burst], protocol: Protocol, spans: [Span]) -> Bool {
  (every burst in bursts { is_activity(burst.evidence, protocol, spans) })
    and every at in 0..spans.size { is_held(bursts, protocol, spans, at) }
}

// From `start` to `end`, the wires are never all low for longer than a glitch.
pub spec fn is_never_quiet(protocol: Protocol, spans: [Span], start: Int, end: Int) -> Bool {
  every span in spans {
    if span.start < end and start < span.end {
      span.state != 0 or span.end - span.start <= protocol.glitch_ms
    }
  }
}

spec fn is_activity(evidence: [Evidence], protocol: Protocol, spans: [Span]) -> Bool {
  every state in evidence {
    state.allowed != 0 and any at in 0..spans.size { is_evidence(state, protocol, spans, at) }
  }
}

spec fn is_held(bursts: [Burst], protocol: Protocol, spans: [Span], at: Int) -> Bool {
  allowed_in(protocol, spans, at) == 0 or any burst in bursts {
    any state in burst.evidence { is_evidence(state, protocol, spans, at) }
  }
}

pub spec fn are_apart(bursts: [Burst]) -> Bool {
  (every burst in bursts { burst.start() < burst.end() }) and every j in 0..bursts.size {
    every i in 0..j { bursts[i].end() <= bursts[j].start() }
  }
}

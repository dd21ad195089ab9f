// Splits a recording into bursts of activity, which no pulse can cross, and works out what each
// state says about the pulses behind it.
import ./protocol { Protocol }
import ./pulses { Pulse }
import ./wires { Code, Span, end_of_time, is_high }

// From `start` to `end`, pulses may use only the `allowed` wires, and have to cover the `needed`
// ones. Both are the recorded state, unless that's brief enough to be noise.
pub data Evidence { start: Int, end: Int, allowed: u8, needed: u8 }
  where 0 <= start < end <= end_of_time

pub spec fn needs(evidence: [Evidence], wire: Int, time: Int) -> Bool {
  0 <= wire < 8 and any state in evidence {
    state.start <= time < state.end and is_high(state.needed, wire)
  }
}

pub spec fn allows(evidence: [Evidence], code: u8, time: Int) -> Bool {
  any state in evidence {
    state.start <= time < state.end and (state.allowed & code) == code
  }
}

// Each state begins where the one before it ends.
pub spec fn is_unbroken(evidence: [Evidence]) -> Bool {
  (every i in 1..evidence.size { evidence[i - 1].end == evidence[i].start })
    and every j in 0..evidence.size {
      every i in 0..j { evidence[i].end <= evidence[j].start }
    }
}

pub type Burst { pub readonly evidence: List<Evidence> } where evidence.size > 0
  claim is_unbroken(@evidence)

pub fn Burst.start(self) -> Int { @evidence[0].start }
pub fn Burst.end(self) -> Int { @evidence[@evidence.size - 1].end }

// The wires are low before a recording begins.
fn state_of(spans: [Span], at: Int) -> u8 { spans.get(at)?.state else 0 }

// The span has a valid code and length, and quiet wires on both sides.
pub spec fn is_isolated(protocol: Protocol, spans: [Span], at: Int) -> Bool {
  0 <= at < spans.size
    and (at == 0 or spans[at - 1].state == 0)
    and (at == spans.size - 1 or spans[at + 1].state == 0)
    and any code, valid in protocol.markers {
      code == spans[at].state and valid.shortest <= spans[at].end - spans[at].start <= valid.longest
    }
}

pub spec fn is_whole_of(pulse: Pulse, span: Span) -> Bool {
  pulse.code == span.state and pulse.start == span.start and pulse.end == span.end
}

// The wires that README.md's rule on noise lets an explanation differ on.
pub spec fn in_doubt(protocol: Protocol, spans: [Span], at: Int) -> u8 {
  span = spans.get(at) else return 0
  if span.end - span.start > protocol.glitch_ms { return 0 }
  if is_isolated(protocol, spans, at - 1) or is_isolated(protocol, spans, at + 1) { return 0 }
  span.state ^ ((spans.get(at - 1)?.state else 0) & (spans.get(at + 1)?.state else 0))
}

pub spec fn allowed_in(protocol: Protocol, spans: [Span], at: Int) -> u8 {
  (spans.get(at)?.state else 0) | in_doubt(protocol, spans, at)
}

pub spec fn needed_in(protocol: Protocol, spans: [Span], at: Int) -> u8 {
  (spans.get(at)?.state else 0) & ~in_doubt(protocol, spans, at)
}

pub spec fn is_evidence(state: Evidence, protocol: Protocol, spans: [Span], at: Int) -> Bool {
  spans.get(at) is some(span)
    and state.start == span.start
    and state.end == span.end
    and state.allowed == allowed_in(protocol, spans, at)
    and state.needed == needed_in(protocol, spans, at)
}

// The bursts hold just the spans in which a pulse may be on.
pub spec fn are_bursts_of(bursts: [Burst], protocol: Protocol, spans: [Span]) -> Bool {
  (every burst in bursts { is_activity(burst.evidence, protocol, spans) })
    and every at in 0..spans.size { is_held(bursts, protocol, spans, at) }
}

// From `start` to `end`, the wires are never all low for longer than a glitch.
pub spec fn is_never_quiet(protocol: Protocol, spans: [Span], start: Int, end: Int) -> Bool {
  every span in spans {
    if span.start < end and start < span.end {
      span.state != 0 or span.end - span.start <= protocol.glitch_ms
    }
  }
}

spec fn is_activity(evidence: [Evidence], protocol: Protocol, spans: [Span]) -> Bool {
  every state in evidence {
    state.allowed != 0 and any at in 0..spans.size { is_evidence(state, protocol, spans, at) }
  }
}

spec fn is_held(bursts: [Burst], protocol: Protocol, spans: [Span], at: Int) -> Bool {
  allowed_in(protocol, spans, at) == 0 or any burst in bursts {
    any state in burst.evidence { is_evidence(state, protocol, spans, at) }
  }
}

// Returns the span's pulse, if it's isolated.
pub fn isolated_pulse(protocol: Protocol, spans: [Span], at: Int) -> Pulse? {
  claim (result is not none) == is_isolated(protocol, spans, at)
  claim if result is some(pulse) { protocol.is_valid(pulse) and is_whole_of(pulse, spans[at]) }

  span = try spans.get(at)
  marker = try protocol.marker(span.state)
  is_alone = state_of(spans, at - 1) == 0 and state_of(spans, at + 1) == 0
  if not is_alone or not (marker.shortest <= span.end - span.start <= marker.longest) {
    return none
  }

  Pulse { role: marker.role, code: Code(span.state), start: span.start, end: span.end }
}

// In a brief state, a wire that differs from either neighbor may be a spike or a skewed edge, so it
// isn't needed. One that's high in both neighbors may have dropped out, so it's allowed.
fn evidence_of(protocol: Protocol, spans: [Span], at: Int) -> Evidence {
  claim is_evidence(result, protocol, spans, at)

  Span { start, end, state } = spans[at]
  is_trusted = end - start > protocol.glitch_ms
    or isolated_pulse(protocol, spans, at - 1) is not none
    or isolated_pulse(protocol, spans, at + 1) is not none
  if is_trusted {
    return Evidence { start, end, allowed: state, needed: state }
  }

  steady = state_of(spans, at - 1) & state_of(spans, at + 1)
  Evidence { start, end, allowed: state | steady, needed: state & steady }
}

pub spec fn are_apart(bursts: [Burst]) -> Bool {
  (every burst in bursts { burst.start() < burst.end() }) and every j in 0..bursts.size {
    every i in 0..j { bursts[i].end() <= bursts[j].start() }
  }
}

pub fn bursts_of(protocol: Protocol, spans: [Span]) -> List<Burst> {
  proved require wires.are_in_order(spans)
  claim are_apart(result) and are_bursts_of(result, protocol, spans)
  claim every burst in result { is_never_quiet(protocol, spans, burst.start(), burst.end()) }

  var bursts = List<Burst>(), current = List<Evidence>()
  for at in 0..spans.size {
    invariant are_apart(bursts) and is_unbroken(current)
    invariant current.is_empty()
      or is_never_quiet(protocol, spans, current[0].start, current[current.size - 1].end)
    invariant is_activity(current, protocol, spans)
      and every burst in bursts { is_activity(burst.evidence, protocol, spans) }
    invariant every done in 0..at {
      is_held(bursts, protocol, spans, done)
        or any state in current { is_evidence(state, protocol, spans, done) }
    }

    invariant if not current.is_empty() {
      at > 0
        and current[0].start < current[current.size - 1].end == spans[at - 1].end
        and every burst in bursts { burst.end() <= current[0].start }
    }

    invariant every burst in bursts { at > 0 and burst.end() <= spans[at - 1].end }

    evidence = evidence_of(protocol, spans, at)
    if evidence.allowed != 0 {
      current.push(evidence)
    } else if not current.is_empty() {
      bursts.push(Burst { evidence: replace(edit current, []) })
    }
  }

  if not current.is_empty() { bursts.push(Burst { evidence: current }) }
  bursts
}

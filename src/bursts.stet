// Splits a recording into bursts of activity, which no pulse can cross, and works out what each
// state says about the pulses behind it.
part burst_rules

import ./protocol { Protocol }
import ./pulses { Pulse }
import ./wires { Code, Span, end_of_time, is_high }

// From `start` to `end`, pulses may use only the `allowed` wires, and have to cover the `needed`
// ones. Both are the recorded state, unless that's brief enough to be noise.
pub data Evidence { start: Int, end: Int, allowed: u8, needed: u8 }
  where 0 <= start < end <= end_of_time

pub type Burst { pub readonly evidence: List<Evidence> } where evidence.size > 0
  claim is_unbroken(@evidence)

pub fn Burst.of(take evidence: List<Evidence>) -> Burst {
  proved require evidence.size > 0 and is_unbroken(evidence)
  claim result.evidence == old evidence

  Burst { evidence }
}

pub fn Burst.start(self) -> Int { @evidence[0].start }
pub fn Burst.end(self) -> Int { @evidence[@evidence.size - 1].end }

// Returns the valid pulse that's the whole of the burst, if there is one.
pub fn Burst.isolated_pulse(self, protocol: Protocol) -> Pulse? {
  [Evidence { start, end, needed, .. }] = @evidence else return none
  if end == end_of_time { return none }
  valid_pulse(protocol, Span { start, end, state: needed })
}

fn valid_pulse(protocol: Protocol, span: Span) -> Pulse? {
  marker = try protocol.marker(span.state)
  if not (marker.shortest <= span.end - span.start <= marker.longest) { return none }
  Pulse { role: marker.role, code: Code(span.state), start: span.start, end: span.end }
}

// The wires are low before a recording begins.
fn state_of(spans: [Span], at: Int) -> u8 { spans.get(at)?.state else 0 }

// Returns the span's pulse, if it has a valid code and length, and quiet wires on both sides.
pub fn isolated_pulse(protocol: Protocol, spans: [Span], at: Int) -> Pulse? {
  claim (result is not none) == is_isolated(protocol, spans, at)
  claim if result is some(pulse) { protocol.is_valid(pulse) and is_whole_of(pulse, spans[at]) }

  span = try spans.get(at)
  is_alone = state_of(spans, at - 1) == 0 and spans.get(at + 1)?.state == 0
  if is_alone { valid_pulse(protocol, span) } else { none }
}

// Marks the spans of any activity that's no longer than a glitch, with more quiet than that on each
// side. Left in, such a spike would keep the search from looking ahead past it.
fn lone_spikes(protocol: Protocol, spans: [Span]) -> List<Bool> {
  proved require wires.are_in_order(spans)
  claim result.size == spans.size
  claim every at, span in spans {
    result[at] == is_in_lone_spike(protocol, spans, at)
      and if result[at] { span.end - span.start <= protocol.glitch_ms }
  }

  var is_spike = List.filled(spans.size, false), first = 0
  for at, span in spans {
    // The activity that's under way began at `first`, just after a long enough quiet.
    invariant 0 <= first <= at and is_calm(protocol, spans, first - 1)
    invariant is_spike.size == spans.size and every done in 0..spans.size {
      is_spike[done] == (done < first and is_in_lone_spike(protocol, spans, done))
        and if is_spike[done] { spans[done].end - spans[done].start <= protocol.glitch_ms }
    }

    if span.state != 0 or (at > 0 and span.end - span.start <= protocol.glitch_ms) { continue }
    proof between_calms(protocol, spans, first, at)
    if first < at and span.start - spans[first].start <= protocol.glitch_ms {
      for within in first..at { is_spike[within] = true }
    }

    first = at + 1
  }

  is_spike
}

// This is the rule on noise. A lone spike counts as quiet wires. In any other brief state, a wire
// that differs from either neighbor may be a spike or a skewed edge, so it isn't needed. One that's
// high in both neighbors may be low by mistake, so it's allowed.
fn evidence_of(protocol: Protocol, spans: [Span], at: Int, is_spike: Bool) -> Evidence {
  proved require wires.are_in_order(spans) and is_spike == is_in_lone_spike(protocol, spans, at)
  claim is_evidence(result, protocol, spans, at)

  Span { start, end, state } = spans[at]
  if is_spike { return Evidence { start, end, allowed: 0, needed: 0 } }

  is_trusted = end - start > protocol.glitch_ms
    or isolated_pulse(protocol, spans, at - 1) is not none
    or isolated_pulse(protocol, spans, at + 1) is not none
  if is_trusted {
    return Evidence { start, end, allowed: state, needed: state }
  }

  steady = state_of(spans, at - 1) & state_of(spans, at + 1)
  Evidence { start, end, allowed: state | steady, needed: state & steady }
}

pub fn bursts_of(protocol: Protocol, spans: [Span]) -> List<Burst> {
  proved require wires.are_in_order(spans)
  claim are_apart(result) and are_bursts_of(result, protocol, spans)
  claim every burst in result { is_never_quiet(protocol, spans, burst.start(), burst.end()) }

  // Trials are worked out from the bursts, and a lone spike is in none.
  claim every at, span in spans {
    if is_in_lone_spike(protocol, spans, at) {
      every burst in result {
        every state in burst.evidence { state.end <= span.start or span.end <= state.start }
      }
    }
  }

  is_spike = lone_spikes(protocol, spans)
  var bursts = List<Burst>(), current = List<Evidence>()
  for at in 0..spans.size {
    invariant are_apart(bursts) and is_unbroken(current)
    invariant current.is_empty()
      or is_never_quiet(protocol, spans, current[0].start, current[current.size - 1].end)
    invariant is_activity(current, protocol, spans)
      and every burst in bursts { is_activity(burst.evidence, protocol, spans) }

    // Each span so far that a pulse could be on in is in a finished burst, or in the current one.
    invariant every done in 0..at {
      is_held(bursts, protocol, spans, done)
        or any state in current { is_evidence(state, protocol, spans, done) }
    }

    invariant if not current.is_empty() {
      at > 0
        and current[0].start < current[current.size - 1].end == spans[at - 1].end
        and every burst in bursts { burst.end() <= current[0].start }
    }

    invariant every burst in bursts { at > 0 and burst.end() <= spans[at - 1].end }

    evidence = evidence_of(protocol, spans, at, is_spike[at])
    if evidence.allowed != 0 {
      current.push(evidence)
    } else if not current.is_empty() {
      bursts.push(Burst { evidence: replace(edit current, []) })
    }
  }

  if not current.is_empty() { bursts.push(Burst { evidence: current }) }
  bursts
}

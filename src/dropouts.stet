// A wire may have dropped out if it's low for no longer than a glitch, and high on both sides,
// whatever the other wires do meanwhile.
//
// The listed pulses follow the rule on noise, which looks at one state at a time. They take a brief
// gap beside an isolated pulse to be real, as the old decoder did, and so too a wire that's briefly
// low while others change. So this searches again with every dropout open to be filled in.
import ./bursts { Burst, Evidence, are_apart, is_unbroken }
import ./order { Order }
import ./protocol { Protocol }
import ./pulses { Pulse }
import ./rivals { Rival }
import ./search
import ./wires { end_of_time, is_high }

// Gives a rival to each trial that has none yet, and that some explanation with dropouts lacks.
pub fn add_rivals(
  protocol: Protocol,
  bursts: [Burst],
  trials: [List<Pulse>],
  take found: List<Rival?>,
) -> List<Rival?> {
  proved require are_apart(bursts)
  claim result.size == old found.size
  claim every at, rival in old found {
    if rival is not none { result[at] == rival }
  }

  joined = across_dropouts(protocol, bursts)
  var all = found, end = 0
  for at, burst in joined {
    if at < end or is_unchanged(burst, bursts) { continue }

    // Most of a session is far from any such dropout, and needn't be searched twice.
    var first = at
    while first > 0 and not is_fresh_start(protocol, joined[first]) { first -= 1 }
    end = at + 1
    while end < joined.size and not is_fresh_start(protocol, joined[end]) { end += 1 }

    first_trial = trials_before(trials, joined[first].start())
    nearby = trials[first_trial..trials_before(trials, joined.get(end)?.start() else end_of_time)]
    for offset, rival in rivals_across_dropouts(protocol, joined[first..end], nearby) {
      if all[first_trial + offset] is none { all[first_trial + offset] = rival }
    }
  }

  all
}

// Returns the bursts with each possible dropout open to be filled in, which may join some of them.
fn across_dropouts(protocol: Protocol, bursts: [Burst]) -> List<Burst> {
  proved require are_apart(bursts)
  claim are_apart(result)

  var states = with_gaps(bursts)
  for wire in 0..8 { allow_dropouts(edit states, wire, protocol.glitch_ms) }

  var joined = List<Burst>(), first = 0
  for end in 0..states.size + 1 {
    invariant 0 <= first <= end and are_apart(joined)
    invariant every burst in joined {
      every later in first..states.size { burst.end() <= states[later].start }
    }

    if end < states.size and states[end].allowed != 0 { continue }
    if first < end { joined.push(Burst.of(states[first..end])) }
    first = end + 1
  }

  joined
}

// Returns the bursts' states, with the quiet ones between them.
fn with_gaps(bursts: [Burst]) -> List<Evidence> {
  proved require are_apart(bursts)
  claim is_unbroken(result)

  var states = List<Evidence>()
  for burst in bursts {
    if states.last()?.end is some(start) and start < burst.start() {
      states.push(Evidence { start, end: burst.start(), allowed: 0, needed: 0 })
    }

    states.extend(burst.evidence)
  }

  states
}

// Allows the wire wherever it may have dropped out.
fn allow_dropouts(edit states: List<Evidence>, wire: Int, glitch_ms: Int) {
  require 0 <= wire < 8
  claim states.size == old states.size and every at, state in states {
    state.start == (old states)[at].start and state.end == (old states)[at].end
  }

  var last_high: Size? = none
  for at in 0..states.size {
    if not is_high(states[at].allowed, wire) { continue }
    if last_high is some(before) and states[at].start - states[before].end <= glitch_ms {
      for low in before + 1..at { states[low].allowed |= u8(1 << wire) }
    }

    last_high = at
  }
}

fn is_unchanged(burst: Burst, bursts: [Burst]) -> Bool {
  bursts[bursts.partition_point(other => other.start() < burst.start())].evidence == burst.evidence
}

// Every explanation opens a trial with this burst and leaves it in the same phase. That costs a
// fault just if the recording's end would, so each side of it can be searched by itself.
fn is_fresh_start(protocol: Protocol, burst: Burst) -> Bool {
  burst.isolated_pulse(protocol) is some(pulse)
    and pulse.role == Order.of(protocol).first_role()
    and protocol.hides_no_other_role(pulse)
}

fn trials_before(trials: [List<Pulse>], time: Int) -> Size {
  trials.partition_point(trial => trial[0].start < time)
}

// If the wires across a dropout can't be read, no explanation has their pulses. So any trial that
// has one of them gets a rival.
fn rivals_across_dropouts(
  protocol: Protocol,
  joined: [Burst],
  trials: [List<Pulse>],
) -> List<Rival?> {
  proved require are_apart(joined)

  // Nothing is listed from this search, so it can take its shortcuts at once.
  found = search.explain(protocol, joined, patience: 0)
  lost_openings = found.unreadable.flat_map(lost => {
    trials[trials_before(trials, lost.start)..trials_before(trials, lost.end)].map(
      trial => trial[0].start
    )
  })

  rivals.rivals_of(trials, found.explanations, lost_openings)
}

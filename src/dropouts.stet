// The listed pulses take a brief gap beside an isolated pulse to be real, as the old decoder did.
// But it may be a dropout, so this searches again with such gaps open to be filled in.
import ./bursts { Burst, are_apart }
import ./order { Order }
import ./protocol { Protocol }
import ./pulses { Pulse }
import ./rivals
import ./search
import ./wires { end_of_time }

// Gives a rival to each trial that has none yet, and that some explanation across the gaps lacks.
pub fn add_rivals(
  protocol: Protocol,
  split: [Burst],
  trials: [List<Pulse>],
  take found: List<List<Pulse>?>,
) -> List<List<Pulse>?> {
  proved require are_apart(split)
  claim result.size == old found.size
  claim every at, rival in old found {
    if rival is not none { result[at] == rival }
  }

  var all = found, end = 0
  for at in 1..split.size {
    if at < end or not may_drop_out_before(protocol, split, at) { continue }

    // Most of a session is far from any such gap, and needn't be searched twice.
    var first = at
    while first > 0 and not is_fresh_start(protocol, split, first) { first -= 1 }
    end = at
    while end < split.size and not is_fresh_start(protocol, split, end) { end += 1 }

    first_trial = trials_before(trials, split[first].start())
    nearby = trials[first_trial..trials_before(trials, split.get(end)?.start() else end_of_time)]
    for offset, rival in rivals_across_gaps(protocol, split[first..end], nearby) {
      if all[first_trial + offset] is none { all[first_trial + offset] = rival }
    }
  }

  all
}

fn may_drop_out_before(protocol: Protocol, split: [Burst], at: Int) -> Bool {
  0 < at < split.size and bursts.dropout_between(protocol, split[at - 1], split[at]) is not none
}

// Every explanation opens a trial with this burst and leaves it in the same phase. That costs a
// fault just if the recording's end would, so each side of it can be searched by itself.
fn is_fresh_start(protocol: Protocol, split: [Burst], at: Int) -> Bool {
  split[at].isolated_pulse(protocol) is some(pulse)
    and pulse.role == Order.of(protocol).expected(false)[0]
    and protocol.hides_no_other_role(pulse)
    and not may_drop_out_before(protocol, split, at)
    and not may_drop_out_before(protocol, split, at + 1)
}

fn trials_before(trials: [List<Pulse>], time: Int) -> Size {
  trials.partition_point(trial => trial[0].start < time)
}

// If the wires across a gap can't be read, no explanation has their pulses. So any trial that has
// one of them gets a rival.
fn rivals_across_gaps(
  protocol: Protocol,
  split: [Burst],
  trials: [List<Pulse>],
) -> List<List<Pulse>?> {
  proved require are_apart(split)

  // Nothing is listed from this search, so it can take its shortcuts at once.
  found = search.explain(protocol, bursts.joined_across_dropouts(protocol, split), patience: 0)
  lost_openings = found.unreadable.flat_map(lost => {
    trials[trials_before(trials, lost.start)..trials_before(trials, lost.end)].map(
      trial => trial[0].start
    )
  })

  rivals.rivals_of(trials, found.explanations, lost_openings)
}

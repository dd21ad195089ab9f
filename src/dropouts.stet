// The listed pulses take a brief gap beside an isolated pulse to be real, as the old decoder did,
// and so too a wire that's briefly low while others change. But either may be a dropout, so this
// searches again with every dropout open to be filled in.
import ./bursts { Burst, are_apart }
import ./order { Order }
import ./protocol { Protocol }
import ./pulses { Pulse }
import ./rivals
import ./search
import ./wires { end_of_time }

// Gives a rival to each trial that has none yet, and that some explanation with dropouts lacks.
pub fn add_rivals(
  protocol: Protocol,
  split: [Burst],
  trials: [List<Pulse>],
  take found: List<List<Pulse>?>,
) -> List<List<Pulse>?> {
  proved require are_apart(split)
  claim result.size == old found.size
  claim every at, rival in old found {
    if rival is not none { result[at] == rival }
  }

  joined = bursts.across_dropouts(protocol, split)
  var all = found, end = 0
  for at, burst in joined {
    if at < end or is_unchanged(burst, split) { continue }

    // Most of a session is far from any such dropout, and needn't be searched twice.
    var first = at
    while first > 0 and not is_fresh_start(protocol, joined[first]) { first -= 1 }
    end = at + 1
    while end < joined.size and not is_fresh_start(protocol, joined[end]) { end += 1 }

    first_trial = trials_before(trials, joined[first].start())
    nearby = trials[first_trial..trials_before(trials, joined.get(end)?.start() else end_of_time)]
    for offset, rival in rivals_across_dropouts(protocol, joined[first..end], nearby) {
      if all[first_trial + offset] is none { all[first_trial + offset] = rival }
    }
  }

  all
}

fn is_unchanged(burst: Burst, split: [Burst]) -> Bool {
  split[split.partition_point(other => other.start() < burst.start())].evidence == burst.evidence
}

// Every explanation opens a trial with this burst and leaves it in the same phase. That costs a
// fault just if the recording's end would, so each side of it can be searched by itself.
fn is_fresh_start(protocol: Protocol, burst: Burst) -> Bool {
  burst.isolated_pulse(protocol) is some(pulse)
    and pulse.role == Order.of(protocol).expected(false)[0]
    and protocol.hides_no_other_role(pulse)
}

fn trials_before(trials: [List<Pulse>], time: Int) -> Size {
  trials.partition_point(trial => trial[0].start < time)
}

// If the wires across a dropout can't be read, no explanation has their pulses. So any trial that
// has one of them gets a rival.
fn rivals_across_dropouts(
  protocol: Protocol,
  joined: [Burst],
  trials: [List<Pulse>],
) -> List<List<Pulse>?> {
  proved require are_apart(joined)

  // Nothing is listed from this search, so it can take its shortcuts at once.
  found = search.explain(protocol, joined, patience: 0)
  lost_openings = found.unreadable.flat_map(lost => {
    trials[trials_before(trials, lost.start)..trials_before(trials, lost.end)].map(
      trial => trial[0].start
    )
  })

  rivals.rivals_of(trials, found.explanations, lost_openings)
}

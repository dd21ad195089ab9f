// The new decoder, from a recording's spans to its pulses, glitches and trials.
import ./bursts
import ./order { Order }
import ./protocol { Protocol }
import ./pulses { Pulse }
import ./recombine { Glitch }
import ./rivals
import ./search { Unreadable }
import ./trials { Trial }
import ./wires { Span }

// Each list is in order of time.
pub data Decoding {
  pulses: List<Pulse>,
  glitches: List<Glitch>,
  unreadable: List<Unreadable>,
  trials: List<Trial>,
}

// Returns the position of a recovered pulse's trial, or none if it comes before the first.
pub fn Decoding.trial_of(self, pulse: Pulse) -> Size? {
  Size.of(@trials.partition_point(trial => trial.pulses[0].place() <= pulse.place()) - 1)
}

pub fn decode(protocol: Protocol, spans: [Span]) -> Decoding {
  require wires.are_joined(spans)
  claim recombine.reproduces(spans, result.pulses, result.glitches)
  claim every glitch in result.glitches { recombine.is_real(glitch, spans, result.pulses) }
  claim every at in 0..spans.size {
    if bursts.isolated_pulse(protocol, spans, at) is some(pulse) { result.pulses.has(pulse) }
  }

  claim trials.is_grouping(result.pulses, result.trials.map(trial => trial.pulses))
  claim every trial in result.trials {
    if trial.outcome is :timed(ms) { trials.is_reaction_time(trial.pulses, ms) }
  }

  // Every rival and all the unreadable wires that the search finds reach the trials.
  spec searched = search.explain(protocol, bursts.bursts_of(protocol, spans))
  claim result.unreadable == searched.unreadable
  claim trials.are_judged(
    Order.of(protocol),
    result.trials,
    rivals.rivals_of(result.trials.map(trial => trial.pulses), searched.explanations),
    result.unreadable,
  )

  found = search.explain(protocol, bursts.bursts_of(protocol, spans))
  pulses = keeping_isolated(protocol, spans, found.explanations.simplest())
  Decoding {
    glitches: recombine.glitches(spans, pulses),
    trials: trials.assemble(Order.of(protocol), pulses, found.explanations, found.unreadable),
    unreadable: found.unreadable,
    pulses,
  }
}

// An isolated valid pulse is read as the old decoder read it, whatever the search would rather put
// in its place. The search's reading is then a rival, which makes the trial ambiguous.
fn keeping_isolated(protocol: Protocol, spans: [Span], searched: [Pulse]) -> List<Pulse> {
  var kept = List<Pulse>(), next = 0
  for at, span in spans {
    first = next
    while next < searched.size and searched[next].start < span.end { next += 1 }

    if bursts.isolated_pulse(protocol, spans, at) is some(pulse) {
      kept.push(pulse)
    } else {
      kept.extend(searched[first..next])
    }
  }

  kept
}

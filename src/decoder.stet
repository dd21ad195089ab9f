// The new decoder, from a recording's spans to its pulses, glitches and trials.
part decoder_proof

import ./bursts {
  Burst, Evidence, allowed_in, allows, are_bursts_of, bursts_of, is_evidence, is_never_quiet,
}
import ./explanation { drives, is_explanation, is_noise, is_reading, is_unreadable, overlaps }
import ./order { Order }
import ./protocol { Protocol }
import ./pulses { Pulse }
import ./recombine { Glitch }
import ./search { Unreadable }
import ./trials { Trial }
import ./wires { Span, is_high }

// What may hide trials before the first that's listed, where no trial's line can say so.
pub type BlindSpot =
  | unreadable_wires(Unreadable)
  // The search puts this start or picture under an isolated pulse.
  | hidden_opening(Pulse)

// Each list is in order of time.
pub type Decoding {
  pub readonly pulses: List<Pulse>,
  pub readonly glitches: List<Glitch>,
  pub readonly unreadable: List<Unreadable>,
  pub readonly trials: List<Trial>,
  // If there's this, trials may be missing at the beginning.
  pub readonly blind_spot: BlindSpot?,
}
  claim recombine.are_in_order(@glitches) and search.are_in_order(@unreadable)

  // Unreadable wires before the first trial are always the blind spot, and no others are.
  claim if @unreadable.first() is some(burst) and precedes_all(burst, @trials) {
    @blind_spot == some(:unreadable_wires(burst))
  } else {
    @blind_spot is not some(:unreadable_wires(_))
  }

spec fn precedes_all(burst: Unreadable, listed: [Trial]) -> Bool {
  listed.is_empty() or burst.start < listed[0].start()
}

// Returns the position of a recovered pulse's trial, or none if it comes before the first.
pub fn Decoding.trial_of(self, pulse: Pulse) -> Size? {
  Size.of(@trials.partition_point(trial => trial.pulses[0].place() <= pulse.place()) - 1)
}

// Returns the position of the last trial that has begun by this time, or none if none has.
pub fn Decoding.trial_at(self, time: Int) -> Size? {
  Size.of(@trials.partition_point(trial => trial.start() <= time) - 1)
}

pub fn decode(
  protocol: Protocol,
  spans: [Span],
  patience: Size = search.usual_patience,
) -> Decoding {
  require wires.are_joined(spans)

  // The pulses give the recording, apart from real glitches that are noise or are unreadable.
  claim recombine.reproduces(spans, result.pulses, result.glitches)
  claim every glitch in result.glitches { recombine.is_real(glitch, spans, result.pulses) }
  claim every glitch in result.glitches {
    is_noise(protocol, spans, glitch) or is_unreadable(result.unreadable, glitch.start, glitch.end)
  }

  // Finding that some activity has no explanation is only tested.
  claim every lost in result.unreadable { is_never_quiet(protocol, spans, lost.start, lost.end) }

  claim every pulse in result.pulses { protocol.is_valid(pulse) }
  claim explanation.take_turns(result.pulses)
  claim keeps_isolated(protocol, spans, result.pulses)

  claim trials.is_grouping(result.pulses, result.trials.map(trial => trial.pulses))
  claim every trial in result.trials {
    if trial.outcome is :timed(ms) { trials.is_reaction_time(trial.pulses, ms) }
  }

  // Every rival and all the unreadable wires that the search finds reach the trials.
  spec searched = search.explain(protocol, bursts_of(protocol, spans), patience)
  claim result.unreadable == searched.unreadable
  claim trials.are_judged(
    Order.of(protocol),
    result.trials,
    trials.all_rivals(
      protocol,
      bursts_of(protocol, spans),
      result.trials.map(trial => trial.pulses),
      searched.explanations,
    ),
    result.unreadable,
  )

  bursts = bursts_of(protocol, spans)
  found = search.explain(protocol, bursts, patience)
  simplest = found.explanations.simplest
  proof search_gives_a_reading(protocol, spans, bursts, found.readable, found.unreadable, simplest)

  pulses = keeping_isolated(protocol, spans, simplest)
  proof still_a_reading(protocol, spans, simplest, pulses, found.unreadable)

  glitches = recombine.glitches(spans, pulses)
  prove every glitch in glitches {
    is_noise(protocol, spans, glitch) or is_unreadable(found.unreadable, glitch.start, glitch.end)
  } by {
    noise_or_unreadable(protocol, spans, pulses, found.unreadable, glitch)
  }

  listed = trials.assemble(protocol, bursts, pulses, found.explanations, found.unreadable)
  Decoding {
    glitches,
    blind_spot: blind_spot_before(listed, found.unreadable, simplest),
    trials: listed,
    unreadable: found.unreadable,
    pulses,
  }
}

// After the first trial has opened, either of these would mark a listed trial, as unreadable or as
// ambiguous. Before it, there's none to mark.
fn blind_spot_before(listed: [Trial], unreadable: [Unreadable], searched: [Pulse]) -> BlindSpot? {
  first_trial = listed.first()?.start() else wires.end_of_time
  if unreadable.first() is some(burst) and burst.start < first_trial {
    return :unreadable_wires(burst)
  }

  opening = try searched.first_where(pulse => pulse.role is :start | :picture)
  if opening.start < first_trial { :hidden_opening(opening) } else { none }
}

// Each isolated valid pulse is recovered whole, and no other pulse is on with it.
spec fn keeps_isolated(protocol: Protocol, spans: [Span], pulses: [Pulse]) -> Bool {
  every at, span in spans {
    if bursts.is_isolated(protocol, spans, at) {
      (any pulse in pulses { bursts.is_whole_of(pulse, span) }) and every pulse in pulses {
        if overlaps(pulse, span) { bursts.is_whole_of(pulse, span) }
      }
    }
  }
}

// An isolated valid pulse is read as the old decoder read it, whatever the search would rather put
// in its place. The search's reading is then a rival, which makes the trial ambiguous.
fn keeping_isolated(protocol: Protocol, spans: [Span], searched: [Pulse]) -> List<Pulse> {
  proved require wires.are_in_order(spans) and explanation.take_turns(searched)
  proved require every pulse in searched { explanation.fits(protocol, spans, pulse) }
  claim explanation.take_turns(result) and is_merged(protocol, spans, spans.size, searched, result)

  prove every pulse in searched { stays_within(protocol, spans, pulse) }

  var kept = List<Pulse>(), next = 0
  for at, span in spans {
    invariant 0 <= next <= searched.size
      and every i, pulse in searched { (i < next) == (pulse.start < end_of_first(spans, at)) }
    invariant explanation.take_turns(kept) and is_merged(protocol, spans, at, searched, kept)

    first = next
    while next < searched.size and searched[next].start < span.end { next += 1 }

    if bursts.isolated_pulse(protocol, spans, at) is some(pulse) {
      kept.push(pulse)
    } else {
      kept.extend(searched[first..next])
    }
  }

  kept
}

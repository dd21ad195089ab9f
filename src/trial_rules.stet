// What the claims say about trials. It's written from README.md and NOTES.md, and doesn't use the
// code that follows the trial order.
part of trials

// The trials hold all the pulses, in order, apart from presses and ends before the first trial.
pub spec fn is_grouping(pulses: [Pulse], trials: [List<Pulse>]) -> Bool {
  first = pulses.find_where(pulse => pulse.role is :start | :picture) else pulses.size
  trials.flat_map(trial => trial) == pulses[first..]
    and (every trial in trials { is_one_trial(trial) })
    and every at in 1..trials.size { opens_another(trials[at - 1], trials[at][0]) }
}

spec fn is_one_trial(pulses: [Pulse]) -> Bool {
  pulses.size > 0
    and pulses[0].role is :start | :picture
    and every at in 1..pulses.size { not opens_another(pulses[..at], pulses[at]) }
}

// A start opens a trial, and so does a picture, unless only presses have come since a start.
spec fn opens_another(trial: [Pulse], next: Pulse) -> Bool {
  next.role == :start or (next.role == :picture and not awaits_picture(trial))
}

spec fn awaits_picture(trial: [Pulse]) -> Bool {
  trial.size > 0
    and trial[0].role == :start
    and every at in 1..trial.size { trial[at].role == :button }
}

// A trial lasts until the next one opens.
spec fn end_of(trials: [Trial], at: Int) -> Int {
  if trials.get(at + 1) is some(next) { next.start() } else { wires.end_of_time }
}

// Each trial has the first status in README.md's table that applies to it.
pub spec fn are_judged(
  order: Order,
  trials: [Trial],
  rivals: [Rival?],
  unreadable: [Unreadable],
) -> Bool {
  rivals.size == trials.size and every at, trial in trials {
    is_damaged = any burst in unreadable {
      trial.start() < burst.end and burst.start < end_of(trials, at)
    }

    is_judged(order, trial.pulses, trial.outcome, rivals[at] is not none, is_damaged)
  }
}

spec fn is_judged(
  order: Order,
  pulses: [Pulse],
  outcome: Outcome,
  has_rival: Bool,
  is_damaged: Bool,
) -> Bool {
  if is_damaged { return outcome is :unreadable(_) }
  if has_rival { return outcome is :ambiguous(_) }
  if is_orderly(order, pulses, 0) { return outcome is :no_press }
  if is_orderly(order, pulses, 1) { return outcome is :timed(_) }
  outcome is :out_of_order
}

// A start, a picture, this many presses and an end, apart from those that the protocol lacks.
spec fn is_orderly(order: Order, pulses: [Pulse], presses: Size) -> Bool {
  picture = if order.has_start { 1 } else { 0 }
  end = picture + presses + 1
  pulses.size == (if order.has_end { end + 1 } else { end })
    and (every at in 0..picture { pulses[at].role == :start })
    and pulses[picture].role == :picture
    and (every at in picture + 1..end { pulses[at].role == :button })
    and every at in end..pulses.size { pulses[at].role == :end }
}

// No reaction time is ever taken from one of several pictures or presses.
pub spec fn is_reaction_time(pulses: [Pulse], ms: Int) -> Bool {
  (any picture in pulses { picture.role == :picture })
    and (any press in pulses { press.role == :button })
    and every picture in pulses {
      every press in pulses {
        if picture.role == :picture and press.role == :button { ms == press.start - picture.start }
      }
    }
}

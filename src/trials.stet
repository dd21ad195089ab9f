// Assembles pulses into trials, and decides which trials get a reaction time.
part trial_rules

import ./bursts { Burst, are_apart }
import ./dropouts
import ./order { Order, Progress }
import ./protocol { Protocol }
import ./pulses { Pulse, Role }
import ./rivals { Rival }
import ./search { Explanations, Unreadable }
import ./wires

// A press that begins with the picture is ranked before it, so it's never a reaction.
pub type ReactionTime = Int where it > 0

pub type Outcome =
  | timed(ReactionTime)
  | no_press
  | out_of_order
  | ambiguous(Rival)
  | unreadable(Unreadable)

pub data Trial { pulses: List<Pulse>, outcome: Outcome } where pulses.size > 0

pub fn Trial.start(self) -> Int { @pulses[0].start }

pub fn Trial.is_accepted(self) -> Bool { @outcome is :timed(_) | :no_press }

pub fn Trial.reaction_time(self) -> ReactionTime? {
  if @outcome is :timed(ms) { ms } else { none }
}

// The pulses are in order.
pub fn assemble(
  protocol: Protocol,
  bursts: [Burst],
  pulses: [Pulse],
  explanations: Explanations,
  unreadable: [Unreadable],
) -> List<Trial> {
  proved require search.are_in_order(unreadable) and are_apart(bursts)
  claim is_grouping(pulses, result.map(trial => trial.pulses))
  claim are_judged(
    Order.of(protocol),
    result,
    all_rivals(protocol, bursts, result.map(trial => trial.pulses), explanations),
    unreadable,
  )
  claim every trial in result {
    if trial.outcome is :timed(ms) { is_reaction_time(trial.pulses, ms) }
  }

  order = Order.of(protocol)
  groups = group(order, pulses)
  rivals_found = all_rivals(protocol, bursts, groups, explanations)
  List.filled_by(groups.size, at => {
    next_trial = groups.get(at + 1).map(next => next[0].start) else wires.end_of_time
    damage = first_between(unreadable, groups[at][0].start, next_trial)
    Trial { pulses: groups[at], outcome: judge(order, groups[at], rivals_found[at], damage) }
  })
}

// Returns a second explanation of each trial that has one, whether or not it needs a dropout.
pub fn all_rivals(
  protocol: Protocol,
  bursts: [Burst],
  trials: [List<Pulse>],
  explanations: Explanations,
) -> List<Rival?> {
  proved require are_apart(bursts)

  // Allowing for dropouts never takes a second explanation away.
  claim every at, rival in rivals.rivals_of(trials, explanations) {
    if rival is not none { at < result.size and result[at] == rival }
  }

  dropouts.add_rivals(protocol, bursts, trials, rivals.rivals_of(trials, explanations))
}

// Presses and ends that come before the first trial belong to none.
fn group(order: Order, pulses: [Pulse]) -> List<List<Pulse>> {
  claim is_grouping(pulses, result)

  var groups = List<List<Pulse>>(), progress = Progress {}
  for at, pulse in pulses {
    invariant is_grouping(pulses[..at], groups)
    invariant progress.awaits_picture == (groups.last() is some(trial) and awaits_picture(trial))

    step = order.step(progress, pulse.role)
    progress = step.next
    if step.opens_trial { groups.push([]) }
    if edit groups.last() is some(trial) { trial.push(pulse) }
  }

  groups
}

fn first_between(unreadable: [Unreadable], start: Int, end: Int) -> Unreadable? {
  proved require search.are_in_order(unreadable)
  claim (result is not none) == any burst in unreadable { start < burst.end and burst.start < end }

  burst = try unreadable.get(unreadable.partition_point(burst => burst.end <= start))
  if burst.start < end { burst } else { none }
}

fn judge(order: Order, pulses: [Pulse], rival: Rival?, damage: Unreadable?) -> Outcome {
  claim is_judged(order, pulses, result, rival is not none, damage is not none)
  claim if result is :timed(ms) { is_reaction_time(pulses, ms) }

  if damage is some(burst) { return :unreadable(burst) }
  if rival is some(other) { return :ambiguous(other) }
  if has_roles(pulses, order.expected(false)) { return :no_press }
  if not has_roles(pulses, order.expected(true)) { return :out_of_order }

  picture = if order.has_start { 1 } else { 0 }
  :timed(pulses[picture + 1].start - pulses[picture].start)
}

fn has_roles(pulses: [Pulse], roles: [Role]) -> Bool {
  pulses.size == roles.size and every at in 0..roles.size { pulses[at].role == roles[at] }
}

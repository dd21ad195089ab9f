// Assembles pulses into trials, and decides which trials get a reaction time.
import ./lattice { Explanations }
import ./order { Order, Progress }
import ./pulses { Pulse, Role }
import ./rivals
import ./search { Unreadable }
import ./wires

// A press that begins with the picture is ranked before it, so it's never a reaction.
pub type ReactionTime = Int where it > 0

pub type Outcome =
  | timed(ReactionTime)
  | no_press
  | out_of_order
  | ambiguous(rival: List<Pulse>)
  | unreadable(Unreadable)

pub data Trial { pulses: List<Pulse>, outcome: Outcome } where pulses.size > 0

pub fn Trial.start(self) -> Int { @pulses[0].start }

pub fn Trial.is_accepted(self) -> Bool { @outcome is :timed(_) | :no_press }

pub fn Trial.reaction_time(self) -> ReactionTime? {
  if @outcome is :timed(ms) { ms } else { none }
}

// The pulses and the unreadable bursts are in order.
pub fn assemble(
  order: Order,
  pulses: [Pulse],
  explanations: Explanations,
  unreadable: [Unreadable],
) -> List<Trial> {
  groups = group(order, pulses)
  rivals_found = rivals.rivals_of(groups, explanations)
  List.filled_by(groups.size, at => {
    next_trial = groups.get(at + 1).map(next => next[0].start) else wires.end_of_time
    damage = first_between(unreadable, groups[at][0].start, next_trial)
    Trial { pulses: groups[at], outcome: judge(order, groups[at], rivals_found[at], damage) }
  })
}

// Presses and ends that come before the first trial belong to none.
fn group(order: Order, pulses: [Pulse]) -> List<List<Pulse>> {
  var groups = List<List<Pulse>>(), progress = Progress {}
  for pulse in pulses {
    step = order.step(progress, pulse.role)
    progress = step.next
    if step.opens_trial { groups.push([]) }
    if edit groups.last() is some(trial) { trial.push(pulse) }
  }

  groups
}

fn first_between(unreadable: [Unreadable], start: Int, end: Int) -> Unreadable? {
  burst = try unreadable.get(unreadable.partition_point(burst => burst.start < start))
  if burst.start < end { burst } else { none }
}

fn judge(order: Order, pulses: [Pulse], rival: List<Pulse>?, damage: Unreadable?) -> Outcome {
  claim (result is :ambiguous(_)) == (rival is not none and damage is none)
  claim (result is :timed(_))
    == (rival is none and damage is none and has_roles(pulses, order.expected(true)))

  // No reaction time is ever taken from one of several pictures or presses.
  claim if result is :timed(ms) {
    (any picture in pulses { picture.role == :picture })
      and (any press in pulses { press.role == :button })
      and every picture in pulses {
        every press in pulses {
          if picture.role == :picture and press.role == :button {
            ms == press.start - picture.start
          }
        }
      }
  }

  if damage is some(burst) { return :unreadable(burst) }
  if rival is some(other) { return :ambiguous(other) }
  if has_roles(pulses, order.expected(false)) { return :no_press }
  if not has_roles(pulses, order.expected(true)) { return :out_of_order }

  picture = if order.has_start { 1 } else { 0 }
  :timed(pulses[picture + 1].start - pulses[picture].start)
}

fn has_roles(pulses: [Pulse], roles: [Role]) -> Bool {
  pulses.size == roles.size and every at in 0..roles.size { pulses[at].role == roles[at] }
}

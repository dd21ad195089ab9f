// Within an isolated pulse, drops the explanations that can't change the answer.
part of search

type Contender { id: StateId, state: State, trail: Trail, faults: Int }

// This is called once all the candidates that begin at `now` have been tried. It returns the next
// time at which one is worth trying.
fn thin(edit sweep: Sweep, now: Int, edit budget: Budget) -> Int {
  claim identical(sweep.states, old sweep.states)
  claim every entry in sweep.entries { (old sweep.entries).has(entry) }

  var contenders = sweep.entries.map(entry => {
    state = sweep.states.key_at(entry.id)
    trail = state.trail else panic("each explanation of an isolated pulse has a trail")
    Contender { id: entry.id, state, trail, faults: entry.best.faults }
  })

  // Of two that could replace each other, the older one stays, so that the sweep comes to rest.
  contenders.sort_by_int(contender => contender.trail.last_onset)

  var kept = List<Contender>()
  for contender in contenders {
    budget.spend(kept.size / comparisons_per_step)
    if kept.any(other => other.can_replace(contender)) { continue }
    kept.retain(other => not contender.can_replace(other))
    kept.push(contender)
  }

  ids = Set.of(kept.map(contender => contender.id))
  sweep.entries.retain(entry => ids.has(entry.id))
  kept.map(contender => contender.next_chance(now)).min() else end_of_time
}

const comparisons_per_step = 16

// The wires will be covered, whatever follows.
fn Contender.is_settled(self) -> Bool { @trail.is_held or @state.due == candidates.nothing_due }

// Whatever follows the other could follow this one, and be either better or just as telling.
fn Contender.can_replace(self, other: Contender) -> Bool {
  @state.progress == other.state.progress
    and (@faults < other.faults or (@faults == other.faults and @trail.stands_for(other.trail)))
    and @state.start.earliest_end <= other.state.start.earliest_end
    and @state.picture.earliest_end <= other.state.picture.earliest_end
    and (@is_settled() or (not other.is_settled() and @state.covers_as_much_as(other.state)))
}

fn State.covers_as_much_as(self, other: State) -> Bool {
  every wire in 0..8 {
    @due[wire] >= other.due[wire]
      and max(@due[wire], @start.may_hold_until(wire)) >= other.start.may_hold_until(wire)
      and max(@due[wire], @picture.may_hold_until(wire)) >= other.picture.may_hold_until(wire)
  }
}

fn Ongoing.may_hold_until(self, wire: Int) -> Int {
  if is_high(@code, wire) { @latest_end } else { 0 }
}

// A settled explanation gains nothing by taking a pulse any later than it first could.
fn Contender.next_chance(self, now: Int) -> Int {
  if not @is_settled() or @trail.last_onset == now { return now + 1 }
  ends = [@state.start.earliest_end, @state.picture.earliest_end]
  ends.filter(end => end > now).min() else end_of_time
}

// Finds all the explanations of a recording that have the fewest faults in the trial order.
//
// It takes the candidate pulses in order, and tries each explanation so far with and without the
// next one. Explanations that have the same future are merged, and only their best are kept.
import ./bursts { Burst, are_apart }
import ./candidates { Budget, Candidate, Due, Puzzle, Trouble }
import ./lattice { Explanations, Lattice, NodeId }
import ./order { Order, Progress, largest_comeback }
import ./protocol { Protocol }
import ./wires { end_of_time, is_high }

// All that an explanation's future depends on.
type State {
  progress: Progress,
  due: Due = candidates.nothing_due,
  start: Ongoing = Ongoing {},
  picture: Ongoing = Ongoing {},
}

// The latest start or picture has to end before the next one begins, so it counts as covering its
// wires only for as long as it's known to last. What no longer matters is 0, so that states merge.
type Ongoing { earliest_end: Int = 0, latest_end: Int = 0, code: u8 = 0 }

// No start or picture begins before this time, so the ongoing ones may last until then.
fn State.advance(edit self, puzzle: Puzzle, time: Int) {
  @start.advance(puzzle, time, edit @due)
  @picture.advance(puzzle, time, edit @due)
}

fn Ongoing.advance(edit self, puzzle: Puzzle, time: Int, edit due: Due) {
  if @earliest_end <= time { @earliest_end = 0 }
  if @code == 0 { return }
  if @earliest_end == 0 {
    cover(edit due, puzzle.due_after(@code, min(time, @latest_end)))
  }

  if every wire in 0..8 { not is_high(@code, wire) or due[wire] >= @latest_end } {
    self = Ongoing { earliest_end: @earliest_end }
  }
}

fn cover(edit due: Due, due_after: Due) {
  for wire in 0..8 { due[wire] = max(due[wire], due_after[wire]) }
}

// The best explanations that reach a state, which all have the same number of faults.
type Best { faults: Int, node: NodeId }

type Frontier = Map<State, Best>

pub data Unreadable { start: Int, end: Int, trouble: Trouble }

pub spec fn are_in_order(unreadable: [Unreadable]) -> Bool {
  (every burst in unreadable { burst.start < burst.end }) and every j in 0..unreadable.size {
    every i in 0..j { unreadable[i].end <= unreadable[j].start }
  }
}

// The explanations have no pulses in the unreadable bursts.
pub data Found { explanations: Explanations, unreadable: List<Unreadable> }

pub fn explain(protocol: Protocol, bursts: [Burst]) -> Found {
  proved require are_apart(bursts)
  claim are_in_order(result.unreadable)

  var search = Search { order: Order.of(protocol), lattice: Lattice.new() }
  var frontier = Frontier(), unreadable = List<Unreadable>()
  frontier[State { progress: Progress {} }] = Best { faults: 0, node: lattice.no_pulses }

  for at, burst in bursts {
    invariant are_in_order(unreadable)
    invariant every lost in unreadable { at > 0 and lost.end <= bursts[at - 1].end() }

    frontier = search.after_burst(protocol, burst, frontier) catch trouble {
      unreadable.push(Unreadable { start: burst.start(), end: burst.end(), trouble })
      search.after_losing_track(frontier)
    }

    search.collect_garbage(edit frontier)
  }

  Found { explanations: search.finish(frontier), unreadable }
}

type Search { order: Order, lattice: Lattice, nodes_last_kept: Size = 0 }

// Only explanations within `largest_comeback` of the best can matter, but the best isn't known in
// advance. So this guesses a limit on the faults, and raises it until it's high enough.
fn Search.after_burst(edit self, protocol: Protocol, burst: Burst, before: Frontier) -> Frontier {
  var budget = Budget.for_burst(burst)
  puzzle = Puzzle.of(protocol, burst, edit budget)
  faults_before = fewest_faults(before) else panic("some explanation has come this far")
  nodes_before = @lattice.nodes.size

  var limit = faults_before + largest_comeback
  loop {
    var attempt = Attempt { limit }
    var after = @try_candidates(puzzle, before, edit attempt, edit budget)
    if fewest_faults(after) is some(fewest) {
      if fewest + largest_comeback <= limit or not attempt.has_met_limit {
        after.retain((_, best) => best.faults <= fewest + largest_comeback)
        return after
      }

      limit = fewest + largest_comeback
    } else {
      if not attempt.has_met_limit { fail Trouble.no_fit }
      limit += limit - faults_before
    }

    @lattice.roll_back(nodes_before)
  }
}

type Attempt { limit: Int, has_met_limit: Bool = false }

// Returns the explanations that cover the whole burst within the attempt's limit.
fn Search.try_candidates(
  edit self,
  puzzle: Puzzle,
  before: Frontier,
  edit attempt: Attempt,
  edit budget: Budget,
) -> Frontier {
  var frontier = Frontier()
  for state, best in before { frontier[State { ..state, due: puzzle.due() }] = best }

  for candidate in puzzle.candidates {
    budget.spend(frontier.size)
    frontier = @try_candidate(puzzle, candidate, frontier, edit attempt)
  }

  var covered = Frontier()
  for earlier, best in frontier {
    var state = copy earlier
    state.advance(puzzle, end_of_time)
    if state.due == candidates.nothing_due {
      @offer(edit covered, State { progress: state.progress }, best)
    }
  }

  covered
}

fn Search.try_candidate(
  edit self,
  puzzle: Puzzle,
  candidate: Candidate,
  before: Frontier,
  edit attempt: Attempt,
) -> Frontier {
  Candidate { pulse, earliest_end } = candidate
  due_after = puzzle.due_after(pulse.code, earliest_end)

  var after = Frontier()
  for earlier, best in before {
    var state = earlier
    state.advance(puzzle, pulse.start)

    // No later pulse can cover a wire that was due before this one.
    if state.due.any(time => time < pulse.start) { continue }
    @offer(edit after, state, best)

    if pulse.role.is_exclusive() {
      edit ongoing = if pulse.role == :start { state.start } else { state.picture }
      if ongoing.earliest_end != 0 { continue }
      ongoing = Ongoing { earliest_end, latest_end: pulse.end, code: pulse.code }
    }

    step = @order.step(state.progress, pulse.role)
    faults = best.faults + step.faults
    if faults > attempt.limit {
      attempt.has_met_limit = true
      continue
    }

    state.progress = step.next
    cover(edit state.due, due_after)

    node = @lattice.add(:then(best.node, pulse, step.opens_trial))
    @offer(edit after, state, Best { faults, node })
  }

  after
}

fn Search.offer(edit self, edit frontier: Frontier, state: State, offered: Best) {
  edit best = frontier.get_or_insert(state, offered)
  best = @better(best, offered)
}

// A tie keeps both, since that's what makes a trial ambiguous.
fn Search.better(edit self, a: Best, b: Best) -> Best {
  if a.faults != b.faults {
    return if a.faults < b.faults { a } else { b }
  }

  if a.node == b.node { return a }
  Best { faults: a.faults, node: @lattice.add(:either(a.node, b.node)) }
}

fn fewest_faults(frontier: Frontier) -> Int? { frontier.map((_, best) => best.faults).min() }

fn Search.after_losing_track(edit self, before: Frontier) -> Frontier {
  var after = Frontier()
  for state, best in before {
    @offer(edit after, State { progress: Progress { ..state.progress, is_lost: true } }, best)
  }

  after
}

// Most nodes belong to explanations that have since been dropped.
fn Search.collect_garbage(edit self, edit frontier: Frontier) {
  if @lattice.nodes.size <= 2 * @nodes_last_kept { return }

  nodes = @lattice.keep_only(frontier.map((_, best) => best.node))
  for at, entry in frontier.entry_list() {
    frontier[entry.key] = Best { ..entry.value, node: nodes[at] }
  }

  @nodes_last_kept = @lattice.nodes.size
}

fn Search.finish(take self, frontier: Frontier) -> Explanations {
  var search = self, overall: Best? = none
  for state, best in frontier {
    finished = Best { ..best, faults: best.faults + search.order.faults_at_finish(state.progress) }
    overall = search.better(overall else finished, finished)
  }

  root = overall?.node else panic("some explanation has reached the end")
  (take search.lattice).finish(root)
}

// Finds all the explanations of a recording that have the fewest faults in the trial order.
//
// A search walks through the bursts in order. From the smallest part to the largest:
// - Within a burst, the *sweep* (search_sweep.stet) has the explanations that are under way. It
//   takes the candidate pulses in order, and tries each explanation with and without the next one.
//   Those that have the same future are merged, and only their best are kept. The ones that cover
//   the whole burst become the *frontier*, from which the next burst's sweep begins.
// - The *lattice* (lattice.stet) has the explanations' pulses. A sweep or a frontier only names
//   its nodes, each of which stands for a set of explanations.
// - A *leg* (search_legs.stet) is a run of bursts. At its end, the lattice is cut down to the
//   simplest explanation of each node in the frontier, since one of those will be listed.
// - A *piece* (pieces.stet) is a copy of what the lattice held of one leg before that cut. It leads
//   from the leg's first frontier, its entries, to its last, its exits. rivals.stet follows the
//   pieces to find second explanations. One that there's no room to keep is made again for that, by
//   the same walk.
part search_legs, search_proof, search_sweep, search_thinning

import ./bursts { Burst, Evidence, allows, are_apart, needs }
import ./candidates { Budget, Candidate, Due, Puzzle, Trouble }
import ./explanation { are_possible, drives, is_explanation }
import ./lattice { Lattice, NodeId, followed_by }
import ./lookalikes { Lookalikes, Trail }
import ./order { Order, Progress }
import ./outlook { Outlook }
import ./pieces { Junctions, Piece }
import ./protocol { Protocol }
import ./pulses { Pulse, Role }
import ./wires { end_of_time, is_high }

// All that an explanation's future depends on.
type State {
  progress: Progress,
  due: Due = candidates.nothing_due,
  start: Ongoing = Ongoing {},
  picture: Ongoing = Ongoing {},
  // This is only kept within an isolated pulse, and only to take shortcuts.
  trail: Trail? = none,
}

// The latest start or picture has to end before the next one begins, so it counts as covering its
// wires only for as long as it's known to last. What no longer matters is 0, so that states merge.
type Ongoing { earliest_end: Int = 0, latest_end: Int = 0, code: u8 = 0 }

// No start or picture begins before this time, so the ongoing ones may last until then.
fn State.advance(edit self, puzzle: Puzzle, time: Int) {
  proved require time >= 0
  claim has_advanced(puzzle.evidence, old self, self, time)

  @start.advance(puzzle, time, edit @due)
  @picture.advance(puzzle, time, edit @due)
}

fn Ongoing.advance(edit self, puzzle: Puzzle, time: Int, edit due: Due) {
  if @earliest_end <= time { @earliest_end = 0 }
  if @code == 0 { return }
  if @earliest_end == 0 {
    cover(edit due, puzzle.due_after(@code, min(time, @latest_end)))
  }

  if every wire in 0..8 { not is_high(@code, wire) or due[wire] >= @latest_end } {
    self = Ongoing { earliest_end: @earliest_end }
  }
}

fn cover(edit due: Due, due_after: Due) {
  for wire in 0..8 { due[wire] = max(due[wire], due_after[wire]) }
}

// The best explanations that reach a state, which all have the same number of faults.
type Best { faults: Int, node: NodeId }

// Between bursts, a state is just its progress.
type Frontier = Map<Progress, Best>

fn nodes_of(frontier: Frontier) -> List<NodeId> { frontier.map((_, best) => best.node) }

pub data Unreadable { start: Int, end: Int, trouble: Trouble }

pub spec fn are_in_order(unreadable: [Unreadable]) -> Bool {
  (every burst in unreadable { burst.start < burst.end }) and every j in 0..unreadable.size {
    every i in 0..j { unreadable[i].end <= unreadable[j].start }
  }
}

// The explanations have no pulses in the unreadable bursts. For the proofs, `readable` has the
// states of all the others.
pub data Found {
  explanations: Explanations,
  unreadable: List<Unreadable>,
  readable: ProofOnly<List<Evidence>>,
}

// The search takes shortcuts on a burst that needs more steps than this without them. They never
// change a trial's status, but can change which of several equally simple explanations is listed.
pub const usual_patience = 50_000

// However long a recording is, its legs keep only this many nodes, which is about 60 MB.
pub const usual_room = 2_000_000

pub fn explain(
  protocol: Protocol,
  bursts: [Burst],
  patience: Size = usual_patience,
  room: Size = usual_room,
) -> Found {
  proved require are_apart(bursts)
  claim are_in_order(result.unreadable)
  claim every lost in result.unreadable {
    any burst in bursts { is_all_of(lost, burst) }
  }

  claim is_explanation(protocol, result.readable, result.explanations.simplest)
  claim every state in result.readable {
    any burst in bursts { burst.evidence.has(state) }
  }

  claim every burst in bursts { is_accounted_for(burst, result.readable, result.unreadable) }
  claim nodes_kept(result.explanations.legs) <= room

  task = Task { protocol, bursts, outlooks: outlook.after_each(protocol, bursts), patience }
  var search = Search.new(task), legs = Legs { room }, frontier = Frontier()
  frontier[Progress {}] = Best { faults: 0, node: lattice.no_pulses }
  while not search.is_done() {
    // Each node that a leg keeps comes out of the room.
    invariant search.is_on_course(frontier) and nodes_kept(legs.all) + legs.room == room

    legs.add(search.next_leg(edit frontier))
  }

  first_node = search.lattice.nodes.size
  root = search.finish(frontier)
  simplest = search.lattice.simplest(root)
  ending = Piece.of(search.lattice, first_node, nodes_of(frontier), [root])
  Found {
    readable: search.readable,
    unreadable: take search.unreadable,
    explanations: Explanations { simplest, task, legs: take legs.all, ending },
  }
}

// All that a search is given. There's an outlook from the end of each burst.
type Task { protocol: read Protocol, bursts: [Burst], outlooks: List<Outlook>, patience: Size }
  claim are_apart(@bursts)

// For the proofs, `readable` has the states of the bursts that have been explained so far.
type Search {
  task: read Task,
  order: Order,
  lattice: Lattice,
  bursts_done: Size = 0,
  unreadable: List<Unreadable> = [],
  // The starts of the bursts that are known to outlast the task's patience.
  hard_bursts: Set<Int> = Set(),
  readable: ProofOnly<List<Evidence>> = proof_only([]),
}

fn Search.new(task: Task) -> Search {
  Search { task, order: Order.of(task.protocol), lattice: Lattice.new() }
}

fn Search.is_done(self) -> Bool { @bursts_done == @task.bursts.size }

// Takes the frontier through the bursts that are left, or until the lattice has more than
// `max_nodes`. Returns the piece of the lattice that leads from the old frontier to the new one.
fn Search.walk(edit self, edit frontier: Frontier, max_nodes: Int = Int.max_value()) -> Piece {
  proved require @is_on_course(frontier)
  claim @is_on_course(frontier)

  (first_node, entries) = (@lattice.nodes.size, nodes_of(frontier))
  while not @is_done() and @lattice.nodes.size <= max_nodes {
    invariant @is_on_course(frontier)

    burst = @task.bursts[@bursts_done]
    frontier = @after_burst(burst, frontier, @task.outlooks[@bursts_done]) catch trouble {
      @unreadable.push(Unreadable { start: burst.start(), end: burst.end(), trouble })
      @after_losing_track(frontier)
    }

    @bursts_done += 1
  }

  Piece.of(@lattice, first_node, entries, nodes_of(frontier))
}

fn Search.after_burst(edit self, burst: Burst, before: Frontier, ahead: Outlook) -> Frontier {
  proved require @explains_all(before) and every state in @readable { state.end <= burst.start() }
  claim if succeeds {
    @readable == old @readable + burst.evidence and @explains_all(result)
  } else {
    @readable == old @readable and @explains_all(before)
  }

  patience = if @hard_bursts.has(burst.start()) { 0 } else { @task.patience }
  @try_burst(burst, before, Outlook.blind(), none, Budget { steps: patience }) catch :tangled {
    @hard_bursts.add(burst.start())
    within = burst.isolated_pulse(@task.protocol).map(pulse => Lookalikes.of(@task.protocol, pulse))
    budget = if within is none { Budget.for_burst(burst) } else { candidates.isolated_pulse_budget }
    @try_burst(burst, before, ahead, within, budget)
  }
}

// Only explanations that could still catch up with the best can matter, but the best isn't known in
// advance. So this guesses a limit on the faults, and raises it until it's high enough.
fn Search.try_burst(
  edit self,
  burst: Burst,
  before: Frontier,
  ahead: Outlook,
  within: Lookalikes?,
  allowed: Budget,
) -> Frontier {
  proved require @explains_all(before) and every state in @readable { state.end <= burst.start() }
  claim if succeeds {
    @readable == old @readable + burst.evidence and @explains_all(result)
  } else {
    @readable == old @readable and @explains_all(before)
  }

  var budget = allowed
  puzzle = Puzzle.of(@task.protocol, burst, edit budget, within)
  faults_before = fewest_faults(before) else panic("some explanation has come this far")
  nodes_before = @lattice.nodes.size

  var limit = faults_before + ahead.least_setback()
  loop {
    var attempt = Attempt { limit }
    var after = @try_candidates(puzzle, before, edit attempt, edit budget)
    if after.map((progress, best) => best.faults + ahead.setback(progress)).min() is some(most) {
      if most <= limit or not attempt.has_met_limit {
        after.retain((_, best) => best.faults <= most)
        @readable = proof_only(@readable + burst.evidence)
        return after
      }

      limit = most
    } else {
      if not attempt.has_met_limit { fail Trouble.no_fit }
      limit += max(limit - faults_before, 1)
    }

    @lattice.roll_back(nodes_before)
  }
}

type Attempt { limit: Int, has_met_limit: Bool = false }

// Returns the explanations that cover the whole burst within the attempt's limit.
fn Search.try_candidates(
  edit self,
  puzzle: Puzzle,
  before: Frontier,
  edit attempt: Attempt,
  edit budget: Budget,
) -> Frontier {
  proved require @explains_all(before) and candidates.are_in_order(puzzle.candidates)
  proved require every candidate in puzzle.candidates {
    candidate.is_fit(@task.protocol, puzzle.evidence)
      and every state in @readable { state.end <= candidate.pulse.start }
  }

  claim (old @lattice.paths).is_prefix_of(@lattice.paths)
  claim if succeeds {
    explain_all(@task.protocol, @readable + puzzle.evidence, @lattice.paths, result)
  }

  spec goal = @goal(puzzle)
  var sweep = Sweep {}
  for progress, best in before {
    invariant are_under_way(goal, @lattice.paths, sweep, onset(puzzle, 0))

    trail = puzzle.lookalikes.map(_ => Trail.new(progress))
    state = State { progress, due: puzzle.due(), trail }
    proof beginning(goal, @lattice.paths[best.node], state, onset(puzzle, 0))
    sweep.push(state, best)
  }

  var next_chance = 0
  for at, candidate in puzzle.candidates {
    invariant are_under_way(goal, @lattice.paths, sweep, onset(puzzle, at))

    now = candidate.pulse.start
    if now >= next_chance {
      budget.spend(sweep.entries.size)
      @try_candidate(puzzle, candidate, edit sweep, edit attempt)
      if puzzle.lookalikes is not none and puzzle.candidates.get(at + 1)?.pulse.start != now {
        next_chance = thin(edit sweep, now, edit budget)
      }

      sweep.forget_old_states()
    }

    proof all_waiting(goal, @lattice.paths, sweep, now, onset(puzzle, at + 1))
  }

  spec paths = @lattice.paths
  var covered = Frontier()
  for Entry { id, best } in sweep.entries {
    invariant paths.is_prefix_of(@lattice.paths)

    var state = copy sweep.states.key_at(id)
    spec earlier = state
    state.advance(puzzle, end_of_time)
    if state.due == candidates.nothing_due {
      proof advancing(goal, paths[best.node], earlier, state, end_of_time)
      proof finishing(goal, paths[best.node], state, end_of_time)
      @offer(edit covered, state.progress, best)
    }
  }

  covered
}

fn Search.try_candidate(
  edit self,
  puzzle: Puzzle,
  candidate: Candidate,
  edit sweep: Sweep,
  edit attempt: Attempt,
) {
  proved require candidate.is_fit(@task.protocol, puzzle.evidence)
  proved require are_under_way(@goal(puzzle), @lattice.paths, sweep, candidate.pulse.start)
  claim (old @lattice.paths).is_prefix_of(@lattice.paths)
  claim are_under_way(@goal(puzzle), @lattice.paths, sweep, candidate.pulse.start)

  Candidate { pulse, earliest_end } = candidate
  spec goal = @goal(puzzle)
  spec paths = @lattice.paths
  due_after = puzzle.due_after(pulse.code, earliest_end)

  spec states = sweep.states.keys()
  before = replace(edit sweep.entries, [])
  sweep.entries.reserve(2 * before.size)
  for earlier in before {
    invariant paths.is_prefix_of(@lattice.paths) and states.is_prefix_of(sweep.states.keys())
    invariant are_under_way(goal, @lattice.paths, sweep, pulse.start)

    best = earlier.best
    var id = earlier.id
    if sweep.states.value_at(id).steady_until <= pulse.start {
      id = sweep.advanced(id, puzzle, pulse.start) else continue
      proof advancing(
        goal,
        paths[best.node],
        states[earlier.id],
        sweep.states.keys()[id],
        pulse.start,
      )
    }

    prove is_under_way(goal, paths[best.node], sweep.states.keys()[id], pulse.start)
    prove every wire in 0..8 { pulse.start <= sweep.states.keys()[id].due[wire] }
    @enter(edit sweep, Entry { id, best })
    prove are_under_way(goal, @lattice.paths, sweep, pulse.start)

    advanced = sweep.states.key_at(id)
    if pulse.role == :start and advanced.start.earliest_end != 0 { continue }
    if pulse.role == :picture and advanced.picture.earliest_end != 0 { continue }

    step = @order.step(advanced.progress, pulse.role)
    var trail = advanced.trail
    if puzzle.lookalikes is some(within) and advanced.trail is some(so_far) {
      trail = so_far.after(pulse, step.opens_trial, within) else continue
    }

    faults = best.faults + step.faults
    if faults > attempt.limit {
      attempt.has_met_limit = true
      continue
    }

    var state = State { ..advanced, progress: step.next, trail }
    if pulse.role.is_exclusive() {
      edit ongoing = if pulse.role == :start { state.start } else { state.picture }
      ongoing = Ongoing { earliest_end, latest_end: pulse.end, code: pulse.code }
    }

    cover(edit state.due, due_after)
    proof taking(goal, paths[best.node], advanced, state, candidate)

    node = @lattice.add(:then(best.node, pulse, step.opens_trial))
    taken = sweep.id_of(state)
    @enter(edit sweep, Entry { id: taken, best: Best { faults, node } })
  }
}

// Keeps the better of the offered explanations and those that the frontier has with this progress.
fn Search.offer(edit self, edit frontier: Frontier, progress: Progress, offered: Best) {
  proved require offered.node < @lattice.paths.size
    and every _, best in frontier { best.node < @lattice.paths.size }
  claim (old @lattice.paths).is_prefix_of(@lattice.paths)
  claim every key, best in frontier {
    best.node < @lattice.paths.size
      and ((key == progress and @lattice.paths[best.node] == @lattice.paths[offered.node])
        or ((old frontier).get(key) is some(was)
          and @lattice.paths[best.node] == @lattice.paths[was.node]))
  }

  edit best = frontier.get_or_insert(progress, offered)
  best = @better(best, offered)
}

// A tie keeps both, since that's what makes a trial ambiguous.
fn Search.better(edit self, a: Best, b: Best) -> Best {
  proved require max(a.node, b.node) < @lattice.paths.size
  claim (old @lattice.paths).is_prefix_of(@lattice.paths) and result.node < @lattice.paths.size
  claim @lattice.paths[result.node] == @lattice.paths[a.node]
    or @lattice.paths[result.node] == @lattice.paths[b.node]

  if a.faults != b.faults {
    return if a.faults < b.faults { a } else { b }
  }

  if a.node == b.node { return a }
  Best { faults: a.faults, node: @lattice.add(:either(a.node, b.node)) }
}

fn fewest_faults(frontier: Frontier) -> Int? { frontier.map((_, best) => best.faults).min() }

fn Search.after_losing_track(edit self, before: Frontier) -> Frontier {
  proved require @explains_all(before)
  claim @explains_all(result)

  var after = Frontier()
  for progress, best in before {
    invariant (old @lattice.paths).is_prefix_of(@lattice.paths) and @explains_all(after)

    @offer(edit after, progress.after_unreadable_wires(), best)
  }

  after
}

fn Search.keep_simplest(edit self, edit frontier: Frontier) {
  proved require @explains_all(frontier)
  claim @explains_all(frontier)

  entries = replace(edit frontier, Frontier()).entry_list()
  nodes = @lattice.keep_simplest(entries.map(entry => entry.value.node))
  for at, entry in entries {
    frontier[entry.key] = Best { ..entry.value, node: nodes[at] }
  }
}

// Returns the node that stands for all the best explanations of the whole recording.
fn Search.finish(edit self, frontier: Frontier) -> NodeId {
  proved require @explains_all(frontier)
  claim result < @lattice.paths.size
    and is_explanation(@task.protocol, @readable, @lattice.paths[result])

  var overall: Best? = none
  for progress, best in frontier {
    invariant (old @lattice.paths).is_prefix_of(@lattice.paths)

    finished = Best { ..best, faults: best.faults + @order.faults_at_finish(progress) }
    overall = @better(overall else finished, finished)
  }

  overall?.node else panic("some explanation has reached the end")
}

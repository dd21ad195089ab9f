// Why the search's answer explains the wires. It doesn't show that the answer has the fewest
// faults, or that no explanation is missed.
part of search

// The burst is either explained or listed as unreadable.
pub spec fn is_accounted_for(burst: Burst, readable: [Evidence], unreadable: [Unreadable]) -> Bool {
  (every state in burst.evidence { readable.has(state) })
    or any lost in unreadable { is_all_of(lost, burst) }
}

spec fn is_all_of(lost: Unreadable, burst: Burst) -> Bool {
  lost.start == burst.start() and lost.end == burst.end()
}

// `earlier` has the readable bursts before the one that's being searched, which is `current`.
spec data Goal { protocol: Protocol, earlier: List<Evidence>, current: List<Evidence> }

spec fn Search.goal(self, puzzle: Puzzle) -> Goal {
  Goal { protocol: @task.protocol, earlier: @readable, current: puzzle.evidence }
}

// This is what holds between bursts. Each one so far is explained or unreadable, and no other is.
spec fn Search.is_on_course(self, frontier: Frontier) -> Bool {
  (bursts, done) = (@task.bursts, @bursts_done)
  done <= bursts.size
    and @explains_all(frontier)
    and are_in_order(@unreadable)
    and (every at in 0..done { is_accounted_for(bursts[at], @readable, @unreadable) })
    and (every lost in @unreadable {
      done > 0
        and lost.end <= bursts[done - 1].end()
        and any burst in bursts { is_all_of(lost, burst) }
    })
    and every state in @readable {
      done > 0
        and state.end <= bursts[done - 1].end()
        and any burst in bursts { burst.evidence.has(state) }
    }
}

// Every explanation in the frontier accounts for all the readable bursts so far.
spec fn Search.explains_all(self, frontier: Frontier) -> Bool {
  explain_all(@task.protocol, @readable, @lattice.paths, frontier)
}

spec fn explain_all(
  protocol: Protocol,
  evidence: [Evidence],
  paths: [List<Pulse>],
  frontier: Frontier,
) -> Bool {
  every _, best in frontier {
    best.node < paths.size and is_explanation(protocol, evidence, paths[best.node])
  }
}

// When the candidate at this position begins. No pulse begins after the last one.
spec fn onset(puzzle: Puzzle, at: Int) -> Int {
  puzzle.candidates.get(at)?.pulse.start else end_of_time
}

// This is what holds within a burst, when the next pulse begins at `now` or later.
spec fn are_under_way(goal: Goal, paths: [List<Pulse>], sweep: Sweep, now: Int) -> Bool {
  every entry in sweep.entries {
    entry.id < sweep.states.size
      and entry.best.node < paths.size
      and is_under_way(goal, paths[entry.best.node], sweep.states.keys()[entry.id], now)
  }
}

// The entries have the same state, and the same simplest explanation.
spec fn is_like(a: Entry, b: Entry, paths: [List<Pulse>]) -> Bool {
  a.id == b.id
    and max(a.best.node, b.best.node) < paths.size
    and paths[a.best.node] == paths[b.best.node]
}

// The pulses drive each wire until it's due, and stay valid however a later one cuts them short.
spec fn is_under_way(goal: Goal, pulses: [Pulse], state: State, now: Int) -> Bool {
  opaque
  are_possible(goal.protocol, goal.earlier + goal.current, pulses)
    and (every pulse in pulses {
      pulse.start <= now
        and pulse.start + goal.protocol.shortest(pulse.code) <= sure_end(pulse, state, now)
    })
    and is_ongoing(state.start, :start, pulses, state.due)
    and is_ongoing(state.picture, :picture, pulses, state.due)
    and every wire in 0..8 {
      every time in 0..end_of_time {
        if needs(goal.earlier, wire, time)
            or (needs(goal.current, wire, time) and time < state.due[wire]) {
          any pulse in pulses {
            drives(pulse, wire, time) and time < sure_end(pulse, state, now)
          }
        }
      }
    }
}

// No later pulse can cut this one any shorter.
spec fn sure_end(pulse: Pulse, state: State, now: Int) -> Int {
  match pulse.role {
    :start => min(pulse.end, max(now, state.start.earliest_end))
    :picture => min(pulse.end, max(now, state.picture.earliest_end))
    :button | :end => pulse.end
  }
}

// The state's ongoing pulse is one of these, and no wire has been due since before it began.
spec fn is_ongoing(ongoing: Ongoing, role: Role, pulses: [Pulse], due: Due) -> Bool {
  ongoing.code == 0 or any pulse in pulses {
    pulse.role == role
      and pulse.code == ongoing.code
      and pulse.end == ongoing.latest_end
      and every wire in 0..8 { pulse.start <= due[wire] }
  }
}

// Any wire that has stopped being due is held by a pulse that was ongoing.
spec fn has_advanced(evidence: [Evidence], before: State, after: State, now: Int) -> Bool {
  is_same_pulse(before.start, after.start, now)
    and is_same_pulse(before.picture, after.picture, now)
    and every wire in 0..8 {
      before.due[wire] <= after.due[wire] and every time in before.due[wire]..after.due[wire] {
        if needs(evidence, wire, time) {
          time < now
            and (may_hold(before.start, wire, time) or may_hold(before.picture, wire, time))
        }
      }
    }
}

spec fn is_same_pulse(before: Ongoing, after: Ongoing, now: Int) -> Bool {
  max(now, before.earliest_end) == max(now, after.earliest_end)
    and (after.code == 0 or (after.code == before.code and after.latest_end == before.latest_end))
}

spec fn may_hold(ongoing: Ongoing, wire: Int, time: Int) -> Bool {
  0 <= wire < 8 and ongoing.code != 0 and is_high(ongoing.code, wire) and time < ongoing.latest_end
}

// The state after the candidate is added to an explanation that has the state `before`.
spec fn has_taken(evidence: [Evidence], before: State, after: State, candidate: Candidate) -> Bool {
  Candidate { pulse, earliest_end } = candidate
  begun = Ongoing { earliest_end, latest_end: pulse.end, code: pulse.code }
  (if pulse.role == :start {
    before.start.earliest_end == 0 and after.start == begun
  } else {
    after.start == before.start
  })
    and (if pulse.role == :picture {
      before.picture.earliest_end == 0 and after.picture == begun
    } else {
      after.picture == before.picture
    })
    and every wire in 0..8 {
      pulse.start <= before.due[wire] <= after.due[wire]
        and every time in before.due[wire]..after.due[wire] {
          if needs(evidence, wire, time) { time < earliest_end and is_high(pulse.code, wire) }
        }
    }
}

// These lemmas follow one explanation through a burst, in the order of the search's own steps.
proof fn beginning(goal: Goal, pulses: [Pulse], state: State, now: Int) {
  require is_explanation(goal.protocol, goal.earlier, pulses)
  require every earlier in goal.earlier { earlier.end <= now }
  require state.start.code == 0 and state.picture.code == 0
  require every wire in 0..8 {
    every time in 0..state.due[wire] { not needs(goal.current, wire, time) }
  }

  claim is_under_way(goal, pulses, state, now)
}

proof fn all_waiting(goal: Goal, paths: [List<Pulse>], sweep: Sweep, now: Int, later: Int) {
  require are_under_way(goal, paths, sweep, now) and now <= later
  claim are_under_way(goal, paths, sweep, later)
}

proof fn advancing(goal: Goal, pulses: [Pulse], before: State, after: State, now: Int) {
  require is_under_way(goal, pulses, before, now) and has_advanced(goal.current, before, after, now)
  claim is_under_way(goal, pulses, after, now)
}

proof fn taking(goal: Goal, pulses: [Pulse], before: State, after: State, candidate: Candidate) {
  require is_under_way(goal, pulses, before, candidate.pulse.start)
  require candidate.is_fit(goal.protocol, goal.current)
    and has_taken(goal.current, before, after, candidate)
  claim is_under_way(goal, followed_by(pulses, candidate.pulse), after, candidate.pulse.start)

  longer = followed_by(pulses, candidate.pulse)
  prove longer.size == pulses.size + 1 and longer[pulses.size] == candidate.pulse
  prove every at, pulse in pulses { longer[at] == lattice.cut_short(pulse, candidate.pulse) }
  prove are_possible(goal.protocol, goal.earlier + goal.current, longer)
}

proof fn finishing(goal: Goal, pulses: [Pulse], state: State, now: Int) {
  require is_under_way(goal, pulses, state, now) and state.due == candidates.nothing_due
  claim is_explanation(goal.protocol, goal.earlier + goal.current, pulses)
}

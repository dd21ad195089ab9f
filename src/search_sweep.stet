// The explanations that are under way within a burst.
//
// From one candidate to the next, nearly all of them stay in the same state. A state is large, so
// each is stored and hashed only once, and an explanation just has its id.
part of search

type StateId = Size
type Entry { id: StateId, best: Best }

// The order of the entries decides which of two equally good explanations is listed or named.
type Sweep { states: Map<State, Memo> = Map(), entries: List<Entry> = [] }
  claim every state, memo in @states {
    memo.steady_until == 0 or every wire in 0..8 { memo.steady_until <= state.due[wire] + 1 }
  }

// Advancing the state to any time before `steady_until` would neither change it nor drop it.
// `position` is where its entry was last put, which may be out of date.
type Memo { steady_until: Int = 0, position: Size = 0 }

fn Sweep.id_of(edit self, state: State) -> StateId {
  claim @entries == old @entries and (old @states.keys()).is_prefix_of(@states.keys())
  claim result < @states.size and @states.keys()[result] == state

  @states.position_or_insert(state, Memo {})
}

// No other entry has this state.
fn Sweep.push(edit self, state: State, best: Best) {
  id = @id_of(state)
  @entries.push(Entry { id, best })
}

// Returns the state that this one is in at a later time, or none if it has left a wire uncovered.
fn Sweep.advanced(edit self, id: StateId, puzzle: Puzzle, time: Int) -> StateId? {
  proved require time >= 0 and id < @states.size
  claim @entries == old @entries and (old @states.keys()).is_prefix_of(@states.keys())
  claim if result is some(later) {
    later < @states.size
      and has_advanced(puzzle.evidence, @states.keys()[id], @states.keys()[later], time)
      and every wire in 0..8 { time <= @states.keys()[later].due[wire] }
  }

  var state = copy @states.key_at(id)
  state.advance(puzzle, time)

  // No later pulse can cover a wire that was due before this time.
  first_due = state.due.min() else panic("there are wires")
  if first_due < time { return none }
  if state != @states.key_at(id) { return @id_of(state) }

  next_change = min(state.start.steady_until(time), state.picture.steady_until(time))
  @states.value_at(id).steady_until = min(next_change, first_due + 1)
  id
}

// Once a pulse may end, it covers more of its wires in each millisecond that it's left on.
fn Ongoing.steady_until(self, now: Int) -> Int {
  if @earliest_end != 0 { @earliest_end } else if @code != 0 { now + 1 } else { end_of_time }
}

// Keeps the better of the offered explanations and those that the sweep has for this state.
inline fn Search.enter(edit self, edit sweep: Sweep, offered: Entry) {
  proved require offered.id < sweep.states.size
    and offered.best.node < @lattice.paths.size
    and every entry in sweep.entries { entry.best.node < @lattice.paths.size }
  claim (old @lattice.paths).is_prefix_of(@lattice.paths)
  claim sweep.states.keys() == old sweep.states.keys()
  claim every entry in sweep.entries {
    entry.best.node < @lattice.paths.size
      and (is_like(entry, offered, @lattice.paths)
        or any was in old sweep.entries { is_like(entry, was, @lattice.paths) })
  }

  edit memo = sweep.states.value_at(offered.id)
  if edit sweep.entries.get(memo.position) is some(entry) and entry.id == offered.id {
    entry.best = @better(entry.best, offered.best)
  } else {
    memo.position = sweep.entries.size
    sweep.entries.push(offered)
  }
}

// Most states belong to explanations that have since moved on.
fn Sweep.forget_old_states(edit self) {
  if @states.size <= 4 * @entries.size + 1000 { return }

  var kept = Sweep {}
  kept.states.reserve(@states.size)
  for entry in @entries { kept.push(@states.key_at(entry.id), entry.best) }
  self = kept
}

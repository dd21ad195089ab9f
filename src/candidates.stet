// Lists every valid pulse that could lie within a burst.
import ./bursts { Burst }
import ./protocol { Marker, Protocol }
import ./pulses { Pulse, Role }
import ./wires { end_of_time, is_high }

// Why a burst has no explanation.
pub table Trouble | message: Str {
  no_fit          | "no valid pulses fit the wires"
  stuck           | "the wires are stuck"
  cut_off         | "the recording ends with wires high"
  tangled         | "there are too many ways to read the wires"
}

// Covering the wires can take exponential time, so each burst gets only so many steps. A step may
// add to the lattice, so this limits memory too.
pub type Budget { steps: Int }

pub fn Budget.for_burst(burst: Burst) -> Budget {
  Budget { steps: 1_000_000 + 50 * burst.evidence.size }
}

pub fn Budget.spend(edit self, steps: Size) {
  if steps > @steps { fail Trouble.tangled }
  @steps -= steps
}

// For each wire, the next time at which it needs a pulse, or end_of_time if it needs no more.
pub type Due = [Int; 8]

pub const nothing_due: Due = [end_of_time; 8]

// The pulse is as long as it can be, since a shorter one would explain no more. But the next start
// may cut a start short, or the next picture a picture, at `earliest_end` or later.
pub data Candidate { pulse: Pulse, earliest_end: Int }

// `ends` has the time at which each of the burst's states ends.
pub type Puzzle { pub readonly candidates: List<Candidate>, ends: List<Int>, due_from: List<Due> }

// The candidates are in order of their places.
pub fn Puzzle.of(protocol: Protocol, burst: Burst, edit budget: Budget) -> Puzzle {
  if burst.end() == end_of_time { fail Trouble.cut_off }

  // Any steady state could be read as one pulse sent over and over, which would invent trials.
  longest_steady = Role.all.sum(role => protocol.longest(role))
  if burst.evidence.any(state => state.end - state.start > longest_steady) { fail Trouble.stuck }

  var candidates = List<Candidate>()
  for at, state in burst.evidence {
    for _, marker in protocol.markers {
      reach = reach_of(burst, at, marker)
      for start in state.start..min(state.end, reach - marker.shortest + 1) {
        budget.spend(1)
        end = min(start + marker.longest, reach)
        pulse = Pulse { role: marker.role, code: marker.code, start, end }
        candidates.push(Candidate { pulse, earliest_end: start + marker.shortest })
      }
    }
  }

  candidates.sort_by(candidate => candidate.pulse.place())
  for role in Role.all { delay_earliest_ends(edit candidates, role) }
  Puzzle { candidates, ends: burst.evidence.map(state => state.end), due_from: dues_of(burst) }
}

// A pulse needn't end early until another could cut it short.
fn delay_earliest_ends(edit candidates: List<Candidate>, role: Role) {
  onsets = candidates.filter_map(candidate => {
    if role.is_exclusive() and candidate.pulse.role == role { candidate.pulse.start } else { none }
  })

  for edit candidate in candidates {
    if candidate.pulse.role != role { continue }
    next = onsets.get(onsets.partition_point(onset => onset < candidate.earliest_end))
    candidate.earliest_end = min(candidate.pulse.end, next else end_of_time)
  }
}

// Returns how long the marker's wires stay allowed from this state on. It looks no further than a
// pulse that begins in the state could last.
fn reach_of(burst: Burst, at: Int, marker: Marker) -> Int {
  horizon = burst.evidence[at].end + marker.longest
  for state in burst.evidence[at..] {
    if state.start >= horizon or (state.allowed & marker.code) != marker.code { return state.start }
  }

  burst.end()
}

// Returns what's due from the start of each state on, and then from the burst's end.
fn dues_of(burst: Burst) -> List<Due> {
  var dues = List.filled(burst.evidence.size + 1, nothing_due)
  for at, state in reverse burst.evidence {
    for wire in 0..8 {
      dues[at][wire] = if is_high(state.needed, wire) { state.start } else { dues[at + 1][wire] }
    }
  }

  dues
}

pub fn Puzzle.due(self) -> Due { @due_from[0] }

// Returns what's due on a code's wires once its pulse has ended, and 0 for the other wires.
pub fn Puzzle.due_after(self, code: u8, end: Int) -> Due {
  at = @ends.partition_point(state_end => state_end <= end)
  var due: Due = [0; 8]
  for wire in 0..8 {
    if is_high(code, wire) { due[wire] = max(@due_from[at][wire], end) }
  }

  due
}

// Lists every valid pulse that could lie within a burst.
import ./bursts { Burst, Evidence, allows, is_unbroken, needs }
import ./lookalikes { Lookalikes }
import ./protocol { Marker, Protocol }
import ./pulses { Pulse, Role }
import ./wires { end_of_time, is_high }

// Why a burst has no explanation.
pub table Trouble | message: Str {
  no_fit          | "no valid pulses fit the wires"
  stuck           | "the wires are stuck"
  cut_off         | "the recording ends with wires high"
  tangled         | "there are too many ways to read the wires"
}

// Covering the wires can take exponential time, so each burst gets only so many steps. A step may
// add to the lattice, so this limits memory too.
pub data Budget { steps: Int }

pub fn Budget.for_burst(burst: Burst) -> Budget {
  Budget { steps: 1_000_000 + 50 * burst.evidence.size }
}

// An isolated valid pulse is never noise or a loose cable, so it's worth more work.
pub const isolated_pulse_budget = Budget { steps: 10_000_000 }

pub fn Budget.spend(edit self, steps: Size) {
  if steps > @steps { fail Trouble.tangled }
  @steps -= steps
}

// For each wire, the next time at which it needs a pulse, or end_of_time if it needs no more.
pub type Due = [Int; 8]

pub const nothing_due: Due = [end_of_time; 8]

// The pulse is as long as it can be, since a shorter one would explain no more. But the next start
// may cut a start short, or the next picture a picture, at `earliest_end` or later.
pub data Candidate { pulse: Pulse, earliest_end: Int }

pub type Puzzle {
  pub readonly candidates: List<Candidate>,
  pub readonly evidence: List<Evidence>,
  // If this is given, the candidates are only those that it calls for.
  pub readonly lookalikes: Lookalikes?,
  due_from: List<Due>,
}
  claim is_unbroken(@evidence) and are_dues(@evidence, @due_from)

// No wire is needed from a state on until it's due.
spec fn are_dues(evidence: [Evidence], due_from: [Due]) -> Bool {
  due_from.size == evidence.size + 1 and every later, state in evidence {
    every at in 0..=later {
      every wire in 0..8 {
        if is_high(state.needed, wire) { due_from[at][wire] <= state.start }
      }
    }
  }
}

// The pulse is valid, even if it ends at its earliest, and uses only wires that are allowed.
pub spec fn Candidate.is_fit(self, protocol: Protocol, evidence: [Evidence]) -> Bool {
  protocol.is_valid(@pulse)
    and @pulse.start + protocol.shortest(@pulse.code) <= @earliest_end <= @pulse.end
    and every time in @pulse.start..@pulse.end { allows(evidence, @pulse.code, time) }
}

pub spec fn are_in_order(candidates: [Candidate]) -> Bool {
  every j in 0..candidates.size {
    every i in 0..j { candidates[i].pulse.start <= candidates[j].pulse.start }
  }
}

// The candidates are in order of their places.
pub fn Puzzle.of(
  protocol: Protocol,
  burst: Burst,
  edit budget: Budget,
  lookalikes: Lookalikes? = none,
) -> Puzzle {
  claim if succeeds {
    result.evidence == burst.evidence
      and are_in_order(result.candidates)
      and every candidate in result.candidates { candidate.is_fit(protocol, burst.evidence) }
  }

  if burst.end() == end_of_time { fail Trouble.cut_off }

  // Any steady state could be read as one pulse sent over and over, which would invent trials.
  longest_steady = Role.all.sum(role => protocol.longest(role))
  if burst.evidence.any(state => state.end - state.start > longest_steady) { fail Trouble.stuck }

  var candidates = List<Candidate>()
  for _, marker in protocol.markers {
    deadline = lookalikes?.deadline(marker.code) else end_of_time

    // The states before `reach` share it, so each state is looked ahead to only once.
    var reach = burst.start()
    for at, state in burst.evidence {
      invariant if at < burst.evidence.size {
        every time in burst.evidence[at].start..reach { allows(burst.evidence, marker.code, time) }
      }

      if reach <= state.start { reach = reach_of(burst, at, marker) }
      too_late = min(min(state.end, deadline), reach - marker.shortest + 1)
      budget.spend(max(too_late - state.start, 0))
      for start in state.start..too_late {
        invariant every candidate in candidates { candidate.is_fit(protocol, burst.evidence) }

        end = min(start + marker.longest, reach)
        pulse = Pulse { role: marker.role, code: marker.code, start, end }
        candidates.push(Candidate { pulse, earliest_end: start + marker.shortest })
      }
    }
  }

  candidates.sort_by(candidate => candidate.pulse.place())
  for role in Role.all { delay_earliest_ends(edit candidates, role) }
  Puzzle { candidates, evidence: burst.evidence, lookalikes, due_from: dues_of(burst) }
}

// A pulse needn't end early until another could cut it short.
fn delay_earliest_ends(edit candidates: List<Candidate>, role: Role) {
  claim candidates.size == old candidates.size
  claim every at, candidate in candidates {
    was = (old candidates)[at]
    candidate.pulse == was.pulse
      and if was.earliest_end <= was.pulse.end {
        was.earliest_end <= candidate.earliest_end <= was.pulse.end
      }
  }

  onsets = candidates.filter_map(candidate => {
    if role.is_exclusive() and candidate.pulse.role == role { candidate.pulse.start } else { none }
  })

  for edit candidate in candidates {
    if candidate.pulse.role != role { continue }
    next = onsets.get(onsets.partition_point(onset => onset < candidate.earliest_end))
    candidate.earliest_end = min(candidate.pulse.end, next else end_of_time)
  }
}

// Returns how long the marker's wires stay allowed from this state on.
fn reach_of(burst: Burst, at: Int, marker: Marker) -> Int {
  require 0 <= at < burst.evidence.size
  claim every time in burst.evidence[at].start..result { allows(burst.evidence, marker.code, time) }

  for state in burst.evidence[at..] {
    if (state.allowed & marker.code) != marker.code { return state.start }
  }

  burst.end()
}

// Returns what's due from the start of each state on, and then from the burst's end.
fn dues_of(burst: Burst) -> List<Due> {
  claim are_dues(burst.evidence, result)

  var dues = List.filled(burst.evidence.size + 1, nothing_due)
  for at, state in reverse burst.evidence {
    for wire in 0..8 {
      dues[at][wire] = if is_high(state.needed, wire) { state.start } else { dues[at + 1][wire] }
    }
  }

  dues
}

pub fn Puzzle.due(self) -> Due {
  claim every wire in 0..8 {
    every time in 0..result[wire] { not needs(@evidence, wire, time) }
  }

  @due_from[0]
}

// Returns what's due on a code's wires once its pulse has ended, and 0 for the other wires.
pub fn Puzzle.due_after(self, code: u8, end: Int) -> Due {
  claim every wire in 0..8 {
    if is_high(code, wire) {
      every time in end..result[wire] { not needs(@evidence, wire, time) }
    } else {
      result[wire] == 0
    }
  }

  at = @evidence.partition_point(state => state.end <= end)
  var due: Due = [0; 8]
  for wire in 0..8 {
    if is_high(code, wire) { due[wire] = max(@due_from[at][wire], end) }
  }

  due
}

// The eight wires, and what was recorded on them.

// Times are in milliseconds. This is far beyond any clock's, and leaves room to add them up.
pub const end_of_time = 1_000_000_000_000_000

pub type Time = Int where 0 <= it < end_of_time

// A number that can be sent. Each bit is one wire.
pub type Code = u8 where it != 0

pub fn is_high(state: u8, wire: Int) -> Bool { ((state >> wire) & 1) == 1 }

pub data Change { time: Time, state: u8 }

// The wires are in one state from `start` until just before `end`.
pub data Span { start: Int, end: Int, state: u8 } where 0 <= start < end <= end_of_time

// Each span begins where the one before it ends.
pub fn are_joined(spans: [Span]) -> Bool {
  every i in 1..spans.size { spans[i - 1].end == spans[i].start }
}

pub spec fn are_in_order(spans: [Span]) -> Bool {
  (every i in 1..spans.size { spans[i - 1].end == spans[i].start }) and every j in 0..spans.size {
    every i in 0..j { spans[i].end <= spans[j].start }
  }
}

// Divides all of time into spans. The changes have to be in order, and the wires begin low.
pub fn spans_of(changes: [Change]) -> List<Span> {
  // The spans begin at time 0, and the wires are low until the first change.
  claim result.size > 0 and result[0].start == 0
  claim if changes.is_empty() or changes[0].time > 0 {
    result[0].state == 0 and result[0].end == (changes.first()?.time else end_of_time)
  }

  claim are_joined(result) and result[result.size - 1].end == end_of_time
  claim every i, change in changes {
    result.has(Span {
      start: change.time,
      end: if i + 1 < changes.size { changes[i + 1].time } else { end_of_time },
      state: change.state,
    })
  }

  var spans = List<Span>()
  first_change = changes.first()?.time else end_of_time
  if first_change > 0 { spans.push(Span { start: 0, end: first_change, state: 0 }) }

  for i, change in changes {
    end = changes.get(i + 1)?.time else end_of_time
    spans.push(Span { start: change.time, end, state: change.state })
  }

  spans
}

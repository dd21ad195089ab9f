// Builds recordings for the tests.
import ./wires { Change, Span, Time }

// Makes spans from (time, state) pairs.
pub fn recorded(changes: [(Time, u8)]) -> List<Span> {
  wires.spans_of(changes.map(((time, state)) => Change { time, state }))
}

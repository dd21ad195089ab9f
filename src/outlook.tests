import ./fixtures { recorded }
import ./wires { Time }

// Returns the setback of an explanation that has just begun a trial, after the first burst.
fn setback_once_started(protocol: Str, changes: [(Time, u8)]) -> Int {
  read = Protocol.read(protocol)
  after_each(read, bursts.bursts_of(read, recorded(changes)))[0]
    .setback(Progress { phase: :started })
}

test "a later fault is a setback, unless a pulse before it puts every explanation in one phase" {
  // The trial has no end, and picture 3 may hide one.
  changes: List<(Time, u8)> = [(0, 8), (5, 0), (10, 3), (15, 0), (20, 4), (25, 0)]
  expect setback_once_started("start 8 5\npicture 3 5\nbutton 4 5\nend 1 5", changes) == 1
  expect setback_once_started("start 8 5\npicture 3 5\nbutton 4 5\nend 16 5", changes) == 0
}

test "anything may happen in activity that isn't an isolated pulse" {
  changes: List<(Time, u8)> = [(0, 8), (5, 0), (10, 3), (12, 7), (15, 4), (17, 0)]
  expect setback_once_started("start 8 5\npicture 3 5\nbutton 4 5", changes) == largest_comeback
}

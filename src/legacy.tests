// These tests call the real C code.

test "two overlapping pulses are read as three events" {
  var log = MarkerLog.open()
  samples: List<(Time, u8)> = [(10, 2), (15, 34), (20, 32), (25, 0)]
  log.record(samples.map(((time, state)) => Change { time, state }))
  expect log.events().map(event => (event.time, event.code)) == [(10, 2), (15, 34), (20, 32)]
}

test "a sample has to be later than the last, even if that one wasn't stored" {
  var log = MarkerLog.open()
  log.record([Change { time: 5, state: 0 }])
  expect log.record([Change { time: each(4, 5), state: 1 }]) fails NotLater { index: 0 }
  expect log.changes().is_empty()
}

type FewStates = u8 where it < 3

test "only changes are stored, and each one that isn't to 0 is an event" (states: List<FewStates>) {
  samples = List.filled_by(states.size, time => Change { time, state: states[time] })
  var log = MarkerLog.open()
  log.record(samples)

  changes = samples.filter(now => now.state != (states.get(now.time - 1) else 0))
  expect log.changes() == changes
  expect log.events().map(event => Change { time: event.time, state: event.code })
    == changes.filter(change => change.state != 0)
}

test "the log grows" {
  samples = List.filled_by(5000, time => Change { time, state: u8(1 + time % 255) })
  var log = MarkerLog.open()
  log.record(samples)
  expect log.changes() == samples
}

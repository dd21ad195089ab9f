import ./fixtures { recorded }
import ./trials { Outcome }
import ./wires { Time }

// Decodes these changes between a start marker and an end marker, by the built-in protocol.
fn outcome_of(changes: [(Time, u8)]) -> Outcome {
  var all: List<(Time, u8)> = [(0, 1), (10, 0)]
  all.extend(changes)
  all.extend([(900, 128), (910, 0)])
  [trial] = decode(Protocol.built_in(), recorded(all)).trials else panic("expected one trial")
  trial.outcome
}

test "a press is timed, whether or not it overlaps the picture" {
  expect outcome_of([(100, 2), (130, 0), (400, 32), (410, 0)]) == :timed(300)
  expect outcome_of([(100, 2), (105, 66), (115, 2), (130, 0)]) == :timed(5)
  expect outcome_of([(100, 34), (130, 32), (136, 0)]) == :timed(26)
  expect outcome_of([(100, 2), (130, 0)]) == :no_press
}

test "a press that may be hidden makes the trial ambiguous, unless there's a visible one" {
  expect outcome_of([(100, 34), (130, 0)]) is :ambiguous(_)
  expect outcome_of([(100, 34), (130, 0), (400, 64), (410, 0)]) == :timed(300)
}

test "a skewed edge isn't taken for the tail of a press" {
  expect outcome_of([(100, 34), (130, 32), (131, 0)]) is :ambiguous(_)
}

test "an early, simultaneous or repeated press isn't timed" {
  expect outcome_of([(50, 64), (60, 0), (100, 2), (130, 0)]) == :out_of_order
  expect outcome_of([(100, 66), (110, 2), (130, 0)]) == :out_of_order
  expect outcome_of([(100, 2), (130, 0), (400, 32), (405, 96), (410, 64), (415, 0)])
    == :out_of_order
}

test "a press isn't timed if unreadable wires may hold an earlier one" {
  expect outcome_of([(100, 2), (130, 0), (300, 32), (307, 0), (400, 32), (410, 0)])
    == :unreadable(Unreadable { start: 300, end: 307, trouble: :no_fit })
}

test "unreadable wires cost only their own trial, and an opening press belongs to none" {
  decoding = decode(
    Protocol.read("picture 1 10\nbutton 2 5"),
    recorded([(0, 2), (5, 0), (10, 1), (20, 0), (30, 8), (35, 0), (50, 1), (60, 2), (65, 0)]),
  )

  expect decoding.pulses.size == 4
  expect decoding.trials.map(trial => (trial.start(), trial.reaction_time()))
    == [(10, none), (50, 10)]
  expect decoding.glitches == [Glitch { start: 30, end: 35, recorded: 8, recombined: 0 }]
}

test "an isolated pulse stays as it was, even if the order would rather have two" {
  decoding = decode(
    Protocol.read("start 1 10\npicture 2-3 10\nbutton 4 10"),
    recorded([(0, 3), (10, 0), (50, 4), (60, 0)]),
  )

  expect decoding.pulses.map(pulse => "{pulse}") == ["picture 3 at 0 ms", "button 4 at 50 ms"]
  expect decoding.trials.size == 1 and decoding.trials[0].outcome is :ambiguous(_)
}

test "an isolated pulse is kept even if it could hide any press, or the search gives up on it" {
  protocol = Protocol.read("picture 255 2000-20000000\nbutton 1-254 5-9")
  end: Time = each(2000, 20_000_000)
  decoding = decode(protocol, recorded([(0, 255), (end, 0)]))
  expect decoding.pulses == [Pulse { role: :picture, code: 255, start: 0, end }]
  expect decoding.glitches.is_empty()

  outcome = decoding.trials[0].outcome
  expect if end == 2000 { outcome is :ambiguous(_) } else { outcome is :unreadable(_) }
}

test "an onset that the lengths can't fix is ambiguous" {
  changes: List<(Time, u8)> = [(0, 3), (20, 2), (25, 0)]
  exact = decode(Protocol.read("picture 3 20\nbutton 2 10"), recorded(changes))
  loose = decode(Protocol.read("picture 3 20\nbutton 2 10-11"), recorded(changes))
  expect exact.trials[0].outcome == :timed(15)
  expect loose.trials[0].outcome is :ambiguous(_)
}

expect decode(Protocol.built_in(), recorded([])).trials.is_empty()

test "unreadable wires may have held the start, so the order can't call for a hidden one" {
  protocol = Protocol.read("start 1 10\npicture 3 10\nbutton 4 10")

  // Only the order says that there's a start under the picture.
  trial: List<(Time, u8)> = [(50, 3), (55, 7), (60, 4), (65, 0)]
  damage: List<(Time, u8)> = [(0, 9), (10, 0)]
  expect decode(protocol, recorded(trial)).trials[0].outcome == :timed(5)
  expect decode(protocol, recorded(damage + trial)).trials[0].outcome is :ambiguous(_)
}

const loose_lengths = "start 8 10-20\nstart 16 10-20\npicture 1-2 10-20\nbutton 4 5"

test "two pictures, or two starts, don't overlap even where a pulse's length would allow it" {
  (first, second) = each((u8(1), u8(2)), (u8(8), u8(16)))
  changes: List<(Time, u8)> = [(0, first), (12, first | second), (each(13, 20), second), (30, 0)]
  decoding = decode(Protocol.read(loose_lengths), recorded(changes))
  expect decoding.unreadable == [Unreadable { start: 0, end: 30, trouble: :no_fit }]
}

test "a pulse whose end is hidden lasts only until the next of its role" {
  decoding = decode(Protocol.built_in(), recorded([(0, 1), (20, 0)]))
  expect decoding.pulses.map(pulse => (pulse.start, pulse.end)) == [(0, 10), (10, 20)]
}

test "wires that a picture can't hold once the next has begun call for a press" {
  protocol = Protocol.read("picture 1 10-20\npicture 2 10\nbutton 5 4\nend 4 30")
  decoding = decode(protocol, recorded([(0, 1), (10, 5), (12, 7), (16, 6), (22, 4), (40, 0)]))
  expect decoding.pulses.map(pulse => (u8(pulse.code), pulse.start, pulse.end))
    == [(1, 0, 12), (4, 10, 40), (5, 12, 16), (2, 12, 22)]
}

test "an explanation that falls two faults behind can still catch up" {
  protocol = Protocol.read("start 7 2\npicture 1 4-5\nbutton 3 4\nbutton 4 4-5\nglitch 1")
  decoding = decode(protocol, recorded([(4, 7), (8, 0), (10, 4), (13, 7), (15, 0)]))
  expect decoding.trials[0].outcome is :ambiguous(_)
}

test "unreadable wires may have held a picture, so the order can't call for a hidden one" {
  decoding = decode(
    Protocol.read("picture 1 10\nbutton 3 10\nend 4 10"),
    recorded([(0, 1), (3, 9), (6, 1), (10, 0), (100, 3), (105, 7), (110, 4), (115, 0)]),
  )

  expect not decoding.trials.any(trial => trial.is_accepted())
}

test "a trial is still ambiguous if the picture before it is unreadable" {
  protocol = Protocol.read("picture 5 4-6\nbutton 11 6-7\nend 4 4-6")
  picture: List<(Time, u8)> = each([(0, 5), (4, 0)], [(0, 5), (1, 133), (2, 5), (4, 0)])

  // The second picture may have begun at 17, 18 or 19 ms, under the first trial's end.
  rest: List<(Time, u8)> = [
    (11, 11),
    (15, 15),
    (17, 5),
    (23, 0),
    (27, 11),
    (33, 0),
    (35, 4),
    (39, 0),
  ]
  expect decode(protocol, recorded(picture + rest)).trials.last()?.outcome is some(:ambiguous(_))
}

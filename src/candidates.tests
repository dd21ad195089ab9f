import ./fixtures { recorded }
import ./wires { Time }

fn puzzle_of(changes: [(Time, u8)], steps: Int = 1000) -> Puzzle {
  protocol = Protocol.built_in()
  var budget = Budget { steps }
  Puzzle.of(protocol, bursts.bursts_of(protocol, recorded(changes))[0], edit budget)
}

fn listed(puzzle: Puzzle) -> List<(u8, Int, Int)> {
  puzzle.candidates.map(
    each_one => (u8(each_one.pulse.code), each_one.pulse.start, each_one.pulse.end)
  )
}

test "each candidate fits the wires, and is as long as it can be" {
  puzzle = puzzle_of([(100, 2), (125, 34), (131, 32), (135, 0)])
  expect listed(puzzle) == [(2, 100, 131), (2, 101, 131), (32, 125, 135)]
  expect puzzle.due()[1] == 100 and puzzle.due()[5] == 125 and puzzle.due()[0] == end_of_time
  expect puzzle.due_after(2, 131) == [0, end_of_time, 0, 0, 0, 0, 0, 0]
}

test "a press may be hidden anywhere in a picture that has its wire" {
  puzzle = puzzle_of([(100, 34), (130, 0)])
  presses = puzzle.candidates.filter(found => found.pulse.role == :button)
  expect presses.map(press => press.pulse.start) == List.filled_by(21, offset => 100 + offset)
  expect puzzle.due_after(32, presses[0].pulse.end)[5] == 110
  expect puzzle.due_after(32, presses[20].pulse.end)[5] == end_of_time
}

test "some bursts can't be read" {
  expect puzzle_of([(100, 2)]) fails Trouble.cut_off
  expect puzzle_of([(100, 1), (164, 0)]) fails Trouble.stuck
  expect puzzle_of([(100, 1), (163, 0)]).candidates.size == 54
  expect puzzle_of([(100, 1), (163, 0)], steps: 53) fails Trouble.tangled
}

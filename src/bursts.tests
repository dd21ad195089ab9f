import ./fixtures { recorded }
import ./wires { Time }

// Returns each burst's states, as (start, allowed, needed).
fn split(changes: [(Time, u8)]) -> List<List<(Int, u8, u8)>> {
  bursts_of(Protocol.built_in(), recorded(changes)).map(burst => {
    burst.evidence.map(state => (state.start, state.allowed, state.needed))
  })
}

test "quiet wires separate bursts" {
  expect split([]).is_empty()
  expect split([(0, 2), (25, 34), (35, 0), (50, 1)]) == [[(0, 2, 2), (25, 34, 34)], [(50, 1, 1)]]
}

test "a spike or a skewed edge isn't needed" {
  expect split([(5, 8), (6, 0), (7, 2), (37, 0)]) == [[(5, 8, 0)], [(7, 2, 2)]]
  expect split([(5, 2), (6, 6), (36, 0)]) == [[(5, 2, 0), (6, 6, 6)]]
  expect split([(5, 2), (9, 10), (10, 2), (35, 0)]) == [[(5, 2, 2), (9, 10, 2), (10, 2, 2)]]
}

test "a lone spike is in no burst" {
  start: Time = each(0, 1, 5)
  expect split([(start, 8), (Time(start + 1), 0), (8, 2), (38, 0)]) == [[(8, 2, 2)]]
}

test "a pulse may cross a dropout" {
  expect split([(5, 2), (9, 0), (10, 2), (35, 0)]) == [[(5, 2, 2), (9, 2, 0), (10, 2, 2)]]
}

test "a brief gap beside an isolated valid pulse is real" {
  expect split([(5, 32), (15, 0), (16, 32), (19, 0)]) == [[(5, 32, 32)], [(16, 32, 32)]]
  expect split([(5, 32), (8, 0), (9, 32), (19, 0)]) == [[(5, 32, 32)], [(9, 32, 32)]]
}

fn first_if_isolated(changes: [(Time, u8)]) -> Pulse? {
  isolated_pulse(Protocol.built_in(), recorded(changes), 0)
}

test "an isolated pulse has a valid code, a valid length and quiet neighbors" {
  end = each(30, 31)
  expect first_if_isolated([(0, 2), (Time(end), 0)])
    == Pulse { role: :picture, code: 2, start: 0, end }
  expect first_if_isolated([(0, 2), (29, 0)]) is none
  expect first_if_isolated([(0, 2), (32, 0)]) is none
  expect first_if_isolated([(0, 3), (30, 0)]) is none
  expect first_if_isolated([(0, 2), (30, 32), (40, 0)]) is none
}

import ./bursts { bursts_of }
import ./fixtures { recorded }
import ./wires { Time }

data Searched { simplest: List<Pulse>, unreadable: List<Unreadable> }

fn search(changes: [(Time, u8)], protocol: Protocol) -> Searched {
  bursts = bursts_of(protocol, recorded(changes))
  found = explain(protocol, bursts)
  Searched { simplest: found.explanations.simplest, unreadable: found.unreadable }
}

// Returns the pulses that are found for these changes, between a start marker and an end marker.
fn within_trial(changes: [(Time, u8)]) -> List<Text> {
  var all: List<(Time, u8)> = [(0, 1), (10, 0)]
  all.extend(changes)
  all.extend([(900, 128), (910, 0)])
  pulses = search(all, Protocol.built_in()).simplest
  pulses[1..pulses.size - 1].map(pulse => "{pulse}")
}

test "the trial order tells a picture and a press from two pictures" {
  expect within_trial([(100, 2), (125, 34), (130, 32), (135, 0)])
    == ["picture 2 at 100 ms", "button 32 at 125 ms"]
}

test "a hidden onset is worked out from the pulse's length" {
  expect within_trial([(100, 34), (130, 32), (136, 0)])
    == ["picture 34 at 100 ms", "button 32 at 126 ms"]
}

test "a spike and a dropout change nothing" {
  expect within_trial([(100, 2), (110, 0), (111, 2), (120, 66), (121, 2), (130, 0)])
    == ["picture 2 at 100 ms"]
}

test "a burst is explained even if that takes many faults" {
  var presses = List<(Time, u8)>()
  for count in 0..20 {
    presses.push((100 + 10 * count, if count % 2 == 0 { 32 } else { 64 }))
  }

  presses.push((300, 0))
  expect within_trial(presses).size == 20
}

test "a burst that no valid pulses fit is unreadable, and the search goes on" {
  // An unknown code, a pulse that's too short, two that are too long, and two pictures at once.
  burst: List<(Time, u8)> = each(
    [(100, 8), (140, 0)],
    [(100, 32), (105, 0)],
    [(100, 1), (112, 0)],
    [(100, 2), (140, 0)],
    [(100, 2), (110, 6), (130, 4), (140, 0)],
  )

  found = search(burst + [(500, 1), (510, 0)], Protocol.built_in())
  expect found.unreadable.map(each_one => (each_one.start, each_one.trouble)) == [(100, :no_fit)]
  expect found.simplest.map(pulse => "{pulse}") == ["start 1 at 500 ms"]
}

test "the search gives up on a burst that has too many readings" {
  protocol = Protocol.read("picture 1 200\nbutton 2-255 5-9")
  found = search([(100, 254), (300, 0)], protocol)
  expect found.unreadable == [Unreadable { start: 100, end: 300, trouble: :tangled }]
}

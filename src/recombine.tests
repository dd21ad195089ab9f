import ./fixtures { recorded }

type Moment20 = Int where 0 <= it < 20
type Length = Int where 1 <= it <= 8
type ThreeWires = u8 where 1 <= it <= 7

test "overlapping pulses reproduce their recording, apart from a spike" {
  spans = recorded([(0, 2), (15, 34), (20, 32), (25, 0), (40, 8), (41, 0)])
  pulses = [
    Pulse { role: :picture, code: 2, start: 0, end: 20 },
    Pulse { role: :button, code: 32, start: 15, end: 25 },
  ]
  expect glitches(spans, pulses) == [Glitch { start: 40, end: 41, recorded: 8, recombined: 0 }]
}

test "the glitches are just the milliseconds that differ" (
  drawn: List<(ThreeWires, Moment20, Length)>,
) {
  pulses = drawn
    .map(((code, start, length)) => Pulse { role: :button, code, start, end: start + length })
    .sorted_by(pulse => pulse.start)
  found = glitches(recorded([(5, 3), (15, 0)]), pulses)

  for time in 0..30 {
    var state: u8 = 0
    for pulse in pulses {
      if pulse.start <= time < pulse.end { state |= pulse.code }
    }

    differs = state != if 5 <= time < 15 { 3 } else { 0 }
    expect found.count(glitch => glitch.start <= time < glitch.end) == if differs { 1 } else { 0 }
  }
}

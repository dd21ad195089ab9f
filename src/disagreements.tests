import ./protocol { Protocol }
import ./session { Session }
import ./wires { Change, Time }

// Takes each state in turn, for its length, through the real C code.
fn session_of(states: [(u8, Int)]) -> Session {
  var samples = List<Change>(), time = 0
  for (state, length) in states {
    samples.push(Change { time: Time(time), state })
    time += length
  }

  Session.of(samples + [Change { time: Time(time), state: 0 }])
}

type Pick = Int where 0 <= it < 8
type Gap = Int where 1 <= it <= 3

test "isolated valid pulses decode just as they did before, in any order" (
  sent: List<(Pick, Bool, Gap)>,
) {
  protocol = Protocol.built_in()
  markers = protocol.markers.values()
  var states = List<(u8, Int)>()
  for (pick, is_long, gap) in sent {
    marker = markers[pick]
    states.push((marker.code, if is_long { marker.longest } else { marker.shortest }))
    states.push((0, gap))
  }

  recorded = session_of(states)
  decoding = recorded.decoded(protocol)
  expect decoding.pulses.map(pulse => Event { time: Time(pulse.start), code: pulse.code })
    == recorded.old_events
  expect decoding.glitches.is_empty() and between(recorded.old_events, decoding).is_empty()
}

type ThreeWires = u8 where it < 8
type Length = Int where 1 <= it <= 5

test "whatever is recorded, each disagreement is listed with a true cause" (
  states: List<(ThreeWires, Length)>,
) {
  protocol = Protocol.read("start 1 2-3\npicture 2-3 4-5\nbutton 4 3\nend 6 2\nglitch 1")
  recorded = session_of(states.map(((state, length)) => (u8(state), Int(length))))
  decoding = recorded.decoded(protocol)
  found = between(recorded.old_events, decoding)

  old_readings = recorded.old_events.map(event => (Int(event.time), event.code))
  new_readings = decoding.pulses.map(pulse => (pulse.start, pulse.code))
  expect found.filter(one => one.only_in == :old).map(one => (one.time, one.code))
    == old_readings.filter(reading => not new_readings.has(reading))
  expect found.filter(one => one.only_in == :new).map(one => (one.time, one.code))
    == new_readings.filter(reading => not old_readings.has(reading))

  for Disagreement { time, code, cause, .. } in found {
    change = recorded.changes.last_where(change => change.time <= time) else panic("a wire is high")
    expect match cause {
      :combination(parts) => parts.size > 1 and wires_of(parts) == code
      :remainder(pulse) => pulse.code == code and pulse.start < time < pulse.end
      :masked(others) => (wires_of(others) | code) == change.state
      :no_edge => change.time < time and change.state == code
      :glitch(glitch) => decoding.glitches.has(glitch) and glitch.start <= time < glitch.end
    }
  }
}

fn wires_of(on: [Pulse]) -> u8 {
  var state: u8 = 0
  for pulse in on { state |= pulse.code }
  state
}

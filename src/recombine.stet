// Puts pulses back on the wires, and lists every place where that differs from the recording.
import ./pulses { Pulse, is_in_order }
import ./wires { Span }

pub data Glitch { start: Int, end: Int, recorded: u8, recombined: u8 }

// The state that the first `count` pulses put on the wires at this time.
pub spec fn combined(pulses: [Pulse], count: Int, time: Int) -> u8 {
  if count <= 0 or count > pulses.size { return 0 }
  pulse = pulses[count - 1]
  others = combined(pulses, count - 1, time)
  if pulse.start <= time < pulse.end { others | pulse.code } else { others }
}

pub spec fn is_listed(glitches: [Glitch], time: Int) -> Bool {
  any glitch in glitches { glitch.start <= time < glitch.end }
}

// Outside the glitches, the pulses give exactly the recorded states.
pub spec fn reproduces(spans: [Span], pulses: [Pulse], glitches: [Glitch]) -> Bool {
  every span in spans {
    every time in span.start..span.end {
      combined(pulses, pulses.size, time) == span.state or is_listed(glitches, time)
    }
  }
}

// Throughout the glitch, the recording and the pulses differ, and just as it says.
pub spec fn is_real(glitch: Glitch, spans: [Span], pulses: [Pulse]) -> Bool {
  glitch.recorded != glitch.recombined
    and every time in glitch.start..glitch.end {
      combined(pulses, pulses.size, time) == glitch.recombined
    }
    and any span in spans {
      span.start <= glitch.start < glitch.end <= span.end and span.state == glitch.recorded
    }
}

pub spec fn are_in_order(glitches: [Glitch]) -> Bool {
  (every glitch in glitches { glitch.start < glitch.end }) and every j in 0..glitches.size {
    every i in 0..j { glitches[i].end <= glitches[j].start }
  }
}

pub fn glitches(spans: [Span], pulses: [Pulse]) -> List<Glitch> {
  require wires.are_joined(spans)
  require is_in_order(pulses)
  claim reproduces(spans, pulses, result) and are_in_order(result)
  claim every glitch in result { is_real(glitch, spans, pulses) }

  var found = List<Glitch>(), ended = 0
  for at, span in spans {
    invariant if at < spans.size {
      every i in 0..ended { pulses[i].end <= spans[at].start }
    }

    var time = span.start
    while time < span.end {
      invariant are_in_order(found) and every glitch in found { glitch.end <= time }
      invariant reproduces(spans[..at], pulses, found)
      invariant every glitch in found { is_real(glitch, spans, pulses) }
      invariant every done in span.start..time {
        combined(pulses, pulses.size, done) == span.state or is_listed(found, done)
      }

      while ended < pulses.size and pulses[ended].end <= time { ended += 1 }

      (state, end) = steady_state(pulses, ended, time, span.end)
      if state != span.state {
        found.push(Glitch { start: time, end, recorded: span.state, recombined: state })
      }

      time = end
    }
  }

  found
}

// Returns the state that the pulses make at `start`, and a time up to which they keep to it.
fn steady_state(pulses: [Pulse], ended: Int, start: Int, limit: Int) -> (u8, Int) {
  proved require is_in_order(pulses) and start < limit
  proved require 0 <= ended <= pulses.size and every i in 0..ended { pulses[i].end <= start }
  claim start < result.1 <= limit
  claim every time in start..result.1 { combined(pulses, pulses.size, time) == result.0 }

  var state: u8 = 0, end = limit
  for at in ended..pulses.size {
    invariant every time in start..end { combined(pulses, at, time) == state }

    pulse = pulses[at]
    if pulse.start > start {
      end = min(end, pulse.start)
      prove every time in start..end { combined(pulses, pulses.size, time) == state } by {
        later_pulses_add_nothing(pulses, at, pulses.size, time)
      }

      return (state, end)
    }

    if pulse.end > start {
      state |= pulse.code
      end = min(end, pulse.end)
    }
  }

  (state, end)
}

proof fn later_pulses_add_nothing(pulses: [Pulse], next: Int, count: Int, time: Int) {
  require is_in_order(pulses) and 0 <= next < count <= pulses.size and time < pulses[next].start
  claim time < pulses[count - 1].start
  claim combined(pulses, count, time) == combined(pulses, next, time)

  if count > next + 1 { later_pulses_add_nothing(pulses, next, count - 1, time) }
}

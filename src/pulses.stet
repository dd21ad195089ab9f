// A marker's pulse, and the order in which pulses are read.
import ./wires { Code, end_of_time }

// Of markers that begin in the same millisecond, those that finish a trial are ranked before those
// that open one. So a press that begins with a picture isn't a reaction to it.
pub table Role | rank: Int {
  start        | 2
  picture      | 3
  button       | 0
  end          | 1
}

// Two starts can't overlap, and nor can two pictures, or one pulse that's too long would be read as
// two trials.
pub fn Role.is_exclusive(self) -> Bool { self is :start | :picture }

// A code holds its wires high from `start` until just before `end`.
pub data Pulse { role: Role, code: Code, start: Int, end: Int }
  where 0 <= start < end <= end_of_time

pub type Place = (Int, Int, Int)

// Pulses are sorted by this. The end is left out, since an overlap may hide it.
pub fn Pulse.place(self) -> Place { (@start, @role.rank, Int(@code)) }

pub fn is_in_order(pulses: [Pulse]) -> Bool {
  every i in 1..pulses.size { pulses[i - 1].start <= pulses[i].start }
}

pub fn places(pulses: [Pulse]) -> List<Place> { pulses.map(pulse => pulse.place()) }

pub fn missing_from(these: [Pulse], those: [Pulse]) -> List<Pulse> {
  present = Set.of(places(these))
  those.filter(pulse => not present.has(pulse.place()))
}

pub Pulse is Shown {
  fn text(self) -> Text { "{@role.name} {@code} at {@start} ms" }
}

// Pulses in order, among which those that are on at some time can be found quickly.
pub type Timeline { pub readonly pulses: List<Pulse>, longest: Int }
  claim every pulse in @pulses { pulse.end - pulse.start <= @longest }
  claim every j, later in @pulses {
    every i in 0..j { @pulses[i].start <= later.start }
  }

pub fn Timeline.of(take pulses: List<Pulse>) -> Timeline {
  require is_in_order(pulses)
  claim result.pulses == old pulses

  Timeline { longest: pulses.map(pulse => pulse.end - pulse.start).max() else 0, pulses }
}

// Returns the pulses that are on at any time from `start` until just before `end`.
pub fn Timeline.during(self, start: Int, end: Int) -> List<Pulse> {
  claim result == @pulses.filter(pulse => start < pulse.end and pulse.start < end)

  first = @pulses.partition_point(pulse => pulse.start <= start - @longest)
  last = @pulses.partition_point(pulse => pulse.start < end)
  @pulses[first..last].filter(pulse => start < pulse.end)
}

// Returns the pulses that share a wire with this one while it's on.
pub fn Timeline.on_wires_of(self, pulse: Pulse) -> List<Pulse> {
  @during(pulse.start, pulse.end).filter(other => (other.code & pulse.code) != 0)
}

// Is there a pulse with this one's code and onset?
pub fn Timeline.has(self, pulse: Pulse) -> Bool {
  @on_wires_of(pulse).any(other => other.place() == pulse.place())
}

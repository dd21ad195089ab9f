// The old decoder, which is written in C. It stores the changes on the wires, and reads each one as
// an event. legacy.c connects this port to the module in legacy/.
import ./wires { Change, Code, Time }

pub data Event { time: Time, code: Code }

// The sample at this index of the call's list wasn't later than the one before it.
pub data NotLater { index: Size }

pub foreign type MarkerLog

pub port Legacy {
  MarkerLog.open() -> MarkerLog

  // Stores each sample whose state differs from the one before. The wires begin at 0.
  MarkerLog.record(edit self, samples: [Change]) fails NotLater

  MarkerLog.changes(self) readonly -> List<Change>

  // Every change to a state other than 0 is an event, whose code is that state.
  MarkerLog.events(self) readonly -> List<Event>
}

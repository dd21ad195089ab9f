// A session's recording, as the C module stores it and reads it.
import csv
import ./decoder { Decoding }
import ./legacy { Event, MarkerLog }
import ./protocol { Protocol }
import ./wires { Change }

pub data Session { changes: List<Change>, old_events: List<Event> }

pub data BadRecording { message: Text }

pub fn Session.of(samples: [Change]) -> Session {
  var log = MarkerLog.open()
  log.record(samples) catch e {
    time = samples[e.index].time
    fail BadRecording { message: "the sample at {time} ms isn't later than the one before it" }
  }

  Session { changes: log.changes(), old_events: log.events() }
}

pub fn Session.decoded(self, protocol: Protocol) -> Decoding {
  decoder.decode(protocol, wires.spans_of(@changes))
}

data Row { time_ms: wires.Time, state: u8 }

Row is csv.Csv

// Reads CSV that has the columns time_ms and state.
pub fn Session.read(text: Str) -> Session {
  rows = csv.decode<Row>(text, ',') catch e { fail BadRecording { message: "{e}" } }
  Session.of(rows.map(row => Change { time: row.time_ms, state: row.state }))
}

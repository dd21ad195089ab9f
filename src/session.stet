// A session's recording, as the C module stores it and reads it.
import csv
import ./legacy { Event, MarkerLog }
import ./wires { Change }

pub data Session { changes: List<Change>, old_events: List<Event> }

pub data BadRecording { message: Text }

pub fn Session.of(samples: [Change]) -> Session {
  var log = MarkerLog.open()
  log.record(samples) catch e {
    time = samples[e.index].time
    fail BadRecording { message: "the sample at {time} ms isn't later than the one before it" }
  }

  Session { changes: log.changes(), old_events: log.events() }
}

data Row { time_ms: wires.Time, state: u8 }

Row is csv.Csv

// Reads CSV that has the columns time_ms and state.
pub fn Session.read(text: Str) -> Session {
  rows = csv.decode<Row>(text, ',') catch e { fail BadRecording { message: "{e}" } }
  Session.of(rows.map(row => Change { time: row.time_ms, state: row.state }))
}

// The tables that the commands print, as CSV.
import csv
import ./legacy { Event }

fn table_with(columns: [Text]) -> csv.Writer {
  var writer = csv.Writer.for_programs(',', line_ending: :lf)
  writer.write_row(columns)
  writer
}

pub fn old_events(events: [Event]) -> Text {
  var writer = table_with(["time_ms", "code"])
  for event in events { writer.write_row(["{event.time}", "{event.code}"]) }
  writer.take_text()
}

// The stimulus computer's own log, which has a row for each trial that was run.
import csv
import ./alignment { max_size }
import ./protocol { Protocol }
import ./pulses { Role }
import ./wires { Code }

// `answer` is none if not pressing is right. `cells` has the whole row, as it was written.
pub data Row { picture: Code, answer: Code?, cells: List<Text> }

pub data ExperimentLog { columns: List<Text>, has_answers: Bool, rows: List<Row> }

pub data BadLog { line: Int, message: Text }

pub fn ExperimentLog.read(protocol: Protocol, bytes: [u8]) -> ExperimentLog {
  text = bytes.utf8() else {
    at = bytes.find_invalid_utf8() else panic("some byte is invalid")
    fail BadLog { line: 1 + bytes[..at].count(byte => byte == '\n'), message: "it isn't UTF-8" }
  }

  // A named reader would refuse a repeated name, even among the columns that are only copied.
  var reader = csv.reader(text, ',')
  if not next_row(edit reader) { fail bad_row(reader, "there's no header") }

  columns = copy reader.row
  picture_at =
    column_named(reader, "picture") else fail bad_row(reader, "there's no picture column")
  answer_at = column_named(reader, "answer")

  var rows = List<Row>()
  while next_row(edit reader) {
    if rows.size == max_size {
      fail bad_row(reader, "there are more than {max_size.with_commas()} rows")
    }

    if reader.row.size != columns.size {
      fail bad_row(reader, "expected {columns.size.with_noun("cell", "cells")}, as in the header")
    }

    picture = code_in(reader, picture_at, protocol, :picture)
    answer: Code? = if answer_at is some(at) and not reader.row[at].is_blank() {
      code_in(reader, at, protocol, :button)
    } else {
      none
    }

    rows.push(Row { picture, answer, cells: reader.row })
  }

  ExperimentLog { columns, has_answers: answer_at is not none, rows }
}

fn bad_row(reader: csv.Reader, message: Str) -> BadLog { BadLog { line: reader.line, message } }

fn next_row(edit reader: csv.Reader) -> Bool {
  reader.next() catch e { fail BadLog { line: e.line, message: "{e.kind.message()}" } }
}

fn column_named(header: csv.Reader, name: Str) -> Size? {
  if header.row.count(cell => cell == name) > 1 {
    fail bad_row(header, "there's more than one {name} column")
  }

  header.row.find_where(cell => cell == name)
}

fn code_in(reader: csv.Reader, column: Size, protocol: Protocol, role: Role) -> Code {
  cell = reader.row[column]
  if cell.trim().parse_digits(10) is some(number)
      and u8.of(number) is some(state)
      and protocol.marker(state) is some(marker)
      and marker.role == role {
    return marker.code
  }

  fail bad_row(reader, "expected a {role.name}'s code, but got '{cell}'")
}

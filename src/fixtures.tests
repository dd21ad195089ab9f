// What the tests of several modules share.
import csv
import ./wires { Change, Span, Time }

// Three ordinary protocols, whose clean, well-spaced trials must always be readable.
pub const shared_wire = """
  start 1 10-11
  picture 34 50-500
  picture 2 50-500
  button 32 20
  end 128 10
  glitch 1
  """

pub const many_codes = "start 254 5-20\npicture 1-200 5-20\nbutton 201-202 5-20\nend 255 5-20"

pub const long_pictures = """
  start 16 10
  picture 1-15 200-2000
  button 32 30-300
  button 64 30-300
  end 128 10
  glitch 1
  """

// Makes spans from (time, state) pairs.
pub fn recorded(changes: [(Time, u8)]) -> List<Span> {
  wires.spans_of(changes.map(((time, state)) => Change { time, state }))
}

// Returns the cells of a printed table, without its header.
pub fn rows_of(printed: Str) -> List<List<Text>> { copy csv.rows(printed, ',')[1..] }

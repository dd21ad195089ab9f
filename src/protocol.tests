test "codes and lengths may be ranges" {
  protocol = Protocol.read("# faces\npicture 2-4 20-22  # three of them\n\nbutton 255 5\r\n")
  expect protocol.markers_of(:picture).map(marker => marker.code) == [2, 3, 4]
  expect protocol.marker(3) == Marker { code: 3, role: :picture, shortest: 20, longest: 22 }
  expect protocol.marker(255) == Marker { code: 255, role: :button, shortest: 5, longest: 5 }
  expect protocol.marker(0) is none and protocol.marker(5) is none
  expect protocol.glitch_ms == 0 and not protocol.has(:start)
}

test "the built-in protocol has every role" {
  protocol = Protocol.built_in()
  expect protocol.has(each(Role.all)) and protocol.glitch_ms == 1
}

table Mistake  | line: Str                | message: Str {
  no_length    | "end 9"                  | "line 3: expected ROLE CODES LENGTHS, or glitch LENGTH"
  role         | "tone 9 5"               | "line 3: expected start, picture, button or end, but got tone"
  code_zero    | "end 0 5"                | "line 3: a code is from 1 to 255"
  large_code   | "end 250-256 5"          | "line 3: a code is from 1 to 255"
  same_code    | "end 2 5"                | "line 3: code 2 is given twice"
  no_pulse     | "end 9 0-5"              | "line 3: a pulse lasts at least 1 ms"
  backward     | "end 9 6-5"              | "line 3: the range 6-5 is backward"
  fraction     | "end 9 1.5"              | "line 3: expected a whole number, but got '1.5'"
  huge         | "end 9 1000000000000000" | "line 3: 1000000000000000 is too large"
  two_glitches | "glitch 1\nglitch 1"     | "line 4: glitch is given twice"
  long_glitch  | "glitch 5"               | "code 2's pulse has to be longer than a glitch"
}

test "a mistake is refused, with its line" {
  mistake = each(Mistake.all)
  expect Protocol.read("picture 1 10\nbutton 2 5\n{mistake.line}") fails BadProtocol {
    message: mistake.message,
  }
}

test "a protocol needs a picture and a button" {
  expect Protocol.read(each("picture 1 10", "button 1 10", "")) fails BadProtocol {
    message: "a protocol needs a picture and a button",
  }
}

test "even a code's shortest pulse has to be longer than a glitch" {
  expect Protocol.read("picture 1 10\nbutton 2 2-9\nglitch 1") succeeds
  expect Protocol.read("picture 1 10\nbutton 2 2-9\nglitch 2") fails BadProtocol {
    message: "code 2's pulse has to be longer than a glitch",
  }
}

// An experiment's protocol: which codes are valid, what they mean, and how long their pulses last.
import ./pulses { Pulse, Role }
import ./wires { Code, Time }

pub data Marker { code: Code, role: Role, shortest: Time, longest: Time }
  where 1 <= shortest <= longest

// Could the marker be sent within this pulse, and use only its wires?
pub fn Marker.fits_in(self, pulse: Pulse) -> Bool {
  (@code & pulse.code) == @code and @shortest <= pulse.end - pulse.start
}

pub type Protocol {
  pub readonly markers: Map<Code, Marker>,
  // A state of the wires that lasts no longer than this may be noise.
  pub readonly glitch_ms: Time,
}
  claim every code, marker in @markers { marker.code == code and marker.shortest > @glitch_ms }

pub data BadProtocol { message: Text }

// Picture 34 has the wires of picture 2 and button 32, so it can both mimic and hide a press.
const built_in_text = """
  start   1   10-11
  picture 2   30-31
  picture 4   30-31
  picture 6   30-31
  picture 34  30-31
  button  32  10
  button  64  10
  end     128 10-11
  glitch  1
  """

pub fn Protocol.built_in() -> Protocol {
  Protocol.read(built_in_text) catch e { panic("the built-in protocol is wrong: {e.message}") }
}

pub fn Protocol.marker(self, state: u8) -> Marker? { @markers.get(try Code.of(state)) }

// The pulse has one of the protocol's codes, with that code's role and one of its lengths.
pub spec fn Protocol.is_valid(self, pulse: Pulse) -> Bool {
  @markers.get(pulse.code) is some(marker)
    and marker.role == pulse.role
    and marker.shortest <= pulse.end - pulse.start <= marker.longest
}

pub spec fn Protocol.shortest(self, code: Code) -> Int { @markers.get(code)?.shortest else 1 }

pub fn Protocol.markers_of(self, role: Role) -> List<Marker> {
  @markers.values().filter(marker => marker.role == role).sorted_by(marker => marker.code)
}

pub fn Protocol.has(self, role: Role) -> Bool { @markers.any((_, marker) => marker.role == role) }

// Only markers of the pulse's own role could be sent within it.
pub fn Protocol.hides_no_other_role(self, pulse: Pulse) -> Bool {
  @markers.all((_, marker) => marker.role == pulse.role or not marker.fits_in(pulse))
}

// Returns the length of the role's longest pulse, or 0 if the protocol doesn't use the role.
pub fn Protocol.longest(self, role: Role) -> Time {
  var longest: Time = 0
  for _, marker in @markers {
    if marker.role == role { longest = max(longest, marker.longest) }
  }

  longest
}

// Reads lines such as "picture 2-9 30-31" and "glitch 1". A # starts a comment.
pub fn Protocol.read(text: Str) -> Protocol {
  var markers = Map<Code, Marker>(), glitch_ms: Time? = none
  for index, line in text.trim_prefix("\u{feff}").lines() {
    read_line(line.cut('#').0, edit markers, edit glitch_ms) catch e {
      fail BadProtocol { message: "line {index + 1}: {e.message}" }
    }
  }

  roles = markers.map((_, marker) => marker.role)
  if not roles.has(:picture) or not roles.has(:button) {
    fail BadProtocol { message: "a protocol needs a picture and a button" }
  }

  for code, marker in markers {
    if marker.shortest <= (glitch_ms else 0) {
      fail BadProtocol { message: "code {code}'s pulse has to be longer than a glitch" }
    }
  }

  Protocol { markers, glitch_ms: glitch_ms else 0 }
}

fn read_line(line: Str, edit markers: Map<Code, Marker>, edit glitch_ms: Time?) {
  claim if every code, marker in old markers { marker.code == code } {
    every code, marker in markers { marker.code == code }
  }

  match line.words().list() {
    [] => {}
    ["glitch", length] => {
      if glitch_ms is not none { fail BadProtocol { message: "glitch is given twice" } }
      glitch_ms = read_number(length)
    }
    [name, codes, lengths] => {
      role = Role.from_name(name)
        else fail BadProtocol { message: "expected start, picture, button or end, but got {name}" }

      (shortest, longest) = read_range(lengths)
      if shortest == 0 { fail BadProtocol { message: "a pulse lasts at least 1 ms" } }

      (first, last) = read_range(codes)
      if first == 0 or last > 255 { fail BadProtocol { message: "a code is from 1 to 255" } }

      for number in first..=last {
        code = Code(u8(number))
        if markers.has(code) { fail BadProtocol { message: "code {code} is given twice" } }
        markers[code] = Marker { code, role, shortest, longest }
      }
    }
    else => fail BadProtocol { message: "expected ROLE CODES LENGTHS, or glitch LENGTH" }
  }
}

fn read_range(word: Str) -> (Time, Time) {
  (first, last) = word.cut('-')
  low = read_number(first)
  high = read_number(last else first)
  if high < low { fail BadProtocol { message: "the range {word} is backward" } }
  (low, high)
}

fn read_number(digits: Str) -> Time {
  number = digits.parse_digits(10)
    else fail BadProtocol { message: "expected a whole number, but got '{digits}'" }
  Time.of(number) else fail BadProtocol { message: "{number} is too large" }
}

// An isolated valid pulse may look just like millions of lists of other pulses. But it's always
// listed as itself, so few of their differences can matter to a trial. This says which do.
import ./order { Progress }
import ./protocol { Marker, Protocol }
import ./pulses { Pulse }
import ./wires { Code }

pub type Lookalikes {
  pulse: Pulse,
  // The codes that are worth trying, and the time before which each may begin.
  deadlines: Map<Code, Int>,
  // If the pulse's own code begins by this time, no other code of its role need follow.
  holds_if_begun_by: Int,
}

// A marker is left out if another could replace it. That keeps an explanation's faults, and it
// still differs from the pulse itself, unless the replacement is the pulse's code at its onset.
pub fn Lookalikes.of(protocol: Protocol, pulse: Pulse) -> Lookalikes {
  own = protocol.marker(pulse.code) else panic("an isolated pulse has a valid code")
  fitting = protocol.markers.values().filter(marker => marker.fits_in(pulse))
  useful = fitting.filter(marker => {
    can_take_part(marker, fitting, pulse)
      and not fitting.any(other => other != own and can_replace(other, marker, pulse))
  })

  has_briefer = useful.any(marker => marker.role == own.role and marker.shortest < own.shortest)
  Lookalikes {
    pulse,
    deadlines: Map.of(useful, marker => {
      (marker.code, if can_replace(own, marker, pulse) { pulse.start + 1 } else { pulse.end })
    }),
    holds_if_begun_by: pulse.end - if has_briefer { room_for_anything(own, useful) } else { 0 },
  }
}

pub fn Lookalikes.deadline(self, code: Code) -> Int { @deadlines.get(code) else @pulse.start }

// While a start or a picture is on, only the other roles can drive the pulse's other wires.
fn can_take_part(marker: Marker, fitting: [Marker], pulse: Pulse) -> Bool {
  var driven: u8 = marker.code
  for other in fitting {
    if other.role != marker.role or not marker.role.is_exclusive() { driven |= other.code }
  }

  driven == pulse.code
}

// Could `marker` take the place of `other` anywhere within the pulse?
fn can_replace(marker: Marker, other: Marker, pulse: Pulse) -> Bool {
  marker.role == other.role
    and marker.code != other.code
    and (marker.code & other.code) == other.code
    and marker.shortest <= other.shortest
    and marker.longest >= min(other.longest, pulse.end - pulse.start)
}

// A briefer code of the pulse's role can only help by saving time, and this much time is enough
// without it. The best way to any outline and phase needs that role just once more, since a second
// would leave both as the first did. Other markers may have to follow one another three deep, and
// up to ten may have to wait a millisecond for their turn.
fn room_for_anything(own: Marker, useful: [Marker]) -> Int {
  others = useful.filter(marker => marker.role != own.role)
  2 * own.shortest + 3 * (others.map(marker => marker.shortest).max() else 0) + 10
}

// What an explanation puts in one trial, while the pulse is on.
type Share = nothing | the_pulse | something_else

// Explanations that have the same outline and the same future agree with the same listed trials.
type Outline {
  // This stands for all that came before the pulse.
  entry: Progress,
  earlier_trial: Share = :nothing,
  first_new_trial: Share = :nothing,
  // The first new trial is just the pulse, and another has opened since.
  is_closed: Bool = false,
}

fn Outline.add(edit self, is_the_pulse: Bool, opens_trial: Bool) {
  if opens_trial and @first_new_trial == :the_pulse { @is_closed = true }
  if @is_closed { return }

  is_earlier = not opens_trial and @first_new_trial == :nothing
  edit share = if is_earlier { @earlier_trial } else { @first_new_trial }
  share = if share == :nothing and is_the_pulse { :the_pulse } else { :something_else }
}

// What an explanation has put within the pulse so far.
pub type Trail {
  outline: Outline,
  pub readonly pulses: Int = 0,
  pub readonly last_onset: Int = -1,
  // The pulse is a start or a picture, and its own code will be on from now until it ends.
  pub readonly is_held: Bool = false,
}

pub fn Trail.new(entry: Progress) -> Trail { Trail { outline: Outline { entry } } }

// Returns none if the next pulse isn't worth trying.
pub fn Trail.after(self, next: Pulse, opens_trial: Bool, within: Lookalikes) -> Trail? {
  var trail = Trail { ..self, pulses: @pulses + 1, last_onset: next.start }
  trail.outline.add(next.place() == within.pulse.place(), opens_trial)
  if next.role == within.pulse.role and next.role.is_exclusive() {
    if next.code == within.pulse.code {
      trail.is_held = @is_held or next.start <= within.holds_if_begun_by
    } else if @is_held {
      return none
    }
  }

  trail
}

// With as many faults and the same future, the other could show no trial to be ambiguous that this
// one doesn't, and is no simpler.
pub fn Trail.stands_for(self, other: Trail) -> Bool {
  @outline == other.outline and @pulses <= other.pulses
}

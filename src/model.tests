// Compares the decoder with a slow model, which tries every list of pulses a millisecond at a time.
// The model is written from README.md's rules, and calls none of the decoder's code.
import random
import ./decoder
import ./protocol { Protocol }
import ./pulses { Role }
import ./wires { Change }

data Kind { role: Role, code: u8, shortest: Int, longest: Int }
data Sent { role: Role, code: u8, start: Int }

// `states` has the wires' state in each millisecond.
type World { kinds: List<Kind>, has_glitches: Bool, states: List<u8> }

const duration = 24

// The model takes exponential time, so it looks no further than this. The test counts the worlds
// that it couldn't finish, and expects them to be few.
const fault_limit = 3
const step_limit = 150_000

// A few codes share three wires, so that most pulses could be something else.
fn random_world(edit rng: random.Rng) -> World {
  has_glitches = rng.chance(0.5)
  var roles: List<Role> = [:picture, :button]
  for role in Role.all {
    if rng.chance(0.5) { roles.push(role) }
  }

  var kinds = List<Kind>()
  for at, code in rng.sample<u8>([1, 2, 3, 4, 5, 6, 7], roles.size) {
    shortest = rng.between(2, 4)
    kinds.push(Kind { role: roles[at], code, shortest, longest: shortest + rng.below(2) })
  }

  var states = List.filled(duration, u8(0)), start = 0
  for kind in random_script(kinds, edit rng) {
    start += rng.below(5)
    for time in start..start + rng.between(kind.shortest, kind.longest) {
      states[time] |= kind.code
    }
  }

  if rng.chance(0.3) { states[rng.below(duration - 1)] ^= u8(1 << rng.below(3)) }
  World { kinds, has_glitches, states }
}

// Returns up to four markers, which are either one proper trial or in no order at all.
fn random_script(kinds: [Kind], edit rng: random.Rng) -> List<Kind> {
  if rng.chance(0.5) {
    return List.filled_by(rng.between(1, 4), _ => kinds[rng.below(kinds.size)])
  }

  Role.all.filter_map(role => kinds.first_where(kind => kind.role == role))
}

fn World.state(self, time: Int) -> u8 { @states.get(time) else 0 }
fn World.has(self, role: Role) -> Bool { @kinds.any(kind => kind.role == role) }

// Returns each isolated valid pulse, with its end.
fn World.isolated(self) -> List<(Sent, Int)> {
  var found = List<(Sent, Int)>()
  for start in 0..duration {
    for kind in @kinds {
      for end in start + kind.shortest..=start + kind.longest {
        is_steady = every time in start..end { @state(time) == kind.code }
        if is_steady and @state(start - 1) == 0 and @state(end) == 0 {
          found.push((Sent { role: kind.role, code: kind.code, start }, end))
        }
      }
    }
  }

  found
}

// Whether pulses may put this state on the wires at this time.
fn World.accepts(self, time: Int, state: u8) -> Bool {
  (before, now, after) = (@state(time - 1), @state(time), @state(time + 1))
  if state == now { return true }
  if not @has_glitches or now == before or now == after { return false }
  if @isolated().any(((pulse, end)) => time == pulse.start - 1 or time == end) { return false }

  // A wire may differ if it's high just now and low on a side, or low just now and high on both.
  every wire in [u8(1), 2, 4] {
    (state & wire) == (now & wire) or ((before & after & wire) == 0) == ((now & wire) != 0)
  }
}

// Returns an explanation's trials, and the number of its faults.
fn World.read(self, pulses: [Sent]) -> (List<List<Sent>>, Int) {
  var trials = List<List<Sent>>(), faults = 0, last: Role = :end, has_press = false
  for pulse in pulses {
    is_over = last == :end or (last == :picture and not @has(:end))
    is_in_turn = match pulse.role {
      :start => is_over
      :picture => if @has(:start) { last == :start } else { is_over }
      :button => last == :picture and not has_press
      :end => last == :picture
    }

    if not is_in_turn { faults += 1 }
    if pulse.role == :start or (pulse.role == :picture and last != :start) { trials.push([]) }
    if edit trials.last() is some(trial) { trial.push(pulse) }
    has_press = pulse.role == :button
    if not has_press { last = pulse.role }
  }

  (trials, faults)
}

fn World.total_faults(self, pulses: [Sent]) -> Int {
  last = pulses.last_where(pulse => pulse.role != :button)?.role else :end
  is_unfinished = last == :start or (last == :picture and @has(:end))
  @read(pulses).1 + if is_unfinished { 1 } else { 0 }
}

// `accepted` has the states that are accepted in each millisecond.
type Trying {
  most_faults: Int,
  accepted: List<List<u8>>,
  steps: Int = 0,
  found: Set<List<Sent>> = Set(),
}

// What the pulses so far put on the wires in each millisecond, and when each role's last one ends.
type Drawn { high: List<u8>, ends: [Int; 4] = [0; 4] }

// Tries every way to go on from this time, with the kinds from `next` on.
fn World.extend(self, pulses: [Sent], drawn: Drawn, time: Int, next: Int, edit trying: Trying) {
  trying.steps += 1
  if trying.steps > step_limit { return }

  if time == duration {
    if @total_faults(pulses) <= trying.most_faults { trying.found.add(copy pulses) }
    return
  }

  if next == @kinds.size {
    if trying.accepted[time].has(drawn.high[time]) {
      @extend(pulses, drawn, time + 1, 0, edit trying)
    }

    return
  }

  @extend(pulses, drawn, time, next + 1, edit trying)

  kind = @kinds[next]
  if not trying.accepted[time].has(@state(time) | kind.code) { return }
  if kind.role is :start | :picture and time < drawn.ends[Int(kind.role)] { return }
  longer = pulses + [Sent { role: kind.role, code: kind.code, start: time }]
  if @read(longer).1 > trying.most_faults { return }

  for end in time + kind.shortest..=min(time + kind.longest, duration) {
    if not (every at in time..end { trying.accepted[at].has(@state(at) | kind.code) }) { return }
    var higher = copy drawn
    for at in time..end { higher.high[at] |= kind.code }
    higher.ends[Int(kind.role)] = end
    @extend(longer, higher, time, next + 1, edit trying)
  }
}

// Returns the explanations that have the fewest faults, which is an empty list if they all have
// too many. Returns none if it runs out of steps.
fn World.best_explanations(self) -> List<List<Sent>>? {
  turn: List<Role> = [:button, :end, :start, :picture]
  ranked = World {
    ..self,
    kinds: @kinds.sorted_by(kind => (turn.find(kind.role) else 0, kind.code)),
  }

  all_states = List.filled_by(8, state => u8(state))
  accepted = List.filled_by(duration, time => all_states.filter(state => @accepts(time, state)))

  for most_faults in 0..=fault_limit {
    var trying = Trying { most_faults, accepted }
    ranked.extend([], Drawn { high: List.filled(duration, u8(0)) }, 0, 0, edit trying)
    if trying.steps > step_limit { return none }
    if not trying.found.is_empty() { return trying.found.keys() }
  }

  []
}

fn World.decoded(self) -> decoder.Decoding {
  var text = if @has_glitches { "glitch 1\n" } else { "" }
  for kind in @kinds {
    text.add("{kind.role.name} {kind.code} {kind.shortest}-{kind.longest}\n")
  }

  var changes = List<Change>()
  for time, state in @states {
    if state != @state(time - 1) { changes.push(Change { time: wires.Time(time), state }) }
  }

  decoder.decode(Protocol.read(text), wires.spans_of(changes))
}

fn as_sent(recovered: [pulses.Pulse]) -> List<Sent> {
  recovered.map(pulse => Sent { role: pulse.role, code: pulse.code, start: pulse.start })
}

test "the decoder agrees with a model that tries every explanation" {
  set_time_limit(120s)
  var rng = random.new(1), timed = 0, ambiguous = 0, unreadable = 0, unfinished = 0
  for _ in 0..2000 {
    world = random_world(edit rng)
    decoding = world.decoded()
    recovered = as_sent(decoding.pulses)

    for (pulse, end) in world.isolated() {
      expect recovered.filter(other => pulse.start <= other.start < end) == [pulse]
    }

    for pulse in decoding.pulses {
      expect world.kinds.any(kind => {
        kind.code == pulse.code and kind.shortest <= pulse.end - pulse.start <= kind.longest
      })
    }

    for role in [Role.start, :picture] {
      listed = decoding.pulses.filter(pulse => pulse.role == role)
      expect every at in 1..listed.size { listed[at - 1].end <= listed[at].start }
    }

    if decoding.unreadable.any(burst => burst.trouble == :stuck) { continue }
    best = world.best_explanations() else {
      unfinished += 1
      continue
    }

    if not decoding.unreadable.is_empty() {
      expect best.is_empty()
      unreadable += 1
      continue
    }

    for glitch in decoding.glitches {
      expect every time in glitch.start..glitch.end { world.accepts(time, glitch.recombined) }
    }

    expect decoding.trials.map(trial => as_sent(trial.pulses)) == world.read(recovered).0
    if best.is_empty() {
      expect world.total_faults(recovered) > fault_limit
      continue
    }

    if world.isolated().is_empty() { expect best.has(recovered) }
    for trial in decoding.trials {
      is_certain = best.all(explanation => world.read(explanation).0.has(as_sent(trial.pulses)))
      expect (trial.outcome is :ambiguous(_)) == not is_certain
      if not is_certain { ambiguous += 1 }
      if trial.outcome is :timed(_) { timed += 1 }
    }
  }

  // The worlds have to reach each kind of answer.
  expect timed > 200 and ambiguous > 400 and unreadable > 100 and unfinished < 100
}

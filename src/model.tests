// Compares the decoder with a slow model, which tries every list of pulses a millisecond at a time.
// The model is written from README.md's rules, and calls none of the decoder's code.
import random
import ./blocks { Block }
import ./bursts { bursts_of }
import ./decoder { Decoding }
import ./protocol { Protocol }
import ./pulses { Pulse, Role }
import ./report
import ./rivals { Rival }
import ./search { Unreadable }
import ./trials { Outcome }
import ./wires { Change, Span }

data Kind { role: Role, code: u8, shortest: Int, longest: Int }
data Sent { role: Role, code: u8, start: Int }

// `states` has the wires' state in each millisecond. They end low, and stay so for good.
type World { kinds: List<Kind>, glitch: Int, states: List<u8> }

// A few codes share three wires, so that most pulses could be something else.
fn small_world(edit rng: random.Rng) -> World {
  duration = 24
  glitch = if rng.chance(0.5) { 1 } else { 0 }
  var roles: List<Role> = [:picture, :button]
  for role in Role.all {
    if rng.chance(0.5) { roles.push(role) }
  }

  var kinds = List<Kind>()
  for at, code in rng.sample<u8>([1, 2, 3, 4, 5, 6, 7], roles.size) {
    shortest = rng.between(2, 4)
    kinds.push(Kind { role: roles[at], code, shortest, longest: shortest + rng.below(2) })
  }

  var states = List.filled(duration, u8(0)), start = 0
  for kind in random_script(kinds, edit rng) {
    start += rng.below(5)
    for time in start..start + rng.between(kind.shortest, kind.longest) {
      states[time] |= kind.code
    }
  }

  if rng.chance(0.3) { states[rng.below(duration - 1)] ^= u8(1 << rng.below(3)) }
  World { kinds, glitch, states }
}

// Returns up to four markers, which are either one proper trial or in no order at all.
fn random_script(kinds: [Kind], edit rng: random.Rng) -> List<Kind> {
  if rng.chance(0.5) {
    return List.filled_by(rng.between(1, 4), _ => kinds[rng.below(kinds.size)])
  }

  Role.all.filter_map(role => kinds.first_where(kind => kind.role == role))
}

// Two to five trials, some of them disorderly, on any of the eight wires. Noise may be brief enough
// to be a glitch, or long enough to make the wires unreadable.
fn long_world(edit rng: random.Rng) -> World {
  glitch = rng.below(4)
  kinds = random_kinds(glitch, edit rng)
  crowding = [0.1, 0.3, 0.6][rng.below(3)]

  var states = List<u8>(), start = rng.below(3)
  for _ in 0..rng.between(2, 5) {
    for role in random_roles(edit rng) {
      kind = rng.choice(kinds.filter(kind => kind.role == role)) else continue
      end = start + rng.between(kind.shortest, kind.longest)
      states.grow_to(end, 0)
      for time in start..end { states[time] |= kind.code }
      start = if rng.chance(crowding) { rng.between(start, end) } else { end + rng.between(1, 6) }
    }
  }

  states.grow_by(glitch + 4, 0)
  for _ in 0..rng.below(4) {
    (first, wire) = (rng.below(states.size - glitch - 3), u8(1 << rng.below(8)))
    for time in first..first + rng.between(1, glitch + 2) { states[time] ^= wire }
  }

  states.grow_by(glitch + 1, 0)
  World { kinds, glitch, states }
}

// The same, but around a few moments, each wire is likely to drop out at a time of its own.
fn ragged_world(edit rng: random.Rng) -> World {
  var world = long_world(edit rng)
  for _ in 0..rng.between(1, 3) {
    moment = rng.below(world.states.size)
    for wire in 0..8 {
      if not rng.chance(0.8) { continue }
      first = moment + rng.below(2)
      for time in first..min(first + rng.between(0, world.glitch), world.states.size) {
        world.states[time] &= ~u8(1 << wire)
      }
    }
  }

  world
}

// A role may have several codes. Each has one to three wires, of a set that's often small.
fn random_kinds(glitch: Int, edit rng: random.Rng) -> List<Kind> {
  var roles: List<Role> = [:picture, :button]
  for role in Role.all[..] + Role.all {
    if rng.chance(0.4) { roles.push(role) }
  }

  usable = rng.sample<u8>([1, 2, 4, 8, 16, 32, 64, 128], rng.between(4, 8))
  var kinds = List<Kind>()
  while kinds.size < roles.size {
    code = u8(rng.sample(usable, rng.between(1, 3)).sum(wire => Int(wire)))
    if kinds.any(kind => kind.code == code) { continue }
    shortest = glitch + rng.between(1, 5)
    longest = shortest + rng.below(if rng.chance(0.3) { 6 } else { 2 })
    kinds.push(Kind { role: roles[kinds.size], code, shortest, longest })
  }

  kinds
}

// Returns a trial's roles in order, but now and then with one left out or added.
fn random_roles(edit rng: random.Rng) -> List<Role> {
  var roles = Role.all.filter(_ => rng.chance(0.93))
  if rng.chance(0.15) {
    roles.insert(rng.between(0, roles.size), Role.all[rng.below(4)])
  }

  roles
}

fn World.state(self, time: Int) -> u8 { @states.get(time) else 0 }
fn World.has(self, role: Role) -> Bool { @kinds.any(kind => kind.role == role) }

// Returns when the state at this time began, and when it ended.
fn World.run_at(self, time: Int) -> (Int, Int) {
  var start = time, end = time + 1
  while start > 0 and @state(start - 1) == @state(time) { start -= 1 }
  while end < @states.size and @state(end) == @state(time) { end += 1 }
  (start, end)
}

// Returns each isolated valid pulse, with its end.
fn World.isolated(self) -> List<(Sent, Int)> {
  var found = List<(Sent, Int)>()
  for start, state in @states {
    if @state(start - 1) != 0 { continue }
    kind = @kinds.first_where(kind => kind.code == state) else continue
    (_, end) = @run_at(start)
    if kind.shortest <= end - start <= kind.longest and @state(end) == 0 {
      found.push((Sent { role: kind.role, code: kind.code, start }, end))
    }
  }

  found
}

// This time is in activity that's no longer than a glitch, with more quiet than that on each side.
fn World.is_lone_spike(self, time: Int) -> Bool {
  any start in time + 1 - @glitch..=time {
    any end in time + 1..=start + @glitch {
      every apart in 0..=@glitch { @state(start - 1 - apart) == 0 and @state(end + apart) == 0 }
    }
  }
}

// Pulses may use any of the wires in `may`, and have to use all of those in `must`.
data Leeway { may: u8, must: u8 }

fn Leeway.accepts(self, state: u8) -> Bool { (state | @may) == @may and (state & @must) == @must }

// Returns the leeway in each millisecond, if the gaps beside these isolated pulses are real.
fn World.leeways(self, isolated: [(Sent, Int)]) -> List<Leeway> {
  List.filled_by(@states.size, time => {
    if @is_lone_spike(time) { return Leeway { may: 0, must: 0 } }

    (start, end) = @run_at(time)
    now = @state(time)
    is_real_gap = isolated.any(((pulse, pulse_end)) => end == pulse.start or start == pulse_end)
    if end - start > @glitch or is_real_gap { return Leeway { may: now, must: now } }

    // A wire may differ if it's high just now and low on a side, or low just now and high on both.
    doubtful = now ^ (@state(start - 1) & @state(end))
    Leeway { may: now | doubtful, must: now & ~doubtful }
  })
}

// Returns the leeway in each millisecond, if any wire that's briefly low may have dropped out.
fn World.leeways_with_dropouts(self) -> List<Leeway> {
  var leeways = @leeways(@isolated())
  for start in 0..@states.size {
    for end in start + 1..=start + @glitch {
      for time in start..min(end, @states.size) {
        leeways[time].may |= @state(start - 1) & @state(end)
      }
    }
  }

  leeways
}

// How far a trial has come. `last` is the last marker that wasn't a press.
data Turn { last: Role = :end, has_press: Bool = false }

fn World.is_over(self, turn: Turn) -> Bool {
  turn.last == :end or (turn.last == :picture and not @has(:end))
}

fn World.faults(self, turn: Turn, role: Role) -> Int {
  is_in_turn = match role {
    :start => @is_over(turn)
    :picture => if @has(:start) { turn.last == :start } else { @is_over(turn) }
    :button => turn.last == :picture and not turn.has_press
    :end => turn.last == :picture
  }

  if is_in_turn { 0 } else { 1 }
}

fn Turn.after(self, role: Role) -> Turn {
  if role == :button { Turn { last: @last, has_press: true } } else { Turn { last: role } }
}

fn trials_in(pulses: [Sent]) -> List<List<Sent>> {
  var trials = List<List<Sent>>(), turn = Turn {}
  for pulse in pulses {
    if pulse.role == :start or (pulse.role == :picture and turn.last != :start) { trials.push([]) }
    if edit trials.last() is some(trial) { trial.push(pulse) }
    turn = turn.after(pulse.role)
  }

  trials
}

// A point that's partway through an explanation. The kinds from `next` on may still begin at this
// time. The pulses so far hold each wire, and each role, for the milliseconds that are left.
data Point {
  time: Int,
  next: Int = 0,
  wires_left: [u8; 8] = [0; 8],
  start_left: u8 = 0,
  picture_left: u8 = 0,
  turn: Turn = Turn {},
}

data Move { to: Point, pulse: Sent? = none, faults: Int = 0 }

// Tries every way to explain the wires until `end`, apart from the unreadable ones. It remembers
// the fewest faults from each point on, and that's its only shortcut.
type Trying {
  world: World,
  leeways: List<Leeway>,
  end: Int,
  unreadable: List<Unreadable> = [],
  fewest: Map<Point, Int?> = Map(),
}

fn Trying.moves(self, point: Point) -> List<Move> {
  Point { time, turn, .. } = point
  if @unreadable.first_where(burst => burst.start == time) is some(burst) {
    // Any markers may have been sent there.
    return Role.all.map(role => {
      Move { to: Point { time: burst.end, turn: Turn { last: :picture }.after(role) } }
    })
  }

  var moves = List<Move>()
  if point.waited(@leeways[time]) is some(later) { moves.push(Move { to: later }) }

  for next in point.next..@world.kinds.size {
    Kind { role, code, shortest, longest } = @world.kinds[next]
    if role == :start and point.start_left > 0 { continue }
    if role == :picture and point.picture_left > 0 { continue }

    for length in 1..=longest {
      if (@leeways[time + length - 1].may & code) != code { break }
      if length < shortest { continue }

      var to = Point { ..point, next: next + 1, turn: turn.after(role) }
      if role == :start { to.start_left = u8(length) }
      if role == :picture { to.picture_left = u8(length) }
      for wire, edit left in to.wires_left {
        if (code >> wire) % 2 == 1 { left = max(left, u8(length)) }
      }

      pulse = Sent { role, code, start: time }
      moves.push(Move { to, pulse, faults: @world.faults(turn, role) })
    }
  }

  moves
}

// Returns the point that's a millisecond later, unless the pulses don't fit the wires in this one.
fn Point.waited(self, leeway: Leeway) -> Point? {
  var later = Point { ..self, time: @time + 1, next: 0 }, state: u8 = 0
  for wire, edit left in later.wires_left {
    if left == 0 { continue }
    state |= u8(1 << wire)
    left -= 1
  }

  if later.start_left > 0 { later.start_left -= 1 }
  if later.picture_left > 0 { later.picture_left -= 1 }
  if leeway.accepts(state) { later } else { none }
}

// Returns none if no explanation goes on from this point.
fn Trying.fewest_faults(edit self, point: Point) -> Int? {
  if point.time == @end {
    return if @world.is_over(point.turn) { 0 } else { 1 }
  }

  if @fewest.get(point) is some(known) { return known }
  fewest = @moves(point).filter_map(move => (try @fewest_faults(move.to)) + move.faults).min()
  @fewest[point] = fewest
  fewest
}

// A recording may have too many explanations to list. The tests expect few such worlds.
const step_limit = 50_000

// Returns the explanations that have the fewest faults, or none if it runs out of steps.
fn Trying.best_explanations(edit self) -> List<List<Sent>>? {
  var found = Set<List<Sent>>(), seen = Set<(Point, List<Sent>)>()
  var waiting: List<(Point, List<Sent>)> = [(Point { time: 0 }, [])]
  while waiting.pop() is some((point, pulses)) {
    if point.time == @end {
      found.add(pulses)
      continue
    }

    if seen.has((point, pulses)) { continue }
    seen.add((point, pulses))
    if seen.size > step_limit { return none }

    fewest = @fewest_faults(point) else panic("readable wires have an explanation")
    for move in @moves(point) {
      if @fewest_faults(move.to) != fewest - move.faults { continue }
      waiting.push((move.to, if move.pulse is some(pulse) { pulses + [pulse] } else { pulses }))
    }
  }

  found.keys()
}

// Returns each stretch of activity, from quiet wires to quiet wires, that has no explanation.
fn World.unreadable(self, leeways: [Leeway]) -> List<Unreadable> {
  longest_steady = Role.all.sum(role => {
    @kinds.filter(kind => kind.role == role).map(kind => kind.longest).max() else 0
  })

  var found = List<Unreadable>(), start = 0
  for end, leeway in leeways {
    if leeway.may != 0 { continue }

    is_stuck = any time in start..end { @run_at(time).1 - time > longest_steady }
    if is_stuck {
      found.push(Unreadable { start, end, trouble: :stuck })
    } else if start < end {
      var trying = Trying { world: self, leeways, end }
      is_explained = trying.fewest_faults(Point { time: start }) is not none
      if not is_explained { found.push(Unreadable { start, end, trouble: :no_fit }) }
    }

    start = end + 1
  }

  found
}

// Returns the trials of each best explanation when any dropout may be filled in.
fn World.readings_across_dropouts(self, listed: [List<Sent>]) -> List<List<List<Sent>>>? {
  leeways = @leeways_with_dropouts()
  unreadable = @unreadable(leeways)
  var trying = Trying { world: self, leeways, unreadable, end: @states.size }
  best = try trying.best_explanations()

  // A listed trial that opens in unreadable wires still ends the one before it.
  lost = listed
    .map(trial => trial[0].start)
    .filter(start => unreadable.any(burst => burst.start <= start < burst.end))
  best.map(pulses => trials_in(pulses).map(trial => {
    trial.filter(pulse => not lost.any(start => trial[0].start < start < pulse.start))
  }))
}

// Returns the outcome of a trial that has one explanation.
fn World.plain_outcome(self, trial: [Sent]) -> Outcome {
  roles = trial.map(pulse => pulse.role)
  with_press = Role.all.filter(role => @has(role))
  if roles == with_press.filter(role => role != :button) { return :no_press }
  if roles != with_press { return :out_of_order }

  press = roles.find(:button) else panic("every protocol has a button")
  :timed(trial[press].start - trial[press - 1].start)
}

fn World.protocol(self) -> Protocol {
  var text = "glitch {@glitch}\n"
  for kind in @kinds {
    text.add("{kind.role.name} {kind.code} {kind.shortest}-{kind.longest}\n")
  }

  Protocol.read(text)
}

fn World.spans(self) -> List<Span> {
  var changes = List<Change>()
  for time, state in @states {
    if state != @state(time - 1) { changes.push(Change { time: wires.Time(time), state }) }
  }

  wires.spans_of(changes)
}

fn as_sent(recovered: [Pulse]) -> List<Sent> {
  recovered.map(pulse => Sent { role: pulse.role, code: pulse.code, start: pulse.start })
}

// The listed pulses fit the wires, and none could be listed as any longer.
fn World.expect_fit(self, leeways: [Leeway], decoding: Decoding) {
  var states = List.filled(@states.size, u8(0))
  for at, pulse in decoding.pulses {
    kind = @kinds.first_where(kind => kind.code == pulse.code) else panic("expected a valid code")
    expect kind.role == pulse.role and kind.shortest <= pulse.end - pulse.start <= kind.longest

    next = decoding.pulses[at + 1..].first_where(other => {
      other.role == pulse.role and pulse.role is :start | :picture
    })

    expect pulse.end <= (next?.start else @states.size)
    expect pulse.end - pulse.start == kind.longest
      or (leeways[pulse.end].may & pulse.code) != pulse.code
      or next?.start == pulse.end

    for time in pulse.start..pulse.end { states[time] |= pulse.code }
  }

  for time, state in states {
    is_unreadable = decoding.unreadable.any(burst => burst.start <= time < burst.end)
    expect if is_unreadable { state == 0 } else { leeways[time].accepts(state) }
  }
}

// What the worlds reached. `beside_damage` counts the readable trials in a damaged recording.
type Tally {
  timed: Int = 0,
  ambiguous: Int = 0,
  unreadable: Int = 0,
  beside_damage: Int = 0,
  ambiguous_by_dropout: Int = 0,
  damaged_worlds: Int = 0,
  hidden_first_trials: Int = 0,
  unfinished_worlds: Int = 0,
}

fn World.expect_agreement(self, patience: Size, edit tally: Tally) {
  decoding = decoder.decode(@protocol(), @spans(), patience)
  recovered = as_sent(decoding.pulses)
  isolated = @isolated()
  for (pulse, end) in isolated {
    expect recovered.filter(other => pulse.start <= other.start < end) == [pulse]
  }

  turns: List<Role> = [:button, :end, :start, :picture]
  ranked = World {
    ..self,
    kinds: @kinds.sorted_by(kind => (turns.find(kind.role) else 0, kind.code)),
  }

  leeways = @leeways(isolated)
  unreadable = ranked.unreadable(leeways)
  expect decoding.unreadable == unreadable
  if not unreadable.is_empty() { tally.damaged_worlds += 1 }

  @expect_fit(leeways, decoding)
  trials = trials_in(recovered)
  expect decoding.trials.map(trial => as_sent(trial.pulses)) == trials

  var trying = Trying { world: ranked, leeways, unreadable, end: @states.size }
  best = trying.best_explanations() else {
    tally.unfinished_worlds += 1
    return
  }

  // Apart from the isolated pulses, what's listed is a best explanation that has the fewest pulses.
  fewest = best.map(pulses => pulses.size).min()
  expect best.any(pulses => {
    pulses.size == fewest and apart_from(isolated, pulses) == apart_from(isolated, recovered)
  })

  // A warning is needed if every explanation has a trial before the first, and wrong if none has.
  first_listed = trials.first().map(trial => trial[0].start) else @states.size
  hiding = best.count(pulses => trials_in(pulses).any(trial => trial[0].start < first_listed))
  is_warned = report.warnings_on_trials(Block.of(decoding)).any(warning => {
    warning.starts_with("trials may be missing at the beginning")
  })

  if unreadable.any(burst => burst.start < first_listed) {
    expect is_warned
  } else if hiding == best.size {
    expect is_warned
    tally.hidden_first_trials += 1
  } else if hiding == 0 {
    expect not is_warned
  }

  as_recorded = best.map(pulses => trials_in(pulses))
  var readings = copy as_recorded
  if @leeways_with_dropouts() != leeways {
    readings += ranked.readings_across_dropouts(trials) else {
      tally.unfinished_worlds += 1
      return
    }
  }

  for at, trial in trials {
    outcome = decoding.trials[at].outcome
    end = trials.get(at + 1).map(next => next[0].start) else @states.size
    if unreadable.first_where(burst => trial[0].start < burst.end and burst.start < end)
        is some(burst) {
      expect outcome == :unreadable(burst)
      tally.unreadable += 1
      continue
    }

    if not unreadable.is_empty() { tally.beside_damage += 1 }
    if readings.all(reading => reading.has(trial)) {
      expect outcome == @plain_outcome(trial)
      if outcome is :timed(_) { tally.timed += 1 }
    } else {
      expect outcome is :ambiguous(rival) and is_rival(rival, trial, readings)
      tally.ambiguous += 1
      if as_recorded.all(reading => reading.has(trial)) { tally.ambiguous_by_dropout += 1 }
    }
  }
}

fn apart_from(isolated: [(Sent, Int)], pulses: [Sent]) -> List<Sent> {
  pulses.filter(pulse => not isolated.any(((alone, end)) => alone.start <= pulse.start < end))
}

fn is_rival(rival: Rival, trial: [Sent], readings: [List<List<Sent>>]) -> Bool {
  readings.any(reading => {
    not reading.has(trial) and match rival {
      :other_trial(pulses) => reading.has(as_sent(pulses))
      :no_trial_yet => true
    }
  })
}

// These worlds are small, so the search only takes its shortcuts in them if it has no patience.
test "the decoder agrees with a model that tries every explanation" {
  set_time_limit(120s)
  patience = each(search.usual_patience, 0)
  var rng = random.new(1), tally = Tally {}
  for _ in 0..2000 { small_world(edit rng).expect_agreement(patience, edit tally) }

  // The worlds have to reach each kind of answer.
  expect tally.timed > 200 and tally.ambiguous > 400 and tally.unreadable > 50
  expect tally.damaged_worlds > 100 and tally.beside_damage > 20 and tally.unfinished_worlds < 10
  expect tally.ambiguous_by_dropout > 10 and tally.hidden_first_trials > 10
}

test "the decoder agrees with the model on whole sessions, with noise and unreadable wires" {
  set_time_limit(120s)
  patience = each(search.usual_patience, 0)
  var rng = random.new(2), tally = Tally {}
  for _ in 0..2000 { long_world(edit rng).expect_agreement(patience, edit tally) }

  expect tally.timed > 2000 and tally.ambiguous > 1500 and tally.unreadable > 800
  expect tally.beside_damage > 1500 and tally.unfinished_worlds < 100
  expect tally.ambiguous_by_dropout > 100
}

test "the decoder agrees with the model on sessions whose wires drop out one by one" {
  set_time_limit(120s)
  var rng = random.new(3), tally = Tally {}
  for _ in 0..2000 {
    ragged_world(edit rng).expect_agreement(search.usual_patience, edit tally)
  }

  expect tally.timed > 1500 and tally.ambiguous_by_dropout > 150 and tally.unfinished_worlds < 100
}

// These worlds are small, so their legs are only searched again if there's little or no room.
test "each trial has the same rival, however much of a session has to be searched again" {
  set_time_limit(120s)
  var rng = random.new(4), rivals_found = 0
  for _ in 0..1000 {
    world = long_world(edit rng)
    (protocol, spans) = (world.protocol(), world.spans())
    bursts = bursts_of(protocol, spans)
    trials = decoder.decode(protocol, spans).trials.map(trial => trial.pulses)
    found = [search.usual_room, 20, 0].map(room => {
      rivals.rivals_of(trials, search.explain(protocol, bursts, room: room).explanations)
    })

    expect found[1] == found[0] and found[2] == found[0]
    rivals_found += found[0].count(rival => rival is not none)
  }

  expect rivals_found > 700
}

// `stet test --for 5m` goes on to other worlds with this one.
test "the decoder agrees with the model on the session of any seed" (seed: Int) {
  patience = each(search.usual_patience, 0)
  var rng = random.new(seed), tally = Tally {}
  long_world(edit rng).expect_agreement(patience, edit tally)
  ragged_world(edit rng).expect_agreement(patience, edit tally)
}

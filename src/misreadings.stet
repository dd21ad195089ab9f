// Finds why a simulated session's trial is missing, or why one was accepted that wasn't sent.
import ./counterparts
import ./decoder { Decoding }
import ./protocol { Protocol }
import ./pulses { Pulse, Timeline, missing_from, places }
import ./search { Unreadable }
import ./session { Session }
import ./simulation { Noise, Simulation }

pub type Cause =
  // The trial that was sent is in wires that couldn't be read.
  | lost(Unreadable)
  // These made the wires look like something that wasn't sent.
  | misled_by_noise(Noise)
  | misled_by_press(Pulse)
  // The recording would be the same without this pulse.
  | hidden(Pulse)
  // The decoder never lets starts overlap, and it kept the other one.
  | overlapping_starts(dropped: Pulse, kept: Pulse)
  // These pulses were read on the wires that those were sent on.
  | mistaken(sent: List<Pulse>, read: List<Pulse>)
  | taken_for_noise(Pulse)
  // The pulse was recovered, but in another row's trial.
  | misplaced(Pulse, trial_start: Int)
  // The pulse was sent, but in the trial that has this number.
  | borrowed(Pulse, number: Int)
  // This would be a bug.
  | unexplained

// A session as it was sent and as it was decoded, with the pulses of each arranged for lookup.
pub type Inquiry {
  protocol: read Protocol,
  made: read Simulation,
  decoding: read Decoding,
  sent: Timeline,
  recovered: Timeline,
}

pub fn Inquiry.of(protocol: Protocol, made: Simulation, decoding: Decoding) -> Inquiry {
  sent = Timeline.of(made.trials.flat_map(trial => trial))
  Inquiry { protocol, made, decoding, sent, recovered: Timeline.of(decoding.pulses) }
}

pub fn Inquiry.why_missing(self, sent: [Pulse]) -> Cause {
  if @unreadable_under(sent) is some(burst) { return :lost(burst) }
  picture = sent.first_where(pulse => pulse.role == :picture) else panic("a trial has a picture")
  if @is_hidden(picture) { return :hidden(picture) }

  cause = @culprit(sent[0], (made, decoding) => is_missing(sent, made, decoding))
  cause else @why_dropped(picture) else :unexplained
}

// `sent` is empty if the accepted trial was left over.
pub fn Inquiry.why_accepted(self, sent: [Pulse], read: [Pulse]) -> Cause {
  if @unreadable_under(sent) is some(burst) { return :lost(burst) }

  // A trial that has an extra press shouldn't be accepted, so that's the cause even if there's
  // noise.
  if sent.first_where(pulse => @made.is_extra(pulse) and @seems_in_order(pulse)) is some(press) {
    return :misled_by_press(press)
  }

  if @culprit(read[0], (_, decoding) => accepts(read, decoding)) is some(cause) { return cause }

  dropped = missing_from(read, sent).filter_map(pulse => @why_dropped(pulse))
  added = missing_from(sent, read).filter_map(pulse => @why_added(pulse))
  (dropped + added).first() else :unexplained
}

fn Inquiry.unreadable_under(self, sent: [Pulse]) -> Unreadable? {
  bursts = @decoding.unreadable
  for pulse in sent {
    burst = try bursts.get(bursts.partition_point(burst => burst.end <= pulse.start))
    if burst.start < pulse.end { return burst }
  }

  none
}

fn Inquiry.is_hidden(self, pulse: Pulse) -> Bool {
  on = @sent.during(pulse.start, pulse.end)
  not differ_on(pulse.code, pulse.start, pulse.end, on, on.filter(other => other != pulse))
}

// The wires did show an extra press if it was recovered in a trial that's marked out of order.
fn Inquiry.seems_in_order(self, press: Pulse) -> Bool {
  if not @recovered.has(press) { return true }
  at = @decoding.trial_of(press) else return true
  @decoding.trials[at].outcome != :out_of_order
}

// Do the recovered pulses follow the noise, rather than what was sent?
fn Inquiry.passed_for_signal(self, noise: Noise) -> Bool {
  Noise { start, end, flipped } = noise
  differ_on(flipped, start, end, @sent.during(start, end), @recovered.during(start, end))
}

// Do the lists ever put different states on these wires, from `start` until just before `end`?
fn differ_on(wires: u8, start: Int, end: Int, these: [Pulse], those: [Pulse]) -> Bool {
  edges = (these + those).flat_map(pulse => [pulse.start, pulse.end])
  times = [start] + edges.filter(time => start < time < end)
  times.any(time => (state_at(these, time) & wires) != (state_at(those, time) & wires))
}

fn state_at(on: [Pulse], time: Int) -> u8 {
  var state: u8 = 0
  for pulse in on {
    if pulse.start <= time < pulse.end { state |= pulse.code }
  }

  state
}

// Most noise and most extra presses are harmless. So one is blamed only if the trials around the
// mistake are decoded with that mistake, and no longer are once it's taken out.
fn Inquiry.culprit(self, near: Pulse, has_mistake: fn(Simulation, Decoding) -> Bool) -> Cause? {
  part = @excerpt_around(near.start)
  presses = part.extra_presses.filter(press => @seems_in_order(press))
  noises = part.noise.filter(noise => @passed_for_signal(noise))
  if presses.is_empty() and noises.is_empty() { return none }
  if not has_mistake(part, @decoded(part)) { return none }

  for press in presses {
    without = part.without_press(press)
    if not has_mistake(without, @decoded(without)) { return :misled_by_press(press) }
  }

  for noise in noises {
    without = part.without_noise(noise)
    if not has_mistake(without, @decoded(without)) { return :misled_by_noise(noise) }
  }

  none
}

// Decoding the whole session again for each mistake would take quadratic time.
const trials_on_each_side = 3

fn Inquiry.excerpt_around(self, time: Int) -> Simulation {
  at = @made.trial_at(time)
  trials = @made.trials[max(at - trials_on_each_side, 0)..at + 1]
    + @made.trials[at + 1..].first_items(trials_on_each_side)
  sent = trials.flat_map(trial => trial)
  start = sent[0].start - @protocol.glitch_ms
  end = sent.map(pulse => pulse.end).max() else panic("a trial has pulses")
  first_noise = @made.noise.partition_point(noise => noise.start < start)
  last_noise = @made.noise.partition_point(noise => noise.start <= end)
  Simulation {
    trials,
    extra_presses: sent.filter(pulse => @made.is_extra(pulse)),
    noise: copy @made.noise[first_noise..last_noise],
  }
}

fn Inquiry.decoded(self, part: Simulation) -> Decoding { part.recorded().decoded(@protocol) }

fn is_missing(sent: [Pulse], made: Simulation, decoding: Decoding) -> Bool {
  counterparts.line_up(made.trials, decoding)[made.trial_at(sent[0].start)].decoded is none
}

fn accepts(read: [Pulse], decoding: Decoding) -> Bool {
  decoding.trials.any(trial => trial.is_accepted() and places(trial.pulses) == places(read))
}

// Says what became of a sent pulse that isn't in its row's decoded trial.
fn Inquiry.why_dropped(self, pulse: Pulse) -> Cause? {
  if @recovered.has(pulse) {
    return :misplaced(pulse, @decoding.trials[try @decoding.trial_of(pulse)].start())
  }

  if @is_hidden(pulse) { return :hidden(pulse) }
  if @start_in_the_way(pulse) is some(kept) { return :overlapping_starts(pulse, kept) }

  read = @recovered.on_wires_of(pulse)
  if not read.is_empty() { return :mistaken([pulse], read) }

  glitches = @decoding.glitches
  glitch = try glitches.get(glitches.partition_point(glitch => glitch.end <= pulse.start))
  if glitch.start < pulse.end { :taken_for_noise(pulse) } else { none }
}

// Returns a start that was sent and recovered, and that this start overlaps however short both are.
fn Inquiry.start_in_the_way(self, pulse: Pulse) -> Pulse? {
  if pulse.role != :start { return none }
  @sent.during(pulse.start, @earliest_end(pulse)).first_where(other => {
    other.role == :start and pulse.start < @earliest_end(other) and @recovered.has(other)
  })
}

fn Inquiry.earliest_end(self, pulse: Pulse) -> Int {
  pulse.start + (@protocol.marker(pulse.code)?.shortest else panic("only valid codes are sent"))
}

// Says where a decoded pulse came from, if its row's trial didn't send it.
fn Inquiry.why_added(self, pulse: Pulse) -> Cause? {
  if @sent.has(pulse) { return :borrowed(pulse, @made.trial_at(pulse.start) + 1) }
  sent = @sent.on_wires_of(pulse)
  if sent.is_empty() { none } else { :mistaken(sent, [pulse]) }
}

// Matches made-up sessions with their logs, and checks the printed table against what was sent.
import random
import ./blocks { Block, Window }
import ./decoder { Decoding }
import ./experiment_log { ExperimentLog }
import ./fixtures { rows_of }
import ./matching
import ./protocol { Protocol }
import ./pulses { Pulse, places }
import ./report
import ./simulation { Noise, Simulation }

type World { protocol: Protocol, sent: List<List<Pulse>>, decoding: Decoding }

// There are few pictures, so a row often fits the wrong trial. No code has the eighth wire, so
// raising it makes the wires unreadable, for one pulse or for several trials.
fn random_world(edit rng: random.Rng) -> World {
  var text = "picture 1-{rng.between(1, 3)} 30\nbutton 32 10\nbutton 64 10\nglitch 1\n"
  if rng.chance(0.6) { text.add("start 8 10\n") }
  if rng.chance(0.6) { text.add("end 16 10\n") }

  protocol = Protocol.read(text)
  made = simulation.simulate_session(protocol, rng.below(1 << 30), 12, true)
  all_sent = made.trials.flat_map(trial => trial)
  var noise = List<Noise>()
  for _ in 0..rng.below(4) {
    first = rng.below(all_sent.size)
    last = min(first + rng.below(10), all_sent.size - 1)
    noise.push(Noise { start: all_sent[first].start, end: all_sent[last].end, flipped: 128 })
  }

  decoding = Simulation { ..made, noise }.recorded().decoded(protocol)
  World { protocol, sent: made.trials, decoding }
}

fn World.is_decoded_as_sent(self) -> Bool {
  kept = @sent.flat_map(trial => trial).filter(pulse => {
    not @decoding.unreadable.any(burst => burst.start <= pulse.start < burst.end)
  })

  places(kept).sorted() == places(@decoding.pulses)
}

fn picture_of(trial: [Pulse]) -> Pulse {
  trial.first_where(pulse => pulse.role == :picture) else panic("a sent trial has a picture")
}

fn World.own_pictures(self) -> List<Text> { @sent.map(trial => "{picture_of(trial).code}") }

fn World.matched(self, pictures: [Text], window: Window = Window {}) -> List<List<Text>> {
  log = ExperimentLog.read(@protocol, "picture\n" + pictures.join("\n"))
  block = Block.of(@decoding, window)
  rows_of(report.of_match(matching.lines_of(log, block), log, block))
}

// The lines are those of the sent trials' own log. Returns how many have a reaction time.
fn expect_own_times(lines: [List<Text>], sent: [List<Pulse>]) -> Int {
  var timed = 0
  for at, line in lines {
    [_, _, start_ms, _, _, rt_ms, status, ..] = line else panic("a line has ten cells")
    expect status != "extra" and status != "wrong_picture"
    if rt_ms == "" { continue }

    trial = sent[at]
    press = trial.first_where(pulse => pulse.role == :button) else panic("it was pressed")
    expect start_ms == "{trial[0].start}" and rt_ms == "{press.start - picture_of(trial).start}"
    timed += 1
  }

  timed
}

test "whatever is lost in unreadable wires, no row of the session's log gets another's time" {
  set_time_limit(120s)
  var sessions = 0, timed = 0, shifted = 0
  for seed in 0..2000 {
    var rng = random.new(seed)
    world = random_world(edit rng)
    if not world.is_decoded_as_sent() { continue }

    sessions += 1
    lines = world.matched(world.own_pictures())
    timed += expect_own_times(lines, world.sent)
    shifted += lines.count(
      line => line is [row, trial, _, _, _, rt_ms, ..] and rt_ms != "" and trial != row
    )
  }

  expect sessions > 1500 and timed > 8000 and shifted > 1000
}

test "wherever a session is cut into blocks, no row of a block's log gets another's time" {
  set_time_limit(120s)
  var timed = 0, lost_at_first = 0
  for seed in 0..2000 {
    var rng = random.new(seed)
    world = random_world(edit rng)
    if not world.is_decoded_as_sent() { continue }

    first = rng.below(8)
    end = rng.between(first + 1, 11)
    cut = Window { start: world.sent[first][0].start, end: world.sent[end][0].start }

    // Someone who can't see the lost trials would begin the block at the first that's listed.
    seen = Block.of(world.decoding, cut).trials.first().map(trial => trial.start()) else cut.start
    for window in [cut, Window { ..cut, start: seen }] {
      lines = world.matched(world.own_pictures()[first..end], window)
      timed += expect_own_times(lines, world.sent[first..end])
      if lines[0] is [_, _, _, _, _, _, "missing", ..] { lost_at_first += 1 }
    }
  }

  expect timed > 5000 and lost_at_first > 200
}

test "with a faulty log too, each row and trial has one line, and a time is that of `trials`" {
  set_time_limit(120s)
  var statuses = Map<Text, Int>()
  for seed in 0..1000 {
    var rng = random.new(seed)
    world = random_world(edit rng)
    var pictures = world.own_pictures()
    if rng.chance(0.5) { _ = pictures.remove(rng.below(pictures.size)) }
    if rng.chance(0.5) { pictures.insert(rng.below(pictures.size), "1") }
    if rng.chance(0.5) { pictures[rng.below(pictures.size)] = "1" }

    listed = rows_of(report.of_trials(Block.of(world.decoding)))
    lines = world.matched(pictures)
    for trial in listed { expect lines.count(line => line[1..5] == trial[..4]) == 1 }
    expect lines.count(line => line[1] != "") == listed.size

    for at, line in lines {
      [row, _, _, picture, _, rt_ms, status, _, _, logged] = line else panic("it has ten cells")
      expect (row, logged) == if at < pictures.size { ("{at + 1}", pictures[at]) } else { ("", "") }
      if rt_ms != "" {
        expect picture == logged and listed.any(trial => trial == line[1..8])
      }

      statuses.increment(status)
    }
  }

  for status in ["ok", "wrong_picture", "missing", "uncertain", "extra"] {
    expect (statuses.get(status) else 0) > 20
  }
}

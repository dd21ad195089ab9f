// Makes up protocols and sessions for the tests.
import random
import ./decoder { Decoding }
import ./protocol { Protocol }
import ./pulses { Pulse, Role }
import ./simulation { Noise, Simulation }

// Each role gets one or two ranges of codes, with lengths from milliseconds to seconds.
pub fn wide_protocol(edit rng: random.Rng) -> Protocol {
  var roles: List<Role> = [:picture, :button]
  for role in Role.all {
    if rng.chance(if role is :start | :end { 0.8 } else { 0.3 }) { roles.push(role) }
  }

  firsts = rng.sample(List.filled_by(255, n => n + 1), roles.size).sorted() + [256]
  var text = "glitch {rng.below(3)}\n"
  for at, role in rng.sample(roles, roles.size) {
    is_single = rng.chance(if role == :picture { 0.2 } else { 0.7 })
    last = if is_single { firsts[at] } else { rng.between(firsts[at], firsts[at + 1] - 1) }
    shortest = rng.between(3, if role == :picture { 300 } else { 30 })
    longest = shortest * [1, 2, 10][rng.below(3)] + rng.below(2)
    text.add("{role.name} {firsts[at]}-{last} {shortest}-{longest}\n")
  }

  Protocol.read(text)
}

// The codes share four wires, so that one pulse often hides or mimics another.
pub fn four_wire_protocol(edit rng: random.Rng) -> Protocol {
  var roles: List<Role> = [:picture, :button]
  for role in Role.all {
    if rng.chance(0.6) { roles.push(role) }
  }

  glitch = rng.below(3)
  var text = "glitch {glitch}\n"
  for at, code in rng.sample(List.filled_by(15, n => n + 1), roles.size) {
    shortest = glitch + rng.between(1, if rng.chance(0.3) { 12 } else { 4 })
    text.add("{roles[at].name} {code} {shortest}-{shortest + rng.below(3)}\n")
  }

  Protocol.read(text)
}

// Markers are 200 ms or more apart, except that a press may come during its picture.
pub fn whole_trials(
  protocol: Protocol,
  count: Int,
  overlap_chance: F64,
  edit rng: random.Rng,
) -> List<List<Pulse>> {
  var sent = List<List<Pulse>>(), quiet_from = 0
  for _ in 0..count {
    var trial = List<Pulse>()
    for role in Role.all {
      if role == :button and rng.chance(0.2) { continue }
      marker = rng.choice(protocol.markers_of(role)) else continue
      start = if role == :button and trial.last() is some(picture) and rng.chance(overlap_chance) {
        rng.between(picture.start + 1, picture.end)
      } else {
        quiet_from + rng.between(200, 500)
      }

      lengths = [marker.shortest, marker.longest, rng.between(marker.shortest, marker.longest)]
      end = start + lengths[rng.below(3)]
      trial.push(Pulse { role, code: marker.code, start, end })
      quiet_from = max(quiet_from, end)
    }

    sent.push(trial)
  }

  sent
}

// Returns ten crowded trials with no noise and no extra presses, or none if two starts overlap.
pub fn crowded_trials(protocol: Protocol, seed: Int) -> List<List<Pulse>>? {
  sent = simulation.simulate_session(protocol, seed, 10, true).trials
  starts = sent.flat_map(trial => trial).filter(pulse => pulse.role == :start)
  if any at in 1..starts.size { starts[at].start < starts[at - 1].end } { none } else { sent }
}

pub fn decoded(protocol: Protocol, sent: [List<Pulse>], noise: List<Noise> = []) -> Decoding {
  Simulation { trials: sent, extra_presses: [], noise }.recorded().decoded(protocol)
}

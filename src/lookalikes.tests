import random
import ./bursts { bursts_of }
import ./decoder
import ./fixtures { recorded }
import ./pulses { Role }
import ./search
import ./wires { Time }

test "of the codes that could hide in a pulse, only those that no other can replace are tried" {
  pulse = Pulse { role: :picture, code: 7, start: 100, end: 300 }
  alone = Lookalikes.of(Protocol.read("picture 1-7 20-200\nbutton 8 5"), pulse)
  expect alone.deadlines == Map.of_pairs([(7, 300)])

  mimicked = Lookalikes.of(Protocol.read("picture 2-7 20-200\nbutton 1 5"), pulse)
  expect mimicked.deadlines == Map.of_pairs([(6, 101), (7, 300), (1, 300)])
}

// Each pair says whether a pulse is the isolated one, and whether it opens a trial.
fn outline_of(pulses: [(Bool, Bool)]) -> Outline {
  var outline = Outline { entry: Progress {} }
  for (is_the_pulse, opens_trial) in pulses { outline.add(is_the_pulse, opens_trial) }
  outline
}

test "an outline tells a trial that's just the pulse from others, but not those from each other" {
  the_pulse = (true, true)
  press = (false, false)
  opener = (false, true)
  kinds: List<List<(Bool, Bool)>> = [
    [the_pulse],
    [the_pulse, opener],
    [the_pulse, press],
    [press, the_pulse],
  ]

  expect Set.of(kinds.map(pulses => outline_of(pulses))).size == kinds.size
  expect outline_of([the_pulse, press]) == outline_of([opener, press, opener])
}

// The codes share three wires, so that most pulses have lookalikes.
fn random_protocol(edit rng: random.Rng) -> Protocol {
  var roles: List<Role> = [:picture, :button]
  for role in Role.all[..] + [:picture] {
    if rng.chance(0.6) { roles.push(role) }
  }

  var text = ""
  for at, code in rng.sample([1, 2, 3, 4, 5, 6, 7], roles.size) {
    shortest = rng.between(1, 4)
    longest = shortest + rng.below(if rng.chance(0.5) { 30 } else { 4 })
    text.add("{roles[at].name} {code} {shortest}-{longest}\n")
  }

  Protocol.read(text)
}

// Two trials of isolated pulses, with some markers left out.
fn random_changes(protocol: Protocol, edit rng: random.Rng) -> List<(Time, u8)> {
  var changes = List<(Time, u8)>()
  for at, role in Role.all[..] + Role.all {
    marker = rng.choice(protocol.markers_of(role)) else continue
    if rng.chance(0.2) { continue }
    length = if rng.chance(0.3) {
      marker.longest
    } else {
      rng.between(marker.shortest, marker.longest)
    }

    changes.extend([(Time(100 * at), marker.code), (Time(100 * at + length), 0)])
  }

  changes
}

// These pulses are too long for the model, so the search is compared with itself.
test "the shortcuts change no trial's status, nor the fewest pulses that an explanation needs" {
  set_time_limit(120s)
  var rng = random.new(1), accepted = 0, ambiguous = 0
  for _ in 0..600 {
    protocol = random_protocol(edit rng)
    spans = recorded(random_changes(protocol, edit rng))
    patiences: [Size; 2] = [0, 1_000_000_000]
    bursts = bursts_of(protocol, spans)
    found = patiences.map(patience => search.explain(protocol, bursts, patience))
    expect found[0].explanations.simplest.size == found[1].explanations.simplest.size

    decoded = patiences.map(patience => decoder.decode(protocol, spans, patience).trials)
    for at, trial in decoded[1] {
      if trial.outcome is :ambiguous(_) {
        expect decoded[0][at].outcome is :ambiguous(_)
        ambiguous += 1
      } else {
        expect decoded[0][at] == trial
        if trial.is_accepted() { accepted += 1 }
      }
    }
  }

  expect accepted > 100 and ambiguous > 100
}

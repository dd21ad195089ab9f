// Checks the alignment against a slow model, which lists every pairing and counts its differences
// by README.md's rules.
import random

// Each letter is a picture. A trial that's `?` fits any row, and a `~` marks unreadable wires.
fn sides_of(rows: Str, trials: Str) -> Sides {
  var shown = List<Code?>(), may_hide: List<Bool> = [false]
  for letter in trials.bytes {
    if letter == '~' {
      may_hide[shown.size] = true
    } else {
      shown.push(if letter == '?' { none } else { Code(letter) })
      may_hide.push(false)
    }
  }

  Sides { logged: rows.bytes.map(letter => Code(letter)), shown, may_hide }
}

fn differences(rows: Str, trials: Str) -> Int { align(sides_of(rows, trials)).differences }

test "each extra trial and each wrong picture is a difference, and so is a whole run of rows" {
  expect differences("", "") == 0 and differences("abc", "a?c") == 0
  expect differences("abc", "xxabcx") == 3 and differences("", "ab") == 2
  expect differences("abcd", "axcx") == 2
  expect differences("axxxxb", "ab") == 1 and differences("abc", "") == 1
  expect differences("xaxbx", "ab") == 3
}

test "a run of rows is free only where it could lie in unreadable wires" {
  expect differences("abxxc", "a?~c") == 0 and differences("xxab", "~ab") == 0
  expect differences("ab", "~") == 0 and differences("abxx", "a?~") == 0
  expect differences("xxabc", "a?~c") == 1 and differences("abxx", "~ab") == 1
}

test "a row is certain only if the best pairings all agree on it" {
  expect align(sides_of("abbc", "abc")) == Alignment {
    differences: 1,
    partners: [:certain(0), :uncertain(1), :uncertain(1), :certain(2)],
    lowest_rows: [0, 1, 3],
  }

  expect align(sides_of("abc", "xabbc")) == Alignment {
    differences: 2,
    partners: [:certain(1), :uncertain(2), :certain(4)],
    lowest_rows: [none, 0, 1, 1, 2],
  }
}

test "unreadable wires show which of several like rows were lost" {
  expect align(sides_of("aaaa", "a?~a")).partners
    == [:certain(0), :certain(1), :missing, :certain(2)]
  expect align(sides_of("aaaa", "?~a?~")).partners
    == [:certain(0), :uncertain(1), :uncertain(1), :uncertain(2)]
}

// The positions of a row and of its trial.
type Pair = (Int, Int)

fn all_pairings(sides: Sides, first_row: Int, first_trial: Int) -> List<List<Pair>> {
  var pairings: List<List<Pair>> = [[]]
  for row in first_row..sides.logged.size {
    for trial in first_trial..sides.shown.size {
      for rest in all_pairings(sides, row + 1, trial + 1) { pairings.push([(row, trial)] + rest) }
    }
  }

  pairings
}

fn counted(sides: Sides, pairs: [Pair]) -> Int {
  extra_trials = sides.shown.size - pairs.size
  wrong_pictures = pairs.count(((row, trial)) => {
    sides.shown[trial] is not none and sides.shown[trial] != sides.logged[row]
  })

  bounds: List<Pair> = [(-1, -1)] + pairs + [(sides.logged.size, sides.shown.size)]
  var runs = 0
  for at in 1..bounds.size {
    (before, after) = (bounds[at - 1], bounds[at])
    is_free = sides.may_hide[before.1 + 1..after.1 + 1].has(true)
    if after.0 > before.0 + 1 and not is_free { runs += 1 }
  }

  extra_trials + wrong_pictures + runs
}

// There are few pictures, so that pairings often tie.
fn random_sides(seed: Int) -> Sides {
  var rng = random.new(seed)
  pictures = rng.between(1, 4)
  logged = List.filled_by(rng.below(8), _ => Code(u8(rng.between(1, pictures))))
  var shown = List<Code?>(), may_hide: List<Bool> = [rng.chance(0.2)]
  for _ in 0..rng.below(7) {
    fits_any = rng.chance(0.3)
    shown.push(if fits_any { none } else { Code(u8(rng.between(1, pictures))) })
    may_hide.push(fits_any and rng.chance(0.6))
  }

  Sides { logged, shown, may_hide }
}

fn modeled(sides: Sides) -> Alignment {
  pairings = all_pairings(sides, 0, 0)
  differences = pairings.map(pairs => counted(sides, pairs)).min() else panic("one has no pairs")
  best = pairings.filter(pairs => counted(sides, pairs) == differences)
  used = best.flat_map(pairs => pairs)

  var partners = List<Partner>()
  for row in 0..sides.logged.size {
    partners.push(match used.filter(pair => pair.0 == row).map(pair => pair.1).min() {
      none => :missing
      some(trial) if best.all(pairs => pairs.has((row, trial))) => :certain(trial)
      some(trial) => :uncertain(trial)
    })
  }

  lowest_rows = List.filled_by(sides.shown.size, trial => {
    used.filter(pair => pair.1 == trial).map(pair => Size(pair.0)).min()
  })

  Alignment { differences, partners, lowest_rows }
}

test "the alignment agrees with a model that tries every pairing" {
  set_time_limit(120s)
  var partners = List<Partner>()
  for seed in 0..5000 {
    sides = random_sides(seed)
    expected = modeled(sides)
    expect align(sides) == expected
    partners.extend(expected.partners)
  }

  expect partners.count(partner => partner is :certain(_)) > 1000
  expect partners.count(partner => partner is :uncertain(_)) > 1000
  expect partners.count(partner => partner is :missing) > 1000
}

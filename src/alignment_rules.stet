// What the claims say about pairings. It's written from README.md, and doesn't use the walk.
part of alignment

// A pairing has an item for each row, which is the position of that row's trial, if it has one.
pub spec fn Sides.is_pairing(self, pairing: [Int?]) -> Bool {
  pairing.size == @logged.size and @keeps_order(pairing, 0)
}

pub spec fn Sides.differences(self, pairing: [Int?]) -> Int { @differences_from(pairing, 0, false) }

pub spec fn Sides.is_best(self, pairing: [Int?]) -> Bool {
  @is_pairing(pairing) and every other: List<Int?> {
    if @is_pairing(other) { @differences(pairing) <= @differences(other) }
  }
}

// `rest` is the end of a pairing, whose trials have to rise from `first`.
spec fn Sides.keeps_order(self, rest: [Int?], first: Int) -> Bool {
  if rest.size == 0 { return true }
  trial = rest[0] else return @keeps_order(rest[1..], first)
  first <= trial < @shown.size and @keeps_order(rest[1..], trial + 1)
}

// `first` is the trial after the last pair, and `has_run` says if rows were left out since that
// pair.
spec fn Sides.differences_from(self, rest: [Int?], first: Int, has_run: Bool) -> Int {
  if rest.size == 0 { return @between_pairs(first, @shown.size, has_run) }
  trial = rest[0] else return @differences_from(rest[1..], first, true)
  @between_pairs(first, trial, has_run)
    + (if @is_wrong_picture(@logged.size - rest.size, trial) { 1 } else { 0 })
    + @differences_from(rest[1..], trial + 1, false)
}

// Each trial from `first` until `next` is a difference, and so is a run of rows that isn't free.
spec fn Sides.between_pairs(self, first: Int, next: Int, has_run: Bool) -> Int {
  is_free = any at in first..=next { @may_hide.get(at) == true }
  next - first + if has_run and not is_free { 1 } else { 0 }
}

pub spec fn Sides.is_wrong_picture(self, row: Int, trial: Int) -> Bool {
  0 <= trial < @shown.size and @shown[trial] is some(picture) and @logged.get(row) != picture
}

// Some best pairing gives the row this trial, or leaves the row out if `trial` is none.
pub spec fn Sides.may_give(self, row: Int, trial: Int?) -> Bool {
  any pairing: List<Int?> {
    @is_best(pairing) and 0 <= row < pairing.size and pairing[row] == trial
  }
}

// Every best pairing gives the row this trial.
pub spec fn Sides.must_give(self, row: Int, trial: Int) -> Bool {
  every pairing: List<Int?> {
    if @is_best(pairing) { 0 <= row < pairing.size and pairing[row] == trial }
  }
}

pub spec fn Sides.is_partner(self, row: Int, partner: Partner) -> Bool {
  match partner {
    :certain(trial) => trial < @shown.size and @must_give(row, trial)
    :uncertain(lowest) => @may_give(row, lowest)
      and not @must_give(row, lowest)
      and every trial in 0..lowest { not @may_give(row, trial) }
    :missing => every trial in 0..@shown.size { not @may_give(row, trial) }
  }
}

pub spec fn Sides.is_lowest_row(self, trial: Int, lowest: Size?) -> Bool {
  (if lowest is some(row) { @may_give(row, trial) })
    and every row in 0..(lowest else @logged.size) { not @may_give(row, trial) }
}

pub spec fn Sides.is_fewest(self, differences: Int) -> Bool {
  any pairing: List<Int?> { @is_best(pairing) and @differences(pairing) == differences }
}

pub spec fn Sides.is_alignment(self, found: Alignment) -> Bool {
  found.partners.size == @logged.size
    and found.lowest_rows.size == @shown.size
    and (every row, partner in found.partners { @is_partner(row, partner) })
    and every trial, lowest in found.lowest_rows { @is_lowest_row(trial, lowest) }
}

pub spec fn shares_no_trial(partners: [Partner]) -> Bool {
  every later, partner in partners {
    if partner is :certain(_) {
      every row in 0..later { partners[row] != partner }
    }
  }
}

pub spec fn Sides.is_faultless(self, pairing: [Int?]) -> Bool {
  @is_pairing(pairing) and @differences(pairing) == 0
}

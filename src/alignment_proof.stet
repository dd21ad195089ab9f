// Why the tables find just the best pairings. Each pairing is a walk that has the same differences,
// and each walk makes a pairing that has no more.
part of alignment

spec fn Sides.has(self, state: State) -> Bool {
  state.row <= @logged.size and state.trial <= @shown.size
}

spec fn Table.fits<T: Plain>(self, sides: Sides) -> Bool {
  @cells.size == sides.logged.size + 1 and every row in @cells { row.size == sides.shown.size + 1 }
}

// The fewest differences of any walk from this state to the end.
spec fn Sides.fewest(self, row: Int, trial: Int, in_run: Bool) -> Int {
  decreases max(@logged.size - row, 0) + max(@shown.size - trial, 0)

  owes = in_run and @may_hide.get(trial) != true
  run = if owes { 1 } else { 0 }
  if row >= @logged.size and trial >= @shown.size { return run }
  if row >= @logged.size { return 1 + @fewest(row, trial + 1, owes) }
  if trial >= @shown.size { return @fewest(row + 1, trial, true) }

  wrong = if @is_wrong_picture(row, trial) { 1 } else { 0 }
  min(
    run + wrong + @fewest(row + 1, trial + 1, false),
    min(@fewest(row + 1, trial, true), 1 + @fewest(row, trial + 1, owes)),
  )
}

spec fn Sides.fewest_at(self, state: State) -> Int { @fewest(state.row, state.trial, state.in_run) }

spec fn is_before(state: State, row: Int, trial: Int) -> Bool {
  state.row < row or (state.row == row and state.trial < trial)
}

// The table has been filled in from the end back to this row and trial.
spec fn Sides.is_ahead_from(self, ahead: Table<u16>, row: Int, trial: Int) -> Bool {
  ahead.fits(self) and every state: State {
    if @has(state) and not is_before(state, row, trial) { ahead.at(state) == @fewest_at(state) }
  }
}

spec fn Sides.is_ahead(self, ahead: Table<u16>) -> Bool { @is_ahead_from(ahead, 0, 0) }

// `rest` could finish a pairing from this state.
spec fn Sides.finishes(self, state: State, rest: [Int?]) -> Bool {
  @has(state) and state.row + rest.size == @logged.size and @keeps_order(rest, state.trial)
}

spec fn Sides.cost(self, state: State, rest: [Int?]) -> Int {
  @differences_from(rest, state.trial, state.in_run)
}

// ## Each pairing is a walk

spec fn first_move(state: State, rest: [Int?]) -> Move {
  if rest.size == 0 { return :skip_trial }
  trial = rest[0] else return :skip_row
  if trial == state.trial { :pair } else { :skip_trial }
}

spec fn after_move(move: Move, rest: [Int?]) -> [Int?] {
  if move == :skip_trial or rest.size == 0 { rest } else { rest[1..] }
}

proof fn follows_a_move(sides: Sides, state: State, rest: [Int?]) {
  require sides.finishes(state, rest)

  spec move = first_move(state, rest)
  claim if sides.step(state, move) is some(step) {
    sides.finishes(step.next, after_move(move, rest))
      and sides.cost(state, rest)
        == step.differences + sides.cost(step.next, after_move(move, rest))
      and sides.fewest_at(state) <= step.differences + sides.fewest_at(step.next)
  } else {
    rest.size == 0 and sides.cost(state, rest) == sides.fewest_at(state)
  }
}

proof fn none_has_fewer(sides: Sides, state: State, rest: [Int?]) {
  require sides.finishes(state, rest)
  decreases rest.size + sides.shown.size - state.trial
  claim sides.fewest_at(state) <= sides.cost(state, rest)

  // The pairing's first move counts just the differences that it takes off the rest.
  follows_a_move(sides, state, rest)
  move = first_move(state, rest)
  if sides.step(state, move) is some(step) {
    none_has_fewer(sides, step.next, after_move(move, rest))
  }
}

// ## Each walk makes a pairing

spec fn given_by(state: State, move: Move) -> Int? {
  if move == :pair { state.trial } else { none }
}

spec fn before_move(state: State, move: Move, rest: [Int?]) -> [Int?] {
  if move == :skip_trial { rest } else { [given_by(state, move)] + rest }
}

proof fn one_more_extra(sides: Sides, rest: [Int?], first: Int, has_run: Bool, owes: Bool) {
  require 0 <= first < sides.shown.size and sides.keeps_order(rest, first + 1)
  require if has_run and not sides.may_hide[first] { owes }
  claim sides.keeps_order(rest, first)
  claim sides.differences_from(rest, first, has_run)
    <= 1 + sides.differences_from(rest, first + 1, owes)

  if rest.size > 0 and rest[0] is none { one_more_extra(sides, rest[1..], first, true, true) }
}

proof fn undoes_a_move(sides: Sides, state: State, move: Move, step: Step, rest: [Int?]) {
  require sides.has(state) and sides.step(state, move) == step and sides.finishes(step.next, rest)

  spec longer = before_move(state, move, rest)
  claim sides.finishes(state, longer)
  claim sides.cost(state, longer) <= step.differences + sides.cost(step.next, rest)

  if move == :skip_trial {
    one_more_extra(sides, rest, state.trial, state.in_run, step.next.in_run)
  }
}

spec fn Sides.is_best_move(self, state: State, move: Move) -> Bool {
  @has(state)
    and @step(state, move) is some(step)
    and step.differences + @fewest_at(step.next) == @fewest_at(state)
}

spec fn Sides.finishes_best(self, state: State, rest: [Int?]) -> Bool {
  @finishes(state, rest) and @cost(state, rest) <= @fewest_at(state)
}

proof fn some_has_as_few(sides: Sides, state: State) {
  require sides.has(state)
  decreases (sides.logged.size - state.row) + (sides.shown.size - state.trial)
  claim any rest: List<Int?> { sides.finishes_best(state, rest) }

  move: Move = if sides.is_best_move(state, :pair) {
    :pair
  } else if sides.is_best_move(state, :skip_row) {
    :skip_row
  } else {
    :skip_trial
  }

  if sides.step(state, move) is some(step) {
    some_has_as_few(sides, step.next)
    prove every rest: List<Int?> {
      if sides.finishes_best(step.next, rest) {
        sides.finishes_best(state, before_move(state, move, rest))
      }
    } by {
      undoes_a_move(sides, state, move, step, rest)
    }
  }
}

proof fn best_has_fewest(sides: Sides) {
  claim any pairing: List<Int?> { sides.is_best(pairing) }
  claim every pairing: List<Int?> {
    sides.is_best(pairing) == sides.finishes_best(beginning, pairing)
  }

  claim every pairing: List<Int?> {
    if sides.is_best(pairing) { sides.differences(pairing) == sides.fewest_at(beginning) }
  }

  some_has_as_few(sides, beginning)
  prove every pairing: List<Int?> {
    if sides.is_pairing(pairing) { sides.fewest_at(beginning) <= sides.differences(pairing) }
  } by {
    none_has_fewer(sides, beginning, pairing)
  }
}

// ## The marked states are just those of the best pairings

// Each best way to finish from this state is the end of a best pairing.
spec fn Sides.is_on_best(self, state: State) -> Bool {
  opaque
  every rest: List<Int?> {
    if @finishes_best(state, rest) { @ends_a_best(state.row, rest) }
  }
}

spec fn Sides.ends_a_best(self, row: Size, rest: [Int?]) -> Bool {
  any pairing: List<Int?> {
    @is_best(pairing) and row <= pairing.size and pairing[row..] == rest
  }
}

proof fn begins_on_best(sides: Sides) {
  claim sides.is_on_best(beginning)

  best_has_fewest(sides)
}

proof fn extends_a_best(sides: Sides, state: State, move: Move, step: Step, rest: [Int?]) {
  require sides.is_on_best(state) and sides.is_best_move(state, move)
  require sides.step(state, move) == step and sides.finishes_best(step.next, rest)
  claim sides.ends_a_best(step.next.row, rest)
  claim if move != :skip_trial { sides.may_give(state.row, given_by(state, move)) }

  undoes_a_move(sides, state, move, step, rest)
}

proof fn stays_on_best(sides: Sides, state: State, move: Move, step: Step) {
  require sides.is_on_best(state) and sides.is_best_move(state, move)
  require sides.step(state, move) == step
  claim sides.is_on_best(step.next)
  claim if move != :skip_trial { sides.may_give(state.row, given_by(state, move)) }

  some_has_as_few(sides, step.next)
  prove every rest: List<Int?> {
    if sides.finishes_best(step.next, rest) {
      sides.ends_a_best(step.next.row, rest)
        and if move != :skip_trial { sides.may_give(state.row, given_by(state, move)) }
    }
  } by {
    extends_a_best(sides, state, move, step, rest)
  }
}

spec fn Sides.marks_only_best(self, reached: Table<Bool>) -> Bool {
  reached.fits(self) and reached.at(beginning) and every state: State {
    if @has(state) and reached.at(state) { @is_on_best(state) }
  }
}

// The best moves from the marked states before this row and trial lead to marked states.
spec fn Sides.is_followed_until(self, reached: Table<Bool>, row: Int, trial: Int) -> Bool {
  reached.fits(self) and every state: State {
    if @has(state) and is_before(state, row, trial) { @is_followed(reached, state) }
  }
}

spec fn Sides.is_followed(self, reached: Table<Bool>, state: State) -> Bool {
  if reached.fits(self) and @has(state) and reached.at(state) {
    every move in Move.all {
      if @is_best_move(state, move) and @step(state, move) is some(step) { reached.at(step.next) }
    }
  }
}

spec fn Sides.is_reached(self, reached: Table<Bool>) -> Bool {
  @marks_only_best(reached) and @is_followed_until(reached, @logged.size + 1, 0)
}

spec fn Sides.marks(self, reached: Table<Bool>, move: Move, row: Size, trial: Size) -> Bool {
  reached.fits(self) and any in_run in [false, true] {
    state = State { row, trial, in_run }
    @is_best_move(state, move) and reached.at(state)
  }
}

spec fn Sides.marks_choice(self, reached: Table<Bool>, row: Size, given: Int?) -> Bool {
  any trial in 0..=@shown.size {
    (given is none and @marks(reached, :skip_row, row, trial))
      or (given == trial and @marks(reached, :pair, row, trial))
  }
}

proof fn best_is_marked(sides: Sides, reached: Table<Bool>, state: State, rest: [Int?], row: Size) {
  require sides.is_reached(reached) and sides.finishes_best(state, rest) and reached.at(state)
  require state.row <= row < sides.logged.size
  decreases rest.size + sides.shown.size - state.trial
  claim sides.marks_choice(reached, row, rest[row - state.row])

  move = first_move(state, rest)
  if sides.step(state, move) is some(step) {
    none_has_fewer(sides, step.next, after_move(move, rest))
    if step.next.row <= row {
      best_is_marked(sides, reached, step.next, after_move(move, rest), row)
    }
  }
}

proof fn marks_are_exact(sides: Sides, reached: Table<Bool>, row: Size, given: Int?) {
  require sides.is_reached(reached) and row < sides.logged.size
  claim sides.may_give(row, given) == sides.marks_choice(reached, row, given)

  best_has_fewest(sides)
  prove every pairing: List<Int?> {
    if sides.is_best(pairing) { sides.marks_choice(reached, row, pairing[row]) }
  } by {
    best_is_marked(sides, reached, beginning, pairing, row)
  }

  move: Move = if given is none { :skip_row } else { :pair }
  prove every state: State {
    if sides.is_best_move(state, move) and reached.at(state) {
      sides.may_give(state.row, given_by(state, move))
    }
  } by {
    if sides.step(state, move) is some(step) { stays_on_best(sides, state, move, step) }
  }
}

// ## What's true of any pairing

proof fn trials_rise(sides: Sides, rest: [Int?], first: Int) {
  require sides.keeps_order(rest, first)
  claim every later, given in rest {
    if given is some(trial) {
      first <= trial < sides.shown.size and every row in 0..later { rest[row] != given }
    }
  }

  if rest.size > 0 {
    trials_rise(sides, rest[1..], if rest[0] is some(trial) { trial + 1 } else { first })
  }
}

proof fn is_the_only_choice(sides: Sides, row: Size, trial: Int) {
  require row < sides.logged.size
  claim sides.must_give(row, trial) == every given: Int? {
    if sides.may_give(row, given) { given == trial }
  }
}

proof fn certain_trials_differ(sides: Sides) {
  claim every later in 0..sides.logged.size {
    every row in 0..later {
      every trial in 0..sides.shown.size {
        not (sides.must_give(row, trial) and sides.must_give(later, trial))
      }
    }
  }

  best_has_fewest(sides)
  prove every pairing: List<Int?> {
    if sides.is_best(pairing) {
      every later, given in pairing {
        if given is not none {
          every row in 0..later { pairing[row] != given }
        }
      }
    }
  } by {
    trials_rise(sides, pairing, 0)
  }
}

proof fn never_negative(sides: Sides, rest: [Int?], first: Int, has_run: Bool) {
  require first <= sides.shown.size and sides.keeps_order(rest, first)
  claim sides.differences_from(rest, first, has_run) >= 0
}

pub proof fn faultless_is_best(sides: Sides) {
  claim every pairing: List<Int?> {
    if sides.is_faultless(pairing) { sides.is_best(pairing) }
  }

  prove every pairing: List<Int?> {
    if sides.is_pairing(pairing) { sides.differences(pairing) >= 0 }
  } by {
    never_negative(sides, pairing, 0, false)
  }
}

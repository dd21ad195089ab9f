// Finds the best ways to pair a log's rows with a recording's trials, keeping both orders.
//
// A pairing is a walk through both lists, which at each move pairs the next row with the next trial
// or leaves one of them out. There can be far too many to list, so a table holds the fewest
// differences that each state of a walk has ahead of it.
part alignment_rules, alignment_proof

import ./wires { Code }

// The most rows, and the most trials. It also lets a count of differences fit in a u16.
pub const max_size = 5000

pub data Sides {
  // Each row's picture.
  logged: List<Code>,
  // Each trial's picture, or none if the trial fits any row.
  shown: List<Code?>,
  // For each number of trials, whether unreadable wires may hide more just after that many.
  may_hide: List<Bool>,
} where logged.size <= max_size and shown.size <= max_size and may_hide.size == shown.size + 1

pub fn Sides.differ(self, row: Size, trial: Size) -> Bool {
  @shown[trial] is some(picture) and picture != @logged[row]
}

// `row` and `trial` come next. A run of rows that are left out is only counted at the pair that
// follows it, or at the end, since it may lie anywhere among the trials that are left out before
// then. `in_run` says that there's such a run, and that no unreadable wires have excused it yet.
data State { row: Size, trial: Size, in_run: Bool }

const beginning = State { row: 0, trial: 0, in_run: false }

type Move = pair | skip_row | skip_trial

data Step { next: State, differences: Int }

fn Sides.owes_run(self, state: State) -> Bool { state.in_run and not @may_hide[state.trial] }

fn one_if(condition: Bool) -> Int {
  if condition { 1 } else { 0 }
}

// Returns none if the move needs a row or a trial, and they've run out.
fn Sides.step(self, state: State, move: Move) -> Step? {
  State { row, trial, .. } = state
  if move != :skip_trial and row == @logged.size { return none }
  if move != :skip_row and trial == @shown.size { return none }

  match move {
    :pair => Step {
      next: State { row: row + 1, trial: trial + 1, in_run: false },
      differences: one_if(@owes_run(state)) + one_if(@differ(row, trial)),
    }
    :skip_row => Step { next: State { row: row + 1, trial, in_run: true }, differences: 0 }
    :skip_trial => Step {
      next: State { row, trial: trial + 1, in_run: @owes_run(state) },
      differences: 1,
    }
  }
}

// A value for each state.
type Table<T> { cells: List<List<[T; 2]>> }

fn Table.filled<T: Plain>(sides: Sides, value: T) -> Table<T> {
  Table { cells: List.filled(sides.logged.size + 1, List.filled(sides.shown.size + 1, [value; 2])) }
}

fn Table.at<T: Plain>(self, state: State) -> T {
  @cells[state.row][state.trial][one_if(state.in_run)]
}

fn Table.set<T: Plain>(edit self, state: State, value: T) {
  @cells[state.row][state.trial][one_if(state.in_run)] = value
}

// Returns the fewest differences from each state to the end.
fn fewest_ahead(sides: Sides) -> Table<u16> {
  claim sides.is_ahead(result)

  var ahead = Table.filled(sides, u16(0))
  for row in reverse 0..sides.logged.size + 1 {
    for trial in reverse 0..sides.shown.size + 1 {
      for in_run in [false, true] {
        state = State { row, trial, in_run }
        ahead.set(state, u16(fewest_from(sides, ahead, state)))
      }
    }
  }

  ahead
}

fn fewest_from(sides: Sides, ahead: Table<u16>, state: State) -> Int {
  proved require sides.has(state) and sides.is_ahead_from(ahead, state.row, state.trial + 1)
  claim result == sides.fewest_at(state)

  var fewest: Int? = none
  for move in Move.all {
    step = sides.step(state, move) else continue
    total = step.differences + ahead.at(step.next)
    fewest = min(fewest else total, total)
  }

  fewest else one_if(sides.owes_run(state))  // There's no move at the end.
}

// Returns the step, if it leaves no more differences than there have to be.
fn best_step(sides: Sides, ahead: Table<u16>, state: State, move: Move) -> Step? {
  proved require sides.is_ahead(ahead) and sides.has(state)
  claim result == if sides.is_best_move(state, move) { sides.step(state, move) } else { none }

  step = try sides.step(state, move)
  if step.differences + ahead.at(step.next) == ahead.at(state) { step } else { none }
}

// Marks the states that some best pairing passes through.
fn states_reached(sides: Sides, ahead: Table<u16>) -> Table<Bool> {
  proved require sides.is_ahead(ahead)
  claim sides.is_reached(result)

  proof begins_on_best(sides)
  var reached = Table.filled(sides, false)
  reached.set(beginning, true)
  for row in 0..sides.logged.size + 1 {
    invariant sides.marks_only_best(reached) and sides.is_followed_until(reached, row, 0)

    for trial in 0..sides.shown.size + 1 {
      invariant sides.marks_only_best(reached) and sides.is_followed_until(reached, row, trial)

      for in_run in [false, true] {
        mark_next(sides, ahead, edit reached, State { row, trial, in_run })
      }
    }
  }

  reached
}

fn mark_next(sides: Sides, ahead: Table<u16>, edit reached: Table<Bool>, state: State) {
  proved require sides.is_ahead(ahead) and sides.marks_only_best(reached) and sides.has(state)
  claim sides.marks_only_best(reached) and sides.is_followed(reached, state)
  claim every other: State {
    if sides.has(other) and reached.at(other) != (old reached).at(other) {
      reached.at(other) and not is_before(other, state.row, state.trial + 1)
    }
  }

  if not reached.at(state) { return }
  for move in Move.all {
    step = best_step(sides, ahead, state, move) else continue
    proof stays_on_best(sides, state, move, step)
    reached.set(step.next, true)
  }
}

type BestWalks { sides: read Sides, ahead: Table<u16>, reached: Table<Bool> }
  claim @sides.is_ahead(@ahead) and @sides.is_reached(@reached)

// Does some best pairing make this move, with this row and this trial next?
fn BestWalks.make(self, move: Move, row: Size, trial: Size) -> Bool {
  require row <= @sides.logged.size and trial <= @sides.shown.size
  claim result == @sides.marks(@reached, move, row, trial)

  [false, true].any(in_run => {
    state = State { row, trial, in_run }
    @reached.at(state) and best_step(@sides, @ahead, state, move) is not none
  })
}

// The position of the trial that the best pairings give a row.
pub type Partner = certain(Size) | uncertain(lowest: Size) | missing

fn BestWalks.partner_of(self, row: Size) -> Partner {
  require row < @sides.logged.size
  claim @sides.is_partner(row, result)

  prove every given: Int? {
    @sides.may_give(row, given) == @sides.marks_choice(@reached, row, given)
  } by {
    marks_are_exact(@sides, @reached, row, given)
  }

  prove every trial in 0..=@sides.shown.size {
    @sides.may_give(row, trial) == @sides.marks(@reached, :pair, row, trial)
  }

  var lowest: Size? = none, has_alternative = false
  for trial in 0..@sides.shown.size + 1 {
    invariant if lowest is some(first) {
      first < trial and @sides.marks(@reached, :pair, row, first)
    }

    invariant every other in 0..(lowest else trial) {
      not @sides.marks(@reached, :pair, row, other)
    }

    invariant has_alternative == any other in 0..trial {
      @sides.marks(@reached, :skip_row, row, other)
        or (lowest != other and @sides.marks(@reached, :pair, row, other))
    }

    if @make(:skip_row, row, trial) { has_alternative = true }
    if @make(:pair, row, trial) {
      if lowest is none { lowest = trial } else { has_alternative = true }
    }
  }

  trial = lowest else return :missing
  proof is_the_only_choice(@sides, row, trial)
  prove has_alternative
    == (@sides.may_give(row, none)
      or any other in 0..=@sides.shown.size { other != trial and @sides.may_give(row, other) })
  if has_alternative { :uncertain(trial) } else { :certain(trial) }
}

fn BestWalks.lowest_row_of(self, trial: Size) -> Size? {
  require trial < @sides.shown.size
  claim @sides.is_lowest_row(trial, result)

  for row in 0..@sides.logged.size {
    proof marks_are_exact(@sides, @reached, row, trial)
    if @make(:pair, row, trial) { return row }
  }

  none
}

pub data Alignment {
  // How many the best pairings have.
  differences: Int,
  // One for each row.
  partners: List<Partner>,
  // For each trial, the position of the lowest row that any best pairing gives it.
  lowest_rows: List<Size?>,
}

pub fn align(sides: Sides) -> Alignment {
  claim sides.is_fewest(result.differences) and sides.is_alignment(result)
  claim shares_no_trial(result.partners)

  proof best_has_fewest(sides)
  proof certain_trials_differ(sides)
  ahead = fewest_ahead(sides)
  walks = BestWalks { sides, reached: states_reached(sides, ahead), ahead }
  Alignment {
    differences: walks.ahead.at(beginning),
    partners: List.filled_by(sides.logged.size, row => walks.partner_of(row)),
    lowest_rows: List.filled_by(sides.shown.size, trial => walks.lowest_row_of(trial)),
  }
}

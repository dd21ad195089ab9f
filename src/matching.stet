// Sets the rows of an experiment's log beside the decoded trials, as far as their order allows.
import ./alignment { Alignment, Partner, Sides }
import ./decoder { Decoding }
import ./experiment_log { ExperimentLog }
import ./trials { Trial }
import ./wires { Code }

// Rows and trials are given by their positions. A `lowest_` one has its own line elsewhere.
pub type Line =
  | paired(row: Size, trial: Size)
  | wrong_picture(row: Size, trial: Size)
  | missing(row: Size)
  | uncertain_row(row: Size, lowest_trial: Size)
  | extra(trial: Size)
  | uncertain_trial(trial: Size, lowest_row: Size)

pub fn Line.row(self) -> Size? {
  match self {
    :paired(row, _) | :wrong_picture(row, _) | :missing(row) | :uncertain_row(row, _) => row
    :extra(_) | :uncertain_trial(_, _) => none
  }
}

pub fn Line.trial(self) -> Size? {
  match self {
    :paired(_, trial) | :wrong_picture(_, trial) => trial
    :extra(trial) | :uncertain_trial(trial, _) => trial
    :missing(_) | :uncertain_row(_, _) => none
  }
}

pub type Refusal = too_many_trials | poor_fit(differences: Int)

// Returns a line for each row, and then one for each trial that's on none of those.
pub fn lines_of(log: ExperimentLog, decoding: Decoding) -> List<Line> {
  if decoding.trials.size > alignment.max_size { fail Refusal.too_many_trials }

  sides = sides_of(log, decoding)
  found = alignment.align(sides)
  if found.differences > 3 and 10 * found.differences > decoding.trials.size {
    fail Refusal.poor_fit(found.differences)
  }

  laid_out(sides, found)
}

fn sides_of(log: ExperimentLog, decoding: Decoding) -> Sides {
  var may_hide: List<Bool> = [decoding.unreadable_before_trials() is not none]
  may_hide.extend(decoding.trials.map(trial => trial.outcome is :unreadable(_)))
  Sides {
    logged: log.rows.map(row => row.picture),
    shown: decoding.trials.map(trial => sure_picture(trial)),
    may_hide,
  }
}

fn sure_picture(trial: Trial) -> Code? {
  if trial.outcome is :ambiguous(_) | :unreadable(_) { return none }
  trial.pulses.first_where(pulse => pulse.role == :picture)?.code
}

fn laid_out(sides: Sides, found: Alignment) -> List<Line> {
  var lines = List.filled_by(found.partners.size, row => row_line(sides, row, found.partners[row]))
  for trial, lowest_row in found.lowest_rows {
    if found.partners.has(:certain(trial)) { continue }
    lines.push(if lowest_row is some(row) { :uncertain_trial(trial, row) } else { :extra(trial) })
  }

  lines
}

fn row_line(sides: Sides, row: Size, partner: Partner) -> Line {
  match partner {
    :certain(trial) if sides.differ(row, trial) => :wrong_picture(row, trial)
    :certain(trial) => :paired(row, trial)
    :uncertain(lowest) => :uncertain_row(row, lowest)
    :missing => :missing(row)
  }
}

// Returns none unless the line is `ok` or `no_press`, and the log has answers.
pub fn Line.is_correct(self, log: ExperimentLog, decoding: Decoding) -> Bool? {
  :paired(row, at) = self else return none
  trial = decoding.trials[at]
  if not log.has_answers or not trial.is_accepted() { return none }
  trial.pulses.first_where(pulse => pulse.role == :button)?.code == log.rows[row].answer
}

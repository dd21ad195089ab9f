// Sets the rows of an experiment's log beside a block's trials, as far as their order allows.
part matching_rules

import ./alignment { Alignment, Partner, Sides }
import ./blocks { Block }
import ./decoder { BlindSpot }
import ./experiment_log { ExperimentLog }
import ./trials { Trial }
import ./wires { Code }

// Rows and trials are given by their positions in the log and in the block. A `lowest_` one has its
// own line elsewhere.
pub type Line =
  | paired(row: Size, trial: Size)
  | wrong_picture(row: Size, trial: Size)
  | missing(row: Size)
  | uncertain_row(row: Size, lowest_trial: Size)
  | extra(trial: Size)
  | uncertain_trial(trial: Size, lowest_row: Size)

pub fn Line.row(self) -> Size? {
  match self {
    :paired(row, _) | :wrong_picture(row, _) | :missing(row) | :uncertain_row(row, _) => row
    :extra(_) | :uncertain_trial(_, _) => none
  }
}

pub fn Line.trial(self) -> Size? {
  match self {
    :paired(_, trial) | :wrong_picture(_, trial) => trial
    :extra(trial) | :uncertain_trial(trial, _) => trial
    :missing(_) | :uncertain_row(_, _) => none
  }
}

pub type Refusal = too_many_trials | poor_fit(differences: Int)

// Returns a line for each row, and then one for each trial that's on none of those.
pub fn lines_of(log: ExperimentLog, block: Block) -> List<Line> {
  require log.rows.size <= alignment.max_size
  claim if succeeds { lists_each_once(result, log.rows.size, block.trials.size) }
  claim if succeeds {
    every line in result { is_true_line(sides_of(log, block), line) }
  }

  claim if block.trials.size > 5000 { fails Refusal.too_many_trials }
  claim if block.trials.size <= 5000 {
    every pairing: List<Int?> {
      if sides_of(log, block).is_best(pairing) {
        count = sides_of(log, block).differences(pairing)
        fails == (count > 3 and 10 * count > block.trials.count(trial => not fits_any_row(trial)))
      }
    }
  }

  // If what really happened has no differences, no row is ever put with another row's trial.
  claim if succeeds {
    every truth: List<Int?> {
      if sides_of(log, block).is_faultless(truth) {
        every line in result {
          if line is :paired(row, trial) { truth.get(row) == some(trial) }
        }
      }
    }
  }

  if block.trials.size > alignment.max_size { fail Refusal.too_many_trials }

  sides = sides_of(log, block)
  found = alignment.align(sides)

  // A truth that has no differences is one of the best pairings, which all agree on a paired row.
  proof alignment.faultless_is_best(sides)

  // A trial that fits any row says nothing for this log.
  sure_trials = block.trials.count(trial => sure_picture(trial) is not none)
  if found.differences > 3 and 10 * found.differences > sure_trials {
    fail Refusal.poor_fit(found.differences)
  }

  laid_out(sides, found)
}

fn sides_of(log: ExperimentLog, block: Block) -> Sides {
  require log.rows.size <= alignment.max_size and block.trials.size <= alignment.max_size
  claim are_sides(result, log, block)

  var may_hide: List<Bool> = [frees_rows(block.blind_spot)]
  may_hide.extend(block.trials.map(trial => trial.outcome is :unreadable(_)))
  Sides {
    logged: log.rows.map(row => row.picture),
    shown: block.trials.map(trial => sure_picture(trial)),
    may_hide,
  }
}

// Both kinds of blind spot get a warning, but only one makes a run of rows with no trial free.
table frees_rows(blind_spot: BlindSpot?) -> Bool {
  some(:unreadable_wires(_)) => true
  some(:hidden_opening(_))   => false
  none                       => false
}

fn sure_picture(trial: Trial) -> Code? {
  if trial.outcome is :ambiguous(_) | :unreadable(_) { return none }
  trial.pulses.first_where(pulse => pulse.role == :picture)?.code
}

fn laid_out(sides: Sides, found: Alignment) -> List<Line> {
  proved require sides.is_alignment(found) and alignment.shares_no_trial(found.partners)
  claim lists_each_once(result, sides.logged.size, sides.shown.size)
  claim every line in result { is_true_line(sides, line) }

  var lines = List.filled_by(found.partners.size, row => row_line(sides, row, found.partners[row]))
  for trial, lowest_row in found.lowest_rows {
    invariant lines.size >= found.partners.size and every at, line in lines {
      if at < found.partners.size {
        line == row_line(sides, at, found.partners[at])
      } else {
        line.row() is none
          and line.trial() is some(listed)
          and listed < trial
          and not found.partners.has(:certain(listed))
      }
    }

    invariant every j in found.partners.size..lines.size {
      every i in found.partners.size..j { lines[i].trial() != lines[j].trial() }
    }

    invariant every listed in 0..trial {
      any line in lines { line.trial() == listed }
    }

    if found.partners.has(:certain(trial)) { continue }
    lines.push(if lowest_row is some(row) { :uncertain_trial(trial, row) } else { :extra(trial) })
  }

  lines
}

fn row_line(sides: Sides, row: Size, partner: Partner) -> Line {
  match partner {
    :certain(trial) if sides.differ(row, trial) => :wrong_picture(row, trial)
    :certain(trial) => :paired(row, trial)
    :uncertain(lowest) => :uncertain_row(row, lowest)
    :missing => :missing(row)
  }
}

// Returns none unless the line is `ok` or `no_press`, and the log has answers.
pub fn Line.is_correct(self, log: ExperimentLog, block: Block) -> Bool? {
  :paired(row, at) = self else return none
  trial = block.trials[at]
  if not log.has_answers or not trial.is_accepted() { return none }
  trial.pulses.first_where(pulse => pulse.role == :button)?.code == log.rows[row].answer
}

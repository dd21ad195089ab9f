// What the claims say about the lines of `match`. It's written from README.md.
part of matching

// The rows come first, in order, and each trial is on just one line.
spec fn lists_each_once(lines: [Line], rows: Int, trials: Int) -> Bool {
  lines.size >= rows
    and (every at, line in lines {
      if at < rows { line.row() == at } else { line.row() is none }
    })
    and (every trial in 0..trials {
      any line in lines { line.trial() == trial }
    })
    and every later, line in lines {
      if line.trial() is some(trial) {
        trial < trials and every at in 0..later { lines[at].trial() != trial }
      }
    }
}

spec fn is_true_line(sides: Sides, line: Line) -> Bool {
  match line {
    :paired(row, trial) => sides.must_give(row, trial) and not sides.is_wrong_picture(row, trial)
    :wrong_picture(row, trial) => sides.must_give(row, trial) and sides.is_wrong_picture(row, trial)
    :missing(row) => sides.is_partner(row, :missing)
    :uncertain_row(row, lowest) => sides.is_partner(row, :uncertain(lowest))
    :extra(trial) => sides.is_lowest_row(trial, none)
    :uncertain_trial(trial, lowest) => sides.is_lowest_row(trial, lowest)
  }
}

spec fn are_sides(sides: Sides, log: ExperimentLog, block: Block) -> Bool {
  sides.logged == log.rows.map(row => row.picture)
    and sides.shown.size == block.trials.size
    and sides.may_hide[0] == (block.blind_spot is some(:unreadable_wires(_)))
    and every at, trial in block.trials {
      sides.may_hide[at + 1] == (trial.outcome is :unreadable(_))
        and is_shown(trial, sides.shown[at])
    }
}

spec fn is_shown(trial: Trial, shown: Code?) -> Bool {
  code = shown else return fits_any_row(trial)
  not fits_any_row(trial)
    and any pulse in trial.pulses { pulse.role == :picture and pulse.code == code }
}

spec fn fits_any_row(trial: Trial) -> Bool {
  trial.outcome is :ambiguous(_) | :unreadable(_)
    or every pulse in trial.pulses { pulse.role != :picture }
}

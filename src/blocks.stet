// Takes the trials of one block out of a longer recording.
import ./decoder { Decoding }
import ./pulses { Pulse }
import ./search { Unreadable }
import ./trials { Trial }
import ./wires { end_of_time }

// The time from `start` until just before `end`. By default, that's the whole recording.
pub data Window { start: Int = 0, end: Int = end_of_time } where start <= end

pub type Block {
  pub readonly trials: [Trial],
  // How many of the recording's trials come before these.
  pub readonly skipped: Size,
  // Unreadable wires that may hide trials just before these.
  pub readonly unreadable_before: Unreadable?,
  // A hidden marker that may open a trial just before these.
  pub readonly hidden_opening: Pulse?,
  // The first unreadable wires that are wholly outside the window.
  pub readonly unreadable_outside: Unreadable?,
}

// Keeps the trials that start in the window. The whole recording is decoded first, so where the
// window is cut can't change how a trial is read.
pub fn Block.of(decoding: Decoding, window: Window = Window {}) -> Block {
  require are_in_order(decoding.trials)

  // Just the trials that start in the window are kept, and each is whole.
  claim every at, trial in decoding.trials {
    (window.start <= trial.start() < window.end)
      == (result.skipped <= at < result.skipped + result.trials.size)
  }

  claim result.trials == decoding.trials[result.skipped..result.skipped + result.trials.size]

  // Without bounds, nothing is left out.
  claim if window == Window {} {
    result.skipped == 0
      and result.trials == decoding.trials
      and result.unreadable_before == decoding.unreadable_before_trials()
  }

  // Of the trials that are left out, only the one just before the block bears on it.
  claim (result.unreadable_before is not none)
    == if result.skipped == 0 {
      decoding.unreadable_before_trials() is not none
    } else {
      decoding.trials[result.skipped - 1].outcome is :unreadable(_)
    }

  first = decoding.trials.partition_point(trial => trial.start() < window.start)
  end = decoding.trials.partition_point(trial => trial.start() < window.end)
  Block {
    trials: decoding.trials[first..end],
    skipped: first,
    unreadable_before: unreadable_just_before(decoding, first),
    hidden_opening: if first == 0 { decoding.hidden_opening } else { none },
    unreadable_outside: decoding.unreadable.first_where(burst => {
      burst.end <= window.start or burst.start >= window.end
    }),
  }
}

pub fn are_in_order(trials: [Trial]) -> Bool {
  every at in 1..trials.size { trials[at - 1].start() <= trials[at].start() }
}

// A trial lasts until the next one opens, so it's unreadable if any wires between them are.
fn unreadable_just_before(decoding: Decoding, at: Size) -> Unreadable? {
  if at == 0 { return decoding.unreadable_before_trials() }
  if decoding.trials[at - 1].outcome is :unreadable(burst) { burst } else { none }
}

// Returns the number that the trial at this position has in the whole recording.
pub fn Block.number_of(self, at: Size) -> Int { @skipped + at + 1 }

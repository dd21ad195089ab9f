// Takes the trials of one block out of a longer recording.
import ./decoder { BlindSpot, Decoding }
import ./search { Unreadable }
import ./trials { Trial }
import ./wires { end_of_time }

// The time from `start` until just before `end`. By default, that's the whole recording.
pub data Window { start: Int = 0, end: Int = end_of_time } where start <= end

pub type Block {
  pub readonly trials: [Trial],
  // How many of the recording's trials come before these.
  pub readonly skipped: Size,
  // What may hide trials just before these.
  pub readonly blind_spot: BlindSpot?,
  // The first unreadable wires that are wholly outside the window.
  pub readonly unreadable_outside: Unreadable?,
}

// Keeps the trials that start in the window. The whole recording is decoded first, so where the
// window is cut can't change how a trial is read.
pub fn Block.of(decoding: Decoding, window: Window = Window {}) -> Block {
  require are_in_order(decoding.trials)

  // Just the trials that start in the window are kept, and each is whole.
  claim every at, trial in decoding.trials {
    (window.start <= trial.start() < window.end)
      == (result.skipped <= at < result.skipped + result.trials.size)
  }

  claim result.trials == decoding.trials[result.skipped..result.skipped + result.trials.size]

  // Without bounds, nothing is left out.
  claim if window == Window {} {
    result.skipped == 0
      and result.trials == decoding.trials
      and result.blind_spot == decoding.blind_spot
  }

  // Of the trials that are left out, only the one just before the block bears on it.
  claim if result.skipped == 0 {
    result.blind_spot == decoding.blind_spot
  } else if decoding.trials[result.skipped - 1].outcome is :unreadable(burst) {
    result.blind_spot == some(:unreadable_wires(burst))
  } else {
    result.blind_spot is none
  }

  first = decoding.trials.partition_point(trial => trial.start() < window.start)
  end = decoding.trials.partition_point(trial => trial.start() < window.end)
  Block {
    trials: decoding.trials[first..end],
    skipped: first,
    blind_spot: blind_spot_just_before(decoding, first),
    unreadable_outside: decoding.unreadable.first_where(burst => {
      burst.end <= window.start or burst.start >= window.end
    }),
  }
}

pub fn are_in_order(trials: [Trial]) -> Bool {
  every at in 1..trials.size { trials[at - 1].start() <= trials[at].start() }
}

// A trial lasts until the next one opens, so it's unreadable if any wires between them are.
fn blind_spot_just_before(decoding: Decoding, at: Size) -> BlindSpot? {
  if at == 0 { return decoding.blind_spot }
  :unreadable(burst) = decoding.trials[at - 1].outcome else return none
  :unreadable_wires(burst)
}

// Returns the number that the trial at this position has in the whole recording.
pub fn Block.number_of(self, at: Size) -> Int { @skipped + at + 1 }

// Takes the trials of one block out of a longer recording.
import ./decoder { Decoding }
import ./search { Unreadable }
import ./trials { Trial }
import ./wires { end_of_time }

// The time from `start` until just before `end`. By default, that's the whole recording.
pub data Window { start: Int = 0, end: Int = end_of_time } where start <= end

pub type Block {
  pub readonly trials: [Trial],
  // How many of the recording's trials come before these.
  pub readonly skipped: Size,
  // Unreadable wires that may hide trials just before these.
  pub readonly unreadable_before: Unreadable?,
  // The first unreadable wires that are wholly outside the window.
  pub readonly unreadable_outside: Unreadable?,
}

// Keeps the trials that start in the window. The whole recording is decoded first, so where the
// window is cut can't change how a trial is read.
pub fn Block.of(decoding: Decoding, window: Window = Window {}) -> Block {
  first = decoding.trials.partition_point(trial => trial.start() < window.start)
  end = decoding.trials.partition_point(trial => trial.start() < window.end)
  Block {
    trials: decoding.trials[first..end],
    skipped: first,
    unreadable_before: unreadable_just_before(decoding, first),
    unreadable_outside: decoding.unreadable.first_where(burst => {
      burst.end <= window.start or burst.start >= window.end
    }),
  }
}

// A trial lasts until the next one opens, so it's unreadable if any wires between them are.
fn unreadable_just_before(decoding: Decoding, at: Size) -> Unreadable? {
  if at == 0 { return decoding.unreadable_before_trials() }
  if decoding.trials[at - 1].outcome is :unreadable(burst) { burst } else { none }
}

// Returns the number that the trial at this position has in the whole recording.
pub fn Block.number_of(self, at: Size) -> Int { @skipped + at + 1 }

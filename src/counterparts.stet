// Decides which decoded trial belongs with each trial that a simulated session sent.
import ./decoder { Decoding }
import ./pulses { Place, Pulse, Timeline, places }

// The positions of a sent trial and of its decoded one. Either may be without the other.
pub data Counterparts { sent: Size?, decoded: Size? }

// Returns a pair for each sent trial, and then one for each decoded trial that's left over.
pub fn line_up(sent: [List<Pulse>], decoding: Decoding) -> List<Counterparts> {
  claim result.size >= sent.size
  claim every at, pair in result {
    if at < sent.size { pair.sent == at } else { pair.sent is none and pair.decoded is not none }
  }

  // No decoded trial is left out or shown twice.
  claim every at in 0..decoding.trials.size { result.count(pair => pair.decoded == at) == 1 }

  var by_places = Map<List<Place>, Size>()
  for at, trial in decoding.trials { by_places[places(trial.pulses)] = at }

  // Exact matches come first, since an earlier sent trial may share a marker with one of them.
  var pairs = List<Counterparts>(), is_taken = List.filled(decoding.trials.size, false)
  for index, trial in sent {
    invariant every at in 0..is_taken.size {
      pairs.count(pair => pair.decoded == at) == if is_taken[at] { 1 } else { 0 }
    }

    pairs.push(Counterparts { sent: index, decoded: none })
    if by_places.get(places(trial)) is some(at) and not is_taken[at] {
      pairs[index].decoded = at
      is_taken[at] = true
    }
  }

  recovered = Timeline.of(decoding.pulses)
  for index, trial in sent {
    if pairs[index].decoded is not none { continue }
    sharing = sharing_a_marker(trial, recovered, decoding)
    at = sharing.first_where(at => not is_taken[at]) else continue
    pairs[index].decoded = at
    is_taken[at] = true
  }

  for at in 0..decoding.trials.size {
    invariant every other in 0..is_taken.size {
      pairs.count(pair => pair.decoded == other)
        == if is_taken[other] or other < at { 1 } else { 0 }
    }

    if not is_taken[at] { pairs.push(Counterparts { sent: none, decoded: at }) }
  }

  pairs
}

// Returns the positions of the decoded trials that share a marker with the sent one, in order.
fn sharing_a_marker(sent: [Pulse], recovered: Timeline, decoding: Decoding) -> List<Size> {
  shared = sent.flat_map(pulse => {
    recovered.during(pulse.start, pulse.end).filter(other => other.role == pulse.role)
  })

  shared.filter_map(pulse => decoding.trial_of(pulse)).sorted()
}

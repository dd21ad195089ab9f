// Sets a simulated session's decoded trials beside what was really sent, and explains each place
// where they differ.
import ./decoder { Decoding }
import ./pairing
import ./pulses { Pulse, Role, places }
import ./search { Unreadable }
import ./simulation { Noise, Simulation }
import ./trials { Trial }

pub type Verdict =
  // The trial was accepted, with the codes and onsets that were sent.
  | agrees
  // The trial wasn't accepted, and its outcome says why.
  | withheld
  // The trial that was sent is in wires that couldn't be read.
  | lost(Unreadable)
  // These made the wires look like something that wasn't sent.
  | misled_by_noise(Noise)
  | misled_by_press(Pulse)
  // This would be a bug.
  | unexplained

// `number` counts the sent trials from 1. It's none for a decoded trial that matches none of them.
pub data Row { number: Int?, sent_reaction_time: Int?, decoded: Trial?, verdict: Verdict }

// Returns a row for each sent trial, and then one for each decoded trial that's left over.
pub fn compare(made: Simulation, decoding: Decoding) -> List<Row> {
  pairing.pair_up(made.trials, decoding).map(pair => {
    sent: List<Pulse> = pair.sent.map(at => made.trials[at]) else []
    decoded: Trial? = pair.decoded.map(at => decoding.trials[at])
    Row {
      number: pair.sent.map(at => at + 1),
      sent_reaction_time: reaction_time(sent),
      verdict: verdict_on(sent, decoded, made, decoding),
      decoded,
    }
  })
}

fn onset(trial: [Pulse], role: Role) -> Int? {
  trial.first_where(pulse => pulse.role == role)?.start
}

// This is to the first press, so it's negative if that came early.
fn reaction_time(sent: [Pulse]) -> Int? { (try onset(sent, :button)) - (try onset(sent, :picture)) }

fn verdict_on(sent: [Pulse], decoded: Trial?, made: Simulation, decoding: Decoding) -> Verdict {
  var involved = copy sent
  if decoded is some(trial) {
    if trial.outcome is not :timed(_) | :no_press { return :withheld }
    if places(trial.pulses) == places(sent) { return :agrees }
    involved.extend(trial.pulses)
  }

  start = involved.map(pulse => pulse.start).min() else panic("a row has a trial")
  end = involved.map(pulse => pulse.end).max() else panic("a row has a trial")
  if decoding.unreadable.first_where(burst => burst.start <= end and start <= burst.end)
      is some(burst) {
    return :lost(burst)
  }

  // An accepted trial can't have shown an extra press, so that's the cause even if there's noise.
  if made.extra_presses.first_where(press => press.start <= end and start <= press.end)
      is some(press) {
    return :misled_by_press(press)
  }

  if made.noise.first_where(noise => noise.start <= end and start <= noise.end) is some(noise) {
    return :misled_by_noise(noise)
  }

  :unexplained
}

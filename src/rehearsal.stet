// Sets a simulated session's decoded trials beside what was really sent, and explains each place
// where they differ.
import ./decoder { Decoding }
import ./pulses { Pulse, Role }
import ./search { Unreadable }
import ./simulation { Noise, Simulation }
import ./trials { Trial }

pub type Verdict =
  // The trial was accepted, with the codes and onsets that were sent.
  | agrees
  // The trial wasn't accepted, and its outcome says why.
  | withheld
  // The trial that was sent is in wires that couldn't be read.
  | lost(Unreadable)
  // These made the wires look like something that wasn't sent.
  | misled_by_noise(Noise)
  | misled_by_press(Pulse)
  // This would be a bug.
  | unexplained

// `number` counts the sent trials from 1. It's none for a decoded trial that matches none of them.
pub data Row { number: Int?, sent_reaction_time: Int?, decoded: Trial?, verdict: Verdict }

// Returns a row for each sent trial, and then one for each decoded trial that's left over.
pub fn compare(made: Simulation, decoding: Decoding) -> List<Row> {
  var rows = List<Row>(), is_matched = List.filled(decoding.trials.size, false)
  for index, sent in made.trials {
    at = counterpart(sent, decoding.trials)
    if at is some(found) { is_matched[found] = true }
    decoded: Trial? = at.map(found => decoding.trials[found])
    rows.push(Row {
      number: index + 1,
      sent_reaction_time: reaction_time(sent),
      verdict: verdict_on(sent, decoded, made, decoding),
      decoded,
    })
  }

  for at, decoded in decoding.trials {
    if is_matched[at] { continue }
    verdict = verdict_on([], decoded, made, decoding)
    rows.push(Row { number: none, sent_reaction_time: none, decoded, verdict })
  }

  rows
}

fn onset(trial: [Pulse], role: Role) -> Int? {
  trial.first_where(pulse => pulse.role == role)?.start
}

// This is to the first press, so it's negative if that came early.
fn reaction_time(sent: [Pulse]) -> Int? { (try onset(sent, :button)) - (try onset(sent, :picture)) }

// Returns the decoded trial that's under way when the sent trial's picture ends.
fn counterpart(sent: [Pulse], decoded: [Trial]) -> Int? {
  picture = sent.first_where(pulse => pulse.role == :picture) else panic("a trial has a picture")
  Size.of(decoded.partition_point(trial => trial.start() < picture.end) - 1)
}

fn verdict_on(sent: [Pulse], decoded: Trial?, made: Simulation, decoding: Decoding) -> Verdict {
  var involved = copy sent
  if decoded is some(trial) {
    if trial.outcome is not :timed(_) | :no_press { return :withheld }
    if trial.pulses.map(pulse => pulse.place()) == sent.map(pulse => pulse.place()) {
      return :agrees
    }

    involved.extend(trial.pulses)
  }

  start = involved.map(pulse => pulse.start).min() else panic("a row has a trial")
  end = involved.map(pulse => pulse.end).max() else panic("a row has a trial")
  if decoding.unreadable.first_where(burst => burst.start <= end and start <= burst.end)
      is some(burst) {
    return :lost(burst)
  }

  // An accepted trial can't have shown an extra press, so that's the cause even if there's noise.
  if made.extra_presses.first_where(press => press.start <= end and start <= press.end)
      is some(press) {
    return :misled_by_press(press)
  }

  if made.noise.first_where(noise => noise.start <= end and start <= noise.end) is some(noise) {
    return :misled_by_noise(noise)
  }

  :unexplained
}

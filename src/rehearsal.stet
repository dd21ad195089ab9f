// Sets a simulated session's decoded trials beside what was really sent, and explains each place
// where they differ.
import ./counterparts
import ./decoder { Decoding }
import ./misreadings { Cause, Inquiry }
import ./protocol { Protocol }
import ./pulses { Pulse, Role, places }
import ./simulation { Simulation }
import ./trials { Trial }

pub type Verdict =
  // The trial was accepted, with the codes and onsets that were sent.
  | agrees
  // The trial wasn't accepted, and its outcome says why.
  | withheld
  // The sent trial is missing, or a trial was accepted that wasn't sent.
  | differs(Cause)

// `number` counts the sent trials from 1. It's none for a decoded trial that matches none of them.
pub data Row { number: Int?, sent_reaction_time: Int?, decoded: Trial?, verdict: Verdict }

// Returns a row for each sent trial, and then one for each decoded trial that's left over.
pub fn compare(protocol: Protocol, made: Simulation, decoding: Decoding) -> List<Row> {
  inquiry = Inquiry.of(protocol, made, decoding)
  counterparts.line_up(made.trials, decoding).map(pair => {
    sent: List<Pulse> = pair.sent.map(at => made.trials[at]) else []
    decoded: Trial? = pair.decoded.map(at => decoding.trials[at])
    Row {
      number: pair.sent.map(at => at + 1),
      sent_reaction_time: reaction_time(sent),
      verdict: verdict_on(sent, decoded, inquiry),
      decoded,
    }
  })
}

fn onset(trial: [Pulse], role: Role) -> Int? {
  trial.first_where(pulse => pulse.role == role)?.start
}

// This is to the first press, so it's negative if that came early.
fn reaction_time(sent: [Pulse]) -> Int? { (try onset(sent, :button)) - (try onset(sent, :picture)) }

fn verdict_on(sent: [Pulse], decoded: Trial?, inquiry: Inquiry) -> Verdict {
  trial = decoded else return :differs(inquiry.why_missing(sent))
  if not trial.is_accepted() { return :withheld }
  if places(trial.pulses) == places(sent) { return :agrees }
  :differs(inquiry.why_accepted(sent, trial.pulses))
}

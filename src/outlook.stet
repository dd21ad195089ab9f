// Looks ahead along a recording's isolated pulses, to see how far an explanation could still fall
// behind another. In an orderly session it can't, so the search needs only the best ones so far.
import ./bursts { Burst }
import ./order { Order, Phase, Progress, largest_comeback }
import ./protocol { Protocol }
import ./pulses { Pulse }

// For each phase, the most faults that the rest of the recording could cost an explanation that's
// in that phase, beyond what it costs one in any other.
pub type Outlook { setbacks: [u8; 5] }

fn Outlook.of(setback: fn(Progress) -> Int) -> Outlook {
  var setbacks: [u8; 5] = [0; 5]
  for at, phase in Phase.all {
    setbacks[at] = u8(min(setback(Progress { phase }), largest_comeback))
  }

  Outlook { setbacks }
}

// This holds whatever is ahead.
pub fn Outlook.blind() -> Outlook { Outlook.of(_ => largest_comeback) }

pub fn Outlook.setback(self, progress: Progress) -> Int { @setbacks[Int(progress.phase)] }

pub fn Outlook.least_setback(self) -> Int { @setbacks.min() else panic("there are phases") }

// Returns the outlook from the end of each burst.
pub fn after_each(protocol: Protocol, bursts: [Burst]) -> List<Outlook> {
  order = Order.of(protocol)
  var backward = List<Outlook>(), ahead = Outlook.of(progress => order.faults_at_finish(progress))
  for burst in reverse bursts {
    backward.push(ahead)
    ahead = match burst.isolated_pulse(protocol) {
      some(pulse) => ahead.before(pulse, protocol, order)
      none => Outlook.blind()
    }
  }

  backward.reversed()
}

// An isolated pulse can always be read as itself, and no other reading has fewer than no faults.
fn Outlook.before(self, pulse: Pulse, protocol: Protocol, order: Order) -> Outlook {
  ends_in_one_phase = pulse.role != :button and protocol.hides_no_other_role(pulse)
  Outlook.of(progress => {
    step = order.step(progress, pulse.role)
    if ends_in_one_phase { step.faults } else { step.faults + @setback(step.next) }
  })
}

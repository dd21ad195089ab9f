// What it means for pulses to explain the wires. Only claims use this.
import ./bursts { Evidence, allows, needs }
import ./protocol { Protocol }
import ./pulses { Pulse }
import ./wires { end_of_time, is_high }

// The pulses are valid, use only wires that are allowed, and drive every wire that's needed.
pub spec fn is_explanation(protocol: Protocol, evidence: [Evidence], pulses: [Pulse]) -> Bool {
  opaque
  are_possible(protocol, evidence, pulses) and every wire in 0..8 {
    every time in 0..end_of_time {
      if needs(evidence, wire, time) {
        any pulse in pulses { drives(pulse, wire, time) }
      }
    }
  }
}

pub spec fn are_possible(protocol: Protocol, evidence: [Evidence], pulses: [Pulse]) -> Bool {
  take_turns(pulses) and every pulse in pulses {
    protocol.is_valid(pulse)
      and every time in pulse.start..pulse.end { allows(evidence, pulse.code, time) }
  }
}

// The pulses are in order. No two starts overlap, and no two pictures.
pub spec fn take_turns(pulses: [Pulse]) -> Bool {
  every j, later in pulses {
    every i in 0..j {
      pulses[i].start <= later.start
        and if pulses[i].role == later.role and later.role is :start | :picture {
          pulses[i].end <= later.start
        }
    }
  }
}

pub spec fn drives(pulse: Pulse, wire: Int, time: Int) -> Bool {
  0 <= wire < 8 and pulse.start <= time < pulse.end and is_high(pulse.code, wire)
}

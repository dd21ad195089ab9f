// The expected order of a trial: start, picture, at most one button, end. A marker that comes out
// of its turn is a fault, and so is a last trial that's left unfinished.
import ./protocol { Protocol }
import ./pulses { Role }

// A protocol may do without start markers or end markers.
pub data Order { has_start: Bool, has_end: Bool }

pub fn Order.of(protocol: Protocol) -> Order {
  claim result.has_start == any _, marker in protocol.markers { marker.role == :start }
  claim result.has_end == any _, marker in protocol.markers { marker.role == :end }

  Order { has_start: protocol.has(:start), has_end: protocol.has(:end) }
}

// The phase is unknown if the wires have been unreadable since the last marker.
pub type Phase = between_trials | started | shown | pressed | unknown

pub data Progress {
  phase: Phase = :between_trials,
  // Only presses have been read since a start, so a picture would join its trial.
  awaits_picture: Bool = false,
}

pub fn Progress.after_unreadable_wires(self) -> Progress { Progress { ..self, phase: :unknown } }

pub data Step { next: Progress, opens_trial: Bool, faults: Int }

// A press or an end never opens a trial, so a stray one belongs to the trial before it.
pub fn Order.step(self, progress: Progress, role: Role) -> Step {
  Step {
    next: Progress {
      phase: phase_after(progress.phase, role),
      awaits_picture: role == :start or (role == :button and progress.awaits_picture),
    },
    opens_trial: role == :start or (role == :picture and not progress.awaits_picture),
    faults: if @is_in_turn(progress.phase, role) { 0 } else { 1 },
  }
}

fn Order.is_in_turn(self, phase: Phase, role: Role) -> Bool {
  phase == :unknown or match role {
    :start => @is_finished(phase)
    :picture => if @has_start { phase == :started } else { @is_finished(phase) }
    :button => phase == :shown
    :end => phase is :shown | :pressed
  }
}

// A press that follows unreadable wires is taken to have had its picture in them.
table phase_after(phase: Phase, role: Role) -> Phase {
  _                  | :start   => :started
  _                  | :picture => :shown
  :shown or :unknown | :button  => :pressed
  _                  | :button  => phase
  _                  | :end     => :between_trials
}

fn Order.is_finished(self, phase: Phase) -> Bool {
  phase == :between_trials or (not @has_end and phase != :started)
}

pub fn Order.faults_at_finish(self, progress: Progress) -> Int {
  if progress.phase == :unknown or @is_finished(progress.phase) { 0 } else { 1 }
}

// Returns the role of the marker that opens a trial that goes as expected.
pub fn Order.first_role(self) -> Role {
  if @has_start { :start } else { :picture }
}

// Returns the roles of a trial that goes as expected.
pub fn Order.expected(self, has_press: Bool) -> List<Role> {
  var roles = List<Role>()
  if @has_start { roles.push(:start) }
  roles.push(:picture)
  if has_press { roles.push(:button) }
  if @has_end { roles.push(:end) }
  roles
}

// An explanation that's more than this many faults behind another can never catch up with it.
pub const largest_comeback = 2

spec fn faults_from(order: Order, progress: Progress, roles: [Role]) -> Int {
  role = roles.first() else return order.faults_at_finish(progress)
  step = order.step(progress, role)
  step.faults + faults_from(order, step.next, roles[1..])
}

// One side may gain a fault on the first press, and one on the next other marker, which puts both
// in the same phase.
pub proof fn no_larger_comeback(order: Order, a: Progress, b: Progress, roles: [Role]) {
  claim faults_from(order, a, roles) <= faults_from(order, b, roles) + largest_comeback
}

// Unreadable wires may have left a trial in any phase. So the markers after them have just the
// faults that they'd have in the phase that suits them best.
pub proof fn unreadable_wires_may_hold_anything(order: Order, before: Progress, roles: [Role]) {
  spec counted = faults_from(order, before.after_unreadable_wires(), roles)
  claim every phase in Phase.all { counted <= faults_from(order, Progress { phase }, roles) }
  claim any phase in Phase.all {
    phase != :unknown and counted == faults_from(order, Progress { phase }, roles)
  }
}

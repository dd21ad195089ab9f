// Returns the number of trials, and the number of faults.
fn walk(order: Order, roles: [Role]) -> (Int, Int) {
  var progress = Progress {}, trials = 0, faults = 0
  for role in roles {
    step = order.step(progress, role)
    if step.opens_trial { trials += 1 }
    faults += step.faults
    progress = step.next
  }

  (trials, faults + order.faults_at_finish(progress))
}

const full = Order { has_start: true, has_end: true }

test "expected trials have no faults" (order: Order, presses: List<Bool>) {
  expect walk(order, presses.flat_map(has_press => order.expected(has_press))) == (presses.size, 0)
}

test "an expected trial begins with the first role" (order: Order, has_press: Bool) {
  expect order.expected(has_press)[0] == order.first_role()
}

test "an early, repeated or late press is one fault, and opens no trial" {
  expect walk(full, [:start, :button, :picture, :end]) == (1, 1)
  expect walk(full, [:start, :picture, :button, :button, :end]) == (1, 1)
  expect walk(full, [:start, :picture, :end, :button]) == (1, 1)
}

test "a lost marker is one fault, and doesn't merge two trials" {
  expect walk(full, [:start, :picture, :end, :picture, :end]) == (2, 1)
  expect walk(full, [:start, :end, :start, :picture, :end]) == (2, 1)
  expect walk(full, [:start, :picture, :start, :picture, :end]) == (2, 1)
  expect walk(full, [:start, :picture]) == (1, 1)
}

test "any marker may follow unreadable wires" (phase: Phase, role: Role) {
  step = full.step(Progress { phase }.after_unreadable_wires(), role)
  expect step.faults == 0 and step.next.phase != :unknown
}

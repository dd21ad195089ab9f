fn press(start: u8) -> Pulse { Pulse { role: :button, code: 1, start, end: Int(start) + 1 } }

test "the simplest explanation has the fewest pulses, and unused nodes are dropped" {
  var lattice = Lattice.new()
  one = lattice.add(:then(no_pulses, press(1), false))
  _ = lattice.add(:then(one, press(2), false))
  two = lattice.add(:then(one, press(3), false))
  both = lattice.add(if each(true, false) { :either(one, two) } else { :either(two, one) })
  root = lattice.add(:then(both, press(4), false))

  explanations = lattice.finish(root)
  expect explanations.simplest() == [press(1), press(4)]
  expect explanations.nodes.size == 5
}

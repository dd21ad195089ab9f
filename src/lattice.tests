fn press(start: u8) -> Pulse { Pulse { role: :button, code: 1, start, end: Int(start) + 1 } }

test "the simplest explanation has the fewest pulses, and the other nodes can be dropped" {
  var lattice = Lattice.new()
  one = lattice.add(:then(no_pulses, press(1), false))
  _ = lattice.add(:then(one, press(2), false))
  two = lattice.add(:then(one, press(3), false))
  both = lattice.add(if each(true, false) { :either(one, two) } else { :either(two, one) })
  root = lattice.add(:then(both, press(4), false))

  expect lattice.simplest(root) == [press(1), press(4)]
  kept = lattice.keep_simplest([root, two])
  expect kept.map(id => lattice.simplest(id)) == [[press(1), press(4)], [press(1), press(3)]]
  expect lattice.nodes.size == 4
}

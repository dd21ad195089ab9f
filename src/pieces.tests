import ./pulses { Pulse }

const press = Pulse { role: :button, code: 1, start: 0, end: 1 }

test "a piece has just the nodes between its entries and its exits" {
  var whole = Lattice.new()
  (a, b) = (whole.add(:then(0, press, false)), whole.add(:then(0, press, true)))
  first = whole.nodes.size
  _ = whole.add(:then(a, press, false))
  longer = whole.add(:then(b, press, false))
  both = whole.add(:either(a, longer))

  piece = Piece.of(whole, first, [a, b], [both, longer, a])
  expect piece.nodes == [:nothing, :nothing, :then(1, press, false), :either(0, 2)]
  expect piece.exits == [3, 2, 0]
  expect piece.sources()
    == [Junctions.only(0).union(Junctions.only(1)), Junctions.only(1), Junctions.only(0)]
  expect piece.needed_by(Junctions.only(1)) == [false, true, true, false]
}

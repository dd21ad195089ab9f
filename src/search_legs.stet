// Any of a recording's explanations may show a trial to be ambiguous, but which of them are the
// best is only known at its end. So they're set aside one leg of the recording at a time.
part of search

pub type Explanations {
  // One of them that has the fewest pulses, each of which is as long as it can be.
  pub readonly simplest: List<Pulse>,
  legs: List<Leg>,
}

// `sources` has the entries that each of the piece's exits can be reached from.
type Leg { piece: Piece, sources: List<Ends> }

// Hands over the pieces in order, each with the exits that the best explanations pass through.
pub fn Explanations.each_piece(self, follow: fn(Piece, Ends)) {
  // The last piece has just one exit.
  var used = List.filled(@legs.size, Ends.only(0))
  for at in reverse 1..@legs.size {
    var entries = Ends.empty()
    for exit, sources in @legs[at].sources {
      if used[at].has(exit) { entries = entries.union(sources) }
    }

    used[at - 1] = entries
  }

  for at, leg in @legs { follow(leg.piece, used[at]) }
}

// Where the leg that's under way began. Its nodes are those from `first_node` on.
type Outset { frontier: Frontier, first_node: NodeId }

fn nodes_of(frontier: Frontier) -> List<NodeId> { frontier.map((_, best) => best.node) }

fn Search.set_aside(edit self, outset: Outset, exits: [NodeId]) {
  piece = Piece.of(@lattice, outset.first_node, nodes_of(outset.frontier), exits)
  @legs.push(Leg { sources: piece.sources(), piece })
}

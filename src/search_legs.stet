// Any of a recording's explanations may show a trial to be ambiguous, but which of them are the
// best, and which trials are listed, is only known at its end. So they're set aside one leg of the
// recording at a time. A leg that there's no room for is searched again when it's needed.
part of search

pub type Explanations {
  // One of them that has the fewest pulses, each of which is as long as it can be.
  pub readonly simplest: List<Pulse>,
  task: Task,
  legs: List<Leg>,
  // This joins the last leg's best exits into one.
  ending: Piece,
}

// All that the search is given.
type Task { protocol: read Protocol, bursts: [Burst], outlooks: List<Outlook>, patience: Size }
  claim are_apart(@bursts)

// A leg begins at a burst, with a frontier. Its nodes are those from `first_node` on.
type Outset { first_burst: Size, frontier: Frontier, first_node: NodeId }

// `sources` has the entries that each of the leg's exits can be reached from.
type Leg {
  outset: Outset,
  end_burst: Size,
  hard_bursts: Set<Int>,
  sources: List<Ends>,
  kept: Piece?,
}

spec fn nodes_kept(legs: [Leg]) -> Int { legs.sum(leg => leg.kept?.nodes.size else 0) }

// Hands over the pieces in order, each with the exits that the best explanations pass through.
pub fn Explanations.each_piece(self, follow: fn(Piece, Ends)) {
  var used = List.filled(@legs.size, Ends.empty()), entries = @ending.sources()[0]
  for at, leg in reverse @legs {
    used[at] = replace(edit entries, Ends.empty())
    for exit, sources in leg.sources {
      if used[at].has(exit) { entries = entries.union(sources) }
    }
  }

  for at, leg in @legs {
    if leg.kept is some(piece) {
      follow(piece, used[at])
    } else {
      follow(@task.search_again(leg), used[at])
    }
  }

  follow(@ending, Ends.only(0))
}

fn Outset.piece(self, lattice: Lattice, exits: [NodeId]) -> Piece {
  Piece.of(lattice, @first_node, nodes_of(@frontier), exits)
}

fn nodes_of(frontier: Frontier) -> List<NodeId> { frontier.map((_, best) => best.node) }

// Ends the leg that's under way, and returns the next one's outset.
fn Search.end_leg(
  edit self,
  take outset: Outset,
  end_burst: Size,
  edit frontier: Frontier,
) -> Outset {
  proved require @explains_all(frontier)
  claim @explains_all(frontier)
  claim nodes_kept(@legs) + @room == old (nodes_kept(@legs) + @room)

  piece = outset.piece(@lattice, nodes_of(frontier))
  hard_bursts = replace(edit @hard_bursts, Set())
  var leg = Leg { outset, end_burst, hard_bursts, sources: piece.sources(), kept: none }
  if piece.nodes.size <= @room {
    @room -= piece.nodes.size
    leg.kept = piece
  }

  @legs.push(leg)
  @keep_simplest(edit frontier)
  Outset { first_burst: end_burst, frontier, first_node: @lattice.nodes.size }
}

// What came before a leg only affects it through the frontier's order and faults, so this takes the
// same steps as the first search did.
fn Task.search_again(self, leg: Leg) -> Piece {
  var search = Search.new(@protocol, @patience, room: 0), frontier = Frontier()
  search.hard_bursts = leg.hard_bursts
  for progress, best in leg.outset.frontier {
    invariant search.readable.is_empty() and search.explains_all(frontier)

    frontier[progress] = Best { ..best, node: search.lattice.add(:nothing) }
  }

  outset = Outset { ..leg.outset, frontier, first_node: search.lattice.nodes.size }
  bursts = @bursts[outset.first_burst..leg.end_burst]
  for at, burst in bursts {
    invariant every state in search.readable { at > 0 and state.end <= bursts[at - 1].end() }

    frontier = search.after_burst(burst, frontier, @outlooks[outset.first_burst + at]) catch _ {
      search.after_losing_track(frontier)
    }
  }

  outset.piece(search.lattice, nodes_of(frontier))
}

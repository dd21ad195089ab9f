// Any of a recording's explanations may show a trial to be ambiguous, but which of them are the
// best, and which trials are listed, is only known at its end. So they're set aside one leg of the
// recording at a time. A leg that there's no room for is searched again when it's needed.
part of search

pub type Explanations {
  // One of them that has the fewest pulses, each of which is as long as it can be.
  pub readonly simplest: List<Pulse>,
  task: Task,
  legs: List<Leg>,
  // This joins the last leg's best exits into one.
  ending: Piece,
}

// A leg takes the `entries` through some of the bursts. `sources` has the entries that each of its
// exits can be reached from.
type Leg {
  first_burst: Size,
  end_burst: Size,
  entries: Frontier,
  hard_bursts: Set<Int>,
  sources: List<Junctions>,
  kept: Piece?,
}

// `room` is how many more nodes the legs may keep.
type Legs { all: List<Leg> = [], room: Size }

spec fn nodes_kept(legs: [Leg]) -> Int { legs.sum(leg => leg.kept?.nodes.size else 0) }

// Keeps the leg's piece only if there's room for it.
fn Legs.add(edit self, take leg: Leg) {
  claim nodes_kept(@all) + @room == old (nodes_kept(@all) + @room)

  size = leg.kept?.nodes.size else 0
  if size <= @room {
    @room -= size
    @all.push(leg)
  } else {
    @all.push(Leg { ..leg, kept: none })
  }
}

// Searches one more leg, and then leaves the lattice just what the listed pulses may need.
fn Search.next_leg(edit self, edit frontier: Frontier) -> Leg {
  proved require @is_on_course(frontier)
  claim @is_on_course(frontier)

  (first_burst, entries) = (@bursts_done, copy frontier)

  // Ending a leg goes over the whole lattice, so it waits until that has doubled.
  piece = @walk(edit frontier, max_nodes: 2 * @lattice.nodes.size)
  @keep_simplest(edit frontier)
  Leg {
    first_burst,
    end_burst: @bursts_done,
    entries,
    hard_bursts: replace(edit @hard_bursts, Set()),
    sources: piece.sources(),
    kept: piece,
  }
}

// What came before a leg only affects it through its entries' order and faults, so a search of just
// its bursts takes the same steps as the first one did.
fn Task.search_again(self, leg: Leg) -> Piece {
  task = Task {
    ..self,
    bursts: @bursts[leg.first_burst..leg.end_burst],
    outlooks: @outlooks[leg.first_burst..leg.end_burst],
  }

  var search = Search { ..Search.new(task), hard_bursts: leg.hard_bursts }, frontier = Frontier()
  for progress, best in leg.entries {
    frontier[progress] = Best { ..best, node: search.lattice.add(:nothing) }
  }

  search.walk(edit frontier)
}

// Hands over the pieces in order, each with the exits that the best explanations pass through.
pub fn Explanations.each_piece(self, follow: fn(Piece, Junctions)) {
  var used = List.filled(@legs.size, Junctions.empty()), entries = @ending.sources()[0]
  for at, leg in reverse @legs {
    used[at] = replace(edit entries, Junctions.empty())
    for exit, sources in leg.sources {
      if used[at].has(exit) { entries = entries.union(sources) }
    }
  }

  for at, leg in @legs {
    if leg.kept is some(piece) {
      follow(piece, used[at])
    } else {
      follow(@task.search_again(leg), used[at])
    }
  }

  follow(@ending, Junctions.only(0))
}

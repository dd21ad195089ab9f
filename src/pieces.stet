// A stretch of a lattice that stands by itself, so that the whole needn't be held at once.
import ./lattice { Lattice, Node, NodeId, is_linked }

// The first nodes are the entries, which are each `nothing`. They stand for the previous piece's
// exits, in order, or for the one explanation that has no pulses.
pub type Piece { pub readonly nodes: List<Node>, pub readonly exits: List<NodeId> }
  claim every id, node in @nodes { is_linked(node, id) }

// A junction is where one piece's exit meets the next one's entry. This is a set of them, by
// position. Between two pieces, there's at most one for each `Progress`.
pub type Junctions { bits: u16 }

pub fn Junctions.empty() -> Junctions { Junctions { bits: 0 } }
pub fn Junctions.only(at: Int) -> Junctions { Junctions { bits: u16(1 << at) } }

pub fn Junctions.union(self, other: Junctions) -> Junctions {
  Junctions { bits: @bits | other.bits }
}

pub fn Junctions.has(self, at: Int) -> Bool { (@bits & Junctions.only(at).bits) != 0 }

// Copies the nodes from `first` on that the exits need. The only earlier ones that those refer to
// have to be the entries.
pub fn Piece.of(whole: Lattice, first: NodeId, entries: [NodeId], exits: [NodeId]) -> Piece {
  require entries.size > 0

  is_needed = needed_nodes(whole.nodes, exits)
  var nodes = List<Node>.filled(entries.size, :nothing)
  var new_ids = List.filled(whole.nodes.size, lattice.no_pulses)
  nodes.reserve(is_needed[first..].count(is_kept => is_kept))
  for at, entry in entries { new_ids[entry] = at }
  for id in first..whole.nodes.size {
    invariant every new_id in new_ids { new_id < nodes.size }

    if not is_needed[id] { continue }
    nodes.push(match whole.nodes[id] {
      :nothing => :nothing
      :then(before, pulse, opens_trial) => :then(new_ids[before], pulse, opens_trial)
      :either(a, b) => :either(new_ids[a], new_ids[b])
    })

    new_ids[id] = nodes.size - 1
  }

  Piece { nodes, exits: exits.map(exit => new_ids[exit]) }
}

// For each exit, returns the entries that it can be reached from.
pub fn Piece.sources(self) -> List<Junctions> {
  var sources = List<Junctions>()
  for id, node in @nodes {
    sources.push(match node {
      :nothing => Junctions.only(id)
      :then(before, _, _) => sources[before]
      :either(a, b) => sources[a].union(sources[b])
    })
  }

  @exits.map(exit => sources[exit])
}

// Marks the nodes that lead to one of these exits.
pub fn Piece.needed_by(self, used: Junctions) -> List<Bool> {
  var roots = List<NodeId>()
  for at, exit in @exits {
    if used.has(at) { roots.push(exit) }
  }

  needed_nodes(@nodes, roots)
}

// Marks the roots, and every node that one of them refers to, however indirectly.
fn needed_nodes(nodes: [Node], roots: [NodeId]) -> List<Bool> {
  proved require every id, node in nodes { is_linked(node, id) }
  claim result.size == nodes.size and every root in roots { root < nodes.size and result[root] }
  claim every id, node in nodes {
    if result[id] {
      has_parts(node, result) and any root in roots { id <= root }
    }
  }

  var is_needed = List.filled(nodes.size, false)
  for root in roots { is_needed[root] = true }
  for id, node in reverse nodes {
    if not is_needed[id] { continue }
    match node {
      :nothing => {}
      :then(before, _, _) => is_needed[before] = true
      :either(a, b) => {
        is_needed[a] = true
        is_needed[b] = true
      }
    }
  }

  is_needed
}

spec fn has_parts(node: Node, is_needed: [Bool]) -> Bool {
  is_linked(node, is_needed.size) and match node {
    :nothing => true
    :then(before, _, _) => is_needed[before]
    :either(a, b) => is_needed[a] and is_needed[b]
  }
}

// Many explanations of one recording, with their common parts shared. There can be exponentially
// many, so they're never listed.
import ./pulses { Pulse }

// Stands for a set of explanations, each of which is a list of pulses in order.
pub type NodeId = Size

// A node only refers to earlier ones.
pub type Node = nothing | then(NodeId, Pulse, opens_trial: Bool) | either(NodeId, NodeId)

pub type Lattice { pub readonly nodes: List<Node> = [:nothing] }

// The explanation that has no pulses.
pub const no_pulses: NodeId = 0

pub fn Lattice.new() -> Lattice { Lattice {} }

pub fn Lattice.add(edit self, node: Node) -> NodeId {
  @nodes.push(node)
  @nodes.size - 1
}

// Forgets the nodes that were added since it had this size.
pub fn Lattice.roll_back(edit self, size: Size) { @nodes.truncate(size) }

// Drops the nodes that the roots don't need, and returns the roots' new ids.
pub fn Lattice.keep_only(edit self, roots: [NodeId]) -> List<NodeId> {
  var is_needed = List.filled(@nodes.size, false)
  for root in roots { is_needed[root] = true }
  for id, node in reverse @nodes {
    if not is_needed[id] { continue }
    match node {
      :nothing => {}
      :then(before, _, _) => is_needed[before] = true
      :either(a, b) => {
        is_needed[a] = true
        is_needed[b] = true
      }
    }
  }

  var kept = List<Node>(), new_ids = List.filled(@nodes.size, no_pulses)
  for id, node in @nodes {
    if not is_needed[id] { continue }
    new_ids[id] = kept.size
    kept.push(match node {
      :nothing => :nothing
      :then(before, pulse, opens_trial) => :then(new_ids[before], pulse, opens_trial)
      :either(a, b) => :either(new_ids[a], new_ids[b])
    })
  }

  @nodes = kept
  roots.map(root => new_ids[root])
}

// A finished lattice. Its last node stands for all the explanations, and needs every other node.
pub type Explanations { pub readonly nodes: List<Node> }

pub fn Lattice.finish(take self, root: NodeId) -> Explanations {
  var lattice = self
  _ = lattice.keep_only([root])
  Explanations { nodes: take lattice.nodes }
}

// Returns an explanation that has the fewest pulses.
pub fn Explanations.simplest(self) -> List<Pulse> {
  var fewest = List<Int>()
  for node in @nodes {
    fewest.push(match node {
      :nothing => 0
      :then(before, _, _) => fewest[before] + 1
      :either(a, b) => min(fewest[a], fewest[b])
    })
  }

  var backward = List<Pulse>(), id = @nodes.size - 1
  loop {
    match @nodes[id] {
      :nothing => return backward.reversed()
      :then(before, pulse, _) => {
        backward.push(pulse)
        id = before
      }
      :either(a, b) => id = if fewest[a] <= fewest[b] { a } else { b }
    }
  }
}

// Many explanations of one recording, with their common parts shared. There can be exponentially
// many, so they're never listed.
part lattice_paths

import ./pulses { Pulse }
import ./wires { end_of_time }

// Stands for a set of explanations, each of which is a list of pulses in order.
pub type NodeId = Size

// A node only refers to earlier ones.
pub type Node = nothing | then(NodeId, Pulse, opens_trial: Bool) | either(NodeId, NodeId)

// For the proofs, `paths` has each node's simplest explanation.
pub type Lattice {
  pub readonly nodes: List<Node> = [:nothing],
  pub readonly paths: ProofOnly<List<List<Pulse>>> = proof_only([[]]),
}
  claim are_paths(@nodes, @paths)

fn is_linked(node: Node, size: Int) -> Bool {
  match node {
    :nothing => true
    :then(before, _, _) => before < size
    :either(a, b) => a < size and b < size
  }
}

// The explanation that has no pulses.
pub const no_pulses: NodeId = 0

pub fn Lattice.new() -> Lattice {
  claim result.paths.size == 1 and result.paths[no_pulses].is_empty()

  Lattice {}
}

pub fn Lattice.add(edit self, node: Node) -> NodeId {
  require is_linked(node, @nodes.size)
  claim result == old @paths.size and @paths == old @paths + [path_of(node, old @paths)]

  @nodes.push(node)
  @paths = proof_only(@paths + [path_of(node, @paths)])
  @nodes.size - 1
}

// Forgets the nodes that were added since it had this size.
pub fn Lattice.roll_back(edit self, size: Size) {
  require size <= @nodes.size
  claim @paths == (old @paths)[..size]

  @nodes.truncate(size)
  @paths = proof_only(@paths[..size])
}

// Drops the nodes that the roots don't need, and returns the roots' new ids.
pub fn Lattice.keep_only(edit self, roots: [NodeId]) -> List<NodeId> {
  claim result.size == roots.size
  claim every at, root in roots {
    root < old @paths.size and result[at] < @paths.size and @paths[result[at]] == (old @paths)[root]
  }

  claim if roots.size == 1 { result[0] == @paths.size - 1 }

  is_needed = needed_by(@nodes, roots)
  var kept = Lattice { nodes: [], paths: proof_only([]) }
  var new_ids = List.filled(@nodes.size, no_pulses)
  for id, node in @nodes {
    invariant every done in 0..id {
      if is_needed[done] {
        new_ids[done] < kept.paths.size and kept.paths[new_ids[done]] == @paths[done]
      }
    }

    invariant if roots.size == 1 and roots[0] < id { new_ids[roots[0]] == kept.paths.size - 1 }

    if not is_needed[id] { continue }
    new_ids[id] = kept.add(match node {
      :nothing => :nothing
      :then(before, pulse, opens_trial) => :then(new_ids[before], pulse, opens_trial)
      :either(a, b) => :either(new_ids[a], new_ids[b])
    })
  }

  self = kept
  roots.map(root => new_ids[root])
}

// Marks the roots, and every node that one of them refers to, however indirectly.
fn needed_by(nodes: [Node], roots: [NodeId]) -> List<Bool> {
  proved require every id, node in nodes { is_linked(node, id) }
  claim result.size == nodes.size and every root in roots { root < nodes.size and result[root] }
  claim every id, node in nodes {
    if result[id] {
      has_parts(node, result) and any root in roots { id <= root }
    }
  }

  var is_needed = List.filled(nodes.size, false)
  for root in roots { is_needed[root] = true }
  for id, node in reverse nodes {
    if not is_needed[id] { continue }
    match node {
      :nothing => {}
      :then(before, _, _) => is_needed[before] = true
      :either(a, b) => {
        is_needed[a] = true
        is_needed[b] = true
      }
    }
  }

  is_needed
}

// A finished lattice. Its last node stands for all the explanations, and needs every other node.
pub type Explanations { pub readonly nodes: List<Node>, paths: ProofOnly<List<List<Pulse>>> }
  claim @nodes.size > 0 and are_paths(@nodes, @paths)

// What `simplest` returns.
pub spec fn Explanations.path(self) -> [Pulse] { @paths[@nodes.size - 1] }

pub fn Lattice.finish(take self, root: NodeId) -> Explanations {
  claim root < old @paths.size and result.path() == (old @paths)[root]

  var lattice = self
  _ = lattice.keep_only([root])
  Explanations { paths: lattice.paths, nodes: take lattice.nodes }
}

// Returns an explanation that has the fewest pulses, each of which is as long as it can be.
pub fn Explanations.simplest(self) -> List<Pulse> {
  claim result == @path()

  var fewest = List<Int>()
  for at, node in @nodes {
    invariant fewest.size == at and every done in 0..at { fewest[done] == @paths[done].size }

    fewest.push(match node {
      :nothing => 0
      :then(before, _, _) => fewest[before] + 1
      :either(a, b) => min(fewest[a], fewest[b])
    })
  }

  var backward = List<Pulse>(), id = @nodes.size - 1
  var next_start = end_of_time, next_picture = end_of_time
  loop {
    invariant 0 <= id < @nodes.size and @path().size == @paths[id].size + backward.size
    invariant every at, pulse in backward { pulse == @path()[@path().size - 1 - at] }
    invariant every at, pulse in @paths[id] {
      @path()[at] == match pulse.role {
        :start => ended_by(pulse, next_start)
        :picture => ended_by(pulse, next_picture)
        :button | :end => pulse
      }
    }

    match @nodes[id] {
      :nothing => return backward.reversed()
      :then(before, pulse, _) => {
        var end = pulse.end
        if pulse.role.is_exclusive() {
          edit next = if pulse.role == :start { next_start } else { next_picture }
          end = min(end, replace(edit next, pulse.start))
        }

        backward.push(Pulse { ..pulse, end })
        id = before
      }
      :either(a, b) => id = if fewest[a] <= fewest[b] { a } else { b }
    }
  }
}

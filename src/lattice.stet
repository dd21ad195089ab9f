// Many explanations of one recording, with their common parts shared. There can be exponentially
// many, so they're never listed.
part lattice_paths

import ./pulses { Pulse }
import ./wires { end_of_time }

// Stands for a set of explanations, each of which is a list of pulses in order.
pub type NodeId = Size

// A node only refers to earlier ones.
pub type Node = nothing | then(NodeId, Pulse, opens_trial: Bool) | either(NodeId, NodeId)

// For the proofs, `paths` has each node's simplest explanation.
pub type Lattice {
  pub readonly nodes: List<Node> = [:nothing],
  pub readonly paths: ProofOnly<List<List<Pulse>>> = proof_only([[]]),
}
  claim are_paths(@nodes, @paths)

pub fn is_linked(node: Node, size: Int) -> Bool {
  match node {
    :nothing => true
    :then(before, _, _) => before < size
    :either(a, b) => a < size and b < size
  }
}

// The explanation that has no pulses.
pub const no_pulses: NodeId = 0

pub fn Lattice.new() -> Lattice {
  claim result.paths.size == 1 and result.paths[no_pulses].is_empty()

  Lattice {}
}

pub fn Lattice.add(edit self, node: Node) -> NodeId {
  require is_linked(node, @nodes.size)
  claim result == old @paths.size and @paths == old @paths + [path_of(node, old @paths)]

  @nodes.push(node)
  @paths = proof_only(@paths + [path_of(node, @paths)])
  @nodes.size - 1
}

// Forgets the nodes that were added since it had this size.
pub fn Lattice.roll_back(edit self, size: Size) {
  require size <= @nodes.size
  claim @paths == (old @paths)[..size]

  @nodes.truncate(size)
  @paths = proof_only(@paths[..size])
}

// Drops all but the simplest explanation of each root, and returns the roots' new ids.
pub fn Lattice.keep_simplest(edit self, roots: [NodeId]) -> List<NodeId> {
  claim result.size == roots.size
  claim every at, root in roots {
    root < old @paths.size and result[at] < @paths.size and @paths[result[at]] == (old @paths)[root]
  }

  stand_ins = @stand_ins()
  is_needed = @on_simplest_paths(roots, stand_ins)
  var kept = Lattice.new(), new_ids = List.filled(@nodes.size, no_pulses)
  for id, node in @nodes {
    invariant every done in 0..id {
      if is_needed[done] {
        new_ids[done] < kept.paths.size and kept.paths[new_ids[done]] == @paths[done]
      }
    }

    if is_needed[id] and node is :then(before, pulse, opens_trial) {
      new_ids[id] = kept.add(:then(new_ids[stand_ins[before]], pulse, opens_trial))
    }
  }

  self = kept
  roots.map(root => new_ids[stand_ins[root]])
}

// Marks the nodes of each root's simplest explanation, apart from its forks.
fn Lattice.on_simplest_paths(self, roots: [NodeId], stand_ins: [NodeId]) -> List<Bool> {
  proved require stand_ins.size == @nodes.size
    and every id, other in stand_ins { other <= id and @nodes[other] is not :either(_, _) }
  claim result.size == @nodes.size
  claim every root in roots { root < @nodes.size and result[stand_ins[root]] }
  claim every id, node in @nodes {
    if result[id] {
      node is :nothing or (node is :then(before, _, _) and result[stand_ins[before]])
    }
  }

  var is_needed = List.filled(@nodes.size, false)
  for root in roots { is_needed[stand_ins[root]] = true }
  for id, node in reverse @nodes {
    if is_needed[id] and node is :then(before, _, _) { is_needed[stand_ins[before]] = true }
  }

  is_needed
}

// For each node, returns one that isn't a fork, and that has the same simplest explanation.
fn Lattice.stand_ins(self) -> List<NodeId> {
  claim result.size == @nodes.size and every id, other in result {
    other <= id and @nodes[other] is not :either(_, _) and @paths[other] == @paths[id]
  }

  var fewest = List<Int>(), stand_ins = List<NodeId>()
  for id, node in @nodes {
    invariant fewest.size == id and every done in 0..id { fewest[done] == @paths[done].size }

    (count, stand_in) = match node {
      :nothing => (0, id)
      :then(before, _, _) => (fewest[before] + 1, id)
      :either(a, b) if fewest[a] <= fewest[b] => (fewest[a], stand_ins[a])
      :either(_, b) => (fewest[b], stand_ins[b])
    }

    fewest.push(count)
    stand_ins.push(stand_in)
  }

  stand_ins
}

// Returns the root's explanation that has the fewest pulses, each of which is as long as it can be.
pub fn Lattice.simplest(self, root: NodeId) -> List<Pulse> {
  require root < @nodes.size
  claim result == @paths[root]

  stand_ins = @stand_ins()
  var backward = List<Pulse>(), id = root
  var next_start = end_of_time, next_picture = end_of_time
  loop {
    invariant 0 <= id < @nodes.size and @paths[root].size == @paths[id].size + backward.size
    invariant every at, pulse in backward { pulse == @paths[root][@paths[root].size - 1 - at] }
    invariant every at, pulse in @paths[id] {
      @paths[root][at] == match pulse.role {
        :start => ended_by(pulse, next_start)
        :picture => ended_by(pulse, next_picture)
        :button | :end => pulse
      }
    }

    match @nodes[id] {
      :nothing => return backward.reversed()
      :then(before, pulse, _) => {
        var end = pulse.end
        if pulse.role.is_exclusive() {
          edit next = if pulse.role == :start { next_start } else { next_picture }
          end = min(end, replace(edit next, pulse.start))
        }

        backward.push(Pulse { ..pulse, end })
        id = before
      }
      :either(_, _) => id = stand_ins[id]
    }
  }
}

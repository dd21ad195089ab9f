// What the lattice's claims say. A node's path is the simplest of its explanations. The code only
// works out one node's, but the proofs follow them all.
part of lattice

spec fn are_paths(nodes: [Node], paths: [List<Pulse>]) -> Bool {
  paths.size == nodes.size
    and every id, node in nodes { is_linked(node, id) and paths[id] == path_of(node, paths) }
}

pub spec fn path_of(node: Node, paths: [List<Pulse>]) -> [Pulse] {
  match node {
    :then(before, pulse, _) if before < paths.size => followed_by(paths[before], pulse)
    :either(a, b) if max(a, b) < paths.size => shorter(paths[a], paths[b])
    else => []
  }
}

spec fn shorter(a: [Pulse], b: [Pulse]) -> [Pulse] {
  if a.size <= b.size { a } else { b }
}

pub spec fn followed_by(pulses: [Pulse], next: Pulse) -> [Pulse] {
  pulses.map(pulse => cut_short(pulse, next)) + [next]
}

// A start ends when the next start begins, if not before, and so does a picture.
pub spec fn cut_short(pulse: Pulse, next: Pulse) -> Pulse {
  if pulse.role == next.role and next.role.is_exclusive() {
    ended_by(pulse, next.start)
  } else {
    pulse
  }
}

spec fn ended_by(pulse: Pulse, time: Int) -> Pulse {
  Pulse { ..pulse, end: min(pulse.end, max(time, pulse.start + 1)) }
}

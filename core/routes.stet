// One next-hop graph, with numbers for nodes. In a list `hops`, node n forwards to `hops[n]`.

part proofs/routes

pub type NodeCount = Int where 0 <= it <= Size.max_items()

// The hop of a node that forwards to the destination, whose number comes after those of the nodes.
pub fn destination_hop(node_count: NodeCount) -> Size { node_count }

// What a node that's absent has in place of a hop.
pub fn absent_hop(node_count: NodeCount) -> Size { node_count + 1 }

// The size of a list that any hop can index, with slots for the nodes, the destination and absence.
pub fn slot_count(node_count: NodeCount) -> Size { node_count + 2 }

// The same three numbers for claims, which check the code above and so mustn't call it.
pub spec fn destination_for(node_count: Int) -> Int { node_count }
pub spec fn absence_for(node_count: Int) -> Int { node_count + 1 }
pub spec fn slots_for(node_count: Int) -> Int { node_count + 2 }

// Whether every node is absent, or forwards to a node or the destination.
pub spec fn is_graph(hops: [Size]) -> Bool {
  every node in 0..hops.size { hops[node] < slots_for(hops.size) }
}

pub spec fn is_absent(hops: [Size], node: Int) -> Bool {
  0 <= node < hops.size and hops[node] == absence_for(hops.size)
}

// Whether no node forwards to one that's absent.
pub spec fn has_no_dead_end(hops: [Size]) -> Bool {
  every node in 0..hops.size { not is_absent(hops, hops[node]) }
}

// Whether traffic from this node gets to the destination in at most this many steps.
pub spec fn arrives_within(hops: [Size], node: Int, steps: Int) -> Bool {
  decreases max(steps, 0)

  node == destination_for(hops.size)
    or (steps > 0 and 0 <= node < hops.size and arrives_within(hops, hops[node], steps - 1))
}

pub spec data Steps { count: Int }

pub spec fn arrives(hops: [Size], node: Int) -> Bool {
  any steps: Steps { arrives_within(hops, node, steps.count) }
}

// Whether every node that's present reaches the destination.
pub spec fn all_arrive(hops: [Size]) -> Bool {
  every node in 0..hops.size { is_absent(hops, node) or arrives(hops, node) }
}

// Whether each of these nodes forwards to the next, and the last to the first.
pub spec fn is_cycle(hops: [Size], cycle: [Size]) -> Bool {
  cycle.size > 0
    and (every i in 0..cycle.size { cycle[i] < hops.size })
    and (every i in 1..cycle.size { hops[cycle[i - 1]] == cycle[i] })
    and hops[cycle[cycle.size - 1]] == cycle[0]
}

pub spec fn has_no_repeats<Node: Exact + Equal>(nodes: [Node]) -> Bool {
  every j in 0..nodes.size {
    every i in 0..j { nodes[i] != nodes[j] }
  }
}

// Returns a cycle, or none if all traffic arrives. It follows each hop once.
pub fn find_cycle(hops: [Size]) -> List<Size>? {
  proved require is_graph(hops) and has_no_dead_end(hops)
  claim (result is none) == all_arrive(hops)
  claim if result is some(cycle) { is_cycle(hops, cycle) and has_no_repeats(cycle) }
  claim terminates

  var is_seen = List.filled(hops.size, false), path = List<Size>()
  for start in 0..hops.size {
    // Every walk so far has ended at the destination.
    invariant is_seen.size == hops.size and every n in 0..hops.size {
      if is_seen[n] or (n < start and not is_absent(hops, n)) { arrives(hops, n) }
    }

    if hops[start] == absent_hop(hops.size) { continue }
    path.clear()
    var node: Size = start
    while node < destination_hop(hops.size) and not is_seen[node] {
      invariant is_walk(hops, path, node) and not is_absent(hops, node)
      invariant has_no_repeats(path) and every n in path { is_seen[n] }
      invariant start == if path.size == 0 { node } else { path[0] }
      invariant every n in 0..hops.size {
        if is_seen[n] { path.has(n) or arrives(hops, n) }
      }

      decreases is_seen.count(seen => not seen)

      is_seen[node] = true
      path.push(node)
      node = hops[node]
    }

    // Unless the walk met itself, it ended at the destination or joined a walk that did.
    if path.find(node) is some(at) {
      proof cycle_never_arrives(hops, path[at..])
      return copy path[at..]
    }

    proof walk_arrives(hops, path, node)
  }

  none
}

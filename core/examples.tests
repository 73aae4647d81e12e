import ./rollout { Graphs }

const destination = 4

// Nodes 0 and 2 can each change, but not together.
pub fn rivals() -> Graphs {
  Graphs([destination, 2, destination, 0], [1, destination, 3, destination])
}

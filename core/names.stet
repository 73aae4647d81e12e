// Translates between the caller's names and the numbers that the other modules use, for nodes,
// plans and flaws. Whichever way a migration was made, a node's number is its position in `nodes`.
import ../reroute { Flaw, Loop, Stranding, UnknownNode }

// A name that's unknown gets a number that no node has.
pub spec fn number_of<Node: Key + Copy + Owned>(nodes: Set<Node>, name: Node) -> Size {
  Size(nodes.position(name) else nodes.size)
}

pub spec fn numbers_of<Node: Key + Copy + Owned>(nodes: Set<Node>, names: [Node]) -> [Size] {
  names.map(name => number_of(nodes, name))
}

pub spec fn knows_all<Node: Key + Copy + Owned>(nodes: Set<Node>, rounds: [List<Node>]) -> Bool {
  every round in rounds {
    every name in round { nodes.has(name) }
  }
}

// Whether this is the first name in the plan that isn't a node.
pub spec fn is_first_unknown<Node: Key + Copy + Owned>(
  nodes: Set<Node>,
  rounds: [List<Node>],
  name: Node,
) -> Bool {
  not nodes.has(name) and any r in 0..rounds.size {
    knows_all(nodes, rounds[..r]) and any at in 0..rounds[r].size {
      rounds[r][at] == name and every earlier in rounds[r][..at] { nodes.has(earlier) }
    }
  }
}

// This fails at the first name that isn't a node.
pub fn number_all<Node: Key + Copy + Owned>(nodes: Set<Node>, names: [Node]) -> List<Size>
    fails UnknownNode<Node> {
  claim fails == names.any(name => not nodes.has(name))
  claim if succeeds { result == numbers_of(nodes, names) }
  claim if fails UnknownNode { node } {
    names.find(node) == names.find_where(name => not nodes.has(name)) and names.has(node)
  }

  var numbers = List<Size>()
  numbers.reserve(names.size)
  for node in names {
    numbers.push(nodes.position(node) else fail UnknownNode<Node> { node })
  }

  numbers
}

pub fn number_rounds<Node: Key + Copy + Owned>(
  nodes: Set<Node>,
  rounds: [List<Node>],
) -> List<List<Size>> fails UnknownNode<Node> {
  claim succeeds == knows_all(nodes, rounds)
  claim if succeeds { result == rounds.map(round => numbers_of(nodes, round)) }
  claim if succeeds {
    every numbers in result {
      every number in numbers { number < nodes.size }
    }
  }

  claim if fails UnknownNode { node } { is_first_unknown(nodes, rounds, node) }

  var numbered = List<List<Size>>()
  for round in rounds { numbered.push(number_all(nodes, round)) }

  numbered
}

// A caller's release checks generic code again without its `proved require` lines, and refuses an
// index that needs one. So this tests the number, though that's proved never to fail.
pub fn name_of<Node: Key + Copy + Owned>(nodes: Set<Node>, number: Int) -> read Node {
  proved require 0 <= number < nodes.size
  claim result == nodes.key_at(number)
  claim never panics

  if not (0 <= number < nodes.size) { panic("every number is a node's position") }
  nodes.key_at(number)
}

pub fn name_all<Node: Key + Copy + Owned>(nodes: Set<Node>, numbers: [Size]) -> List<Node> {
  proved require every number in numbers { number < nodes.size }
  claim numbers_of(nodes, result) == numbers

  numbers.map(number => copy name_of(nodes, number))
}

pub spec fn is_below(flaw: Flaw<Size>, limit: Int) -> Bool {
  match flaw {
    :unknown(n) | :unchanged(n) | :repeated(n) | :omitted(n) => n < limit
    :loops(state) => (every n in state.landed { n < limit })
      and every n in state.cycle { n < limit }
    :strands(state) => state.entry < limit and state.sender < limit and state.absent < limit
  }
}

pub spec fn number_flaw<Node: Key + Copy + Owned>(
  nodes: Set<Node>,
  flaw: Flaw<Node>,
) -> Flaw<Size> {
  match flaw {
    :unknown(name) => :unknown(number_of(nodes, name))
    :unchanged(name) => :unchanged(number_of(nodes, name))
    :repeated(name) => :repeated(number_of(nodes, name))
    :omitted(name) => :omitted(number_of(nodes, name))
    :loops(Loop { round_index, landed, cycle }) => :loops(Loop {
      round_index,
      landed: numbers_of(nodes, landed),
      cycle: numbers_of(nodes, cycle),
    })
    :strands(Stranding { round_index, entry, sender, absent }) => :strands(Stranding {
      round_index,
      entry: number_of(nodes, entry),
      sender: number_of(nodes, sender),
      absent: number_of(nodes, absent),
    })
  }
}

pub fn name_flaw<Node: Key + Copy + Owned>(nodes: Set<Node>, flaw: Flaw<Size>) -> Flaw<Node> {
  proved require is_below(flaw, nodes.size)
  claim number_flaw(nodes, result) == flaw

  match flaw {
    :unknown(number) => :unknown(name_of(nodes, number))
    :unchanged(number) => :unchanged(name_of(nodes, number))
    :repeated(number) => :repeated(name_of(nodes, number))
    :omitted(number) => :omitted(name_of(nodes, number))
    :loops(Loop { round_index, landed, cycle }) =>
      :loops(Loop { round_index, landed: name_all(nodes, landed), cycle: name_all(nodes, cycle) })
    :strands(Stranding { round_index, entry, sender, absent }) => :strands(Stranding<Node> {
      round_index,
      entry: name_of(nodes, entry),
      sender: name_of(nodes, sender),
      absent: name_of(nodes, absent),
    })
  }
}

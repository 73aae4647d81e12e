// Plans in which some nodes are urgent.
import reroute { Migration, UnknownNode }
import ./helpers { migration, refusal, tables, verdict }

// The changes to a and b can't share a round, though either could go first.
fn rivals() -> Migration<Text> { migration("a>gw b>gw c>b", "a>c b>a c>gw") }

const spokes = "a>hub b>hub c>hub hub>gw"

fn bypass() -> Migration<Text> { migration(spokes, "a>gw b>gw c>gw hub>gw") }

test "an ordinary change waits for an urgent one, in that request only" {
  change = rivals()
  expect change.plan_urgent(["b"]) == [["b", "c"], ["a"]]
  expect change.plan() == [["a", "c"], ["b"]]
  expect change.plan_urgent([]) == [["a", "c"], ["b"]]
}

test "urgent changes lead the first round, in the list's order" {
  expect rivals().plan_urgent(["c", "b"]) == [["c", "b"], ["a"]]
  expect rivals().plan_urgent(["c"]) == [["c", "a"], ["b"]]
}

test "a node that's listed twice counts at its first mention" {
  expect bypass().plan_urgent(["c", "a"]) == [["c", "a", "b"]]
  expect bypass().plan_urgent(["c", "a", "c"]) == [["c", "a", "b"]]
}

test "a listed node with nothing to change is ignored" {
  expect bypass().plan_urgent(["hub", "gw", "b"]) == [["b", "a", "c"]]
  expect migration(spokes, spokes).plan_urgent(["hub", "gw", "b"]) == []
}

test "the first name that's in neither graph fails the request" {
  expect bypass().plan_urgent(["b", "zz", "yy"]) fails UnknownNode { node: "zz" }
  expect refusal(() => bypass().plan_urgent(["b", "zz", "yy"])) == "zz isn't in the graphs"
  expect refusal(() => migration(spokes, spokes).plan_urgent(["zz"])) == "zz isn't in the graphs"
  expect refusal(() => tables("p |", "q |").plan_urgent(["p", "q", "zz"]))
    == "zz isn't in the graphs"
}

test "if both graphs are empty, only an empty list is accepted" {
  expect refusal(() => tables("|", "|").plan_urgent(["a"])) == "a isn't in the graphs"
  expect tables("|", "|").plan_urgent([]) == []
}

fn retirement() -> Migration<Text> { tables("p q | b>p a>p c>q", "q r | a>q b>r c>q") }

test "nodes of whole tables can be urgent" {
  expect retirement().plan_urgent(["r", "q"]) == [["r", "a"], ["b"], ["p"]]
}

test "of two urgent changes that would loop together, the later in the list waits" {
  expect rivals().plan_urgent(["b", "a"]) == [["b", "c"], ["a"]]
  expect rivals().plan_urgent(["a", "b"]) == [["a", "c"], ["b"]]
}

test "an urgent change that would strand traffic waits" {
  expect retirement().plan_urgent(["p", "b"]) == [["a", "r"], ["b"], ["p"]]
}

test "a route is taken down from its start, even if its end is more urgent" {
  change = tables("gw | a>b b>c c>gw", "gw | a>gw")
  expect change.plan_urgent(["c", "b"]) == [["a"], ["b"], ["c"]]
  expect verdict(change, [["a"], ["b", "c"]])
    == "round 2 strands traffic if c changes first: b -> c, which is absent"
}

// The old nodes all wait for their new hops to join, and then a and b can't share a round.
test "an urgent change that has had to wait leads its round, and ordinary ones wait for it" {
  change = tables("gw | a>gw b>gw c>b", "gw | a>x b>y c>z x>c y>a z>gw")
  expect change.plan() == [["x", "y", "z"], ["a", "c"], ["b"]]
  expect change.plan_urgent(["b"]) == [["x", "y", "z"], ["b", "c"], ["a"]]
}

// If each node had to be looked for in the list, this would take minutes.
test "a very long list is planned in time" {
  nodes = List.filled_by(200_000, at => "n_{at + 1}")
  var old_hops = Map<Text, Text>(), new_hops = Map<Text, Text>()
  for node in nodes {
    old_hops[node] = "hub"
    new_hops[node] = "gw"
  }

  old_hops["hub"] = "gw"
  new_hops["hub"] = "gw"
  urgent = nodes.reversed()
  expect Migration<Text>("gw", old_hops, new_hops).plan_urgent(urgent) == [urgent]
}

test "a list can turn 2 rounds into 20" {
  xs = List.filled_by(20, at => "x{at + 1}")
  ys = List.filled_by(19, at => "y{at + 1}")
  var old_hops = "x1>gw", new_hops = ""
  for i in 2..=20 { old_hops += " x{i}>x{i - 1}" }
  for i in 1..=19 {
    old_hops += " y{i}>gw"
    new_hops += "x{i}>y{i} y{i}>x{i + 1} "
  }

  change = migration(old_hops, new_hops + "x20>gw")
  expect change.plan() == [xs, ys]

  var rounds: List<List<Text>> = [ys + ["x20"]]
  for i in reverse 1..=19 { rounds.push(["x{i}"]) }
  expect change.plan_urgent(ys) == rounds
}

test "a list can make its own first node land later" {
  change = migration("a>c b>c c>gw d>b", "a>d b>a c>a d>gw")
  expect change.plan() == [["a", "d"], ["b", "c"]]
  expect change.plan_urgent(["c", "b"]) == [["b", "d"], ["a"], ["c"]]
}

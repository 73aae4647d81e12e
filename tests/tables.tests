// Migrations between whole tables, each with its own destinations.
import reroute { BadGraph, Migration, Stranding }
import ./helpers { migration, refusal, tables, verdict }

test "a page is renamed" {
  expect tables("/old | /a>/old", "/new | /a>/new /old>/new").plan() == [["/new"], ["/a", "/old"]]
}

test "a redirect is turned around" {
  change = tables("/v1 | /v2>/v1", "/v2 | /v1>/v2")
  expect change.plan() == [["/v2"], ["/v1"]]
  expect verdict(change, [["/v2", "/v1"]])
    == "round 1 loops if /v1 changes first: /v2 -> /v1 -> /v2"
}

test "a destination that points at itself can't turn toward one that's still joining" {
  change = tables("p | a>p p>p", "q | a>q p>q")
  expect change.plan() == [["q"], ["a", "p"]]
  expect verdict(change, [["q", "p", "a"]])
    == "round 1 strands traffic if p changes first: p -> q, which is absent"
  expect verdict(change, [["q"], [], ["p"], [], ["a"]]) == "passed"
}

test "one node replaces another" {
  change = tables("boss | ann>bob bob>boss", "boss | ann>cy cy>boss")
  expect change.plan() == [["cy"], ["ann"], ["bob"]]
  expect verdict(change, [["cy", "ann"], ["bob"]])
    == "round 1 strands traffic if ann changes first: ann -> cy, which is absent"
  expect verdict(change, [["cy"], ["ann", "bob"]])
    == "round 2 strands traffic if bob changes first: ann -> bob, which is absent"
  expect verdict(change, [["cy"], ["ann"]]) == "bob has to change, but isn't in the plan"
  expect migration("ann>bob bob>gw", "ann>cy cy>gw") fails BadGraph {
    side: :old_graph,
    defect: :no_next_hop("cy"),
  }
}

test "an entry that could both strand and loop is reported as stranding" {
  change = tables("gw | x>gw y>x", "gw | x>j y>gw j>y")
  expect change.plan() == [["y", "j"], ["x"]]
  expect verdict(change, [["j", "x"], ["y"]])
    == "round 1 strands traffic if x changes first: x -> j, which is absent"
  expect verdict(change, [["j"], ["x"], ["y"]])
    == "round 2 loops if x changes first: j -> y -> x -> j"
}

test "a graph may be empty" {
  expect tables("|", "gw | a>b b>gw").plan() == [["gw"], ["b"], ["a"]]
  expect tables("gw | a>b b>gw", "|").plan() == [["a"], ["b"], ["gw"]]
  expect tables("|", "|").plan() == []
}

test "if both graphs are empty, a plan with no rounds passes, and any name is unknown" {
  expect verdict(tables("|", "|"), []) == "passed"
  expect verdict(tables("|", "|"), [["a"]]) == "a isn't in the graphs"
}

test "a destination is retired" {
  change = tables("p q | b>p a>p c>q", "q r | a>q b>r c>q")
  expect change.plan() == [["a", "r"], ["b"], ["p"]]
  expect verdict(change, [["r", "p"]])
    == "round 1 strands traffic if p changes first: b -> p, which is absent"
  expect change.audit([["r"], ["b"], ["p"]])
    == :strands(Stranding<Text> { round_index: 2, entry: "p", sender: "a", absent: "p" })
  expect verdict(change, [["r", "a"], ["q"]]) == "q is in the plan, but has nothing to change"
}

test "any destination will do, even one that's neither a node's old one nor its new one" {
  change = tables("p q | a>b b>p", "p q | a>p b>q")
  expect change.plan() == [["a", "b"]]
  expect verdict(change, [["b"], ["a"]]) == "passed"
}

test "a name is unknown only if it's absent from both graphs" {
  change = tables("p |", "q |")
  expect verdict(change, [["p", "q"]]) == "passed"
  expect verdict(change, [["p", "q", "z"]]) == "z isn't in the graphs"
}

test "a destination may be listed twice or point at itself, which changes nothing" {
  expect tables("p p | a>p", "p | p>p a>p").plan() == []
}

test "nodes go in the order of their first mention" {
  expect tables("d c gw | b>gw a>gw", "h g gw | f>gw e>gw").plan()
    == [["b", "a", "d", "c", "f", "e", "h", "g"]]
  expect tables("p q | q>q", "|").plan() == [["q", "p"]]
}

test "each graph is judged alone, the old one first" {
  expect refusal(() => tables("p | a>p", "p q | a>p q>p"))
    == "in the new graph, the destination q forwards to p"
  expect refusal(() => tables("p | a>p b>a", "p | b>a")) == "the new graph has no next hop for a"
  expect refusal(() => tables("| a>p", "p | a>p")) == "the old graph has no next hop for p"
  expect refusal(() => tables("p | a>a", "p | a>z")) == "the old graph has a loop: a -> a"
}

test "a destination that forwards is reported before a missing hop, and that before a loop" {
  expect refusal(() => tables("p | a>a b>z p>y", "|"))
    == "in the old graph, the destination p forwards to y"
  expect refusal(() => tables("p | a>a b>z", "|")) == "the old graph has no next hop for z"
}

test "the new graph's defects go by the nodes' order too" {
  old_graph = "p | b>p a>p"
  expect refusal(() => tables(old_graph, "a b | a>y b>z"))
    == "in the new graph, the destination b forwards to z"
  expect refusal(() => tables(old_graph, "| a>y b>z")) == "the new graph has no next hop for z"
  expect refusal(() => tables(old_graph, "| a>b b>a")) == "the new graph has a loop: b -> a -> b"
}

const site_size = 100_000

fn pages(prefix: Str) -> List<Text> { List.filled_by(site_size, at => "{prefix}{at + 1}") }

// If each node that leaves had to look for its senders, this would take minutes.
test "a whole site moves in time" {
  var old_hops = Map<Text, Text>(), new_hops = Map<Text, Text>()
  for i in 1..=site_size {
    old_hops["s{i}"] = "p{i}"
    old_hops["t{i}"] = "s{i}"
    new_hops["p{i}"] = "q{i}"
    new_hops["t{i}"] = "q{i}"
  }

  change = Migration<Text>.of_tables(pages("p"), old_hops, pages("q"), new_hops)
  rounds = change.plan()
  expect rounds == [pages("q"), pages("t") + pages("p"), pages("s")]
  expect change.audit(rounds) is none
}

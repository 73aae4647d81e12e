// A caller has failures of its own, so it has to be able to pick out the package's by their type.
import reroute { BadGraph, Defect, Flaw, Loop, Side, Stranding, UnknownNode }
import ./helpers { migration }

type NotAllowed {}

fn plan_change(old_hops: Str, new_hops: Str, is_allowed: Bool) -> List<List<Text>> {
  if not is_allowed { fail NotAllowed {} }
  migration(old_hops, new_hops).plan()
}

fn describe_change(old_hops: Str, new_hops: Str, is_allowed: Bool) -> Text {
  rounds = plan_change(old_hops, new_hops, is_allowed) catch BadGraph(bad) { return "{bad}" }
  rounds.size.with_noun("round", "rounds")
}

test "a caller can catch a bad graph, and let its own failures pass" {
  expect describe_change("a>a", "a>gw", is_allowed: true) == "the old graph has a loop: a -> a"
  expect describe_change("a>a", "a>gw", is_allowed: false) fails NotAllowed {}
}

// Every type in which the package reports a problem.
type Report = bad_graph | side | defect | flaw | state | stranding | unknown_node

fn fail_with(report: Report, node: Int) {
  match report {
    :bad_graph => fail BadGraph<Int> { side: :old_graph, defect: :no_next_hop(node) }
    :side => fail Side.old_graph
    :defect => fail Defect<Int>.no_next_hop(node)
    :flaw => fail Flaw<Int>.omitted(node)
    :state => fail Loop<Int> { round_index: 0, landed: [node], cycle: [node] }
    :stranding => fail Stranding<Int> { round_index: 0, entry: node, sender: node, absent: 0 }
    :unknown_node => fail UnknownNode<Int> { node }
  }
}

fn catch_by_type(report: Report) -> Report? {
  fail_with(report, 1) catch e {
    return match e {
      BadGraph(_) => :bad_graph
      Side(_) => :side
      Defect(_) => :defect
      Flaw(_) => :flaw
      Loop(_) => :state
      Stranding(_) => :stranding
      UnknownNode(_) => :unknown_node
    }
  }

  none
}

test "a caller can fail with anything that the package reports, and catch it by its type" {
  report = each(Report.all)
  expect catch_by_type(report) == report
}

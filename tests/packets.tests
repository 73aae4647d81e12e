// Follows a packet while changes land.
import ./helpers { hops, tables }

const old_hops = "ann>bob bob>boss"
const new_hops = "ann>cy cy>boss"

fn plan() -> List<List<Text>> { tables("boss | {old_hops}", "boss | {new_hops}").plan() }

// Returns where a packet from ann stops, if the `late` changes land once it has made so many hops.
fn last_stop(landed: [Text], late: [Text], hops_before_landing: Int) -> Text {
  var node = "ann"
  for hop_count in 0..4 {
    is_changed = landed.has(node) or (late.has(node) and hop_count >= hops_before_landing)
    graph = hops(if is_changed { new_hops } else { old_hops })
    node = graph.get(node) else return node
  }

  panic("the packet has passed a node twice")
}

test "a packet that's in flight during one round arrives, whenever that round's change lands" {
  rounds = plan()
  expect rounds == [["cy"], ["ann"], ["bob"]]
  index = each(0..3)
  expect last_stop(rounds[..index].flat_map(round => round), rounds[index], each(0..=2)) == "boss"
}

// This is why README.md says to let traffic drain.
test "a packet that's in flight during two rounds can reach a node that has left" {
  rounds = plan()
  expect last_stop(rounds[0], rounds[1] + rounds[2], 1) == "bob"
}

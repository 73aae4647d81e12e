#!/bin/sh
# Adds the package to a new program, as README.md says to, and releases that program. Stet checks
# generic code again in each program that uses it, so the package's own release doesn't show this.
set -eu

package=$PWD
scratch=$(mktemp -d)
trap 'rm -rf "$scratch"' EXIT
cd "$scratch"
stet new caller tool empty
cd caller
stet add "$package" net/reroute

# Prints README.md's nth block of this kind, without its fences.
readme_block() {
  awk -v fence='```'"$1" -v n="$2" \
    '/^```/ { is_inside = ($0 == fence && ++seen == n); next } is_inside' "$package/README.md"
}

readme_block stet 1 > src/main.stet
stet release
out/main > printed.txt
readme_block text 1 | diff - printed.txt

# These are only run, since their calls are released below.
for n in 2 3 4; do
  readme_block stet $n > src/main.stet
  stet run > printed.txt
  readme_block text $n | diff - printed.txt
done

# Every public call and message, for several kinds of node.
cat > every_call.txt <<'END'
import net/reroute { BadGraph, Migration, UnknownNode }

data Port { device: Text, slot: Int }
type Place = gateway | rack(Int)

fn turns_around<Node: Key + Copy + Owned + Shown>(gateway: Node, a: Node, b: Node) -> Bool {
  old_hops = Map<Node, Node>.of_pairs([(a, b), (b, gateway)])
  new_hops = Map<Node, Node>.of_pairs([(a, gateway), (b, a)])
  migration = Migration<Node>(gateway, old_hops, new_hops) catch BadGraph(bad) { panic("{bad}") }
  migration.plan() == [[a], [b]]
    and migration.audit([[a, b]]) is some(flaw)
    and "{flaw}" == "round 1 loops if {b} changes first: {a} -> {b} -> {a}"
    and replaces(gateway, a, b)
    and hurries(gateway, a, b)
}

fn replaces<Node: Key + Copy + Owned + Shown>(sender: Node, a: Node, b: Node) -> Bool {
  old_hops = Map<Node, Node>.of_pairs([(sender, a)])
  new_hops = Map<Node, Node>.of_pairs([(sender, b)])
  migration = Migration<Node>.of_tables([a], old_hops, [b], new_hops) catch BadGraph(bad) {
    panic("{bad}")
  }

  migration.plan() == [[b], [sender], [a]]
    and migration.audit([[a]]) is some(flaw)
    and "{flaw}" == "round 1 strands traffic if {a} changes first: {sender} -> {a}, which is absent"
}

fn hurries<Node: Key + Copy + Owned + Shown>(stranger: Node, a: Node, b: Node) -> Bool {
  no_hops = Map<Node, Node>()
  migration = Migration<Node>.of_tables([a], no_hops, [b], no_hops) catch BadGraph(bad) {
    panic("{bad}")
  }

  rounds = migration.plan_urgent([b]) catch UnknownNode(slip) { panic("{slip}") }
  _ = migration.plan_urgent([stranger]) catch UnknownNode(slip) {
    return rounds == [[b, a]] and "{slip}" == "{stranger} isn't in the graphs"
  }

  false
}

fn main() -> u8 {
  is_right = turns_around<Int>(-1, Int.min_value(), Int.max_value())
    and turns_around<Text>("", " ", "é")
    and turns_around<(u32, u16)>((0, 0), (0, 1), (1, 0))
    and turns_around<Place>(:gateway, :rack(0), :rack(1))
    and turns_around<Port>(
      Port { device: "core", slot: 0 },
      Port { device: "edge", slot: 0 },
      Port { device: "edge", slot: 1 },
    )
  if is_right { 0 } else { 1 }
}
END

# A caller's own `must` line makes its release look harder at the package.
for rule in '' 'must only panic explicitly'; do
  { echo "$rule"; cat every_call.txt; } > src/main.stet
  stet check --fix
  stet release
  out/main
done

import reroute { Migration }

// Reads a graph such as "a>b b>gw".
pub fn hops(text: Str) -> Map<Text, Text> {
  var graph = Map<Text, Text>()
  for word in text.words() {
    (node, hop) = word.cut('>')
    graph[node] = hop else panic("each word of a test's graph has a >")
  }

  graph
}

pub fn migration(old_hops: Str, new_hops: Str) -> Migration<Text> {
  Migration<Text>("gw", hops(old_hops), hops(new_hops))
}

// Reads two graphs such as "p q | a>p b>q", which have their destinations before the bar.
pub fn tables(old_graph: Str, new_graph: Str) -> Migration<Text> {
  (old_destinations, old_hops) = read_table(old_graph)
  (new_destinations, new_hops) = read_table(new_graph)
  Migration<Text>.of_tables(old_destinations, old_hops, new_destinations, new_hops)
}

fn read_table(text: Str) -> (List<Text>, Map<Text, Text>) {
  (destinations, rest) = text.cut('|')
  (destinations.words().map(word => "{word}"), hops(rest else panic("a test's table has a |")))
}

pub fn verdict(change: Migration<Text>, rounds: [List<Text>]) -> Text {
  flaw = change.audit(rounds) else return "passed"
  "{flaw}"
}

pub fn refusal<Answer, Failure: Shown>(request: fn() -> Answer fails Failure) -> Text {
  _ = request() catch e { return "{e}" }
  "accepted"
}

import reroute { Migration }

// Reads a graph such as "a>b b>gw".
pub fn hops(text: Str) -> Map<Text, Text> {
  var graph = Map<Text, Text>()
  for word in text.words() {
    (node, hop) = word.cut('>')
    graph[node] = hop else panic("each word of a test's graph has a >")
  }

  graph
}

pub fn migration(old_hops: Str, new_hops: Str) -> Migration<Text> {
  Migration<Text>("gw", hops(old_hops), hops(new_hops))
}

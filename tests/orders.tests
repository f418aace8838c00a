// Applying matches in different orders, and comparing the graphs apart from fresh identifiers.

import graph_rewrite { Graph, Match, NodeId, Record, apply }

pub fn all_orders(count: Int) -> List<List<Int>> {
  if count == 0 { return [[]] }
  all_orders(count - 1)
    .flat_map(order => List.filled_by(count, at => order[..at] + [count - 1] + order[at..]))
}

// Describes a graph, with each fresh node named by the match that added it and not by its number.
pub fn shape(graph: Graph, order: [Int], records: [Record]) -> List<Text> {
  var names = Map<NodeId, Text>(), fresh_edges = Set<Text>(), lines = List<Text>()
  for id in graph.node_ids() { names[id] = "{id}" }
  for step, record in records {
    for at, id in record.added().nodes.keys() { names[id] = "node {at} of match {order[step]}" }
    for id, _ in record.added().edges { fresh_edges.add("{id}") }
  }

  for id in graph.node_ids() {
    lines.push("{names[id]}: {graph.label(id) else panic("it's listed")}")
  }

  for id in graph.edge_ids() {
    edge = graph.edge(id) else panic("it's listed")
    name: Text = if fresh_edges.has("{id}") { "fresh" } else { "{id}" }
    lines.push("{name}: {names[edge.from]} -{edge.label}-> {names[edge.to]}")
  }

  lines.sorted()
}

// Applies the matches one at a time, and returns none if one of them is refused.
pub fn shape_after(take graph: Graph, matches: [Match], order: [Int]) -> List<Text>? {
  var records = List<Record>()
  for at in order {
    records.push(apply(edit graph, matches[at]) catch _ { return none })
  }

  shape(graph, order, records)
}

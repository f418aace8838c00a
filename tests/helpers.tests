import graph_rewrite { EdgeId, Graph, NodeId }

pub fn n(number: Int) -> NodeId { NodeId { number } }

pub fn e(number: Int) -> EdgeId { EdgeId { number } }

// Makes a graph whose nodes and edges are numbered from 0, in the order that they're listed.
pub fn graph_of(labels: [Str], edges: [(Int, Str, Int)] = []) -> Graph {
  var graph = Graph.new()
  for label in labels { graph.add_node(label) }
  for (from, label, to) in edges { graph.add_edge(n(from), label, n(to)) }
  graph
}

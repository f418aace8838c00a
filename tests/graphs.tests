import graph_rewrite { Edge, EdgeId, Graph, NodeId }

test "a graph holds loops and parallel edges" {
  var graph = Graph.new()
  a = graph.add_node("task")
  b = graph.add_node("task")
  first = graph.add_edge(a, "next", b)
  second = graph.add_edge(a, "next", b)
  retry = graph.add_edge(b, "retry", b)
  expect graph.node_count() == 2 and graph.edge_count() == 3
  expect graph.label(a) == "task"
  expect graph.edge(second) == Edge { from: a, label: "next", to: b }
  expect graph.edges_at(b) == [first, second, retry]
  expect "{graph}" == "n0: task\nn1: task\ne0: n0 -next-> n1\ne1: n0 -next-> n1\ne2: n1 -retry-> n1"
}

test "a node can't be removed until its edges are" {
  var graph = Graph.new()
  a = graph.add_node("a")
  b = graph.add_node("b")
  edge = graph.add_edge(a, "x", b)
  expect graph.remove_node(a) fails :dangling(a, edge)
  expect graph.remove_node(b) fails :dangling(b, edge)
  graph.remove_edge(edge)
  graph.remove_node(a)
  expect graph.node_ids() == [b] and graph.edge_ids().is_empty()
}

test "an identifier that isn't in the graph is refused" {
  var graph = Graph.new()
  a = graph.add_node("a")
  gone = graph.add_node("b")
  graph.remove_node(gone)
  expect graph.add_edge(a, "x", gone) fails :missing_node(_)
  expect graph.add_edge(gone, "x", a) fails :missing_node(_)
  expect graph.remove_node(NodeId { number: -1 }) fails :missing_node(_)
  expect graph.remove_edge(EdgeId { number: 0 }) fails :missing_edge(_)
  expect graph.label(gone) is none and graph.edges_at(gone) is none
  expect graph.add_node("b") != gone
}

test "graphs are equal when their nodes and edges are" {
  var graph = Graph.new()
  a = graph.add_node("a")
  before = graph
  edge = graph.add_edge(a, "x", a)
  expect graph != before
  graph.remove_edge(edge)
  expect graph == before
}

test "a node's edges are listed oldest first, also after one is removed" {
  var graph = Graph.new()
  a = graph.add_node("a")
  edges = List.filled_by(3, _ => graph.add_edge(a, "x", a))
  graph.remove_edge(edges[0])
  expect graph.edges_at(a) == edges[1..]
}

import graph_rewrite { Rule, Sighting, check, find }

import ./helpers { bypass, circuit, e, graph_of, n, only_candidate }

test "a match with nothing in its way is safe" {
  found = only_candidate(circuit(), bypass())
  expect check(circuit(), found) is none
  expect find(circuit(), bypass()) == [found]
  expect found.deleted_nodes() == [n(1)] and found.deleted_edges() == [e(0), e(1)]
}

test "any other edge at a deleted node makes a match unsafe" {
  var graph = circuit()
  found = only_candidate(graph, bypass())
  (from, to) = each((0, 1), (1, 0), (1, 1))
  extra = graph.add_edge(n(from), each("wire", "note"), n(to))
  expect check(graph, found) == :dangling(n(1), extra)
  expect find(graph, bypass()).is_empty()
}

test "a forbidden arrangement is reported" {
  var graph = circuit()
  found = only_candidate(graph, bypass())
  graph.add_edge(n(2), "wire", n(0))
  expect check(graph, found) is none
  direct = graph.add_edge(n(0), "wire", n(2))
  expect check(graph, found) == :forbidden(Sighting { absent: 0, nodes: [], edges: [direct] })
  expect find(graph, bypass()).is_empty()
}

test "it takes all of one absent list to refuse a match, and none of the match itself" {
  rule = Rule.new(
    "sole owner",
    keep: [:node("a", "owner"), :node("b", "file"), :edge("a", "owns", "b")],
    absent: [[:edge("a", "owns", "b")], [:node("c", "owner"), :edge("c", "owns", "b")]],
  )

  var graph = graph_of(["owner", "file", "owner"], [(0, "owns", 1)])
  found = only_candidate(graph, rule)
  expect check(graph, found) is none
  rival = graph.add_edge(n(2), "owns", n(1))
  expect check(graph, found) == :forbidden(Sighting { absent: 1, nodes: [n(2)], edges: [rival] })
  expect check(graph, found).map(refusal => "{refusal}") == "the rule forbids node n2 with edge e1"
}

test "a match is checked against the graph as it is now" {
  var graph = circuit()
  found = only_candidate(graph, bypass())
  graph.remove_edge(e(1))
  expect check(graph, found) == :missing_edge(e(1))
  graph.remove_node(n(2))
  expect check(graph, found) == :missing_node(n(2))
}

test "a match isn't fooled by another graph that has the same identifiers" {
  found = only_candidate(circuit(), bypass())
  wires = [(0, "wire", 1), (1, "wire", 2)]
  labels = ["plug", "relay", "lamp"]
  expect check(graph_of(["plug", "fuse", "lamp"], wires), found) == :missing_node(n(1))
  for changed in [(2, "wire", 1), (0, "wire", 2), (0, "note", 1)] {
    expect check(graph_of(labels, [changed, wires[1]]), found) == :missing_edge(e(0))
  }
}

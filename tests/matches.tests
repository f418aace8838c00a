import graph_rewrite { Graph, Rule, UnknownName, find, find_candidates }

import ./helpers { graph_of, n }

fn candidates(graph: Graph, rule: Rule) -> List<Text> {
  find_candidates(graph, rule).map(found => "{found}")
}

fn link() -> Rule {
  Rule.new("link", keep: [:node("a", "task"), :any_node("b"), :edge("a", "next", "b")])
}

test "labels and directions have to agree" {
  graph = graph_of(["task", "gate"], [(0, "next", 1), (0, "skip", 1), (1, "next", 0)])
  expect candidates(graph, link()) == ["link(a=n0, b=n1, e0)"]
}

test "two names never stand for one node, and a loop only matches a loop" {
  graph = graph_of(["task", "task"], [(0, "next", 0), (1, "next", 0)])
  looped = Rule.new("loop", keep: [:any_node("a"), :any_edge("a", "a")])
  expect candidates(graph, link()) == ["link(a=n1, b=n0, e1)"]
  expect candidates(graph, looped) == ["loop(a=n0, e0)"]
}

test "parallel edges are told apart" {
  edge = (0, "next", 1)
  twice = Rule.new(
    "twice",
    keep: [:any_node("a"), :any_node("b"), :edge("a", "next", "b")],
    delete: [:edge("a", "next", "b")],
  )

  expect candidates(graph_of(["task", "task"], [edge]), twice).is_empty()
  expect candidates(graph_of(["task", "task"], [edge, edge]), twice)
    == ["twice(a=n0, b=n1, e0, e1)", "twice(a=n0, b=n1, e1, e0)"]
}

test "a rule that needs nothing has one match" {
  expect candidates(Graph.new(), Rule.new("start", add: [:node("a", "task")])) == ["start()"]
}

test "a search can be held to chosen nodes" {
  graph = graph_of(["task", "task", "gate"], [(0, "next", 1), (1, "next", 2)])
  [found] = find_candidates(graph, link(), at: [("b", n(2))]) else panic("there's one match")
  expect found.node("a") == n(1) and found.node("c") is none
  expect find_candidates(graph, link(), at: [("a", n(2))]).is_empty()
  expect find_candidates(graph, link(), at: [("a", n(9))]).is_empty()
  expect find_candidates(graph, link(), at: [("a", n(0)), ("a", n(1))]).is_empty()
  expect find_candidates(graph, link(), at: [("a", n(1)), ("b", n(1))]).is_empty()
  expect find_candidates(graph, link(), at: [("a", n(9)), ("c", n(0))]) fails UnknownName {
    rule: "link",
    name: "c",
  }
}

test "a name that the rule adds can't be held to a node" {
  sprout = Rule.new("sprout", add: [:node("a", "leaf")])
  expect find(graph_of(["leaf"]), sprout, at: [("a", n(0))]) fails UnknownName { name: "a", .. }
}

test "a limit ends a search that has a billion matches" {
  graph = graph_of(List.filled(1000, "task"))
  three = Rule.new("three", keep: [:any_node("a"), :any_node("b"), :any_node("c")])
  limit = each(0, 1, 5)
  expect find_candidates(graph, three, limit: limit).size == limit
  expect find(graph, three, limit: limit) == find_candidates(graph, three, limit: limit)
}

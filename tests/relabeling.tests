import graph_rewrite { Graph, NodeId, Piece, Record, Relabeling, Rule, apply, check, find, undo }

import ./helpers { e, graph_of, n, only_candidate, rename }

fn swap() -> Rule {
  Rule.new(
    "swap",
    keep: [
      :node_with("p", :variable("x")),
      :node_with("q", :variable("y")),
      :edge("p", "swap", "q"),
    ],
    relabel: [:node_with("p", :variable("y")), :node_with("q", :variable("x"))],
  )
}

test "two nodes swap labels and keep their edges, and swap back whatever edges they've gained" {
  edges = [(0, "swap", 1), (2, "on", 0)]
  var graph = graph_of(["left", "right", "note"], edges)
  found = only_candidate(graph, swap())
  record = apply(edit graph, found)
  expect graph == graph_of(["right", "left", "note"], edges)
  expect record.deleted() == Piece {} and record.added() == Piece {}
  expect record.relabeled() == [
    Relabeling { node: n(0), old_label: "left", new_label: "right" },
    Relabeling { node: n(1), old_label: "right", new_label: "left" },
  ]

  expect apply(edit graph, found) fails :missing_node(n(0))
  graph.add_edge(n(0), "extra", n(2))
  undo(edit graph, record)
  expect graph == graph_of(["left", "right", "note"], edges + [(0, "extra", 2)])
}

test "a search finds a node by its new label, and by its old one after an undo" {
  var graph = graph_of(["task"])
  task = Rule.new("task", keep: [:node("a", "task")])
  done = Rule.new("done", keep: [:node("a", "done")])
  record = apply(edit graph, only_candidate(graph, rename("done")))
  expect find(graph, task).is_empty() and find(graph, done).size == 1
  undo(edit graph, record)
  expect find(graph, task).size == 1 and find(graph, done).is_empty()
}

test "an old match needs the label of a node that it relabels, but not of any other any_node" {
  var graph = graph_of(["task"])
  renaming = only_candidate(graph, rename(each("task", "done", "filed")))
  looking = only_candidate(graph, Rule.new("look", keep: [:any_node("a")]))
  _ = apply(edit graph, only_candidate(graph, rename("done")))
  expect check(graph, renaming) == :missing_node(n(0))
  expect check(graph, looking) is none
}

test "giving a node the label that it has isn't a change, so its undo doesn't need the node" {
  var graph = graph_of(["task"])
  record = apply(edit graph, only_candidate(graph, rename("task")))
  expect record.relabeled().is_empty() and graph == graph_of(["task"])
  graph.remove_node(n(0))
  undo(edit graph, record)
  expect graph == Graph.new()
}

test "an undo is refused, and changes nothing, if a relabeled node has gone or changed again" {
  var graph = graph_of(["left", "right"], [(0, "swap", 1)])
  record = apply(edit graph, only_candidate(graph, swap()))
  graph.remove_edge(e(0))
  if each(false, true) {
    graph.remove_node(n(1))
  } else {
    _ = apply(edit graph, only_candidate(graph, rename("other"), at: [("a", n(1))]))
  }

  before = graph
  expect undo(edit graph, record) fails :missing_node(n(1))
  expect graph == before
}

test "a relabeling is undone once, even if the node gets the new label again" {
  var graph = graph_of(["task"])
  first = apply(edit graph, only_candidate(graph, rename("done")))
  undo(edit graph, first)
  expect undo(edit graph, first) fails :missing_node(n(0))
  _ = apply(edit graph, first.found)
  expect undo(edit graph, first) fails :already_undone
}

// Adds a "draft" n1 to a graph with a "task" n0, and relabels one of them there and back.
fn there_and_back(edit graph: Graph, node: NodeId) -> [Record; 3] {
  made = apply(edit graph, only_candidate(graph, Rule.new("make", add: [:node("a", "draft")])))
  label = copy graph.label(node) else panic("it's one of the two")
  there = apply(edit graph, only_candidate(graph, rename("final"), at: [("a", node)]))
  back = apply(edit graph, only_candidate(graph, rename(label), at: [("a", node)]))
  [made, there, back]
}

test "a record never comes to relabel a newer node that has the same identifier" {
  var graph = graph_of(["task"])
  [made, _, back] = there_and_back(edit graph, n(1))
  undo(edit graph, made)
  expect graph.add_node("draft") == n(2)
  expect undo(edit graph, back) fails :missing_node(n(1))
}

test "an undo still frees a node's identifier if only other nodes were relabeled" {
  var graph = graph_of(["task"])
  undo(edit graph, there_and_back(edit graph, n(0))[0])
  expect graph.add_node("draft") == n(1)
}

test "an undo frees a node's identifier once its relabelings have been undone" {
  var graph = graph_of(["task"])
  for record in reverse there_and_back(edit graph, n(1)) { undo(edit graph, record) }
  expect graph.add_node("draft") == n(1)
}

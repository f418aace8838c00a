// Each of these takes a moment if its work grows in step with the graph, and runs into a test's
// limit if it grows with the square.

import graph_rewrite { Graph, Rule, apply, check, find_candidates, run, undo }

import ./helpers { bypass, circuit, graph_of, n, only_candidate }

const size = 30_000

test "many relays between one plug and one lamp are checked quickly" {
  var graph = Graph.new()
  plug = graph.add_node("plug")
  lamp = graph.add_node("lamp")
  for _ in 0..size {
    relay = graph.add_node("relay")
    graph.add_edge(plug, "wire", relay)
    graph.add_edge(relay, "wire", lamp)
  }

  done = run(edit graph, [bypass()], size)
  expect done.ending == :finished and done.records.size == 1
}

test "a large folder is emptied quickly, while many others are locked" {
  var graph = Graph.new()
  folder = graph.add_node("folder")
  for _ in 0..size {
    graph.add_edge(folder, "has", graph.add_node("file"))
    graph.add_edge(graph.add_node("folder"), "locked by", graph.add_node("user"))
  }

  purge = Rule.new(
    "purge",
    keep: [:node("f", "folder")],
    delete: [:node("x", "file"), :edge("f", "has", "x")],
    absent: [[:any_node("u"), :edge("f", "locked by", "u")]],
  )

  done = run(edit graph, [purge], size)
  expect done.ending == :finished and done.records.size == size
}

test "each refusal at a relay with many lamps is explained quickly" {
  var graph = circuit()
  for _ in 0..4 * size { graph.add_edge(n(1), "wire", graph.add_node("lamp")) }
  candidates = find_candidates(graph, bypass())
  expect candidates.size == 4 * size + 1
  expect candidates.all(found => check(graph, found) is some(:dangling(_, _)))
}

type Deletion = by_hand | by_rule | by_undo

test "however a busy node is deleted, each refusal quickly names its oldest edge" {
  deletion = each(Deletion.all)
  var graph = graph_of(["other"])
  record = apply(edit graph, only_candidate(graph, Rule.new("make", add: [:node("h", "hub")])))
  found = only_candidate(graph, Rule.new("drop", delete: [:node("h", "hub")]))
  hub = n(1)
  edges = List.filled_by(4 * size, at => {
    (from, to) = [(hub, n(0)), (n(0), hub), (hub, hub)][at % 3]
    graph.add_edge(from, "wire", to)
  })

  for edge in edges {
    match deletion {
      :by_hand => expect graph.remove_node(hub) fails :dangling(hub, edge)
      :by_rule => expect apply(edit graph, found) fails :dangling(hub, edge)
      :by_undo => expect undo(edit graph, record) fails :dangling(hub, edge)
    }

    graph.remove_edge(edge)
  }
}

test "a long dead end is pruned quickly, from its newest step back to its oldest" {
  var graph =
    graph_of(List.filled(size + 1, "step"), List.filled_by(size, at => (at, "next", at + 1)))
  prune =
    Rule.new("prune", keep: [:any_node("a")], delete: [:any_node("b"), :edge("a", "next", "b")])
  done = run(edit graph, [prune], size)
  expect done.ending == :finished and graph.node_ids() == [n(0)]
}

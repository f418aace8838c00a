// Converting a large model's classes, unless something about the model forbids it. Each test takes
// a moment, and runs into a test's limit if each class has to read the whole model.

import graph_rewrite { Graph, Item, Rule, find, run }

import ./helpers { graph_of, n }

// A model n0, whose classes are n1 and on.
fn model_with(count: Size) -> Graph {
  graph_of(["model"] + List.filled(count, "class"), List.filled_by(count, at => (0, "has", at + 1)))
}

fn convert(unless: List<Item>) -> Rule {
  Rule.new(
    "convert",
    keep: [:node("m", "model"), :node("c", "class"), :edge("m", "has", "c")],
    absent: [unless],
    relabel: [:node("c", "table")],
  )
}

const lock: List<Item> = [
  :any_node("x"),
  :node("u", "user"),
  :edge("m", "has", "x"),
  :edge("x", "locked by", "u"),
]

test "a locked note only stops a conversion if it's in the model" {
  is_inside = each(false, true)
  var graph = model_with(20_000)
  note = graph.add_node("note")
  graph.add_edge(note, "locked by", graph.add_node("user"))
  if is_inside { graph.add_edge(n(0), "has", note) }
  expected = if is_inside { 0 } else { 20_000 }
  expect find(graph, convert(lock)).size == expected
  done = run(edit graph, [convert(lock)], 20_000)
  expect done.ending == :finished and done.records.size == expected
}

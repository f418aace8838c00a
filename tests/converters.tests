// Converting a large model's classes, unless something about the model forbids it. Each test takes
// a moment, and runs into a test's limit if each class has to read the whole model.

import graph_rewrite { Item, find, run }
import random

import ./helpers { Mode, convert, model_with, n, run_by }

const lock: List<Item> = [
  :any_node("x"),
  :node("u", "user"),
  :edge("m", "has", "x"),
  :edge("x", "locked by", "u"),
]

test "a locked note only stops a conversion if it's in the model" {
  is_inside = each(false, true)
  var graph = model_with(20_000)
  note = graph.add_node("note")
  graph.add_edge(note, "locked by", graph.add_node("user"))
  if is_inside { graph.add_edge(n(0), "has", note) }
  expected = if is_inside { 0 } else { 20_000 }
  expect find(graph, convert(lock)).size == expected
  done = run(edit graph, [convert(lock)], 20_000)
  expect done.ending == :finished and done.records.size == expected
}

// Which of a lock's two labels is also found all over the rest of the graph.
type Decoys = no_decoys | users | locks_by_others

test "a handful of locks stop a conversion just if one is in the model, however deep they are" {
  decoys = each(Decoys.all)
  depth = each(1..=3)
  is_inside = each(false, true)
  var rng = random.new(u64(100 * depth + 10 * Int(decoys) + Int(is_inside)))
  var graph = model_with(15_000)
  for _ in 0..16_000 {
    match decoys {
      :no_decoys => {}
      :users => graph.add_node("user")
      :locks_by_others => graph.add_edge(graph.add_node("note"), "locked by", graph.add_node("job"))
    }
  }

  // The locked node is at the end of a path from the model, whose later edges go either way.
  goes_out = List.filled_by(depth, at => at == 0 or rng.below(2) == 0)
  var items: List<Item> = [:node("u", "user"), :edge("x{depth - 1}", "locked by", "u")]
  for at, is_outward in goes_out {
    near: Text = if at == 0 { "m" } else { "x{at - 1}" }
    items.push(:any_node("x{at}"))
    items.push(if is_outward { :edge(near, "has", "x{at}") } else { :edge("x{at}", "has", near) })
  }

  rng.shuffle(edit items)
  for left in reverse 0..=rng.below(5) {
    var end = if is_inside and left == 0 { n(0) } else { graph.add_node("folder") }
    for is_outward in goes_out {
      next = graph.add_node("note")
      if is_outward { graph.add_edge(end, "has", next) } else { graph.add_edge(next, "has", end) }
      end = next
    }

    graph.add_edge(end, "locked by", graph.add_node("user"))
  }

  done = run_by(Mode.all[rng.below(2)], edit graph, [convert(items)], 15_000)
  expect done.ending == :finished and done.records.size == if is_inside { 0 } else { 15_000 }
}

test "a great many locks elsewhere don't hide one on a model's first classes" {
  var graph = model_with(20_000)
  for _ in 0..15_000 {
    graph.add_edge(graph.add_node("note"), "locked by", graph.add_node("user"))
  }

  for at in 1..=2 { graph.add_edge(n(at), "locked by", graph.add_node("user")) }
  expect find(graph, convert(lock)).is_empty()
}

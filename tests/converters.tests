// Converting a large model's classes, unless something about the model forbids it. Each test takes
// a moment, and runs into a test's limit if each class has to read the whole model.

import graph_rewrite { Graph, Item, Rule, find, find_batch, run, run_in_batches }
import random

import ./helpers { Mode, graph_of, n, run_by }

// A model n0, whose classes are n1 and on.
fn model_with(count: Size) -> Graph {
  graph_of(["model"] + List.filled(count, "class"), List.filled_by(count, at => (0, "has", at + 1)))
}

fn convert(unless: List<Item>) -> Rule {
  Rule.new(
    "convert",
    keep: [:node("m", "model"), :node("c", "class"), :edge("m", "has", "c")],
    absent: [unless],
    relabel: [:node("c", "table")],
  )
}

const lock: List<Item> = [
  :any_node("x"),
  :node("u", "user"),
  :edge("m", "has", "x"),
  :edge("x", "locked by", "u"),
]

test "a locked note only stops a conversion if it's in the model" {
  is_inside = each(false, true)
  var graph = model_with(20_000)
  note = graph.add_node("note")
  graph.add_edge(note, "locked by", graph.add_node("user"))
  if is_inside { graph.add_edge(n(0), "has", note) }
  expected = if is_inside { 0 } else { 20_000 }
  expect find(graph, convert(lock)).size == expected
  done = run(edit graph, [convert(lock)], 20_000)
  expect done.ending == :finished and done.records.size == expected
}

// Which of a lock's two labels is also found all over the rest of the graph.
type Decoys = no_decoys | users | locks_by_others

test "a handful of locks stop a conversion just if one is in the model, however deep they are" {
  decoys = each(Decoys.all)
  depth = each(1..=3)
  is_inside = each(false, true)
  var rng = random.new(u64(100 * depth + 10 * Int(decoys) + Int(is_inside)))
  var graph = model_with(15_000)
  for _ in 0..16_000 {
    match decoys {
      :no_decoys => {}
      :users => graph.add_node("user")
      :locks_by_others => graph.add_edge(graph.add_node("note"), "locked by", graph.add_node("job"))
    }
  }

  // The locked node is at the end of a path from the model, whose later edges go either way.
  goes_out = List.filled_by(depth, at => at == 0 or rng.below(2) == 0)
  var items: List<Item> = [:node("u", "user"), :edge("x{depth - 1}", "locked by", "u")]
  for at, is_outward in goes_out {
    near: Text = if at == 0 { "m" } else { "x{at - 1}" }
    items.push(:any_node("x{at}"))
    items.push(if is_outward { :edge(near, "has", "x{at}") } else { :edge("x{at}", "has", near) })
  }

  rng.shuffle(edit items)
  for left in reverse 0..=rng.below(5) {
    var end = if is_inside and left == 0 { n(0) } else { graph.add_node("folder") }
    for is_outward in goes_out {
      next = graph.add_node("note")
      if is_outward { graph.add_edge(end, "has", next) } else { graph.add_edge(next, "has", end) }
      end = next
    }

    graph.add_edge(end, "locked by", graph.add_node("user"))
  }

  done = run_by(Mode.all[rng.below(2)], edit graph, [convert(items)], 15_000)
  expect done.ending == :finished and done.records.size == if is_inside { 0 } else { 15_000 }
}

test "a great many locks elsewhere don't hide one on a model's first classes" {
  var graph = model_with(20_000)
  for _ in 0..15_000 {
    graph.add_edge(graph.add_node("note"), "locked by", graph.add_node("user"))
  }

  for at in 1..=2 { graph.add_edge(n(at), "locked by", graph.add_node("user")) }
  expect find(graph, convert(lock)).is_empty()
}

fn half_broken_model(count: Size) -> Graph {
  var graph = model_with(count)
  for _ in 0..count { graph.add_edge(n(0), "has", graph.add_node("broken")) }
  graph
}

test "a batch converts a model's classes, and leaves its errors for the next" {
  var graph = half_broken_model(30_000)
  report = Rule.new(
    "report",
    keep: [:node("m", "model"), :node("b", "broken")],
    delete: [:edge("m", "has", "b")],
    add: [:edge("m", "error", "b")],
  )

  rules = [convert([:any_node("x"), :edge("m", "error", "x")]), report]
  batch = find_batch(graph, rules)
  expect batch.size == 30_000 and batch == find(graph, rules[0])
  done = run_in_batches(edit graph, rules, 100_000)
  expect done.ending == :finished and done.records.size == 60_000
  expect graph.node_ids().count(id => graph.label(id) == "table") == 30_000
  expect graph.edge_ids().count(id => graph.edge(id)?.label == "error") == 30_000
}

// What a later rule does about each broken node.
type Report = adds_an_edge | adds_a_loop | adds_a_node | adds_a_node_and_edge | relabels

// Returns the rule, and one of what it leaves behind, with this name for any further node.
fn reporting(report: Report, x: Text) -> (Rule, List<Item>) {
  keep: List<Item> = [:node("m", "model"), :node(x, "broken"), :edge("m", "has", x)]
  (node, edge) = (Item.node(x, "error"), Item.edge("m", "error", x))
  looped = Item.edge("m", "error", "m")
  match report {
    :adds_an_edge => (Rule.new("report", keep, add: [edge]), [:any_node(x), edge])
    :adds_a_loop => (Rule.new("report", keep, add: [looped]), [looped])
    :adds_a_node => (Rule.new("report", keep, add: [:node("new", "error")]), [node])
    :adds_a_node_and_edge => (
      Rule.new("report", keep, add: [:node("new", "error"), :edge("m", "error", "new")]),
      [node, edge],
    )
    :relabels => (Rule.new("report", keep, relabel: [node]), [node, :edge("m", "has", x)])
  }
}

test "whatever a later rule adds, a batch has all the earlier matches, and just what they allow" {
  report = each(Report.all)
  tolerated = each(0, 2)
  graph = half_broken_model(20_000)
  first =
    convert(List.filled_by(tolerated + 1, at => "x{at}").flat_map(x => reporting(report, x).1))
  batch = find_batch(graph, [first, reporting(report, "b").0])
  expect batch.size == 20_000 + tolerated and batch[..20_000] == find(graph, first)
}

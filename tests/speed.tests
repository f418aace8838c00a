// Each of these takes a moment if its work grows in step with the graph, and runs into a test's
// limit if it grows with the square.

import graph_rewrite { Graph, Item, NodeId, Rule }
import graph_rewrite { apply, check, find_candidates, run, undo, undo_all }
import random

import ./helpers { Mode, bypass, circuit, finish, graph_of, n, only_candidate, run_by, spread }

const size = 30_000

test "many relays between one plug and one lamp are checked quickly" {
  var graph = Graph.new()
  plug = graph.add_node("plug")
  lamp = graph.add_node("lamp")
  for _ in 0..size {
    relay = graph.add_node("relay")
    graph.add_edge(plug, "wire", relay)
    graph.add_edge(relay, "wire", lamp)
  }

  done = run(edit graph, [bypass()], size)
  expect done.ending == :finished and done.records.size == 1
}

test "a large folder is emptied quickly, while many others are locked" {
  var graph = Graph.new()
  folder = graph.add_node("folder")
  for _ in 0..size {
    graph.add_edge(folder, "has", graph.add_node("file"))
    graph.add_edge(graph.add_node("folder"), "locked by", graph.add_node("user"))
  }

  purge = Rule.new(
    "purge",
    keep: [:node("f", "folder")],
    delete: [:node("x", "file"), :edge("f", "has", "x")],
    absent: [[:any_node("u"), :edge("f", "locked by", "u")]],
  )

  done = run(edit graph, [purge], size)
  expect done.ending == :finished and done.records.size == size
}

test "each refusal at a relay with many lamps is explained quickly" {
  var graph = circuit()
  for _ in 0..4 * size { graph.add_edge(n(1), "wire", graph.add_node("lamp")) }
  candidates = find_candidates(graph, bypass())
  expect candidates.size == 4 * size + 1
  expect candidates.all(found => check(graph, found) is some(:dangling(_, _)))
}

type Deletion = by_hand | by_rule | by_undo

test "however a busy node is deleted, each refusal quickly names its oldest edge" {
  deletion = each(Deletion.all)
  var graph = graph_of(["other"])
  record = apply(edit graph, only_candidate(graph, Rule.new("make", add: [:node("h", "hub")])))
  found = only_candidate(graph, Rule.new("drop", delete: [:node("h", "hub")]))
  hub = n(1)
  edges = List.filled_by(4 * size, at => {
    (from, to) = [(hub, n(0)), (n(0), hub), (hub, hub)][at % 3]
    graph.add_edge(from, "wire", to)
  })

  for edge in edges {
    match deletion {
      :by_hand => expect graph.remove_node(hub) fails :dangling(hub, edge)
      :by_rule => expect apply(edit graph, found) fails :dangling(hub, edge)
      :by_undo => expect undo(edit graph, record) fails :dangling(hub, edge)
    }

    graph.remove_edge(edge)
  }
}

test "a long dead end is pruned quickly, from its newest step back to its oldest" {
  var graph =
    graph_of(List.filled(size + 1, "step"), List.filled_by(size, at => (at, "next", at + 1)))
  prune =
    Rule.new("prune", keep: [:any_node("a")], delete: [:any_node("b"), :edge("a", "next", "b")])
  done = run(edit graph, [prune], size)
  expect done.ending == :finished and graph.node_ids() == [n(0)]
}

// How a step at task `b` makes one possible at the task `a` before it.
type Cascade = frees_a_node | lifts_a_ban | adds_a_mark

fn cascading_rule(cascade: Cascade, has_hub: Bool) -> Rule {
  var a: List<Item> = [:node("a", "task")]
  var b: List<Item> = [:node("b", "task"), :edge("a", "next", "b")]
  if has_hub {
    a.extend([:node("p", "project"), :edge("p", "has", "a")])
    b.push(:edge("p", "has", "b"))
  }

  (mark_a, mark_b) = (Item.edge("a", "mark", "a"), Item.edge("b", "mark", "b"))
  match cascade {
    :frees_a_node => Rule.new("prune", keep: a, delete: b)
    :lifts_a_ban => Rule.new("unmark", keep: a + b, delete: [mark_a], absent: [[mark_b]])
    :adds_a_mark => Rule.new("mark", keep: a + b + [mark_b], add: [mark_a], absent: [[mark_a]])
  }
}

test "a run follows any cascade quickly, in whatever order its path was drawn" {
  cascade = each(Cascade.all)
  has_hub = each(false, true)
  var graph = Graph.new(), rng = random.new(1)
  project = graph.add_node("project")
  var tasks = List.filled_by(size + 1, _ => graph.add_node("task"))
  var links = List.filled_by(size, at => at)
  rng.shuffle(edit tasks)
  rng.shuffle(edit links)
  for at in links { graph.add_edge(tasks[at], "next", tasks[at + 1]) }
  for at, task in tasks {
    if has_hub { graph.add_edge(project, "has", task) }
    is_marked = if at == size { cascade == :adds_a_mark } else { cascade == :lifts_a_ban }
    if is_marked { graph.add_edge(task, "mark", task) }

    // These keep a search from finding the next step by a rare label.
    other = graph.add_node("other")
    graph.add_edge(other, "mark", other)
  }

  done = run(edit graph, [cascading_rule(cascade, has_hub)], size)
  expect done.ending == :finished
  expect done.records.map(record => record.node("a"))
    == tasks[..size].reversed().map(task => some(task))
}

// Adds a node, with a "name" edge to a node of its own.
fn add_named(edit graph: Graph, label: Text, name: Text) -> NodeId {
  node = graph.add_node(label)
  graph.add_edge(node, "name", graph.add_node(name))
  node
}

test "references are resolved quickly by their names, even if they're all in one model" {
  has_hub = each(false, true)
  var graph = Graph.new()
  classes = List.filled_by(10_000, at => add_named(edit graph, "class", "C{at}"))
  refs = List.filled_by(10_000, at => add_named(edit graph, "ref", "C{at}"))
  var keep: List<Item> = [
    :node("c", "class"),
    :node_with("m", :variable("x")),
    :edge("c", "name", "m"),
    :node("r", "ref"),
  ]
  if has_hub {
    model = graph.add_node("model")
    for id in classes + refs { graph.add_edge(model, "has", id) }
    keep.extend([:node("h", "model"), :edge("h", "has", "c"), :edge("h", "has", "r")])
  }

  resolve = Rule.new(
    "resolve",
    keep: keep,
    delete: [:node_with("k", :variable("x")), :edge("r", "name", "k")],
    add: [:edge("r", "to", "c")],
  )
  start = graph
  done = run_by(each(Mode.all), edit graph, [resolve], 100_000)
  expect done.ending == :finished and done.records.size == 10_000
  links = graph.edge_ids().filter_map(id => graph.edge(id)).filter(edge => edge.label == "to")
  expect links.map(edge => (edge.from, edge.to)).sorted()
    == List.filled_by(10_000, at => (refs[at], classes[at]))
  undo_all(edit graph, done.records)
  expect graph == start
}

test "a model's classes quickly get tables, unless it has one of that name" {
  var graph = graph_of(["model"])
  for at in 0..10_000 {
    graph.add_edge(n(0), "has", add_named(edit graph, "class", "C{at / 2}"))
  }

  its_table: List<Item> = [
    :node("t", "table"),
    :edge("h", "has", "t"),
    :node_with("k", :joined([:variable("x"), :text("_table")])),
    :edge("t", "name", "k"),
  ]

  convert = Rule.new(
    "convert",
    keep: [
      :node("h", "model"),
      :node("c", "class"),
      :node_with("m", :variable("x")),
      :edge("h", "has", "c"),
      :edge("c", "name", "m"),
    ],
    add: its_table,
    absent: [its_table],
  )

  done = run_by(each(Mode.all), edit graph, [convert], 100_000)
  expect done.ending == :finished and done.records.size == 5000
}

test "a label spreads quickly along a path, from its newest node to its oldest" {
  wires = List.filled_by(9999, at => (at + 1, "wire", at))
  start = graph_of(List.filled(9999, "off") + ["on"], wires)
  var graph = copy start
  done = run(edit graph, [spread()], 100_000)
  expect done.ending == :finished and done.records.size == 9999
  expect graph == graph_of(List.filled(10_000, "on"), wires)
  undo_all(edit graph, done.records)
  expect graph == start
}

test "half of a great many tasks are selected, and are quickly done" {
  var graph = graph_of(List.filled(100_000, "task"))
  evens = List.filled_by(50_000, at => n(2 * at))
  done = run_by(each(Mode.all), edit graph, [finish()], 100_000, within: evens)
  expect done.ending == :finished and done.records.size == 50_000
  expect graph == graph_of(List.filled_by(100_000, at => if at % 2 == 0 { "done" } else { "task" }))
}

test "a small selection doesn't pay for the rest of the graph, even if it has a hub" {
  mode = each(Mode.all)
  var graph =
    graph_of(["folder"] + List.filled(size, "file"), List.filled_by(size, at => (0, "has", at + 1)))
  purge = Rule.new("purge", keep: [:node("f", "folder")], delete: [
    :node("x", "file"),
    :edge("f", "has", "x"),
  ])
  for at in reverse 1..=size {
    done = run_by(mode, edit graph, [purge], 10, within: [n(0), n(at)])
    expect done.ending == :finished and done.records.size == 1
  }
}

// Lists in `absent` that repeat one part. Each test takes a moment if the parts are counted, and
// runs into a test's limit if they're tried in every order or every combination.

import graph_rewrite { Conflict, Graph, Item, Rule }
import graph_rewrite { apply_batch, check, conflicts, find, run, run_in_batches, undo_all }

import ./helpers { graph_of, n, only_candidate }

fn ports(count: Size) -> List<Item> {
  var items = List<Item>()
  for at in 0..count {
    items.extend([:node("p{at}", "port"), :edge("s", "has", "p{at}")])
  }

  items
}

fn grow(cap: Size) -> Rule {
  Rule.new(
    "grow",
    keep: [:node("s", "switch")],
    add: [:node("new", "port"), :edge("s", "has", "new")],
    absent: [ports(cap)],
  )
}

// A switch n0, whose ports are n1 and on.
fn switch_with(count: Size) -> Graph {
  var graph = graph_of(["switch"])
  for _ in 0..count { graph.add_edge(n(0), "has", graph.add_node("port")) }
  graph
}

test "a switch can grow until it has 48 ports" {
  expect find(switch_with(47), grow(48)).size == 1
  full = switch_with(each(48, 60))
  expect find(full, grow(48)).is_empty()
  expect check(full, only_candidate(full, grow(48))) is some(:forbidden(_))
}

test "a port counts once however many edges it has, and a fan doesn't count" {
  var graph = switch_with(47)
  for port in 1..=47 { graph.add_edge(n(0), "has", n(port)) }
  for _ in 0..20 { graph.add_edge(n(0), "has", graph.add_node("fan")) }
  expect find(graph, grow(48)).size == 1
}

test "a run fills a switch and stops" {
  var graph = switch_with(0)
  done = if each(false, true) {
    run_in_batches(edit graph, [grow(48)], 1000)
  } else {
    run(edit graph, [grow(48)], 1000)
  }

  expect done.ending == :finished and done.records.size == 48 and graph == switch_with(48)
  undo_all(edit graph, done.records)
  expect graph == switch_with(0)
}

test "a batch may fill a switch, but not take it past its cap" {
  var graph = switch_with(46)
  found = only_candidate(graph, grow(48))
  expect conflicts(graph, [found, found, found]) == [
    Conflict { blocked: 0, by: [1, 2], cause: :adds_forbidden(0) },
    Conflict { blocked: 1, by: [0, 2], cause: :adds_forbidden(0) },
    Conflict { blocked: 2, by: [0, 1], cause: :adds_forbidden(0) },
  ]

  expect apply_batch(edit graph, [found, found, found]) fails Conflict { .. }
  expect graph == switch_with(46)
  expect conflicts(graph, [found, found]).is_empty()
  _ = apply_batch(edit graph, [found, found])
  expect graph == switch_with(48)
}

test "a cap on parallel wires only counts those that go its way" {
  wire = Item.edge("a", "wire", "b")
  rule = Rule.new("wire", keep: [:node("a", "plug"), :node("b", "lamp")], add: [wire], absent: [
    List.filled(24, wire),
  ])

  var graph =
    graph_of(["plug", "lamp"], List.filled(3, (0, "wire", 1)) + List.filled(30, (1, "wire", 0)))
  done = run(edit graph, [rule], 1000)
  expect done.ending == :finished and done.records.size == 21
}

// Batches with a limit, where many of the matches forbid each other.

import graph_rewrite { Graph, Item, Rule, conflicts, find, find_batch, run_in_batches }
import random

import ./helpers { add_switch, graph_of, n }
import ./worlds { random_bit_part, random_graph, random_shape }

fn uplink() -> Rule {
  Rule.new(
    "uplink",
    keep: [:node("s", "switch"), :node("p", "port"), :edge("s", "has", "p")],
    add: [:edge("s", "uplink", "p")],
    absent: [[:edge("s", "uplink", "p")], [:any_node("q"), :edge("s", "uplink", "q")]],
  )
}

fn switches(count: Size) -> Graph {
  var graph = Graph.new()
  for _ in 0..count { add_switch(edit graph, 48) }
  graph
}

test "a batch has an uplink for each switch, up to its limit" {
  limit = each(0, 1, 4, 10, 11)
  batch = find_batch(switches(10), [uplink()], limit)
  expect batch.size == min(limit, 10)
  expect Set.of(batch.filter_map(found => found.node("s"))).size == batch.size
}

test "a run whose limit is just enough gives each switch one uplink" {
  var graph = switches(10_000)
  done = run_in_batches(edit graph, [uplink()], 10_000)
  expect done.ending == :finished and done.records.size == 10_000
  uplinks = graph.edge_ids().filter_map(id => graph.edge(id)).filter(edge => edge.label == "uplink")
  expect uplinks.map(edge => edge.from).sorted() == List.filled_by(10_000, at => n(49 * at))
}

test "a batch only falls short of its limit if it's as large as the batch with no limit" {
  has_caps = each(false, true)
  var trimmed = 0
  for seed in 0..500 {
    var rng = random.new(u64(seed))
    shape = random_shape(edit rng)
    graph = if has_caps { shape.random_hub(edit rng) } else { random_graph(edit rng) }
    rules = List.filled_by(5, _ => {
      if has_caps { shape.random_rule(edit rng).rule() } else { random_bit_part(edit rng).rule() }
    })

    most = find_batch(graph, rules).size
    if rules.sum(rule => find(graph, rule).size) > most + 10 { trimmed += 1 }
    for limit in [2, rng.below(most + 1), most, most + 1] {
      batch = find_batch(graph, rules, limit)
      expect min(limit, most) <= batch.size <= limit
      expect conflicts(graph, batch).is_empty()
    }
  }

  expect trimmed > 50
}

test "a small limit doesn't pay for the rest of a large graph" {
  graph = switches(2000)
  for _ in 0..500 { expect find_batch(graph, [uplink()], limit: 5).size == 5 }
}

test "a small limit ends a search among billions of matches that forbid each other" {
  graph = graph_of(List.filled(100_000, "person"))
  keep: List<Item> = [:any_node("a"), :any_node("b")]
  pair = Rule.new("pair", keep, add: [:edge("a", "with", "b"), :edge("b", "with", "a")], absent: [
    [:edge("a", "with", "b")],
    [:any_node("x"), :edge("b", "with", "x")],
    [:any_node("x"), :edge("a", "with", "x")],
  ])

  once = Rule.new("once", keep, add: [:node("f", "flag")], absent: [[:node("f", "flag")]])
  expect find_batch(graph, [pair], limit: 50).size == 50
  expect find_batch(graph, [once], limit: 50).size == 1
  wary = Rule.new("wary", absent: [[:node("f", "flag")]])
  eager = Rule.new("eager", keep, add: [:node("f", "flag")])
  expect find_batch(graph, [wary, eager], limit: 50).size == 1
}

test "matches that only a left-out one forbids don't end their rule's search" {
  graph = graph_of(List.filled(100, "person"))
  wary = Rule.new("wary", absent: [[:node("f", "flag")], [:node("n", "note")]])
  eager = Rule.new("eager", keep: [:any_node("a")], add: [:node("f", "flag")])
  batch = find_batch(graph, [Rule.new("note", add: [:node("n", "note")]), wary, eager])
  expect batch[0].rule.name == "note" and batch[batch.size - 1].node("a") == n(99)
}

test "a match that takes a long search isn't looked at again for every few that it keeps out" {
  var graph = graph_of(List.filled(200, "person"))
  add_switch(edit graph, 20_000)
  for _ in 0..20_000 {
    graph.add_edge(graph.add_node("plug"), "cable", graph.add_node("lamp"))
  }

  wary = Rule.new("wary", keep: [:node("s", "switch")], absent: [
    [:any_node("p"), :any_node("q"), :edge("s", "has", "p"), :edge("p", "cable", "q")],
    [:node("f", "flag")],
  ])

  keep: List<Item> = [:node("a", "person"), :node("b", "person")]
  eager = Rule.new("eager", keep, add: [:node("f", "flag"), :edge("a", "with", "b")])
  expect find_batch(graph, [wary, eager], limit: 10).size == 1
}

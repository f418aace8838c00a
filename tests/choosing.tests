// Which matches `find_batch` chooses. choosing_speed.tests and choosing_memory.tests have what
// that costs.

import graph_rewrite { Graph, Item, Rule, apply_batch, conflicts, find, find_batch, run_in_batches }
import random

import ./helpers {
  graph_of, mark, n, name_pair, review, switches, teams, two_named, uplink, x_and_y,
}
import ./orders { all_orders, shape_after }
import ./worlds { RuleKind, random_bit_part, random_graph, random_rule, random_shape, rule_of_kind }

fn chosen(graph: Graph, rules: [Rule]) -> List<Text> {
  find_batch(graph, rules).map(found => found.rule.name)
}

test "a batch prefers the earlier rules, and leaves out no more than one of a trio" {
  graph = graph_of(["task"])
  wary = mark("c", unless: ["a", "b"])
  drop = Rule.new("drop", delete: [:any_node("t")])
  expect chosen(graph, [mark("a"), mark("b"), wary]) == ["a", "b"]
  expect chosen(graph, [wary, mark("a"), mark("b")]) == ["c", "a"]
  expect chosen(graph, [mark("a"), drop, mark("b")]) == ["a", "b"]
  expect chosen(graph, [drop, mark("a")]) == ["drop"]
}

test "a match that's left out of a batch doesn't keep another out" {
  rules = [mark("a", unless: ["b"]), mark("b"), mark("c", unless: ["b"])]
  expect chosen(graph_of(["task"]), rules) == ["a", "c"]
}

test "matches that only a left-out one forbids don't end their rule's search" {
  graph = graph_of(List.filled(100, "person"))
  wary = Rule.new("wary", absent: [[:node("f", "flag")], [:node("n", "note")]])
  eager = Rule.new("eager", keep: [:any_node("a")], add: [:node("f", "flag")])
  batch = find_batch(graph, [Rule.new("note", add: [:node("n", "note")]), wary, eager])
  expect batch[0].rule.name == "note" and batch[batch.size - 1].node("a") == n(99)
}

test "a batch has every match when they don't conflict, up to its limit" {
  graph = graph_of(List.filled(50, "task"))
  rules = [mark("a", unless: ["a"])]
  expect find_batch(graph, rules).size == 50
  limit = each(0, 1, 49)
  expect find_batch(graph, rules, limit).size == limit
}

test "a batch has an uplink for each switch, up to its limit" {
  limit = each(0, 1, 4, 10, 11)
  batch = find_batch(switches(10), [uplink()], limit)
  expect batch.size == min(limit, 10)
  expect Set.of(batch.filter_map(found => found.node("s"))).size == batch.size
}

test "a run gives a small team three reviews, and finishes" {
  var graph = teams(1, 30)
  done = run_in_batches(edit graph, [review()], 10)
  expect done.ending == :finished and done.records.size == 3
}

test "a batch has a pair for each name, where the names are what keeps pairs out" {
  var graph = graph_of(List.filled(49, "Ann") + ["Bo"])
  batch = find_batch(graph, [name_pair()], if each(false, true) { 10 } else { none })
  expect apply_batch(edit graph, batch).flat_map(record => record.added().nodes.values())
    == ["Ann/Ann", "Ann/Bo", "Bo/Ann"]
}

test "a batch has a match for each label of a variable that matters, beside one that doesn't" {
  matters = each("x", "y")
  graph = graph_of(List.filled(each(9, 60), "Ann") + ["Bo", "Cy"])
  badge = Item.node_with("badge", :joined([:variable(matters), :text("'s badge")]))
  award = Rule.new("award", two_named, add: [badge, :node_with("id", x_and_y)], absent: [[badge]])
  expect find_batch(graph, [award], limit: 10).map(found => found.variables[matters])
    == ["Ann", "Bo", "Cy"]
}

test "a batch that's found works in every order, and is only empty if no rule applies" {
  kind = each(RuleKind.blind, :blind_varied)
  var trimmed = 0
  for seed in 0..3000 {
    var rng = random.new(u64(seed))
    graph = random_graph(edit rng)
    rules = List.filled_by(3, at => rule_of_kind(edit rng, kind, graph, "rule {at}").rule())
    safe = rules.flat_map(rule => find(graph, rule))
    whole = find_batch(graph, rules)
    expect whole.first() == safe.first() and whole.all(found => safe.has(found))
    expect conflicts(graph, whole).is_empty()
    if conflicts(graph, safe).is_empty() { expect whole == safe } else { trimmed += 1 }

    batch = find_batch(graph, rules, limit: 4)
    shapes = all_orders(batch.size).map(order => shape_after(copy graph, batch, order))
    expect batch.first() == safe.first()
    expect shapes.all(other => other is not none and other == shapes[0])
  }

  expect trimmed > 200
}

test "a batch only falls short of its limit if it's as large as the batch with no limit" {
  has_caps = each(false, true)
  var trimmed = 0
  for seed in 0..500 {
    var rng = random.new(u64(seed))
    shape = random_shape(edit rng)
    graph = if has_caps { shape.random_hub(edit rng) } else { random_graph(edit rng) }
    rules = List.filled_by(5, _ => {
      if has_caps { shape.random_rule(edit rng).rule() } else { random_bit_part(edit rng).rule() }
    })

    most = find_batch(graph, rules).size
    if rules.sum(rule => find(graph, rule).size) > most + 10 { trimmed += 1 }
    for limit in [2, rng.below(most + 1), most, most + 1] {
      batch = find_batch(graph, rules, limit)
      expect min(limit, most) <= batch.size <= limit
      expect conflicts(graph, batch).is_empty()
    }
  }

  expect trimmed > 50
}

test "with variables too, a batch has no conflicts, and is only short if no limit would give more" {
  set_time_limit(120s)
  var trimmed = 0
  for seed in 0..1000 {
    var rng = random.new(u64(seed))
    graph = random_graph(edit rng, max_edges: 10, max_nodes: 16)
    rules = List.filled_by(5, at => random_rule(edit rng, "rule {at}").varied(edit rng).rule())
    most = find_batch(graph, rules).size
    if rules.sum(rule => find(graph, rule).size) > most + 50 { trimmed += 1 }
    for limit in [rng.below(most + 1), most, most + 1] {
      batch = find_batch(graph, rules, limit)
      expect min(limit, most) <= batch.size <= limit
      expect conflicts(graph, batch).is_empty()
    }
  }

  expect trimmed > 50
}

// Applying a batch, which gives one graph in every order.

import graph_rewrite { Conflict, Graph, Match, Record, RefusedAt, Rule }
import graph_rewrite { apply, apply_batch, check, conflicts, find, find_batch, undo, undo_all }
import random { Rng }

import ./helpers { e, graph_of, mark, n, only_candidate }
import ./orders { all_orders, shape, shape_after }
import ./worlds { RuleKind, random_graph, rule_of_kind, traced_rule }

test "a batch with a conflict or an unsafe match changes nothing" {
  var graph = graph_of(["task"])
  matches =
    [mark("a"), mark("b"), mark("c", unless: ["a", "b"])].map(rule => only_candidate(graph, rule))
  expect apply_batch(edit graph, matches) fails Conflict {
    blocked: 2,
    by: [0, 1],
    cause: :adds_forbidden(0),
  }

  expect graph == graph_of(["task"])

  expect apply_batch(edit graph, matches[..2]).size == 2
  expect apply_batch(edit graph, matches) fails RefusedAt { position: 2, .. }
  expect graph == graph_of(["task"], [(0, "a", 0), (0, "b", 0)])
}

test "a batch is undone as a whole or not at all" {
  var graph = Graph.new()
  sprout = only_candidate(graph, Rule.new("sprout", add: [:node("a", "leaf")]))
  records = apply_batch(edit graph, [sprout, sprout])
  graph.add_edge(n(0), "note", n(0))
  before = graph
  expect undo_all(edit graph, records) fails RefusedAt {
    position: 0,
    refusal: :dangling(n(0), e(0)),
  }

  expect graph == before
  graph.remove_edge(e(0))
  undo_all(edit graph, records)
  expect graph == Graph.new()
}

const blind_kinds: List<RuleKind> = [:blind, :blind_varied]
const traced_kinds: List<RuleKind> = [:traced, :traced_varied]

fn random_matches(edit rng: Rng, kind: RuleKind, graph: Graph) -> List<Match> {
  var matches = List<Match>()
  for at in 0..6 {
    safe = find(graph, rule_of_kind(edit rng, kind, graph, "rule {at}").rule())
    if rng.choice(safe) is some(found) { matches.push(found) }
  }

  matches.truncate(4)
  matches
}

test "there are no conflicts exactly when every order works, and then all give one graph" {
  kind = each(blind_kinds)
  var independent = 0, joint = 0
  for seed in 0..4000 {
    var rng = random.new(u64(seed))
    graph = random_graph(edit rng)
    matches = random_matches(edit rng, kind, graph)
    reported = conflicts(graph, matches)
    shapes = all_orders(matches.size).map(order => shape_after(copy graph, matches, order))
    expect reported.is_empty() == not shapes.has(none)

    var changed = copy graph
    if not reported.is_empty() {
      expect apply_batch(edit changed, matches) fails Conflict { .. }
      expect changed == graph
      if reported.any(conflict => conflict.by.size > 1) { joint += 1 }
      continue
    }

    if matches.size > 2 { independent += 1 }
    var records = apply_batch(edit changed, matches)
    together = shape(changed, List.filled_by(matches.size, at => at), records)
    expect shapes.all(other => other == together)

    // Independent applications can be undone in any order too.
    rng.shuffle(edit records)
    for record in records { undo(edit changed, record) }
    expect changed == graph
  }

  expect independent > 200 and joint > 20
}

test "one match is said to block another exactly when it does" {
  set_time_limit(120s)
  kind = each(RuleKind.all)
  for seed in 0..4000 {
    var rng = random.new(u64(seed))
    graph = random_graph(edit rng)
    matches = match kind {
      :blind | :blind_varied => random_matches(edit rng, kind, graph)
      :traced | :traced_varied => traced_matches(edit rng, kind, graph, 4, may_overlap: true)
    }

    reported = conflicts(graph, matches)
    for first, found in matches {
      var changed = copy graph
      _ = apply(edit changed, found)
      for second, other in matches {
        is_blocked = first != second and check(changed, other) is not none
        expect is_blocked
          == reported.any(conflict => conflict.blocked == second and conflict.by == [first])
      }
    }
  }
}

// Up to `count` safe matches of traced rules. A rule may forbid what several earlier ones add
// between them. None deletes or relabels what another needs, unless `may_overlap`.
fn traced_matches(
  edit rng: Rng,
  kind: RuleKind,
  graph: Graph,
  count: Size,
  may_overlap: Bool,
) -> List<Match> {
  var matches = List<Match>(), later = copy graph
  for _ in 0..4 * count {
    if matches.size == count { break }
    var written = traced_rule(edit rng, graph, later)
    if kind == :traced_varied { written = written.varied(edit rng) }
    safe = find(graph, written.rule(), limit: 8)
    found = rng.choice(safe) else continue
    overlaps = matches.any(
      other => takes_from(found, other)
        or takes_from(other, found)
        or conflicts(graph, [found, other]).any(conflict => conflict.cause is :relabels_node(_))
    )
    if overlaps and not may_overlap { continue }
    matches.push(found)
    if check(later, found) is none { _ = apply(edit later, found) }
  }

  rng.shuffle(edit matches)
  matches
}

fn takes_from(taker: Match, other: Match) -> Bool {
  taker.deleted_nodes().any(id => other.nodes.has(id))
    or taker.deleted_edges().any(id => other.edges.has(id))
}

// What one order of some of the matches led to.
data Stage { graph: Graph, order: List<Int>, records: List<Record>, shape: List<Text> }

// Returns the shape that every order gives, or none if some order is refused. It expects each
// subset to give one shape whichever of its matches comes last, which by induction covers all the
// orders. So 1,024 applications stand for the 40,320 orders of eight matches.
fn shape_of_every_order(graph: Graph, matches: [Match]) -> List<Text>? {
  // A stage's position has a bit set for each match that has been applied.
  var stages: List<Stage> = [Stage { graph, order: [], records: [], shape: shape(graph, [], []) }]
  for subset in 1..(1 << matches.size) {
    for last, found in matches {
      if (subset & (1 << last)) == 0 { continue }
      var stage = copy stages[subset ^ (1 << last)]
      stage.records.push(apply(edit stage.graph, found) catch _ { return none })
      stage.order.push(last)
      stage.shape = shape(stage.graph, stage.order, stage.records)
      if stages.size == subset {
        stages.push(stage)
      } else {
        expect stage.shape == stages[subset].shape
      }
    }
  }

  stages[stages.size - 1].shape
}

test "up to eight large matches have no conflicts exactly when all orders give one graph" {
  set_time_limit(120s)
  kind = each(traced_kinds)
  var independent = 0, wide = 0, joint = 0
  for seed in 0..(if kind == :traced { 800 } else { 1200 }) {
    var rng = random.new(u64(seed))
    graph = random_graph(edit rng, max_edges: 8, max_nodes: 10)
    matches = traced_matches(edit rng, kind, graph, 5 + seed % 4, may_overlap: seed % 5 == 0)
    reported = conflicts(graph, matches)
    var changed = copy graph
    expected = shape_of_every_order(graph, matches) else {
      expect not reported.is_empty()
      expect apply_batch(edit changed, matches) fails Conflict { .. }
      expect changed == graph
      if reported.any(conflict => conflict.by.size > 2) { joint += 1 }

      // Each report is true by itself, if the matches that it blames can all be applied.
      for conflict in reported {
        if shape_after(copy graph, matches, conflict.by.map(at => Int(at))) is none { continue }
        expect shape_after(
          copy graph,
          matches,
          (conflict.by + [conflict.blocked]).map(at => Int(at)),
        ) is none
      }

      continue
    }

    expect reported.is_empty()
    var records = apply_batch(edit changed, matches)
    expect shape(changed, List.filled_by(matches.size, at => at), records) == expected
    rng.shuffle(edit records)
    undo_all(edit changed, records)
    expect changed == graph
    if matches.size == 8 { independent += 1 }
    if matches.any(found => found.deleted_nodes().size > 1) { wide += 1 }
  }

  expect independent > 20 and wide > 50 and joint > 50
}

test "a batch of dozens of matches gives one graph in many shuffled orders" {
  set_time_limit(120s)
  kind = each(traced_kinds)
  var large = 0
  for seed in 0..100 {
    var rng = random.new(u64(seed))
    graph = random_graph(edit rng, max_edges: 30, max_nodes: 40)
    rules = traced_matches(edit rng, kind, graph, 6, may_overlap: true)
      .map(found => copy found.rule.value)
    batch = find_batch(graph, rules, limit: 60)
    expect conflicts(graph, batch).is_empty()
    var order = List.filled_by(batch.size, at => Int(at)), changed = copy graph
    records = apply_batch(edit changed, batch)
    together = shape(changed, order, records)
    for _ in 0..10 {
      rng.shuffle(edit order)
      expect shape_after(copy graph, batch, order) == together
    }

    if batch.size >= 24 { large += 1 }
  }

  expect large > 20
}

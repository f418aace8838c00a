import graph_rewrite { Edge, Graph, Piece, Record, RefusedAt, Rule, apply, find, undo, undo_all }
import random

import ./helpers { bypass, circuit, e, graph_of, n, only_candidate }
import ./worlds { RuleKind, random_graph, rule_of_kind }

// Puts a relay in the middle of a wire.
fn split() -> Rule {
  Rule.new(
    "split",
    keep: [:any_node("a"), :any_node("b")],
    delete: [:edge("a", "wire", "b")],
    add: [:node("r", "relay"), :edge("a", "wire", "r"), :edge("r", "wire", "b")],
  )
}

fn one_wire() -> Graph { graph_of(["plug", "lamp"], [(0, "wire", 1)]) }

test "a rewrite leaves its surroundings attached, and records what it did" {
  var graph = circuit()
  graph.add_edge(graph.add_node("room"), "has", n(2))
  record = apply(edit graph, only_candidate(graph, bypass()))
  expect "{graph}" == "n0: plug\nn2: lamp\nn3: room\ne2: n3 -has-> n2\ne3: n0 -wire-> n2"
  expect record.deleted().nodes == Map.of_pairs([(n(1), "relay")])
  expect record.deleted().edges.keys() == [e(0), e(1)]
  expect record.added()
    == Piece { edges: Map.of_pairs([(e(3), Edge { from: n(0), label: "wire", to: n(2) })]) }
}

test "a record knows the nodes by the rule's names" {
  var graph = one_wire()
  record = apply(edit graph, only_candidate(graph, split()))
  expect record.node("b") == n(1) and record.node("r") == n(2) and record.node("x") is none
  expect record.found.node("r") is none
}

test "a refused rewrite changes nothing" {
  var graph = circuit()
  found = only_candidate(graph, bypass())
  note = graph.add_edge(n(0), "note", n(1))
  before = graph
  expect apply(edit graph, found) fails :dangling(n(1), note)
  expect graph == before
}

test "an undo restores the graph, so that a redo gives the same identifiers" {
  var graph = one_wire()
  found = only_candidate(graph, split())
  record = apply(edit graph, found)
  after = graph
  expect apply(edit graph, found) fails :missing_edge(e(0))
  undo(edit graph, record)
  expect graph == one_wire() and find(graph, split()) == [found]
  _ = apply(edit graph, found)
  expect graph == after
}

test "an undo puts back the label that a wildcard matched" {
  var graph = graph_of(["odd"], [(0, "odder", 0)])
  before = graph
  rule = Rule.new("drop", delete: [:any_node("a"), :any_edge("a", "a")])
  record = apply(edit graph, only_candidate(graph, rule))
  expect graph == Graph.new()
  undo(edit graph, record)
  expect graph == before
}

test "an undo leaves later changes alone, and then doesn't give its identifiers out again" {
  var graph = one_wire()
  record = apply(edit graph, only_candidate(graph, split()))
  graph.add_edge(n(1), "note", n(0))
  undo(edit graph, record)
  expect "{graph}" == "n0: plug\nn1: lamp\ne0: n0 -wire-> n1\ne3: n1 -note-> n0"
  expect graph.add_node("fuse") == n(3)
}

test "an undo is refused while a later change is in its way" {
  var graph = one_wire()
  record = apply(edit graph, only_candidate(graph, split()))
  note = graph.add_edge(n(2), "note", n(0))
  expect undo(edit graph, record) fails :dangling(n(2), note)
  graph.remove_edge(note)
  graph.remove_edge(e(1))
  expect undo(edit graph, record) fails :missing_edge(e(1))
}

test "an undo can't put back an edge whose end has gone" {
  var graph = one_wire()
  cut = Rule.new("cut", keep: [:any_node("a"), :any_node("b")], delete: [:any_edge("a", "b")])
  record = apply(edit graph, only_candidate(graph, cut))
  gone = n(each(0, 1))
  graph.remove_node(gone)
  expect undo(edit graph, record) fails :missing_node(gone)
}

test "a record can't be undone twice, or on a graph that never had its nodes" {
  var graph = graph_of(["lone"]), other = Graph.new()
  record = apply(edit graph, only_candidate(graph, Rule.new("drop", delete: [:any_node("a")])))
  undo(edit graph, record)
  expect undo(edit graph, record) fails :unavailable_node(n(0))
  expect undo(edit other, record) fails :foreign_record
}

test "an edge can't be put back twice" {
  var graph = one_wire()
  cut = Rule.new("cut", keep: [:any_node("a"), :any_node("b")], delete: [:any_edge("a", "b")])
  record = apply(edit graph, only_candidate(graph, cut))
  undo(edit graph, record)
  expect undo(edit graph, record) fails :unavailable_edge(e(0))
}

fn annotate() -> Rule {
  Rule.new("annotate", keep: [:node("t", "task")], add: [:node("n", "note"), :edge("n", "on", "t")])
}

test "a second undo doesn't delete a like note that was added by hand" {
  var graph = graph_of(["task"])
  record = apply(edit graph, only_candidate(graph, annotate()))
  annotated = graph
  undo(edit graph, record)
  graph.add_edge(graph.add_node("note"), "on", n(0))
  expect graph == annotated
  expect undo(edit graph, record) fails :already_undone
  expect undo_all(edit graph, [record]) fails RefusedAt { position: 0, refusal: :already_undone }
  expect graph == annotated
}

test "a second undo doesn't bring back a node that was removed by hand" {
  var graph = graph_of(["lone"])
  record = apply(edit graph, only_candidate(graph, Rule.new("drop", delete: [:any_node("a")])))
  undo_all(edit graph, [record])
  graph.remove_node(n(0))
  expect undo(edit graph, record) fails :already_undone
  expect graph == Graph.new()
}

test "a redo is undone by its own record, and not by the first one" {
  var graph = graph_of(["task"])
  first = apply(edit graph, only_candidate(graph, annotate()))
  undo(edit graph, first)
  second = apply(edit graph, first.found)
  expect undo(edit graph, first) fails :already_undone
  undo(edit graph, second)
  expect graph == graph_of(["task"])
}

test "a record is undone once on each graph that has it in its history, and on no other" {
  var graph = graph_of(["task"])
  record = apply(edit graph, only_candidate(graph, annotate()))
  var other = copy graph, drawn = graph_of(["task", "note"], [(1, "on", 0)])
  expect undo(edit drawn, record) fails :foreign_record
  expect drawn == graph
  undo(edit graph, record)
  undo(edit other, record)
  expect other == graph_of(["task"])
  other.add_edge(other.add_node("note"), "on", n(0))
  expect undo(edit other, record) fails :already_undone

  // That graph's next application isn't taken for the one that it has undone.
  own = apply(edit other, record.found)
  expect undo(edit other, own) succeeds
}

// This is the harm that giving identifiers out again could do.
test "whatever is undone out of order, no record comes to mean a newer node or edge" {
  kind = each(RuleKind.blind, :blind_varied)
  var out_of_order = 0
  for seed in 0..1500 {
    var rng = random.new(u64(seed))
    start = random_graph(edit rng)
    var graph = copy start, records = List<Record>()
    for _ in 0..12 {
      if not records.is_empty() and rng.below(3) == 0 {
        at = rng.below(records.size)
        undo(edit graph, records[at]) catch _ { continue }
        records.remove(at)
        if at < records.size { out_of_order += 1 }
      } else if find(graph, rule_of_kind(edit rng, kind, graph, "rule").rule(), limit: 1)
          is [found] {
        record = apply(edit graph, found)
        for other in records {
          expect not other.found.deleted_nodes().any(id => record.added().nodes.has(id))
          expect not other.found.deleted_edges().any(id => record.added().edges.has(id))
          expect not other.relabeled().any(change => record.added().nodes.has(change.node))
          expect not other.deleted().edges
            .any((_, edge) => record.added().nodes.any((id, _) => edge.touches(id)))
        }

        records.push(record)
      }
    }

    // This is refused if a record needs a node whose adding has already been undone.
    undo_all(edit graph, records) catch RefusedAt { refusal: :missing_node(_), .. } { continue }
    expect graph == start
  }

  expect out_of_order > 200
}

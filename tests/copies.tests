// Which records a graph takes as its own, when it has copies that are rewritten too.

import graph_rewrite { EdgeId, Graph, Item, NodeId, Record, Refusal, RefusedAt, Rule }
import graph_rewrite { apply, find, undo, undo_all }
import random

import ./helpers { graph_of, n, only_candidate, rename }

fn draft_and_note() -> Graph { graph_of(["draft", "note"]) }

fn apply_only(edit graph: Graph, rule: Rule) -> Record {
  apply(edit graph, only_candidate(graph, rule))
}

fn delete(edit graph: Graph, label: Text) -> Record {
  apply_only(edit graph, Rule.new("delete", delete: [:node("x", label)]))
}

test "a copy's records are refused, and the graph's own still bring everything back" {
  var graph = draft_and_note()
  var preview = copy graph
  foreign = [delete(edit preview, "note"), delete(edit preview, "draft")]
  own = [delete(edit graph, "draft"), delete(edit graph, "note")]
  for record in foreign { expect undo(edit graph, record) fails :foreign_record }
  expect undo_all(edit graph, [foreign[1], own[1]]) fails RefusedAt {
    position: 0,
    refusal: :foreign_record,
  }

  expect graph == Graph.new()
  for record in reverse own { undo(edit graph, record) }
  expect graph == draft_and_note()
}

test "a copy starts with its original's history" {
  var original = draft_and_note()
  record = delete(edit original, "draft")
  var both = [copy original, original]
  for edit graph in both {
    undo(edit graph, record)
    expect graph == draft_and_note()
    expect undo(edit graph, record) fails :unavailable_node(n(0))
  }
}

test "like records at the same place in two histories stand for one application" {
  var graph = draft_and_note()
  var preview = copy graph
  own = delete(edit graph, "draft")
  undo(edit graph, delete(edit preview, "draft"))
  graph.remove_node(n(0))
  expect undo(edit graph, own) fails :already_undone
}

test "a copy's record is refused whether or not it fits" {
  var graph = draft_and_note()
  var preview = copy graph
  record = delete(edit preview, "draft")
  expect undo(edit graph, record) fails :foreign_record
  graph.remove_node(n(0))
  expect undo(edit graph, record) fails :foreign_record
  expect "{graph}" == "n1: note"
}

test "a copy's record is foreign if it only relabeled differently" {
  var graph = graph_of(["task"])
  var other = copy graph
  dropped = apply_only(edit other, rename("dropped"))
  done = apply_only(edit graph, rename("done"))
  filed = apply_only(edit graph, rename("filed"))
  expect undo(edit graph, dropped) fails :foreign_record
  expect undo(edit graph, done) fails :missing_node(n(0))
  undo(edit graph, filed)
  undo(edit graph, done)
  expect graph == graph_of(["task"])
}

// A graph, with a plain account of its history that keeps each record whole.
data Tracked { graph: Graph, records: List<Record> = [], undone: Set<Size> = Set() }

// A record, and its place in the history of the graph that it came from.
data Placed { record: Record, place: Size }

fn Tracked.track(edit self, record: Record) -> Placed {
  @records.push(record)
  Placed { record, place: @records.size - 1 }
}

fn Tracked.own_record_for(self, offered: Placed) -> Record? {
  own = try @records.get(offered.place)
  if own.deleted() != offered.record.deleted()
      or own.added() != offered.record.added()
      or Set.of(own.relabeled()) != Set.of(offered.record.relabeled()) {
    return none
  }

  own
}

fn try_undo(edit graph: Graph, record: Record, in_a_list: Bool = false) -> Refusal? {
  if in_a_list {
    undo_all(edit graph, [record]) catch refused { return refused.refusal }
  } else {
    undo(edit graph, record) catch refusal { return refusal }
  }

  none
}

fn next_ids(take graph: Graph) -> (NodeId, EdgeId) {
  node = graph.add_node("next")
  (node, graph.add_edge(node, "next", node))
}

// Expects a record to do just what the graph's own would, or to be foreign if it has none like it.
fn Tracked.offer(edit self, offered: Placed, in_a_list: Bool = false) -> Refusal? {
  var expected = copy @graph
  refusal = try_undo(edit @graph, offered.record, in_a_list)
  if @own_record_for(offered) is some(own) {
    expect refusal != :foreign_record and refusal == try_undo(edit expected, own)
    if refusal == :already_undone { expect @undone.has(offered.place) }
    if refusal is none { expect @undone.add(offered.place) }
  } else {
    expect refusal == :foreign_record
  }

  expect @graph == expected and next_ids(copy @graph) == next_ids(expected)
  refusal
}

// These are so few that two copies often make the same application at the same place.
fn small_rules() -> List<Rule> {
  [
    Rule.new("drop", delete: [:any_node("a")]),
    Rule.new("sprout", add: [:node("a", "note")]),
    Rule.new("tie", keep: [:any_node("a")], add: [:edge("a", "loop", "a")]),
    Rule.new("untie", keep: [:any_node("a")], delete: [:any_edge("a", "a")]),
    rename("note"),
    rename("draft"),
  ]
}

test "however copies are made, changed and mixed up, each accepts just its own history, once" {
  rules = small_rules()
  var foreign = 0, repeated = 0, accepted = 0
  for seed in 0..1000 {
    var rng = random.new(u64(seed)), offers = List<Placed>()
    var copies = List.filled_by(3, _ => Tracked { graph: draft_and_note() })
    for _ in 0..40 {
      if rng.below(12) == 0 { copies[rng.below(3)] = copy copies[rng.below(3)] }
      edit tracked = copies[rng.below(3)]
      match rng.below(10) {
        0 => _ = tracked.graph.add_node("note")
        1 => _ = tracked.graph.add_edge(n(0), "loop", n(0)) catch _ { continue }
        2 => tracked.graph.remove_node(n(rng.below(3))) catch _ {}
        3..=5 => {
          safe = find(tracked.graph, rules[rng.below(rules.size)])
          record = apply(edit tracked.graph, rng.choice(safe) else continue)
          offers.push(tracked.track(record))
        }
        else => match tracked.offer(rng.choice(offers) else continue, rng.below(2) == 0) {
          none => accepted += 1
          some(:foreign_record) => foreign += 1
          some(:already_undone) => repeated += 1
          else => {}
        }
      }
    }
  }

  expect foreign > 1000 and repeated > 50 and accepted > 1000
}

// First applications, of which each differs from some other in just one label, end or identifier,
// in whether it deleted, added or relabeled, or only in the order of its rule.
fn near_misses() -> List<Tracked> {
  var all = List<Tracked>()
  for (first, second, label) in [("p", "q", ""), ("pq", "", ""), ("p", "", "q"), ("p", "q", "q")] {
    nodes: List<Item> = [:node("0", first), :node("1", second)]
    swapped: List<Item> = [:node("0", second), :node("1", first)]
    for (from, to) in [(0, 1), (1, 1), (0, 0)] {
      edge = Item.edge("{from}", label, "{to}")
      back = Item.edge("1", "back", "0")
      bare = graph_of([first, second])
      joined = graph_of([first, second], [(from, label, to), (1, "back", 0), (from, label, to)])
      for (start, rule) in [
        (Graph.new(), Rule.new("add", add: nodes)),
        (bare, Rule.new("add", add: nodes)),
        (bare, Rule.new("add", keep: nodes, add: [edge, back])),
        (bare, Rule.new("delete", delete: nodes)),
        (bare, Rule.new("delete", delete: nodes.reversed())),
        (bare, Rule.new("relabel", keep: nodes, relabel: [:node("{to}", label)])),
        (bare, Rule.new("relabel", keep: nodes, relabel: swapped)),
        (bare, Rule.new("relabel", keep: nodes, relabel: swapped.reversed())),
        (joined, Rule.new("delete", keep: nodes, delete: [edge, back])),
        (joined, Rule.new("delete", keep: nodes, delete: [back, edge])),
      ] {
        for found in find(start, rule) {
          var graph = copy start
          record = apply(edit graph, found)
          all.push(Tracked { graph, records: [record] })
        }
      }
    }
  }

  all
}

test "a record is told from the graph's own by any difference in what it did, and by no other" {
  all = near_misses()
  for source in all {
    for target in all {
      var tracked = copy target
      _ = tracked.offer(Placed { record: source.records[0], place: 0 })
    }
  }
}

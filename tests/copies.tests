// Which records a graph takes as its own, when it has copies that are rewritten too.

import graph_rewrite { Graph, Record, RefusedAt, Rule, apply, undo, undo_all }

import ./helpers { graph_of, n, only_candidate }

fn draft_and_note() -> Graph { graph_of(["draft", "note"]) }

fn apply_only(edit graph: Graph, rule: Rule) -> Record {
  apply(edit graph, only_candidate(graph, rule))
}

fn delete(edit graph: Graph, label: Text) -> Record {
  apply_only(edit graph, Rule.new("delete", delete: [:node("x", label)]))
}

test "a copy's records are refused, and the graph's own still bring everything back" {
  var graph = draft_and_note()
  var preview = copy graph
  foreign = [delete(edit preview, "note"), delete(edit preview, "draft")]
  own = [delete(edit graph, "draft"), delete(edit graph, "note")]
  for record in foreign { expect undo(edit graph, record) fails :foreign_record }
  expect undo_all(edit graph, [foreign[1], own[1]]) fails RefusedAt {
    position: 0,
    refusal: :foreign_record,
  }

  expect graph == Graph.new()
  for record in reverse own { undo(edit graph, record) }
  expect graph == draft_and_note()
}

test "a copy starts with its original's history" {
  var original = draft_and_note()
  record = delete(edit original, "draft")
  var both = [copy original, original]
  for edit graph in both {
    undo(edit graph, record)
    expect graph == draft_and_note()
    expect undo(edit graph, record) fails :unavailable_node(n(0))
  }
}

test "like records at the same place in two histories stand for one application" {
  var graph = draft_and_note()
  var preview = copy graph
  own = delete(edit graph, "draft")
  undo(edit graph, delete(edit preview, "draft"))
  graph.remove_node(n(0))
  expect undo(edit graph, own) fails :already_undone
}

test "a copy's record is refused whether or not it fits" {
  var graph = draft_and_note()
  var preview = copy graph
  record = delete(edit preview, "draft")
  expect undo(edit graph, record) fails :foreign_record
  graph.remove_node(n(0))
  expect undo(edit graph, record) fails :foreign_record
  expect "{graph}" == "n1: note"
}

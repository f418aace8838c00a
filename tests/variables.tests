import graph_rewrite { Conflict, Graph, Item, Label, Rule }
import graph_rewrite { apply, check, conflicts, find, find_candidates }

import ./helpers { Mode, e, graph_of, n, only_candidate, run_by }

const x = Label.variable("x")
const y = Label.variable("y")
const z = Label.variable("z")

fn letters() -> Graph { graph_of(["a", "a", "b"], [(0, "a", 2), (0, "b", 1)]) }

test "a variable fits one label throughout, and different ones may have equal labels" {
  same = Rule.new("same", keep: [:node_with("p", x), :node_with("q", x)])
  any_two = Rule.new("any two", keep: [:node_with("p", x), :node_with("q", y)])
  expect find(letters(), same).map(found => found.nodes) == [[n(0), n(1)], [n(1), n(0)]]
  expect find(letters(), any_two).size == 6
}

test "a variable is the same on nodes and edges, and may have a node's name" {
  rule = Rule.new("echo", keep: [:node_with("x", x), :any_node("q"), :edge_with("x", x, "q")])
  found = only_candidate(letters(), rule)
  expect found.node("x") == n(0) and found.node("q") == n(2)
  expect found.variables == Map.of_pairs([("x", "a")])
  expect "{found}" == "echo(x=n0, q=n2, e0, $x=a)"
}

test "any other variable in absent is the same throughout its list" {
  twins: List<Item> = [:node_with("p", z), :node_with("q", z)]
  rule = Rule.new("no twins", keep: [:any_node("a")], absent: [twins])
  expect find(letters(), rule).map(found => found.nodes) == [[n(0)], [n(1)]]
  found = only_candidate(letters(), rule, at: [("a", n(2))])
  expect check(letters(), found) is some(:forbidden(_)) and found.variables.is_empty()
}

test "repeated edges that share a variable of their own have to share a label" {
  rule =
    Rule.new("r", keep: [:any_node("a")], absent: [List.filled(2, Item.edge_with("a", z, "a"))])
  expect find(graph_of(["task"], [(0, "p", 0), (0, "q", 0)]), rule).size == 1
  expect find(graph_of(["task"], [(0, "p", 0), (0, "q", 0), (0, "q", 0)]), rule).is_empty()
}

test "plain text is never taken for a variable" {
  graph = graph_of(["x", "$x", "other"])
  text = each("x", "$x")
  item = each(Item.node("a", text), Item.node_with("a", :text(text)))
  found = only_candidate(graph, Rule.new("plain", keep: [item]))
  expect graph.label(found.nodes[0]) == text and found.variables.is_empty()
}

// Turns an edge into a node with its label, whose edges have the label of its source.
fn reify() -> Rule {
  Rule.new(
    "reify",
    keep: [:node_with("a", x), :any_node("b")],
    delete: [:edge_with("a", y, "b")],
    add: [:node_with("r", y), :edge_with("r", x, "b")],
  )
}

test "what a rule adds has the labels that it matched" {
  var graph = graph_of(["plug", "lamp"], [(0, "wire", 1)])
  _ = apply(edit graph, only_candidate(graph, reify()))
  expect "{graph}" == "n0: plug\nn1: lamp\nn2: wire\ne1: n2 -plug-> n1"
}

test "an old match needs the labels that its variables had, and no others" {
  found = only_candidate(graph_of(["plug", "lamp"], [(0, "wire", 1)]), reify())
  expect check(graph_of(["fuse", "lamp"], [(0, "wire", 1)]), found) == :missing_node(n(0))
  expect check(graph_of(["plug", "lamp"], [(0, "cord", 1)]), found) == :missing_edge(e(0))
  expect check(graph_of(["plug", "bell"], [(0, "wire", 1)]), found) is none
}

test "names that are held to nodes have to agree on their variable" {
  same = Rule.new("same", keep: [:node_with("p", x), :node_with("q", x)])
  expect find_candidates(letters(), same, at: [("p", n(0)), ("q", n(1))]).size == 1
  expect find_candidates(letters(), same, at: [("p", n(0)), ("q", n(2))]).is_empty()
}

test "a joined label has each of its segments, in order" {
  var graph = graph_of(["é", ""], [(0, "$x", 1)])
  label = Label.joined([:variable("x"), :text("."), :variable("z"), :variable("y"), :variable("x")])
  rule = Rule.new(
    "join",
    keep: [:node_with("a", x), :node_with("b", y), :edge_with("a", z, "b")],
    add: [:node_with("c", :joined([])), :edge_with("c", label, "c")],
  )

  _ = apply(edit graph, only_candidate(graph, rule))
  expect graph.label(n(2)) == "" and graph.edge(e(1))?.label == "é.$xé"
}

test "a converter makes one table for each name" {
  var graph = graph_of(
    ["class", "class", "class", "Order", "Order", "$x"],
    [(0, "name", 3), (1, "name", 4), (2, "name", 5)],
  )

  its_table = Item.node_with("t", :joined([:variable("x"), :text("_table")]))
  convert = Rule.new(
    "convert",
    keep: [:node("c", "class"), :node_with("m", x), :edge("c", "name", "m")],
    add: [its_table, :edge("t", "of", "c")],
    absent: [[its_table]],
  )

  matches = find(graph, convert)
  expect matches.map(found => found.variables["x"]) == ["Order", "Order", "$x"]
  expect conflicts(graph, matches) == [
    Conflict { blocked: 0, by: [1], cause: :adds_forbidden(0) },
    Conflict { blocked: 1, by: [0], cause: :adds_forbidden(0) },
  ]

  done = run_by(each(Mode.all), edit graph, [convert], 10)
  expect done.ending == :finished
  expect done.records.map(record => record.added().nodes.values())
    == [["Order_table"], ["$x_table"]]
}

import graph_rewrite { InvalidRule, Item, Label, Mistake, Rule }

fn mistake_in(
  keep: [Item] = [],
  delete: [Item] = [],
  add: [Item] = [],
  absent: [List<Item>] = [],
  relabel: [Item] = [],
) -> Mistake? {
  _ = Rule.new("test", keep, delete, add, absent, relabel) catch e { return e.mistake }
  none
}

test "an edge may come before its ends, and a deleted edge may end at a kept node" {
  expect mistake_in(
    keep: [:edge("a", "x", "b"), :any_node("a"), :node("b", "task")],
    delete: [:any_edge("a", "c"), :any_node("c")],
    add: [:edge("d", "x", "a"), :node("d", "task")],
  ) is none
}

test "a name stands for one node" {
  a = Item.any_node("a")
  expect mistake_in(keep: [a, a]) == :duplicate_name("a")
  expect mistake_in(keep: [a], delete: [a]) == :duplicate_name("a")
  expect mistake_in(delete: [a], add: [:node("a", "task")]) == :duplicate_name("a")
  expect mistake_in(keep: [a], absent: [[a]]) == :duplicate_name("a")
}

test "the nodes of add and of each absent list are hidden from the other lists" {
  a = Item.node("a", "task")
  edge = Item.edge("a", "x", "a")
  expect mistake_in(keep: [edge], add: [a]) == :unknown_name("a")
  expect mistake_in(add: [a], absent: [[edge]]) == :unknown_name("a")
  expect mistake_in(add: [edge], absent: [[a]]) == :unknown_name("a")
  expect mistake_in(absent: [[a], [edge]]) == :unknown_name("a")
  expect mistake_in(add: [a], absent: [[a], [a, edge]]) is none
}

test "a rule can't keep or add an edge at a node that it deletes" {
  a = Item.any_node("a")
  b = Item.any_node("b")
  edge = each(Item.edge("a", "x", "b"), Item.edge("b", "x", "a"))
  expect mistake_in(keep: [a, edge], delete: [b]) == :edge_at_deleted_node("b")
  expect mistake_in(keep: [a], delete: [b], add: [edge]) == :edge_at_deleted_node("b")
  expect mistake_in(keep: [a], delete: [b], absent: [[edge]]) is none
}

test "what is added has a label, and what is absent isn't empty" {
  expect mistake_in(add: [:any_node("a")]) == :added_without_label
  expect mistake_in(keep: [:any_node("a")], add: [:any_edge("a", "a")]) == :added_without_label
  expect mistake_in(absent: [[]]) == :empty_absent_list
}

test "a rule can only write the variables of its match" {
  keep = [Item.node_with("a", :variable("x"))]
  item = each(Item.node_with("b", :variable("y")), Item.edge_with("a", :variable("y"), "a"))
  expect mistake_in(keep, add: [item]) == :unknown_variable("y")
  expect mistake_in(keep, add: [item], absent: [[item]]) == :unknown_variable("y")
  expect mistake_in(keep, delete: [:edge_with("a", :variable("y"), "a")], add: [item]) is none

  // A node's name isn't a variable.
  expect mistake_in(keep, add: [:node_with("b", :variable("a"))]) == :unknown_variable("a")
}

test "a joined label only has the variables of the match, even in absent" {
  keep = [Item.node_with("a", :variable("x"))]
  joined = Label.joined([:variable("y"), :text("_id")])
  item = each(Item.node_with("b", joined), Item.edge_with("a", joined, "a"))
  expect mistake_in(keep, add: [item]) == :unknown_variable("y")
  expect mistake_in(keep, absent: [[item]]) == :unknown_variable("y")
  expect mistake_in(keep, absent: [[:node_with("c", :variable("y")), item]])
    == :unknown_variable("y")
}

test "what is kept or deleted can't have a joined label" {
  a = Item.node_with("a", :variable("x"))
  joined = Label.joined([:variable("x"), :text("_id")])
  item = each(Item.node_with("b", joined), Item.edge_with("a", joined, "a"))
  expect mistake_in(keep: [a, item]) == :joined_label_in_match(item)
  expect mistake_in(keep: [a], delete: [item]) == :joined_label_in_match(item)
}

test "a rule relabels only nodes that it keeps, once each, and with its match's variables" {
  keep = [Item.node_with("a", :variable("x"))]
  (a, d, n) = (Item.node("a", "new"), Item.node("d", "new"), Item.node("n", "new"))
  expect mistake_in(keep, delete: [d], add: [n], relabel: [a]) is none
  expect mistake_in(keep, delete: [d], relabel: [d]) == :relabeled_but_not_kept("d")
  expect mistake_in(keep, add: [n], relabel: [n]) == :relabeled_but_not_kept("n")
  expect mistake_in(keep, absent: [[n]], relabel: [n]) == :relabeled_but_not_kept("n")
  expect mistake_in(keep, relabel: [a, a]) == :relabeled_twice("a")

  label = each(Label.variable("y"), Label.joined([:variable("y")]))
  expect mistake_in(keep, absent: [[:node_with("b", :variable("y"))]], relabel: [
    :node_with("a", label),
  ]) == :unknown_variable("y")
}

test "an edge isn't relabeled, and nor is a node without a label" {
  edge = Item.edge("a", "x", "a")
  item = each(edge, Item.any_node("a"))
  expect mistake_in(keep: [:any_node("a"), edge], relabel: [item]) == :not_a_relabeling(item)
}

fn message(mistake: Mistake) -> Text { "{InvalidRule { rule: "r", mistake }}" }

test "a mistake's message names the culprit" {
  expect message(:unknown_variable("y")) == `rule "r": the variable "y" isn't in keep or delete`
  expect message(:joined_label_in_match(:edge_with("a", :joined([]), "b")))
    == `rule "r": the edge from "a" to "b" is matched, so its label can't be joined`
  expect message(:relabeled_but_not_kept("d"))
    == `rule "r": "d" is relabeled, but isn't a node that is kept`
  expect message(:relabeled_twice("a")) == `rule "r": "a" is relabeled twice`
  expect message(:not_a_relabeling(:any_node("a")))
    == `rule "r": the node "a" is in relabel, which only takes nodes with labels`
}

test "a mistake's message names the rule" {
  invalid = InvalidRule { rule: "merge", mistake: :duplicate_name("a") }
  expect Rule.new("merge", keep: [:any_node("a"), :any_node("a")]) fails invalid
  expect "{invalid}" == `rule "merge": two nodes are named "a"`
}

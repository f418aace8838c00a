// The graphs and rules that several files of tests share.

import graph_rewrite { EdgeId, Graph, Item, Label, Match, NodeId, Rule, Run, find_candidates }
import graph_rewrite { run, run_in_batches }

pub fn n(number: Int) -> NodeId { NodeId { number } }

pub fn e(number: Int) -> EdgeId { EdgeId { number } }

// Makes a graph whose nodes and edges are numbered from 0, in the order that they're listed.
pub fn graph_of(labels: [Str], edges: [(Int, Str, Int)] = []) -> Graph {
  var graph = Graph.new()
  for label in labels { graph.add_node(label) }
  for (from, label, to) in edges { graph.add_edge(n(from), label, n(to)) }
  graph
}

pub fn only_candidate(graph: Graph, rule: Rule, at: [(Str, NodeId)] = []) -> Match {
  [found] = find_candidates(graph, rule, at) else panic("the test expects exactly one match")
  found
}

// Replaces a relay and its two wires with one wire, unless that wire is already there.
pub fn bypass() -> Rule {
  Rule.new(
    "bypass",
    keep: [:any_node("a"), :any_node("b")],
    delete: [:node("r", "relay"), :edge("a", "wire", "r"), :edge("r", "wire", "b")],
    add: [:edge("a", "wire", "b")],
    absent: [[:edge("a", "wire", "b")]],
  )
}

// A plug n0 that's wired to a lamp n2 through a relay n1.
pub fn circuit() -> Graph {
  graph_of(["plug", "relay", "lamp"], [(0, "wire", 1), (1, "wire", 2)])
}

// Puts a loop with this label on a task, unless the task has all of the loops in `unless`.
pub fn mark(label: Text, unless: [Text] = []) -> Rule {
  var absent = List<List<Item>>()
  if not unless.is_empty() { absent.push(unless.map(other => Item.edge("t", other, "t"))) }
  Rule.new(label, keep: [:node("t", "task")], add: [:edge("t", label, "t")], absent: absent)
}

pub type Mode = singly | in_batches

pub fn run_by(
  mode: Mode,
  edit graph: Graph,
  rules: [Rule],
  max_steps: Size,
  within: [NodeId]? = none,
) -> Run {
  match mode {
    :singly => run(edit graph, rules, max_steps, within)
    :in_batches => run_in_batches(edit graph, rules, max_steps, within)
  }
}

// Gives any node this label.
pub fn rename(label: Text) -> Rule {
  Rule.new(label, keep: [:any_node("a")], relabel: [:node("a", label)])
}

// Marks a task as done.
pub fn finish() -> Rule {
  Rule.new("finish", keep: [:node("t", "task")], relabel: [:node("t", "done")])
}

// Marks a task as done, unless it waits for another.
pub fn finish_in_turn() -> Rule {
  Rule.new(
    "finish",
    keep: [:node("t", "task")],
    absent: [[:node("other", "task"), :edge("t", "waits for", "other")]],
    relabel: [:node("t", "done")],
  )
}

// Turns a node on if a wire leads to it from one that's on.
pub fn spread() -> Rule {
  Rule.new(
    "spread",
    keep: [:node("a", "on"), :node("b", "off"), :edge("a", "wire", "b")],
    relabel: [:node("b", "on")],
  )
}

// The ports of the switch "s", each with its edge.
pub fn ports(count: Size) -> List<Item> {
  var items = List<Item>()
  for at in 0..count {
    items.extend([:node("p{at}", "port"), :edge("s", "has", "p{at}")])
  }

  items
}

// Relabels one of a switch's spares as a port, unless the switch has this many.
pub fn promote(cap: Size) -> Rule {
  Rule.new(
    "promote",
    keep: [:node("s", "switch"), :node("x", "spare"), :edge("s", "has", "x")],
    absent: [ports(cap)],
    relabel: [:node("x", "port")],
  )
}

// Adds a switch, and then its ports.
pub fn add_switch(edit graph: Graph, port_count: Size) {
  switch = graph.add_node("switch")
  for _ in 0..port_count { graph.add_edge(switch, "has", graph.add_node("port")) }
}

// A switch n0, whose ports are n1 and on.
pub fn switch_with(count: Size) -> Graph {
  var graph = Graph.new()
  add_switch(edit graph, count)
  graph
}

// Any two nodes, whose labels are the variables "x" and "y".
pub const two_named: List<Item> = [:node_with("a", :variable("x")), :node_with("b", :variable("y"))]

// The labels of the variables "x" and "y", with a slash between them.
pub const x_and_y = Label.joined([:variable("x"), :text("/"), :variable("y")])

// Adds a node that's named after any two others, unless there's one of that name.
pub fn name_pair() -> Rule {
  pair = Item.node_with("pair", x_and_y)
  Rule.new("name pair", two_named, add: [pair], absent: [[pair]])
}

// Gives a switch an uplink to one of its ports, unless it has an uplink.
pub fn uplink() -> Rule {
  Rule.new(
    "uplink",
    keep: [:node("s", "switch"), :node("p", "port"), :edge("s", "has", "p")],
    add: [:edge("s", "uplink", "p")],
    absent: [[:edge("s", "uplink", "p")], [:any_node("q"), :edge("s", "uplink", "q")]],
  )
}

pub fn switches(count: Size) -> Graph {
  var graph = Graph.new()
  for _ in 0..count { add_switch(edit graph, 48) }
  graph
}

// The teams are n0 and on, and each member has a label of its own.
pub fn teams(count: Size, members: Size, take_turns: Bool = false) -> Graph {
  var graph = graph_of(List.filled(count, "team"))
  for at in 0..count * members {
    team = n(if take_turns { at % count } else { at / members })
    graph.add_edge(team, "member", graph.add_node("M{at}"))
  }

  graph
}

pub const memberships: List<Item> = [:edge("t", "member", "a"), :edge("t", "member", "b")]

pub fn reviews(count: Size) -> List<Item> {
  List.filled_by(count, at => "r{at}").flat_map(r => [Item.any_node(r), :edge("t", "review", r)])
}

// Gives a team a review that's named after two of its members, unless it has three.
pub fn review() -> Rule {
  Rule.new(
    "review",
    keep: [Item.node("t", "team")] + two_named + memberships,
    add: [:node_with("new", x_and_y), :edge("t", "review", "new")],
    absent: [reviews(3)],
  )
}

// A model n0, whose classes are n1 and on.
pub fn model_with(count: Size) -> Graph {
  graph_of(["model"] + List.filled(count, "class"), List.filled_by(count, at => (0, "has", at + 1)))
}

// Relabels a model's class as a table, unless all of these are there.
pub fn convert(unless: List<Item>) -> Rule {
  Rule.new(
    "convert",
    keep: [:node("m", "model"), :node("c", "class"), :edge("m", "has", "c")],
    absent: [unless],
    relabel: [:node("c", "table")],
  )
}

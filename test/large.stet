// Times the package on large graphs of several shapes. Its argument is the size, 100000 by default.

import graph_rewrite { Graph, Item, NodeId, Rule, run, run_in_batches, undo_all }

data Case {
  name: Text,
  graph: Graph,
  rules: List<Rule>,
  suits_batches: Bool = true,
  within: List<NodeId>? = none,
}

fn path(size: Int, label: Text) -> (Graph, List<NodeId>) {
  var graph = Graph.new()
  nodes = List.filled_by(size, _ => graph.add_node(label))
  for at in 1..size { graph.add_edge(nodes[at - 1], "next", nodes[at]) }
  (graph, nodes)
}

// Neighboring matches all overlap.
fn chain(size: Int) -> Case {
  (graph, _) = path(size, "relay")
  bypass = Rule.new(
    "bypass",
    keep: [:any_node("a"), :any_node("b")],
    delete: [:node("r", "relay"), :edge("a", "next", "r"), :edge("r", "next", "b")],
    add: [:edge("a", "next", "b")],
    absent: [[:edge("a", "next", "b")]],
  )

  Case { name: "chain", graph, rules: [bypass] }
}

// Every match shares one node, and those that are done stay in the graph.
fn hub(size: Int) -> Case {
  var graph = Graph.new()
  model = graph.add_node("model")
  for _ in 1..size { graph.add_edge(model, "has", graph.add_node("class")) }
  convert = Rule.new(
    "convert",
    keep: [:node("m", "model"), :node("c", "class"), :edge("m", "has", "c")],
    add: [:node("t", "table"), :edge("m", "has", "t"), :edge("t", "from", "c")],
    absent: [[:node("t", "table"), :edge("m", "has", "t"), :edge("t", "from", "c")]],
  )

  Case { name: "hub", graph, rules: [convert] }
}

// There's only one match at a time, which moves toward the oldest node.
fn token(size: Int) -> Case {
  (start, nodes) = path(size, "place")
  var graph = start
  graph.add_edge(nodes[size - 1], "token", nodes[size - 1])
  step = Rule.new(
    "step",
    keep: [:any_node("a"), :any_node("b"), :edge("a", "next", "b")],
    delete: [:edge("b", "token", "b")],
    add: [:edge("a", "token", "a")],
  )

  Case { name: "token", graph, rules: [step] }
}

// Like `token`, but a mark stays on each node that has been reached. Each batch would look at
// all of those to find its one match.
fn flood(size: Int) -> Case {
  (start, nodes) = path(size, "place")
  var graph = start
  graph.add_edge(nodes[size - 1], "wet", nodes[size - 1])
  spread = Rule.new(
    "spread",
    keep: [:any_node("a"), :any_node("b"), :edge("a", "next", "b"), :edge("b", "wet", "b")],
    add: [:edge("a", "wet", "a")],
    absent: [[:edge("a", "wet", "a")]],
  )

  Case { name: "flood", graph, rules: [spread], suits_batches: false }
}

// The rule's nodes aren't connected, so any two nodes are a match.
fn pairs(size: Int) -> Case {
  var graph = Graph.new()
  for _ in 0..size { graph.add_node("drop") }
  merge =
    Rule.new("merge", delete: [:node("a", "drop"), :node("b", "drop")], add: [:node("c", "drop")])
  Case { name: "pairs", graph, rules: [merge] }
}

// Half-full switches grow until each is at its cap of 64 ports.
fn switches(size: Int) -> Case {
  var graph = Graph.new(), cap = List<Item>()
  for _ in 0..size.ceil_div(33) {
    switch = graph.add_node("switch")
    for _ in 0..32 { graph.add_edge(switch, "has", graph.add_node("port")) }
  }

  for at in 0..64 {
    cap.extend([:node("p{at}", "port"), :edge("s", "has", "p{at}")])
  }

  grow = Rule.new(
    "grow",
    keep: [:node("s", "switch")],
    add: [:node("new", "port"), :edge("s", "has", "new")],
    absent: [cap],
  )

  Case { name: "switches", graph, rules: [grow] }
}

// Each reference finds its class by a name that they share.
fn names(size: Int) -> Case {
  var graph = Graph.new()
  for label in ["class", "ref"] {
    for at in 0..size {
      graph.add_edge(graph.add_node(label), "name", graph.add_node("C{at}"))
    }
  }

  resolve = Rule.new(
    "resolve",
    keep: [
      :node("c", "class"),
      :node_with("m", :variable("x")),
      :edge("c", "name", "m"),
      :node("r", "ref"),
    ],
    delete: [:node_with("k", :variable("x")), :edge("r", "name", "k")],
    add: [:edge("r", "to", "c")],
  )

  Case { name: "names", graph, rules: [resolve] }
}

// Like `flood`, but it relabels the nodes.
fn paint(size: Int) -> Case {
  (start, nodes) = path(size - 1, "off")
  var graph = start
  graph.add_edge(nodes[size - 2], "next", graph.add_node("on"))
  spread = Rule.new(
    "spread",
    keep: [:node("a", "off"), :node("b", "on"), :edge("a", "next", "b")],
    relabel: [:node("a", "on")],
  )
  Case { name: "paint", graph, rules: [spread], suits_batches: false }
}

// Every other task is selected.
fn half(size: Int) -> Case {
  var graph = Graph.new()
  tasks = List.filled_by(size, _ => graph.add_node("task"))
  finish = Rule.new("finish", keep: [:node("t", "task")], relabel: [:node("t", "done")])
  Case { name: "half", graph, rules: [finish], within: tasks.filter(id => id.number % 2 == 0) }
}

fn all_selected(case: Case) -> Case {
  Case { ..case, name: "{case.name} with all selected", within: case.graph.node_ids() }
}

fn measure(case: Case, in_batches: Bool) {
  var graph = copy case.graph
  max_steps = graph.node_count()
  started = Clock.monotonic()
  done = if in_batches {
    run_in_batches(edit graph, case.rules, max_steps, case.within)
  } else {
    run(edit graph, case.rules, max_steps, case.within)
  }

  ran = Clock.monotonic()
  undo_all(edit graph, done.records)
  undone = Clock.monotonic()
  if done.ending != :finished or graph != case.graph { panic("{case.name} went wrong") }

  mode = if in_batches { "in batches" } else { "singly" }
  times = "{(ran - started).ms()} ms, undone in {(undone - ran).ms()} ms"
  Console.print("{case.name}, {mode}: {done.records.size} steps in {times}")
}

fn main() -> u8 {
  size = (if Env.args().first() is some(arg) { arg.to_int() } else { 100_000 }) else 0
  if size < 2 {
    Log.line("the size has to be a number, and at least 2")
    return 2
  }

  for case in [
    chain(size),
    hub(size),
    token(size),
    flood(size),
    pairs(size),
    switches(size),
    names(size),
    paint(size),
    half(size),
    all_selected(chain(size)),
    all_selected(hub(size)),
    all_selected(paint(size)),
  ] {
    measure(case, in_batches: false)
    if case.suits_batches { measure(case, in_batches: true) }
  }

  0
}

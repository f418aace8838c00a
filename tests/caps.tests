// Lists in `absent` that repeat one part. Each test takes a moment if the parts are counted, and
// runs into a test's limit if they're tried in every order or every combination.

import graph_rewrite { Conflict, Graph, Item, Label, Match, NodeId, Rule }
import graph_rewrite { apply, apply_batch, check, conflicts, find, find_batch }
import graph_rewrite { run, run_in_batches, undo, undo_all }

import ./helpers { Mode, graph_of, n, only_candidate, ports, promote, run_by, switch_with }
import ./worlds { CapShape, Repeat }

fn grow(cap: Size) -> Rule {
  Rule.new(
    "grow",
    keep: [:node("s", "switch")],
    add: [:node("new", "port"), :edge("s", "has", "new")],
    absent: [ports(cap)],
  )
}

test "a switch can grow until it has 48 ports" {
  expect find(switch_with(47), grow(48)).size == 1
  full = switch_with(each(48, 60))
  expect find(full, grow(48)).is_empty()
  expect check(full, only_candidate(full, grow(48))) is some(:forbidden(_))
}

test "a port counts once however many edges it has, and a fan doesn't count" {
  var graph = switch_with(47)
  for port in 1..=47 { graph.add_edge(n(0), "has", n(port)) }
  for _ in 0..20 { graph.add_edge(n(0), "has", graph.add_node("fan")) }
  expect find(graph, grow(48)).size == 1
}

test "a run fills a switch and stops" {
  var graph = switch_with(0)
  done = if each(false, true) {
    run_in_batches(edit graph, [grow(48)], 1000)
  } else {
    run(edit graph, [grow(48)], 1000)
  }

  expect done.ending == :finished and done.records.size == 48 and graph == switch_with(48)
  undo_all(edit graph, done.records)
  expect graph == switch_with(0)
}

test "a batch may fill a switch, but not take it past its cap" {
  var graph = switch_with(46)
  found = only_candidate(graph, grow(48))
  expect conflicts(graph, [found, found, found]) == [
    Conflict { blocked: 0, by: [1, 2], cause: :adds_forbidden(0) },
    Conflict { blocked: 1, by: [0, 2], cause: :adds_forbidden(0) },
    Conflict { blocked: 2, by: [0, 1], cause: :adds_forbidden(0) },
  ]

  expect apply_batch(edit graph, [found, found, found]) fails Conflict { .. }
  expect graph == switch_with(46)
  expect conflicts(graph, [found, found]).is_empty()
  _ = apply_batch(edit graph, [found, found])
  expect graph == switch_with(48)
}

test "an undo may take a switch past its cap" {
  var graph = switch_with(2)
  expect find(graph, grow(2)).is_empty()
  shrink = Rule.new("shrink", keep: [:node("s", "switch")], delete: ports(1))
  deletion = apply(edit graph, only_candidate(graph, shrink, at: [("p0", n(1))]))
  _ = apply(edit graph, only_candidate(graph, grow(2)))
  undo(edit graph, deletion)
  expect graph == switch_with(3) and find(graph, grow(2)).is_empty()
}

test "each set of matches that would fill a cap is a conflict, even if fewer would do" {
  graph = switch_with(47)
  reported = conflicts(graph, List.filled(4, only_candidate(graph, grow(48))))
  expect reported.filter(conflict => conflict.blocked == 0).map(conflict => conflict.by)
    == [[1], [2], [3], [1, 2], [1, 3], [2, 3], [1, 2, 3]]
}

test "a cap on parallel wires only counts those that go its way" {
  wire = Item.edge("a", "wire", "b")
  rule = Rule.new("wire", keep: [:node("a", "plug"), :node("b", "lamp")], add: [wire], absent: [
    List.filled(24, wire),
  ])

  var graph =
    graph_of(["plug", "lamp"], List.filled(3, (0, "wire", 1)) + List.filled(30, (1, "wire", 0)))
  done = run(edit graph, [rule], 1000)
  expect done.ending == :finished and done.records.size == 21
}

// Attaches a node to the hub n0.
fn attach(edit graph: Graph, other: NodeId, is_outward: Bool, label: Text) {
  (from, to) = if is_outward { (n(0), other) } else { (other, n(0)) }
  graph.add_edge(from, label, to)
}

// A hub n0 and a node n1, with this many of what the shape repeats, among much that doesn't count.
fn crowded_hub(shape: CapShape, count: Int) -> Graph {
  var graph = graph_of(["hub", "twin"])
  for _ in 0..70 {
    graph.add_edge(n(1), "p", graph.add_node("p"))
    attach(edit graph, graph.add_node("p"), not shape.is_outward, "p")
    attach(edit graph, n(1), shape.is_outward == (shape.repeat != :parallel), "p")
    if shape.node_label is not none {
      attach(edit graph, graph.add_node("q"), shape.is_outward, "p")
    }
  }

  for _ in 0..count {
    other = match shape.repeat {
      :parallel => n(1)
      :looped => n(0)
      :spoke => graph.add_node("p")
    }

    attach(edit graph, other, shape.is_outward, "p")
    if shape.repeat == :spoke { attach(edit graph, other, shape.is_outward, "p") }
    if shape.edge_label is not none { attach(edit graph, other, shape.is_outward, "q") }
  }

  graph
}

test "every call counts a cap of any shape, below, at or over it, whatever else is attached" {
  shape = CapShape {
    repeat: each(Repeat.all),
    is_outward: each(false, true),
    edge_label: each(none, some("p")),
    node_label: each(none, some("p")),
  }

  rule = Rule.new(
    "grow",
    keep: [:node("s", "hub"), :node("t", "twin")],
    add: CapShape { ..shape, edge_label: "p", node_label: "p" }.items(1),
    absent: [shape.items(64)],
  )

  for count in [0, 32, 63, 64, 70] {
    var graph = crowded_hub(shape, count)
    room = max(64 - count, 0)
    found = only_candidate(graph, rule)
    expect (check(graph, found) is some(:forbidden(_))) == (room == 0)
    expect find_batch(graph, List.filled(100, rule)).size == room
    if room > 0 {
      expect conflicts(graph, List.filled(room, found)).is_empty()
      expect conflicts(graph, List.filled(room + 1, found)).map(conflict => conflict.by.size)
        == List.filled(room + 1, room)
      expect apply_batch(edit graph, List.filled(200, found)) fails Conflict { .. }
    }

    var other = copy graph
    expect run(edit graph, [rule], 1000).records.size == room
    expect run_in_batches(edit other, List.filled(5, rule), 1000).records.size == room
  }
}

// A rule at a switch, under a cap of 64 ports.
fn capped(keep: [Item] = [], delete: [Item] = [], add: [Item] = [], relabel: [Item] = []) -> Rule {
  Rule.new("capped", [Item.node("s", "switch")] + keep, delete, add, [ports(64)], relabel)
}

fn plug_in_port() -> Rule {
  Rule.new(
    "plug in",
    keep: [:node("s", "switch"), :node("p", "port")],
    add: [:edge("s", "has", "p")],
    absent: [[:edge("s", "has", "p")], ports(64)],
  )
}

test "of hundreds of spare ports, a batch plugs in just the first that fit" {
  var graph = switch_with(10)
  spares = List.filled_by(300, _ => graph.add_node("port"))
  done = run_in_batches(edit graph, [plug_in_port()], 1000)
  expect done.ending == :finished
  expect done.records.filter_map(record => record.node("p")) == spares[..54]
}

test "matches that each add many ports are blamed once, and not for each choice of ports" {
  graph = switch_with(10)
  found = only_candidate(graph, capped(add: ports(40)))
  expect conflicts(graph, [found, found, found]).map(conflict => conflict.by)
    == [[1, 2], [0, 2], [0, 1]]
}

test "matches that all plug in the same port only add one" {
  var graph = switch_with(each(62, 63))
  spare = graph.add_node("port")
  is_last = spare == n(64)
  rule = capped(keep: [:node("p", "port")], add: [:edge("s", "has", "p")])
  plug = only_candidate(graph, rule, at: [("p", spare)])
  matches = [only_candidate(graph, grow(64))] + List.filled(60, plug)
  rivals: List<Size> = List.filled_by(if is_last { 60 } else { 0 }, at => at + 1)
  expect conflicts(graph, matches)
    == rivals.map(at => Conflict { blocked: 0, by: [at], cause: :adds_forbidden(0) })
      + rivals.map(at => Conflict { blocked: at, by: [0], cause: :adds_forbidden(0) })
}

// Ways for dozens of matches to take a port away as they add one.
type Churn =
  | swaps          // Each replaces a port by a new one.
  | rival_swaps    // Two would replace each port, and between them add one.
  | moves          // Two would move each port's edge to the same spare.
  | chained_moves  // Each moves an edge to the port whose edge the next one moves.
  | doubled_edges  // Each moves one of a port's two edges to a new port.
  | label_swaps    // Each gives a port's label to a spare that's plugged in, and takes the spare's.

// Returns a switch, and matches that could together bring it to 63 ports but no more.
fn churning(churn: Churn) -> (Graph, List<Match>) {
  (old_port, old_edge) = (Item.node("old", "port"), Item.edge("s", "has", "old"))
  (new_port, new_edge) = (Item.node("new", "port"), Item.edge("s", "has", "new"))
  swap = capped(delete: [old_port, old_edge], add: [new_port, new_edge])
  move = capped(keep: [old_port, new_port], delete: [old_edge], add: [new_edge])
  split = capped(keep: [old_port], delete: [old_edge], add: [new_port, new_edge])
  trade =
    capped(keep: [old_port, :node("new", "spare")], relabel: [:node("old", "spare"), new_port])
  count = if churn is :rival_swaps | :doubled_edges { 33 } else { 63 }
  var graph = switch_with(count), matches = List<Match>()
  for at in 1..=30 {
    spare = graph.add_node(if churn == :label_swaps { "spare" } else { "port" })
    if churn == :label_swaps { graph.add_edge(n(0), "has", spare) }
    if churn == :doubled_edges { graph.add_edge(n(0), "has", n(at)) }
    own = match churn {
      :swaps | :rival_swaps => find(graph, swap, at: [("old", n(at))])
      :moves => find(graph, move, at: [("old", n(at)), ("new", spare)])
      :chained_moves => find(graph, move, at: [("old", n(30 + at)), ("new", n(at))])
        + find(graph, move, at: [("old", n(at)), ("new", spare)])
      :doubled_edges => find(graph, split, at: [("old", n(at))])
      :label_swaps => find(graph, trade, at: [("old", n(at)), ("new", spare)])
    }

    expect not own.is_empty()
    matches.append(if churn is :rival_swaps | :moves { own + own } else { own })
  }

  (graph, matches)
}

test "matches that take away ports as they add others are cleared without trying every subset" {
  (graph, matches) = churning(each(Churn.all))
  expect not conflicts(graph, matches + [only_candidate(graph, capped())])
    .any(conflict => conflict.cause is :adds_forbidden(_))
}

test "a batch of swaps has room for just the last port" {
  (graph, swaps) = churning(:swaps)
  batch = find_batch(graph, [swaps[0].rule.value, grow(64), grow(64)])
  expect batch.size == 64 and batch.count(found => found.rule.name == "grow") == 1
}

test "spares that are relabeled as ports fill a cap, and no more" {
  var graph = switch_with(46)
  for _ in 0..5 { graph.add_edge(n(0), "has", graph.add_node("spare")) }
  matches = find(graph, promote(48))
  expect matches.size == 5
  for a in 0..5 {
    for b in 0..a {
      expect conflicts(graph, [matches[a], matches[b]]).is_empty()
      for c in 0..b {
        expect conflicts(graph, [matches[a], matches[b], matches[c]]) == [
          Conflict { blocked: 0, by: [1, 2], cause: :adds_forbidden(0) },
          Conflict { blocked: 1, by: [0, 2], cause: :adds_forbidden(0) },
          Conflict { blocked: 2, by: [0, 1], cause: :adds_forbidden(0) },
        ]
      }
    }
  }

  done = run_by(each(Mode.all), edit graph, [promote(48)], 10)
  expect done.ending == :finished and done.records.size == 2
  labels = graph.node_ids().filter_map(id => graph.label(id))
  expect labels.count(label => label == "port") == 48
    and labels.count(label => label == "spare") == 3
}

test "it may take two matches for each port to fill a cap, for its edge and for its label" {
  var graph = switch_with(10)
  spares = List.filled_by(54, _ => graph.add_node("spare"))
  plug = capped(keep: [:any_node("p")], add: [:edge("s", "has", "p")])
  make_port = capped(keep: [:node("p", "spare")], relabel: [:node("p", "port")])
  matches = [only_candidate(graph, capped())]
    + [make_port, plug].flat_map(rule => spares.map(id => only_candidate(graph, rule, at: [
      ("p", id),
    ])))
  expect conflicts(graph, matches)
    == [Conflict { blocked: 0, by: List.filled_by(108, at => at + 1), cause: :adds_forbidden(0) }]
  expect conflicts(graph, matches[..108]).is_empty()
}

test "a cap is counted when its labels use the match's variables" {
  kind = Label.variable("kind")
  label = each(kind, Label.joined([:variable("kind"), :text(" port")]))
  var cap = List<Item>(), graph = graph_of(["usb", "fiber"], [(0, "switch", 0), (1, "switch", 1)])
  for at in 0..64 {
    cap.extend([:node_with("p{at}", label), :edge_with("s", kind, "p{at}")])
  }

  for _ in 0..70 { graph.add_edge(n(0), "usb", graph.add_node("fiber port")) }
  rule = Rule.new(
    "grow",
    keep: [:node_with("s", kind), :edge("s", "switch", "s")],
    add: [:node_with("new", label), :edge_with("s", kind, "new")],
    absent: [cap],
  )

  done = run_by(each(Mode.all), edit graph, [rule, rule, rule], 1000)
  expect done.ending == :finished
  expect done.records.size == 128 and done.records.count(record => record.node("s") == n(0)) == 64
}

test "of hundreds of spares, a batch relabels just the first that fit" {
  var graph = graph_of(["switch"])
  spares = List.filled_by(300, _ => graph.add_node("spare"))
  for id in spares + List.filled_by(10, _ => graph.add_node("port")) {
    graph.add_edge(n(0), "has", id)
  }

  make_port = capped(keep: [:node("p", "spare")], relabel: [:node("p", "port")])
  expect apply_batch(edit graph, find(graph, make_port)) fails Conflict { .. }
  done = run_in_batches(edit graph, [make_port], 1000)
  expect done.ending == :finished
  expect done.records.filter_map(record => record.node("p")) == spares[..54]
}

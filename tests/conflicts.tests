import graph_rewrite {
  Conflict, Graph, Item, Match, RefusedAt, Rule, apply_batch, conflicts, find, find_batch,
}

import ./helpers { bypass, e, graph_of, mark, n, only_candidate, rename }

fn conflicts_among(graph: Graph, rules: [Rule]) -> List<Conflict> {
  conflicts(graph, rules.map(rule => only_candidate(graph, rule)))
}

test "matches may share what they both keep" {
  expect conflicts_among(graph_of(["task"]), [mark("a"), mark("b"), mark("a")]).is_empty()
  expect conflicts(Graph.new(), []).is_empty()
}

test "deleting a node blocks a match that keeps it, and attaching an edge blocks the deletion" {
  drop = Rule.new("drop", delete: [:any_node("t")])
  look = Rule.new("look", keep: [:any_node("t")])
  expect conflicts_among(graph_of(["task"]), [drop, look, mark("a")]) == [
    Conflict { blocked: 0, by: [2], cause: :attaches_edge(n(0)) },
    Conflict { blocked: 1, by: [0], cause: :deletes_node(n(0)) },
    Conflict { blocked: 2, by: [0], cause: :deletes_node(n(0)) },
  ]
}

test "two matches that delete one edge block each other" {
  cut = Rule.new("cut", keep: [:any_node("t")], delete: [:any_edge("t", "t")])
  expect conflicts_among(graph_of(["task"], [(0, "a", 0)]), [cut, cut]) == [
    Conflict { blocked: 0, by: [1], cause: :deletes_edge(e(0)) },
    Conflict { blocked: 1, by: [0], cause: :deletes_edge(e(0)) },
  ]
}

test "a match is blocked by one that adds what it forbids, but not by itself" {
  wires = [(0, "wire", 1), (1, "wire", 3), (0, "wire", 2), (2, "wire", 3)]
  graph = graph_of(["plug", "relay", "relay", "lamp"], wires)
  matches = find(graph, bypass())
  expect conflicts(graph, matches[..1]).is_empty()
  expect conflicts(graph, matches).map(conflict => "{conflict}") == [
    "match 0 can't follow [1]: something that it forbids would be added",
    "match 1 can't follow [0]: something that it forbids would be added",
  ]
}

test "three matches can conflict although no two of them do" {
  graph = graph_of(["task"])
  wary = mark("c", unless: ["a", "b"])
  expect conflicts_among(graph, [mark("a"), mark("b")]).is_empty()
  expect conflicts_among(graph, [mark("a"), wary]).is_empty()
  expect conflicts_among(graph, [mark("b"), wary]).is_empty()
  expect conflicts_among(graph, [mark("a"), wary, mark("b")])
    == [Conflict { blocked: 1, by: [0, 2], cause: :adds_forbidden(0) }]
}

test "any number of matches may each add a part of what another forbids" {
  count = each(2..=9)
  labels = List.filled_by(count, at => "part {at}")
  rules = labels.map(label => mark(label)) + [mark("wary", unless: labels)]
  expect conflicts_among(graph_of(["task"]), rules[1..]).is_empty()
  expect conflicts_among(graph_of(["task"]), rules)
    == [Conflict { blocked: count, by: List.filled_by(count, at => at), cause: :adds_forbidden(0) }]
}

test "a conflict says which of the absent lists would be completed" {
  wary = Rule.new("wary", keep: [:any_node("t")], absent: [
    [:edge("t", "a", "t")],
    [:edge("t", "b", "t")],
  ])
  expect conflicts_among(graph_of(["task"]), [mark("b"), wary])
    == [Conflict { blocked: 1, by: [0], cause: :adds_forbidden(1) }]
}

test "swapping one half of a forbidden arrangement for the other isn't a conflict" {
  graph = graph_of(["task"], [(0, "a", 0)])
  wary = mark("c", unless: ["a", "b"])
  swap = Rule.new("swap", [:any_node("t")], [:edge("t", "a", "t")], [:edge("t", "b", "t")])
  expect conflicts_among(graph, [swap, wary]).is_empty()

  // If a third match does the deleting, it may come too late.
  cut = Rule.new("cut", keep: [:any_node("t")], delete: [:edge("t", "a", "t")])
  expect conflicts_among(graph, [cut, mark("b"), wary])
    == [Conflict { blocked: 2, by: [1], cause: :adds_forbidden(0) }]
}

test "a swap isn't a conflict, whichever of its deleted nodes is the forbidden one" {
  graph = graph_of(["task", "draft", "memo"])
  half = each("draft", "memo")
  wary =
    Rule.new("wary", keep: [:node("t", "task")], absent: [[:node("x", half), :node("y", "final")]])
  swap =
    Rule.new("swap", delete: [:node("d", "draft"), :node("m", "memo")], add: [:node("f", "final")])
  expect conflicts_among(graph, [swap, wary]).is_empty()
}

test "a match that's unsafe by itself is refused" {
  graph = graph_of(["task"], [(0, "a", 0)])
  expect conflicts_among(graph, [
    mark("b"),
    Rule.new("drop", delete: [:any_node("t")]),
  ]) fails RefusedAt { position: 1, refusal: :dangling(n(0), e(0)) }
}

fn annotate(task: Item) -> Rule {
  Rule.new("annotate", keep: [task], add: [:node("n", "note"), :edge("n", "on", "t")])
}

fn relabeled(blocked: Size, by: Size) -> Conflict {
  Conflict { blocked, by: [by], cause: :relabels_node(n(0)) }
}

test "changing a label blocks a match that needs it" {
  graph = graph_of(["task"])
  needy =
    each(annotate(:node("t", "task")), annotate(:node_with("t", :variable("x"))), rename("task"))
  expect conflicts_among(graph, [rename("done"), needy]) == [relabeled(1, by: 0)]
  expect find_batch(graph, [rename("done"), needy]).size == 1
  expect find_batch(graph, [needy, rename("done")]).size == 1
  expect "{relabeled(1, by: 0)}" == "match 1 can't follow [0]: node n0 would be relabeled"
}

test "two matches that change one label block each other, even if they agree" {
  rules = [rename("done"), rename(each("done", "filed"))]
  expect conflicts_among(graph_of(["task"]), rules) == [relabeled(0, by: 1), relabeled(1, by: 0)]
  expect find_batch(graph_of(["task"]), rules).size == 1
}

test "a node may be relabeled in a batch with a match that takes any label there" {
  var graph = graph_of(["task"]), rules = [rename("done"), annotate(:any_node("t"))]
  if each(false, true) { rules.reverse() }
  expect conflicts_among(graph, rules).is_empty()
  _ = apply_batch(edit graph, find_batch(graph, rules))
  expect graph == graph_of(["done", "note"], [(1, "on", 0)])
}

test "giving a node the label that it has blocks nothing" {
  same = Rule.new("same", keep: [:node_with("a", :variable("x"))], relabel: [
    :node_with("a", :variable("x")),
  ])
  rules = [annotate(:node("t", "task")), rename("task"), same, rename("task")]
  expect conflicts_among(graph_of(["task"]), rules).is_empty()
  expect find_batch(graph_of(["task"]), rules).size == 4
}

test "a batch leaves out a match whose variables turn out to change a label that's needed" {
  copy_label = Rule.new(
    "copy",
    keep: [:any_node("a"), :node_with("b", :variable("x")), :edge("a", "from", "b")],
    relabel: [:node_with("a", :variable("x"))],
  )

  graph = graph_of(["task", "done", "task"], [(0, "from", 1), (0, "from", 2)])
  batch = find_batch(graph, [annotate(:node("t", "task")), copy_label])
  expect batch.filter_map(found => found.node("b")) == [n(2)]
}

// Keeps the task, unless all of these are there.
fn wary_of(items: List<Item>) -> Rule {
  Rule.new("wary", keep: [:node("t", "task")], absent: [items])
}

fn turn(from: Text, to: Text, add: [Item] = []) -> Rule {
  Rule.new("turn", keep: [:node("a", from)], add: add, relabel: [:node("a", to)])
}

fn link(to: Int, graph: Graph) -> Match {
  rule = Rule.new("link", keep: [:node("t", "task"), :any_node("a")], add: [:edge("t", "has", "a")])
  only_candidate(graph, rule, at: [("a", n(to))])
}

fn blamed(graph: Graph, matches: [Match]) -> List<List<Size>> {
  reported = conflicts(graph, matches)
  expect reported.all(conflict => conflict.blocked == 0 and conflict.cause == :adds_forbidden(0))
  reported.map(conflict => conflict.by)
}

test "a new label counts as adding a part of what another match forbids" {
  graph = graph_of(["task", "draft"])
  wary = only_candidate(graph, wary_of([:node("x", "lock"), :edge("t", "has", "x")]))
  lock = only_candidate(graph, turn("draft", "lock"))
  expect blamed(graph, [wary, lock]).is_empty() and blamed(graph, [wary, link(1, graph)]).is_empty()
  expect blamed(graph, [wary, lock, link(1, graph)]) == [[1, 2]]
}

test "a node doesn't have its old label and its new one at once" {
  graph = graph_of(["task", "draft"])
  wary = wary_of([:node("x", "draft"), :node("y", "final")])
  expect conflicts_among(graph, [wary, turn("draft", "final")]).is_empty()
  expect conflicts_among(graph, [wary, turn("draft", "old", add: [:node("f", "final")])]).is_empty()

  // If a third match does the relabeling, it may come too late.
  make = Rule.new("make", add: [:node("f", "final")])
  expect conflicts_among(graph, [wary, turn("draft", "old"), make])
    == [Conflict { blocked: 0, by: [2], cause: :adds_forbidden(0) }]
}

test "a new label isn't blamed where the old one would do as well" {
  graph = graph_of(["task", "draft"])
  item = each(Item.any_node("x"), Item.node_with("x", :variable("z")))
  wary = only_candidate(graph, wary_of([item, :edge("t", "has", "x")]))
  expect blamed(graph, [wary, only_candidate(graph, turn("draft", "lock")), link(1, graph)])
    == [[2]]
}

test "two new labels may together give a list's own variable its label" {
  graph = graph_of(["task", "p", "q"])
  twins = wary_of([:node_with("x", :variable("z")), :node_with("y", :variable("z"))])
  expect blamed(
    graph,
    [twins, turn("p", "r"), turn("q", "r")].map(rule => only_candidate(graph, rule)),
  ) == [[1, 2]]
  expect conflicts_among(graph, [twins, turn("p", "r"), turn("q", "s")]).is_empty()

  // A swap ends well, but not halfway.
  expect blamed(
    graph,
    [twins, turn("p", "q"), turn("q", "p")].map(rule => only_candidate(graph, rule)),
  ).sorted() == [[1], [2]]
}

// The edges before it make the search stop for its rival's turn at each point on the way.
test "two new labels that would agree are blamed, however many edges are read first" {
  before = each(0..30)
  graph = graph_of(
    ["a", "b", "a", "b"] + List.filled(30, "spare"),
    List.filled(before, (0, "link", 1)) + [(2, "link", 3)],
  )
  wary = Rule.new("wary", absent: [
    [
      :node_with("x", :variable("same")),
      :node_with("y", :variable("same")),
      :edge("x", "link", "y"),
    ],
  ])
  renames = [2, 3].map(at => only_candidate(graph, rename("c"), at: [("a", n(at))]))
  expect conflicts(graph, [only_candidate(graph, wary)] + renames)
    == [Conflict { blocked: 0, by: [1, 2], cause: :adds_forbidden(0) }]
}

// Small random graphs and rules. They use few labels, so that matches are common and overlap.

import graph_rewrite { EdgeId, Graph, Item, Label, NodeId, Rule, Segment }
import random { Rng }

import ./helpers { n }

// A rule as its author wrote it.
pub data Written {
  name: Text,
  keep: List<Item>,
  delete: List<Item>,
  add: List<Item>,
  absent: List<List<Item>>,
  relabel: List<Item> = [],
}

pub fn Written.rule(self) -> Rule { Rule.new(@name, @keep, @delete, @add, @absent, @relabel) }

pub fn random_graph(edit rng: Rng, max_edges: Int = 6, max_nodes: Int = 5) -> Graph {
  var graph = Graph.new()
  size = 1 + rng.below(max_nodes)
  for _ in 0..size { graph.add_node(random_label(edit rng)) }
  for _ in 0..rng.below(max_edges + 1) {
    graph.add_edge(n(rng.below(size)), random_label(edit rng), n(rng.below(size)))
  }

  graph
}

// Most of a graph's nodes, in any order. One may come twice, or not be in the graph yet.
pub fn random_selection(edit rng: Rng, graph: Graph) -> List<NodeId> {
  var selection = graph.node_ids().filter(_ => rng.below(4) > 0)
  if rng.below(3) == 0 { selection.push(n(rng.below(graph.node_count() + 2))) }
  rng.shuffle(edit selection)
  selection
}

pub fn random_rule(edit rng: Rng, name: Text) -> Written {
  kept = names("k", rng.below(3))
  deleted = names("d", rng.below(5) / 3)
  added = names("a", rng.below(3))
  keep = random_items(edit rng, kept, kept, max_edges: 1, has_wildcards: true)
  delete = random_items(
    edit rng,
    deleted,
    kept + deleted,
    max_edges: 1 + deleted.size,
    has_wildcards: true,
  )
  add = random_items(edit rng, added, kept + added, max_edges: 2, has_wildcards: false)
  var absent = List<List<Item>>()
  for _ in 0..rng.below(3) {
    own = names("x", rng.below(3))
    items = random_items(edit rng, own, kept + deleted + own, max_edges: 2, has_wildcards: true)
    if not items.is_empty() { absent.push(items) }
  }

  Written { name, keep, delete, add, absent }
}

fn names(prefix: Str, count: Int) -> List<Text> { List.filled_by(count, at => "{prefix}{at}") }

fn random_label(edit rng: Rng) -> Text {
  if rng.below(2) == 0 { "p" } else { "q" }
}

fn random_items(
  edit rng: Rng,
  nodes: [Text],
  ends: [Text],
  max_edges: Int,
  has_wildcards: Bool,
) -> List<Item> {
  var items = List<Item>()
  for name in nodes {
    is_wild = has_wildcards and rng.below(2) == 0
    items.push(if is_wild { :any_node(name) } else { :node(name, random_label(edit rng)) })
  }

  if ends.is_empty() { return items }
  for _ in 0..rng.below(max_edges + 1) {
    from = ends[rng.below(ends.size)]
    to = ends[rng.below(ends.size)]
    is_wild = has_wildcards and rng.below(2) == 0
    items.push(if is_wild { :any_edge(from, to) } else { :edge(from, random_label(edit rng), to) })
  }

  rng.shuffle(edit items)
  items
}

// A rule that only looks, but for more than `random_rule` does.
pub fn random_large_pattern(edit rng: Rng) -> Written {
  nodes = names("k", 2 + rng.below(3))
  keep = random_items(edit rng, nodes, nodes, max_edges: 5, has_wildcards: true)
  Written { name: "large", keep, delete: [], add: [], absent: [] }
}

// A large rule that's drawn blindly almost never matches, so this one is traced from a part of the
// graph, and names its nodes by their identifiers. It deletes up to four nodes. Its absent lists
// have up to six edges, and are traced from `later`, which is what the graph might become.
pub fn traced_rule(edit rng: Rng, graph: Graph, later: Graph) -> Written {
  var ids = graph.node_ids()
  rng.shuffle(edit ids)
  deleted = ids.first_items(if rng.below(2) == 0 { 1 + rng.below(4) } else { 0 })
  var kept = copy ids[deleted.size..].first_items(1 + rng.below(2))
  var keep = List<Item>(), delete = List<Item>(), edges = List<EdgeId>()
  for id in graph.edge_ids() {
    ends = ends_of(graph, id)
    must_go = ends.any(end => deleted.has(end))

    // Now and then it overlooks an edge that would dangle.
    is_traced = if must_go {
      rng.below(12) > 0
    } else {
      ends.all(end => kept.has(end)) and rng.below(3) == 0
    }

    if not is_traced { continue }
    for end in ends {
      if not deleted.has(end) { kept.push_unique(end) }
    }

    edges.push(id)
    item = traced_edge(edit rng, graph, id)
    if must_go or rng.below(2) == 0 { delete.push(item) } else { keep.push(item) }
  }

  for id in kept { keep.push(traced_node(edit rng, graph, id)) }
  for id in deleted { delete.push(traced_node(edit rng, graph, id)) }
  rng.shuffle(edit keep)
  rng.shuffle(edit delete)
  added = names("a", rng.below(3))
  add = random_items(
    edit rng,
    added,
    kept.map(id => "{id}") + added,
    max_edges: 3,
    has_wildcards: false,
  )
  absent = List.filled_by(rng.below(3), _ => traced_around(edit rng, later, kept + deleted, edges))
  Written {
    name: "traced",
    keep,
    delete,
    add,
    absent: absent.filter(items => not items.is_empty()),
  }
}

// Traces some more edges, which are connected to these nodes, and the nodes that they lead to.
fn traced_around(
  edit rng: Rng,
  graph: Graph,
  take nodes: List<NodeId>,
  take edges: List<EdgeId>,
) -> List<Item> {
  var items = List<Item>()
  for _ in 0..2 + rng.below(5) {
    near = graph.edge_ids()
      .filter(id => not edges.has(id) and ends_of(graph, id).any(end => nodes.has(end)))
    id = rng.choice(near) else break
    edges.push(id)
    items.push(traced_edge(edit rng, graph, id))
    for end in ends_of(graph, id) {
      if nodes.has(end) { continue }
      nodes.push(end)
      items.push(traced_node(edit rng, graph, end))
    }
  }

  items
}

fn ends_of(graph: Graph, id: EdgeId) -> [NodeId; 2] {
  edge = graph.edge(id) else panic("it's listed")
  [edge.from, edge.to]
}

fn traced_node(edit rng: Rng, graph: Graph, id: NodeId) -> Item {
  label = graph.label(id) else panic("it's listed")
  if rng.below(4) == 0 { :any_node("{id}") } else { :node("{id}", label) }
}

fn traced_edge(edit rng: Rng, graph: Graph, id: EdgeId) -> Item {
  edge = graph.edge(id) else panic("it's listed")
  if rng.below(4) == 0 {
    :any_edge("{edge.from}", "{edge.to}")
  } else {
    :edge("{edge.from}", edge.label, "{edge.to}")
  }
}

pub type RuleKind = blind | traced | blind_varied | traced_varied

// A rule of any kind. What a traced one forbids may be in the graph, or lack an edge or two.
pub fn rule_of_kind(edit rng: Rng, kind: RuleKind, graph: Graph, name: Text) -> Written {
  match kind {
    :blind => return random_rule(edit rng, name)
    :blind_varied => return random_rule(edit rng, name).varied(edit rng)
    :traced_varied => return rule_of_kind(edit rng, :traced, graph, name).varied(edit rng)
    :traced => {}
  }

  var later = copy graph
  ids = graph.node_ids()
  for _ in 0..rng.below(3) {
    later.add_edge(ids[rng.below(ids.size)], random_label(edit rng), ids[rng.below(ids.size)])
  }

  Written { ..traced_rule(edit rng, graph, later), name }
}

// Has a rule relabel some of its nodes, and puts variables and joined labels in place of some of
// its labels. The variables "p" and "q" are named like labels, and "k0" like a node.
pub fn Written.varied(take self, edit rng: Rng) -> Written {
  all: List<Text> = ["p", "q", "k0"]
  for edit item in @keep { vary(edit rng, edit item, all) }
  for edit item in @delete { vary(edit rng, edit item, all) }
  known = (@keep + @delete).filter_map(item => {
    if label_of(item) is some(:variable(name)) { name } else { none }
  })

  for name in @keep.filter_map(name_of) {
    if rng.below(3) == 0 { @relabel.push(:node(name, random_label(edit rng))) }
  }

  for edit item in @add { vary_or_join(edit rng, edit item, known, known) }
  for edit item in @relabel { vary_or_join(edit rng, edit item, known, known) }

  for edit items in @absent {
    for edit item in items { vary_or_join(edit rng, edit item, all, known) }
  }

  self
}

// A small rule that adds an edge, relabels a node or two, or forbids a larger arrangement. Together
// such rules often complete what one of them forbids.
pub fn random_bit_part(edit rng: Rng) -> Written {
  kept = names("k", 1 + rng.below(2))
  var written = Written {
    name: "bit part",
    keep: kept.map(name => Item.any_node(name)),
    delete: [],
    add: [],
    absent: [],
  }

  if rng.below(2) == 0 {
    written.add.push(:edge(kept[0], random_label(edit rng), kept[kept.size - 1]))
  }

  if rng.below(2) == 0 {
    written.relabel = kept.map(name => Item.node(name, random_label(edit rng)))
  }

  if rng.below(2) == 0 {
    own = names("x", 1 + rng.below(3))
    var items = random_items(edit rng, own, kept + own, max_edges: 2, has_wildcards: false)
    for edit item in items { vary(edit rng, edit item, ["y", "z"]) }
    written.absent.push(items)
  }

  written
}

fn vary(edit rng: Rng, edit item: Item, variables: [Text]) {
  if rng.below(2) == 0 { return }

  // A variable that's named after the label which it replaces keeps a traced rule matching.
  label = if label_of(item) is some(:text(text)) and variables.has(text) and rng.below(4) > 0 {
    Label.variable(text)
  } else {
    Label.variable(rng.choice(variables) else return)
  }

  item = with_label(item, label)
}

// Most joined labels spell the one that the item had. A longer one may be added by another rule.
fn vary_or_join(edit rng: Rng, edit item: Item, variables: [Text], known: [Text]) {
  vary(edit rng, edit item, variables)
  if rng.below(4) > 0 { return }
  first: Segment = match label_of(item) {
    some(:text(text)) => :text(text)
    some(:variable(name)) if known.has(name) => :variable(name)
    else => return
  }

  second = if rng.below(4) == 0 and rng.choice(known) is some(name) {
    Segment.variable(name)
  } else {
    Segment.text("")
  }

  item = with_label(item, :joined([first, second]))
}

fn with_label(item: Item, label: Label) -> Item {
  match item {
    :node(name, _) | :any_node(name) | :node_with(name, _) => :node_with(name, label)
    :edge(from, _, to) | :any_edge(from, to) | :edge_with(from, _, to) =>
      :edge_with(from, label, to)
  }
}

pub fn name_of(item: Item) -> Text? {
  if item is :node(name, _) | :any_node(name) | :node_with(name, _) { name } else { none }
}

pub fn label_of(item: Item) -> Label? {
  match item {
    :node(_, text) | :edge(_, text, _) => Label.text(text)
    :node_with(_, label) | :edge_with(_, label, _) => label
    :any_node(_) | :any_edge(_, _) => none
  }
}

// What a cap at the node "s" repeats: an edge to the matched node "t", a loop, or an edge to a
// further node.
pub type Repeat = parallel | looped | spoke

pub data CapShape { repeat: Repeat, is_outward: Bool, edge_label: Text?, node_label: Text? }

pub fn CapShape.items(self, count: Size, prefix: Str = "x") -> List<Item> {
  var items = List<Item>()
  for name in names(prefix, count) {
    other: Text = match @repeat {
      :parallel => "t"
      :looped => "s"
      :spoke => name
    }

    if @repeat == :spoke {
      items.push(if @node_label is some(label) { :node(name, label) } else { :any_node(name) })
    }

    items.push(edge_at_hub(other, @is_outward, @edge_label))
  }

  items
}

fn edge_at_hub(other: Str, is_outward: Bool, label: Text?) -> Item {
  (from, to) = if is_outward { ("s", other) } else { (other, "s") }
  if label is some(text) { :edge(from, text, to) } else { :any_edge(from, to) }
}

pub fn random_shape(edit rng: Rng) -> CapShape {
  CapShape {
    repeat: [Repeat.parallel, :looped, :spoke, :spoke, :spoke][rng.below(5)],
    is_outward: rng.below(2) == 0,
    edge_label: if rng.below(3) == 0 { none } else { "p" },
    node_label: if rng.below(3) == 0 { none } else { "p" },
  }
}

fn usual_label(edit rng: Rng) -> Text {
  if rng.below(8) == 0 { "q" } else { "p" }
}

fn CapShape.usual_direction(self, edit rng: Rng) -> Bool { @is_outward == (rng.below(8) > 0) }

// A hub n0 with a few edges, most of which would count toward a cap of this shape. If it has
// spares, some more of its nodes would only count with another label.
pub fn CapShape.random_hub(self, edit rng: Rng, has_spares: Bool = false) -> Graph {
  var graph = Graph.new()
  hub = graph.add_node("hub")
  others = List.filled_by(
    1 + rng.below(4),
    _ => graph.add_node(if has_spares { random_label(edit rng) } else { usual_label(edit rng) }),
  )
  for _ in 0..rng.below(6) {
    is_loop = (@repeat == :looped) == (rng.below(8) > 0)
    other = if is_loop { hub } else { others[rng.below(others.size)] }
    (from, to) = if @usual_direction(edit rng) { (hub, other) } else { (other, hub) }
    graph.add_edge(from, usual_label(edit rng), to)
  }

  graph
}

// A rule that keeps, deletes and adds such edges at the hub, under a cap of two or three. Now and
// then its list has an odd part too, so that it only looks like a cap.
pub fn CapShape.random_rule(self, edit rng: Rng) -> Written {
  var keep: List<Item> = [:node("s", "hub")], kept = names("k", rng.below(2))
  if @repeat == :parallel or rng.below(2) == 0 { kept.push("t") }
  keep.append(kept.map(name => Item.any_node(name)))
  keep.append(@random_edges(edit rng, kept, rng.below(6) / 5))

  var delete = @random_edges(edit rng, kept, rng.below(3) / 2)
  if rng.below(4) == 0 {
    delete.extend([:any_node("d"), edge_at_hub("d", @is_outward, none)])
  }

  added = names("a", if @repeat == :spoke { rng.below(3) } else { 0 })
  add = added.map(name => Item.node(name, usual_label(edit rng)))
    + @random_edges(edit rng, kept + added, 1 + rng.below(2))

  var items = @items(2 + rng.below(2))
  match rng.below(12) {
    0..=1 => if kept.has("t") { items = @items(2) + random_shape(edit rng).items(1, "y") }
    2 => if @repeat == :spoke {
      _ = items.pop()
      items.push(edge_at_hub(["x0", "s"][rng.below(2)], @is_outward, @edge_label))
    }
    3 => items = @items(2) + [:node("y", "p")]
    else => {}
  }

  rng.shuffle(edit items)
  Written { name: "capped", keep, delete, add, absent: [items] }
}

// Has a rule at a hub relabel some of what it keeps, and now and then take its cap's labels from a
// node that it matches.
pub fn Written.relabeling_at_cap(take self, edit rng: Rng) -> Written {
  for name in @keep.filter_map(name_of) {
    if name != "s" and rng.below(2) == 0 { @relabel.push(:node(name, random_label(edit rng))) }
  }

  if rng.below(3) == 0 {
    @add.clear()
    @keep.push(:node("r", "q"))
    @relabel.push(:node("r", "p"))
  }

  if rng.below(4) == 0 {
    @keep.push(:node_with("v", :variable("v")))
    for edit item in @absent[0] {
      if label_of(item) is not none { item = with_label(item, :variable("v")) }
    }
  }

  self
}

fn CapShape.random_edges(self, edit rng: Rng, others: [Text], count: Int) -> List<Item> {
  List.filled_by(count, _ => {
    other: Text = if @repeat == :looped { "s" } else { rng.choice(others) else "s" }
    edge_at_hub(other, @usual_direction(edit rng), usual_label(edit rng))
  })
}

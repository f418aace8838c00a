// The graph itself. Only this module can change one, so its claims cover every change.

import ./catalog { Catalog }
import ./elements { Edge, EdgeId, NodeId, Piece, Refusal, Relabeling }
import ./fingerprints { Fingerprint, fingerprint_of }
import ./numbers { follows }

part changes

// The numbers that the next node and the next edge will get.
internal data Counters { next_node: Int = 0, next_edge: Int = 0 }

// A directed graph with a label on each node and edge. It may have loops and parallel edges.
pub type Graph {
  internal readonly catalog: Catalog,
  // The edges at each node, in no order. The catalog's shelves have them too, but by direction,
  // with a loop on both sides. A search asks for the `degree` of each node that it might delete,
  // and getting that from the shelves makes some searches almost twice as slow, and `edges_at` six
  // times.
  touching: Map<NodeId, Set<EdgeId>>,
  internal readonly counters: Counters,
  // Each application so far, even those that have been undone. The nodes and edges can't tell which
  // records may be undone, since other changes may make them just as an application left them.
  internal readonly history: List<Application>,
  // For each node that has any, how many changes to its label haven't been undone.
  relabel_counts: Map<NodeId, Int>,
}
  // No edge dangles.
  claim every _, edge in @catalog.edges {
    @catalog.nodes.has(edge.from) and @catalog.nodes.has(edge.to)
  }
  // `touching` lists exactly the edges at each node.
  claim every node: NodeId { @touching.has(node) == @catalog.nodes.has(node) }
  claim every node, ids in @touching {
    every id: EdgeId {
      ids.has(id) == (@catalog.edges.get(id) is some(edge) and edge.touches(node))
    }
  }
  // A fresh identifier is never one that's in use.
  claim every id, _ in @catalog.nodes { id.number < @counters.next_node }
  claim every id, _ in @catalog.edges { id.number < @counters.next_edge }
  // Nor is it one that a record could still relabel.
  claim every id: NodeId { @times_relabeled(id) == 0 or id.number < @counters.next_node }
  // Neither an application nor its undoing is ever forgotten.
  claim every method { @remembers_history_of(old self) }

// Two graphs are equal if they have the same nodes and edges, under the same identifiers.
Graph is Equal {
  fn equals(self, other: Graph) -> Bool {
    claim result == @differs_only_at(other, none, none)

    @catalog.nodes == other.catalog.nodes and @catalog.edges == other.catalog.edges
  }
}

pub fn Graph.new() -> Graph {
  Graph {
    catalog: Catalog.new(),
    touching: Map(),
    counters: Counters {},
    history: [],
    relabel_counts: Map(),
  }
}

pub fn Graph.node_count(self) -> Size { @catalog.nodes.size }

pub fn Graph.edge_count(self) -> Size { @catalog.edges.size }

// Returns the nodes, oldest first.
pub fn Graph.node_ids(self) -> List<NodeId> { @catalog.nodes.keys().sorted() }

// Returns the edges, oldest first.
pub fn Graph.edge_ids(self) -> List<EdgeId> { @catalog.edges.keys().sorted() }

// Returns a node's label, or none if the graph has no such node.
pub fn Graph.label(self, node: NodeId) -> read Text? { @catalog.nodes.get(node) }

pub fn Graph.edge(self, id: EdgeId) -> read Edge? { @catalog.edges.get(id) }

// Returns the edges that leave or enter a node, oldest first, or none if there's no such node.
pub fn Graph.edges_at(self, node: NodeId) -> List<EdgeId>? {
  claim (result is none) == (@label(node) is none)
  claim if result is some(ids) {
    every id: EdgeId {
      ids.has(id) == (@edge(id) is some(edge) and edge.touches(node))
    }
  }

  (try @touching.get(node)).keys().sorted()
}

// Counts the edges that touch a node of this graph. A loop counts once.
internal fn Graph.degree(self, node: NodeId) -> Size { @touching[node].size }

internal fn Graph.times_relabeled(self, node: NodeId) -> Int { @relabel_counts.get(node) else 0 }

// Says which edge would be left dangling if these nodes and edges were deleted.
internal fn Graph.dangling(self, nodes: [NodeId], edges: [EdgeId]) -> Refusal? {
  claim if result is some(refusal) {
    refusal is :dangling(node, id)
      and nodes.has(node)
      and not edges.has(id)
      and @edge(id) is some(edge)
      and edge.touches(node)
  } else {
    every id, edge in @catalog.edges {
      if nodes.has(edge.from) or nodes.has(edge.to) { edges.has(id) }
    }
  }

  for node in nodes {
    if @oldest_edge_at(node, except: edges) is some(id) { return :dangling(node, id) }
  }

  none
}

// Returns the oldest edge that touches a node, apart from some, without reading the newer ones.
// That takes the shelves, which are in order, and not `touching`.
fn Graph.oldest_edge_at(self, node: NodeId, except: [EdgeId] = []) -> EdgeId? {
  claim if result is some(id) {
    not except.has(id) and @edge(id) is some(edge) and edge.touches(node)
  }

  claim every id, edge in @catalog.edges {
    if edge.touches(node) and not except.has(id) {
      result is some(oldest) and oldest.number <= id.number
    }
  }

  var last: Int? = none
  loop {
    invariant every id, edge in @catalog.edges {
      if edge.touches(node) { except.has(id) or follows(id.number, last) }
    }

    leaving = @catalog.next_on(:edges(node, none, none), last)
    entering = @catalog.next_on(:edges(none, none, node), last)
    number = match (leaving, entering) {
      (some(one), some(other)) => min(one, other)
      else => try (leaving else entering)
    }

    if not except.has(EdgeId { number }) { return EdgeId { number } }
    last = number
  }
}

pub fn Graph.add_node(edit self, take label: Text) -> ignorable NodeId {
  claim (old self).label(result) is none and @label(result) == old label
  claim @differs_only_at(old self, result, none)

  id = NodeId { number: @counters.next_node }
  @counters.next_node += 1
  @put_node(id, label)
  id
}

pub fn Graph.add_edge(edit self, from: NodeId, take label: Text, to: NodeId) -> ignorable EdgeId
    fails Refusal {
  claim fails == ((old self).label(from) is none or (old self).label(to) is none)
  claim if fails { identical(self, old self) }
  claim if succeeds {
    (old self).edge(result) is none
      and @edge(result) == Edge { from, label: old label, to }
      and @differs_only_at(old self, none, result)
  }

  if not @catalog.nodes.has(from) { fail :missing_node(from) }
  if not @catalog.nodes.has(to) { fail :missing_node(to) }
  id = EdgeId { number: @counters.next_edge }
  @counters.next_edge += 1
  @put_edge(id, Edge { from, label, to })
  id
}

// Removes a node, which is refused while any edge touches it.
pub fn Graph.remove_node(edit self, node: NodeId) fails Refusal {
  claim if fails { identical(self, old self) } else { @label(node) is none }
  claim fails
    == ((old self).label(node) is none or any _, edge in old @catalog.edges { edge.touches(node) })
  claim @differs_only_at(old self, node, none)

  if not @catalog.nodes.has(node) { fail :missing_node(node) }
  if @oldest_edge_at(node) is some(edge) { fail :dangling(node, edge) }
  @drop_node(node)
}

pub fn Graph.remove_edge(edit self, id: EdgeId) fails Refusal {
  claim fails == ((old self).edge(id) is none)
  claim if fails { identical(self, old self) } else { @edge(id) is none }
  claim @differs_only_at(old self, none, id)

  if not @catalog.edges.has(id) { fail :missing_edge(id) }
  @drop_edge(id)
}

// Every other node and edge is as it was.
spec fn Graph.differs_only_at(self, earlier: Graph, node: NodeId?, edge: EdgeId?) -> Bool {
  (every id: NodeId { id == node or @label(id) == earlier.label(id) })
    and every id: EdgeId { id == edge or @edge(id) == earlier.edge(id) }
}

// Prints a line for each node and then for each edge.
pub Graph is Shown {
  fn text(self) -> Text {
    nodes = @node_ids().map(id => "{id}: {@catalog.nodes[id]}")
    edges = @edge_ids().map(id => "{id}: {@catalog.edges[id]}")
    (nodes + edges).join("\n")
  }
}

// Every change is made of the five steps below.

fn Graph.put_node(edit self, id: NodeId, take label: Text) {
  proved require not @catalog.nodes.has(id) and id.number < @counters.next_node

  @catalog.put_node(id, label)
  @touching[id] = Set()
}

fn Graph.put_edge(edit self, id: EdgeId, take edge: Edge) {
  proved require not @catalog.edges.has(id) and id.number < @counters.next_edge
  proved require @catalog.nodes.has(edge.from) and @catalog.nodes.has(edge.to)

  @touching[edge.from].add(id)
  @touching[edge.to].add(id)
  @catalog.put_edge(id, edge)
}

// Makes a change of label if the side is `:after`, and takes it back if it's `:before`.
fn Graph.set_label(edit self, side: Side, relabeling: Relabeling) {
  proved require @catalog.nodes.has(relabeling.node)

  id = relabeling.node
  @catalog.drop_node(id)
  @catalog.put_node(id, label_on(side, relabeling))
  count = @times_relabeled(id) + side.step
  if count == 0 { @relabel_counts.swap_remove(id) } else { @relabel_counts[id] = count }
}

fn Graph.drop_node(edit self, id: NodeId) {
  proved require @catalog.nodes.has(id)
  proved require every _, edge in @catalog.edges { not edge.touches(id) }

  @catalog.drop_node(id)
  @touching.swap_remove(id)
}

fn Graph.drop_edge(edit self, id: EdgeId) {
  proved require @catalog.edges.has(id)

  edge = @catalog.edges[id]
  @touching[edge.from].swap_remove(id)
  @touching[edge.to].swap_remove(id)
  @catalog.drop_edge(id)
}

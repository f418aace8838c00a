// Exchanging one piece of a graph for another, and relabeling nodes that stay. An undo is the same
// the other way around.

part of graphs

// What a graph remembers of an application, which is the same size however much that did.
internal data Application { fingerprint: Fingerprint, after: Counters, is_undone: Bool = false }

// An exchange that was made, with the graph's counters before and after it.
internal type Change {
  // Its position in the graph's `history`. Unlike an identifier, this is never given out again.
  internal readonly number: Size,
  internal readonly removed: Piece,
  internal readonly added: Piece,
  internal readonly relabeled: List<Relabeling>,
  internal readonly before: Counters,
  internal readonly after: Counters,
  internal readonly fingerprint: Fingerprint,
}
  claim is_numbered_between(@added, @before, @after)
  claim every id, _ in @removed.nodes { id.number < @before.next_node }
  claim every id, _ in @removed.edges { id.number < @before.next_edge }
  claim are_of_different_nodes(@relabeled)
  claim every relabeling in @relabeled {
    relabeling.node.number < @before.next_node and not @removed.nodes.has(relabeling.node)
  }

internal fn Change.application(self) -> Application {
  Application { fingerprint: @fingerprint, after: @after }
}

// The piece has all the identifiers that are given out between the two counts, and no others.
internal spec fn is_numbered_between(piece: Piece, before: Counters, after: Counters) -> Bool {
  before.next_node <= after.next_node
    and before.next_edge <= after.next_edge
    and (every id: NodeId {
      piece.nodes.has(id) == (before.next_node <= id.number < after.next_node)
    })
    and every id: EdgeId {
      piece.edges.has(id) == (before.next_edge <= id.number < after.next_edge)
    }
}

// One of a relabeling's two labels, and what going to it adds to the count of a node's relabelings.
internal table Side | step: Int {
  before            | -1
  after             | 1
}

fn label_on(side: Side, relabeling: Relabeling) -> read Text {
  match side {
    :before => relabeling.old_label
    :after => relabeling.new_label
  }
}

internal spec fn relabels(relabelings: [Relabeling], id: NodeId) -> Bool {
  any relabeling in relabelings { relabeling.node == id }
}

fn are_of_different_nodes(relabelings: [Relabeling]) -> Bool {
  every at, one in relabelings {
    every earlier in 0..at { relabelings[earlier].node != one.node }
  }
}

// Copies some nodes and edges, which have to be in the graph.
internal fn Graph.piece(self, nodes: [NodeId], edges: [EdgeId]) -> Piece {
  claim every id: NodeId {
    result.nodes.get(id) == if nodes.has(id) { @label(id) } else { none }
  }

  claim every id: EdgeId {
    result.edges.get(id) == if edges.has(id) { @edge(id) } else { none }
  }

  var piece = Piece {}
  for id in nodes { piece.nodes[id] = @catalog.nodes[id] }
  for id in edges { piece.edges[id] = @catalog.edges[id] }
  piece
}

// Exchanges a piece for one with fresh identifiers, which bring the counters to `after`.
internal fn Graph.rewrite(
  edit self,
  take removed: Piece,
  take added: Piece,
  take relabeled: List<Relabeling>,
  after: Counters,
) -> Change {
  proved require is_numbered_between(added, @counters, after)
  proved require @has_labels(:before, relabeled)
  require are_of_different_nodes(relabeled)
  require relabeled.all(relabeling => not removed.nodes.has(relabeling.node))
  claim identical(result.removed, old removed) and identical(result.added, old added)
  claim result.relabeled == old relabeled and @went_to(:after, result.relabeled, old self)
  claim result.before == old @counters and result.after == after and @counters == after
  claim (old self).holds(result.removed)
    and @is_exchange_of(old self, result.removed, result.added, result.relabeled)
  claim @can_exchange(result.added, result.removed)
  claim result.number == old @history.size and @history == old @history + [result.application()]

  before = @counters
  @counters = after
  if @exchange_refusal(removed, added) is some(refusal) {
    panic("a match that passed its check didn't fit: {refusal}")
  }

  @exchange(removed, added)
  @set_labels(:after, relabeled)
  fingerprint = fingerprint_of(removed, added, relabeled)
  change = Change { number: @history.size, removed, added, relabeled, before, after, fingerprint }
  @history.push(change.application())
  change
}

internal fn Graph.reverse(edit self, change: Change) fails Refusal {
  claim succeeds
    == ((old self).has_made(change)
      and (old self).has_labels(:after, change.relabeled)
      and (old self).can_exchange(change.added, change.removed)
      and not (old self).has_undone(change.number))
  claim (fails :foreign_record) == not (old self).has_made(change)
  claim if fails :already_undone { (old self).has_undone(change.number) }
  claim if fails { identical(self, old self) }
  claim if succeeds {
    @is_exchange_of(old self, change.added, change.removed, change.relabeled)
      and @went_to(:before, change.relabeled, old self)
  }

  claim @counters
    == if succeeds
        and old @counters == (old self).history[change.number].after
        and not @has_relabeled_any_of(change.added) {
          (old @counters).without(change)
        } else {
          old @counters
        }

  claim if succeeds {
    every number: Size {
      @has_undone(number) == (number == change.number or (old self).has_undone(number))
    }
  }

  if not @has_made(change) { fail :foreign_record }
  for relabeling in change.relabeled {
    if @label(relabeling.node) != relabeling.new_label { fail :missing_node(relabeling.node) }
  }

  if @exchange_refusal(change.added, change.removed) is some(refusal) { fail refusal }
  if @has_undone(change.number) { fail :already_undone }
  @exchange(change.added, change.removed)
  @set_labels(:before, change.relabeled)
  @history[change.number].is_undone = true

  // If a later change has taken identifiers, or has relabeled a node that this one added, its
  // record may mention this one's identifiers, so those mustn't be given out again.
  if @counters == @history[change.number].after and not @has_relabeled_any_of(change.added) {
    @counters = @counters.without(change)
  }
}

internal fn Graph.has_relabeled_any_of(self, piece: Piece) -> Bool {
  piece.nodes.any((id, _) => @times_relabeled(id) != 0)
}

// Takes back the identifiers that a change added. If it comes from a copy and added no nodes, say,
// its count of those may not be this graph's, so the two counts are taken back separately.
fn Counters.without(take self, change: Change) -> Counters {
  if @next_node == change.after.next_node { @next_node = change.before.next_node }
  if @next_edge == change.after.next_edge { @next_edge = change.before.next_edge }
  self
}

// Whether the application at the change's place in this graph's history did just what it did.
internal fn Graph.has_made(self, change: Change) -> Bool {
  change.number < @history.size and @history[change.number].fingerprint == change.fingerprint
}

internal fn Graph.has_undone(self, number: Size) -> Bool {
  number < @history.size and @history[number].is_undone
}

internal spec fn Graph.remembers_history_of(self, earlier: Graph) -> Bool {
  earlier.history.size <= @history.size and every number, was in earlier.history {
    now = @history[number]
    now.fingerprint == was.fingerprint
      and now.after == was.after
      and (now.is_undone or not was.is_undone)
  }
}

// The graph has everything in the piece, with the same labels and ends.
internal spec fn Graph.holds(self, piece: Piece) -> Bool {
  (every id, label in piece.nodes { @catalog.nodes.get(id) == label })
    and every id, edge in piece.edges { @catalog.edges.get(id) == edge }
}

internal spec fn Graph.has_labels(self, side: Side, relabelings: [Relabeling]) -> Bool {
  every relabeling in relabelings { @label(relabeling.node) == label_on(side, relabeling) }
}

// The nodes have their labels from this side, and the graph has counted that since the earlier one.
internal spec fn Graph.went_to(
  self,
  side: Side,
  relabelings: [Relabeling],
  earlier: Graph,
) -> Bool {
  @has_labels(side, relabelings) and every id: NodeId {
    @times_relabeled(id)
      == earlier.times_relabeled(id) + if relabels(relabelings, id) { side.step } else { 0 }
  }
}

// The outgoing piece is there, the incoming one's identifiers are free, and no edge would dangle.
internal spec fn Graph.can_exchange(self, outgoing: Piece, incoming: Piece) -> Bool {
  @holds(outgoing)
    and (every id, edge in @catalog.edges {
      if outgoing.nodes.has(edge.from) or outgoing.nodes.has(edge.to) { outgoing.edges.has(id) }
    })
    and (every id, _ in incoming.nodes { @is_node_id_free(id) })
    and every id, edge in incoming.edges {
      @is_edge_id_free(id)
        and @has_node_after(outgoing, incoming, edge.from)
        and @has_node_after(outgoing, incoming, edge.to)
    }
}

// This graph is the earlier one, without the outgoing piece and with the incoming one. It
// says nothing about the labels of the relabeled nodes.
internal spec fn Graph.is_exchange_of(
  self,
  earlier: Graph,
  outgoing: Piece,
  incoming: Piece,
  relabeled: [Relabeling],
) -> Bool {
  (every id: NodeId {
    relabels(relabeled, id)
      or @label(id)
        == if incoming.nodes.has(id) {
          incoming.nodes.get(id)
        } else if outgoing.nodes.has(id) {
          none
        } else {
          earlier.label(id)
        }
  })
    and every id: EdgeId {
      @edge(id)
        == if incoming.edges.has(id) {
          incoming.edges.get(id)
        } else if outgoing.edges.has(id) {
          none
        } else {
          earlier.edge(id)
        }
    }
}

fn Graph.exchange_refusal(self, outgoing: Piece, incoming: Piece) -> Refusal? {
  claim (result is none) == @can_exchange(outgoing, incoming)
  claim result is not some(:foreign_record | :already_undone)

  for id, label in outgoing.nodes {
    invariant every other, text in outgoing.nodes {
      _rest.has(other) or @catalog.nodes.get(other) == text
    }

    if @catalog.nodes.get(id) != label { return :missing_node(id) }
  }

  for id, edge in outgoing.edges {
    invariant every other, ends in outgoing.edges {
      _rest.has(other) or @catalog.edges.get(other) == ends
    }

    if @catalog.edges.get(id) != edge { return :missing_edge(id) }
  }

  for id, _ in incoming.nodes {
    invariant every other, _ in incoming.nodes { _rest.has(other) or @is_node_id_free(other) }

    if not @is_node_id_free(id) { return :unavailable_node(id) }
  }

  for id, edge in incoming.edges {
    if not @is_edge_id_free(id) { return :unavailable_edge(id) }
    if not @has_node_after(outgoing, incoming, edge.from) { return :missing_node(edge.from) }
    if not @has_node_after(outgoing, incoming, edge.to) { return :missing_node(edge.to) }
  }

  @dangling(outgoing.nodes.keys(), outgoing.edges.keys())
}

fn Graph.is_node_id_free(self, id: NodeId) -> Bool {
  id.number < @counters.next_node and not @catalog.nodes.has(id)
}

fn Graph.is_edge_id_free(self, id: EdgeId) -> Bool {
  id.number < @counters.next_edge and not @catalog.edges.has(id)
}

fn Graph.has_node_after(self, outgoing: Piece, incoming: Piece, id: NodeId) -> Bool {
  incoming.nodes.has(id) or (@catalog.nodes.has(id) and not outgoing.nodes.has(id))
}

fn Graph.exchange(edit self, outgoing: Piece, incoming: Piece) {
  proved require @can_exchange(outgoing, incoming)
  claim @is_exchange_of(old self, outgoing, incoming, []) and @counters == old @counters
  claim @history == old @history

  @drop_edges(outgoing.edges)
  @drop_nodes(outgoing.nodes)
  @put_nodes(incoming.nodes)
  @put_edges(incoming.edges)
}

fn Graph.set_labels(edit self, side: Side, relabelings: [Relabeling]) {
  proved require are_of_different_nodes(relabelings)
  proved require every relabeling in relabelings { @catalog.nodes.has(relabeling.node) }
  claim identical(@catalog.edges, old @catalog.edges) and @counters == old @counters
  claim @went_to(side, relabelings, old self) and @history == old @history
  claim every id: NodeId {
    relabels(relabelings, id) or @label(id) == (old self).label(id)
  }

  for relabeling in relabelings { @set_label(side, relabeling) }
}

fn Graph.drop_edges(edit self, edges: Map<EdgeId, Edge>) {
  proved require every id, _ in edges { @catalog.edges.has(id) }
  claim identical(@catalog.nodes, old @catalog.nodes) and @counters == old @counters
  claim every id: EdgeId {
    @edge(id) == if edges.has(id) { none } else { (old self).edge(id) }
  }

  for id, _ in edges {
    invariant every other: EdgeId {
      @edge(other)
        == if edges.has(other) and not _rest.has(other) { none } else { (old self).edge(other) }
    }

    @drop_edge(id)
  }
}

fn Graph.drop_nodes(edit self, nodes: Map<NodeId, Text>) {
  proved require every id, _ in nodes { @catalog.nodes.has(id) }
  proved require every _, edge in @catalog.edges {
    not nodes.has(edge.from) and not nodes.has(edge.to)
  }

  claim identical(@catalog.edges, old @catalog.edges) and @counters == old @counters
  claim every id: NodeId {
    @label(id) == if nodes.has(id) { none } else { (old self).label(id) }
  }

  for id, _ in nodes {
    invariant every other: NodeId {
      @label(other)
        == if nodes.has(other) and not _rest.has(other) { none } else { (old self).label(other) }
    }

    @drop_node(id)
  }
}

fn Graph.put_nodes(edit self, nodes: Map<NodeId, Text>) {
  proved require every id, _ in nodes { @is_node_id_free(id) }
  claim identical(@catalog.edges, old @catalog.edges) and @counters == old @counters
  claim every id: NodeId { @label(id) == (nodes.get(id) else (old self).label(id)) }

  for id, label in nodes {
    invariant every other: NodeId {
      @label(other)
        == if nodes.has(other) and not _rest.has(other) {
          nodes.get(other)
        } else {
          (old self).label(other)
        }
    }

    @put_node(id, label)
  }
}

fn Graph.put_edges(edit self, edges: Map<EdgeId, Edge>) {
  proved require every id, edge in edges {
    @is_edge_id_free(id) and @catalog.nodes.has(edge.from) and @catalog.nodes.has(edge.to)
  }

  claim identical(@catalog.nodes, old @catalog.nodes) and @counters == old @counters
  claim every id: EdgeId { @edge(id) == (edges.get(id) else (old self).edge(id)) }

  for id, edge in edges {
    invariant every other: EdgeId {
      @edge(other)
        == if edges.has(other) and not _rest.has(other) {
          edges.get(other)
        } else {
          (old self).edge(other)
        }
    }

    @put_edge(id, edge)
  }
}

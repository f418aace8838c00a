// Applying a match.

part of graph_rewrite

// What one application did, which is enough to reverse it.
pub type Record {
  pub readonly found: Match,
  internal readonly change: Change,
  // The graph just before and just after. Only proofs have these, so they cost nothing.
  before: ProofOnly<Graph>,
  after: ProofOnly<Graph>,
}
  // The match was safe, and what was deleted, added and relabeled is what its rule says.
  claim if check(@before, @found) returns refusal { refusal is none }
  claim is_present(@before, @found) and leaves_no_edge_dangling(@before, @found)
  claim @found.deletes(@change.removed)
    and @found.adds(@change.added, @change.before, @change.after)
  claim @change.relabeled == @found.label_changes()
  claim every node, label in @before.catalog.nodes {
    @found.nodes.has(node)
      or (@after.label(node) == label and has_same_edges_at(@after, @before, node))
  }
  // The record has all that changed, and can be reversed.
  claim @before.holds(@change.removed)
    and @after.is_exchange_of(@before, @change.removed, @change.added, @change.relabeled)
  claim @before.has_labels(:before, @change.relabeled)
    and @after.went_to(:after, @change.relabeled, @before)
  claim @after.can_exchange(@change.added, @change.removed)
  claim @change.before == @before.counters and @change.after == @after.counters
  claim @change.number == @before.history.size
    and @after.history == @before.history + [@change.application()]

// Returns the nodes and the edges that were deleted, as they were.
pub fn Record.deleted(self) -> read Piece { @change.removed }

// Returns the nodes and the edges that were added, in the order of the rule's `add`.
pub fn Record.added(self) -> read Piece { @change.added }

// Returns the nodes whose labels changed, in the order of the rule's `relabel`.
pub fn Record.relabeled(self) -> [Relabeling] { @change.relabeled }

// Returns the node that a name in the rule's `keep`, `delete` or `add` stood for.
pub fn Record.node(self, name: Str) -> NodeId? {
  at = try @found.rule.names.find_where(other => other == name)
  @found.node_at(at, @change.before)
}

// Rewrites the graph at one match, unless `check` refuses it.
pub fn apply(edit graph: Graph, found: Match) -> Record fails Refusal {
  claim fails == (check(old graph, found) is not none)
  claim if fails { identical(graph, old graph) }
  claim if succeeds { leaves_no_edge_dangling(old graph, found) }

  // What the match relabels has its new label, and the record lists those that changed.
  claim if succeeds {
    graph.went_to(:after, result.relabeled(), old graph)
      and result.relabeled() == found.label_changes()
  }

  // No node gets a label but the one that the rule writes for it, from the labels that it matched.
  claim if succeeds {
    every id, was in (old graph).catalog.nodes {
      if graph.label(id) is some(now) and now != was {
        result.relabeled().has(Relabeling { node: id, old_label: was, new_label: now })
          and any new in found.rule.new_labels {
            found.nodes.get(new.node) == id and new.label.means(found.variables, now)
          }
      }
    }
  }

  // Each node that the rule relabels has that label now, unless it already did.
  claim if succeeds {
    every new in found.rule.new_labels {
      id = found.nodes[new.node]
      (graph.label(id) is some(now) and new.label.means(found.variables, now))
        or ((old graph).label(id) is some(was) and new.label.means(found.variables, was))
    }
  }

  claim if succeeds {
    every listed in result.relabeled() {
      graph.label(listed.node) != (old graph).label(listed.node)
    }
  }

  // What it deletes is gone, and everything else that was there is as it was.
  claim if succeeds {
    every id, label in (old graph).catalog.nodes {
      relabels(result.relabeled(), id)
        or graph.label(id) == if found.deleted_nodes().has(id) { none } else { some(label) }
    }
  }

  claim if succeeds {
    every id, edge in (old graph).catalog.edges {
      graph.edge(id) == if found.deleted_edges().has(id) { none } else { some(edge) }
    }
  }

  // What it adds is what the rule says, and a node outside the match neither gains nor loses an
  // edge.
  claim if succeeds {
    found.adds(result.added(), (old graph).counters, graph.counters)
  }

  claim if succeeds {
    every node, _ in (old graph).catalog.nodes {
      found.nodes.has(node) or has_same_edges_at(graph, old graph, node)
    }
  }

  // The record has all that changed, and can be reversed.
  claim if succeeds {
    (old graph).holds(result.deleted())
      and graph.is_exchange_of(old graph, result.deleted(), result.added(), result.relabeled())
      and (old graph).has_labels(:before, result.relabeled())
      and graph.can_exchange(result.added(), result.deleted())
      and result.change.before == (old graph).counters
      and result.change.after == graph.counters
      and result.change.number == (old graph).history.size
      and graph.history == (old graph).history + [result.change.application()]
  }

  claim if succeeds {
    identical(result.found, found)
      and identical(result.before, old graph)
      and identical(result.after, graph)
  }

  spec earlier = graph
  if check(graph, found) is some(refusal) { fail refusal }
  removed = graph.piece(found.deleted_nodes(), found.deleted_edges())
  (added, after) = found.additions(graph.counters)

  // allow(slow-guard): it only loops over the nodes that this match relabels.
  change = graph.rewrite(removed, added, found.label_changes(), after)
  Record { found, change, before: proof_only(earlier), after: proof_only(graph) }
}

spec fn Match.deletes(self, piece: Piece) -> Bool {
  (every id: NodeId { piece.nodes.has(id) == @deleted_nodes().has(id) })
    and every id: EdgeId { piece.edges.has(id) == @deleted_edges().has(id) }
}

// The piece is just what the rule adds at this match, numbered in order between the two counts.
spec fn Match.adds(self, piece: Piece, before: Counters, after: Counters) -> Bool {
  is_numbered_between(piece, before, after)
    and after.next_node == before.next_node + @rule.added_labels.size
    and after.next_edge == before.next_edge + @rule.added_edges.size
    and (every id, label in piece.nodes {
      @rule.added_labels[id.number - before.next_node].means(@variables, label)
    })
    and every id, edge in piece.edges {
      wanted = @rule.added_edges[id.number - before.next_edge]
      wanted.label.means(@variables, edge.label)
        and @names_node(wanted.from, edge.from, before)
        and @names_node(wanted.to, edge.to, before)
    }
}

// The name at this position in the rule stands for the node, which is a matched or an added one.
spec fn Match.names_node(self, at: Int, node: NodeId, before: Counters) -> Bool {
  if @nodes.get(at) is some(matched) {
    node == matched
  } else {
    node.number - before.next_node == at - @nodes.size
  }
}

// Any edge that touches the node in one of the graphs is the same in the other.
spec fn has_same_edges_at(graph: Graph, earlier: Graph, node: NodeId) -> Bool {
  (every id, edge in graph.catalog.edges {
    if edge.touches(node) { earlier.edge(id) == edge }
  })
    and every id, edge in earlier.catalog.edges {
      if edge.touches(node) { graph.edge(id) == edge }
    }
}

// Returns what the rule adds here, numbered from `first`, and the counters that follow it.
fn Match.additions(self, first: Counters) -> (Piece, Counters) {
  claim @adds(result.0, first, result.1)

  var piece = Piece {}, next = first
  for label in @rule.added_labels {
    piece.nodes[NodeId { number: next.next_node }] = label.written(@variables)
    next.next_node += 1
  }

  for edge in @rule.added_edges {
    piece.edges[EdgeId { number: next.next_edge }] = Edge {
      from: @node_at(edge.from, first),
      label: edge.label.written(@variables),
      to: @node_at(edge.to, first),
    }

    next.next_edge += 1
  }

  (piece, next)
}

// Returns the node for a position in the rule's names, if the added ones are numbered from `first`.
fn Match.node_at(self, at: Size, first: Counters) -> NodeId {
  if at < @nodes.size {
    @nodes[at]
  } else {
    NodeId { number: first.next_node + (at - @nodes.size) }
  }
}

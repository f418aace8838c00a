// Applying a match.

part of graph_rewrite

// What one application did, which is enough to reverse it.
pub type Record {
  pub readonly found: Match,
  internal readonly change: Change,
  // The graph just before and just after. Only proofs have these, so they cost nothing.
  before: ProofOnly<Graph>,
  after: ProofOnly<Graph>,
}
  // These are steps for the proofs about undoing, batches and runs, which only have a record to go
  // on. The promises to a user are on `apply`.
  claim if check(@before, @found) returns refusal { refusal is none }
  claim is_present(@before, @found) and leaves_no_edge_dangling(@before, @found)
  claim @found.deletes(@change.removed)
    and @found.adds(@change.added, @change.before, @change.after)
  claim @change.relabeled == @found.label_changes()
  claim @found.leaves_other_nodes_alone(@before, @after)
  claim is_reversible_step(@change, @before, @after)

// Returns the nodes and the edges that were deleted, as they were.
pub fn Record.deleted(self) -> read Piece { @change.removed }

// Returns the nodes and the edges that were added, in the order of the rule's `add`.
pub fn Record.added(self) -> read Piece { @change.added }

// Returns the nodes whose labels changed, in the order of the rule's `relabel`.
pub fn Record.relabeled(self) -> [Relabeling] { @change.relabeled }

// Returns the node that a name in the rule's `keep`, `delete` or `add` stood for.
pub fn Record.node(self, name: Str) -> NodeId? {
  at = try @found.rule.names.find_where(other => other == name)
  @found.node_at(at, @change.before)
}

// Rewrites the graph at one match, unless `check` refuses it.
pub fn apply(edit graph: Graph, found: Match) -> Record fails Refusal {
  // A safe match is never refused, and a refused one changes nothing.
  claim fails == (check(old graph, found) is not none)
  claim if fails { identical(graph, old graph) }
  claim if succeeds { leaves_no_edge_dangling(old graph, found) }

  // It deletes, adds and relabels just what the rule says, and nothing outside the match changes.
  claim if succeeds {
    found.removes_just_what_it_deletes(result.relabeled(), old graph, graph)
  }

  claim if succeeds {
    found.adds(result.added(), (old graph).counters, graph.counters)
  }

  claim if succeeds { found.writes_each_new_label(old graph, graph) }
  claim if succeeds { found.writes_no_other_label(old graph, graph) }
  claim if succeeds {
    lists_just_the_changed_labels(result.relabeled(), old graph, graph)
  }

  claim if succeeds { found.leaves_other_nodes_alone(old graph, graph) }

  // For other proofs: all that's claimed on `Record` holds of this match and these two graphs.
  claim if succeeds {
    identical(result.found, found)
      and identical(result.before, old graph)
      and identical(result.after, graph)
  }

  spec earlier = graph
  if check(graph, found) is some(refusal) { fail refusal }
  removed = graph.piece(found.deleted_nodes(), found.deleted_edges())
  (added, after) = found.additions(graph.counters)

  // allow(slow-guard): it only loops over the nodes that this match relabels.
  change = graph.rewrite(removed, added, found.label_changes(), after)
  Record { found, change, before: proof_only(earlier), after: proof_only(graph) }
}

// Returns what the rule adds here, numbered from `first`, and the counters that follow it.
fn Match.additions(self, first: Counters) -> (Piece, Counters) {
  claim @adds(result.0, first, result.1)

  var piece = Piece {}, next = first
  for label in @rule.added_labels {
    piece.nodes[NodeId { number: next.next_node }] = label.written(@variables)
    next.next_node += 1
  }

  for edge in @rule.added_edges {
    piece.edges[EdgeId { number: next.next_edge }] = Edge {
      from: @node_at(edge.from, first),
      label: edge.label.written(@variables),
      to: @node_at(edge.to, first),
    }

    next.next_edge += 1
  }

  (piece, next)
}

// Returns the node for a position in the rule's names, if the added ones are numbered from `first`.
fn Match.node_at(self, at: Size, first: Counters) -> NodeId {
  if at < @nodes.size {
    @nodes[at]
  } else {
    NodeId { number: first.next_node + (at - @nodes.size) }
  }
}

// The rest of this file defines the terms of the claims above.

spec fn Match.deletes(self, piece: Piece) -> Bool {
  (every id: NodeId { piece.nodes.has(id) == @deleted_nodes().has(id) })
    and every id: EdgeId { piece.edges.has(id) == @deleted_edges().has(id) }
}

// The piece is just what the rule adds at this match, numbered in order between the two counts.
spec fn Match.adds(self, piece: Piece, before: Counters, after: Counters) -> Bool {
  is_numbered_between(piece, before, after)
    and after.next_node == before.next_node + @rule.added_labels.size
    and after.next_edge == before.next_edge + @rule.added_edges.size
    and (every id, label in piece.nodes {
      @rule.added_labels[id.number - before.next_node].means(@variables, label)
    })
    and every id, edge in piece.edges {
      wanted = @rule.added_edges[id.number - before.next_edge]
      wanted.label.means(@variables, edge.label)
        and @names_node(wanted.from, edge.from, before)
        and @names_node(wanted.to, edge.to, before)
    }
}

// The name at this position in the rule stands for the node, which is a matched or an added one.
spec fn Match.names_node(self, at: Int, node: NodeId, before: Counters) -> Bool {
  if @nodes.get(at) is some(matched) {
    node == matched
  } else {
    node.number - before.next_node == at - @nodes.size
  }
}

// Each node that the rule relabels has that label now, unless it already did.
spec fn Match.writes_each_new_label(self, earlier: Graph, graph: Graph) -> Bool {
  every new in @rule.new_labels {
    id = @nodes[new.node]
    (graph.label(id) is some(now) and new.label.means(@variables, now))
      or (earlier.label(id) is some(was) and new.label.means(@variables, was))
  }
}

// No node gets a label but the one that the rule writes for it, from the labels that it matched.
spec fn Match.writes_no_other_label(self, earlier: Graph, graph: Graph) -> Bool {
  every id, was in earlier.catalog.nodes {
    if graph.label(id) is some(now) and now != was {
      any new in @rule.new_labels {
        @nodes.get(new.node) == id and new.label.means(@variables, now)
      }
    }
  }
}

spec fn lists_just_the_changed_labels(
  relabeled: [Relabeling],
  earlier: Graph,
  graph: Graph,
) -> Bool {
  (every listed in relabeled { graph.label(listed.node) != earlier.label(listed.node) })
    and every id, was in earlier.catalog.nodes {
      if graph.label(id) is some(now) and now != was {
        relabeled.has(Relabeling { node: id, old_label: was, new_label: now })
      }
    }
}

// What the match deletes is gone. All else that was there is as it was, unless it was relabeled.
spec fn Match.removes_just_what_it_deletes(
  self,
  relabeled: [Relabeling],
  earlier: Graph,
  graph: Graph,
) -> Bool {
  (every id, label in earlier.catalog.nodes {
    relabels(relabeled, id)
      or graph.label(id) == if @deleted_nodes().has(id) { none } else { some(label) }
  })
    and every id, edge in earlier.catalog.edges {
      graph.edge(id) == if @deleted_edges().has(id) { none } else { some(edge) }
    }
}

// A node outside the match keeps its label, and neither gains nor loses an edge.
spec fn Match.leaves_other_nodes_alone(self, earlier: Graph, graph: Graph) -> Bool {
  every node, label in earlier.catalog.nodes {
    @nodes.has(node) or (graph.label(node) == label and has_same_edges_at(graph, earlier, node))
  }
}

// Any edge that touches the node in one of the graphs is the same in the other.
spec fn has_same_edges_at(graph: Graph, earlier: Graph, node: NodeId) -> Bool {
  (every id, edge in graph.catalog.edges {
    if edge.touches(node) { earlier.edge(id) == edge }
  })
    and every id, edge in earlier.catalog.edges {
      if edge.touches(node) { graph.edge(id) == edge }
    }
}

// The change has all that differs between the two graphs, and the later one could reverse it.
spec fn is_reversible_step(change: Change, earlier: Graph, graph: Graph) -> Bool {
  earlier.holds(change.removed)
    and graph.is_exchange_of(earlier, change.removed, change.added, change.relabeled)
    and earlier.has_labels(:before, change.relabeled)
    and graph.went_to(:after, change.relabeled, earlier)
    and graph.can_exchange(change.added, change.removed)
    and change.before == earlier.counters
    and change.after == graph.counters
    and change.number == earlier.history.size
    and graph.history == earlier.history + [change.application()]
}

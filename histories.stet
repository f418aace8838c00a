// What a list of records says about a graph. Only claims use this.

part of graph_rewrite

// Each application began with the graph that the one before it left.
spec fn is_unbroken(records: [Record]) -> Bool {
  every at in 1..records.size {
    identical(records[at].before, records[at - 1].after)
      and records[at].change.number == records[0].change.number + at
  }
}

// These applications, and nothing else, turned the earlier graph into this one.
spec fn is_history(records: [Record], earlier: Graph, graph: Graph) -> Bool {
  last = records.last() else return identical(graph, earlier)
  identical(records[0].before, earlier)
    and is_unbroken(records)
    and identical(last.after, graph)
    and graph.remembers_history_of(earlier)
    and (every number: Size { graph.has_undone(number) == earlier.has_undone(number) })
    and every record in records { is_in_force(record, graph) }
}

// The graph remembers the application just as it was made, so it hasn't undone it.
spec fn is_in_force(record: Record, graph: Graph) -> Bool {
  graph.history.get(record.change.number) == record.change.application()
}

// The two records stand for one application.
internal spec fn Record.is_like(self, other: Record) -> Bool {
  @change.number == other.change.number and @change.fingerprint == other.change.fingerprint
}

proof fn history_grows(records: [Record], earlier: Graph, next: Record) {
  require is_history(records, earlier, next.before)
  claim is_history(records + [next], earlier, next.after)
}

proof fn histories_join(
  first: [Record],
  second: [Record],
  start: Graph,
  middle: Graph,
  end: Graph,
) {
  require is_history(first, start, middle), is_history(second, middle, end)
  claim is_history(first + second, start, end)

  if second.last() is some(last) {
    rest = second[..second.size - 1]
    histories_join(first, rest, start, middle, last.before)
    history_grows(first + rest, start, last)
  }
}

// A node that's in none of the matches still has its label, and has just the edges that it had.
spec fn leaves_the_rest_alone(records: [Record], earlier: Graph, graph: Graph) -> Bool {
  every node, label in earlier.catalog.nodes {
    (any record in records { record.found.nodes.has(node) })
      or (graph.label(node) == label and has_same_edges_at(graph, earlier, node))
  }
}

spec fn is_selected_or_new(id: NodeId, within: [NodeId]?, earlier: Graph) -> Bool {
  is_selected(id, within) or id.number >= earlier.counters.next_node
}

spec fn stays_within(records: [Record], earlier: Graph, within: [NodeId]?) -> Bool {
  every record in records {
    every id in record.found.nodes { is_selected_or_new(id, within, earlier) }
  }
}

// A node that isn't selected still has its label, and has just the edges that it had.
spec fn leaves_unselected_alone(within: [NodeId]?, earlier: Graph, graph: Graph) -> Bool {
  every node, label in earlier.catalog.nodes {
    is_selected(node, within)
      or (graph.label(node) == label and has_same_edges_at(graph, earlier, node))
  }
}

proof fn history_leaves_the_rest_alone(records: [Record], earlier: Graph, graph: Graph) {
  require is_history(records, earlier, graph)
  claim leaves_the_rest_alone(records, earlier, graph)

  if records.last() is some(last) {
    history_leaves_the_rest_alone(records[..records.size - 1], earlier, last.before)
  }
}

// The graphs have the same nodes and edges, the same identifiers to come, and as many relabelings
// still to undo.
spec fn is_just_like(graph: Graph, other: Graph) -> Bool {
  graph.counters == other.counters
    and (every id: NodeId { graph.label(id) == other.label(id) })
    and (every id: NodeId { graph.times_relabeled(id) == other.times_relabeled(id) })
    and every id: EdgeId { graph.edge(id) == other.edge(id) }
}

// The graph is as these applications left it, and has undone none of them.
spec fn are_latest(records: [Record], graph: Graph) -> Bool {
  records.last() is some(last)
    and is_unbroken(records)
    and is_just_like(graph, last.after)
    and every record in records { is_in_force(record, graph) }
}

// A node's label before the first of the records that deleted, added or relabeled it, or else in
// the graph.
spec fn label_before(records: [Record], graph: Graph, id: NodeId) -> Text? {
  first = records.first() else return graph.label(id)
  if first.relabeled().first_where(relabeling => relabeling.node == id) is some(relabeling) {
    return relabeling.old_label
  }

  if first.deleted().nodes.has(id) or first.added().nodes.has(id) {
    return first.deleted().nodes.get(id)
  }

  label_before(records[1..], graph, id)
}

spec fn edge_before(records: [Record], graph: Graph, id: EdgeId) -> Edge? {
  first = records.first() else return graph.edge(id)
  if first.deleted().edges.has(id) or first.added().edges.has(id) {
    return first.deleted().edges.get(id)
  }

  edge_before(records[1..], graph, id)
}

// What a list of records says about a graph. Only claims use this.

part of graph_rewrite

// Each application began with the graph that the one before it left.
spec fn is_unbroken(records: [Record]) -> Bool {
  every at in 1..records.size {
    identical(records[at].before, records[at - 1].after)
      and records[at].change.number == records[0].change.number + at
  }
}

// The graphs have the same nodes and edges, and the same identifiers to come.
spec fn is_just_like(graph: Graph, other: Graph) -> Bool {
  graph.counters == other.counters
    and (every id: NodeId { graph.label(id) == other.label(id) })
    and every id: EdgeId { graph.edge(id) == other.edge(id) }
}

// The graph is as these applications left it, and has undone none of them.
spec fn are_latest(records: [Record], graph: Graph) -> Bool {
  records.last() is some(last)
    and is_unbroken(records)
    and is_just_like(graph, last.after)
    and every record in records { not graph.has_undone(record.change.number) }
}

// A node's label before the first of the records that deleted or added it, or else in the graph.
spec fn label_before(records: [Record], graph: Graph, id: NodeId) -> Text? {
  first = records.first() else return graph.label(id)
  if first.deleted().nodes.has(id) or first.added().nodes.has(id) {
    return first.deleted().nodes.get(id)
  }

  label_before(records[1..], graph, id)
}

spec fn edge_before(records: [Record], graph: Graph, id: EdgeId) -> Edge? {
  first = records.first() else return graph.edge(id)
  if first.deleted().edges.has(id) or first.added().edges.has(id) {
    return first.deleted().edges.get(id)
  }

  edge_before(records[1..], graph, id)
}

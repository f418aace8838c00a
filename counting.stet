// Counting the parts of a cap around a match.

part of graph_rewrite

// A part of a cap that was found. Parts with the same further node only count once.
type Part {
  node: NodeId?,
  edge: EdgeId,
  // The position of the match that would add it, if it isn't in the graph yet.
  adder: Size? = none,
  // Whether it relies on a label that a match would change.
  needs_old_label: Bool = false,
  // The position of the match that would give its node the label, if the node has another now.
  relabeler: Size? = none,
}

// Returns the part that a search for the cap's `one` has just found.
fn found_part(search: Search, cap: Cap) -> Part {
  Part {
    node: if cap.has_further_node { search.found_nodes()[cap.one.nodes.size - 1] } else { none },
    edge: search.found_edges()[cap.one.edges.size - 1],
  }
}

// Like `searched_sighting`, for a list that's a cap.
fn counted_sighting(graph: Graph, found: Match, absent: Size, cap: Cap) -> Sighting? {
  claim if result is some(seen) { seen.absent == absent }

  var search = found.search_around(cap.one), counted = Set<NodeId>(), edges = List<EdgeId>()
  while edges.size < cap.count {
    has_another =
      search.next(graph.catalog, cap.one, pick => not (pick is :node(_, id) and counted.has(id)))
    if not has_another { return none }

    part = found_part(search, cap)
    if part.node is some(id) { counted.add(id) }
    edges.push(part.edge)
  }

  // The list may have its edges in another order than their nodes.
  if cap.has_further_node {
    listed = found.rule.absent[absent].edges[found.edges.size..]
    edges = listed.map(edge => edges[edge.later_end() - found.nodes.size])
  }

  Sighting { absent, nodes: counted.into_list(), edges }
}

// Counting the parts of a cap around a match.

part of graph_rewrite

// Like `searched_sighting`, for a list that's a cap.
fn counted_sighting(graph: Graph, found: Match, absent: Size, cap: Cap) -> Sighting? {
  claim if result is some(seen) { seen.absent == absent }

  var search = found.search_around(cap.one), counted = Set<NodeId>(), edges = List<EdgeId>()
  while edges.size < cap.count {
    has_another =
      search.next(graph.catalog, cap.one, pick => not (pick is :node(_, id) and counted.has(id)))
    if not has_another { return none }

    if cap.has_further_node { counted.add(search.found_nodes()[found.nodes.size]) }
    edges.push(search.found_edges()[found.edges.size])
  }

  // The list may have its edges in another order than their nodes.
  if cap.has_further_node {
    listed = found.rule.absent[absent].edges[found.edges.size..]
    edges = listed.map(edge => edges[edge.later_end() - found.nodes.size])
  }

  Sighting { absent, nodes: counted.into_list(), edges }
}

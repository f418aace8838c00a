// The part of a graph in which a call looks for matches.

import ./catalog { Catalog, Shelf, belongs_on }
import ./elements { EdgeId, NodeId }
import ./graphs { Change, Graph }
import ./numbers { follows }

// A selection has indexes of its own, so a search of it doesn't pay for the rest of the graph. They
// can't say whether a match is safe, since what would dangle or is forbidden may be outside.
internal type Scope =
  | whole_graph
  | selection(Catalog)  // The selected nodes and the edges between them.

internal spec fn is_selected(id: NodeId, within: [NodeId]?) -> Bool {
  if within is some(ids) { ids.has(id) } else { true }
}

internal spec fn Scope.has(self, id: NodeId) -> Bool {
  if self is :selection(selected) { selected.nodes.has(id) } else { true }
}

internal fn Scope.new(graph: Graph, within: [NodeId]?) -> Scope {
  claim every id: NodeId {
    if result.has(id) { is_selected(id, within) }
  }

  // A search sees just the selected nodes and the edges between them.
  claim every id: NodeId {
    result.catalog(graph).nodes.get(id)
      == if is_selected(id, within) { graph.label(id) } else { none }
  }

  claim every id: EdgeId {
    is_inside = graph.edge(id) is some(edge)
      and is_selected(edge.from, within)
      and is_selected(edge.to, within)
    result.catalog(graph).edges.get(id) == if is_inside { graph.edge(id) } else { none }
  }

  var selected = catalog_of_nodes(graph, within else return :whole_graph)
  nodes = selected.nodes.keys()
  for at, from in nodes {
    invariant every id: EdgeId {
      is_added =
        graph.edge(id) is some(edge) and nodes[..at].has(edge.from) and selected.nodes.has(edge.to)
      selected.edges.get(id) == if is_added { graph.edge(id) } else { none }
    }

    add_edges_from(edit selected, graph, from)
  }

  :selection(selected)
}

fn catalog_of_nodes(graph: Graph, ids: [NodeId]) -> Catalog {
  claim result.edges.is_empty()
  claim every id: NodeId {
    result.nodes.get(id) == if ids.has(id) { graph.label(id) } else { none }
  }

  var catalog = Catalog.new()
  for id in ids {
    if graph.label(id) is some(label) and not catalog.nodes.has(id) { catalog.put_node(id, label) }
  }

  catalog
}

// Adds the graph's edges from this node to the selected ones.
fn add_edges_from(edit selected: Catalog, graph: Graph, from: NodeId) {
  claim gained_edges_on(:edges(from, none, none), graph, selected, old selected)

  leaving = Shelf.edges(from, none, none)
  if graph.catalog.shelf_size(leaving) <= selected.nodes.size {
    add_edges_on(edit selected, graph, leaving)
    return
  }

  // Most of a hub's edges may lead out of the selection, and this doesn't read those.
  ends = selected.nodes.keys()
  for at, to in ends {
    invariant every id: EdgeId {
      is_added = graph.edge(id) is some(edge) and edge.from == from and ends[..at].has(edge.to)
      selected.edges.get(id) == if is_added { graph.edge(id) } else { (old selected).edges.get(id) }
    }

    add_edges_on(edit selected, graph, :edges(from, none, to))
  }
}

// Adds those of the edges on one of the graph's shelves that enter a selected node.
fn add_edges_on(edit selected: Catalog, graph: Graph, shelf: Shelf) {
  proved require shelf is :edges(_, _, _)
  claim gained_edges_on(shelf, graph, selected, old selected)

  var last: Int? = none
  while graph.catalog.next_on(shelf, last) is some(number) {
    invariant every id: EdgeId {
      is_added = enters_selection(id, shelf, graph, selected) and not follows(id.number, last)
      selected.edges.get(id) == if is_added { graph.edge(id) } else { (old selected).edges.get(id) }
    }

    edge = graph.catalog.edges[EdgeId { number }]
    if selected.nodes.has(edge.to) { selected.put_edge(EdgeId { number }, edge) }
    last = number
  }
}

// The catalog is the earlier one, with each edge on the graph's shelf that enters one of its nodes.
spec fn gained_edges_on(shelf: Shelf, graph: Graph, selected: Catalog, earlier: Catalog) -> Bool {
  identical(selected.nodes, earlier.nodes) and every id: EdgeId {
    selected.edges.get(id)
      == if enters_selection(id, shelf, graph, selected) {
        graph.edge(id)
      } else {
        earlier.edges.get(id)
      }
  }
}

spec fn enters_selection(id: EdgeId, shelf: Shelf, graph: Graph, selected: Catalog) -> Bool {
  graph.edge(id) is some(edge) and belongs_on(shelf, none, edge) and selected.nodes.has(edge.to)
}

// Returns what a search for matches may see of the graph.
internal fn Scope.catalog(self, graph: Graph) -> read Catalog {
  match self {
    :whole_graph => graph.catalog
    :selection(selected) => selected
  }
}

// Keeps up with a change that was made at a match in this scope. What it added counts as selected.
internal fn Scope.follow(edit self, change: Change) {
  claim every id: NodeId {
    if @has(id) { (old self).has(id) or change.added.nodes.has(id) }
  }

  :selection(selected) = edit self else return
  for id, _ in change.removed.edges { selected.drop_edge(id) }
  for id, _ in change.removed.nodes { selected.drop_node(id) }
  for id, label in change.added.nodes { selected.put_node(id, label) }
  for id, edge in change.added.edges { selected.put_edge(id, edge) }
  for relabeling in change.relabeled {
    selected.drop_node(relabeling.node)
    selected.put_node(relabeling.node, relabeling.new_label)
  }
}

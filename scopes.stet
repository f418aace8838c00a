// The part of a graph in which a call looks for matches.

import ./catalog { Catalog, Shelf, View }
import ./elements { EdgeId, NodeId }
import ./graphs { Change, Graph }

// A selection has indexes of its own, so a search of it doesn't pay for the rest of the graph. They
// can't say whether a match is safe, since what would dangle or is forbidden may be outside.
internal type Scope =
  | whole_graph
  | selection(Catalog)  // The selected nodes and the edges between them.

internal fn Scope.new(graph: Graph, within: [NodeId]?) -> Scope {
  var selected = Catalog.new()
  for id in within else return :whole_graph {
    if graph.label(id) is some(label) and not selected.nodes.has(id) {
      selected.put_node(id, label)
    }
  }

  nodes = selected.nodes.keys()
  for from in nodes {
    leaving = Shelf.edges(from, none, none)
    if graph.catalog.shelf_size(leaving) <= nodes.size {
      add_inner_edges(edit selected, graph, leaving)
    } else {
      // Most of a hub's edges may lead out of the selection, and this doesn't read those.
      for to in nodes {
        add_inner_edges(edit selected, graph, :edges(from, none, to))
      }
    }
  }

  :selection(selected)
}

// Adds those of the edges on one of the graph's shelves that enter a selected node.
fn add_inner_edges(edit selected: Catalog, graph: Graph, shelf: Shelf) {
  var last: Int? = none
  while graph.catalog.next_on(shelf, last) is some(number) {
    edge = graph.catalog.edges[EdgeId { number }]
    if selected.nodes.has(edge.to) { selected.put_edge(EdgeId { number }, edge) }
    last = number
  }
}

// Returns what a search for matches may see of the graph.
internal fn Scope.view(self, graph: Graph) -> View {
  match self {
    :whole_graph => View { base: graph.catalog }
    :selection(selected) => View { base: selected }
  }
}

// Keeps up with a change that was made at a match in this scope. What it added counts as selected.
internal fn Scope.follow(edit self, change: Change) {
  :selection(selected) = edit self else return
  for id, _ in change.removed.edges { selected.drop_edge(id) }
  for id, _ in change.removed.nodes { selected.drop_node(id) }
  for id, label in change.added.nodes { selected.put_node(id, label) }
  for id, edge in change.added.edges { selected.put_edge(id, edge) }
  for relabeling in change.relabeled {
    selected.drop_node(relabeling.node)
    selected.put_node(relabeling.node, relabeling.new_label)
  }
}

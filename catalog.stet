// Nodes and edges, with the indexes that a search needs.

import sorted { SortedSet }

import ./elements { Edge, EdgeId, NodeId }

// A list of the nodes or the edges that have something in common. A label of none means any label.
internal type Shelf = nodes(Text?) | edges(Text?) | leaving(NodeId) | entering(NodeId)

// A shelf holds its identifiers' numbers in order, so a search doesn't depend on the order of past
// edits, and can carry on from where it was after an edit. An edge's ends needn't be in the
// catalog.
internal type Catalog {
  internal readonly nodes: Map<NodeId, Text>,
  internal readonly edges: Map<EdgeId, Edge>,
  shelves: Map<Shelf, SortedSet<Int>>,
}

internal fn Catalog.new() -> Catalog { Catalog { nodes: Map(), edges: Map(), shelves: Map() } }

internal fn Catalog.shelf_size(self, shelf: Shelf) -> Size {
  if @shelves.get(shelf) is some(numbers) { numbers.size() } else { 0 }
}

// Returns the least number on a shelf that's greater than `last`.
internal fn Catalog.next_on(self, shelf: Shelf, last: Int?) -> Int? {
  numbers = try @shelves.get(shelf)
  previous = last else return numbers.first()
  numbers.iter().greater_than(previous).first()
}

internal fn Catalog.put_node(edit self, id: NodeId, take label: Text) {
  for shelf in node_shelves(label) { shelve(edit @shelves, shelf, id.number) }
  @nodes[id] = label
}

internal fn Catalog.put_edge(edit self, id: EdgeId, take edge: Edge) {
  for shelf in edge_shelves(edge) { shelve(edit @shelves, shelf, id.number) }
  @edges[id] = edge
}

internal fn Catalog.drop_node(edit self, id: NodeId) {
  for shelf in node_shelves(@nodes[id]) { unshelve(edit @shelves, shelf, id.number) }
  @nodes.swap_remove(id)
}

internal fn Catalog.drop_edge(edit self, id: EdgeId) {
  for shelf in edge_shelves(@edges[id]) { unshelve(edit @shelves, shelf, id.number) }
  @edges.swap_remove(id)
}

fn node_shelves(label: Text) -> [Shelf; 2] { [:nodes(none), :nodes(label)] }

fn edge_shelves(edge: Edge) -> [Shelf; 4] {
  [:edges(none), :edges(edge.label), :leaving(edge.from), :entering(edge.to)]
}

fn shelve(edit shelves: Map<Shelf, SortedSet<Int>>, shelf: Shelf, number: Int) {
  _ = shelves.get_or_insert_by(shelf, () => SortedSet.new()).add(number)
}

fn unshelve(edit shelves: Map<Shelf, SortedSet<Int>>, shelf: Shelf, number: Int) {
  _ = shelves[shelf].remove(number)
  if shelves[shelf].is_empty() { shelves.swap_remove(shelf) }
}

// A catalog, seen together with additions that haven't been made to it. Their numbers have to be
// greater than any of its own.
internal data View { base: read Catalog, additions: read Catalog? = none }

internal fn View.label(self, id: NodeId) -> read Text? {
  @base.nodes.get(id) else (try @additions).nodes.get(id)
}

internal fn View.edge(self, id: EdgeId) -> read Edge? {
  @base.edges.get(id) else (try @additions).edges.get(id)
}

internal fn View.shelf_size(self, shelf: Shelf) -> Int {
  @base.shelf_size(shelf) + (@additions?.shelf_size(shelf) else 0)
}

internal fn View.next_on(self, shelf: Shelf, last: Int?) -> Int? {
  @base.next_on(shelf, last) else (try @additions).next_on(shelf, last)
}

// Nodes and edges, with the indexes that a search needs.

import ./elements { Edge, EdgeId, NodeId }
import ./numbers { Numbers, follows }

// A list of the nodes or the edges that have something in common, where none stands for anything.
internal type Shelf =
  | nodes(Text?)                    // The label.
  | edges(NodeId?, Text?, NodeId?)  // The node that they leave, the label and the one they enter.
  | with_stand_ins(NodeId)          // A node and its stand-ins, which only an overlay has.

// A shelf holds its identifiers' numbers in order, so a search doesn't depend on the order of past
// edits, and can carry on from where it was after an edit. An edge's ends needn't be in the
// catalog.
internal type Catalog {
  internal readonly nodes: Map<NodeId, Text>,
  internal readonly edges: Map<EdgeId, Edge>,
  shelves: Map<Shelf, Numbers>,
}
  // Each shelf lists all that belongs on it, and nothing else.
  claim every shelf: Shelf {
    every number: Int {
      is_listed(@shelves, shelf, number)
        == belongs_on(shelf, @nodes.get(NodeId { number }), @edges.get(EdgeId { number }))
    }
  }

spec fn is_listed(shelves: Map<Shelf, Numbers>, shelf: Shelf, number: Int) -> Bool {
  shelves.get(shelf) is some(listed) and listed.has(number)
}

// Whether a number belongs on a shelf, given the label of its node and given its edge, if it has
// those.
internal spec fn belongs_on(shelf: Shelf, its_label: Text?, its_edge: Edge?) -> Bool {
  match shelf {
    :nodes(wanted) => its_label is some(label) and (wanted is none or wanted == label)
    :edges(from, wanted, to) => its_edge is some(edge)
      and (from is none or from == edge.from)
      and (wanted is none or wanted == edge.label)
      and (to is none or to == edge.to)
    :with_stand_ins(_) => false
  }
}

internal fn Catalog.new() -> Catalog { Catalog { nodes: Map(), edges: Map(), shelves: Map() } }

internal fn Catalog.shelf_size(self, shelf: Shelf) -> Size {
  if @shelves.get(shelf) is some(listed) { listed.size() } else { 0 }
}

// Returns the least number on a shelf that's greater than `last`.
internal fn Catalog.next_on(self, shelf: Shelf, last: Int?) -> Int? {
  claim if result is some(number) {
    follows(number, last)
      and belongs_on(shelf, @nodes.get(NodeId { number }), @edges.get(EdgeId { number }))
  }

  // It passes over nothing that belongs there.
  claim every number: Int {
    if follows(number, last)
        and belongs_on(shelf, @nodes.get(NodeId { number }), @edges.get(EdgeId { number })) {
      result is some(next) and next <= number
    }
  }

  (try @shelves.get(shelf)).next(last)
}

internal fn Catalog.put_node(edit self, id: NodeId, take label: Text) {
  require not @nodes.has(id)

  shelve(edit @shelves, node_shelves(label), id.number)
  @nodes[id] = label
}

internal fn Catalog.put_edge(edit self, id: EdgeId, take edge: Edge) {
  require not @edges.has(id)

  shelve(edit @shelves, edge_shelves(edge), id.number)
  @edges[id] = edge
}

internal fn Catalog.drop_node(edit self, id: NodeId) {
  unshelve(edit @shelves, node_shelves(@nodes[id]), id.number)
  @nodes.swap_remove(id)
}

internal fn Catalog.drop_edge(edit self, id: EdgeId) {
  unshelve(edit @shelves, edge_shelves(@edges[id]), id.number)
  @edges.swap_remove(id)
}

fn node_shelves(label: Text) -> [Shelf; 2] { [:nodes(none), :nodes(label)] }

fn edge_shelves(edge: Edge) -> [Shelf; 8] {
  [
    :edges(none, none, none),
    :edges(none, none, edge.to),
    :edges(none, edge.label, none),
    :edges(none, edge.label, edge.to),
    :edges(edge.from, none, none),
    :edges(edge.from, none, edge.to),
    :edges(edge.from, edge.label, none),
    :edges(edge.from, edge.label, edge.to),
  ]
}

fn shelve(edit shelves: Map<Shelf, Numbers>, chosen: [Shelf], number: Int) {
  claim differs_by(shelves, old shelves, chosen, number, true)

  for at, shelf in chosen {
    invariant differs_by(shelves, old shelves, chosen[..at], number, true)

    shelves.get_or_insert_by(shelf, () => Numbers.new()).add(number)
  }
}

fn unshelve(edit shelves: Map<Shelf, Numbers>, chosen: [Shelf], number: Int) {
  claim differs_by(shelves, old shelves, chosen, number, false)

  for shelf in chosen {
    shelves[shelf].remove(number)
    if shelves[shelf].is_empty() { shelves.swap_remove(shelf) }
  }
}

// The number has been put on the chosen shelves, or taken off them, and nothing else has changed.
spec fn differs_by(
  shelves: Map<Shelf, Numbers>,
  earlier: Map<Shelf, Numbers>,
  chosen: [Shelf],
  number: Int,
  is_on: Bool,
) -> Bool {
  every shelf: Shelf {
    every other: Int {
      is_listed(shelves, shelf, other)
        == if other == number and chosen.has(shelf) {
          is_on
        } else {
          is_listed(earlier, shelf, other)
        }
    }
  }
}

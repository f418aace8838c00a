// Seeing what some matches would add to a graph, without applying them.

part of graph_rewrite

// A graph with all that some matches would add, and with nothing deleted. A node that they would
// relabel keeps its label, and has a stand-in for each new one.
//
// Comparing matches in pairs isn't enough, since two of them may each add half of what a third
// forbids. But whatever can be seen partway through a batch, in any order, can also be seen here.
type Preview {
  matches: [Match],
  overlay: Overlay,
  // The position of the match that adds each node or stand-in, and each edge.
  node_adders: Map<NodeId, Size> = Map(),
  edge_adders: Map<EdgeId, Size> = Map(),
  // Where the numbers of each match's additions start, and then where the last one's end.
  bounds: List<Counters>,
  is_withdrawn: List<Bool>,
}

// Returns none if no rule forbids anything, since there's then nothing to look for.
fn Preview.of(graph: Graph, matches: [Match]) -> Preview? {
  if matches.all(found => found.rule.absent.is_empty()) { return none }

  var preview = Preview {
    matches,
    overlay: Overlay.new(graph.catalog),
    bounds: [graph.counters],
    is_withdrawn: List.filled(matches.size, false),
  }

  for position, found in matches { preview.add(position, found) }
  preview
}

fn Preview.add(edit self, position: Size, found: Match) {
  (piece, after) = found.additions(@bounds[position])
  for id, label in piece.nodes {
    @overlay.additions.put_node(id, label)
    @node_adders[id] = position
  }

  for id, edge in piece.edges {
    @overlay.additions.put_edge(id, edge)
    @edge_adders[id] = position
  }

  var next = copy after
  for change in found.label_changes() {
    id = NodeId { number: next.next_node }
    next.next_node += 1
    @overlay.add_stand_in(id, change.node, change.new_label)
    @node_adders[id] = position
  }

  @bounds.push(next)
}

// Takes what a match would add off the shelves, so that no search sees it again.
fn Preview.withdraw(edit self, position: Size) {
  @is_withdrawn[position] = true
  (start, end) = (@bounds[position], @bounds[position + 1])
  for number in start.next_node..end.next_node { @overlay.additions.drop_node(NodeId { number }) }
  for number in start.next_edge..end.next_edge { @overlay.additions.drop_edge(EdgeId { number }) }
}

// Returns the position of the match that would add a node or an edge, or none if the graph has it.
fn Preview.adder_of(self, pick: Pick) -> Size? {
  match pick {
    :node(_, id) => @node_adders.get(id)
    :edge(_, id) => @edge_adders.get(id)
  }
}

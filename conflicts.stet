// Finding the matches that get in each other's way.

part of graph_rewrite

// The match at position `blocked` can't be applied after those at the positions `by`. There's
// only more than one of those when each adds a part of something that its rule forbids.
pub data Conflict { blocked: Size, by: List<Size>, cause: Cause }

pub type Cause =
  // The other match deletes a node or an edge that the blocked one needs.
  | deletes_node(NodeId)
  | deletes_edge(EdgeId)
  // The other match changes a label that the blocked one needs.
  | relabels_node(NodeId)
  // The other match adds an edge at a node that the blocked one deletes.
  | attaches_edge(NodeId)
  // The others complete the arrangement at this position in the blocked rule's `absent`.
  | adds_forbidden(Size)

pub Conflict is Shown {
  fn text(self) -> Text {
    reason = match @cause {
      :deletes_node(node) => "node {node} would be deleted"
      :deletes_edge(edge) => "edge {edge} would be deleted"
      :relabels_node(node) => "node {node} would be relabeled"
      :attaches_edge(node) => "node {node} would gain an edge"
      :adds_forbidden(_) => "something that it forbids would be added"
    }

    "match {@blocked} can't follow {@by}: {reason}"
  }
}

// The match or the record at this position in a list was refused.
pub data RefusedAt { position: Size, refusal: Refusal }

pub RefusedAt is Shown {
  fn text(self) -> Text { "at position {@position}: {@refusal}" }
}

// Says how the matches get in each other's way. If the result is empty they're independent, and
// can be applied in any order. Each match has to be safe by itself.
pub fn conflicts(graph: Graph, matches: [Match]) -> List<Conflict> fails RefusedAt {
  require_each_safe(graph, matches)
  var all = Set<Conflict>()
  each_conflict(graph, matches, conflict => { all.add(conflict) })
  all.into_list().sorted_by(conflict => conflict.blocked)
}

fn require_each_safe(graph: Graph, matches: [Match]) {
  claim if succeeds {
    every found in matches { is_present(graph, found) }
  }

  for position, found in matches {
    if check(graph, found) is some(refusal) { fail RefusedAt { position, refusal } }
  }
}

// Calls `visit` with each conflict, perhaps more than once.
fn each_conflict<E>(graph: Graph, matches: [Match], visit: fn(Conflict) fails E) fails E {
  var spoilers = Spoilers {}
  for position, found in matches { spoilers.add(position, found) }

  for position, found in matches {
    for id in found.nodes {
      for deleter in spoilers.node_deleters.get(id) else continue {
        if deleter == position { continue }
        visit(Conflict { blocked: position, by: [deleter], cause: :deletes_node(id) })
        if found.adds_edge_at(id) {
          visit(Conflict { blocked: deleter, by: [position], cause: :attaches_edge(id) })
        }
      }
    }

    for at, id in found.nodes {
      for relabeler in spoilers.relabelers.get(id) else continue {
        if relabeler == position or not found.needs_label_at(at) { continue }
        visit(Conflict { blocked: position, by: [relabeler], cause: :relabels_node(id) })
      }
    }

    for id in found.edges {
      for deleter in spoilers.edge_deleters.get(id) else continue {
        if deleter == position { continue }
        visit(Conflict { blocked: position, by: [deleter], cause: :deletes_edge(id) })
      }
    }
  }

  preview = Preview.of(graph, matches) else return
  for ban in bans_of(matches) {
    BlockerSearch.new(ban).visit_all(preview, by => {
      visit(Conflict { blocked: ban.position, by, cause: :adds_forbidden(ban.absent) })
    })
  }
}

// The positions of the matches that delete each node and each edge, and that replace each label.
type Spoilers {
  node_deleters: Map<NodeId, List<Size>> = Map(),
  edge_deleters: Map<EdgeId, List<Size>> = Map(),
  relabelers: Map<NodeId, List<Size>> = Map(),
}

fn Spoilers.add(edit self, position: Size, found: Match) {
  for id in found.deleted_nodes() { @node_deleters.get_or_insert(id, []).push(position) }
  for id in found.deleted_edges() { @edge_deleters.get_or_insert(id, []).push(position) }
  for change in found.label_changes() { @relabelers.get_or_insert(change.node, []).push(position) }
}

fn Match.adds_edge_at(self, id: NodeId) -> Bool {
  @rule.added_edges.any(edge => @nodes.get(edge.from) == id or @nodes.get(edge.to) == id)
}

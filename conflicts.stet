// Finding the matches that get in each other's way.

part of graph_rewrite

// The match at position `blocked` can't be applied after those at the positions `by`. There's
// only more than one of those when each adds a part of something that its rule forbids.
pub data Conflict { blocked: Size, by: List<Size>, cause: Cause }

pub type Cause =
  // The other match deletes a node or an edge that the blocked one needs.
  | deletes_node(NodeId)
  | deletes_edge(EdgeId)
  // The other match changes a label that the blocked one needs.
  | relabels_node(NodeId)
  // The other match adds an edge at a node that the blocked one deletes.
  | attaches_edge(NodeId)
  // The others complete the arrangement at this position in the blocked rule's `absent`.
  | adds_forbidden(Size)

pub Conflict is Shown {
  fn text(self) -> Text {
    reason = match @cause {
      :deletes_node(node) => "node {node} would be deleted"
      :deletes_edge(edge) => "edge {edge} would be deleted"
      :relabels_node(node) => "node {node} would be relabeled"
      :attaches_edge(node) => "node {node} would gain an edge"
      :adds_forbidden(_) => "something that it forbids would be added"
    }

    "match {@blocked} can't follow {@by}: {reason}"
  }
}

// The match or the record at this position in a list was refused.
pub data RefusedAt { position: Size, refusal: Refusal }

pub RefusedAt is Shown {
  fn text(self) -> Text { "at position {@position}: {@refusal}" }
}

// Says how the matches get in each other's way. If the result is empty they're independent, and
// can be applied in any order. Each match has to be safe by itself.
pub fn conflicts(graph: Graph, matches: [Match]) -> List<Conflict> fails RefusedAt {
  require_each_safe(graph, matches)
  var all = Set<Conflict>()
  each_conflict(graph, matches, conflict => { all.add(conflict) })
  all.into_list().sorted_by(conflict => conflict.blocked)
}

fn require_each_safe(graph: Graph, matches: [Match]) {
  claim if succeeds {
    every found in matches { is_present(graph, found) }
  }

  for position, found in matches {
    if check(graph, found) is some(refusal) { fail RefusedAt { position, refusal } }
  }
}

// Calls `visit` with each conflict, perhaps more than once.
fn each_conflict<E>(graph: Graph, matches: [Match], visit: fn(Conflict) fails E) fails E {
  var spoilers = Spoilers {}
  for position, found in matches { spoilers.add(position, found) }

  for position, found in matches {
    for id in found.nodes {
      for deleter in spoilers.node_deleters.get(id) else continue {
        if deleter == position { continue }
        visit(Conflict { blocked: position, by: [deleter], cause: :deletes_node(id) })
        if found.adds_edge_at(id) {
          visit(Conflict { blocked: deleter, by: [position], cause: :attaches_edge(id) })
        }
      }
    }

    for at, id in found.nodes {
      for relabeler in spoilers.relabelers.get(id) else continue {
        if relabeler == position or not found.needs_label_at(at) { continue }
        visit(Conflict { blocked: position, by: [relabeler], cause: :relabels_node(id) })
      }
    }

    for id in found.edges {
      for deleter in spoilers.edge_deleters.get(id) else continue {
        if deleter == position { continue }
        visit(Conflict { blocked: position, by: [deleter], cause: :deletes_edge(id) })
      }
    }
  }

  preview = Preview.of(graph, matches) else return
  for blocked, found in matches {
    for absent in 0..found.rule.absent.size {
      BlockerSearch.new(found, absent).visit_all(preview, blocked, by => {
        visit(Conflict { blocked, by, cause: :adds_forbidden(absent) })
      })
    }
  }
}

// The positions of the matches that delete each node and each edge, and that replace each label.
type Spoilers {
  node_deleters: Map<NodeId, List<Size>> = Map(),
  edge_deleters: Map<EdgeId, List<Size>> = Map(),
  relabelers: Map<NodeId, List<Size>> = Map(),
}

fn Spoilers.add(edit self, position: Size, found: Match) {
  for id in found.deleted_nodes() { @node_deleters.get_or_insert(id, []).push(position) }
  for id in found.deleted_edges() { @edge_deleters.get_or_insert(id, []).push(position) }
  for change in found.label_changes() { @relabelers.get_or_insert(change.node, []).push(position) }
}

fn Match.adds_edge_at(self, id: NodeId) -> Bool {
  @rule.added_edges.any(edge => @nodes.get(edge.from) == id or @nodes.get(edge.to) == id)
}

// A graph with all that some matches would add, and with nothing deleted. A node that they would
// relabel keeps its label, and has a stand-in for each new one.
//
// Comparing matches in pairs isn't enough, since two of them may each add half of what a third
// forbids. But whatever can be seen partway through a batch, in any order, can also be seen here.
type Preview {
  matches: [Match],
  overlay: Overlay,
  // The position of the match that adds each node or stand-in, and each edge.
  node_adders: Map<NodeId, Size>,
  edge_adders: Map<EdgeId, Size>,
  // Where the numbers of each match's additions start, and then where the last one's end.
  bounds: List<Counters>,
}

// Returns none if no rule forbids anything, since there's then nothing to look for.
fn Preview.of(graph: Graph, matches: [Match]) -> Preview? {
  if matches.all(found => found.rule.absent.is_empty()) { return none }

  var overlay = Overlay.new(graph.catalog), next = graph.counters
  var node_adders = Map<NodeId, Size>(), edge_adders = Map<EdgeId, Size>()
  var bounds: List<Counters> = [next]
  for position, found in matches {
    (piece, after) = found.additions(next)
    next = copy after
    for id, label in piece.nodes {
      overlay.additions.put_node(id, label)
      node_adders[id] = position
    }

    for id, edge in piece.edges {
      overlay.additions.put_edge(id, edge)
      edge_adders[id] = position
    }

    for change in found.label_changes() {
      id = NodeId { number: next.next_node }
      next.next_node += 1
      overlay.add_stand_in(id, change.node, change.new_label)
      node_adders[id] = position
    }

    bounds.push(next)
  }

  Preview { matches, overlay, node_adders, edge_adders, bounds }
}

// Takes what a match would add off the shelves, so that no later search has to pass over it.
fn Preview.withdraw(edit self, position: Size) {
  (start, end) = (@bounds[position], @bounds[position + 1])
  for number in start.next_node..end.next_node { @overlay.additions.drop_node(NodeId { number }) }
  for number in start.next_edge..end.next_edge { @overlay.additions.drop_edge(EdgeId { number }) }
}

// Returns the position of the match that would add a node or an edge, or none if the graph has it.
fn Preview.adder_of(self, pick: Pick) -> Size? {
  match pick {
    :node(_, id) => @node_adders.get(id)
    :edge(_, id) => @edge_adders.get(id)
  }
}

// Moves a search around a match to the next place where the matches that count would complete a
// pattern, and returns the positions of the matches that add to it, in order.
fn Preview.next_adders(
  self,
  edit race: Race,
  around: Match,
  pattern: Pattern,
  counts: readonly fn(Size) -> Bool,
) -> List<Size>? {
  while race.next(@overlay, pattern, pick => {
    not @overlay.repeats_original(pattern, pick) and counts(@adder_of(pick) else return true)
  }) {
    nodes = race.leader.found_nodes()
    edges = race.leader.found_edges()
    versions = race.leader.found_with_stand_ins()
    var adders =
      versions.filter_map(id => @node_adders.get(id)) + edges.filter_map(id => @edge_adders.get(id))

    // If one of them spoils a part as it adds another, the whole is never there at once.
    if adders.any(
      adder => @matches[adder].spoils(
        nodes,
        edges,
        id => needs_old_label(around, pattern, versions, id),
      )
    ) {
      continue
    }

    if versions != nodes
        and adders.any(adder => @fits_without(adder, around, pattern, versions, edges)) {
      continue
    }

    adders.sort()
    adders.dedup()
    return adders
  }

  none
}

// Whether a place would fit just as well without this match. Its new labels don't help if it gives
// one to both of two nodes that only have to agree, say. The place is then found without it too.
fn Preview.fits_without(
  self,
  adder: Size,
  around: Match,
  pattern: Pattern,
  versions: [NodeId],
  edges: [EdgeId],
) -> Bool {
  var variables = copy around.variables
  for at, version in versions {
    id = if @node_adders.get(version) == adder {
      @overlay.original_of(version) else return false
    } else {
      version
    }

    label = @overlay.label(id) else panic("the search found it")
    if not bind(edit variables, pattern.nodes[at], label) { return false }
  }

  for at, id in edges {
    edge = @overlay.edge(id) else panic("the search found it")
    if @edge_adders.get(id) == adder
        or not bind(edit variables, pattern.edges[at].label, edge.label) {
      return false
    }
  }

  true
}

// Whether a place around a match relies on the label that a node has now.
fn needs_old_label(around: Match, pattern: Pattern, versions: [NodeId], id: NodeId) -> Bool {
  at = versions.find(id) else return false
  if at < around.nodes.size { around.needs_label_at(at) } else { pattern.nodes[at] is not none }
}

// Whether the match deletes one of these nodes or edges, or changes a label that's needed.
fn Match.spoils(self, nodes: [NodeId], edges: [EdgeId], needs_label: fn(NodeId) -> Bool) -> Bool {
  @deleted_nodes().any(id => nodes.has(id))
    or @deleted_edges().any(id => edges.has(id))
    or @relabelings.any(relabeling => relabeling.is_change() and needs_label(relabeling.node))
}

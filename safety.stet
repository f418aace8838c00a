// Deciding whether a match is safe to apply.

part of graph_rewrite

// Says why a match can't be applied to the graph as it is now, or returns none if it can be.
pub fn check(graph: Graph, found: Match) -> Refusal? {
  claim if result is none {
    is_present(graph, found) and leaves_no_edge_dangling(graph, found)
  }

  // Any other match is only refused for something in its rule's `absent`.
  claim if is_present(graph, found)
      and leaves_no_edge_dangling(graph, found)
      and result is some(refusal) {
    refusal is :forbidden(seen) and seen.absent < found.rule.absent.size
  }

  missing_part(graph, found)
    else graph.dangling(found.deleted_nodes(), found.deleted_edges())
    else forbidden_part(graph, found)
}

// The graph has each of the match's nodes and edges, with the labels and ends that its rule gives.
// Each variable stands for the one label that the match has for it, and each node that it relabels
// has the label that it was found with.
spec fn is_present(graph: Graph, found: Match) -> Bool {
  (every at, wanted in found.rule.present.nodes {
    graph.label(found.nodes[at]) is some(label) and asks_for(wanted, found.variables, label)
  })
    and graph.has_labels(:before, found.relabelings)
    and every at, wanted in found.rule.present.edges {
      graph.edge(found.edges[at]) is some(edge)
        and found.nodes.get(wanted.from) == edge.from
        and found.nodes.get(wanted.to) == edge.to
        and asks_for(wanted.label, found.variables, edge.label)
    }
}

// The match deletes every edge that touches a node which it deletes.
spec fn leaves_no_edge_dangling(graph: Graph, found: Match) -> Bool {
  every id, edge in graph.catalog.edges {
    if found.deleted_nodes().has(edge.from) or found.deleted_nodes().has(edge.to) {
      found.deleted_edges().has(id)
    }
  }
}

// Like `find_candidates`, but returns only the matches that are safe to apply. The whole graph
// decides that, even for a match `within` a selection.
pub fn find(
  graph: Graph,
  rule: Rule,
  at: [(Str, NodeId)] = [],
  limit: Size? = none,
  within: [NodeId]? = none,
) -> List<Match> fails UnknownName {
  claim if succeeds {
    every found in result {
      identical(found.rule.value, rule) and check(graph, found) is none
    }
  }

  claim if succeeds {
    every found in result { found.is_within(within) }
  }

  scope = Scope.new(graph, within)
  var finder = Finder.new(Frozen.of(rule)), matches = List<Match>()
  if not finder.pin(scope.catalog(graph), at) { return [] }
  while matches.size != limit and finder.next_safe(graph, scope, any_pick) is some(found) {
    matches.push(found)
  }

  matches
}

fn Finder.next_safe(edit self, graph: Graph, scope: Scope, allows: fn(Pick) -> Bool) -> Match? {
  claim identical(@rule, old @rule)
  claim if result is some(found) { identical(found.rule, @rule) and is_present(graph, found) }

  claim if result is some(found) { check(graph, found) is none }
  claim every id: NodeId {
    if @search.has_node(id) { (old @search).has_node(id) or scope.has(id) }
  }

  claim if result is some(found) {
    every id in found.nodes { @search.has_node(id) }
  }

  loop {
    found = try @next_to_check(graph, scope, allows)
    if check(graph, found) is none { return found }
  }
}

// Returns the next match that might be safe. `check` decides, but testing each node's degree early
// saves a search from trying every combination of a hub's edges.
fn Finder.next_to_check(edit self, graph: Graph, scope: Scope, allows: fn(Pick) -> Bool) -> Match? {
  rule = copy @rule
  @next(scope.catalog(graph), pick => allows(pick) and has_right_degree(graph, rule, pick))
}

// A node can only be deleted if it has just as many edges as the rule gives it.
fn has_right_degree(graph: Graph, rule: Rule, pick: Pick) -> Bool {
  :node(at, id) = pick else return true
  at < rule.kept_node_count
    or graph.degree(id) == rule.present.edges.count(edge => edge.from == at or edge.to == at)
}

fn missing_part(graph: Graph, found: Match) -> Refusal? {
  claim (result is none) == is_present(graph, found)

  present = found.rule.present
  for at, id in found.nodes {
    label = graph.label(id) else return :missing_node(id)
    if not label_is(present.nodes[at], found.variables, label) { return :missing_node(id) }
  }

  for relabeling in found.relabelings {
    if graph.label(relabeling.node) != relabeling.old_label {
      return :missing_node(relabeling.node)
    }
  }

  for at, id in found.edges {
    wanted = present.edges[at]
    edge = graph.edge(id) else return :missing_edge(id)
    has_same_ends = edge.from == found.nodes[wanted.from] and edge.to == found.nodes[wanted.to]
    if not has_same_ends or not label_is(wanted.label, found.variables, edge.label) {
      return :missing_edge(id)
    }
  }

  none
}

fn forbidden_part(graph: Graph, found: Match) -> Refusal? {
  claim if result is some(refusal) {
    refusal is :forbidden(seen) and seen.absent < found.rule.absent.size
  }

  for absent in 0..found.rule.absent.size {
    sighting = match found.rule.caps[absent] {
      some(cap) => counted_sighting(graph, found, absent, cap)
      none => searched_sighting(graph, found, absent)
    }

    if sighting is some(seen) { return :forbidden(seen) }
  }

  none
}

// Looks around a match for all of the list at this position in its rule's `absent`.
fn searched_sighting(graph: Graph, found: Match, absent: Size) -> Sighting? {
  claim if result is some(seen) { seen.absent == absent }

  pattern = found.rule.absent[absent]
  var race = Race.new(found.search_around(pattern))
  if not race.next(graph.catalog, pattern, any_pick) { return none }

  Sighting {
    absent,
    nodes: race.leader.found_nodes()[found.nodes.size..],
    edges: race.leader.found_edges()[found.edges.size..],
  }
}

// Starts a search for one of the rule's absent patterns, around this match.
fn Match.search_around(self, pattern: Pattern) -> Search {
  Search.new(pattern, @nodes.map(id => some(id)), @edges.map(id => some(id)), @variables)
}

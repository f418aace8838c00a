// Finding a match's blockers, which are other matches that would, between them, add what it
// forbids.

part of graph_rewrite

// One list in the `absent` of a safe match.
type Ban {
  found: read Match,
  // Where the match is among a preview's matches, and where the list is in its rule's `absent`.
  position: Size,
  absent: Size,
}

// Returns the bans of the matches from the position `first` on.
fn bans_of(matches: [Match], first: Size = 0) -> List<Ban> {
  var bans = List<Ban>()
  for position in first..matches.size {
    found = matches[position]
    for absent in 0..found.rule.absent.size { bans.push(Ban { found, position, absent }) }
  }

  bans
}

fn Ban.pattern(self) -> read Pattern { @found.rule.absent[@absent] }

// A search of a preview for the sets of matches that would complete a ban's list.
type BlockerSearch = pattern(PatternSearch) | cap(CapSearch)

fn BlockerSearch.new(ban: Ban) -> BlockerSearch {
  match ban.found.rule.caps[ban.absent] {
    none => :pattern(PatternSearch.new(ban, ban.pattern()))
    some(cap) => :cap(CapSearch.new(ban, cap))
  }
}

// Returns the positions of one such set, in order. One of them has to be withdrawn from the preview
// before the next call.
fn BlockerSearch.next(edit self, preview: Preview) -> List<Size>? {
  match edit self {
    :pattern(search) => search.next(preview)
    :cap(search) => search.next(preview)
  }
}

// Calls `visit` with each such set, perhaps more than once.
fn BlockerSearch.visit_all<E>(take self, preview: Preview, visit: fn(List<Size>) fails E) fails E {
  match edit self {
    :pattern(search) => while search.next(preview) is some(by) { visit(by) }
    :cap(search) => search.visit_all(preview, visit)
  }
}

// Says roughly how many nodes and edges the search has tried.
fn BlockerSearch.effort(self) -> Size {
  match self {
    :pattern(search) => search.effort()
    :cap(search) => search.effort()
  }
}

// A search around a ban's match for the places where the other matches would complete a pattern.
type PatternSearch { ban: Ban, pattern: read Pattern, race: Race }

fn PatternSearch.new(ban: Ban, pattern: Pattern) -> PatternSearch {
  PatternSearch { ban, pattern, race: Race.new(ban.found.search_around(pattern)) }
}

fn PatternSearch.effort(self) -> Size { @race.effort() }

// Moves to the next place, and returns the positions of the matches that add to it, in order.
fn PatternSearch.next(edit self, preview: Preview) -> List<Size>? {
  (try @next_place(preview)).adders
}

// Where a preview has a pattern.
type PreviewedPlace {
  nodes: List<NodeId>,
  edges: List<EdgeId>,
  // What holds the label that each node has there, which is the node or one of its stand-ins.
  holders: List<NodeId>,
  // The positions of the matches that add any of those, in order.
  adders: List<Size>,
}

fn PatternSearch.next_place(edit self, preview: Preview) -> PreviewedPlace? {
  while @race.next(preview.overlay, @pattern, pick => {
    preview.adder_of(pick) != @ban.position and not preview.overlay.repeats_original(@pattern, pick)
  }) {
    place = PreviewedPlace.of(preview, @race.leader)

    // If one of them spoils a part as it adds another, the whole is never there at once.
    is_spoiled = place.adders.any(adder => {
      preview.matches[adder].spoils(place.nodes, place.edges, id => @needs_old_label(place, id))
    })

    if not is_spoiled and not @has_needless_adder(preview, place) { return place }
  }

  none
}

// Returns the place that a search of the preview has just found.
fn PreviewedPlace.of(preview: Preview, search: Search) -> PreviewedPlace {
  holders = search.found_with_stand_ins()
  edges = search.found_edges()
  var adders = holders.filter_map(id => preview.node_adders.get(id))
    + edges.filter_map(id => preview.edge_adders.get(id))
  adders.sort()
  adders.dedup()
  PreviewedPlace { nodes: search.found_nodes(), edges, holders, adders }
}

// Whether the match deletes one of these nodes or edges, or changes a label that's needed.
fn Match.spoils(self, nodes: [NodeId], edges: [EdgeId], needs_label: fn(NodeId) -> Bool) -> Bool {
  @deleted_nodes().any(id => nodes.has(id))
    or @deleted_edges().any(id => edges.has(id))
    or @relabelings.any(relabeling => relabeling.is_change() and needs_label(relabeling.node))
}

// Whether a place relies on the label that a node has now.
fn PatternSearch.needs_old_label(self, place: PreviewedPlace, id: NodeId) -> Bool {
  at = place.holders.find(id) else return false
  found = @ban.found
  if at < found.nodes.size { found.needs_label_at(at) } else { @pattern.nodes[at] is not none }
}

// A match's new labels don't help if it gives one to both of two nodes that only have to agree,
// say. The place is then found without that match too.
fn PatternSearch.has_needless_adder(self, preview: Preview, place: PreviewedPlace) -> Bool {
  place.holders != place.nodes and place.adders.any(adder => @fits_without(preview, place, adder))
}

// Whether a place would fit just as well without this match.
fn PatternSearch.fits_without(self, preview: Preview, place: PreviewedPlace, adder: Size) -> Bool {
  var variables = copy @ban.found.variables
  for at, holder in place.holders {
    id = if preview.node_adders.get(holder) == adder {
      preview.overlay.original_of(holder) else return false
    } else {
      holder
    }

    label = preview.overlay.label(id) else panic("the search found it")
    if not bind(edit variables, @pattern.nodes[at], label) { return false }
  }

  for at, id in place.edges {
    edge = preview.overlay.edge(id) else panic("the search found it")
    if preview.edge_adders.get(id) == adder
        or not bind(edit variables, @pattern.edges[at].label, edge.label) {
      return false
    }
  }

  true
}

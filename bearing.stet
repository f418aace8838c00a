// Working out which of a match's nodes and variables have a bearing on its being left out of a
// batch, so that the search can skip the matches that share those.

part of graph_rewrite

// Returns the aspects of a match that keep it out of a batch, each of which would do so by itself.
fn Match.aspects_keeping_it_out(self, graph: Graph, batch: [Match]) -> List<Aspect> {
  involved = @nodes_at_odds_with(graph, batch) else return []
  var aspects: List<Aspect> = [Aspect { nodes: involved, variables: @variables.keys() }]

  // A variable has no bearing if the match is still kept out once that's disguised. But if other
  // nodes are involved then, that's a further aspect, and either may rule out more.
  for name in @variables.keys().reversed() {
    for at, aspect in copy aspects {
      variables = aspect.variables.filter(other => other != name)
      nodes = @disguised(except: variables).nodes_at_odds_with(graph, batch) else continue
      if nodes == aspect.nodes {
        aspects[at].variables = variables
      } else if aspects.all(other => other.nodes != nodes) {
        aspects.push(Aspect { nodes, variables })
      }
    }
  }

  aspects
}

// Returns the match as it would be if each of its variables, apart from these, had a label that's
// found nowhere else. Unicode leaves U+FFFF for such uses. If a graph did have one of these labels,
// a batch might only skip some more matches.
fn Match.disguised(self, except: [Text]) -> Match {
  var variables = copy @variables
  for name, _ in @variables {
    if not except.has(name) { variables[name] = "\u{FFFF}{name}\u{FFFF}" }
  }

  relabelings = List.filled_by(@relabelings.size, at => Relabeling {
    ..@relabelings[at],
    new_label: @rule.new_labels[at].label.written(variables),
  })

  Match { ..self, variables, relabelings }
}

// Returns the positions of the nodes that keep a match out of a batch, or none if it would fit now.
// If the batch would complete one of its lists, they're those that the list is attached to, and
// otherwise they're those that it changes.
fn Match.nodes_at_odds_with(self, graph: Graph, batch: [Match]) -> List<Size>? {
  together = batch + [self]
  preview = try Preview.of(graph, together)
  for ban in bans_of(together, first: batch.size) {
    var search = BlockerSearch.new(ban)
    if search.next(preview) is not none {
      listed = ban.pattern().edges[@edges.size..]
      return @matched_among(listed.flat_map(edge => [edge.from, edge.to]))
    }
  }

  if without_forbidding(graph, together).size == together.size { return none }
  ends = @rule.added_edges.flat_map(edge => [edge.from, edge.to])
  @matched_among(ends + @rule.new_labels.map(new => new.node))
}

// Leaves out repeats, and the positions of further and added nodes.
fn Match.matched_among(self, positions: [Size]) -> List<Size> {
  Set.of(positions.filter(at => at < @nodes.size)).into_list()
}

// Recognizing a list in `absent` that only repeats one part. A search for the whole list would try
// the parts in every order, so they're found one at a time and counted.

import ./patterns { Pattern, PatternEdge }

// A part is an edge between matched nodes, or a further node with an edge to or from a matched one.
internal data Cap {
  count: Size,
  // The rule's present pattern, and then a single part.
  one: Pattern,
  has_further_node: Bool,
}

// Returns none unless what `absent` has beyond `present` is two or more parts that are all alike.
internal fn Cap.of(absent: Pattern, present: Pattern) -> Cap? {
  further = present.nodes.size
  nodes = absent.nodes[further..]
  edges = absent.edges[present.edges.size..]
  if edges.size < 2 { return none }
  part = as_first_part(edges[0], further)
  if edges.any(edge => as_first_part(edge, further) != part) { return none }

  // A variable of the list's own would tie the parts together, so they couldn't be found singly.
  if absent.variable_names() != present.variable_names() { return none }

  has_further_node = not nodes.is_empty()
  if has_further_node {
    if min(part.from, part.to) == further or nodes.any(label => label != nodes[0]) { return none }

    // Each further node has to have just one of the edges.
    ends: List<Int> = edges.map(edge => edge.later_end())
    if ends.sorted() != List.filled_by(nodes.size, at => further + at) { return none }
  }

  one = Pattern { nodes: absent.nodes.first_items(further + 1), edges: present.edges + [part] }
  Cap { count: edges.size, one, has_further_node }
}

// Returns the edge as it would be if every further node were the first of them.
fn as_first_part(edge: PatternEdge, further: Size) -> PatternEdge {
  PatternEdge { from: min(edge.from, further), label: edge.label, to: min(edge.to, further) }
}

// What it means for a rule to say just what its author wrote. Only claims use this.

part of rules

spec fn Rule.is_written_as(
  self,
  keep: [Item],
  delete: [Item],
  add: [Item],
  absent: [List<Item>],
  relabel: [Item],
) -> Bool {
  is_pattern_of(@present, keep + delete)
    and @kept_node_count == nodes_in(keep).size
    and @kept_edge_count == edges_in(keep).size
    and @names == nodes_in(keep + delete + add).map(name_of)
    and @added_labels.size == nodes_in(add).size
    and (every at, item in nodes_in(add) { label_of(item) == @added_labels[at] })
    and @added_edges.size == edges_in(add).size
    and (every at, edge in @added_edges {
      label_of(edges_in(add)[at]) == edge.label
        and joins(edges_in(add)[at], @names, edge.from, edge.to)
    })
    and are_new_labels_of(@new_labels, @names, relabel)
    and @absent.size == absent.size
    and every at, items in absent { is_pattern_of(@absent[at], keep + delete + items) }
}

spec fn Draft.describes(self, items: [Item]) -> Bool {
  @names == nodes_in(items).map(name_of) and is_pattern_of(@pattern, items)
}

// This draft is the earlier one, followed by the items.
spec fn Draft.extends(self, earlier: Draft, items: [Item]) -> Bool {
  @names == earlier.names + nodes_in(items).map(name_of)
    and @pattern.nodes == earlier.pattern.nodes + nodes_in(items).map(label_of)
    and earlier.pattern.edges.is_prefix_of(@pattern.edges)
    and are_edges_of(@pattern.edges[earlier.pattern.edges.size..], @names, items)
}

proof fn extending_appends(earlier: Draft, written: [Item], later: Draft, items: [Item]) {
  require earlier.describes(written), later.extends(earlier, items)
  claim later.describes(written + items)
}

spec fn is_pattern_of(pattern: Pattern, items: [Item]) -> Bool {
  pattern.nodes == nodes_in(items).map(label_of)
    and are_edges_of(pattern.edges, nodes_in(items).map(name_of), items)
}

spec fn are_edges_of(edges: [PatternEdge], names: [Text], items: [Item]) -> Bool {
  edges.size == edges_in(items).size and every at, item in edges_in(items) {
    label_of(item) == edges[at].label and joins(item, names, edges[at].from, edges[at].to)
  }
}

spec fn are_new_labels_of(new_labels: [NewLabel], names: [Text], items: [Item]) -> Bool {
  new_labels.size == items.size and every at, new in new_labels {
    names.get(new.node) == name_of(items[at]) and label_of(items[at]) == new.label
  }
}

// The item is an edge between the names at these two positions.
spec fn joins(item: Item, names: [Text], from: Int, to: Int) -> Bool {
  match item {
    :edge(source, _, target) | :any_edge(source, target) | :edge_with(source, _, target) =>
      names.get(from) == source and names.get(to) == target
    :node(_, _) | :any_node(_) | :node_with(_, _) => false
  }
}

spec fn nodes_in(items: [Item]) -> [Item] {
  items.filter(item => item is :node(_, _) | :any_node(_) | :node_with(_, _))
}

spec fn edges_in(items: [Item]) -> [Item] {
  items.filter(item => item is :edge(_, _, _) | :any_edge(_, _) | :edge_with(_, _, _))
}

spec fn name_of(item: Item) -> Text {
  match item {
    :node(name, _) | :any_node(name) | :node_with(name, _) => name
    :edge(_, _, _) | :any_edge(_, _) | :edge_with(_, _, _) => ""
  }
}

spec fn label_of(item: Item) -> Label? {
  match item {
    :node(_, text) | :edge(_, text, _) => Label.text(text)
    :node_with(_, label) | :edge_with(_, label, _) => label
    :any_node(_) | :any_edge(_, _) => none
  }
}

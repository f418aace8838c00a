// An arrangement of nodes and edges to look for. A label of none stands for any label.

import ./labels { Label }

// The ends are positions in the pattern's nodes.
internal data PatternEdge { from: Size, label: Label?, to: Size }

internal fn PatternEdge.later_end(self) -> Size { max(@from, @to) }

internal data Pattern { nodes: List<Label?> = [], edges: List<PatternEdge> = [] }

internal fn Pattern.labels(self) -> List<Label> {
  @nodes.filter_map(label => label) + @edges.filter_map(edge => edge.label)
}

internal fn Pattern.variable_names(self) -> Set<Text> {
  Set.of(@labels().flat_map(label => label.variable_names()))
}

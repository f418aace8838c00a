// An arrangement of nodes and edges to look for. A label of none stands for any label.

// The ends are positions in the pattern's nodes.
internal data PatternEdge { from: Size, label: Text?, to: Size }

internal fn PatternEdge.later_end(self) -> Size { max(@from, @to) }

internal data Pattern { nodes: List<Text?> = [], edges: List<PatternEdge> = [] }

internal fn label_fits(wanted: Text?, label: Str) -> Bool {
  if wanted is some(text) { text == label } else { true }
}

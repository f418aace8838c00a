// Which nodes and edges the matches of a batch can share.

part of graph_rewrite

// What a match does with one of its nodes or edges.
type Use =
  | kept  // Any label will do, or it's an edge.
  | label_needed
  | relabeled
  | deleted

fn use_of_edge(rule: Rule, at: Size) -> Use {
  if at < rule.kept_edge_count { :kept } else { :deleted }
}

// A new label isn't taken for a change while its variables might still spell the old one.
fn use_of_node(graph: Graph, rule: Rule, variables: Variables, at: Size, id: NodeId) -> Use {
  if at >= rule.kept_node_count { return :deleted }
  if rule.new_labels.first_where(new => new.node == at) is some(new) {
    return if new.label.might_spell(variables, graph.catalog.nodes[id]) {
      :label_needed
    } else {
      :relabeled
    }
  }

  if rule.present.nodes[at] is none { :kept } else { :label_needed }
}

// If the match would change a label that another needs, returns that node with the variables of its
// new label. Those have a bearing, since others might spell the old one.
fn Match.contested_label(self, nodes: Map<NodeId, Use>) -> Aspect? {
  at = try @relabelings.find_where(
    relabeling => relabeling.is_change() and not can_share(nodes.get(relabeling.node), :relabeled)
  )

  new = @rule.new_labels[at]
  Aspect { nodes: [new.node], variables: new.label.variable_names() }
}

// Notes what a match does with its nodes.
fn add_uses(edit nodes: Map<NodeId, Use>, graph: Graph, found: Match) {
  for at, id in found.nodes {
    edit noted = nodes.get_or_insert(id, :kept)
    if noted == :kept {
      noted = use_of_node(graph, found.rule, found.variables, at, id)
    }
  }
}

table can_share(earlier: Use?, wanted: Use) -> Bool {
  none                | _             => true
  some(:deleted)      | _             => false
  _                   | :deleted      => false
  some(:kept)         | _             => true
  _                   | :kept         => true
  some(:label_needed) | :label_needed => true
  _                   | _             => false
}

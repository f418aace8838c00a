// Which nodes and edges the matches of a batch can share.

part of graph_rewrite

// What a match does with one of its nodes or edges.
type Use =
  | kept  // Any label will do, or it's an edge.
  | label_needed
  | relabeled
  | deleted

table can_share(earlier: Use?, wanted: Use) -> Bool {
  none                | _             => true
  some(:deleted)      | _             => false
  _                   | :deleted      => false
  some(:kept)         | _             => true
  _                   | :kept         => true
  some(:label_needed) | :label_needed => true
  _                   | _             => false
}

// What the matches so far do with each of their nodes and edges.
type Uses { nodes: Map<NodeId, Use> = Map(), edges: Map<EdgeId, Use> = Map() }

fn Uses.add(edit self, graph: Graph, found: Match) {
  for at, id in found.nodes {
    edit noted = @nodes.get_or_insert(id, :kept)
    if noted == :kept {
      noted = use_of_node(graph, found.rule, found.variables, at, id)
    }
  }

  for at, id in found.edges { @edges[id] = use_of_edge(found.rule, at) }
}

// Whether a further match of the rule might have this node or edge. Its variables aren't known yet,
// so `contested_label` has the last word.
fn Uses.allows(self, graph: Graph, rule: Rule, pick: Pick) -> Bool {
  match pick {
    :node(at, id) => can_share(@nodes.get(id), use_of_node(graph, rule, no_variables, at, id))
    :edge(at, id) => can_share(@edges.get(id), use_of_edge(rule, at))
  }
}

// If the match would change a label that another needs, returns that node with the variables of its
// new label. Those have a bearing, since others might spell the old one.
fn Uses.contested_label(self, found: Match) -> Aspect? {
  at = try found.relabelings.find_where(
    relabeling => relabeling.is_change() and not can_share(@nodes.get(relabeling.node), :relabeled)
  )

  new = found.rule.new_labels[at]
  Aspect { nodes: [new.node], variables: new.label.variable_names() }
}

fn use_of_edge(rule: Rule, at: Size) -> Use {
  if at < rule.kept_edge_count { :kept } else { :deleted }
}

// A new label isn't taken for a change while its variables might still spell the old one.
fn use_of_node(graph: Graph, rule: Rule, variables: Variables, at: Size, id: NodeId) -> Use {
  if at >= rule.kept_node_count { return :deleted }
  if rule.new_labels.first_where(new => new.node == at) is some(new) {
    return if new.label.might_spell(variables, graph.catalog.nodes[id]) {
      :label_needed
    } else {
      :relabeled
    }
  }

  if rule.present.nodes[at] is none { :kept } else { :label_needed }
}

// Finding the places where a rule's pattern is present.

part of graph_rewrite

// A place where all that a rule keeps and deletes was present. The graph may have changed since.
pub type Match {
  pub readonly rule: Frozen<Rule>,
  // The nodes and the edges are in the order of the rule's `keep` and then its `delete`.
  pub readonly nodes: List<NodeId>,
  pub readonly edges: List<EdgeId>,
  // The label of each variable in `keep` and `delete`, by its name.
  pub readonly variables: Map<Text, Text>,
  // One for each item of the rule's `relabel`, even if it isn't a change.
  relabelings: List<Relabeling>,
} where nodes.size == rule.present.nodes.size and edges.size == rule.present.edges.size
  // Each new label is the one that the rule gives that node, made from the match's variables.
  claim @relabelings.size == @rule.new_labels.size and every at, relabeling in @relabelings {
    new = @rule.new_labels[at]
    @nodes.get(new.node) == relabeling.node and new.label.means(@variables, relabeling.new_label)
  }

Match is Equal

pub Match is Shown {
  fn text(self) -> Text {
    nodes = List.filled_by(@nodes.size, at => "{@rule.names[at]}={@nodes[at]}")
    variables = @variables.keys().sorted().map(name => "${name}={@variables[name]}")
    "{@rule.name}({(nodes + @edges.map(edge => "{edge}") + variables).join(", ")})"
  }
}

// Returns the node that a name in the rule's `keep` or `delete` stands for.
pub fn Match.node(self, name: Str) -> NodeId? {
  @nodes.get(try @rule.names.find_where(other => other == name))
}

pub fn Match.deleted_nodes(self) -> [NodeId] { @nodes[@rule.kept_node_count..] }

pub fn Match.deleted_edges(self) -> [EdgeId] { @edges[@rule.kept_edge_count..] }

fn Match.label_changes(self) -> List<Relabeling> {
  @relabelings.filter(relabeling => relabeling.is_change())
}

fn Match.changes_label_of(self, id: NodeId) -> Bool {
  @relabelings.any(relabeling => relabeling.node == id and relabeling.is_change())
}

// Whether the node at this position has to have the label that it was found with.
fn Match.needs_label_at(self, at: Size) -> Bool {
  @rule.present.nodes[at] is not none or @rule.new_labels.any(new => new.node == at)
}

spec fn Match.is_of_one_of(self, rules: [Rule]) -> Bool {
  any rule in rules { identical(@rule.value, rule) }
}

spec fn Match.is_within(self, within: [NodeId]?) -> Bool {
  every id in @nodes { is_selected(id, within) }
}

spec fn Match.is_in(self, scope: Scope) -> Bool {
  every id in @nodes { scope.has(id) }
}

// A name was given in `at` that isn't in the rule's `keep` or `delete`.
pub data UnknownName { rule: Text, name: Text }

pub UnknownName is Shown {
  fn text(self) -> Text { "rule \"{@rule}\" matches no node named \"{@name}\"" }
}

// Returns the rule's matches, whether or not they're safe to apply. `at` says which nodes some of
// the rule's names have to stand for, and the search stops once it has `limit` matches. If there's
// a list `within`, every node that a match keeps or deletes is on it.
pub fn find_candidates(
  graph: Graph,
  rule: Rule,
  at: [(Str, NodeId)] = [],
  limit: Size? = none,
  within: [NodeId]? = none,
) -> List<Match> fails UnknownName {
  claim if succeeds {
    every found in result { found.is_within(within) }
  }

  scope = Scope.new(graph, within)
  var finder = Finder.new(Frozen.of(rule)), matches = List<Match>()
  if not finder.pin(scope.catalog(graph), at) { return [] }
  while matches.size != limit and finder.next(scope.catalog(graph), any_pick) is some(found) {
    matches.push(found)
  }

  matches
}

// A search for one rule's matches.
type Finder { rule: Frozen<Rule>, search: Search }

fn Finder.new(take rule: Frozen<Rule>) -> Finder {
  search = Search.new(rule.present)
  Finder { rule, search }
}

// Settles some of the names before the search starts. Returns false if no match can have them.
fn Finder.pin(edit self, catalog: Catalog, pins: [(Str, NodeId)]) -> Bool {
  claim @search.only_took_from(catalog, old @search)

  var all_fit = true
  for (name, id) in pins {
    at = @rule.names[..@rule.present.nodes.size].find_where(other => other == name)
      else fail UnknownName { rule: @rule.name, name }
    if not @search.pin(catalog, @rule.present, at, id) { all_fit = false }
  }

  all_fit
}

fn Finder.next(edit self, catalog: Catalog, allows: fn(Pick) -> Bool) -> Match? {
  claim @search.only_took_from(catalog, old @search)
  claim if result is some(found) {
    every id in found.nodes { @search.has_node(id) }
  }

  if not @search.next(catalog, @rule.present, allows) { return none }

  nodes = @search.found_nodes()
  relabelings = @rule.new_labels.map(new => Relabeling {
    node: nodes[new.node],
    old_label: catalog.nodes[nodes[new.node]],
    new_label: new.label.written(@search.variables),
  })

  Match {
    rule: @rule,
    nodes,
    edges: @search.found_edges(),
    variables: @search.variables,
    relabelings,
  }
}

// Finding the places where a rule's pattern is present.

part of graph_rewrite

// A place where all that a rule keeps and deletes was present. The graph may have changed since.
pub type Match {
  pub readonly rule: Frozen<Rule>,
  // The nodes and the edges are in the order of the rule's `keep` and then its `delete`.
  pub readonly nodes: List<NodeId>,
  pub readonly edges: List<EdgeId>,
  // The label of each variable in `keep` and `delete`, by its name.
  pub readonly variables: Map<Text, Text>,
} where nodes.size == rule.present.nodes.size and edges.size == rule.present.edges.size

Match is Equal

pub Match is Shown {
  fn text(self) -> Text {
    nodes = List.filled_by(@nodes.size, at => "{@rule.names[at]}={@nodes[at]}")
    variables = @variables.keys().sorted().map(name => "${name}={@variables[name]}")
    "{@rule.name}({(nodes + @edges.map(edge => "{edge}") + variables).join(", ")})"
  }
}

// Returns the node that a name in the rule's `keep` or `delete` stands for.
pub fn Match.node(self, name: Str) -> NodeId? {
  @nodes.get(try @rule.names.find_where(other => other == name))
}

pub fn Match.deleted_nodes(self) -> [NodeId] { @nodes[@rule.kept_node_count..] }

pub fn Match.deleted_edges(self) -> [EdgeId] { @edges[@rule.kept_edge_count..] }

spec fn Match.is_of_one_of(self, rules: [Rule]) -> Bool {
  any rule in rules { identical(@rule.value, rule) }
}

// A name was given in `at` that isn't in the rule's `keep` or `delete`.
pub data UnknownName { rule: Text, name: Text }

pub UnknownName is Shown {
  fn text(self) -> Text { "rule \"{@rule}\" matches no node named \"{@name}\"" }
}

// Returns the rule's matches, whether or not they're safe to apply. `at` says which nodes some of
// the rule's names have to stand for, and the search stops once it has `limit` matches.
pub fn find_candidates(
  graph: Graph,
  rule: Rule,
  at: [(Str, NodeId)] = [],
  limit: Size? = none,
) -> List<Match> fails UnknownName {
  var finder = Finder.new(Frozen.of(rule)), matches = List<Match>()
  if not finder.pin(graph, at) { return [] }
  while matches.size != limit
      and finder.next(graph, (_, _) => true, (_, _) => true) is some(found) {
    matches.push(found)
  }

  matches
}

// A search for one rule's matches.
type Finder { rule: Frozen<Rule>, search: Search }

fn Finder.new(take rule: Frozen<Rule>) -> Finder {
  search = Search.new(rule.present)
  Finder { rule, search }
}

// Settles some of the names before the search starts. Returns false if no match can have them.
fn Finder.pin(edit self, graph: Graph, pins: [(Str, NodeId)]) -> Bool {
  var all_fit = true
  for (name, id) in pins {
    at = @rule.names[..@rule.present.nodes.size].find_where(other => other == name)
      else fail UnknownName { rule: @rule.name, name }
    if not @search.pin(View { base: graph.catalog }, @rule.present, at, id) { all_fit = false }
  }

  all_fit
}

fn Finder.next(
  edit self,
  graph: Graph,
  allows_node: fn(Size, NodeId) -> Bool,
  allows_edge: fn(Size, EdgeId) -> Bool,
) -> Match? {
  if not @search.next(View { base: graph.catalog }, @rule.present, allows_node, allows_edge) {
    return none
  }

  Match {
    rule: @rule,
    nodes: @search.found_nodes(),
    edges: @search.found_edges(),
    variables: @search.variables,
  }
}

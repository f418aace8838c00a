// Rules, which are written with names and then checked and turned into patterns.

import ./caps { Cap }
import ./labels { Label }
import ./patterns { Pattern, PatternEdge }

part written

// A node or an edge in a rule. A node has a name, which edges use to refer to it.
pub type Item =
  | node(Text, Text)  // The name and the label.
  | any_node(Text)
  | edge(Text, Text, Text)  // The name that it leaves, the label and the name that it enters.
  | any_edge(Text, Text)
  // These two are like `node` and `edge`, but the label needn't be plain text.
  | node_with(Text, Label)
  | edge_with(Text, Label, Text)

fn Item.description(self) -> Text {
  match self {
    :node(name, _) | :any_node(name) | :node_with(name, _) => "the node \"{name}\""
    :edge(from, _, to) | :any_edge(from, to) | :edge_with(from, _, to) =>
      "the edge from \"{from}\" to \"{to}\""
  }
}

pub type Mistake =
  | duplicate_name(Text)
  | unknown_name(Text)
  // A kept or added edge ends at this deleted node, so the rule could never be applied.
  | edge_at_deleted_node(Text)
  | added_without_label
  // An empty arrangement is found everywhere, so the rule could never be applied.
  | empty_absent_list
  // The rule needs this variable's label, but no node or edge in `keep` or `delete` gives it one.
  | unknown_variable(Text)
  // This item of `keep` or `delete` has a joined label, which a search can't take apart.
  | joined_label_in_match(Item)
  // This name is in `relabel`, but isn't that of a node in `keep`.
  | relabeled_but_not_kept(Text)
  | relabeled_twice(Text)
  // This item of `relabel` is an edge, or has no label.
  | not_a_relabeling(Item)

pub data InvalidRule { rule: Text, mistake: Mistake }

pub InvalidRule is Shown {
  fn text(self) -> Text {
    problem = match @mistake {
      :duplicate_name(name) => "two nodes are named \"{name}\""
      :unknown_name(name) => "an edge ends at \"{name}\", but it can't see a node of that name"
      :edge_at_deleted_node(name) => "a kept or added edge ends at \"{name}\", which is deleted"
      :added_without_label => "what is added needs a label"
      :empty_absent_list => "one of the lists in absent is empty"
      :unknown_variable(name) => "the variable \"{name}\" isn't in keep or delete"
      :joined_label_in_match(item) =>
        "{item.description()} is matched, so its label can't be joined"
      :relabeled_but_not_kept(name) => "\"{name}\" is relabeled, but isn't a node that is kept"
      :relabeled_twice(name) => "\"{name}\" is relabeled twice"
      :not_a_relabeling(item) =>
        "{item.description()} is in relabel, which only takes nodes with labels"
    }

    "rule \"{@rule}\": {problem}"
  }
}

// The ends are positions in the rule's names.
internal data AddedEdge { from: Size, label: Label, to: Size }

// The node is a position in the rule's names.
internal data NewLabel { node: Size, label: Label }

pub type Rule {
  pub readonly name: Text,
  // The names of the kept nodes, then of the deleted ones, and then of the added ones.
  internal readonly names: List<Text>,
  // What has to be there. The kept nodes and edges come before the deleted ones.
  internal readonly present: Pattern,
  internal readonly kept_node_count: Size,
  internal readonly kept_edge_count: Size,
  internal readonly added_labels: List<Label>,
  internal readonly added_edges: List<AddedEdge>,
  internal readonly new_labels: List<NewLabel>,
  // What mustn't be there. Each of these starts with all the nodes and edges of `present`.
  internal readonly absent: List<Pattern>,
  // For each of those, the cap that it is, if it's one.
  internal readonly caps: List<Cap?>,
} where kept_node_count <= present.nodes.size and kept_edge_count <= present.edges.size
  claim @names.size == @present.nodes.size + @added_labels.size
  claim every new in @new_labels { new.node < @kept_node_count }
  // An added edge only ends at a node that the rule keeps or adds.
  claim every edge in @added_edges {
    every end in [edge.from, edge.to] {
      end < @kept_node_count or @present.nodes.size <= end < @names.size
    }
  }

Rule is Equal

// Makes a rule that matches wherever all of `keep` and `delete` is present, and is refused wherever
// all of any one list in `absent` is there too. Edges in `add` and `absent` may end at the matched
// nodes and at the nodes of their own list. `relabel` has kept nodes, each with its new label.
pub fn Rule.new(
  name: Str,
  keep: [Item] = [],
  delete: [Item] = [],
  add: [Item] = [],
  absent: [List<Item>] = [],
  relabel: [Item] = [],
) -> Rule fails InvalidRule {
  claim if succeeds { result.is_written_as(keep, delete, add, absent, relabel) }

  build(name, keep, delete, add, absent, relabel) catch mistake {
    fail InvalidRule { rule: name, mistake }
  }
}

fn build(
  name: Str,
  keep: [Item],
  delete: [Item],
  add: [Item],
  absent: [List<Item>],
  relabel: [Item],
) -> Rule {
  claim if succeeds { result.is_written_as(keep, delete, add, absent, relabel) }

  for item in keep + delete {
    if item is :node_with(_, :joined(_)) | :edge_with(_, :joined(_), _) {
      fail Mistake.joined_label_in_match(item)
    }
  }

  present = Draft {}.extended(keep + delete)
  present_nodes = present.pattern.nodes.size
  kept_node_count = keep.count(item => item is :node(_, _) | :any_node(_) | :node_with(_, _))
  kept_edge_count = keep.size - kept_node_count
  whole = present.extended(add)
  added_edges = whole.pattern.edges[present.pattern.edges.size..]

  for edge in present.pattern.edges[..kept_edge_count] + added_edges {
    for end in [edge.from, edge.to] {
      if kept_node_count <= end < present_nodes {
        fail Mistake.edge_at_deleted_node(whole.names[end])
      }
    }
  }

  prove every edge in added_edges {
    not kept_node_count <= edge.from < present_nodes
      and not kept_node_count <= edge.to < present_nodes
  }

  if absent.any(items => items.is_empty()) { fail Mistake.empty_absent_list }

  added_labels = whole.pattern.nodes[present_nodes..].map(label => required(label))
  labeled_edges = with_labels(added_edges)
  require_known(added_labels + labeled_edges.map(edge => edge.label), present.pattern)
  new_labels = new_labels_of(relabel, whole.names[..kept_node_count])
  require_known(new_labels.map(new => new.label), present.pattern)
  absent_patterns = present.patterns_with(absent, proof_only(keep + delete))
  for pattern in absent_patterns {
    require_known(pattern.labels().filter(label => label is :joined(_)), present.pattern)
  }

  caps = absent_patterns.map(pattern => Cap.of(pattern, present.pattern))
  prove kept_node_count == nodes_in(keep).size and kept_edge_count == edges_in(keep).size

  Rule {
    name,
    names: whole.names,
    present: present.pattern,
    kept_node_count,
    kept_edge_count,
    added_labels,
    added_edges: labeled_edges,
    new_labels,
    absent: absent_patterns,
    caps,
  }
}

fn with_labels(edges: [PatternEdge]) -> List<AddedEdge> {
  claim if succeeds {
    result.size == edges.size and every at, edge in result {
      edges[at].from == edge.from and edges[at].label == edge.label and edges[at].to == edge.to
    }
  }

  edges.map(edge => AddedEdge { from: edge.from, label: required(edge.label), to: edge.to })
}

fn new_labels_of(items: [Item], kept: [Text]) -> List<NewLabel> {
  claim if succeeds { are_new_labels_of(result, kept, items) }

  var all = List<NewLabel>()
  for item in items {
    (name, label) = match item {
      :node(name, text) => (name, Label.text(text))
      :node_with(name, label) => (name, label)
      else => fail Mistake.not_a_relabeling(item)
    }

    node = kept.find(name) else fail Mistake.relabeled_but_not_kept(name)
    if all.any(earlier => earlier.node == node) { fail Mistake.relabeled_twice(name) }
    all.push(NewLabel { node, label })
  }

  all
}

fn required(label: Label?) -> Label { label else fail Mistake.added_without_label }

// Fails unless each variable in these labels is one of the match's.
fn require_known(written: [Label], present: Pattern) {
  known = present.variable_names()
  for name in written.flat_map(label => label.variable_names()) {
    if not known.has(name) { fail Mistake.unknown_variable(name) }
  }
}

// A pattern, with the name of each of its nodes.
type Draft { names: List<Text> = [], pattern: Pattern = Pattern {} }
  claim @names.size == @pattern.nodes.size
  claim every edge in @pattern.edges { edge.from < @names.size and edge.to < @names.size }

// The nodes go in first, so that an edge may be listed before its ends.
fn Draft.extended(take self, items: [Item]) -> Draft {
  claim if succeeds { result.extends(old self, items) }

  for at, item in items {
    invariant @names == old @names + nodes_in(items[..at]).map(name_of)
    invariant @pattern.nodes == old @pattern.nodes + nodes_in(items[..at]).map(label_of)

    match item {
      :node(name, text) => @add_node(name, Label.text(text))
      :any_node(name) => @add_node(name, none)
      :node_with(name, label) => @add_node(name, label)
      :edge(_, _, _) | :any_edge(_, _) | :edge_with(_, _, _) => {}
    }
  }

  for at, item in items {
    invariant (old @pattern.edges).is_prefix_of(@pattern.edges)
      and are_edges_of(@pattern.edges[old @pattern.edges.size..], @names, items[..at])

    match item {
      :edge(from, text, to) => @add_edge(from, Label.text(text), to)
      :any_edge(from, to) => @add_edge(from, none, to)
      :edge_with(from, label, to) => @add_edge(from, label, to)
      :node(_, _) | :any_node(_) | :node_with(_, _) => {}
    }
  }

  self
}

// Extends the draft, which was made from `written`, by each of the lists separately.
fn Draft.patterns_with(self, lists: [List<Item>], written: ProofOnly<List<Item>>) -> List<Pattern> {
  proved require @describes(written)
  claim if succeeds {
    result.size == lists.size
      and every at, items in lists { is_pattern_of(result[at], written + items) }
  }

  lists.map(items => {
    longer = (copy self).extended(items)
    proof extending_appends(self, written, longer, items)
    longer.pattern
  })
}

fn Draft.add_node(edit self, name: Text, take label: Label?) {
  if @names.has(name) { fail Mistake.duplicate_name(name) }
  @names.push(name)
  @pattern.nodes.push(label)
}

fn Draft.add_edge(edit self, from: Text, take label: Label?, to: Text) {
  @pattern.edges.push(PatternEdge { from: @position(from), label, to: @position(to) })
}

fn Draft.position(self, name: Text) -> Size {
  @names.find(name) else fail Mistake.unknown_name(name)
}

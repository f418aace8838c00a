// What graphs are made of, and the reasons why a change to one can be refused.

pub data NodeId { number: Int }
pub data EdgeId { number: Int }

NodeId is Ordered
EdgeId is Ordered

pub NodeId is Shown {
  fn text(self) -> Text { "n{@number}" }
}

pub EdgeId is Shown {
  fn text(self) -> Text { "e{@number}" }
}

pub data Edge { from: NodeId, label: Text, to: NodeId }

pub Edge is Shown {
  fn text(self) -> Text { "{@from} -{@label}-> {@to}" }
}

pub fn Edge.touches(self, node: NodeId) -> Bool { @from == node or @to == node }

// Some of a graph's nodes, with their labels, and some of its edges. An edge's ends may be outside.
pub data Piece { nodes: Map<NodeId, Text> = Map(), edges: Map<EdgeId, Edge> = Map() }

pub data Relabeling { node: NodeId, old_label: Text, new_label: Text }

internal fn Relabeling.is_change(self) -> Bool { @old_label != @new_label }

// Why a change wasn't made.
pub type Refusal =
  // The change needs this node or edge, which is gone or is no longer as it was.
  | missing_node(NodeId)
  | missing_edge(EdgeId)
  // Deleting the node would leave the edge dangling.
  | dangling(NodeId, EdgeId)
  | forbidden(Sighting)
  // An undo can't put this back, as its identifier is in use or isn't one that the graph gave out.
  | unavailable_node(NodeId)
  | unavailable_edge(EdgeId)
  // The record has been undone on this graph before, and only fits because of later changes.
  | already_undone
  // The record isn't of an application in this graph's history, whether or not it fits.
  | foreign_record

// An arrangement that a rule forbids. `absent` is its position in the rule's list of those, and the
// nodes and the edges are in the order that it lists them.
pub data Sighting { absent: Size, nodes: List<NodeId>, edges: List<EdgeId> }

pub Refusal is Shown {
  fn text(self) -> Text {
    match self {
      :missing_node(node) => "node {node} is missing or has changed"
      :missing_edge(edge) => "edge {edge} is missing or has changed"
      :dangling(node, edge) => "deleting node {node} would leave edge {edge} dangling"
      :forbidden(seen) => {
        parts = seen.nodes.map(id => "node {id}") + seen.edges.map(id => "edge {id}")
        "the rule forbids {parts.join(" with ")}"
      }
      :unavailable_node(node) =>
        "node {node} wasn't deleted from this graph, so it can't be put back"
      :unavailable_edge(edge) =>
        "edge {edge} wasn't deleted from this graph, so it can't be put back"
      :already_undone => "the application has already been undone"
      :foreign_record => "the application isn't in this graph's history"
    }
  }
}

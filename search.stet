// A backtracking search for the places where a pattern occurs. It finds one place at a time, and
// holds no borrow of the graph, so the graph may be rewritten between two of them.

import ./catalog { Shelf, View }
import ./elements { EdgeId, NodeId }
import ./patterns { Pattern, label_fits }

// A position in a pattern's nodes or edges.
internal type Slot = node(Size) | edge(Size)

// One level of the search, which tries each identifier on a shelf for a slot. `fills` has that
// slot, and for an edge, those of its ends that were still empty.
type Choice { slot: Slot, shelf: Shelf, fills: List<Slot>, last_tried: Int? = none }

// What stands for each of the pattern's nodes and edges so far. Nothing stands for two of them.
internal type Search {
  nodes: List<NodeId?>,
  edges: List<EdgeId?>,
  choices: List<Choice> = [],
  has_started: Bool = false,
}

// Starts a search in which the first nodes and edges are given. The caller answers for those.
internal fn Search.new(pattern: Pattern, nodes: [NodeId?] = [], edges: [EdgeId?] = []) -> Search {
  var search = Search { nodes, edges }
  search.nodes.grow_to(pattern.nodes.size, none)
  search.edges.grow_to(pattern.edges.size, none)
  search
}

// Moves to the next place, and returns false if there's none left. It passes over any place with a
// node or an edge that isn't allowed, and what's allowed may change from one call to the next.
internal fn Search.next(
  edit self,
  view: View,
  pattern: Pattern,
  allows_node: fn(Size, NodeId) -> Bool,
  allows_edge: fn(Size, EdgeId) -> Bool,
) -> Bool {
  if not @has_started {
    @has_started = true
    @choices.push(@best_choice(view, pattern) else return true)
  } else if @choices.find_where(choice => {
    not @holds(view, choice.fills, allows_node, allows_edge)
  }) is some(level) {
    while @choices.size > level + 1 { @drop_choice() }
  }

  while not @choices.is_empty() {
    level = @choices.size - 1
    @clear(level)
    number = view.next_on(@choices[level].shelf, @choices[level].last_tried) else {
      @drop_choice()
      continue
    }

    @choices[level].last_tried = number
    if not @fill(view, pattern, @choices[level].slot, number) { continue }
    if not @holds(view, @choices[level].fills, allows_node, allows_edge) { continue }
    @choices.push(@best_choice(view, pattern) else return true)
  }

  false
}

// Returns the nodes of the place that `next` has just found.
internal fn Search.found_nodes(self) -> List<NodeId> {
  @nodes.map(node => node else panic("the search is at a place that it found"))
}

// Returns the edges of the place that `next` has just found.
internal fn Search.found_edges(self) -> List<EdgeId> {
  @edges.map(edge => edge else panic("the search is at a place that it found"))
}

// Whether these slots hold nodes and edges that still exist and are allowed.
fn Search.holds(
  self,
  view: View,
  slots: [Slot],
  allows_node: fn(Size, NodeId) -> Bool,
  allows_edge: fn(Size, EdgeId) -> Bool,
) -> Bool {
  slots.all(slot => match slot {
    :node(at) => @nodes[at] is some(id) and view.label(id) is not none and allows_node(at, id)
    :edge(at) => @edges[at] is some(id) and view.edge(id) is not none and allows_edge(at, id)
  })
}

// Puts a node or an edge in a slot if it fits. A false result may leave the choice partly filled.
fn Search.fill(edit self, view: View, pattern: Pattern, slot: Slot, number: Int) -> Bool {
  match slot {
    :node(at) => @fill_node(view, pattern, at, NodeId { number })
    :edge(at) => {
      id = EdgeId { number }
      edge = view.edge(id) else panic("a shelf only lists edges that exist")
      wanted = pattern.edges[at]
      if @edges.has(id) or not label_fits(wanted.label, edge.label) { return false }
      @edges[at] = id
      @fill_node(view, pattern, wanted.from, edge.from)
        and @fill_node(view, pattern, wanted.to, edge.to)
    }
  }
}

internal fn Search.fill_node(
  edit self,
  view: View,
  pattern: Pattern,
  at: Size,
  id: NodeId,
) -> Bool {
  if @nodes[at] is some(earlier) { return earlier == id }
  label = view.label(id) else return false
  if @nodes.has(id) or not label_fits(pattern.nodes[at], label) { return false }
  @nodes[at] = id
  true
}

fn Search.clear(edit self, level: Int) {
  for slot in @choices[level].fills {
    match slot {
      :node(at) => @nodes[at] = none
      :edge(at) => @edges[at] = none
    }
  }
}

fn Search.drop_choice(edit self) {
  @clear(@choices.size - 1)
  _ = @choices.pop()
}

// How a slot is tied to those that are filled. The earlier cases rule out more.
type Tie = closes_gap | adjacent | apart

// A way to fill a slot.
type Option { slot: Slot, shelf: Shelf, tie: Tie }

// Chooses what to fill next, or returns none if the pattern is complete. It stays next to what has
// been filled, and takes the shortest shelf there, so it starts at a rare label and avoids hubs. An
// empty shelf comes before all others, since it ends this branch at once.
fn Search.best_choice(self, view: View, pattern: Pattern) -> Choice? {
  options = @options(pattern)
  best = try options.min_by(option => {
    size = view.shelf_size(option.shelf)
    (size > 0, Int(option.tie), size)
  })

  var fills: List<Slot> = [best.slot]
  if best.slot is :edge(at) {
    for end in [pattern.edges[at].from, pattern.edges[at].to] {
      if @nodes[end] is none { fills.push_unique(:node(end)) }
    }
  }

  Choice { slot: best.slot, shelf: best.shelf, fills }
}

fn Search.options(self, pattern: Pattern) -> List<Option> {
  var options = List<Option>(), node_ties = List.filled(@nodes.size, Tie.apart)
  for at, edge in pattern.edges {
    if @edges[at] is not none { continue }
    tie: Tie = match (@nodes[edge.from], @nodes[edge.to]) {
      (some(_), some(_)) => :closes_gap
      (none, none) => :apart
      else => :adjacent
    }

    if tie == :adjacent {
      node_ties[edge.from] = tie
      node_ties[edge.to] = tie
    }

    slot = Slot.edge(at)
    if @nodes[edge.from] is some(id) { options.push(Option { slot, shelf: :leaving(id), tie }) }
    if @nodes[edge.to] is some(id) { options.push(Option { slot, shelf: :entering(id), tie }) }
    options.push(Option { slot, shelf: :edges(edge.label), tie })
  }

  for at, label in pattern.nodes {
    if @nodes[at] is none {
      options.push(Option { slot: :node(at), shelf: :nodes(label), tie: node_ties[at] })
    }
  }

  options
}

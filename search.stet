// A backtracking search for the places where a pattern occurs. It finds one place at a time, and
// holds no borrow of the graph, so the graph may be rewritten between two of them.

import ./catalog { Catalog, Shelf, belongs_on }
import ./elements { Edge, EdgeId, NodeId }
import ./labels { Label, Variables, bind, label_fits, may_ask_for, no_variables, unknown_variable }
import ./patterns { Pattern }

// The plain search is this file and these two.
part choices, views

// Each of these adds one thing to it.
part shortages, skips, races, overlays

// A position in a pattern's nodes or edges.
internal type Slot = node(Size) | edge(Size)

// A node or an edge that the search would put at a position in the pattern. A caller may rule some
// of these out.
internal type Pick = node(Size, NodeId) | edge(Size, EdgeId)

// What a caller passes as `allows` to rule nothing out.
internal fn any_pick(_pick: Pick) -> Bool { true }

// One level of the search, which tries each identifier on a shelf for a slot. `fills` has that
// slot, and for an edge, those of its ends that were still empty. `binds` has the variables on
// those that weren't known yet.
type Choice { slot: Slot, shelf: Shelf, fills: List<Slot>, binds: List<Text>, last_tried: Int? }

// What stands for each of the pattern's nodes and edges so far. Nothing stands for two of them.
internal type Search {
  nodes: List<NodeId?>,
  edges: List<EdgeId?>,
  internal readonly variables: Variables,
  choices: List<Choice> = [],
  has_started: Bool = false,
  // How much of the start of a shelf is known not to suit a slot. Without this, a batch would pass
  // over all that its earlier matches have taken each time that it looked for another.
  unsuited_up_to: Map<(Slot, Shelf), Int> = Map(),
  // How many more nodes and edges it may try, if it's to give up early.
  tries_left: Size? = none,
  // It passes over each place that looks like one of these.
  skipped: Map<Aspect, Set<Look>> = Map(),
}

internal spec fn Search.has_node(self, id: NodeId) -> Bool { @nodes.has(id) }

// Any node that the search has gained since the earlier one is in the view.
internal spec fn Search.only_took_from(self, view: any View, earlier: Search) -> Bool {
  every id: NodeId {
    if @has_node(id) { earlier.has_node(id) or view.may_have(id) }
  }
}

// Starts a search in which the first nodes and edges are given, with their variables. The caller
// answers for those.
internal fn Search.new(
  pattern: Pattern,
  nodes: [NodeId?] = [],
  edges: [EdgeId?] = [],
  variables: Variables = Map(),
) -> Search {
  var search = Search { nodes, edges, variables }
  search.nodes.grow_to(pattern.nodes.size, none)
  search.edges.grow_to(pattern.edges.size, none)
  search
}

// Settles a node before the search starts. Returns false if it can't stand there.
internal fn Search.pin(
  edit self,
  catalog: Catalog,
  pattern: Pattern,
  at: Size,
  id: NodeId,
) -> Bool {
  claim @only_took_from(catalog, old self)

  node_suits(catalog, pattern, @variables, at, id, any_pick)
    and @fill(catalog, pattern, :node(at), id.number)
}

// Makes the search stop after trying this many more nodes and edges, even if there are places left.
// It carries on from there if it's given more.
internal fn Search.give_up_after(edit self, tries: Size) { @tries_left = tries }

// Moves to the next place, and returns false if there's none left. It passes over any place with a
// node or an edge that isn't allowed. Less may be allowed from one call to the next. If more is, or
// the graph has changed, the places that it finds are still right but it may miss some.
internal fn Search.next(
  edit self,
  catalog: Catalog,
  pattern: Pattern,
  allows: fn(Pick) -> Bool,
) -> Bool {
  claim @only_took_from(catalog, old self)

  @next_by(catalog, pattern, allows, search => search.best_choice(catalog, pattern))
}

// Like `next`, but `choose` says what to fill next, or returns none if the pattern is complete.
fn Search.next_by(
  edit self,
  view: any View,
  pattern: Pattern,
  allows: fn(Pick) -> Bool,
  choose: fn(Search) -> Choice?,
) -> Bool {
  claim @only_took_from(view, old self)

  if @has_started {
    @back_up_to_spoiled(view, pattern, allows)
  } else {
    @has_started = true
    @choices.push(choose(self) else return true)
  }

  while not @choices.is_empty() and @tries_left != 0 {
    invariant @only_took_from(view, old self)

    @tries_left = @tries_left.map(tries => tries - 1)
    level = @choices.size - 1
    @clear(level)
    slot = @choices[level].slot
    previous = @choices[level].last_tried
    number = view.next_on(@choices[level].shelf, previous) else {
      @back_out(view, pattern, (variables, other, candidate) => {
        suits(view, pattern, variables, other, candidate, allows)
      })

      continue
    }

    @choices[level].last_tried = number

    // What's found unsuited is remembered, so it mustn't depend on the variables.
    if not suits(view, pattern, no_variables, slot, number, allows) {
      key = (slot, @choices[level].shelf)
      if @unsuited_up_to.get(key) == previous { @unsuited_up_to[key] = number }
    } else if @fill(view, pattern, slot, number) and not @is_skipped() {
      @choices.push(choose(self) else return true)
    }
  }

  false
}

// Goes back to the first choice whose node or edge has stopped suiting since the last call.
fn Search.back_up_to_spoiled(
  edit self,
  view: any View,
  pattern: Pattern,
  allows: fn(Pick) -> Bool,
) {
  known = view.variables_to_recheck(@variables)
  level = @choices.find_where(choice => {
    choice.last_tried is some(number)
      and not suits(view, pattern, known, choice.slot, number, allows)
  }) else return

  while @choices.size > level + 1 { @drop_choice() }
}

// Returns the nodes of the place that `next` has just found.
internal fn Search.found_nodes(self) -> List<NodeId> {
  claim every id in result { @has_node(id) }

  @nodes.map(node => node else panic("the search is at a place that it found"))
}

// Returns the edges of the place that `next` has just found.
internal fn Search.found_edges(self) -> List<EdgeId> {
  @edges.map(edge => edge else panic("the search is at a place that it found"))
}

// Whether a node or an edge could go in a slot with these variables, whatever is in the other
// slots.
fn suits(
  view: any View,
  pattern: Pattern,
  variables: Variables,
  slot: Slot,
  number: Int,
  allows: fn(Pick) -> Bool,
) -> Bool {
  claim if result { is_in_view(view, slot, number) }

  match slot {
    :node(at) => node_suits(view, pattern, variables, at, NodeId { number }, allows)
    :edge(at) => {
      edge = view.edge(EdgeId { number }) else return false
      wanted = pattern.edges[at]
      label_fits(wanted.label, variables, edge.label)
        and allows(:edge(at, EdgeId { number }))
        and view.end_suits(pattern, variables, wanted.from, edge.from, allows)
        and view.end_suits(pattern, variables, wanted.to, edge.to, allows)
    }
  }
}

// The view has the node, or both ends of the edge.
spec fn is_in_view(view: any View, slot: Slot, number: Int) -> Bool {
  match slot {
    :node(_) => view.may_have(NodeId { number })
    :edge(_) => view.edge(EdgeId { number }) is some(edge)
      and view.may_have(edge.from)
      and view.may_have(edge.to)
  }
}

fn node_suits(
  view: any View,
  pattern: Pattern,
  variables: Variables,
  at: Size,
  id: NodeId,
  allows: fn(Pick) -> Bool,
) -> Bool {
  view.label(id) is some(label)
    and label_fits(pattern.nodes[at], variables, label)
    and allows(:node(at, id))
}

// Puts a node or an edge in a slot that it suits, if it agrees with the other slots. A false result
// may leave the choice partly filled.
fn Search.fill(edit self, view: any View, pattern: Pattern, slot: Slot, number: Int) -> Bool {
  claim if is_in_view(view, slot, number) { @only_took_from(view, old self) }

  match slot {
    :node(at) => {
      id = NodeId { number }
      @fill_node(at, view.node_for(id)) and @read_label(view, pattern, at, id)
    }
    :edge(at) => {
      id = EdgeId { number }
      edge = view.edge(id) else panic("an edge that suits a slot exists")
      if @edges.has(id) { return false }
      @edges[at] = id
      wanted = pattern.edges[at]
      bind(edit @variables, wanted.label, edge.label)
        and view.fill_end(edit self, pattern, wanted.from, edge.from)
        and view.fill_end(edit self, pattern, wanted.to, edge.to)
    }
  }
}

fn Search.fill_node(edit self, at: Size, id: NodeId) -> Bool {
  if @nodes[at] is some(earlier) { return earlier == id }
  if @nodes.has(id) { return false }
  @nodes[at] = id
  true
}

fn Search.fill_end(edit self, view: any View, pattern: Pattern, at: Size, id: NodeId) -> Bool {
  if @nodes[at] is some(earlier) { return earlier == id }
  @fill_node(at, id) and @read_label(view, pattern, at, id)
}

// Holds a node that suits its slot to the variables that are known, or learns one from it.
fn Search.read_label(edit self, view: any View, pattern: Pattern, at: Size, id: NodeId) -> Bool {
  if pattern.nodes[at] is none | some(:text(_)) { return true }
  label = view.label(id) else panic("a node that suits a slot exists")
  bind(edit @variables, pattern.nodes[at], label)
}

fn Search.clear(edit self, level: Int) {
  claim every id: NodeId {
    if @has_node(id) { (old self).has_node(id) }
  }

  for slot in @choices[level].fills {
    match slot {
      :node(at) => @nodes[at] = none
      :edge(at) => @edges[at] = none
    }
  }

  for name in @choices[level].binds { @variables.swap_remove(name) }
}

fn Search.drop_choice(edit self) -> ignorable Choice {
  @clear(@choices.size - 1)
  @choices.remove(@choices.size - 1)
}

// Leaving a dead end where some slots have too few nodes between them. Going back one choice at a
// time would try the nodes that there are in every order.

part of search

// Some empty slots for nodes, and all the nodes that could fill any of them, even those that other
// slots have now.
type Shortage { slots: List<Size> = [], suitors: Set<NodeId> = Set() }

// Drops the last choice, which has nothing left to try, and then each earlier one for as long as
// there would be too few nodes whatever it chose.
fn Search.back_out(
  edit self,
  view: any View,
  pattern: Pattern,
  fits: fn(Variables, Slot, Int) -> Bool,
) {
  claim every id: NodeId {
    if @has_node(id) { (old self).has_node(id) }
  }

  dead_end = @drop_choice()
  at = dead_end.only_node() else return
  if not @can_look_past_last_choice(pattern, [at]) { return }
  var shortage = Shortage {}
  if not @widen(edit shortage, view, pattern, dead_end, fits) { return }
  while @can_look_past_last_choice(pattern, shortage.slots) {
    level = @choices.size - 1
    @clear(level)
    if not @is_short(shortage) and not @widen(edit shortage, view, pattern, @choices[level], fits) {
      return
    }

    @drop_choice()
  }
}

// Returns the position of the node that a choice fills, if it fills just one.
fn Choice.only_node(self) -> Size? {
  if @fills is [:node(at)] | [:edge(_), :node(at)] { at } else { none }
}

// Whether there's a last choice, and it has no say in which nodes suit these slots. It would have
// by filling a neighbor of one, or by binding a variable on one or on its edges.
fn Search.can_look_past_last_choice(self, pattern: Pattern, slots: [Size]) -> Bool {
  choice = @choices.last() else return false
  not slots.any(at => choice.binds_any_of(pattern.nodes[at])) and not pattern.edges.any(edge => {
    (choice.fills.has(:node(edge.from))
        or choice.fills.has(:node(edge.to))
        or choice.binds_any_of(edge.label))
      and (slots.has(edge.from) or slots.has(edge.to))
  })
}

fn Choice.binds_any_of(self, wanted: Label?) -> Bool {
  wanted is some(label) and @binds.any(name => label.variable_names().has(name))
}

fn Search.is_short(self, shortage: Shortage) -> Bool {
  shortage.suitors.count(id => not @nodes.has(id)) < shortage.slots.size
}

// Adds a cleared choice's node to a shortage. Returns false as soon as there may be enough nodes,
// and the shortage is then of no more use.
fn Search.widen(
  self,
  edit shortage: Shortage,
  view: any View,
  pattern: Pattern,
  choice: Choice,
  fits: fn(Variables, Slot, Int) -> Bool,
) -> Bool {
  at = choice.only_node() else return false
  shortage.slots.push(at)
  var last: Int? = none
  while @next_fit(view, choice.slot, choice.shelf, last, fits) is some(number) {
    last = number
    id = match choice.slot {
      :node(_) => view.node_for(NodeId { number })
      :edge(by) => {
        edge = view.edge(EdgeId { number }) else panic("an edge that suits a slot exists")
        if pattern.edges[by].from == at { edge.from } else { edge.to }
      }
    }

    if shortage.suitors.has(id) or not @can_attach(view, pattern, at, id, fits) { continue }
    shortage.suitors.add(id)
    if not @is_short(shortage) { return false }
  }

  true
}

// Whether a node has an edge for each of those between its slot and the filled ones.
fn Search.can_attach(
  self,
  view: any View,
  pattern: Pattern,
  at: Size,
  id: NodeId,
  fits: fn(Variables, Slot, Int) -> Bool,
) -> Bool {
  for by, edge in pattern.edges {
    if edge.from != at and edge.to != at { continue }
    from = if edge.from == at { id } else { @nodes[edge.from] else continue }
    to = if edge.to == at { id } else { @nodes[edge.to] else continue }
    shelf = Shelf.edges(from, edge.label?.spelled(@variables), to)
    if @next_fit(view, :edge(by), shelf, none, fits) is none { return false }
  }

  true
}

// Returns the first number on a shelf that's greater than `last` and fits the slot.
fn Search.next_fit(
  self,
  view: any View,
  slot: Slot,
  shelf: Shelf,
  last: Int?,
  fits: fn(Variables, Slot, Int) -> Bool,
) -> Int? {
  var number = try view.next_on(shelf, last else @unsuited_up_to.get((slot, shelf)))
  while not fits(@variables, slot, number) { number = try view.next_on(shelf, number) }
  number
}

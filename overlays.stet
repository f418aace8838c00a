// Searching a catalog together with changes that haven't been made to it. Only a preview does this.
//
// A node may have several labels here: its own, and each one that it might be given. Each of the
// latter is held by a stand-in, which is an added node with no edges. A search that takes a
// stand-in reads its label, but puts its original in the slot.

part of search

// The numbers of the additions have to be greater than any of the base's.
internal type Overlay {
  base: read Catalog,
  internal additions: Catalog,
  stand_ins: Map<NodeId, List<NodeId>> = Map(),
  originals: Map<NodeId, NodeId> = Map(),
}

internal fn Overlay.new(base: Catalog) -> Overlay { Overlay { base, additions: Catalog.new() } }

internal fn Overlay.add_stand_in(edit self, id: NodeId, original: NodeId, take label: Text) {
  @additions.put_node(id, label)
  @stand_ins.get_or_insert(original, []).push(id)
  @originals[id] = original
}

// Returns a node's stand-ins, in order.
fn Overlay.stand_ins_for(self, id: NodeId) -> [NodeId] { @stand_ins.get(id) else return [] }

internal fn Overlay.has_stand_ins(self, id: NodeId) -> Bool { @stand_ins.has(id) }

// Returns the node that this one stands in for, or none if it isn't a stand-in.
internal fn Overlay.original_of(self, id: NodeId) -> NodeId? { @originals.get(id) }

// Where any label will do, a stand-in would only repeat its original, so a search shouldn't be
// allowed to pick it.
internal fn Overlay.repeats_original(self, pattern: Pattern, pick: Pick) -> Bool {
  pick is :node(at, id) and pattern.nodes[at] is none and @originals.has(id)
}

pub Overlay is View {
  fn label(self, id: NodeId) -> read Text? { @base.nodes.get(id) else @additions.nodes.get(id) }

  fn edge(self, id: EdgeId) -> read Edge? { @base.edges.get(id) else @additions.edges.get(id) }

  fn shelf_size(self, shelf: Shelf) -> Int {
    @base.shelf_size(shelf) + @additions.shelf_size(shelf)
  }

  fn next_on(self, shelf: Shelf, last: Int?) -> Int? {
    if shelf is :with_stand_ins(id) {
      previous = last else return id.number
      later = @stand_ins_for(id)
      return later.get(later.partition_point(other => other.number <= previous))?.number
    }

    @base.next_on(shelf, last) else @additions.next_on(shelf, last)
  }

  // Nothing is claimed about the originals of stand-ins.
  spec fn may_have(self, id: NodeId) -> Bool {
    not @originals.is_empty()
      or not @stand_ins.is_empty()
      or @base.nodes.has(id)
      or @additions.nodes.has(id)
  }

  fn node_for(self, on_shelf: NodeId) -> NodeId { @original_of(on_shelf) else on_shelf }

  // An edge's end may suit by its own label or by a stand-in's.
  fn end_suits(
    self,
    pattern: Pattern,
    variables: Variables,
    at: Size,
    id: NodeId,
    allows: fn(Pick) -> Bool,
  ) -> Bool {
    node_suits(self, pattern, variables, at, id, allows)
      or @stand_ins_for(id).any(other => node_suits(self, pattern, variables, at, other, allows))
  }

  // If the end has stand-ins, its label is left for `forced_choice`.
  fn fill_end(self, edit search: Search, pattern: Pattern, at: Size, id: NodeId) -> Bool {
    if @has_stand_ins(id) { return search.fill_node(at, id) }
    search.fill_end(self, pattern, at, id)
  }

  // Chooses between a node and its stand-ins, if an edge has led to one whose label is still open.
  fn forced_choice(self, search: Search, pattern: Pattern) -> Choice? {
    claim if result is some(choice) { choice.slot is :node(_) }

    if @stand_ins.is_empty() { return none }
    last_edge = try search.choices.last_where(choice => choice.slot is :edge(_))
    for slot in last_edge.fills {
      :node(at) = slot else continue
      id = search.nodes[at] else panic("an edge's ends are filled with it")
      if pattern.nodes[at] is none
          or not @has_stand_ins(id)
          or search.choices.any(choice => choice.slot == slot) {
        continue
      }

      var binds = List<Text>()
      if unknown_variable(pattern.nodes[at], search.variables) is some(name) { binds.push(name) }
      return Choice { slot, shelf: :with_stand_ins(id), fills: [], binds, last_tried: none }
    }

    none
  }

  // An edge's ends learn their variables from later choices where they have stand-ins, and the edge
  // mustn't be blamed for those. No label changes in an overlay.
  fn variables_to_recheck(self, known: Variables) -> read Variables {
    if @stand_ins.is_empty() { known } else { no_variables }
  }
}

// Like `found_nodes`, but where the place relies on a stand-in's label, it has the stand-in.
internal fn Search.found_with_stand_ins(self) -> List<NodeId> {
  var nodes = @found_nodes()
  for choice in @choices {
    if choice.slot is :node(at) and choice.last_tried is some(number) {
      nodes[at] = NodeId { number }
    }
  }

  nodes
}

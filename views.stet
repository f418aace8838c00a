// What a search looks through. That's a catalog, except where a preview gives it an overlay.

part of search

internal trait View {
  label(self, id: NodeId) -> read Text?
  edge(self, id: EdgeId) -> read Edge?
  shelf_size(self, shelf: Shelf) -> Int
  next_on(self, shelf: Shelf, last: Int?) -> Int?

  // This is true of each node that a search could take from the view.
  spec may_have(self, id: NodeId) -> Bool

  // The rest are steps of the plain search. They're here so that an overlay can replace them.

  node_for(self, on_shelf: NodeId) -> NodeId { on_shelf }

  end_suits(
    self,
    pattern: Pattern,
    variables: Variables,
    at: Size,
    id: NodeId,
    allows: fn(Pick) -> Bool,
  ) -> Bool {
    node_suits(self, pattern, variables, at, id, allows)
  }

  fill_end(self, edit search: Search, pattern: Pattern, at: Size, id: NodeId) -> Bool {
    search.fill_end(self, pattern, at, id)
  }

  // Returns a choice that has to come before any other.
  forced_choice(self, _search: Search, _pattern: Pattern) -> Choice? { none }

  // Returns the variables that the earlier choices still have to fit when a search carries on.
  variables_to_recheck(self, known: Variables) -> read Variables { known }
}

pub Catalog is View {
  fn label(self, id: NodeId) -> read Text? { @nodes.get(id) }
  fn edge(self, id: EdgeId) -> read Edge? { @edges.get(id) }
  fn shelf_size(self, shelf: Shelf) -> Int { @shelf_size(shelf) }
  fn next_on(self, shelf: Shelf, last: Int?) -> Int? { @next_on(shelf, last) }
  spec fn may_have(self, id: NodeId) -> Bool { @nodes.has(id) }
}

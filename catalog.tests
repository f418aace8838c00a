type Label = a | b
type Small = Int where 0 <= it <= 3
type Step = toggle_node(Small, Label) | toggle_edge(Small, Small, Label, Small)

fn Catalog.numbers_on(self, shelf: Shelf) -> List<Int> {
  var numbers = List<Int>()
  while @next_on(shelf, numbers.last()) is some(number) { numbers.push(number) }
  expect @shelf_size(shelf) == numbers.size
  numbers
}

fn Catalog.edges_where(self, test: fn(Edge) -> Bool) -> List<Int> {
  @edges.filter_map((id, edge) => if test(edge) { id.number } else { none }).sorted()
}

test "each shelf lists just what belongs on it, in order" (steps: List<Step>) {
  var catalog = Catalog.new()
  for step in steps {
    match step {
      :toggle_node(number, label) => {
        id = NodeId { number }
        if catalog.nodes.has(id) { catalog.drop_node(id) } else { catalog.put_node(id, label.name) }
      }
      :toggle_edge(number, from, label, to) => {
        id = EdgeId { number }
        edge = Edge { from: NodeId { number: from }, label: label.name, to: NodeId { number: to } }
        if catalog.edges.has(id) { catalog.drop_edge(id) } else { catalog.put_edge(id, edge) }
      }
    }
  }

  expect catalog.numbers_on(:nodes(none)) == catalog.nodes.map((id, _) => id.number).sorted()
  for label in Label.all {
    nodes = catalog.nodes.filter((_, text) => text == label.name).map((id, _) => id.number)
    expect catalog.numbers_on(:nodes(label.name)) == nodes.sorted()
  }

  ends: List<NodeId?> = List.filled_by(4, number => some(NodeId { number })) + [none]
  labels: List<Text?> = ["a", "b", none]
  for from in ends {
    for label in labels {
      for to in ends {
        expect catalog.numbers_on(:edges(from, label, to)) == catalog.edges_where(edge => {
          (from is none or from == edge.from)
            and (label is none or label == edge.label)
            and (to is none or to == edge.to)
        })
      }
    }
  }

  expect catalog.shelves.all((_, numbers) => not numbers.is_empty())
}

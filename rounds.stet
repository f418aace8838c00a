// How many matches are read for a batch before they're sifted.

part of graph_rewrite

// A round starts with some matches that are sure to stay, and reads `length` more. It holds all of
// those at once, so its length decides how much memory choosing a batch takes.
type Round {
  settled: Size = 0,
  length: Int = read_per_settled_match,
  // How long the rounds may get while no further match stays, once that has been worked out.
  longest: Int? = none,
}

// Each round ends by looking at the settled matches again, and these keep that a small part of it.
const read_per_settled_match = 8
const read_per_long_round = 64

// Says how many matches there are when the round ends.
fn Round.end(self) -> Int { @settled + @length }

// Says how many matches to have before they're next sifted. That's when the round ends, or sooner
// if there would be `enough` should they all stay.
fn Round.next_sifting(self, have: Size, enough: Size?) -> Int {
  if enough is some(count) and count > have { min(count, @end()) } else { @end() }
}

fn Round.next(self, graph: Graph, settled: [Match]) -> Round {
  shortest = read_per_settled_match * settled.size
  if settled.size > @settled { return Round { settled: settled.size, length: shortest } }
  longest = @longest else longest_round(graph, settled)
  Round { settled: settled.size, length: max(shortest, min(2 * @length, longest)), longest }
}

// A match may take a long search to look at again, as at a hub. Longer rounds make up for that, as
// far as they can while their memory stays in step with the graph's.
fn longest_round(graph: Graph, settled: [Match]) -> Int {
  preview = Preview.of(graph, settled) else return read_per_long_round
  effort = bans_of(settled).sum(ban => {
    var search = BlockerSearch.new(ban)
    _ = search.next(preview)
    search.effort()
  })

  read_per_long_round + min(effort, graph.node_count() + graph.edge_count())
}

// How long `find_batch` takes. Each of these takes a moment, and runs into a test's limit if the
// batch reads or judges far more matches than it has to.

import graph_rewrite { Graph, Item, Label, Rule, find, find_batch, run_in_batches }
import random
import runtime

import ./helpers { add_switch, convert, graph_of, memberships, model_with, n, promote }
import ./helpers { review, reviews, switches, teams, two_named, uplink, x_and_y }
import ./worlds { CapShape }

// Limits, where many of the matches forbid each other.

test "a run whose limit is just enough gives each switch one uplink" {
  set_time_limit(120s)
  var graph = switches(10_000)
  done = run_in_batches(edit graph, [uplink()], 10_000)
  expect done.ending == :finished and done.records.size == 10_000
  uplinks = graph.edge_ids().filter_map(id => graph.edge(id)).filter(edge => edge.label == "uplink")
  expect uplinks.map(edge => edge.from).sorted() == List.filled_by(10_000, at => n(49 * at))

  // This is a test's default limit on steps, which giving it more time has lifted.
  expect steps_so_far() < 60_000_000_000
}

test "a small limit doesn't pay for the rest of a large graph" {
  graph = switches(2000)
  for _ in 0..500 { expect find_batch(graph, [uplink()], limit: 5).size == 5 }
}

test "a small limit ends a search among billions of matches that forbid each other" {
  graph = graph_of(List.filled(100_000, "person"))
  keep: List<Item> = [:any_node("a"), :any_node("b")]
  pair = Rule.new("pair", keep, add: [:edge("a", "with", "b"), :edge("b", "with", "a")], absent: [
    [:edge("a", "with", "b")],
    [:any_node("x"), :edge("b", "with", "x")],
    [:any_node("x"), :edge("a", "with", "x")],
  ])

  once = Rule.new("once", keep, add: [:node("f", "flag")], absent: [[:node("f", "flag")]])
  expect find_batch(graph, [pair], limit: 50).size == 50
  expect find_batch(graph, [once], limit: 50).size == 1
  wary = Rule.new("wary", absent: [[:node("f", "flag")]])
  eager = Rule.new("eager", keep, add: [:node("f", "flag")])
  expect find_batch(graph, [wary, eager], limit: 50).size == 1
}

test "a match that takes a long search isn't looked at again for every few that it keeps out" {
  var graph = graph_of(List.filled(200, "person"))
  add_switch(edit graph, 20_000)
  for _ in 0..20_000 {
    graph.add_edge(graph.add_node("plug"), "cable", graph.add_node("lamp"))
  }

  wary = Rule.new("wary", keep: [:node("s", "switch")], absent: [
    [:any_node("p"), :any_node("q"), :edge("s", "has", "p"), :edge("p", "cable", "q")],
    [:node("f", "flag")],
  ])

  keep: List<Item> = [:node("a", "person"), :node("b", "person")]
  eager = Rule.new("eager", keep, add: [:node("f", "flag"), :edge("a", "with", "b")])
  expect find_batch(graph, [wary, eager], limit: 10).size == 1
}

// Variables whose labels have no bearing on what keeps matches out.

test "a large team gets three reviews, whatever they're named" {
  limit = each(2, 3, 4, 10)
  expect find_batch(teams(1, 5000), [review()], limit).size == min(limit, 3)
}

test "two large teams get three reviews each" {
  graph = teams(2, 5000)
  expect find_batch(graph, [review()], limit: 5).size == 5
  expect find_batch(graph, [review()], limit: 10).filter_map(found => found.node("t"))
    == List.filled(3, n(0)) + List.filled(3, n(1))
}

test "a flag keeps out all other pairs, whatever they're labeled" {
  graph = graph_of(List.filled(5000, "person"))
  flag = Item.node("f", "flag")
  once = Rule.new("once", keep: two_named, add: [flag], absent: [[flag]])
  expect find_batch(graph, [once], limit: 10).size == 1
  rules = [Rule.new("wary", absent: [[flag]]), Rule.new("eager", keep: two_named, add: [flag])]
  expect find_batch(graph, rules, limit: 10).map(found => found.rule.name) == ["wary"]
}

// Has a worker do 50 of its 20,000 jobs, and returns how much work that took, in a test's steps.
fn work_for_jobs(job: Label, done: Label) -> Int {
  var graph = graph_of(["worker"])
  for _ in 0..20_000 { graph.add_edge(n(0), "queued", graph.add_node("job")) }
  keep: List<Item> = [:node("w", "worker"), :node_with("j", job)]
  start = Rule.new(
    "start",
    keep,
    delete: [:edge("w", "queued", "j")],
    add: [:edge("w", "doing", "j")],
    absent: [[:any_node("other"), :edge("w", "doing", "other")]],
  )

  end = Rule.new("end", keep, delete: [:edge("w", "doing", "j")], relabel: [:node_with("j", done)])

  before = steps_so_far()
  expect run_in_batches(edit graph, [start, end], 100).ending == :step_limit
  work = steps_so_far() - before
  expect graph.node_ids().count(id => graph.label(id) == "job_done") == 50
  expect graph.edge_ids().count(id => graph.edge(id)?.label == "queued") == 19_950
  work
}

fn steps_so_far() -> Int { runtime.read(:test_steps) else panic("this is a test") }

test "a worker does its jobs about as quickly with a variable for their label" {
  set_time_limit(120s)
  plain = work_for_jobs(:text("job"), :text("job_done"))
  expect work_for_jobs(:variable("x"), :joined([:variable("x"), :text("_done")])) < plain * 3 / 2
}

// What keeps most of a team's reviews out of a batch. All but the first two are in an earlier rule.
type Obstacle = own_cap | own_flag | earlier_cap | earlier_flag | needed_label

// Returns rules with variables in drawn places, and how many matches a batch has for two teams.
fn reviewing(edit rng: random.Rng, obstacle: Obstacle) -> (List<Rule>, Int) {
  // A team with no plain label is found again by each of its edges.
  team = [Item.node("t", "team"), :any_node("t"), :node_with("t", :variable("z"))][rng.below(3)]
  role = [Label.text("member"), :variable("role")][rng.below(2)]
  var keep = two_named + [team, :edge_with("t", role, "a"), :edge_with("t", role, "b")]
  rng.shuffle(edit keep)

  name = [x_and_y, :variable("x"), :variable("y"), role][rng.below(4)]
  (named, flag) = (Item.node_with("named", name), Item.node("f", "flag"))
  add: List<Item> = [named, :edge("t", "review", "named"), :node_with("id", x_and_y), flag]

  // This list has variables, but keeps nothing out, since every pair has a name of its own.
  var absent = List<List<Item>>()
  if rng.below(2) == 0 { absent.push([:node_with("id", x_and_y)]) }

  cap = 1 + rng.below(3)
  any_team: List<Item> = [:node("t", "team")]
  eager = Rule.new("eager", keep, add: add, absent: absent)
  match obstacle {
    :own_cap => ([Rule.new("capped", keep, add: add, absent: absent + [reviews(cap)])], 2 * cap)
    :own_flag => ([Rule.new("once", keep, add: add, absent: absent + [[flag]])], 1)
    :earlier_cap => ([Rule.new("wary", any_team, absent: [reviews(cap)]), eager], 2 * cap)
    :earlier_flag => ([Rule.new("wary", absent: [[flag]]), eager], 1)
    :needed_label => {
      // A member's name by itself would have a bearing, since it might be the team's label already.
      new = [x_and_y, :joined([:variable("y"), :text("'s team")]), role][rng.below(3)]
      ([Rule.new("wary", any_team), Rule.new("rename", keep, relabel: [:node_with("t", new)])], 2)
    }
  }
}

test "whatever keeps matches out of a batch, variables with no bearing on it don't stall it" {
  obstacle = each(Obstacle.all)
  graph = teams(2, 5000, take_turns: each(false, true))
  for seed in 0..24 {
    var rng = random.new(u64(seed))
    (rules, expected) = reviewing(edit rng, obstacle)
    expect find_batch(graph, rules, limit: 10).size == expected
  }
}

test "a team's name keeps out all its pairs at once, even if each has a reason of its own too" {
  (done, flag) =
    (Item.node_with("done", :joined([:variable("z"), :text("_done")])), Item.node("f", "flag"))
  keep = [Item.node_with("t", :variable("z"))] + two_named + memberships
  once = Rule.new("once", keep, add: [done, flag, :edge("a", "with", "b")], absent: [[done]])
  wary = Rule.new("wary", absent: [[flag, :node("g", "flag")]])
  expect find_batch(teams(1, 5000), [wary, once], limit: 10).size == 2
}

// Small caps at a hub.

const size = 30_000

test "a batch under a small cap is chosen quickly from a great many matches at one hub" {
  graph = graph_of(["switch"] + List.filled(size, "port"))
  keep: List<Item> = [:node("s", "switch"), :node("p", "port")]
  add: List<Item> = [:edge("s", "has", "p")]
  cap = CapShape { repeat: :spoke, is_outward: true, edge_label: "has", node_label: none }.items(3)
  wary = Rule.new("wary", keep: keep, add: add, absent: [cap])
  expect find_batch(graph, [wary]).size == 3
  expect find_batch(graph, [Rule.new("eager", keep: keep, add: add), wary]).size == size
}

test "a batch under a small cap is chosen quickly from a great many relabelings at one hub" {
  graph = graph_of(
    ["switch"] + List.filled(size, "spare"),
    List.filled_by(size, at => (0, "has", at + 1)),
  )
  expect find_batch(graph, [promote(3)]).size == 3
}

// Later rules that add what an earlier one forbids.

fn half_broken_model(count: Size) -> Graph {
  var graph = model_with(count)
  for _ in 0..count { graph.add_edge(n(0), "has", graph.add_node("broken")) }
  graph
}

test "a batch converts a model's classes, and leaves its errors for the next" {
  var graph = half_broken_model(30_000)
  report = Rule.new(
    "report",
    keep: [:node("m", "model"), :node("b", "broken")],
    delete: [:edge("m", "has", "b")],
    add: [:edge("m", "error", "b")],
  )

  rules = [convert([:any_node("x"), :edge("m", "error", "x")]), report]
  batch = find_batch(graph, rules)
  expect batch.size == 30_000 and batch == find(graph, rules[0])
  done = run_in_batches(edit graph, rules, 100_000)
  expect done.ending == :finished and done.records.size == 60_000
  expect graph.node_ids().count(id => graph.label(id) == "table") == 30_000
  expect graph.edge_ids().count(id => graph.edge(id)?.label == "error") == 30_000
}

// What a later rule does about each broken node.
type Report = adds_an_edge | adds_a_loop | adds_a_node | adds_a_node_and_edge | relabels

// Returns the rule, and one of what it leaves behind, with this name for any further node.
fn reporting(report: Report, x: Text) -> (Rule, List<Item>) {
  keep: List<Item> = [:node("m", "model"), :node(x, "broken"), :edge("m", "has", x)]
  (node, edge) = (Item.node(x, "error"), Item.edge("m", "error", x))
  looped = Item.edge("m", "error", "m")
  match report {
    :adds_an_edge => (Rule.new("report", keep, add: [edge]), [:any_node(x), edge])
    :adds_a_loop => (Rule.new("report", keep, add: [looped]), [looped])
    :adds_a_node => (Rule.new("report", keep, add: [:node("new", "error")]), [node])
    :adds_a_node_and_edge => (
      Rule.new("report", keep, add: [:node("new", "error"), :edge("m", "error", "new")]),
      [node, edge],
    )
    :relabels => (Rule.new("report", keep, relabel: [node]), [node, :edge("m", "has", x)])
  }
}

test "whatever a later rule adds, a batch has all the earlier matches, and just what they allow" {
  report = each(Report.all)
  tolerated = each(0, 2)
  graph = half_broken_model(20_000)
  first =
    convert(List.filled_by(tolerated + 1, at => "x{at}").flat_map(x => reporting(report, x).1))
  batch = find_batch(graph, [first, reporting(report, "b").0])
  expect batch.size == 20_000 + tolerated and batch[..20_000] == find(graph, first)
}

// Batches with a limit, whose rules have variables. Each test with a large graph takes a moment,
// and runs into a test's limit if it reads matches that only differ in labels with no bearing.

import graph_rewrite { Graph, Item, Label, Rule, apply_batch, conflicts, find, find_batch }
import graph_rewrite { run_in_batches }
import random
import runtime

import ./helpers { graph_of, n, name_pair, two_named, x_and_y }
import ./worlds { random_graph, random_rule }

// The teams are n0 and on, and each member has a label of its own.
fn teams(count: Size, members: Size, take_turns: Bool = false) -> Graph {
  var graph = graph_of(List.filled(count, "team"))
  for at in 0..count * members {
    team = n(if take_turns { at % count } else { at / members })
    graph.add_edge(team, "member", graph.add_node("M{at}"))
  }

  graph
}

const memberships: List<Item> = [:edge("t", "member", "a"), :edge("t", "member", "b")]

fn reviews(count: Size) -> List<Item> {
  List.filled_by(count, at => "r{at}").flat_map(r => [Item.any_node(r), :edge("t", "review", r)])
}

fn review() -> Rule {
  Rule.new(
    "review",
    keep: [Item.node("t", "team")] + two_named + memberships,
    add: [:node_with("new", x_and_y), :edge("t", "review", "new")],
    absent: [reviews(3)],
  )
}

test "a large team gets three reviews, whatever they're named" {
  limit = each(2, 3, 4, 10)
  expect find_batch(teams(1, 5000), [review()], limit).size == min(limit, 3)
}

test "a run gives a small team three reviews, and finishes" {
  var graph = teams(1, 30)
  done = run_in_batches(edit graph, [review()], 10)
  expect done.ending == :finished and done.records.size == 3
}

test "two large teams get three reviews each" {
  graph = teams(2, 5000)
  expect find_batch(graph, [review()], limit: 5).size == 5
  expect find_batch(graph, [review()], limit: 10).filter_map(found => found.node("t"))
    == List.filled(3, n(0)) + List.filled(3, n(1))
}

test "a flag keeps out all other pairs, whatever they're labeled" {
  graph = graph_of(List.filled(5000, "person"))
  flag = Item.node("f", "flag")
  once = Rule.new("once", keep: two_named, add: [flag], absent: [[flag]])
  expect find_batch(graph, [once], limit: 10).size == 1
  rules = [Rule.new("wary", absent: [[flag]]), Rule.new("eager", keep: two_named, add: [flag])]
  expect find_batch(graph, rules, limit: 10).map(found => found.rule.name) == ["wary"]
}

// Has a worker do 50 of its 20,000 jobs, and returns how much work that took, in a test's steps.
fn work_for_jobs(job: Label, done: Label) -> Int {
  var graph = graph_of(["worker"])
  for _ in 0..20_000 { graph.add_edge(n(0), "queued", graph.add_node("job")) }
  keep: List<Item> = [:node("w", "worker"), :node_with("j", job)]
  start = Rule.new(
    "start",
    keep,
    delete: [:edge("w", "queued", "j")],
    add: [:edge("w", "doing", "j")],
    absent: [[:any_node("other"), :edge("w", "doing", "other")]],
  )

  end = Rule.new("end", keep, delete: [:edge("w", "doing", "j")], relabel: [:node_with("j", done)])

  before = steps_so_far()
  expect run_in_batches(edit graph, [start, end], 100).ending == :step_limit
  work = steps_so_far() - before
  expect graph.node_ids().count(id => graph.label(id) == "job_done") == 50
  expect graph.edge_ids().count(id => graph.edge(id)?.label == "queued") == 19_950
  work
}

fn steps_so_far() -> Int { runtime.read(:test_steps) else panic("this is a test") }

test "a worker does its jobs about as quickly with a variable for their label" {
  set_time_limit(120s)
  plain = work_for_jobs(:text("job"), :text("job_done"))
  expect work_for_jobs(:variable("x"), :joined([:variable("x"), :text("_done")])) < plain * 3 / 2
}

test "a batch has a pair for each name, where the names are what keeps pairs out" {
  var graph = graph_of(List.filled(49, "Ann") + ["Bo"])
  batch = find_batch(graph, [name_pair()], if each(false, true) { 10 } else { none })
  expect apply_batch(edit graph, batch).flat_map(record => record.added().nodes.values())
    == ["Ann/Ann", "Ann/Bo", "Bo/Ann"]
}

// What keeps most of a team's reviews out of a batch. All but the first two are in an earlier rule.
type Obstacle = own_cap | own_flag | earlier_cap | earlier_flag | needed_label

// Returns rules with variables in drawn places, and how many matches a batch has for two teams.
fn reviewing(edit rng: random.Rng, obstacle: Obstacle) -> (List<Rule>, Int) {
  // A team with no plain label is found again by each of its edges.
  team = [Item.node("t", "team"), :any_node("t"), :node_with("t", :variable("z"))][rng.below(3)]
  role = [Label.text("member"), :variable("role")][rng.below(2)]
  var keep = two_named + [team, :edge_with("t", role, "a"), :edge_with("t", role, "b")]
  rng.shuffle(edit keep)

  name = [x_and_y, :variable("x"), :variable("y"), role][rng.below(4)]
  (named, flag) = (Item.node_with("named", name), Item.node("f", "flag"))
  add: List<Item> = [named, :edge("t", "review", "named"), :node_with("id", x_and_y), flag]

  // This list has variables, but keeps nothing out, since every pair has a name of its own.
  var absent = List<List<Item>>()
  if rng.below(2) == 0 { absent.push([:node_with("id", x_and_y)]) }

  cap = 1 + rng.below(3)
  any_team: List<Item> = [:node("t", "team")]
  eager = Rule.new("eager", keep, add: add, absent: absent)
  match obstacle {
    :own_cap => ([Rule.new("capped", keep, add: add, absent: absent + [reviews(cap)])], 2 * cap)
    :own_flag => ([Rule.new("once", keep, add: add, absent: absent + [[flag]])], 1)
    :earlier_cap => ([Rule.new("wary", any_team, absent: [reviews(cap)]), eager], 2 * cap)
    :earlier_flag => ([Rule.new("wary", absent: [[flag]]), eager], 1)
    :needed_label => {
      // A member's name by itself would have a bearing, since it might be the team's label already.
      new = [x_and_y, :joined([:variable("y"), :text("'s team")]), role][rng.below(3)]
      ([Rule.new("wary", any_team), Rule.new("rename", keep, relabel: [:node_with("t", new)])], 2)
    }
  }
}

test "whatever keeps matches out of a batch, variables with no bearing on it don't stall it" {
  obstacle = each(Obstacle.all)
  graph = teams(2, 5000, take_turns: each(false, true))
  for seed in 0..24 {
    var rng = random.new(u64(seed))
    (rules, expected) = reviewing(edit rng, obstacle)
    expect find_batch(graph, rules, limit: 10).size == expected
  }
}

test "a batch has a match for each label of a variable that matters, beside one that doesn't" {
  matters = each("x", "y")
  graph = graph_of(List.filled(each(9, 60), "Ann") + ["Bo", "Cy"])
  badge = Item.node_with("badge", :joined([:variable(matters), :text("'s badge")]))
  award = Rule.new("award", two_named, add: [badge, :node_with("id", x_and_y)], absent: [[badge]])
  expect find_batch(graph, [award], limit: 10).map(found => found.variables[matters])
    == ["Ann", "Bo", "Cy"]
}

test "a team's name keeps out all its pairs at once, even if each has a reason of its own too" {
  (done, flag) =
    (Item.node_with("done", :joined([:variable("z"), :text("_done")])), Item.node("f", "flag"))
  keep = [Item.node_with("t", :variable("z"))] + two_named + memberships
  once = Rule.new("once", keep, add: [done, flag, :edge("a", "with", "b")], absent: [[done]])
  wary = Rule.new("wary", absent: [[flag, :node("g", "flag")]])
  expect find_batch(teams(1, 5000), [wary, once], limit: 10).size == 2
}

test "with variables too, a batch has no conflicts, and is only short if no limit would give more" {
  set_time_limit(120s)
  var trimmed = 0
  for seed in 0..1000 {
    var rng = random.new(u64(seed))
    graph = random_graph(edit rng, max_edges: 10, max_nodes: 16)
    rules = List.filled_by(5, at => random_rule(edit rng, "rule {at}").varied(edit rng).rule())
    most = find_batch(graph, rules).size
    if rules.sum(rule => find(graph, rule).size) > most + 50 { trimmed += 1 }
    for limit in [rng.below(most + 1), most, most + 1] {
      batch = find_batch(graph, rules, limit)
      expect min(limit, most) <= batch.size <= limit
      expect conflicts(graph, batch).is_empty()
    }
  }

  expect trimmed > 50
}

import graph_rewrite { Graph, Rule, run, undo_all }
import random

import ./helpers { Mode, bypass, graph_of, mark, run_by }
import ./model { expect_safe_steps, safe_places }
import ./worlds { RuleKind, random_graph, rule_of_kind }

fn relays(count: Int) -> Graph {
  labels = List.filled_by(count + 2, at => if 1 <= at <= count { "relay" } else { "end" })
  graph_of(labels, List.filled_by(count + 1, at => (at, "wire", at + 1)))
}

test "a chain of relays becomes one wire, and comes back" {
  var graph = relays(2000)
  done = run_by(each(Mode.all), edit graph, [bypass()], 1_000_000)
  expect done.ending == :finished and done.records.size == 2000
  expect "{graph}" == "n0: end\nn2001: end\ne4000: n0 -wire-> n2001"
  undo_all(edit graph, done.records)
  expect graph == relays(2000)
}

test "a run that needs exactly its limit has finished" {
  var graph = relays(5)
  max_steps = each(0..=6)
  done = run_by(each(Mode.all), edit graph, [bypass()], max_steps)
  expect done.records.size == min(max_steps, 5)
  expect done.ending == if max_steps < 5 { :step_limit } else { :finished }
}

test "rules that never stop are stopped by the limit" {
  var graph = graph_of(["task"])
  rule = each(mark("again"), Rule.new("nothing"), Rule.new("sprout", add: [:node("a", "leaf")]))
  done = run_by(each(Mode.all), edit graph, [rule], 100)
  expect done.ending == :step_limit and done.records.size == 100
}

test "a label that keeps growing is stopped by the limit, and comes back" {
  lengthen = Rule.new("lengthen", keep: [:node_with("a", :variable("x"))], relabel: [
    :node_with("a", :joined([:variable("x"), :text("_table")])),
  ])

  var graph = graph_of(["Order"])
  done = run_by(each(Mode.all), edit graph, [lengthen], 3)
  expect done.ending == :step_limit and graph == graph_of(["Order_table_table_table"])
  undo_all(edit graph, done.records)
  expect graph == graph_of(["Order"])
}

test "giving a node the label that it has takes a step each time, and changes nothing" {
  same = Rule.new("same", keep: [:node("t", "task")], relabel: [:node("t", "task")])
  var graph = graph_of(["task"])
  done = run_by(each(Mode.all), edit graph, [same], 5)
  expect done.ending == :step_limit and done.records.size == 5
  expect done.records.all(record => record.relabeled().is_empty())
  expect graph == graph_of(["task"])
}

test "a run with no rules has finished" {
  var graph = relays(1)
  expect run_by(each(Mode.all), edit graph, [], each(0, 9)).ending == :finished
}

test "singly, a rule keeps its turn until it has no match, and then gets another" {
  var graph = graph_of(["task", "seed", "task", "seed"])
  grow = Rule.new("grow", delete: [:node("s", "seed")], add: [:node("t", "task")])
  done = run(edit graph, [mark("mark", unless: ["mark"]), grow], 99)
  expect done.records.map(record => record.found.rule.name).join(" ")
    == "mark mark grow grow mark mark"
}

test "a run takes only safe steps, says truly whether it finished, and can be undone" {
  set_time_limit(120s)
  mode = each(Mode.all)
  rule_count = each(2, 4)
  kind = each(RuleKind.all)
  var finished = 0, stopped = 0
  for seed in 0..3000 {
    var rng = random.new(u64(seed))
    start = random_graph(edit rng)
    written = List.filled_by(rule_count, at => rule_of_kind(edit rng, kind, start, "rule {at}"))
    rules = written.map(rule => rule.rule())
    max_steps = rng.below(8)
    var graph = copy start
    done = run_by(mode, edit graph, rules, max_steps)
    expect (done.ending == :finished) == written.all(rule => safe_places(graph, rule).is_empty())
    if done.ending == :step_limit { stopped += 1 } else if done.records.size > 1 { finished += 1 }

    expect_safe_steps(copy start, written, done, end: graph, selection: start.node_ids())
    rewritten = graph

    // What follows an undo is just what would have followed if nothing had happened.
    undo_all(edit graph, done.records)
    expect graph == start
    again = run_by(mode, edit graph, rules, max_steps)
    expect again.records.map(record => record.found) == done.records.map(record => record.found)
    expect graph == rewritten
  }

  expect finished > 50 and stopped > 50
}

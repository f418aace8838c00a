// Tasks that wait for each other. Each test takes a moment if a run goes straight to the task that
// a step has freed, and runs into a test's limit if it passes over all the others on the way.

import graph_rewrite { Graph, Item, NodeId, Rule, run }
import random

import ./helpers { finish_in_turn, graph_of, n }

const size = 20_000

fn oldest_first() -> List<NodeId> { List.filled_by(size, at => n(at)) }

// Each task waits for the next in the list.
fn chain(tasks: [NodeId]) -> Graph {
  var graph = graph_of(List.filled(tasks.size, "task"))
  for at in 1..tasks.size { graph.add_edge(tasks[at - 1], "waits for", tasks[at]) }
  graph
}

type Order = forward | backward | shuffled

test "a chain of tasks is finished from its end, in whatever order they were added" {
  var tasks = oldest_first(), rng = random.new(1)
  match each(Order.all) {
    :forward => {}
    :backward => tasks.reverse()
    :shuffled => rng.shuffle(edit tasks)
  }

  var graph = chain(tasks)
  done = run(edit graph, [finish_in_turn()], size)
  expect done.ending == :finished
  expect done.records.filter_map(record => record.node("t")) == tasks.reversed()
}

test "a limit leaves just the last tasks of a chain done" {
  var graph = chain(oldest_first())
  expect run(edit graph, [finish_in_turn()], 100).ending == :step_limit
  expect graph.node_ids().filter(id => graph.label(id) == "done") == oldest_first()[19_900..]
}

test "a selected half of a chain is finished, unless it waits for the other half" {
  var graph = chain(oldest_first())
  stuck = run(edit graph, [finish_in_turn()], size, within: oldest_first()[..10_000])
  expect stuck.ending == :finished and stuck.records.is_empty()
  done = run(edit graph, [finish_in_turn()], size, within: oldest_first()[10_000..])
  expect done.ending == :finished and done.records.size == 10_000
}

// How a task is held up by another.
type Link = direct | through_a_gate | by_name

// How finishing a task stops it from holding others up.
type Release = relabels | deletes_an_edge | deletes_a_node

// What a task has until it's finished, apart from its label.
fn open_sign(release: Release, task: Text) -> List<Item> {
  match release {
    :relabels => []
    :deletes_an_edge => [:edge(task, "open", task)]
    :deletes_a_node => [:node("{task}'s flag", "flag"), :edge(task, "open", "{task}'s flag")]
  }
}

fn waiting_rule(link: Link, release: Release, has_project: Bool) -> Rule {
  var keep: List<Item> = [:node("t", "task")], relabel = List<Item>()
  var unless = [Item.node("other", "task")] + open_sign(release, "other")
  if has_project { keep.extend([:node("p", "project"), :edge("p", "has", "t")]) }
  if release == :relabels { relabel.push(:node("t", "done")) }
  match link {
    :direct => unless.push(:edge("t", "waits for", "other"))
    :through_a_gate =>
      unless.extend([:any_node("g"), :edge("g", "holds", "t"), :edge("other", "opens", "g")])
    :by_name => {
      keep.push(:edge_with("t", :variable("name"), "t"))
      unless.extend([:node_with("k", :variable("name")), :edge("other", "name", "k")])
    }
  }

  Rule.new("finish", keep, open_sign(release, "t"), absent: [unless], relabel: relabel)
}

test "a run goes on to whatever a step stops forbidding, however the two are linked" {
  link = each(Link.all)
  release = each(Release.all)
  has_project = each(false, true)
  var rng = random.new(u64(100 * Int(link) + 10 * Int(release) + Int(has_project)))
  var graph = graph_of(["project"])
  var tasks = List.filled_by(8000, _ => graph.add_node("task"))
  rng.shuffle(edit tasks)
  for at, task in tasks {
    if has_project { graph.add_edge(n(0), "has", task) }
    match release {
      :relabels => {}
      :deletes_an_edge => graph.add_edge(task, "open", task)
      :deletes_a_node => graph.add_edge(task, "open", graph.add_node("flag"))
    }

    // Each waits for the next, and may wait for some later ones too.
    later = tasks[at + 1..]
    var awaited = copy later.first_items(1)
    for _ in 0..rng.below(3) { awaited.push(rng.choice(later) else break) }
    rng.shuffle(edit awaited)
    match link {
      :direct => for other in awaited { graph.add_edge(task, "waits for", other) }
      :through_a_gate => {
        gate = graph.add_node("gate")
        graph.add_edge(gate, "holds", task)
        for other in awaited { graph.add_edge(other, "opens", gate) }
      }
      :by_name => {
        graph.add_edge(task, "name", graph.add_node("T{at}"))
        graph.add_edge(task, "T{at + 1}", task)
      }
    }
  }

  done = run(edit graph, [waiting_rule(link, release, has_project)], tasks.size)
  expect done.ending == :finished
  expect done.records.filter_map(record => record.node("t")) == tasks.reversed()
}

test "a task that waits for all the others isn't looked at again after each of them" {
  tasks = List.filled_by(3 * size, at => n(at))
  var graph = chain(tasks)
  last = graph.add_node("task")
  for task in reverse tasks { graph.add_edge(last, "waits for", task) }
  done = run(edit graph, [finish_in_turn()], tasks.size + 1)
  expect done.ending == :finished and done.records[tasks.size].node("t") == last
}

test "a run follows a cascade through nodes that each have dozens of other edges" {
  var graph = graph_of(List.filled(7999, "off") + ["on"])
  for _ in 0..40 {
    note = graph.add_node("note")
    for at in 0..8000 { graph.add_edge(note, "next", n(at)) }
  }

  for at in 1..8000 { graph.add_edge(n(at - 1), "next", n(at)) }
  spread_back = Rule.new(
    "spread back",
    keep: [:node("a", "off"), :node("b", "on"), :edge("a", "next", "b")],
    relabel: [:node("a", "on")],
  )

  done = run(edit graph, [spread_back], 8000)
  expect done.ending == :finished and done.records.size == 7999
}

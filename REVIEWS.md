# Reviews

## 2027-01-08, at 4ef69c2
No wrong answer, lost data or panic was found. Three runs take minutes where a second or two would
do, in shapes that README.md doesn't list as slow. Times are from `stet build`, and good to about 15%.

### What was tried
- Two million random cases, with graphs of up to 6 nodes and 8 edges, selections, variables, joined,
  empty and non-ASCII labels, relabeling and caps. `find` and `find_candidates` were compared with a
  brute-force matcher written for this review, and `conflicts` and `apply_batch` with trying every
  order. `at`, `find_batch`, both runs' records and endings, and undoing in a shuffled order with new
  applications between were checked too. All agreed.
- Runs on 10,000 to 50,000 nodes or edges, with many equal labels, parallel edges, busy nodes and a
  cap of 48, some within a selection. They took under half a second, except for those below.

### Bugs, worst first
In each, the run ends as `:finished` after the right number of steps, and can be undone. Only the time
is wrong.

**1. README.md's own rule "finish" takes minutes on a chain of tasks.**
- Input: 20,000 "task" nodes, with a "waits for" edge from each to the next (n0 to n1, n1 to n2, …).
  Call `run(edit graph, [finish], 20_000)`, with the rule under "Relabeling".
- Right: well under a second. With each edge turned around, the same 20,000 steps take 0.06 s. It's
  one rule with one node, so it's none of the slow shapes, and README.md says that long cascades of
  steps don't stall a call.
- Seen: 97 s. It takes 0.9 s for 2,000 tasks, 3.7 s for 4,000 and 13 s for 8,000, so 100,000 would
  take about 40 minutes. With every node selected, 8,000 also take 13 s.

**2. A label takes minutes to spread along a path whose nodes each have 40 other edges.**
- Input: a path of 12,000 nodes, all "off" but the last, which is "on". Add 40 "note" nodes, then a
  "next" edge from each note to each node of the path, and then the path's own "next" edges (n0 to
  n1, …). The rule keeps `a` "off", `b` "on" and a "next" edge from `a` to `b`, and relabels `a` as
  "on". Call `run` with a limit of 12,000.
- Right: under a second. With 10 notes in place of 40, the same 11,999 steps take 0.07 s, so four
  times the edges cost over a thousand times as much. It's near README.md's slow hub, but no node of
  the path has more than 42 edges, and the time grows with the square of the path's length.
- Seen: 96 s. It takes 2.2 s for a path of 2,000, and 9.7 s for 4,000.

**3. `run_in_batches` is 50 times slower when its limit is just enough.**
- Input: 10,000 "switch" nodes, each added along with its 48 "port" nodes and a "has" edge to each.
  Call `run_in_batches(edit graph, [uplink], 10_000)`, which is one step for each switch.
  ```stet
  uplink = Rule.new(
    "uplink",
    keep: [:node("s", "switch"), :node("p", "port"), :edge("s", "has", "p")],
    add: [:edge("s", "uplink", "p")],
    absent: [[:edge("s", "uplink", "p")], [:any_node("q"), :edge("s", "uplink", "q")]],
  )
  ```
- Right: about 2 s, which is what the same 10,000 steps take with a limit of 480,000. `run` takes 1 s.
  README.md only warns against batches when few matches exist at a time, and here 10,000 independent
  ones exist from the start.
- Seen: 108 s. It takes 4.9 s for 1,000 switches and 50 s for 5,000, with a limit of one step each.
  On 10 such switches, `find_batch` returns 10 matches, but just 1 with `limit: 10`.

### For the owner to decide
Each of these was seen, and follows from what the ticket, README.md or NOTES.md says.
- **A selection that's kept from before an undo may come to mean newer nodes.** Apply a rule that adds
  a node, select it, undo that, and add a node "important" by hand. It gets the same identifier, so a
  rule that deletes any node deletes it when it's run within the old selection. A kept match does the
  same. README.md warns of kept identifiers and matches, but doesn't name selections, which an editor
  is likely to keep across an undo.
- **A run that's resumed with the same selection says that it finished, with its own work half done.**
  In the ticket's case 3, a run with a limit of 1 leaves a "sprout". A second run within [n0] ends as
  `:finished` after 0 steps, and the sprout never becomes a tree. The caller has to add what the first
  run's records added to the list, which README.md doesn't point out.
- **`absent` sees past a selection,** though the ticket says that a call looks only at the selected
  nodes. If n0 waits for the task n1, a run of "finish" within [n0] ends as `:finished` after 0 steps.
  On a copy of the selection, n0 would be done. This is the first question in NOTES.md.
- **An undo can take a switch past its cap.** With a cap of 2, delete a port by a rule, run "grow", and
  undo the deletion. The switch has 3 ports. NOTES.md only promises the cap for batches and runs.

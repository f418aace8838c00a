# Reviews

## 2027-01-08, at 4ef69c2
No wrong answer, lost data or panic was found. Three runs take minutes where a second or two would
do, in shapes that README.md doesn't list as slow. Times are from `stet build`, and good to about 15%.

### What was tried
- Two million random cases, with graphs of up to 6 nodes and 8 edges, selections, variables, joined,
  empty and non-ASCII labels, relabeling and caps. `find` and `find_candidates` were compared with a
  brute-force matcher written for this review, and `conflicts` and `apply_batch` with trying every
  order. `at`, `find_batch`, both runs' records and endings, and undoing in a shuffled order with new
  applications between were checked too. All agreed.
- Runs on 10,000 to 50,000 nodes or edges, with many equal labels, parallel edges, busy nodes and a
  cap of 48, some within a selection. They took under half a second, except for those below.

### Bugs, worst first
In each, the run ends as `:finished` after the right number of steps, and can be undone. Only the time
is wrong.

**1. README.md's own rule "finish" takes minutes on a chain of tasks.**
- Input: 20,000 "task" nodes, with a "waits for" edge from each to the next (n0 to n1, n1 to n2, …).
  Call `run(edit graph, [finish], 20_000)`, with the rule under "Relabeling".
- Right: well under a second. With each edge turned around, the same 20,000 steps take 0.06 s. It's
  one rule with one node, so it's none of the slow shapes, and README.md says that long cascades of
  steps don't stall a call.
- Seen: 97 s. It takes 0.9 s for 2,000 tasks, 3.7 s for 4,000 and 13 s for 8,000, so 100,000 would
  take about 40 minutes. With every node selected, 8,000 also take 13 s.

**2. A label takes minutes to spread along a path whose nodes each have 40 other edges.**
- Input: a path of 12,000 nodes, all "off" but the last, which is "on". Add 40 "note" nodes, then a
  "next" edge from each note to each node of the path, and then the path's own "next" edges (n0 to
  n1, …). The rule keeps `a` "off", `b` "on" and a "next" edge from `a` to `b`, and relabels `a` as
  "on". Call `run` with a limit of 12,000.
- Right: under a second. With 10 notes in place of 40, the same 11,999 steps take 0.07 s, so four
  times the edges cost over a thousand times as much. It's near README.md's slow hub, but no node of
  the path has more than 42 edges, and the time grows with the square of the path's length.
- Seen: 96 s. It takes 2.2 s for a path of 2,000, and 9.7 s for 4,000.

**3. `run_in_batches` is 50 times slower when its limit is just enough.**
- Input: 10,000 "switch" nodes, each added along with its 48 "port" nodes and a "has" edge to each.
  Call `run_in_batches(edit graph, [uplink], 10_000)`, which is one step for each switch.
  ```stet
  uplink = Rule.new(
    "uplink",
    keep: [:node("s", "switch"), :node("p", "port"), :edge("s", "has", "p")],
    add: [:edge("s", "uplink", "p")],
    absent: [[:edge("s", "uplink", "p")], [:any_node("q"), :edge("s", "uplink", "q")]],
  )
  ```
- Right: about 2 s, which is what the same 10,000 steps take with a limit of 480,000. `run` takes 1 s.
  README.md only warns against batches when few matches exist at a time, and here 10,000 independent
  ones exist from the start.
- Seen: 108 s. It takes 4.9 s for 1,000 switches and 50 s for 5,000, with a limit of one step each.
  On 10 such switches, `find_batch` returns 10 matches, but just 1 with `limit: 10`.

### For the owner to decide
Each of these was seen, and follows from what the ticket, README.md or NOTES.md says.
- **A selection that's kept from before an undo may come to mean newer nodes.** Apply a rule that adds
  a node, select it, undo that, and add a node "important" by hand. It gets the same identifier, so a
  rule that deletes any node deletes it when it's run within the old selection. A kept match does the
  same. README.md warns of kept identifiers and matches, but doesn't name selections, which an editor
  is likely to keep across an undo.
- **A run that's resumed with the same selection says that it finished, with its own work half done.**
  In the ticket's case 3, a run with a limit of 1 leaves a "sprout". A second run within [n0] ends as
  `:finished` after 0 steps, and the sprout never becomes a tree. The caller has to add what the first
  run's records added to the list, which README.md doesn't point out.
- **`absent` sees past a selection,** though the ticket says that a call looks only at the selected
  nodes. If n0 waits for the task n1, a run of "finish" within [n0] ends as `:finished` after 0 steps.
  On a copy of the selection, n0 would be done. This is the first question in NOTES.md.
- **An undo can take a switch past its cap.** With a cap of 2, delete a port by a rule, run "grow", and
  undo the deletion. The switch has 3 ports. NOTES.md only promises the cap for batches and runs.

## 2027-01-08, a second review, at d478d14
No wrong answer, lost data or panic was found. Four more inputs take minutes where a second would do.
The code hasn't changed, so the three bugs above are still open. Times are from `stet build`, one run
each, with other runs going on beside them.

### What was tried
All of it was called from programs outside the package, after `stet add`.
- 200,000 lists of up to 8 matches at a switch, with 6 to 15 other nodes and caps near its count of
  ports. The rules plug, unplug, delete and relabel. `conflicts` and `apply_batch` were compared with
  every state that the matches can reach: each conflict that could be reached was real, each refusal
  had its conflict, and shuffling the list changed none. An eighth of the cases also tried `find_batch`,
  and running in batches, undoing that and redoing it. All agreed.
- 500,000 histories of 150 random calls on three copies, which mixed edits by hand, redos, each
  other's records, `undo` and `undo_all`, and selections with the least and greatest identifiers. None
  of 6.7 million accepted undos touched a newer node or edge under a reused identifier, and
  `:foreign_record` and `:already_undone` were always true.
- 400,000 valid and 33 million invalid random rules, with empty and repeated names. Shuffling a rule's
  lists changed neither whether it's accepted nor what it matches.
- The speed of `find`, `find_batch`, `conflicts`, `apply_batch` and `undo`, changing one thing at a
  time. 20,000 rules, a rule of 300 nodes, 10,000 parallel edges, README.md's "bypass" and "convert"
  with many ties, and undoing 50,000 records from first to last each took under half a second.

### Bugs, worst first
In each, the answer is right, and only the time is wrong.

**1. One unrelated edge makes `find` and `run` thousands of times slower.**
- Input: a "model" with a "has" edge to each of 20,000 "class" nodes. Apart from those, one "note" has
  a "locked by" edge to one "user". The rule converts a class unless something in its model is locked.
  ```stet
  convert = Rule.new(
    "convert",
    keep: [:node("m", "model"), :node("c", "class"), :edge("m", "has", "c")],
    absent: [[:any_node("x"), :node("u", "user"), :edge("m", "has", "x"), :edge("x", "locked by", "u")]],
    relabel: [:node("c", "table")],
  )
  ```
- Right: well under a second. Without the note and the user, `find` returns its 20,000 matches in
  0.02 s, and `run` takes 0.05 s. It's near README.md's slow hub, but that needs locks to be "common
  elsewhere", and this graph has just one.
- Seen: 103 s for `find`, and 218 s for `run` with a limit of 10,000,000. For 4,000 classes, they take
  4.6 s and 7.3 s.

**2. At a cap of 48, `conflicts` takes minutes to find two conflicts on a graph of 69 nodes.**
- Input: a "switch" with a "has" edge to each of 47 "port" nodes, and 21 "spare" nodes with no edges.
  List a match of "plug" for each spare, then one of "bond" for each spare, and then the match of
  README.md's "grow" twice. Bond number i holds `x` to spare i, `a` to port 2i and `b` to port 2i + 1.
  ```stet
  plug = Rule.new("plug", keep: [:node("s", "switch"), :any_node("x")], add: [:edge("s", "has", "x")])
  bond = Rule.new(
    "bond",
    keep: [:node("x", "spare"), :node("a", "port"), :node("b", "port")],
    relabel: [:node("x", "port"), :node("a", "retired"), :node("b", "retired")],
  )
  ```
- Right: the two matches of "grow" block each other, and nothing else conflicts. NOTES.md promises well
  under a second for a match unless the answer is huge. With the bonds listed before the plugs, the
  whole call takes 0.001 s. README.md's hard case has matches that share spares, and took 4 s at worst.
  Here no two plugs share a spare, and no two bonds share anything.
- Seen: 172 s, and `apply_batch` takes 38 s to refuse the list. Each further spare doubles that. With
  23 spares and the two of "grow" listed first, `conflicts` takes 337 s.

**3. `find_batch` takes minutes when a later rule adds what an earlier one forbids.**
- Input: a "model" with a "has" edge to each of 30,000 "class" nodes, and then to each of 30,000
  "broken" nodes. Call `find_batch(graph, [convert, report])`, with no limit.
  ```stet
  convert = Rule.new(
    "convert",
    keep: [:node("m", "model"), :node("c", "class"), :edge("m", "has", "c")],
    absent: [[:any_node("x"), :edge("m", "error", "x")]],
    relabel: [:node("c", "table")],
  )
  report = Rule.new(
    "report",
    keep: [:node("m", "model"), :node("b", "broken")],
    delete: [:edge("m", "has", "b")],
    add: [:edge("m", "error", "b")],
  )
  ```
- Right: a batch of 30,000 in under a second. `run` takes all 60,000 steps in 0.2 s, and with the rules
  the other way around, `find_batch` takes 0.1 s. The forbidden edge has a label of its own, so this
  isn't README.md's slow hub.
- Seen: 89 s, and 95 s for `run_in_batches` with a limit of 10,000,000. For 4,000 of each, it's 2.3 s.

**4. `find` with the rule of the ticket's case 4 takes minutes if the one loose node is the oldest.**
- Input: a node "a" with no edges, and then a path of 50,000 more "a" nodes, joined by "next" edges.
  The rule keeps a node labeled $x, and deletes another labeled $x.
- Right: 50,000 matches in well under a second. If the loose node is added last, it takes 0.05 s. It's
  near README.md's "unconnected nodes that a rule keeps", but this rule keeps just one.
- Seen: 180 s. For a path of 4,000, it's 1.1 s.

### For the owner to decide
Each of these was seen, and is a gap that README.md names.
- **`conflicts` at a nearly full cap can use up the caller's memory.** A switch has "has" edges to 47
  ports and 22 spares, and a rule relabels a spare as a port, with a cap of 48. On those 70 nodes,
  `conflicts(graph, find(graph, rule))`, which is how the demo calls it, took 80 s and 8.5 GB. Each
  further spare doubles that. It's settled that every set is listed, but `conflicts` has no `limit`.
- **Deleting a switch with its ports stalls if one port is in use.** A rule deletes a switch, 12 ports
  and their "has" edges. If one port also has a cable, `run` takes 159 s on 14 nodes to find that there's
  nothing to do, and 1.5 s for 10 ports. README.md lists like parts in `delete` as slow, but this is the
  refusal that SPEC.md is about, and real switches have 24 or 48 ports.
- **The step limit is a weak guard against a relabeling that keeps matching.** A rule that relabels $x
  as $x + "_table", on the one node "Order", had used 1.5 GB after 10,000 steps and their undo. That
  grows with the square of the limit, so 100,000 steps would need about 150 GB.

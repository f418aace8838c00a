# Notes

## Open questions about the spec
- **What kind of graph?** The spec only says "labeled". Graphs are directed, each node and edge has
  one text label, and loops and parallel edges are allowed.
- **May two parts of a rule match the same thing?** No. Different names stand for different nodes,
  and different edges for different edges. That includes what must be absent.
- **How does a rule say what is present and what is kept?** It has a list to keep and a list to
  delete, and both must be present. So nothing is deleted because it was left off a list.
- **May a record be undone twice?** No, even if later changes make it fit again, since it would then
  reverse those. So a graph remembers which of its applications were undone, which `==` ignores.
- **What is a step?** One application of one match, also in a batch.

## What must always hold
1. No edge is ever left dangling: a node is deleted only when the rule also deletes every edge that
   touches it.
2. Nothing outside the match changes: a rewrite deletes, adds and relabels just what its rule says.
   One that is refused changes nothing at all.
3. Reversing an application restores the graph exactly, and no graph reverses the same one twice.
4. Matches that are batched as independent give the same graph in any order, labels included, apart
   from fresh identifiers. There are no conflicts exactly when every order works.
5. A rule applies where all that it needs is present and nothing that it forbids is, and nowhere
   else. A match is forbidden exactly when all of one `absent` list is there, so no batch or run of
   a rule that adds one port takes a switch past its cap.
6. A run never takes more steps than its limit, and never says that it finished while a rule still
   applies, within its selection if it has one.
7. A graph only undoes the applications of its own history. Whatever records it has been offered, it
   never calls one of its own foreign, and never says "already undone" of one that it hasn't undone.
8. A variable means one label throughout an application: what a rule writes is made from exactly the
   labels that it matched. Plain text is never taken for a variable.
9. A relabeling changes only that node's label. The node keeps its identifier and all its edges.
10. A node that isn't selected keeps its label and all its edges, and gains none. A match is within a
    selection if every node that it keeps or deletes is selected, or was added earlier in that run.
11. Selecting every node gives the same answers as giving no selection, in the same order.
12. A search finds each match once. A batch never exceeds its limit, and has as many matches as its
    limit, or at least as many as the batch with no limit.
13. The memory for choosing a batch with a limit depends on the graph, the rules and the limit. It
    doesn't need more because more matches are left out.

## Other rules
The owner has settled the first sixteen.
- What a rule forbids is seen past a selection, and so is an edge that would dangle.
- A selection is just a list of identifiers. It may come to mean newer nodes after an undo, and a
  second run doesn't inherit the nodes that the first added.
- An undo restores what was there, even past a cap.
- There's no limit on a label's length, or on the number of conflicts.
- An undo doesn't free the identifier of a node that a later record relabeled, unless that record has
  been undone too.
- A new label "helps" to complete a list in `absent` when the same nodes and edges wouldn't fit the
  list without that match. So it doesn't help where any label would do.
- A list that repeats a variable of its own isn't a cap. It's searched, so it's slow when it's long.
- `:foreign_record` comes first for each record. `undo_all` goes from last to first, and names the
  first record that's refused, so a list that has one application twice is refused as a second undo.
- A cap repeats exactly one part, with one direction and one set of labels.
- `conflicts` lists every set of matches that fills a cap, and not only the smallest.
- Undoing the latest change frees its identifiers, since a redo needs them. So a match that was kept
  from before the undo may come to mean newer nodes, as README.md warns.
- An undo out of order may strand a later record. Once a node's adding is undone, a record that
  deleted an edge at that node is refused.
- A search has no limit on its work, and no call gives up. Rules that take turns, a hub whose edges
  only a common label tells apart, unconnected nodes and like parts other than ports may stay slow.
- With a cap of up to 64, on a graph of a few hundred nodes and edges, any call judges a match in
  well under a second, unless the answer is huge or the matches both add and take away its parts.
- `find_batch` prefers earlier rules. Its batch isn't always the largest, but is only empty when no
  rule has a safe match or the limit is 0. When it leaves a match out, it may leave out others at the
  same nodes, even one that would have fitted.
- A batch with a limit is about as quick with variables as without, if their labels have no bearing
  on what keeps matches out. If they have, it may be slow, and so may the shapes that README.md
  lists. A run may have to try every match to know that it has finished.
- A rule that deletes up to 64 like ports is refused in under a second if one of them is in use.
- A handful of locks that a rule forbids, the order of waiting tasks in a `run`, a limit that's just
  enough, and a later rule that adds what an earlier one forbids don't stall a call.
- A rule that fits one place in two ways, such as with two names swapped, has two matches there.
- A rule with nothing to keep or delete has exactly one match, in any graph and any selection.
- `Rule.new` refuses a name that's repeated or unknown, an addition with no label, an empty list in
  `absent`, and a kept or added edge at a deleted node.
- It also refuses an edge or an `:any_node` in `relabel`, and any `:joined` label in `keep` or
  `delete`, even one of a single segment.
- A match that changes a label which another needs blocks it as `:relabels_node`, and isn't also
  blamed for what it adds to that one's `absent`. The same goes for one that deletes what it needs.
- An undo looks at the nodes that it relabeled before anything else but `:foreign_record`.
- The order of matches depends only on the graph's nodes and edges and on the rule, so it's the same
  after an undo. Within a selection it depends on just the selected nodes and the edges between them,
  so it may differ from the order that those matches have in the whole graph.
- A selection's order makes no difference, nor do repeats or nodes that aren't in the graph. An empty
  one selects nothing.
- A name that's held to an unselected node gives no match, but an unknown name still fails.
- Two graphs are `==` if they have the same nodes and edges under the same identifiers.
- Removing a node by hand is refused while an edge touches it, and doesn't free its identifier. An
  undo only frees its identifiers if none have been given out after them.
- A match prints its variables after its nodes and edges, as `$x=Order`.
- An application keeps its place in the history when it's undone, so a redo takes a new one. Edits
  by hand take none.
- A record that stands for one of the graph's own frees just the identifiers that its own would.
- A `:dangling` refusal names the oldest edge that's in the way at its node.
- Where a rule has several matches, `run` may take any of them first, but always the same one for
  the same graph and rules.
- A second undo is refused with `:already_undone` only if nothing else is in its way.
- Conflicts are in the order of the matches that they block. Those of one match may be in any order,
  but always the same one.
- The same match may be in a batch twice, if applying it doesn't block it.
- A run that uses exactly its limit, and leaves no safe match, has finished.

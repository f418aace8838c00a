# Notes

There are no open questions about the spec.

## What must always hold
1. No edge is ever left dangling: a node is deleted only when the rule also deletes every edge that
   touches it.
2. Nothing outside the match changes: a rewrite deletes, adds and relabels just what its rule says,
   and a relabeled node keeps its identifier and its edges. One that is refused changes nothing.
3. Reversing an application restores the graph exactly.
4. A graph only undoes the applications of its own history, and each just once, even if later changes
   make its record fit again. Whatever records it has been offered, it never calls one of its own
   foreign, and never says "already undone" of one that it hasn't undone.
5. Matches that are batched as independent give the same graph in any order, labels included, apart
   from fresh identifiers. There are no conflicts exactly when every order works.
6. A rule applies where all that it needs is present and nothing that it forbids is, and nowhere
   else. A match is forbidden exactly when all of one `absent` list is there, so no batch or run of
   a rule that adds one port takes a switch past its cap.
7. A search finds each match once. Different names stand for different nodes, and different edges for
   different edges, even in `absent`.
8. A variable means one label throughout an application: what a rule writes is made from exactly the
   labels that it matched. Plain text is never taken for a variable.
9. A run never takes more steps than its limit, where a step is one application, also in a batch. It
   never says that it finished while a rule still applies, within its selection if it has one.
10. A node that isn't selected keeps its label and all its edges, and gains none. A match is within a
    selection if every node that it keeps or deletes is selected, or was added earlier in that run.
    Selecting every node gives the same answers as giving no selection, in the same order.
11. A batch never exceeds its limit, and has as many matches as its limit, or at least as many as the
    batch with no limit. It's only empty when no rule has a safe match or the limit is 0.
12. The memory for choosing a batch with a limit depends on the graph, the rules and the limit. It
    doesn't need more because more matches are left out.

## Other rules
These are the ones that neither SPEC.md nor README.md gives.

### Rules and matches
- `Rule.new` refuses a name that's repeated or unknown, an addition with no label, an empty list in
  `absent`, a kept or added edge at a deleted node, an edge or an `:any_node` in `relabel`, and any
  `:joined` label in `keep` or `delete`, even one of a single segment.
- A rule with nothing to keep or delete has exactly one match, in any graph and any selection.
- The order of matches depends only on the graph's nodes and edges and on the rule, so it's the same
  after an undo. Within a selection it depends on just the selected nodes and the edges between them,
  so it may differ from the order that those matches have in the whole graph.
- Where a rule has several matches, `run` may take any of them first, but always the same one for
  the same graph and rules.
- Within a selection, a `limit` only counts the matches there. A name that's held to an unselected
  node gives no match, but an unknown name still fails.
- A match prints its variables after its nodes and edges, as `$x=Order`.
- A `:dangling` refusal names the oldest edge that's in the way at its node.

### Conflicts and batches
- Conflicts are in the order of the matches that they block. Those of one match may be in any order,
  but always the same one.
- A match that deletes what another needs, or changes a label that it needs, isn't also blamed for
  what it adds to that one's `absent`.
- A new label "helps" to complete a list in `absent` when the same nodes and edges wouldn't fit the
  list without that match. So it doesn't help where any label would do.
- When `find_batch` leaves a match out, it may leave out others at the same nodes, even one that
  would have fitted.
- The same match may be in a batch twice, if applying it doesn't block it.

### Undoing and identifiers
- An application keeps its place in the history when it's undone, so a redo takes a new one. Edits
  by hand take none.
- An undo is refused as `:foreign_record` first, then as `:missing_node` if a node that it relabeled
  is gone or lacks its new label, and as `:already_undone` only if nothing else is in its way.
- `undo_all` goes from last to first, and names the first record that's refused, so a list that has
  one application twice is refused as a second undo.
- An undo out of order may strand a later record. Once a node's adding is undone, a record that
  deleted an edge at that node is refused.
- An undo only frees its identifiers if none have been given out after them, and each later
  relabeling of its added nodes has been undone too. A record that stands for one of the graph's own
  frees just what its own would. Removing a node by hand doesn't free its identifier.

### Speed
- With a cap of up to 64, on a graph of a few hundred nodes and edges, any call judges a match in
  well under a second, unless the answer is huge or the matches both add and take away its parts.
- A rule that deletes up to 64 like ports is refused in under a second if one of them is in use.
- A batch with a limit is about as quick with variables as without, if their labels have no bearing
  on what keeps matches out.
- A handful of locks that a rule forbids, the order of waiting tasks in a `run`, a limit that's just
  enough, and a later rule that adds what an earlier one forbids don't stall a call.

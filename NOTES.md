# Notes

## Open questions about the spec
- **Does `:foreign_record` come first across a whole list?** It's taken to come first for each
  record. `undo_all` goes from last to first, and names the first record that's refused, as the
  graph would be by then. So a list that has one application twice is refused as a second undo.
- **May one cap mix directions or labels?** It's taken to repeat exactly one part. A mixed list gets
  the right answer, but is searched and not counted, so it's slow when it's long.
- **Should `conflicts` only list the smallest sets that fill a cap?** It lists every set in which
  each match adds a part, as it does for any list, so its answer can be huge.
- **What kind of graph?** The spec only says "labeled". Graphs are directed, each node and edge has
  one text label, and loops and parallel edges are allowed.
- **May two parts of a rule match the same thing?** No. Different names stand for different nodes,
  and different edges for different edges. That includes what must be absent.
- **How does a rule say what is present and what is kept?** It has a list to keep and a list to
  delete, and both must be present. So nothing is deleted because it was left off a list.
- **May a record be undone twice?** No, even if later changes make it fit again, since it would then
  reverse those. So a graph remembers which of its applications were undone, which `==` ignores.
- **What is a step?** One application of one match, also in a batch.

## What must always hold
1. No edge is ever left dangling: a node is deleted only when the rule also deletes every edge that
   touches it.
2. Nothing outside the match changes: a rewrite deletes and adds just what its rule says. One that
   is refused changes nothing at all.
3. Reversing an application restores the graph exactly, and no graph reverses the same one twice.
4. Matches that are batched as independent give the same graph in any order, apart from fresh
   identifiers.
5. A rule applies where all that it needs is present and nothing that it forbids is, and nowhere
   else. A match is forbidden exactly when all of one `absent` list is there, so no batch or run of
   a rule that adds one port takes a switch past its cap.
6. A run never takes more steps than its limit, and never says that it finished while a rule still
   applies.
7. A graph only undoes the applications of its own history. Whatever records it has been offered, it
   never calls one of its own foreign, and never says "already undone" of one that it hasn't undone.

## Other rules
The owner has settled the first three.
- Undoing the latest change frees its identifiers, since a redo needs them. So a match that was kept
  from before the undo may come to mean newer nodes, as README.md warns.
- An undo out of order may strand a later record. Once a node's adding is undone, a record that
  deleted an edge at that node is refused.
- A search has no limit on its work, and no call gives up. The first three slow shapes that
  README.md lists may stay.
- With a cap of up to 64, on a graph of a few hundred nodes and edges, any call judges a match in
  well under a second, except where the answer itself is huge.
- A rule that fits one place in two ways, such as with two names swapped, has two matches there.
- A rule with nothing to keep or delete has exactly one match, in any graph.
- `Rule.new` refuses a name that's repeated or unknown, an addition with no label, an empty list in
  `absent`, and a kept or added edge at a deleted node.
- A rule can't change a kept node's label.
- The order of matches depends only on the graph's nodes and edges and on the rule, so it's the same
  after an undo.
- Two graphs are `==` if they have the same nodes and edges under the same identifiers.
- Removing a node by hand is refused while an edge touches it, and doesn't free its identifier. An
  undo only frees its identifiers if none have been given out after them.
- An application keeps its place in the history when it's undone, so a redo takes a new one. Edits
  by hand take none.
- A record that stands for one of the graph's own frees just the identifiers that its own would.
- A `:dangling` refusal names the oldest edge that's in the way at its node.
- Where a rule has several matches, `run` may take any of them first, but always the same one for
  the same graph and rules.
- A second undo is refused with `:already_undone` only if nothing else is in its way.
- Conflicts are in the order of the matches that they block. Those of one match may be in any order,
  but always the same one.
- The same match may be in a batch twice, if applying it doesn't block it.
- `find_batch` prefers earlier rules. Its batch isn't always the largest, but is only empty when no
  rule has a safe match or the limit is 0.
- A run that uses exactly its limit, and leaves no safe match, has finished.

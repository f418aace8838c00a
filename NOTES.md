# Notes

## Open questions about the spec
- **Does `:foreign_record` come first across a whole list?** It's taken to come first for each
  record. `undo_all` goes from last to first, and names the first record that's refused, as the
  graph would be by then. So a list that has one application twice is refused as a second undo.
- **How fast does a search have to be?** The spec sets no size, and its step limit doesn't bound a
  search. README.md lists the shapes that are slow. A limit on a search's work would make a call
  give up on them, and only keeping track of matches from step to step would make most of them fast.
- **What kind of graph?** The spec only says "labeled". Graphs are directed, each node and edge has
  one text label, and loops and parallel edges are allowed.
- **May two parts of a rule match the same thing?** No. Different names stand for different nodes,
  and different edges for different edges. That includes what must be absent.
- **How does a rule say what is present and what is kept?** It has a list to keep and a list to
  delete, and both must be present. So nothing is deleted because it was left off a list.
- **Does "exactly" cover the identifiers that come next?** Yes, when the latest change is the one
  that is reversed. So an identifier that a reversed application made is given out again, and a
  match that was kept from before the undo can then delete a newer node with the same label.
- **May a record be undone twice?** No, even if later changes make it fit again, since it would then
  reverse those. So a graph remembers which of its applications were undone, which `==` ignores.
- **What is a step?** One application of one match, also in a batch.

## What must always hold
1. No edge is ever left dangling: a node is deleted only when the rule also deletes every edge that
   touches it.
2. Nothing outside the match changes: a rewrite deletes and adds just what its rule says. One that
   is refused changes nothing at all.
3. Reversing an application restores the graph exactly, and no graph reverses the same one twice.
4. Matches that are batched as independent give the same graph in any order, apart from fresh
   identifiers.
5. A rule applies where all that it needs is present and nothing that it forbids is, and nowhere
   else.
6. A run never takes more steps than its limit, and never says that it finished while a rule still
   applies.
7. A graph only undoes the applications of its own history. Whatever records it has been offered, it
   never calls one of its own foreign, and never says "already undone" of one that it hasn't undone.

## Other rules
- A rule that fits one place in two ways, such as with two names swapped, has two matches there.
- A rule with nothing to keep or delete has exactly one match, in any graph.
- `Rule.new` refuses a name that's repeated or unknown, an addition with no label, an empty list in
  `absent`, and a kept or added edge at a deleted node.
- A rule can't change a kept node's label.
- The order of matches depends only on the graph's nodes and edges and on the rule, so it's the same
  after an undo.
- Two graphs are `==` if they have the same nodes and edges under the same identifiers.
- Removing a node by hand is refused while an edge touches it, and doesn't free its identifier. An
  undo only frees its identifiers if none have been given out after them.
- An application keeps its place in the history when it's undone, so a redo takes a new one. Edits
  by hand take none.
- A record that stands for one of the graph's own frees just the identifiers that its own would.
- An undo out of order can strand a later record. Once a node's adding is undone, a record that
  deleted an edge at that node is refused.
- A `:dangling` refusal names the oldest edge that's in the way at its node.
- Where a rule has several matches, `run` may take any of them first, but always the same one for
  the same graph and rules.
- A second undo is refused with `:already_undone` only if nothing else is in its way.
- The same match may be in a batch twice, if applying it doesn't block it.
- `find_batch` prefers earlier rules. Its batch isn't always the largest, but is only empty when no
  rule has a safe match or the limit is 0.
- A run that uses exactly its limit, and leaves no safe match, has finished.

// Find-and-replace rules for labeled graphs. README.md has an example to start from.

pub module

import ./caps { Cap }
import ./catalog { Catalog }
import ./elements
import ./graphs { Change, Counters, is_numbered_between, relabels }
import ./labels { Variables, asks_for, bind, label_is, no_variables }
import ./patterns { Pattern }
import ./rules
import ./scopes { Scope, is_selected }
import ./search { Aspect, Overlay, Pick, Race, Search, any_pick }
import ./tally { Filler, Tally }
import ./waitlists { Waitlist }

part matches, safety, counting
part rewriting, batches, runs, undoing, histories
part conflicts, previews, blockers, cap_blockers
part choosing, sharing, rounds, bearing

pub type Graph = graphs.Graph
pub type NodeId = elements.NodeId
pub type EdgeId = elements.EdgeId
pub type Edge = elements.Edge
pub type Piece = elements.Piece
pub type Relabeling = elements.Relabeling
pub type Refusal = elements.Refusal
pub type Sighting = elements.Sighting

pub type Rule = rules.Rule
pub type Item = rules.Item
pub type Label = labels.Label
pub type Segment = labels.Segment
pub type InvalidRule = rules.InvalidRule
pub type Mistake = rules.Mistake

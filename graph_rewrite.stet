// Find-and-replace rules for labeled graphs. README.md has an example to start from.

pub module

import ./elements
import ./graphs
import ./rules
import ./search { Search }

part matches

pub type Graph = graphs.Graph
pub type NodeId = elements.NodeId
pub type EdgeId = elements.EdgeId
pub type Edge = elements.Edge
pub type Refusal = elements.Refusal

pub type Rule = rules.Rule
pub type Item = rules.Item
pub type InvalidRule = rules.InvalidRule
pub type Mistake = rules.Mistake

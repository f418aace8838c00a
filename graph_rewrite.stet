// Find-and-replace rules for labeled graphs. README.md has an example to start from.

pub module

import ./elements
import ./graphs

pub type Graph = graphs.Graph
pub type NodeId = elements.NodeId
pub type EdgeId = elements.EdgeId
pub type Edge = elements.Edge
pub type Refusal = elements.Refusal

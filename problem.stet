// The reasons for refusing a network.

import ./network { EdgeId, NodeId }

pub type Problem =
  // The edge ends at a node that isn't in this network.
  | unknown_node(EdgeId)
  // The loads add up to more than an Int holds.
  | total_load_too_large
  // The edge is part of a loop of edges that all conduct.
  | loop_through(EdgeId)
  | joined_sources(NodeId, NodeId)

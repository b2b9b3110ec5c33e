// Plans switch changes in a network that must run as separate trees.

pub module

import ./network
import ./problem

pub type Network = network.Network
pub type Node = network.Node
pub type NodeId = network.NodeId
pub type Role = network.Role
pub type Edge = network.Edge
pub type EdgeId = network.EdgeId
pub type Position = network.Position
pub type Amount = network.Amount
pub type Part = network.Part
pub type Problem = problem.Problem

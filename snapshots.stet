// Consistent snapshots of processes that talk over ordered channels, by Chandy and Lamport's
// markers.

pub module

import ./src/topology

pub type Channel = topology.Channel
pub type Topology = topology.Topology
pub type TopologyError = topology.TopologyError

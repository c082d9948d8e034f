// Consistent snapshots of processes that talk over ordered channels, by Chandy and Lamport's
// markers.

pub module

import ./src/node
import ./src/topology
import ./src/wire

pub type Channel = topology.Channel
pub type Topology = topology.Topology
pub type TopologyError = topology.TopologyError

pub type Run = wire.Run
pub type Position = wire.Position
pub type Body<Message> = wire.Body<Message>
pub type Packet<Message> = wire.Packet<Message>

pub type Node<Message: Owned + Copy> = node.Node<Message>
pub type ChannelError = node.ChannelError

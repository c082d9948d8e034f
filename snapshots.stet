// Consistent snapshots of processes that talk over ordered channels, by Chandy and Lamport's
// markers.

pub module

import bytes { Anywhere, Bytes }
import ./src/checked
import ./src/collector
import ./src/node
import ./src/reports
import ./src/snapshot
import ./src/topology
import ./src/wire

pub type Channel = topology.Channel
pub type Topology = topology.Topology
pub type TopologyError = topology.TopologyError

pub type Run = wire.Run
pub type Position = wire.Position
pub type Body<Message> = wire.Body<Message>
pub type Packet<Message> = wire.Packet<Message>
pub type SnapshotNumber = wire.SnapshotNumber
pub type Revision = wire.Revision
pub type SnapshotId = wire.SnapshotId
pub type ProcessReport<State> = wire.ProcessReport<State>
pub type ChannelReport<Message> = wire.ChannelReport<Message>
pub type Report<State, Message> = wire.Report<State, Message>
pub type Piece<State, Message> = wire.Piece<State, Message>

pub type Node<State: Owned, Message: Owned + Copy> = node.Node<State, Message>
pub type ChannelError = node.ChannelError
pub type RunReused = node.RunReused

pub type Collector<State: Owned, Message: Owned> = collector.Collector<State, Message>
pub type Progress = collector.Progress
pub type Missing = collector.Missing
pub type PieceError = collector.PieceError
pub type Mismatch = reports.Mismatch

pub type Snapshot<State: Owned, Message: Owned> = snapshot.Snapshot<State, Message>
pub type Traffic<Message> = snapshot.Traffic<Message>

pub type Route = snapshot.Route
pub type Inherited<State> = snapshot.Inherited<State>
pub type Handed<Message> = snapshot.Handed<Message>
pub type ReshapeError = snapshot.ReshapeError
pub type Stranded = snapshot.Stranded

pub type SaveError = checked.SaveError

// Saves a snapshot as bytes in which damage shows. It fails only if a state or a message nests more
// deeply than a reader accepts.
pub fn encode_checked<T: Bytes<Anywhere>>(value: T) -> List<u8> fails TooDeep {
  checked.encode(value)
}

// Reads what encode_checked returned, and upgrades any states and messages of an older version.
pub fn decode_checked<T: Bytes<Anywhere> + Owned>(saved: [u8]) -> T fails SaveError {
  checked.decode<T>(saved)
}

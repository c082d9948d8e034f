// What a node hands to its user to be carried elsewhere.
import bytes { Bytes }
import json { Json }
import ./topology { Channel }

// Names one life of the system, from a start or a restore until the next. Any number will do, as
// long as every node and the collector have the same one, and no earlier life had it.
pub type Run = Int

// A place in a channel, given by how much was sent before it.
pub data Position { messages: Size = 0, markers: Size = 0 }

internal fn Position.has_reached(self, other: Position) -> Bool {
  @messages >= other.messages and @markers >= other.markers
}

pub type Body<Message> = message(Message) | marker

// What travels on a channel. It says where it belongs, so that a transport that loses, repeats or
// reorders it is caught before it can spoil a snapshot.
pub data Packet<Message> {
  run: Run,
  channel: Channel,
  position: Position,
  body: Body<Message>,
  // The snapshot that its sender resumed from, or none if that's a new node.
  restored_from: SnapshotId? = none,
}

// Without is_saved, a message's version would be left out, and a later build would misread it.
Packet<Message: Json> is Json { is_saved = true }
Packet<Message: Bytes<For>> is Bytes { is_saved = true }

// The snapshots of a run are numbered from 1. Each channel carries their markers in that order.
pub type SnapshotNumber = Size where it >= 1

// Names one reshaping of a snapshot. Any number will do, as long as no other reshaping of it had
// it.
pub type Revision = Int

// Tells a snapshot from every other, including those of other runs and its own reshapings.
pub data SnapshotId { run: Run, number: SnapshotNumber, revision: Revision? = none }

// A process at the cut, with the number of messages that had passed each of its channels' ends.
pub data ProcessReport<State> {
  name: Text,
  state: State,
  sent: Map<Channel, Size>,
  received: Map<Channel, Size>,
}

// The messages that were on a channel at the cut, oldest first.
pub data ChannelReport<Message> { channel: Channel, in_flight: List<Message> }

pub type Report<State, Message> = process(ProcessReport<State>) | channel(ChannelReport<Message>)

// One part of a snapshot, on its way to the collector. Pieces may travel in any order.
pub data Piece<State, Message> {
  run: Run,
  number: SnapshotNumber,
  report: Report<State, Message>,
  // The snapshot that its maker resumed from, or none if that's a new node.
  restored_from: SnapshotId? = none,
}

Piece<State: Json, Message: Json> is Json { is_saved = true }
Piece<State: Bytes<For>, Message: Bytes<For>> is Bytes { is_saved = true }

// A channel is reported by the process that receives on it.
internal fn Piece.maker(self) -> Str {
  match @report {
    :process(report) => report.name
    :channel(report) => report.channel.to
  }
}

internal spec fn ProcessReport.mentions(self, channel: Channel) -> Bool {
  @sent.has(channel) or @received.has(channel)
}

internal spec fn Packet.is_message_on(self, channel: Channel) -> Bool {
  @channel == channel and @body is :message(_)
}

internal spec fn Packet.is_at(
  self,
  run: Run,
  channel: Channel,
  messages: Int,
  markers: Int,
) -> Bool {
  @run == run
    and @channel == channel
    and @position.messages == messages
    and @position.markers == markers
}

internal spec fn Piece.is_state(self, run: Run, number: Int, name: Str, state: State) -> Bool {
  @run == run
    and @number == number
    and @report is :process(report)
    and report.name == name
    and identical(report.state, state)
}

internal spec fn Piece.is_channel(
  self,
  run: Run,
  number: Int,
  channel: Channel,
  in_flight: List<Message>,
) -> Bool {
  @run == run
    and @number == number
    and @report is :channel(report)
    and report.channel == channel
    and identical(report.in_flight, in_flight)
}

// A complete, consistent picture of a system.
import bytes { Bytes }
import json { Json }
import ./topology { Channel, Topology }
import ./wire { Revision, Run, SnapshotNumber }

part reshape

// A channel at the cut. In a collected snapshot, the counts are of messages since the run began. A
// reshaped one counts 0 received, and as many sent as are in flight.
pub data Traffic<Message> { sent: Size, received: Size, in_flight: List<Message> }

pub type Snapshot<State: Owned, Message: Owned> {
  pub readonly run: Run,
  pub readonly number: SnapshotNumber,
  // A snapshot has a revision only if it was made by reshaping another.
  pub readonly revision: Revision? = none,
  pub readonly topology: Topology,
  pub readonly states: Map<Text, State>,
  pub readonly channels: Map<Channel, Traffic<Message>>,
}
  // It has every process and channel, and no others.
  claim every name in @topology.processes { @states.has(name) }
  claim every name, _ in @states { @topology.processes.has(name) }
  claim every channel in @topology.channels { @channels.has(channel) }
  claim every channel, _ in @channels { @topology.channels.has(channel) }
  // Whatever was sent has either been received or is in flight.
  claim every _, traffic in @channels { traffic.sent == traffic.received + traffic.in_flight.size }

// A snapshot that's read is tested against those claims, so one that has lost a part is refused.
// With is_saved, it carries the versions of its states and messages, so later builds upgrade them.
pub Snapshot<State: Json + Owned, Message: Json + Owned> is Json { is_saved = true }
pub Snapshot<State: Bytes<For> + Owned, Message: Bytes<For> + Owned> is Bytes { is_saved = true }

// Makes a snapshot that has no revision, out of parts that are known to meet its claims.
internal fn Snapshot.collected(
  run: Run,
  number: SnapshotNumber,
  topology: Topology,
  take states: Map<Text, State>,
  take channels: Map<Channel, Traffic<Message>>,
) -> Snapshot<State, Message> {
  proved require every name: Text { states.has(name) == topology.processes.has(name) }
  proved require every channel: Channel { channels.has(channel) == topology.channels.has(channel) }
  proved require every _, traffic in channels {
    traffic.sent == traffic.received + traffic.in_flight.size
  }

  Snapshot { run, number, topology, states, channels }
}

// Lists the messages that were in flight, which a restored system has to deliver before any others.
// Those of each channel are in the order that they were sent. Node.restore has already queued them,
// so sending them through a restored node doubles them.
pub fn Snapshot.to_reinject<State: Owned, Message: Owned + Copy>(self) -> List<(Channel, Message)> {
  // Each channel gets just its own messages back, once each and in order.
  claim every channel: Channel {
    identical(listed_for(channel, result), @channels.get(channel)?.in_flight else [])
  }

  var messages = List<(Channel, Message)>()
  for channel, traffic in @channels {
    invariant every other: Channel {
      identical(
        listed_for(other, messages),
        if _rest.has(other) { [] } else { @channels.get(other)?.in_flight else [] },
      )
    }

    spec before = messages
    for at, message in traffic.in_flight {
      invariant identical(listed_for(channel, messages), traffic.in_flight[..at])
      invariant every other: Channel {
        other == channel or identical(listed_for(other, messages), listed_for(other, before))
      }

      messages.push((channel, message))
    }
  }

  messages
}

spec fn listed_for<Message: Exact>(channel: Channel, messages: [(Channel, Message)]) -> [Message] {
  messages.flat_map(((on, message)) => if on == channel { [message] } else { [] })
}

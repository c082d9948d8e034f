// A complete, consistent picture of a system, and how one is put together from its reports.
import bytes { Bytes }
import json { Json }
import ./topology { Channel, Topology }
import ./wire { ProcessReport, Revision, Run, SnapshotId, SnapshotNumber }

part reshape

// A channel at the cut. The counts are of messages since the run began.
pub data Traffic<Message> { sent: Size, received: Size, in_flight: List<Message> }

pub type Snapshot<State: Owned, Message: Owned> {
  pub readonly run: Run,
  pub readonly number: SnapshotNumber,
  // A snapshot has a revision only if it was made by reshaping another.
  pub readonly revision: Revision? = none,
  pub readonly topology: Topology,
  pub readonly states: Map<Text, State>,
  pub readonly channels: Map<Channel, Traffic<Message>>,
}
  // It has every process and channel, and no others.
  claim every name in @topology.processes { @states.has(name) }
  claim every name, _ in @states { @topology.processes.has(name) }
  claim every channel in @topology.channels { @channels.has(channel) }
  claim every channel, _ in @channels { @topology.channels.has(channel) }
  // Whatever was sent has either been received or is in flight.
  claim every _, traffic in @channels { traffic.sent == traffic.received + traffic.in_flight.size }

// A snapshot that's read is tested against those claims, so one that has lost a part is refused.
// With is_saved, it carries the versions of its states and messages, so later builds upgrade them.
pub Snapshot<State: Json + Owned, Message: Json + Owned> is Json { is_saved = true }
pub Snapshot<State: Bytes<For> + Owned, Message: Bytes<For> + Owned> is Bytes { is_saved = true }

// Lists the messages that were in flight, which a restored system has to deliver before any others.
// Those of each channel are in the order that they were sent. Node.restore has already queued them,
// so sending them through a restored node doubles them.
pub fn Snapshot.to_reinject<State: Owned, Message: Owned + Copy>(self) -> List<(Channel, Message)> {
  // Each channel gets just its own messages back, once each and in order.
  claim every channel: Channel {
    identical(listed_for(channel, result), @channels.get(channel)?.in_flight else [])
  }

  var messages = List<(Channel, Message)>()
  for channel, traffic in @channels {
    invariant every other: Channel {
      identical(
        listed_for(other, messages),
        if _rest.has(other) { [] } else { @channels.get(other)?.in_flight else [] },
      )
    }

    spec before = messages
    for at, message in traffic.in_flight {
      invariant identical(listed_for(channel, messages), traffic.in_flight[..at])
      invariant every other: Channel {
        other == channel or identical(listed_for(other, messages), listed_for(other, before))
      }

      messages.push((channel, message))
    }
  }

  messages
}

spec fn listed_for<Message: Exact>(channel: Channel, messages: [(Channel, Message)]) -> [Message] {
  messages.flat_map(((on, message)) => if on == channel { [message] } else { [] })
}

// The reports that have arrived for one snapshot.
pub data Reports<State: Owned, Message: Owned> {
  // How their nodes began, which is the same for all of them.
  restored_from: SnapshotId?,
  processes: Map<Text, ProcessReport<State>> = Map(),
  channels: Map<Channel, List<Message>> = Map(),
}

internal spec fn Reports.are_within(self, topology: Topology) -> Bool {
  (every name, _ in @processes { topology.processes.has(name) })
    and every channel, _ in @channels { topology.channels.has(channel) }
}

internal spec fn Reports.cover(self, topology: Topology) -> Bool {
  (every name in topology.processes { @processes.has(name) })
    and every channel in topology.channels { @channels.has(channel) }
}

// Whether a snapshot that's made of these reports would account for all of a channel's messages.
spec fn Reports.agree_on(self, topology: Topology, channel: Channel) -> Bool {
  if not topology.channels.has(channel) {
    return every _, report in @processes { not report.mentions(channel) }
  }

  adds_up(channel, @processes.get(channel.from), @processes.get(channel.to), @channels.get(channel))
}

// Whether both ends counted the channel's messages, and those in flight make up the difference.
internal spec fn adds_up<State, Message>(
  channel: Channel,
  sender: ProcessReport<State>?,
  receiver: ProcessReport<State>?,
  in_flight: List<Message>?,
) -> Bool {
  sender?.sent.get(channel) is some(sent)
    and receiver?.received.get(channel) is some(received)
    and in_flight is some(messages)
    and sent == received + messages.size
}

// The reports disagree about this channel, so they don't come from one cut. Either a node was given
// a different topology, or a run's number was used again.
pub data Mismatch { channel: Channel }

Mismatch is Shown {
  fn text(self) -> Text {
    "the pieces of a snapshot disagree about the channel {@channel}"
  }
}

internal fn assemble<State: Owned, Message: Owned>(
  topology: Topology,
  run: Run,
  number: SnapshotNumber,
  take reports: Reports<State, Message>,
) -> Snapshot<State, Message> fails Mismatch {
  proved require reports.cover(topology)
  claim never panics
  claim if succeeds { result.revision is none }
  claim if succeeds {
    result.run == run and result.number == number and identical(result.topology, topology)
  }

  claim if succeeds {
    every name, state in result.states { identical(state, (old reports).processes[name].state) }
  }

  claim if succeeds {
    every channel, traffic in result.channels {
      identical(traffic.in_flight, (old reports).channels[channel])
        and (old reports).processes[channel.from].sent.get(channel) == traffic.sent
        and (old reports).processes[channel.to].received.get(channel) == traffic.received
    }
  }

  // It fails just when they disagree about a channel, and then it names one.
  claim if fails Mismatch(found) { not (old reports).agree_on(topology, found.channel) }
  claim if succeeds {
    every channel: Channel { (old reports).agree_on(topology, channel) }
  }

  for _, report in reports.processes { check_channels_known(topology, report) }

  var channels = Map<Channel, Traffic<Message>>()
  for channel in topology.channels {
    invariant every other: Channel {
      if _rest.has(other) { reports.channels.has(other) }
    }

    invariant every other, messages in reports.channels {
      identical(some(messages), (old reports).channels.get(other))
    }

    invariant every other, traffic in channels {
      identical(some(traffic.in_flight), (old reports).channels.get(other))
        and reports.processes.get(other.from)?.sent.get(other) == traffic.sent
        and reports.processes.get(other.to)?.received.get(other) == traffic.received
    }

    sent = reports.processes[channel.from].sent.get(channel) else fail Mismatch { channel }
    received = reports.processes[channel.to].received.get(channel) else fail Mismatch { channel }
    in_flight = reports.channels.swap_remove(channel) else panic("a channel hasn't reported")
    if sent != received + in_flight.size { fail Mismatch { channel } }
    channels[channel] = Traffic { sent, received, in_flight }
  }

  prove every channel in topology.channels { channels.has(channel) }
  prove every channel, _ in channels { (old reports).agree_on(topology, channel) }
  prove every channel: Channel { (old reports).agree_on(topology, channel) } by {
    cases topology.channels.has(channel)
  }

  var states = Map<Text, State>()
  for name in topology.processes {
    invariant every other: Text {
      if _rest.has(other) { reports.processes.has(other) }
    }

    invariant every other, report in reports.processes {
      identical(some(report), (old reports).processes.get(other))
    }

    invariant every other, state in states {
      (old reports).processes.get(other) is some(report) and identical(state, report.state)
    }

    report = reports.processes.swap_remove(name) else panic("a process hasn't reported")
    states[name] = take report.state
  }

  Snapshot { run, number, topology, states, channels }
}

// If a process has a channel that the topology lacks, the snapshot would leave out its messages.
fn check_channels_known<State>(topology: Topology, report: ProcessReport<State>) fails Mismatch {
  claim if fails Mismatch(found) {
    report.mentions(found.channel) and not topology.channels.has(found.channel)
  }

  claim if succeeds {
    every channel: Channel {
      if report.mentions(channel) { topology.channels.has(channel) }
    }
  }

  for channel, _ in report.sent {
    if not topology.channels.has(channel) { fail Mismatch { channel } }
  }

  for channel, _ in report.received {
    if not topology.channels.has(channel) { fail Mismatch { channel } }
  }
}

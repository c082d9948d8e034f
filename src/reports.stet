// What a collector holds of one snapshot, and how that's put together once it has all arrived.
import ./snapshot { Snapshot, Traffic }
import ./topology { Channel, Topology }
import ./wire { ProcessReport, Run, SnapshotId, SnapshotNumber }

// The reports that have arrived for one snapshot.
pub data Reports<State: Owned, Message: Owned> {
  // How their nodes began, which is the same for all of them.
  restored_from: SnapshotId?,
  processes: Map<Text, ProcessReport<State>> = Map(),
  channels: Map<Channel, List<Message>> = Map(),
}

// Counting is enough, since only the topology's own processes and channels are let in.
internal fn Reports.has_all(self, topology: Topology) -> Bool {
  proved require @are_within(topology)
  claim result == @cover(topology)

  proof same_size_means_same_keys(@processes.keys(), topology.processes.keys())
  proof same_size_means_same_keys(@channels.keys(), topology.channels.keys())
  @processes.size == topology.processes.size and @channels.size == topology.channels.size
}

// The reports disagree about this channel, so they don't come from one cut. Either a node was given
// a different topology, or a run's number was used again.
pub data Mismatch { channel: Channel }

Mismatch is Shown {
  fn text(self) -> Text {
    "the pieces of a snapshot disagree about the channel {@channel}"
  }
}

internal fn assemble<State: Owned, Message: Owned>(
  topology: Topology,
  run: Run,
  number: SnapshotNumber,
  take reports: Reports<State, Message>,
) -> Snapshot<State, Message> fails Mismatch {
  proved require reports.cover(topology)
  claim never panics
  claim if succeeds { result.revision is none }
  claim if succeeds {
    result.run == run and result.number == number and identical(result.topology, topology)
  }

  claim if succeeds {
    every name, state in result.states { identical(state, (old reports).processes[name].state) }
  }

  claim if succeeds {
    every channel, traffic in result.channels {
      identical(traffic.in_flight, (old reports).channels[channel])
        and (old reports).processes[channel.from].sent.get(channel) == traffic.sent
        and (old reports).processes[channel.to].received.get(channel) == traffic.received
    }
  }

  // It fails just when they disagree about a channel, and then it names one.
  claim if fails Mismatch(found) { not (old reports).agree_on(topology, found.channel) }
  claim if succeeds {
    every channel: Channel { (old reports).agree_on(topology, channel) }
  }

  for _, report in reports.processes { check_channels_known(topology, report) }

  var channels = Map<Channel, Traffic<Message>>()
  for channel in topology.channels {
    invariant every other: Channel {
      if _rest.has(other) { reports.channels.has(other) }
    }

    invariant every other, messages in reports.channels {
      identical(some(messages), (old reports).channels.get(other))
    }

    invariant every other, traffic in channels {
      identical(some(traffic.in_flight), (old reports).channels.get(other))
        and reports.processes.get(other.from)?.sent.get(other) == traffic.sent
        and reports.processes.get(other.to)?.received.get(other) == traffic.received
    }

    sent = reports.processes[channel.from].sent.get(channel) else fail Mismatch { channel }
    received = reports.processes[channel.to].received.get(channel) else fail Mismatch { channel }
    in_flight = reports.channels.swap_remove(channel) else panic("a channel hasn't reported")
    if sent != received + in_flight.size { fail Mismatch { channel } }
    channels[channel] = Traffic { sent, received, in_flight }
  }

  prove every channel in topology.channels { channels.has(channel) }
  prove every channel, _ in channels { (old reports).agree_on(topology, channel) }
  prove every channel: Channel { (old reports).agree_on(topology, channel) } by {
    cases topology.channels.has(channel)
  }

  var states = Map<Text, State>()
  for name in topology.processes {
    invariant every other: Text {
      if _rest.has(other) { reports.processes.has(other) }
    }

    invariant every other, report in reports.processes {
      identical(some(report), (old reports).processes.get(other))
    }

    invariant every other, state in states {
      (old reports).processes.get(other) is some(report) and identical(state, report.state)
    }

    report = reports.processes.swap_remove(name) else panic("a process hasn't reported")
    states[name] = take report.state
  }

  Snapshot.collected(run, number, topology, states, channels)
}

// If a process has a channel that the topology lacks, the snapshot would leave out its messages.
fn check_channels_known<State>(topology: Topology, report: ProcessReport<State>) fails Mismatch {
  claim if fails Mismatch(found) {
    report.mentions(found.channel) and not topology.channels.has(found.channel)
  }

  claim if succeeds {
    every channel: Channel {
      if report.mentions(channel) { topology.channels.has(channel) }
    }
  }

  for channel, _ in report.sent {
    if not topology.channels.has(channel) { fail Mismatch { channel } }
  }

  for channel, _ in report.received {
    if not topology.channels.has(channel) { fail Mismatch { channel } }
  }
}

// The claims above are written in these terms.

internal spec fn Reports.are_within(self, topology: Topology) -> Bool {
  (every name, _ in @processes { topology.processes.has(name) })
    and every channel, _ in @channels { topology.channels.has(channel) }
}

internal spec fn Reports.cover(self, topology: Topology) -> Bool {
  (every name in topology.processes { @processes.has(name) })
    and every channel in topology.channels { @channels.has(channel) }
}

// Whether a snapshot that's made of these reports would account for all of a channel's messages.
spec fn Reports.agree_on(self, topology: Topology, channel: Channel) -> Bool {
  if not topology.channels.has(channel) {
    return every _, report in @processes { not report.mentions(channel) }
  }

  adds_up(channel, @processes.get(channel.from), @processes.get(channel.to), @channels.get(channel))
}

// Whether both ends counted the channel's messages, and those in flight make up the difference.
internal spec fn adds_up<State, Message>(
  channel: Channel,
  sender: ProcessReport<State>?,
  receiver: ProcessReport<State>?,
  in_flight: List<Message>?,
) -> Bool {
  sender?.sent.get(channel) is some(sent)
    and receiver?.received.get(channel) is some(received)
    and in_flight is some(messages)
    and sent == received + messages.size
}

proof fn same_size_means_same_keys<K: Exact>(part: [K], whole: [K]) {
  require part.all_distinct(key => key), whole.all_distinct(key => key)
  require every key in part { whole.has(key) }
  claim (part.size == whole.size) == every key in whole { part.has(key) }

  pigeonhole(part, key => key, whole)
  if every key in whole { part.has(key) } { pigeonhole(whole, key => key, part) }
}

// The processes of a system, and the channels between them.
import bytes { Bytes }
import json { Json }

// A one-way, ordered channel. The label tells apart several that join the same two processes.
pub data Channel is Json, Bytes { from: Text, to: Text, label: Text = "" }

Channel is Shown {
  fn text(self) -> Text {
    if @label.is_empty() { "{@from} -> {@to}" } else { "{@from} -> {@to} ({@label})" }
  }
}

pub type TopologyError =
  | no_processes
  | repeated_process(Text)
  | repeated_channel(Channel)
  | unknown_process(Text)

TopologyError is Shown {
  fn text(self) -> Text {
    match self {
      :no_processes => "a system needs at least one process"
      :repeated_process(name) => "the process {name} is listed twice"
      :repeated_channel(channel) => "the channel {channel} is listed twice"
      :unknown_process(name) => "there's no process named {name}"
    }
  }
}

// Every node of a system, and its collector, has to be given the same topology.
pub type Topology { pub readonly processes: Set<Text>, pub readonly channels: Set<Channel> }
  claim not @processes.is_empty()
  claim every channel in @channels { @processes.has(channel.from) and @processes.has(channel.to) }

Topology is Equal
pub Topology is Json, Bytes

pub fn Topology.new(processes: [Str], channels: [Channel]) -> Topology fails TopologyError {
  claim succeeds
    == (not processes.is_empty()
      and processes.all_distinct(name => name)
      and channels.all_distinct(channel => channel)
      and every channel in channels { processes.has(channel.from) and processes.has(channel.to) })

  // It has all that was listed, in that order. Snapshots would leave out anything that it lost.
  claim if succeeds {
    result.processes.keys() == processes and result.channels.keys() == channels
  }

  var names = Set<Text>(), links = Set<Channel>()
  for at, name in processes {
    invariant names.keys() == processes[..at]

    if not names.add(name) { fail :repeated_process(name) }
  }

  if names.is_empty() { fail :no_processes }
  for at, channel in channels {
    invariant links.keys() == channels[..at]

    if not names.has(channel.from) { fail :unknown_process(channel.from) }
    if not names.has(channel.to) { fail :unknown_process(channel.to) }
    if not links.add(channel) { fail :repeated_channel(channel) }
  }

  Topology { processes: names, channels: links }
}

// A system with a channel from each process to every other.
pub fn Topology.mesh(processes: [Str]) -> Topology fails TopologyError {
  claim succeeds == (not processes.is_empty() and processes.all_distinct(name => name))
  claim if succeeds { result.processes.keys() == processes }
  claim if succeeds {
    every channel: Channel {
      result.channels.has(channel) == channel.joins(processes, processes)
    }
  }

  var channels = List<Channel>()
  for i, from in processes {
    for j, to in processes {
      invariant every channel: Channel {
        channels.has(channel)
          == (channel.joins(processes[..i], processes) or channel.joins([from], processes[..j]))
      }

      invariant if processes.all_distinct(name => name) {
        channels.all_distinct(channel => channel)
      }

      if from != to { channels.push(Channel { from, to }) }
    }
  }

  Topology.new(processes, channels)
}

// Whether it has no label, and goes from one of the senders to a different one of the receivers.
spec fn Channel.joins(self, senders: [Str], receivers: [Str]) -> Bool {
  senders.has(@from) and receivers.has(@to) and @from != @to and @label.is_empty()
}

// Lists the processes that no marker would reach if only these ones started a snapshot. The
// snapshot can complete only if there are none.
pub fn Topology.unreached_from(self, starters: [Str]) -> List<Text> fails TopologyError {
  var neighbors = Map<Text, List<Text>>(), unreached = copy @processes, to_visit = List<Text>()
  for channel in @channels { neighbors.get_or_insert(channel.from, []).push(channel.to) }
  for name in starters {
    if not @processes.has(name) { fail :unknown_process(name) }
    if unreached.swap_remove(name) { to_visit.push(name) }
  }

  while to_visit.pop() is some(name) {
    decreases to_visit.size + unreached.size

    for neighbor in neighbors.get(name) else continue {
      if unreached.swap_remove(neighbor) { to_visit.push(neighbor) }
    }
  }

  @processes.keys().filter(name => unreached.has(name))
}

// Makes a snapshot of another topology out of this one's states and messages.
part of snapshot

// An old channel whose usual successor the new topology lacks, and how many messages needed that.
pub data Stranded { channel: Channel, messages: Size }

// Why a snapshot couldn't be reshaped, in the order that they're checked.
pub type ReshapeError =
  | same_revision(Revision)
  | unknown_old_process(Text)  // It was given an heir, but the snapshot lacks it.
  | missing_heir(Text)         // The new topology lacks this old process's heir.
  | stranded(List<Stranded>)

ReshapeError is Shown {
  fn text(self) -> Text {
    match self {
      :same_revision(revision) => "the snapshot is already revision {revision}"
      :unknown_old_process(name) => "{name} was given an heir, but isn't in the snapshot"
      :missing_heir(name) => "{name} has no heir in the new topology"
      :stranded(channels) => {
        counts = channels.map(stranded => "{stranded.messages} on {stranded.channel}")
        "the new topology has no channel for some messages in flight: {counts.join(", ")}"
      }
    }
  }
}

// Makes a snapshot from which the processes of another topology can resume. Use a new revision each
// time, since that's all that tells two reshapings apart.
//
// heirs gives the new process that takes over an old one, and one that's unlisted is its own heir.
//
// Once every message has a place, make_state is asked for each new process's state. It's given the
// process's name, and the names and states that it inherits.
pub fn Snapshot.reshape<State: Owned + Copy, Message: Owned + Copy, E>(
  self,
  topology: Topology,
  revision: Revision,
  heirs: Map<Text, Text> = Map(),
  make_state: fn(Str, [(Text, State)]) -> State fails E,
) -> Snapshot<State, Message> fails ReshapeError | E {
  if @revision == revision { fail ReshapeError.same_revision(revision) }
  inherited = @inheritances(topology, heirs)
  placed = @place_messages(topology, heirs)

  var channels = Map<Channel, Traffic<Message>>(), states = Map<Text, State>()
  for channel in topology.channels {
    in_flight = placed[channel]
    channels[channel] = Traffic { sent: in_flight.size, received: 0, in_flight }
  }

  for name in topology.processes { states[name] = make_state(name, inherited[name]) }

  Snapshot { run: @run, number: @number, revision, topology, states, channels }
}

// For each new process, the old ones that it takes over, with their states.
fn Snapshot.inheritances<State: Owned + Copy, Message: Owned>(
  self,
  topology: Topology,
  heirs: Map<Text, Text>,
) -> Map<Text, List<(Text, State)>> fails ReshapeError {
  for name, _ in heirs {
    if not @topology.processes.has(name) { fail :unknown_old_process(name) }
  }

  // A snapshot that was read may have its states and channels in any order, so go by its topology.
  var inherited = empty_lists<Text, (Text, State)>(topology.processes)
  for name in @topology.processes {
    edit states = inherited.get(heir_of(name, heirs)) else fail :missing_heir(name)
    states.push((name, @states[name]))
  }

  inherited
}

fn Snapshot.place_messages<State: Owned, Message: Owned + Copy>(
  self,
  topology: Topology,
  heirs: Map<Text, Text>,
) -> Map<Channel, List<Message>> fails ReshapeError {
  var placed = empty_lists<Channel, Message>(topology.channels), stranded = List<Stranded>()
  for channel in @topology.channels {
    usual = Channel {
      ..channel,
      from: heir_of(channel.from, heirs),
      to: heir_of(channel.to, heirs),
    }

    in_flight = @channels[channel].in_flight
    if edit placed.get(usual) is some(messages) {
      messages.extend(in_flight)
    } else if not in_flight.is_empty() {
      stranded.push(Stranded { channel, messages: in_flight.size })
    }
  }

  if not stranded.is_empty() { fail :stranded(stranded) }
  placed
}

fn heir_of(name: Str, heirs: Map<Text, Text>) -> Str { heirs.get(name) else name }

fn empty_lists<K: Key + Owned + Copy, T: Owned>(keys: Set<K>) -> Map<K, List<T>> {
  var lists = Map<K, List<T>>()
  for key in keys { lists[key] = [] }
  lists
}

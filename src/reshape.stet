// Makes a snapshot of another topology out of this one's states and messages.
part of snapshot

// Where a message that was in flight goes in the new topology.
pub type Route =
  | as_usual  // On the channel from its sender's heir to its receiver's, with the same label.
  | channel(Channel)
  | process(Text)  // It's handed to the state maker, for this process.

// An old process and its state, as its heir is given them.
pub data Inherited<State> { name: Text, state: State }

// A message that was handed to a process, and its old channel.
pub data Handed<Message> { channel: Channel, message: Message }

// This many of an old channel's messages are to go as usual, on a channel that doesn't exist.
pub data Stranded { channel: Channel, messages: Size }

// Why a snapshot couldn't be reshaped, in the order that they're checked.
pub type ReshapeError =
  | same_revision(Revision)
  | unknown_old_process(Text)  // It was given an heir, but the snapshot lacks it.
  | missing_heir(Text)         // The new topology lacks this old process's heir.
  | unknown_channel(Channel)   // The router named it, but the new topology lacks it.
  | unknown_process(Text)      // Likewise.
  | stranded(List<Stranded>)

ReshapeError is Shown {
  fn text(self) -> Text {
    match self {
      :same_revision(revision) => "the snapshot is already revision {revision}"
      :unknown_old_process(name) => "{name} was given an heir, but isn't in the snapshot"
      :missing_heir(name) => "{name} has no heir in the new topology"
      :unknown_channel(channel) => "a message was put on {channel}, which the new topology lacks"
      :unknown_process(name) => "a message was handed to {name}, which the new topology lacks"
      :stranded(channels) => {
        counts = channels.map(stranded => "{stranded.messages} on {stranded.channel}")
        "the new topology has no channel for some messages in flight: {counts.join(", ")}"
      }
    }
  }
}

// Makes a snapshot from which the processes of another topology can resume. Use a new revision each
// time, since that's all that tells two reshapings apart.
//
// heirs gives the new process that takes over an old one, and one that's unlisted is its own heir.
//
// The router is asked once about each message in flight, and is given its old channel. Old channels
// and processes are always taken in the old topology's order, and messages oldest first.
//
// Once every message has a place, make_state is asked for each new process's state. It's given the
// process's name, the names and states that it inherits, and the messages that were handed to it,
// with their old channels.
pub fn Snapshot.reshape<State: Owned + Copy, Message: Owned + Copy, E>(
  self,
  topology: Topology,
  revision: Revision,
  heirs: Map<Text, Text> = Map(),
  router: fn(Channel, Message) -> Route fails E = as_usual,
  make_state: fn(Str, [Inherited<State>], [Handed<Message>]) -> State fails E,
) -> Snapshot<State, Message> fails ReshapeError | E {
  if @revision == revision { fail ReshapeError.same_revision(revision) }
  inherited = @inheritances(topology, heirs)
  placed = @place_messages(topology, heirs, router)

  var channels = Map<Channel, Traffic<Message>>(), states = Map<Text, State>()
  for channel in topology.channels {
    in_flight = placed.channels[channel]
    channels[channel] = Traffic { sent: in_flight.size, received: 0, in_flight }
  }

  for name in topology.processes {
    states[name] = make_state(name, inherited[name], placed.handed[name])
  }

  Snapshot { run: @run, number: @number, revision, topology, states, channels }
}

// The router that's used if none is given.
pub fn as_usual<Message>(_channel: Channel, _message: Message) -> Route { :as_usual }

// For each new process, the old ones that it takes over, with their states.
fn Snapshot.inheritances<State: Owned + Copy, Message: Owned>(
  self,
  topology: Topology,
  heirs: Map<Text, Text>,
) -> Map<Text, List<Inherited<State>>> fails ReshapeError {
  for name, _ in heirs {
    if not @topology.processes.has(name) { fail :unknown_old_process(name) }
  }

  // A snapshot that was read may have its states and channels in any order, so go by its topology.
  var inherited = empty_lists<Text, Inherited<State>>(topology.processes)
  for name in @topology.processes {
    edit states = inherited.get(heir_of(name, heirs)) else fail :missing_heir(name)
    states.push(Inherited { name, state: @states[name] })
  }

  inherited
}

// The messages for each new channel, and those handed to each new process.
data Placed<Message: Owned> {
  channels: Map<Channel, List<Message>>,
  handed: Map<Text, List<Handed<Message>>>,
}

fn Snapshot.place_messages<State: Owned, Message: Owned + Copy, E>(
  self,
  topology: Topology,
  heirs: Map<Text, Text>,
  router: fn(Channel, Message) -> Route fails E,
) -> Placed<Message> fails ReshapeError | E {
  var placed = Placed<Message> {
    channels: empty_lists(topology.channels),
    handed: empty_lists(topology.processes),
  }

  var stranded = List<Stranded>()
  for channel in @topology.channels {
    usual = usual_channel(channel, heirs)
    var unplaced: Size = 0
    for message in @channels[channel].in_flight {
      match router(channel, message) {
        :as_usual => if edit placed.channels.get(usual) is some(messages) {
          messages.push(message)
        } else {
          unplaced += 1
        }
        :channel(chosen) => {
          edit messages = placed.channels.get(chosen) else fail ReshapeError.unknown_channel(chosen)
          messages.push(message)
        }
        :process(name) => {
          edit messages = placed.handed.get(name) else fail ReshapeError.unknown_process(name)
          messages.push(Handed { channel, message })
        }
      }
    }

    if unplaced > 0 { stranded.push(Stranded { channel, messages: unplaced }) }
  }

  if not stranded.is_empty() { fail ReshapeError.stranded(stranded) }
  placed
}

fn usual_channel(channel: Channel, heirs: Map<Text, Text>) -> Channel {
  Channel { ..channel, from: heir_of(channel.from, heirs), to: heir_of(channel.to, heirs) }
}

fn heir_of(name: Str, heirs: Map<Text, Text>) -> Str { heirs.get(name) else name }

fn empty_lists<K: Key + Owned + Copy, T: Owned>(keys: Set<K>) -> Map<K, List<T>> {
  var lists = Map<K, List<T>>()
  for key in keys { lists[key] = [] }
  lists
}

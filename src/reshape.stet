// Makes a snapshot of another topology out of this one's states and messages.
part of snapshot

// Where a message that was in flight goes in the new topology.
pub type Route =
  | as_usual  // On the channel from its sender's heir to its receiver's, with the same label.
  | channel(Channel)
  | process(Text)  // It's handed to the state maker, for this process.

// An old process and its state, as its heir is given them.
pub data Inherited<State> { name: Text, state: State }

// A message that was handed to a process, and its old channel.
pub data Handed<Message> { channel: Channel, message: Message }

// This many of an old channel's messages are to go as usual, on a channel that doesn't exist.
pub data Stranded { channel: Channel, messages: Size }

// Why a snapshot couldn't be reshaped, in the order that they're checked.
pub type ReshapeError =
  | same_revision(Revision)
  | unknown_old_process(Text)  // It was given an heir, but the snapshot lacks it.
  | missing_heir(Text)         // The new topology lacks this old process's heir.
  | unknown_channel(Channel)   // The router named it, but the new topology lacks it.
  | unknown_process(Text)      // Likewise.
  | stranded(List<Stranded>)

ReshapeError is Shown {
  fn text(self) -> Text {
    match self {
      :same_revision(revision) => "the snapshot is already revision {revision}"
      :unknown_old_process(name) => "{name} was given an heir, but isn't in the snapshot"
      :missing_heir(name) => "{name} has no heir in the new topology"
      :unknown_channel(channel) => "a message was put on {channel}, which the new topology lacks"
      :unknown_process(name) => "a message was handed to {name}, which the new topology lacks"
      :stranded(channels) => {
        counts = channels.map(stranded => "{stranded.messages} on {stranded.channel}")
        "the new topology has no channel for some messages in flight: {counts.join(", ")}"
      }
    }
  }
}

// Makes a snapshot from which the processes of another topology can resume. Use a new revision each
// time, since that's all that tells two reshapings apart.
//
// heirs gives the new process that takes over an old one, and one that's unlisted is its own heir.
//
// The router is asked once about each message in flight, and is given its old channel. Old channels
// and processes are always taken in the old topology's order, and messages oldest first.
//
// Once every message has a place, make_state is asked for each new process's state. It's given the
// process's name, the names and states that it inherits, and the messages that were handed to it,
// with their old channels.
pub fn Snapshot.reshape<State: Owned + Copy, Message: Owned + Copy, E>(
  self,
  topology: Topology,
  revision: Revision,
  heirs: Map<Text, Text> = Map(),
  router: fn(Channel, Message) -> Route fails E = as_usual,
  make_state: fn(Str, [Inherited<State>], [Handed<Message>]) -> State fails E,
) -> Snapshot<State, Message> fails ReshapeError | E {
  claim if succeeds {
    result.run == @run
      and result.number == @number
      and result.revision == revision
      and result.revision != @revision
  }

  claim if succeeds {
    identical(result.topology, topology)
      and result.states.keys() == topology.processes.keys()
      and result.channels.keys() == topology.channels.keys()
  }

  claim if succeeds {
    every _, traffic in result.channels { traffic.received == 0 }
  }

  // Each old state went to its heir, and each message was moved to one place. The claims never call
  // the router, so that they also hold of one that keeps a state of its own.
  claim if succeeds { @has_heirs_in(topology, heirs) }
  claim if succeeds {
    any placed: Placed<Message> { @is_reshaped_as(result, placed, heirs, make_state) }
  }

  if @revision == revision { fail ReshapeError.same_revision(revision) }
  inherited = @inheritances(topology, heirs)
  placed = @place_messages(topology, heirs, router)

  var channels = Map<Channel, Traffic<Message>>(), states = Map<Text, State>()
  for at, channel in topology.channels.keys() {
    invariant channels.keys() == topology.channels.keys()[..at]

    in_flight = placed.channels[channel]
    channels[channel] = Traffic { sent: in_flight.size, received: 0, in_flight }
  }

  for at, name in topology.processes.keys() {
    invariant states.keys() == topology.processes.keys()[..at]
    invariant every other, state in states {
      topology.processes.has(other)
        and make_state(other, inherited[other], placed.handed[other]) returns made
        and identical(state, made)
    }

    states[name] = make_state(name, inherited[name], placed.handed[name])
  }

  reshaped = Snapshot { run: @run, number: @number, revision, topology, states, channels }
  prove @is_reshaped_as(reshaped, placed, heirs, make_state)
  reshaped
}

// The router that's used if none is given.
pub fn as_usual<Message>(_channel: Channel, _message: Message) -> Route { :as_usual }

// For each new process, the old ones that it takes over, with their states.
fn Snapshot.inheritances<State: Owned + Copy, Message: Owned>(
  self,
  topology: Topology,
  heirs: Map<Text, Text>,
) -> Map<Text, List<Inherited<State>>> fails ReshapeError {
  claim succeeds == @has_heirs_in(topology, heirs)
  claim if succeeds {
    every name in topology.processes { result.has(name) }
  }

  claim if succeeds {
    every name, states in result {
      identical(states, those_left_to(name, @states_in_order(), heirs))
    }
  }

  for name, _ in heirs {
    if not @topology.processes.has(name) { fail :unknown_old_process(name) }
  }

  old_states = @states_in_order()
  var inherited = empty_lists<Text, Inherited<State>>(topology.processes)
  for at, process in old_states {
    invariant every heir: Text { inherited.has(heir) == topology.processes.has(heir) }
    invariant every heir, states in inherited {
      identical(states, those_left_to(heir, old_states[..at], heirs))
    }

    edit states = inherited.get(heir_of(process.name, heirs)) else fail :missing_heir(process.name)
    states.push(process)
  }

  inherited
}

// A snapshot that was read may have its states and channels in any order, so go by its topology.
fn Snapshot.states_in_order<State: Owned + Copy, Message: Owned>(self) -> List<Inherited<State>> {
  claim result.size == @topology.processes.size
  claim every at, name in @topology.processes.keys() {
    result[at].name == name and identical(result[at].state, @states[name])
  }

  @topology.processes.keys().map(name => Inherited { name, state: @states[name] })
}

// A message, with its old channel and its new place.
data Move<Message> { channel: Channel, message: Message, to: Route }

// The messages for each new channel, and those handed to each new process.
type Placed<Message: Owned + Copy> {
  channels: Map<Channel, List<Message>>,
  handed: Map<Text, List<Handed<Message>>>,
  moves: ProofOnly<List<Move<Message>>> = proof_only([]),
}
  // Every move is to a place that's here, and each has just what was moved to it, in that order.
  claim every move in @moves {
    match move.to {
      :channel(new) => @channels.has(new)
      :process(name) => @handed.has(name)
      :as_usual => false
    }
  }
  claim every new, messages in @channels { identical(messages, put_on(new, @moves)) }
  claim every name, messages in @handed { identical(messages, handed_to(name, @moves)) }

// Returns false if there's no such new channel.
fn Placed.put(edit self, channel: Channel, message: Message, new: Channel) -> Bool {
  edit messages = @channels.get(new) else return false
  messages.push(message)
  @moves = proof_only(@moves + [Move { channel, message, to: :channel(new) }])
  true
}

// Returns false if there's no such process.
fn Placed.hand(edit self, channel: Channel, message: Message, name: Text) -> Bool {
  edit messages = @handed.get(name) else return false
  messages.push(Handed { channel, message })
  @moves = proof_only(@moves + [Move { channel, message, to: :process(name) }])
  true
}

fn Snapshot.place_messages<State: Owned, Message: Owned + Copy, E>(
  self,
  topology: Topology,
  heirs: Map<Text, Text>,
  router: fn(Channel, Message) -> Route fails E,
) -> Placed<Message> fails ReshapeError | E {
  claim if succeeds { result.is_for(topology) and @is_emptied_by(result.moves) }

  var placed = Placed<Message> {
    channels: empty_lists(topology.channels),
    handed: empty_lists(topology.processes),
  }

  var stranded = List<Stranded>()
  for channel in @topology.channels {
    invariant placed.is_for(topology)
    invariant if stranded.is_empty() {
      every other: Channel {
        identical(
          taken_from(other, placed.moves),
          if _rest.has(other) { [] } else { @in_flight_on(other) },
        )
      }
    }

    spec before = placed.moves
    usual = usual_channel(channel, heirs)
    in_flight = @channels[channel].in_flight
    var unplaced: Size = 0
    for at, message in in_flight {
      invariant placed.is_for(topology)
      invariant if stranded.is_empty() and unplaced == 0 {
        identical(taken_from(channel, placed.moves), in_flight[..at])
      }

      invariant every other: Channel {
        other == channel or identical(taken_from(other, placed.moves), taken_from(other, before))
      }

      match router(channel, message) {
        :as_usual => if not placed.put(channel, message, usual) { unplaced += 1 }
        :channel(chosen) => if not placed.put(channel, message, chosen) {
          fail ReshapeError.unknown_channel(chosen)
        }
        :process(name) => if not placed.hand(channel, message, name) {
          fail ReshapeError.unknown_process(name)
        }
      }
    }

    if unplaced > 0 { stranded.push(Stranded { channel, messages: unplaced }) }
  }

  if not stranded.is_empty() { fail ReshapeError.stranded(stranded) }
  placed
}

fn usual_channel(channel: Channel, heirs: Map<Text, Text>) -> Channel {
  Channel { ..channel, from: heir_of(channel.from, heirs), to: heir_of(channel.to, heirs) }
}

fn heir_of(name: Str, heirs: Map<Text, Text>) -> Str { heirs.get(name) else name }

fn empty_lists<K: Key + Owned + Copy, T: Owned>(keys: Set<K>) -> Map<K, List<T>> {
  claim every key: K { result.has(key) == keys.has(key) }
  claim every _, list in result { list.is_empty() }

  var lists = Map<K, List<T>>()
  for key in keys { lists[key] = [] }
  lists
}

// The claims above are written in these terms.

// Whether the new channels hold what was placed on them, and each new state was made from just what
// its process inherited and was handed.
spec fn Snapshot.is_reshaped_as<State: Owned + Copy, Message: Owned + Copy, E>(
  self,
  reshaped: Snapshot<State, Message>,
  placed: Placed<Message>,
  heirs: Map<Text, Text>,
  make_state: fn(Str, [Inherited<State>], [Handed<Message>]) -> State fails E,
) -> Bool {
  placed.is_for(reshaped.topology)
    and @is_emptied_by(placed.moves)
    and (every channel, traffic in reshaped.channels {
      identical(some(traffic.in_flight), placed.channels.get(channel))
    })
    and every name, state in reshaped.states {
      placed.handed.get(name) is some(handed)
        and make_state(name, those_left_to(name, @states_in_order(), heirs), handed) returns made
        and identical(state, made)
    }
}

// This is kept apart from heir_of, so that a slip there can't change the claims too.
spec fn successor(name: Text, heirs: Map<Text, Text>) -> Text {
  if heirs.has(name) { heirs[name] } else { name }
}

spec fn Snapshot.has_heirs_in(self, topology: Topology, heirs: Map<Text, Text>) -> Bool {
  (every name, _ in heirs { @topology.processes.has(name) })
    and every name in @topology.processes { topology.processes.has(successor(name, heirs)) }
}

spec fn those_left_to<State>(
  heir: Text,
  states: [Inherited<State>],
  heirs: Map<Text, Text>,
) -> [Inherited<State>] {
  states.filter(process => successor(process.name, heirs) == heir)
}

spec fn Placed.is_for(self, topology: Topology) -> Bool {
  (every channel: Channel { @channels.has(channel) == topology.channels.has(channel) })
    and every name: Text { @handed.has(name) == topology.processes.has(name) }
}

// Whether the moves take each channel's messages once each and in order, and no others.
spec fn Snapshot.is_emptied_by(self, moves: [Move<Message>]) -> Bool {
  every channel: Channel {
    identical(taken_from(channel, moves), @in_flight_on(channel))
  }
}

spec fn Snapshot.in_flight_on(self, channel: Channel) -> [Message] {
  @channels.get(channel)?.in_flight else []
}

spec fn taken_from<Message>(channel: Channel, moves: [Move<Message>]) -> [Message] {
  moves.flat_map(move => if move.channel == channel { [move.message] } else { [] })
}

spec fn put_on<Message>(new: Channel, moves: [Move<Message>]) -> [Message] {
  moves.flat_map(move => if move.to is :channel(to) and to == new { [move.message] } else { [] })
}

spec fn handed_to<Message>(name: Text, moves: [Move<Message>]) -> [Handed<Message>] {
  moves.flat_map(move => if move.to is :process(to) and to == name {
    [Handed { channel: move.channel, message: move.message }]
  } else {
    []
  })
}

// Wraps the channels of one process. It does no input or output, and never waits.
import ./topology { Channel, Topology, TopologyError }
import ./wire { Packet, Position, Run }

// Why a node refused to send or receive. It's left as it was.
pub type ChannelError =
  | unknown_channel(Channel)  // The node isn't at that end of such a channel.
  | wrong_run(Run)
  | repeated(Channel)  // The packet was received before.
  | early(Channel)     // Another that was sent before it hasn't been received.

ChannelError is Shown {
  fn text(self) -> Text {
    match self {
      :unknown_channel(channel) => "this process can't use the channel {channel} that way"
      :wrong_run(run) => "the packet is from another run, {run}"
      :repeated(channel) => "a packet on {channel} has already been received"
      :early(channel) => "a packet on {channel} arrived before one that was sent earlier"
    }
  }
}

// It's unique because a copy would give out the same positions again.
pub unique type Node<Message: Owned + Copy> {
  pub readonly name: Text,
  pub readonly run: Run,
  sent: Map<Channel, Size>,
  expected: Map<Channel, Position>,
  packets: List<Packet<Message>> = [],
}

pub fn Node.new(topology: Topology, name: Str, run: Run) -> Node<Message> fails TopologyError {
  if not topology.processes.has(name) { fail :unknown_process(name) }

  var sent = Map<Channel, Size>(), expected = Map<Channel, Position>()
  for channel in topology.channels {
    if channel.from == name { sent[channel] = 0 }
    if channel.to == name { expected[channel] = Position {} }
  }

  Node { name, run, sent, expected }
}

// Queues a message for take_packets.
pub fn Node.send(edit self, channel: Channel, take message: Message) fails ChannelError {
  edit count = @sent.get(channel) else fail :unknown_channel(channel)
  position = Position { messages: count }
  @packets.push(Packet { run: @run, channel, position, body: :message(message) })
  count += 1
}

// Returns the packet's message, or none if it's a marker.
pub fn Node.receive(edit self, take packet: Packet<Message>) -> Message? fails ChannelError {
  Packet { run, channel, position, body } = take packet
  if run != @run { fail :wrong_run(run) }
  edit expected = @expected.get(channel) else fail :unknown_channel(channel)
  check_turn(channel, position, expected)

  match take body {
    :message(message) => {
      expected.messages += 1
      message
    }
    :marker => {
      expected.markers += 1
      none
    }
  }
}

// Removes the packets that are waiting to go out. Carry each to the process packet.channel.to, and
// keep those of each channel in this order.
pub fn Node.take_packets(edit self) -> List<Packet<Message>> { replace(edit @packets, []) }

fn check_turn(channel: Channel, position: Position, expected: Position) fails ChannelError {
  if position.messages > expected.messages or position.markers > expected.markers {
    fail :early(channel)
  }

  if position != expected { fail :repeated(channel) }
}

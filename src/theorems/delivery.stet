// Every message that isn't taken back arrives, if the transport keeps its channel's order and loses
// nothing. The theorem in consistency.stet would also hold of nodes that dropped or refused them.
import ../node { Node }
import ../packet_lists {
  is_without, newest_message, only_on, seen_on_own_channel, unseen_on_other_channel,
}
import ../topology { Channel }
import ../wire { Packet, Run, SnapshotId }
import ./terms { Counts, Origin, blank_state }

pub type End = sender | receiver

// What one of the channel's two ends can do. Any packet at all may arrive on its other channels.
pub type Action =
  | send(channel: Channel, message: Int)
  | take_back(Channel)
  | start
  | give_up(Size)
  | receive_other(Packet<Int>)
  | take_packets
  | take_pieces

pub type Step = act(End, Action) | deliver_next

// The watched channel. Its wire has every packet that has been taken from the sender for it.
pub data Line {
  run: Run,
  restored_from: SnapshotId?,
  channel: Channel,
  reinjected: List<Int>,
  // This leaves out the messages that were taken back.
  sent: List<Int>,
  wire: List<Packet<Int>> = [],
  delivered: Size = 0,
  received: List<Int> = [],
}

// Takes any steps, and then delivers whatever is left.
pub fn run_channel(origin: Origin, run: Run, channel: Channel, steps: [Step]) -> Line {
  require origin.topology().channels.has(channel) and origin.allows(run)

  // Nothing is refused, and just the messages that weren't taken back arrive, starting with all
  // those that a restore put back.
  claim succeeds and result.received == result.sent
  claim succeeds and origin.in_flight(channel).is_prefix_of(result.received)

  var line = Line {
    run,
    restored_from: origin.snapshot_id(),
    channel,
    reinjected: origin.in_flight(channel),
    sent: origin.in_flight(channel),
  }

  // If the channel goes from a process to itself, these are one node.
  var nodes = Map<Text, Node<Counts, Int>>()
  nodes[channel.from] = origin.node(channel.from, run)
  nodes[channel.to] = origin.node(channel.to, run)

  for step in steps {
    invariant line.channel == channel and line.reinjected == origin.in_flight(channel)
    invariant line.explains_nodes(nodes)

    match step {
      :act(end, action) => {
        name = if end is :sender { channel.from } else { channel.to }
        act(edit nodes[name], action, edit line)
      }
      :deliver_next => if line.delivered < line.wire.size {
        deliver_next(edit nodes[channel.to], edit line)
      }
    }
  }

  act(edit nodes[channel.from], :take_packets, edit line)
  while line.delivered < line.wire.size {
    invariant line.channel == channel and line.reinjected == origin.in_flight(channel)
    invariant line.explains_nodes(nodes)
      and turn_after(line.wire, line.wire.size).0 == line.sent.size
    decreases line.wire.size - line.delivered

    deliver_next(edit nodes[channel.to], edit line)
  }

  line
}

fn act(edit node: Node<Counts, Int>, action: Action, edit line: Line) {
  proved require line.is_sound() and line.explains_node(node)
  claim succeeds and line.is_sound() and line.explains_node(node) and node.name == old node.name
  claim identical(line, Line { ..old line, sent: line.sent, wire: line.wire })
  claim action is :take_back(_) or (old line.sent).is_prefix_of(line.sent)
  claim (old line.wire).is_prefix_of(line.wire)
  claim node.name == line.channel.from or identical(line, old line)
  claim if action is :take_packets { node.packets().is_empty() }

  is_sender = node.name == line.channel.from
  spec before = node
  match action {
    :send(channel, message) => if is_sender and channel == line.channel {
      node.send(channel, message)
      line.sent.push(message)
    } else {
      node.send(channel, message) catch _ {}
    }
    :take_back(channel) => if is_sender and channel == line.channel {
      take_back(edit node, edit line)
    } else {
      take_back_other(edit node, channel, line)
    }
    :start => {
      node.start_snapshot(blank_state)
      proof if is_sender { markers_follow_on(line, before, node) }
    }
    :give_up(through) => node.abandon_through(through)
    :receive_other(packet) => if packet.channel != line.channel {
      _ = node.receive(packet, () => blank_state) catch _ { none }
    }
    :take_packets => {
      packets = node.take_packets()
      if is_sender {
        line.wire.append(packets.filter(packet => packet.channel == line.channel))
      }
    }
    :take_pieces => _ = node.take_pieces()
  }
}

data WrongMessage {}

fn take_back(edit node: Node<Counts, Int>, edit line: Line) {
  proved require line.is_sound() and line.explains_node(node) and node.name == line.channel.from
  claim succeeds and line.is_sound() and line.explains_node(node) and node.name == old node.name
  claim identical(line, Line { ..old line, sent: line.sent })

  spec before = node
  spec was = line
  message = node.take_back(line.channel) else return
  last_sent = line.sent.pop()
  proof if newest_message(before.packets(), line.channel) is some(at) {
    seen_on_own_channel(node.packets(), before.packets(), at, line.channel)
    rank = only_on(line.channel, before.packets()[..at]).size
    gap_is_closed(
      line,
      was,
      line.wire + node.packets_on(line.channel),
      line.wire + before.packets_on(line.channel),
      line.wire.size + rank,
    )
  }

  if last_sent != message { fail WrongMessage {} }
}

fn take_back_other(edit node: Node<Counts, Int>, channel: Channel, line: Line) {
  proved require line.explains_node(node)
  proved require node.name != line.channel.from or channel != line.channel
  claim line.explains_node(node) and node.name == old node.name

  spec before = node
  _ = (node.take_back(channel) catch _ { none }) else return
  proof if channel != line.channel and newest_message(before.packets(), channel) is some(at) {
    unseen_on_other_channel(node.packets(), before.packets(), at, line.channel)
  }
}

fn deliver_next(edit node: Node<Counts, Int>, edit line: Line) {
  proved require line.is_sound() and line.explains_node(node)
  proved require node.name == line.channel.to and line.delivered < line.wire.size
  claim succeeds and line.is_sound() and line.explains_node(node) and node.name == old node.name
  claim line.delivered == old line.delivered + 1
  claim identical(line, Line { ..old line, delivered: line.delivered, received: line.received })

  spec before = node
  spec was = line
  if node.receive(line.wire[line.delivered], () => blank_state) is some(message) {
    line.received.push(message)
  }

  proof if node.name == line.channel.from and node.marked != before.marked {
    markers_follow_on(was, before, node)
  }

  line.delivered += 1
}

// The invariant is that each packet, on the wire or still queued, follows on from the one before
// it.

// How many messages and markers come before the packet that follows the first `count` of these.
spec fn turn_after(packets: [Packet<Int>], count: Int) -> (Int, Int) {
  last = packets.get(count - 1) else return (0, 0)
  markers = if last.body is :marker { 1 } else { 0 }
  (last.position.messages + 1 - markers, last.position.markers + markers)
}

spec fn Line.explains_packets(self, packets: [Packet<Int>]) -> Bool {
  every i, packet in packets {
    (messages, markers) = turn_after(packets, i)
    packet.is_at(@run, @channel, messages, markers)
      and packet.restored_from == @restored_from
      and if packet.body is :message(message) { @sent.get(messages) == message }
  }
}

spec fn Line.is_sound(self) -> Bool {
  @delivered <= @wire.size
    and @explains_packets(@wire)
    and @reinjected.is_prefix_of(@sent)
    and @received.is_prefix_of(@sent)
    and @received.size == turn_after(@wire, @delivered).0
}

spec fn Line.explains_sender(self, node: Node<Counts, Int>) -> Bool {
  packets = @wire + node.packets_on(@channel)
  node.sent.get(@channel) == @sent.size
    and (node.reinjected.get(@channel) else 0) == @reinjected.size
    and @explains_packets(packets)
    and turn_after(packets, packets.size) == (@sent.size, node.marked)
}

spec fn Line.explains_receiver(self, node: Node<Counts, Int>) -> Bool {
  node.inlets.get(@channel) is some(inlet)
    and @delivered <= @wire.size
    and turn_after(@wire, @delivered) == (inlet.next.messages, inlet.next.markers)
}

spec fn Line.explains_node(self, node: Node<Counts, Int>) -> Bool {
  node.run == @run
    and node.restored_from == @restored_from
    and (node.name != @channel.from or @explains_sender(node))
    and (node.name != @channel.to or @explains_receiver(node))
}

spec fn Line.explains_nodes(self, nodes: Map<Text, Node<Counts, Int>>) -> Bool {
  @is_sound()
    and nodes.has(@channel.from)
    and nodes.has(@channel.to)
    and every name, node in nodes { node.name == name and @explains_node(node) }
}

// New markers follow on from what was queued for the watched channel.
proof fn markers_follow_on(line: Line, before: Node<Counts, Int>, node: Node<Counts, Int>) {
  require line.explains_sender(before) and before.run == line.run and node.run == line.run
  require node.restored_from == line.restored_from and identical(node.reinjected, before.reinjected)
  require identical(node.sent, before.sent) and node.has_queued_markers_since(before)
  claim line.explains_sender(node)

  added = only_on(line.channel, node.packets()[before.packets().size..])
  more_markers(line, line.wire + before.packets_on(line.channel), added)
}

proof fn more_markers(line: Line, packets: [Packet<Int>], markers: [Packet<Int>]) {
  spec turn = turn_after(packets, packets.size)

  require line.explains_packets(packets)
  require every at, packet in markers {
    packet.body is :marker
      and packet.restored_from == line.restored_from
      and packet.is_at(line.run, line.channel, turn.0, turn.1 + at)
  }

  claim line.explains_packets(packets + markers)
  claim turn_after(packets + markers, packets.size + markers.size)
    == (turn.0, turn.1 + markers.size)
}

// Without their last message, a channel's packets still follow on from each other.
proof fn gap_is_closed(
  line: Line,
  was: Line,
  packets: [Packet<Int>],
  before: [Packet<Int>],
  at: Int,
) {
  require was.explains_packets(before) and is_without(packets, before, at)
  require before[at].body is :message(_) and before[at].position.messages == was.sent.size - 1
  require every packet in before[at + 1..] { packet.body is :marker }
  require identical(line, Line { ..was, sent: line.sent }) and line.sent.is_prefix_of(was.sent)
  require line.sent.size == was.sent.size - 1
  claim line.explains_packets(packets)
  claim turn_after(packets, packets.size) == (line.sent.size, turn_after(before, before.size).1)
  claim every count in 0..=at { turn_after(before, count).0 <= line.sent.size }

  turns_only_rise(was, before, at)
}

proof fn turns_only_rise(line: Line, packets: [Packet<Int>], end: Int) {
  require line.explains_packets(packets) and 0 <= end <= packets.size
  claim every count in 0..=end { turn_after(packets, count).0 <= turn_after(packets, end).0 }

  if end > 0 { turns_only_rise(line, packets, end - 1) }
}

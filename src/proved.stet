// The main theorem, about a whole system of real nodes and a real collector. Nothing here is part
// of the package that users import.
//
// It watches any one channel and any one snapshot, so it holds for all of them. Each process's
// state is how many messages it has sent and received on that channel.
import ./collector { Collector }
import ./node { Node }
import ./snapshot { Snapshot }
import ./topology { Channel, Topology }
import ./wire { Packet, Piece, SnapshotNumber }

pub data Counts { sent: Size, received: Size }

// A step can pick any packet or piece that has been made so far, so the network may lose, delay,
// repeat, reorder or misroute them as it likes.
pub type Step =
  | send(name: Text, channel: Channel, message: Int)
  | start(name: Text)
  | deliver(name: Text, packet: Size)
  | carry(name: Text)
  | collect(piece: Size)
  | abandon(SnapshotNumber)

// What the processes at the two ends of the watched channel saw.
pub data History {
  channel: Channel,
  number: SnapshotNumber,
  sent: List<Int> = [],
  received: List<Int> = [],
  sent_at_cut: Size? = none,
  received_at_cut: Size? = none,
}

pub data Outcome { history: History, snapshot: Snapshot<Counts, Int>? }

pub fn run_system(
  topology: Topology,
  channel: Channel,
  number: SnapshotNumber,
  steps: [Step],
) -> Outcome {
  require topology.channels.has(channel)

  // Messages arrive once each, and in order.
  claim result.history.received.is_prefix_of(result.history.sent)
  claim if result.snapshot is some(snapshot) {
    is_consistent(snapshot, channel, result.history.sent)
  }

  var history = History { channel, number }, found: Snapshot<Counts, Int>? = none
  var nodes = Map<Text, Node<Counts, Int>>(), collector = Collector<Counts, Int>.new(topology, 1)
  var packets = List<Packet<Int>>(), pieces = List<Piece<Counts, Int>>()
  for name in topology.processes {
    invariant every _, node in nodes { history.explains_node(node) }

    nodes[name] = Node<Counts, Int>.new(topology, name, 1) catch _ { panic("it's in the topology") }
  }

  for step in steps {
    // The prover can find some of these itself, but together they're the whole argument.
    invariant history.channel == channel and history.number == number and history.is_sound()
    invariant every key, node in nodes { node.name == key and history.explains_node(node) }
    invariant every packet in packets { history.explains_packet(packet) }
    invariant every piece in pieces { history.explains_piece(piece) }
    invariant history.explains_collector(collector) and collector.topology.channels.has(channel)
    invariant if found is some(snapshot) { is_consistent(snapshot, channel, history.sent) }

    match step {
      :send(name, on, message) => if edit nodes.get(name) is some(node) {
        send(edit node, on, message, edit history)
      }
      :start(name) => if edit nodes.get(name) is some(node) { start(edit node, edit history) }
      :deliver(name, at) => if edit nodes.get(name) is some(node) and at < packets.size {
        deliver(edit node, packets[at], edit history)
      }
      :carry(name) => if edit nodes.get(name) is some(node) {
        carry(edit node, edit packets, edit pieces, history)
      }
      :collect(at) => if at < pieces.size
          and collect(edit collector, pieces[at], history) is some(snapshot) {
        found = snapshot
      }
      :abandon(through) => collector.abandon_through(through)
    }
  }

  Outcome { history, snapshot: found }
}

// By the two ends' own states, nothing was received that wasn't sent, and the messages in flight
// are the rest of those that were sent, once each and in order.
spec fn is_consistent(snapshot: Snapshot<Counts, Int>, channel: Channel, sent: [Int]) -> Bool {
  snapshot.states.get(channel.from) is some(sender)
    and snapshot.states.get(channel.to) is some(receiver)
    and snapshot.channels.get(channel) is some(traffic)
    and receiver.received <= sender.sent <= sent.size
    and traffic.in_flight == sent[receiver.received..sender.sent]
}

// These use a node as a process would, and write down what happens on the watched channel.

fn send(edit node: Node<Counts, Int>, channel: Channel, message: Int, edit history: History) {
  proved require history.is_sound() and history.explains_node(node)
  claim history.is_sound() and history.explains_node(node) and node.name == old node.name
  claim history.follows(old history, node.name)

  node.send(channel, message) catch _ { return }
  if channel == history.channel { history.sent.push(message) }
}

fn start(edit node: Node<Counts, Int>, edit history: History) {
  proved require history.is_sound() and history.explains_node(node)
  claim history.is_sound() and history.explains_node(node) and node.name == old node.name
  claim history.follows(old history, node.name)

  number = node.start_snapshot(history.state_of(node.name))
  if number == history.number { history.note_cut(node.name) }
}

fn deliver(edit node: Node<Counts, Int>, packet: Packet<Int>, edit history: History) {
  proved require history.is_sound()
    and history.explains_node(node)
    and history.explains_packet(packet)
  claim history.is_sound() and history.explains_node(node) and node.name == old node.name
  claim history.follows(old history, node.name)

  state = history.state_of(node.name)
  was_before_cut = node.recorded < history.number
  delivered = node.receive(packet, () => state) catch _ { return }
  if was_before_cut and node.recorded == history.number { history.note_cut(node.name) }
  if delivered is some(message) and packet.channel == history.channel {
    history.received.push(message)
  }
}

fn carry(
  edit node: Node<Counts, Int>,
  edit packets: List<Packet<Int>>,
  edit pieces: List<Piece<Counts, Int>>,
  history: History,
) {
  proved require history.explains_node(node)
  proved require every packet in packets { history.explains_packet(packet) }
  proved require every piece in pieces { history.explains_piece(piece) }
  claim history.explains_node(node) and node.name == old node.name
  claim every packet in packets { history.explains_packet(packet) }
  claim every piece in pieces { history.explains_piece(piece) }

  packets.append(node.take_packets())
  pieces.append(node.take_pieces())
}

fn collect(
  edit collector: Collector<Counts, Int>,
  piece: Piece<Counts, Int>,
  history: History,
) -> Snapshot<Counts, Int>? {
  proved require history.explains_collector(collector) and history.explains_piece(piece)
  proved require collector.topology.channels.has(history.channel)
  claim history.explains_collector(collector) and collector.topology.channels.has(history.channel)
  claim if result is some(snapshot) { is_consistent(snapshot, history.channel, history.sent) }

  snapshot = try (collector.add(piece) catch _ { return none })
  if snapshot.number == history.number { snapshot } else { none }
}

// A process knows only about its own end of the channel.
fn History.state_of(self, name: Str) -> Counts {
  Counts {
    sent: if name == @channel.from { @sent.size } else { 0 },
    received: if name == @channel.to { @received.size } else { 0 },
  }
}

fn History.note_cut(edit self, name: Str) {
  if name == @channel.from { @sent_at_cut = @sent.size }
  if name == @channel.to { @received_at_cut = @received.size }
}

// The invariant is that the history explains all that there is in the system.

spec fn History.is_sound(self) -> Bool { @received.is_prefix_of(@sent) }

// The history only grows, and only at the end of the channel where the named process is.
spec fn History.follows(self, before: History, name: Str) -> Bool {
  @channel == before.channel
    and @number == before.number
    and before.sent.is_prefix_of(@sent)
    and (before.sent_at_cut is none or @sent_at_cut == before.sent_at_cut)
    and (before.received_at_cut is none or @received_at_cut == before.received_at_cut)
    and (name == @channel.from or (@sent == before.sent and @sent_at_cut == before.sent_at_cut))
    and (name == @channel.to
      or (@received == before.received and @received_at_cut == before.received_at_cut))
}

spec fn History.explains_packet(self, packet: Packet<Int>) -> Bool {
  packet.channel != @channel or match packet.body {
    :message(message) =>
      packet.position.messages < @sent.size and @sent[packet.position.messages] == message
    :marker => packet.position.markers + 1 != @number or @sent_at_cut == packet.position.messages
  }
}

spec fn History.explains_state(self, name: Str, state: Counts) -> Bool {
  (name != @channel.from or @sent_at_cut == state.sent)
    and (name != @channel.to or @received_at_cut == state.received)
}

spec fn History.explains_in_flight(self, in_flight: [Int]) -> Bool {
  @received_at_cut is some(first)
    and @sent_at_cut is some(end)
    and first <= end <= @sent.size
    and in_flight == @sent[first..end]
}

spec fn History.explains_piece(self, piece: Piece<Counts, Int>) -> Bool {
  piece.number != @number or match piece.report {
    :process(report) => @explains_state(report.name, report.state)
    :channel(report) => report.channel != @channel or @explains_in_flight(report.in_flight)
  }
}

spec fn History.explains_collector(self, collector: Collector<Counts, Int>) -> Bool {
  (if collector.process(@number, @channel.from) is some(report) {
    @explains_state(@channel.from, report.state)
  })
    and (if collector.process(@number, @channel.to) is some(report) {
      @explains_state(@channel.to, report.state)
    })
    and if collector.in_flight(@number, @channel) is some(messages) {
      @explains_in_flight(messages)
    }
}

spec fn History.explains_node(self, node: Node<Counts, Int>) -> Bool {
  @explains_sender(node)
    and @explains_receiver(node)
    and (every packet in node.packets { @explains_packet(packet) })
    and every piece in node.pieces { @explains_piece(piece) }
}

spec fn History.explains_sender(self, node: Node<Counts, Int>) -> Bool {
  count = node.sent.get(@channel) else return node.name != @channel.from
  node.name == @channel.from
    and count == @sent.size
    and (@sent_at_cut is none) == (node.recorded < @number)
}

spec fn History.explains_receiver(self, node: Node<Counts, Int>) -> Bool {
  inlet = node.inlets.get(@channel) else return node.name != @channel.to
  node.name == @channel.to
    and inlet.next.messages == @received.size
    and inlet.log == @received[@received.size - inlet.log.size..]
    and (@received_at_cut is none) == (node.recorded < @number)
    and if inlet.next.markers < @number <= node.recorded {
      @received_at_cut == inlet.cuts[@number - inlet.next.markers - 1]
    }
}

// Every snapshot is consistent, in a whole system of real nodes and a real collector, whatever the
// network does.
//
// It watches any one channel and any one snapshot, so it holds for all of them. The channel needn't
// be in the topology, since a Mismatch can name one that isn't.
import ../collector { Collector }
import ../node { Node }
import ../reports { Mismatch }
import ../snapshot { Snapshot }
import ../topology { Channel, Topology }
import ../wire { Packet, Piece, ProcessReport, Run, SnapshotNumber }
import ./terms { Counts, Origin }

// A step can pick any packet or piece that has been made so far, so the network may lose, delay,
// repeat, reorder or misroute them as it likes. It may also have any packet or piece of another
// run.
pub type Step =
  | send(name: Text, channel: Channel, message: Int)
  | take_back(name: Text, channel: Channel)
  | start(name: Text)
  | give_up(name: Text, through: Size)
  | deliver(name: Text, packet: Size)
  | deliver_while_busy(name: Text, packet: Size)  // The process can't supply its state just now.
  | carry(name: Text)
  | collect(piece: Size)
  | abandon(Size)
  | stray_packet(Packet<Int>)
  | stray_piece(Piece<Counts, Int>)

// What the processes at the two ends of the watched channel saw. An end's cut is where it sent the
// watched snapshot's markers, even if it had given that up.
pub data History {
  run: Run,
  channel: Channel,
  is_in_topology: Bool,
  number: SnapshotNumber,
  reinjected: List<Int>,
  // This leaves out the messages that were taken back.
  sent: List<Int>,
  // How many of those have left the sender's node.
  carried: Size = 0,
  received: List<Int> = [],
  sent_at_cut: Size? = none,
  received_at_cut: Size? = none,
  // The pieces of the watched snapshot that the sender has yet to make.
  is_state_owed: Bool = true,
  channels_owed: Set<Channel>,
  // Whether the sender gave that snapshot up while it still owed any.
  is_spoiled: Bool = false,
}

// What became of the watched snapshot. It's `mismatched` if the watched channel was blamed.
pub type Verdict = pending | complete(Snapshot<Counts, Int>) | mismatched

pub data Outcome { history: History, verdict: Verdict }

pub fn run_system(
  origin: Origin,
  run: Run,
  channel: Channel,
  number: SnapshotNumber,
  steps: [Step],
) -> Outcome {
  require origin.allows(run)

  // Messages arrive once each and in order, starting with those that a restore put back. One that
  // was taken back never does.
  claim result.history.received.is_prefix_of(result.history.sent)
  claim origin.in_flight(channel).is_prefix_of(result.history.sent)
  claim if result.verdict is :complete(snapshot) and origin.topology().channels.has(channel) {
    is_consistent(snapshot, channel, result.history.sent)
  }

  // The pieces that real nodes make always fit together.
  claim result.verdict is not :mismatched

  topology = origin.topology()
  is_in_topology = topology.channels.has(channel)
  var history = History {
    run,
    channel,
    is_in_topology,
    number,
    reinjected: origin.in_flight(channel),
    sent: origin.in_flight(channel),
    channels_owed: channels_into(channel.from, topology),
  }

  var verdict = Verdict.pending
  var nodes = Map<Text, Node<Counts, Int>>(), collector = Collector<Counts, Int>.new(topology, run)
  var packets = List<Packet<Int>>(), pieces = List<Piece<Counts, Int>>()
  for name in topology.processes {
    invariant every key, node in nodes { node.name == key and history.explains_node(node) }

    nodes[name] = origin.node(name, run) catch _ { panic("it's in the topology") }
  }

  for step in steps {
    // The prover can find some of these itself, but together they're the whole argument.
    invariant history.channel == channel and history.number == number and history.is_sound()
    invariant history.run == run and history.is_in_topology == is_in_topology
    invariant history.reinjected == origin.in_flight(channel)
    invariant every key, node in nodes { node.name == key and history.explains_node(node) }
    invariant every packet in packets { history.explains_carried(packet) }
    invariant every piece in pieces { history.explains_piece(piece) }
    invariant history.explains_collector(collector)
    invariant history.explains_verdict(verdict)

    match step {
      :send(name, on, message) => if edit nodes.get(name) is some(node) {
        send(edit node, on, message, edit history)
      }
      :take_back(name, on) => if edit nodes.get(name) is some(node) {
        _ = take_back(edit node, on, edit history)
      }
      :start(name) => if edit nodes.get(name) is some(node) { start(edit node, edit history) }
      :give_up(name, through) => if edit nodes.get(name) is some(node) {
        give_up(edit node, through, edit history)
      }
      :deliver(name, at) => if edit nodes.get(name) is some(node) and at < packets.size {
        deliver(edit node, packets[at], edit history, is_busy: false)
      }
      :deliver_while_busy(name, at) => if edit nodes.get(name) is some(node) and at < packets.size {
        deliver(edit node, packets[at], edit history, is_busy: true)
      }
      :carry(name) => if edit nodes.get(name) is some(node) {
        carry(edit node, edit packets, edit pieces, edit history)
      }
      :collect(at) => if at < pieces.size
          and collect(edit collector, pieces[at], history) is some(reached) {
        verdict = reached
      }
      :abandon(through) => collector.abandon_through(through)
      :stray_packet(packet) => if packet.run != run { packets.push(packet) }
      :stray_piece(piece) => if piece.run != run { pieces.push(piece) }
    }
  }

  Outcome { history, verdict }
}

// By the two ends' own states, nothing was received that wasn't sent, and the messages in flight
// are the rest of those that were sent, once each and in order. The channel's counts say the same.
spec fn is_consistent(snapshot: Snapshot<Counts, Int>, channel: Channel, sent: [Int]) -> Bool {
  snapshot.states.get(channel.from) is some(sender)
    and snapshot.states.get(channel.to) is some(receiver)
    and snapshot.channels.get(channel) is some(traffic)
    and receiver.received <= sender.sent <= sent.size
    and traffic.in_flight == sent[receiver.received..sender.sent]
    and traffic.sent == sender.sent
    and traffic.received == receiver.received
}

fn channels_into(name: Str, topology: Topology) -> Set<Channel> {
  claim every channel: Channel {
    result.has(channel) == (topology.channels.has(channel) and channel.to == name)
  }

  var channels = copy topology.channels
  channels.retain(channel => channel.to == name)
  channels
}

// These use a node as a process would, and write down what happens on the watched channel.

fn send(edit node: Node<Counts, Int>, channel: Channel, message: Int, edit history: History) {
  proved require history.is_sound() and history.explains_node(node)
  claim history.is_sound() and history.explains_node(node) and node.name == old node.name
  claim history.follows(old history, node.name)

  node.send(channel, message) catch _ { return }
  if channel == history.channel { history.sent.push(message) }
}

fn take_back(edit node: Node<Counts, Int>, channel: Channel, edit history: History) -> Int? {
  proved require history.is_sound() and history.explains_node(node)
  claim history.is_sound() and history.explains_node(node) and node.name == old node.name
  claim identical(history, History { ..old history, sent: history.sent })

  // The message that's struck from the history is the one that the node gave back.
  claim if result is some(message) and channel == history.channel {
    history.is_sender(node.name) and old history.sent == history.sent + [message]
  } else {
    history.sent == old history.sent
  }

  message = try (node.take_back(channel) catch _ { none })
  if channel == history.channel { history.sent.pop() }
  message
}

fn start(edit node: Node<Counts, Int>, edit history: History) {
  proved require history.is_sound() and history.explains_node(node)
  claim history.is_sound() and history.explains_node(node) and node.name == old node.name
  claim history.follows(old history, node.name)

  was_before_cut = node.marked < history.number
  node.start_snapshot(history.state_of(node.name))
  if was_before_cut and node.marked >= history.number { history.note_cut(node) }
}

fn give_up(edit node: Node<Counts, Int>, through: Size, edit history: History) {
  proved require history.is_sound() and history.explains_node(node)
  claim history.is_sound() and history.explains_node(node) and node.name == old node.name
  claim history.follows(old history, node.name)

  spec was_finished = node.has_finished(history.number)
  node.abandon_through(through)
  prove if was_finished and through >= history.number { node.abandoned_too_late >= history.number }
  if history.is_sender(node.name) and through >= history.number and history.is_piece_owed() {
    history.is_spoiled = true
  }
}

data Busy {}

fn deliver(
  edit node: Node<Counts, Int>,
  packet: Packet<Int>,
  edit history: History,
  is_busy: Bool,
) {
  proved require history.is_sound()
    and history.explains_node(node)
    and history.explains_carried(packet)
  claim history.is_sound() and history.explains_node(node) and node.name == old node.name
  claim history.follows(old history, node.name)

  state = history.state_of(node.name)
  was_before_cut = node.marked < history.number
  delivered = node.receive(packet, () => if is_busy { fail Busy {} } else { state }) catch _ {
    return
  }

  if was_before_cut and node.marked == history.number { history.note_cut(node) }
  if packet.body is :marker
      and packet.position.markers + 1 == history.number
      and node.abandoned < history.number {
    history.channels_owed.swap_remove(packet.channel)
  }

  if delivered is some(message) and packet.channel == history.channel {
    history.received.push(message)
  }
}

fn carry(
  edit node: Node<Counts, Int>,
  edit packets: List<Packet<Int>>,
  edit pieces: List<Piece<Counts, Int>>,
  edit history: History,
) {
  proved require history.is_sound() and history.explains_node(node)
  proved require every packet in packets { history.explains_carried(packet) }
  proved require every piece in pieces { history.explains_piece(piece) }
  claim history.is_sound() and history.explains_node(node) and node.name == old node.name
  claim history.follows(old history, node.name)
  claim every packet in packets { history.explains_carried(packet) }
  claim every piece in pieces { history.explains_piece(piece) }

  packets.append(node.take_packets())
  pieces.append(node.take_pieces())
  if history.is_sender(node.name) { history.carried = history.sent.size }
}

fn collect(
  edit collector: Collector<Counts, Int>,
  piece: Piece<Counts, Int>,
  history: History,
) -> Verdict? {
  proved require history.is_sound()
  proved require history.explains_collector(collector) and history.explains_piece(piece)
  claim history.explains_collector(collector)
  claim if result is some(verdict) { history.explains_verdict(verdict) }

  prove if history.channels_owed.keys().first() is some(owed) {
    collector.topology.channels.has(owed) and collector.in_flight(history.number, owed) is none
  }

  completed = collector.add(piece) catch problem {
    is_blamed = problem is Mismatch(mismatch) and mismatch.channel == history.channel
    return if is_blamed and piece.number == history.number { :mismatched } else { none }
  }

  snapshot = try completed
  if snapshot.number == history.number { :complete(snapshot) } else { none }
}

fn History.is_sender(self, name: Str) -> Bool { @is_in_topology and name == @channel.from }

fn History.is_receiver(self, name: Str) -> Bool { @is_in_topology and name == @channel.to }

// A process knows only about its own end of the channel.
fn History.state_of(self, name: Str) -> Counts {
  Counts {
    sent: if @is_sender(name) { @sent.size } else { 0 },
    received: if @is_receiver(name) { @received.size } else { 0 },
  }
}

fn History.note_cut(edit self, node: Node<Counts, Int>) {
  if @is_sender(node.name) { @sent_at_cut = @sent.size }
  if @is_sender(node.name) and node.recorded == @number { @is_state_owed = false }
  if @is_receiver(node.name) { @received_at_cut = @received.size }
}

fn History.is_piece_owed(self) -> Bool { @is_state_owed or not @channels_owed.is_empty() }

// The invariant is that the history explains all that there is in the system.

// Taking back can only reach behind the sender's cut if the snapshot is spoiled. Its pieces may
// then disagree, but one of them stays owed, so they're never put together.
spec fn History.is_sound(self) -> Bool {
  @received.is_prefix_of(@sent)
    and @reinjected.is_prefix_of(@sent)
    and @received.size <= @carried <= @sent.size
    and (every owed in @channels_owed { owed.to == @channel.from })
    and if @is_spoiled {
      @is_in_topology and @is_piece_owed()
    } else {
      (@sent_at_cut else 0) <= @sent.size
    }
}

// Apart from taking back, the history only grows, and only at the end of the channel where the
// named process is.
spec fn History.follows(self, before: History, name: Str) -> Bool {
  @run == before.run
    and @channel == before.channel
    and @is_in_topology == before.is_in_topology
    and @number == before.number
    and @reinjected == before.reinjected
    and before.sent.is_prefix_of(@sent)
    and before.carried <= @carried
    and (before.is_state_owed or not @is_state_owed)
    and (every owed in @channels_owed { before.channels_owed.has(owed) })
    and (before.is_piece_owed() or not @is_piece_owed())
    and (@is_spoiled or not before.is_spoiled)
    and (before.sent_at_cut is none or @sent_at_cut == before.sent_at_cut)
    and (before.received_at_cut is none or @received_at_cut == before.received_at_cut)
    and (name == @channel.from or identical(self, History {
      ..before,
      received: @received,
      received_at_cut: @received_at_cut,
    }))
    and (name == @channel.to
      or (@received == before.received and @received_at_cut == before.received_at_cut))
}

spec fn History.explains_packet(self, packet: Packet<Int>) -> Bool {
  packet.run != @run or packet.channel != @channel or match packet.body {
    :message(message) => packet.position.messages < @sent.size
      and @sent[packet.position.messages] == message
      and (packet.position.markers < @number
        or @is_spoiled
        or (@sent_at_cut is some(cut) and cut <= packet.position.messages))
    :marker => packet.position.markers + 1 != @number
      or @is_spoiled
      or @sent_at_cut == packet.position.messages
  }
}

spec fn History.explains_carried(self, packet: Packet<Int>) -> Bool {
  @explains_packet(packet)
    and if packet.run == @run and packet.is_message_on(@channel) {
      packet.position.messages < @carried
    }
}

spec fn History.explains_queued(self, packet: Packet<Int>) -> Bool {
  @explains_packet(packet)
    and if packet.is_message_on(@channel) { packet.position.messages >= @carried }
}

spec fn History.explains_report(self, name: Str, report: ProcessReport<Counts>) -> Bool {
  (if @is_sender(name) {
    not @is_state_owed
      and @sent_at_cut == report.state.sent
      and report.sent.get(@channel) == report.state.sent
  } else {
    not report.sent.has(@channel)
  })
    and if @is_receiver(name) {
      @received_at_cut == report.state.received
        and report.received.get(@channel) == report.state.received
    } else {
      not report.received.has(@channel)
    }
}

spec fn History.explains_in_flight(self, in_flight: [Int]) -> Bool {
  if @is_spoiled { return true }
  @received_at_cut is some(first)
    and @sent_at_cut is some(end)
    and first <= end <= @sent.size
    and in_flight == @sent[first..end]
}

spec fn History.explains_piece(self, piece: Piece<Counts, Int>) -> Bool {
  piece.run != @run or piece.number != @number or match piece.report {
    :process(report) => @explains_report(report.name, report)
    :channel(report) => not @channels_owed.has(report.channel)
      and (report.channel != @channel or @explains_in_flight(report.in_flight))
  }
}

spec fn History.explains_collector(self, collector: Collector<Counts, Int>) -> Bool {
  collector.run == @run
    and collector.topology.channels.has(@channel) == @is_in_topology
    and (every owed in @channels_owed {
      collector.topology.channels.has(owed) and collector.in_flight(@number, owed) is none
    })
    and (every name: Text {
      if collector.process(@number, name) is some(report) { @explains_report(name, report) }
    })
    and if collector.in_flight(@number, @channel) is some(messages) {
      @explains_in_flight(messages)
    }
}

spec fn History.explains_verdict(self, verdict: Verdict) -> Bool {
  match verdict {
    :pending => true
    :complete(snapshot) => not @is_in_topology
      or (not @is_piece_owed()
        and is_consistent(snapshot, @channel, @sent)
        and @sent_at_cut == snapshot.channels[@channel].sent)
    :mismatched => false
  }
}

spec fn History.explains_node(self, node: Node<Counts, Int>) -> Bool {
  opaque
  node.run == @run
    and @explains_sender(node)
    and @explains_receiver(node)
    and (every packet in node.packets() { @explains_queued(packet) })
    and (every incoming, _ in node.inlets { incoming.to == node.name })
    and every piece in node.pieces { @explains_piece(piece) }
}

spec fn History.explains_sender(self, node: Node<Counts, Int>) -> Bool {
  count = node.sent.get(@channel) else return not @is_sender(node.name)
  @is_sender(node.name)
    and count == @sent.size
    and (@sent_at_cut is none) == (node.marked < @number)
    and (node.reinjected.get(@channel) else 0) == @reinjected.size
    and (@is_state_owed or node.recorded >= @number)
    and (every incoming, inlet in node.inlets {
      @channels_owed.has(incoming) or inlet.next.markers >= @number
    })
    and if node.abandoned < @number {
      not @is_spoiled
    } else {
      @is_spoiled or node.abandoned_too_late >= @number
    }
}

spec fn History.explains_receiver(self, node: Node<Counts, Int>) -> Bool {
  inlet = node.inlets.get(@channel) else return not @is_receiver(node.name)
  @is_receiver(node.name)
    and inlet.next.messages == @received.size
    and inlet.log.items() == @received[@received.size - inlet.log.size..]
    and (@received_at_cut is none) == (node.marked < @number)
    and if max(inlet.next.markers, node.abandoned) < @number <= node.recorded {
      @received_at_cut == inlet.cuts[@number - max(inlet.next.markers, node.abandoned) - 1]
    }
}

// What one process does leaves the others' nodes explained.

proof fn others_follow(history: History, before: History, name: Str, node: Node<Counts, Int>) {
  about history.follows(before, name), before.explains_node(node)
  claim if history.follows(before, name) and before.explains_node(node) and node.name != name {
    history.explains_node(node)
  }
}

proof fn others_ignore_take_back(history: History, before: History, node: Node<Counts, Int>) {
  about history.explains_node(node), before.explains_node(node)
  claim if identical(history, History { ..before, sent: history.sent })
      and history.sent.is_prefix_of(before.sent)
      and history.is_sound()
      and before.explains_node(node)
      and node.name != history.channel.from {
    history.explains_node(node)
  }
}

// The terms in which a node's claims are written, and a lemma about them. Nothing here runs.
part of node

internal spec fn Node.packets(self) -> [Packet<Message>] { @outbox.packets() }

internal spec fn Node.is_new(self, topology: Topology, name: Str, run: Run) -> Bool {
  @name == name
    and @run == run
    and @restored_from is none
    and @reinjected.is_empty()
    and @packets().is_empty()
    and (every _, count in @sent { count == 0 })
    and @has_only_sent(topology)
}

spec fn Node.is_restored_from(self, snapshot: Snapshot<State, Message>) -> Bool {
  @restored_from is some(id)
    and id.run == snapshot.run
    and id.number == snapshot.number
    and id.revision == snapshot.revision
}

// Whether it has its own channels of the topology, and hasn't received or recorded anything.
spec fn Node.has_only_sent(self, topology: Topology) -> Bool {
  @recorded == 0
    and @abandoned == 0
    and @pieces.is_empty()
    and (every _, inlet in @inlets { inlet.next == Position {} })
    and every channel: Channel {
      @sent.has(channel) == (topology.channels.has(channel) and channel.from == @name)
        and @inlets.has(channel) == (topology.channels.has(channel) and channel.to == @name)
    }
}

// Whether, besides that, each of its packets is a message that was in flight, at its own position.
spec fn Node.has_only_reinjected(self, snapshot: Snapshot<State, Message>) -> Bool {
  @has_only_sent(snapshot.topology) and every packet in @packets() {
    packet.run == @run
      and packet.position.markers == 0
      and packet.body is :message(message)
      and snapshot.channels.get(packet.channel) is some(traffic)
      and identical(traffic.in_flight.get(packet.position.messages), some(message))
  }
}

internal spec fn Node.packets_on(self, channel: Channel) -> [Packet<Message>] {
  only_on(channel, @packets())
}

spec fn Node.has_sent(self, packet: Packet<Message>) -> Bool {
  packet.run == @run
    and packet.position.markers <= @marked
    and @sent.get(packet.channel) is some(count)
    and (packet.body is :marker or packet.position.messages < count)
}

// Whether a restore put this message back, or a snapshot that may complete has counted it as sent.
spec fn Node.must_deliver(self, packet: Packet<Message>) -> Bool {
  (@reinjected.get(packet.channel) is some(count) and packet.position.messages < count)
    or packet.position.markers < @newest_viable()
}

// Whether it has made all of its pieces of a snapshot, and hasn't given that up.
internal spec fn Node.has_finished(self, number: Int) -> Bool {
  @abandoned < number <= @recorded and every _, inlet in @inlets { inlet.next.markers >= number }
}

// Whether every position that it has given out is still queued, in order.
spec fn Node.has_queued_from_zero(self) -> Bool {
  every channel, count in @sent {
    @packets_on(channel).size == count
      and every at, packet in @packets_on(channel) { packet.position.messages == at }
  }
}

// The messages for one channel that take_packets would return, in order.
spec fn Node.queued_on(self, channel: Channel) -> [Message] {
  @packets().flat_map(packet => if packet.channel == channel and packet.body is :message(message) {
    [message]
  } else {
    []
  })
}

// Whether the only packets that have been added are one marker for each outgoing channel.
spec fn Node.has_queued_one_marker_each(self, before: Node<State, Message>) -> Bool {
  @packets().size == before.packets().size + @sent.size
    and identical(@packets()[..before.packets().size], before.packets())
    and every at, entry in @sent.entry_list() {
      packet = @packets()[before.packets().size + at]
      packet.body is :marker and packet.is_at(@run, entry.key, entry.value, before.marked)
    }
}

// Whether the only packets that have been added are the markers that each outgoing channel was due,
// in order.
internal spec fn Node.has_queued_markers_since(self, before: Node<State, Message>) -> Bool {
  before.marked <= @marked
    and before.packets().is_prefix_of(@packets())
    and (every packet in @packets()[before.packets().size..] {
      packet.body is :marker
        and packet.run == @run
        and @sent.get(packet.channel) == packet.position.messages
        and before.marked <= packet.position.markers < @marked
    })
    and every channel, count in @sent {
      added = only_on(channel, @packets()[before.packets().size..])
      added.size == @marked - before.marked and every at, packet in added {
        packet.body is :marker and packet.is_at(@run, channel, count, before.marked + at)
      }
    }
}

// Whether this is the process's piece of its latest snapshot, with its channels' present counts.
spec fn Node.is_reported_by(self, piece: Piece<State, Message>) -> Bool {
  piece.run == @run
    and piece.number == @recorded
    and piece.report is :process(report)
    and report.name == @name
    and identical(report.sent, @sent)
    and (every channel, _ in report.received { @inlets.has(channel) })
    and every channel, inlet in @inlets { report.received.get(channel) == inlet.next.messages }
}

// Whether this is the very next packet on one of the node's incoming channels, from a sender that
// began as it did.
spec fn Node.expects(self, packet: Packet<Message>) -> Bool {
  packet.run == @run
    and packet.restored_from == @restored_from
    and @inlets.get(packet.channel) is some(inlet)
    and inlet.next == packet.position
}

// Whether it's now the turn of the packet that was sent after this one.
spec fn Node.has_moved_past(self, packet: Packet<Message>) -> Bool {
  inlet = @inlets.get(packet.channel) else return false
  markers = if packet.body is :marker { 1 } else { 0 }
  inlet.next.markers == packet.position.markers + markers
    and inlet.next.messages == packet.position.messages + 1 - markers
}

// One more marker for each outgoing channel follows on from those that were queued already.
proof fn one_more_round<State: Owned, Message: Owned + Copy>(
  first: Node<State, Message>,
  before: Node<State, Message>,
  node: Node<State, Message>,
) {
  require before.has_queued_markers_since(first) and node.has_queued_one_marker_each(before)
  require node.run == before.run and identical(node.sent, before.sent)
  require node.marked == before.marked + 1
  claim node.has_queued_markers_since(first)

  round = node.packets()[before.packets().size..]
  prove every channel, count in node.sent {
    on_channel = only_on(channel, round)
    on_channel.size == 1
      and on_channel[0].body is :marker
      and on_channel[0].is_at(node.run, channel, count, before.marked)
  } by {
    if node.sent.entry_list().find_where(entry => entry.key == channel) is some(at) {
      only_one_on(channel, round, at)
    }
  }
}

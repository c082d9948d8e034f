// Wraps the channels of one process. It does no input or output, and never waits.
import ./inlet { Inlet }
import ./outbox { Outbox }
import ./packet_lists {
  is_in_marker_order, is_numbered_up_to, is_without, newest_message, no_gap_is_left, only_on,
  only_one_on,
}
import ./snapshot { Snapshot }
import ./topology { Channel, Topology, TopologyError }
import ./wire {
  ChannelReport, Packet, Piece, Position, ProcessReport, Run, SnapshotId, SnapshotNumber,
}

part node_terms

// Why a node refused to send, take back or receive. It's left as it was.
pub type ChannelError =
  | unknown_channel(Channel)  // The node isn't at that end of such a channel.
  | wrong_run(Run)
  | mixed_restore(Channel)  // Its ends aren't both new, or both restored from the same snapshot.
  | repeated(Channel)       // The packet was received before.
  | early(Channel)          // Another that was sent before it hasn't been received.

ChannelError is Shown {
  fn text(self) -> Text {
    match self {
      :unknown_channel(channel) => "this process can't use the channel {channel} that way"
      :wrong_run(run) => "the packet is from another run, {run}"
      :mixed_restore(channel) => "the two ends of {channel} didn't resume from the same snapshot"
      :repeated(channel) => "a packet on {channel} has already been received"
      :early(channel) => "a packet on {channel} arrived before one that was sent earlier"
    }
  }
}

// A restore needs a new run, or packets and pieces left over from before it would be accepted.
pub data RunReused { run: Run }

RunReused is Shown {
  fn text(self) -> Text {
    "a snapshot of run {@run} has to be restored under another run"
  }
}

// It's unique because a copy would give out the same positions again.
pub unique type Node<State: Owned, Message: Owned + Copy> {
  pub readonly name: Text,
  pub readonly run: Run,
  internal readonly restored_from: SnapshotId? = none,
  // The number of the last snapshot for which the state was recorded.
  pub readonly recorded: Size = 0,
  // This snapshot and all older ones have been given up.
  internal readonly abandoned: Size = 0,
  // The newest of those whose pieces had all been made by then, so that it may still complete.
  // It's kept for take_back, which has to leave the messages that this snapshot counted as sent.
  internal readonly abandoned_too_late: Size = 0,
  // How many markers each outgoing channel has been sent.
  internal readonly marked: Size = 0,
  internal readonly sent: Map<Channel, Size>,
  // How many of each channel's first messages were put back by a restore. It's kept for take_back,
  // which has to leave those to be delivered.
  internal readonly reinjected: Map<Channel, Size> = Map(),
  internal readonly inlets: Map<Channel, Inlet<Message>>,
  internal readonly outbox: Outbox<Message> = Outbox.new(),
  internal readonly pieces: List<Piece<State, Message>> = [],
}
  // Markers go out for each snapshot that's recorded, and otherwise only for those given up.
  claim @recorded <= @marked <= max(@recorded, @abandoned)
  claim every _, inlet in @inlets { inlet.next.markers <= @marked }
  claim @abandoned_too_late <= min(@recorded, @abandoned)
  // A channel is being recorded for just those snapshots that haven't been given up, and whose
  // markers it hasn't brought. An inlet keeps no copy that its recordings don't need.
  claim every _, inlet in @inlets {
    inlet.cuts.size == max(@recorded - max(inlet.next.markers, @abandoned), 0)
  }
  // What's queued stays queued, in its place, until it's taken or taken back.
  claim every pub method except [take_packets, take_back] {
    (old @packets()).is_prefix_of(@packets())
  }
  claim every pub method except [take_pieces] { (old @pieces).is_prefix_of(@pieces) }
  claim every pub method { @name == old @name and @run == old @run }
  claim every pub method except [abandon_through] {
    @abandoned == old @abandoned and @abandoned_too_late == old @abandoned_too_late
  }
  // Every packet and piece says how its node began, and that never changes.
  claim every packet in @packets() { packet.restored_from == @restored_from }
  claim every piece in @pieces { piece.restored_from == @restored_from }
  claim every pub method { @restored_from == old @restored_from }
  claim every pub method { identical(@reinjected, old @reinjected) }
  // The queue is in the order of sending, and each channel's messages in it have no gaps.
  claim every packet in @packets() { @has_sent(packet) }
  claim is_in_marker_order(@packets())
  claim every channel, count in @sent { is_numbered_up_to(@packets(), channel, count) }

pub fn Node.new(topology: Topology, name: Str, run: Run) -> Node<State, Message>
    fails TopologyError {
  claim fails == not topology.processes.has(name)
  claim if succeeds { result.is_new(topology, name, run) }

  if not topology.processes.has(name) { fail :unknown_process(name) }

  var sent = Map<Channel, Size>(), inlets = Map<Channel, Inlet<Message>>()
  for channel in topology.channels {
    // The prover can find this itself, but only by a long search.
    invariant every other: Channel {
      is_done = topology.channels.has(other) and not _rest.has(other)
      sent.has(other) == (is_done and other.from == name)
        and inlets.has(other) == (is_done and other.to == name)
    }

    if channel.from == name { sent[channel] = 0 }
    if channel.to == name { inlets[channel] = Inlet.new() }
  }

  Node { name, run, sent, inlets }
}

// Makes a node for a process that's resuming from snapshot.states[name]. What was in flight on its
// outgoing channels is already queued, ahead of anything new, so don't send that again.
pub fn Node.restore(snapshot: Snapshot<State, Message>, name: Str, run: Run) -> Node<State, Message>
    fails TopologyError | RunReused {
  claim fails == (run == snapshot.run or not snapshot.topology.processes.has(name))
  claim if succeeds { result.name == name and result.run == run }
  claim if succeeds { result.is_restored_from(snapshot) }
  claim if succeeds {
    every channel, traffic in snapshot.channels {
      identical(
        result.queued_on(channel),
        if channel.from == name { traffic.in_flight } else { [] },
      )
    }
  }

  // It's just like a new node that has sent those messages.
  claim if succeeds { result.has_only_reinjected(snapshot) }
  claim if succeeds {
    every channel, count in result.sent { snapshot.channels.get(channel)?.in_flight.size == count }
  }

  claim if succeeds {
    result.has_queued_from_zero() and identical(result.reinjected, result.sent)
  }

  if run == snapshot.run { fail RunReused { run } }

  var node = Node<State, Message>.new(snapshot.topology, name, run)
  node.restored_from = SnapshotId {
    run: snapshot.run,
    number: snapshot.number,
    revision: snapshot.revision,
  }

  for channel, traffic in snapshot.channels {
    invariant node.name == name and node.run == run and node.has_only_reinjected(snapshot)
    invariant node.has_queued_from_zero()
    invariant every other, count in node.sent {
      if _rest.has(other) {
        count == 0
      } else {
        snapshot.channels.get(other)?.in_flight.size == count
      }
    }

    invariant every other, cut in snapshot.channels {
      identical(
        node.queued_on(other),
        if other.from == name and not _rest.has(other) { cut.in_flight } else { [] },
      )
    }

    if channel.from != name { continue }
    spec before = node
    for at, message in traffic.in_flight {
      invariant node.name == name and node.run == run and node.has_only_reinjected(snapshot)
      invariant node.has_queued_from_zero() and node.sent.get(channel) == at
      invariant every other: Channel {
        other == channel or node.sent.get(other) == before.sent.get(other)
      }

      invariant identical(node.queued_on(channel), traffic.in_flight[..at])
      invariant every other: Channel {
        other == channel or identical(node.queued_on(other), before.queued_on(other))
      }

      node.send(channel, message) catch _ { panic("a node has all of its outgoing channels") }
    }
  }

  node.reinjected = node.sent
  node
}

// Queues a message for take_packets.
pub fn Node.send(edit self, channel: Channel, take message: Message) fails ChannelError {
  // No snapshot can hold a message up.
  claim fails == not (old @sent).has(channel)
  claim if fails { identical(self, old self) }
  claim identical(self, Node { ..old self, sent: @sent, outbox: @outbox })
  claim if succeeds {
    @packets().size == old @packets().size + 1
      and identical(@packets()[..old @packets().size], old @packets())
      and identical(@packets()[old @packets().size].body, :message(old message))
      and @packets()[old @packets().size].is_at(@run, channel, (old @sent)[channel], @marked)
  }

  claim if succeeds {
    @sent.get(channel) is some(count)
      and count == (old @sent)[channel] + 1
      and every other: Channel {
        other == channel or @sent.get(other) == (old @sent).get(other)
      }
  }

  claim if succeeds {
    every other: Channel {
      identical(
        @queued_on(other),
        (old self).queued_on(other) + if other == channel { [old message] } else { [] },
      )
    }
  }

  edit count = @sent.get(channel) else fail :unknown_channel(channel)
  position = Position { messages: count, markers: @marked }
  @outbox.push(Packet {
    run: @run,
    restored_from: @restored_from,
    channel,
    position,
    body: :message(message),
  })

  count += 1
}

// Removes the newest message that's still queued on the channel, which then counts as never sent.
// Returns none if there isn't one, or if a snapshot or a restore depends on its being delivered.
pub fn Node.take_back(edit self, channel: Channel) -> Message? fails ChannelError {
  spec before = old self

  claim fails == not before.sent.has(channel)
  claim if fails {
    (fails :unknown_channel(named) and named == channel) and identical(self, before)
  }

  claim identical(self, Node { ..before, sent: @sent, outbox: @outbox })
  claim every other: Channel {
    other == channel or @sent.get(other) == before.sent.get(other)
  }

  claim if succeeds {
    if newest_message(before.packets(), channel) is some(at)
        and not before.must_deliver(before.packets()[at]) {
      result is some(message)
        and identical(before.packets()[at].body, :message(message))
        and is_without(@packets(), before.packets(), at)
        and @sent.get(channel) == before.packets()[at].position.messages
        and @sent[channel] == before.sent[channel] - 1
    } else {
      result is none and identical(@packets(), before.packets()) and identical(@sent, before.sent)
    }
  }

  earliest = Position { messages: @reinjected.get(channel) else 0, markers: @newest_viable() }
  edit count = @sent.get(channel) else fail :unknown_channel(channel)
  message = try @outbox.take_back(channel, earliest)
  count -= 1
  proof if newest_message(before.packets(), channel) is some(at) {
    prove every other, total in before.sent {
      is_numbered_up_to(@packets(), other, if other == channel { total - 1 } else { total })
    }

    no_gap_is_left(@packets(), before.packets(), at, channel, before.sent[channel])
  }

  message
}

// Returns the packet's message, or none if it's a marker. A snapshot's first marker calls
// local_state, unless the snapshot has been given up. The answer has to reflect every message that
// this node has sent or returned, and no others. If that fails, nothing has changed, and the packet
// can be given again.
pub fn Node.receive<State: Owned, Message: Owned + Copy, E>(
  edit self,
  take packet: Packet<Message>,
  local_state: fn() -> State fails E,
) -> Message? fails ChannelError | E {
  spec before = old self
  spec arrived = old packet

  // A message whose turn it is comes straight out, whatever snapshots are under way.
  claim if arrived.body is :message(message) and before.expects(arrived) {
    succeeds and identical(result, some(message))
  }

  claim if arrived.body is :marker and succeeds { result is none }
  claim (fails ChannelError(_)) == not before.expects(arrived)
  claim if succeeds { @has_moved_past(arrived) }
  claim if fails { identical(self, before) }

  // The other channels keep their places.
  claim identical(@sent, before.sent)
  claim every other: Channel {
    other == arrived.channel or @inlets.get(other)?.next == before.inlets.get(other)?.next
  }

  // A message queues nothing.
  claim if arrived.body is :message(_) { identical(self, Node { ..before, inlets: @inlets }) }

  // A snapshot's first marker is passed on, and a later one isn't.
  spec is_first = arrived.position.markers == before.marked
  claim if arrived.body is :marker and succeeds {
    if is_first {
      @marked == before.marked + 1
        and @has_queued_one_marker_each(before)
        and @has_queued_markers_since(before)
    } else {
      @marked == before.marked and identical(@packets(), before.packets())
    }
  }

  // If the snapshot has been given up, the state isn't needed, and nothing is recorded or reported.
  spec is_given_up = arrived.position.markers < before.abandoned
  claim if arrived.body is :marker and is_given_up and before.expects(arrived) {
    succeeds and @recorded == before.recorded and identical(@pieces, before.pieces)
  }

  // Otherwise the first marker has the process report, and a later one doesn't.
  claim if arrived.body is :marker and succeeds and not is_given_up {
    if is_first {
      @recorded == @marked
        and @pieces.size == before.pieces.size + 2
        and @is_reported_by(@pieces[before.pieces.size])
    } else {
      @recorded == before.recorded and @pieces.size == before.pieces.size + 1
    }
  }

  // And every marker has its channel report what was recorded.
  claim if arrived.body is :marker and succeeds and not is_given_up {
    @pieces.last() is some(piece)
      and piece.is_channel(
        @run,
        arrived.position.markers + 1,
        arrived.channel,
        before.inlets[arrived.channel].log.items(),
      )
  }

  Packet { run, restored_from, channel, position, body } = take packet
  if run != @run { fail ChannelError.wrong_run(run) }
  edit inlet = @inlets.get(channel) else fail ChannelError.unknown_channel(channel)
  if restored_from != @restored_from { fail ChannelError.mixed_restore(channel) }
  check_turn(channel, position, inlet.next)

  match take body {
    :message(message) => {
      inlet.accept_message(message)
      message
    }
    :marker if position.markers < @abandoned => {
      if position.markers == @marked { @make_cut() }
      @inlets[channel].skip_marker()
      proof if is_first { one_more_round(before, before, self) }
      none
    }
    :marker => {
      number = position.markers + 1
      if number > @recorded { @start_snapshot(local_state()) }
      report = ChannelReport { channel, in_flight: @inlets[channel].accept_marker() }
      @pieces.push(Piece { run, restored_from: @restored_from, number, report: :channel(report) })
      none
    }
  }
}

// Records the state for the first snapshot that it has neither recorded nor given up, queues its
// markers, and returns its number. Processes that start the same number before its markers reach
// them all take part in one snapshot. Each number that's skipped costs a marker on every outgoing
// channel, since the other nodes may not have given it up.
pub fn Node.start_snapshot(edit self, take state: State) -> ignorable SnapshotNumber {
  claim result == @recorded and @recorded == max(old @recorded, @abandoned) + 1
  claim @marked == @recorded and identical(@sent, old @sent)

  // Each outgoing channel gets the markers that it hasn't had, behind all that was sent on it.
  claim @has_queued_markers_since(old self)
  claim if @marked == old @marked + 1 { @has_queued_one_marker_each(old self) }

  // Each incoming channel starts a recording.
  claim every channel: Channel { @inlets.has(channel) == (old @inlets).has(channel) }
  claim every channel, inlet in @inlets { inlet.is_after_cut((old @inlets)[channel]) }

  claim @pieces.size == old @pieces.size + 1 and identical(@pieces[..old @pieces.size], old @pieces)
  claim @pieces[old @pieces.size].is_state(@run, result, @name, old state)
  claim @is_reported_by(@pieces[old @pieces.size])

  while @marked < @abandoned {
    // Each channel has been sent the markers of the numbers that were skipped so far, in order.
    invariant @has_queued_markers_since(old self)
    invariant identical(self, Node { ..old self, marked: @marked, outbox: @outbox })
    invariant @marked > old @marked or identical(@packets(), old @packets())
    decreases @abandoned - @marked

    spec before = self
    @make_cut()
    proof one_more_round(old self, before, self)
  }

  @make_cut()

  var received = Map<Channel, Size>()
  for channel, inlet in @inlets {
    invariant every other, _ in received { (old @inlets).has(other) }
    invariant every other, was in old @inlets {
      _rest.has(other) or received.get(other) == was.next.messages
    }

    received[channel] = inlet.next.messages
  }

  report = ProcessReport { name: @name, state, sent: @sent, received }
  @pieces.push(Piece {
    run: @run,
    restored_from: @restored_from,
    number: @recorded,
    report: :process(report),
  })

  @recorded
}

// Gives up on this snapshot and all older ones, whether or not it has recorded them. It keeps no
// more copies for them and makes no more pieces of them, but still passes their markers on.
pub fn Node.abandon_through(edit self, number: Size) {
  claim @abandoned == max(old @abandoned, number)
  claim if number <= old @abandoned { identical(self, old self) }
  claim if number >= @recorded {
    every _, inlet in @inlets { inlet.log.is_empty() }
  }

  // It's too late for just those snapshots whose pieces have all been made.
  claim @abandoned_too_late == old @abandoned_too_late
    or (@abandoned_too_late <= number and (old self).has_finished(@abandoned_too_late))
  claim every older in 1..=number {
    if (old self).has_finished(older) { older <= @abandoned_too_late }
  }

  // It queues nothing, and each channel keeps its place and its later recordings.
  claim identical(self, Node {
    ..old self,
    abandoned: @abandoned,
    abandoned_too_late: @abandoned_too_late,
    inlets: @inlets,
  })

  claim every channel: Channel { @inlets.has(channel) == (old @inlets).has(channel) }
  claim every channel, inlet in @inlets { inlet.is_tail_of((old @inlets)[channel]) }

  if number <= @abandoned { return }

  var finished = min(number, @recorded)
  for _, inlet in @inlets { finished = min(finished, inlet.next.markers) }
  if finished > @abandoned { @abandoned_too_late = finished }

  @abandoned = number
  later_snapshots = max(@recorded - number, 0)
  for _, edit inlet in @inlets { inlet.keep_newest(later_snapshots) }
}

// How many messages it's keeping for its recordings. Each counts once, however many snapshots need
// it, and those in queued packets and pieces don't count.
pub fn Node.copies_held(self) -> Size {
  claim result == @inlets.values().sum(inlet => inlet.log.size)

  var copies = 0
  for _, inlet in @inlets { copies += inlet.log.size }
  copies
}

// Removes the packets that are waiting to go out. Carry each to the process packet.channel.to, and
// keep those of each channel in this order.
pub fn Node.take_packets(edit self) -> List<Packet<Message>> {
  claim identical(result, old @packets()) and @packets().is_empty()
  claim identical(self, Node { ..old self, outbox: @outbox })

  @outbox.take_all()
}

// Removes the pieces that are waiting to go to the collector.
pub fn Node.take_pieces(edit self) -> List<Piece<State, Message>> {
  claim identical(result, old @pieces) and identical(self, Node { ..old self, pieces: [] })

  replace(edit @pieces, [])
}

// The newest snapshot that it has recorded and that may complete, for all that it knows, or else 0.
// One that it gave up before making all of its pieces never will.
fn Node.newest_viable(self) -> Size {
  if @recorded > @abandoned { @recorded } else { @abandoned_too_late }
}

// Makes the next snapshot's cut. Each outgoing channel gets a marker, and each incoming one starts
// a recording, unless the snapshot has been given up.
fn Node.make_cut(edit self) {
  claim @marked == old @marked + 1 and @has_queued_one_marker_each(old self)
  claim if @marked <= @abandoned {
    identical(self, Node { ..old self, marked: @marked, outbox: @outbox })
  }

  markers = @sent.map((channel, count) => {
    position = Position { messages: count, markers: @marked }
    Packet<Message> { run: @run, restored_from: @restored_from, channel, position, body: :marker }
  })

  @outbox.append(markers)
  @marked += 1
  if @marked <= @abandoned { return }

  @recorded = @marked
  for _, edit inlet in @inlets { inlet.start_recording() }
}

fn check_turn(channel: Channel, position: Position, expected: Position) fails ChannelError {
  if position.messages > expected.messages or position.markers > expected.markers {
    fail :early(channel)
  }

  if position != expected { fail :repeated(channel) }
}

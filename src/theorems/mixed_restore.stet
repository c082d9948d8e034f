// If two nodes didn't begin alike, no packet passes between them, and no snapshot is made from the
// pieces of both.
import ../collector { Collector }
import ./delivery { End }
import ../node { Node }
import ./consistency { Counts, Origin }
import ../topology { Channel, Topology }
import ../wire { Packet, Piece, Run, SnapshotId, SnapshotNumber }

// What either node can do on its own. Any packet at all may arrive from a third.
pub type Action =
  | send(channel: Channel, message: Int)
  | take_back(Channel)
  | start
  | give_up(Size)
  | receive(Packet<Int>)
  | take_pieces

// The receiver can be given any packet that has been taken from the sender, at any time.
pub type Step = act(End, Action) | take_packets | deliver(Size)

// Returns the sender's packets that the receiver accepted.
pub fn run_pair(
  sender_origin: Origin,
  receiver_origin: Origin,
  run: Run,
  channel: Channel,
  steps: [Step],
) -> List<Packet<Int>> {
  // No message or marker passes between two nodes that didn't begin alike.
  claim if succeeds {
    result.is_empty() or are_alike(sender_origin, receiver_origin)
  }

  var sender = sender_origin.node(channel.from, run)
  var receiver = receiver_origin.node(channel.to, run)
  var wire = List<Packet<Int>>(), accepted = List<Packet<Int>>()
  for step in steps {
    // The prover can find most of these itself, but together they're the whole argument.
    invariant sender.restored_from == sender_origin.snapshot_id()

    // The receiver doesn't forget how it began either.
    invariant receiver.restored_from == receiver_origin.snapshot_id()
    invariant every packet in wire { packet.restored_from == sender.restored_from }

    // So a packet is only accepted if the two began alike.
    invariant accepted.is_empty() or sender.restored_from == receiver.restored_from

    match step {
      :act(:sender, action) => act(edit sender, action)
      :act(:receiver, action) => act(edit receiver, action)
      :take_packets => wire.append(sender.take_packets())
      :deliver(at) => if at < wire.size {
        _ = receiver.receive(wire[at], () => state) catch _ { continue }
        accepted.push(wire[at])
      }
    }
  }

  accepted
}

pub type Who = first | second

// The collector can be given any piece that has been taken from either node, at any time, and any
// piece at all from a third.
pub type Errand =
  | act(Who, Action)
  | take_pieces
  | collect(Who, Size)
  | collect_other(Piece<Counts, Int>)
  | abandon(Size)

pub data Member { name: Text, origin: Origin }

// Returns whether the collector accepted pieces of one snapshot from both nodes.
pub fn run_collection(
  one: Member,
  other: Member,
  topology: Topology,
  run: Run,
  number: SnapshotNumber,
  errands: [Errand],
) -> Bool {
  // No snapshot is made from the pieces of two nodes that didn't begin alike.
  claim if succeeds and result { are_alike(one.origin, other.origin) }

  var first = Reporter { node: one.origin.node(one.name, run) }
  var second = Reporter { node: other.origin.node(other.name, run) }
  var collector = Collector<Counts, Int>.new(topology, run)
  for errand in errands {
    invariant first.began_as(one.origin.snapshot_id(), collector, number)
    invariant second.began_as(other.origin.snapshot_id(), collector, number)
    invariant if first.is_accepted and second.is_accepted {
      one.origin.snapshot_id() == other.origin.snapshot_id()
    }

    match errand {
      :act(:first, action) => act(edit first.node, action)
      :act(:second, action) => act(edit second.node, action)
      :take_pieces => {
        first.pieces.append(first.node.take_pieces())
        second.pieces.append(second.node.take_pieces())
      }
      :collect(:first, at) => first.offer(at, edit collector, number)
      :collect(:second, at) => second.offer(at, edit collector, number)
      :collect_other(piece) => _ = collector.add(piece) catch _ { none }
      :abandon(through) => collector.abandon_through(through)
    }
  }

  first.is_accepted and second.is_accepted
}

type Reporter {
  node: Node<Counts, Int>,
  pieces: List<Piece<Counts, Int>> = [],
  // Whether the collector has accepted one of those for the watched snapshot.
  is_accepted: Bool = false,
}

fn Reporter.offer(
  edit self,
  at: Size,
  edit collector: Collector<Counts, Int>,
  number: SnapshotNumber,
) {
  piece = @pieces.get(at) else return
  _ = collector.add(piece) catch _ { return }
  if piece.number == number { @is_accepted = true }
}

// Its node and its pieces say how it began, and so does the collector once it has accepted one.
spec fn Reporter.began_as(
  self,
  restored_from: SnapshotId?,
  collector: Collector<Counts, Int>,
  number: SnapshotNumber,
) -> Bool {
  @node.restored_from == restored_from
    and (every piece in @pieces { piece.restored_from == restored_from })
    and if @is_accepted { collector.admits_only(number, restored_from) }
}

// Both are new, or both are restored from snapshots of the same run, number and revision.
spec fn are_alike(one: Origin, other: Origin) -> Bool {
  match one {
    :fresh(_) => other is :fresh(_)
    :restored(first) => other is :restored(second)
      and first.run == second.run
      and first.number == second.number
      and first.revision == second.revision
  }
}

const state = Counts { sent: 0, received: 0 }

fn act(edit node: Node<Counts, Int>, action: Action) {
  claim node.restored_from == old node.restored_from

  match action {
    :send(channel, message) => node.send(channel, message) catch _ {}
    :take_back(channel) => _ = node.take_back(channel) catch _ { none }
    :start => node.start_snapshot(state)
    :give_up(through) => node.abandon_through(through)
    :receive(packet) => _ = node.receive(packet, () => state) catch _ { none }
    :take_pieces => _ = node.take_pieces()
  }
}

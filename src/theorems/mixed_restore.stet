// If two nodes didn't begin alike, no packet passes between them, and no snapshot is made from the
// pieces of both. It watches any two nodes and any one snapshot, so it holds for all of them.
import ../collector { Collector }
import ../node { Node }
import ../topology { Channel, Topology }
import ../wire { Packet, Piece, Run, SnapshotId, SnapshotNumber }
import ./terms { Counts, Origin, blank_state }

pub type Who = first | second

pub data Member { name: Text, origin: Origin }

// What either node can do on its own. Any packet at all may arrive from a third.
pub type Action =
  | send(channel: Channel, message: Int)
  | take_back(Channel)
  | start
  | give_up(Size)
  | receive_other(Packet<Int>)
  | take_packets
  | take_pieces

// At any time, the second node can be given any packet that has been taken from the first. The
// collector can be given any piece that has been taken from either, and any at all from a third.
pub type Step =
  | act(Who, Action)
  | deliver(Size)
  | collect(Who, Size)
  | collect_other(Piece<Counts, Int>)
  | abandon(Size)

pub data Outcome {
  // The first node's packets that the second accepted.
  passed: List<Packet<Int>>,
  // Whether the collector accepted pieces of the watched snapshot from both.
  have_both_reported: Bool,
}

pub fn run_pair(
  one: Member,
  other: Member,
  topology: Topology,
  run: Run,
  number: SnapshotNumber,
  steps: [Step],
) -> Outcome {
  // No message or marker passes between two nodes that didn't begin alike.
  claim if succeeds and not result.passed.is_empty() { are_alike(one.origin, other.origin) }

  // No snapshot is made from the pieces of two nodes that didn't begin alike.
  claim if succeeds and result.have_both_reported { are_alike(one.origin, other.origin) }

  var first = Process { node: one.origin.node(one.name, run) }
  var second = Process { node: other.origin.node(other.name, run) }
  var collector = Collector<Counts, Int>.new(topology, run), passed = List<Packet<Int>>()
  for step in steps {
    // Neither forgets how it began.
    invariant first.began_as(one.origin.snapshot_id(), collector, number)
    invariant second.began_as(other.origin.snapshot_id(), collector, number)

    // So nothing of one's is accepted beside the other's unless they began alike.
    invariant if not passed.is_empty() or (first.has_reported and second.has_reported) {
      one.origin.snapshot_id() == other.origin.snapshot_id()
    }

    match step {
      :act(:first, action) => first.act(action)
      :act(:second, action) => second.act(action)
      :deliver(at) => if first.packets.get(at) is some(packet) {
        _ = second.node.receive(packet, () => blank_state) catch _ { continue }
        passed.push(packet)
      }
      :collect(:first, at) => first.offer(at, edit collector, number)
      :collect(:second, at) => second.offer(at, edit collector, number)
      :collect_other(piece) => _ = collector.add(piece) catch _ { none }
      :abandon(through) => collector.abandon_through(through)
    }
  }

  Outcome { passed, have_both_reported: first.has_reported and second.has_reported }
}

// Both are new, or both are restored from snapshots of the same run, number and revision.
spec fn are_alike(one: Origin, other: Origin) -> Bool {
  match one {
    :fresh(_) => other is :fresh(_)
    :restored(first) => other is :restored(second)
      and first.run == second.run
      and first.number == second.number
      and first.revision == second.revision
  }
}

// A node, and all that has been taken from it.
type Process {
  node: Node<Counts, Int>,
  packets: List<Packet<Int>> = [],
  pieces: List<Piece<Counts, Int>> = [],
  // Whether the collector has accepted one of those pieces for the watched snapshot.
  has_reported: Bool = false,
}

fn Process.act(edit self, action: Action) {
  claim @node.restored_from == old @node.restored_from

  match action {
    :send(channel, message) => @node.send(channel, message) catch _ {}
    :take_back(channel) => _ = @node.take_back(channel) catch _ { none }
    :start => @node.start_snapshot(blank_state)
    :give_up(through) => @node.abandon_through(through)
    :receive_other(packet) => _ = @node.receive(packet, () => blank_state) catch _ { none }
    :take_packets => @packets.append(@node.take_packets())
    :take_pieces => @pieces.append(@node.take_pieces())
  }
}

fn Process.offer(
  edit self,
  at: Size,
  edit collector: Collector<Counts, Int>,
  number: SnapshotNumber,
) {
  piece = @pieces.get(at) else return
  _ = collector.add(piece) catch _ { return }
  if piece.number == number { @has_reported = true }
}

// Its node, packets and pieces say how it began, and so does the collector once it has reported.
spec fn Process.began_as(
  self,
  restored_from: SnapshotId?,
  collector: Collector<Counts, Int>,
  number: SnapshotNumber,
) -> Bool {
  @node.restored_from == restored_from
    and (every packet in @packets { packet.restored_from == restored_from })
    and (every piece in @pieces { piece.restored_from == restored_from })
    and if @has_reported { collector.admits_only(number, restored_from) }
}

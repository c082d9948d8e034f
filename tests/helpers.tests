// Small systems, and the steps of running one, for any test to use.
import snapshots { Channel, Collector, Node, Piece, Run, Snapshot, Topology }

pub const ab = link("a", "b")
pub const ba = link("b", "a")
pub const own = link("a", "a")

pub fn link(from: Str, to: Str) -> Channel { Channel { from, to } }

pub fn pair() -> Topology { Topology.mesh(["a", "b"]) }

pub fn new_node<Message: Owned + Copy>(
  name: Str,
  topology: Topology = pair(),
  run: Run = 1,
) -> Node<Int, Message> {
  Node.new(topology, name, run)
}

pub fn new_nodes(topology: Topology) -> Map<Text, Node<Int, Int>> {
  Map.of(topology.processes.keys(), name => (copy name, new_node<Int>(name, topology)))
}

pub fn not_asked() -> Int { panic("a state was asked for when none was needed") }

// Carries all that one node has queued to the other, whose state is always 0, and returns the
// messages.
pub fn carry<Message: Owned + Copy>(
  edit from: Node<Int, Message>,
  edit to: Node<Int, Message>,
) -> ignorable List<Message> {
  from.take_packets().filter_map(packet => to.receive(packet, () => 0))
}

// Does the same for a node whose channels lead back to it.
pub fn carry_to_self<Message: Owned + Copy>(
  edit node: Node<Int, Message>,
) -> ignorable List<Message> {
  node.take_packets().filter_map(packet => node.receive(packet, () => 0))
}

// Returns the snapshots that the pieces complete.
pub fn add_all<State: Owned + Copy, Message: Owned + Copy>(
  edit collector: Collector<State, Message>,
  pieces: [Piece<State, Message>],
) -> List<Snapshot<State, Message>> {
  pieces.filter_map(piece => collector.add(piece))
}

// Gives the pieces to a new collector, where they have to complete just one snapshot.
pub fn snapshot_from<State: Owned + Copy, Message: Owned + Copy>(
  pieces: [Piece<State, Message>],
  topology: Topology,
  run: Run = 1,
) -> Snapshot<State, Message> {
  var collector = Collector<State, Message>.new(topology, run)
  [snapshot] = add_all(edit collector, pieces) else panic("just one snapshot should complete")
  snapshot
}

// A snapshot of one process that has no channels.
pub fn lone_snapshot<State: Owned + Copy>(state: State) -> Snapshot<State, Int> {
  alone = Topology(["a"], [])
  var node = Node<State, Int>.new(alone, "a", 1)
  node.start_snapshot(state)
  snapshot_from(node.take_pieces(), alone)
}

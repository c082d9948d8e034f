// Small systems, and the steps of running one, for any test to use.
import snapshots { Channel, Node, Run, Topology }

pub const ab = link("a", "b")
pub const ba = link("b", "a")
pub const own = link("a", "a")

pub fn link(from: Str, to: Str) -> Channel { Channel { from, to } }

pub fn pair() -> Topology { Topology.mesh(["a", "b"]) }

pub fn new_node<Message: Owned + Copy>(
  name: Str,
  topology: Topology = pair(),
  run: Run = 1,
) -> Node<Int, Message> {
  Node.new(topology, name, run)
}

pub fn new_nodes(topology: Topology) -> Map<Text, Node<Int, Int>> {
  Map.of(topology.processes.keys(), name => (copy name, new_node<Int>(name, topology)))
}

pub fn not_asked() -> Int { panic("a state was asked for when none was needed") }

// Carries all that one node has queued to the other, whose state is always 0, and returns the
// messages.
pub fn carry<Message: Owned + Copy>(
  edit from: Node<Int, Message>,
  edit to: Node<Int, Message>,
) -> ignorable List<Message> {
  from.take_packets().filter_map(packet => to.receive(packet, () => 0))
}

// Does the same for a node whose channels lead back to it.
pub fn carry_to_self<Message: Owned + Copy>(
  edit node: Node<Int, Message>,
) -> ignorable List<Message> {
  node.take_packets().filter_map(packet => node.receive(packet, () => 0))
}

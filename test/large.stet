// Runs large systems, in which any work that grew with the square of the size would take minutes.
import snapshots { Channel, Collector, Node, Packet, Snapshot, Topology }

data WrongCount { what: Text, found: Int, wanted: Int }

fn check(what: Str, found: Int, wanted: Int) {
  if found != wanted { fail WrongCount { what, found, wanted } }
}

// Delivers packets until there are none, and returns the snapshots that were completed.
fn settle(
  topology: Topology,
  run: Int,
  edit nodes: Map<Text, Node<Int, Int>>,
) -> List<Snapshot<Int, Int>> {
  loop {
    var packets = List<Packet<Int>>()
    for _, edit node in nodes { packets.append(node.take_packets()) }
    if packets.is_empty() { break }
    for packet in take packets { _ = nodes[packet.channel.to].receive(packet, () => 0) }
  }

  var collector = Collector<Int, Int>.new(topology, run), complete = List<Snapshot<Int, Int>>()
  for _, edit node in nodes {
    for piece in node.take_pieces() {
      if collector.add(piece) is some(snapshot) { complete.push(snapshot) }
    }
  }

  complete
}

fn nodes_of(topology: Topology) -> Map<Text, Node<Int, Int>> {
  Map.of(topology.processes.keys(), name => (copy name, Node<Int, Int>.new(topology, name, 1)))
}

fn many_messages_in_flight() {
  topology = Topology.mesh(["a", "b"])
  var nodes = nodes_of(topology)
  for message in 0..1_000_000 { nodes["b"].send(Channel { from: "b", to: "a" }, message) }
  nodes["a"].start_snapshot(0)
  snapshot = settle(topology, 1, edit nodes)[0]
  check("messages in flight", snapshot.to_reinject().size, 1_000_000)

  var restored = Node.restore(snapshot, "b", run: 2)
  check("messages reinjected", restored.take_packets().size, 1_000_000)
}

fn many_overlapping_snapshots() {
  topology = Topology.mesh(["a", "b"])
  var nodes = nodes_of(topology)
  for _ in 0..100_000 { nodes["a"].start_snapshot(0) }
  check("overlapping snapshots", settle(topology, 1, edit nodes).size, 100_000)
}

fn many_channels() {
  names = List.filled_by(300, i => "process {i}")
  topology = Topology.mesh(names)
  var nodes = nodes_of(topology)

  // Each channel has delivered one message by the cut, and has another in flight.
  for channel in topology.channels { nodes[channel.from].send(channel, 1) }
  _ = settle(topology, 1, edit nodes)
  for channel in topology.channels { nodes[channel.from].send(channel, 2) }
  for _, edit node in nodes { node.start_snapshot(0) }
  snapshot = settle(topology, 1, edit nodes)[0]
  check("busy channels", snapshot.to_reinject().size, 300 * 299)
  counted = snapshot.channels.count((_, traffic) => traffic.sent == 2 and traffic.received == 1)
  check("channels with the right counts", counted, 300 * 299)
}

fn timed<E>(what: Str, work: fn() fails E) fails E {
  started = Clock.monotonic()
  work()
  Console.print("{what}: {(Clock.monotonic() - started).ms()} ms")
}

fn main() {
  timed("1,000,000 messages in flight", many_messages_in_flight)
  timed("100,000 overlapping snapshots", many_overlapping_snapshots)
  timed("300 processes with 89,700 channels", many_channels)
}

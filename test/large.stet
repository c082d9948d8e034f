// Runs large systems, in which any work that grew with the square of the size would take minutes.
import snapshots {
  Channel, Collector, Handed, Inherited, Node, Packet, Piece, ReshapeError, Snapshot, Topology,
  decode_checked, encode_checked,
}

// Each case takes a few seconds at most, so this leaves room for a slow or busy machine.
const time_limit = 20s

data WrongCount { what: Text, found: Int, wanted: Int }
data TooSlow { what: Text }
data Misread {}
data DamageMissed {}

fn check(what: Str, found: Int, wanted: Int) {
  if found != wanted { fail WrongCount { what, found, wanted } }
}

// Delivers packets until there are none, and returns the snapshots that were completed.
fn settle(
  topology: Topology,
  run: Int,
  edit nodes: Map<Text, Node<Int, Int>>,
) -> List<Snapshot<Int, Int>> {
  loop {
    var packets = List<Packet<Int>>()
    for _, edit node in nodes { packets.append(node.take_packets()) }
    if packets.is_empty() { break }
    for packet in take packets { _ = nodes[packet.channel.to].receive(packet, () => 0) }
  }

  var collector = Collector<Int, Int>.new(topology, run), complete = List<Snapshot<Int, Int>>()
  for _, edit node in nodes {
    for piece in node.take_pieces() {
      if collector.add(piece) is some(snapshot) { complete.push(snapshot) }
    }
  }

  complete
}

fn nodes_of(topology: Topology) -> Map<Text, Node<Int, Int>> {
  Map.of(topology.processes.keys(), name => (copy name, Node<Int, Int>.new(topology, name, 1)))
}

fn many_messages_in_flight() {
  topology = Topology.mesh(["a", "b"])
  var nodes = nodes_of(topology)
  for message in 0..1_000_000 { nodes["b"].send(Channel { from: "b", to: "a" }, message) }
  nodes["a"].start_snapshot(0)
  snapshot = settle(topology, 1, edit nodes)[0]
  check("messages in flight", snapshot.to_reinject().size, 1_000_000)

  var restored = Node.restore(snapshot, "b", run: 2)
  check("messages reinjected", restored.take_packets().size, 1_000_000)
}

fn many_overlapping_snapshots() {
  topology = Topology.mesh(["a", "b"])
  var nodes = nodes_of(topology)
  for _ in 0..100_000 { nodes["a"].start_snapshot(0) }
  check("overlapping snapshots", settle(topology, 1, edit nodes).size, 100_000)
}

// The collector holds a long backlog, in which every other snapshot has closed ahead of its turn.
// The rest are asked about, and then completed or abandoned, one at a time.
fn long_backlog() {
  topology = Topology.mesh(["a", "b"])
  var nodes = nodes_of(topology), collector = Collector<Int, Int>.new(topology, 1)
  for _ in 0..200_000 { nodes["a"].start_snapshot(0) }
  for (from, to) in [("a", "b"), ("b", "a")] {
    for packet in nodes[from].take_packets() { _ = nodes[to].receive(packet, () => 0) }
  }

  for piece in nodes["a"].take_pieces() { _ = collector.add(piece) }
  var late = Deque<Piece<Int, Int>>()
  for piece in nodes["b"].take_pieces() {
    if piece.number % 2 == 0 { _ = collector.add(piece) } else { late.push_back(piece) }
  }

  backlog = collector.incomplete()
  check("waiting", backlog.count(number => collector.progress(number) is :waiting(_)), 100_000)
  for number in backlog {
    // The last two pieces of every other one come in time.
    for _ in 0..2 {
      piece = late.pop_front() else panic("b has two pieces of each snapshot")
      if number % 4 == 1 { _ = collector.add(piece) }
    }

    collector.abandon_through(number)
  }

  check("still waiting", collector.incomplete().size, 0)
}

// Snapshot 1's only piece is lost. The list is asked for as each later snapshot completes.
fn first_snapshot_lost() {
  alone = Topology(["a"], [])
  var node = Node<Int, Int>.new(alone, "a", 1), collector = Collector<Int, Int>.new(alone, 1)
  node.start_snapshot(0)
  _ = node.take_pieces()
  for _ in 0..1_000_000 {
    node.start_snapshot(0)
    _ = collector.add(node.take_pieces()[0])
    check("the sum of the listed numbers", collector.incomplete().sum(), 1)
  }

  collector.abandon_through(1)
  check("still waiting", collector.incomplete().size, 0)
}

// The last node of a pipeline starts snapshots whose markers never come, and gives them up one at a
// time.
fn backlog_at_a_node() {
  channel = Channel { from: "a", to: "b" }
  var nodes = nodes_of(Topology(["a", "b"], [channel]))
  for _ in 0..100_000 {
    nodes["b"].start_snapshot(0)
    for message in 0..10 { nodes["a"].send(channel, message) }
    for packet in nodes["a"].take_packets() { _ = nodes["b"].receive(packet, () => 0) }
  }

  edit b = nodes["b"]
  check("copies held", b.copies_held(), 1_000_000)
  for number in 1..=100_000 {
    b.abandon_through(number)
    check("copies left", b.copies_held(), 1_000_000 - 10 * number)
  }

  b.abandon_through(5)
  check("the next number", b.start_snapshot(0), 100_001)
  for number in [1_000_000_000, 1 << 56] { b.abandon_through(number) }
  check("copies at the end", b.copies_held(), 0)
}

// Only the node that starts the snapshot has given up the ones before it.
fn many_skipped_numbers() {
  topology = Topology.mesh(["a", "b"])
  var nodes = nodes_of(topology)
  nodes["a"].abandon_through(100_000)
  nodes["a"].start_snapshot(0)
  complete = settle(topology, 1, edit nodes)
  check("complete snapshots", complete.size, 1)
  check("the number after the skipped ones", complete[0].number, 100_001)
}

fn many_channels() {
  names = List.filled_by(300, i => "process {i}")
  topology = Topology.mesh(names)
  var nodes = nodes_of(topology)

  // Each channel has delivered one message by the cut, and has another in flight.
  for channel in topology.channels { nodes[channel.from].send(channel, 1) }
  _ = settle(topology, 1, edit nodes)
  for channel in topology.channels { nodes[channel.from].send(channel, 2) }
  for _, edit node in nodes { node.start_snapshot(0) }
  snapshot = settle(topology, 1, edit nodes)[0]
  check("busy channels", snapshot.to_reinject().size, 300 * 299)
  counted = snapshot.channels.count((_, traffic) => traffic.sent == 2 and traffic.received == 1)
  check("channels with the right counts", counted, 300 * 299)
}

// Every message that's given is in flight on each channel, and each state is 0.
fn busy_snapshot(topology: Topology, messages: [Int]) -> Snapshot<Int, Int> {
  var nodes = nodes_of(topology)
  for channel in topology.channels {
    for message in messages { nodes[channel.from].send(channel, message) }
  }

  for _, edit node in nodes { node.start_snapshot(0) }
  settle(topology, 1, edit nodes)[0]
}

fn add_up(_name: Str, inherited: [Inherited<Int>], handed: [Handed<Int>]) -> Int {
  inherited.sum(item => item.state) + handed.sum(item => item.message)
}

// Each new process takes over two old ones, and is handed the messages between them.
fn pairs_merged() {
  pairs = List.filled_by(150, i => "pair {i}")
  heirs = Map.of_pairs(List.filled_by(300, i => ("process {i}", pairs[i / 2])))
  merged = busy_snapshot(Topology.mesh(heirs.keys()), [1; 12]).reshape(
    Topology.mesh(pairs),
    1,
    heirs,
    router: (channel, _) => {
      heir = heirs[channel.to]
      if heirs[channel.from] == heir { :process(heir) } else { :as_usual }
    },
    make_state: add_up,
  )

  check("processes with 24", merged.states.count((_, state) => state == 24), 150)
  full = merged.channels.count((_, traffic) => traffic.in_flight.size == 48)
  check("channels with 48 messages", full, 22_350)
}

// One process's messages are dealt out around a ring, which then becomes one process again.
fn ring_spread_and_merged() {
  size = 200_000
  own = Channel { from: "0", to: "0" }
  names = List.filled_by(size, i => "{i}")
  links = List.filled_by(size, i => Channel { from: names[i], to: names[(i + 1) % size] })
  single = busy_snapshot(Topology(["0"], [own]), List.filled_by(size, i => i))
  ring = single.reshape(
    Topology(names, links),
    1,
    router: (_, i) => :channel(links[i]),
    make_state: add_up,
  )
  check("busy links", ring.channels.count((_, traffic) => traffic.sent == 1), size)

  heirs = Map.of(names, name => (copy name, copy own.to))
  merged = ring.reshape(single.topology, 2, heirs, add_up)
  check("messages back on one channel", merged.channels[own].sent, size)

  var stranded = 0
  _ = ring.reshape(Topology(["0"], []), 2, heirs, add_up) catch ReshapeError.stranded(channels) {
    stranded = channels.size
  }

  check("stranded links", stranded, size)
}

// Deals the numbers from 1 to 1,000,000 out among the channels. It then takes back one
// channel's after another, so the first one's are spread among all the others'.
fn batch_taken_back(channel_count: Size) {
  channels = List.filled_by(channel_count, i => Channel { from: "Ann", to: "Bob", label: "{i}" })
  var nodes = nodes_of(Topology(["Ann", "Bob"], channels))
  edit ann = nodes["Ann"]
  for amount in 1..=1_000_000 { ann.send(channels[(amount - 1) % channel_count], amount) }
  for at, channel in channels {
    for round in reverse 0..1_000_000 / channel_count {
      check("the amount taken back", ann.take_back(channel) else 0, round * channel_count + at + 1)
    }

    check("the amount after the last", ann.take_back(channel) else 0, 0)
  }

  check("packets left", ann.take_packets().size, 0)
  ann.send(channels[0], 7)
  packets = ann.take_packets()
  check("packets afterward", packets.size, 1)
  check("the amount received", nodes["Bob"].receive(packets[0], () => 0) else 0, 7)
}

fn large_save() {
  topology = Topology(["Ann", "Bob"], [Channel { from: "Ann", to: "Bob" }])
  snapshot = busy_snapshot(topology, List.filled_by(1_000_000, i => i + 1))
  var saved = encode_checked(snapshot)
  if decode_checked<Snapshot<Int, Int>>(saved) != snapshot { fail Misread {} }

  saved[saved.size / 2] ^= 1
  _ = decode_checked<Snapshot<Int, Int>>(saved) catch :damaged { return }
  fail DamageMissed {}
}

fn timed<E>(what: Str, work: fn() fails E) fails E | TooSlow {
  started = Clock.monotonic()
  work()
  taken = Clock.monotonic() - started
  Console.print("{what}: {taken.ms()} ms")
  if taken > time_limit { fail TooSlow { what } }
}

fn main() {
  timed("1,000,000 messages in flight", many_messages_in_flight)
  timed("100,000 overlapping snapshots", many_overlapping_snapshots)
  timed("a backlog of 100,000 snapshots", long_backlog)
  timed("1,000,000 snapshots after a lost one", first_snapshot_lost)
  timed("100,000 snapshots given up at a node", backlog_at_a_node)
  timed("100,000 skipped numbers", many_skipped_numbers)
  timed("300 processes with 89,700 channels", many_channels)
  timed("300 processes and 1,076,400 messages, reshaped to 150", pairs_merged)
  timed("one process reshaped to 200,000 and back", ring_spread_and_merged)
  timed("1,000,000 messages taken back", () => batch_taken_back(1))
  timed("1,000,000 taken back from 1,000 channels", () => batch_taken_back(1000))
  timed("a checked save of 1,000,000 messages", large_save)
}

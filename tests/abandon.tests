import snapshots { Channel, Collector, Missing, Node, Topology, Traffic }
import ./helpers { ab, add_all, new_node, new_nodes, not_asked, snapshot_from }

fn pipeline() -> Topology { Topology(["a", "b"], [ab]) }

// Sends one message down the pipeline, and expects it to come straight out.
fn pass(edit a: Node<Int, Int>, edit b: Node<Int, Int>, message: Int) {
  a.send(ab, message)
  expect a.take_packets().map(packet => b.receive(packet, not_asked)) == [some(message)]
}

test "a node that gives up a snapshot stops keeping messages for it" {
  set_time_limit(120s)
  var a = new_node<Int>("a", pipeline()), b = new_node<Int>("b", pipeline())
  expect b.start_snapshot(7) == 1
  for message in 1..=3 { pass(edit a, edit b, message) }
  expect b.copies_held() == 3
  b.abandon_through(1)
  expect b.copies_held() == 0
  for message in 4..=1_000_003 { pass(edit a, edit b, message) }
  expect b.copies_held() == 0

  a.abandon_through(1)
  expect a.start_snapshot(8) == 2
  for packet in a.take_packets() { expect b.receive(packet, () => 9) is none }
  pieces = a.take_pieces() + b.take_pieces()
  snapshot = snapshot_from(pieces, pipeline())
  expect snapshot.number == 2 and snapshot.states.values() == [8, 9]
  expect snapshot.channels[ab]
    == Traffic<Int> { sent: 1_000_003, received: 1_000_003, in_flight: [] }

  [only] = pieces.filter(piece => piece.number == 1) else panic("snapshot 1 should have one piece")
  expect only.report is :process(report) and report.name == "b" and report.state == 7
}

test "giving up an older snapshot leaves a newer one all that it needs" {
  var a = new_node<Int>("a", pipeline()), b = new_node<Int>("b", pipeline())
  var collector = Collector<Int, Int>.new(pipeline(), 1)
  b.start_snapshot(0)
  for message in [10, 20] { pass(edit a, edit b, message) }
  b.start_snapshot(0)
  pass(edit a, edit b, 30)
  expect b.copies_held() == 3
  b.abandon_through(1)
  expect b.copies_held() == 1

  expect a.start_snapshot(0) == 1
  a.send(ab, 40)
  expect a.start_snapshot(0) == 2
  expect a.take_packets().filter_map(packet => b.receive(packet, not_asked)) == [40]
  expect b.copies_held() == 0

  pieces = a.take_pieces() + b.take_pieces()
  [snapshot] = add_all(edit collector, pieces) else panic("one should complete")
  expect snapshot.number == 2
  expect snapshot.channels[ab] == Traffic<Int> { sent: 4, received: 2, in_flight: [30, 40] }
  expect collector.progress(1) == :waiting(Missing { processes: [], channels: [ab] })
}

type Ring {
  nodes: Map<Text, Node<Int, Int>>,
  collector: Collector<Int, Int>,
  asked: List<Text> = [],
  completed: List<Size> = [],
}

fn Ring.new() -> Ring {
  channels = [ab, Channel { from: "b", to: "c" }, Channel { from: "c", to: "a" }]
  topology = Topology(["a", "b", "c"], channels)
  Ring { nodes: new_nodes(topology), collector: Collector.new(topology, 1) }
}

// Two laps take a marker all the way around from wherever it starts.
fn Ring.carry_all(edit self) {
  for name in ["a", "b", "c", "a", "b", "c"] {
    for packet in @nodes[name].take_packets() {
      _ = @nodes[packet.channel.to].receive(packet, () => {
        @asked.push(packet.channel.to)
        0
      })
    }
  }

  for _, edit member in @nodes {
    expect member.take_packets().is_empty()
    @completed.append(add_all(edit @collector, member.take_pieces()).map(done => done.number))
  }
}

test "a node passes on the markers of snapshots that it gave up before they began" {
  var ring = Ring.new()
  ring.nodes["b"].abandon_through(2)
  expect ring.nodes["a"].start_snapshot(0) == 1
  ring.carry_all()
  expect ring.asked == ["c"] and ring.nodes["b"].recorded == 0
  expect ring.collector.progress(1) == :waiting(Missing { processes: ["b"], channels: [ab] })

  expect ring.nodes["b"].start_snapshot(0) == 3
  ring.carry_all()
  expect ring.completed == [3] and ring.collector.incomplete() == [1, 2]
}

test "giving up queues nothing, and leaves what's queued alone" {
  var told = new_node<Int>("a", pipeline()), untold = new_node<Int>("a", pipeline())
  told.send(ab, 10)
  untold.send(ab, 10)
  told.start_snapshot(7)
  untold.start_snapshot(7)
  told.abandon_through(each(0, 1, 2, 1 << 56))
  expect told.take_packets() == untold.take_packets() and told.take_pieces() == untold.take_pieces()
}

test "abandoning through 0 does nothing at a node or a collector" {
  var ring = Ring.new()
  recorded = ring.nodes["a"].recorded
  ring.nodes["a"].abandon_through(recorded)
  ring.collector.abandon_through(recorded)
  expect ring.collector.progress(0) == :closed
  expect ring.nodes["a"].start_snapshot(0) == 1
  ring.carry_all()
  expect ring.completed == [1]
}

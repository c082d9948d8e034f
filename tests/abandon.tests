import snapshots { Channel, Collector, Node, Topology, Traffic }

const ab = Channel { from: "a", to: "b" }

fn pipeline() -> Topology { Topology(["a", "b"], [ab]) }

fn node(name: Str, topology: Topology = pipeline()) -> Node<Int, Int> {
  Node.new(topology, name, 1)
}

fn not_asked() -> Int { panic("the state was asked for when no snapshot needed it") }

// Sends one message down the pipeline, and expects it to come straight out.
fn pass(edit a: Node<Int, Int>, edit b: Node<Int, Int>, message: Int) {
  a.send(ab, message)
  expect a.take_packets().map(packet => b.receive(packet, not_asked)) == [some(message)]
}

test "a node that gives up a snapshot stops keeping messages for it" {
  set_time_limit(120s)
  var a = node("a"), b = node("b"), collector = Collector<Int, Int>.new(pipeline(), 1)
  expect b.start_snapshot(7) == 1
  for message in 1..=3 { pass(edit a, edit b, message) }
  expect b.copies_held() == 3
  b.abandon_through(1)
  expect b.copies_held() == 0
  for message in 4..=1_000_003 { pass(edit a, edit b, message) }
  expect b.copies_held() == 0

  a.abandon_through(1)
  expect a.start_snapshot(8) == 2
  for packet in a.take_packets() { expect b.receive(packet, () => 9) is none }
  pieces = a.take_pieces() + b.take_pieces()
  [snapshot] = pieces.filter_map(piece => collector.add(piece)) else panic("one should complete")
  expect snapshot.number == 2 and snapshot.states.values() == [8, 9]
  expect snapshot.channels[ab]
    == Traffic<Int> { sent: 1_000_003, received: 1_000_003, in_flight: [] }

  [only] = pieces.filter(piece => piece.number == 1) else panic("snapshot 1 should have one piece")
  expect only.report is :process(report) and report.name == "b" and report.state == 7
}

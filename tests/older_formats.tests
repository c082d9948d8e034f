// Reads what earlier builds wrote. There are three older formats, each named for what it lacks:
// - Packets without an origin, which don't say how their sender began.
// - Snapshots and restored nodes' packets without a revision.
// - Pieces without an origin, which don't say how their node began.
import bytes { Bytes }
import codec
import json { Json }
import snapshots { Channel, Collector, Node, Packet, Piece, Snapshot, Topology }
import ./helpers { carry_to_self, own, snapshot_from }

fn read_either<T: Json + Bytes<bytes.Anywhere> + Owned>(as_json: Str, as_hex: Str) -> T {
  if each(true, false) { return json.decode<T>(as_json) }
  bytes.try_decode<T>(codec.from_hex(as_hex) else panic("not hex")) else panic("unreadable")
}

// In run 2, a new node whose state was 70 sent itself 30, and took a snapshot. Its packets, its
// pieces and that snapshot are all below.
fn message_without_origin() -> Packet<Int> {
  read_either<Packet<Int>>(
    `{"run":2,"channel":{"from":"a","to":"a","label":""},"position":{"messages":0,`
      + `"markers":0},"body":{"message":30}}`,
    "8407646673dfa245dd0283610ab8156ae14161416140c1162c181e82b6455af60000",
  )
}

fn marker_without_origin() -> Packet<Int> {
  read_either<Packet<Int>>(
    `{"run":2,"channel":{"from":"a","to":"a","label":""},"position":{"messages":1,`
      + `"markers":0},"body":"marker"}`,
    "8407646673dfa245dd0283610ab8156ae14161416140c06f8682b6455af60100",
  )
}

test "a packet without an origin is delivered by a new node of its run" {
  var node = Node<Int, Int>.new(Topology(["a"], [own]), "a", 2)
  expect node.receive(message_without_origin(), () => 0) == 30
  expect node.receive(marker_without_origin(), () => 0) is none and node.recorded == 1
}

test "a packet without an origin is refused by a restored node of its run" {
  topology = Topology(["a"], [own])
  var first = Node<Int, Int>.new(topology, "a", 1)
  first.start_snapshot(100)
  carry_to_self(edit first)
  snapshot = snapshot_from(first.take_pieces(), topology)

  var node = Node.restore(snapshot, "a", run: 2)
  expect node.receive(
    each(message_without_origin(), marker_without_origin()),
    () => 0,
  ) fails :mixed_restore(own)
}

fn snapshot_without_revision() -> Snapshot<Int, Int> {
  read_either<Snapshot<Int, Int>>(
    `{"run":2,"number":1,"topology":{"processes":["a"],"channels":[{"from":"a","to":"a",`
      + `"label":""}]},"states":{"a":70},"channels":[[{"from":"a","to":"a","label":""},{"sent":1,`
      + `"received":0,"in_flight":[30]}]]}`,
    "852d3d0764766b9d9334aa624161184602016283610ab8156ae14161416140831e367c951ecd00411e01829d"
      + "93b5ff6183610ab8156ae14161416140614161",
  )
}

// A node was restored from that snapshot under run 3, and started another.
fn packets_without_revision() -> List<Packet<Int>> {
  message = read_either<Packet<Int>>(
    `{"run":3,"channel":{"from":"a","to":"a","label":""},"position":{"messages":0,`
      + `"markers":0},"body":{"message":30},"restored_from":{"run":2,"number":1}}`,
    "85970a07646673dfa245dd820764766b02010383610ab8156ae14161416140c1162c181e82b6455af60000",
  )

  marker = read_either<Packet<Int>>(
    `{"run":3,"channel":{"from":"a","to":"a","label":""},"position":{"messages":1,`
      + `"markers":0},"body":"marker","restored_from":{"run":2,"number":1}}`,
    "85970a07646673dfa245dd820764766b02010383610ab8156ae14161416140c06f8682b6455af60100",
  )

  [message, marker]
}

test "a snapshot without a revision has none, and nor do the packets of a node restored from it" {
  snapshot = snapshot_without_revision()
  expect snapshot.revision is none

  var node = Node.restore(snapshot, "a", run: 3)
  expect packets_without_revision().filter_map(packet => node.receive(packet, () => 0)) == [30]
  expect node.recorded == 1
}

test "once that snapshot is reshaped, a node restored from it refuses those packets" {
  reshaped = snapshot_without_revision()
    .reshape(Topology(["a"], [own]), 0, (_, inherited, _) => inherited[0].state)
  expect reshaped.states["a"] == 70 and reshaped.to_reinject() == [(own, 30)]

  var node = Node.restore(reshaped, "a", run: 3)
  for packet in packets_without_revision() {
    expect node.receive(packet, () => 0) fails :mixed_restore(own)
  }
}

fn process_piece_without_origin() -> Piece<Int, Int> {
  read_either<Piece<Int, Int>>(
    `{"run":2,"number":1,"report":{"process":{"name":"a","state":70,"sent":[[{"from":"a",`
      + `"to":"a","label":""},1]],"received":[[{"from":"a","to":"a","label":""},0]]}}}`,
    "83502d0764766bc193d184df301e36c74a1ecd41616283610ab8156ae141614161400018466283610ab8156a"
      + "e14161416140010201",
  )
}

fn channel_piece_without_origin() -> Piece<Int, Int> {
  read_either<Piece<Int, Int>>(
    `{"run":2,"number":1,"report":{"channel":{"channel":{"from":"a","to":"a","label":""},`
      + `"in_flight":[30]}}}`,
    "83502d0764766bc166738266737c9583610ab8156ae14161416140411e0201",
  )
}

test "pieces without an origin make the snapshot that they made then, which can be restored" {
  var collector = Collector<Int, Int>.new(Topology(["a"], [own]), 2)
  snapshot = snapshot_without_revision()
  expect collector.add(process_piece_without_origin()) is none
  expect collector.add(channel_piece_without_origin()) == snapshot and snapshot.states["a"] == 70

  var node = Node.restore(snapshot, "a", run: 3)
  expect carry_to_self(edit node) == [30]
}

// In another system, a new Bob in run 2 received his own marker.
fn bobs_pieces_without_origin() -> List<Piece<Int, Int>> {
  process = read_either<Piece<Int, Int>>(
    `{"run":2,"number":1,"report":{"process":{"name":"bob","state":100,"sent":[[{"from":"bob",`
      + `"to":"bob","label":""},0]],"received":[[{"from":"bob","to":"bob","label":""},0]]}}}`,
    "83502d0764766bc193d184df301e36c74a1ecd43626f626283610ab8156ae143626f6243626f624000186462"
      + "83610ab8156ae143626f6243626f6240000201",
  )

  channel = read_either<Piece<Int, Int>>(
    `{"run":2,"number":1,"report":{"channel":{"channel":{"from":"bob","to":"bob","label":""},`
      + `"in_flight":[]}}}`,
    "83502d0764766bc166738266737c9583610ab8156ae143626f6243626f6240400201",
  )

  [process, channel]
}

fn only_bob_talks() -> Topology {
  Topology(["ann", "bob"], [Channel { from: "bob", to: "bob" }])
}

fn first_pieces(take node: Node<Int, Int>) -> List<Piece<Int, Int>> {
  node.start_snapshot(100)
  carry_to_self(edit node)
  node.take_pieces()
}

fn new_pieces(name: Str, run: Int) -> List<Piece<Int, Int>> {
  first_pieces(Node.new(only_bob_talks(), name, run))
}

test "a new node's pieces, with an origin or without, don't join a restored node's" {
  snapshot = snapshot_from(new_pieces("ann", 1) + new_pieces("bob", 1), only_bob_talks())
  var collector = Collector<Int, Int>.new(only_bob_talks(), 2)
  expect collector.add(first_pieces(Node.restore(snapshot, "ann", run: 2))[0]) is none
  for piece in new_pieces("bob", 2) + bobs_pieces_without_origin() {
    expect collector.add(piece) fails :mixed_restore("bob")
  }
}

test "pieces without an origin complete a snapshot with a new node's" {
  snapshot =
    snapshot_from(new_pieces("ann", 2) + bobs_pieces_without_origin(), only_bob_talks(), run: 2)
  expect snapshot.states.values() == [100, 100]
}

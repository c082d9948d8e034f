// Reads what the package wrote before packets said how their sender began, and before snapshots had
// revisions. In run 2, a new node whose state was 70 sent itself 30, and took a snapshot.
import bytes { Bytes }
import codec
import json { Json }
import snapshots { Channel, Collector, Node, Packet, Piece, Snapshot, Topology }
import ./helpers { carry_to_self, own, snapshot_from }

fn read_either<T: Json + Bytes<bytes.Anywhere> + Owned>(as_json: Str, as_hex: Str) -> T {
  if each(true, false) { return json.decode<T>(as_json) }
  bytes.try_decode<T>(codec.from_hex(as_hex) else panic("not hex")) else panic("unreadable")
}

fn old_message() -> Packet<Int> {
  read_either<Packet<Int>>(
    `{"run":2,"channel":{"from":"a","to":"a","label":""},"position":{"messages":0,`
      + `"markers":0},"body":{"message":30}}`,
    "8407646673dfa245dd0283610ab8156ae14161416140c1162c181e82b6455af60000",
  )
}

fn old_marker() -> Packet<Int> {
  read_either<Packet<Int>>(
    `{"run":2,"channel":{"from":"a","to":"a","label":""},"position":{"messages":1,`
      + `"markers":0},"body":"marker"}`,
    "8407646673dfa245dd0283610ab8156ae14161416140c06f8682b6455af60100",
  )
}

fn old_process_piece() -> Piece<Int, Int> {
  read_either<Piece<Int, Int>>(
    `{"run":2,"number":1,"report":{"process":{"name":"a","state":70,"sent":[[{"from":"a",`
      + `"to":"a","label":""},1]],"received":[[{"from":"a","to":"a","label":""},0]]}}}`,
    "83502d0764766bc193d184df301e36c74a1ecd41616283610ab8156ae141614161400018466283610ab8156a"
      + "e14161416140010201",
  )
}

fn old_channel_piece() -> Piece<Int, Int> {
  read_either<Piece<Int, Int>>(
    `{"run":2,"number":1,"report":{"channel":{"channel":{"from":"a","to":"a","label":""},`
      + `"in_flight":[30]}}}`,
    "83502d0764766bc166738266737c9583610ab8156ae14161416140411e0201",
  )
}

fn old_snapshot() -> Snapshot<Int, Int> {
  read_either<Snapshot<Int, Int>>(
    `{"run":2,"number":1,"topology":{"processes":["a"],"channels":[{"from":"a","to":"a",`
      + `"label":""}]},"states":{"a":70},"channels":[[{"from":"a","to":"a","label":""},{"sent":1,`
      + `"received":0,"in_flight":[30]}]]}`,
    "852d3d0764766b9d9334aa624161184602016283610ab8156ae14161416140831e367c951ecd00411e01829d"
      + "93b5ff6183610ab8156ae14161416140614161",
  )
}

// Before there were revisions, a node was restored from that snapshot under run 3, and started
// another.
fn old_restored_packets() -> List<Packet<Int>> {
  message = read_either<Packet<Int>>(
    `{"run":3,"channel":{"from":"a","to":"a","label":""},"position":{"messages":0,`
      + `"markers":0},"body":{"message":30},"restored_from":{"run":2,"number":1}}`,
    "85970a07646673dfa245dd820764766b02010383610ab8156ae14161416140c1162c181e82b6455af60000",
  )

  marker = read_either<Packet<Int>>(
    `{"run":3,"channel":{"from":"a","to":"a","label":""},"position":{"messages":1,`
      + `"markers":0},"body":"marker","restored_from":{"run":2,"number":1}}`,
    "85970a07646673dfa245dd820764766b02010383610ab8156ae14161416140c06f8682b6455af60100",
  )

  [message, marker]
}

test "an old packet is delivered by a new node of its run" {
  var node = Node<Int, Int>.new(Topology(["a"], [own]), "a", 2)
  expect node.receive(old_message(), () => 0) == 30
  expect node.receive(old_marker(), () => 0) is none and node.recorded == 1
}

test "an old packet is refused by a restored node of its run" {
  topology = Topology(["a"], [own])
  var first = Node<Int, Int>.new(topology, "a", 1)
  first.start_snapshot(100)
  carry_to_self(edit first)
  snapshot = snapshot_from(first.take_pieces(), topology)

  var node = Node.restore(snapshot, "a", run: 2)
  expect node.receive(each(old_message(), old_marker()), () => 0) fails :mixed_restore(own)
}

test "old pieces make the old snapshot, which can be restored" {
  var collector = Collector<Int, Int>.new(Topology(["a"], [own]), 2)
  snapshot = old_snapshot()
  expect collector.add(old_process_piece()) is none
  expect collector.add(old_channel_piece()) == snapshot and snapshot.states["a"] == 70

  var node = Node.restore(snapshot, "a", run: 3)
  expect carry_to_self(edit node) == [30]
}

test "an old snapshot has no revision, and nor do the old packets of a node restored from it" {
  snapshot = old_snapshot()
  expect snapshot.revision is none

  var node = Node.restore(snapshot, "a", run: 3)
  expect old_restored_packets().filter_map(packet => node.receive(packet, () => 0)) == [30]
  expect node.recorded == 1
}

test "an old snapshot can be reshaped, and a node restored from that refuses those packets" {
  reshaped =
    old_snapshot().reshape(Topology(["a"], [own]), 0, (_, inherited, _) => inherited[0].state)
  expect reshaped.states["a"] == 70 and reshaped.to_reinject() == [(own, 30)]

  var node = Node.restore(reshaped, "a", run: 3)
  for packet in old_restored_packets() {
    expect node.receive(packet, () => 0) fails :mixed_restore(own)
  }
}

// Before pieces said how their node began, a new Bob in run 2 received his own marker.
fn bobs_old_pieces() -> List<Piece<Int, Int>> {
  process = read_either<Piece<Int, Int>>(
    `{"run":2,"number":1,"report":{"process":{"name":"bob","state":100,"sent":[[{"from":"bob",`
      + `"to":"bob","label":""},0]],"received":[[{"from":"bob","to":"bob","label":""},0]]}}}`,
    "83502d0764766bc193d184df301e36c74a1ecd43626f626283610ab8156ae143626f6243626f624000186462"
      + "83610ab8156ae143626f6243626f6240000201",
  )

  channel = read_either<Piece<Int, Int>>(
    `{"run":2,"number":1,"report":{"channel":{"channel":{"from":"bob","to":"bob","label":""},`
      + `"in_flight":[]}}}`,
    "83502d0764766bc166738266737c9583610ab8156ae143626f6243626f6240400201",
  )

  [process, channel]
}

fn only_bob_talks() -> Topology {
  Topology(["ann", "bob"], [Channel { from: "bob", to: "bob" }])
}

fn first_pieces(take node: Node<Int, Int>) -> List<Piece<Int, Int>> {
  node.start_snapshot(100)
  carry_to_self(edit node)
  node.take_pieces()
}

fn new_pieces(name: Str, run: Int) -> List<Piece<Int, Int>> {
  first_pieces(Node.new(only_bob_talks(), name, run))
}

test "a new node's pieces, whether old or today's, don't join a restored node's" {
  snapshot = snapshot_from(new_pieces("ann", 1) + new_pieces("bob", 1), only_bob_talks())
  var collector = Collector<Int, Int>.new(only_bob_talks(), 2)
  expect collector.add(first_pieces(Node.restore(snapshot, "ann", run: 2))[0]) is none
  for piece in new_pieces("bob", 2) + bobs_old_pieces() {
    expect collector.add(piece) fails :mixed_restore("bob")
  }
}

test "old pieces complete a snapshot with a new node's" {
  snapshot = snapshot_from(new_pieces("ann", 2) + bobs_old_pieces(), only_bob_talks(), run: 2)
  expect snapshot.states.values() == [100, 100]
}

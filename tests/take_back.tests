import snapshots { Channel, Collector, Node, Snapshot, Topology, Traffic }

const to_bob = Channel { from: "Ann", to: "Bob" }
const to_ann = Channel { from: "Bob", to: "Ann" }

fn pair() -> Topology { Topology.mesh(["Ann", "Bob"]) }

fn node(name: Str, topology: Topology = pair()) -> Node<Int, Int> { Node.new(topology, name, 1) }

fn not_asked() -> Int { panic("the state was asked for when no snapshot needed it") }

// Carries all that one node has queued to the other, which has this balance at any marker.
fn carry(edit from: Node<Int, Int>, edit to: Node<Int, Int>, balance: Int = 100) -> List<Int> {
  from.take_packets().filter_map(packet => to.receive(packet, () => balance))
}

fn completed(
  edit ann: Node<Int, Int>,
  edit bob: Node<Int, Int>,
  topology: Topology = pair(),
) -> List<Snapshot<Int, Int>> {
  var collector = Collector<Int, Int>.new(topology, ann.run)
  (ann.take_pieces() + bob.take_pieces()).filter_map(piece => collector.add(piece))
}

test "the newest message is taken back first, and leaves no gap" {
  var ann = node("Ann"), bob = node("Bob")
  for amount in [10, 20, 30] { ann.send(to_bob, amount) }
  expect ann.take_back(to_bob) == 30
  expect ann.take_back(to_bob) == 20
  ann.send(to_bob, 5)
  expect ann.take_packets().map(packet => bob.receive(packet, not_asked)) == [some(10), some(5)]
}

test "a message that has left can't be taken back" {
  var ann = node("Ann"), bob = node("Bob")
  expect ann.take_back(to_bob) is none
  ann.send(to_bob, 10)
  left = ann.take_packets()
  expect ann.take_back(to_bob) is none
  ann.send(to_bob, 20)
  expect ann.take_back(to_bob) == 20
  expect ann.take_back(to_bob) is none
  ann.send(to_bob, 40)
  packets = left + ann.take_packets()
  expect packets.map(packet => bob.receive(packet, not_asked)) == [some(10), some(40)]
}

test "other channels' packets stay queued, in their order" {
  to_cy = Channel { from: "Ann", to: "Cy" }
  fees = Channel { ..to_bob, label: "fees" }
  topology = Topology(["Ann", "Bob", "Cy"], [to_bob, to_ann, to_cy, fees])
  var ann = node("Ann", topology), bob = node("Bob", topology), cy = node("Cy", topology)
  ann.send(to_bob, 10)
  ann.send(to_cy, 20)
  ann.send(fees, 1)
  ann.send(to_cy, 30)
  expect ann.take_back(to_bob) == 10

  [first, second, third] = ann.take_packets() else panic("three should be left")
  expect cy.receive(first, not_asked) == 20
  expect bob.receive(second, not_asked) == 1
  expect cy.receive(third, not_asked) == 30
}

test "taking back is refused on a channel that the node can't send on" {
  var ann = node("Ann"), bob = node("Bob")
  to_rome = Channel { from: "Ann", to: "Rome" }
  ann.send(to_bob, 10)
  expect ann.take_back(to_ann) fails :unknown_channel(to_ann)
  expect ann.take_back(to_rome) fails :unknown_channel(Channel {
    from: "Ann",
    to: "Rome",
    label: "",
  })

  expect carry(edit ann, edit bob) == [10]
}

test "a later snapshot counts a message that was taken back as never sent" {
  var ann = node("Ann"), bob = node("Bob")
  for amount in [10, 20] { ann.send(to_bob, amount) }
  expect ann.take_back(to_bob) == 20
  bob.start_snapshot(100)
  expect carry(edit bob, edit ann, balance: 90).is_empty()
  expect carry(edit ann, edit bob) == [10]

  [snapshot] = completed(edit ann, edit bob) else panic("one should complete")
  expect snapshot.states.values() == [90, 100]
  expect snapshot.channels[to_bob] == Traffic<Int> { sent: 1, received: 0, in_flight: [10] }
}

test "a message that a snapshot has counted as sent stays, and a newer one can go" {
  var ann = node("Ann"), bob = node("Bob")
  ann.send(to_bob, 10)
  bob.start_snapshot(100)

  // Ann records her state because she starts too, or because Bob's marker reaches her.
  if each(true, false) {
    ann.start_snapshot(90)
  } else {
    _ = carry(edit bob, edit ann, balance: 90)
  }

  ann.send(to_bob, 20)
  expect ann.take_back(to_bob) == 20
  expect ann.take_back(to_bob) is none
  expect carry(edit ann, edit bob) == [10]
  expect carry(edit bob, edit ann).is_empty()

  [snapshot] = completed(edit ann, edit bob) else panic("one should complete")
  expect snapshot.states.values() == [90, 100]
  expect snapshot.channels[to_bob] == Traffic<Int> { sent: 1, received: 0, in_flight: [10] }
}

test "markers that were only passed on don't stop a message from being taken back" {
  var ann = node("Ann"), bob = node("Bob")
  for amount in [10, 20, 30] { ann.send(to_bob, amount) }
  ann.abandon_through(2)
  for _ in 0..2 { bob.start_snapshot(100) }
  expect carry(edit bob, edit ann).is_empty()
  expect ann.take_back(to_bob) == 30
  expect ann.take_back(to_bob) == 20
  ann.send(to_bob, 5)

  bob.start_snapshot(100)
  expect carry(edit bob, edit ann, balance: 85).is_empty()
  expect carry(edit ann, edit bob) == [10, 5]
  [snapshot] = completed(edit ann, edit bob) else panic("one should complete")
  expect snapshot.number == 3 and snapshot.states.values() == [85, 100]
  expect snapshot.channels[to_bob] == Traffic<Int> { sent: 2, received: 0, in_flight: [10, 5] }
}

test "giving up an unfinished snapshot frees the messages that only it had counted" {
  var ann = node("Ann"), bob = node("Bob")
  ann.send(to_bob, 10)
  bob.start_snapshot(100)
  _ = carry(edit bob, edit ann, balance: 90)
  ann.send(to_bob, 20)
  expect ann.start_snapshot(70) == 2
  if each(true, false) { ann.abandon_through(1) }
  expect ann.take_back(to_bob) is none

  // Ann has made all of her pieces of snapshot 1, so it still completes, and needs the 10.
  ann.abandon_through(each(2, 1 << 56))
  expect ann.take_back(to_bob) == 20
  expect ann.take_back(to_bob) is none
  expect carry(edit ann, edit bob) == [10]
  expect carry(edit bob, edit ann).is_empty()

  [snapshot] = completed(edit ann, edit bob) else panic("one should complete")
  expect snapshot.number == 1 and snapshot.states.values() == [90, 100]
  expect snapshot.channels[to_bob] == Traffic<Int> { sent: 1, received: 0, in_flight: [10] }
}

test "a node with no incoming channels has finished a snapshot as soon as it starts one" {
  topology = Topology(["Ann", "Bob"], [to_bob])
  var ann = node("Ann", topology), bob = node("Bob", topology)
  ann.send(to_bob, 10)
  ann.start_snapshot(90)
  ann.abandon_through(1)
  expect ann.take_back(to_bob) is none
  expect carry(edit ann, edit bob, balance: 110) == [10]
  [snapshot] = completed(edit ann, edit bob, topology) else panic("one should complete")
  expect snapshot.states.values() == [90, 110]
}

test "a message that a restore put back stays, and a newer one can go" {
  var ann = node("Ann"), bob = node("Bob")
  ann.send(to_bob, 10)
  bob.start_snapshot(100)
  _ = carry(edit bob, edit ann, balance: 90)
  _ = carry(edit ann, edit bob)
  [snapshot] = completed(edit ann, edit bob) else panic("one should complete")

  ann = Node.restore(snapshot, "Ann", run: 2)
  bob = Node.restore(snapshot, "Bob", run: 2)
  ann.send(to_bob, 20)
  expect ann.take_back(to_bob) == 20
  expect ann.take_back(to_bob) is none
  ann.send(to_bob, 30)
  expect carry(edit ann, edit bob) == [10, 30]
}

test "a message that is itself none isn't mistaken for having nothing to take back" {
  var ann = Node<Int, Text?>.new(pair(), "Ann", 1)
  ann.send(to_bob, "rent")
  ann.send(to_bob, none)
  expect ann.take_back(to_bob) is some(none)
  expect ann.take_back(to_bob) is some(some("rent"))
  expect ann.take_back(to_bob) is none
}

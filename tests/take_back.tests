// Ann takes back her payments, until it's too late.
import snapshots { Channel, Topology, Traffic }
import ./accounts { Account, bank, collect, snapshot_of_200, to_ann, to_bob }
import ./helpers { link, new_node, not_asked }

test "the newest message is taken back first, and leaves no gap" {
  var ann = Account.open("ann"), bob = Account.open("bob")
  for amount in [10, 20, 30] { ann.pay(to_bob, amount) }
  expect ann.take_back(to_bob) == 30
  expect ann.take_back(to_bob) == 20
  ann.pay(to_bob, 5)
  expect ann.node.take_packets().map(packet => bob.node.receive(packet, not_asked))
    == [some(10), some(5)]
}

test "a message that has left can't be taken back" {
  var ann = Account.open("ann"), bob = Account.open("bob")
  expect ann.take_back(to_bob) is none
  ann.pay(to_bob, 10)
  left = ann.node.take_packets()
  expect ann.take_back(to_bob) is none
  ann.pay(to_bob, 20)
  expect ann.take_back(to_bob) == 20
  expect ann.take_back(to_bob) is none
  ann.pay(to_bob, 40)
  packets = left + ann.node.take_packets()
  expect packets.map(packet => bob.node.receive(packet, not_asked)) == [some(10), some(40)]
}

test "other channels' packets stay queued, in their order" {
  to_cy = link("ann", "cy")
  fees = Channel { ..to_bob, label: "fees" }
  topology = Topology(["ann", "bob", "cy"], [to_bob, to_ann, to_cy, fees])
  var ann = Account.open("ann", 1, topology), bob = Account.open("bob", 1, topology)
  var cy = Account.open("cy", 1, topology)
  ann.pay(to_bob, 10)
  ann.pay(to_cy, 20)
  ann.pay(fees, 1)
  ann.pay(to_cy, 30)
  expect ann.take_back(to_bob) == 10

  [first, second, third] = ann.node.take_packets() else panic("three should be left")
  expect cy.node.receive(first, not_asked) == 20
  expect bob.node.receive(second, not_asked) == 1
  expect cy.node.receive(third, not_asked) == 30
}

test "taking back is refused on a channel that the node can't send on" {
  var ann = Account.open("ann"), bob = Account.open("bob")
  to_rome = link("ann", "rome")
  ann.pay(to_bob, 10)
  expect ann.take_back(to_ann) fails :unknown_channel(to_ann)
  expect ann.take_back(to_rome) fails :unknown_channel(Channel {
    from: "ann",
    to: "rome",
    label: "",
  })

  expect bob.hear_from(edit ann) == [10]
}

test "a later snapshot counts a message that was taken back as never sent" {
  var ann = Account.open("ann"), bob = Account.open("bob")
  for amount in [10, 20] { ann.pay(to_bob, amount) }
  expect ann.take_back(to_bob) == 20
  bob.node.start_snapshot(bob.balance)
  expect ann.hear_from(edit bob).is_empty()
  expect bob.hear_from(edit ann) == [10]

  snapshot = collect(edit ann, edit bob)
  expect snapshot.states.values() == [90, 100]
  expect snapshot.channels[to_bob] == Traffic<Int> { sent: 1, received: 0, in_flight: [10] }
}

test "a message that a snapshot has counted as sent stays, and a newer one can go" {
  var ann = Account.open("ann"), bob = Account.open("bob")
  ann.pay(to_bob, 10)
  bob.node.start_snapshot(bob.balance)

  // Ann records her state because she starts too, or because Bob's marker reaches her.
  if each(true, false) { ann.node.start_snapshot(ann.balance) } else { ann.hear_from(edit bob) }

  ann.pay(to_bob, 20)
  expect ann.take_back(to_bob) == 20
  expect ann.take_back(to_bob) is none
  expect bob.hear_from(edit ann) == [10]
  expect ann.hear_from(edit bob).is_empty()

  snapshot = collect(edit ann, edit bob)
  expect snapshot.states.values() == [90, 100]
  expect snapshot.channels[to_bob] == Traffic<Int> { sent: 1, received: 0, in_flight: [10] }
}

test "markers that were only passed on don't stop a message from being taken back" {
  var ann = Account.open("ann"), bob = Account.open("bob")
  for amount in [10, 20, 30] { ann.pay(to_bob, amount) }
  ann.node.abandon_through(2)
  for _ in 0..2 { bob.node.start_snapshot(bob.balance) }
  expect ann.hear_from(edit bob).is_empty()
  expect ann.take_back(to_bob) == 30
  expect ann.take_back(to_bob) == 20
  ann.pay(to_bob, 5)

  bob.node.start_snapshot(bob.balance)
  expect ann.hear_from(edit bob).is_empty()
  expect bob.hear_from(edit ann) == [10, 5]
  snapshot = collect(edit ann, edit bob)
  expect snapshot.number == 3 and snapshot.states.values() == [85, 100]
  expect snapshot.channels[to_bob] == Traffic<Int> { sent: 2, received: 0, in_flight: [10, 5] }
}

test "giving up an unfinished snapshot frees the messages that only it had counted" {
  var ann = Account.open("ann"), bob = Account.open("bob")
  ann.pay(to_bob, 10)
  bob.node.start_snapshot(bob.balance)
  ann.hear_from(edit bob)
  ann.pay(to_bob, 20)
  expect ann.node.start_snapshot(ann.balance) == 2
  if each(true, false) { ann.node.abandon_through(1) }
  expect ann.take_back(to_bob) is none

  // Ann has made all of her pieces of snapshot 1, so it still completes, and needs the 10.
  ann.node.abandon_through(each(2, 1 << 56))
  expect ann.take_back(to_bob) == 20
  expect ann.take_back(to_bob) is none
  expect bob.hear_from(edit ann) == [10]
  expect ann.hear_from(edit bob).is_empty()

  snapshot = collect(edit ann, edit bob)
  expect snapshot.number == 1 and snapshot.states.values() == [90, 100]
  expect snapshot.channels[to_bob] == Traffic<Int> { sent: 1, received: 0, in_flight: [10] }
}

test "a node with no incoming channels has finished a snapshot as soon as it starts one" {
  topology = Topology(["ann", "bob"], [to_bob])
  var ann = Account.open("ann", 1, topology), bob = Account.open("bob", 1, topology)
  ann.pay(to_bob, 10)
  ann.node.start_snapshot(ann.balance)
  ann.node.abandon_through(1)
  expect ann.take_back(to_bob) is none
  expect bob.hear_from(edit ann) == [10]
  snapshot = collect(edit ann, edit bob, topology)
  expect snapshot.states.values() == [90, 110]
}

test "a message that a restore put back stays, and a newer one can go" {
  snapshot = snapshot_of_200()
  var ann = Account.restore(snapshot, "ann", run: 2), bob = Account.restore(snapshot, "bob", run: 2)
  ann.pay(to_bob, 20)
  expect ann.take_back(to_bob) == 20
  expect ann.take_back(to_bob) is none
  ann.pay(to_bob, 30)
  expect bob.hear_from(edit ann) == [10, 30]
}

test "a message that is itself none isn't mistaken for having nothing to take back" {
  var ann = new_node<Text?>("ann", bank())
  ann.send(to_bob, "rent")
  ann.send(to_bob, none)
  expect ann.take_back(to_bob) is some(none)
  expect ann.take_back(to_bob) is some(some("rent"))
  expect ann.take_back(to_bob) is none
}

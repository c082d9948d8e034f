// Restores Ann and Bob from snapshots that may not be the same.
import bytes
import json
import snapshots { ChannelReport, Collector, Missing, Node, Piece, Topology }
import ./accounts { Account, Audit, audit, bank, snapshot_of_200, to_ann, to_bob }
import ./helpers { not_asked }

// In the first, $30 is on its way from Bob to Ann. In the second, it has arrived.
fn two_snapshots(run: Int = 1) -> (Audit, Audit) {
  var ann = Account.open("ann", run), bob = Account.open("bob", run)
  bob.pay(to_ann, 30)
  first = audit(edit ann, edit bob)
  second = audit(edit ann, edit bob)
  expect first.states.values() == [100, 70] and first.to_reinject() == [(to_ann, 30)]
  expect second.states.values() == [130, 70] and second.to_reinject().is_empty()
  (first, second)
}

test "processes that are restored from different snapshots refuse each other's packets" {
  (first, second) = two_snapshots()
  var ann = Account.restore(second, "ann", run: 2), bob = Account.restore(first, "bob", run: 2)
  reinjected = bob.node.take_packets()[0]
  for _ in 0..2 {
    expect ann.node.receive(reinjected, not_asked) fails :mixed_restore(to_ann)
  }

  ann.node.start_snapshot(ann.balance)
  marker = ann.node.take_packets()[0]
  expect bob.node.receive(marker, not_asked) fails :mixed_restore(to_bob)
  expect bob.node.take_packets().is_empty() and bob.node.take_pieces().is_empty()
}

test "a mixed restore is checked after the run and the channel, and before the turn" {
  (first, second) = two_snapshots()
  var ann = Account.restore(second, "ann", run: 2), bob = Account.restore(first, "bob", run: 2)
  var earlier = Account.open("bob", run: 1)
  earlier.node.send(to_ann, 30)
  expect ann.hear_from(edit earlier) fails :wrong_run(1)

  ann.node.send(to_bob, 5)
  ann.node.send(to_bob, 6)
  early = ann.node.take_packets()[1]
  expect bob.node.receive(early, not_asked) fails :mixed_restore(to_bob)

  var other_bob = Account.open("bob", run: 2)
  expect other_bob.hear_from(edit bob) fails :unknown_channel(to_ann)
}

test "a restored process refuses one that's new, or from another run's snapshot, and is refused" {
  var ann = Account.restore(two_snapshots().0, "ann", run: 3)
  var bob = if each(true, false) {
    Account.open("bob", run: 3)
  } else {
    Account.restore(two_snapshots(run: 2).0, "bob", run: 3)
  }

  ann.node.send(to_bob, 5)
  bob.node.send(to_ann, 5)
  expect ann.hear_from(edit bob) fails :mixed_restore(to_ann)
  expect bob.hear_from(edit ann) fails :mixed_restore(to_bob)
}

test "a copy of a snapshot is the same snapshot" {
  (first, _) = two_snapshots()
  read_back = json.decode<Audit>(json.encode(first))
  var ann = Account.restore(first, "ann", run: 3), bob = Account.restore(read_back, "bob", run: 3)
  ann.hear_from(edit bob)
  next = audit(edit ann, edit bob)
  expect next.states.values() == [130, 70] and next.to_reinject().is_empty()
}

test "a snapshot that differs only in its revision is another snapshot" {
  (first, _) = two_snapshots()
  saved = json.encode(first).replace(`"number":1`, `"number":1,"revision":0`)
  revised = json.decode<Audit>(saved)
  expect first.revision is none and revised.revision == 0

  var ann = Account.restore(first, "ann", run: 2), bob = Account.restore(revised, "bob", run: 2)
  expect ann.hear_from(edit bob) fails :mixed_restore(to_ann)
}

// The snapshot of 200, with nothing changed but its revision.
fn revision_of_200(revision: Int) -> Audit {
  snapshot_of_200().reshape(bank(), revision, (_, inherited, _) => inherited[0].state)
}

test "nothing passes between a revision and its original, or another revision" {
  var ann = Account.restore(revision_of_200(0), "ann", run: 2)
  var bob = Account.restore(each(snapshot_of_200(), revision_of_200(8)), "bob", run: 2)
  ten = ann.node.take_packets()[0]
  expect ten.body == :message(10)
  expect bob.node.receive(ten, not_asked) fails :mixed_restore(to_bob)

  bob.node.start_snapshot(bob.balance)
  marker = bob.node.take_packets()[0]
  expect marker.body is :marker
  expect ann.node.receive(marker, not_asked) fails :mixed_restore(to_ann)
}

test "a copy of a revision is the same revision" {
  revised = revision_of_200(0)
  read_back = bytes.try_decode<Audit>(bytes.encode(revised)) else panic("unreadable")
  var ann = Account.restore(revised, "ann", run: 2), bob = Account.restore(read_back, "bob", run: 2)
  ann.pay(to_bob, 20)
  packets = ann.node.take_packets()
  expect packets.filter_map(packet => bob.node.receive(packet, not_asked)) == [10, 20]
}

fn apart() -> Topology { Topology(["ann", "bob"], []) }

// Reshapes the snapshot of 200 to have no channels, with the $10 handed to one of the two.
fn handed_to(name: Str, revision: Int) -> Audit {
  snapshot_of_200().reshape(
    apart(),
    revision,
    router: (_, _) => :process(name),
    make_state: (_, inherited, handed) => inherited[0].state + handed.sum(item => item.message),
  )
}

fn first_piece(snapshot: Audit, name: Str, run: Int = 2) -> Piece<Int, Int> {
  var account = Account.restore(snapshot, name, run)
  account.node.start_snapshot(account.balance)
  account.node.take_pieces()[0]
}

test "a mixed restore gives no snapshot, though no channel joins its two sides" {
  (anns, bobs) = (first_piece(handed_to("ann", 1), "ann"), first_piece(handed_to("bob", 2), "bob"))
  var collector = Collector<Int, Int>.new(apart(), 2)
  expect collector.add(anns) is none
  for _ in 0..2 { expect collector.add(bobs) fails :mixed_restore("bob") }
  expect collector.progress(1) == :waiting(Missing { processes: ["bob"], channels: [] })
  collector.abandon_through(1)
  expect collector.add(bobs) fails :closed(1)

  var another = Collector<Int, Int>.new(apart(), 2)
  expect another.add(bobs) is none
  expect another.add(anns) fails :mixed_restore("ann")
}

test "pieces of nodes that began alike complete a snapshot, even after another was refused" {
  var collector = Collector<Int, Int>.new(apart(), 2)
  expect collector.add(first_piece(handed_to("ann", 1), "ann")) is none
  if each(false, true) {
    expect collector.add(first_piece(handed_to("bob", 2), "bob")) fails :mixed_restore("bob")
  }

  snapshot = collector.add(first_piece(handed_to("ann", 1), "bob")) else panic("incomplete")
  expect snapshot.states.values() == [100, 100]
}

fn two_pieces(take node: Node<Int, Int>) -> List<Piece<Int, Int>> {
  for _ in 0..2 { node.start_snapshot(100) }
  node.take_pieces()
}

test "each snapshot's first piece decides who is refused, even if it's the odd one out" {
  trio = Topology(["ann", "bob", "cy"], [])
  saved = handed_to("bob", 1).reshape(trio, 2, (_, _, _) => 100)
  anns = two_pieces(Node.restore(saved, "ann", run: 2))
  bobs = two_pieces(Node.restore(saved, "bob", run: 2))
  cys = two_pieces(Node.new(trio, "cy", run: 2))

  var collector = Collector<Int, Int>.new(trio, 2)
  expect collector.add(cys[0]) is none
  expect collector.add(anns[0]) fails :mixed_restore("ann")
  expect collector.add(bobs[0]) fails :mixed_restore("bob")

  expect collector.add(anns[1]) is none and collector.add(bobs[1]) is none
  expect collector.add(cys[1]) fails :mixed_restore("cy")

  expect collector.incomplete() == [1, 2]
  expect collector.progress(1) == :waiting(Missing { processes: ["ann", "bob"], channels: [] })
  expect collector.progress(2) == :waiting(Missing { processes: ["cy"], channels: [] })
}

test "how a piece's node began is checked after every other reason to refuse it" {
  var collector = Collector<Int, Int>.new(Topology(["ann", "cy"], []), 2)
  expect collector.add(first_piece(handed_to("ann", 1), "ann")) is none

  other = handed_to("bob", 2)
  expect collector.add(first_piece(other, "ann", run: 3)) fails :wrong_run(3)
  expect collector.add(first_piece(other, "bob")) fails :unknown_process("bob")
  expect collector.add(first_piece(other, "ann")) fails :repeated

  report = ChannelReport<Int> { channel: to_ann, in_flight: [] }
  piece = Piece { ..first_piece(other, "ann"), report: :channel(report) }
  expect collector.add(piece) fails :unknown_channel(to_ann)
}

test "a channel's piece is refused in the name of its receiver, who made it" {
  var ann = Account.open("ann", run: 2), bob = Account.open("bob", run: 2)
  ann.node.start_snapshot(ann.balance)
  bob.hear_from(edit ann)

  var collector = Collector<Int, Int>.new(bank(), 2)
  expect collector.add(first_piece(snapshot_of_200(), "ann")) is none
  expect collector.add(bob.node.take_pieces()[1]) fails :mixed_restore("bob")
}

test "a piece is compared only with those of its own snapshot" {
  var collector = Collector<Int, Int>.new(apart(), 2)
  expect collector.add(first_piece(handed_to("ann", 1), "ann")) is none
  expect collector.add(Piece { ..first_piece(handed_to("bob", 2), "bob"), number: 2 }) is none
}

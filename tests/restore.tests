import snapshots { Node, RunReused, Snapshot, Traffic }
import ./accounts { Account, audit, to_bob }
import ./helpers { ab, ba, carry, new_node, pair, snapshot_from }

// Both processes start the snapshot with their messages still on the way.
fn busy_snapshot() -> Snapshot<Int, Text> {
  var a = new_node<Text>("a"), b = new_node<Text>("b")
  for word in ["one", "two"] { a.send(ab, word) }
  b.send(ba, "three")
  a.start_snapshot(10)
  b.start_snapshot(20)
  carry(edit a, edit b)
  carry(edit b, edit a)
  snapshot_from(a.take_pieces() + b.take_pieces(), pair())
}

test "a snapshot lists the messages to reinject" {
  expect busy_snapshot().to_reinject() == [(ab, "one"), (ab, "two"), (ba, "three")]
}

test "restored nodes deliver what was in flight ahead of anything new" {
  snapshot = busy_snapshot()
  var a = Node.restore(snapshot, "a", run: 2), b = Node.restore(snapshot, "b", run: 2)
  a.send(ab, "new")
  expect carry(edit a, edit b) == ["one", "two", "new"]
  expect carry(edit b, edit a) == ["three"]
  expect a.start_snapshot(0) == 1
}

test "a message that's still in flight at a second crash is delivered once" {
  var ann = Account.open("ann"), bob = Account.open("bob")
  ann.node.abandon_through(5)
  bob.node.abandon_through(5)
  ann.pay(to_bob, 10)
  first = audit(edit bob, edit ann)
  expect first.number == 6 and first.to_reinject() == [(to_bob, 10)]

  ann = Account.restore(first, "ann", run: 2)
  bob = Account.restore(first, "bob", run: 2)
  expect ann.node.recorded == 0
  second = audit(edit bob, edit ann)
  expect second.run == 2 and second.number == 1
  expect second.channels[to_bob] == Traffic<Int> { sent: 1, received: 0, in_flight: [10] }

  ann = Account.restore(second, "ann", run: 3)
  bob = Account.restore(second, "bob", run: 3)
  expect ann.node.take_back(to_bob) is none
  expect bob.hear_from(edit ann) == [10]
}

test "a restore needs a process of the snapshot, and a new run" {
  expect Node.restore(busy_snapshot(), "c", run: 2) fails :unknown_process("c")
  expect Node.restore(busy_snapshot(), "a", run: 1) fails RunReused { run: 1 }
}

// Ann and Bob have $200 between them. A state is a balance, and a message is an amount.
import snapshots { Channel, ChannelError, Collector, Node, Snapshot, Topology }

const to_ann = Channel { from: "bob", to: "ann" }

fn bank() -> Topology { Topology.mesh(["ann", "bob"]) }

fn not_asked() -> Int { panic("the state was asked for when no snapshot needed it") }

type Account { balance: Int, node: Node<Int, Int> }

fn Account.open(name: Str, run: Int) -> Account {
  Account { balance: 100, node: Node.new(bank(), name, run) }
}

fn Account.restore(snapshot: Snapshot<Int, Int>, name: Str, run: Int) -> Account {
  Account { balance: snapshot.states[name], node: Node.restore(snapshot, name, run) }
}

fn Account.hear_from(edit self, edit other: Account) {
  for packet in other.node.take_packets() {
    if @node.receive(packet, () => @balance) is some(amount) { @balance += amount }
  }
}

fn audit(edit ann: Account, edit bob: Account) -> Snapshot<Int, Int> {
  ann.node.start_snapshot(ann.balance)
  bob.hear_from(edit ann)
  ann.hear_from(edit bob)
  var collector = Collector<Int, Int>.new(bank(), ann.node.run)
  (ann.node.take_pieces() + bob.node.take_pieces()).filter_map(piece => collector.add(piece))[0]
}

// In the first, $30 is on its way from Bob to Ann. In the second, it has arrived.
fn two_snapshots(run: Int = 1) -> (Snapshot<Int, Int>, Snapshot<Int, Int>) {
  var ann = Account.open("ann", run), bob = Account.open("bob", run)
  bob.node.send(to_ann, 30)
  bob.balance -= 30
  first = audit(edit ann, edit bob)
  second = audit(edit ann, edit bob)
  expect first.states.values() == [100, 70] and first.to_reinject() == [(to_ann, 30)]
  expect second.states.values() == [130, 70] and second.to_reinject().is_empty()
  (first, second)
}

test "processes that are restored from different snapshots refuse each other's packets" {
  (first, second) = two_snapshots()
  var ann = Account.restore(second, "ann", run: 2), bob = Account.restore(first, "bob", run: 2)
  reinjected = bob.node.take_packets()[0]
  expect ann.node.receive(reinjected, not_asked) fails ChannelError(_)
}

test "a restored process and a new one refuse each other's packets" {
  (first, _) = two_snapshots()
  var ann = Account.restore(first, "ann", run: 3), bob = Account.open("bob", run: 3)
  expect audit(edit ann, edit bob) fails ChannelError(_)
}

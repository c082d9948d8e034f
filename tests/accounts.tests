// Helpers for other tests. Ann and Bob have $200 between them. A state is a balance, and a message
// is an amount.
import snapshots { Channel, Node, Snapshot, Topology }
import ./helpers { snapshot_from }

pub type Audit = Snapshot<Int, Int>

pub const to_ann = Channel { from: "bob", to: "ann" }
pub const to_bob = Channel { from: "ann", to: "bob" }

pub fn bank() -> Topology { Topology.mesh(["ann", "bob"]) }

pub type Account { pub balance: Int, pub node: Node<Int, Int> }

pub fn Account.open(name: Str, run: Int = 1, topology: Topology = bank()) -> Account {
  Account { balance: 100, node: Node.new(topology, name, run) }
}

pub fn Account.restore(snapshot: Audit, name: Str, run: Int) -> Account {
  Account { balance: snapshot.states[name], node: Node.restore(snapshot, name, run) }
}

pub fn Account.pay(edit self, channel: Channel, amount: Int) {
  @node.send(channel, amount)
  @balance -= amount
}

pub fn Account.take_back(edit self, channel: Channel) -> Int? {
  amount = try @node.take_back(channel)
  @balance += amount
  amount
}

// Receives all that the other has queued, and returns the amounts.
pub fn Account.hear_from(edit self, edit other: Account) -> ignorable List<Int> {
  other.node.take_packets().filter_map(packet => {
    amount = try @node.receive(packet, () => @balance)
    @balance += amount
    amount
  })
}

// The one snapshot that their waiting pieces complete.
pub fn collect(edit one: Account, edit other: Account, topology: Topology = bank()) -> Audit {
  snapshot_from(one.node.take_pieces() + other.node.take_pieces(), topology, one.node.run)
}

pub fn audit(edit starter: Account, edit other: Account) -> Audit {
  starter.node.start_snapshot(starter.balance)
  other.hear_from(edit starter)
  starter.hear_from(edit other)
  collect(edit starter, edit other)
}

// Number 1 of run 1, in which $10 is on its way from Ann to Bob.
pub fn snapshot_of_200() -> Audit {
  var ann = Account.open("ann"), bob = Account.open("bob")
  ann.pay(to_bob, 10)
  snapshot = audit(edit bob, edit ann)
  expect snapshot.states.values() == [90, 100] and snapshot.to_reinject() == [(to_bob, 10)]
  snapshot
}

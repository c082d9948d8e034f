// Three branches of a bank wire money to each other over a slow network. Audits run while they
// work, and always find all of it. Then the bank crashes, and resumes from its last audit.
import clock { random_id }
import random
import snapshots {
  Channel, Collector, Node, Packet, Run, Snapshot, Topology, decode_checked, encode_checked,
}

// A branch's state is its balance, and a message is an amount. Both are in dollars.
type Audit = Snapshot<Int, Int>
type Branch { balance: Int, node: Node<Int, Int> }

type Bank {
  branches: Map<Text, Branch>,
  // Stands in for the network. Each channel's packets arrive in order, but after any delay.
  wires: Map<Channel, Deque<Packet<Int>>> = Map(),
  collector: Collector<Int, Int>,
  last_audit: Audit? = none,
}

// Draw one number for each start or restore, and give it to every node and the collector. It comes
// from the system, since a constant, a seeded generator or `audit.run + 1` would give it again
// after the next crash.
fn new_run() -> Run { random_id(1 << 50) }

fn Bank.open(topology: Topology) -> Bank {
  run = new_run()
  branches = Map.of(topology.processes.keys(), name => {
    (copy name, Branch { balance: 1000, node: Node.new(topology, name, run) })
  })

  Bank { branches, collector: Collector.new(topology, run) }
}

fn Bank.restore(audit: Audit) -> Bank {
  run = new_run()
  var branches = Map<Text, Branch>()
  for name, balance in audit.states {
    branches[name] = Branch { balance, node: Node.restore(audit, name, run) }
  }

  Bank { branches, collector: Collector.new(audit.topology, run) }
}

fn Bank.save(self) -> List<u8> {
  encode_checked(@last_audit else panic("the audits had time to finish"))
}

// The balance changes along with the send or the receive, before the node is used again.
fn Branch.pay(edit self, channel: Channel, amount: Int) {
  if amount > @balance { return }
  @node.send(channel, amount)
  @balance -= amount
}

fn Branch.receive(edit self, take packet: Packet<Int>) {
  if @node.receive(packet, () => @balance) is some(amount) { @balance += amount }
}

fn Bank.start_audit(edit self, name: Str) {
  edit branch = @branches[name]
  Console.print("{name} starts audit {branch.node.start_snapshot(branch.balance)}")
}

// Each round, one channel gets a payment and another delivers up to two packets.
fn Bank.work(edit self, rounds: Size, edit rng: random.Rng) {
  channels = @collector.topology.channels.keys()
  for _ in 0..rounds {
    @carry_output()
    paying = channels[rng.below(channels.size)]
    @branches[paying.from].pay(paying, 1 + rng.below(99))

    delivering = channels[rng.below(channels.size)]
    for _ in 0..2 {
      packet = @wires.get_or_insert(delivering, Deque()).pop_front() else break
      @branches[delivering.to].receive(packet)
    }
  }
}

fn Bank.carry_output(edit self) {
  for _, edit branch in @branches {
    for packet in branch.node.take_packets() {
      @wires.get_or_insert(packet.channel, Deque()).push_back(packet)
    }

    for piece in branch.node.take_pieces() {
      audit = @collector.add(piece) else continue
      print_audit(audit)
      @last_audit = audit
    }
  }
}

fn print_audit(audit: Audit) {
  held = audit.states.values().sum()
  wired = audit.channels.values().sum(traffic => traffic.in_flight.sum())
  Console.print("audit {audit.number}: ${held} held + ${wired} in flight = ${held + wired}")
}

fn print_missing(collector: Collector<Int, Int>) {
  for number in collector.incomplete() {
    :waiting(missing) = collector.progress(number) else continue
    pieces = missing.processes + missing.channels.map(channel => "{channel}")
    Console.print("audit {number} is waiting for {pieces.join(", ")}")
  }
}

fn work_until_crash(edit rng: random.Rng) -> Bank {
  var bank = Bank.open(Topology.mesh(["Oslo", "Lima", "Pune"]))
  bank.work(20, edit rng)
  bank.start_audit("Oslo")
  bank.work(12, edit rng)
  bank.start_audit("Lima")
  bank.work(8, edit rng)
  print_missing(bank.collector)
  bank.work(60, edit rng)
  bank
}

fn resume(saved: [u8], edit rng: random.Rng) -> Bank {
  audit = decode_checked<Audit>(saved)
  Console.print("the bank crashes, and goes back to audit {audit.number}")
  for (channel, amount) in audit.to_reinject() { Console.print("  ${amount} is back on {channel}") }

  var bank = Bank.restore(audit)
  bank.start_audit("Pune")
  bank.work(60, edit rng)
  bank
}

fn main() {
  var rng = random.new(7)
  saved = work_until_crash(edit rng).save()
  _ = resume(saved, edit rng)
}

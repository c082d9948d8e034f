// A bank has $3,000 in Oslo, Lima and Pune. A state is a balance, and a message is an amount.
import bytes
import json
import snapshots {
  Channel, Handed, Inherited, Node, ReshapeError, Route, RunReused, Stranded, Topology, Traffic,
}
import ./accounts { Account, Audit, audit, snapshot_of_200, to_bob }
import ./helpers { link, new_nodes, not_asked, snapshot_from }

// Each node starts a snapshot before any more is delivered, so all that's queued is in flight.
fn audit_all(topology: Topology, edit nodes: Map<Text, Node<Int, Int>>, balances: [Int]) -> Audit {
  names = nodes.keys()
  for at, name in names { nodes[name].start_snapshot(balances[at]) }
  for name in names {
    for packet in nodes[name].take_packets() {
      _ = nodes[packet.channel.to].receive(packet, not_asked)
    }
  }

  snapshot_from(names.flat_map(name => nodes[name].take_pieces()), topology, nodes[names[0]].run)
}

fn snapshot_of_3000() -> Audit {
  topology = Topology.mesh(["Oslo", "Lima", "Pune"])
  var nodes = new_nodes(topology)
  _ = audit_all(topology, edit nodes, [1060, 990, 950])
  for (from, to, amount) in [
    ("Oslo", "Lima", 10),
    ("Oslo", "Lima", 20),
    ("Oslo", "Pune", 30),
    ("Lima", "Pune", 40),
    ("Lima", "Pune", 50),
    ("Pune", "Oslo", 60),
    ("Pune", "Lima", 70),
  ] {
    nodes[from].send(link(from, to), amount)
  }

  audit_all(topology, edit nodes, [1000, 900, 820])
}

fn with_kyiv() -> Topology { Topology.mesh(["Oslo", "Lima", "Pune", "Kyiv"]) }

fn without_pune() -> Topology { Topology.mesh(["Oslo", "Lima"]) }

fn one_heir(name: Str, heir: Str) -> Map<Text, Text> { Map.of_pairs([(copy name, copy heir)]) }

fn add_up(_name: Str, inherited: [Inherited<Int>], handed: [Handed<Int>]) -> Int {
  inherited.sum(item => item.state) + handed.sum(item => item.message)
}

fn no_state(_name: Str, _inherited: [Inherited<Int>], _handed: [Handed<Int>]) -> Int { not_asked() }

fn through_bytes(snapshot: Audit) -> Audit {
  bytes.try_decode<Audit>(bytes.encode(snapshot)) else panic("unreadable")
}

test "a branch opens" {
  reshaped = snapshot_of_3000().reshape(with_kyiv(), 7, (name, inherited, handed) => {
    expect inherited.is_empty() == (name == "Kyiv") and handed.is_empty()
    add_up(name, inherited, handed)
  })

  opened = each(reshaped, through_bytes(reshaped), json.decode<Audit>(json.encode(reshaped)))
  expect opened.run == 1 and opened.number == 2 and opened.revision == 7
  expect opened.topology == with_kyiv() and opened.states.values() == [1000, 900, 820, 0]
  expect opened.channels.size == 12 and opened.to_reinject() == snapshot_of_3000().to_reinject()
  expect Node.restore(opened, "Oslo", run: 1) fails RunReused { run: 1 }
}

test "a reshaped system resumes, and its next snapshot has no revision" {
  opened = snapshot_of_3000().reshape(with_kyiv(), 7, add_up)
  var nodes = Map.of(opened.states.keys(), name => (copy name, Node.restore(opened, name, run: 2)))
  var balances = copy opened.states, oslo_to_lima = List<Int>()
  nodes["Oslo"].send(link("Oslo", "Lima"), 5)
  balances["Oslo"] -= 5
  for name in opened.topology.processes {
    for packet in nodes[name].take_packets() {
      amount = nodes[packet.channel.to].receive(packet, not_asked) else panic("it's a marker")
      balances[packet.channel.to] += amount
      if packet.channel == link("Oslo", "Lima") { oslo_to_lima.push(amount) }
    }
  }

  expect oslo_to_lima == [10, 20, 5]
  next = audit_all(with_kyiv(), edit nodes, balances.values())
  expect next.run == 2 and next.number == 1 and next.revision is none
  expect next.states.values() == [1055, 1005, 940, 0] and next.to_reinject().is_empty()
}

test "a branch can't close while some of its messages have nowhere to go" {
  expect snapshot_of_3000()
    .reshape(without_pune(), 7, one_heir("Pune", "Oslo"), no_state) fails :stranded([
      Stranded { channel: link("Oslo", "Pune"), messages: 1 },
      Stranded { channel: link("Pune", "Oslo"), messages: 1 },
    ])
}

test "a branch closes, and a router hands those messages to its heir" {
  var asked = List<(Channel, Int)>(), made = List<Text>()
  closed = snapshot_of_3000()
    .reshape(
      without_pune(),
      7,
      one_heir("Pune", "Oslo"),
      router: (channel, amount) => {
        asked.push((channel, amount))
        if channel.from == "Lima" or channel.to == "Lima" { :as_usual } else { :process("Oslo") }
      },
      make_state: (name, inherited, handed) => {
        made.push(name)
        if name == "Oslo" {
          expect inherited
            == [Inherited { name: "Oslo", state: 1000 }, Inherited { name: "Pune", state: 820 }]
          expect handed == [
            Handed { channel: link("Oslo", "Pune"), message: 30 },
            Handed { channel: link("Pune", "Oslo"), message: 60 },
          ]
        }

        add_up(name, inherited, handed)
      },
    )

  expect asked.map(((_, amount)) => amount) == [10, 20, 30, 40, 50, 60, 70]
  expect asked == snapshot_of_3000().to_reinject() and made == ["Oslo", "Lima"]
  expect closed.states.values() == [1910, 900]
  expect closed.channels[link("Oslo", "Lima")]
    == Traffic { sent: 3, received: 0, in_flight: [10, 20, 70] }
  expect closed.channels[link("Lima", "Oslo")].in_flight == [40, 50]
}

test "messages between a branch and its heir go on the heir's channel to itself" {
  own = link("Oslo", "Oslo")
  topology = Topology(["Oslo", "Lima"], without_pune().channels.keys() + [own])
  closed = snapshot_of_3000().reshape(topology, 7, one_heir("Pune", "Oslo"), add_up)
  expect closed.channels[own].in_flight == [30, 60] and closed.states.values() == [1820, 900]
}

test "two names swap" {
  heirs = Map.of_pairs<Text, Text>([("Oslo", "Lima"), ("Lima", "Oslo")])
  swapped = snapshot_of_3000().reshape(snapshot_of_3000().topology, 7, heirs, add_up)
  expect swapped.states.values() == [900, 1000, 820]
  expect swapped.to_reinject() == [
    (link("Oslo", "Pune"), 40),
    (link("Oslo", "Pune"), 50),
    (link("Lima", "Oslo"), 10),
    (link("Lima", "Oslo"), 20),
    (link("Lima", "Pune"), 30),
    (link("Pune", "Oslo"), 70),
    (link("Pune", "Lima"), 60),
  ]
}

fn jobs_for(worker: Str) -> Channel { Channel { from: "source", to: worker, label: "jobs" } }

// Ten jobs have been sent to the one worker.
fn snapshot_of_jobs(received: Size) -> Audit {
  topology = Topology(["source", "w1"], [jobs_for("w1")])
  var nodes = new_nodes(topology)
  for job in 1..=10 {
    nodes["source"].send(jobs_for("w1"), job)
    if job > received { continue }
    for packet in nodes["source"].take_packets() { _ = nodes["w1"].receive(packet, not_asked) }
  }

  audit_all(topology, edit nodes, [0, 0])
}

fn share_jobs(_channel: Channel, job: Int) -> Route {
  if job % 2 == 0 { :channel(jobs_for("w2")) } else { :as_usual }
}

test "one worker becomes two" {
  before = snapshot_of_jobs(received: 4)
  expect before.channels.values()
    == [Traffic { sent: 10, received: 4, in_flight: [5, 6, 7, 8, 9, 10] }]

  topology = Topology(["source", "w1", "w2"], [jobs_for("w1"), jobs_for("w2")])
  split = before.reshape(topology, 7, router: share_jobs, make_state: add_up)
  expect split.channels[jobs_for("w1")] == Traffic { sent: 3, received: 0, in_flight: [5, 7, 9] }
  expect split.channels[jobs_for("w2")] == Traffic { sent: 3, received: 0, in_flight: [6, 8, 10] }
}

test "the usual channel has the same label, and needn't exist if nothing goes on it" {
  topology = Topology(["source", "w1", "w2"], [link("source", "w1"), jobs_for("w2")])
  expect snapshot_of_jobs(received: 4)
    .reshape(topology, 7, router: share_jobs, make_state: no_state) fails :stranded([
      Stranded { channel: jobs_for("w1"), messages: 3 },
    ])

  idle = snapshot_of_jobs(received: 10).reshape(topology, 7, router: share_jobs, make_state: add_up)
  expect idle.channels.keys() == topology.channels.keys() and idle.to_reinject().is_empty()
}

test "a router's answer has to be in the new topology, even if messages are stranded before it" {
  (route, refusal) = each(
    (Route.channel(link("Oslo", "Rome")), ReshapeError.unknown_channel(link("Oslo", "Rome"))),
    (Route.process("Rome"), ReshapeError.unknown_process("Rome")),
    (Route.process("Pune"), ReshapeError.unknown_process("Pune")),
  )

  expect snapshot_of_3000().reshape(
    without_pune(),
    7,
    one_heir("Pune", "Oslo"),
    router: (_, amount) => if amount == 70 { route } else { :as_usual },
    make_state: no_state,
  ) fails refusal
}

test "each old process needs an heir, and only they can have one" {
  (snapshot, smaller) = (snapshot_of_3000(), without_pune())
  (to_rome, from_rome) = (one_heir("Pune", "Rome"), one_heir("Rome", "Oslo"))
  expect snapshot.reshape(smaller, 7, no_state) fails :missing_heir("Pune")
  expect snapshot.reshape(smaller, 7, to_rome, no_state) fails :missing_heir("Pune")
  expect snapshot.reshape(smaller, 7, from_rome, no_state) fails :unknown_old_process("Rome")
}

test "a reshaped snapshot can be reshaped again, as another revision" {
  opened = snapshot_of_3000().reshape(with_kyiv(), 7, add_up)
  expect opened.reshape(with_kyiv(), 7, no_state) fails :same_revision(7)
  expect opened.reshape(without_pune(), 7, one_heir("Rome", "Oslo"), no_state) fails :same_revision(
    7
  )

  again = opened.reshape(with_kyiv(), 8, add_up)
  expect again.run == 1 and again.number == 2 and again.revision == 8
}

test "a revision can come back, once another has followed it" {
  original = snapshot_of_200()
  seventh = original.reshape(original.topology, 7, add_up)
  between = seventh.reshape(original.topology, -1, add_up)
  expect between.reshape(original.topology, 7, add_up) == seventh
}

data NoLedger { name: Text }

test "a state maker's failure is passed on, and the snapshot is left as it was" {
  snapshot = snapshot_of_3000()
  expect snapshot.reshape(with_kyiv(), 7, (name, _, _) => {
    if name == "Lima" { fail NoLedger { name } }
    0
  }) fails NoLedger { name: "Lima" }

  expect snapshot == snapshot_of_3000()
}

data Disputed { amount: Int }

test "a router's failure is passed on, and the snapshot is left as it was" {
  snapshot = snapshot_of_3000()
  expect snapshot.reshape(
    with_kyiv(),
    7,
    router: (_, amount) => if amount >= 40 { fail Disputed { amount } } else { :as_usual },
    make_state: (name, _, _) => fail NoLedger { name },
  ) fails Disputed { amount: 40 }

  expect snapshot == snapshot_of_3000()
}

// Ann has sent Bob 10, 20 and 30, and they're all in flight.
fn snapshot_of_three_payments() -> Audit {
  var ann = Account.open("ann"), bob = Account.open("bob")
  for amount in [10, 20, 30] { ann.pay(to_bob, amount) }
  audit(edit bob, edit ann)
}

test "nothing more is asked once the router names a process that the new topology lacks" {
  snapshot = snapshot_of_three_payments()
  var asked = List<Int>()
  expect snapshot.reshape(
    snapshot.topology,
    7,
    router: (_, amount) => {
      asked.push(amount)
      if amount == 20 { :process("cy") } else { :as_usual }
    },
    make_state: no_state,
  ) fails :unknown_process("cy")

  expect asked == [10, 20]
}

test "nothing more is asked once the router fails" {
  snapshot = snapshot_of_three_payments()
  var asked = List<Int>()
  expect snapshot.reshape(
    snapshot.topology,
    7,
    router: (_, amount) => {
      asked.push(amount)
      if amount == 20 { fail Disputed { amount } } else { :as_usual }
    },
    make_state: no_state,
  ) fails Disputed { amount: 20 }

  expect asked == [10, 20]
}

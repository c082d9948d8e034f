# snapshots
A Stet package that takes consistent snapshots of processes and the messages between them, while they keep working. It uses Chandy and Lamport's markers. Any process can start a snapshot, and any number can overlap.

It does no input or output. Each process sends and receives through a `Node`, you carry the node's packets over your own channels, and a `Collector` puts the pieces together.

Add it with `stet add PATH_TO_THIS_FOLDER local/snapshots`.

```stet
import local/snapshots { Channel, Collector, Node, Topology }

fn main() {
  // A process's state is its balance, and a message is an amount.
  topology = Topology.mesh(["ann", "bob"])
  run = Random.below(1 << 50)  // One number for the whole system, and a new one for each restart.
  var ann = Node<Int, Int>.new(topology, "ann", run), ann_balance = 100
  var bob = Node<Int, Int>.new(topology, "bob", run), bob_balance = 100
  var collector = Collector<Int, Int>.new(topology, run)

  // Bob pays Ann, who starts a snapshot before the money arrives.
  bob.send(Channel { from: "bob", to: "ann" }, 30)
  bob_balance -= 30
  ann.start_snapshot(ann_balance)

  // Your transport goes here. A node calls the closure when a marker needs the local state.
  for packet in ann.take_packets() {
    if bob.receive(packet, () => bob_balance) is some(amount) { bob_balance += amount }
  }

  for packet in bob.take_packets() {
    if ann.receive(packet, () => ann_balance) is some(amount) { ann_balance += amount }
  }

  for piece in ann.take_pieces() + bob.take_pieces() {
    snapshot = collector.add(piece) else continue
    Console.print("ann {snapshot.states["ann"]}, bob {snapshot.states["bob"]}")
    for (channel, amount) in snapshot.to_reinject() { Console.print("{amount} on {channel}") }
  }
}
```
That prints `ann 100, bob 70` and `30 on bob -> ann`. demo/main.stet is a bank that runs overlapping audits, crashes and is restored. Run it with `stet run demo/main.stet`.

## Your part
- **Keep the state in step with the node.** The state that you supply has to reflect every message that you've given to `send` or got from `receive`, and no others. If you queue received messages to handle later, that queue is part of the state.
- **Empty the node after you use it.** Carry what `take_packets` returns to `packet.channel.to`, keeping each channel's order. Carry what `take_pieces` returns to the collector, in any order.
- **Use a new run number whenever the system starts or is restored,** and give the same one to every node and the collector. That's how leftovers from before a crash are recognized.
- **Restore every process together.** Each one resumes from `snapshot.states[name]`, with a node from `Node.restore`.

## Calls
| Call | What it does |
|-|-|
| `Topology.new(processes, channels)`, `Topology.mesh(processes)` | Describes the system. Channels are one-way, and a `label` tells parallel ones apart. |
| `topology.unreached_from(starters)` | Lists the processes that markers from these ones can't reach. |
| `Node<State, Message>.new(topology, name, run)` | Wraps one process's channels. |
| `node.send(channel, message)` | Queues a message. |
| `node.receive(packet, local_state)` | Returns the message, or none for a marker. It fails, and changes nothing, if the packet is early, repeated or from another run. |
| `node.start_snapshot(state)` | Starts the next snapshot, and returns its number. Processes that start the same number at once share one snapshot. |
| `node.take_packets()`, `node.take_pieces()` | Return what's waiting to be carried. |
| `collector.add(piece)` | Returns the snapshot if that was its last piece. |
| `collector.progress(number)`, `collector.incomplete()` | Say which processes and channels haven't reported, and which snapshots are waiting. |
| `collector.abandon_through(number)` | Gives up on that snapshot and the older ones. Their late pieces fail with `:closed`. |
| `snapshot.states`, `snapshot.channels` | Give each process's state, and each channel's counts and messages in flight. |
| `snapshot.to_reinject()` | Lists the messages in flight, for restoring by your own means. |
| `Node.restore(snapshot, name, run)` | Makes a node with those messages already queued on its outgoing channels. |

Packets, pieces and snapshots can be written as JSON or bytes if your state and message types can.

## What's proved
The first three are proved of a whole system of real nodes and a collector (src/proved.stet). They hold for any topology and any overlap of snapshots, even if the network loses, repeats or reorders packets and pieces, as long as it doesn't alter them and the state is kept in step.
- No snapshot shows a message received without showing it sent.
- Every message that was sent but not yet received at the cut appears exactly once, in channel order.
- A channel's messages are delivered in the order that they were sent, with none skipped or repeated.
- No snapshot holds up a message. A send on the node's own channel always succeeds, and a message whose turn it is comes straight out of `receive`.
- The collector gives out a snapshot only when every process and channel has reported for it, and it holds just the states and messages that they reported. Until then, `progress` lists exactly those that haven't.
- A packet or a piece from another run is refused.
- A restored node has exactly the messages that were in flight on its outgoing channels queued, in order, and later sends go behind them.

The package is generic, and the proofs are checked for Int messages, with states that are an Int or a pair of counts.

## What's only tested, or checked as it runs
- Tested on random systems, against each process's full history: that a snapshot does complete once its markers and pieces all arrive, that restored systems carry on correctly, `to_reinject` and `unreached_from`.
- Tested by examples: building a topology, JSON and bytes, and that nothing changes if `local_state` fails.
- Checked whenever a snapshot is assembled or read: it has every process and channel of its topology, and each channel's counts add up. If the pieces disagree, `add` fails with `Mismatch`.
- test/large.stet runs a million messages in flight, 100,000 overlapping snapshots, and 300 fully connected processes. Each takes about a third of a second or less.

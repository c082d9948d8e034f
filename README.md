# snapshots
A Stet package that takes consistent snapshots of processes and the messages between them, while they keep working. It uses Chandy and Lamport's markers. Any process can start a snapshot, and any number can overlap.

It does no input or output. Each process sends and receives through a `Node`, you carry the node's packets over your own channels, and a `Collector` puts the pieces together.

Add it with `stet add PATH_TO_THIS_FOLDER local/snapshots`.

```stet
import local/snapshots { Channel, Collector, Node, Topology }

fn main() {
  // A process's state is its balance, and a message is an amount.
  topology = Topology.mesh(["ann", "bob"])
  run = Random.below(1 << 50)  // One number for the whole system, and a new one for each restart.
  var ann = Node<Int, Int>.new(topology, "ann", run), ann_balance = 100
  var bob = Node<Int, Int>.new(topology, "bob", run), bob_balance = 100
  var collector = Collector<Int, Int>.new(topology, run)

  // Bob pays Ann, who starts a snapshot before the money arrives.
  bob.send(Channel { from: "bob", to: "ann" }, 30)
  bob_balance -= 30
  ann.start_snapshot(ann_balance)

  // Your transport goes here. A node calls the closure when a marker needs the local state.
  for packet in ann.take_packets() {
    if bob.receive(packet, () => bob_balance) is some(amount) { bob_balance += amount }
  }

  for packet in bob.take_packets() {
    if ann.receive(packet, () => ann_balance) is some(amount) { ann_balance += amount }
  }

  for piece in ann.take_pieces() + bob.take_pieces() {
    snapshot = collector.add(piece) else continue
    Console.print("ann {snapshot.states["ann"]}, bob {snapshot.states["bob"]}")
    for (channel, amount) in snapshot.to_reinject() { Console.print("{amount} on {channel}") }
  }
}
```
That prints `ann 100, bob 70` and `30 on bob -> ann`. demo/main.stet is a bank that runs overlapping audits, crashes and is restored. Run it with `stet run demo/main.stet`.

## Your part
- **Keep the state in step with the node.** The state that you supply has to reflect every message that you've given to `send` or got from `receive`, and no others. If you queue received messages to handle later, that queue is part of the state.
- **Empty the node after you use it.** Carry what `take_packets` returns to `packet.channel.to`, keeping each channel's order. Carry what `take_pieces` returns to the collector, in any order.
- **Use a new run number whenever the system starts or is restored,** and give the same one to every node and the collector. That's how leftovers from before a crash are recognized. `snapshot.run + 1` won't do, since a second restore of that snapshot would repeat it.
- **Restore every process together, from the same snapshot.** Each one resumes from `snapshot.states[name]`, with a node from `Node.restore`.

Two nodes *began alike* if both are new, or both were restored from snapshots of the same run and number. If a packet's sender and receiver didn't, `receive` fails with `:mixed_restore` and the channel, so a mixed restore shows at the first packet between them.

The package can't tell if you repeat an earlier run's number. Messages can then be lost or doubled, with no error.

## Calls
| Call | What it does |
|-|-|
| `Topology.new(processes, channels)`, `Topology.mesh(processes)` | Describes the system. Channels are one-way, and a `label` tells parallel ones apart. |
| `topology.unreached_from(starters)` | Lists the processes that markers from these ones can't reach. |
| `Node<State, Message>.new(topology, name, run)` | Wraps one process's channels. Like `Node.restore`, it looks through the whole topology. |
| `node.send(channel, message)` | Queues a message. |
| `node.receive(packet, local_state)` | Returns the message, or none for a marker. It fails, and changes nothing, if the packet is early, repeated, from another run or from a node that didn't begin alike. |
| `node.start_snapshot(state)` | Starts the first snapshot that the node has neither recorded nor given up, and returns its number. Processes that start the same number at once share one snapshot. |
| `node.abandon_through(number)` | [Gives up](#giving-snapshots-up) that snapshot and the older ones, whether or not the node has recorded them. With 0, or a number that's already given up, it does nothing. |
| `node.copies_held()` | Counts the messages that the node is keeping for its recordings. Each counts once, however many snapshots need it. Those in queued packets and pieces don't count. |
| `node.take_packets()`, `node.take_pieces()` | Return what's waiting to be carried. |
| `collector.add(piece)` | Returns the snapshot if that was its last piece. |
| `collector.progress(number)`, `collector.incomplete()` | Say which processes and channels haven't reported, and which snapshots are waiting. `progress(0)` is closed. |
| `collector.abandon_through(number)` | Gives up on that snapshot and the older ones. Their late pieces fail with `:closed`. With 0, it does nothing. |
| `snapshot.states`, `snapshot.channels` | Give each process's state, and each channel's counts and messages in flight. |
| `snapshot.to_reinject()` | Lists the messages in flight, for restoring by your own means. |
| `Node.restore(snapshot, name, run)` | Makes a node with those messages already queued on its outgoing channels. |

Packets, pieces and snapshots can be written as JSON or bytes if your state and message types can. They carry those types' versions, so a later build upgrades what an earlier one wrote (`stet doc HOW.migrate`). If you save one inside a type of your own, that type needs `is_saved = true`.

A packet that was written before packets said how their sender began counts as a new node's, so a restored node refuses it. A build from before then can't read today's packets as bytes, and doesn't check them as JSON, so upgrade all of a system's processes together.

## Giving snapshots up
A node keeps a copy of each message from a snapshot's cut until that channel's marker arrives. If it never does, `node.copies_held()` keeps growing. Call `abandon_through` on the collector and on whichever nodes you can reach, at any time. Each acts only for itself, and later snapshots complete whether or not the others were told.

The node lets go of the copies that only those snapshots needed, and makes no more copies or pieces for them. What it has already queued stays queued. It still passes their markers on, without asking for the local state.

The call is quick however large the number, but **the next `start_snapshot` may cost as much as starting every number that it skips.** It sends each one's markers, and nodes that weren't told record each one. So give up through a number that has been used, and not through a billion to mean "all".

## What's proved
**Of a whole system of real nodes and a collector** (src/proved.stet). These hold for any topology, run and overlap of snapshots, whether the nodes are all new or all restored from one snapshot, and whatever any node or the collector gives up, at any time. The network may lose, repeat or reorder packets and pieces, and mix in any from runs with other numbers.
- No snapshot shows a message received without showing it sent.
- Every message that was sent but not yet received at the cut appears exactly once, in channel order.
- A snapshot's `sent` and `received` counts are those that the channel's two ends had at the cut.
- The nodes' pieces are never a `Mismatch`.
- A channel's messages are delivered in the order that they were sent, with none skipped or repeated. After a restore, those that were in flight come first.

**Of a channel whose transport keeps order and loses nothing** (src/delivery.stet). No send or packet is refused, and every message arrives, including those that a restore put back. That holds for two ends that are both new or both restored from one snapshot, whatever snapshots are under way or given up, and however late the nodes are emptied.

**Of two nodes that didn't begin alike** (src/mixing.stet). Neither accepts any message or marker of the other's, whatever else they do.

**Of each call:**
- No snapshot holds up a message. A send on the node's own channel always succeeds, and a message whose turn it is, from a node that began alike, comes straight out of `receive`.
- A packet or a piece that's queued stays queued, in its place, until you take it.
- A snapshot's first marker, or starting one, queues a marker on each outgoing channel and the process's piece. Every marker that arrives queues its channel's piece. If the node has given the snapshot up, its first marker is still passed on, but no piece is queued, and a marker in its turn is accepted even if `local_state` would fail.
- `start_snapshot` takes the number after the last that the node has recorded or given up. It first queues any markers of the skipped numbers that haven't gone out, in order.
- A node's `abandon_through` queues nothing, and changes nothing if the number is 0 or already given up.
- On each channel, a node keeps just the messages since the oldest cut of a snapshot that it hasn't given up and whose marker hasn't arrived. `copies_held` counts those.
- A packet or a piece from another run is refused. Nothing changes when one is refused, or when `local_state` fails.
- The collector gives out a snapshot only when every process and channel has reported for it, and it holds just the states, counts and messages that they reported. Until then, `progress` lists exactly those that haven't, and `incomplete` lists the snapshot once it has a piece.
- The last piece gives out the snapshot unless the pieces disagree about a channel, and then `add` fails with a `Mismatch` that names one. They disagree if a process reports a channel that the collector's topology lacks, if one of a channel's ends doesn't report it, or if its counts don't add up.
- A collector's `abandon_through` closes just that snapshot and the older ones, which are then never given out. `progress(0)` is closed.
- `to_reinject` lists exactly each channel's messages in flight, in order. A restored node has exactly those of its outgoing channels queued, and later sends go behind them.
- `Topology.new` accepts every valid topology, which then has just the processes and channels that it was given. `Topology.mesh` accepts any one or more distinct names, and makes a channel from each to every other.

**Where the proofs stop:**
- The first two theorems take it that you do [your part](#your-part), that the nodes and the collector have one topology, and that nothing alters or forges a packet or a piece of the current run. The third is about packets as their sender made them.
- The package is generic, and the proofs are checked for Int messages, with states that are an Int or a pair of counts.
- The claims are about calls that return, so they don't rule out a panic, as when memory runs out or a count passes 2^56.

## What's only tested, or checked as it runs
- Tested on random systems of one to seven processes, against each process's full history, with nodes that are emptied at once or late: that markers spread until a snapshot completes, that it does so unless a node gave it up before making its pieces, that it has the states that were supplied for it, that it lists things in the topology's order, and `unreached_from`.
- Tested on random values: that JSON and bytes read back as they were written, or upgraded if a type has a new version.
- Tested by examples: which reason a refusal gives, that `local_state` is only called when a snapshot needs it, and that packets, pieces and snapshots from before packets said how their sender began still read.
- Checked whenever a snapshot is read from JSON or bytes: it has every process and channel of its topology, and each channel's counts add up.
- test/large.stet runs a million messages in flight, 100,000 overlapping snapshots, a backlog of 100,000 that are closed one at a time, a node that gives up 100,000 snapshots and a million copies one snapshot at a time, a start that skips 100,000 numbers, and 300 fully connected processes. Each takes about a second or less.

# snapshots
It's hard to count something while part of it is in transit. If Bob has paid Ann $30 that hasn't arrived yet, their two balances add up to $30 too little. If you ask him before he pays and her after it arrives, they add up to $30 too much.

This Stet package takes a *snapshot* in which everything is counted once, while your processes keep working. A snapshot has each process's state, and the messages that were in flight between them. You can use it for an audit, or save it and resume from it after a crash. Any process can start one, and any number can overlap.

The package does no input or output. Each process sends and receives through a `Node`, and you carry the node's *packets* over your own ordered channels. A packet holds either one of your messages or a *marker*, which tells its receiver that a snapshot has begun, as in Chandy and Lamport's algorithm. Each node reports what it recorded as *pieces*, and a `Collector` puts those together. A snapshot's *cut* is the point at which each process recorded its state for it.

## A first program
In this example, Ann takes a snapshot while Bob's $30 is on its way. The program saves it to a file, and then restores them both from that. Run these commands in an empty folder:
```sh
stet new . tool empty
stet add PATH_TO_THIS_FOLDER local/snapshots
```
Put this in src/main.stet:
```stet
import clock { random_id }
import io
import local/snapshots {
  Channel, Collector, Node, Snapshot, Topology, decode_checked, encode_checked,
}

// A process's state is its balance, and a message is an amount.
type Audit = Snapshot<Int, Int>
type Account { balance: Int, node: Node<Int, Int> }

// Your transport goes here. A node calls the closure when a marker needs the local state.
fn carry(edit from: Account, edit to: Account) {
  for packet in from.node.take_packets() {
    if to.node.receive(packet, () => to.balance) is some(amount) { to.balance += amount }
  }
}

fn work_and_save() {
  topology = Topology.mesh(["ann", "bob"])
  run = random_id(1 << 50)  // One number for the whole system, and a new one for each restart.
  var ann = Account { balance: 100, node: Node.new(topology, "ann", run) }
  var bob = Account { balance: 100, node: Node.new(topology, "bob", run) }
  var collector = Collector<Int, Int>.new(topology, run)

  // Bob pays Ann, who starts a snapshot before the money arrives.
  bob.node.send(Channel { from: "bob", to: "ann" }, 30)
  bob.balance -= 30
  ann.node.start_snapshot(ann.balance)
  carry(edit ann, edit bob)
  carry(edit bob, edit ann)

  for piece in ann.node.take_pieces() + bob.node.take_pieces() {
    audit = collector.add(piece) else continue
    Console.print("snapshot: ann {audit.states["ann"]}, bob {audit.states["bob"]}")
    for (channel, amount) in audit.to_reinject() {
      Console.print("in flight: {amount} on {channel}")
    }

    io.save("audit.snapshot", encode_checked(audit))
  }
}

fn resume() {
  audit = decode_checked<Audit>(io.read("audit.snapshot"))
  run = random_id(1 << 50)
  var ann = Account { balance: audit.states["ann"], node: Node.restore(audit, "ann", run) }
  var bob = Account { balance: audit.states["bob"], node: Node.restore(audit, "bob", run) }

  // Bob's restored node has already queued the 30, so he mustn't send it again.
  carry(edit bob, edit ann)
  Console.print("restored: ann {ann.balance}, bob {bob.balance}")
}

fn main() {
  work_and_save()
  resume()
}
```
Then let the program use that file, and run it:
```sh
stet needs --fix
stet run
```
It prints:
```text
snapshot: ann 100, bob 70
in flight: 30 on bob -> ann
restored: ann 130, bob 70
```
For a larger example, demo/main.stet is a bank that runs overlapping audits, crashes and is restored. Run it from this folder with `stet run demo/main.stet`.

## Your part
- **Keep the state in step with the node.** The state that you supply has to reflect every message that you've given to `send` and not taken back, every one that you've got from `receive`, and no others. If you queue received messages to handle later, that queue is part of the state.
- **Undo a message's effect on your state yourself, and only when `take_back` gives you the message.** Do it before you next supply the state. If `take_back` gives nothing, undo nothing.
- **Empty the node after you use it.** Carry what `take_packets` returns to `packet.channel.to`, keeping each channel's order. Carry what `take_pieces` returns to the collector, in any order.
- **Use a new run number whenever the system starts or is restored,** and give the same one to every node and the collector. That's how leftovers from before a crash are recognized. `snapshot.run + 1` won't do, since a second restore of that snapshot would repeat it.
- **Restore every process together, from the same snapshot.** Each one resumes from `snapshot.states[name]`, with a node from `Node.restore`.
- **Don't send the messages in flight again after `Node.restore`.** A restored node has already queued them, so sending what `to_reinject` lists too doubles them. The package can't tell those from new messages, and gives no error.

Two nodes *began alike* if both are new, or both were restored from snapshots of the same run, number and [revision](#reshaping). If a packet's sender and receiver didn't, `receive` fails with `:mixed_restore` and the channel, so a mixed restore shows at the first packet between them. The collector checks too. If a piece's node didn't begin like those whose pieces it holds for that snapshot, `add` fails with `:mixed_restore` and the process that made the piece, which for a channel is its receiver. The first piece to arrive decides, so the process that's named may be the one that was restored correctly.

The package can't tell if you repeat an earlier run's number. Messages can then be lost or doubled, with no error.

## Calls
| Call | What it does |
|-|-|
| `Topology.new(processes, channels)`, `Topology.mesh(processes)` | Describes the system. Channels are one-way, and a `label` tells parallel ones apart. |
| `topology.unreached_from(starters)` | Lists the processes that markers from these ones can't reach. |
| `Node<State, Message>.new(topology, name, run)` | Wraps one process's channels. Like `Node.restore`, it looks through the whole topology. |
| `node.send(channel, message)` | Queues a message. |
| `node.take_back(channel)` | [Removes the channel's newest waiting message](#taking-a-message-back) and returns it, or none if there's none to take back. Like `send`, it fails with `:unknown_channel` if the node can't send on the channel. |
| `node.receive(packet, local_state)` | Returns the message, or none for a marker. It fails, and changes nothing, if the packet is early, repeated, from another run or from a node that didn't begin alike. |
| `node.start_snapshot(state)` | Starts the first snapshot that the node has neither recorded nor given up, and returns its number. Processes that start the same number at once share one snapshot. |
| `node.abandon_through(number)` | [Gives up](#giving-snapshots-up) that snapshot and the older ones, whether or not the node has recorded them. With 0, or a number that's already given up, it does nothing. |
| `node.copies_held()` | Counts the messages that the node is keeping for its recordings. Each counts once, however many snapshots need it. Those in queued packets and pieces don't count. |
| `node.take_packets()`, `node.take_pieces()` | Return what's waiting to be carried. |
| `collector.add(piece)` | Returns the snapshot if that was its last piece. It fails, and changes nothing, if the piece is from another run, for a closed snapshot, outside the topology, repeated or from a node that didn't begin alike. |
| `collector.progress(number)` | Says which processes and channels haven't reported. `progress(0)` is closed. |
| `collector.incomplete()` | Lists the snapshots that have some of their pieces, oldest first. The oldest that isn't closed is listed even if it has none, once a piece of a later one has been accepted. Others with no pieces aren't. |
| `collector.abandon_through(number)` | Gives up on that snapshot and the older ones. Their late pieces fail with `:closed`. With 0, it does nothing. |
| `snapshot.states`, `snapshot.channels` | Give each process's state, and each channel's counts and messages in flight. |
| `snapshot.to_reinject()` | Lists the messages in flight, for restoring by your own means. [Don't send them](#your-part) if you use `Node.restore`. |
| `snapshot.reshape(topology, revision, heirs, router, make_state)` | [Makes a snapshot of another topology](#reshaping), and leaves this one as it was. `heirs` and `router` can be left out. |
| `encode_checked(snapshot)`, `decode_checked<Snapshot<State, Message>>(saved)` | [Save a snapshot as bytes](#saving-a-snapshot), and read it back unless it's damaged. |
| `snapshot.revision` | Gives a reshaped snapshot's revision. A collected one has none. |
| `Node.restore(snapshot, name, run)` | Makes a node with those messages already queued on its outgoing channels. |

## Saving a snapshot
```stet
import io
import local/snapshots { Snapshot, decode_checked, encode_checked }

fn save(audit: Snapshot<Int, Int>) { io.save("audit.snapshot", encode_checked(audit)) }

fn load() -> Snapshot<Int, Int> { decode_checked<Snapshot<Int, Int>>(io.read("audit.snapshot")) }
```
A checked save is the snapshot's plain bytes, behind 16 that give the save's size and a CRC-64. So your state and message types have to be `Bytes`, and they're written, read and upgraded as their lines say. Saving fails with `TooDeep` if a type that contains itself nests too deeply to be read back. Reading fails with a `SaveError`:

| Reason | What's wrong |
|-|-|
| `:damaged` | A bit is flipped, the save is cut short or has bytes added, or it isn't a checked save. Other accidents are almost always caught too, but forgery isn't. |
| `:wrong_type` | The save is sound, but doesn't fit your state or message type. It doesn't name its types, so any that fit will read it. |

### Plain JSON and bytes
**The plain forms can miss damage.** With one bit flipped, what `json.encode` or `bytes.encode` wrote may read back with another state or message, and no error. The checked reader refuses both, so read an old save in the plain way, and save it again in the checked way.

Packets, pieces and snapshots can be written as JSON or bytes if your state and message types can. They carry those types' versions, so a later build upgrades what an earlier one wrote (`stet doc HOW.migrate`). If you save one inside a type of your own, that type needs `is_saved = true`.

### Older builds
What earlier builds of this package wrote still reads, though it may lack a revision, or not say how its node began. A snapshot or packet from before there were revisions has none. A packet or piece that doesn't say how its node began counts as a new node's, even if that node was restored. So a restored node refuses such a packet, and a mixed restore doesn't show among such pieces.

It doesn't work the other way, so **upgrade all of a system's processes and its collector together.** A build from before one of those additions can't read the packets, pieces or snapshots that now have it as bytes. As JSON, it reads them but ignores what was added, so it can miss a mixed restore, with no error.

## Taking a message back
```stet
import local/snapshots { Channel, Node }

fn cancel_last_payment(edit node: Node<Int, Int>, channel: Channel, edit balance: Int) {
  if node.take_back(channel) is some(amount) { balance += amount }
}
```
The message counts as never sent. It leaves no gap, the receiver isn't told, and asking again gives the one before it. You get nothing, and nothing changes, once it's too late:
- **The message has left,** by `take_packets`.
- **A snapshot has counted it as sent.** The node has recorded your state since the send, by `start_snapshot` or at a marker, so that snapshot needs the message. Giving the snapshot up at this node frees the message, unless the node had already made all of its pieces, since the snapshot can then still complete.
- **A restore put it back.** It had left before the snapshot completed, and a restore delivers all that was in flight.

Other channels' packets don't slow it down, except that each waiting packet is indexed once. Each call does visit the markers that are queued on its channel behind the last message. A message that's taken back keeps its packet's room in the queue until the next `take_packets`.

## Reshaping
To resume with other processes or channels, reshape a snapshot. The result is saved, read, restored and reshaped like any other.

```stet
import local/snapshots { Snapshot, Topology }

// Pune closes, and Oslo takes it over.
fn close_pune(bank: Snapshot<Int, Int>, revision: Int) -> Snapshot<Int, Int> {
  bank.reshape(
    Topology.mesh(["Oslo", "Lima"]),
    revision,
    heirs: Map.of_pairs([("Pune", "Oslo")]),
    // Money between Oslo and Pune no longer has a channel, so it goes into Oslo's balance.
    router: (channel, _) => {
      if channel.from == "Lima" or channel.to == "Lima" { :as_usual } else { :process("Oslo") }
    },
    make_state: (_, inherited, handed) => {
      inherited.sum(branch => branch.state) + handed.sum(payment => payment.message)
    },
  )
}
```
- **The revision** is any whole number, new for each reshaping.
- **The heirs** say which new process takes over an old one. An unlisted process is its own heir, and several may share one. They aren't followed in chains, so two processes can swap names.
- **The router** is asked once about each message in flight, with its old channel. It answers `:channel(new_channel)`, `:process(name)` to hand the message to a new process, or `:as_usual`, which is the channel from the sender's heir to the receiver's heir, with the same label. Without a router, all go as usual.
- **The state maker** is then asked once for each new process's state, in the new topology's order. It's given the process's name, the `name` and `state` of each process that it inherits, and the old `channel` and `message` of all that was handed to it. Either list may be empty. Whatever it leaves out of its answer is gone.

Old processes and channels are taken in the old topology's order, and each channel's messages oldest first. The result keeps the run and number, so it still has to be restored under a new run. Each of its channels counts 0 received, and as many sent as it has in flight.

**Reshape once, and give every process the result.** Two reshapings of a snapshot that share a revision can't be told apart. Nodes restored from them accept each other's packets, and messages can then be lost or doubled, with no error.

If the router or the state maker fails, you get its failure. A `ReshapeError` gives the first of these that applies:

| Reason | What's wrong |
|-|-|
| `:same_revision(revision)` | The revision is the snapshot's own. |
| `:unknown_old_process(name)` | An heir is given for a process that the snapshot lacks. |
| `:missing_heir(name)` | This old process's heir isn't in the new topology. |
| `:unknown_channel(channel)`, `:unknown_process(name)` | The router named one that the new topology lacks. |
| `:stranded(channels)` | Messages are to go as usual, but the new topology lacks that channel. It lists every such old `channel`, with its number of those `messages`. An empty channel may simply go. |

## Giving snapshots up
A node keeps a copy of each message from a snapshot's cut until that channel's marker arrives. If it never does, `node.copies_held()` keeps growing. Call `abandon_through` on the collector and on whichever nodes you can reach, at any time. Each acts only for itself, and later snapshots complete whether or not the others were told.

The collector remembers the number of each snapshot that closes ahead of an older one. So it too keeps growing until you give up a snapshot whose pieces were lost, which `incomplete` lists.

The node lets go of the copies that only those snapshots needed, and makes no more copies or pieces for them. What it has already queued stays queued. It still passes their markers on, without asking for the local state.

The call is quick however large the number, but **the next `start_snapshot` may cost as much as starting every number that it skips.** It sends each one's markers, and nodes that weren't told record each one. So give up through a number that has been used, and not through a billion to mean "all".

## What's proved
A snapshot's *cut* is the point at which each process recorded its state for it. A message that's taken back counts as never sent.

**Of a whole system** (src/theorems/consistency.stet), whose nodes are all new or all restored from one snapshot. It may have any topology, and snapshots may overlap. Messages may be taken back, and snapshots given up, at any time. The network may lose, repeat or reorder packets and pieces, and mix in those of other runs.
- No snapshot shows a message received without showing it sent.
- Every message that was sent but not yet received at the cut appears exactly once, in channel order.
- A snapshot's `sent` and `received` counts are those that the channel's two ends had at the cut.
- The nodes' pieces are never a `Mismatch`.
- A channel's messages are delivered in the order that they were sent, with none skipped or repeated. After a restore, those that were in flight come first.
- A message that `take_back` returned is never delivered.

That a snapshot does complete is only tested. The proof also has each node's packets and pieces taken together, so taking one kind while the other waits in the node is only tested.

**Of a channel whose transport keeps order and loses nothing** (src/theorems/delivery.stet). No send or packet is refused, and just the messages that weren't taken back arrive, once each and in order, including all those that a restore put back. That holds for two ends that are both new or both restored from one snapshot, whatever snapshots are under way or given up, and however late the nodes are emptied.

**Of two nodes that didn't begin alike** (src/theorems/mixed_restore.stet). Neither accepts any message or marker of the other's, and no collector accepts pieces of one snapshot from both, whatever else they do. That includes nodes restored from different revisions of a snapshot, or from a revision and its original.

**Of a checked save** (src/theorems/damaged_save.stet). If its bytes are intact, it reads back as it was saved. With any one bit or byte changed, cut short, or with bytes added at its end, it's refused as damaged. That saving succeeds is only tested, and so are other kinds of damage, upgrades and `:wrong_type`.

**Of a reshaping that succeeds** (src/reshape.stet), whatever the router answers:
- Each message in flight is on exactly one new channel or handed to exactly one process, and there are no others.
- Messages from one old channel that go to the same place keep their order.
- Each old state goes to its heir, and to no other process. Each new state is the state maker's answer to just what that process inherited and was handed.
- The result has the same run and number, the new revision, and just the new topology's processes and channels, in order. Each channel counts 0 received, and as many sent as it has in flight.

That a message's place is the one that the router chose, or the usual one, is only tested, and so is that a valid reshaping isn't refused.

**Of each call:**
- No snapshot holds up a message. A send on the node's own channel always succeeds, and a channel's next message comes straight out of `receive` if its two ends began alike.
- A packet or a piece that's queued stays queued, in its place, until you take it or take its message back.
- `take_back` either returns the channel's newest waiting message and removes its packet, or changes nothing. It adds no packet, and the others keep their order. Markers behind it on its channel stop counting it. It refuses the same channels as `send`. That you do get the message, unless it's [too late](#taking-a-message-back), is only tested.
- When a node starts a snapshot or gets its first marker, it queues the process's piece, and a marker on each outgoing channel. Every marker that arrives queues its channel's piece.
- A node that has given a snapshot up still passes its first marker on, but queues no piece of it. It accepts that snapshot's markers even if `local_state` would fail.
- `start_snapshot` takes the number after the last that the node has recorded or given up. It first queues any markers of the skipped numbers that haven't gone out, in order.
- A node's `abandon_through` queues nothing, and changes nothing if the number is 0 or already given up.
- On each channel, a node keeps just the messages since the oldest cut of a snapshot that it hasn't given up and whose marker hasn't arrived. `copies_held` counts those.
- A packet or a piece from another run is refused. Nothing changes when one is refused, or when `local_state` fails.
- The collector gives out a snapshot only when every process and channel has reported for it, and it holds just the states, counts and messages that they reported. Until then, `progress` lists exactly those that haven't.
- `incomplete` lists, oldest first and once each, just the snapshots that have some of their pieces, and the oldest that isn't closed if a piece of a later one has been accepted. If it lists nothing, every snapshot up to the newest with an accepted piece is closed.
- The last piece gives out the snapshot unless the pieces disagree about a channel, and then `add` drops the snapshot and fails with a `Mismatch` that names the channel. They disagree if a process reports a channel that the collector's topology lacks, if one of a channel's ends doesn't report it, or if its counts don't add up.
- A collector's `abandon_through` closes just that snapshot and the older ones, which are then never given out. `progress(0)` is closed.
- `to_reinject` lists exactly each channel's messages in flight, in order. A restored node has exactly those of its outgoing channels queued, and later sends go behind them.
- `Topology.new` accepts every valid topology, which then has just the processes and channels that it was given. `Topology.mesh` accepts any one or more distinct names, and makes a channel from each to every other.

**Where the proofs stop:**
- The proofs about a whole system and about a channel assume that you do [your part](#your-part), and that the nodes and the collector have one topology.
- Those two, and the one about nodes that didn't begin alike, assume that nothing alters or forges a packet or a piece of the current run. Writing and reading them is only tested.
- The package is generic, and the proofs are checked for Int messages, with states that are an Int or a pair of counts.
- If a reshaping's state maker edits anything or uses a port, it's still proved that the states and messages are shared out as above. That the new snapshot is made from those shares is then only tested.
- The proofs are about calls that return, so they don't rule out a panic, as when memory runs out or a count passes 2^56.

## What's only tested, or checked as it runs
- Tested on random systems of one to seven processes, against each process's full history, with nodes that are emptied at once or late: that markers spread until a snapshot completes, that it does so unless a node gave it up before making its pieces, that it has the states that were supplied for it, that it lists things in the topology's order, and `unreached_from`.
- Tested on the same systems: that `take_back` gives the message unless it has left, was put back by a restore, or is in a state that was supplied for a snapshot which the node hasn't given up unfinished.
- Tested on 3,000 random reshapings, against a slow version: where each message goes, the order of a new channel's messages, what the router and the state maker are asked and in what order, and which refusal is given, if any.
- Tested on random values: that JSON, bytes and checked saves read back as they were written, or upgraded if a type has a new version, and that a checked save with several bytes changed is refused.
- Tested by examples: which reason a refusal gives and which process it names, that `local_state` is only called when a snapshot needs it, and that packets, pieces and snapshots from before packets or pieces said how their node began, or from before revisions, still read.
- Checked whenever a snapshot is read from JSON or bytes: it has every process and channel of its topology, and each channel's counts add up.
- test/large.stet runs a million messages in flight, 100,000 overlapping snapshots, a backlog of 100,000 that are closed one at a time, a million snapshots after a lost one, a node that gives up 100,000 snapshots and a million copies one snapshot at a time, a start that skips 100,000 numbers, 300 fully connected processes, a reshaping of those and a million messages to 150, a reshaping of one process to 200,000 and back, a million messages that are taken back one at a time, from one channel and from 1,000, and a checked save of a million messages. Each takes about a second or less.

# snapshots
It's hard to count something while part of it is in transit. If Bob has paid Ann $30 that hasn't arrived yet, their two balances add up to $30 too little. If you ask him before he pays and her after it arrives, they add up to $30 too much.

This Stet package takes a *snapshot* in which everything is counted once, while your processes keep working. A snapshot has each process's state, and the messages that were in flight between them. You can use it for an audit, or save it and resume from it after a crash. Any process can start one, and any number can overlap.

The package does no input or output. Each process sends and receives through a `Node`, and you carry the node's *packets* over your own ordered channels. A packet holds either one of your messages or a *marker*, which tells its receiver that a snapshot has begun, as in Chandy and Lamport's algorithm. Each node reports what it recorded as *pieces*, and a `Collector` puts those together. A snapshot's *cut* is the point at which each process recorded its state for it.

## A first program
In this example, Ann takes a snapshot while Bob's $30 is on its way. The program saves it to a file, and then restores them both from that. Run these commands in an empty folder:
```sh
stet new . tool empty
stet add PATH_TO_THIS_FOLDER local/snapshots
```
Put this in src/main.stet:
```stet
import clock { random_id }
import io
import local/snapshots {
  Channel, Collector, Node, Snapshot, Topology, decode_checked, encode_checked,
}

// A process's state is its balance, and a message is an amount.
type Audit = Snapshot<Int, Int>
type Account { balance: Int, node: Node<Int, Int> }

// Your transport goes here. A node calls the closure when a marker needs the local state.
fn carry(edit from: Account, edit to: Account) {
  for packet in from.node.take_packets() {
    if to.node.receive(packet, () => to.balance) is some(amount) { to.balance += amount }
  }
}

fn work_and_save() {
  topology = Topology.mesh(["ann", "bob"])
  run = random_id(1 << 50)  // One number for the whole system, and a new one for each restart.
  var ann = Account { balance: 100, node: Node.new(topology, "ann", run) }
  var bob = Account { balance: 100, node: Node.new(topology, "bob", run) }
  var collector = Collector<Int, Int>.new(topology, run)

  // Bob pays Ann, who starts a snapshot before the money arrives.
  bob.node.send(Channel { from: "bob", to: "ann" }, 30)
  bob.balance -= 30
  ann.node.start_snapshot(ann.balance)
  carry(edit ann, edit bob)
  carry(edit bob, edit ann)

  for piece in ann.node.take_pieces() + bob.node.take_pieces() {
    audit = collector.add(piece) else continue
    Console.print("snapshot: ann {audit.states["ann"]}, bob {audit.states["bob"]}")
    for (channel, amount) in audit.to_reinject() {
      Console.print("in flight: {amount} on {channel}")
    }

    io.save("audit.snapshot", encode_checked(audit))
  }
}

fn resume() {
  audit = decode_checked<Audit>(io.read("audit.snapshot"))
  run = random_id(1 << 50)
  var ann = Account { balance: audit.states["ann"], node: Node.restore(audit, "ann", run) }
  var bob = Account { balance: audit.states["bob"], node: Node.restore(audit, "bob", run) }

  // Bob's restored node has already queued the 30, so he mustn't send it again.
  carry(edit bob, edit ann)
  Console.print("restored: ann {ann.balance}, bob {bob.balance}")
}

fn main() {
  work_and_save()
  resume()
}
```
Then let the program use that file, and run it:
```sh
stet needs --fix
stet run
```
It prints:
```text
snapshot: ann 100, bob 70
in flight: 30 on bob -> ann
restored: ann 130, bob 70
```
For a larger example, demo/main.stet is a bank that runs overlapping audits, crashes and is restored. Run it from this folder with `stet run demo/main.stet`.

## Your part
- **Keep the state in step with the node.** The state that you supply has to reflect every message that you've given to `send` and not taken back, every one that you've got from `receive`, and no others. If you queue received messages to handle later, that queue is part of the state.
- **Undo a message's effect on your state yourself, and only when `take_back` gives you the message.** Do it before you next supply the state. If `take_back` gives nothing, undo nothing.
- **Empty the node after you use it.** Carry what `take_packets` returns to `packet.channel.to`, keeping each channel's order. Carry what `take_pieces` returns to the collector, in any order.
- **Use a new run number whenever the system starts or is restored,** and give the same one to every node and the collector. That's how leftovers from before a crash are recognized. `snapshot.run + 1` won't do, since a second restore of that snapshot would repeat it.
- **Restore every process together, from the same snapshot.** Each one resumes from `snapshot.states[name]`, with a node from `Node.restore`.
- **Don't send the messages in flight again after `Node.restore`.** A restored node has already queued them, so sending what `to_reinject` lists too doubles them. The package can't tell those from new messages, and gives no error.

Two nodes *began alike* if both are new, or both were restored from snapshots of the same run, number and [revision](#reshaping). If a packet's sender and receiver didn't, `receive` fails with `:mixed_restore` and the channel, so a mixed restore shows at the first packet between them. The collector checks too. If a piece's node didn't begin like those whose pieces it holds for that snapshot, `add` fails with `:mixed_restore` and the process that made the piece, which for a channel is its receiver. The first piece to arrive decides, so the process that's named may be the one that was restored correctly.

The package can't tell if you repeat an earlier run's number. Messages can then be lost or doubled, with no error.

## Calls
| Call | What it does |
|-|-|
| `Topology.new(processes, channels)`, `Topology.mesh(processes)` | Describes the system. Channels are one-way, and a `label` tells parallel ones apart. A mesh has a channel from each process to every other. |
| `topology.unreached_from(starters)` | Lists the processes that markers from these ones can't reach. |
| `Node<State, Message>.new(topology, name, run)` | Wraps one process's channels. Like `Node.restore`, it looks through the whole topology, so making all of a large system's nodes in one program takes time that grows with the square of its size. |
| `node.send(channel, message)` | Queues a message. |
| `node.take_back(channel)` | [Removes the channel's newest waiting message](#taking-a-message-back) and returns it, or none if there's none to take back. Like `send`, it fails with `:unknown_channel` if the node can't send on the channel. |
| `node.receive(packet, local_state)` | Returns the message, or none for a marker. It fails, and changes nothing, if the packet is early, repeated, from another run or from a node that didn't begin alike. |
| `node.start_snapshot(state)` | Starts the first snapshot that the node has neither recorded nor given up, and returns its number. Processes that start the same number at once share one snapshot. |
| `node.abandon_through(number)` | [Gives up](#giving-snapshots-up) that snapshot and the older ones, whether or not the node has recorded them. With 0, or a number that's already given up, it does nothing. |
| `node.copies_held()` | Counts the messages that the node is keeping for its recordings. Each counts once, however many snapshots need it. Those in queued packets and pieces don't count, and each snapshot's piece has its own copies. |
| `node.take_packets()`, `node.take_pieces()` | Return what's waiting to be carried. |
| `collector.add(piece)` | Returns the snapshot if that was its last piece. It fails, and changes nothing, if the piece is from another run, for a closed snapshot, outside the topology, repeated or from a node that didn't begin alike. |
| `collector.progress(number)` | Says which processes and channels haven't reported. `progress(0)` is closed. |
| `collector.incomplete()` | Lists the snapshots that have some of their pieces, oldest first. The oldest that isn't closed is listed even if it has none, once a piece of a later one has been accepted. Others with no pieces aren't. |
| `collector.abandon_through(number)` | Gives up on that snapshot and the older ones. Their late pieces fail with `:closed`. With 0, it does nothing. |
| `snapshot.states`, `snapshot.channels` | Give each process's state, and each channel's counts and messages in flight. |
| `snapshot.to_reinject()` | Lists the messages in flight, for restoring by your own means. [Don't send them](#your-part) if you use `Node.restore`. |
| `snapshot.reshape(topology, revision, heirs, router, make_state)` | [Makes a snapshot of another topology](#reshaping), and leaves this one as it was. `heirs` and `router` can be left out. |
| `encode_checked(snapshot)`, `decode_checked<Snapshot<State, Message>>(saved)` | [Save a snapshot as bytes](#saving-a-snapshot), and read it back unless it's damaged. |
| `snapshot.revision` | Gives a reshaped snapshot's revision. A collected one has none. |
| `Node.restore(snapshot, name, run)` | Makes a node with those messages already queued on its outgoing channels. |

If a snapshot's pieces disagree about a channel, the last `add` drops the snapshot, and fails with a `Mismatch` that names the channel. They disagree if a process reports a channel that the collector's topology lacks, if one of a channel's ends doesn't report it, or if its counts don't add up. A snapshot is *closed* once it has been given out, given up at the collector or dropped in that way.

## Saving a snapshot
```stet
import io
import local/snapshots { Snapshot, decode_checked, encode_checked }

fn save(audit: Snapshot<Int, Int>) { io.save("audit.snapshot", encode_checked(audit)) }

fn load() -> Snapshot<Int, Int> { decode_checked<Snapshot<Int, Int>>(io.read("audit.snapshot")) }
```
A checked save is the snapshot's plain bytes, behind 16 that give the save's size and a CRC-64. So your state and message types have to be `Bytes`, and they're written, read and upgraded as their lines say. Saving fails with `TooDeep` if a type that contains itself nests too deeply to be read back. Reading fails with a `SaveError`:

| Reason | What's wrong |
|-|-|
| `:damaged` | A bit is flipped, the save is cut short or has bytes added, or it isn't a checked save. Other accidents are almost always caught too, but forgery isn't. |
| `:wrong_type` | The save is sound, but doesn't fit your state or message type. It doesn't name its types, so any that fit will read it. |

### Plain JSON and bytes
**The plain forms can miss damage.** Each time that a snapshot is read, it's checked to have every process and channel of its topology, with counts that add up. But with one bit flipped, what `json.encode` or `bytes.encode` wrote may read back with another state or message, and no error. The checked reader refuses both, so read an old save in the plain way, and save it again in the checked way.

Packets, pieces and snapshots can be written as JSON or bytes if your state and message types can. They carry those types' versions, so a later build upgrades what an earlier one wrote (`stet doc HOW.migrate`). If you save one inside a type of your own, that type needs `is_saved = true`, or a later build may misread its states and messages, with no error.

### Older builds
What earlier builds of this package wrote still reads, though it may lack a revision, or not say how its node began. A snapshot or packet from before there were revisions has none. A packet or piece that doesn't say how its node began counts as a new node's, even if that node was restored. So a restored node refuses such a packet, and a mixed restore doesn't show among such pieces.

It doesn't work the other way, so **upgrade all of a system's processes and its collector together.** A build from before one of those additions can't read the packets, pieces or snapshots that now have it as bytes. As JSON, it reads them but ignores what was added, so it can miss a mixed restore, with no error.

## Taking a message back
```stet
import local/snapshots { Channel, Node }

fn cancel_last_payment(edit node: Node<Int, Int>, channel: Channel, edit balance: Int) {
  if node.take_back(channel) is some(amount) { balance += amount }
}
```
The message counts as never sent. It leaves no gap, the receiver isn't told, and asking again gives the one before it. You get nothing, and nothing changes, once it's too late:
- **The message has left,** by `take_packets`.
- **A snapshot has counted it as sent.** The node has recorded your state since the send, by `start_snapshot` or at a marker, so that snapshot needs the message. Giving the snapshot up at this node frees the message, unless the node had already made all of its pieces, since the snapshot can then still complete.
- **A restore put it back.** It had left before the snapshot completed, and a restore delivers all that was in flight.

Other channels' packets don't slow it down, except that each waiting packet is indexed once. Each call does visit the markers that are queued on its channel behind the last message. A message that's taken back keeps its packet's room in the queue until the next `take_packets`.

## Reshaping
To resume with other processes or channels, reshape a snapshot. The result is saved, read, restored and reshaped like any other.

```stet
import local/snapshots { Snapshot, Topology }

// Pune closes, and Oslo takes it over.
fn close_pune(bank: Snapshot<Int, Int>, revision: Int) -> Snapshot<Int, Int> {
  bank.reshape(
    Topology.mesh(["Oslo", "Lima"]),
    revision,
    heirs: Map.of_pairs([("Pune", "Oslo")]),
    // Money between Oslo and Pune no longer has a channel, so it goes into Oslo's balance.
    router: (channel, _) => {
      if channel.from == "Lima" or channel.to == "Lima" { :as_usual } else { :process("Oslo") }
    },
    make_state: (_, inherited, handed) => {
      inherited.sum(branch => branch.state) + handed.sum(payment => payment.message)
    },
  )
}
```
- **The revision** is any whole number, new for each reshaping.
- **The heirs** say which new process takes over an old one. An unlisted process is its own heir, and several may share one. They aren't followed in chains, so two processes can swap names.
- **The router** is asked once about each message in flight, with its old channel. It answers `:channel(new_channel)`, `:process(name)` to hand the message to a new process, or `:as_usual`, which is the channel from the sender's heir to the receiver's heir, with the same label. Without a router, all go as usual.
- **The state maker** is then asked once for each new process's state, in the new topology's order. It's given the process's name, the `name` and `state` of each process that it inherits, and the old `channel` and `message` of all that was handed to it. Either list may be empty. Whatever it leaves out of its answer is gone.

Old processes and channels are taken in the old topology's order, and each channel's messages oldest first. The result keeps the run and number, so it still has to be restored under a new run. Each of its channels counts 0 received, and as many sent as it has in flight.

**Reshape once, and give every process the result.** Two reshapings of a snapshot that share a revision can't be told apart. Nodes restored from them accept each other's packets, and messages can then be lost or doubled, with no error.

If the router or the state maker fails, you get its failure. A `ReshapeError` gives the first of these that applies:

| Reason | What's wrong |
|-|-|
| `:same_revision(revision)` | The revision is the snapshot's own. |
| `:unknown_old_process(name)` | An heir is given for a process that the snapshot lacks. |
| `:missing_heir(name)` | This old process's heir isn't in the new topology. |
| `:unknown_channel(channel)`, `:unknown_process(name)` | The router named one that the new topology lacks. |
| `:stranded(channels)` | Messages are to go as usual, but the new topology lacks that channel. It lists every such old `channel`, with its number of those `messages`. An empty channel may simply go. |

## Giving snapshots up
A node keeps a copy of each message from a snapshot's cut until that channel's marker arrives. If it never does, `node.copies_held()` keeps growing. Call `abandon_through` on the collector and on whichever nodes you can reach, at any time. Each acts only for itself, and later snapshots complete whether or not the others were told.

The collector remembers the number of each snapshot that closes ahead of an older one. So it too keeps growing until you give up a snapshot whose pieces were lost, which `incomplete` lists.

The node lets go of the copies that only those snapshots needed, and makes no more copies or pieces for them. What it has already queued stays queued. It still passes their markers on, without asking for the local state.

The call is quick however large the number, but **the next `start_snapshot` may cost as much as starting every number that it skips.** It sends each one's markers, and nodes that weren't told record each one. So give up through a number that has been used, and not through a billion to mean "all".

## What's proved
These hold for any topology, however snapshots overlap or are given up. A message that's taken back counts as never sent.
- **Snapshots are consistent,** even if the network loses, repeats or reorders packets and pieces, or mixes in those of other runs. None shows a message received without showing it sent. Each message in flight at the cut appears once, in channel order, and the counts are those of the channel's two ends. The nodes' pieces are never a `Mismatch`.
- **A snapshot is given out only when every process and channel has reported.** Until then, `progress` lists just those that haven't. If `incomplete` lists nothing, every snapshot up to the newest with an accepted piece is closed.
- **Messages arrive once each and in order,** starting with those that a restore put back, and no snapshot holds one up. One that was taken back never arrives. All the others do, if the transport keeps their order and loses nothing.
- **Nodes that didn't begin alike don't mix.** No packet passes between them, and no snapshot has pieces of both.
- **A reshaping that succeeds loses and doubles nothing.** Each old state goes to its heir alone, and each message in flight goes to just one place. Those from one channel that go to the same place keep their order.
- **A checked save reads back as it was saved.** With any one byte changed, cut short, or with bytes added at its end, it's refused as damaged.

The theorems about several calls are in src/theorems/. For the detail of one call, read the claims at the top of its function, or run `stet prove --list-claims`.

### Where the proofs stop
- The proofs about consistency and delivery assume that you do [your part](#your-part), and that the nodes and the collector have one topology. The one about consistency also has each node's packets and pieces taken together.
- They assume that nothing alters or forges a packet or a piece of the current run, and so does the proof that nodes don't mix.
- The package is generic, and the proofs are checked for Int messages, with states that are an Int or a pair of counts.
- If a reshaping's state maker edits anything or uses a port, the proof covers how the states and messages are shared out, but not that the new snapshot is made from those shares.
- The proofs are about calls that return, so they don't rule out a panic, as when memory runs out or a count passes 2^56.

## What's only tested
- **Snapshots do complete,** unless a node gives one up before making its pieces, and they have the states that were supplied, in the topology's order. That's tested on random systems of one to seven processes, in which packets may be taken while pieces wait, or the reverse. So are `unreached_from`, and that `take_back` gives you the message unless it's too late.
- **A valid reshaping succeeds, and puts each message where the router chose.** 3,000 random reshapings are compared with a slow version, which also checks the order of the messages, what the router and the state maker are asked, and each refusal.
- **Writing succeeds, and plain JSON and bytes read back,** upgraded if a type has a new version. That's tested on random values, as are a checked save's upgrades and its refusal when several bytes have changed.
- **Refusals give the right reason and name,** including `:wrong_type`. That's tested by examples, which also show that older formats still read, and that `local_state` is only called when a snapshot needs it.
- **Large systems are quick.** test/large.stet has cases with a million messages, 100,000 overlapping snapshots, 300 fully connected processes, and a reshaping to 200,000 processes. Each takes about a second or less.

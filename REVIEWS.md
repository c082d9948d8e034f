# Reviews

## 2027-01-07, at 4d01bae
**No bug found.** I tried these from a separate program that added the package:
- 20,000 random systems that pass 30 distinct coins around, with taking back, giving up, reshaping and restoring mixed in, and with packets, pieces and saved snapshots carried as JSON or bytes. All 55,764 snapshots had each coin once. Every message arrived in order, apart from the 1.1 million that were taken back.
- Writing and reading snapshots with odd process names (empty, `stet_version`, control characters), optional and non-finite values, a 100 MB state, 5 million messages and 89,700 channels. All read back the same, in order. Lists of packets, pieces and snapshots are upgraded as single ones are. Saved snapshots with a repeated process or channel, or an impossible count, are refused.
- The times of sending, taking back and emptying in turn, of a node with 100,000 channels each way, and of giving up 150,000 snapshots while 50,000 stay open. Each took under a second.
- The demo and README.md's first example, which run, and its other two, which compile.

### Gaps for the owner to decide
These are outside what README.md and NOTES.md promise, but could hurt a user. The first three give a wrong answer with no error. Each starts from a snapshot of 200 in all: Ann 90, Bob 100, and 10 in flight to Bob.
1. **A run's number is used again.** Restore Ann under run 2, and have her send 20. With her packets still on the network, restore both under run 2 again, and have her send 5. Bob accepts the old 10 and 20, and refuses the new 10 and 5 as `:repeated`, which NOTES.md says a transport may catch. The total is then 215. The demo uses fixed run numbers, which a user may copy.
2. **A revision is used again.** Reshape it as 7, that as 8 with the 10 handed to Bob, and that as 7. Restore Ann from the first 7 and Bob from the second. They accept each other's packets, and the next snapshot totals 210. Reshaping the original twice as 7 does the same.
3. **A mixed restore goes unnoticed if no channel joins the two sides.** Reshape it to have no channels: as revision 1 with the 10 handed to Ann, and as 2 with it handed to Bob. Restore Ann from 1 and Bob from 2, and start a snapshot at each. The collector gives out Ann 100 and Bob 110, since only packets are checked for how their sender began.
4. **Giving up through a large number makes the next start costly.** On a node with one outgoing channel, `abandon_through(10_000_000)` and then `start_snapshot` queued 10,000,001 markers and took 1.6 GB. At that rate a billion would take 160 GB.
5. **Taking back is slow behind many markers.** Send 100,000 messages, give up through 100,000, start a snapshot and give that up too. Taking them all back then took 25 s. A million from behind 1,000 markers took 1.6 s.

## 2027-01-07, at 1d53633
**No bug found.** This second review looked where the one above didn't, again from separate programs:
- All 10 million orders of seven steps between two nodes, each of which sends, takes back, starts a snapshot, gives one up or has a packet delivered. Pieces waited in the nodes while packets were taken, which the proof leaves out. Each of the 7 million snapshots matched the processes' histories, every one that nobody gave up completed, just the messages that weren't taken back arrived, and no copy was left held.
- All 512 ways of giving two nodes and the collector their own choice of three channels. Just the 8 in which they agree gave a snapshot, each with the right total.
- Writing and reading a snapshot of snapshots, and packets and pieces that are sent as messages. Also a million empty messages, JSON states 100 deep, and messages that look like a marker or a version. All read back the same. Old snapshots are upgraded inside a tuple, an optional, a Map or another snapshot.
- A state that can't be copied, a `local_state` that fails with a `ChannelError` of its own, a state maker that counts and prints, a collector that's replaced in mid-run, and `stet release` of a caller. All worked.
- Long runs. Five million snapshots in turn, and 20 million messages sent and taken back, each took about 2 s or less in 13 MB. A collector is still quick after giving up a backlog of a million.

### More gaps for the owner to decide
None breaks a promise in README.md or NOTES.md. The first four give a wrong answer with no error, and 7 to 9 start from the snapshot of 200 above.

6. **A snapshot is written inside a type that lacks `is_saved`.** Put one with a state of 7 dollars in `data File is Json, Bytes { snapshot: … }`, and read it after upgrading dollars to cents. The state is 7 cents, not 700. Write 700 cents that way, decode just the JSON's `snapshot` member, and it's 70,000. README.md asks for `is_saved`, but doesn't say what happens without it.
7. **A damaged save can still be read.** Of the 848 ways to flip one bit of its bytes, 36 were accepted, and 26 of those had a total other than 200. README.md says what's checked on reading, but not that a checksum is the user's job.
8. **`Node.restore` and `to_reinject` are both used.** Restore Ann, and also send what `to_reinject` lists. The next snapshot has the 10 in flight twice. Only a comment in src/node.stet says outright not to do that.
9. **One process runs a build from before revisions.** Reshape it with the 10 handed to Bob. Restore Bob from that on the build at 63552eb, and Ann from the original on today's, with everything carried as JSON. Bob accepts her 10, and the total is 210.
10. **Making all of a large system's nodes in one program takes the square of its size.** For a ring of 10,000 processes, `Node.restore` took 0.3 s in all. For 100,000 it took 101 s, and `Node.new` 16 s, though a whole snapshot took 0.2 s. A process that makes only its own node pays about 1 ms.
11. **A late channel can use far more memory than `copies_held` suggests.** On a lone channel from Ann to Bob, Bob starts 1,000 snapshots, and Ann sends 100,000 Ints and then starts 1,000 too. Bob's `copies_held` never passed 100,000, but each of his 1,000 channel pieces has all of the messages, and they took 780 MB. With one snapshot it was 18 MB.
12. **A snapshot whose pieces are all lost makes the collector grow.** Lose those of snapshot 1, and complete the next five million. The program took 142 MB in place of 13, and `incomplete` listed nothing to give up.

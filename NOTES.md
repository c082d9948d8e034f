# Notes

## Open questions about the spec
None.

## Rules that must always hold
1. No snapshot shows a message received without showing it sent.
2. Every message that was sent but not yet received at the cut appears exactly once, in channel order.
3. A collected snapshot's `sent` and `received` counts are those of the channel's two ends at the cut, in every run. A reshaped one counts 0 received, and as many sent as are in flight.
4. A snapshot is complete only when every process and channel has reported. Until then, I'm told just which ones are missing. If nothing is listed as incomplete, every snapshot up to the newest with an accepted piece is closed.
5. Nothing from another snapshot, or from before a restore, gets into my snapshot.
6. If my nodes and collector share a topology and a run, their pieces are never a `Mismatch`.
7. A message that I've taken back counts as never sent, and is never delivered. Every other is delivered exactly once, in its channel's order. Taking snapshots, however many overlap, never holds up, drops or reorders one, and nor does giving them up.
8. Giving snapshots up never changes what a snapshot that completes shows, and a node keeps no copy of a message that only given-up snapshots need.
9. Restoring delivers each message that was in flight exactly once, ahead of anything new on its channel.
10. No message or marker passes between two nodes, and no snapshot is made from the pieces of both, unless they began alike: both new, or both restored from snapshots of the same run, number and revision. A revision differs in this from its original too.
11. Reshaping loses and doubles nothing. Each old state goes to exactly one heir, and each message in flight is on exactly one new channel or handed to exactly one process. Messages from one old channel that go to the same place keep their order.
12. A checked save reads back as I saved it. With a bit flipped, cut short or with bytes added, it's refused.

## Other rules that a user would notice
- A process may have a channel to itself, or no channels. The topology is fixed for a run, and a restore uses its snapshot's.
- A topology in which markers can't get from one process to every other is accepted. A snapshot there stays incomplete until it's also started upstream, and until then the nodes keep every message from upstream, unless they give it up.
- Snapshots are numbered 1, 2, 3 across the whole system. So the one that `start_snapshot` names may have begun elsewhere before the call, and another node or the collector may have given it up.
- `node.recorded` is the last snapshot for which the node recorded its state. Giving snapshots up, or passing their markers on, doesn't move it.
- `progress` and `abandon_through` take a `Size`, so a number below 0 or above 2^56 panics.
- A collected snapshot lists its processes and channels in the topology's order.
- A restored system numbers its snapshots from 1 again, and counts its messages from 0. The reinjected ones count as sent. Its nodes have given nothing up.
- A restore under the snapshot's own run is refused.
- A packet is checked for its run, then its channel, then how its sender began, and then its turn. Sending a refused one again is left to the user.
- A piece is checked for its run, then whether its snapshot is closed, then its process or channel, then whether it's repeated, and then how its node began.
- A repeated packet or piece isn't ignored, since it may be from a process that restarted without a new run. A transport that repeats them can catch `:repeated` and `:closed`.
- A snapshot whose pieces are a `Mismatch` can't be completed later. Those pieces count as accepted, so `incomplete` may list an older snapshot that has none.
- A revision may be 0 or below. Only the snapshot's own is refused, so revision 7 can be reshaped as 8, and that as 7 again.
- Reshaping goes by the old topology's order even if a snapshot that was read lists its states or channels in another.
- If heirs are given for several processes that the snapshot lacks, the refusal names the first that was given.
- A router may name any channel or process of the new topology, whoever the heirs of the message's sender and receiver are.
- Reshaping stops at the router's first failure, or its first answer that the new topology lacks, whichever comes first. The router isn't asked about later messages.

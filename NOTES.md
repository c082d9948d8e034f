# Notes

## Open questions about the spec
- **If two processes start a snapshot at about the same time, is that one snapshot or two?** Here it's one, as in Chandy and Lamport's paper. Snapshots are numbered 1, 2, 3 across the whole system, and a process that starts one takes the first number that it hasn't recorded. Snapshots with different numbers overlap freely. So the snapshot that `start_snapshot` names may have begun elsewhere before the call, and may even have been abandoned. The alternative is a separate snapshot for each start.
- **What if markers can't get from the starting process to every other, as in a one-way pipeline?** Such a system is accepted. Its snapshot stays incomplete until it's also started upstream. Meanwhile the nodes keep a copy of every message from upstream, with no limit, and abandoning the snapshot at the collector doesn't stop that. The alternatives are to refuse such a start, or to let a node give a snapshot up.
- **What if a channel isn't as ordered as it should be?** A packet that's out of turn is refused. Sending it again is left to the user.
- **Should one program be able to hold tens of thousands of nodes?** Making or restoring a node looks through all of the system's channels, which suits a program that holds a few. For every node of a ring of 10,000 it takes about a second, and for 100,000 one or two minutes. The alternatives are an index in `Topology`, which is a saved type, or a call that makes all of the nodes.

## Rules that must always hold
1. No snapshot shows a message received without showing it sent.
2. Every message that was sent but not yet received at the cut appears exactly once, in channel order.
3. A snapshot is complete only when every process and channel has reported. Until then, I'm told just which ones are missing.
4. Taking snapshots, however many overlap, never holds up, drops or reorders my messages.
5. Restoring delivers each message that was in flight exactly once, ahead of anything new on its channel.
6. Nothing from another snapshot, or from before a restore, gets into my snapshot.
7. If my nodes and collector share a topology and a run, their pieces are never a `Mismatch`.
8. A snapshot's `sent` and `received` counts are those of the channel's two ends at the cut, in every run.
9. No message or marker passes between two nodes that didn't begin alike: both new, or both restored from snapshots of the same run and number.

## Other rules that a user would notice
- A restored system numbers its snapshots from 1 again, and counts its messages from 0. The reinjected ones count as sent.
- A restore under the snapshot's own run is refused.
- A packet is checked for its run, then its channel, then how its sender began, and then its turn.
- A repeated packet or piece is refused and not ignored, since it may be from a process that restarted without a new run. A transport that repeats them can catch `:repeated` and `:closed`.
- A snapshot whose pieces are a `Mismatch` is dropped, and can't be completed later.
- A node keeps a copy of each message on a channel from its cut until that channel's marker arrives.
- A process may have a channel to itself, or no channels. The topology is fixed for a run, and a restore keeps it.
- `progress` and `abandon_through` take a `Size`, so a number below 0 or above 2^56 panics.
- An assembled snapshot lists its processes and channels in the topology's order.

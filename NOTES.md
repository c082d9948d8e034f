# Notes

## Open questions about the spec
- **If two processes start a snapshot at about the same time, is that one snapshot or two?** Here it's one, as in Chandy and Lamport's paper. Snapshots are numbered 1, 2, 3 across the whole system, and a process that starts one takes the first number that it hasn't recorded. Snapshots with different numbers overlap freely.
- **What if markers can't get from the starting process to every other, as in a one-way pipeline?** Such a system is accepted. Its snapshot stays incomplete until it's also started upstream.
- **What if a channel isn't as ordered as it should be?** A packet that's out of turn is refused. Sending it again is left to the user.

## Rules that must always hold
1. No snapshot shows a message received without showing it sent.
2. Every message that was sent but not yet received at the cut appears exactly once, in channel order.
3. A snapshot is complete only when every process and channel has reported. Until then, I'm told just which ones are missing.
4. Taking snapshots, however many overlap, never holds up, drops or reorders my messages.
5. Restoring delivers each message that was in flight exactly once, ahead of anything new on its channel.
6. Nothing from another snapshot, or from before a restore, gets into my snapshot.

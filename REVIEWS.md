# Reviews

## 2027-01-07, at 4d01bae
**No bug found.** I tried these from a separate program that added the package:
- 20,000 random systems that pass 30 distinct coins around, with taking back, giving up, reshaping and restoring mixed in, and with packets, pieces and saved snapshots carried as JSON or bytes. All 55,764 snapshots had each coin once. Every message arrived in order, apart from the 1.1 million that were taken back.
- Writing and reading snapshots with odd process names (empty, `stet_version`, control characters), optional and non-finite values, a 100 MB state, 5 million messages and 89,700 channels. All read back the same, in order. Lists of packets, pieces and snapshots are upgraded as single ones are. Saved snapshots with a repeated process or channel, or an impossible count, are refused.
- The times of sending, taking back and emptying in turn, of a node with 100,000 channels each way, and of giving up 150,000 snapshots while 50,000 stay open. Each took under a second.
- The demo and README.md's first example, which run, and its other two, which compile.

### Gaps for the owner to decide
These are outside what README.md and NOTES.md promise, but could hurt a user. The first three give a wrong answer with no error. Each starts from a snapshot of 200 in all: Ann 90, Bob 100, and 10 in flight to Bob.
1. **A run's number is used again.** Restore Ann under run 2, and have her send 20. With her packets still on the network, restore both under run 2 again, and have her send 5. Bob accepts the old 10 and 20, and refuses the new 10 and 5 as `:repeated`, which NOTES.md says a transport may catch. The total is then 215. The demo uses fixed run numbers, which a user may copy.
2. **A revision is used again.** Reshape it as 7, that as 8 with the 10 handed to Bob, and that as 7. Restore Ann from the first 7 and Bob from the second. They accept each other's packets, and the next snapshot totals 210. Reshaping the original twice as 7 does the same.
3. **A mixed restore goes unnoticed if no channel joins the two sides.** Reshape it to have no channels: as revision 1 with the 10 handed to Ann, and as 2 with it handed to Bob. Restore Ann from 1 and Bob from 2, and start a snapshot at each. The collector gives out Ann 100 and Bob 110, since only packets are checked for how their sender began.
4. **Giving up through a large number makes the next start costly.** On a node with one outgoing channel, `abandon_through(10_000_000)` and then `start_snapshot` queued 10,000,001 markers and took 1.6 GB. At that rate a billion would take 160 GB.
5. **Taking back is slow behind many markers.** Send 100,000 messages, give up through 100,000, start a snapshot and give that up too. Taking them all back then took 25 s. A million from behind 1,000 markers took 1.6 s.

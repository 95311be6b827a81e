# Notes

## Open questions about the spec
- **What if a browser types after a character whose deletion it has acknowledged?** That character may have been purged, so applying the insert would make the text depend on when compaction ran. Such an insert is *void*, purged or not: it uses up its IDs, adds no text, and is reported.
- **What if a browser never comes back?** It would stop all purging. Nothing times out, but an operator can retire it. An edit that waits for one of its lost edits stays held, so that browser has to be retired too. Applying it anyway would make the text depend on when the first was retired.
- **Can a browser enroll after editing has begun?** Yes. It's treated as if it had been enrolled all along and had acknowledged nothing, so nothing more is purged until it has acknowledged the deletion too, along with those that were purged before it came. Sending a snapshot's `applied` as `seen` does that.
- **What if a late browser types after a character that was purged before it enrolled?** Its place is lost, so the insert can't give the text that it would have without that compaction. It's *refused*, and can be made again from a snapshot. A browser that enrolls before it loads any text never meets this. It's an exception to rule 1, and closing it would mean purging nothing until enrolling is over. The refusal comes on arrival, so an insert that overtakes its browser's acknowledgement of that purge is refused too, and is void when it's sent after it.
- **Should a browser always be told that its insert was void?** Only the answer to the batch that applies it says so, and that's another browser's if the insert was held. Its own text then differs until it loads a snapshot. `missing` could send one instead. A browser that types only after visible characters never meets this.
- **Should a tick be allowed to jump?** It may, by any amount. So a faulty browser can type a character at the last tick, which nobody can delete or type after. A limit on each jump would refuse that, and also browsers that use the time as their tick.

## Rules that must always hold
1. The same edits give exactly the same text, whatever order they arrive in, however often they're sent, and whenever compaction happens.
2. A deleted character is purged only after every enrolled browser has acknowledged the deletion and all of that browser's earlier edits have arrived.
3. Compaction never removes or moves a character that nobody deleted.
4. An edit waits until its predecessors have been applied, and no longer.
5. When I come back online, I get all that I lack, in an order that I can apply, and end up with everyone else's text.
6. Once I'm told that my edits are stored, no crash or power cut loses them. A batch is stored whole or not at all.

## Other rules
- Deleting a character counts as its deleter's acknowledgement. If several browsers delete one, it's purged once everyone has acknowledged any one of those deletions.
- An insert is also void if it follows an ID that was never a character. Other browsers are sent an `ack` in its place.
- The store can't tell such an ID from a purged character's, if a later character from the same browser has been purged. An insert after either is then refused, and not void, until its browser has acknowledged the deletions that were purged before it enrolled.
- In a store from an earlier build, any character from that time may have been purged, so a newcomer has to acknowledge all that had been compacted.
- A browser that the first build enrolled is still taken to know of the deletions that were applied before it came, so that old journals keep their text.
- An edit is refused if it comes from or names a browser that was never enrolled.
- A different edit in the place of a stored one is refused. Once everyone has acknowledged the first and compaction has forgotten it, the second counts as a duplicate. Either way the first one stands, so a browser that has lost its ticks should enroll under a new name.
- An applied edit that's sent again with another `seen` counts as a duplicate, and acknowledges nothing more.
- A retired browser's applied edits stay, and count as duplicates if they're sent again. Its later ones are refused, and its name can't be enrolled again.
- In `apply`'s answer, `applied` includes void edits and held ones that the batch released, and `held` counts all that are held in the store.
- `missing` leaves out held edits, the browser's own, and each edit's `seen`. It joins consecutive keystrokes into one insert, but doesn't join deletes.
- Compaction also happens at each `enroll` and `retire`, and when the log would outgrow both the snapshot and 64 KiB.
- `init` checks a store that's already there, and refuses a folder whose `journal` or `writing` is some other file.
- A damaged journal is never repaired or overwritten. One that has lost whole lines from its end can't be told from an older one.

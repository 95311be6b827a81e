# Notes

## Open questions about the spec
None.

## Rules that must always hold
1. The same edits give exactly the same text, whatever order they arrive in, however often they're sent, and whenever compaction happens. A late browser's insert may be refused instead, as below.
2. A deleted character is purged only after every enrolled browser has acknowledged the deletion and all of that browser's earlier edits have arrived.
3. Compaction never removes or moves a character that nobody deleted.
4. An edit waits until its predecessors have been applied, and no longer.
5. When I come back online, I get all that I lack, in an order that I can apply, and end up with everyone else's text.
6. Once I'm told that my edits are stored, no crash or power cut loses them. A batch is stored whole or not at all.
7. However the same keystrokes are packed, split or sent again, once they're all applied and the store is compacted, the text, the snapshot and what's `missing` are the same.
8. A character is never purged on the strength of a neighbouring keystroke: everyone must have acknowledged its own deletion.
9. Once `missing --ack` has succeeded, no crash or power cut loses what it recorded.
10. A call acknowledges for the asking browser alone, and never more than its `--have`s say.
11. A command never changes a store other than the one that it read, and what it reports as stored is in that one.
12. Readers can't keep my typing from being stored.
13. A keystroke that differs from the character that the store has under its ID is always refused, and a true resend of stored keystrokes never is.

## Other rules
- An insert after a character whose deletion its browser has acknowledged is *void*, purged or not: it uses up its IDs, adds no text, and is reported.
- Only the answer to the batch that applies a void insert reports it, and that's another browser's if the insert was held. Its own browser's text then differs until it loads a snapshot.
- Nothing times out, so a browser that never comes back stops all purging until an operator retires it. An edit that waits for one of its lost edits stays held, so that edit's browser has to be retired too.
- A browser that enrolls late is treated as if it had been enrolled all along and had acknowledged nothing. Nothing more is purged until it has acknowledged the deletion too, along with those that were purged before it came. Sending a snapshot's `applied` as `seen` does that.
- An insert after a character that was purged before its browser enrolled is *refused*, and can be made again from a snapshot. The refusal comes on arrival, so an insert that overtakes its browser's acknowledgement of that purge is refused too, and is void when it's sent after it.
- A tick may jump by any amount, so a character can be typed at the last tick, where nobody can delete it or type after it.
- Deleting a character counts as its deleter's acknowledgement. If several browsers delete one, it's purged once everyone has acknowledged any one of those deletions.
- An insert is also void if it follows an ID that was never a character. Other browsers are sent an `ack` in its place.
- The store can't tell such an ID from a purged character's, if a later character from the same browser has been purged. An insert after either is then refused, and not void, until its browser has acknowledged the deletions that were purged before it enrolled.
- In a store from an earlier build, any character from that time may have been purged, so a newcomer has to acknowledge all that had been compacted.
- A browser that the first build enrolled is still taken to know of the deletions that were applied before it came, so that old journals keep their text.
- An edit is refused if it comes from or names a browser that was never enrolled.
- A different edit in the place of a stored one is refused. Once compaction has forgotten the first, the second counts as a duplicate, unless it differs from a character that's still stored. Either way the first one stands.
- An edit that an earlier build logged keeps its effect, even if it differs from a stored character. Sent again, it's a conflict.
- An insert's `seen` belongs to its first keystroke, as an erase's does. If that one is stored already, applied or held, the `seen` that's sent with it again acknowledges nothing.
- An edit with new or held keystrokes is a conflict if its `prev` doesn't fit what's stored. One that's wholly applied is still a duplicate if its `prev` is a tick that the stored one skipped.
- An unknown member is named as it's spelled in the input, cut short after 100 bytes. If a line has several faults, just one is reported.
- A one-character delete has just one ID in `chars`, which may be written as a range of one.
- A retired browser's applied edits stay, and count as duplicates if they're sent again. Its later ones are refused, and its name can't be enrolled again.
- In `apply`'s answer, `applied` includes void edits and held ones that the batch released, and `held` counts all that are held in the store.
- `missing` leaves out held edits, the browser's own, and each edit's `seen`. It joins consecutive typing into one insert.
- If an erase that `missing` joined would wait for an edit that waits for it, it's cut where it has to wait. If several erases wait for each other, the one with the highest ID is cut.
- A held erase's first keystrokes are duplicates if they're sent again by themselves, and stay held until the erase's `to` has come. So for keystrokes that are sent in several packings, rule 1 holds once they're all applied.
- A `missing --ack` that overtakes its browser's own edits succeeds, is stored, and counts for later `missing` calls. For purging, void inserts and `status`'s `acked` it waits, as a held `ack` edit does. It waits until the browser's edits are applied through the highest own `--have` that it has given with the flag, and through any that were held when it called.
- If a browser acknowledges a deletion by `--ack` and then types after that character, the insert is void, unless it overtakes the call, or the call has to wait for it. Then it stands, since a call has no tick to show which came first. So for such an insert, rule 1 holds only if it keeps its side of the call. A browser that types only after visible characters never meets this.
- `missing --ack` may name a retired browser's applied edits. An acknowledgement that's waiting isn't counted in `held`, and retiring its browser discards it without `--drop-held`.
- Held edits are kept and counted as they were taken, and are only packed once they're applied.
- Compaction also happens at each `enroll` and `retire`, and when the log would outgrow both the snapshot and 64 KiB.
- `init` checks a store that's already there, and refuses a folder whose `journal` is some other file.
- An empty file named `writing` is taken for an earlier build's unfinished write, and is removed.
- DIR may be a link, but its `journal` may not.
- A damaged journal is never repaired or overwritten. One that has lost whole lines from its end can't be told from an older one.

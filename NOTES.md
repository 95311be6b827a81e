# Notes

## Open questions about the spec
None.

## Rules that must always hold
1. The same keystrokes give exactly the same text, whatever order they arrive in, however they're packed, split or sent again, and whenever compaction happens. A late browser's insert may be refused instead, as below, and README.md's limits on a held erase and on an `--ack`'s order apply. Once they're all applied and the store is compacted, their packing makes no difference to the snapshot or to what's `missing` either.
2. A deleted character is purged only after every enrolled browser has acknowledged that very deletion, and all of that browser's earlier edits have arrived. Acknowledging a neighbouring keystroke isn't enough. Compaction removes or moves no other character.
3. An edit waits until its predecessors have been applied, and no longer.
4. A keystroke that differs from the character that the store has under its ID is always refused, and a true resend of stored keystrokes never is.
5. A browser that comes back online gets all that it lacks, in an order that it can apply, and ends up with everyone else's text.
6. An `--ack` acknowledges for the asking browser alone, and never more than its `--have`s say.
7. A batch or an `--ack` is stored whole or not at all. Once it has succeeded, no crash or power cut loses it.
8. A command never changes a store other than the one that it read, and what it reports as stored is in that one.
9. Readers can't keep anyone's typing from being stored.

## Other rules

### Receiving edits
- An edit is refused if it comes from or names a browser that was never enrolled.
- An edit with new or held keystrokes is a conflict if its `prev` doesn't fit what's stored. One that's wholly applied is still a duplicate if its `prev` is a tick that the stored one skipped.
- If an edit's first keystroke is stored already, applied or held, the `seen` that's sent with it again acknowledges nothing.
- An unknown member is named as it's spelled in the input, cut short after 100 bytes. If a line has several faults, just one is reported.
- In `apply`'s answer, `applied` includes void edits and held ones that the batch released, and `held` counts all that are held in the store. Held edits are counted as they were taken, and are only packed once they're applied.

### Catching up
- `missing` leaves out held edits and each edit's `seen`, and joins consecutive typing into one insert.
- A one-character delete, which can be joined into an erase, has just one ID in `chars`. That may be written as a range of one.
- If an erase that `missing` joined would wait for an edit that waits for it, it's cut where it has to wait. If several erases wait for each other, the one with the highest ID is cut.

### Acknowledging and purging
- Deleting a character counts as its deleter's acknowledgement. If several browsers delete one, it's purged once everyone has acknowledged any one of those deletions.
- An `--ack` waits until its browser's edits are applied through the highest own `--have` that it has given with the flag, and through any that were held when it called. Meanwhile it isn't counted in `held`.
- Compaction also happens at each `enroll` and `retire`, and when the log would outgrow both the snapshot and 64 KiB.

### Late browsers
- A browser that enrolls late is treated as if it had been enrolled all along and had acknowledged nothing. Each purge waits until it has acknowledged that deletion, along with those that were purged before it came. Sending a snapshot's `applied` as `seen` does that.
- Its insert after a character that was purged before it came is refused on arrival, even if it has overtaken the browser's acknowledgement of that purge. Sent after that acknowledgement, it's void.
- The same goes for an insert after an ID that was never a character, if a later character from the same browser has been purged, since the store can't tell the two apart.

### Retired browsers
- A retired browser's applied edits stay, can be named in an `--ack`, and count as duplicates if they're sent again. Its later ones are refused, and its name can't be enrolled again.
- Retiring a browser discards an `--ack` of its own that's waiting, with no need for `--drop-held`.

### Files
- `init` checks a store that's already there, and refuses a folder whose `journal` is some other file.
- DIR may be a link, but its `journal` may not.
- A damaged journal is never repaired or overwritten.

### Stores from earlier builds
- If a store has no record of what was purged, any character from that time may have been. So a newcomer has to acknowledge all that had been compacted.
- An edit that an earlier build logged keeps its effect, even if it differs from a stored character. Sent again, it's a conflict.

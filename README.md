# editlog

A store for the edits that several browsers make to one text, online or off. It logs edits, holds back those whose predecessors are missing, packs keystrokes into runs, and purges a deleted character once no browser can still refer to it.

`stet build -o tmp/editlog` builds it. With that on your PATH:

    $ editlog lesson init
    $ editlog lesson enroll ann bob
    $ printf %s '{"type":"delete","id":"bob:12","prev":0,"chars":["ann:6-11"]}' | editlog lesson apply
    {"applied":0,"duplicates":0,"void":[],"held":1}
    $ printf %s '{"type":"insert","id":"ann:1","prev":0,"text":"hello world\n"}' | editlog lesson apply
    {"applied":2,"duplicates":0,"void":[],"held":0}
    $ editlog lesson text
    hello
    $ editlog lesson missing ann
    {"type":"delete","id":"bob:12","prev":0,"chars":["ann:6-11"]}
    $ printf %s '{"type":"ack","id":"ann:13","prev":12,"seen":["bob:12"]}' | editlog lesson apply
    {"applied":1,"duplicates":0,"void":[],"held":0}
    $ editlog lesson compact
    $ editlog lesson snapshot
    {"type":"snapshot","applied":["ann:13","bob:12"],"runs":[{"id":"ann:1","text":"hello"},{"id":"ann:12","text":"\n","ranks_as":"ann:6"}]}

## Commands
| `editlog DIR …` | What it does |
|-|-|
| `init` | Makes an empty store in the folder DIR. |
| `enroll NAME…` | Lets these browsers edit. A name is ASCII letters, digits, `.`, `-` and `_`. |
| `retire NAME [--drop-held]` | Stops waiting for a browser that won't come back. If it has held edits, the flag is needed, and discards them. |
| `apply` | Stores the edits on standard input, one to a line: all of them, or none. It's safe to send them again, however their keystrokes are packed. |
| `text` | Prints the current text. |
| `missing NAME [--have ID]… [--ack]` | Prints the edits that the browser hasn't acknowledged, in causal order. `--have ann:7` leaves out Ann's up to there. One-character deletes are joined into erases, each as long as it can be, from the first that's lacking. A newcomer gets a snapshot instead, if the edits no longer go back far enough. `--ack` prints the same, and also records each `--have` as acknowledged. |
| `snapshot` | Prints the runs, and the last ID from each browser that they include. |
| `status` | Prints counts of characters, runs and held edits, and what each browser has acknowledged. |
| `compact` | Purges what it can, seals a snapshot and empties the log. |

It exits with 1 for a refused edit, acknowledgement or browser, 2 for a wrong command line, and 3 if the store is missing or damaged or the disk fails. After a disk failure or a crash, a batch or an `--ack` may or may not be stored, so send it again. Commands can run at the same time.

## What a browser does
An ID such as `ann:7` is a browser's name and a *tick*, from 1 to 2^53 − 1. IDs are compared by tick, and then by name. An insert uses one tick for each Unicode scalar value, starting at its `id`, and those are the characters' permanent IDs. An erase uses one for each ID from `from` through `to`. Any other edit uses one.

| Member | Meaning |
|-|-|
| `type` | `insert`, `delete`, `erase` or `ack`. An `ack` changes no text, and is for carrying `seen`. |
| `id` | Its tick is above `prev`, and above that of each character that the edit names. |
| `prev` | The last tick of this browser's previous edit, or 0. |
| `seen` | Optional. Acknowledges these IDs, and all that their browsers did before. It's what the browser had applied when it *made* the edit, and not when it sent it, and it belongs to the first keystroke. |
| `after`, `text` | For an insert: the character that it follows, left out for the start, and what was typed. |
| `chars` | For a delete: IDs, or ranges such as `ann:6-11`. A range may cover ticks that aren't characters, and the delete waits for its last. |
| `from`, `to` | For an erase: two different IDs of one browser. It names both and waits for both, and may cover ticks that aren't characters. |

An erase stands for one-character deletes at consecutive ticks. The first deletes `from`, and each next deletes the ID one tick nearer `to`, which is lower for Backspace and higher for Delete. Here ann:12 deletes ann:11, and ann:15 deletes ann:8:

    {"type":"erase","id":"ann:12","prev":11,"from":"ann:11","to":"ann:8"}

Each keystroke is a deletion of its own, so a `seen` or `--have` inside an erase covers just the keystrokes up to there. In a snapshot, those characters share a run. `deleted_by` is the first character's, and each next one's is `step` ticks later:

    {"id":"ann:8","text":"orld","deleted_by":["ann:15"],"step":-1}

- **To type,** name the visible character before the cursor, and pick a tick that's also above that of the character right after it, deleted or not. The lowest such tick packs best.
- **To apply an insert,** start after `after`, pass every character that ranks above the insert's ID, and put the text there. A character's rank is its ID, unless it begins a snapshot's run that has `ranks_as`. That stands in for purged characters.
- **To apply a delete,** hide those of its characters that you have, and keep them in place. A run with `deleted_by` is hidden too.
- **To send an erase,** join deletes that have consecutive ticks and go one way through consecutive IDs. Both ends have to be below the erase's own tick, and no later than `prev` if they're yours. Start a new edit where they wouldn't be, or to acknowledge something more. A keystroke that's alone is a delete.
- **To apply an erase,** hide the characters that you have from `from` through `to`, as for a range. You then have its browser's edits through its last tick, which is its `id` plus the distance between those two.
- **To send keystrokes again,** pack them as you like. Those that are stored, applied or held, stand. Each unbroken stretch of new ones is taken and counted as an edit, and if none is new, the edit is one duplicate. If any differs from the stored one, it's a conflict. `seen` is never compared. Nor are the keystrokes that compaction has forgotten, which it does once everyone has acknowledged them: those are taken to agree, so a difference there goes unnoticed.
- **To start,** enroll, and then ask what's `missing`. After loading a snapshot, apply again any of your own edits or keystrokes that it doesn't include. Text from before you enrolled may have characters that were purged since, and an insert after one is refused.

### Acknowledging without an edit
A browser that never acknowledges stops all purging. One that only watches should add `--ack` when it asks what's missing, and any enrolled browser may:

    editlog lesson missing tutor --have ann:15 --have bob:17 --ack

- **Give the last ID that you've applied from each browser.** That acknowledges it and all that its browser did before, as a `seen` does, for purging, `status` and later `missing` calls. What the call prints isn't acknowledged until you name it in a later one.
- **Give your own last ID too, even if you haven't sent that edit,** and take all of the IDs at one moment. If yours isn't applied yet, or you have held edits, the call succeeds and counts for `missing`, but for purging and `status` it waits for those edits. If you leave it out, an unsent insert after a character that someone deleted may be void.
- **Nothing is taken back.** The highest `--have` for a browser counts, and a call with nothing new writes nothing. That goes for your own ID too, so later calls wait for it. If you drop an edit that you've named, as after a refusal, send an `ack` with at least that tick.
- **It isn't an edit.** It uses no tick, and other browsers are never sent it.
- **It's refused** if a `--have` names a browser that was never enrolled, or another browser's tick beyond its last applied one. Then no edit is printed and nothing is recorded, and the error gives that ID.

## The files
`DIR/journal` has a snapshot and then a line for each batch or `--ack`, all with checksums. `DIR/writing` marks an unfinished write, which the next one puts right, so don't remove it. Each command reads the whole journal. Applying 300,000 keystrokes from 30 browsers takes about a second, and a later command about a tenth of that. An insert walks past the concurrent runs at its own place, so two browsers that each put 30,000 separate runs at one place take 8 seconds. A delete or an erase visits each run in its ranges, even one that's already deleted. An edit that's sent again is compared with each held edit that it overlaps.

After `compact`, 10,000 backspaces through one run add under 1 KB. Erased characters that a second browser deletes too take a run each until they're purged. An older store gives the packed answers at once, and shrinks at its next compaction. Don't use an older build on a store that this one has written to, since it may not be able to read an `--ack` or an erase, and may ignore `step`.

## What's proved, and what's tested
src/letters.stet describes the text as a plain list of characters, and most claims are in its terms. `stet prove --list-claims` lists them. They're about calls that return, and the numbers here are those of the rules in NOTES.md.

**1 and 7. The same text.**
- Proved: applying an edit does just what the rules above say, at any character, even inside a run, unless it's an insert that NOTES.md calls void, which changes no character. The text is the undeleted characters, in order. Enrolling and retiring change no character, and a newcomer is taken to know of no deletion.
- Proved: a purge before an edit leaves the same characters and ranks as that purge would after it, if the edit's browser was enrolled at the purge.
- Those proofs about edits need each character's ID to be unique and already applied. That's proved of a new engine and through each change to it, but isn't checked when a snapshot is read.
- Proved: cutting an edit, or joining it to its browser's next, changes no keystroke. Whatever is taken from an edit that's sent again is a part of it, has no tick that was applied before it came, and has the `seen` only if it has the first keystroke.
- Proved: an edit whose ticks have been applied counts as a duplicate, unless it's found to differ from the stored one.
- Only tested: that these rules give the same text in any order, and comparing an edit with the stored one. So are that an edit from a browser that enrolled after a purge either gives that text or is refused, and that nothing but that purge can keep it out for good. Random sessions, with late and retired browsers, are compared with a plain tree that never purges.
- Only tested: that every new keystroke is taken and no held one is, that runs and erases are as long as they can be, and that packing changes neither the text, the snapshot nor what's `missing`. Random packings are compared with the same keystrokes sent one by one.

**2, 3, 8 and 10. Acknowledging and purging.**
- Proved: a whole compaction in memory, including packing the runs and rebuilding the document, drops exactly the characters with a deletion of their own that every enrolled browser has acknowledged, even inside an erase, or none while a newcomer has yet to acknowledge an earlier purge. The rest keep their IDs, deletions and order, and the text, acknowledgements and held edits don't change.
- Proved: an applied edit acknowledges exactly itself and its `seen`, for its own browser alone, and takes back no acknowledgement. Enrolling, retiring and compacting add none, and a browser stays enrolled until it's the one that's retired.
- Proved: the engine refuses an `--ack` just when its browser isn't enrolled or a `--have` is one of those above, and is then unchanged. Otherwise it records exactly the `--have`s, for that browser alone, takes nothing back, and changes no character and no applied or held edit. With nothing to wait for, it counts at once.
- Proved: an `--ack` is set to wait for the browser's own `--have`, and is neither released before that's applied nor lost as it's released.
- Only tested: that it's released right after that edit, finding the last held edit for it to wait for, and that it waits for an earlier call's own `--have`.
- Only tested: that the commands call for this, the record of earlier purges, and that writing a snapshot as JSON and reading it back loses nothing.

**4. Waiting.**
- Proved: an edit, and so its `seen`, counts as applied only after its browser's earlier edits, what it names and what it acknowledges. An accepted edit that overlaps nothing stored is applied at once if those are there. If they aren't, its arrival changes no character or acknowledgement. The same goes for each stretch that's taken from one that does overlap. A refused edit leaves the engine as it was.
- Only tested: that a valid edit is accepted, and that a held one is kept and then released as soon as it can be.

**5. Catching up.**
- Proved: each edit that's chosen for `missing` is its browser's next, and comes after each ID that it names, given what the returning browser has.
- Checked on every call: that putting them in that order leaves none waiting.
- Only tested: that they're all that it lacks, that compaction forgets none of them, what's printed, and starting from a snapshot. test/classroom.py has a browser that follows the rules above.

**6. Crashes.**
- Proved: an append to the journal succeeds only after a sync, and a batch succeeds only after it's appended whole or there's a seal, unless all of it is reported as duplicates.
- Proved: an `--ack` that's saved is the one that was given, and is appended or sealed in the same way.
- Only tested: that an `--ack` is saved just when it has something new, that a seal includes the batch or the `--ack`, that either survives kills, power cuts and disk failures whole or not at all, that concurrent commands take turns, and that damage is reported.

The form of each edit is checked as it's read. Browsers are trusted to use their own names.

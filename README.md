# editlog

editlog stores the edits that students and tutors make to one shared text, from browsers that sometimes go offline. A server passes it each browser's edits, in any order, and asks it for the current text or for the edits that a browser still lacks. Everyone ends up with the same text. To stay small, the store packs keystrokes into runs, and *purges* a deleted character once no browser can still refer to it.

## A first lesson
Build the program with `stet build -o tmp/editlog`, and put it on your PATH with `export PATH="$PWD/tmp:$PATH"`. Then run these commands in an empty folder. The first two make a store named `lesson`, and let two browsers edit it.

    $ editlog lesson init
    $ editlog lesson enroll ann bob

Ann types `hello world` and a newline. Each character gets a permanent ID, made of her name and a counter that's called a *tick*, so these are `ann:1` to `ann:12`. Bob sees them and deletes ` world`, which is `ann:6-11`. Suppose that his edit reaches the store first. It names characters that aren't there yet, so it's *held* until Ann's edit arrives, and then both are applied.

    $ printf %s '{"type":"delete","id":"bob:12","prev":0,"chars":["ann:6-11"]}' | editlog lesson apply
    {"applied":0,"duplicates":0,"void":[],"held":1}
    $ printf %s '{"type":"insert","id":"ann:1","prev":0,"text":"hello world\n"}' | editlog lesson apply
    {"applied":2,"duplicates":0,"void":[],"held":0}
    $ editlog lesson text
    hello

Bob's edit has the tick 12 because it has to be above those of the characters that it names. `prev` is the last tick of the same browser's previous edit, which lets the store notice a gap. It's 0 here, since each is its browser's first edit.

Ann now asks what she has missed, and is sent the delete. She applies it, and *acknowledges* it by naming it in the `seen` of her next edit. That edit is an `ack`, which changes no text.

    $ editlog lesson missing ann
    {"type":"delete","id":"bob:12","prev":0,"chars":["ann:6-11"]}
    $ printf %s '{"type":"ack","id":"ann:13","prev":12,"seen":["bob:12"]}' | editlog lesson apply
    {"applied":1,"duplicates":0,"void":[],"held":0}

Until now the store has kept the deleted characters, in case Ann had typed after one of them. Since both browsers know of the deletion, compacting the store purges them.

    $ editlog lesson compact
    $ editlog lesson snapshot
    {"type":"snapshot","applied":["ann:13","bob:12"],"runs":[{"id":"ann:1","text":"hello"},{"id":"ann:12","text":"\n","ranks_as":"ann:6"}]}

The snapshot is what a newcomer would start from. It has two *runs*, each of characters with consecutive IDs. When several people type at one place, IDs decide whose text comes first. So `ranks_as` has the newline stand in for the purged `ann:6`, and later typing lands just where it would have without the purge.

## Commands
| `editlog DIR …` | What it does |
|-|-|
| `init` | Makes an empty store in the folder DIR. |
| `enroll NAME…` | Lets these browsers edit. A name is ASCII letters, digits, `.`, `-` and `_`. |
| `retire NAME [--drop-held]` | Stops waiting for a browser that won't come back. If it has held edits, the flag is needed, and discards them. |
| `apply` | Stores the edits on standard input, one to a line: all of them, or none. It's safe to send them again, however their keystrokes are packed. |
| `text` | Prints the current text. |
| `missing NAME [--have ID]… [--ack]` | Prints the edits that the browser hasn't acknowledged, in causal order. `--have ann:7` leaves out Ann's up to there. One-character deletes are joined into erases, each as long as it can be, from the first that's lacking. A newcomer gets a snapshot instead, if the edits no longer go back far enough. `--ack` prints the same, and also records each `--have` as acknowledged. |
| `snapshot` | Prints the runs, and the last ID from each browser that they include. |
| `status` | Prints counts of characters, runs and held edits, and what each browser has acknowledged. |
| `compact` | Purges what it can, seals a snapshot and empties the log. |

It exits with 1 for a refused edit, acknowledgement or browser, 2 for a wrong command line, and 3 if the store is missing or damaged or the disk fails. After a disk failure or a crash, a batch or an `--ack` may or may not be stored, so send it again.

Commands can run at the same time. Those that write take turns. Those that read, which includes an `--ack` with nothing new, hold nobody up, and only wait while a write is being put on the disk. A reader takes the lock only for an instant, when it finds an interrupted write. If DIR is moved or replaced during a command, that command finishes in the folder that it opened. So restore a backup as a whole folder.

## What a browser does
An ID such as `ann:7` is a browser's name and a *tick*, from 1 to 2^53 − 1. IDs are compared by tick, and then by name. An insert uses one tick for each Unicode scalar value, starting at its `id`, and those are the characters' permanent IDs. An erase uses one for each ID from `from` through `to`. Any other edit uses one. The form of each edit is checked as it's read, but browsers are trusted to use their own names.

| Member | Meaning |
|-|-|
| `type` | `insert`, `delete`, `erase` or `ack`. An `ack` changes no text, and is for carrying `seen`. |
| `id` | Its tick is above `prev`, and above that of each character that the edit names. |
| `prev` | The last tick of this browser's previous edit, or 0. |
| `seen` | Optional. Acknowledges these IDs, and all that their browsers did before. It's what the browser had applied when it *made* the edit, and not when it sent it, and it belongs to the first keystroke. |
| `after`, `text` | For an insert: the character that it follows, left out for the start, and what was typed. |
| `chars` | For a delete: IDs, or ranges such as `ann:6-11`. A range may cover ticks that aren't characters, and the delete waits for its last. |
| `from`, `to` | For an erase: two different IDs of one browser. It names both and waits for both, and may cover ticks that aren't characters. |

An insert is *void* if it follows a character whose deletion its browser has acknowledged, purged or not, or an ID that was never a character. It uses up its IDs and adds no text. `apply` lists it in its answer, and other browsers are sent an `ack` in its place.

An erase stands for one-character deletes at consecutive ticks. The first deletes `from`, and each next deletes the ID one tick nearer `to`, which is lower for Backspace and higher for Delete. Here ann:12 deletes ann:11, and ann:15 deletes ann:8:

    {"type":"erase","id":"ann:12","prev":11,"from":"ann:11","to":"ann:8"}

Each keystroke is a deletion of its own, so a `seen` or `--have` inside an erase covers just the keystrokes up to there. In a snapshot, those characters share a run. `deleted_by` is the first character's, and each next one's is `step` ticks later:

    {"id":"ann:8","text":"orld","deleted_by":["ann:15"],"step":-1}

- **To type,** name the visible character before the cursor, and pick a tick that's also above that of the character right after it, deleted or not. The lowest such tick packs best.
- **To apply an insert,** start after `after`, pass every character that ranks above the insert's ID, and put the text there. A character's rank is its ID, unless it begins a snapshot's run that has `ranks_as`. That stands in for purged characters.
- **To apply a delete,** hide those of its characters that you have, and keep them in place. A run with `deleted_by` is hidden too.
- **To send an erase,** join deletes that have consecutive ticks and go one way through consecutive IDs. Both ends have to be below the erase's own tick, and no later than `prev` if they're yours. Start a new edit where they wouldn't be, or to acknowledge something more. A keystroke that's alone is a delete.
- **To apply an erase,** hide the characters that you have from `from` through `to`, as for a range. You then have its browser's edits through its last tick, which is its `id` plus the distance between those two.
- **To send keystrokes again,** pack them as you like. Those that are stored, applied or held, stand. Each unbroken stretch of new ones is taken and counted as an edit, and if none is new, the edit is one duplicate. If any differs from the stored one, it's a conflict. `seen` is never compared. Compaction forgets keystrokes once everyone has acknowledged them, and then only the characters are compared: if the store still has one with a keystroke's ID, deleted or not, anything but typing that character is a conflict.
- **To mend a refused insert,** type it again at the refused edit's own tick, after a character that's still there. That keeps any later keystrokes that are held. An `ack` won't do then, since one past those keystrokes is a conflict, and one in the insert's place makes the typing that follows it void.
- **To start,** enroll, and then ask what's `missing`. After loading a snapshot, apply again any of your own edits or keystrokes that it doesn't include. Text from before you enrolled may have characters that were purged since, and an insert after one is refused.
- **To start again** after losing your copy, as on a reload, load `snapshot`, and give its `applied` as your `--have`s from then on. `missing` alone won't do, since it leaves out your own edits and all that you once acknowledged. If you've ever sent an edit, first enroll under a new name, since the snapshot doesn't show the ticks of edits that are held or on their way, and reusing one may go unnoticed. Have the old name retired, or it stops all purging.

### Acknowledging without an edit
A browser that never acknowledges stops all purging. One that only watches should add `--ack` when it asks what's missing, and any enrolled browser may:

    editlog lesson missing tutor --have ann:15 --have bob:17 --ack

- **Give the last ID that you've applied from each browser.** That acknowledges it and all that its browser did before, as a `seen` does, for purging, `status` and later `missing` calls. What the call prints isn't acknowledged until you name it in a later one.
- **Give your own last ID too, even if you haven't sent that edit,** and take all of the IDs at one moment. If yours isn't applied yet, or you have held edits, the call succeeds and counts for `missing`, but for purging and `status` it waits for those edits. If you leave it out, an unsent insert after a character that someone deleted may be void.
- **Nothing is taken back.** The highest `--have` for a browser counts, and a call with nothing new writes nothing. That goes for your own ID too, so later calls wait for it.
- **It isn't an edit.** It uses no tick, and other browsers are never sent it.
- **It's refused** if a `--have` names a browser that was never enrolled, or another browser's tick beyond its last applied one. Then no edit is printed and nothing is recorded, and the error gives that ID.

## The files
`DIR/journal` has a snapshot and then a line for each batch or `--ack`, all with checksums. `DIR/writing` marks an unfinished write, which the next one puts right, so don't remove it. If anything else has that name, each command that can write exits with 3 and changes nothing, until it's moved away.

Each command reads the whole journal. Applying 300,000 keystrokes from 30 browsers takes about a second, and a later command about a tenth of that. An insert walks past the concurrent runs at its own place, so two browsers that each put 30,000 separate runs at one place take 8 seconds. A delete or an erase visits each run in its ranges, even one that's already deleted. An edit that's sent again is compared with each held edit that it overlaps.

After `compact`, 10,000 backspaces through one run add under 1 KB. Erased characters that a second browser deletes too take a run each until they're purged.

## Limits
These can cost a browser its typing:
- **A reused tick isn't always noticed.** Once compaction has forgotten a keystroke, only its character is compared. So another `after` counts as a duplicate, and so does anything in the place of a delete, an `ack` or a purged character. The first one stands.
- **A browser may never hear that its insert was void.** Only the batch that applies it is told, which may be another browser's if the insert was held. Its own browser's text then differs until it loads a snapshot.
- **An `--ack` has no tick to show when it was made.** If a browser acknowledges a deletion that way and types after that character, the insert is void, unless it arrives before the call or the call has to wait for it. So their order can decide the text. A browser never meets this if it types only after visible characters, and gives its own `--have`.

These can leave edits held, or stop purging:
- **Nothing times out.** A browser that never comes back stops all purging until it's retired. An edit that waits for one of its lost edits is accepted even then, and stays held with all that follows it, so that edit's browser has to be retired too.
- **A held edit's wrong `seen` can't be corrected.** Sent again without it, the edit is a duplicate. It stays held until the other browser reaches that tick, or its own is retired.
- **An own `--have` that's never sent stops all purging.** The browser's later `--ack`s succeed but don't count for a purge, and `status` shows that it's behind but not why. Its edits have to reach that tick. If it dropped that edit and has made none since, an `ack` with at least that tick will do.
- **A held erase waits as a whole.** Its first keystrokes are duplicates if they're sent again by themselves, and stay held until its `to` has come. If the edit with that `to` waits for one of them, as it may after a backup is restored, both stay held for good. So keystrokes that are sent in several packings are only sure to give the same text once they're all applied.
- **Ticks can run out.** A tick may jump by any amount, so a browser can type a character at the last tick, where nobody can delete it or type after it.

These are about the files:
- **A browser can be sent an edit that a power cut then loses.** If the sync in `apply` fails, the batch can still be read, though it may not be on the disk until the next write. If the power fails first, the reader's `--ack` of that edit is refused and its typing after it is held, until the author sends it again.
- **A journal that has lost whole lines from its end opens as an older store,** with no warning.
- **Restoring just `journal` during a write isn't safe.** A command that has read the old one exits with 3, but one that has already begun to save a snapshot overwrites it.
- **Somebody's file named `writing` can still be lost.** An empty one is taken for an earlier build's unfinished write, and is removed. So is one that's saved over the store's own in the instant before that's removed.

A store from an earlier build still opens, gives the packed answers at once, and shrinks at its next compaction. It has two more limits:
- **A browser that the earliest build enrolled can lose typing.** So that old journals keep their text, it's still taken to know of the deletions that were applied before it came. Its insert after one of those characters is void, even if it hasn't been sent that deletion.
- **You can't go back.** An earlier build may not be able to read an `--ack` or an erase that this one has written, and may ignore `step`.

## What's proved, and what's only tested
What's *proved* holds for every input, in each call that returns. What's *only tested* has been tried on chosen and random cases. `stet prove --thorough` checks the proofs, and `stet test --thorough --scripts` runs the tests. `stet prove --list-claims` lists the exact claims. Most are in terms of src/letters.stet, which describes the text as a plain list of characters.

Apart from those on crashes and files, the proofs are about the store in memory. It's only tested that each command reads its input, takes the proved steps and prints their answers, and that a snapshot is written and read back with nothing lost.

The proofs of what an edit does need each character's ID to be unique and already applied. That's proved of a new store and through each change to it, but isn't checked when a snapshot is read.

### Everyone gets the same text
These are proved:
- Applying an edit does just what "What a browser does" says, even inside a run. A void insert changes no character. The text is the undeleted characters, in order.
- Purging before an edit leaves the same characters and ranks as purging after it, if the edit's browser was enrolled at the purge.
- Enrolling and retiring change no character, apart from the compaction that follows. A newcomer is taken to know of no deletion.

It's only tested that any order of arrival gives the same text. So is the rule that an edit from a browser that enrolled after a purge gives that text too or is refused, and that only that purge can keep it out for good. The tests compare random sessions, which have late and retired browsers, with a plain tree that never purges.

### Keystrokes can be packed and sent again
These are proved:
- Cutting an edit, or joining it to its browser's next, changes no keystroke that types or deletes one character.
- When an edit is sent again, only parts of it that weren't yet applied are taken, and its `seen` goes only with its first keystroke. If all of its ticks were applied, it's a duplicate, unless it's found to differ from what's stored.
- An edit is refused as a conflict if one of its keystrokes has a stored character's ID, deleted or not, and doesn't type that character. This check refuses no other edit.

It's only tested that `apply` makes that check, which replaying the log skips, that an edit is rightly compared with the remembered ones, and that a true resend passes every check. It's also only tested that every new keystroke is taken and no held one is, that a delete of several characters is left whole, that runs and erases are as long as they can be, and that packing changes neither the text, the snapshot nor what's `missing`. The tests compare random packings with the same keystrokes sent one by one.

### An edit waits for what it depends on
These are proved:
- An edit, and so its `seen`, is applied only after its browser's earlier edits, what it names and what it acknowledges.
- An accepted edit is applied at once if those are there. If they aren't, it changes no character or acknowledgement yet. Where it overlaps stored edits, that goes for each stretch that's taken from it. A refused edit changes nothing.

It's only tested that a valid edit is accepted, that the held edits which it overlaps are found, and that a held one is kept and then released as soon as it can be.

### A purge waits for everyone
These are proved:
- Compaction drops exactly the characters whose own deletion every enrolled browser has acknowledged, even inside an erase. The rest keep their IDs, deletions and order, and the text, acknowledgements and held edits don't change.
- It drops none while a newcomer has yet to acknowledge a purge that's on record.
- Recording an applied edit acknowledges exactly that edit and its `seen`, for its own browser alone, and takes nothing back.
- Enrolling, retiring and compacting acknowledge nothing, and a browser stays enrolled until it's retired.
- An `--ack` is refused just when its browser isn't enrolled, or a `--have` names a browser that never was, or another browser's tick that isn't applied. Nothing changes then. Otherwise it records exactly the `--have`s, for that browser alone, takes nothing back, and changes no character and no applied or held edit.
- An `--ack` with nothing to wait for counts at once. One that names its browser's own unapplied edit is set to wait for it, and the step that releases it neither does so early nor loses it. This protects unsent typing only if the browser gives its own `--have`.

It's only tested that each purge is recorded, and that the rest of `apply` changes no acknowledgement, except by releasing an `--ack` that was waiting. It's also only tested that an `--ack` is released right after the edit that it waits for, and that it waits for its browser's held edits and for an earlier call's own `--have`.

### A returning browser can catch up
It's proved that each edit that's chosen for `missing` is its browser's next, and comes after each ID that it names, starting from what the returning browser is taken to have. It's checked on every call that putting them in that order leaves none waiting.

It's only tested that the store works out what the browser has, that the edits are all that it lacks and do what the applied ones did, that compaction forgets none of them, and that a browser can start from a snapshot. test/classroom.py has a browser that follows this page.

### Stored edits survive a crash
It's proved that `apply` succeeds only after it has passed the whole batch to the journal or sealed a snapshot, unless it reports all of the batch as duplicates. An `--ack` that's saved is the one that was given, and is saved in the same way. Each of those writes succeeds only after a sync.

It's only tested that the right bytes are written in the right place, that a sealed snapshot includes the batch or the `--ack`, and that an `--ack` is saved just when it has something new. It's also only tested that either survives kills, power cuts and disk failures whole or not at all, and that damage is reported.

### Commands don't harm each other, or other files
It's proved that a command opens DIR at most once. Apart from making that folder, it reaches files only through the open one.

It's only tested that it then works wholly on one store, whenever the folder is replaced, and that a replaced `journal` or somebody's `writing` is noticed. It's also only tested that two commands at once act as if one ran after the other, that readers and writers don't shut each other out, and that a reader sees no write that's still under way.

# editlog

A store for the edits that several browsers make to one text, online or off. It logs edits, holds back those whose predecessors are missing, packs keystrokes into runs, and purges a deleted character once no browser can still refer to it.

`stet build -o tmp/editlog` builds it. With that on your PATH:

    $ editlog lesson init
    $ editlog lesson enroll ann bob
    $ printf %s '{"type":"delete","id":"bob:12","prev":0,"chars":["ann:6-11"]}' | editlog lesson apply
    {"applied":0,"duplicates":0,"void":[],"held":1}
    $ printf %s '{"type":"insert","id":"ann:1","prev":0,"text":"hello world\n"}' | editlog lesson apply
    {"applied":2,"duplicates":0,"void":[],"held":0}
    $ editlog lesson text
    hello
    $ editlog lesson missing ann
    {"type":"delete","id":"bob:12","prev":0,"chars":["ann:6-11"]}
    $ printf %s '{"type":"ack","id":"ann:13","prev":12,"seen":["bob:12"]}' | editlog lesson apply
    {"applied":1,"duplicates":0,"void":[],"held":0}
    $ editlog lesson compact
    $ editlog lesson snapshot
    {"type":"snapshot","applied":["ann:13","bob:12"],"runs":[{"id":"ann:1","text":"hello"},{"id":"ann:12","text":"\n","ranks_as":"ann:6"}]}

## Commands
| `editlog DIR …` | What it does |
|-|-|
| `init` | Makes an empty store in the folder DIR. |
| `enroll NAME…` | Lets these browsers edit. A name is ASCII letters, digits, `.`, `-` and `_`. |
| `retire NAME [--drop-held]` | Stops waiting for a browser that won't come back. If it has held edits, the flag is needed, and discards them. |
| `apply` | Stores the edits on standard input, one to a line: all of them, or none. It's safe to send them again. |
| `text` | Prints the current text. |
| `missing NAME [--have ID]…` | Prints the edits that the browser hasn't acknowledged, in causal order. `--have ann:7` leaves out Ann's up to there. A newcomer gets a snapshot instead, if the edits no longer go back far enough. |
| `snapshot` | Prints the runs, and the last ID from each browser that they include. |
| `status` | Prints counts of characters, runs and held edits, and what each browser has acknowledged. |
| `compact` | Purges what it can, seals a snapshot and empties the log. |

It exits with 1 for a refused edit or browser, 2 for a wrong command line, and 3 if the store is missing or damaged or the disk fails. After a disk failure or a crash, a batch may or may not be stored, so send it again. Commands can run at the same time.

## What a browser does
An ID such as `ann:7` is a browser's name and a *tick*, from 1 to 2^53 − 1. IDs are compared by tick, and then by name. An insert uses one tick for each Unicode scalar value, starting at its `id`, and those are the characters' permanent IDs. Any other edit uses one.

| Member | Meaning |
|-|-|
| `type` | `insert`, `delete` or `ack`. An `ack` changes no text, and is for carrying `seen`. |
| `id` | Its tick is above `prev`, and above that of each character that the edit names. |
| `prev` | The last tick of this browser's previous edit, or 0. |
| `seen` | Optional. Acknowledges these IDs, and all that their browsers did before. It's what the browser had applied when it *made* the edit, and not when it sent it. |
| `after`, `text` | For an insert: the character that it follows, left out for the start, and what was typed. |
| `chars` | For a delete: IDs, or ranges such as `ann:6-11`. |

- **To type,** name the visible character before the cursor, and pick a tick that's also above that of the character right after it, deleted or not. The lowest such tick packs best.
- **To apply an insert,** start after `after`, pass every character that ranks above the insert's ID, and put the text there. A character's rank is its ID, unless it begins a snapshot's run that has `ranks_as`. That stands in for purged characters.
- **To apply a delete,** hide those of its characters that you have, and keep them in place. A run with `deleted_by` is hidden too.
- **To start,** enroll, and then ask what's `missing`. After loading a snapshot, apply again any of your own edits that it doesn't include.

## The files
`DIR/journal` has a snapshot and then a line for each batch, all with checksums. `DIR/writing` marks an unfinished write, which the next one puts right, so don't remove it. Each command reads the whole journal. Applying 300,000 keystrokes from 30 browsers takes about a second, and a later command about a tenth of that. An insert walks past the concurrent runs at its own place, so two browsers that each put 30,000 separate runs at one place take 8 seconds.

## What's proved, and what's tested
Proved, for calls that return:
- Purging drops exactly the runs with a deletion that every enrolled browser has acknowledged, and keeps the rest in order.
- An edit counts as applied only after its browser's earlier edits and its predecessors. It then acknowledges no more than itself and its `seen`, and only for its own browser.
- By the rule for inserts above, an insert at the start or after a surviving run lands at the same place in the text, with or without a purge.
- A refused edit leaves the engine as it was.
- An append to the journal succeeds only after a sync, and a batch succeeds only after an append or a seal, unless all of it is reported as duplicates.

Only tested:
- That the same edits give the same text in any order, that the document in memory follows the rule for inserts, and that packing and saving runs loses nothing. Random sessions are compared with a plain tree that never purges.
- Finding an edit's predecessors, spotting duplicates, releasing held edits, and what a returning or late browser is sent. test/classroom.py has a browser that follows the rules above.
- That a batch survives kills, power cuts and disk failures whole or not at all, that concurrent commands take turns, and that damage is reported.

The form of each edit is checked as it's read. Browsers are trusted to use their own names.

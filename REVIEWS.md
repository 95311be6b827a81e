# Reviews

## 2027-01-08, at d377c67
### Bugs
**1. While browsers keep asking what's missing, nobody's typing is stored.** In bash:

    editlog lesson init; editlog lesson enroll ann bob
    seq 40000 | awk '{printf "{\"type\":\"insert\",\"id\":\"ann:%d\",\"prev\":%d,\"text\":\"x\"}\n", $1, $1-1}' | editlog lesson apply
    for i in $(seq 8); do timeout 120 sh -c 'while :; do editlog lesson missing bob --have ann:40000; done' & done
    sleep 2; time editlog lesson apply <<< '{"type":"insert","id":"bob:1","prev":0,"text":"y"}'

- **The right answer:** the keystroke is stored within a second or so. README.md says that commands can run at the same time and take turns, and this `apply` takes 0.05 s alone.
- **What it did:** it waited 118 s, until the readers stopped, and printed "waiting for the lock on lesson/: end the run that has it". Nothing was lost.

It also happens to a class of 30 with 300,000 keystrokes, as in test/large.py, on four cores. With each browser pausing 0.1 s between calls, one keystroke waited 67 s, again until they stopped, while a `missing` took about 0.2 s. With one key in five a backspace and a pause of 0.5 s, it waited up to 11 s. With a pause of 1 s it waited at most 1.3 s, and when eight readers without a pause used `--ack`, 0.2 s.

### For the owner to decide
README.md or NOTES.md names each of these gaps. I tried each, and it could hurt a user. In 1 to 4, Ann has typed `hello` as ann:1-5, and in 2 to 4, bob:6 has deleted the `o`.

1. **A browser that reuses its ticks can lose or garble its typing, unwarned.** Once Bob has acknowledged `hello` and the store is compacted, `bye` sent as ann:1 is a duplicate. `goodbye` is reported as applied, and the text becomes `helloye`. Before the compaction, that was a conflict.
2. **An `--ack` without the browser's own `--have` can cost it its unsent typing.** After `missing ann --have bob:6 --ack`, Ann's earlier ` world` after ann:5 is void, and the text is `hell`. With `--have ann:11` too, it's `hell world`.
3. **The order of an `--ack` and an insert can decide the text** (NOTES.md's second question). `missing ann --have ann:5 --have bob:6 --ack` and then that insert gives `hell`. The other order gives `hell world`.
4. **An own `--have` that's never sent stops all purging.** After `missing ann --have ann:50 --ack`, her later calls succeed, but don't count for a purge. `status` shows her as behind, and not why.
5. **A browser may never hear that its insert was void.** If the insert was held, only the batch that releases it is told, which may be another browser's. `missing` tells its author nothing, and sending it again gives a duplicate. So its text differs from everyone else's.
6. **An edit that waits for a retired browser's lost edit is still accepted.** It's held for good, and so is all that its browser types later.
7. **A journal that's cut at the end of a line opens as an older store, unwarned.** Stored edits and acknowledgements are then gone. Every other cut was reported.
8. **A character at tick 2^53 − 1 can never be deleted,** and any enrolled browser can type one.

### What else I tried, and found right
- 2,000 random lessons against a separate model that never purges, with skipped ticks, void inserts, ranges, erases, repacked and shuffled resends, a watcher's `--ack`s and random compaction. I compared the text, what was purged and what's `missing`, and the snapshots of two packings. Every browser was enrolled from the start.
- Odd names, folders and text, malformed edits and flags, ticks at the limit, a linked folder and a linked journal (which is refused), a store inside a store, an append that's cut short, and a journal cut at every byte.
- Piping `missing` into `apply`. The `ack` that stands for a void insert is refused there as a conflict, and nothing changes.
- A paste of 20 million characters, 600,000 keystrokes in reverse order, 500,000 characters erased twice, an erase over 2^51 ticks, and 1,000 browsers. No command took over 4 s.

## 2027-01-08, second review, at 41cbaa3
The code is the same as above, so that bug and those gaps are still open.

### Bugs
**1. If a store's folder is replaced while a command is writing, the store that takes its place is destroyed.** Here a lesson is archived during a `compact`, and the next one begins. In bash:

    editlog lesson init; editlog lesson enroll ann bob
    seq 300000 | awk '{printf "{\"type\":\"insert\",\"id\":\"ann:%d\",\"prev\":%d,\"text\":\"x\"}\n", $1, $1-1}' | editlog lesson apply
    editlog lesson compact & sleep 0.1; mv lesson archive
    editlog lesson init; editlog lesson enroll cat
    editlog lesson apply <<< '{"type":"insert","id":"cat:1","prev":0,"text":"essay"}'
    wait; editlog lesson text | cut -c1-20

- **The right answer:** `essay`, since Cat was told that it was stored. The `compact` should finish in `archive`, or fail. README.md says that two commands at once act as if one ran after the other, and doesn't warn against moving a store.
- **What it did:** every command exited with 0, and `lesson` has the old lesson's `x`s. Cat's text and enrollment are gone. Pointing a linked folder at another store during a `compact` overwrites that store in the same way.

Restoring a backup during an `apply` ruins the backup. After the first two lines above:

    cp -a lesson backup; editlog lesson missing bob --have ann:300000 --ack
    editlog lesson apply <<< '{"type":"insert","id":"bob:1","prev":0,"text":"y"}' &
    sleep 0.1; mv lesson old; mv backup lesson; wait; editlog lesson status

In five tries of five, `apply` reported the keystroke as applied. It isn't in `old`, and `lesson` no longer opens: "the journal is damaged at byte 29366922". The large store only makes the moment easy to hit.

**2. In a folder that's already a store, `init` deletes somebody's file named `writing`.** This one is minor, since README.md gives that name to the store.

    editlog lesson init; echo 'My holidays' > lesson/writing; editlog lesson init; ls lesson

- **The right answer:** exit 3, with the file left alone, as when the file comes before the first `init`. NOTES.md says that `init` "refuses a folder whose `journal` or `writing` is some other file".
- **What it did:** it exited with 0, and the file is gone. `enroll`, `compact`, `apply` and `missing --ack` delete it too.

### For the owner to decide
README.md or NOTES.md names or allows each of these, and I tried each. In 1, 2, 4 and 5, Ann has typed `hello` as ann:1-5.

1. **A watcher that reloads and starts again under its name isn't sent the text.** Bob gives `--have ann:5 --ack`, and Ann adds `!`. If he loses his copy and follows README.md's "To start", `enroll bob` succeeds, and `missing bob` prints only the `!`, after a character that he lacks. So does `--have ann:2 --ack`. `snapshot` would serve him, but README.md doesn't say to use it then.
2. **The same edits can give two texts, and leave two browsers held.** Take the erase bob:10 from ann:5 to ann:6, its first keystroke by itself, and Ann's `!?` as ann:6 after ann:4, with `seen` bob:10. If the lone keystroke comes first, the text is `hell?`. If it comes last, it's a duplicate, the other two wait for each other, and the text stays `hello`. Ann must have seen a keystroke that the store lacks, as after a backup is restored.
3. **A held edit with a wrong `seen` can't be corrected.** An insert with `seen` bob:900 is held. Sent again without it, it's a duplicate and stays held, until Bob reaches that tick or its own browser is retired.
4. **README.md's advice after a refusal fails if later keystrokes are held.** The `o` is purged, and Cat enrolls. Her `world` (cat:7, `prev` 6) is held, and then her space (cat:6, after ann:5) is refused. An `ack` as cat:12 is a conflict, and so is typing it all again at the lowest tick, cat:5. Typing it again as cat:6 works.
5. **A browser that the first build enrolled can still lose typing.** With d4a359f, bob:6 deletes the `o`, and then Cat enrolls. Today's `missing cat` sends `hello` and then the delete. If she goes offline between them and types after the `o`, that's void.
6. **Browsers can be sent an edit that a power cut then loses.** After `apply`'s sync failed, `missing bob` printed the edit. With that line then cut from the journal, his `--ack` of it is refused and his typing after it is held, until its author sends it again.

### What else I tried, and found right
- 600 random lessons with late and retired browsers, delayed and reordered batches and `--ack`s, cut catch-ups and reloaded snapshots. I compared the text with a separate tree and with each browser's, and checked that nothing was purged before every browser had its deletion.
- 400 more that began on one of four earlier builds and were upgraded midway. One met gap 5, and the rest were right.
- 100 more, with about 4,500 commands that were killed or given a disk error at a write, sync, rename or removal. Each change was stored whole or not at all, and could be sent again.
- 3,000 sessions of conflicting and overlapping edits, half of them written by earlier builds. None panicked or left a store that today's build read differently, and no refusal changed the journal.
- Eight writers at once, which also enrolled and retired, with 395 kills. Also 448 torn appends with zeroed sectors, made by hand in place of real power cuts, a file size limit, closed and full streams, and retiring everyone.
- 200,000 keystrokes sent again over an applied or held paste, 100,000 holes filled by one edit, two erases in opposite directions, a replace-all in 100,000 places, and 300,000 held edits from 300 browsers. None took over 2 s. The slow case of ranges that README.md names took 30 s, for 50,000 deletes that each cover all the earlier ones.

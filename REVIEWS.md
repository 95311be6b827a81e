# Reviews

## 2027-01-08, at d377c67
### Bugs
**1. While browsers keep asking what's missing, nobody's typing is stored.** In bash:

    editlog lesson init; editlog lesson enroll ann bob
    seq 40000 | awk '{printf "{\"type\":\"insert\",\"id\":\"ann:%d\",\"prev\":%d,\"text\":\"x\"}\n", $1, $1-1}' | editlog lesson apply
    for i in $(seq 8); do timeout 120 sh -c 'while :; do editlog lesson missing bob --have ann:40000; done' & done
    sleep 2; time editlog lesson apply <<< '{"type":"insert","id":"bob:1","prev":0,"text":"y"}'

- **The right answer:** the keystroke is stored within a second or so. README.md says that commands can run at the same time and take turns, and this `apply` takes 0.05 s alone.
- **What it did:** it waited 118 s, until the readers stopped, and printed "waiting for the lock on lesson/: end the run that has it". Nothing was lost.

It also happens to a class of 30 with 300,000 keystrokes, as in test/large.py, on four cores. With each browser pausing 0.1 s between calls, one keystroke waited 67 s, again until they stopped, while a `missing` took about 0.2 s. With one key in five a backspace and a pause of 0.5 s, it waited up to 11 s. With a pause of 1 s it waited at most 1.3 s, and when eight readers without a pause used `--ack`, 0.2 s.

### For the owner to decide
README.md or NOTES.md names each of these gaps. I tried each, and it could hurt a user. In 1 to 4, Ann has typed `hello` as ann:1-5, and in 2 to 4, bob:6 has deleted the `o`.

1. **A browser that reuses its ticks can lose or garble its typing, unwarned.** Once Bob has acknowledged `hello` and the store is compacted, `bye` sent as ann:1 is a duplicate. `goodbye` is reported as applied, and the text becomes `helloye`. Before the compaction, that was a conflict.
2. **An `--ack` without the browser's own `--have` can cost it its unsent typing.** After `missing ann --have bob:6 --ack`, Ann's earlier ` world` after ann:5 is void, and the text is `hell`. With `--have ann:11` too, it's `hell world`.
3. **The order of an `--ack` and an insert can decide the text** (NOTES.md's second question). `missing ann --have ann:5 --have bob:6 --ack` and then that insert gives `hell`. The other order gives `hell world`.
4. **An own `--have` that's never sent stops all purging.** After `missing ann --have ann:50 --ack`, her later calls succeed, but don't count for a purge. `status` shows her as behind, and not why.
5. **A browser may never hear that its insert was void.** If the insert was held, only the batch that releases it is told, which may be another browser's. `missing` tells its author nothing, and sending it again gives a duplicate. So its text differs from everyone else's.
6. **An edit that waits for a retired browser's lost edit is still accepted.** It's held for good, and so is all that its browser types later.
7. **A journal that's cut at the end of a line opens as an older store, unwarned.** Stored edits and acknowledgements are then gone. Every other cut was reported.
8. **A character at tick 2^53 − 1 can never be deleted,** and any enrolled browser can type one.

### What else I tried, and found right
- 2,000 random lessons against a separate model that never purges, with skipped ticks, void inserts, ranges, erases, repacked and shuffled resends, a watcher's `--ack`s and random compaction. I compared the text, what was purged and what's `missing`, and the snapshots of two packings. Every browser was enrolled from the start.
- Odd names, folders and text, malformed edits and flags, ticks at the limit, a linked folder and a linked journal (which is refused), a store inside a store, an append that's cut short, and a journal cut at every byte.
- Piping `missing` into `apply`. The `ack` that stands for a void insert is refused there as a conflict, and nothing changes.
- A paste of 20 million characters, 600,000 keystrokes in reverse order, 500,000 characters erased twice, an erase over 2^51 ticks, and 1,000 browsers. No command took over 4 s.

// Journals that earlier builds wrote, and that this one wouldn't.
import server/scenarios { run_command }
import ./main { failure, journal_text, lines, output_of, with_journal }

fn check_keeps_text(saved: [u8], text: Str) {
  with_journal(saved, () => {
    expect output_of("doc text") == text
    expect output_of("doc compact") == "" and output_of("doc text") == text
  })
}

// Cy enrolled after Ann had deleted the c of "abc", and was taken to know of that. The log has Cy's
// insert after the c, which was reported as void.
const newcomer_knew_deletion: [u8] = embed "samples/newcomer_knew_deletion.journal"

test "a store whose newcomer was taken to know of earlier deletions keeps its text" with scenarios {
  check_keeps_text(newcomer_knew_deletion, "ab")
}

// Ann typed "abc" and deleted the c, which was purged. The snapshot has no record of that.
const unrecorded_purge: [u8] = embed "samples/unrecorded_purge.journal"

test "an insert after what was purged with no record is refused, and not lost" with scenarios {
  with_journal(unrecorded_purge, () => {
    expect output_of("doc enroll cy") == ""
    late = `{"type":"insert","id":"cy:4","prev":0,"after":"ann:3","text":"my work"}`
    expect run_command("doc apply", input: late)
      == failure(1, "an insert follows ann:3, which isn't in the snapshot, so cy:4 is refused")
  })
}

// Cy then enrolled in that store. The log has her insert after the c, which was reported as void.
const void_after_purge: [u8] = embed "samples/void_after_purge.journal"

test "a log still replays if it has an edit that would now be refused" with scenarios {
  check_keeps_text(void_after_purge, "ab")
}

// The log has "goodbye" as ann:1, which was taken once the typing of "hello" had been forgotten.
const reused_ticks: [u8] = embed "samples/reused_ticks.journal"

test "a store that has taken a reused tick keeps its text" with scenarios {
  check_keeps_text(reused_ticks, "helloye")
}

// Ann typed "hello world" and four backspaces, each of which has a run and an edit of its own.
const unpacked_backspaces: [u8] = embed "samples/unpacked_backspaces.journal"

test "an older store gives packed answers at once, and shrinks when it's compacted" with scenarios {
  with_journal(unpacked_backspaces, () => {
    if each(false, true) {
      expect output_of("doc compact") == "" and journal_text().size < unpacked_backspaces.size - 300
    }

    expect output_of("doc status").contains(`"deleted":4,"runs":2`)
    expect output_of("doc snapshot")
      .contains(`{"id":"ann:8","text":"orld","deleted_by":["ann:15"],"step":-1}`)
    expect output_of("doc missing bob") == lines([
      `{"type":"insert","id":"ann:1","prev":0,"text":"hello world"}`,
      `{"type":"erase","id":"ann:12","prev":11,"from":"ann:11","to":"ann:8"}`,
    ])
  })
}

test "a lesson with erases that overlap, are partly acknowledged, conflict and wait"
    with scenarios {
  with_journal(unpacked_backspaces, () => {
    overlapping = lines([
      `{"type":"erase","id":"bob:14","prev":0,"from":"ann:1","to":"ann:3","seen":["ann:13"]}`,
      `{"type":"delete","id":"ann:17","prev":16,"chars":["ann:6"]}`,
      `{"type":"erase","id":"ann:14","prev":13,"from":"ann:9","to":"ann:5"}`,
      `{"type":"erase","id":"ann:12","prev":11,"from":"ann:11","to":"ann:5"}`,
      `{"type":"delete","id":"bob:15","prev":14,"chars":["ann:2"]}`,
      `{"type":"insert","id":"ann:19","prev":18,"after":"ann:4","text":"ab"}`,
      `{"type":"insert","id":"ann:19","prev":18,"after":"ann:4","text":"abel"}`,
    ])
    expect output_of("doc apply", overlapping)
      == lines([`{"applied":6,"duplicates":2,"void":[],"held":0}`])
    expect output_of("doc compact") == ""
    expect output_of("doc snapshot")
      == `{"type":"snapshot","applied":["ann:22","bob:16"],"runs":[`
        + `{"id":"ann:1","text":"hel","deleted_by":["bob:14"],"step":1},{"id":"ann:4","text":"l"},`
        + `{"id":"ann:19","text":"abel"},`
        + `{"id":"ann:5","text":"o wor","deleted_by":["ann:18"],"step":-1}]}`
        + "\n"
    expect output_of("doc missing bob --have ann:17") == lines([
      `{"type":"delete","id":"ann:18","prev":17,"chars":["ann:5"]}`,
      `{"type":"insert","id":"ann:19","prev":18,"after":"ann:4","text":"abel"}`,
    ])

    different = `{"type":"erase","id":"bob:15","prev":14,"from":"ann:2","to":"ann:1"}`
    expect run_command("doc apply", input: different)
      == failure(1, "bob:15 conflicts with another edit from that browser")

    bobs = lines([
      `{"type":"insert","id":"bob:17","prev":16,"after":"ann:9","text":"?","seen":["ann:14"]}`,
      `{"type":"insert","id":"bob:18","prev":17,"after":"ann:8","text":"s"}`,
      `{"type":"erase","id":"bob:30","prev":18,"from":"ann:22","to":"ann:24"}`,
    ])
    expect output_of("doc apply", bobs)
      == lines([`{"applied":2,"duplicates":0,"void":["bob:17"],"held":1}`])
    expect output_of("doc text") == "labels"
  })
}

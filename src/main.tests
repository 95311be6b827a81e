// These tests run the real main on a simulated machine.
import file_details
import io
import json
import sim
import system
import server/scenarios {
  CommandResult, check_all_or_nothing, check_concurrent, read_file, run_command, write_file,
}

const hello = `{"type":"insert","id":"ann:1","prev":0,"text":"hello world"}`
const trim = `{"type":"delete","id":"bob:12","prev":0,"chars":["ann:6-11"]}`
const exclaim = `{"type":"insert","id":"ann:12","prev":11,"after":"ann:11","text":"!"}`
const ann_acks = `{"type":"ack","id":"ann:13","prev":12,"seen":["bob:12"]}`

fn output_of(arguments: Str, input: Str = "") -> Text {
  outcome = run_command(arguments, input: input)
  expect (outcome.exit_code, outcome.stderr) == (0, "")
  outcome.stdout
}

fn failure(exit_code: u8, message: Str) -> CommandResult {
  CommandResult { exit_code, stderr: "editlog: {message}\n" }
}

fn lines(each_line: [Str]) -> Text { each_line.map(line => "{line}\n").join("") }

fn journal_text(store: Str = "doc") -> Text {
  read_file("{store}/journal") else panic("there's a journal")
}

// Runs a test with a store named doc, in which Ann has typed "hello world", and Bob is enrolled.
fn with_store(scene: fn()) {
  scenarios.run(main, autostart: false, () => {
    expect output_of("doc init") == "" and output_of("doc enroll ann bob") == ""
    _ = output_of("doc apply", hello)
    scene()
  })
}

test "edits are kept from one run to the next, including held ones" with scenarios {
  with_store(() => {
    expect output_of("doc apply", "{ann_acks}\n\n{trim}\r\n{hello}")
      == `{"applied":1,"duplicates":1,"void":[],"held":1}` + "\n"
    expect output_of("doc compact") == "" and output_of("doc text") == "hello"
    expect journal_text().contains("world")

    expect output_of("doc apply", exclaim)
      == `{"applied":2,"duplicates":0,"void":[],"held":0}` + "\n"
    _ = output_of("doc apply", `{"type":"ack","id":"bob:13","prev":12,"seen":["ann:13"]}`)
    expect output_of("doc compact") == "" and output_of("doc text") == "hello!"
    expect not journal_text().contains("world")
  })
}

test "init and enroll can be repeated" with scenarios {
  with_store(() => {
    expect output_of("doc init") == "" and output_of("doc enroll ann") == ""
    _ = output_of("doc apply", exclaim)
    expect output_of("doc text") == "hello world!"
  })
}

test "init doesn't remove somebody's file named writing" with scenarios {
  with_store(() => {
    write_file("essays/writing", "My holidays")
    expect run_command("essays init").exit_code == 3
    expect read_file("essays/writing") == "My holidays"
  })
}

test "no command harms a file that isn't the store's, and init only succeeds if there's a store"
    with scenarios {
  path = "essays/{each("journal", "writing", "draft")}"
  contents = each("My holidays\n", "14")
  with_store(() => {
    write_file(path, contents)
    exit_code: u8 = if path == "essays/draft" { 0 } else { 3 }
    for command in ["init", "enroll ann", "apply", "compact", "retire ann", "init", "text"] {
      expect run_command("essays {command}", input: hello).exit_code == exit_code
      expect read_file(path) == contents
    }
  })
}

test "a batch with a bad edit stores nothing" with scenarios {
  with_store(() => {
    before = journal_text()
    expect run_command("doc apply", input: "{trim}\n{hello.replace("ann", "eve")}")
      == failure(1, "eve isn't enrolled")
    expect run_command("doc apply", input: "{trim}\n{hello.replace("world", "there")}")
      == failure(1, "ann:1 conflicts with another edit from that browser")
    expect run_command("doc apply", input: "{trim}\n{hello.replace("ann:1", "ann")}")
      == failure(1, `line 2: "id": must be an ID such as ann:7`)
    expect journal_text() == before
  })
}

test "a long log is sealed without being asked" with scenarios {
  with_store(() => {
    expect journal_text().lines().size == 2
    _ = output_of("doc apply", exclaim.replace("!", "!".repeat(70_000)))
    expect journal_text().lines().size == 1 and output_of("doc text").size == 70_011
  })
}

test "a torn batch is dropped only if a write was interrupted, and can be sent again"
    with scenarios {
  with_store(() => {
    write_file("doc/journal", journal_text().trim_suffix("\n"))
    expect run_command("doc text").exit_code == 3

    write_file("doc/writing", "")
    expect output_of("doc text") == ""
    _ = output_of("doc apply", hello)
    expect output_of("doc text") == "hello world" and read_file("doc/writing") is none
  })
}

test "damage to stored batches isn't taken for the tear that a full disk left" with scenarios {
  with_store(() => {
    _ = output_of("doc apply", trim)
    scenarios.main_host().edit_disk(disk => disk.free_bytes = 30)
    expect run_command("doc apply", input: exclaim).exit_code == 3
    scenarios.main_host().edit_disk(disk => disk.free_bytes = 1_000_000)
    expect read_file("doc/writing") is not none

    damaged = journal_text().replace("edits", "?????")
    write_file("doc/journal", damaged)
    for command in ["text", "compact"] { expect run_command("doc {command}").exit_code == 3 }
    expect journal_text() == damaged
  })
}

test "a missing or damaged store is reported, and left as it is" with scenarios {
  with_store(() => {
    damaged = journal_text().replace("bob", "rob")
    write_file("doc/journal", damaged)
    for command in ["text", "compact", "apply", "enroll cy"] {
      expect run_command("other {command}") == failure(3, "there's no store in that folder")
      expect run_command("doc {command}") == failure(3, "the journal is damaged at byte 0")
    }

    expect run_command("doc init") == failure(3, "the journal is damaged at byte 0")
    expect journal_text() == damaged
  })
}

test "a wrong command line exits with 2" with scenarios {
  with_store(
    () => for arguments in ["", "doc", "doc enroll", "doc enroll a:b", "doc erase"] {
      expect run_command(arguments).exit_code == 2
    }
  )
}

test "missing prints what a browser hasn't acknowledged, less what it says it has" with scenarios {
  with_store(() => {
    _ = output_of("doc apply", "{exclaim}\n{trim}")
    expect output_of("doc missing ann") == "{trim}\n"
    expect output_of("doc missing bob") == "{hello.replace("world", "world!")}\n"
    expect output_of("doc missing bob --have ann:11") == "{exclaim}\n"
    expect output_of("doc missing bob --have ann:12") == ""
    expect run_command("doc missing eve") == failure(1, "eve isn't enrolled")
  })
}

test "a newcomer gets a snapshot once the first edits have been forgotten" with scenarios {
  with_store(() => {
    _ = output_of("doc apply", trim.replace(`"chars"`, `"seen":["ann:11"],"chars"`))
    expect output_of("doc compact") == "" and output_of("doc enroll cy") == ""
    expect output_of("doc missing cy")
      == `{"type":"snapshot","applied":["ann:11","bob:12"],"runs":[{"id":"ann:1","text":"hello"},`
        + `{"id":"ann:6","text":" world","deleted_by":["bob:12"]}]}`
        + "\n"
    expect output_of("doc snapshot") == output_of("doc missing cy")
    expect output_of("doc missing cy --have ann:11") == "{trim}\n"
  })
}

test "a lesson from a new store, past a retired browser, to a newcomer's snapshot" with scenarios {
  scenarios.run(main, autostart: false, () => {
    expect output_of("lesson init") == "" and output_of("lesson enroll ann bob") == ""
    batch = lines([
      `{"type":"insert","id":"bob:50","prev":0,"after":"ann:3","text":"Z"}`,
      `{"type":"insert","id":"ann:1","prev":0,"text":"é😀b"}`,
      `{"type":"delete","id":"ann:4","prev":3,"chars":["ann:3"]}`,
      `{"type":"insert","id":"bob:52","prev":51,"after":"bob:51","text":"?"}`,
    ])
    expect output_of("lesson apply", batch)
      == lines([`{"applied":3,"duplicates":0,"void":[],"held":1}`])

    expect run_command("lesson retire bob")
      == failure(1, "bob has held edits, which --drop-held would discard")
    expect output_of("lesson retire bob --drop-held") == ""
    expect run_command("lesson enroll bob") == failure(1, "bob has been retired")

    expect output_of("lesson enroll cy") == ""
    expect output_of("lesson missing cy")
      == `{"type":"snapshot","applied":["ann:4","bob:50"],"runs":[{"id":"ann:1","text":"é😀"},`
        + `{"id":"bob:50","text":"Z","ranks_as":"ann:3"}]}`
        + "\n"
  })
}

test "status shows who is holding up a purge" with scenarios {
  with_store(() => {
    _ = output_of("doc apply", "{trim}\n{ann_acks}")
    expect output_of("doc status")
      == `{"visible":5,"deleted":6,"runs":2,"held":1,"applied":["ann:11","bob:12"],`
        + `"acked":{"ann":["ann:11"],"bob":["bob:12"]}}`
        + "\n"
  })
}

const reads: List<Text> = ["doc text", "doc status", "doc missing bob"]

test "whatever fails, a command happens completely or not at all" with scenarios {
  set_time_limit(120s)
  (arguments, input) =
    each(("doc apply", "{exclaim}\n{ann_acks}"), ("doc compact", ""), ("doc enroll cy", ""))
  with_store(() => {
    _ = output_of("doc apply", trim)
    check_all_or_nothing(arguments, input: input, reads: reads)
  })
}

test "whatever fails, a batch that causes a seal and a purge is stored whole or not at all"
    with scenarios {
  with_store(() => {
    paste = `{"type":"insert","id":"bob:13","prev":12,"text":"#"}`.replace("#", "#".repeat(70_000))
    check_all_or_nothing("doc apply", input: "{trim}\n{exclaim}\n{ann_acks}\n{paste}", reads: reads)
  })
}

test "whatever fails, init makes a whole store or none" with scenarios {
  scenarios.run(main, autostart: false, () => check_all_or_nothing("doc init", reads: [
    "doc status",
  ]))
}

test "two commands at once act as if one ran after the other" with scenarios {
  set_time_limit(120s)
  commands = [Use.insert, :delete, :enroll, :retire, :compact, :text, :ack]
  (first, second) = (each(commands), each(commands))
  with_store(
    () => check_concurrent(
      "doc {first.arguments}",
      "doc {second.arguments}",
      reads: reads,
      first_input: first.input,
      second_input: second.input,
    )
  )
}

test "retiring an absent browser lets a purge go ahead, and shuts that browser out" with scenarios {
  with_store(() => {
    _ = output_of("doc apply", "{trim}\n{ann_acks}")
    expect run_command("doc retire ann")
      == failure(1, "ann has held edits, which --drop-held would discard")
    expect output_of("doc status").contains(`"deleted":6,"runs":2,"held":1`)

    expect output_of("doc retire ann --drop-held") == "" and output_of("doc retire ann") == ""
    expect output_of("doc status").contains(`"deleted":0,"runs":1,"held":0`)
    for command in ["apply", "enroll ann", "missing ann"] {
      expect run_command("doc {command}", input: exclaim) == failure(1, "ann has been retired")
    }

    expect run_command("doc retire eve") == failure(1, "eve isn't enrolled")
  })
}

test "what a retired browser typed is still sent to the others, who can type after it"
    with scenarios {
  with_store(() => {
    expect output_of("doc retire ann") == "" and output_of("doc missing bob") == "{hello}\n"
    _ = output_of(
      "doc apply",
      `{"type":"insert","id":"bob:12","prev":0,"after":"ann:5","text":","}`,
    )
    expect output_of("doc text") == "hello, world"
  })
}

test "a batch can be sent again after one of its browsers has been retired" with scenarios {
  with_store(() => {
    expect output_of("doc retire ann") == ""
    expect output_of("doc apply", "{hello}\n{trim}")
      == `{"applied":1,"duplicates":1,"void":[],"held":0}` + "\n"
  })
}

test "a newcomer can type after a deleted character, unless it was purged before they came"
    with scenarios {
  is_purged = each(false, true)
  with_store(() => {
    _ = output_of("doc apply", "{trim}\n{exclaim}\n{ann_acks}")
    if is_purged { expect output_of("doc compact") == "" }
    expect output_of("doc enroll cy") == ""

    late = `{"type":"insert","id":"cy:12","prev":0,"after":"ann:6","text":"?"}`
    if is_purged {
      expect run_command("doc apply", input: late)
        == failure(1, "an insert follows ann:6, which isn't in the snapshot, so cy:12 is refused")
    } else {
      _ = output_of("doc apply", late)
      expect output_of("doc text") == "hello?!"
    }
  })
}

// Runs a test with a store named doc that has this journal.
fn with_journal(saved: [u8], scene: fn()) {
  with_store(() => {
    write_file("doc/journal", saved)
    scene()
  })
}

fn check_keeps_text(saved: [u8], text: Str) {
  with_journal(saved, () => {
    expect output_of("doc text") == text
    expect output_of("doc compact") == "" and output_of("doc text") == text
  })
}

// Cy enrolled after Ann had deleted the c of "abc", and was taken to know of that. The log has Cy's
// insert after the c, which was reported as void.
const newcomer_knew_deletion: [u8] = embed "samples/newcomer_knew_deletion.journal"

test "a store whose newcomer was taken to know of earlier deletions keeps its text" with scenarios {
  check_keeps_text(newcomer_knew_deletion, "ab")
}

// Ann typed "abc" and deleted the c, which was purged. The snapshot has no record of that.
const unrecorded_purge: [u8] = embed "samples/unrecorded_purge.journal"

test "an insert after what was purged with no record is refused, and not lost" with scenarios {
  with_journal(unrecorded_purge, () => {
    expect output_of("doc enroll cy") == ""
    late = `{"type":"insert","id":"cy:4","prev":0,"after":"ann:3","text":"my work"}`
    expect run_command("doc apply", input: late)
      == failure(1, "an insert follows ann:3, which isn't in the snapshot, so cy:4 is refused")
  })
}

// Cy then enrolled in that store. The log has her insert after the c, which was reported as void.
const void_after_purge: [u8] = embed "samples/void_after_purge.journal"

test "a log still replays if it has an edit that would now be refused" with scenarios {
  check_keeps_text(void_after_purge, "ab")
}

// Ann typed "hello world" and four backspaces, each of which has a run and an edit of its own.
const unpacked_backspaces: [u8] = embed "samples/unpacked_backspaces.journal"

test "an older store gives packed answers at once, and shrinks when it's compacted" with scenarios {
  with_journal(unpacked_backspaces, () => {
    if each(false, true) {
      expect output_of("doc compact") == "" and journal_text().size < unpacked_backspaces.size - 300
    }

    expect output_of("doc status").contains(`"deleted":4,"runs":2`)
    expect output_of("doc snapshot")
      .contains(`{"id":"ann:8","text":"orld","deleted_by":["ann:15"],"step":-1}`)
    expect output_of("doc missing bob") == lines([
      `{"type":"insert","id":"ann:1","prev":0,"text":"hello world"}`,
      `{"type":"erase","id":"ann:12","prev":11,"from":"ann:11","to":"ann:8"}`,
    ])
  })
}

test "a lesson with erases that overlap, are partly acknowledged, conflict and wait"
    with scenarios {
  with_journal(unpacked_backspaces, () => {
    overlapping = lines([
      `{"type":"erase","id":"bob:14","prev":0,"from":"ann:1","to":"ann:3","seen":["ann:13"]}`,
      `{"type":"delete","id":"ann:17","prev":16,"chars":["ann:6"]}`,
      `{"type":"erase","id":"ann:14","prev":13,"from":"ann:9","to":"ann:5"}`,
      `{"type":"erase","id":"ann:12","prev":11,"from":"ann:11","to":"ann:5"}`,
      `{"type":"delete","id":"bob:15","prev":14,"chars":["ann:2"]}`,
      `{"type":"insert","id":"ann:19","prev":18,"after":"ann:4","text":"ab"}`,
      `{"type":"insert","id":"ann:19","prev":18,"after":"ann:4","text":"abel"}`,
    ])
    expect output_of("doc apply", overlapping)
      == lines([`{"applied":6,"duplicates":2,"void":[],"held":0}`])
    expect output_of("doc compact") == ""
    expect output_of("doc snapshot")
      == `{"type":"snapshot","applied":["ann:22","bob:16"],"runs":[`
        + `{"id":"ann:1","text":"hel","deleted_by":["bob:14"],"step":1},{"id":"ann:4","text":"l"},`
        + `{"id":"ann:19","text":"abel"},`
        + `{"id":"ann:5","text":"o wor","deleted_by":["ann:18"],"step":-1}]}`
        + "\n"
    expect output_of("doc missing bob --have ann:17") == lines([
      `{"type":"delete","id":"ann:18","prev":17,"chars":["ann:5"]}`,
      `{"type":"insert","id":"ann:19","prev":18,"after":"ann:4","text":"abel"}`,
    ])

    different = `{"type":"erase","id":"bob:15","prev":14,"from":"ann:2","to":"ann:1"}`
    expect run_command("doc apply", input: different)
      == failure(1, "bob:15 conflicts with another edit from that browser")

    bobs = lines([
      `{"type":"insert","id":"bob:17","prev":16,"after":"ann:9","text":"?","seen":["ann:14"]}`,
      `{"type":"insert","id":"bob:18","prev":17,"after":"ann:8","text":"s"}`,
      `{"type":"erase","id":"bob:30","prev":18,"from":"ann:22","to":"ann:24"}`,
    ])
    expect output_of("doc apply", bobs)
      == lines([`{"applied":2,"duplicates":0,"void":["bob:17"],"held":1}`])
    expect output_of("doc text") == "labels"
  })
}

// Ann and Bob have each typed and deleted, and the tutor has acknowledged none of it.
const watching_tutor: [u8] = embed "samples/watching_tutor.journal"

test "a tutor who only watches acknowledges by asking what's missing" with scenarios {
  with_journal(watching_tutor, () => {
    rest_of_erase = `{"type":"erase","id":"ann:14","prev":13,"from":"ann:9","to":"ann:8"}`
    expect output_of("doc missing tutor --have ann:13 --ack") == lines([
      rest_of_erase,
      `{"type":"insert","id":"bob:16","prev":0,"after":"ann:7","text":"e"}`,
      `{"type":"delete","id":"bob:17","prev":16,"chars":["ann:1-6"]}`,
    ])
    expect run_command("doc missing tutor --have ann:15 --have bob:18 --ack")
      == failure(1, "bob:18 can't be acknowledged, since it hasn't been applied")
    expect output_of("doc missing tutor --have ann:15 --have bob:17") == ""
    expect output_of("doc missing tutor --ack --have ann:5 --have bob:17 --have bob:16")
      == lines([rest_of_erase])
    expect output_of("doc missing ann --have ann:15 --have bob:17 --ack") == ""
    expect output_of("doc compact") == ""
    expect output_of("doc status")
      == `{"visible":2,"deleted":2,"runs":3,"held":0,"applied":["ann:15","bob:17"],"acked":{`
        + `"ann":["ann:15","bob:17"],"bob":["ann:15","bob:17"],"tutor":["ann:13","bob:17"]}}`
        + "\n"

    next_edits = lines([
      `{"type":"insert","id":"ann:16","prev":15,"text":"a"}`,
      `{"type":"insert","id":"tutor:17","prev":0,"after":"bob:16","text":"d"}`,
    ])
    expect output_of("doc apply", next_edits)
      == lines([`{"applied":2,"duplicates":0,"void":[],"held":0}`])
  })
}

test "missing writes nothing without --ack, if it's refused, or if nothing is new" with scenarios {
  own = each("", "--have bob:7")
  with_store(() => {
    _ = output_of("doc missing bob --have ann:5 {own} --ack")
    before = journal_text()
    expect output_of("doc missing bob --have ann:99 --have eve:1") == ""
    expect run_command("doc missing bob --have ann:11 --have eve:1 --ack")
      == failure(1, "eve:1 can't be acknowledged, since eve isn't enrolled")
    expect run_command("doc missing eve --have ann:11 --ack") == failure(1, "eve isn't enrolled")
    for call in ["bob", "bob --have ann:4", "bob --have ann:5 {own}", "ann --have ann:11"] {
      expect output_of("doc missing {call} --ack") == output_of("doc missing {call}")
    }

    expect journal_text() == before
  })
}

test "an acknowledgement waits for its browser's unsent typing, in the log or in a snapshot"
    with scenarios {
  with_store(() => {
    _ = output_of("doc apply", trim)
    before = output_of("doc status")
    expect output_of("doc missing ann --have ann:12 --have bob:12 --ack") == ""
    if each(false, true) { expect output_of("doc compact") == "" }
    expect output_of("doc status") == before and output_of("doc missing ann") == ""

    _ = output_of("doc apply", exclaim)
    expect output_of("doc compact") == "" and output_of("doc text") == "hello!"
    expect output_of("doc status").contains(`"deleted":0`)
  })
}

test "an acknowledgement that causes a seal and a purge prints what it would without the flag"
    with scenarios {
  with_store(() => {
    _ = output_of("doc apply", "{trim}\n{exclaim}")
    _ = output_of("doc missing bob --have ann:12 --have bob:12 --ack")
    expect output_of("doc compact") == "" and output_of("doc enroll cy") == ""
    _ = output_of("doc apply", ann_acks)
    fill_log()

    snapshot = output_of("doc missing cy --have bob:12")
    expect snapshot.contains("deleted_by")
    expect output_of("doc missing cy --have bob:12 --ack") == snapshot
    status = output_of("doc status")
    expect status.contains(`"deleted":0`) and status.contains(`"cy":["bob:12"]`)
  })
}

// Bob follows `trim` with a paste that leaves the log too full for another record.
fn fill_log() {
  _ = output_of("doc apply", filling_paste())
  expect journal_text().lines().size > 1
}

fn filling_paste() -> Text {
  paste = `{"type":"insert","id":"bob:13","prev":12,"text":"#"}`
  logged = journal_text().size - journal_text().lines()[0].size
  paste.replace("#", "#".repeat(64 * 1024 - logged - 100))
}

test "whatever fails, an acknowledgement is stored whole or not at all, and kept once it succeeds"
    with scenarios {
  set_time_limit(120s)
  (own, is_log_full) = each(("bob:12", false), ("bob:99", false), ("bob:12", true))
  with_store(() => {
    _ = output_of("doc apply", trim)
    if is_log_full { fill_log() }
    check_all_or_nothing("doc missing bob --have ann:5 --have {own} --ack", reads: reads)
  })
}

test "two acknowledgements at once are both kept" with scenarios {
  with_store(() => {
    _ = output_of("doc apply", trim)
    check_concurrent(
      "doc missing ann --have ann:11 --have bob:12 --ack",
      "doc missing bob --have ann:11 --have bob:12 --ack",
      reads: reads,
    )
  })
}

const essay = `{"type":"insert","id":"cat:1","prev":0,"text":"essay"}`

// No command takes this many file operations.
const max_operations = 80

// Pauses a command before one of its file operations while `meanwhile` runs. Returns none if it had
// ended by then.
fn interrupted(
  arguments: Str,
  input: Str,
  operation: Int,
  meanwhile: concurrent fn(),
) -> CommandResult? {
  (outcome, ran) = sim.pause_at_file_operation(
    operation,
    1m,
    () => run_command(arguments, input: input),
    _ => meanwhile(),
  )
  if operation == max_operations { expect ran is none }
  if ran is none { none } else { outcome }
}

fn move(from: Path, to: Path) {
  scenarios.main_host().run_function(() => io.rename(from, to) catch e { panic("{e}") })
}

test "archiving a lesson during its compaction doesn't cost the next lesson its text"
    with scenarios {
  operation = each(1..=max_operations)
  with_store(() => {
    expect output_of("next init") == "" and output_of("next enroll cat") == ""
    _ = output_of("next apply", essay)
    _ = interrupted("doc compact", "", operation, () => {
      move("doc", "archive")
      move("next", "doc")
    }) else return

    expect output_of("doc text") == "essay" and output_of("archive text") == "hello world"
  })
}

fn link(target: Str, at: Str) {
  scenarios.main_host().run_function(() => {
    file_details.make_symlink_below(io.Folder.open_to_edit("."), at, target) catch e {
      panic("{e}")
    }
  })
}

// Each way to use the store in `with_store`.
table Use | writes: Bool | arguments: Str                   | input: Str {
  init    | true         | "init"                           | ""
  enroll  | true         | "enroll cy"                      | ""
  retire  | true         | "retire bob"                     | ""
  compact | true         | "compact"                        | ""
  insert  | true         | "apply"                          | exclaim
  delete  | true         | "apply"                          | trim
  resend  | true         | "apply"                          | hello
  ack     | true         | "missing bob --have ann:5 --ack" | ""
  old_ack | true         | "missing ann --have ann:5 --ack" | ""
  missing | false        | "missing bob"                    | ""
  text    | false        | "text"                           | ""
}

fn Use.output_in(self, store: Str) -> Text { output_of("{store} {@arguments}", @input) }

// Runs the command once for each of its file operations, on a new store whose journal is `saved`.
// `prepare` runs first, `meanwhile` just before that operation, and `check` once the command has
// ended. Each is given the store's name.
fn Use.interrupt_each_step(
  self,
  saved: Str,
  prepare: fn(Str) = leave_as_it_is,
  meanwhile: concurrent fn(Str),
  check: fn(Str, CommandResult),
) {
  for operation in 1..=max_operations {
    lesson = "lesson{operation}"
    write_file("{lesson}/journal", saved)
    prepare(lesson)
    outcome = interrupted("{lesson} {@arguments}", @input, operation, () => meanwhile(lesson))
    check(lesson, outcome else break)
  }
}

fn leave_as_it_is(_store: Str) {}

test "whenever its folder is replaced, a command works wholly on one store and leaves the other"
    with scenarios {
  set_time_limit(120s)
  (command, is_linked, was_killed) = (each(Use.all), each(false, true), each(false, true))
  with_store(() => {
    first = journal_text()
    _ = output_of("doc apply", trim)
    second = journal_text()

    // The folders named alone show what the command does to each store if nothing disturbs it.
    var printed = List<Text>()
    for (name, saved) in [("first", first), ("second", second)] {
      write_file("alone_{name}/journal", saved)
      printed.push(command.output_in("alone_{name}"))
    }

    command.interrupt_each_step(
      first,
      prepare: lesson => {
        write_file("second_{lesson}/journal", second)
        if was_killed { write_file("{lesson}/writing", "") }
        if is_linked {
          move("./{lesson}", "./first_{lesson}")
          link("first_{lesson}", lesson)
        }
      },
      meanwhile: lesson => if is_linked {
        link("second_{lesson}", "link")
        move("link", "./{lesson}")
      } else {
        move("./{lesson}", "./first_{lesson}")
        move("./second_{lesson}", "./{lesson}")
      },
      check: (lesson, outcome) => {
        expect outcome.exit_code == 0
        replacement = if is_linked { "second_{lesson}" } else { lesson }
        found = (outcome.stdout, journal_text("first_{lesson}"), journal_text(replacement))
        expect found == (printed[0], journal_text("alone_first"), second)
          or found == (printed[1], first, journal_text("alone_second"))
        expect read_file("{replacement}/writing") is none
      },
    )
  })
}

test "a store that can't be written to can still be read" with scenarios {
  with_store(() => {
    if each(false, true) { write_file("doc/writing", "") }
    scenarios.main_host().run_function(() => {
      file_details.chmod("doc/journal", 0x124) catch e { panic("{e}") }
      file_details.chmod("doc", 0x16d) catch e { panic("{e}") }
    })

    expect output_of("doc text") == "hello world"
    expect run_command("doc apply", input: exclaim).exit_code == 3
  })
}

test "somebody's file named writing isn't removed from a store" with scenarios {
  with_store(() => {
    write_file("doc/writing", "My holidays\n")
    expect run_command("doc init") == failure(3, `"doc/writing": it already exists`)
    expect read_file("doc/writing") == "My holidays\n"
  })
}

// An append that began at byte 0 left this.
const marker = "\u{1e}629e1ae00\n"

test "whatever else is named writing stops each write and no read, and nothing changes"
    with scenarios {
  command = each(Use.all)
  with_store(() => {
    before = journal_text()
    write_file("alone/journal", before)
    write_file("alone/writing", marker)
    printed = command.output_in("alone")

    write_file("doc/empty", "")
    contents = each("My holidays\n", "14", "\n", before, marker + "!", marker.replace("0\n", "1\n"))
    kind = each(system.FileKind.file, :folder, :link)
    path = if kind == :folder { "doc/writing/essay" } else { "doc/writing" }
    if kind == :link { link(each("empty", "nowhere"), path) } else { write_file(path, contents) }

    expect run_command("doc {command.arguments}", input: command.input)
      == if command.writes {
        failure(3, `"doc/writing": it already exists`)
      } else {
        CommandResult { exit_code: 0, stdout: printed }
      }

    expect journal_text() == before and (kind == :link or read_file(path) == contents)
    expect scenarios.main_host().run_function(() => io.exists("doc/writing") catch _ { false })
  })
}

test "a file named writing is kept, whenever it's saved during a command" with scenarios {
  set_time_limit(120s)
  command = each(Use.all)
  with_store(() => {
    before = journal_text()
    command.interrupt_each_step(
      before,
      meanwhile: lesson => if read_file("{lesson}/writing") is none {
        write_file("{lesson}/writing", "My holidays")
        write_file("{lesson}/copy", "My holidays")
      },
      check: (lesson, outcome) => {
        expect read_file("{lesson}/writing") == read_file("{lesson}/copy")
        if outcome.exit_code != 0 {
          expect command.writes and outcome == failure(3, "\"{lesson}/writing\": it already exists")
          expect journal_text(lesson) == before
        }
      },
    )
  })
}

test "a reader that stalls at any step holds nobody up, and then gives a true answer"
    with scenarios {
  set_time_limit(120s)
  reader = each(Use.missing, Use.old_ack)
  other = each(Use.insert, Use.compact, Use.ack, Use.missing)
  was_killed = reader == :missing and each(false, true)
  with_store(() => {
    _ = output_of("doc apply", trim)
    saved = journal_text()
    before = reader.output_in("doc")
    _ = other.output_in("doc")
    after = reader.output_in("doc")

    reader.interrupt_each_step(
      if was_killed { saved + "\u{1e}torn" } else { saved },
      prepare: lesson => if was_killed { write_file("{lesson}/writing", marker) },
      meanwhile: lesson => {
        start = Clock.monotonic()
        _ = other.output_in(lesson)
        expect Clock.monotonic() - start < 1s
      },
      check: (_, outcome) => {
        expect outcome.exit_code == 0 and [before, after].has(outcome.stdout)
      },
    )
  })
}

test "a writer holds up a reader only while it writes, and what the reader sees outlasts a power cut"
    with scenarios {
  set_time_limit(120s)
  (operation, text) = (each(1..=max_operations), each("!", "!".repeat(70_000)))
  with_store(() => {
    _ = interrupted("doc apply", exclaim.replace("!", text), operation, () => {
      reader = scenarios.main_host().start_command("doc text")
      exit_code = reader.wait_for_exit(1s)
      if exit_code is none {
        expect read_file("doc/writing") is not none
      } else {
        scenarios.main_host().power_loss()
        expect exit_code == 0 and output_of("doc text") == reader.stdout()
      }
    })
  })
}

test "an acknowledgement that causes a seal keeps what was stored after it first read the journal"
    with scenarios {
  with_store(() => {
    _ = output_of("doc apply", trim)
    check_concurrent(
      "doc missing ann --have ann:11 --have bob:12 --ack",
      "doc apply",
      reads: reads,
      second_input: filling_paste(),
    )
  })
}

test "a journal that's restored by itself isn't added to, or sealed over while it's being read"
    with scenarios {
  command = each(Use.insert, Use.ack, Use.compact)
  with_store(() => {
    backup = journal_text()
    _ = output_of("doc apply", trim)
    write_file("alone/journal", backup)
    _ = command.output_in("alone")

    var refusals = 0
    command.interrupt_each_step(
      journal_text(),
      prepare: _ => write_file("backup", backup),
      meanwhile: lesson => move("backup", "./{lesson}/journal"),
      check: (lesson, outcome) => if outcome.exit_code != 0 {
        expect outcome.exit_code == 3 and journal_text(lesson) == backup
        refusals += 1
      } else if command != :compact {  // A seal can't rule out a restore just before its rename.
        expect [backup, journal_text("alone")].has(journal_text(lesson))
      },
    )

    expect refusals > 0
  })
}

// Compaction has forgotten how Ann typed "hello", and since then Bob has deleted the o.
const forgotten_typing: [u8] = embed "samples/forgotten_typing.journal"

test "a reused tick is a conflict after compaction too, and a true resend isn't" with scenarios {
  bobs = `{"type":"insert","id":"bob:7","prev":6,"text":">"}`
  with_journal(forgotten_typing, () => {
    for (id, reused) in [
      ("ann:1", `{"type":"insert","id":"ann:1","prev":0,"text":"goodbye"}`),
      ("ann:1", `{"type":"insert","id":"ann:1","prev":0,"text":"bye"}`),
      ("ann:5", `{"type":"insert","id":"ann:5","prev":4,"after":"ann:4","text":"p"}`),
      ("ann:2", `{"type":"ack","id":"ann:2","prev":1}`),
    ] {
      expect run_command("doc apply", input: lines([bobs, reused]))
        == failure(1, "{id} conflicts with another edit from that browser")
    }

    resent = lines([
      bobs,
      `{"type":"insert","id":"ann:2","prev":1,"after":"ann:1","text":"ell"}`,
      `{"type":"insert","id":"ann:1","prev":0,"text":"hello!"}`,
    ])
    expect output_of("doc apply", resent)
      == lines([`{"applied":2,"duplicates":1,"void":[],"held":0}`])
    expect output_of("doc text") == ">hell!"
  })
}

// The log has "goodbye" as ann:1, which was taken once the typing of "hello" had been forgotten.
const reused_ticks: [u8] = embed "samples/reused_ticks.journal"

test "a store that has taken a reused tick keeps its text" with scenarios {
  check_keeps_text(reused_ticks, "helloye")
}

test "a browser that has lost its copy starts again from a snapshot" with scenarios {
  with_store(() => {
    _ = output_of("doc missing bob --have ann:11 --ack")
    expect output_of("doc missing bob") == ""
    expect output_of("doc enroll ann2") == "" and output_of("doc retire ann --drop-held") == ""
    expect output_of("doc snapshot") == lines([
      `{"type":"snapshot","applied":["ann:11"],"runs":[{"id":"ann:1","text":"hello world"}]}`,
    ])

    typed = exclaim.replace(`"ann:12","prev":11`, `"ann2:12","prev":0`)
    _ = output_of("doc apply", typed)
    expect output_of("doc missing bob --have ann:11") == lines([typed])
    expect output_of("doc text") == "hello world!"
  })
}

test "an unknown member is named, with just the input's line number" with scenarios {
  with_store(() => {
    misspelled = ann_acks.replace("seen", "sen")
    expect run_command("doc apply", input: lines([trim, exclaim, misspelled]))
      == failure(1, `line 3: "sen" isn't allowed here. Did you mean seen?`)
    colored = `{"type":"ack","id":"bob:13","prev":12,"colour":"red"}`
    expect run_command("doc apply", input: lines([trim, colored]))
      == failure(1, `line 2: "colour" isn't allowed here`)
  })
}

// Cy enrolled after the c of Ann's "abc" was purged.
const enrolled_after_purge: [u8] = embed "samples/enrolled_after_purge.journal"

test "the refusal of an insert after a purged character gives that insert's ID" with scenarios {
  with_journal(enrolled_after_purge, () => {
    batch = lines([
      `{"type":"insert","id":"bob:5","prev":0,"after":"ann:2","text":"x"}`,
      `{"type":"insert","id":"cy:4","prev":0,"after":"ann:3","text":"d"}`,
    ])
    expect run_command("doc apply", input: batch)
      == failure(1, "an insert follows ann:3, which isn't in the snapshot, so cy:4 is refused")
  })
}

test "any unknown member is named as it was written, in any kind of edit and on any line"
    with scenarios {
  erase = `{"type":"erase","id":"bob:12","prev":0,"from":"ann:2","to":"ann:1"}`
  (op, stranger) = each((exclaim, "chars"), (trim, "text"), (erase, "after"), (ann_acks, "from"))
  with_store(() => {
    names = [stranger, "colour", "ID", "prv", "body", "", "a b", "a.b[0]", "größe", "x".repeat(300)]
    for blanks, name in names {
      member = "{json.quote(name)}:[1]"
      shown = if name.size > 100 { "{name[..100]}..." } else { name }
      for line in ["\{{member},{op[1..]}", "{op[..op.size - 1]},\r{member}\}"] {
        outcome = run_command("doc apply", input: "\n".repeat(blanks) + line)
        expect outcome.exit_code == 1 and outcome.stderr.count("line") == 1
        expect outcome.stderr.starts_with(
          "editlog: line {blanks + 1}: {json.quote(shown)} isn't allowed"
        )
      }
    }
  })
}

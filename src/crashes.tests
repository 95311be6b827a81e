// Kills, power cuts, failing disks and damaged journals.
import file_details
import server/scenarios { check_all_or_nothing, read_file, run_command, write_file }
import ./main {
  ann_acks, exclaim, failure, fill_log, hello, journal_text, output_of, reads, trim, with_machine,
  with_store,
}

test "whatever fails, init makes a whole store or none" with scenarios {
  with_machine(() => check_all_or_nothing("doc init", reads: ["doc status"]))
}

test "whatever fails, a command happens completely or not at all" with scenarios {
  set_time_limit(120s)
  (arguments, input) =
    each(("doc apply", "{exclaim}\n{ann_acks}"), ("doc compact", ""), ("doc enroll cy", ""))
  with_store(() => {
    _ = output_of("doc apply", trim)
    check_all_or_nothing(arguments, input: input, reads: reads)
  })
}

test "whatever fails, a batch that causes a seal and a purge is stored whole or not at all"
    with scenarios {
  with_store(() => {
    paste = `{"type":"insert","id":"bob:13","prev":12,"text":"#"}`.replace("#", "#".repeat(70_000))
    check_all_or_nothing("doc apply", input: "{trim}\n{exclaim}\n{ann_acks}\n{paste}", reads: reads)
  })
}

test "whatever fails, an acknowledgement is stored whole or not at all, and kept once it succeeds"
    with scenarios {
  set_time_limit(120s)
  (own, is_log_full) = each(("bob:12", false), ("bob:99", false), ("bob:12", true))
  with_store(() => {
    _ = output_of("doc apply", trim)
    if is_log_full { fill_log() }
    check_all_or_nothing("doc missing bob --have ann:5 --have {own} --ack", reads: reads)
  })
}

test "a torn batch is dropped only if a write was interrupted, and can be sent again"
    with scenarios {
  with_store(() => {
    write_file("doc/journal", journal_text().trim_suffix("\n"))
    expect run_command("doc text").exit_code == 3

    write_file("doc/writing", "")
    expect output_of("doc text") == ""
    _ = output_of("doc apply", hello)
    expect output_of("doc text") == "hello world" and read_file("doc/writing") is none
  })
}

test "damage to stored batches isn't taken for the tear that a full disk left" with scenarios {
  with_store(() => {
    _ = output_of("doc apply", trim)
    scenarios.main_host().edit_disk(disk => disk.free_bytes = 30)
    expect run_command("doc apply", input: exclaim).exit_code == 3
    scenarios.main_host().edit_disk(disk => disk.free_bytes = 1_000_000)
    expect read_file("doc/writing") is not none

    damaged = journal_text().replace("edits", "?????")
    write_file("doc/journal", damaged)
    for command in ["text", "compact"] { expect run_command("doc {command}").exit_code == 3 }
    expect journal_text() == damaged
  })
}

test "a missing or damaged store is reported, and left as it is" with scenarios {
  with_store(() => {
    damaged = journal_text().replace("bob", "rob")
    write_file("doc/journal", damaged)
    for command in ["text", "compact", "apply", "enroll cy"] {
      expect run_command("other {command}") == failure(3, "there's no store in that folder")
      expect run_command("doc {command}") == failure(3, "the journal is damaged at byte 0")
    }

    expect run_command("doc init") == failure(3, "the journal is damaged at byte 0")
    expect journal_text() == damaged
  })
}

test "a store that can't be written to can still be read" with scenarios {
  with_store(() => {
    if each(false, true) { write_file("doc/writing", "") }
    scenarios.main_host().run_function(() => {
      file_details.chmod("doc/journal", 0x124) catch e { panic("{e}") }
      file_details.chmod("doc", 0x16d) catch e { panic("{e}") }
    })

    expect output_of("doc text") == "hello world"
    expect run_command("doc apply", input: exclaim).exit_code == 3
  })
}

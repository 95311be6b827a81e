// Files that aren't the store's, and folders and journals that are replaced during a command.
import file_details
import io
import system
import server/scenarios { CommandResult, read_file, run_command, write_file }
import ./main {
  Use, failure, hello, interrupted, journal_text, marker, max_operations, output_of, trim,
  with_store,
}

fn move(from: Path, to: Path) {
  scenarios.main_host().run_function(() => io.rename(from, to) catch e { panic("{e}") })
}

fn link(target: Str, at: Str) {
  scenarios.main_host().run_function(() => {
    file_details.make_symlink_below(io.Folder.open_to_edit("."), at, target) catch e {
      panic("{e}")
    }
  })
}

test "no command harms a file that isn't the store's, and init only succeeds if there's a store"
    with scenarios {
  path = "essays/{each("journal", "writing", "draft")}"
  contents = each("My holidays\n", "14")
  with_store(() => {
    write_file(path, contents)
    exit_code: u8 = if path == "essays/draft" { 0 } else { 3 }
    for command in ["init", "enroll ann", "apply", "compact", "retire ann", "init", "text"] {
      expect run_command("essays {command}", input: hello).exit_code == exit_code
      expect read_file(path) == contents
    }
  })
}

test "init doesn't remove somebody's file named writing" with scenarios {
  with_store(() => {
    write_file("essays/writing", "My holidays")
    expect run_command("essays init").exit_code == 3
    expect read_file("essays/writing") == "My holidays"
  })
}

test "somebody's file named writing isn't removed from a store" with scenarios {
  with_store(() => {
    write_file("doc/writing", "My holidays\n")
    expect run_command("doc init") == failure(3, `"doc/writing": it already exists`)
    expect read_file("doc/writing") == "My holidays\n"
  })
}

test "whatever else is named writing stops each write and no read, and nothing changes"
    with scenarios {
  command = each(Use.all)
  with_store(() => {
    before = journal_text()
    write_file("alone/journal", before)
    write_file("alone/writing", marker)
    printed = command.output_in("alone")

    write_file("doc/empty", "")
    contents = each("My holidays\n", "14", "\n", before, marker + "!", marker.replace("0\n", "1\n"))
    kind = each(system.FileKind.file, :folder, :link)
    path = if kind == :folder { "doc/writing/essay" } else { "doc/writing" }
    if kind == :link { link(each("empty", "nowhere"), path) } else { write_file(path, contents) }

    expect run_command("doc {command.arguments}", input: command.input)
      == if command.writes {
        failure(3, `"doc/writing": it already exists`)
      } else {
        CommandResult { exit_code: 0, stdout: printed }
      }

    expect journal_text() == before and (kind == :link or read_file(path) == contents)
    expect scenarios.main_host().run_function(() => io.exists("doc/writing") catch _ { false })
  })
}

test "a file named writing is kept, whenever it's saved during a command" with scenarios {
  set_time_limit(120s)
  command = each(Use.all)
  with_store(() => {
    before = journal_text()
    command.interrupt_each_step(
      before,
      meanwhile: lesson => if read_file("{lesson}/writing") is none {
        write_file("{lesson}/writing", "My holidays")
        write_file("{lesson}/copy", "My holidays")
      },
      check: (lesson, outcome) => {
        expect read_file("{lesson}/writing") == read_file("{lesson}/copy")
        if outcome.exit_code != 0 {
          expect command.writes and outcome == failure(3, "\"{lesson}/writing\": it already exists")
          expect journal_text(lesson) == before
        }
      },
    )
  })
}

const essay = `{"type":"insert","id":"cat:1","prev":0,"text":"essay"}`

test "archiving a lesson during its compaction doesn't cost the next lesson its text"
    with scenarios {
  operation = each(1..=max_operations)
  with_store(() => {
    expect output_of("next init") == "" and output_of("next enroll cat") == ""
    _ = output_of("next apply", essay)
    _ = interrupted("doc compact", "", operation, () => {
      move("doc", "archive")
      move("next", "doc")
    }) else return

    expect output_of("doc text") == "essay" and output_of("archive text") == "hello world"
  })
}

test "whenever its folder is replaced, a command works wholly on one store and leaves the other"
    with scenarios {
  set_time_limit(120s)
  (command, is_linked, was_killed) = (each(Use.all), each(false, true), each(false, true))
  with_store(() => {
    first = journal_text()
    _ = output_of("doc apply", trim)
    second = journal_text()

    // The folders named alone show what the command does to each store if nothing disturbs it.
    var printed = List<Text>()
    for (name, saved) in [("first", first), ("second", second)] {
      write_file("alone_{name}/journal", saved)
      printed.push(command.output_in("alone_{name}"))
    }

    command.interrupt_each_step(
      first,
      prepare: lesson => {
        write_file("second_{lesson}/journal", second)
        if was_killed { write_file("{lesson}/writing", "") }
        if is_linked {
          move("./{lesson}", "./first_{lesson}")
          link("first_{lesson}", lesson)
        }
      },
      meanwhile: lesson => if is_linked {
        link("second_{lesson}", "link")
        move("link", "./{lesson}")
      } else {
        move("./{lesson}", "./first_{lesson}")
        move("./second_{lesson}", "./{lesson}")
      },
      check: (lesson, outcome) => {
        expect outcome.exit_code == 0
        replacement = if is_linked { "second_{lesson}" } else { lesson }
        found = (outcome.stdout, journal_text("first_{lesson}"), journal_text(replacement))
        expect found == (printed[0], journal_text("alone_first"), second)
          or found == (printed[1], first, journal_text("alone_second"))
        expect read_file("{replacement}/writing") is none
      },
    )
  })
}

test "a journal that's restored by itself isn't added to, or sealed over while it's being read"
    with scenarios {
  command = each(Use.insert, Use.ack, Use.compact)
  with_store(() => {
    backup = journal_text()
    _ = output_of("doc apply", trim)
    write_file("alone/journal", backup)
    _ = command.output_in("alone")

    var refusals = 0
    command.interrupt_each_step(
      journal_text(),
      prepare: _ => write_file("backup", backup),
      meanwhile: lesson => move("backup", "./{lesson}/journal"),
      check: (lesson, outcome) => if outcome.exit_code != 0 {
        expect outcome.exit_code == 3 and journal_text(lesson) == backup
        refusals += 1
      } else if command != :compact {  // A seal can't rule out a restore just before its rename.
        expect [backup, journal_text("alone")].has(journal_text(lesson))
      },
    )

    expect refusals > 0
  })
}

// Commands that run on one store at the same time.
import server/scenarios { check_concurrent, read_file, write_file }
import ./main {
  Use, exclaim, filling_paste, interrupted, journal_text, marker, max_operations, output_of, reads,
  trim, with_store,
}

test "two commands at once act as if one ran after the other" with scenarios {
  set_time_limit(120s)
  commands = [Use.insert, :delete, :enroll, :retire, :compact, :text, :ack]
  (first, second) = (each(commands), each(commands))
  with_store(
    () => check_concurrent(
      "doc {first.arguments}",
      "doc {second.arguments}",
      reads: reads,
      first_input: first.input,
      second_input: second.input,
    )
  )
}

test "two acknowledgements at once are both kept" with scenarios {
  with_store(() => {
    _ = output_of("doc apply", trim)
    check_concurrent(
      "doc missing ann --have ann:11 --have bob:12 --ack",
      "doc missing bob --have ann:11 --have bob:12 --ack",
      reads: reads,
    )
  })
}

test "an acknowledgement that causes a seal keeps what was stored after it first read the journal"
    with scenarios {
  with_store(() => {
    _ = output_of("doc apply", trim)
    check_concurrent(
      "doc missing ann --have ann:11 --have bob:12 --ack",
      "doc apply",
      reads: reads,
      second_input: filling_paste(),
    )
  })
}

test "a reader that stalls at any step holds nobody up, and then gives a true answer"
    with scenarios {
  set_time_limit(120s)
  reader = each(Use.missing, Use.old_ack)
  other = each(Use.insert, Use.compact, Use.ack, Use.missing)
  was_killed = reader == :missing and each(false, true)
  with_store(() => {
    _ = output_of("doc apply", trim)
    saved = journal_text()
    before = reader.output_in("doc")
    _ = other.output_in("doc")
    after = reader.output_in("doc")

    reader.interrupt_each_step(
      if was_killed { saved + "\u{1e}torn" } else { saved },
      prepare: lesson => if was_killed { write_file("{lesson}/writing", marker) },
      meanwhile: lesson => {
        start = Clock.monotonic()
        _ = other.output_in(lesson)
        expect Clock.monotonic() - start < 1s
      },
      check: (_, outcome) => {
        expect outcome.exit_code == 0 and [before, after].has(outcome.stdout)
      },
    )
  })
}

test "a writer holds up a reader only while it writes, and what the reader sees outlasts a power cut"
    with scenarios {
  set_time_limit(120s)
  (operation, text) = (each(1..=max_operations), each("!", "!".repeat(70_000)))
  with_store(() => {
    _ = interrupted("doc apply", exclaim.replace("!", text), operation, () => {
      reader = scenarios.main_host().start_command("doc text")
      exit_code = reader.wait_for_exit(1s)
      if exit_code is none {
        expect read_file("doc/writing") is not none
      } else {
        scenarios.main_host().power_loss()
        expect exit_code == 0 and output_of("doc text") == reader.stdout()
      }
    })
  })
}

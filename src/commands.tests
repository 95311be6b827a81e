// What each command prints, stores and refuses when nothing disturbs it.
import json
import server/scenarios { run_command }
import ./main {
  ann_acks, exclaim, failure, fill_log, hello, journal_text, lines, output_of, trim, with_journal,
  with_machine, with_store,
}

test "a wrong command line exits with 2" with scenarios {
  with_store(
    () => for arguments in ["", "doc", "doc enroll", "doc enroll a:b", "doc erase"] {
      expect run_command(arguments).exit_code == 2
    }
  )
}

test "init and enroll can be repeated" with scenarios {
  with_store(() => {
    expect output_of("doc init") == "" and output_of("doc enroll ann") == ""
    _ = output_of("doc apply", exclaim)
    expect output_of("doc text") == "hello world!"
  })
}

test "a lesson from a new store, past a retired browser, to a newcomer's snapshot" with scenarios {
  with_machine(() => {
    expect output_of("lesson init") == "" and output_of("lesson enroll ann bob") == ""
    batch = lines([
      `{"type":"insert","id":"bob:50","prev":0,"after":"ann:3","text":"Z"}`,
      `{"type":"insert","id":"ann:1","prev":0,"text":"é😀b"}`,
      `{"type":"delete","id":"ann:4","prev":3,"chars":["ann:3"]}`,
      `{"type":"insert","id":"bob:52","prev":51,"after":"bob:51","text":"?"}`,
    ])
    expect output_of("lesson apply", batch)
      == lines([`{"applied":3,"duplicates":0,"void":[],"held":1}`])

    expect run_command("lesson retire bob")
      == failure(1, "bob has held edits, which --drop-held would discard")
    expect output_of("lesson retire bob --drop-held") == ""
    expect run_command("lesson enroll bob") == failure(1, "bob has been retired")

    expect output_of("lesson enroll cy") == ""
    expect output_of("lesson missing cy")
      == `{"type":"snapshot","applied":["ann:4","bob:50"],"runs":[{"id":"ann:1","text":"é😀"},`
        + `{"id":"bob:50","text":"Z","ranks_as":"ann:3"}]}`
        + "\n"
  })
}

test "edits are kept from one run to the next, including held ones" with scenarios {
  with_store(() => {
    expect output_of("doc apply", "{ann_acks}\n\n{trim}\r\n{hello}")
      == `{"applied":1,"duplicates":1,"void":[],"held":1}` + "\n"
    expect output_of("doc compact") == "" and output_of("doc text") == "hello"
    expect journal_text().contains("world")

    expect output_of("doc apply", exclaim)
      == `{"applied":2,"duplicates":0,"void":[],"held":0}` + "\n"
    _ = output_of("doc apply", `{"type":"ack","id":"bob:13","prev":12,"seen":["ann:13"]}`)
    expect output_of("doc compact") == "" and output_of("doc text") == "hello!"
    expect not journal_text().contains("world")
  })
}

test "a long log is sealed without being asked" with scenarios {
  with_store(() => {
    expect journal_text().lines().size == 2
    _ = output_of("doc apply", exclaim.replace("!", "!".repeat(70_000)))
    expect journal_text().lines().size == 1 and output_of("doc text").size == 70_011
  })
}

test "a batch with a bad edit stores nothing" with scenarios {
  with_store(() => {
    before = journal_text()
    expect run_command("doc apply", input: "{trim}\n{hello.replace("ann", "eve")}")
      == failure(1, "eve isn't enrolled")
    expect run_command("doc apply", input: "{trim}\n{hello.replace("world", "there")}")
      == failure(1, "ann:1 conflicts with another edit from that browser")
    expect run_command("doc apply", input: "{trim}\n{hello.replace("ann:1", "ann")}")
      == failure(1, `line 2: "id": must be an ID such as ann:7`)
    expect journal_text() == before
  })
}

test "an unknown member is named, with just the input's line number" with scenarios {
  with_store(() => {
    misspelled = ann_acks.replace("seen", "sen")
    expect run_command("doc apply", input: lines([trim, exclaim, misspelled]))
      == failure(1, `line 3: "sen" isn't allowed here. Did you mean seen?`)
    colored = `{"type":"ack","id":"bob:13","prev":12,"colour":"red"}`
    expect run_command("doc apply", input: lines([trim, colored]))
      == failure(1, `line 2: "colour" isn't allowed here`)
  })
}

test "any unknown member is named as it was written, in any kind of edit and on any line"
    with scenarios {
  erase = `{"type":"erase","id":"bob:12","prev":0,"from":"ann:2","to":"ann:1"}`
  (op, stranger) = each((exclaim, "chars"), (trim, "text"), (erase, "after"), (ann_acks, "from"))
  with_store(() => {
    names = [stranger, "colour", "ID", "prv", "body", "", "a b", "a.b[0]", "größe", "x".repeat(300)]
    for blanks, name in names {
      member = "{json.quote(name)}:[1]"
      shown = if name.size > 100 { "{name[..100]}..." } else { name }
      for line in ["\{{member},{op[1..]}", "{op[..op.size - 1]},\r{member}\}"] {
        outcome = run_command("doc apply", input: "\n".repeat(blanks) + line)
        expect outcome.exit_code == 1 and outcome.stderr.count("line") == 1
        expect outcome.stderr.starts_with(
          "editlog: line {blanks + 1}: {json.quote(shown)} isn't allowed"
        )
      }
    }
  })
}

// Compaction has forgotten how Ann typed "hello", and since then Bob has deleted the o.
const forgotten_typing: [u8] = embed "samples/forgotten_typing.journal"

test "a reused tick is a conflict after compaction too, and a true resend isn't" with scenarios {
  bobs = `{"type":"insert","id":"bob:7","prev":6,"text":">"}`
  with_journal(forgotten_typing, () => {
    for (id, reused) in [
      ("ann:1", `{"type":"insert","id":"ann:1","prev":0,"text":"goodbye"}`),
      ("ann:1", `{"type":"insert","id":"ann:1","prev":0,"text":"bye"}`),
      ("ann:5", `{"type":"insert","id":"ann:5","prev":4,"after":"ann:4","text":"p"}`),
      ("ann:2", `{"type":"ack","id":"ann:2","prev":1}`),
    ] {
      expect run_command("doc apply", input: lines([bobs, reused]))
        == failure(1, "{id} conflicts with another edit from that browser")
    }

    resent = lines([
      bobs,
      `{"type":"insert","id":"ann:2","prev":1,"after":"ann:1","text":"ell"}`,
      `{"type":"insert","id":"ann:1","prev":0,"text":"hello!"}`,
    ])
    expect output_of("doc apply", resent)
      == lines([`{"applied":2,"duplicates":1,"void":[],"held":0}`])
    expect output_of("doc text") == ">hell!"
  })
}

test "missing prints what a browser hasn't acknowledged, less what it says it has" with scenarios {
  with_store(() => {
    _ = output_of("doc apply", "{exclaim}\n{trim}")
    expect output_of("doc missing ann") == "{trim}\n"
    expect output_of("doc missing bob") == "{hello.replace("world", "world!")}\n"
    expect output_of("doc missing bob --have ann:11") == "{exclaim}\n"
    expect output_of("doc missing bob --have ann:12") == ""
    expect run_command("doc missing eve") == failure(1, "eve isn't enrolled")
  })
}

test "status shows who is holding up a purge" with scenarios {
  with_store(() => {
    _ = output_of("doc apply", "{trim}\n{ann_acks}")
    expect output_of("doc status")
      == `{"visible":5,"deleted":6,"runs":2,"held":1,"applied":["ann:11","bob:12"],`
        + `"acked":{"ann":["ann:11"],"bob":["bob:12"]}}`
        + "\n"
  })
}

test "a browser that has lost its copy starts again from a snapshot" with scenarios {
  with_store(() => {
    _ = output_of("doc missing bob --have ann:11 --ack")
    expect output_of("doc missing bob") == ""
    expect output_of("doc enroll ann2") == "" and output_of("doc retire ann --drop-held") == ""
    expect output_of("doc snapshot") == lines([
      `{"type":"snapshot","applied":["ann:11"],"runs":[{"id":"ann:1","text":"hello world"}]}`,
    ])

    typed = exclaim.replace(`"ann:12","prev":11`, `"ann2:12","prev":0`)
    _ = output_of("doc apply", typed)
    expect output_of("doc missing bob --have ann:11") == lines([typed])
    expect output_of("doc text") == "hello world!"
  })
}

test "a newcomer gets a snapshot once the first edits have been forgotten" with scenarios {
  with_store(() => {
    _ = output_of("doc apply", trim.replace(`"chars"`, `"seen":["ann:11"],"chars"`))
    expect output_of("doc compact") == "" and output_of("doc enroll cy") == ""
    expect output_of("doc missing cy")
      == `{"type":"snapshot","applied":["ann:11","bob:12"],"runs":[{"id":"ann:1","text":"hello"},`
        + `{"id":"ann:6","text":" world","deleted_by":["bob:12"]}]}`
        + "\n"
    expect output_of("doc snapshot") == output_of("doc missing cy")
    expect output_of("doc missing cy --have ann:11") == "{trim}\n"
  })
}

test "a newcomer can type after a deleted character, unless it was purged before they came"
    with scenarios {
  is_purged = each(false, true)
  with_store(() => {
    _ = output_of("doc apply", "{trim}\n{exclaim}\n{ann_acks}")
    if is_purged { expect output_of("doc compact") == "" }
    expect output_of("doc enroll cy") == ""

    late = `{"type":"insert","id":"cy:12","prev":0,"after":"ann:6","text":"?"}`
    if is_purged {
      expect run_command("doc apply", input: late)
        == failure(1, "an insert follows ann:6, which isn't in the snapshot, so cy:12 is refused")
    } else {
      _ = output_of("doc apply", late)
      expect output_of("doc text") == "hello?!"
    }
  })
}

// Cy enrolled after the c of Ann's "abc" was purged.
const enrolled_after_purge: [u8] = embed "samples/enrolled_after_purge.journal"

test "the refusal of an insert after a purged character gives that insert's ID" with scenarios {
  with_journal(enrolled_after_purge, () => {
    batch = lines([
      `{"type":"insert","id":"bob:5","prev":0,"after":"ann:2","text":"x"}`,
      `{"type":"insert","id":"cy:4","prev":0,"after":"ann:3","text":"d"}`,
    ])
    expect run_command("doc apply", input: batch)
      == failure(1, "an insert follows ann:3, which isn't in the snapshot, so cy:4 is refused")
  })
}

test "typing a refused insert again keeps the held typing after it, and an ack doesn't"
    with scenarios {
  refused = `{"type":"insert","id":"cy:4","prev":0,"after":"ann:3","text":" "}`
  later = `{"type":"insert","id":"cy:5","prev":4,"after":"cy:4","text":"work"}`
  with_journal(enrolled_after_purge, () => {
    _ = output_of("doc apply", later)
    expect run_command("doc apply", input: refused).exit_code == 1
    expect run_command("doc apply", input: `{"type":"ack","id":"cy:9","prev":0}`)
      == failure(1, "cy:9 conflicts with another edit from that browser")

    (instead, text) = each(
      (refused.replace("ann:3", "ann:2"), "ab work"),
      (`{"type":"ack","id":"cy:4","prev":0}`, "ab"),
    )
    expect output_of("doc apply", instead).contains(`"held":0`) and output_of("doc text") == text
  })
}

test "retiring an absent browser lets a purge go ahead, and shuts that browser out" with scenarios {
  with_store(() => {
    _ = output_of("doc apply", "{trim}\n{ann_acks}")
    expect run_command("doc retire ann")
      == failure(1, "ann has held edits, which --drop-held would discard")
    expect output_of("doc status").contains(`"deleted":6,"runs":2,"held":1`)

    expect output_of("doc retire ann --drop-held") == "" and output_of("doc retire ann") == ""
    expect output_of("doc status").contains(`"deleted":0,"runs":1,"held":0`)
    for command in ["apply", "enroll ann", "missing ann"] {
      expect run_command("doc {command}", input: exclaim) == failure(1, "ann has been retired")
    }

    expect run_command("doc retire eve") == failure(1, "eve isn't enrolled")
  })
}

test "what a retired browser typed is still sent to the others, who can type after it"
    with scenarios {
  with_store(() => {
    expect output_of("doc retire ann") == "" and output_of("doc missing bob") == "{hello}\n"
    _ = output_of(
      "doc apply",
      `{"type":"insert","id":"bob:12","prev":0,"after":"ann:5","text":","}`,
    )
    expect output_of("doc text") == "hello, world"
  })
}

test "a batch can be sent again after one of its browsers has been retired" with scenarios {
  with_store(() => {
    expect output_of("doc retire ann") == ""
    expect output_of("doc apply", "{hello}\n{trim}")
      == `{"applied":1,"duplicates":1,"void":[],"held":0}` + "\n"
  })
}

// Ann and Bob have each typed and deleted, and the tutor has acknowledged none of it.
const watching_tutor: [u8] = embed "samples/watching_tutor.journal"

test "a tutor who only watches acknowledges by asking what's missing" with scenarios {
  with_journal(watching_tutor, () => {
    rest_of_erase = `{"type":"erase","id":"ann:14","prev":13,"from":"ann:9","to":"ann:8"}`
    expect output_of("doc missing tutor --have ann:13 --ack") == lines([
      rest_of_erase,
      `{"type":"insert","id":"bob:16","prev":0,"after":"ann:7","text":"e"}`,
      `{"type":"delete","id":"bob:17","prev":16,"chars":["ann:1-6"]}`,
    ])
    expect run_command("doc missing tutor --have ann:15 --have bob:18 --ack")
      == failure(1, "bob:18 can't be acknowledged, since it hasn't been applied")
    expect output_of("doc missing tutor --have ann:15 --have bob:17") == ""
    expect output_of("doc missing tutor --ack --have ann:5 --have bob:17 --have bob:16")
      == lines([rest_of_erase])
    expect output_of("doc missing ann --have ann:15 --have bob:17 --ack") == ""
    expect output_of("doc compact") == ""
    expect output_of("doc status")
      == `{"visible":2,"deleted":2,"runs":3,"held":0,"applied":["ann:15","bob:17"],"acked":{`
        + `"ann":["ann:15","bob:17"],"bob":["ann:15","bob:17"],"tutor":["ann:13","bob:17"]}}`
        + "\n"

    next_edits = lines([
      `{"type":"insert","id":"ann:16","prev":15,"text":"a"}`,
      `{"type":"insert","id":"tutor:17","prev":0,"after":"bob:16","text":"d"}`,
    ])
    expect output_of("doc apply", next_edits)
      == lines([`{"applied":2,"duplicates":0,"void":[],"held":0}`])
  })
}

test "missing writes nothing without --ack, if it's refused, or if nothing is new" with scenarios {
  own = each("", "--have bob:7")
  with_store(() => {
    _ = output_of("doc missing bob --have ann:5 {own} --ack")
    before = journal_text()
    expect output_of("doc missing bob --have ann:99 --have eve:1") == ""
    expect run_command("doc missing bob --have ann:11 --have eve:1 --ack")
      == failure(1, "eve:1 can't be acknowledged, since eve isn't enrolled")
    expect run_command("doc missing eve --have ann:11 --ack") == failure(1, "eve isn't enrolled")
    for call in ["bob", "bob --have ann:4", "bob --have ann:5 {own}", "ann --have ann:11"] {
      expect output_of("doc missing {call} --ack") == output_of("doc missing {call}")
    }

    expect journal_text() == before
  })
}

test "an acknowledgement waits for its browser's unsent typing, in the log or in a snapshot"
    with scenarios {
  with_store(() => {
    _ = output_of("doc apply", trim)
    before = output_of("doc status")
    expect output_of("doc missing ann --have ann:12 --have bob:12 --ack") == ""
    if each(false, true) { expect output_of("doc compact") == "" }
    expect output_of("doc status") == before and output_of("doc missing ann") == ""

    _ = output_of("doc apply", exclaim)
    expect output_of("doc compact") == "" and output_of("doc text") == "hello!"
    expect output_of("doc status").contains(`"deleted":0`)
  })
}

test "an acknowledgement that causes a seal and a purge prints what it would without the flag"
    with scenarios {
  with_store(() => {
    _ = output_of("doc apply", "{trim}\n{exclaim}")
    _ = output_of("doc missing bob --have ann:12 --have bob:12 --ack")
    expect output_of("doc compact") == "" and output_of("doc enroll cy") == ""
    _ = output_of("doc apply", ann_acks)
    fill_log()

    snapshot = output_of("doc missing cy --have bob:12")
    expect snapshot.contains("deleted_by")
    expect output_of("doc missing cy --have bob:12 --ack") == snapshot
    status = output_of("doc status")
    expect status.contains(`"deleted":0`) and status.contains(`"cy":["bob:12"]`)
  })
}

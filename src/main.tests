// Helpers for the tests that run the real main on a simulated machine. Those are in commands.tests,
// crashes.tests, concurrency.tests, other_files.tests and older_stores.tests.
import sim
import server/scenarios { CommandResult, read_file, run_command, write_file }

pub const hello = `{"type":"insert","id":"ann:1","prev":0,"text":"hello world"}`
pub const trim = `{"type":"delete","id":"bob:12","prev":0,"chars":["ann:6-11"]}`
pub const exclaim = `{"type":"insert","id":"ann:12","prev":11,"after":"ann:11","text":"!"}`
pub const ann_acks = `{"type":"ack","id":"ann:13","prev":12,"seen":["bob:12"]}`

// An append that began at byte 0 left this in `writing`.
pub const marker = "\u{1e}629e1ae00\n"

// These commands print the store's state.
pub const reads: List<Text> = ["doc text", "doc status", "doc missing bob"]

// Runs a test on a machine that has the program and no store.
pub fn with_machine(scene: fn()) { scenarios.run(main, autostart: false, scene) }

// Runs a test with a store named doc, in which Ann has typed "hello world", and Bob is enrolled.
pub fn with_store(scene: fn()) {
  with_machine(() => {
    expect output_of("doc init") == "" and output_of("doc enroll ann bob") == ""
    _ = output_of("doc apply", hello)
    scene()
  })
}

// Runs a test with a store named doc that has this journal.
pub fn with_journal(saved: [u8], scene: fn()) {
  with_store(() => {
    write_file("doc/journal", saved)
    scene()
  })
}

pub fn output_of(arguments: Str, input: Str = "") -> Text {
  outcome = run_command(arguments, input: input)
  expect (outcome.exit_code, outcome.stderr) == (0, "")
  outcome.stdout
}

pub fn failure(exit_code: u8, message: Str) -> CommandResult {
  CommandResult { exit_code, stderr: "editlog: {message}\n" }
}

pub fn lines(each_line: [Str]) -> Text { each_line.map(line => "{line}\n").join("") }

pub fn journal_text(store: Str = "doc") -> Text {
  read_file("{store}/journal") else panic("there's a journal")
}

// Bob follows `trim` with a paste that leaves the log too full for another record.
pub fn fill_log() {
  _ = output_of("doc apply", filling_paste())
  expect journal_text().lines().size > 1
}

pub fn filling_paste() -> Text {
  paste = `{"type":"insert","id":"bob:13","prev":12,"text":"#"}`
  logged = journal_text().size - journal_text().lines()[0].size
  paste.replace("#", "#".repeat(64 * 1024 - logged - 100))
}

// Each way to use the store in `with_store`.
pub table Use | writes: Bool | arguments: Str                   | input: Str {
  init        | true         | "init"                           | ""
  enroll      | true         | "enroll cy"                      | ""
  retire      | true         | "retire bob"                     | ""
  compact     | true         | "compact"                        | ""
  insert      | true         | "apply"                          | exclaim
  delete      | true         | "apply"                          | trim
  resend      | true         | "apply"                          | hello
  ack         | true         | "missing bob --have ann:5 --ack" | ""
  old_ack     | true         | "missing ann --have ann:5 --ack" | ""
  missing     | false        | "missing bob"                    | ""
  text        | false        | "text"                           | ""
}

pub fn Use.output_in(self, store: Str) -> Text { output_of("{store} {@arguments}", @input) }

// No command takes this many file operations.
pub const max_operations = 80

// Pauses a command before one of its file operations while `meanwhile` runs. Returns none if it had
// ended by then.
pub fn interrupted(
  arguments: Str,
  input: Str,
  operation: Int,
  meanwhile: concurrent fn(),
) -> CommandResult? {
  (outcome, ran) = sim.pause_at_file_operation(
    operation,
    1m,
    () => run_command(arguments, input: input),
    _ => meanwhile(),
  )
  if operation == max_operations { expect ran is none }
  if ran is none { none } else { outcome }
}

// Runs the command once for each of its file operations, on a new store whose journal is `saved`.
// `prepare` runs first, `meanwhile` just before that operation, and `check` once the command has
// ended. Each is given the store's name.
pub fn Use.interrupt_each_step(
  self,
  saved: Str,
  prepare: fn(Str) = leave_as_it_is,
  meanwhile: concurrent fn(Str),
  check: fn(Str, CommandResult),
) {
  for operation in 1..=max_operations {
    lesson = "lesson{operation}"
    write_file("{lesson}/journal", saved)
    prepare(lesson)
    outcome = interrupted("{lesson} {@arguments}", @input, operation, () => meanwhile(lesson))
    check(lesson, outcome else break)
  }
}

pub fn leave_as_it_is(_store: Str) {}

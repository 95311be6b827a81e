// editlog DIR COMMAND
//
// Drives the store in DIR. Input is read before the store is locked, and output is written after
// it's unlocked, so a slow pipe holds nobody else up.
import cli
import io
import json { Json }
import system
import ./edits { Edit }
import ./engine { Receipt, Refusal }
import ./ids { Id, Name }
import ./reports
import ./store

// Stores the edits that several browsers make to one text.
data Options {
  folder: cli.File,  // the store's folder
  command: Command,
}

type Command =
  | init                             // make an empty store
  | enroll(browsers: Names)          // let these browsers edit
  | retire(browser: Name, Retire)    // stop waiting for a browser that won't come back
  | apply                            // store the edits on standard input, one JSON object to a line
  | text                             // print the current text
  | missing(browser: Name, Missing)  // print the edits that a browser lacks
  | snapshot                         // print the runs that a browser can start from
  | status                           // print what's stored, and how far each browser has got
  | compact                          // purge what nobody can refer to, and seal a snapshot

data Retire {
  drop_held: Bool,  // discard its edits that are still held back
}

data Missing {
  have: List<Id>,  // the last ID that it has of some browser's, if it hasn't acknowledged that
  ack: Bool,       // also acknowledge each --have, which must then include its own last ID
}

type Names = List<Name> where it.size > 0

Options is cli.Cli { folder as "DIR", command as "COMMAND" }
Missing is cli.Cli { have as "--have ID" }

data BadLine { number: Int, why: Text }

BadLine is Shown {
  fn text(self) -> Text { "line {@number}: {@why}" }
}

// The library places an unknown member by a line and column of its own, and may leave out its name.
fn explain(error: json.Error) -> Text {
  reason = "{error.reason}"
  (_, some(hint)) = reason.cut_text(" isn't allowed here") else return "{error}"
  "\"{error.path}\" isn't allowed here{hint}"
}

fn read_edits() -> List<Edit> {
  var ops = List<Edit>(), number = 0
  io.each_stdin_line(line => {
    number += 1
    if not line.trim().is_empty() {
      ops.push(json.decode_strict<Edit>(line) catch e { fail BadLine { number, why: explain(e) } })
    }
  })

  ops
}

// Returns what to print.
fn run(folder: Path, command: Command) -> Text {
  match command {
    :init => store.create(folder)
    :enroll(names) =>
      store.reseal(folder, (edit engine) => for name in names { engine.enroll(name) })
    :retire(name, options) =>
      store.reseal(folder, (edit engine) => engine.retire(name, options.drop_held))
    :compact => store.reseal(folder, _ => {})
    :apply => {
      (receipt, held) = store.receive(folder, read_edits())
      return reports.stored(receipt, held)
    }
    :text => return store.read(folder).document.text()
    :missing(name, Missing { have, ack: true }) =>
      return store.acknowledge(folder, name, have, engine => reports.missing(engine, name, have))
    :missing(name, options) => return reports.missing(store.read(folder), name, options.have)
    :snapshot => return reports.snapshot(store.read(folder))
    :status => return reports.status(store.read(folder))
  }

  ""
}

fn main() -> u8 {
  // DIR may come to name another store at any moment. So it's looked up just once, and each file is
  // reached through the folder that was opened then.
  claim io.Folder.open_to_edit.calls.size <= 1
  claim never uses files except [
    io.make_folders,
    io.Folder.open_to_edit,
    io.Folder.lock,
    io.Folder.exists,
    io.Folder.read,
    io.Folder.save,
    io.Folder.save_new,
    io.Folder.remove,
    io.Folder.open,
    io.Folder.open_to_write,
    io.File.stat,
    io.File.read_exact,
    io.File.write_at,
    io.File.sync,
  ]

  options = cli.read<Options>("editlog") catch e { return cli.report(e) }
  {
    output = run(options.folder.path(), options.command)
    io.with_stdout(add => add(output))
  } catch e {
    exit_code: u8 = if e is BadLine(_) | Refusal(_) { 1 } else { 3 }
    return io.report(exit_code, "editlog: {system.unquoted_line("{e}")}")
  }

  0
}

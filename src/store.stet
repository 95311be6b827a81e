// An engine that's kept in a folder. Each record in its log is one batch of edits or one
// acknowledgement, as it arrived. Each call opens the folder once, and stays with it if it's moved.
import io
import json { Json }
import ./edits { Edit }
import ./engine { Engine, Receipt }
import ./ids { Id, Name }
import ./journal { Layout, View }

data Ack { browser: Name, have: List<Id> }
data Batch { edits: List<Edit> = [], ack: Ack? = none }

Batch is Json {
  is_saved = true
  omits_defaults = true
}

pub type Unusable = missing | unreadable(Text)

pub Unusable is Shown {
  fn text(self) -> Text {
    match self {
      :missing => "there's no store in that folder"
      :unreadable(why) => "the store can't be read: {why}"
    }
  }
}

data Loaded { engine: Engine, layout: Layout, view: View }

// A store that's already there is only checked.
pub fn create(path: Path) {
  io.make_folders(path)
  folder = io.Folder.open_to_edit(path)
  _lock = folder.lock()
  if journal.exists(folder) {
    journal.recover(folder)
    _ = load(journal.view(folder))
  } else {
    journal.create(folder, json.encode(Engine()))
  }
}

pub fn read(path: Path) -> Engine { load(journal.view_between_writes(open(path))).engine }

// Stores all of the edits, or none if one is refused. Returns how many edits are now held back,
// too.
pub fn receive(path: Path, take edits: List<Edit>) -> (Receipt, Int) {
  // Nothing is reported as stored until it's on the disk, even if it was already in the journal.
  claim if succeeds { journal.recover returned _ }
  claim if succeeds and result.0.duplicates != old edits.size {
    journal.append returned _ or journal.seal returned _
  }

  claim before journal.append(_, _, _, logged) {
    logged == json.encode(Batch { edits: old edits }).bytes
  }

  folder = open(path)
  _lock = folder.lock()
  journal.recover(folder)
  var loaded = load(journal.view(folder)), receipt = Receipt {}
  for op in edits { loaded.engine.receive(op, edit receipt) }
  held = loaded.engine.held.size()
  if receipt.duplicates == edits.size { return (receipt, held) }

  save(folder, loaded, Batch { edits })
  (receipt, held)
}

// Stores a browser's acknowledgement, unless it says nothing new. Returns a report on the engine
// from before that, since a seal may purge.
pub fn acknowledge<E>(
  path: Path,
  browser: Name,
  have: List<Id>,
  report: fn(Engine) -> Text fails E,
) -> Text {
  // Just this acknowledgement is logged, once the engine has taken it. If it was already in the
  // journal, that's on the disk.
  claim if succeeds { journal.recover returned _ or View.is_unmarked returned true }
  claim before save(_, _, batch) {
    batch == Batch { ack: Ack { browser, have } } and Engine.acknowledge returned _
  }

  // A browser that keeps asking with nothing new to say is just a reader.
  folder = open(path)
  var loaded = load(journal.view_between_writes(folder))
  if loaded.view.is_unmarked() and not is_news(loaded.engine, browser, have) {
    return report(loaded.engine)
  }

  _lock = folder.lock()
  journal.recover(folder)
  loaded = catch_up(loaded, journal.view(folder))
  answer = report(loaded.engine)
  is_new = is_news(loaded.engine, browser, have)
  loaded.engine.acknowledge(browser, have)
  if is_new { save(folder, loaded, Batch { ack: Ack { browser, have } }) }
  answer
}

fn is_news(engine: Engine, browser: Name, have: [Id]) -> Bool {
  reported = engine.reported_by(browser)
  not have.all(id => reported.has(id))
}

// The engine has already taken the batch.
fn save(folder: io.Folder, take loaded: Loaded, batch: Batch) {
  claim if succeeds { journal.append returned _ or journal.seal returned _ }
  claim before journal.append(_, _, _, logged) { logged == json.encode(batch).bytes }

  record = json.encode(batch)
  if is_seal_due(loaded.layout, record.size) {
    seal(folder, loaded)
  } else {
    journal.append(folder, loaded.view, loaded.layout, record)
  }
}

// Makes a change that the log has no record for, by sealing a snapshot that has it.
pub fn reseal<E>(path: Path, change: fn(edit Engine) fails E) {
  folder = open(path)
  _lock = folder.lock()
  journal.recover(folder)
  var loaded = load(journal.view(folder))
  change(edit loaded.engine)
  seal(folder, loaded)
}

// A shorter log is quicker to replay than to seal.
const min_log_to_seal = 64 * 1024

// Waiting until the log outgrows the snapshot keeps the cost of sealing in proportion to the edits.
fn is_seal_due(layout: Layout, record_size: Size) -> Bool {
  layout.end - layout.log_start + record_size > max(layout.log_start, min_log_to_seal)
}

fn seal(folder: io.Folder, take loaded: Loaded) {
  loaded.engine.compact()
  snapshot = json.encode(loaded.engine)
  loaded.view.check_current(folder)
  journal.seal(folder, snapshot)
}

fn open(path: Path) -> io.Folder {
  folder = io.Folder.open_to_edit(path) catch io.Error { reason: :missing | :not_folder, .. } {
    fail Unusable.missing
  }

  if not journal.exists(folder) { fail Unusable.missing }
  folder
}

fn load(take view: View) -> Loaded {
  (engine, layout) = view.read(contents => {
    var engine = json.decode_saved<Engine>(contents.snapshot) catch e {
      fail Unusable.unreadable("{e}")
    }

    for record in contents.records { replay(edit engine, record) }
    (engine, contents.layout)
  })

  Loaded { engine, layout, view }
}

// Replays just what's new, so that a class that's acknowledging a keystroke doesn't hold up the
// next.
fn catch_up(take loaded: Loaded, take view: View) -> Loaded {
  records = view.added_since(loaded.view, loaded.layout.end) else return load(view)
  for record in records { replay(edit loaded.engine, record) }
  loaded.layout.end = view.stat.size
  loaded.view = view
  loaded
}

fn replay(edit engine: Engine, record: [u8]) {
  var receipt = Receipt {}
  {
    batch = json.decode_saved<Batch>(record)
    for op in batch.edits { engine.receive(op, edit receipt, is_logged: true) }
    if batch.ack is some(ack) { engine.acknowledge(ack.browser, ack.have) }
  } catch e {
    fail Unusable.unreadable("{e}")
  }
}

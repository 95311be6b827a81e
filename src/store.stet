// An engine that's kept in a folder. Each record in its log is one batch of edits, as it arrived.
import io
import json { Json }
import ./edits { Edit }
import ./engine { Engine, Receipt, Refusal }
import ./journal { Layout }

data Batch { edits: List<Edit> }

Batch is Json { is_saved = true }

pub type Unusable = missing | unreadable(Text)

pub Unusable is Shown {
  fn text(self) -> Text {
    match self {
      :missing => "there's no store in that folder"
      :unreadable(why) => "the store can't be read: {why}"
    }
  }
}

data Loaded { engine: Engine, layout: Layout }

fn journal_in(folder: Path) -> Path { "{folder}/journal" }

// Does nothing to a store that's already there.
pub fn create(folder: Path) {
  io.make_folders(folder)
  _lock = lock(folder, shared: false)
  if io.exists(journal_in(folder)) { io.sync(folder) } else { seal(folder, Engine()) }
}

pub fn read(folder: Path) -> Engine {
  _lock = lock(folder, shared: true)
  load(folder).engine
}

// Stores all of the edits, or none if one is refused. Returns how many edits are now held back,
// too.
pub fn receive(folder: Path, take edits: List<Edit>) -> (Receipt, Int) {
  claim if succeeds {
    journal.append returned _ or journal.seal returned _ or journal.make_durable returned _
  }

  _lock = lock(folder, shared: false)
  var loaded = load(folder), receipt = Receipt {}
  for op in edits { loaded.engine.receive(op, edit receipt) }
  held = loaded.engine.held.size()
  if receipt.duplicates == edits.size {
    journal.make_durable(journal_in(folder), loaded.layout)
    return (receipt, held)
  }

  record = json.encode(Batch { edits })
  if is_seal_due(loaded.layout, record.size) {
    seal(folder, take loaded.engine)
  } else {
    journal.append(journal_in(folder), loaded.layout, record)
  }

  (receipt, held)
}

// Makes a change that the log has no record for, by sealing a snapshot that has it.
pub fn reseal<E>(folder: Path, change: fn(edit Engine) fails E) {
  _lock = lock(folder, shared: false)
  var loaded = load(folder)
  change(edit loaded.engine)
  seal(folder, take loaded.engine)
}

// A shorter log is quicker to replay than to seal.
const min_log_to_seal = 64 * 1024

// Waiting until the log outgrows the snapshot keeps sealing's cost in proportion to the edits'. A
// torn log is replaced, since a second crash could mix its torn bytes with what was written over
// them.
fn is_seal_due(layout: Layout, record_size: Size) -> Bool {
  layout.is_torn
    or layout.end - layout.log_start + record_size > max(layout.log_start, min_log_to_seal)
}

fn seal(folder: Path, take engine: Engine) {
  engine.compact()
  journal.seal(journal_in(folder), json.encode(engine))
}

fn lock(folder: Path, shared: Bool) -> io.Lock {
  io.lock("{folder}/", shared: shared) catch io.Error { reason: :missing, .. } {
    fail Unusable.missing
  }
}

fn load(folder: Path) -> Loaded {
  bytes = io.read(journal_in(folder)) catch io.Error { reason: :missing, .. } {
    fail Unusable.missing
  }

  loaded = replay(bytes) catch e { fail Unusable.unreadable("{e}") }
  if loaded.layout.is_torn {
    Log.line("editlog: ignoring an unfinished batch at byte {loaded.layout.end} of the journal")
  }

  loaded
}

fn replay(bytes: [u8]) -> Loaded {
  contents = journal.parse(bytes)
  var engine = json.decode_saved<Engine>(contents.snapshot), receipt = Receipt {}
  for record in contents.records {
    for op in json.decode_saved<Batch>(record).edits { engine.receive(op, edit receipt) }
  }

  Loaded { engine, layout: contents.layout }
}

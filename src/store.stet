// An engine that's kept in a folder. Each call opens the folder once, and stays with it if it's
// moved.
import io
import json { Json }
import ./edits { Edit }
import ./engine { Engine, Receipt, Sealed }
import ./ids { Id, Name }
import ./journal { Bookmark, Payload, Writer }

data Ack { browser: Name, have: List<Id> }

// A record in the log has either one batch of edits or one acknowledgement, as it arrived.
data Record { edits: List<Edit> = [], ack: Ack? = none }

Record is Json {
  is_saved = true
  omits_defaults = true
}

pub type Unusable = missing | unreadable(Text)

pub Unusable is Shown {
  fn text(self) -> Text {
    match self {
      :missing => "there's no store in that folder"
      :unreadable(why) => "the store can't be read: {why}"
    }
  }
}

// A store that's already there is only checked.
pub fn create(path: Path) {
  io.make_folders(path)
  var engine = Engine()
  empty = json.encode(Sealed.of(engine))
  journal.create(io.Folder.open_to_edit(path), empty, payload => replay(edit engine, payload))
}

pub fn read(path: Path) -> Engine {
  var engine = Engine()
  _ = journal.read(open(path), payload => replay(edit engine, payload))
  engine
}

// Stores all of the edits, or none if one is refused. Returns how many edits are now held back,
// too.
pub fn receive(path: Path, take edits: List<Edit>) -> (Receipt, Int) {
  // Nothing is reported as stored until it's on the disk, even if it was already in the journal.
  claim if succeeds { journal.recover returned _ }
  claim if succeeds and result.0.duplicates != old edits.size {
    Writer.append returned _ or Writer.seal returned _
  }

  claim before Writer.append(_, logged) { logged == json.encode(Record { edits: old edits }).bytes }

  var engine = Engine(), receipt = Receipt {}
  writer = journal.begin_write(open(path), payload => replay(edit engine, payload))
  for op in edits { engine.receive(op, edit receipt) }
  held = engine.held.size()
  if receipt.duplicates != edits.size { save(writer, engine, Record { edits }) }
  (receipt, held)
}

// Stores a browser's acknowledgement, unless it says nothing new. Returns a report on the engine
// from before that, since a seal may purge.
pub fn acknowledge<E>(
  path: Path,
  browser: Name,
  have: List<Id>,
  report: fn(Engine) -> Text fails E,
) -> Text {
  // Just this acknowledgement is logged, once the engine has taken it. If it was already in the
  // journal, that's on the disk.
  claim if succeeds {
    journal.recover returned _ or Bookmark.is_unmarked returned true
  }

  claim before save(_, _, record) {
    record == Record { ack: Ack { browser, have } } and Engine.acknowledge returned _
  }

  // A browser that keeps asking with nothing new to say is just a reader.
  folder = open(path)
  var engine = Engine()
  bookmark = journal.read(folder, payload => replay(edit engine, payload))
  if bookmark.is_unmarked() and not is_news(engine, browser, have) { return report(engine) }

  // Just what's new is replayed under the lock, so that a class that's acknowledging a keystroke
  // doesn't hold up the next.
  writer = journal.begin_write(folder, since: bookmark, payload => replay(edit engine, payload))
  answer = report(engine)
  is_new = is_news(engine, browser, have)
  engine.acknowledge(browser, have)
  if is_new { save(writer, engine, Record { ack: Ack { browser, have } }) }
  answer
}

fn is_news(engine: Engine, browser: Name, have: [Id]) -> Bool {
  reported = engine.reported_by(browser)
  not have.all(id => reported.has(id))
}

// Makes a change that the log has no record for, by sealing a snapshot that has it.
pub fn reseal<E>(path: Path, change: fn(edit Engine) fails E) {
  var engine = Engine()
  writer = journal.begin_write(open(path), payload => replay(edit engine, payload))
  change(edit engine)
  seal(writer, engine)
}

// The engine has already taken the record.
fn save(take writer: Writer, take engine: Engine, record: Record) {
  claim if succeeds { Writer.append returned _ or Writer.seal returned _ }
  claim before Writer.append(_, logged) { logged == json.encode(record).bytes }

  encoded = json.encode(record)
  if is_seal_due(writer, encoded.size) { seal(writer, engine) } else { writer.append(encoded) }
}

// A shorter log is quicker to replay than to seal.
const min_log_to_seal = 64 * 1024

// Waiting until the log outgrows the snapshot keeps the cost of sealing in proportion to the edits.
fn is_seal_due(writer: Writer, record_size: Size) -> Bool {
  writer.log_size() + record_size > max(writer.snapshot_size(), min_log_to_seal)
}

fn seal(take writer: Writer, take engine: Engine) {
  engine.compact()
  writer.seal(json.encode(Sealed.of(engine)))
}

fn open(path: Path) -> io.Folder {
  folder = io.Folder.open_to_edit(path) catch io.Error { reason: :missing | :not_folder, .. } {
    fail Unusable.missing
  }

  if not journal.exists(folder) { fail Unusable.missing }
  folder
}

fn replay(edit engine: Engine, payload: Payload) {
  {
    match payload {
      :snapshot(saved) => engine = json.decode_saved<Sealed>(saved).into_engine()
      :record(logged) => replay_record(edit engine, json.decode_saved<Record>(logged))
    }
  } catch e {
    fail Unusable.unreadable("{e}")
  }
}

fn replay_record(edit engine: Engine, record: Record) {
  var receipt = Receipt {}
  for op in record.edits { engine.receive(op, edit receipt, is_logged: true) }
  if record.ack is some(ack) { engine.acknowledge(ack.browser, ack.have) }
}

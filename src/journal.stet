// A file that holds a snapshot, and then a log of the records that were added since.
//
// The snapshot and each record are a frame: the byte 0x1e, a CRC-32C of the payload in hex, the
// payload and a newline. Payloads are JSON, which has neither of those bytes. Sealing a new
// snapshot replaces the whole file at once, so a snapshot is never paired with the wrong log.
//
// The file `writing` is beside the journal from before each write until its sync has succeeded. So
// if it isn't there, all of the journal is on the disk. Its one frame says where an append began,
// and a bad frame anywhere before that is damage and not a crash. Anything else with that name is
// somebody's own, and stops all writing.
//
// Writers lock the folder, and readers don't. A write only adds to the file or puts another in its
// place, so a reader that has opened it between two writes can take its time.
//
// Each step of a safe write is taken here. `begin_write` locks, recovers and reads. Its Writer then
// checks that the journal is still the one that was read, marks, writes, syncs and unmarks.
import crc
import io
import tasks

const frame_start: u8 = 0x1e
const checksum_size = 8

pub data Damaged { at: Size }

pub Damaged is Shown {
  fn text(self) -> Text { "the journal is damaged at byte {@at}" }
}

// A reader is given these in order. A snapshot takes the place of all that it was given before.
pub type Payload = snapshot([u8]) | record([u8])

fn checksum(payload: [u8]) -> Text { crc.crc32c(0, payload).hex(checksum_size) }

fn frame(payload: [u8]) -> List<u8> { concat([[frame_start], checksum(payload), payload, "\n"]) }

fn frame_size(payload: [u8]) -> Size { payload.size + checksum_size + 2 }

// Returns the payload of the frame that `bytes` begins with, if that's intact.
fn first_payload(bytes: [u8]) -> [u8]? {
  line = (try bytes.strip_prefix([frame_start]))[..(try bytes.find('\n')) - 1]
  payload = try line.slice(checksum_size, line.size)
  if line.starts_with(checksum(payload)) { payload } else { none }
}

// Returns the payloads of the intact frames from `start` on, and where the last of them ends.
fn payloads_from(bytes: [u8], start: Size) -> (List<[u8]>, Size) {
  var payloads = List<[u8]>(), end = start
  while first_payload(bytes[end..]) is some(payload) {
    payloads.push(payload)
    end += frame_size(payload)
  }

  (payloads, end)
}

// `end` is where the last whole frame ends.
data Contents { snapshot: [u8], records: List<[u8]>, end: Size }

fn parse(bytes: [u8], torn_from: Size?) -> Contents {
  snapshot = first_payload(bytes) else fail Damaged { at: 0 }
  (records, end) = payloads_from(bytes, frame_size(snapshot))

  // A crash can only tear the frame that was being added.
  if end < (torn_from else bytes.size) { fail Damaged { at: end } }
  for at in end..bytes.size {
    if first_payload(bytes[at..]) is not none { fail Damaged { at: end } }
  }

  Contents { snapshot, records, end }
}

const journal_name = "journal"
const marker_name = "writing"

pub fn exists(folder: io.Folder) -> Bool { folder.exists(journal_name) }

// Makes a journal that has just this snapshot. One that's already there is recovered and replayed.
pub fn create<E>(folder: io.Folder, snapshot: [u8], replay: fn(Payload) fails E) {
  _lock = folder.lock()
  if exists(folder) {
    _ = recovered_view(folder).read(replay)
  } else {
    // With no journal yet, only an interrupted seal can have left a marker.
    if read_marker(folder) is :sealing | :empty { unmark(folder) }
    save_snapshot(folder, snapshot)
  }
}

pub fn read<E>(folder: io.Folder, replay: fn(Payload) fails E) -> Bookmark {
  view_between_writes(folder).read(replay)
}

// Which journal was replayed, and how far.
pub type Bookmark { view: View, log_start: Size, end: Size }

// Returns true if `recover` would have had nothing to put right or refuse.
pub fn Bookmark.is_unmarked(self) -> Bool { @view.marker is :absent }

// The right to make one write. It holds the lock until then, or until it's dropped.
pub type Writer { folder: io.Folder, lock: io.Lock, bookmark: Bookmark }

// Waits for its turn, and replays the journal, all of which is then on the disk. Given a bookmark,
// it replays just what's new, if it can.
pub fn begin_write<E>(
  take folder: io.Folder,
  since: read Bookmark? = none,
  replay: fn(Payload) fails E,
) -> Writer {
  claim if succeeds { recover returned _ }

  lock = folder.lock()
  view = recovered_view(folder)
  bookmark = if since is some(earlier) {
    view.read_since(earlier, replay)
  } else {
    view.read(replay)
  }

  Writer { folder, lock, bookmark }
}

pub fn Writer.snapshot_size(self) -> Size { @bookmark.log_start }

pub fn Writer.log_size(self) -> Size { @bookmark.end - @bookmark.log_start }

pub fn Writer.append(take self, record: [u8]) {
  claim if succeeds { io.File.write_at returned _ }
  claim if succeeds {
    after io.File.write_at(_, _, _) returned _ { io.File.sync returned _ }
  }

  file = @folder.open_to_write(journal_name, create: false)
  @bookmark.view.check_matches(file)
  while_marked(@folder, "{@bookmark.end}", () => {
    file.write_at(@bookmark.end, frame(record))
    file.sync()
  })
}

// Replaces the journal with one that has this snapshot and an empty log.
pub fn Writer.seal(take self, snapshot: [u8]) {
  claim if succeeds { io.Folder.save(_, _, _, _, true) returned _ }

  @bookmark.view.check_matches(@folder.open(journal_name))
  save_snapshot(@folder, snapshot)
}

// The journal as it was at one moment.
type View { file: io.File, stat: io.Stat, marker: Marker }

fn View.new(folder: io.Folder) -> View {
  file = folder.open(journal_name)
  stat = file.stat()
  View { file, stat, marker: read_marker(folder) }
}

// This is for the holder of the lock.
fn recovered_view(folder: io.Folder) -> View {
  recover(folder)
  View(folder)
}

// Waits only for a write that's under way, since a power cut could still undo that.
fn view_between_writes(folder: io.Folder) -> View {
  loop {
    view = View(folder)
    if view.marker is not :absent | :foreign and has_writer(folder) {
      _ = tasks.sleep(1ms)
    } else if view.matches(folder.open(journal_name)) {
      return view
    }
  }
}

// Tells a write that's under way from one that was interrupted. It lets go of the lock at once.
fn has_writer(folder: io.Folder) -> Bool {
  _lock = folder.lock(wait: 0s, shared: true) catch io.Error { reason: :busy, .. } { return true }
  false
}

// The view keeps its file open, so no later journal can have the same identity.
fn View.matches(self, current: io.File) -> Bool { current.stat() == @stat }

// The lock doesn't stop somebody from putting a backup in the journal's place.
fn View.check_matches(self, current: io.File) {
  if not @matches(current) { fail current.error(:changed) }
}

fn View.read<E>(take self, replay: fn(Payload) fails E) -> Bookmark {
  bytes = @bytes()
  contents = parse(bytes, @marker.torn_from())
  replay(:snapshot(contents.snapshot))
  for record in contents.records { replay(:record(record)) }
  Bookmark { view: self, log_start: frame_size(contents.snapshot), end: contents.end }
}

// Starts again from the snapshot, unless it's the same file and has only gained whole records.
fn View.read_since<E>(take self, earlier: Bookmark, replay: fn(Payload) fails E) -> Bookmark {
  added = @bytes_since(earlier) else return @read(replay)
  (records, size) = payloads_from(added, 0)
  if size < added.size { return @read(replay) }

  for record in records { replay(:record(record)) }
  Bookmark { view: self, log_start: earlier.log_start, end: earlier.end + size }
}

fn View.bytes(self) -> List<u8> {
  @file.read_exact(0, @stat.size) else fail @file.error(:changed)
}

fn View.bytes_since(self, earlier: Bookmark) -> List<u8>? {
  if not @stat.is_same_file(earlier.view.stat) { return none }
  @file.read_exact(earlier.end, try Size.of(@stat.size - earlier.end))
}

// Puts right an interrupted write. It copies the whole frames to a new file, since bytes whose sync
// failed can still be read, but may never reach the disk.
fn recover(folder: io.Folder) {
  view = View(folder)
  if view.marker is :absent { return }
  if view.marker is :foreign { fail folder.error(marker_name, :exists) }

  bytes = view.bytes()
  end = parse(bytes, view.marker.torn_from()).end
  view.check_matches(folder.open(journal_name))
  folder.save(journal_name, bytes[..end])
  unmark(folder)
}

fn save_snapshot(folder: io.Folder, snapshot: [u8]) {
  claim if succeeds { io.Folder.save(_, _, _, _, true) returned _ }

  while_marked(folder, "", () => folder.save(journal_name, frame(snapshot)))
}

fn while_marked(folder: io.Folder, marker: Str, write: fn() fails io.Error) {
  folder.save_new(marker_name, frame(marker))
  write()
  unmark(folder)
}

// Somebody may have saved a file over the marker. Removing it is durable, or a power cut could make
// a stored record look like an unfinished one.
fn unmark(folder: io.Folder) {
  if read_marker(folder) is not :foreign { folder.remove(marker_name) }
}

// Earlier builds left the marker empty, so their append may have begun anywhere.
type Marker = absent | appending(from: Size) | sealing | empty | foreign

fn Marker.torn_from(self) -> Size? {
  match self {
    :appending(from) => from
    :empty => 0
    :absent | :sealing | :foreign => none
  }
}

// A frame with any file's size in it is shorter than this.
const max_marker_size = 32

fn read_marker(folder: io.Folder) -> Marker {
  bytes = folder.read(marker_name, max_marker_size) catch e {
    if e.reason is :missing { return :absent }
    if e.reason is :too_large | :is_folder | :link | :not_file { return :foreign }
    fail e
  }

  if bytes.is_empty() { return :empty }
  payload = first_payload(bytes) else return :foreign
  if frame_size(payload) != bytes.size { return :foreign }
  if payload.is_empty() { return :sealing }
  from = payload.parse_digits(10) else return :foreign
  :appending(Size.of(from) else return :foreign)
}

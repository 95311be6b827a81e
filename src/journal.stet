// A file that holds a snapshot, and then a log of the records that were added since.
//
// The snapshot and each record are a frame: the byte 0x1e, a CRC-32C of the payload in hex, the
// payload and a newline. Payloads are JSON, which has neither of those bytes. Sealing a new
// snapshot replaces the whole file at once, so a snapshot is never paired with the wrong log.
//
// The file `writing` is beside the journal from before each write until its sync has succeeded. So
// if it isn't there, all of the journal is on the disk. Its one frame says where an append began,
// and a bad frame anywhere before that is damage and not a crash. Anything else with that name is
// somebody's own, and stops all writing.
//
// Writers lock the folder, and readers don't. A write only adds to the file or puts another in its
// place, so a reader that has opened it between two writes can take its time.
import crc
import io
import tasks

const frame_start: u8 = 0x1e
const checksum_size = 8

pub data Damaged { at: Size }

pub Damaged is Shown {
  fn text(self) -> Text { "the journal is damaged at byte {@at}" }
}

// `end` is where the last whole frame ends.
pub data Layout { log_start: Size, end: Size }

pub data Contents { snapshot: [u8], records: List<[u8]>, layout: Layout }

fn checksum(payload: [u8]) -> Text { crc.crc32c(0, payload).hex(checksum_size) }

fn frame(payload: [u8]) -> List<u8> { concat([[frame_start], checksum(payload), payload, "\n"]) }

fn frame_size(payload: [u8]) -> Size { payload.size + checksum_size + 2 }

// Returns the payload of the frame that `bytes` begins with, if that's intact.
fn first_payload(bytes: [u8]) -> [u8]? {
  line = (try bytes.strip_prefix([frame_start]))[..(try bytes.find('\n')) - 1]
  payload = try line.slice(checksum_size, line.size)
  if line.starts_with(checksum(payload)) { payload } else { none }
}

fn parse(bytes: [u8], torn_from: Size?) -> Contents {
  snapshot = first_payload(bytes) else fail Damaged { at: 0 }
  var records = List<[u8]>(), end = frame_size(snapshot)
  while first_payload(bytes[end..]) is some(record) {
    records.push(record)
    end += frame_size(record)
  }

  // A crash can only tear the frame that was being added.
  if end < (torn_from else bytes.size) { fail Damaged { at: end } }
  for at in end..bytes.size {
    if first_payload(bytes[at..]) is not none { fail Damaged { at: end } }
  }

  Contents { snapshot, records, layout: Layout { log_start: frame_size(snapshot), end } }
}

const journal_name = "journal"
const marker_name = "writing"

pub fn exists(folder: io.Folder) -> Bool { folder.exists(journal_name) }

// The journal as it was at one moment.
pub type View { file: io.File, pub readonly stat: io.Stat, marker: Marker }

// This is for the holder of the lock.
pub fn view(folder: io.Folder) -> View {
  file = folder.open(journal_name)
  stat = file.stat()
  View { file, stat, marker: read_marker(folder) }
}

// Waits only for a write that's under way, since a power cut could still undo that.
pub fn view_between_writes(folder: io.Folder) -> View {
  loop {
    seen = view(folder)
    if seen.marker is not :absent | :foreign and has_writer(folder) {
      _ = tasks.sleep(1ms)
    } else if seen.is_current(folder) {
      return seen
    }
  }
}

// Tells a write that's under way from one that was interrupted. It lets go of the lock at once.
fn has_writer(folder: io.Folder) -> Bool {
  _lock = folder.lock(wait: 0s, shared: true) catch io.Error { reason: :busy, .. } { return true }
  false
}

// The view keeps its file open, so no later journal can have the same identity.
fn View.is_current(self, folder: io.Folder) -> Bool { folder.open(journal_name).stat() == @stat }

// The lock doesn't stop somebody from putting a backup in the journal's place.
pub fn View.check_current(self, folder: io.Folder) {
  if not @is_current(folder) { fail @file.error(:changed) }
}

// Returns true if `recover` would have had nothing to put right or refuse.
pub fn View.is_unmarked(self) -> Bool { @marker is :absent }

pub fn View.read<T: Owned, E>(self, replay: fn(Contents) -> T fails E) -> T {
  bytes = @bytes()
  replay(parse(bytes, @marker.torn_from()))
}

fn View.bytes(self) -> List<u8> {
  @file.read_exact(0, @stat.size) else fail @file.error(:changed)
}

// Returns the records from byte `start` on, if an earlier view of the same file was read that far
// and only whole ones have been added since.
pub fn View.added_since(self, earlier: View, start: Size) -> List<List<u8>>? {
  if not @stat.is_same_file(earlier.stat) { return none }
  bytes = try @file.read_exact(start, try Size.of(@stat.size - start))
  var records = List<List<u8>>(), end = 0
  while end < bytes.size {
    record = try first_payload(bytes[end..])
    records.push(record)
    end += frame_size(record)
  }

  records
}

// Puts right an interrupted write, so call it before any other. It copies the whole frames to a new
// file, since bytes whose sync failed can still be read, but may never reach the disk.
pub fn recover(folder: io.Folder) {
  seen = view(folder)
  if seen.marker is :absent { return }
  if seen.marker is :foreign { fail folder.error(marker_name, :exists) }

  bytes = seen.bytes()
  end = parse(bytes, seen.marker.torn_from()).layout.end
  seen.check_current(folder)
  folder.save(journal_name, bytes[..end])
  unmark(folder)
}

// With no journal yet, only an interrupted seal can have left a marker.
pub fn create(folder: io.Folder, snapshot: [u8]) {
  if read_marker(folder) is :sealing | :empty { unmark(folder) }
  seal(folder, snapshot)
}

// Replaces the journal with one that has this snapshot and an empty log.
pub fn seal(folder: io.Folder, snapshot: [u8]) {
  claim if succeeds { io.Folder.save(_, _, _, _, true) returned _ }

  while_marked(folder, "", () => folder.save(journal_name, frame(snapshot)))
}

pub fn append(folder: io.Folder, seen: View, layout: Layout, record: [u8]) {
  claim if succeeds { io.File.write_at returned _ }
  claim if succeeds {
    after io.File.write_at(_, _, _) returned _ { io.File.sync returned _ }
  }

  file = folder.open_to_write(journal_name, create: false)
  if file.stat() != seen.stat { fail file.error(:changed) }
  while_marked(folder, "{layout.end}", () => {
    file.write_at(layout.end, frame(record))
    file.sync()
  })
}

fn while_marked(folder: io.Folder, marker: Str, write: fn() fails io.Error) {
  folder.save_new(marker_name, frame(marker))
  write()
  unmark(folder)
}

// Somebody may have saved a file over the marker. Removing it is durable, or a power cut could make
// a stored record look like an unfinished one.
fn unmark(folder: io.Folder) {
  if read_marker(folder) is not :foreign { folder.remove(marker_name) }
}

// Earlier builds left the marker empty, so their append may have begun anywhere.
type Marker = absent | appending(from: Size) | sealing | empty | foreign

fn Marker.torn_from(self) -> Size? {
  match self {
    :appending(from) => from
    :empty => 0
    :absent | :sealing | :foreign => none
  }
}

// A frame with any file's size in it is shorter than this.
const max_marker_size = 32

fn read_marker(folder: io.Folder) -> Marker {
  bytes = folder.read(marker_name, max_marker_size) catch e {
    if e.reason is :missing { return :absent }
    if e.reason is :too_large | :is_folder | :link | :not_file { return :foreign }
    fail e
  }

  if bytes.is_empty() { return :empty }
  payload = first_payload(bytes) else return :foreign
  if frame_size(payload) != bytes.size { return :foreign }
  if payload.is_empty() { return :sealing }
  from = payload.parse_digits(10) else return :foreign
  :appending(Size.of(from) else return :foreign)
}

// A file that holds a snapshot, and then a log of the records that were added since.
//
// The snapshot and each record are a frame: the byte 0x1e, a CRC-32C of the payload in hex, the
// payload and a newline. Payloads are JSON, which has neither of those bytes. Sealing a new
// snapshot replaces the whole file at once, so a snapshot is never paired with the wrong log.
//
// The file `writing` is beside the journal from before each write until its sync has succeeded. So
// if it isn't there, all of the journal is on the disk. Its one frame says where an append began,
// and a bad frame anywhere before that is damage and not a crash. Callers lock the folder.
import crc
import io

const frame_start: u8 = 0x1e
const checksum_size = 8

pub data Damaged { at: Size }

pub Damaged is Shown {
  fn text(self) -> Text { "the journal is damaged at byte {@at}" }
}

// `end` is where the last whole frame ends.
pub data Layout { log_start: Size, end: Size }

pub data Contents { snapshot: [u8], records: List<[u8]>, layout: Layout }

fn checksum(payload: [u8]) -> Text { crc.crc32c(0, payload).hex(checksum_size) }

fn frame(payload: [u8]) -> List<u8> { concat([[frame_start], checksum(payload), payload, "\n"]) }

fn frame_size(payload: [u8]) -> Size { payload.size + checksum_size + 2 }

// Returns the payload of the frame that `bytes` begins with, if that's intact.
fn first_payload(bytes: [u8]) -> [u8]? {
  line = (try bytes.strip_prefix([frame_start]))[..(try bytes.find('\n')) - 1]
  payload = try line.slice(checksum_size, line.size)
  if line.starts_with(checksum(payload)) { payload } else { none }
}

fn parse(bytes: [u8], torn_from: Size?) -> Contents {
  snapshot = first_payload(bytes) else fail Damaged { at: 0 }
  var records = List<[u8]>(), end = frame_size(snapshot)
  while first_payload(bytes[end..]) is some(record) {
    records.push(record)
    end += frame_size(record)
  }

  // A crash can only tear the frame that was being added.
  if end < (torn_from else bytes.size) { fail Damaged { at: end } }
  for at in end..bytes.size {
    if first_payload(bytes[at..]) is not none { fail Damaged { at: end } }
  }

  Contents { snapshot, records, layout: Layout { log_start: frame_size(snapshot), end } }
}

const journal_name = "journal"
const marker_name = "writing"

pub fn exists(folder: io.Folder) -> Bool { folder.exists(journal_name) }

pub fn read<T: Owned, E>(folder: io.Folder, replay: fn(Contents) -> T fails E) -> T {
  bytes = folder.read(journal_name)
  replay(parse(bytes, unfinished_append(folder)))
}

// Puts right an interrupted write, so call it before any other. It copies the whole frames to a new
// file, since bytes whose sync failed can still be read, but may never reach the disk.
pub fn recover(folder: io.Folder) {
  if not folder.exists(marker_name) { return }
  bytes = folder.read(journal_name)
  end = parse(bytes, unfinished_append(folder)).layout.end
  folder.save(journal_name, bytes[..end])
  folder.remove(marker_name)
}

// The folder may have other files, so a marker is only replaced if an interrupted seal left it.
pub fn create(folder: io.Folder, snapshot: [u8]) {
  if read_marker(folder) is some(marker) and not marker.is_empty() and marker != frame("") {
    fail folder.error(marker_name, :exists)
  }

  seal(folder, snapshot)
}

// Replaces the journal with one that has this snapshot and an empty log.
pub fn seal(folder: io.Folder, snapshot: [u8]) {
  claim if succeeds { io.Folder.save(_, _, _, _, true) returned _ }

  while_marked(folder, "", () => folder.save(journal_name, frame(snapshot)))
}

pub fn append(folder: io.Folder, layout: Layout, record: [u8]) {
  claim if succeeds { io.File.write_at returned _ }
  claim if succeeds {
    after io.File.write_at(_, _, _) returned _ { io.File.sync returned _ }
  }

  file = folder.open_to_write(journal_name, create: false)
  while_marked(folder, "{layout.end}", () => {
    file.write_at(layout.end, frame(record))
    file.sync()
  })
}

fn while_marked(folder: io.Folder, marker: Str, write: fn() fails io.Error) {
  folder.save(marker_name, frame(marker))
  write()

  // This is durable, or a power cut could make a stored record look like an unfinished one.
  folder.remove(marker_name)
}

fn read_marker(folder: io.Folder) -> List<u8>? {
  folder.read(marker_name) catch io.Error { reason: :missing, .. } { return none }
}

// Returns where an interrupted append began. Earlier builds left the marker empty, so theirs may
// have begun anywhere.
fn unfinished_append(folder: io.Folder) -> Size? {
  marker = try read_marker(folder)
  if marker.is_empty() { return 0 }
  digits = try first_payload(marker)
  Size.of(try digits.parse_digits(10))
}

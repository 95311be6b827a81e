// A file that holds a snapshot, and then a log of the records that were added since.
//
// The snapshot and each record are a frame: the byte 0x1e, a CRC-32C of the payload in hex, the
// payload and a newline. Payloads are JSON, which has neither of those bytes. Sealing a new
// snapshot replaces the whole file at once, so a snapshot is never paired with the wrong log.
import crc
import io

const frame_start: u8 = 0x1e
const checksum_size = 8

pub data Damaged { at: Size }

pub Damaged is Shown {
  fn text(self) -> Text { "the journal is damaged at byte {@at}" }
}

// Where a journal's frames are. It's torn if there are bytes after `end`, the end of the last whole
// one.
pub data Layout { log_start: Size, last_start: Size, end: Size, is_torn: Bool }

pub data Contents { snapshot: [u8], records: List<[u8]>, layout: Layout }

fn checksum(payload: [u8]) -> Text { crc.crc32c(0, payload).hex(checksum_size) }

fn frame(payload: [u8]) -> List<u8> { concat([[frame_start], checksum(payload), payload, "\n"]) }

fn frame_size(payload: [u8]) -> Size { payload.size + checksum_size + 2 }

// Returns the payload of the frame that `bytes` begins with, if that's intact.
fn first_payload(bytes: [u8]) -> [u8]? {
  line = (try bytes.strip_prefix([frame_start]))[..(try bytes.find('\n')) - 1]
  payload = try line.slice(checksum_size, line.size)
  if line.starts_with(checksum(payload)) { payload } else { none }
}

// A crash can only tear the last frame, so a bad one that's followed by a good one is damage.
pub fn parse(bytes: [u8]) -> Contents {
  snapshot = first_payload(bytes) else fail Damaged { at: 0 }
  var records = List<[u8]>(), last_start = 0, end = frame_size(snapshot)
  while first_payload(bytes[end..]) is some(record) {
    records.push(record)
    last_start = end
    end += frame_size(record)
  }

  for at in end..bytes.size {
    if first_payload(bytes[at..]) is not none { fail Damaged { at: end } }
  }

  layout = Layout { log_start: frame_size(snapshot), last_start, end, is_torn: end < bytes.size }
  Contents { snapshot, records, layout }
}

// Replaces the journal with one that has this snapshot and an empty log.
pub fn seal(path: Path, snapshot: [u8]) {
  claim if succeeds { io.save(_, _, true) returned _ }

  io.save(path, frame(snapshot))
}

// Makes sure that what was read from the journal is on the disk. The last writer may have been
// killed before its sync, or that may have failed, and then the bytes only get there if they're
// written again.
pub fn make_durable(path: Path, layout: Layout) {
  file = io.open_to_write(path, create: false)
  if layout.end > layout.log_start {
    last = file.read_exact(layout.last_start, layout.end - layout.last_start)
    file.write_at(layout.last_start, last else fail file.error(:changed))
    file.sync()
  }

  io.sync_parent(path)
}

pub fn append(path: Path, layout: Layout, record: [u8]) {
  require not layout.is_torn
  claim if succeeds { io.File.write_at returned _ }
  claim if succeeds {
    after io.File.write_at(_, _, _) returned _ { io.File.sync returned _ }
  }

  // Otherwise a power cut could keep this frame and tear the one before it.
  make_durable(path, layout)
  file = io.open_to_write(path, create: false)
  file.write_at(layout.end, frame(record))
  file.sync()
}

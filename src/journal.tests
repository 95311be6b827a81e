import system { FakeDisk }

// The frames begin at bytes 0, 14 and 27, and end at 40.
fn sample() -> List<u8> { frame("snap") + frame("one") + frame("two") }

fn records_in(bytes: [u8], may_be_torn: Bool) -> List<Text> {
  parse(bytes, torn_from: if may_be_torn { 0 } else { none }).records
    .map(record => record.utf8_lossy())
}

fn writer() -> Writer {
  begin_write(io.Folder.open_to_edit("doc"), _ => {})
}

test "records are added after the snapshot, and a new snapshot empties the log"
    with Fs, Disk, FileInfo, FileControl = FakeDisk.new() {
  create(io.Folder.open_or_create("doc"), "snap", _ => {})
  for record in ["one", "two"] { writer().append(record) }
  expect io.read("doc/journal") == sample()
  expect records_in(sample(), may_be_torn: false) == ["one", "two"]

  writer().seal("123456789")
  expect io.read_text("doc/journal") == "\u{1e}e3069283123456789\n"
}

test "a bookmark skips what was read, but only if the journal has just been added to"
    with Fs, Disk, FileInfo, FileControl = FakeDisk.new() {
  folder = io.Folder.open_or_create("doc")
  io.save("doc/journal", sample())
  bookmark = read(folder, _ => {})
  expected = match each(0..3) {
    0 => {
      writer().append("six")
      "+six"
    }
    1 => {
      io.save("doc/journal", sample())
      "=snap+one+two"
    }
    else => {
      io.open_to_write("doc/journal").write_at(0, frame("other") + sample())
      "=other+snap+one+two"
    }
  }

  var replayed = ""
  turn = begin_write(folder, since: bookmark, payload => match payload {
    :snapshot(bytes) => replayed.add("={bytes.utf8_lossy()}")
    :record(bytes) => replayed.add("+{bytes.utf8_lossy()}")
  })

  expect replayed == expected
  expect turn.snapshot_size() + turn.log_size() == io.read("doc/journal").size
}

test "a log that a crash has cut anywhere keeps its whole records" {
  size = each(14..40)
  bytes = sample()
  expect records_in(bytes[..size], may_be_torn: true).size == if size < 27 { 0 } else { 1 }
}

test "any changed bit is damage, except in the last record after a crash" {
  var bytes = sample()
  (at, may_be_torn) = (each(0..40), each(false, true))
  bytes[at] ^= u8(1) << each(0..8)
  if at < 14 {
    expect records_in(bytes, may_be_torn) fails Damaged { at: 0 }
  } else if at < 27 {
    expect records_in(bytes, may_be_torn) fails Damaged { at: 14 }
  } else if may_be_torn {
    expect records_in(bytes, may_be_torn) == ["one"]
  } else {
    expect records_in(bytes, may_be_torn) fails Damaged { at: 27 }
  }
}

test "wherever the power fails, later damage to what had been stored is reported and left alone"
    with Fs, Disk, FileInfo, FileControl = FakeDisk.new() {
  io.make_folders("doc")
  io.save("doc/journal", sample())
  turn = writer()
  var stored_size = 40
  Disk.power_loss_after = each(0..30)
  {
    if each(false, true) {
      turn.seal("snap")
    } else {
      turn.append("six")
      stored_size = 53
    }
  } catch _ {}

  Disk.restart(each(0..4))
  var bytes = io.read("doc/journal")
  end = min(stored_size, bytes.size)
  for edit byte in bytes[end - each(1, 14)..end] { byte = 0 }
  io.save("doc/journal", bytes)
  reopened = io.Folder.open_to_edit("doc")
  expect read(reopened, _ => {}) fails Damaged { .. }
  _ = recover(reopened) catch Damaged(_) {}
  expect io.read("doc/journal") == bytes
}

test "a file that's saved over the marker during a write is kept"
    with Fs, Disk, FileInfo, FileControl = FakeDisk.new() {
  while_marked(io.Folder.open_or_create("doc"), "", () => io.save("doc/writing", "My holidays"))
  expect io.read_text("doc/writing") == "My holidays"
}

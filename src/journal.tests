import system { FakeDisk }

// The frames begin at bytes 0, 14 and 27, and end at 40.
fn sample() -> List<u8> { frame("snap") + frame("one") + frame("two") }

fn records_in(bytes: [u8]) -> List<Text> { parse(bytes).records.map(record => record.utf8_lossy()) }

test "records are added after the snapshot, and a new snapshot empties the log"
    with Fs, Disk, FileInfo, FileControl = FakeDisk.new() {
  seal("journal", "snap")
  for record in ["one", "two"] { append("journal", parse(io.read("journal")).layout, record) }
  expect io.read("journal") == sample()
  expect records_in(sample()) == ["one", "two"]

  seal("journal", "123456789")
  expect io.read_text("journal") == "\u{1e}e3069283123456789\n"
}

test "a log that's cut anywhere keeps its whole records" {
  size = each(14..40)
  bytes = sample()
  expect records_in(bytes[..size]).size == if size < 27 { 0 } else { 1 }
  expect parse(bytes[..size]).layout.is_torn == (size != 14 and size != 27)
}

test "a changed bit is damage, unless it's in the last record, which then looks torn" {
  var bytes = sample()
  at = each(0..40)
  bytes[at] ^= u8(1) << each(0..8)
  if at < 14 {
    expect records_in(bytes) fails Damaged { at: 0 }
  } else if at < 27 {
    expect records_in(bytes) fails Damaged { at: 14 }
  } else {
    expect records_in(bytes) == ["one"] and parse(bytes).layout.is_torn
  }
}

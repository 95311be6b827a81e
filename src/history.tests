import ./samples { ack, deletion, erasure, id, typing }

fn ann_so_far() -> List<Edit> {
  [
    typing("ann:1", 0, "", "a"),
    typing("ann:2", 1, "ann:1", "b", seen: "bob:1"),
    typing("ann:3", 2, "ann:2", "cd"),
    deletion("ann:7", 4, "ann:1"),
    ack("ann:8", 7, "bob:1"),
    ack("ann:9", 8, "bob:1"),
  ]
}

fn sample() -> History {
  var history = History()
  for op in ann_so_far() { history.add(op, false) }
  history.add(typing("ann:10", 9, "ann:1", "xy"), true)
  history
}

fn History.since(self, have: Str) -> List<Edit>? {
  @between(Version.of(have.words().map(id)), Version.of([id("ann:11")]))
}

test "keystrokes and acknowledgements are packed, and a void insert is passed on empty" {
  expect sample().since("") is some(ops)
    and ops == [
      typing("ann:1", 0, "", "abcd"),
      deletion("ann:7", 4, "ann:1"),
      ack("ann:9", 7),
      ack("ann:11", 9),
    ]
}

test "a browser that has part of a run gets the rest" {
  expect sample().since("ann:2") is some(ops) and ops[0] == typing("ann:3", 2, "ann:2", "cd")
  expect sample().since("ann:8") is some(acks) and acks == [ack("ann:9", 8), ack("ann:11", 9)]
  expect sample().since("ann:11") is some([])
}

test "a resent edit is told from a different one, even after packing" {
  history = sample()
  expect not ann_so_far().any(op => history.contradicts(op))
  expect not history.contradicts(typing("ann:10", 9, "ann:1", "xy"))
  expect history.contradicts(
    each(
      typing("ann:2", 1, "ann:1", "B"),
      typing("ann:2", 1, "", "b"),
      typing("ann:3", 1, "ann:1", "c"),
      typing("ann:5", 4, "ann:4", "e"),
      typing("ann:8", 7, "", "x"),
      deletion("ann:7", 4, "ann:2"),
      ack("ann:7", 4),
    )
  )
}

test "only what everyone has acknowledged is forgotten" {
  var history = sample(), roster = Roster()
  for name in ["ann", "bob"] { roster.enroll(name) }
  roster.record(ack("ann:11", 0))
  roster.record(ack("bob:1", 0, "ann:2"))
  history.forget_settled(roster)
  expect history.since("ann:2") == sample().since("ann:2")
  expect history.since("ann:1") is none
  expect not history.contradicts(typing("ann:1", 0, "", "abc"))
}

// Bob's deletes at each tick from 10 on, one for each word.
fn bobs_deletes(prev: Tick, spans: Str) -> List<Edit> {
  words = spans.words().list()
  List.filled_by(
    words.size,
    at => deletion("bob:{10 + at}", if at == 0 { prev } else { 9 + at }, words[at]),
  )
}

fn sent_on(ops: [Edit], have: Str) -> List<Edit> {
  var history = History()
  for op in ops { history.add(op, false) }
  expect not ops.any(op => history.contradicts(op))
  applied = Version.of(ops.map(op => op.last()))
  history.between(Version.of(have.words().map(id)), applied) else panic("nothing was forgotten")
}

test "each erase is as long as it can be, from the first keystroke that's lacking" {
  ops = bobs_deletes(0, "ann:5 ann:4 ann:5 ann:6")
  expect sent_on(ops, "ann:9")
    == [erasure("bob:10", 0, "ann:5", "ann:4"), erasure("bob:12", 11, "ann:5", "ann:6")]
  expect sent_on(ops, "ann:9 bob:10") == [erasure("bob:11", 10, "ann:4", "ann:6")]
  expect sent_on(ops, "ann:9 bob:12") == [ops[3]]
  expect sent_on([ops[0], erasure("bob:11", 10, "ann:4", "ann:6")], "ann:9")
    == sent_on(ops, "ann:9")
}

test "deletes aren't joined into an erase that would be refused" {
  expect sent_on(bobs_deletes(0, "ann:8 ann:9 ann:10 ann:11 ann:12"), "ann:12") == [
    erasure("bob:10", 0, "ann:8", "ann:9"),
    erasure("bob:12", 11, "ann:10", "ann:11"),
    deletion("bob:14", 13, "ann:12"),
  ]
  expect sent_on(bobs_deletes(3, "bob:2 bob:3 bob:4 bob:5"), "bob:3")
    == [erasure("bob:10", 3, "bob:2", "bob:3"), erasure("bob:12", 11, "bob:4", "bob:5")]
}

test "other deletes are passed on as they came" {
  ops = bobs_deletes(0, "ann:9 ann:9 ann:7 cy:6 cy:4-5 cy:3")
    + [deletion("bob:17", 15, "cy:2"), deletion("bob:18", 17, "cy:1 cy:1")]
  expect sent_on(ops, "ann:9 cy:9") == ops
}

test "an erase is cut where it would wait for an edit that waits for it, and no other is" {
  typed = typing("ann:1", 0, "", "abc")
  anns = deletion("ann:20", 3, "bob:1-11")  // This skips ann:4.
  bobs = bobs_deletes(0, "ann:2 ann:3 ann:4 ann:3")
  cys = erasure(each("cy:5", "cy:30"), 0, "ann:3", "ann:4")
  sent = sent_on([typed, bobs[0], bobs[1], anns, bobs[2], bobs[3], cys], "")
  expect sent.has(cys)
  expect sent.filter(op => op != cys) == [
    typed,
    erasure("bob:10", 0, "ann:2", "ann:3"),
    anns,
    erasure("bob:12", 11, "ann:4", "ann:3"),
  ]
}

test "of two erases that would wait for each other, just the later is cut" {
  anns = erasure("ann:9", 3, "bob:3", "bob:4")
  bobs = bobs_deletes(3, "ann:3 ann:4")
  ops = [ack("ann:3", 0), ack("bob:3", 0), bobs[0], anns, bobs[1]]
  expect sent_on(ops, "") == ops
}

import ./samples { ack, deletion, id, typing }

fn ann_so_far() -> List<Edit> {
  [
    typing("ann:1", 0, "", "a"),
    typing("ann:2", 1, "ann:1", "b", seen: "bob:1"),
    typing("ann:3", 2, "ann:2", "cd"),
    deletion("ann:7", 4, "ann:1"),
    ack("ann:8", 7, "bob:1"),
    ack("ann:9", 8, "bob:1"),
  ]
}

fn sample() -> History {
  var history = History()
  for op in ann_so_far() { history.add(op, false) }
  history.add(typing("ann:10", 9, "ann:1", "xy"), true)
  history
}

fn History.since(self, have: Str) -> List<Edit>? {
  @between(Version.of(have.words().map(id)), Version.of([id("ann:11")]))
}

test "keystrokes and acknowledgements are packed, and a void insert is passed on empty" {
  expect sample().since("") is some(ops)
    and ops == [
      typing("ann:1", 0, "", "abcd"),
      deletion("ann:7", 4, "ann:1"),
      ack("ann:9", 7),
      ack("ann:11", 9),
    ]
}

test "a browser that has part of a run gets the rest" {
  expect sample().since("ann:2") is some(ops) and ops[0] == typing("ann:3", 2, "ann:2", "cd")
  expect sample().since("ann:8") is some(acks) and acks == [ack("ann:9", 8), ack("ann:11", 9)]
  expect sample().since("ann:11") is some([])
}

test "a resent edit is told from a different one, even after packing" {
  history = sample()
  expect not ann_so_far().any(op => history.contradicts(op))
  expect not history.contradicts(typing("ann:10", 9, "ann:1", "xy"))
  expect history.contradicts(
    each(
      typing("ann:2", 1, "ann:1", "B"),
      typing("ann:2", 1, "", "b"),
      typing("ann:3", 1, "ann:1", "c"),
      typing("ann:5", 4, "ann:4", "e"),
      typing("ann:8", 7, "", "x"),
      deletion("ann:7", 4, "ann:2"),
      ack("ann:7", 4),
    )
  )
}

test "only what everyone has acknowledged is forgotten" {
  var history = sample(), roster = Roster()
  for name in ["ann", "bob"] { roster.enroll(name) }
  roster.record(ack("ann:11", 0))
  roster.record(ack("bob:1", 0, "ann:2"))
  history.forget_settled(roster)
  expect history.since("ann:2") == sample().since("ann:2")
  expect history.since("ann:1") is none
  expect not history.contradicts(typing("ann:1", 0, "", "abc"))
}

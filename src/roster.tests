import ./samples { ack, deletion, id, typing }

// Ann has typed "ab", and deleted the b by her edit ann:3.
fn after_deletion() -> Roster {
  var roster = Roster()
  roster.enroll("ann")
  roster.enroll("bob")
  roster.record(typing("ann:1", 0, "", "ab"))
  roster.record(deletion("ann:3", 2, "ann:2"))
  roster
}

test "an edit is ready when it's next, and what it names and acknowledges is there" {
  roster = after_deletion()
  expect roster.is_ready(typing("bob:9", 0, "ann:1", "x", seen: "ann:3"))
  expect not roster.is_ready(typing("bob:9", 8, "ann:1", "x"))
  expect not roster.is_ready(typing("bob:9", 0, "ann:4", "x"))
  expect not roster.is_ready(deletion("bob:9", 0, "ann:1-4"))
  expect not roster.is_ready(ack("bob:9", 0, "ann:4"))
  expect not roster.is_ready(deletion("ann:3", 2, "ann:2"))
  expect not roster.is_ready(ack("eve:1", 0))
}

test "a deletion is settled once everyone else has acknowledged it" {
  var roster = after_deletion()
  roster.record(ack("bob:1", 0, "ann:2"))
  expect not roster.is_settled(id("ann:3"))

  roster.record(ack("bob:2", 1, "ann:3"))
  roster.record(ack("bob:3", 2, "ann:1"))  // An acknowledgement can't be taken back.
  expect roster.is_settled(id("ann:3"))
}

test "a newcomer has to acknowledge earlier deletions too" {
  var roster = after_deletion()
  roster.record(ack("bob:1", 0, "ann:3"))
  roster.enroll("cy")
  expect not roster.knows("cy", id("ann:3")) and not roster.is_settled(id("ann:3"))
}

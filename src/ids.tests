import ./samples { id }

test "IDs and spans read back" (tick: Tick, more: u8) {
  if tick == 0 or tick + more > max_tick { return }
  first = Id { tick, browser: "lab-3.ann_b" }
  span = Span { first, through: tick + more }
  expect Id.read("{first}") == first
  expect Span.read("{span}") == span
}

test "malformed IDs and spans are refused" {
  text = each("", "ann", "ann:", ":1", "ann:0", "ann:-1", "a n:1", "ann:9007199254740992", "a:3-2")
  expect Id.read(text) is none and Span.read(text) is none
}

test "IDs are ordered by tick, and then by name" {
  expect id("bob:9") < id("ann:10") and id("ann:10") < id("bob:10")
}

test "a version has all up to each browser's latest tick" {
  version = Version.of([id("bob:5"), id("ann:2"), id("bob:3")])
  expect version.latest() == [id("ann:2"), id("bob:5")]
  expect version.has(id("bob:4")) and version.has(id("bob:5"))
  expect not version.has(id("bob:6")) and not version.has(id("cy:1"))
}

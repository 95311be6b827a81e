import ./samples { ack, deletion, erasure, id, typing }

test "each kind of edit has one JSON form" {
  (op, line) = each(
    (typing("ann:1", 0, "", "é😀\n"), `{"type":"insert","id":"ann:1","prev":0,"text":"é😀\n"}`),
    (
      typing("bob:4", 0, "ann:3", "x", seen: "ann:3"),
      `{"type":"insert","id":"bob:4","prev":0,"seen":["ann:3"],"after":"ann:3","text":"x"}`,
    ),
    (
      deletion("bob:5", 4, "ann:1-2 bob:4"),
      `{"type":"delete","id":"bob:5","prev":4,"chars":["ann:1-2","bob:4"]}`,
    ),
    (
      erasure("bob:12", 5, "ann:11", "ann:8", seen: "ann:11"),
      `{"type":"erase","id":"bob:12","prev":5,"seen":["ann:11"],"from":"ann:11","to":"ann:8"}`,
    ),
    (ack("ann:4", 3, "bob:5"), `{"type":"ack","id":"ann:4","prev":3,"seen":["bob:5"]}`),
  )
  expect json.encode(op) == line
  expect json.decode_strict<Edit>(line) == op
}

test "each character uses up a tick, and so does any other edit" {
  expect typing("ann:4", 0, "", "é😀\n").last() == id("ann:6")
  expect deletion("ann:9", 6, "ann:4-6").last() == id("ann:9")
  expect typing("ann:9007199254740990", 0, "", "ab").last().tick == max_tick
}

test "an erase uses a tick for each keystroke, and can be cut between any two" {
  op = erasure("ann:13", 11, "ann:11", "ann:8", seen: "bob:1")
  expect op.last() == id("ann:16")
  expect op.predecessors() == [id("ann:11"), id("ann:8"), id("bob:1")]
  expect op.part(11, 13) == deletion("ann:13", 11, "ann:11")
  expect op.part(13, 15) == erasure("ann:14", 13, "ann:10", "ann:9")
  expect op.part(11, 12) is none
  expect erasure("bob:9", 0, "ann:1", "ann:3").part(9, 11) == erasure("bob:10", 9, "ann:2", "ann:3")
  expect erasure("bob:9007199254740990", 0, "ann:1", "ann:2").last().tick == max_tick
}

test "an edit's predecessors are what it names and what it acknowledges" {
  expect typing("ann:4", 0, "bob:3", "x", "cy:9").predecessors() == [id("bob:3"), id("cy:9")]
  expect deletion("ann:9", 0, "bob:1-3 cy:2").predecessors() == [id("bob:3"), id("cy:2")]
}

fn refusal(line: Str) -> Text {
  _ = json.decode_strict<Edit>(line) catch e { return "{e}" }
  "accepted"
}

test "an edit that could never be applied is refused, with the reason" {
  (line, reason) = each(
    (`{"type":"ack","id":"a:1","prev":1}`, "prev must be below"),
    (`{"type":"insert","id":"a:1","prev":0,"text":""}`, "isn't empty"),
    (`{"type":"insert","id":"a:9007199254740991","prev":0,"text":"ab"}`, "past the last tick"),
    (`{"type":"insert","id":"b:2","prev":0,"after":"a:2","text":"x"}`, "must be above"),
    (`{"type":"delete","id":"b:2","prev":0,"chars":["a:1-2"]}`, "must be above"),
    (`{"type":"insert","id":"a:5","prev":2,"after":"a:3","text":"x"}`, "later than prev"),
    (`{"type":"ack","id":"a:5","prev":2,"seen":["a:5"]}`, "later than prev"),
    (`{"type":"insert","id":"a:5","prev":2,"afetr":"a:1","text":"x"}`, "afetr"),
    (`{"type":"erase","id":"b:5","prev":0,"from":"a:1","to":"a:1"}`, "different IDs of one"),
    (`{"type":"erase","id":"b:5","prev":0,"from":"a:1","to":"c:2"}`, "different IDs of one"),
    (`{"type":"erase","id":"b:5","prev":0,"from":"a:4","to":"a:5"}`, "must be above"),
    (`{"type":"erase","id":"b:5","prev":0,"from":"a:5","to":"a:4"}`, "must be above"),
    (`{"type":"erase","id":"a:5","prev":2,"from":"a:2","to":"a:3"}`, "later than prev"),
    (`{"type":"erase","id":"a:5","prev":2,"from":"a:3","to":"a:2"}`, "later than prev"),
    (
      `{"type":"erase","id":"b:9007199254740991","prev":0,"from":"a:2","to":"a:1"}`,
      "past the last tick",
    ),
  )
  expect refusal(line).contains(reason)
}

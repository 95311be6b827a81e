import ./samples { ack, deletion, id, typing }

fn classroom() -> Engine {
  var engine = Engine()
  for name in ["ann", "bob", "cy"] { engine.enroll(name) }
  engine
}

fn Engine.receipt_for(edit self, ops: [Edit]) -> Receipt {
  var receipt = Receipt {}
  for op in ops { @receive(op, edit receipt) }
  receipt
}

fn Engine.send(edit self, ops: [Edit]) { _ = @receipt_for(ops) }

test "an edit is held until its predecessors arrive" {
  var engine = classroom()
  early = [
    deletion("cy:9", 0, "bob:3"),
    typing("bob:3", 0, "ann:2", "cd"),
    typing("ann:2", 1, "ann:1", "b"),
  ]
  expect engine.receipt_for(early) == Receipt {}
  expect engine.held.size() == 3 and engine.document.text() == ""

  expect engine.receipt_for([typing("ann:1", 0, "", "a")]) == Receipt { applied: 4 }
  expect engine.held.size() == 0 and engine.document.text() == "abd"
}

test "an edit that's sent again changes nothing, whether it's applied or held" {
  var engine = classroom()
  ops = [typing("ann:1", 0, "", "ab"), typing("ann:5", 4, "", "ef")]
  engine.send(ops)
  expect engine.receipt_for(ops) == Receipt { duplicates: 2 }
  expect engine.held.size() == 1 and engine.document.text() == "ab"
}

test "an edit can't take the place of another" {
  var engine = classroom()
  engine.send([typing("ann:1", 0, "", "ab"), typing("ann:5", 4, "", "ef")])
  op = each(
    typing("ann:1", 0, "", "abc"),
    typing("ann:3", 0, "", "c"),
    typing("ann:3", 2, "", "cde"),
    typing("ann:5", 4, "", "EF"),
    typing("ann:6", 5, "", "f"),
    ack("ann:9", 3),
  )
  expect engine.send([op]) fails Refusal.conflict(op.id)
}

test "an edit from a stranger, or that names one, is refused" {
  var engine = classroom()
  op = each(ack("eve:1", 0), ack("ann:1", 0, "eve:1"), typing("ann:2", 0, "eve:1", "x"))
  expect engine.send([op]) fails Refusal.not_enrolled("eve")
}

test "typing after a deleted character works, unless the browser knew that it was deleted" {
  var engine = classroom()
  receipt = engine.receipt_for([
    typing("ann:1", 0, "", "abc"),
    deletion("ann:4", 3, "ann:2"),
    typing("bob:4", 0, "ann:2", "X"),
    typing("cy:4", 0, "ann:2", "Y", seen: "ann:4"),
    typing("cy:5", 4, "cy:4", "Y"),
    typing("ann:5", 4, "ann:2", "Z"),
    typing("cy:6", 5, "ann:3", "!"),
  ])
  expect receipt.void == [id("cy:4"), id("cy:5"), id("ann:5")]
  expect engine.document.text() == "aXc!"
}

import ./runs { Run }
import ./samples { ack, chars, deletion, erasure, id, typing }

fn classroom() -> Engine {
  var engine = Engine()
  for name in ["ann", "bob", "cy"] { engine.enroll(name) }
  engine
}

fn Engine.receipt_for(edit self, ops: [Edit]) -> Receipt {
  var receipt = Receipt {}
  for op in ops { @receive(op, edit receipt) }
  receipt
}

fn Engine.send(edit self, ops: [Edit]) { _ = @receipt_for(ops) }

test "an edit is held until its predecessors arrive" {
  var engine = classroom()
  early = [
    deletion("cy:9", 0, "bob:3"),
    typing("bob:3", 0, "ann:2", "cd"),
    typing("ann:2", 1, "ann:1", "b"),
  ]
  expect engine.receipt_for(early) == Receipt {}
  expect engine.held.size() == 3 and engine.document.text() == ""

  expect engine.receipt_for([typing("ann:1", 0, "", "a")]) == Receipt { applied: 4 }
  expect engine.held.size() == 0 and engine.document.text() == "abd"
}

test "an edit that's sent again changes nothing, whether it's applied or held" {
  var engine = classroom()
  ops = [typing("ann:1", 0, "", "ab"), typing("ann:5", 4, "", "ef")]
  engine.send(ops)
  expect engine.receipt_for(ops) == Receipt { duplicates: 2 }
  expect engine.held.size() == 1 and engine.document.text() == "ab"
}

test "an edit can't take the place of another" {
  var engine = classroom()
  engine.send([typing("ann:1", 0, "", "ab"), typing("ann:5", 4, "", "ef")])
  op = each(
    typing("ann:1", 0, "", "aBc"),
    typing("ann:1", 0, "", "AB"),
    typing("ann:3", 0, "", "c"),
    typing("ann:3", 2, "", "cde"),
    typing("ann:5", 4, "", "EF"),
    typing("ann:6", 5, "", "f"),
    ack("ann:9", 3),
  )
  expect engine.send([op]) fails Refusal.conflict(op.id)
}

test "an edit from a stranger, or that names one, is refused" {
  var engine = classroom()
  op = each(ack("eve:1", 0), ack("ann:1", 0, "eve:1"), typing("ann:2", 0, "eve:1", "x"))
  expect engine.send([op]) fails Refusal.not_enrolled("eve")
}

test "typing after a deleted character works, unless the browser knew that it was deleted" {
  var engine = classroom()
  receipt = engine.receipt_for([
    typing("ann:1", 0, "", "abc"),
    deletion("ann:4", 3, "ann:2"),
    typing("bob:4", 0, "ann:2", "X"),
    typing("cy:4", 0, "ann:2", "Y", seen: "ann:4"),
    typing("cy:5", 4, "cy:4", "Y"),
    typing("ann:5", 4, "ann:2", "Z"),
    typing("cy:6", 5, "ann:3", "!"),
  ])
  expect receipt.void == [id("cy:4"), id("cy:5"), id("ann:5")]
  expect engine.document.text() == "aXc!"
}

fn Engine.keeps_after_compaction(edit self, char: Str) -> Bool {
  @compact()
  @document.deletions_of(id(char)) is not none
}

test "a purge waits for every acknowledgement, and for the edits that were made before it" {
  var engine = classroom()
  engine.send([
    typing("ann:1", 0, "", "abc"),
    deletion("ann:4", 3, "ann:2"),
    ack("bob:1", 0, "ann:4"),
  ])
  expect engine.keeps_after_compaction("ann:2")

  // Cy's acknowledgement overtakes what she typed after the b while she was offline.
  engine.send([ack("cy:5", 4, "ann:4")])
  expect engine.keeps_after_compaction("ann:2")

  engine.send([typing("cy:4", 0, "ann:2", "X")])
  expect not engine.keeps_after_compaction("ann:2")
  expect engine.document.text() == "aXc"
}

test "a purge rejoins the run that the purged characters had split" {
  var engine = classroom()
  engine.send([
    typing("ann:1", 0, "", "abc"),
    typing("bob:4", 0, "ann:1", "typo"),
    deletion("bob:8", 7, "bob:4-7"),
    ack("ann:4", 3, "bob:8"),
    ack("cy:1", 0, "bob:8"),
  ])
  engine.compact()
  expect engine.document.to_runs() == [Run { id: id("ann:1"), text: chars("abc") }]
}

test "clearing the text again and again doesn't make the snapshot outgrow the edits" {
  ops = List.filled_by(400, prev => {
    at = "ann:{prev + 1}"
    if prev % 2 == 0 { typing(at, prev, "", "x") } else { deletion(at, prev, "ann:1-{prev}") }
  })

  var engine = classroom()
  engine.send(ops)
  expect json.encode(Sealed.of(engine)).size < 3 * json.encode(ops).size
}

// The X ranks above the b, and below the Z that follows the b. If the b left no trace, it'd pass
// the Z.
test "a purged character still stops an insert that doesn't name it" {
  var engine = classroom()
  engine.send([
    typing("ann:1", 0, "", "ab"),
    typing("bob:50", 0, "ann:2", "Z"),
    deletion("ann:3", 2, "ann:2"),
    ack("bob:51", 50, "ann:3"),
    ack("cy:4", 0, "ann:3"),
  ])
  if each(false, true) { expect not engine.keeps_after_compaction("ann:2") }
  engine.send([typing("cy:5", 4, "ann:1", "X")])
  expect engine.document.text() == "aXZ"
}

test "an edit that names a character after acknowledging its deletion does the same, purged or not" {
  var engine = classroom()
  engine.send([typing("ann:1", 0, "", "abc"), deletion("ann:4", 3, "ann:2")])
  engine.send([ack("bob:1", 0, "ann:4"), ack("cy:1", 0, "ann:4")])
  if each(false, true) { expect not engine.keeps_after_compaction("ann:2") }

  engine.enroll("dee")
  late = [
    typing("bob:5", 1, "ann:2", "X"),
    typing("dee:5", 0, "ann:2", "Y", seen: "ann:4"),
    deletion("cy:5", 1, "ann:1-2"),
  ]
  expect engine.receipt_for(late) == Receipt { applied: 3, void: [id("bob:5"), id("dee:5")] }
  expect engine.document.text() == "c"
}

test "a newcomer's insert stands, whether a deletion arrived before it enrolled or after" {
  var engine = Engine()
  engine.enroll("ann")
  ops = [typing("ann:1", 0, "", "abc"), deletion("ann:4", 3, "ann:3")]
  early = each(0..=2)
  engine.send(ops[..early])
  engine.enroll("cy")
  engine.compact()
  engine.send(ops[early..] + [typing("cy:4", 0, "ann:3", "my work", seen: each("", "ann:3"))])
  expect engine.document.text() == "abmy work"
}

test "an insert after what was purged before its browser enrolled is refused, and can be redone" {
  var engine = Engine()
  engine.enroll("ann")
  engine.send([typing("ann:1", 0, "", "abc"), deletion("ann:4", 3, "ann:3")])
  engine.compact()
  engine.enroll("cy")
  engine.compact()
  late = typing("cy:4", each(0, 1), "ann:3", "my work")  // With a prev of 1, it would be held.
  expect engine.send([late]) fails Refusal.gone(late.id, id("ann:3"))

  engine.send([typing("cy:4", 0, "ann:2", "my work")])
  expect engine.document.text() == "abmy work"
}

test "a newcomer's insert after an ack is void, whichever of the two arrives first" {
  var engine = Engine()
  engine.enroll("ann")
  engine.send([typing("ann:1", 0, "", "abc")])
  engine.compact()
  engine.enroll("cy")
  ops = [typing("cy:5", 0, "ann:4", "X"), ack("ann:4", 3)]
  engine.send(if each(false, true) { ops.reversed() } else { ops })
  engine.send([typing("cy:6", 5, "ann:3", "my work")])
  expect engine.document.text() == "abcmy work"
}

test "a newcomer's void insert is still accepted if there has been a compaction since it came" {
  var engine = Engine()
  engine.enroll("ann")
  engine.send([typing("ann:1", 0, "", "abc"), deletion("ann:4", 3, "ann:3")])
  engine.compact()
  engine.enroll("cy")
  engine.send([deletion("cy:3", 0, "ann:2"), ack("ann:5", 4, "cy:3")])
  if each(false, true) { engine.compact() }
  expect engine.receipt_for([typing("cy:4", 3, "ann:2", "X")]).void == [id("cy:4")]

  engine.send([ack("cy:5", 4, "ann:4")])
  expect not engine.keeps_after_compaction("ann:2")
}

test "a returning browser gets what it lacks in causal order, without its own or held edits" {
  var engine = classroom()
  ops = [
    typing("bob:1", 0, "", "a"),
    typing("ann:2", 0, "bob:1", "b"),
    deletion("bob:3", 1, "ann:2"),
  ]
  engine.send(ops.reversed() + [typing("cy:1", 0, "", "mine"), typing("ann:9", 8, "", "held")])
  engine.compact()
  expect engine.lacking("cy", []) is some(all) and all == ops
  expect engine.lacking("cy", [id("bob:1")]) is some(rest) and rest == ops[1..]
  expect engine.lacking("eve", []) fails Refusal.not_enrolled("eve")
}

test "a delete is sent after the ID that its range ends on, even if that isn't a character's" {
  var engine = classroom()
  (typed, erased) = (typing("ann:1", 0, "", "abc"), deletion("bob:5", 0, "ann:3-4"))
  retyped = typing("bob:6", 5, "ann:2", "C")

  // ann:4 is an ack that's joined to the next, a void insert, or a tick that Ann skipped.
  (later, sent_as) = each(
    ([ack("ann:4", 3), ack("ann:9", 4)], ack("ann:9", 3)),
    ([typing("ann:4", 3, "cy:1", "voi"), typing("ann:7", 6, "ann:6", "ded")], ack("ann:9", 3)),
    ([typing("ann:8", 3, "", "x"), typing("ann:9", 8, "ann:8", "y")], typing("ann:8", 3, "", "xy")),
  )
  engine.send([ack("cy:1", 0), typed, later[0], erased, retyped, later[1]])
  if each(false, true) { engine.compact() }
  expect engine.lacking("cy", []) is some(ops) and ops == [typed, sent_as, erased, retyped]
}

test "a newcomer has to acknowledge the last keystroke of a purged run before more is purged" {
  var engine = Engine()
  engine.enroll("ann")
  (first, second) = each(("ann:1", "ann:2"), ("ann:2", "ann:1"))
  engine.send([
    typing("ann:1", 0, "", "abc"),
    deletion("ann:4", 3, first),
    deletion("ann:5", 4, second),
  ])
  engine.compact()
  engine.enroll("cy")
  engine.send([deletion("cy:4", 0, "ann:3", seen: "ann:4"), ack("ann:6", 5, "cy:4")])
  expect engine.keeps_after_compaction("ann:3")

  engine.send([ack("cy:5", 4, "ann:5")])
  expect not engine.keeps_after_compaction("ann:3")
}

test "an erase waits for both of its ends, and counts as one edit" {
  var engine = classroom()
  (from, to) = each(("ann:2", "ann:4"), ("ann:4", "ann:2"))
  engine.send([typing("ann:1", 0, "", "abc"), erasure("bob:5", 0, from, to)])
  expect engine.held.size() == 1 and engine.document.text() == "abc"
  expect engine.receipt_for([typing("ann:4", 3, "ann:3", "de")]) == Receipt { applied: 2 }
  expect engine.document.text() == "ae"
  expect engine.send([erasure("cy:3", 0, "eve:1", "eve:2")]) fails Refusal.not_enrolled("eve")
}

test "a seen inside an erase covers just the keystrokes up to there" {
  var engine = classroom()
  (from, to) = each(("ann:2", "ann:4"), ("ann:4", "ann:2"))
  engine.send([typing("ann:1", 0, "", "abcd"), erasure("ann:5", 4, from, to)])
  engine.send([ack("bob:1", 0, "ann:7"), ack("cy:1", 0, "ann:6")])
  if each(false, true) {
    expect engine.keeps_after_compaction(to) and not engine.keeps_after_compaction("ann:3")
  }

  late = [typing("cy:5", 1, "ann:3", "X"), typing("cy:6", 5, to, "Y")]
  expect engine.receipt_for(late).void == [id("cy:5")] and engine.document.text() == "aY"
}

test "an erase may cover any number of ticks that aren't characters" {
  var engine = classroom()
  far = 1 << 51
  engine.send([typing("ann:1", 0, "", "abc"), ack("ann:{far}", 3)])
  engine.send([erasure("bob:{far + 1}", 0, "ann:{far}", "ann:2")])
  expect engine.document.to_runs()[1]
    == Run { id: id("ann:2"), text: chars("bc"), deleted_by: [id("bob:{2 * far - 1}")], step: -1 }
}

test "each new stretch of an edit counts as an edit, around what's applied or held" {
  var engine = classroom()
  engine.send([typing("ann:1", 0, "", "ab"), typing("ann:5", 4, "ann:4", "ef")])
  whole = typing("ann:1", 0, "", "abcdefg")
  expect engine.receipt_for([whole]) == Receipt { applied: 3 }
  expect engine.receipt_for([whole]) == Receipt { duplicates: 1 }

  engine.send([erasure("bob:10", 9, "ann:5", "ann:4"), deletion("bob:12", 11, "ann:3")])
  again = [deletion("bob:11", 10, "ann:4"), erasure("bob:11", 10, "ann:4", "ann:3")]
  expect engine.receipt_for(again) == Receipt { duplicates: 2 }
  expect engine.receipt_for([erasure("bob:9", 8, "ann:6", "ann:2")]) == Receipt {}
  expect engine.held.size() == 4 and engine.document.text() == "abcdefg"
  expect engine.receipt_for([erasure("bob:8", 0, "ann:7", "ann:5")]) == Receipt { applied: 5 }
  expect engine.document.text() == "a"
}

test "one keystroke that differs is a conflict, whether the stored one is applied or held" {
  var engine = classroom()
  if each(false, true) { engine.send([typing("ann:1", 0, "", "abcdef")]) }
  engine.send([
    ack("bob:2", 0),
    erasure("bob:9", 2, "ann:5", "ann:4"),
    deletion("bob:11", 10, "ann:2-3"),
  ])
  op = each(
    erasure("bob:9", 2, "ann:5", "ann:6"),
    erasure("bob:9", 2, "ann:5", "ann:1"),
    erasure("bob:8", 2, "ann:6", "ann:4"),
    erasure("bob:9", 0, "ann:5", "ann:4"),
    erasure("bob:12", 10, "ann:2", "ann:1"),
    deletion("bob:10", 9, "ann:5"),
    deletion("bob:10", 2, "ann:4"),
    deletion("bob:9", 2, "ann:4-5"),
    typing("bob:10", 9, "ann:4", "xyz"),
    ack("bob:10", 9),
  )
  expect engine.send([op]) fails Refusal.conflict(op.id)
}

test "new keystrokes aren't taken from an edit that has the wrong prev" {
  var engine = classroom()
  if each(false, true) { engine.send([ack("ann:2", 0)]) }
  engine.send([typing("ann:5", 2, "", "ab")])
  expect engine.send([typing("ann:5", each(1, 3), "", "abc")]) fails Refusal.conflict(id("ann:5"))
}

test "seen is never compared, and counts only if the first keystroke is new" {
  var engine = classroom()
  engine.send([typing("ann:2", 1, "ann:1", "b"), ack("bob:2", 1)])
  again = [typing("ann:2", 1, "ann:1", "b", seen: "cy:9"), ack("bob:2", 1, "cy:9")]
  expect engine.receipt_for(again) == Receipt { duplicates: 2 }

  expect engine.receipt_for([typing("ann:1", 0, "", "abc", seen: "cy:1")]) == Receipt {}
  expect engine.receipt_for([ack("cy:1", 0)]) == Receipt { applied: 4 }
  expect engine.receipt_for([typing("ann:1", 0, "", "abcd", seen: "cy:9")])
    == Receipt { applied: 1 }
  expect engine.roster.has_acked("ann", id("cy:1"))
    and not engine.roster.has_acked("ann", id("cy:2"))
}

test "forgotten keystrokes are compared with the characters, and taken to agree once those are purged" {
  var engine = classroom()
  engine.send([typing("ann:1", 0, "", "abc"), ack("bob:1", 0, "ann:2"), ack("cy:1", 0, "ann:3")])
  engine.compact()
  for text in ["abCd", "ABcd"] {
    expect engine.send([typing("ann:1", 0, "", text)]) fails Refusal.conflict(id("ann:1"))
  }

  engine.send([deletion("bob:3", 1, "ann:1-2")])
  for name in ["ann", "cy"] { engine.acknowledge(name, [id("bob:3")]) }
  expect engine.send([typing("ann:1", 0, "", "ABcd")]) fails Refusal.conflict(id("ann:1"))

  engine.compact()
  expect engine.receipt_for([typing("ann:1", 0, "", "ABcd")]) == Receipt { applied: 1 }
  expect engine.document.text() == "cd"
}

test "an edit is compared with each character at its ticks, however far in, and with no other" {
  var engine = classroom()
  far = 1 << 51
  engine.send([
    ack("bob:{far}", 0),
    ack("ann:{far + 1}", 0),
    typing("ann:{far + 5}", far + 1, "", "a"),
  ])
  for name in ["bob", "cy"] { engine.acknowledge(name, [id("ann:{far + 5}")]) }
  engine.compact()
  reused =
    each(erasure("ann:{far + 1}", 0, "bob:1", "bob:{far}"), typing("ann:{far + 4}", 0, "", "ab"))
  expect engine.send([reused]) fails Refusal.conflict(reused.id)
  expect engine.receipt_for([ack("ann:{far + 1}", 0), ack("bob:{far}", 0)])
    == Receipt { duplicates: 2 }
}

test "more of a void insert is void, and a retired browser can't add to one of its edits" {
  var engine = classroom()
  engine.send([ack("bob:1", 0), typing("ann:2", 0, "bob:1", "ab")])
  expect engine.receipt_for([typing("ann:2", 0, "bob:1", "abc")]).void == [id("ann:4")]
  engine.retire("ann", drop_held: false)
  expect engine.send([typing("ann:2", 0, "bob:1", "abcd")]) fails Refusal.retired("ann")
}

// Ann has typed "abc" and deleted the b, and only Cy has yet to acknowledge that.
fn waiting_for_cy() -> Engine {
  var engine = classroom()
  engine.send([typing("ann:1", 0, "", "abc"), deletion("ann:4", 3, "ann:2")])
  engine.acknowledge("bob", [id("ann:4")])
  engine
}

test "a browser can acknowledge without an edit, and can't take that back" {
  var engine = waiting_for_cy()
  engine.acknowledge("cy", [id("ann:3")])
  expect engine.keeps_after_compaction("ann:2")

  engine.acknowledge("cy", [id("ann:4"), id("ann:1")])
  engine.acknowledge("cy", [id("ann:2")])
  expect engine.roster.applied.latest() == [id("ann:4")] and engine.lacking("cy", []) is some([])
  if each(false, true) { expect not engine.keeps_after_compaction("ann:2") }
  expect engine.receipt_for([typing("cy:4", 0, "ann:2", "X")]).void == [id("cy:4")]
}

test "a stranger's ID or a held edit can't be acknowledged, but a retired browser's edit can" {
  var engine = waiting_for_cy()
  engine.send([ack("bob:2", 1)])
  engine.retire("ann", drop_held: false)
  expect engine.acknowledge("cy", [id("ann:4"), id("eve:1")]) fails Refusal.acks_stranger(
    id("eve:1")
  )
  ahead = id(each("ann:5", "bob:2"))
  expect engine.acknowledge("cy", [id("ann:4"), ahead]) fails Refusal.acks_unapplied(ahead)
  expect engine.acknowledge("ann", []) fails Refusal.retired("ann")
  expect engine.keeps_after_compaction("ann:2")

  engine.acknowledge("cy", [id("ann:4")])
  expect not engine.keeps_after_compaction("ann:2")
}

test "an acknowledgement that overtakes its browser's typing neither purges nor voids it" {
  var engine = waiting_for_cy()
  engine.acknowledge("cy", [id("ann:4"), id("cy:4")])
  expect engine.lacking("cy", []) is some([])
  if each(false, true) { expect engine.keeps_after_compaction("ann:2") }

  typed = each("X", "XY")
  expect engine.receipt_for([typing("cy:4", 0, "ann:2", typed)]) == Receipt { applied: 1 }
  expect not engine.keeps_after_compaction("ann:2") and engine.document.text() == "a{typed}c"
}

test "an acknowledgement also waits for edits that are held, or that an earlier one named" {
  var engine = waiting_for_cy()
  typed = typing("cy:4", 1, "ann:2", "X")
  if each(false, true) { engine.send([typed]) } else { engine.acknowledge("cy", [typed.id]) }
  engine.acknowledge("cy", [id("ann:4"), id("cy:1")].first_items(each(1, 2)))
  expect engine.keeps_after_compaction("ann:2")

  engine.send([ack("cy:1", 0), typed])
  expect not engine.keeps_after_compaction("ann:2") and engine.document.text() == "aXc"
}

test "an acknowledgement doesn't wait for the edits that a later one names" {
  var engine = waiting_for_cy()
  engine.send([deletion("ann:5", 4, "ann:3")])
  engine.acknowledge("cy", [id("ann:4"), id("cy:4")])
  engine.acknowledge("cy", [id("ann:5"), id("cy:6")])
  ops = [
    typing("cy:4", 0, "ann:2", "X"),
    typing("cy:5", 4, "ann:2", "Y"),
    typing("cy:6", 5, "ann:3", "Z"),
  ]
  expect engine.receipt_for(if each(false, true) { ops.reversed() } else { ops }).void
    == [id("cy:5")]
  expect engine.document.text() == "aXZ"
}

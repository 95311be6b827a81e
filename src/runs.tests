import ./document { Document }
import ./samples { ack, chars, id, span }

// Ann's "abc…", a run to a character. Each word has one character's deletions, or is "-" for none.
fn singles(deletions: Str) -> List<Run> {
  words = deletions.words().list()
  List.filled_by(words.size, at => Run {
    id: id("ann:{at + 1}"),
    text: chars("abcdefgh"[at..at + 1]),
    deleted_by: words[at].split(',').filter(word => word != "-").map(id),
  })
}

fn outline(all: [Run]) -> Text { all.map(run => "{run.text}/{run.step}").join(" ") }

test "characters share a run if one browser deleted them at steady ticks, and earlier runs come first" {
  (deletions, expected) = each(
    ("bob:9 bob:8 bob:7 - -", "abc/-1 de/0"),
    ("bob:7 bob:8 bob:9 bob:8 bob:7", "abc/1 de/-1"),
    ("bob:7 bob:8 bob:8 bob:8", "ab/1 cd/0"),
    ("bob:7 bob:8 bob:8 bob:9", "ab/1 cd/1"),
    ("bob:8 bob:8 bob:9", "ab/0 c/0"),
    ("bob:7 bob:8 bob:7", "ab/1 c/0"),
    ("bob:7 bob:9 cy:10 -", "a/0 b/0 c/0 d/0"),
    ("bob:7,cy:7 bob:8,cy:8 bob:9", "a/0 b/0 c/0"),
  )
  expect outline(pack(singles(deletions))) == expected
}

test "a step is written right after deleted_by, and a character with a lower rank begins a run" {
  var all = singles("bob:9 bob:8 bob:7")
  all[1].ranks_as = id("al:1")
  expect json.encode(pack(all))
    == `[{"id":"ann:1","text":"a","deleted_by":["bob:9"]},`
      + `{"id":"ann:2","text":"bc","deleted_by":["bob:8"],"step":-1,"ranks_as":"al:1"}]`
}

test "packing doesn't depend on where the runs were cut before" {
  all = singles(List.filled_by(5, _ => "bob:{each(6..10)}").join(" "))
  for cut in 0..all.size {
    expect pack(pack(all[..cut]) + pack(all[cut..])) == pack(all)
  }
}

test "a purge takes just the characters whose own deletions are settled" {
  (deletions, seen, expected) = each(
    ("bob:7 bob:8 bob:9", "bob:6", "abc/1"),
    ("bob:7 bob:8 bob:9", "bob:7", "bc/1"),
    ("bob:7 bob:8 bob:9", "bob:8", "c/0"),
    ("bob:7 bob:8 bob:9", "bob:9", ""),
    ("bob:9 bob:8 bob:7", "bob:6", "abc/-1"),
    ("bob:9 bob:8 bob:7", "bob:7", "ab/-1"),
    ("bob:9 bob:8 bob:7", "bob:8", "a/0"),
    ("bob:9 bob:8 bob:7", "bob:9", ""),
  )
  var roster = Roster()
  for name in ["bob", "cy"] { roster.enroll(name) }
  roster.record(ack("bob:9", 0))
  roster.record(ack("cy:1", 0, seen))
  expect outline(purge(cut_at_settled(pack(singles(deletions)), roster), roster)) == expected
}

test "each character of a run keeps its own deletion when it's deleted again" {
  var text = Document.of(pack(singles("bob:9 bob:8 bob:7 bob:6 bob:5")))
  text.delete(span("ann:1-5"), id("bob:10"))
  text.delete(span("ann:2-3"), id("cy:7"))
  expect text.to_runs() == pack(singles("bob:9 cy:7,bob:8 bob:7,cy:7 bob:6 bob:5"))
  expect text.deletions_of(id("ann:5")) is some([only]) and only == id("bob:5")
}

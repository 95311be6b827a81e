import ./edits { Delete, Edit, Insert }
import ./model { Replica }
import ./samples { chars, id, span }

fn hello() -> Document { Document.of([Run { id: id("ann:1"), text: chars("hello") }]) }

test "keystrokes are packed into runs, even while two people type at once" {
  var document = hello()
  document.insert(id("ann:6"), id("ann:5"), chars("!"))
  document.insert(id("bob:6"), none, chars("o"))
  document.insert(id("ann:7"), id("ann:6"), chars("?"))
  document.insert(id("bob:7"), id("bob:6"), chars("h"))
  expect document.to_runs()
    == [Run { id: id("bob:6"), text: chars("oh") }, Run { id: id("ann:1"), text: chars("hello!?") }]
}

test "words that are typed at the same place aren't mixed, and the name breaks a tie" {
  var document = hello()
  for name in each(["bob", "cy"], ["cy", "bob"]) {
    document.insert(id("{name}:6"), id("ann:2"), chars("<{name}>"))
  }

  expect document.text() == "he<cy><bob>llo"
}

test "a deletion takes just the characters that it names, and each deleter is remembered" {
  var document = hello()
  document.insert(id("bob:6"), id("ann:3"), chars("X"))
  document.delete(span("ann:2-4"), id("cy:9"))
  document.delete(span("ann:2-3"), id("cy:9"))
  document.delete(span("ann:4"), id("bob:7"))
  expect document.text() == "hXo"
  expect document.deletions_of(id("ann:1")) is some([])
  expect document.deletions_of(id("ann:3")) is some([only]) and only == id("cy:9")
  expect document.deletions_of(id("ann:4")) is some(both) and both == [id("bob:7"), id("cy:9")]
  expect document.deletions_of(id("ann:6")) is none and document.deletions_of(id("bob:1")) is none
}

type Who = ann | bob | cy
type Few = Int where 0 <= it <= 3
type Action = write(who: Who, place: u8, more: Few) | erase(place: u8, more: Few) | reload

test "a document agrees with a plain tree" (steps: List<Action>) {
  var document = Document.of([]), replica = Replica {}, clocks = [0; 3]
  for step in steps {
    match step {
      :write(who, place, more) => {
        count = replica.letters.size
        after = replica.letters.get(Int(place) % (count + 1))?.id
        first = id("{who}:{max(clocks[Int(who)], after?.tick else 0) + 1}")
        text = Chars { list: "{count}é..".char_list().first_items(more + 1) }
        prev = replace(edit clocks[Int(who)], first.tick + more)
        document.insert(first, after, text)
        replica.apply(Edit(first, prev, :insert(Insert { after, text })))
      }
      :erase(place, more) => {
        first = replica.letters.get(Int(place) % (replica.letters.size + 1))?.id else continue
        erased = Span { first, through: first.tick + more }
        document.delete(erased, id("dee:999999"))
        replica.apply(Edit(id("dee:999999"), 0, :delete(Delete { chars: [erased] })))
      }
      :reload => document = Document.of(document.to_runs())
    }
  }

  expect document.text() == replica.text()
}

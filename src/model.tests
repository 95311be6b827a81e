// A slow and obvious replica, to compare the engine with. It's a tree of single characters, which
// packs nothing and never forgets one. It shares only the types of edits with the real code.
import ./edits { Chars, Change, Delete, Edit, Erase, Insert }
import ./ids { Id, Span }

pub data Letter { id: Id, after: Id?, char: Char, deleted_by: List<Id> = [] }
pub data Replica { letters: List<Letter> = [] }

// The edits of one tick each that an edit stands for. The first has its `seen`.
pub fn keystrokes(op: Edit) -> List<Edit> {
  var changes = List<Change>()
  match op.body.value {
    :insert(insert) => for at, char in insert.text.list {
      after = if at == 0 { insert.after } else { Id { ..op.id, tick: op.id.tick + at - 1 } }
      changes.push(:insert(Insert { after, text: Chars { list: [char] } }))
    }
    :erase(erase) => {
      for tick in min(erase.from.tick, erase.to.tick)..=max(erase.from.tick, erase.to.tick) {
        changes.push(:delete(Delete {
          chars: [Span { first: Id { ..erase.from, tick }, through: tick }],
        }))
      }

      if erase.to.tick < erase.from.tick { changes.reverse() }
    }
    :delete(_) | :ack => return [op]
  }

  List.filled_by(changes.size, at => {
    if at == 0 { return Edit(op.id, op.prev, changes[0], op.seen) }
    Edit(Id { ..op.id, tick: op.id.tick + at }, op.id.tick + at - 1, changes[at])
  })
}

// The one valid edit that stands for these keystrokes, if there is one.
pub fn joined(keys: [Edit]) -> Edit? {
  (first, last) = (keys[0], keys[keys.size - 1])
  if keys.size == 1 { return first }
  change: Change = match (first.body.value, last.body.value) {
    (:insert(insert), _) => {
      list =
        keys.filter_map(key => if key.body.value is :insert(one) { one.text.list[0] } else { none })
      :insert(Insert { after: insert.after, text: Chars { list } })
    }
    (:delete(Delete { chars: [start] }), :delete(Delete { chars: [end] })) => {
      (from, to) = (start.first, end.first)
      if from == to or from.browser != to.browser or to.tick >= first.id.tick { return none }
      if to.browser == first.id.browser and to.tick > first.prev { return none }
      :erase(Erase { from, to })
    }
    else => return none
  }

  op = Edit(first.id, first.prev, change, first.seen)
  if keystrokes(op) == keys { op } else { none }
}

// Joins one browser's keystrokes into edits that are each as long as they can be.
pub fn packed(keys: [Edit]) -> List<Edit> {
  if keys.is_empty() { return [] }
  var count = 1, op = copy keys[0]
  while count < keys.size and joined(keys[..count + 1]) is some(longer) {
    op = longer
    count += 1
  }

  [op] + packed(keys[count..])
}

pub fn Replica.apply(edit self, op: Edit) {
  match op.body.value {
    :insert(insert) => {
      var after = insert.after
      for offset, char in insert.text.list {
        id = Id { tick: op.id.tick + offset, browser: op.id.browser }
        @letters.push(Letter { id, after, char })
        after = id
      }
    }
    :delete(delete) => for edit letter in @letters {
      is_named = delete.chars.any(span => {
        span.first.browser == letter.id.browser
          and span.first.tick <= letter.id.tick <= span.through
      })

      if is_named { letter.deleted_by.push(op.id) }
    }
    :erase(_) => for keystroke in keystrokes(op) { @apply(keystroke) }
    :ack => {}
  }
}

// All that follows a character, directly or not, in the text's order.
pub fn Replica.following(self, after: Id?) -> List<Letter> {
  @letters
    .filter(letter => letter.after == after)
    .sorted_by(letter => (letter.id.tick, letter.id.browser[..]))
    .reversed()
    .flat_map(letter => [letter] + @following(letter.id))
}

pub fn Replica.visible(self) -> List<Letter> {
  @following(none).filter(letter => letter.deleted_by.is_empty())
}

pub fn Replica.text(self) -> Text { @visible().map(letter => "{letter.char}").join("") }

// A slow and obvious model, to compare the engine with. It's written from the rules in README.md
// and NOTES.md, and shares only the types of edits with the real code.
import ./edits { Chars, Change, Delete, Edit, Erase, Insert }
import ./ids { Id, Name, Span }

fn last_tick(op: Edit) -> Int {
  match op.body.value {
    :insert(insert) => op.id.tick + insert.text.list.size - 1
    :erase(erase) => op.id.tick + (erase.from.tick - erase.to.tick).abs()
    :delete(_) | :ack => op.id.tick
  }
}

// The edits of one tick each that an edit stands for. The first has its `seen`.
pub fn keystrokes(op: Edit) -> List<Edit> {
  var changes = List<Change>()
  match op.body.value {
    :insert(insert) => for at, char in insert.text.list {
      after = if at == 0 { insert.after } else { Id { ..op.id, tick: op.id.tick + at - 1 } }
      changes.push(:insert(Insert { after, text: Chars { list: [char] } }))
    }
    :erase(erase) => {
      for tick in min(erase.from.tick, erase.to.tick)..=max(erase.from.tick, erase.to.tick) {
        changes.push(:delete(Delete {
          chars: [Span { first: Id { ..erase.from, tick }, through: tick }],
        }))
      }

      if erase.to.tick < erase.from.tick { changes.reverse() }
    }
    :delete(_) | :ack => return [op]
  }

  List.filled_by(changes.size, at => {
    if at == 0 { return Edit(op.id, op.prev, changes[0], op.seen) }
    Edit(Id { ..op.id, tick: op.id.tick + at }, op.id.tick + at - 1, changes[at])
  })
}

// The one valid edit that stands for these keystrokes, if there is one.
pub fn joined(keys: [Edit]) -> Edit? {
  (first, last) = (keys[0], keys[keys.size - 1])
  if keys.size == 1 { return first }
  change: Change = match (first.body.value, last.body.value) {
    (:insert(insert), _) => {
      list =
        keys.filter_map(key => if key.body.value is :insert(one) { one.text.list[0] } else { none })
      :insert(Insert { after: insert.after, text: Chars { list } })
    }
    (:delete(Delete { chars: [start] }), :delete(Delete { chars: [end] })) => {
      (from, to) = (start.first, end.first)
      if from == to or from.browser != to.browser or to.tick >= first.id.tick { return none }
      if to.browser == first.id.browser and to.tick > first.prev { return none }
      :erase(Erase { from, to })
    }
    else => return none
  }

  op = Edit(first.id, first.prev, change, first.seen)
  if keystrokes(op) == keys { op } else { none }
}

// Joins one browser's keystrokes into edits that are each as long as they can be.
pub fn packed(keys: [Edit]) -> List<Edit> {
  if keys.is_empty() { return [] }
  var count = 1, op = copy keys[0]
  while count < keys.size and joined(keys[..count + 1]) is some(longer) {
    op = longer
    count += 1
  }

  [op] + packed(keys[count..])
}

pub data Letter { id: Id, after: Id?, char: Char, deleted_by: List<Id> = [] }

// A tree of single characters, which packs nothing and never forgets one.
pub data Replica { letters: List<Letter> = [] }

pub fn Replica.apply(edit self, op: Edit) {
  match op.body.value {
    :insert(insert) => {
      var after = insert.after
      for offset, char in insert.text.list {
        id = Id { tick: op.id.tick + offset, browser: op.id.browser }
        @letters.push(Letter { id, after, char })
        after = id
      }
    }
    :delete(delete) => for edit letter in @letters {
      is_named = delete.chars.any(span => {
        span.first.browser == letter.id.browser
          and span.first.tick <= letter.id.tick <= span.through
      })

      if is_named { letter.deleted_by.push(op.id) }
    }
    :erase(_) => for keystroke in keystrokes(op) { @apply(keystroke) }
    :ack => {}
  }
}

// All that follows a character, directly or not, in the text's order.
pub fn Replica.following(self, after: Id?) -> List<Letter> {
  @letters
    .filter(letter => letter.after == after)
    .sorted_by(letter => (letter.id.tick, letter.id.browser[..]))
    .reversed()
    .flat_map(letter => [letter] + @following(letter.id))
}

pub fn Replica.visible(self) -> List<Letter> {
  @following(none).filter(letter => letter.deleted_by.is_empty())
}

pub fn Replica.text(self) -> Text { @visible().map(letter => "{letter.char}").join("") }

// A `missing --ack`, which came after its browser had made edits through the tick `made`.
pub data Call { name: Name, have: List<Id>, made: Int }

// What the engine should make of the edits that have arrived. It isn't told who is enrolled, or of
// compaction, so its text can't depend on those.
pub data Model {
  applied: List<Edit> = [],
  held: List<Edit> = [],
  calls: List<Call> = [],
  replica: Replica = Replica {},
}

pub fn Model.reached(self, name: Str) -> Int {
  @applied.last_where(op => op.id.browser == name).map(last_tick) else 0
}

// A call counts only if it was made before any edit of the browser's that's later than `through`.
fn Model.has_acked(self, name: Str, id: Id, through: Int) -> Bool {
  has_called = @calls.any(call => {
    call.name == name
      and call.have.any(last => last.browser == id.browser and last.tick >= id.tick)
      and call.made <= through
  })

  id.browser == name or has_called or @applied.any(op => {
    op.id.browser == name
      and op.seen.any(seen => seen.browser == id.browser and seen.tick >= id.tick)
  })
}

pub fn Model.can_apply(self, op: Edit) -> Bool {
  has_named = match op.body.value {
    :insert(insert) => if insert.after is some(id) { id.tick <= @reached(id.browser) } else { true }
    :delete(delete) => delete.chars.all(span => span.through <= @reached(span.first.browser))
    :erase(erase) => [erase.from, erase.to].all(id => id.tick <= @reached(id.browser))
    :ack => true
  }

  has_named
    and op.prev == @reached(op.id.browser)
    and op.seen.all(id => id.tick <= @reached(id.browser))
}

fn Model.is_void(self, op: Edit) -> Bool {
  op.body.value is :insert(Insert { after: some(after), .. })
    and not @replica.letters.any(letter => {
      letter.id == after
        and not letter.deleted_by.any(deletion => @has_acked(op.id.browser, deletion, op.prev))
    })
}

pub fn Model.receive(edit self, op: Edit) {
  if not @applied.has(op) { @held.push_unique(op) }
  while @held.find_where(each => @can_apply(each)) is some(at) {
    ready = @held.remove(at)
    @applied.push(ready)
    if not @is_void(ready) { @replica.apply(ready) }
  }
}

// Returns each unbroken stretch of the edit's keystrokes that are neither applied nor held.
pub fn Model.new_stretches(self, op: Edit) -> List<Edit> {
  stored = @applied + @held
  keystrokes(op)
    .split_where(
      key => stored.any(
        each => each.id.browser == key.id.browser and each.id.tick <= key.id.tick <= last_tick(each)
      )
    )
    .filter(keys => not keys.is_empty())
    .flat_map(keys => packed(keys))
}

fn Model.is_settled(self, id: Id, enrolled: [Name]) -> Bool {
  enrolled.all(name => @has_acked(name, id, @reached(name)))
}

// The characters that compaction should have dropped, and the deletions that let it.
pub data Purged { chars: Set<Id> = Set(), deletions: Set<Id> = Set() }

pub fn Purged.compact(edit self, model: Model, enrolled: [Name]) {
  if not @deletions.all(id => model.is_settled(id, enrolled)) { return }
  for letter in model.replica.letters.filter(letter => not @chars.has(letter.id)) {
    deletion =
      letter.deleted_by.sorted().first_where(id => model.is_settled(id, enrolled)) else continue
    @chars.add(letter.id)
    @deletions.add(deletion)
  }
}

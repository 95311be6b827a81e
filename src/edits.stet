// What browsers send and receive. A browser's edits form a chain, in which each names the tick
// where the one before it ended. An acknowledgement is a link in that chain, so it can't take
// effect ahead of an edit that the browser made earlier.
import format
import json { Json }
import ./ids { Id, Span, Step, Tick, Version, max_tick }
import ./letters { Mark, mark }

// Text that's indexed by Unicode scalar value, since each of those has an ID.
pub data Chars { list: List<Char> } where not list.is_empty()

pub Chars is Shown, FromText {
  misfit = "must be text that isn't empty"

  fn text(self) -> Text {
    var text = ""
    for char in @list { text.push_char(char) }
    text
  }

  fn read(text: Str) -> Chars? {
    list = text.char_list()
    if list.is_empty() { none } else { Chars { list } }
  }
}

// The first character has the edit's ID, and follows `after`, or the start of the text if that's
// none. Each other character has the next tick, and follows the one before it.
pub data Insert { after: Id? = none, text: Chars }

pub data Delete { chars: List<Span> }

// One-character deletes at consecutive ticks. The first deletes `from`, and each next one deletes
// the ID that's a tick nearer `to`.
pub data Erase { from: Id, to: Id }
  where from.browser == to.browser and from.tick != to.tick,
    "from and to must be different IDs of one browser"

// It's -1 for Backspace, and 1 for Delete.
pub fn Erase.step(self) -> Step {
  if @from.tick < @to.tick { 1 } else { -1 }
}

pub fn Erase.span(self) -> Span {
  Span {
    first: Id { ..@from, tick: min(@from.tick, @to.tick) },
    through: max(@from.tick, @to.tick),
  }
}

pub type Change = insert(Insert) | delete(Delete) | ack | erase(Erase)

// A keystroke that's alone is a delete.
fn erasing(from: Id, to: Id) -> Change {
  if from != to { return :erase(Erase { from, to }) }
  :delete(Delete { chars: [Span { first: from, through: from.tick }] })
}

pub Change is Json { tag = :member("type") }

// Returns the first and last IDs that an erase or a one-character delete deletes.
fn Change.erased_ends(self) -> (Id, Id)? {
  match self {
    :erase(erase) => (erase.from, erase.to)
    :delete(Delete { chars: [span] }) if span.first.tick == span.through => (span.first, span.first)
    else => none
  }
}

// How many ticks the change uses up.
fn Change.ticks(self) -> Size {
  match self {
    :insert(insert) => insert.text.list.size
    :erase(erase) => (erase.to.tick - erase.from.tick).abs() + 1
    :delete(_) | :ack => 1
  }
}

// The characters that have to be there first. A span's last stands for all of it.
fn Change.named(self) -> List<Id> {
  match self {
    :insert(insert) => if insert.after is some(after) { [after] } else { [] }
    :delete(delete) => delete.chars.map(span => span.last())
    :erase(erase) => [erase.from, erase.to]
    :ack => []
  }
}

// `seen` acknowledges each ID in it, along with all that its browser did before.
pub data Edit { id: Id, prev: Tick, body: format.Flat<Change>, seen: List<Id> = [] }
  where prev < id.tick, "prev must be below the edit's tick",
    body.value is not :erase(_) or body.value.ticks() - 1 <= max_tick - id.tick,
    "the erase runs past the last tick",
    body.value.ticks() - 1 <= max_tick - id.tick, "the text runs past the last tick",
    body.value.named().all(char => char.tick < id.tick),
    "the edit's tick must be above that of each character that it names",
    (body.value.named() + seen).all(each => each.browser != id.browser or each.tick <= prev),
    "the edit names something of its own browser's that's later than prev"

pub Edit is Json { omits_defaults = true }

pub fn Edit.new(id: Id, prev: Tick, take change: Change, take seen: List<Id> = []) -> Edit {
  Edit { id, prev, body: format.Flat(change), seen }
}

pub fn Edit.change(self) -> read Change { @body.value }

// The last ID that the edit uses up. Its tick is the `prev` of the browser's next edit.
pub fn Edit.last(self) -> Id {
  claim result.browser == @id.browser
  claim result.tick
    == @id.tick + match @body.value {
      :insert(insert) => insert.text.list.size - 1
      :erase(erase) => max(erase.to.tick - erase.from.tick, erase.from.tick - erase.to.tick)
      :delete(_) | :ack => 0
    }

  @id.plus(@change().ticks() - 1)
}

// What has to be applied before this edit, besides its own browser's earlier edits.
pub fn Edit.predecessors(self) -> List<Id> {
  claim every id: Id {
    result.has(id)
      == (@seen.has(id) or match @body.value {
        :insert(insert) => insert.after == id
        :delete(delete) => any span in delete.chars {
          id.browser == span.first.browser and id.tick == span.through
        }
        :erase(erase) => id == erase.from or id == erase.to
        :ack => false
      })
  }

  @change().named() + @seen
}

// Returns true if this is its browser's next edit after `applied`, which has all its predecessors.
pub fn Edit.can_follow(self, applied: Version) -> Bool {
  @prev == applied.tick_of(@id.browser) and @predecessors().all(id => applied.has(id))
}

pub fn Edit.highest_lacking(self, applied: Version) -> Id? {
  @predecessors().filter(id => not applied.has(id)).max()
}

pub spec fn Edit.acknowledges(self, id: Id) -> Bool {
  @last().covers(id) or any seen in @seen { seen.covers(id) }
}

pub spec type Keystroke = types(char: Char, after: Mark?) | deletes(Mark)

// What the edit does at one of its browser's ticks, if that's to type or delete one character.
pub spec fn Edit.keystroke_at(self, tick: Int) -> Keystroke? {
  at = tick - @id.tick
  match @body.value {
    :insert(insert) => {
      after = if at > 0 { mark(@id).plus(at - 1) } else { insert.after.map(id => mark(id)) }
      :types(try insert.text.list.get(at), after)
    }
    :erase(erase) if 0 <= at <= erase.to.tick - erase.from.tick =>
      :deletes(mark(erase.from).plus(at))
    :erase(erase) if 0 <= at <= erase.from.tick - erase.to.tick =>
      :deletes(mark(erase.from).plus(-at))
    :delete(Delete { chars: [span] }) if at == 0 and span.first.tick == span.through =>
      :deletes(mark(span.first))
    else => none
  }
}

// Returns the edit that has just this one's ticks after `prev` and through `last`, as if it had
// been sent by itself with no `seen`. Returns none if no part of this edit lies there.
pub fn Edit.part(self, prev: Tick, last: Tick) -> Edit? {
  claim if result is some(cut) {
    cut.prev == prev
      and cut.last() == Id { ..@id, tick: last }
      and cut.seen.is_empty()
      and every tick in prev + 1..last + 1 { cut.keystroke_at(tick) == @keystroke_at(tick) }
  }

  if not (@prev <= prev < last <= @last().tick) { return none }
  if @change() is :ack { return Edit(Id { ..@id, tick: last }, prev, :ack) }
  if last < @id.tick { return none }

  skipped = max(prev + 1 - @id.tick, 0)
  if @change() is :erase(erase) {
    from = erase.from.plus(erase.step() * skipped)
    to = erase.from.plus(erase.step() * (last - @id.tick))
    return Edit(@id.plus(skipped), prev, erasing(from, to))
  }

  :insert(insert) = @change() else return Edit(@id, prev, @change())
  after = if skipped == 0 { insert.after } else { @id.plus(skipped - 1) }
  text = Chars { list: insert.text.list[skipped..last - @id.tick + 1] }
  Edit(@id.plus(skipped), prev, :insert(Insert { after, text }))
}

// Returns that part, with the edit's `seen` if it has the first keystroke.
pub fn Edit.stretch(self, prev: Tick, last: Tick) -> Edit? {
  claim if result is some(stretch) { stretch.is_part_of(self) }

  var stretch = try @part(prev, last)
  if stretch.id == @id { stretch.seen = @seen }
  stretch
}

pub spec fn Edit.is_part_of(self, whole: Edit) -> Bool {
  @id.browser == whole.id.browser
    and whole.prev <= @prev
    and @last().tick <= whole.last().tick
    and @seen == (if @id == whole.id { whole.seen } else { [] })
    and every tick in @prev + 1..@last().tick + 1 {
      @keystroke_at(tick) == whole.keystroke_at(tick)
    }
}

// Returns the keystrokes of a waiting erase that could follow `applied` without the rest.
pub fn Edit.ready_start(self, applied: Version) -> Edit? {
  :erase(erase) = @change() else return none
  if not applied.has(erase.from) { return none }
  @part(@prev, @id.tick + applied.tick_of(erase.from.browser) - erase.from.tick)
}

// Returns true if the edit's place in its chain begins at this tick, or one of its keystrokes has
// it.
pub fn Edit.can_cut_at(self, tick: Tick) -> Bool {
  tick == @prev or @id.tick <= tick <= @last().tick
}

// Returns true if two edits that overlap in a chain have the same keystrokes there, `seen` aside.
pub fn Edit.agrees_with(self, other: Edit) -> Bool {
  claim if result {
    every tick in max(@prev, other.prev) + 1..min(@last().tick, other.last().tick) + 1 {
      @keystroke_at(tick) == other.keystroke_at(tick)
    }
  }

  (prev, last) = (max(@prev, other.prev), min(@last().tick, other.last().tick))
  [prev, last].all(tick => @can_cut_at(tick) and other.can_cut_at(tick))
    and @part(prev, last) == other.part(prev, last)
}

// Makes this edit stand for as much as it can of the next in its chain too. Returns what's left of
// that one, without its `seen`.
// allow(slow-guard): the checks loop over the few IDs that the edit names, and not over its text.
pub fn Edit.absorb(edit self, next: Edit) -> Edit? {
  // No keystroke is lost, changed or made up.
  claim if next.id.browser == (old @id).browser and next.prev == (old self).last().tick {
    every tick: Int {
      (@keystroke_at(tick) else result?.keystroke_at(tick))
        == ((old self).keystroke_at(tick) else next.keystroke_at(tick))
    }
  }

  last = @last()
  match next.change() {
    :ack => if @change() is :ack { @id = next.id }
    :insert(more) => if more.after == last and next.id.continues(last, 1) {
      if edit @body.value is :insert(insert) { insert.text.list.extend(more.text.list) }
    }
    :delete(_) | :erase(_) => if @erase_into(next) is some(erase) { @body.value = :erase(erase) }
  }

  next.part(@last().tick, next.last().tick)
}

// Returns the longest valid erase that stands for this edit and the start of the next.
fn Edit.erase_into(self, next: Edit) -> Erase? {
  if not next.id.continues(@last(), 1) { return none }
  (from, to) = try @change().erased_ends()
  (next_from, next_to) = try next.change().erased_ends()
  step = next_from.tick - to.tick
  if next_from.browser != to.browser or step.abs() != 1 { return none }
  if (to.tick - from.tick).sign() == -step { return none }

  farthest = if (next_to.tick - next_from.tick).sign() == step { next_to } else { next_from }
  highest_named = if to.browser == @id.browser { @prev } else { @id.tick - 1 }
  end = Id { ..to, tick: min(farthest.tick, highest_named) }
  if end == to { none } else { Erase { from, to: end } }
}

// The text as a plain list of characters, with no runs or links. None of this is built. It's what
// the claims on runs, the document and the engine say that they do.
part proofs/letters

import ./edits { Edit, Erase }
import ./ids { Id, Name, Span, Step, Version, max_tick }
import ./roster { Roster }

// An ID whose tick has no limit, so that a proof can count on from it.
pub spec data Mark { tick: Int, browser: Name }

pub spec fn mark(id: Id) -> Mark { Mark { tick: id.tick, browser: id.browser } }

pub spec fn Mark.plus(self, ticks: Int) -> Mark { Mark { ..self, tick: @tick + ticks } }

pub spec fn Mark.is_below(self, other: Mark) -> Bool {
  @tick < other.tick or (@tick == other.tick and @browser < other.browser)
}

pub spec data Letter { id: Mark, char: Char, deleted_by: List<Id>, rank: Mark }

pub spec fn ticks_in(step: Step, count: Int) -> Int {
  if step > 0 { count } else if step < 0 { -count } else { 0 }
}

// The ID that's `count` steps on. Code that went past the first or last tick would panic.
pub spec fn stepped(id: Id, step: Step, count: Int) -> Id {
  tick = id.tick + ticks_in(step, count)
  Id { ..id, tick: if 0 <= tick <= max_tick { tick } else { 0 } }
}

pub spec fn can_step(deleted_by: [Id], step: Step, count: Int) -> Bool {
  every id in deleted_by { 0 <= id.tick + ticks_in(step, count) <= max_tick }
}

pub spec fn all_stepped(deleted_by: List<Id>, step: Step, count: Int) -> List<Id> {
  if step == 0 or count == 0 { deleted_by } else { deleted_by.map(id => stepped(id, step, count)) }
}

// Characters with consecutive IDs from `id` on. Each but the first ranks as its own ID, and was
// deleted a step after the one before it.
pub spec fn spelled(
  id: Id,
  chars: [Char],
  deleted_by: List<Id>,
  step: Step,
  rank: Id,
) -> List<Letter> {
  range_list(0, chars.size).map(at => Letter {
    id: mark(id).plus(at),
    char: chars[at],
    deleted_by: all_stepped(deleted_by, step, at),
    rank: if at == 0 { mark(rank) } else { mark(id).plus(at) },
  })
}

pub spec fn utf8(chars: [Char]) -> [u8] { chars.flat_map(char => "{char}".bytes) }

// The text that a reader sees.
pub spec fn visible(text: [Letter]) -> [u8] {
  text.flat_map(letter => if letter.deleted_by.is_empty() { "{letter.char}".bytes } else { [] })
}

pub spec fn has_unique_ids(text: [Letter]) -> Bool {
  every j in 0..text.size {
    every i in 0..j { text[i].id != text[j].id }
  }
}

pub spec fn is_within(text: [Letter], applied: Version) -> Bool {
  every letter in text { letter.id.tick <= applied.tick_of(letter.id.browser) }
}

pub spec fn find(text: [Letter], char: Id) -> Letter? {
  text.first_where(letter => letter.id == mark(char))
}

// One of the edit's keystrokes has this character's ID, and does anything but type it.
pub spec fn Letter.is_contradicted_by(self, op: Edit) -> Bool {
  @id.browser == op.id.browser
    and op.id.tick <= @id.tick <= op.last().tick
    and not (op.keystroke_at(@id.tick) is some(:types(char, _)) and char == @char)
}

// The rule for inserts: start after `after`, pass all that ranks above `id`, and put `chars` there.
pub spec fn inserted(text: [Letter], id: Id, after: Id?, chars: [Char]) -> List<Letter> {
  letter = text.first() else return spelled(id, chars, [], 0, id)
  if after is none and not mark(id).is_below(letter.rank) {
    return spelled(id, chars, [], 0, id) + text
  }

  sought = if after is some(char) and letter.id != mark(char) { after } else { none }
  [letter] + inserted(text[1..], id, sought, chars)
}

pub spec fn Mark.is_in(self, span: Span) -> Bool {
  @browser == span.first.browser and span.first.tick <= @tick <= span.through
}

// The span's first character gains this deletion, and each next gains the one that's a step on.
// Nothing else changes.
pub spec fn deleted(text: [Letter], span: Span, deletion: Id, step: Step) -> List<Letter> {
  text.map(letter => if letter.id.is_in(span) {
    letter.deleted(stepped(deletion, step, letter.id.tick - span.first.tick))
  } else {
    letter
  })
}

// Each character between `from` and `to` gains a deletion of its own, which is as many ticks after
// `id` as the character is away from `from`.
pub spec fn erased(text: [Letter], erase: Erase, id: Id) -> List<Letter> {
  (from, to) = (erase.from.tick, erase.to.tick)
  text.map(letter => {
    tick = letter.id.tick
    is_named =
      letter.id.browser == erase.from.browser and (from <= tick <= to or to <= tick <= from)
    if is_named {
      letter.deleted(stepped(id, 1, max(tick - from, from - tick)))
    } else {
      letter
    }
  })
}

pub spec fn Letter.deleted(self, deletion: Id) -> Letter {
  Letter { ..self, deleted_by: with_deletion(@deleted_by, deletion) }
}

// A browser's first deletion stands for its later ones, since acknowledging those acknowledges it.
pub spec fn with_deletion(deleted_by: [Id], deletion: Id) -> List<Id> {
  opaque

  claim every id: Id {
    result.has(id)
      == (deleted_by.has(id) or (id == deletion and not any each in deleted_by { id.covers(each) }))
  }

  if any each in deleted_by { deletion.covers(each) } { return deleted_by }
  at = (deleted_by.find_last_where(each => each < deletion) else -1) + 1
  deleted_by[..at] + [deletion] + deleted_by[at..]
}

pub spec fn all_deleted(text: [Letter], spans: [Span], deletion: Id) -> List<Letter> {
  claim result.size == text.size and every at in 0..text.size { result[at].id == text[at].id }

  span = spans.last() else return text
  deleted(all_deleted(text, spans[..spans.size - 1], deletion), span, deletion, 0)
}

// An insert is void if what it follows isn't there, or its browser knew that to be deleted.
pub spec fn is_void(text: [Letter], op: Edit, roster: Roster) -> Bool {
  :insert(insert) = op.body.value else return false
  after = insert.after else return false
  letter = find(text, after) else return true
  any deletion in letter.deleted_by { roster.knows(op.id.browser, deletion) }
}

// What an edit does, once the roster has recorded it.
pub spec fn edited(text: [Letter], op: Edit, roster: Roster) -> List<Letter> {
  if is_void(text, op, roster) { return text }
  match op.body.value {
    :insert(insert) => inserted(text, op.id, insert.after, insert.text.list)
    :delete(delete) => all_deleted(text, delete.chars, op.id)
    :erase(erase) => erased(text, erase, op.id)
    :ack => text
  }
}

// One of its deletions has been applied, and acknowledged by every enrolled browser.
pub spec fn Letter.can_purge(self, roster: Roster) -> Bool {
  any deletion in @deleted_by {
    roster.applied.has(deletion)
      and every name, _ in roster.enrolled { roster.has_acked(name, deletion) }
  }
}

// Leaves out what can be purged. A character that stays takes the lowest rank of itself and those
// that were purged from just before it, which is `lowest` at the start.
pub spec fn purged(text: [Letter], roster: Roster, lowest: Mark?) -> List<Letter> {
  letter = text.first() else return []
  rank = lower(lowest, letter.rank)
  if letter.can_purge(roster) { return purged(text[1..], roster, rank) }
  [Letter { ..letter, rank }] + purged(text[1..], roster, none)
}

pub spec fn lower(lowest: Mark?, rank: Mark) -> Mark {
  if lowest is some(other) and other.is_below(rank) { other } else { rank }
}

pub spec fn unranked(letter: Letter) -> Letter { Letter { ..letter, rank: letter.id } }

// Purging before an edit leaves the same characters and ranks as that purge would after it, so no
// later edit can tell either. This is for a browser that was enrolled at the time of the purge.
pub proof fn purge_changes_no_edit(text: [Letter], at_purge: Roster, op: Edit, at_edit: Roster) {
  require has_unique_ids(text),
    not at_purge.applied.has(op.id),
    at_purge.enrolled.has(op.id.browser)
  require every id: Id {
    at_edit.has_acked(op.id.browser, id) or not at_purge.has_acked(op.id.browser, id)
  }

  claim edited(purged(text, at_purge, none), op, at_edit)
    == purged(edited(text, op, at_edit), at_purge, none)

  match op.body.value {
    :insert(insert) => {
      if insert.after is some(after) { find_after_purge(text, at_purge, none, after) }

      // If what it follows was purged, its browser had acknowledged the deletion.
      prove is_void(purged(text, at_purge, none), op, at_edit) == is_void(text, op, at_edit)
      if not is_void(text, op, at_edit) {
        insert_commutes(text, at_purge, none, op.id, insert.after, insert.text.list)
      }
    }
    :delete(delete) => all_deletes_commute(text, at_purge, delete.chars, op.id)
    :erase(erase) => {
      lowest_by = if erase.step() > 0 { op.id } else { op.last() }
      erased_as_span(text, erase, op.id, lowest_by)
      delete_commutes(text, at_purge, none, erase.span(), lowest_by, erase.step())
    }
    :ack => {}
  }
}

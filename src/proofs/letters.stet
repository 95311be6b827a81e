part of letters

pub proof fn purge_keeps(run: [Letter], rest: [Letter], roster: Roster, lowest: Mark?) {
  require run.size > 0, every letter in run { not letter.can_purge(roster) }
  claim purged(run + rest, roster, lowest)
    == [Letter { ..run[0], rank: lower(lowest, run[0].rank) }]
      + run[1..]
      + purged(rest, roster, none)

  if run.size > 1 { purge_keeps(run[1..], rest, roster, none) }
}

pub proof fn purge_drops(run: [Letter], rest: [Letter], roster: Roster, lowest: Mark?) {
  require run.size > 0, every letter in run { letter.can_purge(roster) }
  require every letter in run { not letter.rank.is_below(lower(lowest, run[0].rank)) }
  claim purged(run + rest, roster, lowest) == purged(rest, roster, lower(lowest, run[0].rank))

  if run.size > 1 {
    purge_drops(run[1..], rest, roster, lower(lowest, run[0].rank))
  }
}

pub proof fn visible_spelled(id: Id, chars: [Char], deleted_by: List<Id>, step: Step, rank: Id) {
  claim visible(spelled(id, chars, deleted_by, step, rank))
    == if deleted_by.is_empty() { utf8(chars) } else { [] }

  if chars.size > 0 {
    visible_spelled(id, chars[..chars.size - 1], deleted_by, step, rank)
    prove spelled(id, chars, deleted_by, step, rank)[..chars.size - 1]
      == spelled(id, chars[..chars.size - 1], deleted_by, step, rank)
  }
}

pub proof fn purge_keeps_the_rest(text: [Letter], roster: Roster, lowest: Mark?) {
  claim purged(text, roster, lowest).map(unranked)
    == text.filter(letter => not letter.can_purge(roster)).map(unranked)
  claim visible(purged(text, roster, lowest)) == visible(text)

  if text.first() is some(letter) {
    prove text == [letter] + text[1..]
    purge_keeps_the_rest(text[1..], roster, none)
    purge_keeps_the_rest(text[1..], roster, lower(lowest, letter.rank))
  }
}

pub proof fn insert_finds(head: [Letter], rest: [Letter], id: Id, after: Id, chars: [Char]) {
  require head.size > 0, head[head.size - 1].id == mark(after)
  require every at in 0..head.size - 1 { head[at].id != mark(after) }
  claim inserted(head + rest, id, after, chars) == head + inserted(rest, id, none, chars)

  if head.size > 1 { insert_finds(head[1..], rest, id, after, chars) }
}

pub proof fn insert_passes(run: [Letter], rest: [Letter], id: Id, chars: [Char]) {
  require every letter in run { mark(id).is_below(letter.rank) }
  claim inserted(run + rest, id, none, chars) == run + inserted(rest, id, none, chars)

  if run.size > 0 { insert_passes(run[1..], rest, id, chars) }
}

spec fn keeps(text: [Letter], roster: Roster, char: Id) -> Bool {
  find(text, char) is some(found) and not found.can_purge(roster)
}

// The next character that stays takes on a purged one's rank.
proof fn purge_hands_on(text: [Letter], roster: Roster, lowest: Mark) {
  claim if purged(text, roster, lowest).first() is some(next) { not lowest.is_below(next.rank) }

  if text.first() is some(letter) {
    purge_hands_on(text[1..], roster, lower(lowest, letter.rank))
  }
}

proof fn insert_commutes(
  text: [Letter],
  roster: Roster,
  lowest: Mark?,
  id: Id,
  after: Id?,
  chars: [Char],
) {
  require chars.size > 0, if after is some(char) { keeps(text, roster, char) }
  require if after is none and lowest is some(passed) { mark(id).is_below(passed) }
  claim inserted(purged(text, roster, lowest), id, after, chars)
    == purged(inserted(text, id, after, chars), roster, lowest)

  typed = spelled(id, chars, [], 0, id)
  if text.first() is some(letter) and (after is not none or mark(id).is_below(letter.rank)) {
    sought = if after is some(char) and letter.id != mark(char) { after } else { none }
    rank = lower(lowest, letter.rank)
    rest = inserted(text[1..], id, sought, chars)
    prove inserted(text, id, after, chars) == [letter] + rest
    prove ([letter] + rest)[1..] == rest
    if letter.can_purge(roster) {
      insert_commutes(text[1..], roster, rank, id, sought, chars)
    } else {
      insert_commutes(text[1..], roster, none, id, sought, chars)
      prove purged(text, roster, lowest)[1..] == purged(text[1..], roster, none)
    }
  } else {
    purge_keeps(typed, text, roster, lowest)
    prove purged(typed + text, roster, lowest) == typed + purged(text, roster, none)
    prove purged(text, roster, lowest) == purged(text, roster, none)
    if text.first() is some(stop) { purge_hands_on(text[1..], roster, stop.rank) }
  }
}

proof fn delete_commutes(
  text: [Letter],
  roster: Roster,
  lowest: Mark?,
  span: Span,
  deletion: Id,
  step: Step,
) {
  require every count in 0..span.through - span.first.tick + 1 {
    not roster.applied.has(stepped(deletion, step, count))
  }

  claim deleted(purged(text, roster, lowest), span, deletion, step)
    == purged(deleted(text, span, deletion, step), roster, lowest)

  if text.first() is some(letter) {
    prove deleted(text, span, deletion, step)[0].can_purge(roster) == letter.can_purge(roster)
    prove deleted(text, span, deletion, step)[1..] == deleted(text[1..], span, deletion, step)
    delete_commutes(text[1..], roster, none, span, deletion, step)
    delete_commutes(text[1..], roster, lower(lowest, letter.rank), span, deletion, step)
  }
}

pub proof fn erased_as_span(text: [Letter], erase: Erase, id: Id, lowest_by: Id) {
  require mark(lowest_by) == mark(id).plus(max(erase.from.tick - erase.to.tick, 0))
  claim erased(text, erase, id) == deleted(text, erase.span(), lowest_by, erase.step())
}

pub proof fn insert_keeps_ids_unique(text: [Letter], id: Id, after: Id?, chars: [Char]) {
  require has_unique_ids(text)
  require every letter in text { letter.id.browser != id.browser or letter.id.tick < id.tick }
  claim has_unique_ids(inserted(text, id, after, chars))
  claim every letter in inserted(text, id, after, chars) {
    text.has(letter)
      or (letter.id.browser == id.browser and id.tick <= letter.id.tick < id.tick + chars.size)
  }

  if text.first() is some(first) {
    sought = if after is some(char) and first.id != mark(char) { after } else { none }
    insert_keeps_ids_unique(text[1..], id, sought, chars)
  }
}

pub proof fn purge_keeps_ids_unique(text: [Letter], roster: Roster, lowest: Mark?) {
  require has_unique_ids(text)
  claim has_unique_ids(purged(text, roster, lowest))
  claim every letter in purged(text, roster, lowest) {
    any was in text { was.id == letter.id }
  }

  if text.first() is some(first) {
    rank = lower(lowest, first.rank)
    purge_keeps_ids_unique(text[1..], roster, rank)
    purge_keeps_ids_unique(text[1..], roster, none)
  }
}

proof fn all_deletes_commute(text: [Letter], roster: Roster, spans: [Span], deletion: Id) {
  require not roster.applied.has(deletion)
  claim all_deleted(purged(text, roster, none), spans, deletion)
    == purged(all_deleted(text, spans, deletion), roster, none)

  if spans.last() is some(span) {
    earlier = spans[..spans.size - 1]
    all_deletes_commute(text, roster, earlier, deletion)
    delete_commutes(all_deleted(text, earlier, deletion), roster, none, span, deletion, 0)
  }
}

proof fn find_after_purge(text: [Letter], roster: Roster, lowest: Mark?, char: Id) {
  require has_unique_ids(text)

  spec kept = find(purged(text, roster, lowest), char)
  claim if find(text, char) is some(was) and not was.can_purge(roster) {
    kept is some(now) and now.deleted_by == was.deleted_by
  } else {
    kept is none
  }

  if text.first() is some(first) {
    find_after_purge(text[1..], roster, none, char)
    find_after_purge(text[1..], roster, lower(lowest, first.rank), char)
  }
}

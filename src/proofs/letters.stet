part of letters

pub proof fn spelled_in_two(
  id: Id,
  head: [Char],
  tail_id: Id,
  tail: [Char],
  deleted_by: List<Id>,
  rank: Id,
) {
  require head.size > 0, mark(tail_id) == mark(id).plus(head.size)
  claim spelled(id, head + tail, deleted_by, rank)
    == spelled(id, head, deleted_by, rank) + spelled(tail_id, tail, deleted_by, tail_id)
}

pub proof fn purge_keeps(run: [Letter], rest: [Letter], roster: Roster, lowest: Mark?) {
  require run.size > 0, every letter in run { not letter.can_purge(roster) }
  claim purged(run + rest, roster, lowest)
    == [Letter { ..run[0], rank: lower(lowest, run[0].rank) }]
      + run[1..]
      + purged(rest, roster, none)

  prove (run + rest)[1..] == run[1..] + rest

  if run.size > 1 { purge_keeps(run[1..], rest, roster, none) }
}

pub proof fn purge_drops(run: [Letter], rest: [Letter], roster: Roster, lowest: Mark?) {
  require run.size > 0, every letter in run { letter.can_purge(roster) }
  require every letter in run { not letter.rank.is_below(lower(lowest, run[0].rank)) }
  claim purged(run + rest, roster, lowest) == purged(rest, roster, lower(lowest, run[0].rank))

  prove (run + rest)[1..] == run[1..] + rest

  if run.size > 1 {
    purge_drops(run[1..], rest, roster, lower(lowest, run[0].rank))
  }
}

pub proof fn visible_spelled(id: Id, chars: [Char], deleted_by: List<Id>, rank: Id) {
  claim visible(spelled(id, chars, deleted_by, rank))
    == if deleted_by.is_empty() { utf8(chars) } else { [] }

  if chars.size > 0 {
    visible_spelled(id, chars[..chars.size - 1], deleted_by, rank)
    prove spelled(id, chars, deleted_by, rank)[..chars.size - 1]
      == spelled(id, chars[..chars.size - 1], deleted_by, rank)
  }
}

pub proof fn purge_keeps_the_rest(text: [Letter], roster: Roster, lowest: Mark?) {
  claim purged(text, roster, lowest).map(unranked)
    == text.filter(letter => not letter.can_purge(roster)).map(unranked)
  claim visible(purged(text, roster, lowest)) == visible(text)

  if text.first() is some(letter) {
    prove text == [letter] + text[1..]
    purge_keeps_the_rest(text[1..], roster, none)
    purge_keeps_the_rest(text[1..], roster, lower(lowest, letter.rank))
  }
}

pub proof fn insert_finds(head: [Letter], rest: [Letter], id: Id, after: Id, chars: [Char]) {
  require head.size > 0, head[head.size - 1].id == mark(after)
  require every at in 0..head.size - 1 { head[at].id != mark(after) }
  claim inserted(head + rest, id, after, chars) == head + inserted(rest, id, none, chars)

  prove (head + rest)[1..] == head[1..] + rest

  if head.size > 1 { insert_finds(head[1..], rest, id, after, chars) }
}

pub proof fn insert_passes(run: [Letter], rest: [Letter], id: Id, chars: [Char]) {
  require every letter in run { mark(id).is_below(letter.rank) }
  claim inserted(run + rest, id, none, chars) == run + inserted(rest, id, none, chars)

  if run.size > 0 {
    prove (run + rest)[1..] == run[1..] + rest
    insert_passes(run[1..], rest, id, chars)
  }
}

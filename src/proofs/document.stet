part of document

spec fn Piece.letters(self, chars: [Char]) -> List<Letter> {
  opaque
  if @offset + @size > chars.size { return [] }
  spelled(@id, chars[@offset..@offset + @size], @deleted_by, @step, @rank())
}

spec fn Piece.holds(self, char: Mark) -> Bool {
  char.browser == @id.browser and @id.tick <= char.tick < @id.tick + @size
}

spec fn Piece.deletions_of(self, char: Mark) -> List<Id> {
  letters.all_stepped(@deleted_by, @step, char.tick - @id.tick)
}

// Each piece's characters, in the text's order.
spec fn Document.parts(self) -> List<List<Letter>> {
  @order.map(slot => if @pieces.get(slot) is some(piece) { piece.letters(@chars) } else { [] })
}

spec fn joined(parts: [List<Letter>]) -> List<Letter> { parts.flat_map(each => each) }

// How many pieces there are up to and including `left`.
spec fn Document.place_after(self, left: Slot?) -> Int {
  claim 0 <= result <= @order.size

  if left is some(slot) and @order.find(slot) is some(at) { at + 1 } else { 0 }
}

spec fn Piece.ends_with(self, char: Id) -> Bool { mark(char) == mark(@id).plus(@size - 1) }

spec fn Document.ranks_above(self, at: Int, id: Id) -> Bool {
  @order.get(at) is some(slot) and @pieces.get(slot) is some(piece) and id < piece.rank()
}

// An insert that starts at the first of these places stops at the second.
spec fn Document.passes(self, from: Int, to: Int, id: Id) -> Bool {
  from <= to and not @ranks_above(to, id) and every at in from..to { @ranks_above(at, id) }
}

proof fn piece_in_two(whole: Piece, head: Piece, tail: Piece, chars: [Char]) {
  require head.size > 0,
    whole.size == head.size + tail.size,
    whole.offset + whole.size <= chars.size
  require head == Piece { ..whole, size: head.size }
  require mark(tail.id) == mark(head.id).plus(head.size), tail.offset == head.offset + head.size
  require tail.deleted_by == letters.all_stepped(head.deleted_by, head.step, head.size)
  require letters.can_step(head.deleted_by, head.step, head.size)
  require tail.step == head.step or head.deleted_by.is_empty(), tail.ranks_as is none
  claim whole.letters(chars) == head.letters(chars) + tail.letters(chars)
}

proof fn joined_split(parts: [List<Letter>], at: Int, head: List<Letter>, tail: List<Letter>) {
  require 0 <= at < parts.size, parts[at] == head + tail
  claim joined(parts[..at] + [head] + [tail] + parts[at + 1..]) == joined(parts)
}

proof fn insert_passes_pieces(document: Document, from: Int, to: Int, id: Id, chars: [Char]) {
  require 0 <= from, to <= document.order.size, document.passes(from, to, id)
  decreases to - from

  spec parts = document.parts()
  claim inserted(joined(parts[from..]), id, none, chars)
    == joined(parts[from..to]) + spelled(id, chars, [], 0, id) + joined(parts[to..])

  if from < parts.size {
    piece = document.pieces[document.order[from]]
    prove parts[from] == piece.letters(document.chars)
    prove parts[from].size > 0 and parts[from][0].rank == mark(piece.rank())
    prove joined(parts[from..]) == parts[from] + joined(parts[from + 1..])
  }

  if from < to {
    prove document.ranks_above(from, id)
    letters.insert_passes(parts[from], joined(parts[from + 1..]), id, chars)
    insert_passes_pieces(document, from + 1, to, id, chars)
    prove joined(parts[from..to]) == parts[from] + joined(parts[from + 1..to])
  }
}

proof fn insert_lands(document: Document, from: Int, to: Int, id: Id, after: Id?, chars: [Char]) {
  require 0 <= from, to <= document.order.size, document.passes(from, to, id)
  require if after is some(char) {
    from > 0 and document.pieces[document.order[from - 1]].ends_with(char)
  } else {
    from == 0
  }

  spec parts = document.parts()
  claim if has_unique_ids(document.letters()) {
    inserted(document.letters(), id, after, chars)
      == joined(parts[..to]) + spelled(id, chars, [], 0, id) + joined(parts[to..])
  }

  insert_passes_pieces(document, from, to, id, chars)
  head = joined(parts[..from])
  prove document.letters() == head + joined(parts[from..])
  if after is some(char) and has_unique_ids(document.letters()) {
    prove head == joined(parts[..from - 1]) + parts[from - 1]
    prove parts[from - 1].last() is some(last) and last.id == mark(char)
    letters.insert_finds(head, joined(parts[from..]), id, char, chars)
  }
}

// No two pieces share an ID.
spec fn Document.is_disjoint(self) -> Bool {
  every i, one in @pieces {
    every j, other in @pieces { i == j or not one.holds(mark(other.id)) }
  }
}

// These are the pieces that begin in the span, in the order of their IDs.
spec fn Document.are_slots_in(self, found: [Slot], span: Span) -> Bool {
  (every slot in found { slot < @pieces.size and mark(@pieces[slot].id).is_in(span) })
    and (every j in 0..found.size {
      every i in 0..j { @pieces[found[i]].id.tick < @pieces[found[j]].id.tick }
    })
    and (not @is_disjoint()
      or every slot, piece in @pieces { found.has(slot) or not mark(piece.id).is_in(span) })
}

spec fn Document.is_cut_after(self, char: Mark) -> Bool {
  every piece in @pieces { not (piece.holds(char) and piece.holds(char.plus(1))) }
}

spec fn Piece.is_after_delete(
  self,
  was: Piece,
  is_named: Bool,
  span: Span,
  deletion: Id,
  step: Step,
) -> Bool {
  if not is_named { return self == was }
  first = letters.stepped(deletion, step, was.id.tick - span.first.tick)
  self == Piece {
    ..was,
    deleted_by: @deleted_by,
    step: if was.deleted_by.is_empty() { step } else { was.step },
  } and @deleted_by == letters.with_deletion(was.deleted_by, first)
}

spec fn Piece.takes_whole(self, span: Span, deletion: Id, step: Step) -> Bool {
  first = deletion.tick + letters.ticks_in(step, @id.tick - span.first.tick)
  @size == 1 or @deleted_by.is_empty() or (@step == 0 and step == 0) or any each in @deleted_by {
    each.browser == deletion.browser
      and each.tick <= first
      and 0
        <= each.tick + letters.ticks_in(@step, @size - 1)
        <= first + letters.ticks_in(step, @size - 1)
  }
}

// Each piece is as it was before, apart from its link, unless it's a single character.
spec fn Document.only_has_more_singles(self, before: Document) -> Bool {
  @pieces.size >= before.pieces.size and every slot, piece in @pieces {
    piece.size == 1
      or (before.pieces.get(slot) is some(was) and piece == Piece { ..was, next: piece.next })
  }
}

// Where a piece's character is among all the characters.
proof fn joined_index(parts: [List<Letter>], at: Int, within: Int) {
  require 0 <= at < parts.size, 0 <= within < parts[at].size
  claim joined(parts).get(joined(parts[..at]).size + within) == parts[at][within]
}

proof fn parts_differ(parts: [List<Letter>], early: Int, late: Int, i: Int, j: Int) {
  require has_unique_ids(joined(parts)), 0 <= early < late < parts.size
  require 0 <= i < parts[early].size, 0 <= j < parts[late].size
  claim parts[early][i].id != parts[late][j].id
}

proof fn piece_has_letter(document: Document, slot: Slot, char: Mark) {
  require slot < document.pieces.size, document.pieces[slot].holds(char)

  spec piece = document.pieces[slot]
  spec at = document.place_after(slot) - 1
  claim document.order.get(at) == slot
  claim document.parts()[at].get(char.tick - piece.id.tick) is some(letter)
    and letter.id == char
    and letter.deleted_by == piece.deletions_of(char)
}

proof fn pieces_are_disjoint(document: Document) {
  claim if has_unique_ids(document.letters()) { document.is_disjoint() }

  if not has_unique_ids(document.letters()) { return }
  prove every i, one in document.pieces {
    every j, other in document.pieces { i == j or not one.holds(mark(other.id)) }
  } by {
    if i != j and one.holds(mark(other.id)) {
      piece_has_letter(document, i, mark(other.id))
      piece_has_letter(document, j, mark(other.id))
      (here, there) = (document.place_after(i) - 1, document.place_after(j) - 1)
      within = other.id.tick - one.id.tick
      if here < there {
        parts_differ(document.parts(), here, there, within, 0)
      } else {
        parts_differ(document.parts(), there, here, 0, within)
      }
    }
  }
}

proof fn joined_deleted(
  before: [List<Letter>],
  after: [List<Letter>],
  span: Span,
  deletion: Id,
  step: Step,
) {
  require before.size == after.size
  require every at in 0..before.size { after[at] == deleted(before[at], span, deletion, step) }
  claim joined(after) == deleted(joined(before), span, deletion, step)

  if before.size > 0 {
    joined_deleted(before[..before.size - 1], after[..after.size - 1], span, deletion, step)
  }
}

proof fn piece_takes_deletion(
  was: Piece,
  now: Piece,
  chars: [Char],
  span: Span,
  deletion: Id,
  step: Step,
) {
  require mark(was.id).is_in(span), was.size > 0, was.id.tick + was.size - 1 <= span.through
  require letters.can_step([deletion], step, span.through - span.first.tick)
  require was.takes_whole(span, deletion, step),
    now.is_after_delete(was, true, span, deletion, step)
  claim now.letters(chars) == deleted(was.letters(chars), span, deletion, step)

  prove every at in 0..was.size {
    letters.all_stepped(now.deleted_by, now.step, at) == letters.with_deletion(
      letters.all_stepped(was.deleted_by, was.step, at),
      letters.stepped(deletion, step, was.id.tick + at - span.first.tick),
    )
  }
}

proof fn deleting_pieces_deletes_letters(
  before: Document,
  after: Document,
  span: Span,
  deletion: Id,
  step: Step,
) {
  require before.is_cut_after(mark(span.first).plus(-1))
  require before.is_cut_after(Mark { tick: span.through, browser: span.first.browser })
  require letters.can_step([deletion], step, span.through - span.first.tick)
  require after.order == before.order,
    after.chars == before.chars,
    after.pieces.size == before.pieces.size
  require every slot, was in before.pieces {
    after.pieces[slot].is_after_delete(was, mark(was.id).is_in(span), span, deletion, step)
      and (was.takes_whole(span, deletion, step) or not mark(was.id).is_in(span))
  }

  claim after.letters() == deleted(before.letters(), span, deletion, step)

  prove every slot, was in before.pieces {
    after.pieces[slot].letters(after.chars)
      == deleted(was.letters(before.chars), span, deletion, step)
  } by {
    if mark(was.id).is_in(span) {
      piece_takes_deletion(was, after.pieces[slot], before.chars, span, deletion, step)
    }
  }

  joined_deleted(before.parts(), after.parts(), span, deletion, step)
}

proof fn piece_gives_letter(document: Document, char: Id, found: Slot?) {
  require has_unique_ids(document.letters())
  require if found is some(slot) { slot < document.pieces.size }
  require every slot, piece in document.pieces { piece.holds(mark(char)) == (found == slot) }
  claim match letters.find(document.letters(), char) {
    some(letter) =>
      found is some(slot) and document.pieces[slot].deletions_of(mark(char)) == letter.deleted_by
    none => found is none
  }

  if found is some(slot) {
    piece_has_letter(document, slot, mark(char))
    joined_index(
      document.parts(),
      document.place_after(slot) - 1,
      char.tick - document.pieces[slot].id.tick,
    )
  } else {
    prove every piece in document.pieces {
      every letter in piece.letters(document.chars) { letter.id != mark(char) }
    }

    prove every each in document.parts() {
      every letter in each { letter.id != mark(char) }
    }

    prove every letter in document.letters() { letter.id != mark(char) }
  }
}

spec fn Piece.begins_inside(self, op: Edit) -> Bool {
  @id.browser == op.id.browser and op.id.tick < @id.tick <= op.last().tick
}

spec fn Piece.is_contradicted_by(self, chars: [Char], op: Edit) -> Bool {
  opaque

  claim if result { @holds(mark(op.id)) or @begins_inside(op) }

  any letter in @letters(chars) { letter.is_contradicted_by(op) }
}

proof fn contradicted_in_pieces(document: Document, op: Edit) {
  claim (any letter in document.letters() { letter.is_contradicted_by(op) })
    == any piece in document.pieces { piece.is_contradicted_by(document.chars, op) }

  spec parts = document.parts()
  prove (any letter in joined(parts) { letter.is_contradicted_by(op) }) == any part in parts {
    any letter in part { letter.is_contradicted_by(op) }
  }

  prove every slot, piece in document.pieces {
    parts.get(document.place_after(slot) - 1) == piece.letters(document.chars)
  }
}

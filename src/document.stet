// The characters in their order, including the deleted ones that haven't been purged.
//
// The order is that of a replicated growable array (RGA). Each character comes after the one that
// it follows. Of those that follow the same one, the higher ID comes first, with all that follows
// it.
part proofs/document

import sorted { SortedMap }
import ./edits { Chars, Edit }
import ./ids { Id, Name, Span, Step, Tick }
import ./letters { Letter, Mark, deleted, has_unique_ids, inserted, mark, spelled, visible }
import ./runs { Run, deletions_at, letters_of }

// A position in `Document.pieces`.
type Slot = Size

// A run whose characters are in `Document.chars`, from `offset` on, so that a split copies no text.
data Piece {
  id: Id,
  size: Size,
  offset: Size,
  deleted_by: List<Id> = [],
  step: Step = 0,
  ranks_as: Id? = none,
  next: Slot? = none,
}

// The pieces are a linked list, in the text's order. `slots` finds each by its first ID.
// `order` has their slots in that order, for proofs.
pub type Document {
  chars: List<Char> = [],
  pieces: List<Piece> = [],
  first: Slot? = none,
  slots: SortedMap<(Name, Tick), Slot> = SortedMap.new(),
  order: ProofOnly<List<Slot>> = proof_only([]),
}
  claim every piece in @pieces { piece.size > 0 and piece.offset + piece.size <= @chars.size }
  // The links lead through each piece just once.
  claim every slot in @order { slot < @pieces.size }
  claim every slot in 0..@pieces.size { @order.has(slot) }
  claim every j in 0..@order.size {
    every i in 0..j { @order[i] != @order[j] }
  }
  claim @first == @order.get(0)
  claim every at, slot in @order {
    @pieces.get(slot) is some(piece) and piece.next == @order.get(at + 1)
  }
  // The index agrees with the pieces.
  claim @slots.is_valid()
  claim every entry in @slots.entries() {
    @pieces.get(entry.value) is some(piece) and entry.key == key_of(piece.id)
  }
  claim every piece in @pieces { @slots.has(key_of(piece.id)) }

pub spec fn Document.letters(self) -> List<Letter> { joined(@parts()) }

pub Document is StandIn {
  fn stand_in(self) -> List<Run> { @to_runs() }
  fn from_stand_in(take in_order: List<Run>) -> Document? { Document.of(in_order) }
}

pub fn Document.of(in_order: [Run]) -> Document {
  claim result.letters() == letters_of(in_order)

  var document = Document {}, left: Slot? = none
  for at, run in in_order {
    invariant left == document.order.last()
    invariant document.letters() == letters_of(in_order[..at])

    offset = document.store(run.text)
    piece = Piece {
      id: run.id,
      size: run.text.list.size,
      offset,
      deleted_by: run.deleted_by,
      step: run.step,
      ranks_as: run.ranks_as,
    }

    spec before = document.parts()
    prove document.place_after(left) == before.size
    prove piece.letters(document.chars) == run.letters()
    left = document.link_after(left, piece)
    prove document.parts() == before + [run.letters()]
  }

  document
}

pub fn Document.text(self) -> Text {
  claim result.bytes == visible(@letters())

  var text = ""
  spec var done = 0
  var next = @first
  while next is some(slot) {
    invariant 0 <= done <= @order.size and next == @order.get(done)
    invariant text.bytes == visible(joined(@parts()[..done]))

    piece = @pieces[slot]
    spec before = text.bytes
    if piece.deleted_by.is_empty() {
      for at, char in @chars_of(piece) {
        invariant text.bytes == before + letters.utf8(@chars_of(piece)[..at])

        text.push_char(char)
      }
    }

    proof letters.visible_spelled(
      piece.id,
      @chars_of(piece),
      piece.deleted_by,
      piece.step,
      piece.rank(),
    )
    prove joined(@parts()[..done + 1]) == joined(@parts()[..done]) + piece.letters(@chars)
    next = piece.next
    spec done += 1
  }

  text
}

// Returns the document as the fewest runs that can hold it.
pub fn Document.to_runs(self) -> List<Run> {
  claim letters_of(result) == @letters()

  var in_order = List<Run>(), next = @first
  while next is some(slot) {
    invariant in_order.size <= @order.size and next == @order.get(in_order.size)
    invariant letters_of(in_order) == joined(@parts()[..in_order.size])

    piece = @pieces[slot]
    prove joined(@parts()[..in_order.size + 1])
      == joined(@parts()[..in_order.size]) + piece.letters(@chars)
    in_order.push(Run {
      id: piece.id,
      text: Chars { list: @chars_of(piece) },
      deleted_by: piece.deleted_by,
      step: if piece.size > 1 { piece.step } else { 0 },
      ranks_as: piece.ranks_as,
    })

    next = piece.next
  }

  runs.pack(in_order)
}

// Returns each browser's first deletion of a character, or none if there's no such character.
pub fn Document.deletions_of(self, char: Id) -> List<Id>? {
  claim if has_unique_ids(@letters()) {
    match letters.find(@letters(), char) {
      some(letter) => result is some(deletions) and deletions == letter.deleted_by
      none => result is none
    }
  }

  slot = @find(char)
  proof pieces_are_disjoint(self)
  proof if has_unique_ids(@letters()) { piece_gives_letter(self, char, slot) }
  piece = @pieces[try slot]
  deletions_at(piece.deleted_by, piece.step, char.tick - piece.id.tick)
}

// Returns true if one of the edit's keystrokes has the ID of a character here, and doesn't type it.
pub fn Document.contradicts(self, op: Edit) -> Bool {
  claim if has_unique_ids(@letters()) {
    result == any letter in @letters() { letter.is_contradicted_by(op) }
  }

  proof pieces_are_disjoint(self)
  proof contradicted_in_pieces(self, op)
  if @find(op.id) is some(slot) and @differs_from(@pieces[slot], op) { return true }

  last = op.last().tick
  if op.id.tick == last { return false }
  later = @slots_in(Span { first: op.id.plus(1), through: last })
  later.any(slot => @differs_from(@pieces[slot], op))
}

fn Document.differs_from(self, piece: Piece, op: Edit) -> Bool {
  proved require piece.size > 0 and piece.offset + piece.size <= @chars.size
  proved require piece.holds(mark(op.id)) or piece.begins_inside(op)
  claim result == piece.is_contradicted_by(@chars, op)

  from = max(piece.id.tick, op.id.tick)
  end = min(piece.id.tick + piece.size, op.last().tick + 1)
  spec spelled_out = piece.letters(@chars)
  prove spelled_out.get(from - piece.id.tick) is some(first)
    and first.id == Mark { tick: from, browser: op.id.browser }
  :insert(insert) = op.change() else return true
  prove every tick in from..end {
    spelled_out[tick - piece.id.tick].is_contradicted_by(op)
      == (@chars[piece.offset + tick - piece.id.tick] != insert.text.list[tick - op.id.tick])
  }

  @chars_of(piece)[from - piece.id.tick..end - piece.id.tick]
    != insert.text.list[from - op.id.tick..end - op.id.tick]
}

// Adds characters with new IDs, starting at `id`. `after` has to be here, and below `id`.
pub fn Document.insert(edit self, id: Id, after: Id?, text: Chars) {
  spec had = (old self).letters()
  claim if has_unique_ids(had) { @letters() == inserted(had, id, after, text.list) }

  var start: Slot? = none
  if after is some(char) {
    start = @split_after(char) else panic("an insert follows a character that's here")
  }

  left = @pass_higher(start, id)
  proof insert_lands(self, @place_after(start), @place_after(left), id, after, text.list)
  @type_after(left, id, text)
}

// Marks the span's characters as deleted. It may include IDs that no character here has.
// `deletion` is that of its first ID, and each next ID's is a step on.
pub fn Document.delete(edit self, span: Span, deletion: Id, step: Step = 0) {
  proved require letters.can_step([deletion], step, span.through - span.first.tick)
  spec had = (old self).letters()
  claim if has_unique_ids(had) { @letters() == deleted(had, span, deletion, step) }

  proof pieces_are_disjoint(self)
  _ = @split_after(span.first.plus(-1))
  _ = @split_after(span.last())
  named = @split_uneven(span, deletion, step)
  spec split = self
  @delete_pieces(named, span, deletion, step)

  // Splitting has left no two pieces with the same ID.
  prove if has_unique_ids(had) { split.is_disjoint() }
  proof if has_unique_ids(had) {
    deleting_pieces_deletes_letters(split, self, span, deletion, step)
  }
}

// Splits each piece in the span into single characters, if it can't take the deletion as a whole.
// Returns the pieces that then begin in the span.
fn Document.split_uneven(edit self, span: Span, deletion: Id, step: Step) -> List<Slot> {
  claim @are_slots_in(result, span)
  claim @letters() == (old self).letters()
  claim every char: Mark { @is_cut_after(char) or not (old self).is_cut_after(char) }
  claim if (old self).is_disjoint() and (old self).is_cut_after(mark(span.last())) {
    every piece in @pieces {
      piece.takes_whole(span, deletion, step) or not mark(piece.id).is_in(span)
    }
  }

  named = @slots_in(span)
  uneven = named.filter(slot => not @pieces[slot].can_take(span, deletion, step))
  for at, slot in uneven {
    invariant @letters() == (old self).letters() and @only_has_more_singles(old self)
    invariant every done in uneven[..at] { done < @pieces.size and @pieces[done].size == 1 }

    @split_into_singles(slot)
  }

  if uneven.is_empty() { named } else { @slots_in(span) }
}

fn Document.split_into_singles(edit self, slot: Slot) {
  claim @letters() == (old self).letters()
  claim @only_has_more_singles(old self) and slot < @pieces.size and @pieces[slot].size == 1

  while @pieces[slot].size > 1 {
    invariant every at, piece in @pieces {
      at == slot
        or piece.size == 1
        or ((old @pieces).get(at) is some(was) and piece == Piece { ..was, next: piece.next })
    }

    @split(slot, @pieces[slot].size - 1)
  }
}

// Returns true if one piece could still stand for these characters after the deletion.
fn Piece.can_take(self, span: Span, deletion: Id, step: Step) -> Bool {
  claim result == @takes_whole(span, deletion, step)

  if @size == 1 or @deleted_by.is_empty() or (@step == 0 and step == 0) { return true }

  // Nothing changes if that browser has deleted them all before.
  first = deletion.plus(step * (@id.tick - span.first.tick))
  last = first.plus(step * (@size - 1))
  @deleted_by.any(each => first.covers(each) and last.covers(each.plus(@step * (@size - 1))))
}

// Marks the pieces that begin in the span.
fn Document.delete_pieces(edit self, named: [Slot], span: Span, deletion: Id, step: Step) {
  proved require @are_slots_in(named, span)
  claim @order == old @order and @chars == old @chars
  claim @pieces.size == old @pieces.size
  claim if (old self).is_disjoint() {
    every slot, was in old @pieces {
      @pieces[slot].is_after_delete(was, mark(was.id).is_in(span), span, deletion, step)
    }
  }

  for at, slot in named {
    invariant if (old self).is_disjoint() {
      every each, was in old @pieces {
        @pieces[each].is_after_delete(was, named[..at].has(each), span, deletion, step)
      }
    }

    edit piece = @pieces[slot]
    if piece.deleted_by.is_empty() { piece.step = step }
    add_deletion(edit piece.deleted_by, deletion.plus(step * (piece.id.tick - span.first.tick)))
  }
}

fn add_deletion(edit deleted_by: List<Id>, deletion: Id) {
  claim deleted_by == letters.with_deletion(old deleted_by, deletion)

  if deleted_by.any(each => deletion.covers(each)) { return }
  at = (deleted_by.find_last_where(each => each < deletion) else -1) + 1
  deleted_by.insert(at, deletion)
}

fn key_of(id: Id) -> (Name, Tick) { (id.browser, id.tick) }

fn Piece.rank(self) -> read Id { runs.rank_of(@id, @ranks_as) }

// Returns true if this piece, which has just been typed, can become the end of `left`.
fn Piece.extends(self, left: Piece) -> Bool {
  @id.continues(left.id, left.size)
    and @offset == left.offset + left.size
    and left.deleted_by.is_empty()
}

fn Document.chars_of(self, piece: Piece) -> [Char] {
  @chars[piece.offset..piece.offset + piece.size]
}

// Returns the offset for a piece with this text.
fn Document.store(edit self, text: Chars) -> Size {
  claim result == old @chars.size and @chars == old @chars + text.list
  claim @parts() == (old self).parts()

  offset = @chars.size
  @chars.extend(text.list)

  offset
}

fn Document.find(self, char: Id) -> Slot? {
  claim if result is some(found) { found < @pieces.size and @pieces[found].holds(mark(char)) }
  claim if @is_disjoint() {
    every at, each in @pieces { result == at or not each.holds(mark(char)) }
  }

  slot = (try @slots.iter().at_most(key_of(char)).descending().first()).value
  piece = @pieces[slot]
  if piece.id.browser == char.browser and char.tick < piece.id.tick + piece.size {
    slot
  } else {
    none
  }
}

// Returns the pieces that begin in the span, in the order of their IDs.
fn Document.slots_in(self, span: Span) -> List<Slot> {
  claim @are_slots_in(result, span)

  named = @slots.iter().at_least(key_of(span.first)).at_most(key_of(span.last()))
  prove every piece in @pieces {
    mark(piece.id).is_in(span) == any each in named.entries() { each.key == key_of(piece.id) }
  } by {
    prove any each in @slots.entries() { each.key == key_of(piece.id) }
  }

  proof named.is_ascending_when_valid()
  spec entries = named.entries()
  prove every j in 0..entries.size {
    every i in 0..j { sorted.lt(entries[i].key, entries[j].key) }
  }

  found = named.map((_, slot) => slot)
  prove found.size == entries.size
  prove every at, slot in found {
    @pieces.get(slot) is some(piece)
      and entries[at].key == key_of(piece.id)
      and mark(piece.id).is_in(span)
  }

  found
}

// A `left` of none is the start of the text, here and below.
fn Document.slot_after(self, left: Slot?) -> Slot? {
  claim result == @order.get(@place_after(left))

  if left is some(slot) { @pieces[slot].next } else { @first }
}

fn Document.link_after(edit self, left: Slot?, take piece: Piece) -> Slot {
  proved require piece.size > 0 and piece.offset + piece.size <= @chars.size
  spec at = (old self).place_after(left)
  claim @order == (old @order)[..at] + [result] + (old @order)[at..]
  claim @parts()
    == (old self).parts()[..at] + [(old piece).letters(@chars)] + (old self).parts()[at..]

  slot = @pieces.size
  piece.next = @slot_after(left)
  if left is some(before) { @pieces[before].next = slot } else { @first = slot }
  _ = @slots.put(key_of(piece.id), slot)
  @pieces.push(piece)
  @order = proof_only(@order[..at] + [slot] + @order[at..])
  slot
}

// Makes `char` the last of its piece and returns that, if it's here.
fn Document.split_after(edit self, char: Id) -> Slot? {
  claim @letters() == (old self).letters()
  claim if result is some(head) { head < @pieces.size and @pieces[head].ends_with(char) }
  claim if (old self).is_disjoint() { @is_disjoint() and @is_cut_after(mark(char)) }
  claim every other: Mark { @is_cut_after(other) or not (old self).is_cut_after(other) }

  slot = try @find(char)
  kept = char.tick - @pieces[slot].id.tick + 1
  if kept < @pieces[slot].size { @split(slot, kept) }
  slot
}

// Moves all but the first `kept` of a piece's characters to a new piece.
fn Document.split(edit self, slot: Slot, kept: Size) {
  proved require slot < @pieces.size and 0 < kept < @pieces[slot].size
  claim @letters() == (old self).letters()

  whole = @pieces[slot]
  tail = Piece {
    id: whole.id.plus(kept),
    size: whole.size - kept,
    offset: whole.offset + kept,
    deleted_by: deletions_at(whole.deleted_by, whole.step, kept),
    step: whole.step,
  }

  spec at = @place_after(slot) - 1
  spec before = @parts()
  @pieces[slot].size = kept
  spec first_half = @pieces[slot].letters(@chars)
  proof piece_in_two((old @pieces)[slot], @pieces[slot], tail, @chars)
  proof joined_split(before, at, first_half, tail.letters(@chars))
  prove @parts()[..at + 1] == before[..at] + [first_half] and @parts()[at + 1..] == before[at + 1..]
  _ = @link_after(slot, tail)
}

// Returns the last of the pieces after `start` that all rank above `id`. A character's ID is above
// that of the one it follows, so these are its higher followers, with all that follows them.
fn Document.pass_higher(self, start: Slot?, id: Id) -> Slot? {
  claim @passes(@place_after(start), @place_after(result), id)

  var left = start
  while @slot_after(left) is some(right) and id < @pieces[right].rank() {
    invariant @place_after(start) <= @place_after(left)
    invariant every at in @place_after(start)..@place_after(left) { @ranks_above(at, id) }

    prove @place_after(right) == @place_after(left) + 1
    left = right
  }

  left
}

fn Document.type_after(edit self, left: Slot?, id: Id, text: Chars) {
  spec at = (old self).place_after(left)
  spec before = (old self).parts()
  claim @letters()
    == joined(before[..at]) + spelled(id, text.list, [], 0, id) + joined(before[at..])

  piece = Piece { id, size: text.list.size, offset: @store(text) }
  prove piece.letters(@chars) == spelled(id, text.list, [], 0, id)
  if left is some(slot) and piece.extends(@pieces[slot]) {
    spec head = @pieces[slot]
    @pieces[slot].size += piece.size
    proof piece_in_two(@pieces[slot], head, piece, @chars)
    prove @parts() == before[..at - 1] + [before[at - 1] + piece.letters(@chars)] + before[at..]
  } else {
    _ = @link_after(left, piece)
  }
}

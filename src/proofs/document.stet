part of document

spec fn Piece.letters(self, chars: [Char]) -> List<Letter> {
  opaque
  if @offset + @size > chars.size { return [] }
  spelled(@id, chars[@offset..@offset + @size], @deleted_by, @rank())
}

spec fn Piece.holds(self, char: Mark) -> Bool {
  char.browser == @id.browser and @id.tick <= char.tick < @id.tick + @size
}

// Each piece's characters, in the text's order.
spec fn Document.parts(self) -> List<List<Letter>> {
  @order.map(slot => if @pieces.get(slot) is some(piece) { piece.letters(@chars) } else { [] })
}

spec fn joined(parts: [List<Letter>]) -> List<Letter> { parts.flat_map(each => each) }

// How many pieces there are up to and including `left`.
spec fn Document.place_after(self, left: Slot?) -> Int {
  claim 0 <= result <= @order.size

  if left is some(slot) and @order.find(slot) is some(at) { at + 1 } else { 0 }
}

// A slow and obvious replica, to compare the engine with. It's a tree of single characters, which
// packs nothing and never forgets one. It shares only the types of edits with the real code.
import ./edits { Edit }
import ./ids { Id }

pub data Letter { id: Id, after: Id?, char: Char, deleted_by: List<Id> = [] }
pub data Replica { letters: List<Letter> = [] }

pub fn Replica.apply(edit self, op: Edit) {
  match op.body.value {
    :insert(insert) => {
      var after = insert.after
      for offset, char in insert.text.list {
        id = Id { tick: op.id.tick + offset, browser: op.id.browser }
        @letters.push(Letter { id, after, char })
        after = id
      }
    }
    :delete(delete) => for edit letter in @letters {
      is_named = delete.chars.any(span => {
        span.first.browser == letter.id.browser
          and span.first.tick <= letter.id.tick <= span.through
      })

      if is_named { letter.deleted_by.push(op.id) }
    }
    :ack => {}
  }
}

// All that follows a character, directly or not, in the text's order.
pub fn Replica.following(self, after: Id?) -> List<Letter> {
  @letters
    .filter(letter => letter.after == after)
    .sorted_by(letter => (letter.id.tick, letter.id.browser[..]))
    .reversed()
    .flat_map(letter => [letter] + @following(letter.id))
}

pub fn Replica.visible(self) -> List<Letter> {
  @following(none).filter(letter => letter.deleted_by.is_empty())
}

pub fn Replica.text(self) -> Text { @visible().map(letter => "{letter.char}").join("") }

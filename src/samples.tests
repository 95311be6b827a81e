// Short ways for tests to write IDs and edits.
import ./edits { Chars, Delete, Edit, Insert }
import ./ids { Id, Span, Tick }

pub fn id(text: Str) -> Id { Id.read(text) else panic("not an ID") }

pub fn span(text: Str) -> Span { Span.read(text) else panic("not a span") }

pub fn chars(text: Str) -> Chars { Chars.read(text) else panic("no characters") }

// `after` is empty for the start of the text. `seen` has IDs with spaces between them.
pub fn typing(first: Str, prev: Tick, after: Str, text: Str, seen: Str = "") -> Edit {
  insert = Insert { after: if after.is_empty() { none } else { id(after) }, text: chars(text) }
  Edit(id(first), prev, :insert(insert), seen.words().map(id))
}

pub fn deletion(at: Str, prev: Tick, spans: Str, seen: Str = "") -> Edit {
  Edit(id(at), prev, :delete(Delete { chars: spans.words().map(span) }), seen.words().map(id))
}

pub fn ack(at: Str, prev: Tick, seen: Str = "") -> Edit {
  Edit(id(at), prev, :ack, seen.words().map(id))
}

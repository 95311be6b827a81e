// Short ways for tests to write IDs and edits.
import json
import ./edits { Chars, Edit }
import ./ids { Id, Span, Tick }

pub fn id(text: Str) -> Id { Id.read(text) else panic("not an ID") }

pub fn span(text: Str) -> Span { Span.read(text) else panic("not a span") }

pub fn chars(text: Str) -> Chars { Chars.read(text) else panic("no characters") }

// Edits are read from JSON, as a browser's are, so that a damaged sample meets the same checks.
// `seen` has IDs with spaces between them.
fn sent(kind: Str, at: Str, prev: Tick, seen: Str, members: Str) -> Edit {
  start = "\"type\":\"{kind}\",\"id\":{json.quote(at)},\"prev\":{prev}"
  line = "\{{start},\"seen\":{json_words(seen)}{members}\}"
  json.try_decode<Edit>(line) else panic("not an edit")
}

fn json_words(text: Str) -> Text { "[{text.words().map(word => json.quote(word)).join(",")}]" }

// `after` is empty for the start of the text.
pub fn typing(first: Str, prev: Tick, after: Str, text: Str, seen: Str = "") -> Edit {
  place = if after.is_empty() { "" } else { ",\"after\":{json.quote(after)}" }
  sent("insert", first, prev, seen, "{place},\"text\":{json.quote(text)}")
}

pub fn deletion(at: Str, prev: Tick, spans: Str, seen: Str = "") -> Edit {
  sent("delete", at, prev, seen, ",\"chars\":{json_words(spans)}")
}

pub fn erasure(at: Str, prev: Tick, from: Str, to: Str, seen: Str = "") -> Edit {
  sent("erase", at, prev, seen, ",\"from\":{json.quote(from)},\"to\":{json.quote(to)}")
}

pub fn ack(at: Str, prev: Tick, seen: Str = "") -> Edit { sent("ack", at, prev, seen, "") }

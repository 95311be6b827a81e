// The names of browsers, characters and edits, and how far someone has got with each browser's
// edits.

const name_bytes =
  ascii_set_where(byte => byte is 'a'..='z' | 'A'..='Z' | '0'..='9' | '_' | '-' | '.')

// Names break ties, so they're ASCII, which every language sorts the same way.
pub type Name = Text where is_name(it), "must be ASCII letters, digits, dots, dashes or underscores"

fn is_name(text: Str) -> Bool {
  not text.is_empty() and text.bytes.all(byte => name_bytes.has(byte))
}

// The largest integer that a browser's JavaScript holds exactly.
pub const max_tick = (1 << 53) - 1

// A reading of one browser's logical clock, which rises with each edit. It's 0 before the first.
pub type Tick = Int where 0 <= it <= max_tick

// How many ticks later each character was deleted than the one with the ID before it.
pub type Step = Int where -1 <= it <= 1

// The permanent ID of a character or an edit, written as "ann:7". IDs are ordered by tick first.
pub data Id { tick: Tick, browser: Name }

pub Id is Ordered

pub Id is Shown, FromText {
  misfit = "must be an ID such as ann:7"

  fn text(self) -> Text { "{@browser}:{@tick}" }

  fn read(text: Str) -> Id? {
    (name, digits) = text.cut(':')
    Id { browser: try Name.of(name), tick: try read_tick(try digits) }
  }
}

fn read_tick(digits: Str) -> Tick? {
  tick = try Tick.of(try digits.parse_digits(10))
  if tick > 0 { tick } else { none }
}

pub fn Id.plus(self, ticks: Int) -> Id { Id { ..self, tick: @tick + ticks } }

// An ID stands for itself and all that its browser did before.
pub fn Id.covers(self, other: Id) -> Bool { other.browser == @browser and other.tick <= @tick }

// Returns true if this ID comes right after the `size` IDs that begin with `first`.
pub fn Id.continues(self, first: Id, size: Size) -> Bool {
  @tick == first.tick + size and @browser == first.browser
}

// One browser's IDs from `first` through the tick `through`, written as "ann:7-9" or just "ann:7".
pub data Span { first: Id, through: Tick } where first.tick <= through

pub Span is Shown, FromText {
  misfit = "must be an ID or a range of them, such as ann:7-9"

  fn text(self) -> Text {
    if @through == @first.tick { "{@first}" } else { "{@first}-{@through}" }
  }

  fn read(text: Str) -> Span? {
    (name, ticks) = text.cut(':')
    (low, high) = (try ticks).cut('-')
    first = Id { browser: try Name.of(name), tick: try read_tick(low) }
    through = try read_tick(high else low)
    if first.tick <= through { Span { first, through } } else { none }
  }
}

pub fn Span.last(self) -> Id { Id { ..@first, tick: @through } }

// A set of edits that has, for each browser, all of them up to some tick.
pub type Version { ticks: Map<Name, Tick> = Map() }

pub Version is StandIn {
  fn stand_in(self) -> List<Id> { @latest() }
  fn from_stand_in(take latest: List<Id>) -> Version? { Version.of(latest) }
}

// Returns the least version that has all of these.
pub fn Version.of(ids: [Id]) -> Version {
  claim every name: Name {
    result.tick_of(name) == 0
      or any id in ids { id.covers(Id { tick: result.tick_of(name), browser: name }) }
  }

  var version = Version {}
  version.include_all(ids)
  version
}

pub fn Version.tick_of(self, browser: Name) -> Tick { @ticks.get(browser) else 0 }

pub fn Version.has(self, id: Id) -> Bool { id.tick <= @tick_of(id.browser) }

// Adds `id`, and all that its browser did before.
pub fn Version.include(edit self, id: Id) {
  if not @has(id) { @ticks[id.browser] = id.tick }
}

pub fn Version.include_all(edit self, ids: [Id]) {
  claim every other: Id {
    @has(other) == ((old self).has(other) or any id in ids { id.covers(other) })
  }

  for at, id in ids {
    invariant every other: Id {
      @has(other) == ((old self).has(other) or any done in ids[..at] { done.covers(other) })
    }

    @include(id)
  }
}

// Returns each browser's last ID, in the order of their names.
pub fn Version.latest(self) -> List<Id> {
  claim every id: Id {
    @has(id) == (id.tick == 0 or any last in result { last.covers(id) })
  }

  @ticks.map((browser, tick) => Id { tick, browser }).sorted_by(id => id.browser[..])
}

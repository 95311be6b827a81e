// Who takes part, how much of each one's editing has been applied, and what each has acknowledged.
// That decides when an edit may be applied, and when a deleted character may be purged.
import json { Json }
import ./edits { Edit }
import ./ids { Id, Name, Tick, Version, max_tick }

// An acknowledgement that came ahead of its browser's edits through the tick `after`.
pub data EarlyAck { after: Tick, have: Version }

// - `acked` is its applied edits, and what it has acknowledged with no earlier edit still to come.
// - `joined_at` is empty, unless an earlier build enrolled it. That took it to know of all that had
//   been applied by then, and a log has to replay to the text that it gave at the time.
// - `early` is in the order of `after`.
pub data Browser { acked: Version, joined_at: Version, early: List<EarlyAck> = [] }

pub Browser is Json { omits_defaults = true }

// Returns all that it has said that it has, even if that doesn't count for a purge yet.
pub fn Browser.reported(self) -> Version {
  claim every id: Id { result.has(id) == @acks_by(max_tick, id) }

  var reported = copy @acked
  for at, each in @early {
    invariant every id: Id {
      reported.has(id) == (@acked.has(id) or any done in @early[..at] { done.have.has(id) })
    }

    reported.include_all(each.have.latest())
  }

  reported
}

// Returns true if `id` may count as acknowledged once its own edits are applied through `tick`.
pub spec fn Browser.acks_by(self, tick: Int, id: Id) -> Bool {
  @acked.has(id) or any each in @early { each.after <= tick and each.have.has(id) }
}

pub type Roster {
  pub readonly enrolled: Map<Name, Browser> = Map(),
  pub readonly retired: Set<Name> = Set(),
  pub readonly applied: Version = Version.of([]),
}

pub Roster is Json

pub fn Roster.new() -> Roster { Roster {} }

// Enrolling a browser again changes nothing.
pub fn Roster.enroll(edit self, name: Name) {
  claim @enrolled.has(name)
  claim if (old @enrolled).has(name) { identical(self, old self) }
  claim identical(@applied, old @applied)
  claim every other: Name {
    other == name or identical(@enrolled.get(other), (old @enrolled).get(other))
  }

  // A newcomer is taken to know nothing, whatever happened to arrive before it came.
  claim if not (old @enrolled).has(name) {
    every id: Id { id.tick == 0 or not @knows(name, id) }
  }

  if not @enrolled.has(name) {
    @enrolled[name] = Browser { acked: Version.of([]), joined_at: Version.of([]) }
  }
}

pub fn Roster.retire(edit self, name: Name) {
  claim not @enrolled.has(name) and identical(@applied, old @applied)
  claim every other: Name {
    other == name or identical(@enrolled.get(other), (old @enrolled).get(other))
  }

  _ = @enrolled.swap_remove(name)
  @retired.add(name)
}

pub fn Roster.has_ever_enrolled(self, name: Name) -> Bool {
  @enrolled.has(name) or @retired.has(name)
}

pub fn Roster.has_acked(self, name: Name, id: Id) -> Bool {
  @enrolled.get(name) is some(browser) and browser.acked.has(id)
}

pub spec fn Roster.acks_by(self, name: Name, tick: Int, id: Id) -> Bool {
  @enrolled.get(name) is some(browser) and browser.acks_by(tick, id)
}

// Returns true if all of the browser's edits from here on were made knowing of this one.
pub fn Roster.knows(self, name: Name, id: Id) -> Bool {
  @has_acked(name, id) or (@enrolled.get(name) is some(browser) and browser.joined_at.has(id))
}

// Returns true if the edit is its browser's next, and none of its predecessors is missing.
pub fn Roster.is_ready(self, op: Edit) -> Bool {
  @enrolled.has(op.id.browser) and op.can_follow(@applied)
}

// Counts an edit as applied.
pub fn Roster.record(edit self, op: Edit) {
  // So an acknowledgement only counts once all of its browser's earlier edits have been applied.
  proved require op.prev == @applied.tick_of(op.id.browser)
  proved require every id in op.predecessors() { @applied.has(id) }

  claim every name: Name {
    @applied.tick_of(name)
      == if name == op.id.browser { op.last().tick } else { (old @applied).tick_of(name) }
  }

  // Its browser acknowledges the edit itself and its `seen`. Nobody is taken to have acknowledged
  // more than they said, and no acknowledgement is forgotten.
  claim every name: Name {
    every id: Id {
      @has_acked(name, id)
        == ((old self).has_acked(name, id) or (name == op.id.browser and op.acknowledges(id)))
    }
  }

  // A purge still waits for the same browsers, and an early acknowledgement for the same edits.
  claim every name: Name {
    identical(@enrolled.get(name)?.early, (old @enrolled).get(name)?.early)
  }

  claim every name: Name { @enrolled.has(name) == (old @enrolled).has(name) }

  @applied.include(op.last())
  edit author = @enrolled.get(op.id.browser) else panic("an applied edit's browser is enrolled")
  author.acked.include(op.last())
  author.acked.include_all(op.seen)
}

// Takes an acknowledgement that isn't an edit. It counts once its browser's edits are applied
// through the tick `made`, and never ahead of one that's already waiting.
pub fn Roster.acknowledge(edit self, name: Name, have: [Id], made: Tick) {
  proved require @enrolled.has(name)

  edit browser = @enrolled.get(name) else panic("an acknowledging browser is enrolled")
  if edit browser.early.last() is some(last) and made <= last.after {
    last.have.include_all(have)
  } else if made > @applied.tick_of(name) {
    browser.early.push(EarlyAck { after: made, have: Version.of(have) })
  } else {
    browser.acked.include_all(have)
  }
}

// Counts the browser's early acknowledgements that have no edit left to wait for.
pub fn Roster.release_acks(edit self, name: Name) {
  spec reached = (old @applied).tick_of(name)
  claim identical(@applied, old @applied)
  claim every other: Name { @enrolled.has(other) == (old @enrolled).has(other) }
  claim every other: Name {
    other == name or identical(@enrolled.get(other), (old @enrolled).get(other))
  }

  // None is lost, made up or taken back, and none counts ahead of an edit that it waits for.
  claim every tick: Tick {
    every id: Id {
      tick < reached or @acks_by(name, tick, id) == (old self).acks_by(name, tick, id)
    }
  }

  claim every id: Id { @has_acked(name, id) or not (old self).has_acked(name, id) }

  edit browser = @enrolled.get(name) else panic("an applied edit's browser is enrolled")
  while browser.early.first() is some(first) and first.after <= @applied.tick_of(name) {
    invariant every tick: Tick {
      every id: Id {
        tick < reached or browser.acks_by(tick, id) == (old self).acks_by(name, tick, id)
      }
    }

    invariant every id: Id { browser.acked.has(id) or not (old self).has_acked(name, id) }

    due = browser.early.remove(0)
    browser.acked.include_all(due.have.latest())
  }
}

// Returns true if the edit has been applied, and every enrolled browser has acknowledged it.
pub fn Roster.is_settled(self, id: Id) -> Bool {
  claim result == (@applied.has(id) and every name, _ in @enrolled { @has_acked(name, id) })

  // No edit that was made in ignorance of this one is still to come.
  claim if result {
    every name, _ in @enrolled { @knows(name, id) }
  }

  @applied.has(id) and @enrolled.all((_, browser) => browser.acked.has(id))
}

// Returns the tick through which a browser's edits are settled.
pub fn Roster.settled_tick(self, author: Name) -> Tick {
  claim every tick: Tick {
    (tick <= result) == @is_settled(Id { tick, browser: author })
  }

  applied = @applied.tick_of(author)
  min(applied, @enrolled.map((_, browser) => browser.acked.tick_of(author)).min() else applied)
}

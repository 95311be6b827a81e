// One shared file's state, and what each event does to it. It uses no ports.
part resends

import json { Json }
import ./document { Document }
import ./edits { Edit }
import ./held { Held }
import ./history { History }
import ./ids { Id, Name, Tick, Version, max_tick }
import ./letters { edited, has_unique_ids, purged, unranked, visible }
import ./purges { Purges }
import ./roster { Roster }
import ./runs

pub type Engine {
  pub readonly roster: Roster = Roster(),
  pub readonly document: Document = Document.of([]),
  pub readonly held: Held = Held(),
  history: History = History(),
  purges: Purges = Purges(),
}
  claim every pub method {
    if (old self).is_sound() { @is_sound() }
  }
  // Enrolling and retiring change no character, and nor may a method that's added later.
  claim every pub method except [receive, compact] { identical(@document, old @document) }
  // A purge waits for each browser until it's retired, and only it can acknowledge for itself.
  claim every pub method except [retire] {
    every name: Name {
      @roster.enrolled.has(name) or not (old @roster).enrolled.has(name)
    }
  }
  claim every pub method except [receive, acknowledge] {
    every name: Name {
      every id: Id {
        (old @roster).has_acked(name, id) or not @roster.has_acked(name, id) or id.tick == 0
      }
    }
  }

// No two characters share an ID, and none has one that a later edit could use.
pub spec fn Engine.is_sound(self) -> Bool {
  has_unique_ids(@document.letters()) and letters.is_within(@document.letters(), @roster.applied)
}

// An engine in the form that the journal's snapshot has. The last two fields are its `purges`,
// which earlier builds left out.
pub type Sealed {
  roster: Roster = Roster(),
  document: Document = Document.of([]),
  held: Held = Held(),
  history: History = History(),
  compacted: Version = Version.of([]),
  purged_through: Version? = none,
}

pub Sealed is Json { is_saved = true }

pub fn Sealed.of(take engine: Engine) -> Sealed {
  Sealed {
    roster: engine.roster,
    document: engine.document,
    held: engine.held,
    history: engine.history,
    compacted: engine.purges.deletions,
    purged_through: engine.purges.chars,
  }
}

pub fn Sealed.into_engine(take self) -> Engine {
  Engine {
    roster: @roster,
    document: @document,
    held: @held,
    history: @history,
    purges: Purges.of(@compacted, @purged_through),
  }
}

pub type Refusal =
  | not_enrolled(Name)
  | retired(Name)
  | has_held_edits(Name)
  | conflict(Id)
  | gone(id: Id, after: Id)
  | acks_stranger(Id)
  | acks_unapplied(Id)

pub Refusal is Shown {
  fn text(self) -> Text {
    match self {
      :not_enrolled(name) => "{name} isn't enrolled"
      :retired(name) => "{name} has been retired"
      :has_held_edits(name) => "{name} has held edits, which --drop-held would discard"
      :conflict(id) => "{id} conflicts with another edit from that browser"
      :gone(id, after) =>
        "an insert follows {after}, which isn't in the snapshot, so {id} is refused"
      :acks_stranger(id) => "{id} can't be acknowledged, since {id.browser} isn't enrolled"
      :acks_unapplied(id) => "{id} can't be acknowledged, since it hasn't been applied"
    }
  }
}

// What became of some edits. `applied` includes the held ones that they released, and the void
// ones.
pub data Receipt { applied: Int = 0, duplicates: Int = 0, void: List<Id> = [] }

pub Receipt is Json

pub fn Engine.new() -> Engine {
  claim result.is_sound()

  Engine {}
}

// A retired name isn't given out again, since edits that were made under it may still be on their
// way.
pub fn Engine.enroll(edit self, name: Name) {
  if @roster.retired.has(name) { fail Refusal.retired(name) }
  @roster.enroll(name)
}

// Stops waiting for a browser. Its applied edits stay, and no more of its edits will be applied.
pub fn Engine.retire(edit self, name: Name, drop_held: Bool) {
  claim every other: Name {
    other == name or identical(@roster.enrolled.get(other), (old @roster).enrolled.get(other))
  }

  if not @roster.has_ever_enrolled(name) { fail Refusal.not_enrolled(name) }
  if @held.count_from(name) > 0 and not drop_held { fail Refusal.has_held_edits(name) }
  @held.drop_from(name)
  @roster.retire(name)
}

// Takes each stretch of an edit that isn't stored yet as an edit of its own. If there's none, it's
// a duplicate.
pub fn Engine.receive(edit self, op: Edit, edit receipt: Receipt, is_logged: Bool = false) {
  claim if fails { identical(self, old self) }

  // An edit that has nothing to wait for is applied at once, and any other has no effect yet. If
  // it's partly stored and has its browser's next keystroke, that's claimed of each stretch, on
  // `admit`.
  spec is_ready = (old @roster).is_ready(op)
  spec reached = (old @roster).applied.tick_of(op.id.browser)
  spec is_split = op.id.tick <= reached < op.last().tick
    or (op.prev == reached and not (old @held).overlapping(op).is_empty())
  claim if is_ready and succeeds and not is_split { @roster.applied.has(op.last()) }
  claim if not is_ready and not is_split {
    identical(@document, old @document) and identical(@roster, old @roster)
  }

  // No keystroke is accepted in the place of a character that it doesn't type, deleted or not.
  spec differs = any letter in (old @document).letters() { letter.is_contradicted_by(op) }
  claim if differs and not is_logged and (old self).is_sound() { fails Refusal.conflict(op.id) }

  // Sending an applied edit again is safe, whatever has happened since.
  claim if (old @roster).applied.has(op.last())
      and not (old @history).contradicts(op)
      and (is_logged or ((old self).is_sound() and not differs)) {
    succeeds and receipt.duplicates == old receipt.duplicates + 1
  }

  (last_applied, overlapping) = (@roster.applied.tick_of(op.id.browser), @held.overlapping(op))
  if @is_conflict(op, last_applied, overlapping, is_logged) { fail Refusal.conflict(op.id) }

  stretches = new_stretches(op, last_applied, overlapping)
  if stretches.is_empty() { receipt.duplicates += 1 }
  for stretch in stretches {
    @check_names(stretch)
    @check_place(stretch, sent_as: op.id)
  }

  prove if is_ready and not is_split { stretches.size == 1 and identical(stretches[0], op) }
  for at, stretch in stretches {
    invariant if at == 0 { identical(@roster, old @roster) }
    invariant if is_ready and not is_split and at > 0 { @roster.applied.has(op.last()) }

    @admit(stretch, edit receipt)
  }
}

// Applies a new edit and all that were waiting for it, or holds it back.
fn Engine.admit(edit self, op: Edit, edit receipt: Receipt) {
  claim if (old @roster).is_ready(op) {
    @roster.applied.has(op.last())
  } else {
    identical(@document, old @document) and identical(@roster, old @roster)
  }

  claim if (old self).is_sound() { @is_sound() }
  claim every name: Name {
    @roster.enrolled.has(name) == (old @roster).enrolled.has(name)
  }

  if @roster.is_ready(op) {
    @apply(op, edit receipt)
    @roster.release_acks(op.id.browser)  // They were made after the edit, so they can't void it.
    while @held.take_ready(@roster.applied, each => @roster.is_ready(each)) is some(released) {
      @apply(released, edit receipt)
      @roster.release_acks(released.id.browser)
    }
  } else {
    @held.add(op)
  }
}

// Takes a browser's word that it has all up to `have`. Its own edits there, and any that are held,
// may follow a character whose deletion this acknowledges, so it doesn't count until they're
// applied.
pub fn Engine.acknowledge(edit self, name: Name, have: [Id]) {
  claim succeeds
    == ((old @roster).enrolled.has(name) and every id in have {
      id.browser == name
        or ((old @roster).has_ever_enrolled(id.browser) and (old @roster).applied.has(id))
    })

  claim if fails { identical(self, old self) }

  // It isn't an edit, and is for this browser alone.
  claim identical(@roster.applied, (old @roster).applied) and identical(@held, old @held)
  claim every other: Name {
    other == name or identical(@roster.enrolled.get(other), (old @roster).enrolled.get(other))
  }

  // It records exactly what `have` says, and takes nothing back.
  claim if succeeds {
    every id: Id {
      @roster.acks_by(name, max_tick, id)
        == ((old @roster).acks_by(name, max_tick, id) or any last in have { last.covers(id) })
    }
  }

  claim every id: Id {
    @roster.has_acked(name, id) or not (old @roster).has_acked(name, id)
  }

  // Nothing more will count while an edit that it says it has made, or that's held, isn't applied.
  spec reached = (old @roster).applied.tick_of(name)
  claim every tick: Tick {
    if tick >= reached
        and ((old @held).last_tick(name) > tick
          or any own in have { own.browser == name and own.tick > tick }) {
      every id: Id {
        @roster.acks_by(name, tick, id) == (old @roster).acks_by(name, tick, id)
      }
    }
  }

  // With nothing to wait for, it counts at once.
  spec is_due = (old @held).last_tick(name) <= reached
    and (every id in have { (old @roster).applied.has(id) })
    and (old @roster).enrolled.get(name) is some(browser)
    and browser.early.is_empty()
  claim if succeeds and is_due {
    every id in have { @roster.has_acked(name, id) }
  }

  if not @roster.enrolled.has(name) { fail @why_not_enrolled(name) }
  for id in have {
    if not @roster.has_ever_enrolled(id.browser) { fail Refusal.acks_stranger(id) }
    if id.browser != name and not @roster.applied.has(id) { fail Refusal.acks_unapplied(id) }
  }

  @roster.acknowledge(name, have, max(Version.of(have).tick_of(name), @held.last_tick(name)))
}

// Forgets what no browser can still refer to. Nothing is purged while a browser has missed a purge.
pub fn Engine.compact(edit self) {
  spec had = (old @document).letters()
  claim @document.letters() == if @may_purge() { purged(had, @roster, none) } else { had }
  claim if (old @purges).is_complete() { @may_purge() == (old self).may_purge() }

  // Just the characters whose deletion everyone has acknowledged go. The rest keep their order.
  claim if @may_purge() {
    @document.letters().map(unranked)
      == had.filter(letter => not letter.can_purge(@roster)).map(unranked)
  }

  // No reader sees a change, and no acknowledgement or held edit is lost.
  claim visible(@document.letters()) == visible(had)
  claim identical(@roster, old @roster) and identical(@held, old @held)

  @purges.complete(@roster.applied, @history)
  @history.forget_settled(@roster)
  if not @may_purge() { return }

  proof if @is_sound() { letters.purge_keeps_ids_unique(had, @roster, none) }
  proof letters.purge_keeps_the_rest(had, @roster, none)
  all = runs.cut_at_settled(@document.to_runs(), @roster)
  @purges.record(all, @roster)
  @document = Document.of(runs.purge(all, @roster))
}

fn Engine.may_purge(self) -> Bool { @purges.are_settled(@roster) }

// Returns the edits that a browser lacks, if it has what it has acknowledged and all up to `have`.
// Returns none if some were forgotten before it enrolled.
pub fn Engine.lacking(self, name: Name, have: [Id]) -> List<Edit>? {
  var known = @reported_by(name)
  known.include_all(have)
  @history.between(known, @roster.applied)
}

pub fn Engine.reported_by(self, name: Name) -> Version {
  browser = @roster.enrolled.get(name) else fail @why_not_enrolled(name)
  browser.reported()
}

fn Engine.why_not_enrolled(self, name: Name) -> Refusal {
  if @roster.retired.has(name) { :retired(name) } else { :not_enrolled(name) }
}

// An edit that waited for a stranger would hold up the rest of its browser's edits for good.
fn Engine.check_names(self, op: Edit) {
  if not @roster.enrolled.has(op.id.browser) { fail @why_not_enrolled(op.id.browser) }
  for id in op.predecessors() {
    if not @roster.has_ever_enrolled(id.browser) { fail Refusal.not_enrolled(id.browser) }
  }
}

// A character may have been purged before a browser enrolled, and so without its acknowledgement.
// An insert after it can't be placed, and making it void would let compaction change the text.
fn Engine.check_place(self, op: Edit, sent_as: Id) {
  :insert(insert) = op.change() else return
  after = insert.after else return
  if @purges.may_include(after, @roster.applied)
      and @document.deletions_of(after) is none
      and not @purges.are_known_to(op, @roster) {
    fail Refusal.gone(sent_as, after)
  }
}

fn Engine.apply(edit self, op: Edit, edit receipt: Receipt) {
  proved require @roster.is_ready(op)
  spec had = (old @document).letters()
  spec was_sound = (old self).is_sound()
  claim if was_sound { @document.letters() == edited(had, op, @roster) }
  claim if was_sound { @is_sound() }
  claim every name: Name {
    @roster.enrolled.has(name) == (old @roster).enrolled.has(name)
  }

  claim every id: Id {
    @roster.applied.has(id) == ((old @roster).applied.has(id) or op.last().covers(id))
  }

  @roster.record(op)  // This comes first, since the edit was made knowing what it acknowledges.
  receipt.applied += 1
  is_void = @is_void(op)
  @history.add(op, is_void)
  match op.change() {
    :insert(_) if is_void => receipt.void.push(op.id)
    :insert(insert) => {
      proof if was_sound {
        letters.insert_keeps_ids_unique(had, op.id, insert.after, insert.text.list)
      }

      @document.insert(op.id, insert.after, insert.text)
    }
    :delete(delete) => for at, span in delete.chars {
      invariant if was_sound {
        @document.letters() == letters.all_deleted(had, delete.chars[..at], op.id)
      }

      @document.delete(span, op.id)
    }
    :erase(erase) => {
      lowest_by = if erase.step() > 0 { op.id } else { op.last() }
      proof letters.erased_as_span(had, erase, op.id, lowest_by)
      @document.delete(erase.span(), lowest_by, erase.step())
    }
    :ack => {}
  }
}

// An insert is void if it follows something that was never a character, or that its browser knew to
// be deleted. Given `check_place`, it knows that of a purged one, so purging changes no answer.
fn Engine.is_void(self, op: Edit) -> Bool {
  spec text = @document.letters()
  claim if has_unique_ids(text) { result == letters.is_void(text, op, @roster) }

  :insert(insert) = op.change() else return false
  after = insert.after else return false
  deletions = @document.deletions_of(after) else return true
  deletions.any(deletion => @roster.knows(op.id.browser, deletion))
}

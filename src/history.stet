// The applied edits that some browser may still lack, with keystrokes packed into runs.
import json { Json }
import ./causal { in_causal_order, is_causal }
import ./edits { Edit }
import ./ids { Id, Name, Tick, Version }
import ./roster { Roster }

// The edit has no `seen`, which is only for the engine.
data Entry { op: Edit, is_void: Bool = false }

Entry is Json { omits_defaults = true }

// Each chain is the end of one browser's applied edits, with no gaps.
pub type History { chains: Map<Name, List<Entry>> = Map() }

pub History is Json

pub fn History.new() -> History { History {} }

pub fn History.add(edit self, op: Edit, is_void: Bool) {
  push_packed(edit @chains.get_or_insert(op.id.browser, []), op, is_void)
}

fn push_packed(edit chain: List<Entry>, op: Edit, is_void: Bool) {
  if edit chain.last() is some(last) and last.is_void == is_void {
    rest = last.op.absorb(op) else return
    chain.push(Entry { op: rest, is_void })
  } else {
    chain.push(Entry { op: Edit(op.id, op.prev, op.change()), is_void })
  }
}

// Returns the edits in `applied` that aren't in `have`, each after its predecessors. Returns none
// if some of them have been forgotten.
pub fn History.between(self, have: Version, applied: Version) -> List<Edit>? {
  claim if result is some(ops) { is_causal(have, ops) }

  var lacking = List<Edit>()
  for latest in applied.latest() {
    if have.has(latest) { continue }
    from = have.tick_of(latest.browser)
    entries = packed_after(try @chains.get(latest.browser), from)
    if (try entries.first()).op.prev > from { return none }
    for entry in take entries { lacking.push(entry.to_forward()) }
  }

  in_causal_order(have, lacking)
}

// Returns true if something different was applied in any of this edit's place, as far as that's
// remembered.
pub fn History.contradicts(self, op: Edit) -> Bool {
  chain = @chains.get(op.id.browser) else return false
  newest = chain.last() else return false
  end = op.last().tick
  is_partly_new = end > newest.op.last().tick
  for entry in entries_after(chain, op.prev) {
    (prev, last) = (max(op.prev, entry.op.prev), min(end, entry.op.last().tick))
    if last <= prev { break }
    if entry.op.part(prev, last) != op.part(prev, last) { return true }

    // A mere duplicate's `prev` may be a tick that was skipped, and a log may have such an edit.
    if is_partly_new and not entry.op.can_cut_at(prev) { return true }
  }

  false
}

pub fn History.forget_settled(edit self, roster: Roster) {
  for author, edit chain in @chains { chain = packed_after(chain, roster.settled_tick(author)) }
}

// Returns each browser's last ID that has been forgotten.
pub fn History.forgotten(self, applied: Version) -> List<Id> {
  applied.latest().map(latest => {
    oldest = @chains.get(latest.browser)?.first() else return latest
    Id { ..latest, tick: oldest.op.prev }
  })
}

// The first of them may begin before `tick`.
fn entries_after(chain: [Entry], tick: Tick) -> [Entry] {
  chain[chain.partition_point(entry => entry.op.last().tick <= tick)..]
}

// Packs the ticks after `tick` afresh, since how far an erase can go depends on where it begins,
// and an earlier build didn't join deletes.
fn packed_after(chain: [Entry], tick: Tick) -> List<Entry> {
  var packed = List<Entry>()
  for entry in entries_after(chain, tick) {
    if entry.op.prev < tick {
      rest = entry.op.part(tick, entry.op.last().tick) else panic("the entry ends after the tick")
      push_packed(edit packed, rest, entry.is_void)
    } else {
      push_packed(edit packed, entry.op, entry.is_void)
    }
  }

  packed
}

// A void insert is passed on as an edit that does nothing, so browsers needn't know what makes one
// void.
fn Entry.to_forward(take self) -> Edit {
  if @is_void { Edit(@op.last(), @op.prev, :ack) } else { @op }
}

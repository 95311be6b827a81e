// The applied edits that some browser may still lack, with keystrokes packed into runs.
import json { Json }
import ./edits { Edit }
import ./ids { Name, Tick, Version }
import ./roster { Roster }

// The edit has no `seen`, which is only for the engine.
data Entry { op: Edit, is_void: Bool = false }

Entry is Json { omits_defaults = true }

// Each chain is the end of one browser's applied edits, with no gaps.
pub type History { chains: Map<Name, List<Entry>> = Map() }

pub History is Json

pub fn History.new() -> History { History {} }

pub fn History.add(edit self, op: Edit, is_void: Bool) {
  edit chain = @chains.get_or_insert(op.id.browser, [])
  if edit chain.last() is some(last) and last.is_void == is_void and last.op.absorb(op) { return }
  chain.push(Entry { op: Edit(op.id, op.prev, op.change()), is_void })
}

// Returns the edits in `applied` that aren't in `have`, each after its predecessors. Returns none
// if some of them have been forgotten.
pub fn History.between(self, have: Version, applied: Version) -> List<Edit>? {
  var lacking = List<Edit>()
  for latest in applied.latest() {
    if have.has(latest) { continue }
    from = have.tick_of(latest.browser)
    entries = entries_after(try @chains.get(latest.browser), from)
    if (try entries.first()).op.prev > from { return none }
    for entry in entries { lacking.push(entry.rest_after(from).to_forward()) }
  }

  // An edit's tick is above its predecessors', so this order is causal.
  lacking.sort_by(op => (op.id.tick, op.id.browser[..]))
  lacking
}

// Returns true if a different edit was applied in this one's place, as far as that's remembered.
pub fn History.contradicts(self, op: Edit) -> Bool {
  chain = @chains.get(op.id.browser) else return false
  oldest = chain.first() else return false
  (prev, last) = (max(op.prev, oldest.op.prev), op.last().tick)
  if last <= prev { return false }

  entry = entries_after(chain, prev).first() else return false
  entry.op.part(prev, last) != op.part(prev, last)
}

pub fn History.forget_settled(edit self, roster: Roster) {
  for author, edit chain in @chains {
    settled = roster.settled_tick(author)
    chain = entries_after(chain, settled).map(entry => entry.rest_after(settled))
  }
}

// The first of them may begin before `tick`.
fn entries_after(chain: [Entry], tick: Tick) -> [Entry] {
  chain[chain.partition_point(entry => entry.op.last().tick <= tick)..]
}

fn Entry.rest_after(self, tick: Tick) -> Entry {
  op = @op.part(max(@op.prev, tick), @op.last().tick) else panic("the entry ends after the tick")
  Entry { op, is_void: @is_void }
}

// A void insert is passed on as an edit that does nothing, so browsers needn't know what makes one
// void.
fn Entry.to_forward(take self) -> Edit {
  if @is_void { Edit(@op.last(), @op.prev, :ack) } else { @op }
}

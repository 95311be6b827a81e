// Edits that are waiting for their predecessors.
import sorted { SortedMap }
import ./edits { Edit }
import ./ids { Id, Name, Tick, Version }

// `awaited` is the highest ID that the edit lacked when it was last checked. Going by that, an edit
// with many ranges is checked about once for each browser, and not after each applied edit.
data Waiting { op: Edit, awaited: Id? = none }

// Each browser's edits by their `prev`. No two of them overlap.
pub type Held { queues: Map<Name, SortedMap<Tick, Waiting>> = Map() }

pub Held is StandIn {
  fn stand_in(self) -> List<Edit> {
    var ops = List<Edit>()
    for _, queue in @queues { ops.append(queue.iter().map((_, waiting) => waiting.op)) }
    ops
  }

  fn from_stand_in(take ops: List<Edit>) -> Held? {
    var held = Held()
    for op in ops { held.add(op) }
    held
  }
}

pub fn Held.new() -> Held { Held {} }

pub fn Held.size(self) -> Int { @queues.map((_, queue) => queue.size).sum() }

pub fn Held.count_from(self, name: Name) -> Size { @queues.get(name)?.size else 0 }

// Returns the last tick of a browser's held edits, or 0 if it has none.
pub fn Held.last_tick(self, name: Name) -> Tick {
  queue = @queues.get(name) else return 0
  newest = queue.last() else return 0
  newest.value.op.last().tick
}

pub fn Held.drop_from(edit self, name: Name) { _ = @queues.swap_remove(name) }

pub fn Held.add(edit self, op: Edit) {
  _ = @queues.get_or_insert(op.id.browser, SortedMap.new()).put(op.prev, Waiting { op })
}

pub fn Held.remove(edit self, name: Name, prev: Tick) -> Edit? {
  edit queue = try @queues.get(name)
  (try queue.remove(prev)).op
}

// Returns the first browser that has an edit here.
pub fn Held.first_browser(self) -> Name? {
  @queues.keys().first_where(name => @count_from(name) > 0)
}

// Returns the browser's next edit after `applied`, if that's here.
pub fn Held.next_from(self, name: Name, applied: Version) -> read Edit? {
  (try @queues.get(name)).get(applied.tick_of(name))?.op
}

// Returns the edits that have some of the same place in their browser's chain, in order.
pub fn Held.overlapping(self, op: Edit) -> List<read Edit> {
  var found = List<read Edit>()
  queue = @queues.get(op.id.browser) else return found
  for entry in queue.iter().less_than(op.last().tick).descending() {
    if entry.value.op.last().tick <= op.prev { break }
    found.push(entry.value.op)
  }

  found.reverse()
  found
}

// Removes and returns an edit that has nothing left to wait for. `is_ready` has to be false of an
// edit that can't follow `applied`.
pub fn Held.take_ready(edit self, applied: Version, is_ready: fn(Edit) -> Bool) -> Edit? {
  claim if result is some(op) { is_ready(op) }

  for browser, edit queue in @queues {
    prev = applied.tick_of(browser)
    edit next = queue.get(prev) else continue
    if next.awaited is some(id) and not applied.has(id) { continue }
    if is_ready(next.op) {
      ready = next.op
      _ = queue.remove(prev)
      return ready
    }

    next.awaited = next.op.highest_lacking(applied)
  }

  none
}

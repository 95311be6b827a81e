// The edits that have arrived ahead of their predecessors.
import sorted { SortedMap }
import ./edits { Edit }
import ./ids { Name, Tick }

// Each browser's edits by their `prev`. No two of them overlap.
pub type Held { queues: Map<Name, SortedMap<Tick, Edit>> = Map() }

pub Held is StandIn {
  fn stand_in(self) -> List<Edit> {
    var ops = List<Edit>()
    for _, queue in @queues { ops.append(queue.values()) }
    ops
  }

  fn from_stand_in(take ops: List<Edit>) -> Held? {
    var held = Held()
    for op in ops { held.add(op) }
    held
  }
}

pub fn Held.new() -> Held { Held {} }

pub fn Held.size(self) -> Int { @queues.map((_, queue) => queue.size).sum() }

pub fn Held.count_from(self, name: Name) -> Size { @queues.get(name)?.size else 0 }

pub fn Held.drop_from(edit self, name: Name) { _ = @queues.swap_remove(name) }

pub fn Held.add(edit self, op: Edit) {
  _ = @queues.get_or_insert(op.id.browser, SortedMap.new()).put(op.prev, op)
}

// Returns an edit that has some of the same place in its browser's chain.
pub fn Held.overlapping(self, op: Edit) -> read Edit? {
  queue = try @queues.get(op.id.browser)
  nearest = try queue.iter().less_than(op.last().tick).descending().first()
  if nearest.value.last().tick > op.prev { nearest.value } else { none }
}

// Removes and returns an edit that has nothing left to wait for.
pub fn Held.take_ready(edit self, is_ready: fn(Edit) -> Bool) -> Edit? {
  claim if result is some(op) { is_ready(op) }

  for _, edit queue in @queues {
    if queue.first() is some(first) and is_ready(first.value) {
      ready = first.value
      _ = queue.pop_first()
      return ready
    }
  }

  none
}

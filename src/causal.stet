// Puts applied edits in an order in which a returning browser can apply them.
import ./edits { Edit }
import ./held { Held }
import ./ids { Name, Version }

// Starting from `have`, each edit is its browser's next, and comes after its predecessors.
pub spec fn is_causal(have: Version, ops: [Edit]) -> Bool {
  op = ops.last() else return true
  earlier = ops[..ops.size - 1]
  is_causal(have, earlier)
    and op.prev == tick_after(have, earlier, op.id.browser)
    and every id in op.predecessors() { id.tick <= tick_after(have, earlier, id.browser) }
}

spec fn tick_after(have: Version, ops: [Edit], name: Name) -> Int {
  op = ops.last() else return have.tick_of(name)
  if op.id.browser == name { op.last().tick } else { tick_after(have, ops[..ops.size - 1], name) }
}

// The order of IDs is nearly causal, but a delete's range may end on a tick that isn't a
// character's. The edit that covers that tick can have a higher ID, so the delete waits for it.
pub fn in_causal_order(have: Version, take ops: List<Edit>) -> List<Edit> {
  claim is_causal(have, result)

  ops.sort_by(op => (op.id.tick, op.id.browser[..]))
  ops.reverse()
  var ordered = List<Edit>(), reached = copy have, waiting = Held()
  while (ops.pop() else break_cycle(edit waiting, reached)) is some(op) {
    if not op.can_follow(reached) {
      waiting.add(op)
      continue
    }

    var next: Edit? = op
    while next.take() is some(ready) {
      invariant is_causal(have, ordered)
      invariant every name: Name { reached.tick_of(name) == tick_after(have, ordered, name) }
      invariant if next is some(chosen) { chosen.can_follow(reached) }

      reached.include(ready.last())
      ordered.push(ready)
      next = waiting.take_ready(reached, each => each.can_follow(reached))
    }
  }

  if waiting.size() > 0 { panic("the engine applied these edits in some order") }
  ordered
}

// An erase that was joined from applied deletes waits for its `to`, so it may now wait for an edit
// that waits for its first keystroke. Removes and returns as much of such an erase as can follow
// `reached`.
fn break_cycle(edit waiting: Held, reached: Version) -> Edit? {
  start = try start_to_cut_off(waiting, reached)
  whole = try waiting.remove(start.id.browser, start.prev)
  add_repacked(edit waiting, try whole.part(start.last().tick, whole.last().tick))
  start
}

// Of the erases in a cycle that could begin, the one with the highest ID is cut.
fn start_to_cut_off(waiting: Held, reached: Version) -> Edit? {
  starts = cycle(waiting, reached)
    .filter_map(name => waiting.next_from(name, reached)?.ready_start(reached))
  starts.max_by(op => op.id)
}

// Returns some browsers whose next edits wait for each other.
fn cycle(waiting: Held, reached: Version) -> List<Name> {
  var browser = waiting.first_browser() else return []
  var path = List<Name>()
  loop {
    if path.find(browser) is some(at) { return path.split_off(at) }
    path.push(browser)
    next = waiting.next_from(browser, reached) else return []
    browser = next.highest_lacking(reached)?.browser else return []
  }
}

// What's left of an erase begins later, so it may be able to stand for more of what follows it, and
// so may what's left of that.
fn add_repacked(edit waiting: Held, take rest: Edit) {
  while waiting.remove(rest.id.browser, rest.last().tick) is some(next) {
    left = rest.absorb(next) else continue
    waiting.add(rest)
    rest = left

    // An edit that lost no keystroke begins where it did, so from there on the packing is the same.
    if rest == next { break }
  }

  waiting.add(rest)
}

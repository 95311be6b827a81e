// An edit may have keystrokes that are stored already, however those were packed. It's a conflict
// if any of them differs, and otherwise just its new ones are taken.
//
// Here the browser's edits are applied through the tick `reached`, and `overlapping` has its held
// ones that are in the edit's place.
part of engine

// The store knows a browser's keystrokes in three ways, and the edit has to agree with each.
// - The document has those that typed a character, until it's purged. It can only compare the
//   character, but it outlasts the history. An edit from the log skips this, since earlier builds
//   took edits that differed.
// - The history has all of each applied one, until it's settled and compaction forgets it.
// - The held edits have all of each one that isn't applied yet.
fn Engine.is_conflict(
  self,
  op: Edit,
  reached: Tick,
  overlapping: [read Edit],
  is_logged: Bool,
) -> Bool {
  claim if op.prev >= reached and overlapping.is_empty() { not result }

  if op.prev < reached {
    if not is_logged and op.id.tick <= reached and @document.contradicts(op) { return true }
    if @history.contradicts(op) { return true }
    if op.last().tick <= reached { return false }

    // Even if the last applied keystroke is forgotten, the edit can't skip its tick.
    if not op.can_cut_at(reached) { return true }
  }

  not overlapping.all(waiting => waiting.agrees_with(op))
}

// Returns the unbroken parts of an edit that are neither applied nor held.
fn new_stretches(op: Edit, reached: Tick, overlapping: [read Edit]) -> List<Edit> {
  // It isn't a conflict.
  proved require if reached < op.last().tick {
    op.can_cut_at(max(op.prev, reached))
      and every waiting in overlapping { waiting.agrees_with(op) }
  }

  // Each is a part of the edit, and only the one with its first keystroke acknowledges anything.
  claim every stretch in result { stretch.is_part_of(op) }

  // None has an applied tick, and an edit that overlaps nothing is taken as it is.
  claim every stretch in result { stretch.prev >= reached and op.can_cut_at(stretch.prev) }
  claim if op.last().tick <= reached { result.is_empty() }
  claim if op.prev >= reached and overlapping.is_empty() { result == [op] }

  var from = max(op.prev, reached)
  if from >= op.last().tick { return [] }
  if from == op.prev and overlapping.is_empty() { return [op] }

  var stretches = List<Edit>()
  for waiting in overlapping {
    invariant every stretch in stretches { stretch.is_part_of(op) }
    invariant every stretch in stretches { stretch.prev >= reached and op.can_cut_at(stretch.prev) }
    invariant from >= reached and (from == op.prev or from >= op.id.tick)

    if op.stretch(from, waiting.prev) is some(stretch) { stretches.push(stretch) }
    from = max(from, waiting.last().tick)
  }

  if op.stretch(from, op.last().tick) is some(rest) { stretches.push(rest) }
  stretches
}

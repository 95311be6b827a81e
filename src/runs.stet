// The text as a list of runs, which is how a snapshot holds it, and the purging of deleted ones.
part proofs/runs

import json { Json }
import ./edits { Chars }
import ./ids { Id, Step, max_tick }
import ./letters { Letter, Mark, mark, purged, spelled }
import ./roster { Roster }

// Adjacent characters with consecutive IDs, starting at `id`.
// - `deleted_by` has each browser's first deletion of the first, in order. Visible ones have none.
// - `step` gives the deletions of the rest. It's 0 if they're all the same.
// - `ranks_as` is the lowest ID that was purged from just before them, if that's below their own.
pub data Run {
  id: Id,
  text: Chars,
  deleted_by: List<Id> = [],
  step: Step = 0,
  ranks_as: Id? = none,
}
  where step == 0 or (deleted_by.size == 1 and text.list.size > 1),
    deleted_by.all(first => 0 <= first.tick + step * (text.list.size - 1) <= max_tick)

pub Run is Json { omits_defaults = true }

// An insert moves right from the character that it follows, and stops at the first lower rank. A
// deleted character can be what stops it, so one that's purged leaves its rank to the next run.
pub fn rank_of(id: Id, ranks_as: Id?) -> read Id {
  if ranks_as is some(lower) and lower < id { lower } else { id }
}

pub fn Run.rank(self) -> Id { rank_of(@id, @ranks_as) }

pub spec fn Run.letters(self) -> List<Letter> {
  spelled(@id, @text.list, @deleted_by, @step, @rank())
}

pub spec fn letters_of(runs: [Run]) -> List<Letter> { runs.flat_map(run => run.letters()) }

// Returns the deletions of the character that's `at` places into a run.
pub fn deletions_at(deleted_by: [Id], step: Step, at: Size) -> List<Id> {
  claim result == letters.all_stepped(deleted_by, step, at)
  claim letters.can_step(deleted_by, step, at)

  deleted_by.map(deletion => deletion.plus(step * at))
}

fn Run.part(self, start: Size, end: Size) -> Run {
  claim result.letters() == @letters()[start..end]

  Run {
    id: @id.plus(start),
    text: Chars { list: @text.list[start..end] },
    deleted_by: deletions_at(@deleted_by, @step, start),
    step: if end - start > 1 { @step } else { 0 },
    ranks_as: if start == 0 { @ranks_as } else { none },
  }
}

// Returns the step with which this run can take in the first character of the next, if it can.
fn Run.step_to(self, next: Run) -> Step? {
  size = @text.list.size
  if not next.id.continues(@id, size) or next.ranks_as is not none { return none }
  if @step == 0 and next.deleted_by == @deleted_by { return 0 }

  [first] = @deleted_by else return none
  [following] = next.deleted_by else return none
  step: Step = if size > 1 { @step } else if following.tick > first.tick { 1 } else { -1 }
  if following.browser == first.browser and following.tick == first.tick + step * size {
    step
  } else {
    none
  }
}

// Takes in as many of the next run's characters as it can, and returns how many.
fn Run.absorb(edit self, next: Run) -> Size {
  claim result <= next.text.list.size
  claim @letters() == (old self).letters() + next.letters()[..result]

  step = @step_to(next) else return 0
  taken = if next.step == step { next.text.list.size } else { 1 }
  @text.list.extend(next.text.list[..taken])
  @step = step
  taken
}

// Makes each run as long as it can be, from the start of the text. One may take just the first
// character of the next, so the result doesn't depend on where the runs were cut before.
pub fn pack(take runs: List<Run>) -> List<Run> {
  claim letters_of(result) == letters_of(old runs)

  var packed = List<Run>()
  for at, run in take runs {
    invariant letters_of(packed) == letters_of((old runs)[..at])

    taken = if edit packed.last() is some(last) { last.absorb(run) } else { 0 }
    size = run.text.list.size

    // The rest of this run is all that's still to be added.
    prove letters_of(packed) + run.letters()[taken..size] == letters_of((old runs)[..at + 1])
    if taken == 0 { packed.push(run) } else if taken < size { packed.push(run.part(taken, size)) }
  }

  packed
}

// Each character's own deletions give the same answer as the first's.
pub spec fn Run.purges_as_one(self, roster: Roster) -> Bool {
  every letter in @letters() { letter.can_purge(roster) == @can_purge(roster) }
}

// Cuts each run in two if everyone has acknowledged just some of its deletions.
pub fn cut_at_settled(take runs: List<Run>, roster: Roster) -> List<Run> {
  claim letters_of(result) == letters_of(old runs)
  claim every run in result { run.purges_as_one(roster) }

  var cut = List<Run>()
  for at, run in take runs {
    invariant letters_of(cut) == letters_of((old runs)[..at])
    invariant every each in cut { each.purges_as_one(roster) }

    if run.settled_boundary(roster) is some(boundary) {
      cut.push(run.part(0, boundary))
      cut.push(run.part(boundary, run.text.list.size))
    } else {
      cut.push(run)
    }
  }

  cut
}

// Returns the place in the run where its settled deletions meet the others, if it has both.
fn Run.settled_boundary(self, roster: Roster) -> Size? {
  if @step == 0 { return none }
  first = @deleted_by[0]
  settled = roster.settled_tick(first.browser)
  boundary = if @step > 0 { settled - first.tick + 1 } else { first.tick - settled }
  if 0 < boundary < @text.list.size { boundary } else { none }
}

fn Run.can_purge(self, roster: Roster) -> Bool {
  claim result == any deletion in @deleted_by {
    roster.applied.has(deletion)
      and every name, _ in roster.enrolled { roster.has_acked(name, deletion) }
  }

  // It isn't visible, and nobody can still type after it.
  claim if result { not @deleted_by.is_empty() }
  claim if result {
    every name, _ in roster.enrolled {
      any deletion in @deleted_by { roster.knows(name, deletion) }
    }
  }

  @deleted_by.any(deletion => roster.is_settled(deletion))
}

// Leaves out the runs that no browser can still refer to.
pub fn purge(runs: [Run], roster: Roster) -> List<Run> {
  proved require every run in runs { run.purges_as_one(roster) }
  claim letters_of(result) == purged(letters_of(runs), roster, none)

  // The others stay, in their order.
  claim result.map(unranked) == runs.filter(run => not run.can_purge(roster)).map(unranked)

  var kept = List<Run>(), lowest_purged: Id? = none
  for at, run in runs {
    invariant letters_of(kept) + purged(letters_of(runs[at..]), roster, mark_of(lowest_purged))
      == purged(letters_of(runs), roster, none)

    rank = if lowest_purged is some(lowest) and lowest < run.rank() { lowest } else { run.rank() }
    proof purge_first(runs[at..], roster, mark_of(lowest_purged), rank)
    if run.can_purge(roster) {
      lowest_purged = rank
    } else {
      kept.push(Run { ..run, ranks_as: if rank == run.id { none } else { rank } })
      lowest_purged = none
    }
  }

  kept
}

spec fn mark_of(id: Id?) -> Mark? { mark(try id) }

spec fn unranked(run: Run) -> Run { Run { ..run, ranks_as: none } }

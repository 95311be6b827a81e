// The text as a list of runs, which is how a snapshot holds it, and the purging of deleted ones.
part proofs/runs

import json { Json }
import ./edits { Chars }
import ./ids { Id }
import ./letters { Letter, Mark, mark, purged, spelled }
import ./roster { Roster }

// Adjacent characters with consecutive IDs, starting at `id`.
// - `deleted_by` has each browser's first deletion of them, in order. Visible ones have none.
// - `ranks_as` is the lowest ID that was purged from just before them, if that's below their own.
pub data Run { id: Id, text: Chars, deleted_by: List<Id> = [], ranks_as: Id? = none }

pub Run is Json { omits_defaults = true }

// An insert moves right from the character that it follows, and stops at the first lower rank. A
// deleted character can be what stops it, so one that's purged leaves its rank to the next run.
pub fn Run.rank(self) -> Id {
  if @ranks_as is some(lower) and lower < @id { lower } else { @id }
}

pub spec fn Run.letters(self) -> List<Letter> { spelled(@id, @text.list, @deleted_by, @rank()) }

pub spec fn letters_of(runs: [Run]) -> List<Letter> { runs.flat_map(run => run.letters()) }

fn Run.continues(self, earlier: Run) -> Bool {
  @id.continues(earlier.id, earlier.text.list.size)
    and @deleted_by == earlier.deleted_by
    and @ranks_as is none
}

// Joins each run to the one before it, where one run can stand for both.
pub fn pack(take runs: List<Run>) -> List<Run> {
  claim letters_of(result) == letters_of(old runs)

  var packed = List<Run>()
  for at, run in take runs {
    invariant letters_of(packed) == letters_of((old runs)[..at])

    if edit packed.last() is some(last) and run.continues(last) {
      proof letters.spelled_in_two(
        last.id,
        last.text.list,
        run.id,
        run.text.list,
        run.deleted_by,
        last.rank(),
      )
      last.text.list.extend(run.text.list)
    } else {
      packed.push(run)
    }
  }

  packed
}

fn Run.can_purge(self, roster: Roster) -> Bool {
  claim result == any deletion in @deleted_by {
    roster.applied.has(deletion)
      and every name, _ in roster.enrolled { roster.has_acked(name, deletion) }
  }

  // It isn't visible, and nobody can still type after it.
  claim if result { not @deleted_by.is_empty() }
  claim if result {
    every name, _ in roster.enrolled {
      any deletion in @deleted_by { roster.knows(name, deletion) }
    }
  }

  @deleted_by.any(deletion => roster.is_settled(deletion))
}

// Leaves out the runs that no browser can still refer to.
pub fn purge(runs: [Run], roster: Roster) -> List<Run> {
  claim letters_of(result) == purged(letters_of(runs), roster, none)

  // The others stay, in their order.
  claim result.map(unranked) == runs.filter(run => not run.can_purge(roster)).map(unranked)

  var kept = List<Run>(), lowest_purged: Id? = none
  for at, run in runs {
    invariant letters_of(kept) + purged(letters_of(runs[at..]), roster, mark_of(lowest_purged))
      == purged(letters_of(runs), roster, none)

    rank = if lowest_purged is some(lowest) and lowest < run.rank() { lowest } else { run.rank() }
    proof purge_first(runs[at..], roster, mark_of(lowest_purged), rank)
    if run.can_purge(roster) {
      lowest_purged = rank
    } else {
      kept.push(Run { ..run, ranks_as: if rank == run.id { none } else { rank } })
      lowest_purged = none
    }
  }

  kept
}

spec fn mark_of(id: Id?) -> Mark? { mark(try id) }

spec fn unranked(run: Run) -> Run { Run { ..run, ranks_as: none } }

part of runs

proof fn purge_first(runs: [Run], roster: Roster, lowest: Mark?, rank: Id) {
  require runs.size > 0, mark(rank) == letters.lower(lowest, mark(runs[0].rank()))
  require runs[0].purges_as_one(roster)

  spec run = runs[0]
  claim purged(letters_of(runs), roster, lowest)
    == if run.can_purge(roster) {
      purged(letters_of(runs[1..]), roster, mark(rank))
    } else {
      spelled(run.id, run.text.list, run.deleted_by, run.step, rank)
        + purged(letters_of(runs[1..]), roster, none)
    }

  prove letters_of(runs) == run.letters() + letters_of(runs[1..])
  if run.can_purge(roster) {
    letters.purge_drops(run.letters(), letters_of(runs[1..]), roster, lowest)
  } else {
    letters.purge_keeps(run.letters(), letters_of(runs[1..]), roster, lowest)
  }
}

// The record of past purges, which is kept for the sake of browsers that enroll after one.
//
// A newcomer had no say in those purges, so it may type after a character that's gone. Until it has
// acknowledged the deletions that were purged, such an insert is refused. Nothing more is purged
// until then either, since that would change which of its inserts are refused.
import ./edits { Edit }
import ./history { History }
import ./ids { Id, Version }
import ./roster { Roster }
import ./runs { Run }

// - `deletions` has a deletion of each character that was purged.
// - `chars` has each of those characters, and so also the IDs before them. It's none in a snapshot
//   from a build that didn't record them, until `complete` fills it in.
pub type Purges { pub readonly deletions: Version, pub readonly chars: Version? }

pub fn Purges.new() -> Purges { Purges.of(Version.of([]), Version.of([])) }

pub fn Purges.of(take deletions: Version, take chars: Version?) -> Purges {
  Purges { deletions, chars }
}

pub fn Purges.is_complete(self) -> Bool { @chars is not none }

// An earlier build may have purged any character, by any deletion that it forgot. This can't be
// noted as its snapshot is read, or an edit that it accepted might be refused as the log replays.
pub fn Purges.complete(edit self, applied: Version, history: History) {
  if @is_complete() { return }
  @chars = applied
  @deletions.include_all(history.forgotten(applied))
}

// Records each of these runs that's about to be purged.
pub fn Purges.record(edit self, all: [Run], roster: Roster) {
  proved require @is_complete()
  proved require every run in all { run.purges_as_one(roster) }
  claim every id: Id {
    roster.is_settled(id) or @deletions.has(id) == (old @deletions).has(id)
  }

  edit chars = @chars else panic("the record is complete")
  for run in all {
    invariant every id: Id {
      roster.is_settled(id) or @deletions.has(id) == (old @deletions).has(id)
    }

    deletion = run.deleted_by.first_where(each => roster.is_settled(each)) else continue
    last = run.text.list.size - 1
    @deletions.include(if run.step > 0 { deletion.plus(last) } else { deletion })
    chars.include(run.id.plus(last))
  }
}

// Returns true if this may be the ID of a character that was purged.
pub fn Purges.may_include(self, char: Id, applied: Version) -> Bool {
  if @chars is some(chars) { chars.has(char) } else { applied.has(char) }
}

// Returns true if the edit was made knowing of each deletion that was purged.
pub fn Purges.are_known_to(self, op: Edit, roster: Roster) -> Bool {
  seen = Version.of(op.seen)
  @deletions.latest().all(id => roster.knows(op.id.browser, id) or seen.has(id))
}

// Returns false until each newcomer has acknowledged the deletions that were purged before it came.
pub fn Purges.are_settled(self, roster: Roster) -> Bool {
  claim result == every id: Id { roster.is_settled(id) or not @deletions.has(id) }

  @deletions.latest().all(id => roster.is_settled(id))
}

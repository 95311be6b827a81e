// The text as a list of runs, which is how a snapshot holds it.
import json { Json }
import ./edits { Chars }
import ./ids { Id }

// Adjacent characters with consecutive IDs, starting at `id`.
// - `deleted_by` has the edits that deleted them, in order. It's empty while they're visible.
pub data Run { id: Id, text: Chars, deleted_by: List<Id> = [] }

pub Run is Json { omits_defaults = true }

fn Run.continues(self, earlier: Run) -> Bool {
  @id.continues(earlier.id, earlier.text.list.size) and @deleted_by == earlier.deleted_by
}

// Joins each run to the one before it, where one run can stand for both.
pub fn pack(take runs: List<Run>) -> List<Run> {
  var packed = List<Run>()
  for run in take runs {
    if edit packed.last() is some(last) and run.continues(last) {
      last.text.list.extend(run.text.list)
    } else {
      packed.push(run)
    }
  }

  packed
}

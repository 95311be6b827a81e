// What the commands print, which is one JSON object to a line.
import format
import json { Json }
import ./engine { Engine, Receipt }
import ./ids { Id, Name, Version }
import ./runs { Run }

fn line<T: Json>(value: T) -> Text { "{json.encode(value)}\n" }

data Stored is Json { receipt: format.Flat<Receipt>, held: Int }

pub fn stored(take receipt: Receipt, held: Int) -> Text {
  line(Stored { receipt: format.Flat(receipt), held })
}

data Snapshot { kind: Text = "snapshot", applied: Version, runs: List<Run> }

Snapshot is Json { kind as "type" }

pub fn snapshot(engine: Engine) -> Text {
  line(Snapshot { applied: engine.roster.applied, runs: engine.document.to_runs() })
}

// A newcomer gets a snapshot if the edits no longer go back far enough.
pub fn missing(engine: Engine, name: Name, have: [Id]) -> Text {
  ops = engine.lacking(name, have) else return snapshot(engine)
  ops.map(op => line(op)).join("")
}

// `deleted` counts the characters that haven't been purged yet.
data Status is Json {
  visible: Int,
  deleted: Int,
  runs: Int,
  held: Int,
  applied: Version,
  acked: Map<Name, Version>,
}

pub fn status(engine: Engine) -> Text {
  all = engine.document.to_runs()
  line(Status {
    visible: all.sum(run => if run.deleted_by.is_empty() { run.text.list.size } else { 0 }),
    deleted: all.sum(run => if run.deleted_by.is_empty() { 0 } else { run.text.list.size }),
    runs: all.size,
    held: engine.held.size(),
    applied: engine.roster.applied,
    acked: Map.of_pairs(engine.roster.enrolled.map((name, browser) => (name, browser.acked))),
  })
}

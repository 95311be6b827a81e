// Whole random sessions, in which browsers edit offline and the network reorders and repeats their
// edits. The engine is compared with a model that's written from the rules in NOTES.md.
import json
import random
import ./edits { Chars, Delete, Edit, Insert }
import ./engine { Engine, Receipt }
import ./ids { Id, Name, Span }
import ./model { Replica }

const names: List<Name> = ["ann", "bob", "cy"]

fn last_tick(op: Edit) -> Int {
  op.id.tick + if op.body.value is :insert(insert) { insert.text.list.size - 1 } else { 0 }
}

// What the engine should make of the edits that have arrived.
data Model { applied: List<Edit> = [], held: List<Edit> = [], replica: Replica = Replica {} }

fn Model.reached(self, name: Str) -> Int {
  @applied.last_where(op => op.id.browser == name).map(last_tick) else 0
}

fn Model.has_acked(self, name: Str, id: Id) -> Bool {
  id.browser == name or @applied.any(op => {
    op.id.browser == name
      and op.seen.any(seen => seen.browser == id.browser and seen.tick >= id.tick)
  })
}

fn Model.can_apply(self, op: Edit) -> Bool {
  has_named = match op.body.value {
    :insert(insert) => if insert.after is some(id) { id.tick <= @reached(id.browser) } else { true }
    :delete(delete) => delete.chars.all(span => span.through <= @reached(span.first.browser))
    :ack => true
  }

  has_named
    and op.prev == @reached(op.id.browser)
    and op.seen.all(id => id.tick <= @reached(id.browser))
}

fn Model.is_void(self, op: Edit) -> Bool {
  op.body.value is :insert(Insert { after: some(after), .. })
    and not @replica.letters.any(letter => {
      letter.id == after
        and not letter.deleted_by.any(deletion => @has_acked(op.id.browser, deletion))
    })
}

fn Model.receive(edit self, op: Edit) {
  if not @applied.has(op) { @held.push_unique(op) }
  while @held.find_where(each => @can_apply(each)) is some(at) {
    ready = @held.remove(at)
    @applied.push(ready)
    if not @is_void(ready) { @replica.apply(ready) }
  }
}

fn Model.unpurged(self) -> Set<Id> {
  Set.of(
    @replica.letters
      .filter(letter => not letter.deleted_by.any(id => names.all(name => @has_acked(name, id))))
      .map(letter => letter.id)
  )
}

data Browser { name: Name, view: Model = Model {} }

fn Browser.have(self) -> List<Id> {
  names.map(browser => Id { browser, tick: @view.reached(browser) }).filter(id => id.tick > 0)
}

fn Browser.catch_up(edit self, engine: Engine) {
  for op in engine.lacking(@name, @have()) else panic("it was enrolled from the start") {
    expect @view.can_apply(op)
    @view.receive(op)
  }
}

fn Browser.acknowledge(edit self) -> Edit {
  prev = @view.reached(@name)
  op = Edit(Id { browser: @name, tick: prev + 1 }, prev, :ack, @have())
  @view.receive(op)
  op
}

// A delete's range may end on any tick, such as an ack's or one that was skipped. A careless
// browser types after those too, and names characters that it knows to be deleted.
fn Browser.make_edit(edit self, edit rng: random.Rng, is_careless: Bool) -> Edit {
  prev = @view.reached(@name)
  letters = @view.replica.letters.filter(letter => is_careless or letter.deleted_by.is_empty())
  is_delete = rng.chance(0.4)
  target = match rng.below(8) {
    0 => none
    1..=3 => letters.last_where(letter => letter.id.browser == @name)?.id
    4 if is_delete or is_careless => rng.choice(@have()).map(id => id.plus(-rng.below(id.tick)))
    else => rng.choice(letters)?.id
  }

  tick = max(prev, target?.tick else 0) + 1 + if rng.chance(0.3) { rng.below(20) } else { 0 }
  id = Id { browser: @name, tick }
  seen = @have().filter(_ => rng.chance(0.5))
  op = if target is some(last) and is_delete {
    span = Span { first: Id { ..last, tick: max(last.tick - rng.below(3), 1) }, through: last.tick }
    Edit(id, prev, :delete(Delete { chars: [span] }), seen)
  } else {
    text = Chars { list: List.filled_by(1 + rng.below(3), _ => Char(u8(33 + rng.below(90)))) }
    Edit(id, prev, :insert(Insert { after: target, text }), seen)
  }

  @view.receive(op)
  op
}

fn kept_ids(engine: Engine) -> Set<Id> {
  Set.of(
    engine.document.to_runs()
      .flat_map(run => List.filled_by(run.text.list.size, at => run.id.plus(at)))
  )
}

fn classroom() -> Engine {
  var engine = Engine()
  for name in names { engine.enroll(name) }
  engine
}

fn deliver(op: Edit, edit engine: Engine, edit expected: Model) {
  var receipt = Receipt {}
  engine.receive(op, edit receipt)
  expected.receive(op)
  expect engine.held.size() == expected.held.size
}

test "order, repeats and compaction change nothing, and exactly the right characters are purged" {
  set_time_limit(120s)
  seed = each(0..200)
  var rng = random.new(seed), engine = classroom(), expected = Model {}
  var browsers = names.map(name => Browser { name }), made = List<Edit>(), in_flight = List<Edit>()
  for _ in 0..200 {
    edit browser = browsers[rng.below(names.size)]
    match rng.below(13) {
      0..=3 => {
        op = if rng.chance(0.2) {
          browser.acknowledge()
        } else {
          browser.make_edit(edit rng, seed % 4 == 0)
        }

        made.push(op)
        in_flight.push(op)
      }
      4..=8 => if not in_flight.is_empty() {
        deliver(in_flight.remove(rng.below(in_flight.size)), edit engine, edit expected)
      }
      9 => if rng.choice(made) is some(again) { deliver(again, edit engine, edit expected) }
      10 => browser.catch_up(engine)
      11 => engine = json.decode_saved<Engine>(json.encode(engine))
      else => {
        engine.compact()
        expect kept_ids(engine) == expected.unpurged()
        expect engine.document.text() == expected.replica.text()
      }
    }
  }

  for op in in_flight { deliver(op, edit engine, edit expected) }
  text = expected.replica.text()
  expect engine.document.text() == text and engine.held.size() == 0
  for edit browser in browsers {
    browser.catch_up(engine)
    expect browser.view.replica.text() == text
  }

  // Another engine gets the same edits in any order at all, and is only compacted at the end.
  var other = classroom(), receipt = Receipt {}
  rng.shuffle(edit made)
  for op in made { other.receive(op, edit receipt) }
  expect other.document.text() == text

  engine.compact()
  other.compact()
  expect other.document.to_runs() == engine.document.to_runs()
}

// Whole random sessions, in which browsers enroll late, edit offline and are retired, and the
// network reorders and repeats their edits. The engine is compared with the model in model.tests.
import json
import random
import ./edits { Change, Chars, Delete, Edit, Erase, Insert }
import ./engine { Engine, Receipt, Refusal, Sealed }
import ./ids { Id, Name, Span }
import ./model { Call, Model, Purged, keystrokes, packed }

const names: List<Name> = ["ann", "bob", "cy", "dee"]

data Browser { name: Name, view: Model = Model {} }

fn Browser.have(self) -> List<Id> {
  names.map(browser => Id { browser, tick: @view.reached(browser) }).filter(id => id.tick > 0)
}

// The connection drops after `limit` edits.
fn Browser.catch_up(edit self, engine: Engine, limit: Size? = none) {
  ops = engine.lacking(@name, @have()) else panic("only a newcomer needs a snapshot")
  for op in ops.first_items(limit else ops.size) {
    expect @view.can_apply(op)
    @view.receive(op)
  }

  if limit is none {
    expect engine.roster.applied.latest().all(id => id.tick <= @view.reached(id.browser))
  }
}

fn Browser.acknowledge(edit self) -> Edit {
  prev = @view.reached(@name)
  op = Edit(Id { browser: @name, tick: prev + 1 }, prev, :ack, @have())
  @view.receive(op)
  op
}

// A delete's range may end on any tick, such as an ack's or one that was skipped. A careless
// browser types after those too, and names characters that it knows to be deleted. A `seen` may
// fall inside an edit.
fn Browser.make_edit(edit self, edit rng: random.Rng, is_careless: Bool) -> Edit {
  prev = @view.reached(@name)
  letters = @view.replica.letters.filter(letter => is_careless or letter.deleted_by.is_empty())
  is_delete = rng.chance(0.4)
  target = match rng.below(8) {
    0 => none
    1..=3 => letters.last_where(letter => letter.id.browser == @name)?.id
    4 if is_delete or is_careless => rng.choice(@have()).map(id => id.plus(-rng.below(id.tick)))
    else => rng.choice(letters)?.id
  }

  tick = max(prev, target?.tick else 0) + 1 + if rng.chance(0.3) { rng.below(20) } else { 0 }
  id = Id { browser: @name, tick }
  seen = @have()
    .filter(_ => rng.chance(0.5))
    .map(last => if rng.chance(0.3) { last.plus(-rng.below(min(last.tick, 4))) } else { last })
  op = if target is some(last) and is_delete {
    width = rng.below(if rng.chance(0.1) { last.tick } else { 3 })
    span = Span { first: Id { ..last, tick: max(last.tick - width, 1) }, through: last.tick }
    match if span.first == last { 0 } else { rng.below(3) } {
      0 => Edit(id, prev, :delete(Delete { chars: [span] }), seen)
      1 => Edit(id, prev, :erase(Erase { from: last, to: span.first }), seen)
      else => Edit(id, prev, :erase(Erase { from: span.first, to: last }), seen)
    }
  } else {
    text = Chars { list: List.filled_by(1 + rng.below(3), _ => Char(u8(33 + rng.below(90)))) }
    Edit(id, prev, :insert(Insert { after: target, text }), seen)
  }

  @view.receive(op)
  op
}

// An engine that's compared with the model at each event. `late` has the browsers that enrolled
// after a purge.
data Checked {
  engine: Engine = Engine(),
  expected: Model = Model {},
  enrolled: List<Name> = [],
  retired: List<Name> = [],
  late: List<Name> = [],
  purged: Purged = Purged {},
  was_compacted: Bool = false,
}

fn Checked.enroll(edit self, name: Name) {
  if @enrolled.has(name) or @retired.has(name) { return }
  @engine.enroll(name)
  @enrolled.push(name)
  if not @purged.chars.is_empty() { @late.push(name) }
}

fn Checked.retire(edit self, name: Name) {
  @engine.retire(name, drop_held: true)
  @expected.held.retain(op => op.id.browser != name)
  @enrolled.retain(other => other != name)
  @retired.push(name)
}

// Returns false if the edit was refused, which it may be for just two reasons.
fn Checked.deliver(edit self, op: Edit) -> Bool {
  var receipt = Receipt {}
  is_stored = @expected.applied.has(op) or @expected.held.has(op)
  if @retired.has(op.id.browser) and not is_stored {
    expect @engine.receive(op, edit receipt) fails Refusal.retired(op.id.browser)
    return false
  }

  @engine.receive(op, edit receipt) catch :gone(id, char) {
    expect id == op.id and not is_stored
    expect @late.has(op.id.browser) and op.body.value is :insert(insert) and insert.after == char
    expect @purged.chars.has(char) or not @expected.replica.letters.any(letter => letter.id == char)
    return false
  }

  expect (receipt == Receipt { duplicates: 1 }) == is_stored
  @expected.receive(op)
  expect @engine.held.size() == @expected.held.size
  true
}

// An enrolled browser that follows the protocol is never refused.
fn Checked.send(edit self, op: Edit, is_careless: Bool) {
  expect @deliver(op) or is_careless or @retired.has(op.id.browser)
}

fn Checked.acknowledge(edit self, edit browser: Browser) {
  (name, have) = (browser.name, browser.have())
  @engine.acknowledge(name, have)
  call = Call { name, have, made: browser.view.reached(name) }
  @expected.calls.push(call)
  browser.view.calls.push(call)
  expect @engine.lacking(name, []) == @engine.lacking(name, have)
}

fn Checked.compact(edit self) {
  @engine.compact()
  @was_compacted = true
  @purged.compact(@expected, @enrolled)

  kept = @engine.document.to_runs()
    .flat_map(run => List.filled_by(run.text.list.size, at => run.id.plus(at)))
  expect kept == @expected.replica.following(none)
    .map(letter => letter.id)
    .filter(id => not @purged.chars.has(id))
  expect @engine.document.text() == @expected.replica.text()

  // What's kept for a character is limited by the number of browsers, and not of edits.
  for run in @engine.document.to_runs() {
    expect Set.of(run.deleted_by.map(id => id.browser)).size == run.deleted_by.size
  }
}

fn Checked.reload(edit self) {
  @engine = json.decode_saved<Sealed>(json.encode(Sealed.of(@engine))).into_engine()
}

// The model stands in for a snapshot here. test/classroom.py loads real ones.
fn Checked.join(edit self, name: Name) -> Browser {
  @enroll(name)
  if @engine.lacking(name, []) is not none { return Browser { name } }
  expect @was_compacted
  Browser { name, view: Model { ..@expected, held: [] } }
}

// Returns the store, once all that was sent has arrived and each browser has its text.
fn session(edit rng: random.Rng, is_careless: Bool, has_calls: Bool = false) -> Checked {
  var store = Checked {}, made = List<Edit>(), in_flight = List<Edit>()
  var absent = copy names[1 + rng.below(names.size)..]
  var browsers = names[..names.size - absent.size].map(name => store.join(name))
  for _ in 0..200 {
    if rng.chance(0.02) and absent.pop() is some(name) { browsers.push(store.join(name)) }
    if rng.chance(0.005) and browsers.size > 1 {
      gone = browsers.remove(rng.below(browsers.size))
      store.retire(gone.name)
    }

    edit browser = browsers[rng.below(browsers.size)]
    if has_calls and rng.chance(0.3) { store.acknowledge(edit browser) }
    match rng.below(14) {
      0..=3 => {
        op = if rng.chance(0.2) {
          browser.acknowledge()
        } else {
          browser.make_edit(edit rng, is_careless)
        }

        made.push(op)
        in_flight.push(op)
      }
      4..=8 => if not in_flight.is_empty() {
        store.send(in_flight.remove(rng.below(in_flight.size)), is_careless)
      }
      9 => if rng.choice(made) is some(again) { store.send(again, is_careless) }
      10 => browser.catch_up(store.engine)
      11 => browser.catch_up(store.engine, limit: rng.below(4))
      12 => store.reload()
      else => store.compact()
    }
  }

  for op in made {
    if not store.deliver(op) { store.retire(op.id.browser) }
  }

  text = store.expected.replica.text()
  expect store.engine.document.text() == text and store.engine.held.size() == 0
  for edit browser in browsers {
    if store.retired.has(browser.name) {
      expect is_careless
    } else {
      browser.catch_up(store.engine)
      expect browser.view.replica.text() == text
    }
  }

  store
}

test "order, repeats and compaction change nothing, and exactly the right characters are purged" {
  set_time_limit(120s)
  seed = each(0..300)
  var rng = random.new(seed)
  var store = session(edit rng, is_careless: seed % 4 == 0)

  // Another engine has everyone from the start, gets the same edits in any order at all, and is
  // only compacted at the end.
  var other = Checked {}, ops = copy store.expected.applied
  rng.shuffle(edit ops)
  for name in store.enrolled + store.retired { other.enroll(name) }
  for op in ops { expect other.deliver(op) }
  for name in store.retired { other.retire(name) }
  expect other.engine.document.text() == store.engine.document.text()

  // It has to wait for a late browser to acknowledge what the first had purged before that came.
  store.compact()
  other.compact()
  if store.late.is_empty() or other.purged.chars == store.purged.chars {
    expect other.engine.document.to_runs() == store.engine.document.to_runs()
  }
}

test "acknowledging by missing purges exactly the right characters, and costs nobody their typing" {
  set_time_limit(120s)
  seed = each(800..1000)
  var rng = random.new(seed)
  is_careless = seed % 4 == 0
  var store = session(edit rng, is_careless, has_calls: true)
  store.compact()
  if is_careless { return }

  var without_calls = Model {}
  for op in store.expected.applied { without_calls.receive(op) }
  expect store.engine.document.text() == without_calls.replica.text()
}

test "the same edits give the same text, however late browsers enroll and however soon they retire" {
  set_time_limit(120s)
  seed = each(300..500)
  var rng = random.new(seed)
  first = session(edit rng, is_careless: seed % 4 == 0)

  // One browser's edits tend to come first, so that much has happened when the next enrolls.
  var store = Checked {}, left = copy first.expected.applied, is_whole = true
  compacts_early = rng.chance(0.5)
  while not left.is_empty() {
    next = left.find_where(op => store.enrolled.has(op.id.browser) and store.expected.can_apply(op))
    op = left.remove(if next is some(at) and rng.chance(0.9) { at } else { rng.below(left.size) })
    for id in [op.id] + op.predecessors() { store.enroll(id.browser) }
    if not store.deliver(op) { is_whole = false }

    name = op.id.browser
    if not (left + store.expected.held).any(other => other.id.browser == name) {
      store.retire(name)
    }

    if rng.chance(0.3)
        and (compacts_early or left.all(other => store.enrolled.has(other.id.browser))) {
      store.compact()
    }
  }

  expect store.engine.document.text() == store.expected.replica.text()
  expect is_whole or compacts_early
  if is_whole {
    expect store.engine.document.text() == first.engine.document.text()
  }
}

test "once a browser has enrolled, neither order nor compaction decides which edits stand" {
  set_time_limit(120s)
  var rng = random.new(each(500..700))
  made = session(edit rng, is_careless: true).expected.applied

  // The newcomer acknowledges just some of the others, and enrolls just before its first edit.
  newcomer = rng.choice(made)?.id.browser else return
  heard = names.filter(_ => rng.chance(0.5))
  ops = made.map(op => {
    Edit { ..op, seen: op.seen.filter(id => op.id.browser != newcomer or heard.has(id.browser)) }
  })

  arrival = ops.find_where(op => op.id.browser == newcomer) else panic("it made an edit")
  var orderly = Checked {}
  for op in ops[..arrival] {
    orderly.enroll(op.id.browser)
    orderly.send(op, is_careless: false)
  }

  orderly.compact()
  var later = copy ops[arrival..]
  for op in later { orderly.enroll(op.id.browser) }
  var other = copy orderly
  if rng.chance(0.5) { rng.shuffle(edit later) }
  for op in later {
    _ = other.deliver(op)
    if rng.chance(0.3) { other.compact() }
  }

  // An insert that overtook its browser's acknowledgement may have to be sent again.
  for op in ops[arrival..] {
    _ = orderly.deliver(op)
    _ = other.deliver(op)
  }

  expect other.engine.roster.applied == orderly.engine.roster.applied
  expect other.engine.document.text() == orderly.engine.document.text()
}

test "no newcomer's insert is lost to a purge, whichever build wrote the snapshot" {
  var rng = random.new(each(700..720))
  store = session(edit rng, is_careless: false)

  // Earlier builds left out the first of these, or both.
  var snapshot = json.parse(json.encode(Sealed.of(store.engine))).tree()
  for member in ["purged_through", "compacted"].first_items(each(0..=2)) {
    expect snapshot.remove(member) is not none
  }

  var engine = json.decode_saved<Sealed>(snapshot.json()).into_engine(), receipt = Receipt {}
  if each(false, true) { engine.compact() }
  engine.enroll("eve")
  engine.compact()
  for letter in store.expected.replica.letters {
    prev = engine.roster.applied.tick_of("eve")
    id = Id { browser: "eve", tick: max(prev, letter.id.tick) + 1 }
    op = Edit(id, prev, :insert(Insert { after: letter.id, text: Chars { list: ['!'] } }))
    if engine.document.deletions_of(letter.id) is none {
      expect engine.receive(op, edit receipt) fails Refusal.gone(id, letter.id)
    } else {
      engine.receive(op, edit receipt)
      expect engine.document.deletions_of(id) is some([])
    }
  }
}

// Single keystrokes, in an order that can be applied. Browsers hold a key down and turn back, and
// name any tick that has been reached, even one that was skipped.
fn streaks(edit rng: random.Rng) -> List<Edit> {
  var made = Model {}
  for _ in 0..120 {
    name = names[rng.below(3)]
    prev = made.reached(name)
    other = names[rng.below(3)]
    recent = Id { browser: other, tick: max(made.reached(other) - rng.below(5), 0) }
    var (is_delete, target) = (rng.chance(0.5), copy recent)
    if rng.chance(0.75) and made.applied.last_where(op => op.id.browser == name) is some(last) {
      if last.body.value is :delete(delete) {
        // A fair coin would keep erases short. So a browser favors Delete for 16 ticks, and then
        // Backspace for 16, which gives long ones in both directions.
        favors_delete = prev / 16 % 2 == 0
        step = if rng.chance(0.85) == favors_delete { 1 } else { -1 }
        (is_delete, target) = (true, delete.chars[0].first.plus(step))
      } else {
        (is_delete, target) = (false, last.id)
      }
    }

    is_named = 0 < target.tick <= made.reached(target.browser)
    change: Change = if is_named and is_delete {
      width = if rng.chance(0.1) { rng.below(min(target.tick, 3)) } else { 0 }
      :delete(Delete { chars: [Span { first: target.plus(-width), through: target.tick }] })
    } else {
      is_placed =
        made.replica.letters.any(letter => letter.id == target) or (is_named and rng.chance(0.3))
      text = Chars { list: [Char(u8(97 + rng.below(26)))] }
      :insert(Insert { after: if is_placed { target } else { none }, text })
    }

    tick = max(prev, target.tick) + 1 + if rng.chance(0.1) { rng.below(6) } else { 0 }
    seen = names
      .map(browser => Id { browser, tick: max(made.reached(browser) - rng.below(9), 0) })
      .filter(id => id.tick > 0)
    made.receive(
      Edit(Id { browser: name, tick }, prev, change, if rng.chance(0.1) { seen } else { [] })
    )
  }

  made.applied
}

// The model is given each unbroken stretch of the edit's new keystrokes.
fn Checked.deliver_overlapping(edit self, op: Edit) {
  stretches = @expected.new_stretches(op)
  before = @expected.applied.size
  for stretch in stretches { @expected.receive(stretch) }

  var receipt = Receipt {}
  @engine.receive(op, edit receipt)
  expect receipt.applied == @expected.applied.size - before
  expect receipt.duplicates == if stretches.is_empty() { 1 } else { 0 }
  expect @engine.held.size() == @expected.held.size
}

// Each character has the model's deletions, and no run could take in the next one's first.
fn Checked.check_runs(self) {
  all = @engine.document.to_runs()
  for at, run in all {
    var deletions = List.filled_by(run.text.list.size, offset => @deletions_of(run.id.plus(offset)))
    for offset, each in deletions {
      expect each == run.deleted_by.map(id => id.plus(run.step * offset))
    }

    next = all.get(at + 1) else continue
    if next.id != run.id.plus(deletions.size) or next.ranks_as is not none { continue }
    deletions.push(next.deleted_by)
    for step in -1..=1 {
      if step != 0 and run.deleted_by.size != 1 { continue }
      expect deletions != List.filled_by(deletions.size, offset => run.deleted_by.map(id => Id {
        ..id,
        tick: max(id.tick + step * offset, 0),
      }))
    }
  }
}

fn Checked.deletions_of(self, char: Id) -> List<Id> {
  letter = @expected.replica.letters.first_where(each => each.id == char) else panic("it was typed")
  names.filter_map(name => letter.deleted_by.first_where(id => id.browser == name)).sorted()
}

fn is_deletion(op: Edit) -> Bool { op.body.value is :delete(_) | :erase(_) }

// Dee has the first of the keystrokes, and is sent the rest.
fn Checked.check_missing(self, keys: [Edit], count: Size) -> List<Edit> {
  var dee = Browser { name: "dee" }
  _ = dee.acknowledge()  // The store has one edit of hers.
  for key in keys[..count] { dee.view.receive(key) }
  sent = @engine.lacking("dee", dee.have()) else panic("she has all that she acknowledged")
  lacking = keys[count..].filter(is_deletion).map(key => Edit { ..key, seen: [] })
  expect sent.filter(is_deletion).flat_map(keystrokes).sorted_by(op => op.id)
    == lacking.sorted_by(op => op.id)

  // They're as long as they can be, unless she couldn't apply those in any order.
  longest = names.flat_map(name => packed(lacking.filter(key => key.id.browser == name)))
  var trial = copy dee.view
  for op in longest + sent.filter(op => not is_deletion(op)) { trial.receive(op) }
  expect longest.all(op => sent.has(op)) == trial.held.is_empty()

  dee.catch_up(@engine)
  sent
}

test "however keystrokes are packed, split or sent again, the text, runs and missing are the same" {
  set_time_limit(120s)
  var rng = random.new(each(0..300))
  keys = streaks(edit rng)
  acked = rng.below(keys.size)
  dees = Edit(Id { browser: "dee", tick: 1 }, 0, :ack, keys[..acked].map(key => key.id))
  var singly = Checked {}
  for name in names { singly.enroll(name) }
  singly.deliver_overlapping(dees)
  var mixed = copy singly
  for key in keys { singly.deliver_overlapping(key) }

  for at, key in keys {
    near = keys[(at + rng.below(30) - 15).clamp(0, keys.size - 1)..]
    window = near.filter(each => each.id.browser == near[0].id.browser).first_items(rng.below(7))
    for op in packed(window) + [key] { mixed.deliver_overlapping(op) }
    if rng.chance(0.03) { mixed.compact() }
    if rng.chance(0.03) { mixed.reload() }
  }

  singly.check_runs()
  singly.compact()
  singly.check_runs()
  count = acked + rng.below(keys.size - acked) / 2
  sent = singly.check_missing(keys, count)

  // A browser's own packing may have made an erase wait for good, as the model's then does.
  if not mixed.expected.held.is_empty() { return }
  mixed.compact()
  expect mixed.engine.document.to_runs() == singly.engine.document.to_runs()
  expect mixed.check_missing(keys, count) == sent
}

// Returns an edit of each kind that does something else at this character's ID, and one that begins
// with the keystrokes before it.
fn impostors(letter: model.Letter, typed: Edit) -> List<Edit> {
  id = letter.id
  other = Chars { list: ['é'] }
  var changes: List<Change> = [:ack, :insert(Insert { after: letter.after, text: other })]
  if id.tick > 2 {
    (first, second) = (Id { ..id, tick: 1 }, Id { ..id, tick: 2 })
    changes.push(:delete(Delete { chars: [Span { first, through: 1 }] }))
    changes.push(:erase(Erase { from: first, to: second }))
  }

  :insert(insert) = typed.change() else panic("an insert typed it")
  var text = copy insert.text
  text.list[id.tick - typed.id.tick] = 'é'
  text.list.push('!')
  changes.map(change => Edit(id, id.tick - 1, change))
    + [Edit(typed.id, typed.prev, :insert(Insert { after: insert.after, text }))]
}

test "nothing else is taken at a stored character's ID, and every true resend is a duplicate" {
  set_time_limit(120s)
  seed = each(1000..1060)
  var rng = random.new(seed), receipt = Receipt {}
  var store = session(edit rng, is_careless: seed % 4 == 0)
  store.compact()
  store.reload()
  for letter in store.expected.replica.letters.filter(each => not store.purged.chars.has(each.id)) {
    typed =
      store.expected.applied.last_where(op => letter.id.covers(op.id)) else panic("it was typed")
    for op in impostors(letter, typed) {
      expect store.engine.receive(op, edit receipt) fails Refusal.conflict(op.id)
    }
  }

  for name in names {
    sent = store.expected.applied.filter(op => op.id.browser == name)
    keys = sent.flat_map(keystrokes)
    for op in sent + keys + packed(keys) { store.engine.receive(op, edit receipt) }
  }

  expect receipt.applied == 0 and store.engine.document.text() == store.expected.replica.text()
}

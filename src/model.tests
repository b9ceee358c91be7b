// Checks loading against a slow model of the rules, and against the promises in SPEC.md. The model
// calls none of the program's code.
import json
import random
import ./plan { Outcome }
import ./records { Records }
import ./rows { Line }
import ./schema { Schema, Table }
import ./values { RecordId }

// With so few people, rows often repeat a record or form a cycle.
type Person = Int where 0 <= it < 5
type Column = name | boss | buddy
type Cell = left_out | blank | number(Person)

// Most numbers mean no damage, so that faults don't swamp a batch.
type Damage = Int where 0 <= it < 12

const bad_age = 5
const bad_id = 7
const too_long = 9

data Sent { id: Person, name: Person?, boss: Cell, buddy: Cell, damage: Damage }

fn Sent.cell(self, column: Column) -> Cell {
  match column {
    :name => if @name is some(name) { :number(name) } else { :left_out }
    :boss => @boss
    :buddy => @buddy
  }
}

fn Sent.describes(self, person: Person) -> Bool { @damage != bad_id and @id == person }

fn Sent.mentions(self, person: Person) -> Bool {
  @boss == :number(person) or @buddy == :number(person)
}

// ## The model

data World { people: Set<Int> = Set(), facts: Map<(Int, Text), Text> = Map() }

fn World.rejects(self, batch: [Sent]) -> List<Bool> {
  var rejected = batch.map(row => {
    is_damaged = [bad_age, bad_id, too_long].has(row.damage)
    lacks_name = row.name is none and not @people.has(row.id)
    is_disputed = batch.any(other => {
      other.describes(row.id) and Column.all.any(column => other.cell(column) != row.cell(column))
    })

    dangles = [row.boss, row.buddy].any(cell => {
      cell is :number(target)
        and not @people.has(target)
        and not batch.any(other => other.describes(target))
    })

    is_damaged or lacks_name or is_disputed or dangles
  })

  for _ in batch {
    for i, row in batch {
      for j, other in batch {
        depends = other.damage != bad_id and (row.id == other.id or row.mentions(other.id))
        if depends and rejected[j] { rejected[i] = true }
      }
    }
  }

  rejected
}

fn World.load(edit self, batch: [Sent]) -> List<Text> {
  rejected = @rejects(batch)
  var results = List<Text>()
  for i, row in batch {
    results.push(if rejected[i] { "rejected" } else { @write(row) })
  }

  results
}

fn World.write(edit self, row: Sent) -> Text {
  before = copy @facts
  for column in Column.all {
    match row.cell(column) {
      :left_out => {}
      :blank => _ = @facts.swap_remove((row.id, column.name))
      :number(number) => @facts[(row.id, column.name)] = "{number}"
    }
  }

  if @people.add(row.id) { "inserted" } else if @facts != before { "updated" } else { "unchanged" }
}

// ## The program

const people_table = `{"name":"people","key":["id"],"required":["name"],"columns":{"id":"int",`
  + `"name":"int","age":"int","boss":{"ref":"people"},"buddy":{"ref":"people"}}}`

fn Sent.line(self) -> Line {
  var object = json.object().text("id", if @damage == bad_id { "?" } else { " 0{@id}" })
  if @damage == bad_age { object = object.text("age", "old") }
  for column in Column.all {
    match @cell(column) {
      :left_out => {}
      :blank => object = object.text(column.name, " ")
      :number(number) => object = object.int(column.name, number)
    }
  }

  Line.of("people {object.finish()}".pad_start(if @damage == too_long { 65_537 } else { 0 }))
}

fn load(edit stored: Records, batch: [Sent]) -> List<Outcome> {
  tables = Schema.new().with_tables([json.decode<Table>(people_table)])
  parsed = batch.map(row => rows.Reader(tables).parse(row.line()).plain)
  outcomes = plan.decide(parsed, tables, stored, "acme")
  plan.apply(parsed, outcomes, edit stored, "acme")
  outcomes
}

fn world_of(stored: Records) -> World {
  var world = World {}
  for person in 0..5 {
    record = stored.get("acme", RecordId { table: "people", key: "{person}" }) else continue
    world.people.add(person)
    for column in Column.all {
      value = record.value(column.name)
      if value is not :null { world.facts[(person, column.name)] = value.json() }
    }
  }

  world
}

table word_for(outcome: Outcome) -> Text {
  :inserted                 => "inserted"
  :updated                  => "updated"
  :unchanged                => "unchanged"
  :faulty(_) or :held(_, _) => "rejected"
}

// ## The tests

// Generated batches are mostly rejected, so these are followed by small ones that are mostly valid,
// and reach updates and duplicates.
fn with_likely_batches(take batches: List<List<Sent>>, seed: u64) -> List<List<Sent>> {
  var rng = random.new(seed)
  for _ in 0..12 {
    var batch = List<Sent>()
    for _ in 0..=rng.below(4) {
      row = likely_row(edit rng)
      batch.push(row)
      if rng.below(4) == 0 { batch.push(Sent { ..row, damage: rng.below(12) }) }
    }

    batches.push(batch)
  }

  batches
}

fn likely_row(edit rng: random.Rng) -> Sent {
  Sent {
    id: rng.below(5),
    name: if rng.below(4) == 0 { none } else { rng.below(2) },
    boss: likely_cell(edit rng),
    buddy: likely_cell(edit rng),
    damage: rng.below(12),
  }
}

fn likely_cell(edit rng: random.Rng) -> Cell {
  match rng.below(4) {
    0 => :number(rng.below(5))
    1 => :blank
    else => :left_out
  }
}

test "loading agrees with the model" (batches: List<List<Sent>>, seed: u64) {
  var stored = Records.new(), model = World {}
  for batch in with_likely_batches(batches, seed) {
    expect load(edit stored, batch).map(word_for) == model.load(batch)
    expect world_of(stored) == model
    expect stored.keeps_references(Records.new())
  }
}

test "loading a batch a second time changes nothing" (batches: List<List<Sent>>, seed: u64) {
  var stored = Records.new()
  for batch in with_likely_batches(batches, seed) {
    first = load(edit stored, batch)
    after_first = world_of(stored)
    expected = first.map(outcome => if outcome.is_rejected() { outcome } else { :unchanged })
    expect load(edit stored, batch) == expected
    expect world_of(stored) == after_first
  }
}

// A row's outcome, with people in place of row numbers. Which of a record's duplicates counts as
// writing it does depend on their order, so that's left out.
fn fate(batch: [Sent], outcomes: [Outcome], i: Int) -> Text {
  match outcomes[i] {
    :faulty(:conflict(_)) => "conflict"
    :faulty(fault) => "{fault}"
    :held(via, root) => "held via {batch[via].id} by {batch[root].id}"
    else => {
      is_repeated = batch.count(row => row.describes(batch[i].id)) > 1
      if is_repeated { "accepted" } else { word_for(outcomes[i]) }
    }
  }
}

test "the order of the rows doesn't matter" (batches: List<List<Sent>>, seed: u64) {
  var stored = Records.new(), stored_shuffled = Records.new(), rng = random.new(seed)
  for batch in with_likely_batches(batches, seed) {
    var order = List.filled_by(batch.size, i => i)
    rng.shuffle(edit order)
    shuffled = order.map(i => batch[i])
    outcomes = load(edit stored, batch)
    shuffled_outcomes = load(edit stored_shuffled, shuffled)

    expect world_of(stored_shuffled) == world_of(stored)
    expect plan.count(shuffled_outcomes) == plan.count(outcomes)
    for position, i in order {
      expect fate(shuffled, shuffled_outcomes, position) == fate(batch, outcomes, i)
    }
  }
}

// Checks drawn batches with defaults against rewriting their rows, for new and stored records.
import json
import random
import ./direct { ask, stage }
import ./fates { Fate }
import ./refusal { Refusal }
import ./state { State }

const define_people = `DEFINE [{"name":"people","key":["id"],"required":["rank"],`
  + `"columns":{"id":"int","rank":"int","desk":"int","boss":{"ref":"people"}}}]`

const columns: List<Text> = ["rank", "desk", "boss"]

type Cell = left_out | blank | bad | set(Int)

// It has a cell for each of `columns`, and so do a batch's defaults.
data Person { id: Int, cells: List<Cell> }

fn Cell.json(self) -> Text {
  match self {
    :left_out | :blank => "null"
    :bad => "true"
    :set(number) => "{number}"
  }
}

fn Person.line(self) -> Text {
  var object = json.object().int("id", @id)
  for i, cell in @cells {
    if cell is not :left_out { object = object.raw(columns[i], cell.json()) }
  }

  "people " + object.finish()
}

fn Person.typed_in(self, defaults: [Cell]) -> Person {
  cells = List.filled_by(columns.size, i => {
    if @cells[i] is :left_out | :blank and defaults[i] is not :left_out {
      defaults[i]
    } else {
      @cells[i]
    }
  })

  Person { id: @id, cells }
}

// For a stored record, a gap in a column with a default is left out. But so that duplicates still
// agree, it's read as the default if the record has that, and another row gives the column a value.
fn Person.without_gaps(self, defaults: [Cell], stored: Person, batch: [Person]) -> Person {
  has_no_bad_value = not @typed_in(defaults).cells.has(:bad)
  cells = List.filled_by(columns.size, i => {
    if @cells[i] is not :left_out | :blank or defaults[i] is :left_out { return @cells[i] }
    is_given = batch.any(other => other.id == @id and other.cells[i] is :set(_))
    is_shared = has_no_bad_value and is_given and stored.cells[i] == defaults[i]
    if is_shared { defaults[i] } else { :left_out }
  })

  Person { id: @id, cells }
}

fn draw_cell(edit rng: random.Rng) -> Cell {
  match rng.below(25) {
    0 => :bad
    1..=8 => :left_out
    9..=13 => :blank
    else => :set(rng.below(2))
  }
}

fn draw_default(edit rng: random.Rng) -> Cell {
  cell = draw_cell(edit rng)
  if cell is :blank { :set(0) } else { cell }
}

// Some rows come twice, once with their defaults spelled out.
fn draw_batch(edit rng: random.Rng, defaults: [Cell]) -> List<Person> {
  var batch = List<Person>()
  for _ in 0..rng.below(6) {
    person = Person { id: rng.below(6), cells: columns.map(_ => draw_cell(edit rng)) }
    batch.push(person)
    if rng.below(6) == 0 { batch.push(person.typed_in(defaults)) }
  }

  batch
}

fn with_people() -> State {
  var state = State.new()
  expect ask(edit state, define_people) == "OK"
  state
}

// An empty column is blank.
fn find_stored(edit state: State, id: Int) -> Person? {
  reply = ask(edit state, "GET people {id}") catch Refusal { code: :missing, .. } { return none }
  record = json.parse(reply.trim_prefix("OK "))
  cells = columns.map(column => {
    record.at("values").at(column).as_int().map(number => Cell.set(number)) else :blank
  })

  Person { id, cells }
}

// `fates` has each row's own fault, "held", or what it did.
data Loaded { fates: List<Text>, records: Text }

fn load(edit state: State, batch: [Person], defaults: [Cell] = []) -> Loaded {
  stage(edit state, "b", batch.map(person => person.line()))
  for i, cell in defaults {
    if cell is :left_out { continue }
    expect ask(edit state, "CLEAN b people {columns[i]} \{\"default\":\"{cell.json()}\"}") == "OK"
  }

  fates = ask(edit state, "ROWS b").lines()[1..].map(line => Fate.of(line).word)
  _ = ask(edit state, "COMMIT b {batch.size}")
  expect ask(edit state, "DISCARD b") == "OK"
  Loaded { fates, records: ask(edit state, "RECORDS people") }
}

// Returns what became of the rows that had to be rewritten.
fn load_both_ways(seed: u64) -> List<Text> {
  var rng = random.new(seed), state = with_people(), by_hand = with_people(), seen = List<Text>()
  for _ in 0..10 {
    defaults = columns.map(_ => draw_default(edit rng))
    batch = draw_batch(edit rng, defaults)
    stored = batch.map(person => find_stored(edit by_hand, person.id))
    typed = List.filled_by(batch.size, i => {
      record = stored[i] else return batch[i].typed_in(defaults)
      batch[i].without_gaps(defaults, record, batch)
    })

    loaded = load(edit state, batch, defaults)
    expect loaded == load(edit by_hand, typed)
    for i, fate in loaded.fates {
      age = if stored[i] is none { "new" } else { "stored" }
      if typed[i] != batch[i] { seen.push("{age} {fate}") }
    }
  }

  seen
}

test "defaults do what typing them in for new records, and leaving stored ones' gaps out, does" (
  seed: u64,
) {
  _ = load_both_ways(seed)
}

test "in a column with a default, a stored value changes only to one that a row gave" (seed: u64) {
  var rng = random.new(seed), state = with_people()
  for _ in 0..10 {
    defaults = columns.map(_ => draw_default(edit rng))
    batch = draw_batch(edit rng, defaults)
    stored = batch.filter_map(person => find_stored(edit state, person.id))
    _ = load(edit state, batch, defaults)
    for before in stored {
      after = find_stored(edit state, before.id) else panic("no record is removed")
      for i, cell in after.cells {
        if defaults[i] is :left_out or cell == before.cells[i] { continue }
        expect cell is :set(_) and batch.any(row => row.id == before.id and row.cells[i] == cell)
      }
    }
  }
}

test "the drawn defaults lead to every outcome that they can" {
  var seen = List<Text>()
  for seed in 0..60 { seen.append(load_both_ways(u64(seed))) }
  for word in [
    "new inserted",
    "new unchanged",
    "new held",
    "new bad_value",
    "new missing_value",
    "new missing_reference",
    "new conflict",
    "stored updated",
    "stored unchanged",
    "stored conflict",
  ] {
    expect seen.count(other => other == word) >= 3
  }
}

test "with defaults, the rows' order doesn't matter, and a second load changes nothing" (
  seed: u64,
) {
  var rng = random.new(seed), state = with_people(), other = with_people()
  for _ in 0..10 {
    defaults = columns.map(_ => draw_default(edit rng))
    var batch = draw_batch(edit rng, defaults)
    first = load(edit state, batch, defaults)
    fates: List<Text> =
      first.fates.map(fate => if fate is "inserted" | "updated" { "unchanged" } else { fate })
    expect load(edit state, batch, defaults) == Loaded { ..first, fates }

    rng.shuffle(edit batch)
    shuffled = load(edit other, batch, defaults)
    expect shuffled.fates.sorted() == first.fates.sorted()
    expect shuffled.records == first.records
  }
}

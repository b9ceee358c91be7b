// Checks drawn batches with defaults against typing those into the rows, over stored records too.
import json
import random
import ./commands
import ./protocol
import ./rows { Line }
import ./state { State }

const define_people = `DEFINE [{"name":"people","key":["id"],"required":["rank"],`
  + `"columns":{"id":"int","rank":"int","desk":"int","boss":{"ref":"people"}}}]`

const columns: List<Text> = ["rank", "desk", "boss"]

type Cell = left_out | blank | bad | set(Int)

// It has a cell for each of `columns`, and so do a batch's defaults.
data Person { id: Int, cells: List<Cell> }

fn Cell.json(self) -> Text {
  match self {
    :left_out | :blank => "null"
    :bad => "true"
    :set(number) => "{number}"
  }
}

fn Person.line(self) -> Text {
  var object = json.object().int("id", @id)
  for i, cell in @cells {
    if cell is not :left_out { object = object.raw(columns[i], cell.json()) }
  }

  "people " + object.finish()
}

// What GET says of the record that this row makes.
fn Person.record(self) -> Text {
  var object = json.object().int("id", @id)
  for i, cell in @cells { object = object.raw(columns[i], cell.json()) }
  "OK " + json.object().int("key", @id).object("values", object).finish()
}

fn Person.typed_in(self, defaults: [Cell]) -> Person {
  cells = List.filled_by(columns.size, i => {
    if @cells[i] is :left_out | :blank and defaults[i] is not :left_out {
      defaults[i]
    } else {
      @cells[i]
    }
  })

  Person { id: @id, cells }
}

fn draw_cell(edit rng: random.Rng) -> Cell {
  match rng.below(25) {
    0 => :bad
    1..=8 => :left_out
    9..=13 => :blank
    else => :set(rng.below(2))
  }
}

fn draw_default(edit rng: random.Rng) -> Cell {
  cell = draw_cell(edit rng)
  if cell is :blank { :set(0) } else { cell }
}

// Some rows come twice, once with their defaults spelled out.
fn draw_batch(edit rng: random.Rng, defaults: [Cell]) -> List<Person> {
  var batch = List<Person>()
  for _ in 0..rng.below(6) {
    person = Person { id: rng.below(6), cells: columns.map(_ => draw_cell(edit rng)) }
    batch.push(person)
    if rng.below(6) == 0 { batch.push(person.typed_in(defaults)) }
  }

  batch
}

fn ask(edit state: State, request: Str, people: [Person] = []) -> Text {
  match protocol.parse(request) {
    :query(query) => commands.answer(state, "acme", query) catch refusal {
      "ERR {refusal.code.name}"
    }
    :write(write) => commands.write(edit state, "acme", write)
    :send(batch, first, _) => {
      lines = people.map(person => Line.of(person.line()))
      commands.write(edit state, "acme", :append(batch, first, lines))
    }
  }
}

fn with_people() -> State {
  var state = State.new()
  expect ask(edit state, define_people) == "OK"
  state
}

// `fates` has each row's own fault, "held", or what it did.
data Loaded { fates: List<Text>, records: Text }

fn load(edit state: State, batch: [Person], defaults: [Cell] = []) -> Loaded {
  expect ask(edit state, "OPEN b") == "OK"
  expect ask(edit state, "SEND b 1 {batch.size}", batch) == "OK"
  for i, cell in defaults {
    if cell is :left_out { continue }
    expect ask(edit state, "CLEAN b people {columns[i]} \{\"default\":\"{cell.json()}\"}") == "OK"
  }

  fates = ask(edit state, "ROWS b").lines()[1..].map(line => fate_of(json.parse(line).root()))
  _ = ask(edit state, "COMMIT b {batch.size}")
  expect ask(edit state, "DISCARD b") == "OK"
  Loaded { fates, records: ask(edit state, "RECORDS people") }
}

fn fate_of(item: json.Node) -> Text {
  if item.at("via").has_value() { return "held" }
  item.at("cause").at("fault").opt_text() else item.at("outcome").text()
}

// Returns what became of the rows whose defaults had to be typed in.
fn load_both_ways(seed: u64) -> List<Text> {
  var rng = random.new(seed), state = with_people(), by_hand = with_people(), seen = List<Text>()
  for _ in 0..10 {
    defaults = columns.map(_ => draw_default(edit rng))
    batch = draw_batch(edit rng, defaults)
    stored = batch.map(person => ask(edit by_hand, "GET people {person.id}"))
    typed = List.filled_by(batch.size, i => {
      (person, full) = (batch[i], batch[i].typed_in(defaults))
      fills_a_blank =
        full.cells.count(cell => cell is :blank) < person.cells.count(cell => cell is :blank)
      has_other_row = batch.any(other => other.id == person.id and other != person)
      is_second_load = stored[i] == full.record() and (fills_a_blank or has_other_row)
      if stored[i] == "ERR missing" or is_second_load { full } else { person }
    })

    loaded = load(edit state, batch, defaults)
    expect loaded == load(edit by_hand, typed)
    for i, fate in loaded.fates {
      age = if stored[i] == "ERR missing" { "new" } else { "stored" }
      if typed[i] != batch[i] { seen.push("{age} {fate}") }
    }
  }

  seen
}

test "defaults do what typing them into new records' rows does, and update nothing" (seed: u64) {
  expect not load_both_ways(seed).has("stored updated")
}

test "the drawn defaults lead to every outcome that they can" {
  var seen = List<Text>()
  for seed in 0..60 { seen.append(load_both_ways(u64(seed))) }
  for word in [
    "new inserted",
    "new unchanged",
    "new held",
    "new bad_value",
    "new missing_value",
    "new missing_reference",
    "new conflict",
    "stored unchanged",
    "stored conflict",
  ] {
    expect seen.count(other => other == word) >= 3
  }
}

test "with defaults, the rows' order doesn't matter, and a second load changes nothing" (
  seed: u64,
) {
  var rng = random.new(seed), state = with_people(), other = with_people()
  for _ in 0..10 {
    defaults = columns.map(_ => draw_default(edit rng))
    var batch = draw_batch(edit rng, defaults)
    first = load(edit state, batch, defaults)
    fates: List<Text> =
      first.fates.map(fate => if fate is "inserted" | "updated" { "unchanged" } else { fate })
    expect load(edit state, batch, defaults) == Loaded { ..first, fates }

    rng.shuffle(edit batch)
    shuffled = load(edit other, batch, defaults)
    expect shuffled.fates.sorted() == first.fates.sorted()
    expect shuffled.records == first.records
  }
}

// Checks loading against a slow model, with several tables, keys of several columns, references
// inside keys, and repairs. It sends commands and reads their replies, and the model calls none of
// the program's code.
import json
import random
import ./direct { send_request }
import ./fates { Fate }
import ./state { State }

// Teams and members form cycles, and a badge has the same key as its member.
const define_tables = "DEFINE ["
  + `{"name":"teams","key":["code"],"required":["label"],`
  + `"columns":{"code":"caseless","label":"decimal","link":{"ref":"members"}}},`
  + `{"name":"members","key":["team","number"],`
  + `"columns":{"team":{"ref":"teams"},"number":"int","label":"decimal","link":{"ref":"members"}}},`
  + `{"name":"badges","key":["member"],`
  + `"columns":{"member":{"ref":"members"},"label":"decimal","link":{"ref":"shifts"}}},`
  + `{"name":"shifts","key":["member","day"],`
  + `"columns":{"member":{"ref":"members"},"day":"date","label":"decimal","link":{"ref":"badges"}}}]`

type Bit = Int where 0 <= it <= 1
type Table = teams | members | badges | shifts
type Id = team(Bit) | member(team: Bit, number: Bit) | badge(Bit, Bit) | shift(Bit, Bit, day: Bit)
type Cell<T> = left_out | blank | set(T)
type Damage = intact | bad_label | bad_key | too_long

data Sent { id: Id, label: Cell<Bit>, link: Cell<Id>, damage: Damage }

table table_of(id: Id) -> Table {
  :team(_)        => :teams
  :member(_, _)   => :members
  :badge(_, _)    => :badges
  :shift(_, _, _) => :shifts
}

// The record that a key refers to.
fn Id.parent(self) -> Id? {
  match self {
    :team(_) => none
    :member(team, _) => :team(team)
    :badge(team, number) | :shift(team, number, _) => :member(team, number)
  }
}

fn Sent.describes(self, id: Id) -> Bool { @damage is not :bad_key and @id == id }

fn Sent.targets(self) -> List<Id> {
  var targets = List<Id>()
  if @id.parent() is some(parent) { targets.push(parent) }
  if @link is :set(target) { targets.push(target) }
  targets
}

// ## The model

data Stored { label: Bit? = none, link: Id? = none }
data World { records: Map<Id, Stored> = Map() }

fn World.fault(self, row: Sent, batch: [Sent]) -> Text? {
  if row.damage is :too_long { return "too_long" }
  if row.damage is not :intact { return "bad_value" }
  if is_unlabeled_team(row) and row.label is :blank { return "missing_value" }
  if batch.any(other => is_readable(other) and other.id == row.id and other != row) {
    return "conflict"
  }

  if is_unlabeled_team(row) and not @records.has(row.id) { return "missing_value" }
  for target in row.targets() {
    if not @records.has(target) and not batch.any(other => other.describes(target)) {
      return "missing_reference"
    }
  }

  none
}

fn is_unlabeled_team(row: Sent) -> Bool { row.id is :team(_) and row.label is not :set(_) }

fn is_readable(row: Sent) -> Bool {
  row.damage is :intact and not (row.id is :team(_) and row.label is :blank)
}

// Returns each row's fault, or else what became of it.
fn World.load(edit self, batch: [Sent]) -> List<Text> {
  var rejections = batch.map(row => @fault(row, batch))
  for _ in batch {
    for i, row in batch {
      for j, other in batch {
        depends = other.describes(row.id) or row.targets().any(target => other.describes(target))
        if depends and rejections[j] is not none and rejections[i] is none {
          rejections[i] = "held"
        }
      }
    }
  }

  var results = List<Text>()
  for i, row in batch { results.push(rejections[i] else @write(row)) }
  results
}

fn World.write(edit self, row: Sent) -> Text {
  before = @records.get(row.id)
  after = Stored { label: merged(row.label, before?.label), link: merged(row.link, before?.link) }
  word = if before is none { "inserted" } else if before != after { "updated" } else { "unchanged" }
  @records[row.id] = after
  word
}

fn merged<T: Copy>(cell: Cell<T>, before: T?) -> T? {
  match cell {
    :left_out => before
    :blank => none
    :set(value) => value
  }
}

// What `Client.records` should return.
fn World.listing(self) -> List<Text> {
  lines = @records.map((id, stored) => {
    label = stored.label.map(bit => "{bit}.5") else "null"
    link = stored.link.map(target => target.key(is_tidy: true)) else "null"
    values = id.key_members(is_tidy: true) + `,"label":` + label + `,"link":` + link
    table_of(id).name + ` {"key":` + id.key(is_tidy: true) + `,"values":{` + values + "}}"
  })

  lines.sorted()
}

// ## Spelling rows

fn Id.key_cells(self, is_tidy: Bool) -> List<(Text, Text)> {
  parent = @parent().map(id => id.key(is_tidy)) else ""
  match self {
    :team(code) => [("code", json.quote(if is_tidy { "t{code}" } else { " T{code}" }))]
    :member(_, number) => [
      ("team", parent),
      ("number", if is_tidy { "{number}" } else { json.quote("+0{number}.0") }),
    ]
    :badge(_, _) => [("member", parent)]
    :shift(_, _, day) => [
      ("member", parent),
      ("day", json.quote(if is_tidy { "2026-05-0{day + 1}" } else { "2026/5/{day + 1}" })),
    ]
  }
}

fn Id.key(self, is_tidy: Bool) -> Text {
  // allow(may-not-terminate): A key only has its parent's inside it.
  parts = @key_cells(is_tidy).map(cell => cell.1)
  if parts is [only] { only } else { "[{parts.join(",")}]" }
}

fn Id.key_members(self, is_tidy: Bool) -> Text {
  @key_cells(is_tidy).map(((column, value)) => "\"{column}\":{value}").join(",")
}

// Each call picks the row's spelling, and the order of its columns.
fn Sent.line(self, edit rng: random.Rng) -> Text {
  var cells = @id.key_cells(is_tidy: rng.below(2) == 0)
  if @damage is :bad_key { cells[cells.size - 1].1 = "\{}" }
  match @label {
    _ if @damage is :bad_label => cells.push(("label", `"1,5"`))
    :left_out => {}
    :blank => cells.push(("label", "null"))
    :set(bit) => cells.push(("label", if rng.below(2) == 0 { "{bit}.5" } else { "\"0{bit}.50\"" }))
  }

  match @link {
    :left_out => {}
    :blank => cells.push(("link", `" "`))
    :set(target) => cells.push(("link", target.key(is_tidy: rng.below(2) == 0)))
  }

  if @damage is :too_long { cells.push(("notes", json.quote("y".repeat(65_536)))) }
  rng.shuffle(edit cells)
  "{table_of(@id).name} \{{cells.map(((column, value)) => "\"{column}\":{value}").join(",")}}"
}

// ## The program

type Client { state: State, rng: random.Rng }

fn Client.new(seed: u64) -> Client {
  var client = Client { state: State.new(), rng: random.new(seed) }
  expect client.ask(define_tables) == "OK"
  client
}

fn Client.ask(edit self, request: Str) -> Text { direct.ask(edit @state, request) }

// Opens the batch "b", and sends it the rows in two parts.
fn Client.stage(edit self, batch: [Sent]) {
  var lines = List<Text>()
  for row in batch { lines.push(row.line(edit @rng)) }
  split = @rng.below(lines.size + 1)
  direct.stage(edit @state, "b", lines[..split])
  expect @ask(send_request("b", lines[split..], first: split + 1)) == "OK"
}

// Reads all the rows of "b", in small pages.
fn Client.fates(edit self) -> List<Fate> {
  var fates = List<Fate>()
  loop {
    page = @ask("ROWS b 5 {fates.size}")
    for line in page.lines()[1..] {
      fate = Fate.of(line)
      expect fate.row == fates.size + 1
      fates.push(fate)
    }

    if not has_more(page) { return fates }
  }
}

fn has_more(page: Str) -> Bool {
  json.parse(page.lines()[0].trim_prefix("OK ")).at("more").bool()
}

// Checks the summary of "b" against its root causes, which are grouped here the slow way.
fn Client.check_summary(edit self, rejected: Int) {
  listed = @ask("CAUSES b 1000").lines()[1..].map(line => json.parse(line))
  causes = listed.map(item => {
    fault = item.at("cause").at("fault").json()
    table = if fault == `"too_long"` {
      "null"
    } else {
      json.quote(item.at("line").text().cut(' ').0)
    }

    "\"table\":{table},\"fault\":{fault},\"column\":{item.at("cause").at("column").json()}"
  })

  var groups = List<(Int, Text)>()
  for i, cause in causes {
    if causes[..i].has(cause) { continue }
    var roots = 0, holds = 0
    for j, item in listed {
      if causes[j] != cause { continue }
      roots += 1
      holds += item.at("holds").int()
    }

    first = listed[i].at("row").int()
    groups.push((roots + holds, "\{{cause},\"roots\":{roots},\"holds\":{holds},\"first\":{first}}"))
  }

  expect groups.sum(group => group.0) == rejected
  expect @ask("SUMMARY b").lines()[1..].join("\n")
    == groups.sorted_by(group => -group.0).map(group => group.1).join("\n")
}

// Commits "b" with just as many rejections as it has, checks what's reported, and discards it.
fn Client.commit(edit self) -> List<Fate> {
  fates = @fates()
  rejected = fates.count(fate => fate.root is not none)
  var counts = json.object().int("sent", fates.size)
  for word in ["inserted", "updated", "unchanged"] {
    counts = counts.int(word, fates.count(fate => fate.word == word))
  }

  expected = "OK " + counts.int("rejected", rejected).finish()
  for request in ["STATUS b", "COMMIT b {rejected}", "STATUS b", "COMMIT b"] {
    expect @ask(request) == expected
    @check_summary(rejected)
  }

  expect @fates() == fates
  for fate in fates {
    if fate.holds is some(held) {
      expect held == fates.count(other => other.root == fate.row) - 1
    }
  }

  expect @ask("DISCARD b") == "OK"
  fates
}

fn Client.load(edit self, batch: [Sent]) -> List<Fate> {
  @stage(batch)
  @commit()
}

// Returns every table's records, which it reads in small pages.
fn Client.records(edit self) -> List<Text> {
  var found = List<Text>()
  for table in Table.all {
    var after: Text = ""
    loop {
      page = @ask("RECORDS {table.name} 3 {after}")
      for line in page.lines()[1..] {
        found.push("{table.name} {line}")
        after = line.trim_prefix(`{"key":`).cut_text(`,"values":`).0
      }

      if not has_more(page) { break }
    }
  }

  found.sorted()
}

// ## Drawing batches

const batches_per_run = 8

fn draw_id(edit rng: random.Rng, table: Table) -> Id {
  match table {
    :teams => :team(rng.below(2))
    :members => :member(rng.below(2), rng.below(2))
    :badges => :badge(rng.below(2), rng.below(2))
    :shifts => :shift(rng.below(2), rng.below(2), rng.below(2))
  }
}

table linked_table(table: Table) -> Table {
  :teams or :members => :members
  :badges            => :shifts
  :shifts            => :badges
}

fn draw_row(edit rng: random.Rng, id: Id) -> Sent {
  Sent {
    id,
    label: match rng.below(10) {
      0 => :blank
      1 | 2 => :left_out
      else => :set(rng.below(2))
    },
    link: match rng.below(4) {
      0 => :set(draw_id(edit rng, linked_table(table_of(id))))
      1 => :blank
      else => :left_out
    },
    damage: match rng.below(24) {
      0 => :bad_label
      1 => :bad_key
      2 => :too_long
      else => :intact
    },
  }
}

// Rows usually bring the rows that they need, or nearly all would be rejected.
fn draw_batch(edit rng: random.Rng) -> List<Sent> {
  var wanted = List<Id>(), batch = List<Sent>()
  for _ in 0..rng.below(5) {
    table = Table.all[rng.below(4)]
    wanted.push(draw_id(edit rng, table))
  }

  while wanted.pop() is some(id) {
    if batch.any(earlier => earlier.id == id) and rng.below(8) != 0 { continue }
    row = draw_row(edit rng, id)
    batch.push(row)
    if rng.below(6) == 0 { batch.push(row) }
    for target in row.targets() {
      if rng.below(5) != 0 { wanted.push(target) }
    }
  }

  rng.shuffle(edit batch)
  batch
}

// Replaces some rows of "b". Most repairs keep the row's identity, and some give it another.
fn Client.repair_some(edit self, edit batch: List<Sent>) {
  for i, fate in @fates() {
    if @rng.below(if fate.root == fate.row { 2 } else { 12 }) != 0 { continue }
    table = Table.all[@rng.below(4)]
    id = if @rng.below(4) == 0 { draw_id(edit @rng, table) } else { batch[i].id }
    batch[i] = draw_row(edit @rng, id)
    line = batch[i].line(edit @rng)
    expect @ask("REPAIR b {i + 1} {line}") == "OK"
  }
}

// ## The tests

// Stages, repairs and commits some batches, and returns what became of their rows.
fn load_beside_model(seed: u64) -> List<Text> {
  var client = Client(seed), model = World {}, words = List<Text>()
  for _ in 0..batches_per_run {
    var batch = draw_batch(edit client.rng)
    client.stage(batch)
    client.repair_some(edit batch)
    expect client.records() == model.listing()

    loaded = client.commit().map(fate => fate.word)
    expect loaded == model.load(batch)
    expect client.records() == model.listing()
    words.append(loaded)
  }

  words
}

test "loading and repairing linked tables agrees with the model" (seed: u64) {
  _ = load_beside_model(seed)
}

test "the drawn batches reach every outcome and fault" {
  var words = List<Text>()
  for seed in 0..12 { words.append(load_beside_model(u64(seed))) }
  for word in [
    "inserted", "updated", "unchanged", "held", "bad_value", "missing_value", "missing_reference",
    "conflict", "too_long",
  ] {
    expect words.count(other => other == word) >= 5
  }
}

test "a repaired batch that's spelled anew changes nothing the second time" (seed: u64) {
  var client = Client(seed)
  for _ in 0..batches_per_run {
    var batch = draw_batch(edit client.rng)
    client.stage(batch)
    client.repair_some(edit batch)
    first = client.commit()
    after_first = client.records()

    expected =
      first.map(fate => if fate.root is none { Fate { ..fate, word: "unchanged" } } else { fate })
    expect client.load(batch) == expected
    expect client.records() == after_first
  }
}

// What became of each row, with records in place of row numbers. It's sorted, since the order of
// duplicates does decide which of them counts as writing their record.
fn stories(batch: [Sent], fates: [Fate]) -> List<Text> {
  told = List.filled_by(batch.size, i => {
    root = fates[i].root.map(row => "{batch[row - 1].id}") else "none"
    via = fates[i].via.map(row => "{batch[row - 1].id}") else "none"
    "{batch[i].id}: {fates[i].word}, by {root} via {via}"
  })

  told.sorted()
}

test "shuffled rows get the same outcomes and root causes as ones that were repaired" (seed: u64) {
  var client = Client(seed), other = Client(seed +% 1)
  for _ in 0..batches_per_run {
    var batch = draw_batch(edit client.rng)
    client.stage(batch)
    client.repair_some(edit batch)

    var shuffled = copy batch
    client.rng.shuffle(edit shuffled)
    expect stories(batch, client.commit()) == stories(shuffled, other.load(shuffled))
    expect client.records() == other.records()
  }
}

// Checks that a batch with rules loads as it would if each value had been rewritten by hand. The
// rewriting here is slow and plain, and calls none of the program's code.
import json
import random
import ./direct { ask, stage }
import ./state { State }

data Column { table: Text, name: Text, kind: Text, is_key: Bool = true }

// A kind is a type, or else the table that's referred to. Chains of keys fork at `ids`, and pass
// through keys of two columns.
const columns: List<Column> = [
  Column { table: "ids", name: "k", kind: "int" },
  Column { table: "ids", name: "v", kind: "deep", is_key: false },
  Column { table: "left", name: "k", kind: "ids" },
  Column { table: "left", name: "v", kind: "date", is_key: false },
  Column { table: "right", name: "k", kind: "ids" },
  Column { table: "right", name: "v", kind: "decimal", is_key: false },
  Column { table: "far", name: "k", kind: "left" },
  Column { table: "far", name: "v", kind: "far", is_key: false },
  Column { table: "pairs", name: "k", kind: "far" },
  Column { table: "pairs", name: "day", kind: "date" },
  Column { table: "same", name: "k", kind: "pairs" },
  Column { table: "same", name: "v", kind: "right", is_key: false },
  Column { table: "deep", name: "k", kind: "same" },
  Column { table: "deep", name: "tag", kind: "caseless" },
]

const tables: List<Text> = ["ids", "left", "right", "far", "pairs", "same", "deep"]

fn key_of(table: Str) -> List<Column> {
  columns.filter(column => column.table == table and column.is_key)
}

fn definition(table: Str) -> Text {
  var types = json.object()
  for column in columns {
    if column.table != table { continue }
    kind = json.quote(column.kind)
    types = types.raw(column.name, if tables.has(column.kind) { "\{\"ref\":{kind}}" } else { kind })
  }

  key = key_of(table).map(column => column.name)
  json.object().text("name", table).texts("key", key).object("columns", types).finish()
}

type Spelled = null | bare(Text) | quoted(Text) | array(List<Spelled>)

fn Spelled.json(self) -> Text {
  match self {
    :null => "null"
    :bare(text) => text
    :quoted(text) => json.quote(text)
    // allow(may-not-terminate): Each call goes one array deeper.
    :array(items) => "[{items.map(item => item.json()).join(",")}]"
  }
}

// A part that's blank is left out.
data Rule {
  replace: Map<Text, Text?> = Map(),
  order: Text = "",
  point: Text = "",
  unit: Text = "",
  default: Text = "",
}

type Rules = Map<Column, Rule>

fn Rule.json(self) -> Text {
  var rule = json.object()
  if not @replace.is_empty() { rule = rule.put("replace", @replace) }
  for (part, text) in [
    ("order", @order),
    ("point", @point),
    ("unit", @unit),
    ("default", @default),
  ] {
    if text != "" { rule = rule.text(part, text) }
  }

  rule.finish()
}

// ## Rewriting by hand

// The drawn spellings that a rule reads in its own way. Without one, the others mean the same.
fn Rule.respell(self, text: Str) -> Text {
  match (text, @order[..], @point[..], @unit[..]) {
    ("1/2/2021", "mdy", _, _) | ("2.1.2021", "dmy", _, _) => "2021-01-02"
    ("1/2/2021", "dmy", _, _) | ("2.1.2021", "mdy", _, _) => "2021-02-01"
    ("1,000", _, ".", _) | ("1.000", _, ",", _) | ("1,000 $", _, ".", "$") => "1000"
    ("1,000", _, ",", _) | ("$1", _, _, "$") | ("1,000 $", _, ",", "$") => "1"
    else => text
  }
}

fn Rule.replaced(self, value: Spelled) -> Spelled {
  :bare(text) | :quoted(text) = value else return value
  for name, replacement in @replace {
    if name.trim().lower_ascii() == text.trim().lower_ascii() {
      return :quoted(replacement else return :null)
    }
  }

  value
}

fn rewrite(rules: Rules, column: Column, value: Spelled) -> Spelled {
  rule = rules.get(column) else Rule {}
  replaced = rule.replaced(value)
  key = key_of(column.kind)

  // allow(may-not-terminate): A key only refers to earlier tables.
  if key is [only] { return rewrite(rules, only, replaced) }
  match replaced {
    :array(items) if items.size == key.size =>
      :array(List.filled_by(key.size, i => rewrite(rules, key[i], items[i])))
    :quoted(text) => :quoted(rule.respell(text.trim()))
    else => replaced
  }
}

// What's typed in for a column of a new record. `value` is none if it was left out.
fn rewrite_or_fill(rules: Rules, column: Column, value: Spelled?) -> Spelled? {
  rule = rules.get(column) else Rule {}
  if rule.default == "" or rule.replaced(value else :null) is not :null {
    return rewrite(rules, column, try value)
  }

  var without_replace = copy rules
  without_replace[column] = Rule { ..rule, replace: Map() }
  rewrite(without_replace, column, :quoted(rule.default))
}

// ## Drawing rules and rows

const words: List<Text> = ["a", " A", "b", "1", "1.000"]
const numbers: List<Text> = ["1", "1", "1", "1000", "1000", "1,000", "1.000", "$1", "1,000 $"]
const dates: List<Text> = ["2021-01-02", "2021-01-02", "2021/2/1", "1/2/2021", "2.1.2021"]

fn pick(edit rng: random.Rng, choices: [Text]) -> Text { choices[rng.below(choices.size)] }

fn draw_text(edit rng: random.Rng, kind: Str) -> Text {
  // allow(may-not-terminate): A key only refers to earlier tables.
  if key_of(kind) is [only] { return draw_text(edit rng, only.kind) }
  if kind == "caseless" or rng.below(5) == 0 { return pick(edit rng, words) }
  pick(edit rng, if kind == "date" { dates } else { numbers })
}

fn draw_rule(edit rng: random.Rng, kind: Str) -> Rule {
  var rule = Rule {}
  for name in ["a", "B ", "1", "1.000"] {
    if rng.below(4) != 0 { continue }
    replacement: Text? = if rng.below(6) == 0 { none } else { draw_text(edit rng, kind) }
    rule.replace[name] = replacement
  }

  if kind == "date" { rule.order = pick(edit rng, ["", "mdy", "dmy"]) }
  if kind == "int" or kind == "decimal" {
    rule.point = pick(edit rng, ["", ".", ","])
    rule.unit = pick(edit rng, ["", "$", "$"])
  }

  rule
}

fn draw_value(edit rng: random.Rng, kind: Str) -> Spelled {
  key = key_of(kind)

  // allow(may-not-terminate): A key only refers to earlier tables.
  if key is [only] { return draw_value(edit rng, only.kind) }
  if rng.below(30) == 0 { return :null }
  if key.size > 1 and rng.below(8) != 0 {
    var items = List<Spelled>()
    for part in key { items.push(draw_value(edit rng, part.kind)) }
    return :array(items)
  }

  text = draw_text(edit rng, kind)
  if text.to_float() is not none and rng.below(2) == 0 { :bare(text) } else { :quoted(text) }
}

// Returns a row as it's sent, and as it's rewritten.
fn draw_row(edit rng: random.Rng, rules: Rules) -> (Text, Text) {
  table = pick(edit rng, tables)
  var sent = "{table} \{", rewritten = "{table} \{"
  for column in columns {
    if column.table != table { continue }
    is_left_out = not column.is_key and rng.below(3) != 0
    drawn: Spelled? = if is_left_out { none } else { draw_value(edit rng, column.kind) }
    comma = if column.name == "k" { "" } else { "," }
    if drawn is some(value) { sent += "{comma}\"{column.name}\":{value.json()}" }
    if rewrite_or_fill(rules, column, drawn) is some(value) {
      rewritten += "{comma}\"{column.name}\":{value.json()}"
    }
  }

  ending = match rng.below(60) {
    0 | 1 => ",}"
    2 => " ".repeat(65_536) + "}"
    else => "}"
  }

  (sent + ending, rewritten + ending)
}

// ## The program

fn set_rules(edit state: State, batch: Str, rules: Rules) {
  for column, rule in rules {
    expect ask(edit state, "CLEAN {batch} {column.table} {column.name} {rule.json()}") == "OK"
  }
}

// All that's listed about a batch's rows, apart from their lines.
fn outcomes(edit state: State, batch: Str) -> List<Text> {
  listed = ask(edit state, "ROWS {batch}") + "\n" + ask(edit state, "SUMMARY {batch}")
  listed.lines().map(item => "{item.cut_text(`,"line":`).0}")
}

// Loads some batches with rules and by hand, and returns the outcomes that the rules changed.
fn load_both_ways(seed: u64, has_defaults: Bool = false) -> List<Text> {
  var rng = random.new(seed), cleaned = State.new(), by_hand = State.new(), changed = List<Text>()
  define = "DEFINE " + json.raw_list(tables.map(table => definition(table)))
  expect ask(edit cleaned, define) == "OK"
  expect ask(edit by_hand, define) == "OK"

  for round in 0..8 {
    var rules: Rules = Map(), removals: Rules = Map(), lines = List<(Text, Text)>()
    for column in columns {
      rules[column] = draw_rule(edit rng, column.kind)
      removals[column] = Rule {}

      // Every record is new while its table is empty. defaults.tests has the stored ones.
      if not has_defaults or column.is_key or rng.below(2) == 0 { continue }
      if ask(edit by_hand, "RECORDS {column.table}").lines().size == 1 {
        rules[column].default = draw_text(edit rng, column.kind)
      }
    }

    for _ in 0..rng.below(16) { lines.push(draw_row(edit rng, rules)) }

    // One name starts with the other, and they hold the same rows.
    (batch, twin) = ("b{round}", "b{round}.twin")
    for name in [batch, twin] { stage(edit cleaned, name, lines.map(line => line.0)) }
    plain = outcomes(edit cleaned, twin)
    set_rules(edit cleaned, batch, rules)
    expect outcomes(edit cleaned, twin) == plain
    set_rules(edit cleaned, twin, rules)
    set_rules(edit cleaned, twin, removals)
    expect outcomes(edit cleaned, twin) == plain

    stage(edit by_hand, batch, lines.map(line => line.1))
    expected = outcomes(edit by_hand, batch)
    expect outcomes(edit cleaned, batch) == expected
    for request in ["COMMIT {batch} 16"] + tables.map(table => "RECORDS {table}") {
      expect ask(edit cleaned, request) == ask(edit by_hand, request)
    }

    changed.append(expected.filter(item => not plain.has(item)))
  }

  changed
}

test "rules do what rewriting by hand does, in their own batch and until they're removed" (
  seed: u64,
) {
  _ = load_both_ways(seed)
}

test "a default is read as it would be if it were typed in, apart from its own column's replace" (
  seed: u64,
) {
  _ = load_both_ways(seed, has_defaults: true)
}

test "the drawn rules lead to every outcome that they can" {
  var changed = List<Text>()
  for seed in 0..30 { changed.append(load_both_ways(u64(seed))) }
  for word in [
    "inserted", "updated", "unchanged", "via", "bad_value", "missing_value", "missing_reference",
    "conflict", "malformed", "too_long",
  ] {
    expect changed.count(item => item.starts_with(`{"row"`) and item.contains(word)) >= 3
  }
}

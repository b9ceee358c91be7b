import ./shop

fn shown(line: Str) -> Text {
  :valid(id, cells) = shop.row(line) else return "invalid"
  "{id.key}: " + cells.map((column, value) => "{column}={value.json()}").join(" ")
}

test "each cell is converted to its column's type" {
  expect shown(`customers {"email":" Ann@X.org ","name":7,"since":"2026/1/5","active":"Y"}`)
    == `"ann@x.org": email="ann@x.org" name="7" since="2026-01-05" active=true`
  expect shown(` orders{"total":"012.50","id":"7.0","customer":"\u00a0"} `)
    == "7: total=12.5 id=7 customer=null"
}

test "a reference matches its target however either is spelled" {
  target = shop.row(`items {"sku":5,"order":"007"}`).id() else panic("it has a key")
  :valid(_, cells) = shop.row(`refunds {"id":1,"item":[7," 5 "]}`) else panic("it's valid")
  expect cells.get("item") == :ref(target)
}

test "a reference needs every part of its target's key" {
  item = each("7", "[7]", "[7,null]", `[7,"a",1]`, `["x","a"]`, `{"order":7,"sku":"a"}`)
  expect shop.row(`refunds {"id":1,"item":` + item + "}")
    is :invalid(some(_), :bad_value("item", :ref("items")))
}

test "a bad row keeps its identity if its key can be read" {
  seven = RecordId("orders", [:int(7)])
  expect shop.row(`orders {"total":"x","id":7}`) == :invalid(seven, :bad_value("total", :decimal))
  expect shop.row(`orders {"a b":1,"id":7}`) == :invalid(seven, :unknown_column("a b"))
  expect shop.row(`orders {"id":"seven"}`) == :invalid(none, :bad_value("id", :int))
  expect shop.row(`orders {"total":1}`) == :invalid(none, :missing_value("id"))
  expect shop.row(`customers {"email":"a","name":" "}`) is :invalid(some(_), :missing_value("name"))
  expect shop.row(`orders {"id":7} x`) == :invalid(seven, :malformed)
  expect shop.row(`orders {"id":7,"total":"\ud800"}`) == :invalid(seven, :malformed)
  expect shop.row(`plums {"id":7}`) == :invalid(none, :unknown_table)
}

test "a line that isn't a table and an object is malformed" {
  line = each(
    "",
    "orders [7]",
    `orders {"id":7`,
    `orders {"id":7,"id":8}`,
    `orders {"id":1,234}`,
    `plums {"id":7,}`,
    `customers {"email":"\ud800"}`,
  )
  expect shop.row(line) == :invalid(none, :malformed)
  expect shop.row(concat([`customers {"email":"`, [0xff], `"}`])) == :invalid(none, :malformed)
  expect shop.row(concat([`orders`, [0xff], ` {"id":7}`])) == :invalid(none, :malformed)
}

// What an untidy export can put among a row's good columns, or after them.
type Flaw =
  | quoted(List<u8>)
  | unquoted(List<u8>)
  | escape(u8)
  | half_a_pair
  | nested
  | extra_comma
  | long

type Ending = closed | followed_by(List<u8>) | broken_off(List<u8>)

fn Flaw.member(self) -> List<u8> {
  match self {
    :quoted(bytes) => concat([`"count":"`, bytes.filter(byte => not `"\`.has(byte)), `"`])
    :unquoted(bytes) => concat([`"count":`, bytes.filter(byte => not `"[]{}`.has(byte))])
    :escape(byte) => concat([`"note":"\`, [byte], `,}"`])
    :half_a_pair => concat([`"note":"\ud83d"`])
    :nested => concat([`"note":[{"a":0,"sku":"other"},NaN]`])
    :extra_comma => []
    :long => concat([`"note":"`, "y".repeat(65_536), `"`])
  }
}

test "a row has the identity that references give it, whatever else is wrong with it" (
  order: Int,
  sku: Text,
  is_sku_long: Bool,
  flaws: List<(Flaw, u8)>,
  ending: Ending,
) {
  spelled = json.quote("s{sku}" + "x".repeat(if is_sku_long { max_key_size } else { 0 }))
  :valid(_, cells) =
    shop.row("refunds \{\"id\":1,\"item\":[{order},{spelled}]}") else panic("it's valid")

  var members: List<List<u8>> = [concat([` "order" : `, "{order}"]), concat([`"sku":`, spelled])]
  for (flaw, place) in flaws {
    members.insert(Int(place) % (members.size + 1), flaw.member())
  }

  end = match ending {
    :closed => concat(["}"])
    :followed_by(bytes) => concat(["}", bytes])
    :broken_off(bytes) => concat([`,"note":"`, bytes.filter(byte => byte != '"')])
  }

  line = concat(["items \{", members.join(","), end])
  row = shop.row(line)
  expect row.id().map(found => Value.ref(found)) == cells.get("item")
  expect (row is :invalid(_, :too_long)) == (line.size > 65_536)
}

test "a row that's cut off never takes another record's identity" (id: Int) {
  quote = each("", `"`)
  line = "orders \{\"total\":1,\"id\":{quote}{id}{quote},\"customer\":\"ann\"}"
  comma = line.find_last(',') else panic("it has commas")

  // Only a quote or the comma shows that a number has ended.
  whole_size = if quote.is_empty() { comma + 1 } else { comma }
  for size in 0..=line.size {
    expected: RecordId? = if size >= whole_size { RecordId("orders", [:int(id)]) } else { none }
    expect shop.row(line[..size]).id() == expected
  }
}

// What can stand before or after a damaged row's key, and what can come between them.
table Neighbor   | source: Str          | is_named: Bool {
  text           | `"customer":"a,\"}"` | true
  number         | `"total" : 5`        | true
  word           | `"total":NaN`        | true
  nested         | `"note":[{"id":8}]`  | true
  named_as_value | `"note":"id"`        | true
  unquoted_name  | `2020:"x"`           | false
  stray_number   | `0`                  | false
  stray_word     | `null`               | false
  stray_text     | `"x"`                | false
}

table Joint | source: Str {
  nothing   | ""
  space     | " \t"
  comma     | ","
  spaced    | " , "
  commas    | ",,"
}

type Neighbors = List<(Neighbor, Joint)> where it.size <= 3

// Returns a malformed row of orders, and whether its key is whole and rightly followed.
fn around_key(key: Str, before: Neighbors, after: Neighbors, is_closed: Bool) -> (Text, Bool) {
  var line: Text = "orders \{,"
  for (neighbor, joint) in before { line += neighbor.source + joint.source }
  line += `"id":` + key
  for (neighbor, joint) in after { line += joint.source + neighbor.source }
  if is_closed { line += " }" }

  is_number = not key.starts_with(`"`)
  is_read = match after.first() {
    none => is_closed or not is_number
    some((next, :nothing | :space)) => next.is_named
    some((next, :comma)) => not (is_number and next.source[0].is_digit())
    some((_, :spaced | :commas)) => true
  }

  (line, is_read)
}

test "a damaged row's key is read just when it's whole and rightly followed, at any length" (
  before: Neighbors,
  after: Neighbors,
  is_closed: Bool,
) {
  (line, is_read) = around_key(each("7", `"7"`), before, after, is_closed)

  // A digit that's run on to a number makes another number.
  if line.contains(`"id":70`) { return }
  expected: RecordId? = if is_read { RecordId("orders", [:int(7)]) } else { none }
  expect shop.row(line) == :invalid(expected, :malformed)
  expect shop.row(line.pad_end(65_537)) == :invalid(expected, :too_long)
}

test "no key is read if it's repeated, misspelled, or follows an unmatched mark or another row" (
  before: Neighbors,
  after: Neighbors,
  is_closed: Bool,
) {
  (line, _) = around_key(each("7", `"7"`), before, after, is_closed)
  for start in [`"id":8,`, `"id":"7" `, `"id":,`, `"a":"5" x",`, `"a":[,`, `"a":],`, `"a":[1},`] {
    expect shop.row(line.replace("orders \{", "orders \{" + start)).id() is none
  }

  expect shop.row(line.replace(`"id":`, `"Id":`)).id() is none
  expect shop.row(each(`orders {"total":1}`, `orders {"total":1,`) + line).id() is none
  if not is_closed {
    expect shop.row(line + each(`,"id":8`, `,"id":"8`, ` "id":`)).id() is none
  }
}

test "a row that's made too long describes just the record that it did before" {
  (before, after) = each(
    ("", `orders {"id":7}`),
    (`orders {"id":"`, `7"}`),
    (`orders {"id":7}`, "x"),
    (`orders {"id":7`, ""),
    (`orders {"id":7,`, `"id":8}`),
    (`orders {"id":"seven"`, "}"),
    (`orders {"total":"1,`, `"id":7}`),
    (`orders {"total":[`, `,"id":7}`),
    (`orders {"a:b":{"id":8},`, `"\u0069d":7}`),
    (`items {"sku":"a",`, `"order":7}`),
    (`items {"sku":"a"`, "}"),
    (`plums {"id":7`, "}"),
    ("orders", "[7]"),
  )
  expect shop.row(before + " ".repeat(65_536) + after)
    == :invalid(shop.row(before + after).id(), :too_long)
}

const mark = "\u{feff}"

test "one byte-order mark changes nothing about how any row is read" (
  id: Int,
  flaws: List<Flaw>,
  is_closed: Bool,
) {
  start = each("orders ", " orders", "plums ", "")
  members = [concat(["\"id\":\"{id}\""])] + flaws.map(flaw => flaw.member())
  line = concat([start, "\{", members.join(","), if is_closed { "}" } else { "" }])
  marked = concat([mark, line])
  expect shop.row(marked) == shop.row(line)
  expect Line.of(marked).table_name() == Line.of(line).table_name()
}

test "only one mark is ignored, only at the start, and it counts toward the row's length" {
  line = `orders {"id":7}`
  expect shop.row(each(mark, " ") + mark + line) == :invalid(none, :unknown_table)
  expect shop.row(mark + line.pad_end(65_533)) is :valid(_, _)
  expect shop.row(mark + line.pad_end(65_534)) == :invalid(RecordId("orders", [:int(7)]), :too_long)
}

test "keys and lines are limited" {
  expect shop.row(`customers {"email":"` + "a".repeat(1_022) + `"}`) is :valid(_, _)
  expect shop.row(`customers {"email":"` + "a".repeat(1_023) + `"}`)
    == :invalid(RecordId("customers", [:text("a".repeat(1_023))]), :key_too_long)
  expect shop.row(`orders {"id":7}`.pad_end(65_536)) is :valid(_, _)
  expect shop.row(`orders {"id":7}`.pad_end(65_537))
    == :invalid(RecordId("orders", [:int(7)]), :too_long)
}

test "a value that's shown can be sent back, and means the same" (sample: json.Sample, text: Text) {
  schema = shop.new_schema()
  reader = Reader(schema)
  column_types: List<ColumnType> = [:text, :caseless, :int, :decimal, :bool, :date, :ref("items")]
  for column_type in column_types {
    for tree in [sample.tree(), json.from_text(text)] {
      value = reader.convert(column_type, tree.root()) else continue
      expect reader.convert(column_type, json.parse(value.json()).root()) == value
    }
  }
}

// ## Cleaning

test "a value is replaced once, whether or not it's quoted, and then read as a string" {
  rules: List<(Str, Str, Str)> = [
    ("orders", "total", `{"point":",","replace":{"7":"1.000","1.000":"2","TRUE":" ","null":"3"}}`),
  ]
  (sent, by_hand) = each(
    ("7", "1000"),
    (`" 7"`, "1000"),
    (`"007"`, "7"),
    ("7.0", "7"),
    ("1.000", "2"),
    ("true", "null"),
    ("null", "null"),
    (`" "`, "null"),
    (`"Null"`, "3"),
    ("[7]", "[]"),
  )
  expect shop.row(`orders {"id":7,"total":` + sent + "}", rules)
    == shop.row(`orders {"id":7,"total":` + by_hand + "}")
}

test "required columns and keys are judged on their cleaned values" {
  long_key = `{"replace":{"n/a":null,"` + "a".repeat(2_000) + `":"Ann"}}`
  rules: List<(Str, Str, Str)> = [
    ("customers", "name", `{"replace":{"n/a":null}}`),
    ("customers", "email", long_key),
  ]
  ann = RecordId("customers", [:text("ann")])
  expect shop.row(`customers {"email":"ann","name":"N/A"}`, rules)
    == :invalid(ann, :missing_value("name"))
  expect shop.row(`customers {"email":"N/A"}`, rules) == :invalid(none, :missing_value("email"))

  start = `customers {"email":"` + "a".repeat(2_000) + `"`
  expect shop.row(start + "}", rules) == shop.row(`customers {"email":"ann"}`)
  expect shop.row(start + ",}", rules) == :invalid(ann, :malformed)
  expect shop.row(start.pad_end(65_536) + "}", rules) == :invalid(ann, :too_long)
}

test "a reference that's cleaned to null is null, but a part of a longer key can't be" {
  rules: List<(Str, Str, Str)> = [
    ("orders", "id", `{"replace":{"n/a":null}}`),
    ("refunds", "item", `{"replace":{"none":null,"pen":"[7,\"pen\"]"}}`),
    ("items", "sku", `{"replace":{"-":null}}`),
    ("customers", "email", `{"replace":{"n/a":null}}`),
  ]
  (sent, by_hand) = each(
    (`orders {"id":1,"customer":"N/A"}`, `orders {"id":1,"customer":null}`),
    (`items {"order":"N/A","sku":"pen"}`, `items {"order":null,"sku":"pen"}`),
    (`refunds {"id":1,"item":"none"}`, `refunds {"id":1,"item":null}`),
    (`refunds {"id":1,"item":["n/a","pen"]}`, `refunds {"id":1,"item":[null,"pen"]}`),
    (`refunds {"id":1,"item":[7,"none"]}`, `refunds {"id":1,"item":[7,"none"]}`),
    (`refunds {"id":1,"item":"pen"}`, `refunds {"id":1,"item":"[7,\"pen\"]"}`),
    (`refunds {"id":1,"item":"-"}`, `refunds {"id":1,"item":"-"}`),
  )
  expect shop.row(sent, rules) == shop.row(by_hand)
}

// ## Defaults

test "a default stands in for no value, and never for a bad one" {
  rules: List<(Str, Str, Str)> = [
    ("orders", "customer", `{"default":"Anne","replace":{"n/a":null,"-":" ","anne":"bo"}}`),
    ("orders", "total", `{"default":"1.000","point":","}`),
    ("customers", "email", `{"replace":{"anne":"ann","nobody":null}}`),
  ]
  (sent, by_hand) = each(
    ("", `"customer":"ann","total":1000`),
    (`,"customer":null,"total":"\u00a0"`, `"customer":"ann","total":1000`),
    (`,"customer":"N/A","total":0`, `"customer":"ann","total":0`),
    (`,"customer":"-"`, `"customer":"ann","total":1000`),
    (`,"customer":"anne"`, `"customer":"bo","total":1000`),
    (`,"customer":"nobody"`, `"customer":null,"total":1000`),
    (`,"customer":[]`, `"customer":[]`),
    (`,"total":"n/a"`, `"total":"n/a"`),
  )
  reading = shop.reading(`orders {"id":7` + sent + "}", rules)
  expect reading.filled == shop.row(`orders {"id":7,` + by_hand + "}")
}

test "a default is checked as a row's own value is, but after those that come before it" {
  rules: List<(Str, Str, Str)> = [
    ("customers", "active", `{"default":"maybe"}`),
    ("customers", "since", `{"default":"soon"}`),
    ("refunds", "item", `{"default":"[7,\"pen\"]"}`),
  ]
  (line, column) = each(
    (`customers {"email":"ann"}`, "since"),
    (`customers {"email":"ann","active":null}`, "active"),
    (`customers {"email":"ann","referrer":{}}`, "referrer"),
    (`refunds {"id":1}`, "item"),
  )
  expect shop.reading(line, rules).filled is some(:invalid(some(_), :bad_value(found, _)))
    and found == column
  expect shop.row(line, rules) == shop.row(line.replace(`,"active":null`, ""))
}

// The order of a row's cells decides which missing reference is reported.
test "a default stands where its blank does, and those for columns that are left out come last" {
  rules: List<(Str, Str, Str)> = [
    ("customers", "name", `{"default":"Ann"}`),
    ("customers", "since", `{"default":"2020-01-01"}`),
    ("customers", "active", `{"default":"y"}`),
  ]
  (members, expected) = each(
    (`"email":"a"`, "email name since active"),
    (`"active":"","since":"","email":"a"`, "active since email name"),
    (`"email":"a","active":"","referrer":"b"`, "email active referrer name since"),
    (`"since":"","email":"a","active":""`, "since email active name"),
  )
  expect shop.reading("customers \{{members}}", rules).filled is some(:valid(_, cells))
    and cells.keys().join(" ") == expected
}

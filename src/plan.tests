import ./shop

const ann = `customers {"email":"ann","name":"Ann"}`

fn load(edit stored: Records, lines: [Str]) -> List<Outcome> {
  batch = lines.map(line => shop.row(line))
  outcomes = decide(batch, shop.new_schema(), stored, "acme")
  apply(batch, outcomes, edit stored, "acme")
  outcomes
}

fn load_first(lines: [Str]) -> List<Outcome> {
  var stored = Records.new()
  load(edit stored, lines)
}

test "rows are matched to records by their identifying columns" {
  var stored = Records.new()
  expect load(edit stored, [ann, `orders {"id":1,"total":5}`]) == [:inserted, :inserted]

  outcomes = load(edit stored, [
    `customers {"email":" ANN"}`,
    `orders {"id":"01","total":6}`,
    `orders {"id":2}`,
    "?",
  ])
  expect outcomes == [:unchanged, :updated, :inserted, :faulty(:malformed)]
  expect count(outcomes) == Counts { sent: 4, inserted: 1, updated: 1, unchanged: 1, rejected: 1 }
}

test "children may come before their parents, and are held back if a parent is bad" {
  children: List<Str> = [
    `refunds {"id":1,"item":[7,"pen"]}`,
    `items {"order":7,"sku":"pen"}`,
    `orders {"id":7,"customer":"Ann"}`,
  ]
  expect load_first(children + [ann]) == [:inserted, :inserted, :inserted, :inserted]
  expect load_first(children + [`customers {"email":"ann"}`])
    == [:held(1, 3), :held(2, 3), :held(3, 3), :faulty(:missing_value("name"))]
  expect load_first(children) == [:held(1, 2), :held(2, 2), :faulty(:missing_reference("customer"))]
}

test "a stored parent will do, unless the batch's row for it is rejected" {
  var stored = Records.new()
  _ = load(edit stored, [ann])
  order = `orders {"id":7,"customer":"ann"}`
  expect load(edit stored, [order, `customers {"email":"ann","since":"soon"}`])
    == [:held(1, 1), :faulty(:bad_value("since", :date))]
  expect load(edit stored, [order]) == [:inserted]
}

test "a malformed row holds back the rows that refer to it" {
  var stored = Records.new()
  if each(false, true) { _ = load(edit stored, [ann]) }
  parent = each(
    `customers {"email":"ann","name":"Ann \ud83d"}`,
    `customers {"name":NaN,"email":"ann"}`,
    `customers {"email":"ann","name":"Ann","name":"Anne"}`,
    `customers {"email":"ann","name":"An`,
  )
  expect load(edit stored, [`orders {"id":7,"customer":"ann"}`, parent])
    == [:held(1, 1), :faulty(:malformed)]
}

test "a row whose key is too long is the root cause for the rows that refer to it" {
  email = "a".repeat(1_023)
  order = `orders {"id":7,"customer":"` + email + `"}`
  parent = `customers {"email":"` + email + `","name":"Ann"}`
  expect load_first([order, parent]) == [:held(1, 1), :faulty(:key_too_long)]
}

test "rows for the same record have to agree" {
  expect load_first([ann, `customers {"name":"Ann ","email":"ANN"}`]) == [:inserted, :unchanged]
  expect load_first([ann, ann, `customers {"email":"ann","name":"Anne"}`])
    == [:faulty(:conflict(2)), :faulty(:conflict(2)), :faulty(:conflict(0))]
  expect load_first([ann, `customers {"email":"ann","age":3}`])
    == [:held(1, 1), :faulty(:unknown_column("age"))]
}

test "a reference that's too long for any key points at nothing" {
  expect load_first([`orders {"id":1,"customer":"` + "a".repeat(60_000) + `"}`])
    == [:faulty(:missing_reference("customer"))]
}

fn order(number: Int) -> RecordId { RecordId("orders", [:int(number)]) }

fn cell(column: Str, value: Value) -> Cells {
  var cells: Cells = Map()
  cells[column] = value
  cells
}

test "a write keeps the columns that it leaves out, and null clears one" {
  var records = Records.new()
  records.write("acme", order(1), cell("a", :int(1)))
  records.write("acme", order(1), cell("b", :int(2)))
  expect records.would_change("acme", order(1), cell("a", :int(1))) == false
  expect records.would_change("acme", order(1), cell("c", :null)) == false
  expect records.would_change("acme", order(1), cell("b", :null)) == true

  records.write("acme", order(1), cell("b", :null))
  expect records.get("acme", order(1))?.value("b") == :null
  expect records.would_change("zenith", order(1), cell("a", :int(1))) is none
}

test "each account has its own quota, and a record that shrinks gives room back" {
  var records = Records.new()
  large = cell("note", :text("x".repeat(1_000)))
  for _ in 0..3 { records.write("acme", order(1), large) }
  records.write("zenith", order(2), large)
  for account in ["acme", "zenith"] { records.check_quota(account, 2_000) }

  records.write("acme", order(2), large)
  expect records.check_quota("acme", 2_000) fails Refusal { code: :limit, .. }

  records.write("acme", order(1), cell("note", :null))
  records.check_quota("acme", 2_000)
}

test "a reference needs a target in its own account, which can't be removed" {
  var records = Records.new()
  records.write("acme", order(1), cell("next", :ref(order(2))))
  records.write("zenith", order(2), Map())
  expect not records.keeps_references(Records.new())

  records.write("acme", order(2), Map())
  expect records.keeps_references(Records.new())

  before = copy records
  records.records.remove(("acme", "orders", "2"))
  expect not records.keeps_references(before)
}

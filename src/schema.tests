fn keyed_by(name: Name, id: ColumnType, other: ColumnType = :text) -> Table {
  var columns = Map<Name, ColumnType>()
  columns["id"] = id
  columns["other"] = other
  Table { name, columns, key: ["id"] }
}

fn problem_with(tables: [Table]) -> Text? {
  _ = Schema.new().with_tables(tables) catch refusal { return refusal.message }
  none
}

test "tables may refer to themselves and to one another, apart from in their keys" {
  expect problem_with([keyed_by("a", :int, :ref("a"))]) is none
  expect problem_with([keyed_by("a", :int, :ref("b")), keyed_by("b", :ref("a"))]) is none
  expect problem_with([keyed_by("a", :int, :ref("b"))]) == "a refers to b, which isn't defined"
  expect problem_with([keyed_by("a", :ref("a"))])
    == "a has a in its key, so it must come after that table"
  expect problem_with([keyed_by("a", :ref("b")), keyed_by("b", :ref("a"))])
    == "a has b in its key, so it must come after that table"
}

test "a table can be repeated, but not altered" {
  expect problem_with([keyed_by("a", :int), keyed_by("a", :int)]) is none
  expect problem_with([keyed_by("a", :int), keyed_by("a", :text)])
    == "a is already defined differently"
}

test "the key and the required columns have to be the table's own" {
  plain = keyed_by("a", :int)
  expect problem_with([Table { ..plain, key: [] }]) == "a has no key"
  expect problem_with([Table { ..plain, key: ["id", "id"] }]) == "a lists a column twice"
  expect problem_with([Table { ..plain, key: ["x"] }]) == "a has no column x"
  expect problem_with([Table { ..plain, required: ["x"] }]) == "a has no column x"
}

test "tables and columns are limited" {
  tables = List.filled_by(101, i => keyed_by("t{i}", :int))
  expect problem_with(tables[..100]) is none
  expect problem_with(tables) == "an account may have 100 tables"

  var wide = keyed_by("a", :int)
  for i in 2..100 { wide.columns["c{i}"] = :text }
  expect problem_with([wide]) is none
  wide.columns["extra"] = :text
  expect problem_with([wide]) == "a table may have 100 columns"
}

// A small shop's tables, for the other tests.
import json
import ./cleaning { ColumnRule, Rules }
import ./rows { Line, Reading, Row }
import ./schema { Schema, Table }

pub fn tables() -> List<Table> {
  definitions = [
    `{"name":"customers","key":["email"],"required":["name"],"columns":{"email":"caseless",`
      + `"name":"text","since":"date","active":"bool","referrer":{"ref":"customers"}}}`,
    `{"name":"orders","key":["id"],`
      + `"columns":{"id":"int","customer":{"ref":"customers"},"total":"decimal"}}`,
    `{"name":"items","key":["order","sku"],`
      + `"columns":{"order":{"ref":"orders"},"sku":"text","count":"int"}}`,
    `{"name":"refunds","key":["id"],` + `"columns":{"id":"int","item":{"ref":"items"}}}`,
  ]
  definitions.map(text => json.try_decode<Table>(text) else panic("it's a table"))
}

pub fn new_schema() -> Schema {
  Schema.new().with_tables(tables()) catch _ { panic("the tables are valid") }
}

pub fn row(line: [u8], rules: [(Str, Str, Str)] = []) -> Row { reading(line, rules).plain }

// Each rule is given with its table and column.
pub fn reading(line: [u8], rules: [(Str, Str, Str)]) -> Reading {
  schema = new_schema()
  listed = rules.map(((table, column, text)) => {
    definition = schema.tables.get(table) else panic("it's a table")
    column_type = definition.columns.get(column) else panic("it's a column")
    sent = cleaning.parse(text, column_type, definition.is_key(column)) catch _ { none }
    ColumnRule { table, column, sent: sent else panic("it's a rule") }
  })

  rows.Reader(schema, Rules(listed)).parse(Line.of(line))
}

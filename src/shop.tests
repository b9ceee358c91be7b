// A small shop's tables, for the other tests.
import json
import ./rows { Line, Row }
import ./schema { Schema, Table }

pub fn tables() -> List<Table> {
  definitions = [
    `{"name":"customers","key":["email"],"required":["name"],"columns":{"email":"caseless",`
      + `"name":"text","since":"date","active":"bool","referrer":{"ref":"customers"}}}`,
    `{"name":"orders","key":["id"],`
      + `"columns":{"id":"int","customer":{"ref":"customers"},"total":"decimal"}}`,
    `{"name":"items","key":["order","sku"],`
      + `"columns":{"order":{"ref":"orders"},"sku":"text","count":"int"}}`,
    `{"name":"refunds","key":["id"],` + `"columns":{"id":"int","item":{"ref":"items"}}}`,
  ]
  definitions.map(text => json.try_decode<Table>(text) else panic("it's a table"))
}

pub fn new_schema() -> Schema {
  Schema.new().with_tables(tables()) catch _ { panic("the tables are valid") }
}

pub fn row(line: [u8]) -> Row {
  schema = new_schema()
  rows.Reader(schema).parse(Line.of(line))
}

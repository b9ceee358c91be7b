// The text of the replies that hold data.
import json
import ./batches { Batch }
import ./schema { Schema }

pub fn tables(schema: Schema) -> Text {
  listing(schema.tables.map((_, table) => json.encode(table)))
}

pub fn batch_list(named: [(Text, Batch)]) -> Text {
  listing(
    named.map(((name, batch)) => json.object().text("name", name).int("sent", batch.rows).finish())
  )
}

// A header, and then a line for each item.
fn listing(items: [Text]) -> Text {
  header = "OK " + json.object().int("count", items.size).finish()
  ([header] + items).join("\n")
}

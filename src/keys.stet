// How one batch spells each table's key.
//
// A key that's just one reference is spelled as its target's is, so a value may pass through a
// chain of 100 tables, and each may replace it. The chains are followed once for the batch, and not
// for every reference.
import unicode
import ./cleaning { Rule, Rules }
import ./schema { ColumnType, Schema }

pub data Part { column_type: ColumnType, rule: read Rule }

// `parts` belong to the table at the end of the chain. `is_on_chain` has an item for each table, in
// the order that they were defined.
data Key { parts: List<Part>, is_on_chain: List<Bool> }

// What a name has become by the end of the chain that starts at this table.
data Replacement { table_index: Size, text: Text }

pub type Keys {
  by_table: Map<Text, Key> = Map(),
  replacements: Map<Text, List<Replacement>> = Map(),  // by name, and then in the tables' order
}

pub fn Keys.new(schema: Schema, rules: Rules) -> Keys {
  from rules

  var keys = Keys {}
  for name, table in schema.tables {
    table_index = keys.by_table.size
    parts = table.key.map(column => {
      column_type = table.columns.get(column) else panic("it's the table's own")
      Part { column_type, rule: rules.get(name, column) }
    })

    // A key only refers to earlier tables, so the rest of its chain has been worked out.
    var key = if parts is [only] and only.column_type is :ref(target) {
      copy keys.get(target)
    } else {
      Key { parts: copy parts, is_on_chain: List.filled(schema.tables.size, false) }
    }

    if parts is [only] {
      for replaced, text in only.rule.replacements {
        replacement = Replacement { table_index, text: keys.replace_along(key, text) else text }
        keys.replacements.get_or_insert(replaced, []).push(replacement)
      }
    }

    key.is_on_chain[table_index] = true
    keys.by_table[name] = key
  }

  keys
}

pub fn Keys.parts(self, table: Str) -> [Part] {
  from self

  @get(table).parts
}

// Returns what's read in place of a key that's spelled as one value, if any rule replaces it.
pub fn Keys.replacement(self, table: Str, text: Str) -> Text? {
  if @replacements.is_empty() { return none }
  @replace_along(@get(table), text)
}

// A chain starts at its latest table, and that one's replacement has been through the others'.
fn Keys.replace_along(self, key: Key, text: Str) -> Text? {
  candidates = try @replacements.get(unicode.name_key(text))
  candidates.last_where(candidate => key.is_on_chain[candidate.table_index])?.text
}

fn Keys.get(self, table: Str) -> read Key {
  from self

  @by_table.get(table) else panic("a schema has every table that it refers to")
}

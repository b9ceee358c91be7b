// The tables that an account has defined.
import json { Json }
import server/store
import ./names { Name }
import ./refusal { Refusal }

const max_tables = 100
const max_columns = 100

pub type ColumnType = text | caseless | int | decimal | bool | date | ref(Name)

pub ColumnType is Json

pub data Table is Json {
  name: Name,
  columns: Map<Name, ColumnType>,
  key: List<Name>,            // The identifying columns.
  required: List<Name> = [],  // The other columns that every record has a value for.
}

pub fn Table.is_key(self, column: Str) -> Bool { @key.any(name => name == column) }

pub fn Table.needs_value(self, column: Str) -> Bool {
  @is_key(column) or @required.any(name => name == column)
}

// Every `ref` names a table that's here, and one in a key names a table that's earlier in the Map.
pub type Schema { pub readonly tables: Map<Text, Table> = Map() }

pub Schema is store.Row

pub fn Schema.new() -> Schema { Schema {} }

// Every table of `earlier` is here, as it was.
pub spec fn Schema.extends(self, earlier: Schema) -> Bool {
  every name: Text {
    earlier.tables.get(name) is none or identical(@tables.get(name), earlier.tables.get(name))
  }
}

// Returns this schema with more tables, which may refer to one another. A table that exists already
// can only be repeated as it is, so stored records always fit their table.
pub fn Schema.with_tables(take self, tables: [Table]) -> Schema {
  claim if succeeds { result.extends(old self) }

  for table in tables {
    if @tables.get(table.name) is some(existing) {
      if existing != table { fail invalid(table, "is already defined differently") }
      continue
    }

    @check_new_table(table)
    @tables[table.name] = table
  }

  for table in tables {
    for _, column_type in table.columns {
      if column_type is :ref(target) and not @tables.has(target) {
        fail invalid(table, "refers to {target}, which isn't defined")
      }
    }
  }

  self
}

fn Schema.check_new_table(self, table: Table) {
  if @tables.size >= max_tables {
    fail Refusal { code: :limit, message: "an account may have {max_tables} tables" }
  }

  if table.columns.size > max_columns {
    fail Refusal { code: :limit, message: "a table may have {max_columns} columns" }
  }

  if table.key.is_empty() { fail invalid(table, "has no key") }
  for listed in [table.key, table.required] {
    if Set.of(listed).size != listed.size { fail invalid(table, "lists a column twice") }
    for column in listed {
      if not table.columns.has(column) { fail invalid(table, "has no column {column}") }
    }
  }

  // A reference is written as its target's key, so a key that led back to itself would never end.
  for column in table.key {
    if table.columns.get(column) is some(:ref(target)) and not @tables.has(target) {
      fail invalid(table, "has {target} in its key, so it must come after that table")
    }
  }
}

fn invalid(table: Table, problem: Str) -> Refusal {
  Refusal { code: :schema, message: "{table.name} {problem}" }
}

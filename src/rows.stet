// Reads one staged line, such as `orders {"id": " 7", "customer": 12}`, as a typed row.
import json
import unicode
import ./salvage
import ./schema { ColumnType, Schema, Table }
import ./values { Cells, RecordId, Value }

pub const max_line_size = 64 << 10
pub const max_key_size = 1_024

// A row as the client sent it. One that's over `max_line_size` isn't kept, but it still counts.
pub type Line = whole(List<u8>) | too_long

pub fn Line.of(bytes: [u8]) -> Line {
  // Any byte may be part of the key, and each counts toward the batch's limit.
  claim result == :whole(bytes) and result.size() == bytes.size

  if bytes.size > max_line_size { :too_long } else { :whole(bytes) }
}

pub fn Line.size(self) -> Size {
  if self is :whole(bytes) { bytes.size } else { 0 }
}

// What's wrong with a row itself, as opposed to a row that it depends on.
pub type Fault =
  | malformed
  | too_long
  | key_too_long
  | unknown_table
  | unknown_column(column: Text)
  | bad_value(column: Text, expected: ColumnType)
  | missing_value(column: Text)
  | missing_reference(column: Text)
  | conflict(other: Size)  // The row at that index describes the same record differently.

// An invalid row has an id if its key could be read, and then it holds back the rows that need it.
pub type Row = valid(id: RecordId, cells: Cells) | invalid(id: RecordId?, fault: Fault)

pub fn Row.id(self) -> RecordId? {
  claim if self is :valid(id, _) { result == id }
  claim if self is :invalid(id, _) { result == id }

  match self {
    :valid(id, _) => id
    :invalid(id, _) => id
  }
}

// Reads the rows of one schema. It follows each chain of keys once, and not for every reference.
pub type Reader { schema: read Schema, key_types: Map<Text, List<ColumnType>> }

pub fn Reader.new(schema: Schema) -> Reader {
  key_types = schema.tables.map((name, table) => (name, schema.key_types(table)))
  Reader { schema, key_types: Map.of_pairs(key_types) }
}

pub fn Reader.parse(self, line: Line) -> Row {
  :whole(bytes) = line else return :invalid(none, :too_long)
  start = bytes.find('{') else return :invalid(none, :malformed)
  table_name = bytes[..start].utf8() else return :invalid(none, :malformed)
  found_table = @schema.tables.get(table_name.trim())
  document = json.parse_object(bytes[start..]) else {
    table = found_table else return :invalid(none, :malformed)
    return :invalid(@salvage_id(table, bytes[start..]), :malformed)
  }

  table = found_table else return :invalid(none, :unknown_table)
  id = @read_id(table, document.root()) catch fault { return :invalid(none, fault) }
  if id.key.size > max_key_size { return :invalid(id, :key_too_long) }
  cells = @read_cells(table, document.root()) catch fault { return :invalid(id, fault) }
  :valid(id, cells)
}

fn Reader.read_id(self, table: Table, object: json.Node) -> RecordId {
  parts = table.key.map(column => @read_cell(table, column, object.at(column)))
  RecordId(table.name, parts)
}

// Reads a malformed row's key as strictly as any other, so a damaged or repeated one gives none.
fn Reader.salvage_id(self, table: Table, object: [u8]) -> RecordId? {
  key_members = salvage.members_named(object, name => table.key.any(column => column == name))
  document = try json.parse_object(key_members)
  @read_id(table, document.root()) catch _ { return none }
}

fn Reader.read_cells(self, table: Table, object: json.Node) -> Cells {
  members = object.as_object() else panic("it was parsed as an object")
  var cells: Cells = Map()
  for member in members {
    cells[member.name] = @read_cell(table, member.name, member.value)
  }

  cells
}

fn Reader.read_cell(self, table: Table, column: Str, node: json.Node) -> Value {
  column_type = table.columns.get(column) else fail Fault.unknown_column(column)
  value = @convert(column_type, node) else fail Fault.bad_value(column, column_type)
  if value is :null and table.needs_value(column) { fail Fault.missing_value(column) }
  value
}

// Returns none if `node` can't be read as that type. A blank is null in every type.
fn Reader.convert(self, column_type: ColumnType, node: json.Node) -> Value? {
  text = scalar_text(node)
  if text == "" { return :null }
  match column_type {
    :text => :text(try text)
    :caseless => values.read_caseless(try text)
    :int => values.read_int(try text)
    :decimal => values.read_decimal(try text)
    :bool => values.read_bool(try text)
    :date => values.read_date(try text)
    // allow(may-not-terminate): Each call goes one array deeper, or reads a value that isn't a key.
    :ref(table) => :ref(try @read_key(table, node))
  }
}

// Reads a key as a reference spells it: one value, or an array if the key has several columns.
pub fn Reader.read_key(self, table: Str, node: json.Node) -> RecordId? {
  types = @key_types.get(table) else panic("a schema has every table that it refers to")
  is_single = types.size == 1
  if not is_single and (try node.as_list()).count() != types.size { return none }

  var parts = List<Value>()
  for i, part_type in types {
    part = try @convert(part_type, if is_single { node } else { node.item(i) })
    if part is :null { return none }
    parts.push(part)
  }

  RecordId(table, parts)
}

// Sources disagree on whether to quote numbers, so every scalar is read by its text.
fn scalar_text(node: json.Node) -> Text? {
  match node.value() {
    :missing | :null => ""
    :bool(is_true) => "{is_true}"
    :number(digits) => digits
    :text(text) => unicode.trim(text)
    :list(_) | :object(_) | :raw => none
  }
}

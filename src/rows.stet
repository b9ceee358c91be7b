// Reads one staged line, such as `orders {"id": " 7", "customer": 12}`, as a typed row.
import json
import unicode
import ./cleaning { Rule, Rules, no_rule, no_rules }
import ./keys { Keys }
import ./names { Name }
import ./salvage
import ./schema { ColumnType, Schema, Table }
import ./values { Cells, RecordId, Value }

const max_line_size = 64 << 10
pub const max_key_size = 1_024

// A file that was saved on Windows often begins with this.
const byte_order_mark = "\u{feff}"

// A row as the client sent it, however long it is.
pub type Line =
  | whole(List<u8>)
  | too_long  // Only in old data, from a server that didn't keep a row over `max_line_size`.

pub fn Line.of(bytes: [u8]) -> Line {
  // Any byte may be part of the key, and each counts toward the batch's limit.
  claim result == :whole(bytes) and result.size() == bytes.size

  :whole(bytes)
}

pub fn Line.size(self) -> Size {
  if self is :whole(bytes) { bytes.size } else { 0 }
}

pub fn Line.is_too_long(self) -> Bool { self is :too_long or @size() > max_line_size }

// The table that the line names, whether or not it has been defined.
pub fn Line.table_name(self) -> Text? {
  :whole(bytes) = self else return none
  (try split_line(bytes)).0
}

// What's wrong with a row itself, as opposed to a row that it depends on.
pub type Fault =
  | malformed
  | too_long
  | key_too_long
  | unknown_table
  | unknown_column(column: Text)
  | bad_value(column: Text, expected: ColumnType)
  | missing_value(column: Text)
  | missing_reference(column: Text)
  | conflict(other: Size)  // The row at that index describes the same record differently.

pub fn Fault.name(self) -> Str {
  match self {
    :malformed => "malformed"
    :too_long => "too_long"
    :key_too_long => "key_too_long"
    :unknown_table => "unknown_table"
    :unknown_column(_) => "unknown_column"
    :bad_value(_, _) => "bad_value"
    :missing_value(_) => "missing_value"
    :missing_reference(_) => "missing_reference"
    :conflict(_) => "conflict"
  }
}

pub fn Fault.column(self) -> Text? {
  match self {
    :unknown_column(column) | :bad_value(column, _) => column
    :missing_value(column) | :missing_reference(column) => column
    :malformed | :too_long | :key_too_long | :unknown_table | :conflict(_) => none
  }
}

// An invalid row has an id if its key could be read, and then it holds back the rows that need it.
pub type Row = valid(id: RecordId, cells: Cells) | invalid(id: RecordId?, fault: Fault)

pub fn Row.id(self) -> RecordId? {
  claim if self is :valid(id, _) { result == id }
  claim if self is :invalid(id, _) { result == id }

  match self {
    :valid(id, _) => id
    :invalid(id, _) => id
  }
}

// A gap is a column that has a default, and for which a row has no value. `plain` leaves a line's
// gaps out, and `filled` has the defaults in them. That's none if its table has no defaults, or if
// it's rejected before its cells are read.
pub data Reading { plain: Row, filled: Row? = none }

// `filled` describes the same record as `plain`, and changes none of its values.
pub spec fn fills(filled: Row, plain: Row) -> Bool {
  filled.id() == plain.id()
    and if filled is :valid(_, cells) {
      plain is :valid(_, own) and every column, value in own { cells.get(column) == value }
    }
}

// A table's defaults, in its columns' order. One that can't be read as its column's type is none.
type Defaults = Map<Text, Value?>

const no_defaults: Defaults = Map()

// Reads the rows of one batch, by its rules.
pub type Reader {
  schema: read Schema,
  rules: read Rules,
  keys: Keys,
  defaults: Map<Text, Defaults> = Map(),  // for the tables that have any
}

pub fn Reader.new(schema: Schema, rules: Rules = no_rules) -> Reader {
  var reader = Reader { schema, rules, keys: Keys(schema, rules) }
  for name, table in schema.tables {
    if not rules.has_table(name) { continue }
    for column, column_type in table.columns {
      rule = rules.get(name, column)
      scalar = Scalar { text: rule.default else continue, is_quoted: true }
      value = reader.convert_scalar(column_type, scalar, rule)
      reader.defaults.get_or_insert(name, Map()).put(column, value)
    }
  }

  reader
}

pub fn Reader.parse(self, line: Line) -> Reading {
  claim if line.size() > 65_536 {
    result.plain is :invalid(_, :too_long) and result.filled is none
  }

  claim if result.filled is some(row) { fills(row, result.plain) }

  :whole(bytes) = line else return unreadable(none, :too_long)
  if line.is_too_long() { return unreadable(@salvage_id(bytes), :too_long) }
  (table_name, object) = split_line(bytes) else return unreadable(none, :malformed)
  document = json.parse_object(object) else return unreadable(@salvage_id(bytes), :malformed)
  table = @schema.tables.get(table_name) else return unreadable(none, :unknown_table)
  id = @read_id(table, document.root()) catch fault { return unreadable(none, fault) }
  if id.key.size > max_key_size { return unreadable(id, :key_too_long) }
  @read_row(id, table, document.root())
}

fn unreadable(take id: RecordId?, take fault: Fault) -> Reading {
  Reading { plain: :invalid(id, fault) }
}

// Returns the table's name, and the rest of the line from its first brace.
fn split_line(bytes: [u8]) -> (Str, [u8])? {
  start = try bytes.find('{')
  ((try bytes[..start].utf8()).trim_prefix(byte_order_mark).trim(), bytes[start..])
}

fn Reader.read_id(self, table: Table, object: json.Node) -> RecordId {
  parts = table.key.map(column => @read_cell(table, column, object.at(column)))
  RecordId(table.name, parts)
}

// Picks the key out of a line that's malformed or too long. It's read as strictly as any other, so
// a damaged or repeated one gives none.
fn Reader.salvage_id(self, bytes: [u8]) -> RecordId? {
  (table_name, object) = try split_line(bytes)
  table = try @schema.tables.get(table_name)
  key_members = try salvage.members_named(object, name => table.is_key(name))
  document = try json.parse_object(key_members)
  @read_id(table, document.root()) catch _ { return none }
}

fn Reader.read_row(self, take id: RecordId, table: Table, object: json.Node) -> Reading {
  claim if result.filled is some(row) { fills(row, result.plain) }

  members = object.as_object() else panic("it was parsed as an object")
  defaults = @defaults.get(table.name) else no_defaults
  var cells: Cells = Map()
  var filled: Row? = if defaults.is_empty() { none } else { :valid(id, Map()) }
  for member in members {
    if defaults.get(member.name) is some(default)
        and is_blank(member.value, @rules.get(table.name, member.name)) {
      fill_gap(edit filled, table, member.name, default)
      continue
    }

    value = @read_cell(table, member.name, member.value) catch fault {
      if filled is some(:valid(_, _)) { filled = :invalid(id, fault) }
      return Reading { plain: :invalid(id, fault), filled }
    }

    if edit filled is some(:valid(_, filled_cells)) { filled_cells[member.name] = value }
    cells[member.name] = value
  }

  for column, default in defaults { fill_gap(edit filled, table, column, default) }

  Reading { plain: :valid(id, cells), filled }
}

// Gives a column its default, unless the row has a value for it or has a fault already.
fn fill_gap(edit row: Row?, table: Table, column: Str, default: Value?) {
  some(:valid(id, cells)) = edit row else return
  if cells.has(column) { return }
  value = check_cell(table, column, _ => default) catch fault {
    row = :invalid(copy id, fault)
    return
  }

  cells[column] = value
}

// Whether a value is blank or null, once its own column's `replace` has been applied.
fn is_blank(node: json.Node, rule: Rule) -> Bool {
  var scalar = Scalar.of(node) else return false
  scalar.replace(rule.replacement(scalar.text))
  scalar.text.is_empty()
}

fn Reader.read_cell(self, table: Table, column: Str, node: json.Node) -> Value {
  check_cell(
    table,
    column,
    column_type => @convert(column_type, node, @rules.get(table.name, column)),
  )
}

// Returns what `read_as` gives for the column's type, or fails if the column can't have that.
fn check_cell(table: Table, column: Str, read_as: fn(ColumnType) -> Value?) -> Value {
  column_type = table.columns.get(column) else fail Fault.unknown_column(column)
  value = read_as(column_type) else fail Fault.bad_value(column, column_type)
  if value is :null and table.needs_value(column) { fail Fault.missing_value(column) }
  value
}

// Returns none if `node` can't be read as that type. A blank is null in every type.
fn Reader.convert(self, column_type: ColumnType, node: json.Node, rule: Rule = no_rule) -> Value? {
  var scalar = Scalar.of(node) else {
    :ref(table) = column_type else return none
    return @convert_array(table, node)
  }

  scalar.replace(rule.replacement(scalar.text))
  @convert_scalar(column_type, scalar, rule)
}

// Reads a value by all of its column's rule except `replace`.
fn Reader.convert_scalar(self, column_type: ColumnType, take scalar: Scalar, rule: Rule) -> Value? {
  :ref(table) = column_type else return rule.read(column_type, scalar.text, scalar.is_quoted)

  // The reference's own rule came first, and now its key's rules apply.
  scalar.replace(@keys.replacement(table, scalar.text))
  if scalar.text.is_empty() { return :null }
  [only] = @keys.parts(table) else return none
  :ref(RecordId(table, [try only.rule.read(only.column_type, scalar.text, scalar.is_quoted)]))
}

// Reads a reference to a table whose key has several columns.
fn Reader.convert_array(self, table: Str, node: json.Node) -> Value? {
  key = @keys.parts(table)
  if key.size == 1 or (try node.as_list()).count() != key.size { return none }

  var parts = List<Value>()
  for i, expected in key {
    // allow(may-not-terminate): Each call goes one array deeper.
    part = try @convert(expected.column_type, node.item(i), expected.rule)
    if part is :null { return none }
    parts.push(part)
  }

  :ref(RecordId(table, parts))
}

// Reads a key as a reference spells it: one value, or an array if the key has several columns.
pub fn Reader.read_key(self, table: Name, node: json.Node) -> RecordId? {
  :ref(id) = try @convert(:ref(table), node) else return none
  id
}

// Sources disagree on whether to quote numbers, so every scalar is read by its text.
data Scalar { text: Text, is_quoted: Bool = false }

fn Scalar.of(node: json.Node) -> Scalar? {
  match node.value() {
    :missing | :null => Scalar { text: "" }
    :bool(is_true) => Scalar { text: "{is_true}" }
    :number(digits) => Scalar { text: digits }
    :text(text) => Scalar { text: unicode.trim(text), is_quoted: true }
    :list(_) | :object(_) | :raw => none
  }
}

// A replacement is a string, whatever it stands in for.
fn Scalar.replace(edit self, take replacement: Text?) {
  if take replacement is some(text) { self = Scalar { text, is_quoted: true } }
}

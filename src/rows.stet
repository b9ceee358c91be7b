// Reads one staged line, such as `orders {"id": " 7", "customer": 12}`, as a typed row.
import json
import unicode
import ./cleaning { Rule, Rules, no_rule, no_rules }
import ./keys { Keys }
import ./names { Name }
import ./salvage
import ./schema { ColumnType, Schema, Table }
import ./values { Cells, RecordId, Value }

const max_line_size = 64 << 10
pub const max_key_size = 1_024

// A file that was saved on Windows often begins with this.
const byte_order_mark = "\u{feff}"

// A row as the client sent it, however long it is.
pub type Line =
  | whole(List<u8>)
  | too_long  // Only in old data, from a server that didn't keep a row over `max_line_size`.

pub fn Line.of(bytes: [u8]) -> Line {
  // Any byte may be part of the key, and each counts toward the batch's limit.
  claim result == :whole(bytes) and result.size() == bytes.size

  :whole(bytes)
}

pub fn Line.size(self) -> Size {
  if self is :whole(bytes) { bytes.size } else { 0 }
}

pub fn Line.is_too_long(self) -> Bool { self is :too_long or @size() > max_line_size }

// The table that the line names, whether or not it has been defined.
pub fn Line.table_name(self) -> Text? {
  :whole(bytes) = self else return none
  (try split_line(bytes)).0
}

// What's wrong with a row itself, as opposed to a row that it depends on.
pub type Fault =
  | malformed
  | too_long
  | key_too_long
  | unknown_table
  | unknown_column(column: Text)
  | bad_value(column: Text, expected: ColumnType)
  | missing_value(column: Text)
  | missing_reference(column: Text)
  | conflict(other: Size)  // The row at that index describes the same record differently.

pub fn Fault.name(self) -> Str {
  match self {
    :malformed => "malformed"
    :too_long => "too_long"
    :key_too_long => "key_too_long"
    :unknown_table => "unknown_table"
    :unknown_column(_) => "unknown_column"
    :bad_value(_, _) => "bad_value"
    :missing_value(_) => "missing_value"
    :missing_reference(_) => "missing_reference"
    :conflict(_) => "conflict"
  }
}

pub fn Fault.column(self) -> Text? {
  match self {
    :unknown_column(column) | :bad_value(column, _) => column
    :missing_value(column) | :missing_reference(column) => column
    :malformed | :too_long | :key_too_long | :unknown_table | :conflict(_) => none
  }
}

// An invalid row has an id if its key could be read, and then it holds back the rows that need it.
pub type Row = valid(id: RecordId, cells: Cells) | invalid(id: RecordId?, fault: Fault)

pub fn Row.id(self) -> RecordId? {
  claim if self is :valid(id, _) { result == id }
  claim if self is :invalid(id, _) { result == id }

  match self {
    :valid(id, _) => id
    :invalid(id, _) => id
  }
}

// A gap is a column that has a default, and for which a row has no value. `plain` leaves a line's
// gaps out, and `filled` has the defaults in them. That's none if its table has no defaults, or if
// it's rejected before its cells are read.
pub data Reading { plain: Row, filled: Row? = none }

// `filled` describes the same record as `plain`, and changes none of its values.
pub spec fn fills(filled: Row, plain: Row) -> Bool {
  filled.id() == plain.id()
    and if filled is :valid(_, cells) {
      plain is :valid(_, own) and every column, value in own { cells.get(column) == value }
    }
}

// A default that its column can't have is the fault of each row that gets it.
type Default = usable(Value) | unusable(Fault)

// A table's defaults, in its columns' order.
type Defaults = Map<Text, Default>

const no_defaults: Defaults = Map()

// Reads the rows of one batch, by its rules.
pub type Reader {
  schema: read Schema,
  rules: read Rules,
  keys: Keys,
  defaults: Map<Text, Defaults> = Map(),  // for the tables that have any
}

pub fn Reader.new(schema: Schema, rules: Rules = no_rules) -> Reader {
  var reader = Reader { schema, rules, keys: Keys(schema, rules) }
  for name, table in schema.tables {
    if not rules.has_table(name) { continue }
    for column, column_type in table.columns {
      rule = rules.get(name, column)
      scalar = Scalar { text: rule.default else continue, is_quoted: true }
      value = reader.convert_scalar(column_type, scalar, rule)
      default = Default.usable(check_cell(table, column, column_type, value)) catch fault {
        :unusable(fault)
      }

      reader.defaults.get_or_insert(name, Map()).put(column, default)
    }
  }

  reader
}

pub fn Reader.parse(self, line: Line) -> Reading {
  claim if line.size() > 65_536 {
    result.plain is :invalid(_, :too_long) and result.filled is none
  }

  claim if result.filled is some(row) { fills(row, result.plain) }

  :whole(bytes) = line else return unreadable(none, :too_long)
  if line.is_too_long() { return unreadable(@salvage_id(bytes), :too_long) }
  (table_name, object) = split_line(bytes) else return unreadable(none, :malformed)
  document = json.parse_object(object) else return unreadable(@salvage_id(bytes), :malformed)
  table = @schema.tables.get(table_name) else return unreadable(none, :unknown_table)
  id = @read_id(table, document.root()) catch fault { return unreadable(none, fault) }
  if id.key.size > max_key_size { return unreadable(id, :key_too_long) }
  defaults = @defaults.get(table_name) else no_defaults
  (plain, blanks) = @read_row(id, table, document.root(), defaults)
  if defaults.is_empty() { return Reading { plain } }
  filled = fill_gaps(plain, blanks, defaults)
  Reading { plain, filled }
}

fn unreadable(take id: RecordId?, take fault: Fault) -> Reading {
  Reading { plain: :invalid(id, fault) }
}

// Returns the table's name, and the rest of the line from its first brace.
fn split_line(bytes: [u8]) -> (Str, [u8])? {
  start = try bytes.find('{')
  ((try bytes[..start].utf8()).trim_prefix(byte_order_mark).trim(), bytes[start..])
}

fn Reader.read_id(self, table: Table, object: json.Node) -> RecordId {
  parts = table.key.map(column => @read_cell(table, column, object.at(column)))
  RecordId(table.name, parts)
}

// Picks the key out of a line that's malformed or too long. It's read as strictly as any other, so
// a damaged or repeated one gives none.
fn Reader.salvage_id(self, bytes: [u8]) -> RecordId? {
  (table_name, object) = try split_line(bytes)
  table = try @schema.tables.get(table_name)
  key_members = try salvage.members_named(object, name => table.is_key(name))
  document = try json.parse_object(key_members)
  @read_id(table, document.root()) catch _ { return none }
}

// A gap that a row spells out. `place` is how many of the row's members come before it.
data Blank { column: Str, place: Size }

// Returns a row with its gaps left out, and the blanks that came before any fault.
fn Reader.read_row(
  self,
  take id: RecordId,
  table: Table,
  object: json.Node,
  defaults: Defaults,
) -> (Row, List<Blank>) {
  from object

  members = object.as_object() else panic("it was parsed as an object")
  var cells: Cells = Map(), blanks = List<Blank>()
  for member in members {
    if defaults.has(member.name) and is_blank(member.value, @rules.get(table.name, member.name)) {
      blanks.push(Blank { column: member.name, place: cells.size + blanks.size })
      continue
    }

    cells[member.name] = @read_cell(table, member.name, member.value) catch fault {
      return (:invalid(id, fault), blanks)
    }
  }

  (:valid(id, cells), blanks)
}

// Whether a value is blank or null, once its own column's `replace` has been applied.
fn is_blank(node: json.Node, rule: Rule) -> Bool {
  var scalar = Scalar.of(node) else return false
  scalar.replace(rule.replacement(scalar.text))
  scalar.text.is_empty()
}

fn Reader.read_cell(self, table: Table, column: Str, node: json.Node) -> Value {
  column_type = table.columns.get(column) else fail Fault.unknown_column(column)
  value = @convert(column_type, node, @rules.get(table.name, column))
  check_cell(table, column, column_type, value)
}

// Fails if the column can't have what `convert` gave for it.
fn check_cell(table: Table, column: Str, column_type: ColumnType, take converted: Value?) -> Value {
  value = converted else fail Fault.bad_value(column, column_type)
  if value is :null and table.needs_value(column) { fail Fault.missing_value(column) }
  value
}

// ## Filling gaps
//
// A row's first fault is the one that's reported, so a default stands where its blank does. Those
// for the columns that are left out come last.

fn fill_gaps(plain: Row, blanks: [Blank], defaults: Defaults) -> Row {
  claim fills(result, plain)

  match plain {
    :valid(id, own) => :valid(id, with_defaults(own, blanks, defaults)) catch fault {
      :invalid(id, fault)
    }
    :invalid(id, own_fault) => {
      for blank in blanks {
        if defaults[blank.column] is :unusable(fault) { return :invalid(id, fault) }
      }

      :invalid(id, own_fault)
    }
  }
}

fn with_defaults(own: Cells, blanks: [Blank], defaults: Defaults) -> Cells {
  claim if succeeds {
    every column, value in own { result.get(column) == value }
  }

  var cells: Cells = Map(), later = blanks
  cells.reserve(own.size + defaults.size)
  for column, value in own {
    while later is [blank, ..] and blank.place == cells.size {
      fill_gap(edit cells, blank.column, defaults[blank.column])
      later = later[1..]
    }

    cells[column] = value
  }

  for blank in later { fill_gap(edit cells, blank.column, defaults[blank.column]) }
  for column, default in defaults { fill_gap(edit cells, column, default) }
  cells
}

// Gives a column its default, unless it has a value already.
fn fill_gap(edit cells: Cells, column: Str, default: Default) {
  if cells.has(column) { return }
  match default {
    :usable(value) => cells[column] = value
    :unusable(fault) => fail fault
  }
}

// ## Converting values

// Returns none if `node` can't be read as that type. A blank is null in every type.
fn Reader.convert(self, column_type: ColumnType, node: json.Node, rule: Rule = no_rule) -> Value? {
  var scalar = Scalar.of(node) else {
    :ref(table) = column_type else return none
    return @convert_array(table, node)
  }

  scalar.replace(rule.replacement(scalar.text))
  @convert_scalar(column_type, scalar, rule)
}

// Reads a value by all of its column's rule except `replace`.
fn Reader.convert_scalar(self, column_type: ColumnType, take scalar: Scalar, rule: Rule) -> Value? {
  :ref(table) = column_type else return rule.read(column_type, scalar.text, scalar.is_quoted)

  // The reference's own rule came first, and now its key's rules apply.
  scalar.replace(@keys.replacement(table, scalar.text))
  if scalar.text.is_empty() { return :null }
  [only] = @keys.parts(table) else return none
  :ref(RecordId(table, [try only.rule.read(only.column_type, scalar.text, scalar.is_quoted)]))
}

// Reads a reference to a table whose key has several columns.
fn Reader.convert_array(self, table: Str, node: json.Node) -> Value? {
  key = @keys.parts(table)
  if key.size == 1 or (try node.as_list()).count() != key.size { return none }

  var parts = List<Value>()
  for i, expected in key {
    // allow(may-not-terminate): Each call goes one array deeper.
    part = try @convert(expected.column_type, node.item(i), expected.rule)
    if part is :null { return none }
    parts.push(part)
  }

  :ref(RecordId(table, parts))
}

// Reads a key as a reference spells it: one value, or an array if the key has several columns.
pub fn Reader.read_key(self, table: Name, node: json.Node) -> RecordId? {
  :ref(id) = try @convert(:ref(table), node) else return none
  id
}

// Sources disagree on whether to quote numbers, so every scalar is read by its text.
data Scalar { text: Text, is_quoted: Bool = false }

fn Scalar.of(node: json.Node) -> Scalar? {
  match node.value() {
    :missing | :null => Scalar { text: "" }
    :bool(is_true) => Scalar { text: "{is_true}" }
    :number(digits) => Scalar { text: digits }
    :text(text) => Scalar { text: unicode.trim(text), is_quoted: true }
    :list(_) | :object(_) | :raw => none
  }
}

// A replacement is a string, whatever it stands in for.
fn Scalar.replace(edit self, take replacement: Text?) {
  if take replacement is some(text) { self = Scalar { text, is_quoted: true } }
}

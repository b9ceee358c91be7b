// Typed values, and how untidy text becomes one. Each value has a single form however it was
// spelled, so `==` says whether two mean the same.
import json
import time
import unicode

// Identifies a record within an account. `key` is JSON: the value of the table's one identifying
// column, or an array if it has several.
pub data RecordId { table: Text, key: Text }

pub RecordId is Ordered

pub fn RecordId.new(table: Str, parts: [Value]) -> RecordId {
  key = if parts is [only] { only.json() } else { json.raw_list(parts.map(part => part.json())) }
  RecordId { table, key }
}

pub type Value =
  | null
  | text(Text)
  | int(Int)
  | decimal(Text)  // Exact, with any number of digits, and no needless zeros.
  | bool(Bool)
  | date(time.Date)
  | ref(RecordId)

// A row's or a record's values, by column.
pub type Cells = Map<Text, Value>

// Returns the cells that are in these columns.
pub fn keep_columns(take cells: Cells, columns: [Text]) -> Cells {
  claim never panics
  claim terminates
  claim every column: Text {
    result.get(column) == if columns.has(column) { (old cells).get(column) } else { none }
  }

  cells.retain((column, _) => columns.has(column))
  cells
}

pub fn references(cells: Cells) -> List<RecordId> {
  claim every id: RecordId {
    result.has(id) == any _, value in cells { value == :ref(id) }
  }

  var targets = List<RecordId>()
  for _, value in cells {
    if value is :ref(id) { targets.push(id) }
  }

  targets
}

pub fn Value.json(self) -> Text {
  match self {
    :null => "null"
    :text(text) => json.quote(text)
    :int(number) => "{number}"
    :decimal(digits) => digits
    :bool(is_true) => "{is_true}"
    :date(date) => json.quote("{date}")
    :ref(id) => id.key
  }
}

pub fn read_caseless(text: Str) -> Value { :text(unicode.name_key(text)) }

// Spreadsheets write whole numbers as 12.0, so a fraction is fine if it's zero.
pub fn read_int(text: Str) -> Value? { :int(try (try tidy_number(text)).to_int()) }

pub fn read_decimal(text: Str) -> Value? { :decimal(try tidy_number(text)) }

pub fn read_bool(text: Str) -> Value? {
  match text.lower_ascii() {
    "true" | "t" | "yes" | "y" | "1" => :bool(true)
    "false" | "f" | "no" | "n" | "0" => :bool(false)
    else => none
  }
}

// The year has to come first, since 03/04/2026 could be in March or in April.
pub fn read_date(text: Str) -> Value? {
  [year, month, day] = text.split(if text.has('/') { '/' } else { '-' }).list() else return none
  date_of(year, month, day)
}

// The year has to have four digits, and the others one or two.
pub fn date_of(year: Str, month: Str, day: Str) -> Value? {
  :date(try time.Date.parse("{year}-{month.pad_start(2, '0')}-{day.pad_start(2, '0')}"))
}

// Returns a number's shortest spelling. A comma isn't accepted, since 1,234 is a thousand times
// more in some countries than in others.
fn tidy_number(text: Str) -> Text? {
  (before_point, after_point) = (text.strip_prefix("-") else text.trim_prefix("+")).cut('.')
  var whole: Str = before_point, fraction: Str = after_point else ""
  digits = whole + fraction
  if digits.is_empty() or not digits.bytes.all(byte => byte.is_digit()) { return none }

  while whole.strip_prefix("0") is some(rest) { whole = rest }
  while fraction.strip_suffix("0") is some(rest) { fraction = rest }
  if whole.is_empty() and fraction.is_empty() { return "0" }

  sign = if text.starts_with("-") { "-" } else { "" }
  if whole.is_empty() { whole = "0" }
  if fraction.is_empty() { "{sign}{whole}" } else { "{sign}{whole}.{fraction}" }
}

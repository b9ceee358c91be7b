// The rule that a client can give a batch for one column, and how that column's values are read.
import json
import unicode
import ./refusal { Refusal }
import ./schema { ColumnType }
import ./values { Value }

const max_replacement_size = 100
const max_default_size = 100
const max_unit_chars = 8

pub type DateOrder = mdy | dmy

pub table Point | mark: Str | group_mark: Str {
  dot           | "."       | ","
  comma         | ","       | "."
}

// With no parts, a rule reads a value just as its type does.
pub data Rule {
  // The names are trimmed and case-folded. A null is kept as a blank, which means the same.
  replacements: Map<Text, Text> = Map(),
  order: DateOrder? = none,
  point: Point? = none,
  unit: Text? = none,
  default: Text? = none,  // It's trimmed, and isn't blank.
}

// `json` is how the rule is listed, and `size` is how many bytes it took to send.
pub data SentRule { rule: Rule, json: Text, size: Size }

pub data ColumnRule { table: Text, column: Text, sent: SentRule }

pub const no_rule = Rule {}

// A batch's rules, by table and then column.
pub type Rules { by_table: Map<Text, Map<Text, Rule>> = Map() }

pub const no_rules = Rules {}

pub fn Rules.new(listed: [ColumnRule]) -> Rules {
  var by_table = Map<Text, Map<Text, Rule>>()
  for item in listed {
    by_table.get_or_insert(item.table, Map()).put(item.column, item.sent.rule)
  }

  Rules { by_table }
}

pub fn Rules.has_table(self, table: Str) -> Bool { @by_table.has(table) }

pub fn Rules.get(self, table: Str, column: Str) -> read Rule {
  from self

  columns = @by_table.get(table) else return no_rule
  columns.get(column) else no_rule
}

// ## Parsing a rule

// Returns none for `{}`, which is no rule.
pub fn parse(text: Str, column_type: ColumnType, is_key: Bool) -> SentRule? {
  document = json.parse_object(text) else fail invalid("a rule is a JSON object with no repeats")
  sent = SentRule {
    rule: Rule.parse(document.root(), column_type),
    json: document.root().json(),
    size: text.size,
  }

  if is_key and sent.rule.default is not none {
    fail invalid("an identifying column can't have a default")
  }

  if sent.json == "\{}" { none } else { sent }
}

fn Rule.parse(object: json.Node, column_type: ColumnType) -> Rule {
  parts = object.as_object() else fail invalid("a rule is a JSON object")
  is_number = column_type is :int | :decimal
  var rule = Rule {}
  for part in parts {
    match part.name {
      "replace" => rule.replacements = parse_replacements(part.value)
      "order" if column_type is :date => rule.order = parse_order(part.value)
      "point" if is_number => rule.point = parse_point(part.value)
      "unit" if is_number => rule.unit = parse_unit(part.value)
      "default" => rule.default = parse_default(part.value)
      else => fail invalid(
        "a rule has replace, default, order for a date, or point and unit for a number"
      )
    }
  }

  rule
}

fn parse_replacements(object: json.Node) -> Map<Text, Text> {
  members = object.as_object() else fail invalid("replace is a JSON object")
  var replacements = Map<Text, Text>()
  for member in members {
    name = unicode.name_key(member.name)
    if name.is_empty() { fail invalid("a name can't be blank") }
    if replacements.has(name) { fail invalid("two names match each other") }
    replacements[name] = match member.value.value() {
      :null => ""
      :text(text) if text.size <= max_replacement_size => unicode.trim(text)
      else => fail invalid("a replacement is null, or a string of up to 100 bytes")
    }
  }

  replacements
}

fn parse_order(node: json.Node) -> DateOrder {
  if node.as_text() is some(name) and DateOrder.from_name(name) is some(order) { return order }
  fail invalid("order is mdy or dmy")
}

fn parse_point(node: json.Node) -> Point {
  Point.all.first_where(point => node.as_text() == point.mark)
    else fail invalid("point is a dot or a comma")
}

fn parse_unit(node: json.Node) -> Text {
  if node.as_text() is some(unit)
      and 1 <= unit.char_count() <= max_unit_chars
      and not unit.chars.any(c => c.is_space() or c is '0'..='9' | '+' | '-' | '.' | ',') {
    return unit
  }

  fail invalid("a unit is 1 to 8 characters, with no digit, space, sign, dot or comma")
}

fn parse_default(node: json.Node) -> Text {
  if node.as_text() is some(text) and text.size <= max_default_size {
    trimmed = unicode.trim(text)
    if not trimmed.is_empty() { return trimmed }
  }

  fail invalid("a default is a string of up to 100 bytes that isn't blank")
}

fn invalid(message: Str) -> Refusal { Refusal { code: :rule, message } }

// ## Reading values

// Returns what's read in place of this text, if it matches a name. No name is blank.
pub fn Rule.replacement(self, text: Str) -> Text? {
  if @replacements.is_empty() { return none }
  @replacements.get(unicode.name_key(text))
}

// Reads trimmed text that has had its replacement, if any. Returns none if it isn't of that type.
pub fn Rule.read(self, column_type: ColumnType, text: Str, is_quoted: Bool) -> Value? {
  if text.is_empty() { return :null }
  is_respelled = is_quoted and (@point is not none or @unit is not none)
  match column_type {
    :text => :text(text)
    :caseless => values.read_caseless(text)
    :int if is_respelled => values.read_int(try @plain_number(text))
    :int => values.read_int(text)
    :decimal if is_respelled => values.read_decimal(try @plain_number(text))
    :decimal => values.read_decimal(text)
    :bool => values.read_bool(text)
    :date => @read_date(text)
    :ref(_) => panic("a reference is read by the parts of its key")
  }
}

fn Rule.read_date(self, text: Str) -> Value? {
  if values.read_date(text) is some(date) { return date }
  order = try @order
  separator: u8 = if text.has('/') { '/' } else if text.has('-') { '-' } else { '.' }
  [first, second, year] = text.split(separator).list() else return none
  match order {
    :mdy => values.date_of(year, month: first, day: second)
    :dmy => values.date_of(year, month: second, day: first)
  }
}

// Respells a quoted number without its unit or its groups, and with a dot for its decimal mark.
// Whatever else is wrong with it is left for `values` to refuse.
fn Rule.plain_number(self, text: Str) -> Text? {
  sign = if text.starts_with("-") or text.starts_with("+") { text[..1] } else { "" }
  var number: Str = text[sign.size..]
  if @unit is some(unit) { number = without_unit(number, unit) }

  // The sign comes before the unit.
  if number.starts_with("-") or number.starts_with("+") { return none }
  point = @point else return sign + number
  (whole, fraction) = number.cut_text(point.mark)
  "{sign}{try ungrouped(whole, point.group_mark)}.{fraction else ""}"
}

fn without_unit(number: Str, unit: Str) -> Str {
  from number

  if number.strip_prefix(unit) is some(rest) { return rest.trim_prefix(" ") }
  if number.strip_suffix(unit) is some(rest) { return rest.trim_suffix(" ") }
  number
}

fn ungrouped(whole: Str, group_mark: Str) -> Text? {
  if not whole.contains(group_mark) { return whole }
  groups = whole.split_text(group_mark)
  is_in_threes = 1 <= groups[0].size <= 3 and groups[1..].all(group => group.size == 3)
  if is_in_threes and not whole.starts_with("0") { groups.join("") } else { none }
}

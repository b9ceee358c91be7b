// Parses a line into a command. README.md describes them.
import json
import ./batches { RowNumber }
import ./names { Name }
import ./refusal { Refusal }
import ./rows { Line }
import ./schema { Table }

pub type Command =
  | query(Query)
  | write(Write)
  // This becomes an `append` once its rows are read.
  | send(batch: Name, first: RowNumber, count: Size)

pub type Query = tables | batches

pub type Write =
  | define(List<Table>)
  | open(batch: Name)
  | append(batch: Name, first: RowNumber, lines: List<Line>)
  | discard(batch: Name)

pub fn parse(line: [u8]) -> Command {
  text = line.utf8() else fail syntax("a command must be UTF-8")
  match text.words().list() {
    ["DEFINE", _, ..] => :write(:define(parse_tables(after_words(text, 1))))
    ["TABLES"] => :query(:tables)
    ["BATCHES"] => :query(:batches)
    ["OPEN", batch] => :write(:open(parse_name(batch)))
    ["SEND", batch, first, count] => :send(parse_name(batch), parse_row(first), parse_size(count))
    ["DISCARD", batch] => :write(:discard(parse_name(batch)))
    else => fail syntax("unknown command, or the wrong number of arguments")
  }
}

// Returns the rest of the line, with its spacing as it was sent.
fn after_words(text: Str, count: Int) -> Str {
  var rest: Str = text.trim_start()
  for word in text.words().list().first_items(count) { rest = rest.trim_prefix(word).trim_start() }
  rest
}

fn parse_name(word: Str) -> Name {
  Name.of(word) else fail syntax("a name is 1 to 64 letters, digits, underscores, dashes or dots")
}

fn parse_size(word: Str) -> Size {
  if word.parse_digits(10) is some(number) and Size.of(number) is some(size) { return size }
  fail syntax("a number is malformed or out of range")
}

fn parse_row(word: Str) -> RowNumber {
  RowNumber.of(parse_size(word)) else fail syntax("rows are numbered from 1")
}

fn parse_tables(text: Str) -> List<Table> {
  json.decode_strict<List<Table>>(text) catch e {
    fail Refusal { code: :schema, message: "{json.quote(e.path)}: {e.reason}" }
  }
}

fn syntax(message: Str) -> Refusal { Refusal { code: :syntax, message } }

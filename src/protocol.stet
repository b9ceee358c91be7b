// Parses a line into a command. README.md describes them.
import json
import ./batches { RowNumber }
import ./names { Name }
import ./refusal { Refusal }
import ./rows { Line }
import ./schema { Table }

const default_page_size = 100

pub type PageSize = Int where 1 <= it <= 1_000

pub type Command =
  | query(Query)
  | write(Write)
  // This becomes an `append` once its rows are read.
  | send(batch: Name, first: RowNumber, count: Size)

pub type Query =
  | tables
  | batches
  | status(batch: Name)
  | rows(batch: Name, filter: RowFilter, paging: Paging)
  | summary(batch: Name, limit: PageSize)
  | rules(batch: Name)
  | get(table: Name, key: Text)
  | records(table: Name, limit: PageSize, after_key: Text?)

pub type RowFilter = any_outcome | rejected | faulty

// `after` is the number of the last row that the client has seen.
pub data Paging { limit: PageSize = default_page_size, after: Size = 0 }

pub type Write =
  | define(List<Table>)
  | open(batch: Name)
  | append(batch: Name, first: RowNumber, lines: List<Line>)
  | repair(batch: Name, row: RowNumber, line: Line)
  | clean(batch: Name, table: Name, column: Name, rule: Text)
  | commit(batch: Name, max_rejected: Size)
  | discard(batch: Name)

pub fn parse(line: [u8]) -> Command {
  text = line.utf8() else fail syntax("a command must be UTF-8")
  words = text.words().list()
  match words {
    ["DEFINE", _, ..] => :write(:define(parse_tables(after_words(text, 1))))
    ["TABLES"] => :query(:tables)
    ["BATCHES"] => :query(:batches)
    ["OPEN", batch] => :write(:open(parse_name(batch)))
    ["SEND", batch, first, count] => :send(parse_name(batch), parse_row(first), parse_size(count))
    ["STATUS", batch] => :query(:status(parse_name(batch)))
    ["ROWS", batch, ..] => parse_row_listing(batch, :any_outcome, words[2..])
    ["REJECTIONS", batch, ..] => parse_row_listing(batch, :rejected, words[2..])
    ["CAUSES", batch, ..] => parse_row_listing(batch, :faulty, words[2..])
    ["SUMMARY", batch] => :query(:summary(parse_name(batch), default_page_size))
    ["SUMMARY", batch, limit] => :query(:summary(parse_name(batch), parse_limit(limit)))
    ["REPAIR", batch, row, _, ..] =>
      :write(:repair(parse_name(batch), parse_row(row), Line.of(after_words(text, 3))))
    ["CLEAN", batch, table, column, _, ..] =>
      :write(:clean(parse_name(batch), parse_name(table), parse_name(column), after_words(text, 4)))
    ["RULES", batch] => :query(:rules(parse_name(batch)))
    ["COMMIT", batch] => :write(:commit(parse_name(batch), 0))
    ["COMMIT", batch, allowed] => :write(:commit(parse_name(batch), parse_size(allowed)))
    ["DISCARD", batch] => :write(:discard(parse_name(batch)))
    ["GET", table, _, ..] => :query(:get(parse_name(table), after_words(text, 2)))
    ["RECORDS", table] => :query(:records(parse_name(table), default_page_size, none))
    ["RECORDS", table, limit, ..] => {
      after_key: Text? = if words.size > 3 { after_words(text, 3) } else { none }
      :query(:records(parse_name(table), parse_limit(limit), after_key))
    }
    else => fail syntax("unknown command, or the wrong number of arguments")
  }
}

// Returns the rest of the line, with its spacing as it was sent.
fn after_words(text: Str, count: Int) -> Str {
  var rest: Str = text.trim_start()
  for word in text.words().list().first_items(count) { rest = rest.trim_prefix(word).trim_start() }
  rest
}

fn parse_row_listing(batch: Str, filter: RowFilter, words: [Str]) -> Command {
  paging = match words {
    [] => Paging {}
    [limit] => Paging { limit: parse_limit(limit) }
    [limit, after] => Paging { limit: parse_limit(limit), after: parse_size(after) }
    else => fail syntax("there are too many arguments")
  }

  :query(:rows(parse_name(batch), filter, paging))
}

fn parse_limit(word: Str) -> PageSize {
  PageSize.of(parse_size(word)) else fail syntax("a page has 1 to 1000 items")
}

fn parse_name(word: Str) -> Name {
  Name.of(word) else fail syntax("a name is 1 to 64 letters, digits, underscores, dashes or dots")
}

fn parse_size(word: Str) -> Size {
  if word.parse_digits(10) is some(number) and Size.of(number) is some(size) { return size }
  fail syntax("a number is malformed or out of range")
}

fn parse_row(word: Str) -> RowNumber {
  RowNumber.of(parse_size(word)) else fail syntax("rows are numbered from 1")
}

fn parse_tables(text: Str) -> List<Table> {
  json.decode_strict<List<Table>>(text) catch e {
    fail Refusal { code: :schema, message: "{json.quote(e.path)}: {e.reason}" }
  }
}

fn syntax(message: Str) -> Refusal { Refusal { code: :syntax, message } }

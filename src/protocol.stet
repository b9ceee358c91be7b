// Parses a line into a command. README.md describes them.
import json
import ./refusal { Refusal }
import ./schema { Table }

pub type Command = define(List<Table>)

pub fn parse(line: [u8]) -> Command {
  text = line.utf8() else fail syntax("a command must be UTF-8")
  match text.words().list() {
    ["DEFINE", _, ..] => :define(parse_tables(after_words(text, 1)))
    else => fail syntax("unknown command, or the wrong number of arguments")
  }
}

// Returns the rest of the line, with its spacing as it was sent.
fn after_words(text: Str, count: Int) -> Str {
  var rest: Str = text.trim_start()
  for word in text.words().list().first_items(count) { rest = rest.trim_prefix(word).trim_start() }
  rest
}

fn parse_tables(text: Str) -> List<Table> {
  json.decode_strict<List<Table>>(text) catch e {
    fail Refusal { code: :schema, message: "{json.quote(e.path)}: {e.reason}" }
  }
}

fn syntax(message: Str) -> Refusal { Refusal { code: :syntax, message } }

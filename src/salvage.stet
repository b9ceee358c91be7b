// Picks members out of a JSON object that's too damaged or too long to parse as a whole.
//
// The object is read as a series of items. An item is a string, a pair of brackets with all that's
// between them, a comma, a colon, or a word such as 12.5. A string that has a colon after it is a
// name, whatever comes before it.
import json

const spaces = ascii_set(" \t\r\n")
const word_ends = ascii_set(" \t\r\n,:\"[]\{}")

// Returns the text of an object that has just the members whose names are wanted, as they were
// written, or none if one of their values isn't whole. It looks no further than the object's
// closing brace, or a quote or a bracket that's unmatched.
pub fn members_named(object: [u8], is_wanted: fn(Str) -> Bool) -> List<u8>? {
  require object.starts_with("\{")

  var kept = List<[u8]>(), at = object.skip(1, spaces)
  while item_end(object, at) is some(end) {
    if value_start(object, at, end) is some(start)
        and name_of(object[at..end]) is some(name)
        and is_wanted(name) {
      kept.push(object[at..try whole_value_end(object, start)])
    }

    at = object.skip(end, spaces)
  }

  concat(["\{", kept.join(","), "}"])
}

fn name_of(string: [u8]) -> Text? { json.unquote(try string.utf8()) }

// If this item is a name, returns where its value starts.
fn value_start(object: [u8], start: Int, end: Int) -> Int? {
  colon = object.skip(end, spaces)
  if object[start] != '"' or object.get(colon) != ':' { return none }
  object.skip(colon + 1, spaces)
}

// A value is only taken to be whole if a comma, the closing brace, a name or nothing comes next.
fn whole_value_end(object: [u8], start: Int) -> Int? {
  end = try item_end(object, start)
  next = object.skip(end, spaces)

  // 12 may be all that arrived of 123, and 1 may be the start of 1,234.
  is_number = object[start] is '-' | '0'..='9'
  is_whole = match object.get(next) {
    none => not is_number
    some(',') => not is_number or object.get(next + 1) is not some('0'..='9')
    some('}') => true
    else => value_start(object, next, try item_end(object, next)) is not none
  }

  if is_whole { end } else { none }
}

// Returns none if no item starts here, or if it never ends.
fn item_end(object: [u8], start: Int) -> Int? {
  match try object.get(start) {
    '"' => string_end(object, start)
    '{' | '[' => brackets_end(object, start)
    '}' | ']' => none
    ',' | ':' => start + 1
    else => word_end(object, start)
  }
}

fn word_end(object: [u8], start: Int) -> Int {
  var at = start
  while at < object.size and not word_ends.has(object[at]) { at = step(object, at) }
  at
}

fn string_end(object: [u8], start: Int) -> Int? {
  var at = start + 1
  while (try object.get(at)) != '"' { at = step(object, at) }
  at + 1
}

fn brackets_end(object: [u8], start: Int) -> Int? {
  var closers = List<u8>(), at = start
  loop {
    byte = try object.get(at)
    match byte {
      '{' => closers.push('}')
      '[' => closers.push(']')
      '}' | ']' => if closers.pop() != byte { return none }
      else => {}
    }

    at = if byte == '"' { try string_end(object, at) } else { step(object, at) }
    if closers.is_empty() { return at }
  }
}

// An escaped quote is passed over outside a string too, or it could pair up with an unmatched one.
fn step(object: [u8], at: Int) -> Int {
  if object[at] == '\\' and object.get(at + 1) is some('"' | '\\') { at + 2 } else { at + 1 }
}

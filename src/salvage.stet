// Picks members out of a JSON object that's too damaged or too long to parse as a whole.
import json

// Returns the text of an object that has just the members whose names are wanted, as they were
// written. A member that runs to the end is left out, since 12 may be all that arrived of 123.
pub fn members_named(object: [u8], is_wanted: fn(Str) -> Bool) -> List<u8> {
  require object.starts_with("\{")

  var kept = List<List<u8>>(), start = 1, depth = 0, is_in_string = false, is_escaped = false
  for at, byte in object {
    if is_in_string {
      is_in_string = is_escaped or byte != '"'
      is_escaped = not is_escaped and byte == '\\'
      continue
    }

    match byte {
      '"' => is_in_string = true
      '{' | '[' => depth += 1
      '}' | ']' => depth -= 1
      else => {}
    }

    // The comma in an unquoted 1,234 ends nothing, or the number would be taken for 1.
    is_separator = byte == ',' and object.get(at + 1) is not some('0'..='9')
    if depth == 0 or (depth == 1 and is_separator) {
      member = object[start..at]
      if name_of(member) is some(name) and is_wanted(name) { kept.push(member) }
      if depth == 0 { break }
      start = at + 1
    }
  }

  concat(["\{", kept.join(","), "}"])
}

fn name_of(member: [u8]) -> Text? { json.unquote(try member.cut(':').0.trim().utf8()) }

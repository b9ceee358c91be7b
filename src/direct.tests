// Runs requests directly on a State, with no server, for the other tests.
import ./commands
import ./protocol
import ./reviews { no_reviews }
import ./rows { Line }
import ./state { State }

// Returns the reply to a request, which is spelled as it's sent, with any rows after its first
// line. If it's refused, this fails with the Refusal and leaves the state as it was.
pub fn ask(edit state: State, request: Str) -> Text {
  lines = request.lines()
  write = match protocol.parse(lines[0]) {
    :query(query) => return commands.answer(state, no_reviews, "acme", query).reply
    :write(command) => command
    :send(batch, first, _) => :append(batch, first, lines[1..].map(line => Line.of(line)))
  }

  var draft = copy state
  reply = commands.write(edit draft, "acme", write)
  state = draft
  reply
}

pub fn send_request(batch: Str, lines: [Text], first: Int = 1) -> Text {
  (["SEND {batch} {first} {lines.size}"] + lines).join("\n")
}

pub fn stage(edit state: State, batch: Str, lines: [Text]) {
  expect ask(edit state, "OPEN {batch}") == "OK"
  expect ask(edit state, send_request(batch, lines)) == "OK"
}

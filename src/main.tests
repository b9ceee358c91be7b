// These tests run the real main on a simulated network, disk and clock.
import sim
import tasks
import server/scenarios {
  checkpoint, close, power_loss, send_sigterm, set_disk_fault, start, write_bytes,
}
import ./fates { Fate }

with scenarios

const tokens = "TOKENS=acme:acme-0123456789abcdef,zenith:zenith-0123456789abcdef"
  + ",ann:ann-0123456789abcdef,anna:anna-0123456789abcdef"

const define_tables = "DEFINE ["
  + `{"name":"customers","columns":{"id":"int","name":"text"},"key":["id"],"required":["name"]},`
  + `{"name":"orders","columns":{"id":"int","customer":{"ref":"customers"}},"key":["id"]}]`

// Starts the server with the connection "a" signed in to acme, whose tables are defined.
fn with_server(scenario: fn()) {
  scenarios.run(main, settings: ["--listen", "127.0.0.1:8090", tokens], () => {
    sign_in("a")
    expect send("a", define_tables) == "OK"
    scenario()
  })
}

// Sends a request on the named connection, and returns the reply, which is empty if there's none.
fn send(connection: Str, request: Str) -> Text {
  write_bytes(connection, "{request}\n", 10s).bytes().utf8_lossy().trim_end()
}

fn sign_in(connection: Str, account: Str = "acme") {
  expect send(connection, "AUTH {account}-0123456789abcdef") == "OK"
}

test "nothing is run without a valid token" {
  with_server(() => {
    (first_line, expected) = each(
      (define_tables, "ERR auth begin with AUTH and a token\n"),
      ("AUTH guess", "ERR auth the token isn't valid\n"),
    )
    reply = write_bytes("stranger", "{first_line}\n{define_tables}\n", 10s)
    expect reply.bytes() == expected.bytes
    expect reply.is_closed()
  })
}

test "a line that isn't a command closes the connection" {
  with_server(() => {
    reply = write_bytes("a", "HELLO\n{define_tables}\n", 1s)
    expect reply.bytes() == "ERR syntax unknown command, or the wrong number of arguments\n"
    expect reply.is_closed()
  })
}

test "tables survive a power failure, and each account has its own" {
  with_server(() => {
    power_loss()
    start([])
    sign_in("acme")
    sign_in("zenith", "zenith")
    other = `DEFINE [{"name":"orders","columns":{"id":"text"},"key":["id"]}]`
    expect send("acme", other) == "ERR schema orders is already defined differently"
    expect send("acme", define_tables) == "OK"
    expect send("zenith", other) == "OK"
  })
}

test "a malformed definition is explained" {
  with_server(() => {
    expect send("a", `DEFINE [{"name":"t","columns":{"id":"float"},"key":["id"]}]`)
      == `ERR schema "[0].columns.id": must be text, caseless, int, decimal, bool, date or ref`
    expect send("a", `DEFINE [{"name":"t","columns":{"a\nb":"int"},"key":["id"]}]`)
      == `ERR schema "[0].columns.a\\nb": its name must be 1 to 64 letters, digits, `
        + "underscores, dashes or dots"
  })
}

test "a shutdown doesn't wait for an idle client" {
  with_server(() => {
    since = checkpoint()
    send_sigterm()
    expect since.exit_codes() == [0]
    expect checkpoint().at - since.at < 1000
  })
}

// ## Staging

const ann = `customers {"id":1,"name":"Ann"}`
const anns_order = `orders {"id":7,"customer":1}`

fn stage(connection: Str, batch: Str, lines: [Str]) {
  expect send(connection, "OPEN {batch}") == "OK"
  expect send(connection, "SEND {batch} 1 {lines.size}\n{lines.join("\n")}") == "OK"
}

// Returns the lines of a listing, without its header.
fn items(connection: Str, request: Str) -> List<Text> {
  reply = send(connection, request)
  expect reply.starts_with("OK ")
  reply.lines()[1..].map(line => "{line}")
}

test "another account can't see or touch a batch" {
  with_server(() => {
    stage("a", "b", [ann])
    sign_in("z", "zenith")
    expect items("a", "TABLES").size == 2
    expect items("z", "TABLES") == []
    expect items("z", "BATCHES") == []
    for request in [
      "SEND b 2 1\nx",
      "STATUS b",
      "ROWS b",
      "SUMMARY b",
      "RULES b",
      `CLEAN b orders id {}`,
      "REPAIR b 1 x",
      "COMMIT b",
      "DISCARD b",
    ] {
      expect send("z", request) == "ERR missing there's no batch b"
    }

    expect send("a", "DISCARD b") == "OK"
    expect items("a", "BATCHES") == []
  })
}

// ## Setting rules

// Gives a rule to a column of zenith's batch "b".
fn clean(table_and_column: Str, rule: Str) {
  expect send("z", "CLEAN b {table_and_column} {rule}") == "OK"
}

// ## Cleaning

// What became of each row of zenith's batch: its own fault, the root that holds it, or what it
// does.
fn fates(batch: Str = "b") -> List<Text> {
  items("z", "ROWS {batch}").map(line => {
    fate = Fate.of(line)
    if fate.via is not none and fate.root is some(root) { "held by {root}" } else { fate.word }
  })
}

// ## Privacy
//
// privacy.stet proves that commands ignore other accounts. These tests also cover signing in, and
// the account that a connection passes on.

// With so few names and keys, two accounts often use the same ones.
type Small = Int where 0 <= it <= 1

type Step =
  | define(has_text_key: Bool)
  | open(batch: Small)
  | load(batch: Small, customer: Small, name: Small)
  | order(batch: Small, customer: Small)
  | repair(batch: Small, customer: Small)
  | clean(batch: Small, customer: Small?)
  | fill(batch: Small, name: Small)
  | commit(batch: Small, allowed: Small)
  | discard(batch: Small)

type Steps = List<(Step, Step)> where it.size <= 8

fn Step.requests(self) -> Text {
  match self {
    :define(has_text_key) => {
      key_type = if has_text_key { "text" } else { "int" }
      `DEFINE [{"name":"notes","key":["id"],"columns":{"id":"` + key_type + `"}}]`
    }
    :open(batch) => "OPEN b{batch}"
    :load(batch, customer, name) =>
      "OPEN b{batch}\nSEND b{batch} 1 1\ncustomers \{\"id\":{customer},\"name\":{name}}"
    :order(batch, customer) => "SEND b{batch} 2 1\norders \{\"id\":7,\"customer\":{customer}}"
    :repair(batch, customer) => "REPAIR b{batch} 1 customers \{\"id\":{customer}}"
    :clean(batch, none) => "CLEAN b{batch} customers id \{}"
    :clean(batch, some(id)) => "CLEAN b{batch} customers id \{\"replace\":\{\"{id}\":\"{1 - id}\"}}"
    :fill(batch, name) => "CLEAN b{batch} customers name \{\"default\":\"{name}\"}"
    :commit(batch, allowed) => "COMMIT b{batch} {allowed}"
    :discard(batch) => "DISCARD b{batch}"
  }
}

const every_query = "TABLES\nBATCHES\nSTATUS b0\nSTATUS b1\nROWS b0\nREJECTIONS b1\nCAUSES b0\n"
  + "GET customers 0\nGET customers 1\nRECORDS customers 1\nRECORDS customers 1 0\nRECORDS orders"
  + "\nSUMMARY b0\nSUMMARY b1 1\nRULES b0\nRULES b1"

// Takes a step, and returns its replies and all that the account can then see.
fn take_step(account: Str, step: Step) -> Text {
  requests = "{step.requests()}\n{every_query}"
  seen = send(account, requests)

  // Each command got a reply. Rows and listed items don't begin with a capital.
  expect seen.lines().count(line => line[0] is 'A'..='Z')
    == requests.lines().count(line => line[0] is 'A'..='Z')
  seen
}

// Zenith takes its steps while nobody else has batches or records. Then Ann takes the same ones,
// at the same time as Anna, whose name starts with hers, takes others.
fn expect_same_replies(steps: [(Step, Step)], interleave: fn(Step, Step) -> Text) {
  for account in ["zenith", "ann", "anna"] {
    sign_in(account, account)
    expect send(account, define_tables) == "OK"
  }

  alone = steps.map(((step, _)) => take_step("zenith", step))
  for i, (step, other_step) in steps { expect interleave(step, other_step) == alone[i] }
}

test "an account gets the same replies whatever another does" (steps: Steps) {
  with_server(() => expect_same_replies(steps, (step, other_step) => {
    _ = take_step("anna", other_step)
    take_step("ann", step)
  }))
}

test "accounts that load the same keys at once don't affect each other" {
  steps: List<(Step, Step)> = [
    (:load(0, 0, 0), :load(0, 1, 1)),
    (:order(0, 1), :commit(0, 0)),
    (:commit(0, 1), :load(1, 0, 1)),
    (:load(1, 1, 0), :commit(1, 0)),
    (:repair(1, 1), :discard(1)),
  ]

  with_server(() => simulate(only: [], () => expect_same_replies(steps, (step, other_step) => {
    tasks.all(() => take_step("ann", step), () => take_step("anna", other_step)).0
  })))
}

// ## Overload

test "repeating a definition writes nothing, so it works on a full disk" {
  with_server(() => {
    set_disk_fault(:full, optional: true)
    expect send("a", each(define_tables, "DEFINE []")) == "OK"
  })
}

// REPAIR does write again, but no more than the row that came with it.
test "a command that's repeated has nothing to write" (steps: Steps, last: Step) {
  if last is :repair(_, _) { return }
  with_server(() => {
    for (step, _) in steps { _ = send("a", step.requests()) }
    seen = take_step("a", last)

    set_disk_fault(:full, optional: true)
    expect not send("a", last.requests()).contains("ERR failed")
    expect seen.ends_with(send("a", every_query))
  })
}

// These tests run the real main on a simulated network, disk and clock.
import json
import sim
import tasks
import server/scenarios {
  checkpoint, close, power_loss, send_sigterm, set_disk_fault, start, write_bytes,
}
import ./fates { Fate }

with scenarios

const tokens = "TOKENS=acme:acme-0123456789abcdef,zenith:zenith-0123456789abcdef"
  + ",ann:ann-0123456789abcdef,anna:anna-0123456789abcdef"

const define_tables = "DEFINE ["
  + `{"name":"customers","columns":{"id":"int","name":"text"},"key":["id"],"required":["name"]},`
  + `{"name":"orders","columns":{"id":"int","customer":{"ref":"customers"}},"key":["id"]}]`

// Starts the server with the connection "a" signed in to acme, whose tables are defined.
fn with_server(scenario: fn()) {
  scenarios.run(main, settings: ["--listen", "127.0.0.1:8090", tokens], () => {
    sign_in("a")
    expect send("a", define_tables) == "OK"
    scenario()
  })
}

// Sends a request on the named connection, and returns the reply, which is empty if there's none.
fn send(connection: Str, request: Str) -> Text {
  write_bytes(connection, "{request}\n", 10s).bytes().utf8_lossy().trim_end()
}

fn sign_in(connection: Str, account: Str = "acme") {
  expect send(connection, "AUTH {account}-0123456789abcdef") == "OK"
}

test "nothing is run without a valid token" {
  with_server(() => {
    (first_line, expected) = each(
      (define_tables, "ERR auth begin with AUTH and a token\n"),
      ("AUTH guess", "ERR auth the token isn't valid\n"),
    )
    reply = write_bytes("stranger", "{first_line}\n{define_tables}\n", 10s)
    expect reply.bytes() == expected.bytes
    expect reply.is_closed()
  })
}

test "a line that isn't a command closes the connection" {
  with_server(() => {
    reply = write_bytes("a", "HELLO\n{define_tables}\n", 1s)
    expect reply.bytes() == "ERR syntax unknown command, or the wrong number of arguments\n"
    expect reply.is_closed()
  })
}

test "tables survive a power failure, and each account has its own" {
  with_server(() => {
    power_loss()
    start([])
    sign_in("acme")
    sign_in("zenith", "zenith")
    other = `DEFINE [{"name":"orders","columns":{"id":"text"},"key":["id"]}]`
    expect send("acme", other) == "ERR schema orders is already defined differently"
    expect send("acme", define_tables) == "OK"
    expect send("zenith", other) == "OK"
  })
}

test "a malformed definition is explained" {
  with_server(() => {
    expect send("a", `DEFINE [{"name":"t","columns":{"id":"float"},"key":["id"]}]`)
      == `ERR schema "[0].columns.id": must be text, caseless, int, decimal, bool, date or ref`
    expect send("a", `DEFINE [{"name":"t","columns":{"a\nb":"int"},"key":["id"]}]`)
      == `ERR schema "[0].columns.a\\nb": its name must be 1 to 64 letters, digits, `
        + "underscores, dashes or dots"
  })
}

test "a shutdown doesn't wait for an idle client" {
  with_server(() => {
    since = checkpoint()
    send_sigterm()
    expect since.exit_codes() == [0]
    expect checkpoint().at - since.at < 1000
  })
}

// ## Staging

const ann = `customers {"id":1,"name":"Ann"}`
const anns_order = `orders {"id":7,"customer":1}`

fn stage(connection: Str, batch: Str, lines: [Str]) {
  expect send(connection, "OPEN {batch}") == "OK"
  expect send(connection, "SEND {batch} 1 {lines.size}\n{lines.join("\n")}") == "OK"
}

// Returns the lines of a listing, without its header.
fn items(connection: Str, request: Str) -> List<Text> {
  reply = send(connection, request)
  expect reply.starts_with("OK ")
  reply.lines()[1..].map(line => "{line}")
}

test "another account can't see or touch a batch" {
  with_server(() => {
    stage("a", "b", [ann])
    sign_in("z", "zenith")
    expect items("a", "TABLES").size == 2
    expect items("z", "TABLES") == []
    expect items("z", "BATCHES") == []
    for request in [
      "SEND b 2 1\nx",
      "STATUS b",
      "ROWS b",
      "SUMMARY b",
      "RULES b",
      `CLEAN b orders id {}`,
      "REPAIR b 1 x",
      "COMMIT b",
      "DISCARD b",
    ] {
      expect send("z", request) == "ERR missing there's no batch b"
    }

    expect send("a", "DISCARD b") == "OK"
    expect items("a", "BATCHES") == []
  })
}

// ## Reviewing and repairing

fn counts(inserted: Int = 0, updated: Int = 0, unchanged: Int = 0, rejected: Int = 0) -> Text {
  sent = inserted + updated + unchanged + rejected
  "OK \{\"sent\":{sent},\"inserted\":{inserted},\"updated\":{updated},"
    + "\"unchanged\":{unchanged},\"rejected\":{rejected}}"
}

// ## Setting rules

// Gives a rule to a column of zenith's batch "b".
fn clean(table_and_column: Str, rule: Str) {
  expect send("z", "CLEAN b {table_and_column} {rule}") == "OK"
}

// ## Cleaning

// What became of each row of zenith's batch: its own fault, the root that holds it, or what it
// does.
fn fates(batch: Str = "b") -> List<Text> {
  items("z", "ROWS {batch}").map(line => {
    fate = Fate.of(line)
    if fate.via is not none and fate.root is some(root) { "held by {root}" } else { fate.word }
  })
}

// The JSON of one value of zenith's record.
fn stored_value(table_and_key: Str, column: Str) -> Text {
  json.parse(send("z", "GET {table_and_key}").trim_prefix("OK ")).at("values").at(column).json()
}

// ## Defaults

const define_country_tables = "DEFINE ["
  + `{"name":"customers","key":["email"],"required":["country"],`
  + `"columns":{"email":"caseless","country":"text","since":"date"}},`
  + `{"name":"orders","key":["id"],`
  + `"columns":{"id":"int","customer":{"ref":"customers"},"total":"decimal"}}]`

const default_country = `{"table":"customers","column":"country","rule":{"default":"GB"}}`

// Signs "z" in to zenith, whose customers need a country, and opens its batch "b".
fn with_country_tables(scenario: fn()) {
  with_server(() => {
    sign_in("z", "zenith")
    expect send("z", define_country_tables) == "OK"
    expect send("z", "OPEN b") == "OK"
    scenario()
  })
}

fn send_rows(lines: [Str]) {
  expect send("z", "SEND b 1 {lines.size}\n{lines.join("\n")}") == "OK"
}

test "a default is a short string that isn't blank, and isn't for an identifying column" {
  with_country_tables(() => {
    clean("customers country", `{"default":"GB"}`)
    for value in ["null", `" "`, "7", json.quote("x".repeat(101))] {
      expect send("z", `CLEAN b customers country {"default":` + value + "}")
        == "ERR rule a default is a string of up to 100 bytes that isn't blank"
    }

    expect send("z", `CLEAN b customers email {"default":"x"}`)
      == "ERR rule an identifying column can't have a default"
    expect items("z", "RULES b") == [default_country]
    clean("customers country", `{"default":"` + "x".repeat(100) + `"}`)
  })
}

test "a default fills a new record's gap, goes with its rule, and survives a restart" {
  with_country_tables(() => {
    lines: List<Str> = [
      `orders {"id":1,"customer":"ann"}`,
      `customers {"email":"ann"}`,
      `customers {"email":"bo","country":" "}`,
      `customers {"email":"cy","country":"FR"}`,
    ]
    send_rows(lines)
    expect send("z", "STATUS b") == counts(inserted: 1, rejected: 3)
    at_first = send("z", "ROWS b")
    clean("customers country", `{"default":"GB"}`)
    expect send("z", "STATUS b") == counts(inserted: 4)
    clean("customers country", `{}`)
    expect send("z", "ROWS b") == at_first

    clean("customers country", `{"default":"GB"}`)
    close("z")
    power_loss()
    start([])
    sign_in("z", "zenith")
    expect items("z", "RULES b") == [default_country]
    expect items("z", "ROWS b").map(item => json.parse(item).at("line").text()).join("\n")
      == lines.join("\n")
    expect send("z", "COMMIT b") == counts(inserted: 4)
    expect ["ann", "bo", "cy"].map(email => stored_value("customers \"{email}\"", "country"))
      == [`"GB"`, `"GB"`, `"FR"`]
  })
}

test "a default fills a null or a value that's replaced by one, but not a bad value" {
  with_country_tables(() => {
    clean("customers since", `{"order":"dmy","replace":{"N/A":null},"default":"1/2/2020"}`)
    send_rows([
      `customers {"email":"ann","country":"GB","since":"n/a"}`,
      `customers {"email":"bo","country":"GB","since":null}`,
      `customers {"email":"cy","country":"GB","since":"soon"}`,
    ])
    expect fates() == ["inserted", "inserted", "bad_value"]
    expect send("z", "COMMIT b 1") == counts(inserted: 2, rejected: 1)
    expect stored_value(`customers "ann"`, "since") == `"2020-02-01"`
    expect stored_value(`customers "bo"`, "since") == `"2020-02-01"`
  })
}

test "a default neither changes a stored record nor fills its empty column" {
  with_country_tables(() => {
    stage("z", "first", [`customers {"email":"ann","country":"FR"}`])
    expect send("z", "COMMIT first") == counts(inserted: 1)
    clean("customers country", `{"default":"GB"}`)
    clean("customers since", `{"default":"2020-01-01"}`)
    send_rows([`customers {"email":"ANN"}`, `customers {"email":"bo"}`])
    expect fates() == ["unchanged", "inserted"]
    expect send("z", "COMMIT b") == counts(inserted: 1, unchanged: 1)
    expect items("z", "RECORDS customers") == [
      `{"key":"ann","values":{"email":"ann","country":"FR","since":null}}`,
      `{"key":"bo","values":{"email":"bo","country":"GB","since":"2020-01-01"}}`,
    ]
  })
}

test "a default that can't be read is a bad value in each row that gets it" {
  with_country_tables(() => {
    clean("customers since", `{"default":"soon"}`)
    send_rows([
      `customers {"email":"ann","country":"GB"}`,
      `orders {"id":1,"customer":"ann"}`,
      `customers {"email":"bo","country":"GB","since":"2021-03-04"}`,
    ])
    expect fates() == ["bad_value", "held by 1", "inserted"]
    expect items("z", "SUMMARY b") == [
      `{"table":"customers","fault":"bad_value","column":"since","roots":1,"holds":1,"first":1}`,
    ]
  })
}

test "a default is read by its key's rules and its own unit, but isn't replaced by its own rule" {
  with_country_tables(() => {
    clean("customers email", `{"replace":{"counter":"walk-in"}}`)
    clean("orders customer", `{"default":"Counter"}`)
    clean("orders total", `{"unit":"$","replace":{"$5":"9"},"default":"$5"}`)
    send_rows([
      `orders {"id":1}`,
      `orders {"id":2,"total":"$5"}`,
      `customers {"email":"Walk-In","country":"GB"}`,
    ])
    expect send("z", "COMMIT b") == counts(inserted: 3)
    expect items("z", "RECORDS orders") == [
      `{"key":1,"values":{"id":1,"customer":"walk-in","total":5}}`,
      `{"key":2,"values":{"id":2,"customer":"walk-in","total":9}}`,
    ]
  })
}

test "when two batches bring a record at once, only the one that inserts it gives it defaults" {
  with_country_tables(() => {
    sign_in("other", "zenith")
    stage("other", "c", [`customers {"email":"ann"}`])
    expect send("other", `CLEAN c customers country {"default":"FR"}`) == "OK"
    send_rows([`customers {"email":"ann"}`])
    clean("customers country", `{"default":"GB"}`)
    (reply, other_reply) = simulate(only: [], () => {
      tasks.all(() => send("z", "COMMIT b"), () => send("other", "COMMIT c"))
    })

    expect [reply, other_reply].sorted() == [counts(unchanged: 1), counts(inserted: 1)]
    country = if reply == counts(inserted: 1) { `"GB"` } else { `"FR"` }
    expect stored_value(`customers "ann"`, "country") == country
  })
}

test "a second load doesn't clear the defaults that the first gave, or reject their rows" {
  with_country_tables(() => {
    for expected in [counts(inserted: 4, unchanged: 1), counts(unchanged: 5)] {
      clean("customers country", `{"default":"GB"}`)
      clean("customers since", `{"default":"2020-01-01","replace":{"N/A":null}}`)
      send_rows([
        `customers {"email":"ann","since":"n/a"}`,
        `customers {"email":"bo","country":" "}`,
        `customers {"email":"cy"}`,
        `customers {"email":"cy","country":"GB"}`,
        `orders {"id":1,"customer":"bo"}`,
      ])
      expect send("z", "COMMIT b") == expected
      expect stored_value(`customers "ann"`, "since") == `"2020-01-01"`
      expect send("z", "DISCARD b\nOPEN b") == "OK\nOK"
    }
  })
}

test "a gap clears nothing, and is only refused in a required column that has no default" {
  country_rule = each(`{"default":"GB"}`, `{}`)
  blank_country = if country_rule == `{}` { "missing_value" } else { "unchanged" }
  (line, fate) = each(
    (`customers {"email":"ann","country":"DE","since":null}`, "updated"),
    (`customers {"email":"ann","since":null}`, "unchanged"),
    (`customers {"email":"ann","country":" "}`, blank_country),
    (`customers {"email":"ann","country":"FR","since":null}`, "unchanged"),
  )
  with_country_tables(() => {
    stage("z", "first", [`customers {"email":"ann","country":"FR","since":"2020-01-01"}`])
    expect send("z", "COMMIT first") == counts(inserted: 1)
    clean("customers country", country_rule)
    clean("customers since", `{"default":"2020-01-01"}`)
    send_rows([line])
    expect fates() == [fate]
    expect send("z", "COMMIT b 1").starts_with("OK")
    expect stored_value(`customers "ann"`, "since") == `"2020-01-01"`
  })
}

test "a default reference holds back a new record, but not a stored one that leaves it out" {
  with_country_tables(() => {
    stage("z", "first", [
      `customers {"email":"ann","country":"FR"}`,
      `orders {"id":1,"customer":"ann"}`,
      `orders {"id":2,"customer":"ann"}`,
    ])
    expect send("z", "COMMIT first") == counts(inserted: 3)
    send_rows([
      `customers {"email":"ann","since":"soon"}`,
      `orders {"id":1}`,
      `orders {"id":2,"total":5}`,
      `orders {"id":3}`,
    ])
    clean("orders customer", `{"default":"ann"}`)
    expect fates() == ["bad_value", "unchanged", "updated", "held by 1"]
    clean("orders customer", `{"default":"nobody"}`)
    expect fates() == ["bad_value", "unchanged", "updated", "missing_reference"]
    clean("orders total", `{"default":"lots"}`)
    expect fates() == ["bad_value", "unchanged", "updated", "bad_value"]
  })
}

// ## Later exports

const define_named_tables = "DEFINE ["
  + `{"name":"customers","key":["email"],"required":["country"],`
  + `"columns":{"email":"caseless","country":"text","since":"date","name":"text"}},`
  + `{"name":"orders","key":["id"],`
  + `"columns":{"id":"int","customer":{"ref":"customers"},"total":"decimal"}}]`

// As `with_country_tables`, but customers also have a name.
fn with_named_tables(scenario: fn()) {
  with_server(() => {
    sign_in("z", "zenith")
    expect send("z", define_named_tables) == "OK"
    expect send("z", "OPEN b") == "OK"
    scenario()
  })
}

// Commits zenith's batch "b", and opens an empty one in its place.
fn commit_and_reopen(expected: Str) {
  expect send("z", "COMMIT b") == expected
  expect send("z", "DISCARD b\nOPEN b") == "OK\nOK"
}

test "a later export with the same gaps keeps the defaults, and changes the other values" {
  with_named_tables(() => {
    clean("customers country", `{"default":"GB"}`)
    clean("customers since", `{"default":"2020-01-01"}`)
    send_rows([`customers {"email":"ann","name":"Ann","country":"","since":""}`])
    commit_and_reopen(counts(inserted: 1))

    clean("customers country", `{"default":"GB"}`)
    clean("customers since", `{"default":"2020-01-01"}`)
    send_rows([
      `customers {"email":"ann","name":"Ann B","country":"","since":null}`,
      `orders {"id":2,"customer":"ann"}`,
    ])
    expect fates() == ["updated", "inserted"]
    commit_and_reopen(counts(inserted: 1, updated: 1))
    expect ["country", "since", "name"].map(column => stored_value(`customers "ann"`, column))
      == [`"GB"`, `"2020-01-01"`, `"Ann B"`]
  })
}

test "a gap keeps whatever is stored, but only in a batch that gives its column a default" {
  with_named_tables(() => {
    send_rows([
      `customers {"email":"bo","country":"FR","since":"2021-06-01","name":"Bo"}`,
      `customers {"email":"cy","country":"FR"}`,
    ])
    commit_and_reopen(counts(inserted: 2))

    clean("customers since", `{"replace":{"N/A":null},"default":"2020-01-01"}`)
    send_rows([
      `customers {"email":"bo","since":"n/a","name":""}`,
      `customers {"email":"bo","name":null}`,
      `customers {"email":"cy","since":""}`,
    ])
    expect fates() == ["updated", "unchanged", "unchanged"]
    commit_and_reopen(counts(updated: 1, unchanged: 2))
    expect stored_value(`customers "bo"`, "since") == `"2021-06-01"`
    expect stored_value(`customers "bo"`, "name") == "null"
    expect stored_value(`customers "cy"`, "since") == "null"

    send_rows([`customers {"email":"bo","since":""}`])
    commit_and_reopen(counts(updated: 1))
    expect stored_value(`customers "bo"`, "since") == "null"
  })
}

test "a gap still agrees with a duplicate that spells out its default, once that's stored" {
  with_named_tables(() => {
    for (name, expected) in [
      ("", counts(inserted: 2, unchanged: 1)),
      ("", counts(unchanged: 3)),
      (`,"name":"Di"`, counts(updated: 1, unchanged: 2)),
    ] {
      clean("customers country", `{"default":"GB"}`)
      send_rows([
        `customers {"email":"di","country":""` + name + "}",
        `customers {"email":"di","country":"GB"` + name + "}",
        `orders {"id":3,"customer":"di"}`,
      ])
      commit_and_reopen(expected)
    }
  })
}

test "a gap depends on no default, and conflicts with a duplicate that would change its value" {
  with_named_tables(() => {
    send_rows([
      `customers {"email":"ann","country":"FR"}`,
      `orders {"id":1,"customer":"ann","total":5}`,
    ])
    commit_and_reopen(counts(inserted: 2))

    send_rows([
      `customers {"email":"ann","since":"soon"}`,
      `orders {"id":1,"customer":"","total":""}`,
      `orders {"id":1,"total":"5"}`,
    ])
    clean("orders customer", `{"default":"ann"}`)
    clean("orders total", `{"default":"5"}`)
    expect fates() == ["bad_value", "unchanged", "unchanged"]

    expect send("z", `REPAIR b 3 orders {"id":1,"total":6}`) == "OK"
    clean("orders total", `{"default":"6"}`)
    expect fates() == ["bad_value", "conflict", "conflict"]
  })
}

// ## Privacy
//
// privacy.stet proves that commands ignore other accounts. These tests also cover signing in, and
// the account that a connection passes on.

// With so few names and keys, two accounts often use the same ones.
type Small = Int where 0 <= it <= 1

type Step =
  | define(has_text_key: Bool)
  | open(batch: Small)
  | load(batch: Small, customer: Small, name: Small)
  | order(batch: Small, customer: Small)
  | repair(batch: Small, customer: Small)
  | clean(batch: Small, customer: Small?)
  | fill(batch: Small, name: Small)
  | commit(batch: Small, allowed: Small)
  | discard(batch: Small)

type Steps = List<(Step, Step)> where it.size <= 8

fn Step.requests(self) -> Text {
  match self {
    :define(has_text_key) => {
      key_type = if has_text_key { "text" } else { "int" }
      `DEFINE [{"name":"notes","key":["id"],"columns":{"id":"` + key_type + `"}}]`
    }
    :open(batch) => "OPEN b{batch}"
    :load(batch, customer, name) =>
      "OPEN b{batch}\nSEND b{batch} 1 1\ncustomers \{\"id\":{customer},\"name\":{name}}"
    :order(batch, customer) => "SEND b{batch} 2 1\norders \{\"id\":7,\"customer\":{customer}}"
    :repair(batch, customer) => "REPAIR b{batch} 1 customers \{\"id\":{customer}}"
    :clean(batch, none) => "CLEAN b{batch} customers id \{}"
    :clean(batch, some(id)) => "CLEAN b{batch} customers id \{\"replace\":\{\"{id}\":\"{1 - id}\"}}"
    :fill(batch, name) => "CLEAN b{batch} customers name \{\"default\":\"{name}\"}"
    :commit(batch, allowed) => "COMMIT b{batch} {allowed}"
    :discard(batch) => "DISCARD b{batch}"
  }
}

const every_query = "TABLES\nBATCHES\nSTATUS b0\nSTATUS b1\nROWS b0\nREJECTIONS b1\nCAUSES b0\n"
  + "GET customers 0\nGET customers 1\nRECORDS customers 1\nRECORDS customers 1 0\nRECORDS orders"
  + "\nSUMMARY b0\nSUMMARY b1 1\nRULES b0\nRULES b1"

// Takes a step, and returns its replies and all that the account can then see.
fn take_step(account: Str, step: Step) -> Text {
  requests = "{step.requests()}\n{every_query}"
  seen = send(account, requests)

  // Each command got a reply. Rows and listed items don't begin with a capital.
  expect seen.lines().count(line => line[0] is 'A'..='Z')
    == requests.lines().count(line => line[0] is 'A'..='Z')
  seen
}

// Zenith takes its steps while nobody else has batches or records. Then Ann takes the same ones,
// at the same time as Anna, whose name starts with hers, takes others.
fn expect_same_replies(steps: [(Step, Step)], interleave: fn(Step, Step) -> Text) {
  for account in ["zenith", "ann", "anna"] {
    sign_in(account, account)
    expect send(account, define_tables) == "OK"
  }

  alone = steps.map(((step, _)) => take_step("zenith", step))
  for i, (step, other_step) in steps { expect interleave(step, other_step) == alone[i] }
}

test "an account gets the same replies whatever another does" (steps: Steps) {
  with_server(() => expect_same_replies(steps, (step, other_step) => {
    _ = take_step("anna", other_step)
    take_step("ann", step)
  }))
}

test "accounts that load the same keys at once don't affect each other" {
  steps: List<(Step, Step)> = [
    (:load(0, 0, 0), :load(0, 1, 1)),
    (:order(0, 1), :commit(0, 0)),
    (:commit(0, 1), :load(1, 0, 1)),
    (:load(1, 1, 0), :commit(1, 0)),
    (:repair(1, 1), :discard(1)),
  ]

  with_server(() => simulate(only: [], () => expect_same_replies(steps, (step, other_step) => {
    tasks.all(() => take_step("ann", step), () => take_step("anna", other_step)).0
  })))
}

// ## Overload

test "repeating a definition writes nothing, so it works on a full disk" {
  with_server(() => {
    set_disk_fault(:full, optional: true)
    expect send("a", each(define_tables, "DEFINE []")) == "OK"
  })
}

// REPAIR does write again, but no more than the row that came with it.
test "a command that's repeated has nothing to write" (steps: Steps, last: Step) {
  if last is :repair(_, _) { return }
  with_server(() => {
    for (step, _) in steps { _ = send("a", step.requests()) }
    seen = take_step("a", last)

    set_disk_fault(:full, optional: true)
    expect not send("a", last.requests()).contains("ERR failed")
    expect seen.ends_with(send("a", every_query))
  })
}

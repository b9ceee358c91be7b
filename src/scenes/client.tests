// What the scenes share. A scene runs the real main on a simulated network, disk and clock.
import json
import server/scenarios { write_bytes }
import ../direct { send_request }
import ../fates { Fate }
import ../main

// ## The server and its tables

const accounts: List<Str> = ["acme", "zenith", "ann", "anna"]

pub const define_tables = "DEFINE ["
  + `{"name":"customers","key":["email"],"required":["country"],`
  + `"columns":{"email":"caseless","country":"text","since":"date","name":"text"}},`
  + `{"name":"orders","key":["id"],`
  + `"columns":{"id":"int","customer":{"ref":"customers"},"total":"decimal"}}]`

// A scene adds these if it needs a reference inside a key, or a key that's plain text.
pub const define_more_tables = "DEFINE ["
  + `{"name":"lines","key":["order","n"],"columns":{"order":{"ref":"orders"},"n":"int"}},`
  + `{"name":"notes","key":["id"],"columns":{"id":"int","line":{"ref":"lines"}}},`
  + `{"name":"tags","key":["id"],"columns":{"id":"text"}}]`

pub const ann = `customers {"email":"ann","country":"FR"}`
pub const anns_order = `orders {"id":7,"customer":"ann"}`

pub const untidy_export: List<Text> = [
  `orders {"id":1,"customer":"ann","total":"$1,200.50"}`,
  `customers {"email":"ann","country":"US","since":"3/4/2021"}`,
  `customers {"email":"bo","country":"US","since":" n/a"}`,
  `orders {"id":2,"customer":"bo"}`,
  "x",
]

// Puts 70,000 letters in the place of each Y, which makes a row too long.
pub fn lengthened(line: Str) -> Text { line.replace("Y", "y".repeat(70_000)) }

// Starts the server, and gives the scene a client of acme, who has defined the tables. The other
// accounts have nothing.
pub fn with_server(scene: fn(Client)) {
  tokens = accounts.map(account => "{account}:{token_of(account)}").join(",")
  scenarios.run(main.main, settings: ["--listen", "127.0.0.1:8090", "TOKENS={tokens}"], () => {
    acme = sign_in("acme")
    expect acme.send(define_tables) == "OK"
    scene(acme)
  })
}

fn token_of(account: Str) -> Text { "{account}-0123456789abcdef" }

// ## Sending commands

pub data Client { connection: Text, account: Text }

// Each of a scene's connections needs a name of its own.
pub fn sign_in(connection: Str, account: Str = "acme") -> Client {
  client = Client { connection, account }
  expect client.send("AUTH {token_of(account)}") == "OK"
  client
}

// Signs in on a new connection, as a client has to after a restart.
pub fn Client.reconnect(self) {
  scenarios.close(@connection)
  _ = sign_in(@connection, @account)
}

// Returns the reply, which is empty if there's none.
pub fn Client.send(self, request: Str) -> Text {
  write_bytes(@connection, "{request}\n", 10s).bytes().utf8_lossy().trim_end()
}

pub fn Client.open(self, batch: Str) { expect @send("OPEN {batch}") == "OK" }

// Sends an empty batch its first rows.
pub fn Client.send_rows(self, batch: Str, lines: [Text]) {
  expect @send(send_request(batch, lines)) == "OK"
}

pub fn Client.stage(self, batch: Str, lines: [Text]) {
  @open(batch)
  @send_rows(batch, lines)
}

// Commits new records, for a scene to start from.
pub fn Client.store(self, lines: [Text]) {
  @stage("stored", lines)
  expect @send("COMMIT stored") == counts(inserted: lines.size)
}

pub fn Client.clean(self, batch: Str, table_and_column: Str, rule: Str) {
  expect @send("CLEAN {batch} {table_and_column} {rule}") == "OK"
}

// ## Reading replies

// The reply to STATUS or COMMIT.
pub fn counts(inserted: Int = 0, updated: Int = 0, unchanged: Int = 0, rejected: Int = 0) -> Text {
  sent = inserted + updated + unchanged + rejected
  "OK \{\"sent\":{sent},\"inserted\":{inserted},\"updated\":{updated},"
    + "\"unchanged\":{unchanged},\"rejected\":{rejected}}"
}

// Returns the lines of a listing, without its header.
pub fn Client.items(self, request: Str) -> List<Text> {
  reply = @send(request)
  expect reply.starts_with("OK ")
  reply.lines()[1..].map(line => "{line}")
}

// Returns the row numbers on a page, and whether there are more.
pub fn Client.page(self, request: Str) -> (List<Int>, Bool) {
  documents = @send(request).trim_prefix("OK ").lines().map(line => json.parse(line))
  expect documents[0].at("count").int() == documents.size - 1
  (documents[1..].map(item => item.at("row").int()), documents[0].at("more").bool())
}

// What became of each row: its own fault, the root that holds it, or what it does.
pub fn Client.fates(self, batch: Str) -> List<Text> {
  @items("ROWS {batch}").map(line => {
    fate = Fate.of(line)
    if fate.via is not none and fate.root is some(root) { "held by {root}" } else { fate.word }
  })
}

// The JSON of one of a record's values.
pub fn Client.stored_value(self, table_and_key: Str, column: Str) -> Text {
  json.parse(@send("GET {table_and_key}").trim_prefix("OK ")).at("values").at(column).json()
}

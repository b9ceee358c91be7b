// These tests run the real main on a simulated network, disk and clock.
import server/scenarios { checkpoint, power_loss, send_sigterm, start, write_bytes }

with scenarios

const tokens = "TOKENS=acme:acme-0123456789abcdef,zenith:zenith-0123456789abcdef"

const define_tables = "DEFINE ["
  + `{"name":"customers","columns":{"id":"int","name":"text"},"key":["id"],"required":["name"]},`
  + `{"name":"orders","columns":{"id":"int","customer":{"ref":"customers"}},"key":["id"]}]`

// Starts the server with the connection "a" signed in to acme, whose tables are defined.
fn with_server(scenario: fn()) {
  scenarios.run(main, settings: ["--listen", "127.0.0.1:8090", tokens], () => {
    sign_in("a")
    expect send("a", define_tables) == "OK"
    scenario()
  })
}

// Sends a request on the named connection, and returns the reply, which is empty if there's none.
fn send(connection: Str, request: Str) -> Text {
  write_bytes(connection, "{request}\n", 10s).bytes().utf8_lossy().trim_end()
}

fn sign_in(connection: Str, account: Str = "acme") {
  expect send(connection, "AUTH {account}-0123456789abcdef") == "OK"
}

test "nothing is run without a valid token" {
  with_server(() => {
    (first_line, expected) = each(
      (define_tables, "ERR auth begin with AUTH and a token\n"),
      ("AUTH guess", "ERR auth the token isn't valid\n"),
    )
    reply = write_bytes("stranger", "{first_line}\n{define_tables}\n", 10s)
    expect reply.bytes() == expected.bytes
    expect reply.is_closed()
  })
}

test "a line that isn't a command closes the connection" {
  with_server(() => {
    reply = write_bytes("a", "HELLO\n{define_tables}\n", 1s)
    expect reply.bytes() == "ERR syntax unknown command, or the wrong number of arguments\n"
    expect reply.is_closed()
  })
}

test "tables survive a power failure, and each account has its own" {
  with_server(() => {
    power_loss()
    start([])
    sign_in("acme")
    sign_in("zenith", "zenith")
    other = `DEFINE [{"name":"orders","columns":{"id":"text"},"key":["id"]}]`
    expect send("acme", other) == "ERR schema orders is already defined differently"
    expect send("acme", define_tables) == "OK"
    expect send("zenith", other) == "OK"
  })
}

test "a malformed definition is explained" {
  with_server(() => {
    expect send("a", `DEFINE [{"name":"t","columns":{"id":"float"},"key":["id"]}]`)
      == `ERR schema "[0].columns.id": must be text, caseless, int, decimal, bool, date or ref`
    expect send("a", `DEFINE [{"name":"t","columns":{"a\nb":"int"},"key":["id"]}]`)
      == `ERR schema "[0].columns.a\\nb": its name must be 1 to 64 letters, digits, `
        + "underscores, dashes or dots"
  })
}

test "a shutdown doesn't wait for an idle client" {
  with_server(() => {
    since = checkpoint()
    send_sigterm()
    expect since.exit_codes() == [0]
    expect checkpoint().at - since.at < 1000
  })
}

// The scenes about connections and tables. The others are in scenes/, with a file for each topic,
// and scenes/client.tests has what they all share.
//
// For a new command, add it to scenes/steps.tests and to "another account can't see or touch a
// batch" in scenes/privacy.tests. If it writes, copy these from scenes/commits.tests too:
// - for its behavior, "a commit waits until the client accepts the rejections, and is then final"
// - for a race, "a bad row that races with a commit either stops it or comes too late"
// - for crashes, "whatever fails, a commit is whole or absent, …"
// If it can change a batch's outcomes, also add it to `changes` in scenes/pages.tests.
import server/scenarios { checkpoint, power_loss, send_sigterm, set_disk_fault, start, write_bytes }
import ./scenes/client { define_tables, sign_in, with_server }
import ./scenes/steps { Step, Steps, every_query, take_step }

with scenarios

// ## Connections

test "nothing is run without a valid token" {
  with_server(_ => {
    (first_line, expected) = each(
      (define_tables, "ERR auth begin with AUTH and a token\n"),
      ("AUTH guess", "ERR auth the token isn't valid\n"),
    )
    reply = write_bytes("stranger", "{first_line}\n{define_tables}\n", 10s)
    expect reply.bytes() == expected.bytes
    expect reply.is_closed()
  })
}

test "a line that isn't a command closes the connection" {
  with_server(acme => {
    reply = write_bytes(acme.connection, "HELLO\n{define_tables}\n", 1s)
    expect reply.bytes() == "ERR syntax unknown command, or the wrong number of arguments\n"
    expect reply.is_closed()
  })
}

test "a shutdown doesn't wait for an idle client" {
  with_server(_ => {
    since = checkpoint()
    send_sigterm()
    expect since.exit_codes() == [0]
    expect checkpoint().at - since.at < 1000
  })
}

// ## Tables

test "tables are listed as they were defined" {
  with_server(acme => {
    expect acme.send("TABLES").lines() == [
      `OK {"count":2,"more":false}`,
      `{"name":"customers",`
        + `"columns":{"email":"caseless","country":"text","since":"date","name":"text"},`
        + `"key":["email"],"required":["country"]}`,
      `{"name":"orders","columns":{"id":"int","customer":{"ref":"customers"},"total":"decimal"},`
        + `"key":["id"],"required":[]}`,
    ]
  })
}

test "tables survive a power failure, and each account has its own" {
  with_server(acme => {
    power_loss()
    start([])
    acme.reconnect()
    zenith = sign_in("zenith", "zenith")
    other = `DEFINE [{"name":"orders","columns":{"id":"text"},"key":["id"]}]`
    expect acme.send(other) == "ERR schema orders is already defined differently"
    expect acme.send(define_tables) == "OK"
    expect zenith.send(other) == "OK"
  })
}

test "a malformed definition is explained" {
  with_server(acme => {
    expect acme.send(`DEFINE [{"name":"t","columns":{"id":"float"},"key":["id"]}]`)
      == `ERR schema "[0].columns.id": must be text, caseless, int, decimal, bool, date or ref`
    expect acme.send(`DEFINE [{"name":"t","columns":{"a\nb":"int"},"key":["id"]}]`)
      == `ERR schema "[0].columns.a\\nb": its name must be 1 to 64 letters, digits, `
        + "underscores, dashes or dots"
  })
}

// ## Repeated commands

test "repeating a definition writes nothing, so it works on a full disk" {
  with_server(acme => {
    set_disk_fault(:full, optional: true)
    expect acme.send(each(define_tables, "DEFINE []")) == "OK"
  })
}

// REPAIR does write again, but no more than the row that came with it.
test "a command that's repeated has nothing to write" (steps: Steps, last: Step) {
  if last is :repair(_, _) { return }
  with_server(acme => {
    for (step, _) in steps { _ = acme.send(step.requests()) }
    seen = take_step(acme, last)

    set_disk_fault(:full, optional: true)
    expect not acme.send(last.requests()).contains("ERR failed")
    expect seen.ends_with(acme.send(every_query))
  })
}

// Opening batches and sending their rows, within the limits.
import tasks
import server/scenarios { close, write_bytes }
import ./client { ann, anns_order, counts, lengthened, sign_in, with_server }

with scenarios

const over_limit = "ERR limit a batch may have 50000 rows and 16777216 bytes"

// ## Opening batches

test "a committed batch counts toward the 20 until it's discarded" {
  with_server(acme => {
    for i in 1..=20 { acme.open("b{i}") }
    expect acme.send("COMMIT b1") == counts()
    expect acme.send("OPEN B1") == "ERR limit an account may have 20 batches"
    expect acme.send("DISCARD b1") == "OK"
    acme.open("B1")
    expect acme.send("STATUS b1") == "ERR missing there's no batch b1"
  })
}

// ## Sending rows

test "a SEND that's cut off stages nothing, and another connection can carry on" {
  with_server(acme => {
    acme.stage("b", [ann])
    expect acme.send("SEND b 2 2\n{anns_order}") == ""
    close(acme.connection)

    again = sign_in("again")
    expect again.send("OPEN b") == "ERR exists there's already a batch b"
    expect again.send("SEND b 2 2\n{anns_order}\n") == "OK"
    expect again.items("BATCHES") == [`{"name":"b","sent":3}`]
  })
}

test "rows that are sent twice at once are staged once" {
  with_server(acme => {
    retry = sign_in("retry")
    acme.open("b")
    replies =
      simulate(only: [], () => tasks.map([acme, retry], client => client.send("SEND b 1 1\n{ann}")))
    expect replies.sorted() == ["ERR position the next row is 2", "OK"]
  })
}

test "the rows of a refused SEND aren't run as commands" {
  with_server(acme => {
    expect acme.send("SEND nowhere 1 1\nOPEN x") == "ERR missing there's no batch nowhere"
    expect acme.send("SEND b 1 50001" + "\n".repeat(50_001) + "OPEN x") == over_limit
    expect acme.send("SEND b 0 1\nOPEN x") == "ERR syntax rows are numbered from 1"

    again = sign_in("again")
    expect again.items("BATCHES") == []
  })
}

test "one account's stalled uploads hold up its own, and nobody else's" {
  with_server(acme => {
    acme.open("b")
    for i in 0..8 {
      slow = sign_in("slow-{i}")
      _ = write_bytes(slow.connection, "SEND b 1 1\n", 100ms)
    }

    expect write_bytes(acme.connection, "SEND b 1 1\n{ann}\n", 1s).bytes().is_empty()
    zenith = sign_in("zenith", "zenith")
    zenith.stage("b", [ann])

    close("slow-0")
    expect write_bytes(acme.connection, "", 1s).bytes() == "OK\n"
  })
}

// ## The limit on a batch's bytes

test "long rows count toward a batch's bytes" {
  set_time_limit(120s)
  with_server(acme => {
    acme.open("b")
    expect acme.send("SEND b 1 240" + lengthened("\nY").repeat(240)) == over_limit
    expect acme.send("STATUS b") == counts()
    expect acme.send("SEND b 1 239" + lengthened("\nY").repeat(239)) == "OK"
    expect acme.send("STATUS b") == counts(rejected: 239)
  })
}

test "one row may fill a batch, and no more" {
  set_time_limit(120s)
  with_server(acme => {
    acme.open("b")
    expect acme.send("SEND b 1 1\n" + "y".repeat(16_777_217)) == over_limit
    expect acme.send("SEND b 1 1\n" + "y".repeat(16_777_216)) == "OK"
    expect acme.send("SEND b 2 1\nx") == over_limit
    expect acme.send("REPAIR b 1 x") == "OK"
    expect acme.send("SEND b 2 1\nx") == "OK"
  })
}

test "a SEND that passes the limit partway stages nothing, and runs none of its rows" {
  set_time_limit(120s)
  with_server(acme => {
    // The limit is passed by the first row, a middle one or the last.
    first_size = each(16_777_217, 16_777_216, 16_777_216 - 11)
    lines = "OPEN x".pad_end(first_size) + "\nOPEN y\nOPEN z\n"
    acme.open("b")
    expect acme.send("SEND b 1 3\n{lines}BATCHES").lines()
      == [over_limit, `OK {"count":1,"more":false}`, `{"name":"b","sent":0}`]
  })
}

test "a long repair has to fit the batch, to the byte, and the limit on a command" {
  set_time_limit(120s)
  with_server(acme => {
    acme.open("b")
    expect acme.send("SEND b 1 2\nx\n" + "y".repeat(16_777_216 - 70_000)) == "OK"
    before = acme.items("ROWS b")
    expect acme.send(lengthened("REPAIR b 1 Yy")) == over_limit
    expect acme.items("ROWS b") == before
    expect acme.send(lengthened("REPAIR b 1 Y")) == "OK"

    reply = write_bytes(acme.connection, lengthened("REPAIR b 2 YY\nOPEN x\n"), 10s)
    expect reply.bytes() == "ERR syntax the line is too long\n"
    expect reply.is_closed()
  })
}

test "a row's line ending doesn't count toward the limit" {
  set_time_limit(120s)
  with_server(acme => {
    acme.open("b")
    expect acme.send("SEND b 1 2\r\n" + "y".repeat(16_777_216) + "\r\n\r") == "OK"
  })
}

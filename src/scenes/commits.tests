// Committing a batch, and reading the records that it leaves.
import tasks
import server/scenarios { power_loss, set_disk_fault, start }
import ./client { ann, anns_order, counts, define_more_tables, define_tables, sign_in, with_server }

with scenarios

// ## Committing

test "a commit waits until the client accepts the rejections, and is then final" {
  with_server(acme => {
    acme.stage("b", [anns_order, `orders {"id":8}`])
    expect acme.send("COMMIT b") == "ERR rejections 1 rejected, but 0 allowed"
    expect acme.send("COMMIT b 1") == counts(inserted: 1, rejected: 1)
    for request in ["SEND b 3 1\n{ann}", "REPAIR b 1 {ann}"] {
      expect acme.send(request) == "ERR committed b has been committed"
    }

    // Ann's arrival doesn't change what the first commit did.
    acme.stage("later", [ann])
    expect acme.send("COMMIT later") == counts(inserted: 1)
    expect acme.send("COMMIT b 1") == counts(inserted: 1, rejected: 1)
    expect acme.page("REJECTIONS b") == ([1], false)
  })
}

test "loading the same batch again changes nothing" {
  with_server(acme => {
    acme.stage("b", [anns_order, "?", ann])
    expect acme.send("COMMIT b 1") == counts(inserted: 2, rejected: 1)
    expect acme.send("DISCARD b") == "OK"
    acme.stage("b", [anns_order, "?", ann])
    expect acme.send("COMMIT b 1") == counts(unchanged: 2, rejected: 1)
  })
}

test "a batch sees another's rows only once they're committed, and only in its own account" {
  with_server(acme => {
    zenith = sign_in("zenith", "zenith")
    expect zenith.send(define_tables) == "OK"
    acme.stage("parents", [ann])
    for client in [acme, zenith] { client.stage("children", [anns_order]) }
    expect acme.send("STATUS children") == counts(rejected: 1)

    expect acme.send("COMMIT parents") == counts(inserted: 1)
    expect acme.send("COMMIT children") == counts(inserted: 1)
    expect zenith.send("STATUS children") == counts(rejected: 1)
  })
}

// ## Races and failures

test "when two batches bring the same record at once, one inserts it and one updates it" {
  with_server(acme => {
    other = sign_in("other")
    acme.stage("a", [ann])
    other.stage("b", [`customers {"email":"ann","country":"GB"}`])
    replies = simulate(only: [], () => {
      tasks.all(() => acme.send("COMMIT a"), () => other.send("COMMIT b"))
    })

    expect [replies.0, replies.1].sorted() == [counts(updated: 1), counts(inserted: 1)]
  })
}

test "a bad row that races with a commit either stops it or comes too late" {
  with_server(acme => {
    other = sign_in("other")
    acme.stage("b", [ann])
    replies = simulate(only: [], () => {
      tasks.all(() => acme.send("COMMIT b"), () => other.send("REPAIR b 1 ?"))
    })

    expect replies == (counts(inserted: 1), "ERR committed b has been committed")
      or replies == ("ERR rejections 1 rejected, but 0 allowed", "OK")
  })
}

test "whatever fails, a commit is whole or absent, a confirmed one is kept, and a retry is safe" {
  with_server(acme => {
    for batch in ["b", "probe"] { acme.stage(batch, [anns_order, ann]) }
    reply = simulate(() => acme.send("COMMIT b"))

    after = sign_in("after")
    probe = after.send("STATUS probe")
    was_saved = probe == counts(unchanged: 2) and not reply.starts_with("ERR failed")
    was_dropped = probe == counts(inserted: 2) and not reply.starts_with("OK")
    expect was_saved or was_dropped

    expect after.send("COMMIT b") == counts(inserted: 2)
    power_loss()
    start([])
    last = sign_in("last")
    expect last.send("STATUS probe") == counts(unchanged: 2)
  })
}

test "a commit on a full disk changes nothing, and works once there's room" {
  with_server(acme => {
    acme.stage("b", [ann])
    set_disk_fault(:full)
    expect acme.send("COMMIT b") == "ERR failed nothing was changed, and the server's log says why"
    expect acme.items("RECORDS customers") == []

    set_disk_fault(:ok)
    expect acme.send("COMMIT b") == counts(inserted: 1)
  })
}

// ## Reading records

test "a record can be read once it's committed, and only by its account" {
  with_server(acme => {
    acme.stage("b", [ann, anns_order])
    expect acme.send("GET orders 7") == "ERR missing there's no such record"
    expect acme.send("COMMIT b") == counts(inserted: 2)
    expect acme.send(`GET orders " 07"`)
      == `OK {"key":7,"values":{"id":7,"customer":"ann","total":null}}`
    expect acme.send("GET orders seven") == "ERR key that isn't a key of orders in JSON"
    expect acme.send("GET plums 1") == "ERR missing there's no table plums"

    zenith = sign_in("zenith", "zenith")
    expect zenith.send(define_tables) == "OK"
    expect zenith.send("GET orders 7") == "ERR missing there's no such record"
    expect zenith.items("RECORDS orders") == []
  })
}

test "a caseless key is folded, so two spellings of a name are one record" {
  with_server(acme => {
    acme.store([`customers {"email":"Weiß","country":"DE"}`])
    acme.stage("b", [`customers {"email":"WEISS","country":"GB"}`])
    expect acme.send("COMMIT b") == counts(updated: 1)
    expect acme.stored_value(`customers "Weiß"`, "email") == `"weiss"`
    expect acme.stored_value(`customers "Weiß"`, "country") == `"GB"`
  })
}

test "half a surrogate pair is no key, and doesn't find another record" {
  with_server(acme => {
    expect acme.send(define_more_tables) == "OK"
    acme.stage("b", [`tags {"id":"\ufffd"}`])
    expect acme.send("COMMIT b") == counts(inserted: 1)
    for request in [`GET tags "\ud83d"`, `RECORDS tags 1 "\ud83d"`] {
      expect acme.send(request) == "ERR key that isn't a key of tags in JSON"
    }
  })
}

test "a table's records come in pages, which don't run into the next table" {
  with_server(acme => {
    acme.stage("b", [`customers {"email":"bo","country":"GB"}`, ann, `orders {"id":7}`])
    expect acme.send("COMMIT b") == counts(inserted: 3)
    expect acme.send("RECORDS customers 1").lines() == [
      `OK {"count":1,"more":true}`,
      `{"key":"ann","values":{"email":"ann","country":"FR","since":null,"name":null}}`,
    ]
    expect acme.send(`RECORDS customers 1 "ann"`).lines() == [
      `OK {"count":1,"more":false}`,
      `{"key":"bo","values":{"email":"bo","country":"GB","since":null,"name":null}}`,
    ]
    expect acme.items("RECORDS orders")
      == [`{"key":7,"values":{"id":7,"customer":null,"total":null}}`]
  })
}

test "records are listed by their keys' text, and a page can start after a key that's missing" {
  with_server(acme => {
    acme.store([`orders {"id":2}`, `orders {"id":10}`, `orders {"id":1}`])
    expect acme.send("RECORDS orders 2").lines() == [
      `OK {"count":2,"more":true}`,
      `{"key":1,"values":{"id":1,"customer":null,"total":null}}`,
      `{"key":10,"values":{"id":10,"customer":null,"total":null}}`,
    ]
    expect acme.send("RECORDS orders 2 {each(10, 11)}").lines()
      == [`OK {"count":1,"more":false}`, `{"key":2,"values":{"id":2,"customer":null,"total":null}}`]
  })
}

// Setting a batch's cleaning rules, and loading rows by them. defaults.tests has the defaults.
import json
import tasks
import server/scenarios { power_loss, send_sigterm, start }
import ./client { Client, ann, counts, define_more_tables, sign_in, untidy_export, with_server }

with scenarios

// ## Setting rules

const day_first = `{"table":"customers","column":"since","rule":{"order":"dmy"}}`

test "a refused rule changes nothing, and rules go with their batch" {
  with_server(acme => {
    acme.open("b")
    acme.clean("b", "customers since", `{"order":"dmy"}`)
    for rule in [
      `{"point":"."}`,
      `{"order":"ymd"}`,
      `{"colour":1}`,
      `{"replace":{"a":"1","A":"2"}}`,
      `{"replace":{"a":1}}`,
      `{"order":`,
      `{"order":"mdy","\u006frder":"mdy"}`,
      `{"replace":{"a":"1","a":"1"}}`,
      `{"replace":{"a":"\ud800"}}`,
      `{"a\nb":1}`,
      `{} {}`,
      "null",
    ] {
      reply = acme.send("CLEAN b customers since {rule}")
      expect reply.starts_with("ERR rule ") and reply.lines().size == 1
    }

    expect acme.send(`CLEAN b customers zip {}`) == "ERR missing customers has no column zip"
    expect acme.send("CLEAN b plums id ?") == "ERR missing there's no table plums"
    expect acme.send("CLEAN c customers since ?") == "ERR missing there's no batch c"
    expect acme.items("RULES b") == [day_first]
    expect sign_in("zenith", "zenith").send("RULES b") == "ERR missing there's no batch b"

    expect acme.send("DISCARD b") == "OK"
    acme.open("b")
    expect acme.items("RULES b") == []
  })
}

test "rules are listed by table and column, and each replaces the one before" {
  with_server(acme => {
    expect acme.send(define_more_tables) == "OK"
    acme.open("b")
    acme.clean("b", "orders total", `{"point":"."}`)
    acme.clean("b", "orders id", `{"point":"."}`)
    acme.clean("b", "orders customer", `{"replace":{}}`)
    acme.clean("b", "customers since", `{ "order" : "dmy" }`)
    acme.clean("b", "orders total", `{"unit":"€","replace":{" N/A":null}}`)
    acme.clean("b", "orders id", `{ }`)
    acme.clean("b", "lines n", `{}`)
    expect acme.send("COMMIT b") == counts()
    expect acme.items("RULES b") == [
      day_first,
      `{"table":"orders","column":"customer","rule":{"replace":{}}}`,
      `{"table":"orders","column":"total","rule":{"unit":"€","replace":{" N/A":null}}}`,
    ]
  })
}

test "a batch's rules may total 1 MiB as they were sent" {
  with_server(acme => {
    columns = List.filled_by(17, i => "\"c{i}\":\"int\"").join(",")
    expect acme.send(`DEFINE [{"name":"t","key":["c0"],"columns":{` + columns + "}}]") == "OK"
    rule = `{"point":"."`.pad_end(65_535) + "}"
    acme.open("b")
    for i in 0..16 { expect acme.send("CLEAN b t c{i} {rule}") == "OK" }
    expect acme.send("SEND b 1 1\nx\nREPAIR b 1 y") == "OK\nOK"

    before = acme.send("RULES b")
    for request in [`CLEAN b t c16 {"point":"."}`, "CLEAN b t c0 {rule.replace("}", " }")}"] {
      expect acme.send(request) == "ERR limit a batch's rules may take 1048576 bytes"
    }

    expect acme.send("RULES b") == before
    expect acme.send("CLEAN b t c0 {rule.replace(".", ",")}") == "OK"
    expect acme.send("CLEAN b t c1 \{" + " ".repeat(70_000) + "}") == "OK"
    expect acme.send("CLEAN b t c16 {rule}") == "OK"
    expect acme.send("OPEN other\nCLEAN other t c0 {rule}") == "OK\nOK"
  })
}

test "whatever fails, a rule is whole or absent, and a confirmed one is kept" {
  with_server(acme => {
    acme.open("b")
    reply = simulate(() => acme.send(`CLEAN b customers since {"order":"dmy"}`))
    power_loss()
    start([])
    after = sign_in("after")
    rules = after.items("RULES b")
    was_saved = rules == [day_first] and not reply.starts_with("ERR failed")
    was_dropped = rules == [] and reply != "OK"
    expect was_saved or was_dropped
  })
}

// ## Loading rows by their rules

fn clean_untidy_export(client: Client) {
  client.clean("b", "orders total", `{"point":".","unit":"$"}`)
  client.clean("b", "customers since", `{"order":"mdy","replace":{"N/A":null}}`)
}

test "rules clean rows that were already sent, and survive a restart" {
  with_server(acme => {
    acme.stage("b", untidy_export)
    clean_untidy_export(acme)
    power_loss()
    start([])
    acme.reconnect()
    expect acme.items("RULES b") == [
      `{"table":"customers","column":"since","rule":{"order":"mdy","replace":{"N/A":null}}}`,
      `{"table":"orders","column":"total","rule":{"point":".","unit":"$"}}`,
    ]
    expect acme.send("STATUS b") == counts(inserted: 4, rejected: 1)
    for i, item in acme.items("ROWS b") {
      expect json.parse(item).at("line").text() == untidy_export[i]
    }

    expect acme.send("COMMIT b 1") == counts(inserted: 4, rejected: 1)
    expect acme.stored_value(`customers "ann"`, "since") == `"2021-03-04"`
    expect acme.stored_value(`customers "bo"`, "since") == "null"
    expect acme.stored_value("orders 1", "total") == "1200.5"
    expect acme.items("SUMMARY b")
      == [`{"table":null,"fault":"malformed","column":null,"roots":1,"holds":0,"first":5}`]
    expect acme.send(`CLEAN b orders total {}`) == "ERR committed b has been committed"

    expect acme.send("DISCARD b") == "OK"
    acme.stage("b", untidy_export)
    expect acme.send("STATUS b") == counts(rejected: 5)
    clean_untidy_export(acme)
    expect acme.send("COMMIT b 1") == counts(unchanged: 4, rejected: 1)
  })
}

test "a rule cleans rows that are sent or repaired later, but only their quoted numbers" {
  with_server(acme => {
    acme.open("b")
    acme.clean("b", "orders total", `{"point":",","unit":"€"}`)
    totals: List<Text> = [
      `"1.234,50 €"`,
      `"-€5"`,
      `"1.234"`,
      "1.234",
      `"1.5"`,
      `"0.123"`,
      `"12.34,5"`,
      `"€5€"`,
      `"€"`,
    ]
    for i, total in totals {
      expect acme.send("SEND b {i + 1} 1\norders \{\"id\":{i},\"total\":{total}}") == "OK"
    }

    expect acme.fates("b") == List<Text>.filled(4, "inserted") + List<Text>.filled(5, "bad_value")
    expect acme.send(`REPAIR b 5 orders {"id":4,"total":"1,5"}`) == "OK"
    expect acme.send("COMMIT b 4") == counts(inserted: 5, rejected: 4)
    expect List.filled_by(5, i => acme.stored_value("orders {i}", "total"))
      == ["1234.5", "-5", "1234", "1.234", "1.5"]
  })
}

test "duplicates are judged on their cleaned values" {
  with_server(acme => {
    acme.stage("b", [
      `customers {"email":"cy","country":"GB","since":"3.4.2021"}`,
      `customers {"email":"CY","country":"GB","since":"2021-04-03"}`,
    ])
    acme.clean("b", "customers since", `{"order":"dmy"}`)
    expect acme.fates("b") == ["inserted", "unchanged"]
    acme.clean("b", "customers since", `{"order":"mdy"}`)
    expect acme.fates("b") == ["conflict", "conflict"]
    acme.clean("b", "customers since", `{}`)
    expect acme.fates("b") == ["bad_value", "held by 1"]
    expect acme.items("RULES b") == []

    acme.clean("b", "customers since", `{"order":"dmy"}`)
    since = each("4/13/2021", "3/4/21", "3/4-2021")
    repaired = `customers {"email":"cy","country":"GB","since":"` + since + `"}`
    expect acme.send("REPAIR b 1 {repaired}") == "OK"
    expect acme.fates("b") == ["bad_value", "held by 1"]
  })
}

test "a key's rule applies to references, however deep, but not to GET or RECORDS" {
  with_server(acme => {
    expect acme.send(define_more_tables) == "OK"
    acme.stage("b", [
      `notes {"id":1,"line":["1,000",1]}`,
      `lines {"order":"OLD","n":1}`,
      `orders {"id":"1,000"}`,
    ])
    acme.clean("b", "orders id", `{"point":".","replace":{"old":"1,000"}}`)
    expect acme.send("COMMIT b") == counts(inserted: 3)
    expect acme.stored_value("notes 1", "line") == "[1000,1]"
    for request in [`GET orders "1,000"`, `GET orders "old"`, `RECORDS orders 1 "1,000"`] {
      expect acme.send(request) == "ERR key that isn't a key of orders in JSON"
    }
  })
}

test "a reference's own replacement comes before its key's, and other batches use neither" {
  with_server(acme => {
    acme.store([ann])
    acme.stage("b", [
      `customers {"email":"anne","since":}`,
      `orders {"id":1,"customer":"ANNE"}`,
      `orders {"id":2,"customer":"a"}`,
      `orders {"id":3,"customer":"ann"}`,
    ])
    acme.clean("b", "customers email", `{"replace":{"anne":"ann","ann":"cy"}}`)
    acme.clean("b", "orders customer", `{"replace":{"a":"anne"}}`)
    expect acme.fates("b") == ["malformed", "held by 1", "held by 1", "missing_reference"]

    acme.stage("b2", [`orders {"id":3,"customer":"ann"}`])
    expect acme.fates("b2") == ["inserted"]
  })
}

test "a chain of keys is followed in the order that its tables were defined, even after a restart" {
  with_server(acme => {
    tables = `DEFINE [{"name":"b","key":["k"],"columns":{"k":{"ref":"orders"}}},`
      + `{"name":"a","key":["k"],"columns":{"k":{"ref":"b"}}}]`
    expect acme.send(tables) == "OK"
    acme.stage("b", [`a {"k":"x"}`, `b {"k":"y"}`, `orders {"id":7}`])
    acme.clean("b", "a k", `{"replace":{"x":"y"}}`)
    acme.clean("b", "b k", `{"replace":{"y":"z"}}`)
    acme.clean("b", "orders id", `{"replace":{"z":"#7"},"unit":"#"}`)
    send_sigterm()
    start([])
    acme.reconnect()
    expect acme.send("COMMIT b") == counts(inserted: 3)
    expect acme.stored_value("a 7", "k") == "7"
  })
}

test "a rule that races with a commit either applies to all of it or comes too late" {
  with_server(acme => {
    other = sign_in("other")
    acme.stage("b", [`orders {"id":1,"total":"1.234"}`])
    (committed, cleaned) = simulate(only: [], () => {
      tasks.all(() => acme.send("COMMIT b"), () => other.send(`CLEAN b orders total {"point":","}`))
    })

    expect committed == counts(inserted: 1)
    total = acme.stored_value("orders 1", "total")
    expect (cleaned == "OK" and total == "1234")
      or (cleaned == "ERR committed b has been committed" and total == "1.234")
  })
}

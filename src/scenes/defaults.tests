// Defaults, which fill a new record's gaps and leave a stored record's values alone.
import json
import tasks
import server/scenarios { power_loss, start }
import ./client { Client, ann, counts, sign_in, with_server }

with scenarios

const default_country = `{"table":"customers","column":"country","rule":{"default":"GB"}}`

// Commits the batch "b", and opens an empty one in its place.
fn commit_and_reopen(client: Client, expected: Str) {
  expect client.send("COMMIT b") == expected
  expect client.send("DISCARD b\nOPEN b") == "OK\nOK"
}

// ## New records

test "a default is a short string that isn't blank, and isn't for an identifying column" {
  with_server(acme => {
    acme.open("b")
    acme.clean("b", "customers country", `{"default":"GB"}`)
    for value in ["null", `" "`, "7", json.quote("x".repeat(101))] {
      expect acme.send(`CLEAN b customers country {"default":` + value + "}")
        == "ERR rule a default is a string of up to 100 bytes that isn't blank"
    }

    expect acme.send(`CLEAN b customers email {"default":"x"}`)
      == "ERR rule an identifying column can't have a default"
    expect acme.items("RULES b") == [default_country]
    acme.clean("b", "customers country", `{"default":"` + "x".repeat(100) + `"}`)
  })
}

test "a default fills a new record's gap, goes with its rule, and survives a restart" {
  with_server(acme => {
    lines: List<Text> = [
      `orders {"id":1,"customer":"ann"}`,
      `customers {"email":"ann"}`,
      `customers {"email":"bo","country":" "}`,
      `customers {"email":"cy","country":"FR"}`,
    ]
    acme.stage("b", lines)
    expect acme.send("STATUS b") == counts(inserted: 1, rejected: 3)
    at_first = acme.send("ROWS b")
    acme.clean("b", "customers country", `{"default":"GB"}`)
    expect acme.send("STATUS b") == counts(inserted: 4)
    acme.clean("b", "customers country", `{}`)
    expect acme.send("ROWS b") == at_first

    acme.clean("b", "customers country", `{"default":"GB"}`)
    power_loss()
    start([])
    acme.reconnect()
    expect acme.items("RULES b") == [default_country]
    expect acme.items("ROWS b").map(item => json.parse(item).at("line").text()).join("\n")
      == lines.join("\n")
    expect acme.send("COMMIT b") == counts(inserted: 4)
    expect ["ann", "bo", "cy"].map(email => acme.stored_value("customers \"{email}\"", "country"))
      == [`"GB"`, `"GB"`, `"FR"`]
  })
}

test "a default fills a null or a value that's replaced by one, but not a bad value" {
  with_server(acme => {
    acme.open("b")
    acme.clean(
      "b",
      "customers since",
      `{"order":"dmy","replace":{"N/A":null},"default":"1/2/2020"}`,
    )
    acme.send_rows("b", [
      `customers {"email":"ann","country":"GB","since":"n/a"}`,
      `customers {"email":"bo","country":"GB","since":null}`,
      `customers {"email":"cy","country":"GB","since":"soon"}`,
    ])
    expect acme.fates("b") == ["inserted", "inserted", "bad_value"]
    expect acme.send("COMMIT b 1") == counts(inserted: 2, rejected: 1)
    expect acme.stored_value(`customers "ann"`, "since") == `"2020-02-01"`
    expect acme.stored_value(`customers "bo"`, "since") == `"2020-02-01"`
  })
}

test "a default that can't be read is a bad value in each row that gets it" {
  with_server(acme => {
    acme.open("b")
    acme.clean("b", "customers since", `{"default":"soon"}`)
    acme.send_rows("b", [
      `customers {"email":"ann","country":"GB"}`,
      `orders {"id":1,"customer":"ann"}`,
      `customers {"email":"bo","country":"GB","since":"2021-03-04"}`,
    ])
    expect acme.fates("b") == ["bad_value", "held by 1", "inserted"]
    expect acme.items("SUMMARY b") == [
      `{"table":"customers","fault":"bad_value","column":"since","roots":1,"holds":1,"first":1}`,
    ]
  })
}

test "a default is read by its key's rules and its own unit, but isn't replaced by its own rule" {
  with_server(acme => {
    acme.open("b")
    acme.clean("b", "customers email", `{"replace":{"counter":"walk-in"}}`)
    acme.clean("b", "orders customer", `{"default":"Counter"}`)
    acme.clean("b", "orders total", `{"unit":"$","replace":{"$5":"9"},"default":"$5"}`)
    acme.send_rows("b", [
      `orders {"id":1}`,
      `orders {"id":2,"total":"$5"}`,
      `customers {"email":"Walk-In","country":"GB"}`,
    ])
    expect acme.send("COMMIT b") == counts(inserted: 3)
    expect acme.items("RECORDS orders") == [
      `{"key":1,"values":{"id":1,"customer":"walk-in","total":5}}`,
      `{"key":2,"values":{"id":2,"customer":"walk-in","total":9}}`,
    ]
  })
}

test "when two batches bring a record at once, only the one that inserts it gives it defaults" {
  with_server(acme => {
    other = sign_in("other")
    other.stage("c", [`customers {"email":"ann"}`])
    other.clean("c", "customers country", `{"default":"FR"}`)
    acme.stage("b", [`customers {"email":"ann"}`])
    acme.clean("b", "customers country", `{"default":"GB"}`)
    (reply, other_reply) = simulate(only: [], () => {
      tasks.all(() => acme.send("COMMIT b"), () => other.send("COMMIT c"))
    })

    expect [reply, other_reply].sorted() == [counts(unchanged: 1), counts(inserted: 1)]
    country = if reply == counts(inserted: 1) { `"GB"` } else { `"FR"` }
    expect acme.stored_value(`customers "ann"`, "country") == country
  })
}

// ## Stored records

test "a default neither changes a stored record nor fills its empty column" {
  with_server(acme => {
    acme.open("b")
    acme.store([ann])
    acme.clean("b", "customers country", `{"default":"GB"}`)
    acme.clean("b", "customers since", `{"default":"2020-01-01"}`)
    acme.send_rows("b", [`customers {"email":"ANN"}`, `customers {"email":"bo"}`])
    expect acme.fates("b") == ["unchanged", "inserted"]
    expect acme.send("COMMIT b") == counts(inserted: 1, unchanged: 1)
    expect acme.items("RECORDS customers") == [
      `{"key":"ann","values":{"email":"ann","country":"FR","since":null,"name":null}}`,
      `{"key":"bo","values":{"email":"bo","country":"GB","since":"2020-01-01","name":null}}`,
    ]
  })
}

test "a second load doesn't clear the defaults that the first gave, or reject their rows" {
  with_server(acme => {
    acme.open("b")
    for expected in [counts(inserted: 4, unchanged: 1), counts(unchanged: 5)] {
      acme.clean("b", "customers country", `{"default":"GB"}`)
      acme.clean("b", "customers since", `{"default":"2020-01-01","replace":{"N/A":null}}`)
      acme.send_rows("b", [
        `customers {"email":"ann","since":"n/a"}`,
        `customers {"email":"bo","country":" "}`,
        `customers {"email":"cy"}`,
        `customers {"email":"cy","country":"GB"}`,
        `orders {"id":1,"customer":"bo"}`,
      ])
      commit_and_reopen(acme, expected)
      expect acme.stored_value(`customers "ann"`, "since") == `"2020-01-01"`
    }
  })
}

test "a later export with the same gaps keeps the defaults, and changes the other values" {
  with_server(acme => {
    acme.open("b")
    acme.clean("b", "customers country", `{"default":"GB"}`)
    acme.clean("b", "customers since", `{"default":"2020-01-01"}`)
    acme.send_rows("b", [`customers {"email":"ann","name":"Ann","country":"","since":""}`])
    commit_and_reopen(acme, counts(inserted: 1))

    acme.clean("b", "customers country", `{"default":"GB"}`)
    acme.clean("b", "customers since", `{"default":"2020-01-01"}`)
    acme.send_rows("b", [
      `customers {"email":"ann","name":"Ann B","country":"","since":null}`,
      `orders {"id":2,"customer":"ann"}`,
    ])
    expect acme.fates("b") == ["updated", "inserted"]
    commit_and_reopen(acme, counts(inserted: 1, updated: 1))
    expect ["country", "since", "name"].map(column => acme.stored_value(`customers "ann"`, column))
      == [`"GB"`, `"2020-01-01"`, `"Ann B"`]
  })
}

test "a gap clears nothing, and is only refused in a required column that has no default" {
  country_rule = each(`{"default":"GB"}`, `{}`)
  blank_country = if country_rule == `{}` { "missing_value" } else { "unchanged" }
  (line, fate) = each(
    (`customers {"email":"ann","country":"DE","since":null}`, "updated"),
    (`customers {"email":"ann","since":null}`, "unchanged"),
    (`customers {"email":"ann","country":" "}`, blank_country),
    (`customers {"email":"ann","country":"FR","since":null}`, "unchanged"),
  )
  with_server(acme => {
    acme.open("b")
    acme.store([`customers {"email":"ann","country":"FR","since":"2020-01-01"}`])
    acme.clean("b", "customers country", country_rule)
    acme.clean("b", "customers since", `{"default":"2020-01-01"}`)
    acme.send_rows("b", [line])
    expect acme.fates("b") == [fate]
    expect acme.send("COMMIT b 1").starts_with("OK")
    expect acme.stored_value(`customers "ann"`, "since") == `"2020-01-01"`
  })
}

test "a gap keeps whatever is stored, but only in a batch that gives its column a default" {
  with_server(acme => {
    acme.stage("b", [
      `customers {"email":"bo","country":"FR","since":"2021-06-01","name":"Bo"}`,
      `customers {"email":"cy","country":"FR"}`,
    ])
    commit_and_reopen(acme, counts(inserted: 2))

    acme.clean("b", "customers since", `{"replace":{"N/A":null},"default":"2020-01-01"}`)
    acme.send_rows("b", [
      `customers {"email":"bo","since":"n/a","name":""}`,
      `customers {"email":"bo","name":null}`,
      `customers {"email":"cy","since":""}`,
    ])
    expect acme.fates("b") == ["updated", "unchanged", "unchanged"]
    commit_and_reopen(acme, counts(updated: 1, unchanged: 2))
    expect acme.stored_value(`customers "bo"`, "since") == `"2021-06-01"`
    expect acme.stored_value(`customers "bo"`, "name") == "null"
    expect acme.stored_value(`customers "cy"`, "since") == "null"

    acme.send_rows("b", [`customers {"email":"bo","since":""}`])
    commit_and_reopen(acme, counts(updated: 1))
    expect acme.stored_value(`customers "bo"`, "since") == "null"
  })
}

test "a default reference holds back a new record, but not a stored one that leaves it out" {
  with_server(acme => {
    acme.store([ann, `orders {"id":1,"customer":"ann"}`, `orders {"id":2,"customer":"ann"}`])
    acme.stage("b", [
      `customers {"email":"ann","since":"soon"}`,
      `orders {"id":1}`,
      `orders {"id":2,"total":5}`,
      `orders {"id":3}`,
    ])
    acme.clean("b", "orders customer", `{"default":"ann"}`)
    expect acme.fates("b") == ["bad_value", "unchanged", "updated", "held by 1"]
    acme.clean("b", "orders customer", `{"default":"nobody"}`)
    expect acme.fates("b") == ["bad_value", "unchanged", "updated", "missing_reference"]
    acme.clean("b", "orders total", `{"default":"lots"}`)
    expect acme.fates("b") == ["bad_value", "unchanged", "updated", "bad_value"]
  })
}

test "a reference that only its key's rule makes null isn't a gap" {
  with_server(acme => {
    acme.store([ann, `orders {"id":1,"customer":"ann"}`, `orders {"id":2,"customer":"ann"}`])
    acme.stage("b", [
      `orders {"id":1,"customer":"nobody"}`,
      `orders {"id":2,"customer":""}`,
      `orders {"id":3,"customer":"nobody"}`,
      `orders {"id":4}`,
    ])
    acme.clean("b", "customers email", `{"replace":{"nobody":null}}`)
    acme.clean("b", "orders customer", `{"default":"ann"}`)
    expect acme.fates("b") == ["updated", "unchanged", "inserted", "inserted"]
    expect acme.send("COMMIT b") == counts(inserted: 2, updated: 1, unchanged: 1)
    expect [1, 2, 3, 4].map(id => acme.stored_value("orders {id}", "customer"))
      == ["null", `"ann"`, "null", `"ann"`]
  })
}

// ## Duplicates of a stored record

test "a gap still agrees with a duplicate that spells out its default, once that's stored" {
  with_server(acme => {
    acme.open("b")
    for (name, expected) in [
      ("", counts(inserted: 2, unchanged: 1)),
      ("", counts(unchanged: 3)),
      (`,"name":"Di"`, counts(updated: 1, unchanged: 2)),
    ] {
      acme.clean("b", "customers country", `{"default":"GB"}`)
      acme.send_rows("b", [
        `customers {"email":"di","country":""` + name + "}",
        `customers {"email":"di","country":"GB"` + name + "}",
        `orders {"id":3,"customer":"di"}`,
      ])
      commit_and_reopen(acme, expected)
    }
  })
}

test "a gap depends on no default, and conflicts with a duplicate that would change its value" {
  with_server(acme => {
    acme.stage("b", [ann, `orders {"id":1,"customer":"ann","total":5}`])
    commit_and_reopen(acme, counts(inserted: 2))

    acme.send_rows("b", [
      `customers {"email":"ann","since":"soon"}`,
      `orders {"id":1,"customer":"","total":""}`,
      `orders {"id":1,"total":"5"}`,
    ])
    acme.clean("b", "orders customer", `{"default":"ann"}`)
    acme.clean("b", "orders total", `{"default":"5"}`)
    expect acme.fates("b") == ["bad_value", "unchanged", "unchanged"]

    expect acme.send(`REPAIR b 3 orders {"id":1,"total":6}`) == "OK"
    acme.clean("b", "orders total", `{"default":"6"}`)
    expect acme.fates("b") == ["bad_value", "conflict", "conflict"]
  })
}

test "a gap conflicts with a duplicate that spells out its default, until that's stored" {
  with_server(acme => {
    acme.store([ann])
    in_britain = `customers {"email":"ann","country":"GB"}`
    acme.stage("b", [
      `customers {"email":"ann","country":""}`,
      in_britain,
      `orders {"id":1,"customer":"ann"}`,
    ])
    acme.clean("b", "customers country", `{"default":"GB"}`)
    expect acme.fates("b") == ["conflict", "conflict", "held by 1"]

    other = sign_in("other")
    other.stage("c", [in_britain])
    expect other.send("COMMIT c") == counts(updated: 1)
    expect acme.fates("b") == ["unchanged", "unchanged", "inserted"]
  })
}

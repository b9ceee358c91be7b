// Listing a batch's rejections, summing up their causes and repairing them.
import server/scenarios
import ./client {
  ann, anns_order, counts, define_more_tables, lengthened, untidy_export, with_server,
}

with scenarios

// ## Causes and repairs

test "repairing a root cause frees the rows that it held" {
  with_server(acme => {
    acme.stage("b", [anns_order, `customers {"email":"ann"}`])
    expect acme.send("STATUS b") == counts(rejected: 2)

    root = `"outcome":"rejected","root":2,"cause":{"fault":"missing_value","column":"country"}`
    expect acme.items("REJECTIONS b") == [
      `{"row":1,` + root + `,"via":2,"line":"orders {\"id\":7,\"customer\":\"ann\"}"}`,
      `{"row":2,` + root + `,"holds":1,"line":"customers {\"email\":\"ann\"}"}`,
    ]

    expect acme.send("REPAIR b 3 {ann}") == "ERR missing there's no row 3"
    expect acme.send("REPAIR b 2 {ann}") == "OK"
    expect acme.items("REJECTIONS b") == []
    expect acme.send("STATUS b") == counts(inserted: 2)
  })
}

test "each fault is reported with its column, or with the row that it conflicts with" {
  with_server(acme => {
    expect acme.send(define_more_tables) == "OK"
    acme.stage("b", [
      "?",
      `tags {"id":"` + "x".repeat(1_024) + `"}`,
      `plums {"id":1}`,
      `orders {"id":1,"size":2}`,
      `lines {"order":"x","n":1}`,
      `orders {"id":3,"customer":"cy"}`,
      `customers {"email":"ann","country":"FR"}`,
      `customers {"email":"ann","country":"GB"}`,
    ])
    causes = acme.items("CAUSES b").map(item => {
      "{(item.cut_text(`"cause":`).1 else "").cut_text(`,"holds":`).0}"
    })

    expect causes == [
      `{"fault":"malformed"}`,
      `{"fault":"key_too_long"}`,
      `{"fault":"unknown_table"}`,
      `{"fault":"unknown_column","column":"size"}`,
      `{"fault":"bad_value","column":"order","expected":{"ref":"orders"}}`,
      `{"fault":"missing_reference","column":"customer"}`,
      `{"fault":"conflict","with":8}`,
      `{"fault":"conflict","with":7}`,
    ]
  })
}

// ## Summaries

test "a summary groups the root causes, with the most rows first" {
  with_server(acme => {
    acme.stage("b", untidy_export)
    groups: List<Text> = [
      `{"table":"customers","fault":"bad_value","column":"since","roots":2,"holds":1,"first":2}`,
      `{"table":"orders","fault":"bad_value","column":"total","roots":1,"holds":0,"first":1}`,
      `{"table":null,"fault":"malformed","column":null,"roots":1,"holds":0,"first":5}`,
    ]
    expect acme.send(each("SUMMARY b", "SUMMARY b 3")).lines()
      == [`OK {"count":3,"more":false}`, groups[0], groups[1], groups[2]]
    expect acme.send("SUMMARY b 1").lines() == [`OK {"count":1,"more":true}`, groups[0]]
  })
}

test "every fault is grouped by its table and column, and a commit fixes the summary" {
  with_server(acme => {
    expect acme.send(define_more_tables) == "OK"
    acme.stage("b", [
      `plums {"id":1}`,
      `pears {"id":1}`,
      ` orders{"id":"x"}`,
      `notes {"id":"x"}`,
      `orders {"id":1,"total":1}`,
      `orders {"id":1,"total":2}`,
      `orders {"id":2,"customer":"cy"}`,
      `orders {"id":3,"a \"b\"":1}`,
      `orders {"total":1}`,
      `customers {"email":"` + "x".repeat(1_024) + `"}`,
      lengthened(`customers {"email":"bo","since":"Y"}`),
      `orders {"id":4,"customer":"bo"}`,
      `lines {"order":4,"n":1}`,
      `orders {"id":5,}`,
    ])
    expected: List<Text> = [
      `{"table":null,"fault":"too_long","column":null,"roots":1,"holds":2,"first":11}`,
      `{"table":null,"fault":"unknown_table","column":null,"roots":2,"holds":0,"first":1}`,
      `{"table":"orders","fault":"conflict","column":null,"roots":2,"holds":0,"first":5}`,
      `{"table":"orders","fault":"bad_value","column":"id","roots":1,"holds":0,"first":3}`,
      `{"table":"notes","fault":"bad_value","column":"id","roots":1,"holds":0,"first":4}`,
      `{"table":"orders","fault":"missing_reference","column":"customer",`
        + `"roots":1,"holds":0,"first":7}`,
      `{"table":"orders","fault":"unknown_column","column":"a \"b\"",`
        + `"roots":1,"holds":0,"first":8}`,
      `{"table":"orders","fault":"missing_value","column":"id","roots":1,"holds":0,"first":9}`,
      `{"table":"customers","fault":"key_too_long","column":null,"roots":1,"holds":0,"first":10}`,
      `{"table":null,"fault":"malformed","column":null,"roots":1,"holds":0,"first":14}`,
    ]
    expect acme.items("SUMMARY b") == expected

    expect acme.send("COMMIT b 14") == counts(rejected: 14)
    expect acme.send(`DEFINE [{"name":"plums","key":["id"],"columns":{"id":"int"}}]`) == "OK"
    acme.stage("later", [`customers {"email":"cy","country":"GB"}`])
    expect acme.send("COMMIT later") == counts(inserted: 1)
    expect acme.items("SUMMARY b") == expected
    expect acme.send("SUMMARY later") == `OK {"count":0,"more":false}`
  })
}

test "a summary's page has the usual limits" {
  (name_size, count) = each((3, 100), (60_000, 18))
  with_server(acme => {
    lines = List.filled_by(count + 1, i => "orders \{\"id\":{i},\"{i.zero_pad(name_size)}\":1}")
    acme.stage("b", lines)
    expect acme.send("SUMMARY b").lines()[0] == "OK \{\"count\":{count},\"more\":true}"
    expect acme.send("SUMMARY b 1001") == "ERR syntax a page has 1 to 1000 items"
  })
}

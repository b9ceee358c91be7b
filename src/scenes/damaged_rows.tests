// Rows that are malformed, too long or oddly encoded, and the rows that those hold back.
import json
import sim
import server/scenarios { power_loss, start, write_bytes }
import ../fates { Fate }
import ./client { Client, ann, anns_order, counts, define_tables, lengthened, sign_in, with_server }

with scenarios

// ## Malformed rows

// With ann stored, stages this line, an order for her and an update to her.
fn stage_before_anns_rows(client: Client, line: Str) {
  client.store([ann])
  client.stage("b", [line, anns_order, `customers {"email":"ann","country":"DE"}`])
}

fn first_fate(client: Client) -> Fate { Fate.of(client.items("ROWS b")[0]) }

test "a malformed or long row holds rows back if its key is whole" {
  (line, fault) = each(
    (`customers {"country":"GB" "email":"ann"}`, "malformed"),
    (`customers {"email":"ann" "country":"GB"}`, "malformed"),
    (`customers {"email":"ann",2020:"x"}`, "malformed"),
    (`customers {"email":"ann",0,"country":"GB"}`, "malformed"),
    (`customers {"country":"GB","email":"ann"`, "malformed"),
    (`customers {"country":"Y" "email":"ann"}`, "too_long"),
  )
  with_server(acme => {
    stage_before_anns_rows(acme, lengthened(line))
    expect acme.fates("b") == [fault, "held by 1", "held by 1"]
    expect first_fate(acme).holds == 2
    expect acme.send("COMMIT b 3") == counts(rejected: 3)
  })
}

test "a malformed row holds nothing back if its key would be a guess" {
  line = each(
    `customers {"country":"GB","email":"ann`,
    `customers {"email":"ann" x","country":"GB"}`,
    `customers {"email":"ann" "email":"bo"}`,
  )
  with_server(acme => {
    stage_before_anns_rows(acme, line)
    expect acme.fates("b") == ["malformed", "inserted", "updated"]
    expect first_fate(acme).holds == 0
  })
}

test "an unquoted number is a malformed row's key unless more of it may be missing" {
  (line, fate) = each(
    (`orders {"id":1 "total":5}`, "held by 1"),
    (`orders {"total":5 "id":1}`, "held by 1"),
    (`orders {"id":1,234,"total":5}`, "inserted"),
    (`orders {"total":5,"id":1`, "inserted"),
  )
  with_server(acme => {
    acme.stage("b", [line, `orders {"id":1}`])
    expect acme.fates("b") == ["malformed", fate]
  })
}

// ## Encodings

test "an order isn't committed if its customer's row is in Latin-1" {
  with_server(acme => {
    acme.store([ann])
    acme.stage("b", [anns_order])
    request = concat(["SEND b 2 1\n", `customers {"email":"ann","name":"Ren`, [0xe9], "e\"}\n"])
    expect write_bytes(acme.connection, request, 10s).bytes() == "OK\n"
    expect acme.send("COMMIT b 2") == counts(rejected: 2)
    expect acme.page("CAUSES b") == ([2], false)
  })
}

test "a repair in Latin-1 isn't a command, and changes nothing" {
  with_server(acme => {
    acme.stage("b", [`orders {"id":1}`])
    request = concat([`REPAIR b 1 customers {"email":"ren`, [0xe9], "\"}\n"])
    reply = write_bytes(acme.connection, request, 10s)
    expect reply.bytes() == "ERR syntax a command must be UTF-8\n"
    expect reply.is_closed()

    acme.reconnect()
    expect acme.items("ROWS b") == [`{"row":1,"outcome":"inserted","line":"orders {\"id\":1}"}`]
  })
}

const mark = "\u{feff}"

test "a byte-order mark before a row that's sent or repaired is ignored, but still listed" {
  with_server(acme => {
    first_row = mark + `customers {"email":"ann","country":"GB"}`
    acme.stage("b", [first_row, `orders {"id":2,"customer":"ann"}`])
    expect acme.fates("b") == ["inserted", "inserted"]
    expect json.parse(acme.items("ROWS b")[0]).at("line").text() == first_row

    repaired = mark + `customers {"email":"ann","country":"GB","since":"soon"}`
    expect acme.send("REPAIR b 1 {repaired}") == "OK"
    expect json.parse(acme.items("ROWS b")[0]).at("line").text() == repaired
    expect acme.items("SUMMARY b") == [
      `{"table":"customers","fault":"bad_value","column":"since","roots":1,"holds":1,"first":1}`,
    ]
  })
}

// ## Rows over 64 KiB

const too_long = `"cause":{"fault":"too_long"}`

// How a row that's too long is listed.
fn long_root(row: Int, holds: Int) -> Text {
  "\{\"row\":{row},\"outcome\":\"rejected\",\"root\":{row},{too_long},\"holds\":{holds},"
    + `"line":null}`
}

// How a row is listed when it depends directly on one that's too long.
fn held_by_long(row: Int, root: Int, line: Str) -> Text {
  "\{\"row\":{row},\"outcome\":\"rejected\",\"root\":{root},{too_long},\"via\":{root},"
    + "\"line\":{json.quote(line)}}"
}

test "a row that's too long or blank is rejected, and still counted" {
  with_server(acme => {
    acme.stage("b", ["x".repeat(65_537), "", ann])
    expect acme.send("STATUS b") == counts(inserted: 1, rejected: 2)
    expect acme.items("CAUSES b 1") == [
      `{"row":1,"outcome":"rejected","root":1,"cause":{"fault":"too_long"},"holds":0,"line":null}`,
    ]
  })
}

test "an order isn't committed if the update to its customer is too long" {
  with_server(acme => {
    acme.store([ann])
    order = `orders {"id":1,"customer":"ann"}`
    acme.stage("b", [lengthened(`customers {"email":"ann","name":"Y"}`), order])
    expect acme.items("ROWS b") == [long_root(1, holds: 1), held_by_long(2, root: 1, line: order)]
    expect acme.send("COMMIT b 1") == "ERR rejections 2 rejected, but 1 allowed"
    expect acme.send("COMMIT b 2") == counts(rejected: 2)
    expect acme.send("GET orders 1") == "ERR missing there's no such record"
  })
}

test "a long row whose key comes last is its orders' root cause, even after a restart" {
  with_server(acme => {
    acme.store([ann])
    acme.stage("b", [
      `orders {"id":2,"customer":"bo"}`,
      `orders {"id":3,"customer":"BO"}`,
      lengthened(`customers {"name":"Y","email":"bo"}`),
    ])
    power_loss()
    start([])
    again = sign_in("again")
    expect again.items("CAUSES b") == [long_root(3, holds: 2)]
    expect again.send(`REPAIR b 3 customers {"email":"bo","country":"GB"}`) == "OK"
    expect again.send("STATUS b") == counts(inserted: 3)
  })
}

test "a repair that's too long holds back its duplicate" {
  with_server(acme => {
    acme.store([ann])
    cy = `customers {"email":"cy","country":"GB"}`
    acme.stage("b", [cy, "x"])
    expect acme.send(lengthened(`REPAIR b 2 customers {"email":"cy","name":"Y"}`)) == "OK"
    expect acme.items("ROWS b") == [held_by_long(1, root: 2, line: cy), long_root(2, holds: 1)]
  })
}

test "a long row with no table or no key holds nothing back" {
  with_server(acme => {
    acme.store([ann])
    order = `orders {"id":4,"customer":"ann"}`
    acme.stage("b", [lengthened("Y"), lengthened(`customers {"name":"Y"}`), order])
    expect acme.items("REJECTIONS b") == [long_root(1, holds: 0), long_root(2, holds: 0)]
    expect acme.send("STATUS b") == counts(inserted: 1, rejected: 2)
  })
}

test "a long row holds rows back once its table is defined" {
  with_server(_ => {
    zenith = sign_in("zenith", "zenith")
    zenith.stage("b", [
      lengthened(`customers {"name":"Y","email":"bo"}`),
      `orders {"id":1,"customer":"bo"}`,
    ])
    expect zenith.items("CAUSES b 1") == [long_root(1, holds: 0)]
    expect zenith.send(define_tables) == "OK"
    expect zenith.items("CAUSES b") == [long_root(1, holds: 1)]
  })
}

// Either side of the limits on a row and on a command, or anywhere up to a few times those.
type RowSize = Int where 100 <= it <= 400_000

test "no row is committed without a row that it depends on, whatever that one's length" (
  drawn_size: RowSize,
  letters_before_key: Size,
  is_repair: Bool,
  is_stored: Bool,
  has_crlf: Bool,
) {
  size = sim.one_of([drawn_size, 65_536, 65_537, 131_061, 131_073])
  email = if is_stored { "ann" } else { "bo" }
  before = "y".repeat(letters_before_key % (size - 50))
  start = "customers \{\"name\":\"{before}\",\"email\":\"{email}\",\"age\":\""
  bad_row = start.pad_end(size - 2, 'y') + `"}` + if has_crlf { "\r" } else { "" }

  with_server(acme => {
    acme.store([ann])
    dependents = [
      "orders \{\"id\":1,\"customer\":\"{email}\"}",
      "customers \{\"email\":\"{email}\",\"country\":\"FR\"}",
    ]
    if is_repair and size <= 131_061 {
      acme.stage("b", [dependents[0], "x", dependents[1]])
      expect acme.send("REPAIR b 2 {bad_row}") == "OK"
    } else {
      acme.stage("b", [dependents[0], bad_row, dependents[1]])
    }

    expect acme.send("COMMIT b 3") == counts(rejected: 3)
    expect acme.page("CAUSES b") == ([2], false)
    expect (acme.items("CAUSES b") == [long_root(2, holds: 2)]) == (size > 65_536)
  })
}

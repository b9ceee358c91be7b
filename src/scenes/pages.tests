// Paging through a batch's rows, while the batch and the records change.
import random
import tasks
import server/scenarios
import ../direct
import ../refusal { Refusal }
import ../state { State }
import ./client { anns_order, counts, define_tables, sign_in, with_server }

with scenarios

// ## Where a page starts and ends

test "paging neither skips nor repeats a rejection, even with repairs in between" {
  with_server(acme => {
    acme.stage("b", [
      "?",
      `orders {"id":2}`,
      anns_order,
      "?",
      `customers {"email":"ann"}`,
      `orders {"id":3}`,
    ])
    expect acme.page("ROWS b") == ([1, 2, 3, 4, 5, 6], false)
    expect acme.page("CAUSES b") == ([1, 4, 5], false)
    expect acme.page("REJECTIONS b 2") == ([1, 3], true)
    expect acme.send(`REPAIR b 1 orders {"id":1}`) == "OK"
    expect acme.page("REJECTIONS b 2 3") == ([4, 5], false)
    expect acme.page("REJECTIONS b 2 99") == ([], false)
  })
}

test "a page of long rows ends early" {
  with_server(acme => {
    acme.stage("b", List.filled(17, "x".repeat(65_536)))
    expect acme.page("ROWS b") == (List.filled_by(16, i => i + 1), true)
    expect acme.page("ROWS b 100 16") == ([17], false)
  })
}

// ## Changes between pages

test "a page shows a commit that another connection made after the last one" {
  with_server(acme => {
    acme.stage("b", [`orders {"id":1,"customer":"zed"}`, `orders {"id":2,"customer":"zed"}`])
    expect acme.page("REJECTIONS b 1") == ([1], true)

    other = sign_in("other")
    other.stage("c", [`customers {"email":"zed","country":"GB"}`])
    expect other.send("COMMIT c") == counts(inserted: 1)
    expect acme.send("REJECTIONS b 1 1") == `OK {"count":0,"more":false}`
  })
}

// Each of these can change what batch B would do, or what the other batch would.
const changes: List<Str> = [
  "SEND B 1 2\norders \{\"id\":1,\"customer\":\"zed\"}\ntags \{\"id\":1}",
  "SEND B 1 2\ncustomers \{\"email\":\"zed\"}\n?",
  "SEND B 3 1\ncustomers \{\"email\":\"zed\",\"country\":\"FR\"}",
  `REPAIR B 2 customers {"email":"zed","country":"DE"}`,
  "REPAIR B 1 ?",
  `CLEAN B customers country {"default":"GB"}`,
  `CLEAN B customers country {"default":"DE"}`,
  `CLEAN B customers country {}`,
  `DEFINE [{"name":"tags","key":["id"],"columns":{"id":"int"}}]`,
  "COMMIT B 1",
  "DISCARD B",
  "OPEN B",
  "OPEN B",
]

// The reply that a state of the test's own gives, which works every page out afresh.
fn afresh(edit state: State, request: Str) -> Text {
  direct.ask(edit state, request) catch Refusal(refusal) {
    "ERR {refusal.code.name} {refusal.message}"
  }
}

test "a page is never out of date, whichever connection has changed what" (seed: u64) {
  with_server(acme => {
    acme.open("b")
    var rng = random.new(seed), state = State.new()
    for request in [define_tables, "OPEN b"] { expect afresh(edit state, request) == "OK" }
    other = sign_in("other")
    for _ in 0..60 {
      batch = ["b", "c"][rng.below(2)]
      request = if rng.below(3) == 0 {
        "{["ROWS", "REJECTIONS", "CAUSES"][rng.below(3)]} {batch} 2 {rng.below(2)}"
      } else {
        changes[rng.below(changes.size)].replace(" B", " {batch}")
      }

      expect [acme, other][rng.below(2)].send(request) == afresh(edit state, request)
      if rng.below(2) == 0 { expect acme.send("ROWS b") == afresh(edit state, "ROWS b") }
    }
  })
}

test "pages that race with a change show it whole or not at all, and later pages show it" {
  change = each(`REPAIR b 1 orders {"id":1}`, "COMMIT c")
  with_server(acme => {
    acme.stage("b", [`orders {"id":1,"customer":"zed"}`])
    acme.stage("c", [`customers {"email":"zed","country":"GB"}`])
    readers = [sign_in("first"), sign_in("second")]
    (reply, pages) = simulate(only: [], () => {
      tasks.all(
        () => acme.send("{change}\nREJECTIONS b"),
        () => tasks.map(readers, reader => reader.page("REJECTIONS b")),
      )
    })

    expect reply.ends_with(`OK {"count":0,"more":false}`)
    expect pages.all(seen => seen == ([1], false) or seen == ([], false))
    expect readers[0].page("REJECTIONS b") == ([], false)
  })
}

test "whatever fails during a change, the next page agrees with STATUS" {
  change = each(`REPAIR b 1 orders {"id":1}`, "COMMIT c")
  with_server(acme => {
    acme.stage("b", [`orders {"id":1,"customer":"zed"}`])
    acme.stage("c", [`customers {"email":"zed","country":"GB"}`])
    expect acme.page("REJECTIONS b") == ([1], false)
    _ = simulate(() => acme.send(change))

    after = sign_in("after")
    rejected = after.items("REJECTIONS b").size
    expect after.send("STATUS b") == counts(inserted: 1 - rejected, rejected: rejected)
  })
}

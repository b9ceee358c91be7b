import ./replies
import ./rows { Line }
import ./shop

fn customer(email: Str, name_size: Size) -> Line {
  Line.of(`customers {"email":"` + email + `","name":"` + "x".repeat(name_size) + `"}`)
}

fn load(edit state: State, batch: Str, lines: [Line]) -> Counts {
  state.staging.open("acme", batch)
  state.staging.append("acme", batch, 1, lines)
  state.commit("acme", batch, 0, quota: 5_000)
}

test "whether a batch fits the quota doesn't depend on its order" {
  var state = State {}
  state.define("acme", shop.tables())
  expect load(edit state, "first", [customer("ann", 3_000)]).inserted == 1

  var swapped: List<Line> = [customer("ann", 1), customer("bo", 3_000)]
  if each(false, true) { swapped.reverse() }
  expect load(edit state, "second", swapped).rejected == 0
  expect load(edit state, "third", [customer("cy", 3_000)]) fails Refusal { code: :limit, .. }
}

test "a long row that an older server didn't keep holds nothing back, and counts no bytes" {
  var state = State {}
  state.define("acme", shop.tables())
  expect load(edit state, "first", [customer("ann", 1)]).inserted == 1

  order = Line.of(`orders {"id":1,"customer":"ann"}`)
  state.staging.open("acme", "b")
  state.staging.append("acme", "b", 1, [:too_long, order])
  expect state.staging.get("acme", "b").bytes == order.size()
  outcomes = state.outcomes("acme", "b")
  expect outcomes == [:faulty(:too_long), :inserted]
  expect replies.staged_row(outcomes, 0, 0, :too_long).ends_with(`"line":null}`)

  long = customer("ann", 70_000)
  state.staging.repair("acme", "b", 1, long)
  expect state.staging.get("acme", "b").bytes == order.size() + long.size()
  expect state.outcomes("acme", "b") == [:faulty(:too_long), :held(0, 0)]
}

// Counting it could add a row, which the store refuses while memory is short.
test "a repeated DEFINE, CLEAN or COMMIT doesn't count as a revision" {
  var state = State {}
  state.define("acme", shop.tables())
  expect load(edit state, "first", [customer("ann", 1)]).inserted == 1
  state.staging.open("acme", "b")
  before = state.staging.revisions.of("acme", "b")

  state.define("acme", shop.tables())
  state.staging.set_rule("acme", "b", "orders", "total", none)
  expect state.commit("acme", "first", 0).inserted == 1
  expect state.staging.revisions.of("acme", "b") == before
}

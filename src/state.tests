import ./rows { Line }
import ./shop

fn customer(email: Str, name_size: Size) -> Line {
  Line.of(`customers {"email":"` + email + `","name":"` + "x".repeat(name_size) + `"}`)
}

fn load(edit state: State, batch: Str, lines: [Line]) -> Counts {
  state.staging.open("acme", batch)
  state.staging.append("acme", batch, 1, lines)
  state.commit("acme", batch, 0, quota: 5_000)
}

test "whether a batch fits the quota doesn't depend on its order" {
  var state = State {}
  state.define("acme", shop.tables())
  expect load(edit state, "first", [customer("ann", 3_000)]).inserted == 1

  var swapped: List<Line> = [customer("ann", 1), customer("bo", 3_000)]
  if each(false, true) { swapped.reverse() }
  expect load(edit state, "second", swapped).rejected == 0
  expect load(edit state, "third", [customer("cy", 3_000)]) fails Refusal { code: :limit, .. }
}

fn with_batch() -> Batches {
  var staging = Batches.new()
  staging.open("acme", "b")
  staging
}

test "a batch's rows are limited" {
  var staging = with_batch()
  staging.append("acme", "b", 1, List.filled(50_000, Line.of("")))
  expect staging.append("acme", "b", 50_001, [Line.of("")]) fails Refusal { code: :limit, .. }
}

test "a batch's bytes are limited" {
  set_time_limit(120s)
  var staging = with_batch()
  staging.append("acme", "b", 1, List.filled(256, Line.of("x".repeat(65_536))))
  expect staging.append("acme", "b", 257, [Line.of("x")]) fails Refusal { code: :limit, .. }

  staging.repair("acme", "b", 1, Line.of("x".repeat(65_535)))
  staging.append("acme", "b", 257, [Line.of("x")])
  expect staging.repair("acme", "b", 257, Line.of("xx")) fails Refusal { code: :limit, .. }
}

test "an account's batches are limited, and discarding one makes room" {
  var staging = with_batch()
  for i in 1..20 { staging.open("acme", "b{i}") }
  for name in ["b", "b1"] { staging.append("acme", name, 1, [Line.of("x")]) }
  expect staging.open("acme", "more") fails Refusal { code: :limit, .. }
  staging.open("zenith", "more")

  staging.discard("acme", "b")
  expect staging.lines.all().keys() == [("acme", "b1", 0)]
  staging.open("acme", "more")
}

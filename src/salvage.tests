fn picked(object: Str) -> Text? {
  members_named(object, name => name == "k").map(members => members.utf8_lossy())
}

test "a value of any kind is whole at the line's end or before a digit, unless it's a number" {
  after = each("", "  ", ",5", " ,5}")
  for value in [`"a"`, `"a\\"`, "true", `[1,"]",[2]]`] {
    expect picked(`{"k":` + value + after) == `{"k":` + value + "}"
  }

  for value in ["1", "-1.5", `"a`, `"a\"`, "[1,2", "[1,2}"] {
    expect picked(`{"k":` + value + after) is none
  }
}

test "a value isn't whole if anything else follows it" {
  expect picked(`{"k":` + each("1", `"a"`) + each("]", ":1}", " 2}", ` "b"}`, ` "b`, `{"b":1}`))
    is none
}

test "a name needs only its quotes and its colon" {
  expect picked(each(`{"a":"k":1}`, `{x"k":1}`, `{"a":[]"k":1,}`)) == `{"k":1}`
  expect picked(each(`{k:1}`, `{"k" 1}`, `{"a":"k"}`, `{"a":{"k":1}}`)) == "\{}"
}

test "an escaped quote doesn't make up for an unmatched one" {
  expect picked(`{"a":"5" disk","b":"6\" disk","k":1}`) == "\{}"
}

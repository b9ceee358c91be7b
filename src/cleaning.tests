fn rule_for(column_type: ColumnType, text: Str) -> Rule {
  Rule.parse(json.parse(text).root(), column_type)
}

// How a quoted decimal is read under this rule.
fn number(rule: Str, text: Str) -> Text? {
  plain = rule_for(:decimal, rule).plain_number(text)
  (try values.read_decimal(try plain)).json()
}

const euros = `{"point":",","unit":"€"}`
const dollars = `{"point":".","unit":"$"}`

test "a number may have a unit and groups" {
  expect number(euros, "1.234,50 €") == "1234.5"
  expect number(euros, each("-€5", "-€ 5", "-5€", "-5 €", "-05,")) == "-5"
  expect number(euros, each("1.234", "1234", "+€1.234,00")) == "1234"
  expect number(dollars, "$12,345,678.0001") == "12345678.0001"
  expect number(dollars, each("$.50", "0.5$")) == "0.5"
  expect number(`{"unit":"kg"}`, "1.234 kg") == "1.234"
}

test "a number whose marks or unit are out of place isn't guessed at" {
  text = each(
    "1.5",
    "0.123",
    "12.34,5",
    "€5€",
    "€",
    "-€",
    "€,",
    ".123",
    "1.",
    "1..234",
    "1234.567",
    "1.2345",
    "1,234.567",
    "1,2,3",
    "01.234",
    "€-5",
    "-€-5",
    "--5",
    "- €5",
    "- 5",
    "€  5",
    "5  €",
    "5\t€",
    "€€5",
    "5€5",
    "5€,5",
    "1 234",
    "$5",
    "1.2e3",
  )
  expect number(euros, text) is none
  expect number(`{"unit":"kg"}`, each("1,234 kg", "5 KG", "kg+5")) is none
  expect number(`{"point":"."}`, each("$5", "1.234,567", "0,123")) is none
}

test "a number keeps its value however a rule lets it be spelled" (
  whole: Int,
  cents: u8,
  point: Point,
  is_grouped: Bool,
  is_unit_first: Bool,
  has_space: Bool,
) {
  rule = "\{\"point\":\"{point.mark}\",\"unit\":\"US$\"}"
  sign = if whole < 0 { "-" } else { "" }
  space = if has_space { " " } else { "" }
  digits = whole.with_commas().replace("-", "").replace(",", if is_grouped { "_" } else { "" })
  amount = digits.replace("_", point.group_mark) + "{point.mark}{cents}"
  text = if is_unit_first { "{sign}US${space}{amount}" } else { "{sign}{amount}{space}US$" }
  expect number(rule, text) == values.read_decimal("{whole}.{cents}")?.json()
}

test "a date may also have its day and month first, in the order that's named" {
  month_first = rule_for(:date, `{"order":"mdy"}`)
  day_first = rule_for(:date, `{"order":"dmy"}`)
  text = each("3/4/2021", "03-04-2021", "3.04.2021")
  expect month_first.read_date(text)?.json() == `"2021-03-04"`
  expect day_first.read_date(text)?.json() == `"2021-04-03"`
  expect day_first.read_date("2021/3/4")?.json() == `"2021-03-04"`
  expect Rule {}.read_date(text) is none
}

test "a date in another form isn't guessed at" {
  text = each(
    "4/13/2021",
    "3/4/21",
    "3/4-2021",
    "3.4/2021",
    "29/2/2023",
    "003/4/2021",
    "3/4/02021",
    "/4/2021",
    "3 4 2021",
    "3/ 4/2021",
    "+3/4/2021",
    "3/4/-021",
    "3/4/2021/",
    "2021.3.4",
    "1-1/1/21",
  )
  expect rule_for(:date, `{"order":"dmy"}`).read_date(text) is none
}

test "names match as caseless text does" {
  rule = rule_for(:int, `{"replace":{" N/A\u00a0":null,"Straße":" 1 ","7":"8"}}`)
  expect rule.replacement("n/a") == ""
  expect rule.replacement("STRASSE") == "1"
  expect rule.replacement("7") == "8"
  expect rule.replacement(each("007", "7.0", "", "n/a n/a")) is none
}

test "a rule has to be as described" {
  text = each(
    "[]",
    `{"colour":1}`,
    `{"Unit":"$"}`,
    `{"point":null}`,
    `{"point":";"}`,
    `{"point":"dot"}`,
    `{"unit":""}`,
    `{"unit":1}`,
    `{"unit":"123456789"}`,
    `{"unit":"abcdefghi"}`,
    `{"unit":"m2"}`,
    `{"unit":"a b"}`,
    `{"unit":"\u00a0"}`,
    `{"unit":"+"}`,
    `{"unit":"-"}`,
    `{"unit":"Fr."}`,
    `{"unit":","}`,
    `{"default":""}`,
    `{"default":"\t\u00a0"}`,
    `{"default":true}`,
    `{"default":["1"]}`,
    `{"replace":null}`,
    `{"replace":[]}`,
    `{"replace":{"a":1}}`,
    `{"replace":{"a":true}}`,
    `{"replace":{"":"1"}}`,
    `{"replace":{" \u00a0":"1"}}`,
    `{"replace":{"ß":"1"," SS":"1"}}`,
  )
  expect rule_for(:int, text) fails Refusal { code: :rule, .. }
  expect rule_for(
    :date,
    each(`{"order":"ymd"}`, `{"order":"MDY"}`, `{"order":null}`),
  ) fails Refusal { code: :rule, .. }
}

test "a unit is limited by its characters, and a replacement by its bytes" {
  expect rule_for(:int, `{"unit":"€€€€€€€€"}`).unit == "€€€€€€€€"
  longest = "é".repeat(50)
  expect rule_for(:text, `{"replace":{"a":"` + longest + `"}}`).replacement("a") == longest
  expect rule_for(:text, `{"replace":{"a":"` + longest + ` "}}`) fails Refusal { code: :rule, .. }
}

test "a default is limited by its bytes, and then trimmed" {
  longest = "é".repeat(50)
  expect rule_for(:text, `{"default":"` + longest + `"}`).default == longest
  expect rule_for(:text, `{"default":"` + longest + ` "}`) fails Refusal { code: :rule, .. }
  expect rule_for(:text, `{"default":" GB\u00a0"}`).default == "GB"
}

test "each part fits only its own types" {
  column_type = each(ColumnType.text, :caseless, :int, :decimal, :bool, :date, :ref("orders"))
  (text, fits) = each(
    (`{"replace":{"a":null}}`, true),
    (`{"default":"a"}`, true),
    (`{"order":"mdy"}`, column_type == :date),
    (`{"point":"."}`, column_type == :int or column_type == :decimal),
    (`{"unit":"$"}`, column_type == :int or column_type == :decimal),
  )
  if fits {
    expect rule_for(column_type, text) != Rule {}
  } else {
    expect rule_for(column_type, text) fails Refusal { code: :rule, .. }
  }
}

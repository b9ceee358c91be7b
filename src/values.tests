test "a decimal keeps every digit that matters" {
  expect read_decimal("+007.50") == :decimal("7.5")
  expect read_decimal("-.50") == :decimal("-0.5")
  expect read_decimal("100.") == :decimal("100")
  expect read_decimal("-0.00") == :decimal("0")

  long = "123456789012345678901234567890.000000000000000000001"
  expect read_decimal(long) == :decimal(long)
}

test "a number that's malformed or ambiguous isn't guessed at" {
  text = each("", ".", "-", "+-1", "-+1", "1,234", "1.2.3", "1e3", "1 2", "$5", "١")
  expect read_decimal(text) is none
  expect read_int(text) is none
}

test "every spelling of a whole number is the same value" (number: Int) {
  sign = if number < 0 { "-" } else { "+" }
  digits = "{number}".replace("-", "")
  for text in ["{number}", "{number}.00", "{sign}00{digits}"] {
    expect read_int(text) == :int(number)
    expect read_decimal(text) == :decimal("{number}")
  }
}

test "an int is never rounded or wrapped" {
  expect read_int(each("1.5", "9223372036854775808", "-9223372036854775809")) is none
}

test "yes and no have several spellings" {
  expect read_bool(each("TRUE", "t", "Yes", "y", "1")) == :bool(true)
  expect read_bool(each("false", "F", "NO", "n", "0")) == :bool(false)
  expect read_bool(each("2", "maybe")) is none
}

test "caseless text is folded, and keeps its accents" {
  expect read_caseless(each("Straße", "STRASSE")) == :text("strasse")
  expect read_caseless(each("É", "e\u{301}")) == read_caseless("é")
  expect read_caseless("é") != read_caseless("e")
}

test "a date has to exist, and have its year first" {
  expect read_date(each("2024-02-09", "2024/2/9", "2024-2-09"))?.json() == `"2024-02-09"`
  expect read_date(each("2023-02-29", "03/04/2026", "24-02-09", "2024-02/09", "2024--1")) is none
}

test "keys of several parts don't run together" {
  expect RecordId("t", [:int(1)]).key == "1"
  expect RecordId("t", [:int(1), :text("a")]).key == `[1,"a"]`
  expect RecordId("t", [:text(`a","b`), :text("c")]) != RecordId("t", [:text("a"), :text(`b","c`)])
}

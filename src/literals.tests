fn value_text(value: Value) -> Text {
  var out = List<u8>()
  put_value(edit out, value)
  out.into_text() else panic("a value was spelled in something other than UTF-8")
}

fn name_text(name: [u8]) -> Text {
  var out = List<u8>()
  put_name(edit out, name)
  out.into_text() else panic("a name was spelled in something other than UTF-8")
}

test "values" {
  expect value_text(:null) == "null"
  expect value_text(:text([])) == "''"
  expect value_text(:text("null".bytes)) == "'null'"
  expect value_text(:binary([])) == "x''"
  expect value_text(:binary([0, 255])) == "x'00ff'"
  expect value_text(:text("it's \"é\"\\\r\n\t".bytes)) == `'it\'s "é"\\\r\n\t'`
  expect value_text(:text([0x1b, 0xff, 0xe2, 0x80, 0xae, 0xc3])) == `'\x1b\xff\xe2\x80\xae\xc3'`
}

test "names" {
  expect name_text("Order_2") == "Order_2"
  expect name_text("") == `""`
  expect name_text(`a.b="it's"`) == `"a.b=\"it's\""`
}

test "any value is safe to print" (value: Value) {
  expect not value_text(value).char_list().any(char => char.is_unsafe_to_print())
}

test "positions and times" {
  expect lsn_text(0) == "0/0"
  expect lsn_text(0x1a_006b_3748) == "1A/6B3748"
  expect time_text(0) == "2000-01-01T00:00:00.000000Z"
  expect time_text(-1) == "1999-12-31T23:59:59.999999Z"
  expect time_text(852_638_400_000_001) == "2027-01-07T12:00:00.000001Z"
  expect time_text(Int.max_value()) == "9223372036854775807"
}

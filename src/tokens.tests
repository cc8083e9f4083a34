import ./protocol { Value }

// Reads one token, which has to be the whole text.
fn read_all<T: Owned>(text: Str, read: fn(edit Scanner) -> T fails scan.ParseError) -> T {
  var line = scan.new(text)
  token = read(edit line)
  line.expect_end()
  token
}

fn cell(text: Str) -> Cell { read_all(text, read_cell) }

test "a printed value reads back, so no two look alike" (value: Value) {
  var out = List<u8>()
  literals.put_value(edit out, value)
  expect cell(out.utf8_lossy()) == :sent(value)
}

test "every byte reads back" {
  value = Value.text(List.filled_by(256, byte => u8(byte)) + "é€".bytes)
  var out = List<u8>()
  literals.put_value(edit out, value)
  expect cell(out.utf8_lossy()) == :sent(value)
}

test "a printed name reads back" (name: Name) {
  var out = List<u8>()
  literals.put_name(edit out, name)
  expect read_all(out.utf8_lossy(), read_name) == name
}

test "a printed position and time read back" (lsn: Lsn, seconds: i32, micros: u16) {
  expect read_all(literals.lsn_text(lsn), read_lsn) == lsn
  time = Int(seconds) * 1_000_000 + micros
  expect read_all(literals.time_text(time), read_time) == time
}

test "short ways to write a value" {
  expect cell("unchanged") == :unchanged
  expect cell("-1.50") == :sent(:text("-1.50".bytes))
  expect cell("'ab' * 3") == :sent(:text("ababab".bytes))
  expect cell("'' * 4294967295") == :sent(:text([]))
  expect cell("x'0A' * 2") == :sent(:binary([10, 10]))
}

test "mistakes are refused" {
  wrong =
    each("", "nul", "1-2", "'a", `'\q'`, `'\x1'`, "x'0'", "x'00", "'a' * -1", "'ab' * 1073741824")
  expect cell(wrong) fails scan.ParseError { .. }
}

test "names, positions and times that the protocol can't carry are refused" {
  expect read_all(`"\x00"`, read_name) fails scan.ParseError { .. }
  expect read_all("100000000/0", read_lsn) fails scan.ParseError { .. }
  expect read_all("2027-01-07T12:00:00.0000001Z", read_time) fails scan.ParseError { .. }
  expect read_all("4294967296", read_u32) fails scan.ParseError { .. }
}

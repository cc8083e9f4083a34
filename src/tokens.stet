// Reads a script's values, names and numbers. What `decode` prints can be read back here.
import codec
import scan { Scanner }
import time { Timestamp }
import ./literals { word_bytes }
import ./protocol { Cell, Lsn, Name, Payload }

const number_bytes = ascii_set("0123456789.-")
const lsn_bytes = ascii_set("0123456789abcdefABCDEF/")
const time_bytes = ascii_set("0123456789.-+:TZ")

pub fn eat_keyword(edit line: Scanner, keyword: Str) -> Bool {
  line.eat_keyword(keyword, word_bytes)
}

pub fn expect_keyword(edit line: Scanner, keyword: Str) {
  if not eat_keyword(edit line, keyword) { fail line.error("expected {keyword}") }
}

// Reads the bytes that are in the set, and has `parse` make sense of them.
pub fn read_word<T: Owned>(
  edit line: Scanner,
  set: AsciiSet,
  expected: Str,
  parse: fn(Str) -> T?,
) -> T {
  _ = line.skip_to_token()
  start = line.offset()
  parse(line.eat_while(set)) else fail line.error_at(start, "expected {expected}")
}

pub fn read_u32(edit line: Scanner) -> u32 {
  read_word(
    edit line,
    word_bytes,
    "a number from 0 to 4294967295",
    word => u32.of(try word.to_u64()),
  )
}

pub fn read_i32(edit line: Scanner) -> i32 {
  read_word(edit line, number_bytes, "a 32-bit number", word => i32.of(try word.to_int()))
}

pub fn read_lsn(edit line: Scanner) -> Lsn {
  read_word(edit line, lsn_bytes, "a position such as 0/16B3748", word => {
    (high, low) = word.cut('/')
    (u64(try hex_u32(high)) << 32) | u64(try hex_u32(try low))
  })
}

fn hex_u32(digits: Str) -> u32? { u32.of(try digits.parse_digits(16)) }

// Returns microseconds since the start of 2000.
pub fn read_time(edit line: Scanner) -> Int {
  read_word(edit line, time_bytes, "a time such as 2027-01-07T12:00:00.000001Z", word => {
    (seconds, nanos) = (Timestamp.parse(word) catch _ { return none }).to_parts()
    if nanos % 1000 != 0 { return none }
    (seconds - literals.unix_seconds_at_2000) * literals.micros_per_second + nanos / 1000
  })
}

pub fn read_name(edit line: Scanner) -> Name {
  if line.eat_token("\"") {
    return Name.of(read_quoted(edit line, '"'))
      else fail line.error("a name can't have a zero byte")
  }

  read_word(edit line, word_bytes, "a name", word => if word.is_empty() {
    none
  } else {
    Name.of(copy word.bytes)
  })
}

pub fn read_cell(edit line: Scanner) -> Cell {
  if eat_keyword(edit line, "unchanged") { return :unchanged }
  if eat_keyword(edit line, "null") { return :sent(:null) }
  if line.eat_token("'") {
    text = read_quoted(edit line, '\'')
    return :sent(:text(read_repeated(edit line, text)))
  }

  if line.eat_token("x'") {
    bytes =
      codec.from_hex(line.eat_until('\'')) else fail line.error("expected pairs of hex digits")
    line.expect_token("'")
    return :sent(:binary(read_repeated(edit line, bytes)))
  }

  // The server sends a number as text, so it's only checked, and keeps its spelling.
  read_word(edit line, number_bytes, "a value", word => {
    _ = try word.to_float()
    Cell.sent(:text(try Payload.of(copy word.bytes)))
  })
}

// Reads the `* 1000` that may follow a value to make a large one.
fn read_repeated(edit line: Scanner, bytes: [u8]) -> Payload {
  times = if line.eat_token("*") { Int(read_u32(edit line)) } else { 1 }
  if i128(bytes.size) * times > protocol.max_value_bytes {
    fail line.error("a value can't have more than {protocol.max_value_bytes} bytes")
  }

  if bytes.is_empty() { return [] }
  var payload = List<u8>()
  for done in 0..times {
    invariant payload.size == done * bytes.size

    payload.extend(bytes)
  }

  payload
}

// Reads what follows an opening quote.
fn read_quoted(edit line: Scanner, quote: Ascii) -> List<u8> {
  var bytes = List<u8>()
  loop {
    char = line.next() else fail line.error("the closing quote is missing")
    if char == Char(quote) { return bytes }
    if char == '\\' { bytes.push(read_escape(edit line)) } else { bytes.extend("{char}") }
  }
}

fn read_escape(edit line: Scanner) -> u8 {
  start = line.offset()
  byte: u8? = match line.next() {
    some('n') => '\n'
    some('r') => '\r'
    some('t') => '\t'
    some('\\') => '\\'
    some('\'') => '\''
    some('"') => '"'
    some('x') => read_hex_byte(edit line)
    else => none
  }

  byte else fail line.error_at(start, `expected n, r, t, \, a quote, or x and two hex digits`)
}

fn read_hex_byte(edit line: Scanner) -> u8? {
  high = try (try line.next()).to_digit(16)
  low = try (try line.next()).to_digit(16)
  u8(high * 16 + low)
}

// How values, names, positions and times are spelled in text.
import codec
import time { Timestamp }
import ./protocol { Lsn, Value }

// The bytes of a name that needs no quotes.
pub const word_bytes = ascii_set_where(c => c.is_letter() or c.is_digit() or c == '_')

const plain_bytes = ascii_set_where(c => c is ' '..='~' and c is not '\\' | '\'' | '"')

// Reads the character or the escape that some quoted text starts with, as a person would from
// README.md. Returns its byte and its length, or none for a bare quote or line feed.
spec fn first_byte(text: [u8], quote: u8) -> (u8, Int)? {
  claim if result is some((_, length)) { 1 <= length <= text.size }

  first = try text.first()
  if first == quote or first == '\n' { return none }
  if first != '\\' { return (first, 1) }
  match try text.get(1) {
    'n' => ('\n', 2)
    'r' => ('\r', 2)
    't' => ('\t', 2)
    '\\' | '\'' | '"' => (text[1], 2)
    'x' if text.size >= 4 => (try (try codec.hex_decoded(text[2..4])).first(), 4)
    else => none
  }
}

spec fn unescaped(text: [u8], quote: u8) -> [u8]? {
  if text.is_empty() { return [] }
  (byte, length) = try first_byte(text, quote)
  [byte] + try unescaped(text[length..], quote)
}

// What's between an opening and a closing byte, if the text has them.
pub spec fn inside(text: [u8], opening: [u8], closing: u8) -> [u8]? {
  if text.size <= opening.size
      or text[..opening.size] != opening
      or text[text.size - 1] != closing {
    return none
  }

  text[opening.size..text.size - 1]
}

spec fn unquoted(text: [u8], quote: u8) -> [u8]? {
  unescaped(try inside(text, [quote], quote), quote)
}

// Whether a text reads back as this value. It can't also read back as another.
pub spec fn spells(text: [u8], value: Value) -> Bool {
  match value {
    :null => text == "null".bytes
    :text(payload) => unquoted(text, '\'') == payload
    :binary(payload) =>
      inside(text, "x'".bytes, '\'') is some(digits) and codec.hex_decoded(digits) == payload
  }
}

pub proof fn values_never_look_alike(text: [u8], one: Value, other: Value) {
  claim if spells(text, one) and spells(text, other) { one == other }
}

proof fn unescapes_in_parts(front: [u8], back: [u8], quote: u8) {
  claim if unescaped(front, quote) is some(start) and unescaped(back, quote) is some(rest) {
    unescaped(front + back, quote) == start + rest
  }

  if first_byte(front, quote) is some((_, length)) {
    unescapes_in_parts(front[length..], back, quote)
  }
}

proof fn plain_text_is_itself(text: [u8], quote: u8) {
  claim if every byte in text { byte != quote and byte is not '\\' | '\n' } {
    unescaped(text, quote) == text
  }
}

pub fn put_value(edit out: List<u8>, value: Value) {
  claim (old out).is_prefix_of(out) and spells(out[(old out).size..], value)

  match value {
    :null => out.extend("null")
    :text(payload) => put_quoted(edit out, payload, '\'')
    :binary(payload) => out.extend("x'{codec.hex(payload)}'")
  }
}

pub fn put_name(edit out: List<u8>, name: [u8]) {
  is_word = name.size > 0 and name.skip(0, word_bytes) == name.size
  if is_word { out.extend(name) } else { put_quoted(edit out, name, '"') }
}

// Whatever the bytes are, this writes one line of UTF-8 that's safe to send to a terminal.
fn put_quoted(edit out: List<u8>, bytes: [u8], quote: u8) {
  proved require quote is '\'' | '"'
  claim (old out).is_prefix_of(out) and unquoted(out[(old out).size..], quote) == bytes

  out.push(quote)
  spec start = out.size
  var at = 0
  loop {
    invariant (old out + [quote]).is_prefix_of(out)
      and unescaped(out[start..], quote) == bytes[..at]

    plain_end = bytes.skip(at, plain_bytes)
    spec earlier = out[start..]
    out.extend(bytes[at..plain_end])
    prove out[start..] == earlier + bytes[at..plain_end]
    prove unescaped(out[start..], quote) == bytes[..plain_end] by {
      plain_text_is_itself(bytes[at..plain_end], quote)
      unescapes_in_parts(earlier, bytes[at..plain_end], quote)
    }

    if plain_end == bytes.size { break }
    spec plain = copy out
    at = plain_end + put_special(edit out, bytes[plain_end..], quote)
    proof unescapes_in_parts(plain[start..], out[plain.size..], quote)
  }

  out.push(quote)
}

// Writes the first character or stray byte of `rest`, and returns how many bytes it had.
fn put_special(edit out: List<u8>, rest: [u8], quote: u8) -> Size {
  require rest.size > 0
  proved require quote is '\'' | '"'
  claim 1 <= result <= rest.size
  claim (old out).is_prefix_of(out) and unescaped(out[(old out).size..], quote) == rest[..result]

  match rest[0] {
    '\n' => out.extend(`\n`)
    '\r' => out.extend(`\r`)
    '\t' => out.extend(`\t`)
    byte if byte == quote or byte == '\\' => out.extend(['\\', byte])
    else => {
      if rest.decode_char(0) is some((char, size)) and not char.is_unsafe_to_print() {
        out.extend(rest[..size])
        return size
      }

      out.extend("\\x{codec.hex(rest[..1])}")
    }
  }

  1
}

// Spells a position as the server does, as in 1/6B3748.
pub fn lsn_text(lsn: Lsn) -> Text {
  "{Int(lsn >> 32).hex(1)}/{Int(lsn & 0xffff_ffff).hex(1)}".upper_ascii()
}

pub const micros_per_second = 1_000_000
pub const unix_seconds_at_2000 = 946_684_800

// Spells a commit's time in RFC 3339, or as its plain count if it's outside the years 0 to 9999.
pub fn time_text(micros: Int) -> Text {
  seconds = micros.floor_div(micros_per_second) + unix_seconds_at_2000
  nanos = micros.floor_mod(micros_per_second) * 1000
  timestamp = Timestamp.from_stand_in((seconds, nanos)) else return "{micros}"
  timestamp.format_fixed(6)
}

// How values, names, positions and times are spelled in text.
import codec
import time { Timestamp }
import ./protocol { Lsn, Value }

// The bytes of a name that needs no quotes.
pub const word_bytes = ascii_set_where(c => c.is_letter() or c.is_digit() or c == '_')

const plain_bytes = ascii_set_where(c => c is ' '..='~' and c is not '\\' | '\'' | '"')

pub fn put_value(edit out: List<u8>, value: Value) {
  match value {
    :null => out.extend("null")
    :text(payload) => put_quoted(edit out, payload, '\'')
    :binary(payload) => out.extend("x'{codec.hex(payload)}'")
  }
}

pub fn put_name(edit out: List<u8>, name: [u8]) {
  is_word = name.size > 0 and name.skip(0, word_bytes) == name.size
  if is_word { out.extend(name) } else { put_quoted(edit out, name, '"') }
}

// Whatever the bytes are, this writes one line of UTF-8 that's safe to send to a terminal.
fn put_quoted(edit out: List<u8>, bytes: [u8], quote: u8) {
  out.push(quote)
  var at = 0
  loop {
    plain_end = bytes.skip(at, plain_bytes)
    out.extend(bytes[at..plain_end])
    if plain_end == bytes.size { break }
    at = plain_end + put_special(edit out, bytes[plain_end..], quote)
  }

  out.push(quote)
}

// Writes the first character or stray byte of `rest`, and returns how many bytes it had.
fn put_special(edit out: List<u8>, rest: [u8], quote: u8) -> Size {
  require rest.size > 0

  match rest[0] {
    '\n' => out.extend(`\n`)
    '\r' => out.extend(`\r`)
    '\t' => out.extend(`\t`)
    byte if byte == quote or byte == '\\' => out.extend(['\\', byte])
    else => {
      if rest.decode_char(0) is some((char, size)) and not char.is_unsafe_to_print() {
        out.extend(rest[..size])
        return size
      }

      out.extend("\\x{codec.hex(rest[..1])}")
    }
  }

  1
}

// Spells a position as the server does, as in 1/6B3748.
pub fn lsn_text(lsn: Lsn) -> Text {
  "{Int(lsn >> 32).hex(1)}/{Int(lsn & 0xffff_ffff).hex(1)}".upper_ascii()
}

pub const micros_per_second = 1_000_000
pub const unix_seconds_at_2000 = 946_684_800

// Spells a commit's time in RFC 3339, or as its plain count if it's outside the years 0 to 9999.
pub fn time_text(micros: Int) -> Text {
  seconds = micros.floor_div(micros_per_second) + unix_seconds_at_2000
  nanos = micros.floor_mod(micros_per_second) * 1000
  timestamp = Timestamp.from_stand_in((seconds, nanos)) else return "{micros}"
  timestamp.format_fixed(6)
}

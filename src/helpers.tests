import ./builder { Builder }
import ./protocol { Message }
import ./script
import ./writer

// Takes a script that may have semicolons between its lines.
pub fn messages_of(text: Str) -> List<Message> {
  var builder = Builder()
  statements = text.replace(";", "\n").lines().filter_map(script.parse_line)
  statements.flat_map(statement => builder.messages_for(statement))
}

pub fn stream_of(messages: [Message]) -> List<u8> {
  var stream = List<u8>()
  for message in messages { writer.put_message(edit stream, message) }
  stream
}

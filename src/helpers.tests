import ./builder { Builder }
import ./protocol { Message }
import ./script

// Takes a script that may have semicolons between its lines.
pub fn messages_of(text: Str) -> List<Message> {
  var builder = Builder()
  statements = text.replace(";", "\n").lines().filter_map(script.parse_line)
  statements.flat_map(statement => builder.messages_for(statement))
}

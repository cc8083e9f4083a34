import io
import system { FakeDisk }
import ./reader { Reader }

with Fs, Disk, FileInfo, FileControl = FakeDisk.new()

test "content reads back, in a block or outside one" (content: Content, owner: Xid?) {
  message: Message = :content(owner, content)
  expect_reads_back(
    if owner is none { [message] } else { [:stream_start(1, true), message, :stream_stop] }
  )
}

test "the other messages read back" (xid: Xid, savepoint: Xid, commit: Commit, is_first: Bool) {
  expect_reads_back([
    :begin(xid, commit),
    :commit(commit),
    :stream_start(xid, is_first),
    :stream_stop,
    :stream_abort(xid, savepoint),
    :stream_commit(xid, commit),
  ])
}

test "a value that's larger than the reader's buffer reads back" {
  large = List.filled_by(200_000, at => u8(at % 251))
  expect_reads_back([:content(none, :row(1, :insert([:sent(:binary(large)), :unchanged])))])
}

fn expect_reads_back(messages: [Message]) {
  var stream = List<u8>()
  for message in messages { put_message(edit stream, message) }
  Fs.files["stream"] = stream
  var input = Reader(io.reader("stream"))
  for message in messages { expect input.next() == message }
  expect input.next() is none
}

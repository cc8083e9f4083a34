// All that `decode` knows, and the bytes of the file that carries it from one run to the next.
import bytes { Bytes }
import crc
import ./protocol { Layout }
import ./resume { Mode, Resumer }
import ./saved { Numbering }
import ./timeline { Timeline }

pub data State { resumer: Resumer, timeline: Timeline }

// A file has the header, then this, and then a checksum of both. The timeline is saved as `rows`.
data Contents { layouts: List<Frozen<Layout>>, resumer: saved.Resumer, rows: saved.Timeline }
Contents is Bytes { is_saved = true }

const header = "txstream state\n"
const checksum_size = 8

pub fn State.new(mode: Mode) -> State { State { resumer: Resumer(mode), timeline: Timeline() } }

pub fn State.into_file(take self) -> List<u8> {
  var numbering = Numbering()
  resumer = (take @resumer).into_saved(edit numbering)
  timeline = (take @timeline).into_saved(edit numbering)
  var file = copy header.bytes
  bytes.encode_to(Contents { layouts: numbering.layouts(), resumer, rows: timeline }, edit file)
  file.put_be64(crc.crc64(0, file))
  file
}

// Returns none if the file is damaged, or isn't a state.
pub fn State.from_file(file: [u8]) -> State? {
  checked = try file.slice(0, file.size - checksum_size)
  body = try checked.strip_prefix(header)
  if file.be64(checked.size) != crc.crc64(0, checked) { return none }
  Contents { layouts, resumer, rows: timeline } = try bytes.try_decode<Contents>(body)
  State {
    resumer: try Resumer.restore(resumer, layouts),
    timeline: try Timeline.restore(timeline, layouts),
  }
}

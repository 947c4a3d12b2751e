// Reads an mbox file, and gives each message along with the bytes that held it.
import system
import extra/mbox

// `stored` has what the reader takes out of `message`: its From line, the quoting of other From
// lines, and any empty line after it. Those show whether it was cut short.
pub data Entry { message: read mbox.Message, stored: [u8], is_last: Bool }

// Returns the message that the start of an entry holds. One that's cut in its From line is empty.
pub fn unpack(stored: [u8]) -> List<u8> {
  messages = mbox.parse(stored) catch mbox.FormatError(_) { return [] }
  messages.first()?.bytes else []
}

// `source` gives the file a chunk at a time.
pub fn each_entry<E>(source: fn() -> List<u8>? fails E, handle: fn(Entry)) {
  var reader = mbox.Reader.new(), backlog = Backlog {}
  reader.max_message_bytes = system.no_limit
  while reader.next(() => backlog.keep(try source())) is some(message) {
    end = reader.offset() - backlog.dropped
    stored = backlog.bytes[backlog.used..end].trim_start()

    // The reader has to see the next From line, if there is one, to know where a message ends.
    handle(Entry { message, stored, is_last: end == backlog.bytes.size })
    backlog.used = end
  }
}

// The input that has been read, less its first `dropped` bytes. The next `used` can be dropped too.
type Backlog { bytes: List<u8> = [], dropped: Int = 0, used: Int = 0 }

fn Backlog.keep(edit self, take chunk: List<u8>) -> List<u8> {
  @bytes.remove_range(0, @used)
  @dropped += replace(edit @used, 0)
  @bytes.extend(chunk)
  chunk
}

// Decides which of a message's parts may hold a log.
import extra/mime
import ./sensor_log

// Returns a message's attachments in order, including any that its headers pass off as text. A part
// with no content type counts as text in MIME, whatever it holds.
pub fn find(message: mime.Part) -> List<mime.Part> {
  var found = message.attachments()
  labeled = Set.of(found.map(part => part.start))
  for part in leaves(message) {
    if not labeled.has(part.start) and not is_text(part) { found.push(part) }
  }

  found.sort_by_int(part => part.start)
  found
}

// `Part.body_parts` won't do here, since it keeps just one version from a multipart/alternative.
// The parser limits the depth.
fn leaves(part: mime.Part) -> List<mime.Part> {
  if part.is_multipart { part.parts.flat_map(inner => leaves(inner)) } else { [part] }
}

// The control characters that text doesn't use. Every log has one, as its version.
const binary_bytes = ascii_set_where(byte => byte < ' ' and byte is not '\t'..='\r' | 0x1b)

fn is_text(part: mime.Part) -> Bool {
  if part.headers.transfer_encoding() is :unknown { return false }

  // A charset such as UTF-16 can make any bytes look like text.
  if sensor_log.has_signature(part.decoded_body_lossy()) { return false }
  part.text_lossy().find_in(binary_bytes) is none
}

// How a log's signature looks as it is, in quoted-printable and in Base64, and then in uuencode.
// The last character of an encoded one has two bits of the next byte too.
const mime_signatures: List<Text> = [
  "SLOG\u{1}",
  "SLOG=01",
  "U0xPRwE",
  "U0xPRwF",
  "U0xPRwG",
  "U0xPRwH",
]

const uuencoded_signatures: List<Text> = ["4TQ/1P$", "4TQ/1P%", "4TQ/1P&", "4TQ/1P'"]

// Whether a log begins somewhere in `message` that decoding its attachments, `found`, won't reach.
// That happens if it's pasted into text, or if a boundary, a header or a From line is damaged.
pub fn has_stray_log(message: mime.Part, found: [mime.Part]) -> Bool {
  if around(message, found).any(bytes => shows_log(bytes)) { return true }

  // Decoding uuencode skips whatever is outside its begin and end lines.
  uuencoded = found.filter(part => part.headers.transfer_encoding() is :uuencode)
  if uuencoded.any(part => contains_any(part.body, mime_signatures)) { return true }

  starts = Set.of(found.map(part => part.start))
  leaves(message).any(part => {
    is_encoded = part.headers.transfer_encoding() is not :identity
    is_encoded and not starts.has(part.start) and shows_log(part.text_lossy())
  })
}

// Returns the pieces of a message's body that are outside the bodies of `parts`, which are in
// order.
fn around(message: mime.Part, parts: [mime.Part]) -> List<[u8]> {
  var pieces = List<[u8]>(), position = 0
  for part in parts {
    start = part.body_start - message.body_start
    if position < start { pieces.push(message.body[position..start]) }
    position = max(position, part.end - message.body_start)
  }

  pieces.push(message.body[position..])
  pieces
}

// Whether a log begins somewhere in `bytes`, in any encoding.
pub fn shows_log(bytes: [u8]) -> Bool {
  contains_any(bytes, mime_signatures) or contains_any(bytes, uuencoded_signatures)
}

fn contains_any(bytes: [u8], texts: [Text]) -> Bool { texts.any(text => bytes.contains(text)) }

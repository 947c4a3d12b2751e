// Decides which of a message's parts may hold a log.
import extra/mime
import ./sensor_log

// Returns a message's attachments in order, including any that its headers pass off as text. A part
// with no content type counts as text in MIME, whatever it holds.
pub fn find(message: mime.Part) -> List<mime.Part> {
  var found = message.attachments()
  labeled = Set.of(found.map(part => part.start))
  for part in leaves(message) {
    if not labeled.has(part.start) and not is_text(part) { found.push(part) }
  }

  found.sort_by_int(part => part.start)
  found
}

// `Part.body_parts` won't do here, since it keeps just one version from a multipart/alternative.
fn leaves(part: mime.Part) -> List<mime.Part> {
  max_depth 200  // The parser stops sooner.

  if part.is_multipart { part.parts.flat_map(inner => leaves(inner)) } else { [part] }
}

// The control characters that text doesn't use. Every log has one, as its version.
const binary_bytes = ascii_set_where(byte => byte < ' ' and byte is not '\t'..='\r' | 0x1b)

fn is_text(part: mime.Part) -> Bool {
  if part.headers.transfer_encoding() is :unknown { return false }

  // A charset such as UTF-16 can make any bytes look like text.
  if sensor_log.has_signature(part.decoded_body_lossy()) { return false }
  part.text_lossy().find_in(binary_bytes) is none
}

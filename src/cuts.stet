// Notices mail that's cut short in ways that the MIME parser lets pass.
import extra/mime
import ./mail_file { Entry }

// Whether the entry stops in mid-line or in its header. Nothing else would show a cut in a From
// line or a header, since a message needn't have a body. This goes by the stored bytes, because
// the reader takes away the last empty line, which is all that ends such a message's header.
pub fn entry_stops_early(entry: Entry) -> Bool {
  if ends_with_empty_line(entry.stored) { return false }
  bytes = entry.message.bytes
  not entry.stored.ends_with("\n") or mime.Headers.parse(bytes).raw.size == bytes.size
}

// Whether the forward is blank, or lacks the empty line that ends a header. Unlike an entry, it
// keeps that line, and it may well end in mid-line, as its last line ending is the next boundary's.
pub fn forward_stops_in_header(forward: mime.Part) -> Bool {
  forward.body.trim().is_empty() and not ends_with_empty_line(forward.headers.raw)
}

fn ends_with_empty_line(bytes: [u8]) -> Bool {
  bytes.ends_with("\n\n") or bytes.ends_with("\n\r\n")
}

// Whether a forward or a group of parts in `message` stops early, at any depth. The parser only
// minds if the outermost message does.
pub fn has_cut_part(message: mime.Part) -> Bool {
  message.parts.any(part => {
    is_forward = not message.is_multipart
    is_forward and forward_stops_in_header(part) or is_unclosed(part) or has_cut_part(part)
  })
}

// With no closing boundary, a group's last part runs to its very end, or it has no parts yet.
pub fn is_unclosed(group: mime.Part) -> Bool {
  group.is_multipart and (group.parts.last()?.end else group.end) >= group.end
}

// A cut in a boundary leaves its start in the part before it, where it would spoil a whole log.
pub fn drop_cut_boundaries(edit message: mime.Part) {
  for edit part in message.parts { drop_cut_boundaries(edit part) }
  if not is_unclosed(message) { return }

  edit last = message.parts.last() else return
  (before, last_line) = last.body.trim_end().cut_last('\n')
  if last.parts.is_empty() and last_line is some(line) and line.starts_with("-") {
    last.body = before.strip_suffix("\r") else before
  }
}

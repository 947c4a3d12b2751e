// Guesses where a message has run into the next one, which the mailbox's reader then takes for more
// of it. That happens if it's cut in mid-line, if the next From line has an unknown form, or if a
// wrong Content-Length covers that line. malformed.stet acts on the guess.
import extra/mbox
import extra/mime
import ./cuts

// Returns a message's own bytes, and those from the next message's From line on, if it has any.
// The message may begin with a From line of its own.
pub fn split(message: [u8], limits: mime.Limits) -> ([u8], [u8]) {
  found = from_lines(message).filter(line => line.start > 0 and line.begins_message())
  if found.is_empty() { return (message, []) }

  // The reader only passes over a usual From line if Content-Length says to. If the message's parts
  // close after that line, Content-Length was right.
  closed_at = end_of_parts(mime.parse(message, limits).0)
  next = found.first_where(line => {
    line.start >= closed_at or not (line.before.is_empty() and is_dated(line.text))
  })

  end = next?.start else message.size
  (message[..end], message[end..])
}

// `text` runs from "From ", at `start`, to the end of its line. `before` is the rest of that line,
// and `after` is all the later lines.
data FromLine { start: Size, before: [u8], text: [u8], after: [u8] }

// Returns the last "From " of each whole line that has one.
fn from_lines(message: [u8]) -> List<FromLine> {
  var found = List<FromLine>(), position = 0
  while message[position..].find_bytes("From ") is some(offset) {
    var start = position + offset
    (line, some(after)) = message[start..].cut('\n') else break
    end = start + line.size
    while message[start + 1..end].find_bytes("From ") is some(skipped) { start += skipped + 1 }

    (earlier, in_line) = message[..start].cut_last('\n')
    found.push(FromLine { start, before: in_line else earlier, text: message[start..end], after })
    position = end + 1
  }

  found
}

fn FromLine.begins_message(self) -> Bool {
  is_quoted = @before.has('>') and @before.all(byte => byte is '>' | ' ' | '\t')
  if is_quoted or not is_field(@after) { return false }
  is_dated(@text) or @before.is_empty() and has_mail_field(@after)
}

const weekdays: List<Text> = ["Mon", "Tue", "Wed", "Thu", "Fri", "Sat", "Sun"]

// Whether the line is like "From monitor@site Thu Jan  7 08:00:00 2027". The mailbox's reader takes
// other forms too, but a subject could end in those.
fn is_dated(from_line: [u8]) -> Bool {
  day = from_line.words().get(2) else return false
  if not weekdays.any(name => name.bytes == day) { return false }
  _ = mbox.parse(concat([from_line, "\n"])) catch mbox.FormatError(_) { return false }
  true
}

const name_bytes = ascii_set_where(byte => byte.is_letter() or byte.is_digit() or byte == '-')

// Whether `text` begins as a header's line does.
fn is_field(text: [u8]) -> Bool {
  colon = text.skip(0, name_bytes)
  colon > 0 and text.get(colon) == ':'
}

// Whether `text` begins with a header that has a field that prose wouldn't.
fn has_mail_field(text: [u8]) -> Bool {
  for line in text.split('\n') {
    if line is [' ' | '\t', ..] { continue }
    if not is_field(line) { break }
    name = line.cut(':').0.lower_ascii()
    if name == "message-id".bytes or name.starts_with("content-") { return true }
  }

  false
}

// Returns where the last of a message's parts ends, if a closing boundary follows it, or else 0.
fn end_of_parts(message: mime.Part) -> Size {
  last = message.parts.last() else return 0
  if not message.is_multipart { return end_of_parts(last) }
  if cuts.is_unclosed(message) { 0 } else { last.end }
}

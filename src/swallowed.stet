// Guesses where a message has run into the next one, which the mailbox's reader then takes for more
// of it. That happens if it's cut in mid-line. README.md gives the rule and its limits.
import extra/mbox

// Returns a message's own bytes, and those from the next message's From line on, if it has any.
// The message may begin with a From line of its own.
pub fn split(message: [u8]) -> ([u8], [u8]) {
  var position = 0
  while message[position..].find_bytes("From ") is some(offset) {
    start = message[..position + offset].find_last('\n').map(at => at + 1) else 0
    (line, following) = message[start..].cut('\n')
    rest = following else break
    at = start + last_from(line)
    if at > 0 and begins_message(message[start..at], line[at - start..], rest) {
      return (message[..at], message[at..])
    }

    position = message.size - rest.size
  }

  (message, [])
}

fn last_from(line: [u8]) -> Size {
  var at = 0
  while line[at + 1..].find_bytes("From ") is some(offset) { at += offset + 1 }
  at
}

// `before` is what's on the line before `from_line`, and `rest` is the lines after it.
fn begins_message(before: [u8], from_line: [u8], rest: [u8]) -> Bool {
  is_quoted = before.has('>') and before.all(byte => byte is '>' | ' ' | '\t')
  not before.is_empty() and not is_quoted and is_field(rest.cut('\n').0) and is_dated(from_line)
}

const weekdays: List<Text> = ["Mon", "Tue", "Wed", "Thu", "Fri", "Sat", "Sun"]

// Whether the line is like "From monitor@site Thu Jan  7 08:00:00 2027". The mailbox's reader takes
// other forms too, but a subject could end in those.
fn is_dated(from_line: [u8]) -> Bool {
  day = from_line.words().get(2) else return false
  if not weekdays.any(name => name.bytes == day) { return false }
  _ = mbox.parse(concat([from_line, "\n"])) catch mbox.FormatError(_) { return false }
  true
}

const name_bytes = ascii_set_where(byte => byte.is_letter() or byte.is_digit() or byte == '-')

fn is_field(line: [u8]) -> Bool {
  colon = line.skip(0, name_bytes)
  colon > 0 and line.get(colon) == ':'
}

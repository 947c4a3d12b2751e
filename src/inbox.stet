// Finds and decodes the logs in a mailbox's messages, and keeps track of what couldn't be used.
import printf
import system
import extra/mbox
import extra/mime
import ./attachments
import ./sensor_log { SensorLog }

// A decoded log. `source` names its attachment and its message.
pub data Upload { source: Text, log: SensorLog }

// Something that gave no readings. All of its text is safe to print.
pub type Skipped =
  | undecodable(source: Text, reason: Text)
  | malformed(message: Text, reason: Text)
  | no_attachment(message: Text)
  | cut_short

// Whether readings may have been lost, as opposed to there being none.
pub fn Skipped.is_damage(self) -> Bool {
  match self {
    :undecodable(_, _) | :malformed(_, _) | :cut_short => true
    :no_attachment(_) => false
  }
}

// Both lists are in the mailbox's order.
pub type Inbox {
  message_count: Int = 0,
  last_lacks_body: Bool = false,
  pub readonly uploads: List<Upload> = [],
  pub readonly skipped: List<Skipped> = [],
}

const limits = mime.Limits { max_parts: system.no_limit }
const max_forwards = 100  // This is the MIME parser's limit too.

pub fn Inbox.new() -> Inbox { Inbox {} }

// Adds the mailbox's next message.
pub fn Inbox.add(edit self, message: mbox.Message) {
  headers = mime.Headers.parse(message.bytes)
  @last_lacks_body = headers.raw.size == message.bytes.size

  label = message_label(@message_count + 1, headers)
  entries_before = @uploads.size + @skipped.size
  @add_message(message.bytes, label, 0)

  if @uploads.size + @skipped.size == entries_before {
    // A real upload can have the header that marks a server's own message, so this comes last.
    if @message_count == 0 and message.is_folder_data() { return }
    @skipped.push(:no_attachment(label))
  }

  @message_count += 1
}

// How many of the mailbox's last bytes `finish` needs.
pub const ending_size = 3

// Notes whether the mailbox stops partway through a message. Nothing else would show a cut in a
// From line or a header, since a message needn't have a body.
pub fn Inbox.finish(edit self, ending: [u8]) {
  if ending.is_empty() or ending.ends_with("\n\n") or ending.ends_with("\n\r\n") { return }
  if @last_lacks_body or not ending.ends_with("\n") { @skipped.push(:cut_short) }
}

// The logs in a malformed message are still tried, since each has its own checksum. `depth` is
// how many forwards it's inside.
fn Inbox.add_message(edit self, bytes: [u8], label: Str, depth: Int) {
  (root, problems) = mime.parse(bytes, limits)
  for problem in problems { @skipped.push(:malformed(label, "{problem}")) }
  if runs_on(root, bytes) {
    @skipped.push(:malformed(label, "another message seems to be in it"))
  }

  @add_attachments(root, label, depth)
}

// The mailbox's reader takes the next message for more of this one if its From line has an unknown
// form, or if this one's Content-Length covers it. No MIME part has its attachments then.
fn runs_on(message: mime.Part, bytes: [u8]) -> Bool {
  after_parts = bytes[(message.parts.last()?.end else 0)..]
  (_, next_message) = after_parts.cut_bytes("\nFrom ")
  next_message is some(text) and text.lower_ascii().contains("\ncontent-")
}

fn Inbox.add_attachments(edit self, message: mime.Part, label: Str, depth: Int) {
  if depth >= max_forwards {
    @skipped.push(:malformed(label, "attached messages nest too deeply"))
    return
  }

  found = attachments.find(message)
  if attachments.has_stray_log(message, found) {
    @skipped.push(:malformed(label, "it has a log that isn't in an attachment"))
  }

  for index, part in found {
    if part.parts is [forwarded] {
      @add_attachments(forwarded, label, depth + 1)
      continue
    }

    name = part.headers.file_name() else "attachment {index + 1}"
    source = "{printf.replace_control_chars(name)} in {label}"
    bytes = part.decoded_body_strict() catch error {
      @skipped.push(:undecodable(source, error.message))
      continue
    }

    // The parser doesn't open a forwarded message that has a transfer encoding.
    if part.headers.content_type() is "message/rfc822" | "message/global" {
      @add_message(bytes, label, depth + 1)
    } else {
      @add_log(bytes, source)
    }
  }
}

fn Inbox.add_log(edit self, bytes: [u8], source: Str) {
  log = sensor_log.decode(bytes) catch error {
    @skipped.push(:undecodable(source, "{error.damage.message} (at byte {error.offset})"))
    return
  }

  @uploads.push(Upload { source, log })
}

// Names a message by its position, and by something that a mail program can search for.
fn message_label(number: Int, headers: mime.Headers) -> Text {
  ids = mime.parse_message_ids(headers.get("message-id") else [])
  printf.replace_control_chars(
    if ids.first() is some(id) {
      "message {number} <{id}>"
    } else if headers.get_text("subject") is some(subject) {
      "message {number} \"{subject}\""
    } else {
      "message {number}"
    }
  )
}

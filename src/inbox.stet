// Finds and decodes the logs in a mailbox's messages, and keeps track of what couldn't be used.
import system
import extra/mime
import ./attachments
import ./cuts
import ./mail_file
import ./names { Origin }
import ./sensor_log { SensorLog }
import ./swallowed

// A decoded log. `source` names its attachment, and each message around it.
pub data Upload { source: Text, log: SensorLog }

// Something that gave no readings. All of its text is safe to print.
pub type Skipped =
  | undecodable(source: Text, reason: Text)
  | malformed(message: Text, reason: Text)
  | no_attachment(message: Text)
  | cut_short

// Whether readings may have been lost, as opposed to there being none.
pub fn Skipped.is_damage(self) -> Bool {
  match self {
    :undecodable(_, _) | :malformed(_, _) | :cut_short => true
    :no_attachment(_) => false
  }
}

// Both lists are in the mailbox's order.
pub type Inbox {
  message_count: Int = 0,
  pub readonly uploads: List<Upload> = [],
  pub readonly skipped: List<Skipped> = [],
}

const limits = mime.Limits { max_parts: system.no_limit }
const max_forwards = 100  // This is the MIME parser's limit too.
const stray_log = "it has a log that isn't in an attachment"

// Reads a whole mbox file, which `source` gives a chunk at a time.
pub fn Inbox.read<E>(source: fn() -> List<u8>? fails E) -> Inbox {
  var inbox = Inbox {}
  mail_file.each_entry(source, entry => {
    inbox.add(entry)
    if entry.is_last and not cuts.ends_cleanly(entry) { inbox.skipped.push(:cut_short) }
  })

  inbox
}

fn Inbox.add(edit self, entry: mail_file.Entry) {
  (own, others) = swallowed.split(entry.stored, limits)
  bytes = if others.is_empty() { entry.message.bytes } else { mail_file.unpack(own) }
  origin = Origin.new(@message_count + 1, mime.Headers.parse(bytes))

  entries_before = @uploads.size + @skipped.size
  if not entry.is_last and not cuts.ends_cleanly(entry) {
    @skipped.push(:malformed(origin.outer, "it stops in its header"))
  }

  @add_swallowed(others, origin)
  @add_message(bytes, origin)

  if @uploads.size + @skipped.size == entries_before {
    // A real upload can have the header that marks a server's own message, so this comes last.
    if @message_count == 0 and entry.message.is_folder_data() { return }
    @skipped.push(:no_attachment(origin.outer))
  }

  @message_count += 1
}

// Reports any messages that this one has swallowed. Their logs would get its name, so aren't used.
fn Inbox.add_swallowed(edit self, others: [u8], origin: Origin) {
  if others.is_empty() { return }
  @skipped.push(:malformed(origin.outer, "another message seems to be in it"))
  if attachments.shows_log(others) { @skipped.push(:malformed(origin.outer, stray_log)) }
}

// The logs in a malformed message are still tried, since each has its own checksum.
fn Inbox.add_message(edit self, bytes: [u8], origin: Origin) {
  var (root, problems) = mime.parse(bytes, limits)
  for problem in problems { @skipped.push(:malformed(origin.outer, "{problem}")) }

  is_cut_forward = origin.depth > 0 and cuts.stops_in_header(root)
  if problems.is_empty() and (is_cut_forward or cuts.has_cut_part(root)) {
    @skipped.push(:malformed(origin.outer, "something that's attached to it is cut short"))
  }

  cuts.drop_cut_boundaries(edit root)
  @add_attachments(root, origin)
}

fn Inbox.add_attachments(edit self, message: mime.Part, origin: Origin) {
  if origin.depth >= max_forwards {
    @skipped.push(:malformed(origin.outer, "attached messages nest too deeply"))
    return
  }

  found = attachments.find(message)
  if attachments.has_stray_log(message, found) {
    @skipped.push(:malformed(origin.outer, stray_log))
  }

  labels = names.of_attachments(found)
  for index, part in found {
    if part.parts is [forwarded] {
      @add_attachments(forwarded, origin.forward(index + 1, forwarded.headers))
      continue
    }

    source = "{labels[index]} in {origin.label}"
    bytes = part.decoded_body_strict() catch error {
      @skipped.push(:undecodable(source, error.message))
      continue
    }

    // The parser doesn't open a forwarded message that has a transfer encoding.
    if part.headers.content_type() is "message/rfc822" | "message/global" {
      (own, others) = swallowed.split(bytes, limits)
      @add_swallowed(others, origin)
      @add_message(own, origin.forward(index + 1, mime.Headers.parse(own)))
    } else {
      @add_log(bytes, source)
    }
  }
}

fn Inbox.add_log(edit self, bytes: [u8], source: Str) {
  log = sensor_log.decode(bytes) catch error {
    @skipped.push(:undecodable(source, "{error.damage.message} (at byte {error.offset})"))
    return
  }

  @uploads.push(Upload { source, log })
}

// Finds and decodes the logs in a mailbox's messages, and keeps track of what couldn't be used.
import extra/mime
import ./attachments
import ./mail_file
import ./malformed { Message }
import ./names { Origin }
import ./sensor_log { SensorLog }

// A decoded log. `source` names its attachment, and each message around it.
pub data Upload { source: Text, log: SensorLog }

// Something that the report has to say about the mail. A malformed message may still have given
// readings. All of its text is safe to print.
pub type Notice =
  | undecodable(source: Text, reason: Text)
  | malformed(message: Text, reason: Text)
  | no_attachment(message: Text)
  | cut_short

// Whether readings may have been lost, as opposed to there being none.
pub fn Notice.is_damage(self) -> Bool {
  match self {
    :undecodable(_, _) | :malformed(_, _) | :cut_short => true
    :no_attachment(_) => false
  }
}

// What some mail holds. Both lists are in the mailbox's order.
pub type Inbox { pub readonly uploads: List<Upload> = [], pub readonly notices: List<Notice> = [] }

const max_forwards = 100  // This is the MIME parser's limit too.

// Reads a whole mbox file, which `source` gives a chunk at a time.
pub fn Inbox.read<E>(source: fn() -> List<u8>? fails E) -> Inbox {
  var inbox = Inbox {}, position = 1
  mail_file.each_entry(source, entry => {
    malformed.open(:stored(entry), message => {
      contents = Inbox.of_message(message, position)

      // A real upload can have the header that marks a server's own message, so it's only taken
      // for one if it holds nothing.
      is_servers_own =
        position == 1 and contents.notices is [:no_attachment(_)] and entry.message.is_folder_data()
      if not is_servers_own {
        inbox.append(contents)
        position += 1
      }

      if message.is_mailbox_cut { inbox.notices.push(:cut_short) }
    })
  })

  inbox
}

// Returns what one of the mailbox's own messages holds, with all of its forwards.
fn Inbox.of_message(message: Message, position: Int) -> Inbox {
  origin = Origin.new(position, message.headers)
  var contents = Inbox {}
  contents.add_message(message, origin)
  if contents.uploads.is_empty() and contents.notices.is_empty() {
    contents.notices.push(:no_attachment(origin.outer))
  }

  contents
}

fn Inbox.append(edit self, take later: Inbox) {
  @uploads.append(take later.uploads)
  @notices.append(take later.notices)
}

fn Inbox.add_message(edit self, message: Message, origin: Origin) {
  for fault in message.faults { @notices.push(:malformed(origin.outer, fault)) }
  @add_attachments(message.root, origin)
}

fn Inbox.add_attachments(edit self, message: mime.Part, origin: Origin) {
  if origin.depth >= max_forwards {
    @notices.push(:malformed(origin.outer, "attached messages nest too deeply"))
    return
  }

  found = attachments.find(message)
  if attachments.has_stray_log(message, found) {
    @notices.push(:malformed(origin.outer, malformed.stray_log))
  }

  labels = names.of_attachments(found)
  for index, part in found {
    if part.parts is [forwarded] {
      @add_attachments(forwarded, origin.forward(index + 1, forwarded.headers))
      continue
    }

    source = "{labels[index]} in {origin.label}"
    bytes = part.decoded_body_strict() catch error {
      @notices.push(:undecodable(source, error.message))
      continue
    }

    // The parser doesn't open a forwarded message that has a transfer encoding.
    if part.headers.content_type() is "message/rfc822" | "message/global" {
      malformed.open(:decoded_forward(bytes), forwarded => {
        @add_message(forwarded, origin.forward(index + 1, forwarded.headers))
      })
    } else {
      @add_log(bytes, source)
    }
  }
}

fn Inbox.add_log(edit self, bytes: [u8], source: Str) {
  log = sensor_log.decode(bytes) catch error {
    @notices.push(:undecodable(source, "{error.damage.message} (at byte {error.offset})"))
    return
  }

  @uploads.push(Upload { source, log })
}

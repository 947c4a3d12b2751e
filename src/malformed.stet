// README.md's rule for mail that's cut short or swallowed. `open` applies all of it, and asks
// cuts.stet and swallowed.stet about the bytes.
import system
import extra/mime
import ./attachments
import ./cuts
import ./mail_file { Entry }
import ./swallowed

// Mail that hasn't been parsed yet. The parser opens other forwards along with their message, but
// not one that has a transfer encoding.
pub type Mail = stored(Entry) | decoded_forward([u8])

// A message, without any others that it has swallowed. Their logs would get its name, so they
// aren't used. Its own are, even if it's malformed, since each has its own checksum.
pub data Message {
  headers: mime.Headers,
  root: mime.Part,
  faults: List<Text>,    // why it's malformed, if it is
  is_mailbox_cut: Bool,  // whether the mailbox itself stops partway through it
}

pub const stray_log = "it has a log that isn't in an attachment"

const limits = mime.Limits { max_parts: system.no_limit }

// Passes the message to `handle`, since it may borrow from bytes that are unpacked here.
pub fn open(mail: Mail, handle: fn(Message)) {
  var faults = List<Text>(), is_mailbox_cut = false
  if mail is :stored(entry) and cuts.entry_stops_early(entry) {
    if entry.is_last { is_mailbox_cut = true } else { faults.push("it stops in its header") }
  }

  (own, others) = swallowed.split(mail.bytes(), limits)
  if not others.is_empty() {
    faults.push("another message seems to be in it")
    if attachments.shows_log(others) { faults.push(stray_log) }
  }

  bytes: [u8] = match mail {
    :stored(entry) => if others.is_empty() { entry.message.bytes } else { mail_file.unpack(own) }
    :decoded_forward(_) => own
  }

  // The parser notices if the message lacks its closing boundary, but not if what's attached does.
  var (root, problems) = mime.parse(bytes, limits)
  for problem in problems { faults.push("{problem}") }

  is_cut_forward = mail is :decoded_forward(_) and cuts.forward_stops_in_header(root)
  if problems.is_empty() and (is_cut_forward or cuts.has_cut_part(root)) {
    faults.push("something that's attached to it is cut short")
  }

  cuts.drop_cut_boundaries(edit root)

  // The parser cuts off a header that's too long, but the rest of it may name the message.
  headers = if problems.is_empty() { root.headers } else { mime.Headers.parse(bytes) }
  handle(Message { headers, root, faults, is_mailbox_cut })
}

fn Mail.bytes(self) -> [u8] {
  match self {
    :stored(entry) => entry.stored
    :decoded_forward(bytes) => bytes
  }
}

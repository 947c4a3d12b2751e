// Checks that no log is named with another message, and that whole mail is left alone.
import ./monitor {
  attachment, devices, email, forward, good_log, inbox_of, mailbox, read_inbox, uuencoded,
}

type Packing = plain_text | whole_body | multipart | uuencoded_part | forwarded
type Messages = List<Packing> where 1 <= it.size <= 3

// Returns an upload whose Message-ID and device are both called `id`. `text` goes before the log.
fn Packing.upload(self, id: Str, text: Str = "") -> Text {
  log = good_log(id)
  headers = "Received: from pump\n by site\nMessage-ID: <{id}@site>\n"
  match self {
    :plain_text => "{headers}\n{text}{uuencoded("log", log)}"
    :whole_body => headers + attachment("log", log)
    :multipart => email(id, ["\n{text}\n", attachment("log", log)])
    :uuencoded_part => email(id, ["\n{text}{uuencoded("log", log)}"])
    :forwarded => headers + forward("Subject: log\n\n{text}{uuencoded("log", log)}")
  }
}

fn uploads(messages: Messages, prefix: Str) -> List<Text> {
  List.filled_by(messages.size, i => messages[i].upload("{prefix}{i}"))
}

fn with_length(message: Str, extra: Int = 0) -> Text {
  (_, some(body)) = message.cut_text("\n\n") else panic("it has a body")
  "Content-Length: {body.size + extra}\n{message}"
}

test "a message that swallows others is malformed, and just its own log is used" (
  first: Packing,
  others: Messages,
) {
  (own, rest) = (first.upload("own"), uploads(others, "lost"))
  odd_lines = rest.map(one => "From {each("root", "the monitor, on Thursday")}\n{one}\n")
  start = each(
    mailbox([own]) + odd_lines.join(""),
    mailbox([with_length(own, mailbox(rest).size)] + rest),
  )

  inbox = read_inbox(start + mailbox([first.upload("last")]))
  expect devices(inbox) == ["own", "last"]
  expect inbox.uploads.all(one => one.source.ends_with("<{one.log.device}@site>"))
  expect inbox.skipped.size > 0
  expect inbox.skipped.all(one => one is :malformed("message 1 <own@site>", _))
}

test "so is one that's cut after any line, if the next one's From line is odd" (next: Packing) {
  whole = Packing.multipart.upload("cut")
  for size in 0..whole.size {
    if size > 0 and whole[size - 1] != '\n' { continue }
    swallowing = "{whole[..size]}From root\n{next.upload("cut").replace("<cut@", "<next@")}"
    inbox = inbox_of([swallowing])
    expect inbox.skipped.any(one => one is :malformed(_, _))
    expect inbox.uploads.size == if whole[..size].contains("U0xP") { 1 } else { 0 }
  }
}

table Prose    | text: Str {
  empty        | "\n"
  sentence     | "From the roof, as asked.\n\n"
  signed       | "From Bob\nTel: 555 0100\n\n"
  memo         | "From the roof\nDate: Thursday\nSubject: the pump\n\n"
  mention      | "It came From m@site Thu Jan  7 08:00:00 2027\n\n"
  header       | "Message-ID: <0@site>\nContent-Type: text/plain\n"
  quoted       | "> From m@site Thu Jan  7 08:00:00 2027\n"
  quoted_twice | "> > From root\n"
  escaped      | ">From m@site Thu Jan  7 08:00:00 2027\n"
}

test "whole mail is never taken to have swallowed a message" (
  packing: Packing,
  lines: List<Prose>,
) {
  message = packing.upload("own", lines.map(line => line.text).join(""))
  inbox = read_inbox(mailbox([message, message]).replace("\n", each("\n", "\r\n")))
  expect inbox.skipped == [] and devices(inbox) == ["own", "own"]
}

test "nor is mail whose right Content-Length keeps a From line in one of its parts" {
  pasted = mailbox([email("pasted", [])])
  message = each(
    Packing.multipart.upload("own", pasted),
    email("a", [forward(mailbox([Packing.multipart.upload("own")]))]),
  )

  inbox = inbox_of([with_length(message)])
  expect inbox.skipped == [] and devices(inbox) == ["own"]
}

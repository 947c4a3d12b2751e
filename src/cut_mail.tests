// Cuts an upload at every byte, and checks that the cut is reported and its whole logs are used.
import codec
import ./inbox { Inbox }
import ./monitor {
  attachment, base64_forward, devices, email, forward, good_log, inbox_of, read_inbox, sources,
}

table Ending | text: Str {
  lf         | "\n"
  cr_lf      | "\r\n"
}

fn Ending.apply(self, text: Str) -> Text { text.replace("\r\n", "\n").replace("\n", @text) }

// Returns a log that's named for its device. With five letters, its Base64 has no padding.
fn part_from(device: Str) -> Text { attachment(device, good_log(device)) }

// The upload that's cut. Its last line has no ending, so every shorter piece of it lacks something.
fn victim() -> Text {
  "Received: from <pump@site>\n by site\n"
    + email("cut", [part_from("first"), part_from("other")]).trim_end()
}

fn whole_logs(piece: Str) -> List<Text> {
  both: List<Text> = ["first", "other"]
  both.filter(device => piece.contains(codec.base64(good_log(device))))
}

// The messages that are called malformed, once each.
fn Inbox.malformed(self) -> List<Text> {
  Set.of(@skipped.filter_map(one => if one is :malformed(label, _) { copy label } else { none }))
    .keys()
}

type Forward = attached | in_base64 | in_digest
type Forwards = List<Forward> where it.size <= 2

// Returns a part that holds `message`. The last line ending belongs to the next boundary.
fn Forward.part(self, message: Str, id: Str) -> Text {
  match self {
    :attached => forward("{message}\n")
    :in_base64 => base64_forward(message)
    :in_digest =>
      "Content-Type: multipart/digest; boundary=d{id}\n\n--d{id}\n\n{message}\n--d{id}--\n"
  }
}

test "a forward that's cut anywhere, at any depth, makes the outer message malformed" (
  innermost: Forward,
  others: Forwards,
  ending: Ending,
) {
  whole = ending.apply(victim())
  for size in 0..=whole.size {
    var message = copy whole[..size]
    for depth, way in [innermost] + others {
      id = if depth == others.size { "outer" } else { "{depth}" }
      message = ending.apply(email(id, [way.part(message, id), part_from("after")]))
    }

    inbox = inbox_of([message])
    expect inbox.malformed() == if size < whole.size { ["message 1 <outer@site>"] } else { [] }
    expect devices(inbox) == whole_logs(whole[..size]) + List.filled(others.size + 1, "after")
  }
}

test "so does an upload that's cut short and then wrapped, as a mailing list does" {
  (headers, some(body)) = victim().cut_text("\n\n") else panic("it has a body")
  for size in 0..body.size {
    inbox = inbox_of([email("outer", ["{headers}\n\n{body[..size]}\n", "\nFooter\n"])])
    expect inbox.malformed() == ["message 1 <outer@site>"]
    expect devices(inbox) == whole_logs(body[..size])
  }
}

table FromLine | text: Str {
  usual        | "From monitor@site Thu Jan  7 08:00:00 2027\n"
  thunderbird  | "From - Thu Jan 07 08:00:00 2027\n"
  gmail        | "From 1853@xxx Thu Jan 07 08:00:00 +0000 2027\n"
}

// Returns a whole upload as a mailbox stores it. Its log and its Message-ID are both called `id`.
fn FromLine.upload(self, id: Str, boundary: Str) -> Text {
  "{@text}{email(id, [part_from(id)], boundary)}\n"
}

test "an upload that's cut anywhere, with mail after it, is malformed and names no other's log" (
  from: FromLine,
  shares_boundary: Bool,
  ending: Ending,
) {
  before = ending.apply(from.upload("one", "one"))
  whole = ending.apply(from.text + victim())
  after = ending.apply(
    from.upload("next", if shares_boundary { "cut" } else { "next" }) + from.upload("last", "last")
  )

  for size in 1..=whole.size {
    piece = whole[..size]
    inbox = read_inbox(before + piece + after)

    // A line that doesn't begin with "From ", or has a lone CR, is more of the message before it.
    position = if size < "From ".size or piece == from.text.replace("\n", "\r") { 1 } else { 2 }
    expect inbox.malformed() is [label] and label.starts_with("message {position}")

    var expected: List<Text> = ["one in message 1 <one@site>"]
    expected.append(whole_logs(piece).map(name => "{name} in message 2 <cut@site>"))
    unswallowed: List<Text> = if piece.ends_with("\n") { ["next", "last"] } else { ["last"] }
    for i, id in unswallowed {
      expected.push("{id} in message {position + 1 + i} <{id}@site>")
    }

    expect sources(inbox) == expected
    expect not inbox.skipped.any(one => one is :no_attachment(_) or "{one}".contains("next"))
  }
}

test "a message in a Base64 forward can have swallowed another, too" {
  piece = victim().trim_suffix("=cut=--")
  part = Forward.in_base64.part(piece + FromLine.usual.upload("next", "cut"), "outer")
  inbox = inbox_of([email("outer", [part, part_from("after")])])
  expect inbox.malformed() == ["message 1 <outer@site>"]
  expect devices(inbox) == ["first", "other", "after"]
}

test "a whole forward may begin with its own From line" {
  way = each(Forward.all)
  part = way.part(FromLine.usual.upload("first", "in"), "outer").replace("\nFrom ", "\n>From ")
  inbox = inbox_of([email("outer", [part])])
  expect inbox.skipped == [] and devices(inbox) == ["first"]
}

test "a header that only mentions a From line isn't a cut" {
  subject =
    each("From pump-7", "From m@site", "From Thu Jan  7 08:00:00 2027", "From us Mon to Fri")
  inbox = inbox_of(["Subject: Logs {subject}\n{email("a", [part_from("first")])}"])
  expect inbox.skipped == [] and devices(inbox) == ["first"]
}

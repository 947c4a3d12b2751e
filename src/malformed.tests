// Every test of mail that's cut short or swallowed. Such mail has to be reported, its own whole
// logs used, and no log named with another message.
import codec
import server/scenarios { CommandResult }
import ./command { csv_at, header, lines, run_on }
import ./inbox { Inbox }
import ./monitor {
  Recording, attachment, base64_forward, devices, email, forward, good_log, good_part, inbox_of,
  log_at, mailbox, read_inbox, sources, unclosed, uuencoded,
}

table Ending | text: Str {
  lf         | "\n"
  cr_lf      | "\r\n"
}

fn Ending.apply(self, text: Str) -> Text { text.replace("\r\n", "\n").replace("\n", @text) }

// Returns a log that's named for its device. With five letters, its Base64 has no padding.
fn part_from(device: Str) -> Text { attachment(device, good_log(device)) }

// The upload that's cut. Its last line has no ending, so every shorter piece of it lacks something.
fn victim() -> Text {
  "Received: from <pump@site>\n by site\n"
    + email("cut", [part_from("first"), part_from("other")]).trim_end()
}

fn whole_logs(piece: Str) -> List<Text> {
  both: List<Text> = ["first", "other"]
  both.filter(device => piece.contains(codec.base64(good_log(device))))
}

// The messages that are called malformed, once each.
fn Inbox.malformed(self) -> List<Text> {
  Set.of(@notices.filter_map(one => if one is :malformed(label, _) { copy label } else { none }))
    .keys()
}

// Every upload has the same boundary, as a monitor's do.
fn upload(id: Str, name: Str, minutes: [Int], parts: List<Text> = []) -> Text {
  email(id, [log_at(minutes).attached("{name}.slog")] + parts, boundary: "b")
}

// Cuts each line of the report down to its kind and its message, if it has one, and drops repeats.
fn in_brief(result: CommandResult) -> CommandResult {
  var headings = result.stderr.lines().map(line => {
    (kind, some(rest)) = line.cut(':') else panic("each line has a kind")
    if kind == "gap" { "gap\n" } else { "{kind}:{rest.cut(':').0}\n" }
  })

  headings.dedup()
  CommandResult { ..result, stderr: headings.join("") }
}

type Packing = plain_text | whole_body | multipart | uuencoded_part | forwarded
type Messages = List<Packing> where 1 <= it.size <= 3

// Returns an upload whose Message-ID and device are both called `id`. `text` goes before the log.
fn Packing.upload(self, id: Str, text: Str = "") -> Text {
  log = good_log(id)
  headers = "Received: from pump\n by site\nMessage-ID: <{id}@site>\n"
  match self {
    :plain_text => "{headers}\n{text}{uuencoded("log", log)}"
    :whole_body => headers + attachment("log", log)
    :multipart => email(id, ["\n{text}\n", attachment("log", log)])
    :uuencoded_part => email(id, ["\n{text}{uuencoded("log", log)}"])
    :forwarded => headers + forward("Subject: log\n\n{text}{uuencoded("log", log)}")
  }
}

// ---- A message that's cut short ----

test "a message that's cut short is reported, and its whole logs are used" {
  inbox = inbox_of([unclosed(email("a", [good_part("a.slog")]))])
  expect sources(inbox) == ["a.slog in message 1 <a@site>"]
  expect inbox.notices is [:malformed("message 1 <a@site>", _)]
}

test "a malformed message is a failure, and one with no attachment isn't" with scenarios {
  expect run_on(mailbox([email("a", [])]))
    == CommandResult { stdout: header, stderr: "no attachment: message 1 <a@site>\n" }
  expect run_on(mailbox([unclosed(email("a", []))])) == CommandResult {
    exit_code: 1,
    stdout: header,
    stderr: "malformed: message 1 <a@site>: "
      + "a message ends before its closing boundary, so its last part may be truncated\n",
  }
}

test "an upload that stops after a line of its header is reported, and the next is used"
    with scenarios {
  input = mailbox([upload("1", "a", [0, 1, 2]), "Subject: Upload 2\nMessage-ID: <2@site>"])
    + mailbox([upload("3", "c", [30, 31])])
  expect in_brief(run_on(input)) == CommandResult {
    exit_code: 1,
    stdout: csv_at([0, 1, 2, 30, 31]),
    stderr: lines(["malformed: message 2 <2@site>", "gap"]),
  }
}

test "a whole message may have no body" with scenarios {
  input = mailbox(["Message-ID: <a@site>\n"]).replace("\n", each("\n", "\r\n"))
  expect run_on(input)
    == CommandResult { stdout: header, stderr: "no attachment: message 1 <a@site>\n" }
}

// ---- A mailbox that's cut short ----

test "a mailbox that's cut short before an upload's body is reported" with scenarios {
  rest = each("From moni", "From monitor@site Thu Jan  7 08:00:00 2027\nReceived: by site\n")
  result = run_on(mailbox([Recording { samples: [(0, [1])] }.mailed("a")]) + rest)
  expect result.exit_code == 1
  expect result.stdout == header + "pump,temp,1970-01-01T00:00:00.000Z,1\n"
  expect result.stderr.lines().last() == "cut short: the mailbox ends inside a line or a header"
}

test "so is one with CR LF that's cut in a header's line" with scenarios {
  input = mailbox([log_at([0, 1]).mailed("a"), "Message-ID: <b@site>\nSubj"]).trim_end()
  expect run_on(input.replace("\n", "\r\n")) == CommandResult {
    exit_code: 1,
    stdout: csv_at([0, 1]),
    stderr: lines([
      "malformed: message 2 <b@site>: "
        + "a header has a bare CR or a line that isn't a field, so where it ends is in doubt",
      "cut short: the mailbox ends inside a line or a header",
    ]),
  }
}

test "a mailbox that's cut anywhere but between messages is a failure" with scenarios {
  recording = Recording { samples: [(0, [1])] }
  upload = "Received: by site\n" + each(recording.mailed("a"), recording.attached("a.slog"))
  line_ending = each("\n", "\r\n")
  one = mailbox([upload]).replace("\n", line_ending)
  for size in 0..=one.size {
    // The empty line after a message is optional.
    is_between = [0, one.size - line_ending.size, one.size].has(size)
    expect run_on(one + one[..size]).exit_code == if is_between { 0 } else { 1 }
  }
}

// ---- A forward that's cut short ----

test "a forwarded upload that stops before its log is reported" with scenarios {
  cut = unclosed(email("2", [], boundary: "b"))
  message = email("fw", [forward(upload("1", "a", [0, 1, 2])), forward(cut)])
  expect in_brief(run_on(mailbox([message]))) == CommandResult {
    exit_code: 1,
    stdout: csv_at([0, 1, 2]),
    stderr: lines(["malformed: message 1 <fw@site>"]),
  }
}

test "so is an empty forward in Base64" with scenarios {
  empty = base64_forward("").replace("rfc822", "rfc822; name=\"upload.eml\"")
  message = upload("1", "a", [0, 1, 2], [empty])
  expect in_brief(run_on(mailbox([message]))) == CommandResult {
    exit_code: 1,
    stdout: csv_at([0, 1, 2]),
    stderr: lines(["malformed: message 1 <1@site>"]),
  }
}

test "only the outer message is called malformed, or said to have no attachment" {
  cut = unclosed(email("in", []))
  part = each(forward(email("in", ["\n{codec.base64(good_log())}\n"])), base64_forward(cut))

  expect inbox_of([email("a", [part]), email("b", [forward(email("in", []))])]).notices
    is [:malformed("message 1 <a@site>", _), :no_attachment("message 2 <b@site>")]
}

type Forward = attached | in_base64 | in_digest
type Forwards = List<Forward> where it.size <= 2

// Returns a part that holds `message`. The last line ending belongs to the next boundary.
fn Forward.part(self, message: Str, id: Str) -> Text {
  match self {
    :attached => forward("{message}\n")
    :in_base64 => base64_forward(message)
    :in_digest =>
      "Content-Type: multipart/digest; boundary=d{id}\n\n--d{id}\n\n{message}\n--d{id}--\n"
  }
}

test "a forward that's cut anywhere, at any depth, makes the outer message malformed" (
  innermost: Forward,
  others: Forwards,
  ending: Ending,
) {
  whole = ending.apply(victim())
  for size in 0..=whole.size {
    var message = copy whole[..size]
    for depth, way in [innermost] + others {
      id = if depth == others.size { "outer" } else { "{depth}" }
      message = ending.apply(email(id, [way.part(message, id), part_from("after")]))
    }

    inbox = inbox_of([message])
    expect inbox.malformed() == if size < whole.size { ["message 1 <outer@site>"] } else { [] }
    expect devices(inbox) == whole_logs(whole[..size]) + List.filled(others.size + 1, "after")
  }
}

test "so does an upload that's cut short and then wrapped, as a mailing list does" {
  (headers, some(body)) = victim().cut_text("\n\n") else panic("it has a body")
  for size in 0..body.size {
    inbox = inbox_of([email("outer", ["{headers}\n\n{body[..size]}\n", "\nFooter\n"])])
    expect inbox.malformed() == ["message 1 <outer@site>"]
    expect devices(inbox) == whole_logs(body[..size])
  }
}

// ---- A message that swallows the next, after a cut ----

test "an upload that stops in mid-line swallows the next, and is reported" with scenarios {
  (cut, minutes) = each(
    (unclosed(upload("2", "b", [3, 4], ["\nOne more log fol\n"])), List.filled_by(5, m => m)),
    ("Subject: Upload 2\nMessage-ID: <2@site>", List.filled_by(3, m => m)),
  )

  input = mailbox([upload("1", "a", [0, 1, 2]), cut]).trim_end()
    + mailbox([upload("3", "c", [30, 31]), upload("4", "d", [40])])
  expect in_brief(run_on(input)) == CommandResult {
    exit_code: 1,
    stdout: csv_at(minutes + [40]),
    stderr: lines(["malformed: message 2 <2@site>", "gap"]),
  }
}

table FromLine | text: Str {
  usual        | "From monitor@site Thu Jan  7 08:00:00 2027\n"
  thunderbird  | "From - Thu Jan 07 08:00:00 2027\n"
  gmail        | "From 1853@xxx Thu Jan 07 08:00:00 +0000 2027\n"
}

// Returns a whole upload as a mailbox stores it. Its log and its Message-ID are both called `id`.
fn FromLine.upload(self, id: Str, boundary: Str) -> Text {
  "{@text}{email(id, [part_from(id)], boundary)}\n"
}

test "an upload that's cut anywhere, with mail after it, is malformed and names no other's log" (
  from: FromLine,
  shares_boundary: Bool,
  ending: Ending,
) {
  before = ending.apply(from.upload("one", "one"))
  whole = ending.apply(from.text + victim())
  after = ending.apply(
    from.upload("next", if shares_boundary { "cut" } else { "next" }) + from.upload("last", "last")
  )

  for size in 1..=whole.size {
    piece = whole[..size]
    inbox = read_inbox(before + piece + after)

    // A line that doesn't begin with "From ", or has a lone CR, is more of the message before it.
    position = if size < "From ".size or piece == from.text.replace("\n", "\r") { 1 } else { 2 }
    expect inbox.malformed() is [label] and label.starts_with("message {position}")

    var expected: List<Text> = ["one in message 1 <one@site>"]
    expected.append(whole_logs(piece).map(name => "{name} in message 2 <cut@site>"))
    unswallowed: List<Text> = if piece.ends_with("\n") { ["next", "last"] } else { ["last"] }
    for i, id in unswallowed {
      expected.push("{id} in message {position + 1 + i} <{id}@site>")
    }

    expect sources(inbox) == expected
    expect not inbox.notices.any(one => one is :no_attachment(_) or "{one}".contains("next"))
  }
}

test "a message in a Base64 forward can have swallowed another, too" {
  piece = victim().trim_suffix("=cut=--")
  part = Forward.in_base64.part(piece + FromLine.usual.upload("next", "cut"), "outer")
  inbox = inbox_of([email("outer", [part, part_from("after")])])
  expect inbox.malformed() == ["message 1 <outer@site>"]
  expect devices(inbox) == ["first", "other", "after"]
}

test "a message that's cut after any line is malformed, if the next From line is odd" (
  next: Packing,
) {
  whole = Packing.multipart.upload("cut")
  for size in 0..whole.size {
    if size > 0 and whole[size - 1] != '\n' { continue }
    swallowing = "{whole[..size]}From root\n{next.upload("cut").replace("<cut@", "<next@")}"
    inbox = inbox_of([swallowing])
    expect inbox.notices.any(one => one is :malformed(_, _))
    expect inbox.uploads.size == if whole[..size].contains("U0xP") { 1 } else { 0 }
  }
}

// ---- A whole message that swallows the next ----

test "a message that the one before it swallows isn't lost silently" with scenarios {
  (headers, some(body)) = each(email("a", []), "Message-ID: <a@site>\n\nText\n").cut_text("\n\n")
    else panic("both have a body")
  upload = Recording { samples: [(0, [1])] }.mailed("b")
  both = "{body}\nFrom monitor@site Thu Jan  7 08:00:00 2027\n{upload}"
  message = each(
    "{headers}\n\n{body}\nFrom root\n{upload}",
    "{headers}\nContent-Length: {both.size}\n\n{both}",
  )

  expect run_on(mailbox([message])) == CommandResult {
    exit_code: 1,
    stdout: header,
    stderr: "malformed: message 1 <a@site>: another message seems to be in it\n"
      + "malformed: message 1 <a@site>: it has a log that isn't in an attachment\n",
  }
}

test "nor is one that a forward in Base64 swallows, after an odd From line" with scenarios {
  both = "{log_at([2, 3]).mailed("in")}\nFrom root\n{log_at([4]).mailed("lost")}"
  parts = [log_at([0, 1]).attached("a.slog"), base64_forward(both)]

  expect run_on(mailbox([email("a", parts)])) == CommandResult {
    exit_code: 1,
    stdout: csv_at([0, 1, 2, 3]),
    stderr: "malformed: message 1 <a@site>: another message seems to be in it\n"
      + "malformed: message 1 <a@site>: it has a log that isn't in an attachment\n",
  }
}

test "removing a wrong Content-Length brings back the messages that it swallowed" with scenarios {
  uploads = [
    Recording { samples: [(0, [1])] }.mailed("b"),
    Recording { samples: [(1000, [2])] }.mailed("c"),
  ]

  length_line = "Content-Length: {"Text\n\n{mailbox(uploads)}".size - 1}\n"
  input = mailbox(["Message-ID: <a@site>\n{length_line}\nText\n"]) + mailbox(uploads)
  swallowed = run_on(input)
  expect swallowed.exit_code == 1 and swallowed.stdout == header
  expect run_on(input.replace(length_line, "")) == CommandResult {
    stdout: header
      + lines(["pump,temp,1970-01-01T00:00:00.000Z,1", "pump,temp,1970-01-01T00:00:01.000Z,2"]),
    stderr: "no attachment: message 1 <a@site>\n",
  }
}

test "a log that's outside its message's attachments isn't lost silently" with scenarios {
  first = email("a", [Recording { samples: [] }.attached("a.slog")])
  upload = Recording { samples: [(0, [1])] }.mailed("b")
  text = "Message-ID: <a@site>\n\nText"
  forwarded = "Message-ID: <a@site>\nContent-Type: message/rfc822\n\n{first}"
  (input, is_swallowed) = each(
    (mailbox([first]) + "\u{feff}" + mailbox([upload]), true),  // an export with a byte-order mark
    (mailbox([first]) + upload, false),  // a saved message, with no From line
    (mailbox([text]).trim() + mailbox([upload]), true),  // an interrupted write
    (mailbox(["{text} of a bounce, with a copy of the message.\n\n{upload}"]), false),
    (mailbox(["{forwarded}\nFrom root\n{upload}"]), true),
  )

  label = "malformed: message 1 <a@site>"
  swallowing = if is_swallowed { "{label}: another message seems to be in it\n" } else { "" }

  expect run_on(input) == CommandResult {
    exit_code: 1,
    stdout: header,
    stderr: "{swallowing}{label}: it has a log that isn't in an attachment\n",
  }
}

fn plain_upload(id: Str, text: Str, name: Str, minutes: [Int]) -> Text {
  "Message-ID: <{id}@site>\n\n{text}{uuencoded("{name}.slog", log_at(minutes).encode())}"
}

test "a swallowed upload in uuencode is reported, and isn't used" with scenarios {
  (first, second) = (plain_upload("1", "", "a", [0, 1, 2]), plain_upload("2", "", "b", [3, 4]))
  length = first.trim_prefix("Message-ID: <1@site>\n\n").size + mailbox([second]).size
  input = each(mailbox([first]) + "From root\n{second}\n", mailbox([
    "Content-Length: {length}\n{first}",
    second,
  ]))

  expect in_brief(run_on(input)) == CommandResult {
    exit_code: 1,
    stdout: csv_at([0, 1, 2]),
    stderr: lines(["malformed: message 1 <1@site>"]),
  }
}

fn packed_uploads(messages: Messages, prefix: Str) -> List<Text> {
  List.filled_by(messages.size, i => messages[i].upload("{prefix}{i}"))
}

fn with_length(message: Str, extra: Int = 0) -> Text {
  (_, some(body)) = message.cut_text("\n\n") else panic("it has a body")
  "Content-Length: {body.size + extra}\n{message}"
}

test "a message that swallows others is malformed, and just its own log is used" (
  first: Packing,
  others: Messages,
) {
  (own, rest) = (first.upload("own"), packed_uploads(others, "lost"))
  odd_lines = rest.map(one => "From {each("root", "the monitor, on Thursday")}\n{one}\n")
  start = each(
    mailbox([own]) + odd_lines.join(""),
    mailbox([with_length(own, mailbox(rest).size)] + rest),
  )

  inbox = read_inbox(start + mailbox([first.upload("last")]))
  expect devices(inbox) == ["own", "last"]
  expect inbox.uploads.all(one => one.source.ends_with("<{one.log.device}@site>"))
  expect inbox.notices.size > 0
  expect inbox.notices.all(one => one is :malformed("message 1 <own@site>", _))
}

// ---- Whole mail that only seems to swallow ----

test "a line that begins with From doesn't make a message malformed" with scenarios {
  messages = [
    email("a", ["\nFrom pump 7\n", Recording { samples: [] }.attached("a.slog")]),
    "Content-Type: text/plain\n\nFrom pump 7\n",
  ]

  expect run_on(mailbox(messages))
    == CommandResult { stdout: header, stderr: "no attachment: message 2\n" }
}

test "a whole forward may begin with its own From line" {
  way = each(Forward.all)
  part = way.part(FromLine.usual.upload("first", "in"), "outer").replace("\nFrom ", "\n>From ")
  inbox = inbox_of([email("outer", [part])])
  expect inbox.notices == [] and devices(inbox) == ["first"]
}

test "a header that only mentions a From line isn't a cut" {
  subject =
    each("From pump-7", "From m@site", "From Thu Jan  7 08:00:00 2027", "From us Mon to Fri")
  inbox = inbox_of(["Subject: Logs {subject}\n{email("a", [part_from("first")])}"])
  expect inbox.notices == [] and devices(inbox) == ["first"]
}

test "whole mail may have no attachment, begin a line with From, or quote one" with scenarios {
  quote = "Here it is again. You wrote:\n> From m@site Thu Jan  7 08:00:00 2027\n"
    + "> Message-ID: <0@site>\n> Content-Type: text/plain\n>\n> Please resend."
  forwarded = forward(email("in", [log_at([5]).attached("c.slog")]))
  input = mailbox([
    plain_upload("1", "From the roof, as asked.\n\n", "a", [0, 1, 2]),
    upload("2", "b", [3, 4]).replace("Here are my readings.", quote),
    email("3", [forwarded], boundary: "b"),
    "Message-ID: <4@site>\n\nThanks.\n",
  ])

  expect in_brief(run_on(input)) == CommandResult {
    stdout: csv_at([0, 1, 2, 3, 4, 5]),
    stderr: lines(["no attachment: message 4 <4@site>"]),
  }
}

table Prose    | text: Str {
  empty        | "\n"
  sentence     | "From the roof, as asked.\n\n"
  signed       | "From Bob\nTel: 555 0100\n\n"
  memo         | "From the roof\nDate: Thursday\nSubject: the pump\n\n"
  mention      | "It came From m@site Thu Jan  7 08:00:00 2027\n\n"
  header       | "Message-ID: <0@site>\nContent-Type: text/plain\n"
  quoted       | "> From m@site Thu Jan  7 08:00:00 2027\n"
  quoted_twice | "> > From root\n"
  escaped      | ">From m@site Thu Jan  7 08:00:00 2027\n"
}

test "whole mail is never taken to have swallowed a message" (
  packing: Packing,
  lines: List<Prose>,
) {
  message = packing.upload("own", lines.map(line => line.text).join(""))
  inbox = read_inbox(mailbox([message, message]).replace("\n", each("\n", "\r\n")))
  expect inbox.notices == [] and devices(inbox) == ["own", "own"]
}

test "nor is mail whose right Content-Length keeps a From line in one of its parts" {
  pasted = mailbox([email("pasted", [])])
  message = each(
    Packing.multipart.upload("own", pasted),
    email("a", [forward(mailbox([Packing.multipart.upload("own")]))]),
  )

  inbox = inbox_of([with_length(message)])
  expect inbox.notices == [] and devices(inbox) == ["own"]
}

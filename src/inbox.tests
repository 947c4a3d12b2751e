// Checks which parts of whole mail are taken for logs, and what's said of those that aren't logs.
import codec
import extra/mime
import server/scenarios { CommandResult }
import ./command { csv_at, header, run_on }
import ./monitor {
  Recording, attachment, base64_forward, base64_part, email, forward, good_log, good_part, inbox_of,
  log_at, mailbox, sources,
}

test "each log is found, whatever it's called and however lines end" {
  text = email("a", [good_part("one.slog"), good_part("two.txt")]).replace("\n", each("\n", "\r\n"))
  inbox = inbox_of([text])
  expect sources(inbox) == ["one.slog in message 1 <a@site>", "two.txt in message 1 <a@site>"]
  expect inbox.uploads[0].log.channels[0].values == [7]
  expect inbox.notices == []
}

test "a message can have more parts than the parser keeps by default" {
  count = mime.Limits {}.max_parts + 1
  inbox = inbox_of([email("a", List.filled(count, "\nText\n") + [good_part("last.slog")])])
  expect sources(inbox) == ["last.slog in message 1 <a@site>"]
  expect inbox.notices == []
}

test "a log can be the whole message, with no name" {
  headers = "Content-Type: application/octet-stream\nContent-Transfer-Encoding: base64\n\n"
  expect sources(inbox_of([headers + codec.base64(good_log())])) == ["attachment 1 in message 1"]
}

fn alternatives(parts: [Text]) -> Text {
  "Content-Type: multipart/alternative; boundary=alt\n\n"
    + parts.map(part => "--alt\n{part}").join("")
    + "--alt--\n"
}

test "a log that's labeled as text is found, in its place" {
  part = each(
    base64_part(good_log()),
    base64_part(good_log(), "Content-Type: text/plain\n"),
    base64_part(good_log(), "Content-Type: text/html\n"),
    base64_part(good_log(), "Content-Type: text/plain; charset=utf-16\n"),
    base64_part(good_log(), "Content-Type: nonsense\n"),
    "Content-Transfer-Encoding: quoted-printable\n\n"
      + good_log().map(byte => "={byte.hex(2)}").join("")
      + "=\n",
    alternatives([base64_part(good_log()), "\nText\n"]),
  )

  inbox = inbox_of([email("a", [part, good_part("b.slog")]), part])
  expect sources(inbox) == [
    "attachment 1 in message 1 <a@site>",
    "b.slog in message 1 <a@site>",
    "attachment 1 in message 2",
  ]

  expect inbox.notices == []
}

test "so is one that's the whole of a forward" {
  part = forward(base64_part(good_log()))
  inbox = inbox_of([email("a", [part, good_part("b.slog")]), part])
  expect sources(inbox) == [
    "attachment 1 in attachment 1 in message 1 <a@site>",
    "b.slog in message 1 <a@site>",
    "attachment 1 in attachment 1 in message 2",
  ]

  expect inbox.notices == []
}

test "a damaged log that's labeled as text is named" {
  part = each(
    base64_part(good_log()[..12]),
    base64_part(good_log()[2..]),
    base64_part(good_log()).replace("U0xP", "U0*P"),
    base64_part(good_log()).replace("base64", "base-64"),
  )

  inbox = inbox_of([email("a", [good_part("a.slog"), part])])
  expect sources(inbox) == ["a.slog in message 1 <a@site>"]
  expect inbox.notices is [:undecodable("attachment 2 in message 1 <a@site>", _)]
}

test "text isn't taken for a damaged log" {
  part = each(
    base64_part("SLOG upload\r\n\tfrom pompe n°7\u{c}\u{1b}[0m"),
    base64_part([0xff, 0xfe, 'h', 0, 'i', 0], "Content-Type: text/plain; charset=utf-16\n"),
    base64_part([]),
    "Content-Transfer-Encoding: quoted-printable\n\nsloppy =Z\n",
    alternatives(["\nText\n", "Content-Type: text/html\n\n<p>Text\n"]),
  )

  inbox = inbox_of([email("a", [part, good_part("a.slog")])])
  expect sources(inbox) == ["a.slog in message 1 <a@site>"]
  expect inbox.notices == []
}

test "a log that's both text and an attachment is used once" {
  part = base64_part(good_log(), "Content-Disposition: inline; filename=a.slog\n")
  expect sources(inbox_of([email("a", [part])])) == ["a.slog in message 1 <a@site>"]
}

test "a bad attachment is named with its message, and the others are still decoded" {
  bad_base64 = attachment("c.slog", "abc").replace("YWJj", "YW*j")
  inbox = inbox_of([
    email("a", [attachment("logo.png", "PNG"), good_part("a.slog")]),
    email("b", [attachment("b.slog", good_log()[..12]), bad_base64]),
  ])

  expect sources(inbox) == ["a.slog in message 1 <a@site>"]
  expect inbox.notices == [
    :undecodable("logo.png in message 1 <a@site>", "it isn't a sensor log (at byte 0)"),
    :undecodable("b.slog in message 2 <b@site>", "it's truncated (at byte 12)"),
    :undecodable(
      "c.slog in message 2 <b@site>",
      "a part's Base64, quoted-printable or uuencode is damaged",
    ),
  ]
}

table BadPart      | text: Text {
  not_a_log        | attachment("logo.png", "PNG")
  bad_base64       | attachment("c.slog", "abc").replace("YWJj", "YW*j")
  unknown_encoding | base64_part(good_log()).replace("base64", "base-64")
  pasted_log       | "\n{codec.base64(good_log())}\n"
  no_boundary      | "Content-Type: multipart/mixed; boundary=none\n\nText\n"
  deep_parts       | List.filled_by(300, i => "Content-Type: multipart/mixed; boundary=b{i}x\n\n--b{i}x\n").join("")
  deep_forwards    | "Content-Type: message/rfc822\n\n".repeat(300)
  deep_encoded     | "Content-Type: message/rfc822\nContent-Transfer-Encoding: quoted-printable\n\n".repeat(300)
}

test "no bad part keeps a good log beside it from being used" {
  parts = [good_part("a.slog"), each(BadPart.all).text, good_part("b.slog")]
  (message, label) = each(
    (email("a", parts), "message 1 <a@site>"),
    (email("a", [forward(email("in", parts))]), "attachment 1 <in@site> in message 1 <a@site>"),
  )

  inbox = inbox_of([message])
  expect sources(inbox) == ["a.slog in {label}", "b.slog in {label}"]
  expect inbox.notices.any(one => one.is_damage())
}

test "a forwarded upload is opened" {
  inner = email("inner", [good_part("a.slog")])
  part = each(forward(inner), base64_forward(inner))
  inbox = inbox_of([email("outer", [part])])
  expect sources(inbox) == ["a.slog in attachment 1 <inner@site> in message 1 <outer@site>"]
  expect inbox.notices == []
}

test "an upload is still opened after 90 forwards" {
  layers = "Content-Type: message/rfc822\n\n".repeat(90)
  inbox = inbox_of([layers + good_part("a.slog")])
  expect sources(inbox) == ["a.slog{" in attachment 1".repeat(90)} in message 1"]
  expect inbox.notices == []
}

test "a group of parts isn't a forward, and the messages in a digest are" {
  group = "Content-Disposition: attachment; filename=group\n"
    + email("group", []).replace("\nHere are my readings.\n", good_part("a.slog"))
  digest = "Content-Type: multipart/digest; boundary=d\n\n--d\n\n"
    + email("in", [good_part("a.slog")])
    + "--d--\n"
  expect sources(inbox_of([email("a", [group, digest])]))
    == ["a.slog in message 1 <a@site>", "a.slog in attachment 2 <in@site> in message 1 <a@site>"]
}

test "messages that nest without end are reported" {
  encoding = each("7bit", "quoted-printable")
  layer = "Content-Type: message/rfc822\nContent-Transfer-Encoding: {encoding}\n\n"
  expect inbox_of([layer.repeat(300)]).notices.last()
    == :malformed("message 1", "attached messages nest too deeply")
}

test "a log after messages that nest without end is still used" {
  deep = "Content-Type: message/rfc822\n\n".repeat(300)
  inbox = inbox_of([email("a", [deep, good_part("a.slog")])])
  expect sources(inbox) == ["a.slog in message 1 <a@site>"]
  expect inbox.notices.last()
    == :malformed("message 1 <a@site>", "attached messages nest too deeply")
}

test "parts that nest without end are reported" {
  layers = List.filled_by(300, i => "Content-Type: multipart/mixed; boundary=b{i}x\n\n--b{i}x\n")
  inbox = inbox_of([layers.join("") + good_part("a.slog")])
  expect inbox.uploads.is_empty() and inbox.notices.first() is some(:malformed("message 1", _))
}

test "a message with no attachment is noted, and its subject can't forge a line" {
  expect inbox_of(["Subject: =?utf-8?Q?hi=0Agap=1B?=\n\nHello\n"]).notices
    == [:no_attachment("message 1 \"hi\u{fffd}gap\u{fffd}\"")]
}

test "mail that's marked as deleted is used" with scenarios {
  mark = each("X-Status: D\n", "X-Mozilla-Status: 0009\n")
  expect run_on(mailbox([mark + Recording { samples: [(0, [1])] }.mailed("a")]))
    == CommandResult { stdout: header + "pump,temp,1970-01-01T00:00:00.000Z,1\n" }
}

const folder_headers = "Subject: DON'T DELETE THIS MESSAGE -- FOLDER INTERNAL DATA\nX-IMAP: 1 2\n"

test "a mail server's own first message isn't counted" {
  expect inbox_of([folder_headers + "\nText\n", email("a", [])]).notices
    == [:no_attachment("message 1 <a@site>")]
}

test "a later message with the same headers is ordinary mail" {
  inbox = inbox_of([
    email("a", []),
    folder_headers + email("b", [good_part("b.slog")]),
    folder_headers + email("c", []),
  ])

  expect sources(inbox) == ["b.slog in message 2 <b@site>"]
  expect inbox.notices
    == [:no_attachment("message 1 <a@site>"), :no_attachment("message 3 <c@site>")]
}

test "so is a first one that has an attachment" {
  inbox = inbox_of([folder_headers + email("a", [good_part("a.slog")]), email("b", [])])
  expect sources(inbox) == ["a.slog in message 1 <a@site>"]
  expect inbox.notices == [:no_attachment("message 2 <b@site>")]
}

test "a gap names a log that's labeled as text, after a mail server's own message" with scenarios {
  messages = [
    folder_headers + "\nText\n",
    email("a", [base64_part(log_at([0, 1]).encode(), "Content-Type: text/plain\n")]),
    log_at([9]).mailed("b"),
  ]

  expect run_on(mailbox(messages)) == CommandResult {
    stdout: csv_at([0, 1, 9]),
    stderr: "gap: pump-7 [temp] from 2027-01-07T08:01:00.000Z to 2027-01-07T08:09:00.000Z (8m0s), "
      + "between attachment 1 in message 1 <a@site> and b.slog in message 2 <b@site>\n",
  }
}

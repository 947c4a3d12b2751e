// Checks the names that the report gives messages and attachments.
import extra/mime
import server/scenarios { CommandResult }
import ./command { header, run_on }
import ./inbox { Inbox }
import ./monitor {
  Recording, attachment, base64_forward, email, forward, good_part, inbox_of, mailbox, sources,
}

// Returns an attachment called log.slog, with one sample.
fn same_name_part(time: Int, value: Int) -> Text {
  Recording { samples: [(time, [value])] }.attached("log.slog")
}

test "an attachment in a forward is named with the message that it came in" with scenarios {
  cut = Recording { samples: [(0, [1]), (1000, [2])] }.encode()[..24]
  forwards = [
    forward(email("1", [same_name_part(0, 1)])),
    forward(email("2", [attachment("log.slog", cut)])),
  ]

  expect run_on(mailbox([email("fw", forwards)])) == CommandResult {
    exit_code: 1,
    stdout: header + "pump,temp,1970-01-01T00:00:00.000Z,1\n",
    stderr: "undecodable: log.slog in attachment 2 <2@site> in message 1 <fw@site>: "
      + "it's truncated (at byte 24)\n",
  }
}

test "forwards are named from the innermost out" with scenarios {
  middle = email("mid", [forward(email("in", [same_name_part(9000, 2)]))])
  result = run_on(mailbox([email("out", [same_name_part(0, 1), forward(middle)])]))
  expect result.exit_code == 0
  expect result.stderr
    == "gap: pump [temp] from 1970-01-01T00:00:00.000Z to 1970-01-01T00:00:09.000Z (9s), "
      + "between log.slog in message 1 <out@site> and "
      + "log.slog in attachment 1 <in@site> in attachment 2 <mid@site> in message 1 <out@site>\n"
}

test "attachments that share a file name are told apart by their places" with scenarios {
  other = Recording { samples: [(1000, [22])] }.attached("other.slog")
  result = run_on(mailbox([email("1", [same_name_part(0, 21), other, same_name_part(0, 71)])]))
  expect result.exit_code == 1
  expect result.stderr.lines().last()
    == "conflict: pump [temp] at 1970-01-01T00:00:00.000Z: "
      + "21 from log.slog (attachment 1) in message 1 <1@site>; "
      + "71 from log.slog (attachment 3) in message 1 <1@site>"
}

test "a file's name or a message's ID can't act on the terminal" with scenarios {
  message = "Message-ID: <a\u{1b}[2J@site>\n" + attachment("b\u{202e}.png", "PNG")
  expect run_on(mailbox([message])).stderr
    == "undecodable: b\u{fffd}.png in message 1 <a\u{fffd}[2J@site>: "
      + "it isn't a sensor log (at byte 0)\n"
}

test "a forward that can't be opened is named as any attachment is" {
  headers = "Content-Disposition: attachment; filename=fw.eml\n"
  whole = base64_forward(email("in", [good_part("a.slog")]))
  damaged = base64_forward("abc").replace("YWJj", "YW*j")
  inbox = inbox_of([email("a", [headers + whole, headers + damaged])])
  expect sources(inbox) == ["a.slog in attachment 1 <in@site> in message 1 <a@site>"]
  expect inbox.notices is [:undecodable("fw.eml (attachment 2) in message 1 <a@site>", _)]
}

test "a forward's subject can't forge a line, and names that print alike get their places" {
  inner = email("in", [good_part("a\u{202d}"), good_part("a\u{202e}")])
    .replace("Message-ID: <in@site>", "Subject: =?utf-8?Q?hi=0Agap?=")
  expect sources(inbox_of([email("a", [forward(inner)])])) == [
    "a\u{fffd} (attachment 1) in attachment 1 \"hi\u{fffd}gap\" in message 1 <a@site>",
    "a\u{fffd} (attachment 2) in attachment 1 \"hi\u{fffd}gap\" in message 1 <a@site>",
  ]
}

test "a message is named even if its header is too long for the parser" {
  padding = "X-Padding: {"x".repeat(mime.Limits {}.max_header_bytes)}\n"
  expect inbox_of([padding + email("a", [])]).notices.first()
    is some(:malformed("message 1 <a@site>", _))
}

// The rest checks generated mail, which nests forwards and repeats file names.

type FileName = a | b
type Title = id | subject | id_and_subject | untitled
type Parts = List<Part> where it.size <= 4
type Mailbox = List<Mail> where it.size <= 2

data Mail { title: Title, parts: Parts }

type Part = text | log(name: FileName?, is_damaged: Bool) | forwarded(mail: Mail, is_encoded: Bool)

// `path` is different for each message and part. It's used for IDs, subjects and devices.
fn Mail.write(self, path: Str) -> Text {
  parts = List.filled_by(@parts.size, i => @parts[i].write("{path}.{i}"))
  id = "Message-ID: <{path}@site>\n"
  headers = match @title {
    :id => id
    :subject => "Subject: on {path}\n"
    :id_and_subject => "Subject: on {path}\n{id}"
    :untitled => ""
  }

  headers + email(path, parts).trim_prefix(id)
}

fn Part.write(self, path: Str) -> Text {
  match self {
    :text => "\nText\n"
    :log(name, is_damaged) => {
      bytes = Recording { device: path, samples: [] }.encode()
      attachment(name?.name else "", if is_damaged { bytes[..8] } else { bytes })
    }
    :forwarded(mail, false) => forward(mail.write(path))
    :forwarded(mail, true) => base64_forward(mail.write(path))
  }
}

// What a log has to be called.
data Named { device: Text, source: Text, is_damaged: Bool }

// `place` is the message's own, as in "message 1", and `outside` names the messages around it.
fn Mail.names(self, path: Str, place: Str, outside: Str) -> List<Named> {
  here = match @title {
    :id | :id_and_subject => " in {place} <{path}@site>{outside}"
    :subject => " in {place} \"on {path}\"{outside}"
    :untitled => " in {place}{outside}"
  }

  var names = List<Named>()
  for i, part in @parts {
    own_place = "attachment {@parts[..i + 1].count(one => one is not :text)}"
    match part {
      :text => {}
      :forwarded(mail, _) => names.append(mail.names("{path}.{i}", own_place, here))
      :log(name, is_damaged) => {
        is_shared = @parts.count(other => other is :log(its, _) and its == name) > 1
        label = match name {
          none => own_place
          some(file) if is_shared => "{file.name} ({own_place})"
          some(file) => "{file.name}"
        }

        names.push(Named { device: "{path}.{i}", source: label + here, is_damaged })
      }
    }
  }

  names
}

fn written(mails: Mailbox) -> List<Text> { List.filled_by(mails.size, i => mails[i].write("{i}")) }

fn undecodable(inbox: Inbox) -> List<Text> {
  inbox.notices.filter_map(one => if one is :undecodable(source, _) { copy source } else { none })
}

test "each attachment's name leads to the message that it came in" (mails: Mailbox) {
  var names = List<Named>()
  for i, mail in mails { names.append(mail.names("{i}", "message {i + 1}", "")) }

  inbox = inbox_of(written(mails))
  used = inbox.uploads.map(one => {
    Named { device: one.log.device, source: one.source, is_damaged: false }
  })

  expect used == names.filter(one => not one.is_damaged)
  expect undecodable(inbox) == names.filter(one => one.is_damaged).map(one => one.source)
}

test "no two attachments look alike" (mails: Mailbox) {
  inbox = inbox_of(written(mails))
  all = sources(inbox) + undecodable(inbox)
  expect Set.of(all).size == all.size
}

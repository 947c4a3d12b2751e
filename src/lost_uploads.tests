// Runs the real main on mail in which an upload could be lost without a word.
import server/scenarios { CommandResult }
import ./command { csv_at, lines, run_on }
import ./monitor { attachment, forward, log_at, mailbox, uuencoded }

// Returns a message's header and its text. Every message has the same boundary, as a monitor's do.
fn opening(id: Str) -> Text {
  "Message-ID: <{id}@s>\nContent-Type: multipart/mixed; boundary=b\n\n--b\n\nReadings.\n"
}

fn log_part(name: Str, minutes: [Int]) -> Text {
  "--b\n" + attachment("{name}.slog", log_at(minutes).encode())
}

fn upload(id: Str, name: Str, minutes: [Int]) -> Text {
  opening(id) + log_part(name, minutes) + "--b--\n"
}

// Cuts each line of the report down to its kind and its message, if it has one, and drops repeats.
fn in_brief(result: CommandResult) -> CommandResult {
  var headings = result.stderr.lines().map(line => {
    (kind, some(rest)) = line.cut(':') else panic("each line has a kind")
    if kind == "gap" { "gap\n" } else { "{kind}:{rest.cut(':').0}\n" }
  })

  headings.dedup()
  CommandResult { ..result, stderr: headings.join("") }
}

test "a forwarded upload that stops before its log is reported" with scenarios {
  message = "Message-ID: <fw@s>\nContent-Type: multipart/mixed; boundary=out\n\n"
    + "--out\n{forward(upload("1", "a", [0, 1, 2]))}--out\n{forward(opening("2"))}--out--\n"
  expect in_brief(run_on(mailbox([message]))) == CommandResult {
    exit_code: 1,
    stdout: csv_at([0, 1, 2]),
    stderr: lines(["malformed: message 1 <fw@s>"]),
  }
}

test "so is an empty forward in Base64" with scenarios {
  empty = "--b\nContent-Type: message/rfc822; name=\"upload.eml\"\n"
    + "Content-Transfer-Encoding: base64\n\n\n"
  message = opening("1") + log_part("a", [0, 1, 2]) + empty + "--b--\n"
  expect in_brief(run_on(mailbox([message]))) == CommandResult {
    exit_code: 1,
    stdout: csv_at([0, 1, 2]),
    stderr: lines(["malformed: message 1 <1@s>"]),
  }
}

test "an upload that stops in mid-line swallows the next, and is reported" with scenarios {
  (cut, minutes) = each(
    (opening("2") + log_part("b", [3, 4]) + "--b\n\nOne more log fol", List.filled_by(5, m => m)),
    ("Subject: Upload 2\nMessage-ID: <2@s>", List.filled_by(3, m => m)),
  )

  input = mailbox([upload("1", "a", [0, 1, 2]), cut]).trim_end()
    + mailbox([upload("3", "c", [30, 31]), upload("4", "d", [40])])
  expect in_brief(run_on(input)) == CommandResult {
    exit_code: 1,
    stdout: csv_at(minutes + [40]),
    stderr: lines(["malformed: message 2 <2@s>", "gap"]),
  }
}

test "one that stops after a line of its header is reported, and the next is used" with scenarios {
  input = mailbox([upload("1", "a", [0, 1, 2]), "Subject: Upload 2\nMessage-ID: <2@s>"])
    + mailbox([upload("3", "c", [30, 31])])
  expect in_brief(run_on(input)) == CommandResult {
    exit_code: 1,
    stdout: csv_at([0, 1, 2, 30, 31]),
    stderr: lines(["malformed: message 2 <2@s>", "gap"]),
  }
}

fn plain_upload(id: Str, text: Str, name: Str, minutes: [Int]) -> Text {
  "Message-ID: <{id}@s>\n\n{text}{uuencoded("{name}.slog", log_at(minutes).encode())}"
}

test "a swallowed upload in uuencode is reported, and isn't used" with scenarios {
  (first, second) = (plain_upload("1", "", "a", [0, 1, 2]), plain_upload("2", "", "b", [3, 4]))
  length = first.trim_prefix("Message-ID: <1@s>\n\n").size + mailbox([second]).size
  input = each(mailbox([first]) + "From root\n{second}\n", mailbox([
    "Content-Length: {length}\n{first}",
    second,
  ]))

  expect in_brief(run_on(input)) == CommandResult {
    exit_code: 1,
    stdout: csv_at([0, 1, 2]),
    stderr: lines(["malformed: message 1 <1@s>"]),
  }
}

test "whole mail may have no attachment, begin a line with From, or quote one" with scenarios {
  quote = "Here it is again. You wrote:\n> From m@site Thu Jan  7 08:00:00 2027\n"
    + "> Message-ID: <0@s>\n> Content-Type: text/plain\n>\n> Please resend."
  forwarded = forward(upload("in", "c", [5]).replace("=b\n", "=fb\n").replace("--b", "--fb"))
  input = mailbox([
    plain_upload("1", "From the roof, as asked.\n\n", "a", [0, 1, 2]),
    upload("2", "b", [3, 4]).replace("Readings.", quote),
    "{opening("3")}--b\n{forwarded}--b--\n",
    "Message-ID: <4@s>\n\nThanks.\n",
  ])

  expect in_brief(run_on(input)) == CommandResult {
    stdout: csv_at([0, 1, 2, 3, 4, 5]),
    stderr: lines(["no attachment: message 4 <4@s>"]),
  }
}

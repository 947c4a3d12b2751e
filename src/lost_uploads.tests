// Runs the real main on mail in which an upload could be lost without a word.
import server/scenarios { CommandResult }
import ./command { csv_at, lines, run_on }
import ./monitor { base64_forward, email, forward, log_at, mailbox, unclosed, uuencoded }

// Every upload has the same boundary, as a monitor's do.
fn upload(id: Str, name: Str, minutes: [Int], parts: List<Text> = []) -> Text {
  email(id, [log_at(minutes).attached("{name}.slog")] + parts, boundary: "b")
}

// Cuts each line of the report down to its kind and its message, if it has one, and drops repeats.
fn in_brief(result: CommandResult) -> CommandResult {
  var headings = result.stderr.lines().map(line => {
    (kind, some(rest)) = line.cut(':') else panic("each line has a kind")
    if kind == "gap" { "gap\n" } else { "{kind}:{rest.cut(':').0}\n" }
  })

  headings.dedup()
  CommandResult { ..result, stderr: headings.join("") }
}

test "a forwarded upload that stops before its log is reported" with scenarios {
  cut = unclosed(email("2", [], boundary: "b"))
  message = email("fw", [forward(upload("1", "a", [0, 1, 2])), forward(cut)])
  expect in_brief(run_on(mailbox([message]))) == CommandResult {
    exit_code: 1,
    stdout: csv_at([0, 1, 2]),
    stderr: lines(["malformed: message 1 <fw@site>"]),
  }
}

test "so is an empty forward in Base64" with scenarios {
  empty = base64_forward("").replace("rfc822", "rfc822; name=\"upload.eml\"")
  message = upload("1", "a", [0, 1, 2], [empty])
  expect in_brief(run_on(mailbox([message]))) == CommandResult {
    exit_code: 1,
    stdout: csv_at([0, 1, 2]),
    stderr: lines(["malformed: message 1 <1@site>"]),
  }
}

test "an upload that stops in mid-line swallows the next, and is reported" with scenarios {
  (cut, minutes) = each(
    (unclosed(upload("2", "b", [3, 4], ["\nOne more log fol\n"])), List.filled_by(5, m => m)),
    ("Subject: Upload 2\nMessage-ID: <2@site>", List.filled_by(3, m => m)),
  )

  input = mailbox([upload("1", "a", [0, 1, 2]), cut]).trim_end()
    + mailbox([upload("3", "c", [30, 31]), upload("4", "d", [40])])
  expect in_brief(run_on(input)) == CommandResult {
    exit_code: 1,
    stdout: csv_at(minutes + [40]),
    stderr: lines(["malformed: message 2 <2@site>", "gap"]),
  }
}

test "one that stops after a line of its header is reported, and the next is used" with scenarios {
  input = mailbox([upload("1", "a", [0, 1, 2]), "Subject: Upload 2\nMessage-ID: <2@site>"])
    + mailbox([upload("3", "c", [30, 31])])
  expect in_brief(run_on(input)) == CommandResult {
    exit_code: 1,
    stdout: csv_at([0, 1, 2, 30, 31]),
    stderr: lines(["malformed: message 2 <2@site>", "gap"]),
  }
}

fn plain_upload(id: Str, text: Str, name: Str, minutes: [Int]) -> Text {
  "Message-ID: <{id}@site>\n\n{text}{uuencoded("{name}.slog", log_at(minutes).encode())}"
}

test "a swallowed upload in uuencode is reported, and isn't used" with scenarios {
  (first, second) = (plain_upload("1", "", "a", [0, 1, 2]), plain_upload("2", "", "b", [3, 4]))
  length = first.trim_prefix("Message-ID: <1@site>\n\n").size + mailbox([second]).size
  input = each(mailbox([first]) + "From root\n{second}\n", mailbox([
    "Content-Length: {length}\n{first}",
    second,
  ]))

  expect in_brief(run_on(input)) == CommandResult {
    exit_code: 1,
    stdout: csv_at([0, 1, 2]),
    stderr: lines(["malformed: message 1 <1@site>"]),
  }
}

test "whole mail may have no attachment, begin a line with From, or quote one" with scenarios {
  quote = "Here it is again. You wrote:\n> From m@site Thu Jan  7 08:00:00 2027\n"
    + "> Message-ID: <0@site>\n> Content-Type: text/plain\n>\n> Please resend."
  forwarded = forward(email("in", [log_at([5]).attached("c.slog")]))
  input = mailbox([
    plain_upload("1", "From the roof, as asked.\n\n", "a", [0, 1, 2]),
    upload("2", "b", [3, 4]).replace("Here are my readings.", quote),
    email("3", [forwarded], boundary: "b"),
    "Message-ID: <4@site>\n\nThanks.\n",
  ])

  expect in_brief(run_on(input)) == CommandResult {
    stdout: csv_at([0, 1, 2, 3, 4, 5]),
    stderr: lines(["no attachment: message 4 <4@site>"]),
  }
}

// Runs the real main on mail in which an upload could be lost without a word.
import server/scenarios { run_command }
import ./main
import ./monitor { attachment, forward, log_at, mailbox }

// Returns a message's header and its text. Every message has the same boundary, as a monitor's do.
fn opening(id: Str) -> Text {
  "Message-ID: <{id}@s>\nContent-Type: multipart/mixed; boundary=b\n\n--b\n\nReadings.\n"
}

fn log_part(name: Str, minutes: [Int]) -> Text {
  "--b\n" + attachment("{name}.slog", log_at(minutes).encode())
}

fn upload(id: Str, name: Str, minutes: [Int]) -> Text {
  opening(id) + log_part(name, minutes) + "--b--\n"
}

// Checks the exit code, that the CSV has just these minutes, and how the report's lines begin.
fn expect_run(input: Str, exit_code: Int, minutes: [Int], report: [Text]) {
  rows = minutes.map(m => "pump-7,temp,2027-01-07T08:{m.zero_pad(2)}:00.000Z,{20 + m}\n")
  scenarios.run(main.main, autostart: false, () => {
    result = run_command("-", input)
    expect result.exit_code == exit_code
    expect result.stdout == "device,channel,time,value\n" + rows.join("")

    var lines =
      result.stderr.lines().map(line => line.split_text(": ").list().first_items(2).join(": "))
    lines.dedup()
    expect lines == report
  })
}

test "a forwarded upload that stops before its log is reported" with scenarios {
  message = "Message-ID: <fw@s>\nContent-Type: multipart/mixed; boundary=out\n\n"
    + "--out\n{forward(upload("1", "a", [0, 1, 2]))}--out\n{forward(opening("2"))}--out--\n"
  expect_run(mailbox([message]), 1, [0, 1, 2], ["malformed: message 1 <fw@s>"])
}

test "so is an empty forward in Base64" with scenarios {
  empty = "--b\nContent-Type: message/rfc822; name=\"upload.eml\"\n"
    + "Content-Transfer-Encoding: base64\n\n\n"
  message = opening("1") + log_part("a", [0, 1, 2]) + empty + "--b--\n"
  expect_run(mailbox([message]), 1, [0, 1, 2], ["malformed: message 1 <1@s>"])
}

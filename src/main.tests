// These tests run the real main on a simulated machine.
import crc
import csv
import server/scenarios { CommandResult, run_command, start_command }
import ./command { csv_at, header, lines, reported, run_on }
import ./monitor {
  Recording, attachment, base64_part, email, forward, log_at, log_of, mailbox, mailbox_of,
  temp_and_volts,
}

test "uploads become one series for each device and channel" with scenarios {
  messages = [
    Recording { channels: ["volts", "temp"], samples: [(1000, [5, -2])] }.mailed("a"),
    Recording { device: "fan", samples: [(1_799_308_800_250, [30])] }.mailed("b"),
    Recording { channels: ["temp", "volts"], samples: [(0, [-1, 4])] }.mailed("c"),
    Recording { samples: [] }.mailed("d"),
  ]

  stdout = header + lines([
    "fan,temp,2027-01-07T08:00:00.250Z,30",
    "pump,temp,1970-01-01T00:00:00.000Z,-1",
    "pump,temp,1970-01-01T00:00:01.000Z,-2",
    "pump,volts,1970-01-01T00:00:00.000Z,4",
    "pump,volts,1970-01-01T00:00:01.000Z,5",
  ])

  expect run_on(mailbox(messages)) == CommandResult { stdout }
  scenarios.run(main, autostart: false, files: [("in", mailbox(messages))], () => {
    expect run_command("in") == CommandResult { stdout }
  })
}

test "gaps and overlaps are listed in order of time, with their channels" with scenarios {
  messages = [
    Recording { channels: ["a", "b"], samples: [(3_601_500, [1, 1])] }.mailed("late"),
    Recording { channels: ["a", "b"], samples: [(0, [1, 1]), (1000, [2, 2])] }.mailed("early"),
    Recording { channels: ["b"], samples: [(1000, [2])] }.mailed("again"),
    Recording { channels: ["b"], samples: [(0, [1])] }.mailed("first"),
    Recording { device: "fan", channels: ["a"], samples: [(500, [9])] }.mailed("other"),
  ]

  stderr = lines([
    "overlap: pump [b] from 1970-01-01T00:00:00.000Z to 1970-01-01T00:00:00.000Z (0s), "
      + "between early.slog in message 2 <early@site> and first.slog in message 4 <first@site>",
    "gap: pump [a] from 1970-01-01T00:00:01.000Z to 1970-01-01T01:00:01.500Z (1h0m0.5s), "
      + "between early.slog in message 2 <early@site> and late.slog in message 1 <late@site>",
    "overlap: pump [b] from 1970-01-01T00:00:01.000Z to 1970-01-01T00:00:01.000Z (0s), "
      + "between early.slog in message 2 <early@site> and again.slog in message 3 <again@site>",
    "gap: pump [b] from 1970-01-01T00:00:01.000Z to 1970-01-01T01:00:01.500Z (1h0m0.5s), "
      + "between again.slog in message 3 <again@site> and late.slog in message 1 <late@site>",
  ])

  result = run_on(mailbox(messages))
  expect result.exit_code == 0 and result.stderr == stderr
}

test "an outage in a log that's sent twice is listed once, between its overlaps" with scenarios {
  a_and_b = "between a.slog in message 1 <a@site> and b.slog in message 2 <b@site>"
  expect run_on(mailbox_of([log_at([0, 1, 30]), log_at([0, 1, 30])])) == CommandResult {
    stdout: csv_at([0, 1, 30]),
    stderr: lines([
      "overlap: pump-7 [temp] from 2027-01-07T08:00:00.000Z to 2027-01-07T08:01:00.000Z (1m0s), "
        + a_and_b,
      "gap: pump-7 [temp] from 2027-01-07T08:01:00.000Z to 2027-01-07T08:30:00.000Z (29m0s), "
        + "inside a.slog in message 1 <a@site>",
      "overlap: pump-7 [temp] from 2027-01-07T08:30:00.000Z to 2027-01-07T08:30:00.000Z (0s), "
        + a_and_b,
    ]),
  }
}

test "a channel that an upload lacks has a gap of its own" with scenarios {
  messages = [
    log_of("pump-7", [(0, [20, 12]), (1, [21, 12])], temp_and_volts).mailed("a"),
    log_of("pump-7", [(1, [21]), (2, [22])]).mailed("b"),
    log_of("pump-7", [(10, [11, 30])], ["volts", "temp"]).mailed("c"),
  ]

  expect run_on(mailbox(messages)) == CommandResult {
    stdout: header + lines([
      "pump-7,temp,2027-01-07T08:00:00.000Z,20",
      "pump-7,temp,2027-01-07T08:01:00.000Z,21",
      "pump-7,temp,2027-01-07T08:02:00.000Z,22",
      "pump-7,temp,2027-01-07T08:10:00.000Z,30",
      "pump-7,volts,2027-01-07T08:00:00.000Z,12",
      "pump-7,volts,2027-01-07T08:01:00.000Z,12",
      "pump-7,volts,2027-01-07T08:10:00.000Z,11",
    ]),
    stderr: lines([
      "overlap: pump-7 [temp] from 2027-01-07T08:01:00.000Z to 2027-01-07T08:01:00.000Z (0s), "
        + "between a.slog in message 1 <a@site> and b.slog in message 2 <b@site>",
      "gap: pump-7 [volts] from 2027-01-07T08:01:00.000Z to 2027-01-07T08:10:00.000Z (9m0s), "
        + "between a.slog in message 1 <a@site> and c.slog in message 3 <c@site>",
      "gap: pump-7 [temp] from 2027-01-07T08:02:00.000Z to 2027-01-07T08:10:00.000Z (8m0s), "
        + "between b.slog in message 2 <b@site> and c.slog in message 3 <c@site>",
    ]),
  }
}

test "channels share a line for a gap, which can be as long as time allows" with scenarios {
  messages = [
    Recording { channels: ["a", "b"], samples: [(0, [1, 1])] }.mailed("x"),
    Recording { channels: ["a", "b"], samples: [(253_402_300_799_999, [1, 1])] }.mailed("y"),
  ]

  expect run_on(mailbox(messages)).stderr
    == "gap: pump [a, b] from 1970-01-01T00:00:00.000Z to 9999-12-31T23:59:59.999Z "
      + "(70389527h59m59.999s), "
      + "between x.slog in message 1 <x@site> and y.slog in message 2 <y@site>\n"
}

test "each monitor's own interval says how long a silence is a gap" with scenarios {
  messages = [
    Recording { interval: 60_000, samples: [(0, [1])] }.mailed("a"),
    Recording { interval: 60_000, samples: [(90_000, [2])] }.mailed("b"),
    Recording { interval: 10, samples: [(150_000, [3])] }.mailed("c"),
    Recording { interval: 60_000, samples: [(150_020, [4])] }.mailed("d"),
  ]

  expect run_on(mailbox(messages)).stderr
    == "gap: pump [temp] from 1970-01-01T00:02:30.000Z to 1970-01-01T00:02:30.020Z (20ms), "
      + "between c.slog in message 3 <c@site> and d.slog in message 4 <d@site>\n"
}

test "a resend with another interval can't hide a gap, wherever it is" with scenarios {
  fast = Recording { interval: 1000, samples: [(0, [1])] }.mailed("fast")
  slow = Recording { interval: 60_000, samples: [(0, [1])] }.mailed("slow")
  next = Recording { samples: [(30_000, [2])] }.mailed("next")
  expect run_on(mailbox(each([fast, slow, next], [slow, fast, next]))).stderr.contains(
    "gap: pump [temp] from 1970-01-01T00:00:00.000Z to 1970-01-01T00:00:30.000Z (30s), "
      + "between fast.slog"
  )
}

test "a conflict is reported, and left out of the series" with scenarios {
  messages = [
    Recording { samples: [(0, [1]), (1000, [2])] }.mailed("a"),
    Recording { samples: [(0, [1]), (1000, [3])] }.mailed("b"),
  ]

  expect run_on(mailbox(messages)) == CommandResult {
    exit_code: 1,
    stdout: header + "pump,temp,1970-01-01T00:00:00.000Z,1\n",
    stderr: "overlap: pump [temp] from 1970-01-01T00:00:00.000Z to 1970-01-01T00:00:01.000Z (1s), "
      + "between a.slog in message 1 <a@site> and b.slog in message 2 <b@site>\n"
      + "conflict: pump [temp] at 1970-01-01T00:00:01.000Z: "
      + "2 from a.slog in message 1 <a@site>; 3 from b.slog in message 2 <b@site>\n",
  }
}

test "none of a damaged log is used, and the next one is" with scenarios {
  cut = Recording { samples: [(0, [1]), (1000, [2])] }.encode()[..24]
  messages = [
    email("a", [attachment("a.slog", cut)]),
    Recording { samples: [(2000, [3])] }.mailed("b"),
  ]

  expect run_on(mailbox(messages)) == CommandResult {
    exit_code: 1,
    stdout: header + "pump,temp,1970-01-01T00:00:02.000Z,3\n",
    stderr: "undecodable: a.slog in message 1 <a@site>: it's truncated (at byte 24)\n",
  }
}

test "a logo and a log with a padded varint are named, and the log between is used" with scenarios {
  // The last reading is 25, which is written as 0x32, but here takes two bytes.
  whole = log_at([5]).encode()
  var padded = concat([whole[..whole.size - 5], [0xb2, 0]])
  padded.put_le32(crc.crc32(0, padded))
  parts = [
    attachment("logo.png", "PNG"),
    log_at([0, 1]).attached("a.slog"),
    attachment("b.slog", padded),
  ]

  expect run_on(mailbox([email("a", parts)])) == CommandResult {
    exit_code: 1,
    stdout: csv_at([0, 1]),
    stderr: lines([
      "undecodable: logo.png in message 1 <a@site>: it isn't a sensor log (at byte 0)",
      "undecodable: b.slog in message 1 <a@site>: "
        + "a varint is non-minimal or has over 64 bits (at byte 29)",
    ]),
  }
}

test "a gap names a log that's labeled as text, after a mail server's own message" with scenarios {
  messages = [
    "Subject: DON'T DELETE THIS MESSAGE -- FOLDER INTERNAL DATA\nX-IMAP: 1 2\n\nText\n",
    email("a", [base64_part(log_at([0, 1]).encode(), "Content-Type: text/plain\n")]),
    log_at([9]).mailed("b"),
  ]

  expect run_on(mailbox(messages)) == CommandResult {
    stdout: csv_at([0, 1, 9]),
    stderr: "gap: pump-7 [temp] from 2027-01-07T08:01:00.000Z to 2027-01-07T08:09:00.000Z (8m0s), "
      + "between attachment 1 in message 1 <a@site> and b.slog in message 2 <b@site>\n",
  }
}

// Returns an attachment called log.slog, with one sample.
fn same_name_part(time: Int, value: Int) -> Text {
  Recording { samples: [(time, [value])] }.attached("log.slog")
}

test "an attachment in a forward is named with the message that it came in" with scenarios {
  cut = Recording { samples: [(0, [1]), (1000, [2])] }.encode()[..24]
  forwards = [
    forward(email("1", [same_name_part(0, 1)])),
    forward(email("2", [attachment("log.slog", cut)])),
  ]

  expect run_on(mailbox([email("fw", forwards)])) == CommandResult {
    exit_code: 1,
    stdout: header + "pump,temp,1970-01-01T00:00:00.000Z,1\n",
    stderr: "undecodable: log.slog in attachment 2 <2@site> in message 1 <fw@site>: "
      + "it's truncated (at byte 24)\n",
  }
}

test "forwards are named from the innermost out" with scenarios {
  middle = email("mid", [forward(email("in", [same_name_part(9000, 2)]))])
  result = run_on(mailbox([email("out", [same_name_part(0, 1), forward(middle)])]))
  expect result.exit_code == 0
  expect result.stderr
    == "gap: pump [temp] from 1970-01-01T00:00:00.000Z to 1970-01-01T00:00:09.000Z (9s), "
      + "between log.slog in message 1 <out@site> and "
      + "log.slog in attachment 1 <in@site> in attachment 2 <mid@site> in message 1 <out@site>\n"
}

test "attachments that share a file name are told apart by their places" with scenarios {
  other = Recording { samples: [(1000, [22])] }.attached("other.slog")
  result = run_on(mailbox([email("1", [same_name_part(0, 21), other, same_name_part(0, 71)])]))
  expect result.exit_code == 1
  expect result.stderr.lines().last()
    == "conflict: pump [temp] at 1970-01-01T00:00:00.000Z: "
      + "21 from log.slog (attachment 1) in message 1 <1@site>; "
      + "71 from log.slog (attachment 3) in message 1 <1@site>"
}

test "mail that's marked as deleted is used" with scenarios {
  mark = each("X-Status: D\n", "X-Mozilla-Status: 0009\n")
  expect run_on(mailbox([mark + Recording { samples: [(0, [1])] }.mailed("a")]))
    == CommandResult { stdout: header + "pump,temp,1970-01-01T00:00:00.000Z,1\n" }
}

test "names can't break a row, run as a formula or merge" with scenarios {
  recording = Recording { device: "a,\"b\"", channels: ["'=1+1", "=1+1"], samples: [(0, [1, -2])] }
  expect csv.rows(run_on(mailbox([recording.mailed("a")])).stdout, ',')[1..] == [
    ["a,\"b\"", "''=1+1", "1970-01-01T00:00:00.000Z", "1"],
    ["a,\"b\"", "'=1+1", "1970-01-01T00:00:00.000Z", "-2"],
  ]
}

test "a file's name or a message's ID can't act on the terminal" with scenarios {
  message = "Message-ID: <a\u{1b}[2J@site>\n" + attachment("b\u{202e}.png", "PNG")
  expect run_on(mailbox([message])).stderr
    == "undecodable: b\u{fffd}.png in message 1 <a\u{fffd}[2J@site>: "
      + "it isn't a sensor log (at byte 0)\n"
}

const example: [u8] = embed "../examples/site.mbox"

test "the README's example" with scenarios {
  result = run_on(example)
  expect result.exit_code == 1
  expect reported(result) == ["undecodable", "overlap", "gap", "conflict"]
  expect result.stdout.lines()[1..4] == [
    "pump-7,temp,2027-01-07T08:00:00.000Z,21",
    "pump-7,temp,2027-01-07T08:01:00.000Z,22",
    "pump-7,temp,2027-01-07T08:03:00.000Z,23",
  ]
}

test "the README's table" with scenarios {
  expect run_on(example, "--every 2m").stdout == lines([
    "time,pump-7 [temp],pump-7 [volts],incomplete",
    "2027-01-07T08:00:00.000Z,21.5,12,",
    "2027-01-07T08:02:00.000Z,23,11,pump-7 [temp]",
    "2027-01-07T08:04:00.000Z,,,pump-7 [temp] and pump-7 [volts]",
    "2027-01-07T08:30:00.000Z,-4,12,",
  ])
}

test "an empty mailbox, and input that isn't one" with scenarios {
  scenarios.run(main, autostart: false, files: [("in", "")], () => {
    expect run_command("in") == CommandResult { stdout: header }
    expect run_command("x")
      == CommandResult { exit_code: 2, stderr: "sensorlog: \"x\": no such file or folder\n" }
    expect run_command("-", input: "hello\n") == CommandResult {
      exit_code: 2,
      stderr: "sensorlog: the file isn't an mbox, "
        + "because it doesn't begin with a From line that ends in LF or CR LF\n",
    }

    expect run_command("").exit_code == 2
    expect run_command("--help").stdout.contains("usage")
  })
}

test "a reader that goes away ends the tool with 141" with scenarios {
  scenarios.run(main, autostart: false, files: [("in", "")], () => {
    process = start_command("in")
    process.close_output()
    expect process.wait_for_exit(1m) == 141
  })
}

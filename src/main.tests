// Checks the command as a whole: its main job, its exit codes and README.md's examples. A test of
// one subject goes beside that subject's module.
import crc
import server/scenarios { CommandResult, run_command, start_command }
import ./command { csv_at, header, lines, reported, run_on }
import ./monitor { Recording, attachment, email, log_at, mailbox }

test "uploads become one series for each device and channel" with scenarios {
  messages = [
    Recording { channels: ["volts", "temp"], samples: [(1000, [5, -2])] }.mailed("a"),
    Recording { device: "fan", samples: [(1_799_308_800_250, [30])] }.mailed("b"),
    Recording { channels: ["temp", "volts"], samples: [(0, [-1, 4])] }.mailed("c"),
    Recording { samples: [] }.mailed("d"),
  ]

  stdout = header + lines([
    "fan,temp,2027-01-07T08:00:00.250Z,30",
    "pump,temp,1970-01-01T00:00:00.000Z,-1",
    "pump,temp,1970-01-01T00:00:01.000Z,-2",
    "pump,volts,1970-01-01T00:00:00.000Z,4",
    "pump,volts,1970-01-01T00:00:01.000Z,5",
  ])

  expect run_on(mailbox(messages)) == CommandResult { stdout }
  scenarios.run(main, autostart: false, files: [("in", mailbox(messages))], () => {
    expect run_command("in") == CommandResult { stdout }
  })
}

test "a conflict is reported, and left out of the series" with scenarios {
  messages = [
    Recording { samples: [(0, [1]), (1000, [2])] }.mailed("a"),
    Recording { samples: [(0, [1]), (1000, [3])] }.mailed("b"),
  ]

  expect run_on(mailbox(messages)) == CommandResult {
    exit_code: 1,
    stdout: header + "pump,temp,1970-01-01T00:00:00.000Z,1\n",
    stderr: "overlap: pump [temp] from 1970-01-01T00:00:00.000Z to 1970-01-01T00:00:01.000Z (1s), "
      + "between a.slog in message 1 <a@site> and b.slog in message 2 <b@site>\n"
      + "conflict: pump [temp] at 1970-01-01T00:00:01.000Z: "
      + "2 from a.slog in message 1 <a@site>; 3 from b.slog in message 2 <b@site>\n",
  }
}

test "none of a damaged log is used, and the next one is" with scenarios {
  cut = Recording { samples: [(0, [1]), (1000, [2])] }.encode()[..24]
  messages = [
    email("a", [attachment("a.slog", cut)]),
    Recording { samples: [(2000, [3])] }.mailed("b"),
  ]

  expect run_on(mailbox(messages)) == CommandResult {
    exit_code: 1,
    stdout: header + "pump,temp,1970-01-01T00:00:02.000Z,3\n",
    stderr: "undecodable: a.slog in message 1 <a@site>: it's truncated (at byte 24)\n",
  }
}

test "a logo and a log with a padded varint are named, and the log between is used" with scenarios {
  // The last reading is 25, which is written as 0x32, but here takes two bytes.
  whole = log_at([5]).encode()
  var padded = concat([whole[..whole.size - 5], [0xb2, 0]])
  padded.put_le32(crc.crc32(0, padded))
  parts = [
    attachment("logo.png", "PNG"),
    log_at([0, 1]).attached("a.slog"),
    attachment("b.slog", padded),
  ]

  expect run_on(mailbox([email("a", parts)])) == CommandResult {
    exit_code: 1,
    stdout: csv_at([0, 1]),
    stderr: lines([
      "undecodable: logo.png in message 1 <a@site>: it isn't a sensor log (at byte 0)",
      "undecodable: b.slog in message 1 <a@site>: "
        + "a varint is non-minimal or has over 64 bits (at byte 29)",
    ]),
  }
}

const example: [u8] = embed "../examples/site.mbox"

test "the README's example" with scenarios {
  result = run_on(example)
  expect result.exit_code == 1
  expect reported(result) == ["undecodable", "overlap", "gap", "conflict"]
  expect result.stdout.lines()[1..4] == [
    "pump-7,temp,2027-01-07T08:00:00.000Z,21",
    "pump-7,temp,2027-01-07T08:01:00.000Z,22",
    "pump-7,temp,2027-01-07T08:03:00.000Z,23",
  ]
}

test "the README's table" with scenarios {
  expect run_on(example, "--every 2m").stdout == lines([
    "time,pump-7 [temp],pump-7 [volts],incomplete",
    "2027-01-07T08:00:00.000Z,21.5,12,",
    "2027-01-07T08:02:00.000Z,23,11,pump-7 [temp]",
    "2027-01-07T08:04:00.000Z,,,pump-7 [temp] and pump-7 [volts]",
    "2027-01-07T08:30:00.000Z,-4,12,",
  ])
}

test "an empty mailbox, and input that isn't one" with scenarios {
  scenarios.run(main, autostart: false, files: [("in", "")], () => {
    expect run_command("in") == CommandResult { stdout: header }
    expect run_command("x")
      == CommandResult { exit_code: 2, stderr: "sensorlog: \"x\": no such file or folder\n" }
    expect run_command("-", input: "hello\n") == CommandResult {
      exit_code: 2,
      stderr: "sensorlog: the file isn't an mbox, "
        + "because it doesn't begin with a From line that ends in LF or CR LF\n",
    }

    expect run_command("").exit_code == 2
    expect run_command("--help").stdout.contains("usage")
  })
}

test "a reader that goes away ends the tool with 141" with scenarios {
  scenarios.run(main, autostart: false, files: [("in", "")], () => {
    process = start_command("in")
    process.close_output()
    expect process.wait_for_exit(1m) == 141
  })
}

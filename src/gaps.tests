// Runs the real main on logs that have silences between them, or inside them.
import server/scenarios { CommandResult }
import ./command { expect_listed, header, lines, run_on }
import ./monitor { Recording, eight_o_clock, log_at, log_of, mailbox, minute, temp_and_volts }

test "each monitor's own interval says how long a silence is a gap" with scenarios {
  messages = [
    Recording { interval: 60_000, samples: [(0, [1])] }.mailed("a"),
    Recording { interval: 60_000, samples: [(90_000, [2])] }.mailed("b"),
    Recording { interval: 10, samples: [(150_000, [3])] }.mailed("c"),
    Recording { interval: 60_000, samples: [(150_020, [4])] }.mailed("d"),
  ]

  expect run_on(mailbox(messages)).stderr
    == "gap: pump [temp] from 1970-01-01T00:02:30.000Z to 1970-01-01T00:02:30.020Z (20ms), "
      + "between c.slog in message 3 <c@site> and d.slog in message 4 <d@site>\n"
}

test "a resend with another interval can't hide a gap, wherever it is" with scenarios {
  fast = Recording { interval: 1000, samples: [(0, [1])] }.mailed("fast")
  slow = Recording { interval: 60_000, samples: [(0, [1])] }.mailed("slow")
  next = Recording { samples: [(30_000, [2])] }.mailed("next")
  expect run_on(mailbox(each([fast, slow, next], [slow, fast, next]))).stderr.contains(
    "gap: pump [temp] from 1970-01-01T00:00:00.000Z to 1970-01-01T00:00:30.000Z (30s), "
      + "between fast.slog"
  )
}

test "a power cut is listed when old readings are resent with new ones" with scenarios {
  expect_listed(
    :gap,
    [log_at([0, 1, 2], temp_and_volts), log_at([0, 1, 2, 30, 31], temp_and_volts)],
    [
      "gap: pump-7 [temp, volts] from 2027-01-07T08:02:00.000Z to 2027-01-07T08:30:00.000Z (28m0s), "
        + "inside b.slog in message 2 <b@site>",
    ],
  )
}

test "a silence inside a log is a gap after one and a half intervals" with scenarios {
  samples = [0, 90_000, 180_001].map(time => (eight_o_clock + time, List.filled(1, 20)))
  expect_listed(
    :gap,
    [Recording { device: "pump-7", interval: minute, samples }],
    [
      "gap: pump-7 [temp] from 2027-01-07T08:01:30.000Z to 2027-01-07T08:03:00.001Z (1m30.001s), "
        + "inside a.slog in message 1 <a@site>",
    ],
  )
}

test "another upload can shorten a silence" with scenarios {
  expect_listed(
    :gap,
    [log_at([0, 1, 10, 11]), log_at([2, 3, 4])],
    [
      "gap: pump-7 [temp] from 2027-01-07T08:04:00.000Z to 2027-01-07T08:10:00.000Z (6m0s), "
        + "inside a.slog in message 1 <a@site>",
    ],
  )
}

test "another upload can split a silence, or fill it" with scenarios {
  expect_listed(:gap, [log_at([0, 4]), log_at([1, 2, 3])], [])
  expect_listed(
    :gap,
    [log_at([0, 4]), log_at([2], interval: 60 * minute)],
    [
      "gap: pump-7 [temp] from 2027-01-07T08:00:00.000Z to 2027-01-07T08:02:00.000Z (2m0s), "
        + "inside a.slog in message 1 <a@site>",
      "gap: pump-7 [temp] from 2027-01-07T08:02:00.000Z to 2027-01-07T08:04:00.000Z (2m0s), "
        + "inside a.slog in message 1 <a@site>",
    ],
  )
}

test "a gap is listed once, with the first of the fastest logs that qualify" with scenarios {
  expect_listed(
    :gap,
    [log_at([0, 20], interval: 20 * minute), log_at([1, 20]), log_at([0, 1, 20])],
    [
      "gap: pump-7 [temp] from 2027-01-07T08:01:00.000Z to 2027-01-07T08:20:00.000Z (19m0s), "
        + "inside b.slog in message 2 <b@site>",
    ],
  )
}

test "a gap inside two logs goes by the shorter interval, wherever it is" with scenarios {
  slow = log_at([0, 30], interval: 10 * minute).mailed("slow")
  fast = log_at([0, 30]).mailed("fast")
  (messages, position) = each(([slow, fast], 2), ([fast, slow], 1))
  result = run_on(mailbox(messages), "--every 5m --to 2027-01-07T08:05:00Z")
  expect result.exit_code == 0
  expect result.stdout
    == "time,pump-7 [temp],incomplete\n2027-01-07T08:00:00.000Z,20,pump-7 [temp]\n"
  expect result.stderr.lines().last()
    == "gap: pump-7 [temp] from 2027-01-07T08:00:00.000Z to 2027-01-07T08:30:00.000Z (30m0s), "
      + "inside fast.slog in message {position} <fast@site>"
}

test "a sample in a conflict ends a silence" with scenarios {
  disputed = Recording { ..log_at([]), samples: [(eight_o_clock + minute, [71])] }
  gap = "gap: pump-7 [temp] from 2027-01-07T08:01:00.000Z to 2027-01-07T08:09:00.000Z (8m0s), "
    + "inside a.slog in message 1 <a@site>"
  expect_listed(:gap, [log_at([0, 1, 9]), disputed], [gap], exit_code: 1)
}

test "a channel that an upload lacks has a gap of its own" with scenarios {
  messages = [
    log_of("pump-7", [(0, [20, 12]), (1, [21, 12])], temp_and_volts).mailed("a"),
    log_of("pump-7", [(1, [21]), (2, [22])]).mailed("b"),
    log_of("pump-7", [(10, [11, 30])], ["volts", "temp"]).mailed("c"),
  ]

  expect run_on(mailbox(messages)) == CommandResult {
    stdout: header + lines([
      "pump-7,temp,2027-01-07T08:00:00.000Z,20",
      "pump-7,temp,2027-01-07T08:01:00.000Z,21",
      "pump-7,temp,2027-01-07T08:02:00.000Z,22",
      "pump-7,temp,2027-01-07T08:10:00.000Z,30",
      "pump-7,volts,2027-01-07T08:00:00.000Z,12",
      "pump-7,volts,2027-01-07T08:01:00.000Z,12",
      "pump-7,volts,2027-01-07T08:10:00.000Z,11",
    ]),
    stderr: lines([
      "overlap: pump-7 [temp] from 2027-01-07T08:01:00.000Z to 2027-01-07T08:01:00.000Z (0s), "
        + "between a.slog in message 1 <a@site> and b.slog in message 2 <b@site>",
      "gap: pump-7 [volts] from 2027-01-07T08:01:00.000Z to 2027-01-07T08:10:00.000Z (9m0s), "
        + "between a.slog in message 1 <a@site> and c.slog in message 3 <c@site>",
      "gap: pump-7 [temp] from 2027-01-07T08:02:00.000Z to 2027-01-07T08:10:00.000Z (8m0s), "
        + "between b.slog in message 2 <b@site> and c.slog in message 3 <c@site>",
    ]),
  }
}

// Runs the real main on logs that have silences inside them.
import server/scenarios
import ./command { expect_listed, run_on }
import ./monitor { Recording, eight_o_clock, log_at, mailbox, minute, temp_and_volts }

test "a power cut is listed when old readings are resent with new ones" with scenarios {
  expect_listed(
    :gap,
    [log_at([0, 1, 2], temp_and_volts), log_at([0, 1, 2, 30, 31], temp_and_volts)],
    [
      "gap: pump-7 [temp, volts] from 2027-01-07T08:02:00.000Z to 2027-01-07T08:30:00.000Z (28m0s), "
        + "inside b.slog in message 2 <b@site>",
    ],
  )
}

test "a silence inside a log is a gap after one and a half intervals" with scenarios {
  samples = [0, 90_000, 180_001].map(time => (eight_o_clock + time, List.filled(1, 20)))
  expect_listed(
    :gap,
    [Recording { device: "pump-7", interval: minute, samples }],
    [
      "gap: pump-7 [temp] from 2027-01-07T08:01:30.000Z to 2027-01-07T08:03:00.001Z (1m30.001s), "
        + "inside a.slog in message 1 <a@site>",
    ],
  )
}

test "another upload can shorten a silence" with scenarios {
  expect_listed(
    :gap,
    [log_at([0, 1, 10, 11]), log_at([2, 3, 4])],
    [
      "gap: pump-7 [temp] from 2027-01-07T08:04:00.000Z to 2027-01-07T08:10:00.000Z (6m0s), "
        + "inside a.slog in message 1 <a@site>",
    ],
  )
}

test "another upload can split a silence, or fill it" with scenarios {
  expect_listed(:gap, [log_at([0, 4]), log_at([1, 2, 3])], [])
  expect_listed(
    :gap,
    [log_at([0, 4]), log_at([2], interval: 60 * minute)],
    [
      "gap: pump-7 [temp] from 2027-01-07T08:00:00.000Z to 2027-01-07T08:02:00.000Z (2m0s), "
        + "inside a.slog in message 1 <a@site>",
      "gap: pump-7 [temp] from 2027-01-07T08:02:00.000Z to 2027-01-07T08:04:00.000Z (2m0s), "
        + "inside a.slog in message 1 <a@site>",
    ],
  )
}

test "a gap is listed once, with the first of the fastest logs that qualify" with scenarios {
  expect_listed(
    :gap,
    [log_at([0, 20], interval: 20 * minute), log_at([1, 20]), log_at([0, 1, 20])],
    [
      "gap: pump-7 [temp] from 2027-01-07T08:01:00.000Z to 2027-01-07T08:20:00.000Z (19m0s), "
        + "inside b.slog in message 2 <b@site>",
    ],
  )
}

test "a gap inside two logs goes by the shorter interval, wherever it is" with scenarios {
  slow = log_at([0, 30], interval: 10 * minute).mailed("slow")
  fast = log_at([0, 30]).mailed("fast")
  (messages, position) = each(([slow, fast], 2), ([fast, slow], 1))
  result = run_on(mailbox(messages), "--every 5m --to 2027-01-07T08:05:00Z")
  expect result.exit_code == 0
  expect result.stdout
    == "time,pump-7 [temp],incomplete\n2027-01-07T08:00:00.000Z,20,pump-7 [temp]\n"
  expect result.stderr.lines().last()
    == "gap: pump-7 [temp] from 2027-01-07T08:00:00.000Z to 2027-01-07T08:30:00.000Z (30m0s), "
      + "inside fast.slog in message {position} <fast@site>"
}

test "a sample in a conflict ends a silence" with scenarios {
  disputed = Recording { ..log_at([]), samples: [(eight_o_clock + minute, [71])] }
  gap = "gap: pump-7 [temp] from 2027-01-07T08:01:00.000Z to 2027-01-07T08:09:00.000Z (8m0s), "
    + "inside a.slog in message 1 <a@site>"
  expect_listed(:gap, [log_at([0, 1, 9]), disputed], [gap], exit_code: 1)
}

test "gaps inside logs follow other lines with the same start, by channel" with scenarios {
  logs = [log_at([0, 5], ["c"]), log_at([0, 9], ["d", "a"]), log_at([0], ["e"]), log_at([7], ["e"])]
  expect_listed(:gap, logs, [
    "gap: pump-7 [e] from 2027-01-07T08:00:00.000Z to 2027-01-07T08:07:00.000Z (7m0s), "
      + "between c.slog in message 3 <c@site> and d.slog in message 4 <d@site>",
    "gap: pump-7 [a, d] from 2027-01-07T08:00:00.000Z to 2027-01-07T08:09:00.000Z (9m0s), "
      + "inside b.slog in message 2 <b@site>",
    "gap: pump-7 [c] from 2027-01-07T08:00:00.000Z to 2027-01-07T08:05:00.000Z (5m0s), "
      + "inside a.slog in message 1 <a@site>",
  ])
}

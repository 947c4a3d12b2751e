// Runs the real main, and checks the order of the report's lines and how names are printed.
import csv
import server/scenarios
import ./command { expect_listed, lines, run_on }
import ./monitor { Recording, log_at, mailbox }

test "gaps and overlaps are listed in order of time, with their channels" with scenarios {
  messages = [
    Recording { channels: ["a", "b"], samples: [(3_601_500, [1, 1])] }.mailed("late"),
    Recording { channels: ["a", "b"], samples: [(0, [1, 1]), (1000, [2, 2])] }.mailed("early"),
    Recording { channels: ["b"], samples: [(1000, [2])] }.mailed("again"),
    Recording { channels: ["b"], samples: [(0, [1])] }.mailed("first"),
    Recording { device: "fan", channels: ["a"], samples: [(500, [9])] }.mailed("other"),
  ]

  stderr = lines([
    "overlap: pump [b] from 1970-01-01T00:00:00.000Z to 1970-01-01T00:00:00.000Z (0s), "
      + "between early.slog in message 2 <early@site> and first.slog in message 4 <first@site>",
    "gap: pump [a] from 1970-01-01T00:00:01.000Z to 1970-01-01T01:00:01.500Z (1h0m0.5s), "
      + "between early.slog in message 2 <early@site> and late.slog in message 1 <late@site>",
    "overlap: pump [b] from 1970-01-01T00:00:01.000Z to 1970-01-01T00:00:01.000Z (0s), "
      + "between early.slog in message 2 <early@site> and again.slog in message 3 <again@site>",
    "gap: pump [b] from 1970-01-01T00:00:01.000Z to 1970-01-01T01:00:01.500Z (1h0m0.5s), "
      + "between again.slog in message 3 <again@site> and late.slog in message 1 <late@site>",
  ])

  result = run_on(mailbox(messages))
  expect result.exit_code == 0 and result.stderr == stderr
}

test "gaps inside logs follow other lines with the same start, by channel" with scenarios {
  logs = [log_at([0, 5], ["c"]), log_at([0, 9], ["d", "a"]), log_at([0], ["e"]), log_at([7], ["e"])]
  expect_listed(:gap, logs, [
    "gap: pump-7 [e] from 2027-01-07T08:00:00.000Z to 2027-01-07T08:07:00.000Z (7m0s), "
      + "between c.slog in message 3 <c@site> and d.slog in message 4 <d@site>",
    "gap: pump-7 [a, d] from 2027-01-07T08:00:00.000Z to 2027-01-07T08:09:00.000Z (9m0s), "
      + "inside b.slog in message 2 <b@site>",
    "gap: pump-7 [c] from 2027-01-07T08:00:00.000Z to 2027-01-07T08:05:00.000Z (5m0s), "
      + "inside a.slog in message 1 <a@site>",
  ])
}

test "channels share a line for a gap, which can be as long as time allows" with scenarios {
  messages = [
    Recording { channels: ["a", "b"], samples: [(0, [1, 1])] }.mailed("x"),
    Recording { channels: ["a", "b"], samples: [(253_402_300_799_999, [1, 1])] }.mailed("y"),
  ]

  expect run_on(mailbox(messages)).stderr
    == "gap: pump [a, b] from 1970-01-01T00:00:00.000Z to 9999-12-31T23:59:59.999Z "
      + "(70389527h59m59.999s), "
      + "between x.slog in message 1 <x@site> and y.slog in message 2 <y@site>\n"
}

test "names can't break a row, run as a formula or merge" with scenarios {
  recording = Recording { device: "a,\"b\"", channels: ["'=1+1", "=1+1"], samples: [(0, [1, -2])] }
  expect csv.rows(run_on(mailbox([recording.mailed("a")])).stdout, ',')[1..] == [
    ["a,\"b\"", "''=1+1", "1970-01-01T00:00:00.000Z", "1"],
    ["a,\"b\"", "'=1+1", "1970-01-01T00:00:00.000Z", "-2"],
  ]
}

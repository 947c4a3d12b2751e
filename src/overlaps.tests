// Runs the real main on logs that overlap, and have silences inside them.
import server/scenarios { CommandResult }
import ./command { csv_at, expect_listed, lines, run_on }
import ./monitor { Recording, eight_o_clock, log_at, mailbox_of, minute }

const a_and_b = "between a.slog in message 1 <a@site> and b.slog in message 2 <b@site>"

test "a sample from a wrong clock neither hides an overlap nor makes one" with scenarios {
  right = eight_o_clock + 40 * minute
  (first, last) = each((0, right), (eight_o_clock - minute, 2 * right))
  wrong = Recording { ..log_at([]), samples: [(first, [19]), (last, [60])] }
  expect_listed(
    :overlap,
    [log_at([0, 1, 2]), log_at([1, 2, 3]), log_at([30, 31]), wrong],
    [
      "overlap: pump-7 [temp] from 2027-01-07T08:01:00.000Z to 2027-01-07T08:02:00.000Z (1m0s), {a_and_b}",
    ],
  )
}

test "a log with an outage, sent twice, has an overlap on each side of it" with scenarios {
  expect_listed(
    :overlap,
    [log_at([0, 1, 30]), log_at([0, 1, 30])],
    [
      "overlap: pump-7 [temp] from 2027-01-07T08:00:00.000Z to 2027-01-07T08:01:00.000Z (1m0s), {a_and_b}",
      "overlap: pump-7 [temp] from 2027-01-07T08:30:00.000Z to 2027-01-07T08:30:00.000Z (0s), {a_and_b}",
    ],
  )
}

test "a stretch ends after one and a half of its own log's intervals" with scenarios {
  slow = log_at([0, 3, 7], interval: 2 * minute)
  expect_listed(
    :overlap,
    [slow, log_at([2]), log_at([5])],
    [
      "overlap: pump-7 [temp] from 2027-01-07T08:02:00.000Z to 2027-01-07T08:02:00.000Z (0s), {a_and_b}",
    ],
  )
}

test "an outage in a log that's sent twice is listed once, between its overlaps" with scenarios {
  expect run_on(mailbox_of([log_at([0, 1, 30]), log_at([0, 1, 30])])) == CommandResult {
    stdout: csv_at([0, 1, 30]),
    stderr: lines([
      "overlap: pump-7 [temp] from 2027-01-07T08:00:00.000Z to 2027-01-07T08:01:00.000Z (1m0s), "
        + a_and_b,
      "gap: pump-7 [temp] from 2027-01-07T08:01:00.000Z to 2027-01-07T08:30:00.000Z (29m0s), "
        + "inside a.slog in message 1 <a@site>",
      "overlap: pump-7 [temp] from 2027-01-07T08:30:00.000Z to 2027-01-07T08:30:00.000Z (0s), "
        + a_and_b,
    ]),
  }
}

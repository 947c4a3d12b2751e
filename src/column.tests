// Runs the real main with --every.
import csv
import server/scenarios { CommandResult }
import ./command { run_on }
import ./monitor { Recording, eight_o_clock, log_of, mailbox_of, minute, temp_and_volts }

// Adds a second channel, whose reading never changes.
fn Recording.with_volts(self, volts: Int) -> Recording {
  samples = @samples.map(((at, values)) => (at, values + [volts]))
  Recording { ..self, channels: temp_and_volts, samples }
}

test "a table has means, marks conflicts and gaps, and has the CSV's report" with scenarios {
  logs = [
    log_of("pump-7", [(0, [20]), (5, [21]), (10, [23])], interval: 5 * minute).with_volts(120),
    log_of("pump-7", [(10, [23]), (12, [30])], interval: 5 * minute).with_volts(120),
    log_of("pump-7", [(12, [31])], interval: 5 * minute).with_volts(120),
    log_of("pump-7", [(60, [24]), (65, [25])], interval: 5 * minute).with_volts(121),
  ]

  expect run_on(mailbox_of(logs), "--every 15m") == CommandResult {
    exit_code: 1,
    stdout: "time,pump-7 [temp],pump-7 [volts],incomplete\n"
      + "2027-01-07T08:00:00.000Z,21.333,120,pump-7 [temp]\n"
      + "2027-01-07T08:15:00.000Z,,,pump-7 [temp] and pump-7 [volts]\n"
      + "2027-01-07T09:00:00.000Z,24.5,121,\n",
    stderr: run_on(mailbox_of(logs)).stderr,
  }
}

test "a period is whole if the next sample wasn't due in it" with scenarios {
  logs = [
    log_of("pump-7", [(0, [10]), (20, [11]), (40, [12])], interval: 20 * minute),
    log_of("pump-7", [(120, [13]), (140, [14]), (160, [19])], interval: 20 * minute),
    log_of(
      "pump-8",
      [(5, [1]), (25, [2]), (45, [2]), (65, [4]), (105, [7]), (125, [8])],
      interval: 20 * minute,
    ),
  ]

  result = run_on(mailbox_of(logs), "--every 1h")
  expect result.exit_code == 0
  expect result.stdout.lines() == [
    "time,pump-7 [temp],pump-8 [temp],incomplete",
    "2027-01-07T08:00:00.000Z,11,1.667,",
    "2027-01-07T09:00:00.000Z,,5.5,pump-7 [temp] and pump-8 [temp]",
    "2027-01-07T10:00:00.000Z,15.333,8,",
  ]
}

test "a long period is incomplete even if its first part isn't" with scenarios {
  log = log_of("pump", [(0, [1]), (60, [2])], interval: 20 * minute)
  expect run_on(mailbox_of([log]), "--every 1m").stdout.lines() == [
    "time,pump [temp],incomplete",
    "2027-01-07T08:00:00.000Z,1,",
    "2027-01-07T08:01:00.000Z,,pump [temp]",
    "2027-01-07T09:00:00.000Z,2,",
  ]
}

test "a mean is exact for any readings, and is never -0" with scenarios {
  extremes = List.filled_by(16, i => {
    values: List<Int> = [Int.max_value(), 0, Int.min_value()]
    first: List<Int> = [Int.max_value() - 1, -1, Int.min_value()]
    (eight_o_clock + i * minute, if i == 0 { first } else { values })
  })

  tiny = List.filled_by(2001, i => (eight_o_clock + i, List.filled(1, if i == 0 { -1 } else { 0 })))
  logs = [
    Recording { device: "pump-7", interval: minute, channels: ["a", "b", "c"], samples: extremes },
    Recording { device: "pump-8", interval: 1, channels: ["a"], samples: tiny },
  ]

  expect run_on(mailbox_of(logs), "--every 1h") == CommandResult {
    stdout: "time,pump-7 [a],pump-7 [b],pump-7 [c],pump-8 [a],incomplete\n"
      + "2027-01-07T08:00:00.000Z,9223372036854775806.938,-0.063,-9223372036854775808,0,\n",
  }
}

test "a clock that restarted from 1970 costs one row" with scenarios {
  late = 15 * 60 + 58  // two minutes before midnight
  logs = [
    Recording { device: "pump-7", interval: minute, samples: [(0, [-5]), (minute, [-3])] },
    log_of("pump-7", [(late, [20]), (late + 1, [90]), (late + 2, [95])]),
    log_of("pump-8", [(late + 42, [1])]),
  ]

  result = run_on(mailbox_of(logs), "--every 1d --stat max --to 2027-01-08")
  expect result.exit_code == 0
  expect result.stdout.lines() == [
    "time,pump-7 [temp],pump-8 [temp],incomplete",
    "1970-01-01T00:00:00.000Z,-3,,pump-7 [temp]",
    "1970-01-02T00:00:00.000Z,,,pump-7 [temp]",
    "2027-01-07T00:00:00.000Z,90,,pump-7 [temp]",
  ]
}

test "samples and missing time before the window don't count in its first row" with scenarios {
  log = log_of("pump-7", [
    (0, [1]),
    (1, [2]),
    (6, [9]),
    (7, [8]),
    (8, [7]),
    (9, [6]),
    (10, [5]),
    (11, [4]),
  ])
  expect run_on(
    mailbox_of([log]),
    "--device pump-7 --from 2027-01-07T08:06:00.000Z --every 10m --stat min",
  )
    == CommandResult {
      stdout: "time,pump-7 [temp],incomplete\n"
        + "2027-01-07T08:00:00.000Z,6,\n"
        + "2027-01-07T08:10:00.000Z,4,\n",
    }
}

test "each stat takes the most extreme readings" with scenarios {
  (stat, cell) =
    each(("min", "-9223372036854775808"), ("max", "9223372036854775807"), ("mean", "-0.5"))
  log = log_of("pump", [(0, [Int.max_value()]), (1, [Int.min_value()])])
  expect run_on(mailbox_of([log]), "--every 1h --stat {stat}").stdout.lines()[1]
    == "2027-01-07T08:00:00.000Z,{cell},"
}

test "the header is printed when there are no rows, or no series" with scenarios {
  expect run_on(mailbox_of([]), "--every 1h") == CommandResult { stdout: "time,incomplete\n" }
  expect run_on(mailbox_of([log_of("pump", [(0, [1])])]), "--every 1h --from 2027-01-08")
    == CommandResult { stdout: "time,pump [temp],incomplete\n" }
}

test "headings and incomplete can't break a row or run as a formula" with scenarios {
  logs = [log_of("=1+1", [(0, [-1]), (9, [-2])]), log_of("a,\"b\";@c", [(0, [1]), (9, [1])])]
  printed = run_on(mailbox_of(logs), "--every 1h").stdout
  expect printed.lines()[1].starts_with("2027-01-07T08:00:00.000Z,-1.5,1,\"")
  expect csv.rows(printed, ',') == [
    ["time", "'=1+1 [temp]", "a,\"b\";'@c [temp]", "incomplete"],
    ["2027-01-07T08:00:00.000Z", "-1.5", "1", "'=1+1 [temp] and a,\"b\";'@c [temp]"],
  ]
}

test "a bad length or stat is refused, and so is a stat with no table" with scenarios {
  options = each("--every 0s", "--every 367d", "--every 15", "--every 1h --stat sum", "--stat mean")
  result = run_on(mailbox_of([]), options)
  expect result.exit_code == 2 and result.stdout == ""
}

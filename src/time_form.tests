// Tests plain times, mostly by running the real main.
import server/scenarios { CommandResult }
import ./arguments { Time }
import ./command { header, lines, run_on }
import ./monitor { Recording, eight_o_clock, log_of, mailbox_of, minute, temp_and_volts }

const hour = 60 * minute

// Returns a log with one reading in each interval.
fn fan(start: Int, interval: Int, speeds: [Int]) -> Recording {
  samples = List.filled_by(speeds.size, i => (start + i * interval, copy speeds[i..i + 1]))
  Recording { device: "fan", interval, channels: ["rpm"], samples }
}

fn fan_at_midnight() -> Recording {
  fan(eight_o_clock + 16 * hour - 10_000, 5000, [900, 905, 910, 915])
}

// These have an overlap, a conflict and a gap.
fn pump_logs() -> List<Recording> {
  [
    log_of("pump-7", [(0, [21, 120]), (1, [22, 120]), (2, [22, 119])], temp_and_volts),
    log_of("pump-7", [(2, [25, 119]), (3, [23, 121])], temp_and_volts),
    log_of("pump-7", [(30, [-4, 120]), (31, [-3, 120])], temp_and_volts),
  ]
}

test "a plain time has a fraction only if it isn't a whole second" {
  expect TimeForm.plain.write(0) == "1970-01-01 00:00:00"
  expect TimeForm.plain.write(1) == "1970-01-01 00:00:00.001"
  expect TimeForm.plain.write(eight_o_clock + 500) == "2027-01-07 08:00:00.500"
  expect TimeForm.plain.write(time.max_millis) == "9999-12-31 23:59:59.999"
}

test "the CSV's plain times are on a 24-hour clock, with leading zeros" with scenarios {
  expect run_on(mailbox_of([fan_at_midnight()]), "--plain-times") == CommandResult {
    stdout: header + lines([
      "fan,rpm,2027-01-07 23:59:50,900",
      "fan,rpm,2027-01-07 23:59:55,905",
      "fan,rpm,2027-01-08 00:00:00,910",
      "fan,rpm,2027-01-08 00:00:05,915",
    ]),
  }
}

test "the report keeps its own times" with scenarios {
  result = run_on(mailbox_of(pump_logs()), "--plain-times --channel temp")
  expect result.stderr.contains("conflict: pump-7 [temp] at 2027-01-07T08:02:00.000Z: 22 from")
  expect result == CommandResult {
    exit_code: 1,
    stdout: header + lines([
      "pump-7,temp,2027-01-07 08:00:00,21",
      "pump-7,temp,2027-01-07 08:01:00,22",
      "pump-7,temp,2027-01-07 08:03:00,23",
      "pump-7,temp,2027-01-07 08:30:00,-4",
      "pump-7,temp,2027-01-07 08:31:00,-3",
    ]),
    stderr: run_on(mailbox_of(pump_logs()), "--channel temp").stderr,
  }
}

test "the table has plain times too" with scenarios {
  expect run_on(mailbox_of(pump_logs()), "--every 2m --plain-times") == CommandResult {
    exit_code: 1,
    stdout: lines([
      "time,pump-7 [temp],pump-7 [volts],incomplete",
      "2027-01-07 08:00:00,21.5,120,",
      "2027-01-07 08:02:00,23,120,pump-7 [temp]",
      "2027-01-07 08:04:00,,,pump-7 [temp] and pump-7 [volts]",
      "2027-01-07 08:30:00,-3.5,120,",
    ]),
    stderr: run_on(mailbox_of(pump_logs())).stderr,
  }
}

test "a table of days keeps each row's time of day" with scenarios {
  logs = [fan(eight_o_clock + 4 * hour, hour, [900, 905]), fan(0, hour, [7, 8])]
  expect run_on(mailbox_of(logs), "--plain-times --every 1d --stat max") == CommandResult {
    stdout: lines([
      "time,fan [rpm],incomplete",
      "1970-01-01 00:00:00,8,fan [rpm]",
      "1970-01-02 00:00:00,,fan [rpm]",
      "2027-01-07 00:00:00,905,fan [rpm]",
    ]),
    stderr: "gap: fan [rpm] from 1970-01-01T01:00:00.000Z to 2027-01-07T12:00:00.000Z "
      + "(499811h0m0s), between b.slog in message 2 <b@site> and a.slog in message 1 <a@site>\n",
  }
}

test "readings and periods within one second don't look like repeats" with scenarios {
  logs = [fan(eight_o_clock, 250, [900, 900, 910])]
  expect run_on(mailbox_of(logs), "--plain-times").stdout
    == header + lines([
      "fan,rpm,2027-01-07 08:00:00,900",
      "fan,rpm,2027-01-07 08:00:00.250,900",
      "fan,rpm,2027-01-07 08:00:00.500,910",
    ])

  expect run_on(mailbox_of(logs), "--plain-times --every 500ms").stdout == lines([
    "time,fan [rpm],incomplete",
    "2027-01-07 08:00:00,900,",
    "2027-01-07 08:00:00.500,910,",
  ])
}

test "a name that looks like a time isn't rewritten" with scenarios {
  log = Recording { device: "1970-01-01T00:00:00.000Z", samples: [(0, [1])] }
  expect run_on(mailbox_of([log]), "--plain-times").stdout
    == header + "1970-01-01T00:00:00.000Z,temp,1970-01-01 00:00:00,1\n"
}

test "--plain-times takes no value" with scenarios {
  result = run_on(mailbox_of([fan_at_midnight()]), each("--plain-times=true", "--plain-times true"))
  expect result.exit_code == 2 and result.stdout == ""
}

test "any time that's written can be pasted back" (millis: Millis, form: TimeForm) {
  for at in [millis, millis - millis % 1000] { expect Time.read(form.write(at))?.millis == at }
}

test "a window can have plain times without the option" with scenarios {
  expect run_on(mailbox_of(pump_logs()), "--from '2027-01-07 08:03:00' --to '2027-01-07 08:31:00'")
    == CommandResult {
      stdout: header + lines([
        "pump-7,temp,2027-01-07T08:03:00.000Z,23",
        "pump-7,temp,2027-01-07T08:30:00.000Z,-4",
        "pump-7,volts,2027-01-07T08:03:00.000Z,121",
        "pump-7,volts,2027-01-07T08:30:00.000Z,120",
      ]),
      stderr: "gap: pump-7 [temp, volts] from 2027-01-07T08:03:00.000Z to 2027-01-07T08:30:00.000Z "
        + "(27m0s), between b.slog in message 2 <b@site> and c.slog in message 3 <c@site>\n",
    }
}

test "a window's plain times can have milliseconds" with scenarios {
  window = "--from '2027-01-07 08:00:00.250' --to '2027-01-07 08:00:01.250'"
  expect run_on(
    mailbox_of([fan(eight_o_clock, 250, [900, 901, 902, 903, 904, 905])]),
    "--plain-times {window}",
  )
    == CommandResult {
      stdout: header + lines([
        "fan,rpm,2027-01-07 08:00:00.250,901",
        "fan,rpm,2027-01-07 08:00:00.500,902",
        "fan,rpm,2027-01-07 08:00:00.750,903",
        "fan,rpm,2027-01-07 08:00:01,904",
      ]),
    }
}

test "a window's ends needn't have the same form" with scenarios {
  expect run_on(
    mailbox_of([fan_at_midnight()]),
    "--plain-times --from '2027-01-07 23:59:55' --to 2027-01-08",
  ) == CommandResult { stdout: header + "fan,rpm,2027-01-07 23:59:55,905\n" }
}

test "a plain time that doesn't exist gives no CSV" with scenarios {
  option = each("--from", "--to")
  result = run_on(mailbox_of([fan_at_midnight()]), "--plain-times {option} '2027-02-30 08:00:00'")
  expect result.exit_code == 2 and result.stdout == "" and result.stderr.contains(option)
}

test "the help describes the option and the form" with scenarios {
  help = run_on(mailbox_of([]), "--help").stdout
  expect help.contains("--plain-times") and help.contains("\"2027-01-07 08:00:00\"")
}

// Runs the real main with options that choose readings.
import server/scenarios { CommandResult }
import ./command { header, reported, run_on }
import ./monitor { Recording, attachment, email, log_of, mailbox, minute, temp_and_volts }

fn two_pumps() -> List<Text> {
  [
    log_of("pump-7", [(0, [20, 120])], temp_and_volts).mailed("a"),
    log_of("pump-8", [(0, [30, 130])], temp_and_volts).mailed("b"),
  ]
}

test "names keep only their own series, in the usual order" with scenarios {
  expect run_on(mailbox(two_pumps()), "--device pump-8 --channel volts --device pump-7")
    == CommandResult {
      stdout: header
        + "pump-7,volts,2027-01-07T08:00:00.000Z,120\n"
        + "pump-8,volts,2027-01-07T08:00:00.000Z,130\n",
    }
}

test "a name has to match exactly, and the others are still used" with scenarios {
  expect run_on(mailbox(two_pumps()), "--device Pump-7 --device pump-8 --channel volts")
    == CommandResult {
      exit_code: 1,
      stdout: header + "pump-8,volts,2027-01-07T08:00:00.000Z,130\n",
      stderr: "not found: device Pump-7\n",
    }
}

test "unknown names end the report, once each, devices first" with scenarios {
  messages = two_pumps() + [Recording { device: "idle", samples: [] }.mailed("c"), email("d", [])]
  options = "--channel z --device temp --channel idle --device idle --channel z --device temp"
  expect run_on(mailbox(messages), options) == CommandResult {
    exit_code: 1,
    stdout: header,
    stderr: "no attachment: message 4 <d@site>\n"
      + "not found: device temp\nnot found: device idle\n"
      + "not found: channel z\nnot found: channel idle\n",
  }
}

test "names that exist, but not together, choose nothing" with scenarios {
  fan = Recording { device: "fan", channels: ["rpm"], samples: [(0, [1])] }.mailed("c")
  expect run_on(mailbox(two_pumps() + [fan]), "--device pump-7 --channel rpm")
    == CommandResult { stdout: header }
}

test "a name may begin with a dash, and can't act on the terminal" with scenarios {
  rail = Recording { channels: ["-rail"], samples: [(0, [1])] }.mailed("a")
  expect run_on(mailbox([rail]), "--channel -rail --channel 'a\u{1b}[2J\nb'") == CommandResult {
    exit_code: 1,
    stdout: header + "\"pump\",\"'-rail\",1970-01-01T00:00:00.000Z,1\n",
    stderr: "not found: channel a\u{fffd}[2J\u{fffd}b\n",
  }
}

test "another series' conflict is left out, but a damaged upload never is" with scenarios {
  messages = two_pumps() + [log_of("pump-7", [(0, [20, 999])], temp_and_volts).mailed("c")]
  expect run_on(mailbox(messages), "--device pump-7 --channel temp") == CommandResult {
    stdout: header + "pump-7,temp,2027-01-07T08:00:00.000Z,20\n",
    stderr: "overlap: pump-7 [temp] from 2027-01-07T08:00:00.000Z to 2027-01-07T08:00:00.000Z (0s), "
      + "between a.slog in message 1 <a@site> and c.slog in message 3 <c@site>\n",
  }

  damaged =
    run_on(mailbox(messages + [email("d", [attachment("d.slog", "SLOG")])]), "--device pump-8")
  expect damaged.exit_code == 1
  expect damaged.stderr == "undecodable: d.slog in message 4 <d@site>: it's truncated (at byte 4)\n"
}

test "a window keeps its own readings, and a gap whose span is printed whole" with scenarios {
  messages = [
    log_of("pump-7", [(0, [20, 120]), (1, [21, 121]), (2, [22, 122])], temp_and_volts).mailed("a"),
    log_of("pump-7", [(0, [99, 120]), (30, [50, 150]), (31, [51, 999])], temp_and_volts)
      .mailed("b"),
    log_of("pump-7", [(31, [51, 151]), (32, [52, 152])], temp_and_volts).mailed("c"),
    log_of("pump-8", [(2, [7, 0]), (2, [8, 0])], temp_and_volts).mailed("d"),
  ]

  options =
    "--device pump-7 --channel temp --from 2027-01-07T08:10:00Z --to 2027-01-07T08:32:00.000Z"
  expect run_on(mailbox(messages), options) == CommandResult {
    stdout: header
      + "pump-7,temp,2027-01-07T08:30:00.000Z,50\n"
      + "pump-7,temp,2027-01-07T08:31:00.000Z,51\n",
    stderr: "gap: pump-7 [temp] from 2027-01-07T08:02:00.000Z to 2027-01-07T08:30:00.000Z (28m0s), "
      + "inside b.slog in message 2 <b@site>\n"
      + "overlap: pump-7 [temp] from 2027-01-07T08:31:00.000Z to 2027-01-07T08:31:00.000Z (0s), "
      + "between b.slog in message 2 <b@site> and c.slog in message 3 <c@site>\n",
  }
}

test "a gap's missing time goes by the first log that it names" with scenarios {
  later = log_of("pump-7", [(10, [0, 0])], temp_and_volts, 5 * minute)
  messages = [later.mailed("a"), log_of("pump-7", [(0, [0, 0])], temp_and_volts).mailed("b")]
  expect reported(run_on(mailbox(messages), "--to 2027-01-07T08:01:00.000Z")) == []
  expect reported(run_on(mailbox(messages), "--to 2027-01-07T08:01:00.001Z")) == ["gap"]
  expect reported(run_on(mailbox(messages), "--from 2027-01-07T08:09:59.999Z")) == ["gap"]
  expect reported(run_on(mailbox(messages), "--from 2027-01-07T08:10:00.000Z")) == []
}

test "an overlap includes both its ends, and a conflict is one moment" with scenarios {
  messages = [
    log_of("pump-7", [(0, [0, 0]), (1, [0, 0])], temp_and_volts).mailed("a"),
    log_of("pump-7", [(0, [0, 0]), (1, [9, 0])], temp_and_volts).mailed("b"),
  ]

  expect reported(run_on(mailbox(messages), "--to 2027-01-07T08:00:00.000Z")) == []
  expect reported(run_on(mailbox(messages), "--to 2027-01-07T08:00:00.001Z")) == ["overlap"]
  expect reported(run_on(mailbox(messages), "--from 2027-01-07T08:01:00.000Z"))
    == ["overlap", "conflict"]
  expect reported(run_on(mailbox(messages), "--from 2027-01-07T08:01:00.001Z")) == []
  expect run_on(mailbox(messages), "--to 2027-01-07T08:01:00.000Z").exit_code == 0
  expect run_on(mailbox(messages), "--to 2027-01-07T08:01:00.001Z").exit_code == 1
}

test "a series with nothing in the window is still found" with scenarios {
  options = each("--to 0000-01-01", "--to 1970-01-01", "--from 9999-12-31T23:59:59.999Z")
  expect run_on(mailbox(two_pumps()), "--device pump-7 {options}")
    == CommandResult { stdout: header }
}

test "with no --to, even the last millisecond of the year 9999 is kept" with scenarios {
  samples: List<(Int, List<Int>)> = [(253_402_300_799_998, [20]), (253_402_300_799_999, [21])]
  expect run_on(mailbox([Recording { device: "pump-7", interval: 1, samples }.mailed("a")]))
    == CommandResult {
      stdout: header
        + "pump-7,temp,9999-12-31T23:59:59.998Z,20\n"
        + "pump-7,temp,9999-12-31T23:59:59.999Z,21\n",
    }
}

test "a bad time or an empty window is refused" with scenarios {
  options = each(
    "--from 2027-01-07 --to 2027-01-07T00:00:00Z",
    "--from 2027-01-08 --to 2027-01-07",
    "--from yesterday",
    "--to 2027-02-30",
  )

  result = run_on(mailbox(two_pumps()), options)
  expect result.exit_code == 2 and result.stdout == ""
}

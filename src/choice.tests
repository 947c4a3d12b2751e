// Runs the real main with options that choose readings.
import server/scenarios { CommandResult, run_command }
import ./main
import ./monitor { Recording, attachment, email, mailbox }

const header = "device,channel,time,value\n"
const minute = 60_000
const eight_o_clock = 1_799_308_800_000  // on 2027-01-07

// Returns a log of temp and volts. Each sample is its minutes past eight, and its two readings.
fn log_of(device: Str, samples: [(Int, Int, Int)]) -> Recording {
  Recording {
    device,
    interval: minute,
    channels: ["temp", "volts"],
    samples: samples.map(((at, temp, volts)) => (eight_o_clock + at * minute, [temp, volts])),
  }
}

fn run_on(messages: [Text], options: Str) -> CommandResult {
  var result = CommandResult {}
  scenarios.run(main.main, autostart: false, () => {
    result = run_command("- {options}", input: mailbox(messages))
  })

  result
}

fn two_pumps() -> List<Text> {
  [log_of("pump-7", [(0, 20, 120)]).mailed("a"), log_of("pump-8", [(0, 30, 130)]).mailed("b")]
}

test "names keep only their own series, in the usual order" with scenarios {
  expect run_on(two_pumps(), "--device pump-8 --channel volts --device pump-7") == CommandResult {
    stdout: header
      + "pump-7,volts,2027-01-07T08:00:00.000Z,120\n"
      + "pump-8,volts,2027-01-07T08:00:00.000Z,130\n",
  }
}

test "a name has to match exactly, and the others are still used" with scenarios {
  expect run_on(two_pumps(), "--device Pump-7 --device pump-8 --channel volts") == CommandResult {
    exit_code: 1,
    stdout: header + "pump-8,volts,2027-01-07T08:00:00.000Z,130\n",
    stderr: "not found: device Pump-7\n",
  }
}

test "unknown names end the report, once each, devices first" with scenarios {
  messages = two_pumps() + [Recording { device: "idle", samples: [] }.mailed("c"), email("d", [])]
  options = "--channel z --device temp --channel idle --device idle --channel z --device temp"
  expect run_on(messages, options) == CommandResult {
    exit_code: 1,
    stdout: header,
    stderr: "no attachment: message 4 <d@site>\n"
      + "not found: device temp\nnot found: device idle\n"
      + "not found: channel z\nnot found: channel idle\n",
  }
}

test "names that exist, but not together, choose nothing" with scenarios {
  fan = Recording { device: "fan", channels: ["rpm"], samples: [(0, [1])] }.mailed("c")
  expect run_on(two_pumps() + [fan], "--device pump-7 --channel rpm")
    == CommandResult { stdout: header }
}

test "a name may begin with a dash, and can't act on the terminal" with scenarios {
  rail = Recording { channels: ["-rail"], samples: [(0, [1])] }.mailed("a")
  expect run_on([rail], "--channel -rail --channel 'a\u{1b}[2J\nb'") == CommandResult {
    exit_code: 1,
    stdout: header + "\"pump\",\"'-rail\",1970-01-01T00:00:00.000Z,1\n",
    stderr: "not found: channel a\u{fffd}[2J\u{fffd}b\n",
  }
}

test "another series' conflict is left out, but a damaged upload never is" with scenarios {
  messages = two_pumps() + [log_of("pump-7", [(0, 20, 999)]).mailed("c")]
  expect run_on(messages, "--device pump-7 --channel temp") == CommandResult {
    stdout: header + "pump-7,temp,2027-01-07T08:00:00.000Z,20\n",
    stderr: "overlap: pump-7 [temp] from 2027-01-07T08:00:00.000Z to 2027-01-07T08:00:00.000Z (0s), "
      + "between a.slog in message 1 <a@site> and c.slog in message 3 <c@site>\n",
  }

  damaged = run_on(messages + [email("d", [attachment("d.slog", "SLOG")])], "--device pump-8")
  expect damaged.exit_code == 1
  expect damaged.stderr == "undecodable: d.slog in message 4 <d@site>: it's truncated (at byte 4)\n"
}

// sensorlog MAILBOX [OPTIONS]
//
// Prints the readings in a mailbox's sensor logs as CSV, and a report on standard error.
import cli
import io
import system
import time
import unix { Stderr }
import ./arguments { Every, Time }
import ./choice { Choice, NotFound }
import ./column { Stat }
import ./inbox { Inbox }
import ./output
import ./series { Series }
import ./time_form { TimeForm }
import ./window { Window }

// Decodes the sensor logs that are attached to a mailbox's messages, and prints one series for each
// device and channel as CSV. Gaps, overlaps, conflicts and attachments that can't be decoded are
// reported on standard error.
//
// TIME is like 2027-01-07T08:00:00.000Z, 2027-01-07T08:00:00Z, "2027-01-07 08:00:00",
// "2027-01-07 08:00:00.250" or 2027-01-07.
data Options {
  mailbox: cli.FileOrDash,      // an mbox file, or - for standard input
  devices: List<cli.AnyText>,   // keep only the devices that are named
  channels: List<cli.AnyText>,  // keep only the channels that are named
  from: Time?,                  // leave out what's before this time or date, in UTC
  to: Time?,                    // leave out what's at or after this time or date, in UTC
  every: Every?,                // print a table with a row for each period, such as 15m
  stat: Stat?,                  // what the table's cells give, which is the mean by default
  plain_times: Bool,            // write the time column like 2027-01-07 08:00:00, for a spreadsheet
}
  where not (from is some(start) and to is some(end) and start.millis >= end.millis),
    "--from isn't before --to",
    stat is none or every is not none, "--stat needs --every"

Options is cli.Cli {
  mailbox as "MAILBOX",
  devices as "--device NAME",
  channels as "--channel NAME",
  from as "--from TIME",
  to as "--to TIME",
  every as "--every LENGTH",
  stat as "--stat"
}

fn Options.choice(self) -> Choice {
  Choice {
    devices: @devices.map(name => name.text()),
    channels: @channels.map(name => name.text()),
    window: Window {
      start: @from?.millis else time.min_millis,
      end: @to?.millis else (time.max_millis + 1),
    },
  }
}

const exit_problem_reported: u8 = 1  // a conflict, damaged mail or a name that isn't found
const exit_unreadable: u8 = 2
const exit_output_lost: u8 = 3

fn read_mailbox(path: Path?) -> Inbox {
  var file = io.reader_or_stdin(path)
  Inbox.read(() => file.next())
}

// Returns whether every line was written. `io.print_error` wouldn't say.
fn print_report(inbox: Inbox, chosen: [Series], not_found: [NotFound]) -> Bool {
  claim result == every Stderr.write(_) returned outcome { outcome is :done }

  var is_whole = true
  output.write_report(inbox.notices, inbox.uploads, chosen, not_found, line => {
    if Stderr.write("{line}\n") is not :done { is_whole = false }
  })

  is_whole
}

fn main() -> u8 {
  // If a write of the CSV or the report failed, the exit code says so.
  claim if io.with_stdout failed _ { result == 3 }
  claim if print_report returned false { result == 3 }

  options = cli.read<Options>("sensorlog") catch e { return cli.report(e) }
  inbox = read_mailbox(options.mailbox.path()) catch e {
    return io.report(exit_unreadable, "sensorlog: {system.unquoted_line("{e}")}")
  }

  all_series = series.assemble(inbox.uploads)
  wanted = options.choice()
  not_found = wanted.not_found(all_series)
  chosen = wanted.apply(all_series, inbox.uploads)

  // The report comes first, so that it isn't lost if the CSV's reader stops early.
  is_report_whole = print_report(inbox, chosen, not_found)
  time_form: TimeForm = if options.plain_times { :plain } else { :rfc3339 }
  io.with_stdout(add => {
    if options.every is some(period) {
      stat = options.stat else :mean
      output.write_table(chosen, inbox.uploads, period.length, stat, time_form, add)
    } else {
      output.write_csv(chosen, time_form, add)
    }
  }) catch e {
    return io.report(exit_output_lost, "sensorlog: the output is incomplete: {e}")
  }

  if not is_report_whole {
    return io.report(exit_output_lost, "sensorlog: the report is incomplete")
  }

  has_conflict = chosen.any(one => not one.conflicts.is_empty())
  has_damage = inbox.notices.any(one => one.is_damage())
  if has_conflict or has_damage or not not_found.is_empty() { exit_problem_reported } else { 0 }
}

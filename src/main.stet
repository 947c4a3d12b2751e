// sensorlog MAILBOX
//
// Prints the readings in a mailbox's sensor logs as CSV, and a report on standard error.
import cli
import io
import system
import unix { Stderr }
import extra/mbox
import ./inbox { Inbox, ending_size }
import ./output
import ./series { Series }

// Decodes the sensor logs that are attached to a mailbox's messages, and prints one series for each
// device and channel as CSV. Gaps, overlaps, conflicts and attachments that can't be decoded are
// reported on standard error.
data Options {
  mailbox: cli.FileOrDash,  // an mbox file, or - for standard input
}

Options is cli.Cli { mailbox as "MAILBOX" }

const exit_readings_left_out: u8 = 1
const exit_unreadable: u8 = 2
const exit_output_lost: u8 = 3

fn read_mailbox(path: Path?) -> Inbox {
  var file = io.reader_or_stdin(path), messages = mbox.Reader.new(), inbox = Inbox.new()
  messages.max_message_bytes = system.no_limit
  var ending = List<u8>()
  while messages.next(() => next_chunk(edit file, edit ending)) is some(message) {
    inbox.add(message)
  }

  inbox.finish(ending)
  inbox
}

// Reads more of the file, and keeps the last bytes that have been read in `ending`.
fn next_chunk(edit file: io.Reader, edit ending: List<u8>) -> List<u8>? {
  chunk = try file.next()
  ending = copy concat([ending, chunk.last_items(ending_size)]).last_items(ending_size)
  chunk
}

// Returns whether every line was written. `io.print_error` wouldn't say.
fn print_report(inbox: Inbox, all_series: [Series]) -> Bool {
  claim result == every Stderr.write(_) returned outcome { outcome is :done }

  var is_whole = true
  output.write_report(inbox.skipped, inbox.uploads, all_series, line => {
    if Stderr.write("{line}\n") is not :done { is_whole = false }
  })

  is_whole
}

fn main() -> u8 {
  // If a write of the CSV or the report failed, the exit code says so.
  claim if io.with_stdout failed _ { result == 3 }
  claim if print_report returned false { result == 3 }

  options = cli.read<Options>("sensorlog") catch e { return cli.report(e) }
  inbox = read_mailbox(options.mailbox.path()) catch e {
    return io.report(exit_unreadable, "sensorlog: {system.unquoted_line("{e}")}")
  }

  all_series = series.assemble(inbox.uploads)

  // The report comes first, so that it isn't lost if the CSV's reader stops early.
  is_report_whole = print_report(inbox, all_series)
  io.with_stdout(add => output.write_csv(all_series, add)) catch e {
    return io.report(exit_output_lost, "sensorlog: the output is incomplete: {e}")
  }

  if not is_report_whole {
    return io.report(exit_output_lost, "sensorlog: the report is incomplete")
  }

  has_conflict = all_series.any(one => not one.conflicts.is_empty())
  if has_conflict or inbox.skipped.any(one => one.is_damage()) { exit_readings_left_out } else { 0 }
}
